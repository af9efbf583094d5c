import calls { Seen }
import tasks
import test_tabs { css }
import server/scenarios { move_clock }
import ./account { joined }
import ./helpers {
  act, book_for, change_waits, coordinator, correct_to, crew, date, day, events, limit_sidewalks,
  list_dig, on_elm, pause, report, summary,
}
import ./mailbox { mail_during }
import ./main { play }
import ./people { invited }
import ./requests
import ./scheduling

with scenarios

// ## Limits

test "a full day is refused, but not for another surface, a hazard or a booking that has it"
    with test_tabs {
  play(() => {
    (ann, cora) = (joined("ann"), coordinator())
    limit_sidewalks(cora, 2)
    ids = [10, 12, 14].map(house => report(ann, on_elm(house)))
    for id in ids[..2] { book_for(cora, id, "03-03") }
    expect book_for(cora, ids[2], "03-03") fails e
      and e.message == "Mar 3 is full for sidewalks. The next free weekday is Thu, Mar 4, 2027."
    book_for(cora, ids[2], "03-06")
    book_for(cora, report(ann, on_elm(10, :lawn)), "03-03")
    book_for(cora, report(ann, on_elm(16), is_hazardous: true), "03-03")
    expect cora.open_tab("/calendar").texts(css(".load.over")) == ["Sidewalks 3 of 2, over"]

    mail = mail_during(() => limit_sidewalks(cora, 1))
    expect ann.send(Server.requests.mine()).map(it => it.stage().name) == List.filled(5, "booked")
    expect mail.to("ann").is_empty()
    id = ids[each(0, 1)]
    book_for(cora, id, "03-03", note: "From 7 am")
    expect events(ann, id).last() == "Confirmed again for Wed, Mar 3, 2027"
  })
}

test "hazards and bookings in doubt fill a day, and closed requests don't" {
  play(() => {
    (ann, cora) = (joined("ann"), coordinator())
    limit_sidewalks(cora, 1)
    (hazard, doubted, other) = (
      report(ann, on_elm(50), is_hazardous: true),
      report(ann, on_elm(14)),
      report(ann, on_elm(52)),
    )
    book_for(cora, hazard, "03-04")
    book_for(cora, doubted, "03-05")
    _ = list_dig(crew(), "03-08", "03-10")
    expect book_for(cora, other, "03-04") fails e and e.message.ends_with("Mon, Mar 8, 2027.")
    act(cora, doubted, :decline)
    book_for(cora, other, "03-05")
  })
}

test "of two coordinators who book a day's last place at once, exactly one gets it" with test_tabs {
  play(() => {
    (ann, cora, (cy, _)) = (joined("ann"), coordinator(), invited("cy", :coordinator))
    limit_sidewalks(cora, 1)
    ids = [10, 12].map(house => report(ann, on_elm(house)))
    [mine, theirs] = ids.map(
      id => Server.scheduling.book(Seen.of(summary(cora, id)), date("03-03"), "")
    ) else panic("there are two")
    racers = [cora.new_call(mine), cy.new_call(theirs)]
    first = each(0, 1)
    replies = simulate(only: [], () => tasks.map_index(2, i => racers[(first + i) % 2].send()))
    expect replies.map(it => it.status()).sorted() == [200, 400]
    (won, lost) = if replies[first].status() == 200 { (ids[0], ids[1]) } else { (ids[1], ids[0]) }
    expect summary(ann, won).stage() is :booked and summary(ann, lost).booking is none
    act(cora, won, :cancel_booking)
    book_for(cora, lost, "03-03")

    // A correction may then leave the day over its limit.
    lawn = report(ann, on_elm(14, :lawn))
    book_for(cora, lawn, "03-03")
    correct_to(cora, lawn, on_elm(14))
    expect [lost, lawn].all(id => summary(ann, id).stage() is :booked)
    expect cora.open_tab("/calendar").texts(css(".load.over")) == ["Sidewalks 2 of 1, over"]
  })
}

test "a coordinator sets a limit from 1 to 99, or none" with test_tabs {
  play(() => {
    cora = coordinator()
    tab = cora.open_tab("/settings")
    tab.click("Limits and pauses")
    tab.type("Lawns a day", each("0", "100"))
    tab.click("Save limits")
    expect tab.texts(css(".field-error"))
      == ["Enter from 1 to 99, or leave this blank for no limit."]
    expect cora.send(Server.capacity.daily_limits()) == Limits {}
    tab.type("Lawns a day", "99")
    tab.type("Driveways a day", "1")
    tab.click("Save limits")
    expect cora.send(Server.capacity.daily_limits()) == Limits { driveway: 1, lawn: 99 }
    tab.type("Lawns a day", "")
    tab.click("Save limits")
    expect cora.send(Server.capacity.daily_limits()) == Limits { driveway: 1 }
  })
}

test "a change of the waits keeps the limits" {
  play(() => {
    cora = coordinator()
    limit_sidewalks(cora, 2)
    change_waits(cora, it => { it.max_wait = 30 })
    expect cora.send(Server.capacity.daily_limits()) == Limits { sidewalk: 2 }
  })
}

test "neither a crew nor a resident sets a limit" with test_tabs {
  play(() => {
    for person in [crew(), joined("ann")] {
      change = Edit.of(Limits {}, Limits { lawn: 3 })
      expect person.send(Server.capacity.set_limits(change)) fails e and e.kind is :forbidden
      expect not person.open_tab("/settings/limits").is_visible("Save limits")
    }
  })
}

// ## Pauses

test "a paused day is refused, but not for another surface, a hazard or a deadline" {
  play(() => {
    (ann, cora) = (joined("ann"), coordinator())
    id = report(ann, on_elm(14))
    frost = pause(cora, "03-08", "03-12", surfaces: [:sidewalk, :driveway])
    _ = pause(cora, "05-24", "05-28")
    expect book_for(cora, id, "03-12") fails e
      and e.message == "Mar 12 is paused for sidewalks. The next free weekday is Mon, Mar 15, 2027."
    expect book_for(cora, id, each("03-08", "05-27")) fails e and e.message.contains("is paused")
    for allowed in ["03-07", "03-13", "05-28"] { book_for(cora, id, allowed) }
    book_for(cora, report(ann, on_elm(14, :lawn)), "03-09")
    book_for(cora, report(ann, on_elm(16), is_hazardous: true), "03-08")
    cora.send(Server.capacity.remove_pause(frost))
    book_for(cora, id, "03-12")
    expect cora.send(Server.capacity.remove_pause(frost)) fails e and e.kind is :not_found
  })
}

test "the next free weekday is past overlapping pauses, a weekend and a full day" {
  play(() => {
    (ann, cora) = (joined("ann"), coordinator())
    limit_sidewalks(cora, 1)
    _ = (pause(cora, "03-04", "03-12"), pause(cora, "03-02", "03-05"))
    book_for(cora, report(ann, on_elm(10)), "03-15")
    expect book_for(cora, report(ann, on_elm(12)), "03-02") fails e
      and e.message.ends_with("The next free weekday is Tue, Mar 16, 2027.")
  })
}

test "a pause's last day is from today to two years ahead, and not before its first" {
  play(() => {
    cora = coordinator()
    (first, last, refusal) = each(
      ("2027-02-01", "2027-02-28", some("That day has passed.")),
      ("2027-02-01", "2027-03-01", none),
      ("2029-03-01", "2029-03-01", none),
      ("2027-03-01", "2029-03-02", some("Check the year. That's over two years away.")),
      ("2027-03-09", "2027-03-08", some("A pause can't end before it starts.")),
    )

    (some(starts_on), some(ends_on)) =
      (time.Date.parse(first), time.Date.parse(last)) else panic("not dates")
    call = Server.capacity.add_pause(starts_on, ends_on, [:lawn], "Drought")
    match refusal {
      some(message) => expect cora.send(call) fails e and e.message == message
      none => expect cora.send(call) == 1
    }
  })
}

test "a coordinator adds and removes a pause, and one that has ended leaves the list"
    with test_tabs {
  play(() => {
    cora = coordinator()
    _ = pause(cora, "03-01", "03-01")
    move_clock(24h)
    tab = cora.open_tab("/settings/limits")
    expect tab.is_visible("No pause is under way or planned.")
    tab.type("First day", "2027-03-08")
    tab.type("Last day", "2027-03-12")
    tab.type("Reason", "Too cold for concrete")
    tab.click("Add pause")
    expect tab.texts(css(".field-error")) == ["Choose at least one surface."]
    for label in ["Driveways", "Sidewalks", "Add pause"] { tab.click(label) }
    title = "Sidewalks, Driveways: Mar 8 – Mar 12, 2027"
    expect tab.texts(css(".entry strong, .entry p")) == [title, "Too cold for concrete"]
    tab.click("Remove {title}")
    tab.click("Remove it")
    expect tab.count(css(".entry")) == 0
  })
}

test "neither a crew nor a resident adds or removes a pause" {
  play(() => {
    id = pause(coordinator(), "03-01", "03-19")
    for person in [crew(), joined("ann")] {
      expect pause(person, "04-01", "04-02") fails e and e.kind is :forbidden
      expect person.send(Server.capacity.remove_pause(id)) fails e and e.kind is :forbidden
    }
  })
}

// ## Bookings that a pause puts in doubt

test "a pause puts a booking in doubt and mails its reason, until it's removed" with test_tabs {
  play(() => {
    (ann, bo, cora) = (joined("ann"), joined("bo"), coordinator())
    (hers, lawn, hazard) = (
      report(ann, on_elm(10)),
      report(bo, on_elm(12, :lawn)),
      report(bo, on_elm(14), is_hazardous: true),
    )
    for id in [hers, lawn] { book_for(cora, id, "03-09") }
    book_for(cora, hazard, "03-08")
    reason = "Too cold for concrete"
    of_pause = mail_during(() => _ = pause(cora, "03-08", "03-12", reason, [:sidewalk, :driveway]))
    expect of_pause.first_lines("ann")
      == ["Sidewalk at 10 Elm Street: Tue, Mar 9, 2027 is being checked again."]
    expect of_pause.reasons("ann") == [
      "That day falls in a pause, so the date has to be confirmed again. Sidewalk repairs are paused for Mar 8 – Mar 12, 2027 (Too cold for concrete).",
    ]
    tab = cora.open_tab("/desk")
    expect tab.is_visible("Needs you (1)") and tab.texts(css(".row-link")) == ["10 Elm Street"]
    expect [lawn, hazard].all(id => summary(bo, id).stage() is :booked)
    of_removal = mail_during(() => {
      expect book_for(cora, hers, each("03-09", "03-12")) fails e
        and e.message.ends_with("The next free weekday is Mon, Mar 15, 2027.")
      cora.send(Server.capacity.remove_pause(1))
    })

    expect of_removal.first_lines("ann") == ["Sidewalk at 10 Elm Street: Tue, Mar 9, 2027."]
    expect of_removal.reasons("ann") == ["No dig is holding this up."]
    expect of_pause.to("bo").is_empty() and of_removal.to("bo").is_empty()
  })
}

test "a booking that stops being a hazard's, or changes its surface, comes under a pause" {
  play(() => {
    (ann, cora, is_hazardous) = (joined("ann"), coordinator(), each(true, false))
    id = report(ann, on_elm(14, if is_hazardous { :sidewalk } else { :lawn }), is_hazardous)
    _ = pause(cora, "03-08", "03-12")
    book_for(cora, id, "03-08")
    mail = mail_during(() => {
      if is_hazardous { act(cora, id, :clear_hazard) } else { correct_to(cora, id, on_elm(14)) }
    })

    expect summary(ann, id).stage() is :to_confirm
    expect mail.reasons("ann").map(it => it.ends_with("(Frost).")) == [true]
  })
}

test "each new pause's reason is mailed, even if the booking was in doubt already" {
  play(() => {
    (id, cora) = (report(joined("ann"), on_elm(14)), coordinator())
    book_for(cora, id, "04-20")
    _ = list_dig(crew(), "03-08", "03-10")
    for reason in ["Frost", "A holiday"] {
      mail = mail_during(() => _ = pause(cora, "04-20", "04-20", reason))
      expect mail.reasons("ann").map(it => it.starts_with("Water main") and it.contains(reason))
        == [true]
    }

    expect mail_during(() => cora.send(Server.capacity.remove_pause(1))).to("ann").is_empty()
  })
}

test "a pause over a day that has passed mails nobody" {
  play(() => {
    (id, cora) = (report(joined("ann"), on_elm(14)), coordinator())
    book_for(cora, id, "03-01")
    move_clock(24h)
    expect mail_during(() => _ = pause(cora, "03-01", "03-05")).to("ann").is_empty()
  })
}

test "a deadline is booked though it's full, and is firm if it's confirmed after each pause" {
  play(() => {
    (ann, cora) = (joined("ann"), coordinator())
    limit_sidewalks(cora, 1)
    ids = [10, 12].map(house => report(ann, on_elm(house)))
    _ = list_dig(crew(), "03-10", "05-20")
    for id in ids { book_for(cora, id, "05-28") }
    for _ in 0..2 {
      _ = pause(cora, "05-24", "05-28")
      expect ids.all(id => summary(ann, id).stage() is :to_confirm)
      for id in ids { book_for(cora, id, "05-28") }
      expect ids.all(id => summary(ann, id).stage() is :booked)
    }

    expect ids.all(id => summary(ann, id).facts.deadline() == day("05-28"))
    expect book_for(cora, ids[0], "05-31") fails e and e.message.contains("tell the resident why")
    book_for(cora, ids[0], "05-31", note: "Frost")
    expect book_for(cora, ids[1], "05-31", note: "Frost") fails e
      and e.message.starts_with("May 31 is full")
  })
}

// ## A request's page

test "an unbooked request's page gives the pause on its earliest day, and a hazard's doesn't"
    with test_tabs {
  play(() => {
    (ann, cora) = (joined("ann"), coordinator())
    id = report(ann, on_elm(50))
    expect mail_during(() => _ = pause(cora, "03-01", "03-19")).to("ann").is_empty()
    home = ann.open_tab("/requests/{id}")
    expect home.texts(css(".headline, .reason")) == [
      "As soon as we can book it",
      "No dig is holding this up.",
      "Sidewalk repairs are paused for Mar 1 – Mar 19, 2027 (Frost).",
    ]
    expect cora.open_tab("/requests/{id}").value("Day of the repair") == "2027-03-22"

    (hazard, lawn, held) = (
      report(ann, on_elm(52), is_hazardous: true),
      report(ann, on_elm(50, :lawn)),
      report(ann, on_elm(14)),
    )
    _ = list_dig(crew(), "03-08", "03-10")
    book_for(cora, id, "03-22")
    for other in [id, hazard, lawn, held] {
      expect not ann.open_tab("/requests/{other}").screen().contains("Frost")
    }

    _ = pause(cora, "04-01", "04-01", "A holiday")
    expect ann.open_tab("/requests/{held}").has_text(css(".answer"), "Apr 1, 2027 (A holiday).")
    office = cora.open_tab("/requests/{hazard}")
    office.click("Book repair")
    expect office.texts(css(".headline")) == ["Mon, Mar 1, 2027"]
  })
}

// ## The calendar

test "a crew's calendar has each pause on its days, and each count against its limit"
    with test_tabs {
  play(() => {
    (ann, cora, dan) = (joined("ann"), coordinator(), crew())
    expect dan.open_tab("/calendar").count(css(".load")) == 0
    _ = cora.send(Server.capacity.set_limits(Edit.of(Limits {}, Limits { sidewalk: 1, lawn: 3 })))
    for surface in Surface.all { book_for(cora, report(ann, on_elm(14, surface)), "03-09") }
    _ = pause(cora, "03-08", "03-09", surfaces: [:sidewalk, :driveway])
    _ = pause(cora, "03-01", "03-01", "A holiday")
    move_clock(48h)

    tab = dan.open_tab("/calendar")
    on = ["03-01", "03-02", "03-08", "03-09", "03-10"].map(it => "#day-{day(it)}")
    frost = "Sidewalks, Driveways paused: Frost"
    expect on.map(it => tab.texts(css("{it} .pause")))
      == [["Sidewalks paused: A holiday"], [], [frost], [frost], []]
    expect tab.texts(css("{on[2]} .load")) == ["Sidewalks 0 of 1", "Lawns 0 of 3"]
    expect tab.texts(css("{on[3]} .load")) == ["Sidewalks 1 of 1", "Lawns 1 of 3"]
    expect tab.count(css(".over")) == 0 and tab.count(css("li .in-doubt")) == 2
    expect not tab.is_visible("Limits and pauses")
  })
}
