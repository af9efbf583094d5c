// The coordinator's screens.
import calls { Seen }
import test_tabs { css }
import server/scenarios { becomes_true, move_clock, wait }
import ../share/days
import ./account { joined }
import ./helpers {
  act, book_for, cancel_dig, coordinator, crew, day, limit_sidewalks, list_dig, log_call, on_elm,
  pause, report, summary,
}
import ./main { play }
import ./scheduling

with scenarios, test_tabs

test "the desk counts the open requests, and sorts each into its tray" {
  play(() => {
    _ = report(joined("bo"), on_elm(90))
    move_clock(24h * 92)  // to Tuesday, June 1
    (ann, cora) = (joined("ann"), coordinator())
    _ = (report(ann, on_elm(80)), report(ann, on_elm(12)))
    book_for(cora, report(ann, on_elm(14)), "06-04")
    book_for(cora, report(ann, on_elm(70)), "06-07")
    for house in [16, 18] { _ = report(ann, on_elm(house), is_hazardous: true) }
    _ = list_dig(crew(), "06-08", "06-10")

    tab = cora.open_tab("/")
    expect tab.texts(css(".stats dd")) == ["2", "1", "1", "4"]
    expect tab.texts(css(".row-link")) == [16, 18, 14, 90, 80].map(it => "{it} Elm Street")
    tab.click("On hold (1)")
    expect tab.texts(css("td"))[1..4] == ["Waiting for a dig", "Jul 2, 2027", "—"]
    expect tab.is_visible("Aug 30, 2027") and tab.is_visible("90 days left")
    tab.click("Booked (1)")
    expect tab.texts(css("td"))[1..4] == ["Booked", "Now", "Jun 7, 2027"]
    tab.click("All open (7)")
    tab.type("Search", "1003")
    expect becomes_true(2s, () => tab.texts(css(".row-link")) == ["12 Elm Street"])
  })
}

test "a dig that appears while the form is open stops the first press" {
  play(() => {
    (id, cora, dan) = (report(joined("ann"), on_elm(14)), coordinator(), crew())
    tab = cora.open_tab("/requests/{id}")
    tab.type("Day of the repair", "2027-04-20")
    _ = list_dig(dan, "03-08", "03-10")
    expect becomes_true(5s, () => tab.is_visible("Gate code 4471"))
    tab.click("Book repair")
    expect tab.has_text(css("body"), "has changed since") and summary(cora, id).booking is none
    tab.click("Book repair")
    expect tab.texts(css(".headline")) == ["Tue, Apr 20, 2027"]
  })
}

test "a dig that overtakes a booking on its way stops it too" {
  play(() => {
    (id, cora, dan) = (report(joined("ann"), on_elm(14)), coordinator(), crew())
    tab = cora.open_tab("/requests/{id}")
    tab.set_network(:late_request(2s))
    tab.click("Book repair")
    _ = list_dig(dan, "03-08", "03-10")
    expect becomes_true(10s, () => tab.has_text(css("body"), "A crew has just changed the digs"))
    expect summary(cora, id).booking is none
  })
}

test "a resident sees a booking put in doubt by a dig, and then its new date" {
  play(() => {
    (ann, cora) = (joined("ann"), coordinator())
    id = report(ann, on_elm(14))
    book_for(cora, id, "03-05")
    _ = list_dig(crew(), "03-08", "03-12")
    (home, office) = (ann.open_tab("/requests/{id}"), cora.open_tab("/requests/{id}"))
    expect home.texts(css(".headline")) == ["Fri, Mar 5, 2027 is being checked again"]
    expect home.has_text(css(".reason"), "planned for Mar 8 – Mar 12, 2027. We learned that after")
    expect not home.is_visible("Confirm booking") and not home.screen().contains("4471")

    // April 3 is a Saturday, so the form offers the Monday.
    expect office.texts(css(".advice")) == ["Mar 5 is now too soon. The earliest day is Apr 3."]
    office.type("Note for the resident", "Please move your car.")
    office.click("Confirm booking")
    expect becomes_true(5s, () => home.texts(css(".headline")) == ["Mon, Apr 5, 2027"])
    expect home.has_text(css(".answer"), "Please move your car.")
    expect home.texts(css(".event"))
      == ["Moved to Mon, Apr 5, 2027", "Booked for Fri, Mar 5, 2027", "Reported"]
  })
}

test "the form points out a wait that has shortened, and a dig that's too late to wait for" {
  play(() => {
    (id, cora, dan) = (report(joined("ann"), on_elm(14)), coordinator(), crew())
    dig = list_dig(dan, "03-08", "03-10")
    book_for(cora, id, "04-01", note: "From 7 am")
    cancel_dig(dan, dig)
    tab = cora.open_tab("/requests/{id}")
    expect tab.has_text(css(".advice"), "could move up to Mar 1.")
    _ = list_dig(dan, "09-01", "09-02")
    expect becomes_true(5s, () => tab.has_text(css(".advice"), "won't have settled by Apr 1"))
    expect tab.value("Day of the repair") == "2027-04-01"
    tab.reload()
    tab.click("Confirm booking")
    expect tab.is_visible("Confirmed again for Thu, Apr 1, 2027")
    expect summary(cora, id).note() == "From 7 am"
  })
}

test "the form doesn't say that a repair could move up into a pause" {
  play(() => {
    (last_day, advice) = each<(Str, List<Text>)>(
      ("03-12", ["The wait for digs has shortened, so this could move up to Mar 15."]),
      ("03-31", []),
    )

    (id, cora, dan) = (report(joined("ann"), on_elm(14)), coordinator(), crew())
    dig = list_dig(dan, "03-08", "03-10")
    book_for(cora, id, "04-01")
    _ = pause(cora, "03-01", last_day)
    cancel_dig(dan, dig)
    expect cora.open_tab("/requests/{id}").texts(css(".advice")) == advice
  })
}

// The dig that's left holds the repair until Saturday, Mar 27, if there is one.
test "the day to move up to is the first weekday that the server accepts, if that's sooner" {
  set_time_limit(2m)
  (paused_until, full_day) = (each("03-01", "03-05", "03-30"), each("03-02", "03-08", "03-31"))
  is_dig_left = each(false, true)
  play(() => {
    (ann, cora, dan) = (joined("ann"), coordinator(), crew())
    (id, dig) = (report(ann, on_elm(14)), list_dig(dan, "03-08", "03-10"))
    if is_dig_left { _ = list_dig(dan, "03-04", "03-05") }
    book_for(cora, id, "04-01")
    limit_sidewalks(cora, 1)
    book_for(cora, report(ann, on_elm(50)), full_day)
    _ = pause(cora, "03-01", paused_until)
    cancel_dig(dan, dig)
    advice = cora.open_tab("/requests/{id}").texts(css(".advice"))

    seen = Seen.of(summary(cora, id))
    for number in day("03-01")..day("04-01") {
      sooner = days.Day(number)
      if days.since_monday(sooner) > 4 { continue }
      if cora.post_call(Server.scheduling.book(seen, days.date(sooner), "")).status() == 200 {
        expect advice.size == 1 and advice[0].ends_with("could move up to {days.short(sooner)}.")
        return
      }
    }

    expect advice.is_empty()
  })
}

test "the note that the form carries over doesn't pass for a reason to miss the deadline" {
  play(() => {
    (id, cora) = (report(joined("ann"), on_elm(14)), coordinator())
    book_for(cora, id, "04-02", note: "Please move your car.")
    tab = cora.open_tab("/requests/{id}")
    tab.type("Day of the repair", "2027-09-20")
    tab.click("Move booking")
    expect tab.texts(css(".headline")) == ["Fri, Apr 2, 2027"]
    expect tab.is_visible("That's after the deadline, so tell the resident why.")
    tab.type("Note for the resident", "The concrete plant is shut.")
    tab.click("Move booking")
    expect tab.texts(css(".headline")) == ["Mon, Sep 20, 2027"]

    // A reason for being late still serves if the day moves again.
    book_for(cora, id, "09-21", note: "The concrete plant is shut.")
  })
}

test "the form says when a reason is needed" {
  play(() => {
    (ann, cora) = (joined("ann"), coordinator())
    id = report(ann, on_elm(14))
    book_for(cora, id, "04-01", note: "From 7 am")
    tab = cora.open_tab("/requests/{id}")
    if_late = "A day after the deadline, May 28, needs a reason."
    expect tab.texts(css(".reason-needed")) == [if_late]

    tab.click("Mark as a hazard")
    tab.click("Confirm")
    if_slow = "This is a hazard, so a day after Mar 8 needs a reason."
    expect tab.texts(css(".reason-needed")) == ["{if_slow} Its old note doesn't count.", if_late]
    tab.type("Day of the repair", "2027-03-21")
    tab.click("Confirm booking")
    expect tab.texts(css(".field-error"))
      == ["That's over a week away for a hazard, so tell the resident why."]
    tab.type("Note for the resident", "Waiting for a new valve lid")
    tab.click("Confirm booking")
    expect tab.texts(css(".reason-needed"))[0] == "{if_slow} Its old note counts only up to Mar 21."
  })
}

test "the form still says so past the deadline, when its advice is about a dig" {
  play(() => {
    cora = coordinator()
    id = log_call(cora, on_elm(14), day("03-01") - 95)
    _ = list_dig(crew(), "03-08", "03-10")
    tab = cora.open_tab("/requests/{id}")
    expect tab.has_text(css(".advice"), "A dig here won't have settled")
    expect tab.texts(css(".reason-needed")) == ["A day after the deadline, Feb 24, needs a reason."]
  })
}

test "a booking is made once, whatever the network does" {
  play(() => {
    id = report(joined("ann"), on_elm(14))
    tab = coordinator().open_tab("/requests/{id}")
    tab.set_network(each(:lost_request(1), :lost_reply(1), :repeat(5s)))
    tab.click("Book repair")
    wait(45s)
    expect tab.texts(css(".event")) == ["Booked for Mon, Mar 1, 2027", "Reported"]
    expect tab.count(css(".form-error")) == 0
  })
}

test "closed requests are listed with how long they took, and can be searched" {
  play(() => {
    ann = joined("ann")
    ids = [10, 12, 14].map(house => report(ann, on_elm(house)))
    act(ann, ids[1], :withdraw)
    cora = coordinator()
    book_for(cora, ids[0], "03-02")
    move_clock(72h)
    act(cora, ids[0], :restore)

    tab = cora.open_tab("/desk/closed")
    expect tab.texts(css("td"))[..4]
      == ["Sidewalk at 10 Elm Street", "Restored", "Mar 4, 2027", "3"]
    expect tab.count(css(".row-link")) == 2
    tab.type("Search", "12 elm")
    expect becomes_true(2s, () => tab.texts(css(".row-link")) == ["Sidewalk at 12 Elm Street"])
  })
}

test "a desk that's left open asks for a held request two weeks before its deadline" {
  play(() => {
    _ = report(joined("ann"), on_elm(14))
    _ = list_dig(crew(), "05-20", "05-22")
    move_clock(24h * 73 + 14h)  // to 23:00 on May 13
    tab = coordinator().open_tab("/desk")
    expect tab.is_visible("Nothing needs you right now.")
    wait(125m)
    expect tab.is_visible("Needs you (1)") and tab.is_visible("14 days left")
  })
}

test "the form offers today for a booked repair that has become a hazard" {
  play(() => {
    (ann, cora) = (joined("ann"), coordinator())
    id = report(ann, on_elm(14))
    book_for(cora, id, "04-01")
    act(ann, id, :mark_hazard)
    tab = cora.open_tab("/requests/{id}")
    expect tab.has_text(css(".reason"), "marked as a hazard since we booked it")
    expect tab.value("Day of the repair") == "2027-03-01"
  })
}

test "a booking whose day has passed comes back to the desk" {
  play(() => {
    cora = coordinator()
    book_for(cora, report(joined("ann"), on_elm(14)), "03-01")
    move_clock(24h)
    expect cora.open_tab("/desk").texts(css("td .badge")) == ["Date passed"]
  })
}

test "a coordinator is told who can read a note, and what a merge drops" {
  play(() => {
    id = report(joined("ann"), on_elm(14))
    tab = coordinator().open_tab("/requests/{id}")
    tab.click("Close without repair")
    expect tab.has_text(css("dialog"), "Anyone who reports this patch can read it.")
    tab.click("Back")
    tab.click("Correct the address")
    expect tab.has_text(css("hgroup"), "this one joins it. That can't be undone.")
    expect tab.has_text(css("hgroup"), "If just one of the two is booked, that booking is kept.")
  })
}
