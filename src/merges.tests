// news.tests has more on the mail that a correction or a merge brings.
import calls { Edit }
import test_tabs { css }
import server/scenarios { move_clock, wait }
import ../share/progress { Outcome }
import ./account { joined }
import ./desk
import ./helpers {
  act, book_for, change_waits, coordinator, correct_to, crew, day, events, headline,
  limit_sidewalks, list_dig, log_call, on_elm, pause, report, summary,
}
import ./mailbox { mail_during }
import ./main { play }
import ./requests
import ./state { empty_state }

with scenarios

// ## Corrected addresses

fn on_elmm() -> Spot { Spot { ..on_elm(14), street: "Elmm St" } }

test "a corrected street finds its dig" with test_tabs {
  play(() => {
    id = report(joined("ann"), Spot { ..on_elm(14), street: "Eml Street" })
    _ = list_dig(crew(), "03-08", "03-10")
    tab = coordinator().open_tab("/requests/{id}")
    tab.click("Correct the address")
    tab.type("Street", "Elm Street")
    tab.click("Save")
    expect tab.is_visible("Thu, Apr 1, 2027 at the earliest")
  })
}

test "a corrected address reopens nothing" {
  play(() => {
    (ann, cora) = (joined("ann"), coordinator())
    (declined, mistyped) = (report(ann, on_elm(14)), report(ann, on_elmm()))
    act(cora, declined, :decline)
    correct_to(cora, mistyped, on_elm(14))
    expect cora.send(Server.desk.open_requests()).map(it => it.id) == [mistyped]
    expect report(joined("bo"), on_elm(14)) == mistyped
  })
}

// ## What a duplicate brings

test "a request that's corrected onto another brings its first day, hazard and reporter" {
  play(() => {
    (ann, bo, cora) = (joined("ann"), joined("bo"), coordinator())
    mistyped = report(ann, on_elm(41), is_hazardous: true)
    move_clock(72h)
    kept = report(bo, on_elm(14))
    correction = Server.reports.correct_address(mistyped, Edit.of(on_elm(41), on_elm(14)))
    expect ann.send(correction) fails e and e.kind is :forbidden
    _ = cora.send(correction)
    expect ann.send(Server.requests.mine()).map(it => it.id) == [kept]
    expect summary(bo, kept).facts.reported_on == day("03-01")
      and summary(bo, kept).facts.is_hazardous
    expect cora.send(correction) fails e and e.message == "This request is closed."
  })
}

test "a merge keeps the shorter promised wait and the earlier first day, whichever request has each" {
  play(() => {
    (ann, bo, cora) = (joined("ann"), joined("bo"), coordinator())
    earlier = report(ann, on_elm(14))
    move_clock(72h)
    change_waits(cora, it => { it.max_wait = 30 })
    shorter = report(bo, on_elm(41))

    // While the setting is short, it would hide a promise that was lost.
    change_waits(cora, it => { it.max_wait = 120 })
    (duplicate, kept) = each((earlier, shorter), (shorter, earlier))
    correct_to(cora, duplicate, summary(cora, kept).spot)
    for resident in [ann, bo] {
      expect summary(resident, kept).facts.deadline() == day("03-31")
    }
  })
}

test "a merge keeps all that someone wrote who had reported both addresses" {
  play(() => {
    (ann, cora) = (joined("ann"), coordinator())
    mistyped = ann.send(Server.reports.add(on_elm(41), true, "My mother fell", "555-0111"))
    move_clock(24h)
    kept = ann.send(Server.reports.add(on_elm(14), false, "I meant 14", ""))
    correct_to(cora, mistyped, on_elm(14))
    shown = cora.send(Server.requests.details(kept)).reports
    expect shown.map(it => (it.made_on, it.description, it.phone))
      == [(day("03-01"), "I meant 14\n\nMy mother fell", "555-0111")]
  })
}

// ## Bookings in a merge

test "a hazard that's merged into an unbooked request is still booked" {
  play(() => {
    (ann, cora) = (joined("ann"), coordinator())
    (mistyped, kept) =
      (report(ann, on_elmm(), is_hazardous: true), report(joined("bo"), on_elm(14)))
    book_for(cora, mistyped, "03-04")
    correct_to(cora, mistyped, on_elm(14))
    expect headline(ann, kept) == "Thu, Mar 4, 2027"
  })
}

test "a merge keeps the sooner or the only booking, with its note, and mails that day" {
  play(() => {
    (ann, bo, cora) = (joined("ann"), joined("bo"), coordinator())
    (mistyped, kept) = (report(ann, on_elmm()), report(bo, on_elm(14)))
    if each(true, false) { book_for(cora, kept, "04-10") }
    book_for(cora, mistyped, "03-06", note: "Please move your car")
    mail = mail_during(() => correct_to(cora, mistyped, on_elm(14)))
    expect summary(bo, kept).stage() is :booked
      and summary(bo, kept).note() == "Please move your car"
    for name in ["ann", "bo"] {
      expect mail.first_lines(name) == ["Sidewalk at 14 Elm Street: Sat, Mar 6, 2027."]
    }
  })
}

test "a merge prefers a firm booking to a sooner one that a dig puts in doubt" {
  play(() => {
    (ann, cora) = (joined("ann"), coordinator())
    _ = list_dig(crew(), "03-11", "03-21")
    (mistyped, kept) = (report(ann, on_elmm()), report(joined("bo"), on_elm(14)))
    book_for(cora, kept, "04-15")
    book_for(cora, mistyped, "03-06", note: "Please move your car")
    correct_to(cora, mistyped, on_elm(14))
    expect headline(ann, kept) == "Thu, Apr 15, 2027" and summary(ann, kept).note() == ""
  })
}

test "a booking that's merged onto a dig has to be confirmed again" {
  play(() => {
    (ann, cora) = (joined("ann"), coordinator())
    _ = list_dig(crew(), "03-11", "03-21")
    (mistyped, kept) = (report(ann, on_elmm()), report(joined("bo"), on_elm(14)))
    book_for(cora, mistyped, "03-06", note: "Please move your car")
    correct_to(cora, mistyped, on_elm(14))
    expect headline(ann, kept) == "Sat, Mar 6, 2027 is being checked again"
    expect cora.send(Server.desk.open_requests()).map(it => it.needs_coordinator()) == [true]
    expect book_for(cora, kept, "04-11") fails e and e.message.starts_with("A dig holds this")
    book_for(cora, kept, "04-12")
    expect headline(ann, kept) == "Mon, Apr 12, 2027"
  })
}

// Each booking's note says whose it is. Mar 1 has passed by the time of the merge. The duplicate
// brings either nothing, or a hazard mark or an earlier deadline, which put the other's in doubt.
test "of two bookings, a merge keeps a firm one, then the sooner, then the one already there" {
  play(() => {
    (brings, brought, there, expected) = each(
      ("nothing", "03-05", "03-05", "There"),
      ("nothing", "03-06", "03-05", "There"),
      ("nothing", "03-01", "03-05", "There"),
      ("nothing", "03-05", "03-01", "Brought"),
      ("a hazard", "03-06", "03-05", "Brought"),
      ("a hazard", "03-01", "03-05", "Brought"),
      ("a deadline", "03-20", "03-19", "Brought"),
    )

    (ann, cora) = (joined("ann"), coordinator())
    called_on = if brings == "a deadline" { day("03-01") - 80 } else { day("03-01") }
    mistyped = log_call(cora, on_elmm(), called_on, is_hazardous: brings == "a hazard")
    kept = report(ann, on_elm(14))
    book_for(cora, mistyped, brought, note: "Brought")
    book_for(cora, kept, there, note: "There")
    move_clock(24h)
    correct_to(cora, mistyped, on_elm(14))
    expect summary(ann, kept).note() == expected
    expect summary(ann, kept).booking?.day == day(if expected == "There" { there } else { brought })
  })
}

test "a late booking's reason still serves in a merge, though the other had the same note" {
  play(() => {
    (ann, cora) = (joined("ann"), coordinator())
    (mistyped, kept) = (report(ann, on_elmm()), report(ann, on_elm(14)))
    book_for(cora, mistyped, "06-07", note: "Frost")
    book_for(cora, kept, "03-01", note: "Frost")
    move_clock(24h)
    correct_to(cora, mistyped, on_elm(14))
    expect headline(ann, kept) == "Mon, Jun 7, 2027"
  })
}

test "both histories say what a merge did with each booking" {
  play(() => {
    (ann, cora) = (joined("ann"), coordinator())
    (mistyped, kept) = (report(ann, on_elmm()), report(ann, on_elm(14)))
    (there, its_fate, other_fate) = each(("03-04", "kept", "dropped"), ("03-08", "dropped", "kept"))
    book_for(cora, mistyped, "03-05")
    book_for(cora, kept, there)
    correct_to(cora, mistyped, on_elm(14))
    fates: List<Text> = [
      "Request 1002's booking for {days.long(day(there))} {its_fate} in the merge",
      "Request 1001's booking for Fri, Mar 5, 2027 {other_fate} in the merge",
    ]
    expect events(ann, kept)[2..] == fates
    expect events(cora, mistyped)[3..] == fates + ["Merged"]
  })
}

test "a merge may leave a day over its limit" {
  play(() => {
    (ann, cora) = (joined("ann"), coordinator())
    limit_sidewalks(cora, 1)
    (first, lawn, kept) =
      (report(ann, on_elm(10)), report(ann, on_elm(14, :lawn)), report(ann, on_elm(14)))
    for id in [first, lawn] { book_for(cora, id, "03-03") }
    correct_to(cora, lawn, on_elm(14))
    expect [first, kept].all(id => summary(ann, id).stage() is :booked)
  })
}

test "a merge prefers a firm booking to a sooner one that a pause puts in doubt" {
  play(() => {
    (ann, cora) = (joined("ann"), coordinator())
    (mistyped, kept) = (report(ann, on_elm(41)), report(ann, on_elm(14)))
    (brought, there) = each(("03-09", "03-16"), ("03-16", "03-09"))
    book_for(cora, mistyped, brought)
    book_for(cora, kept, there)
    _ = pause(cora, "03-08", "03-12")
    correct_to(cora, mistyped, on_elm(14))
    expect headline(ann, kept) == "Tue, Mar 16, 2027"
  })
}

// ## Links to a request that was merged away

const no_such_request = "You have no request with that number."

test "a coordinator's page for a duplicate says when it was merged, and into which" with test_tabs {
  play(() => {
    (_, _, cora) =
      (report(joined("ann"), on_elm(14)), report(joined("bo"), on_elm(16)), coordinator())
    correct_to(cora, 1001, on_elm(16))
    expect cora.open_tab("/requests/1001").texts(css(".headline, .reason, blockquote")) == [
      "This has joined another request",
      "The two were merged on Mar 1, 2027.",
      "This is the same patch as request 1002, and has joined it.",
    ]
  })
}

test "a link to a duplicate takes a resident to the request that it joined, while they're on that"
    with test_tabs {
  play(() => {
    (ann, cora) = (joined("ann"), coordinator())
    _ = report(ann, on_elm(14))
    for (name, house) in [("boris", 16), ("cyrus", 18)] {
      _ = joined(name).send(Server.reports.add(on_elm(house), false, "From {name}", ""))
    }

    open_already = ann.open_tab("/requests/1001")
    correct_to(cora, 1001, on_elm(16))
    correct_to(cora, 1002, on_elm(18))
    wait(5s)
    for tab in [open_already, ann.open_tab("/requests/1001")] {
      expect tab.address() == "/requests/1003"
      expect tab.has_text(css("hgroup"), "Request 1003, first reported")
      expect tab.texts(css(".entry strong")) == ["ann"]
      expect not tab.screen().contains("boris") and not tab.screen().contains("cyrus")
    }

    office = cora.open_tab("/requests/1001")
    expect office.address() == "/requests/1001"
      and office.texts(css(".answer .badge")) == ["Merged"]
    expect joined("dee").open_tab("/requests/1001").is_visible(no_such_request)
    act(ann, 1003, :withdraw)
    expect ann.open_tab("/requests/1001").is_visible(no_such_request)
  })
}

test "a merge is followed whichever release saved it, and a coordinator's own note isn't one" {
  var db = empty_state()
  closings: [(Int, Outcome, Int)] = [(1, :declined, 2), (2, :merged, 3), (5, :declined, 5)]
  for (id, outcome, kept_id) in closings {
    var request = Request { spot: on_elm(14), reported_on: 4, max_wait: 60 }
    request.close(9, outcome, "This is the same patch as request {kept_id}, and has joined it.")
    db.requests.insert(id, request)
  }

  declined = Request { spot: on_elm(14), reported_on: 4, max_wait: 60 }
  db.close(3, declined, 9, :declined, records.merge_note(4))
  expect [1, 2, 3, 4, 5].map(id => current_id(db, id)) == [3, 3, 3, 4, 5]
}

type Pick = Int where 0 <= it <= 3
type Turn = merge(Pick, into: Pick) | withdraw(Pick) | decline(Pick)
type Turns = List<Turn> where 5 <= it.size <= 8

// Resident number n reports request 1001 + n. `kept` says which request each has become part of.
test "after any merges, a link shows a resident what it has become if they're on that, else nothing" (
  turns: Turns,
) {
  set_time_limit(5m)
  play(() => {
    (residents, cora) = (["ann", "bo", "cy", "dee"].map(name => joined(name)), coordinator())
    var kept = List<Int>()
    for number, resident in residents { kept.push(report(resident, on_elm(10 + number))) }
    opening: List<Turn> = [:merge(0, 1)]
    for turn in opening + turns {
      {
        match turn {
          :merge(from, into) => {
            (duplicate, target) = (kept[from], summary(cora, kept[into]))
            if target.closing is none {
              correct_to(cora, duplicate, target.spot)
              kept = kept.map(id => if id == duplicate { target.id } else { id })
            }
          }
          :withdraw(who) => act(residents[who], kept[who], :withdraw)
          :decline(pick) => act(cora, kept[pick], :decline)
        }
      } catch refusal {
        expect refusal.kind is :invalid | :not_found
      }

      for number, kept_id in kept {
        link = 1001 + number
        expect summary(cora, link).id == link
        for resident in residents {
          if resident.send(Server.requests.mine()).any(it => it.id == kept_id) {
            expect summary(resident, link) == summary(resident, kept_id)
          } else {
            expect summary(resident, link) fails e and e.message == no_such_request
          }
        }
      }
    }
  })
}
