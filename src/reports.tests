import tasks
import test_tabs { css }
import server/scenarios { kill, move_clock, start }
import ./account { joined }
import ./actions { Action }
import ./digs
import ./helpers {
  act, book_for, coordinator, crew, date, day, elm_dig, events, hazard_marks, headline, list_dig,
  log_call, on_elm, report, summary,
}
import ./mailbox { mail_during }
import ./main { play }
import ./requests

test "a resident corrects a mistake, picks their street, and is shown the date"
    with scenarios, test_tabs {
  play(() => {
    _ = list_dig(crew(), "03-08", "03-10")
    tab = joined("ann").open_tab("/report")
    tab.type("House number", "0")
    tab.click("Lawn")
    tab.type("What does it look like? (optional)", "Bare clay")
    tab.click("Send report")
    expect tab.is_visible("Enter a house number, such as 214.")
    expect tab.is_visible("Enter a street, in up to 80 characters.")

    tab.type("House number", "14")
    tab.type("Street", "el")
    tab.click(css("[role=option]", text: "Elm St."))
    tab.click("Send report")
    expect tab.address() == "/requests/1001" and tab.is_visible("Lawn at 14 Elm St.")
    expect tab.is_visible("Thu, Mar 25, 2027 at the earliest") and tab.is_visible("Bare clay")
  })
}

test "a neighbor's later report joins the request, and keeps its first day" with scenarios {
  play(() => {
    (ann, bo) = (joined("ann"), joined("bo"))
    id = report(ann, on_elm(14))
    move_clock(72h)
    expect report(bo, Spot { ..on_elm(14), street: "elm st." }, is_hazardous: true) == id
    expect summary(bo, id).facts.reported_on == day("03-01") and summary(ann, id).facts.is_hazardous
    expect bo.send(Server.requests.details(id)).reports.map(it => it.name) == ["bo"]
    expect report(bo, on_elm(14, :lawn)) != id
  })
}

test "a dig on Route 9-A holds a repair on Route 9A, which a report of Route 9 A joins"
    with scenarios {
  play(() => {
    var plan = elm_dig("03-08", "03-10")
    plan.stretch.street = "Route 9-A"
    _ = crew().send(Server.digs.add(plan))
    ann = joined("ann")
    id = report(ann, Spot { ..on_elm(14), street: "Route 9A" })
    expect headline(ann, id) == "Thu, Apr 1, 2027 at the earliest"
    expect book_for(coordinator(), id, "03-05") fails e and e.message.starts_with("A dig holds")
    expect report(joined("bo"), Spot { ..on_elm(14), street: "Route 9 A" }) == id
  })
}

test "someone who reports a patch twice is pointed to their request" with scenarios {
  play(() => {
    ann = joined("ann")
    _ = report(ann, on_elm(14))
    expect report(ann, on_elm(14)) fails e and e.message.contains("It's request 1001")
  })
}

test "three people who report one patch at once get one request" with scenarios {
  play(() => {
    simulate(only: [], () => {
      neighbors = ["ann", "bo", "cy"].map(name => joined(name))
      expect tasks.map_index(3, i => report(neighbors[i], on_elm(14))) == [1001, 1001, 1001]
    })
  })
}

test "a report is saved once, even if it's sent again after the server is killed" with scenarios {
  play(() => {
    ann = joined("ann")
    same_call = ann.with_header("idempotency-key", "k1")
    id = report(same_call, on_elm(14))
    kill()
    start([])
    expect report(same_call, on_elm(14)) == id
    expect ann.send(Server.requests.mine()).size == 1
  })
}

test "a call that's logged late moves the first report back, but can't be dated ahead"
    with scenarios, test_tabs {
  play(() => {
    ann = joined("ann")
    id = report(ann, on_elm(14))
    tab = coordinator().open_tab("/desk")
    tab.click("Log a call")
    tab.type("House number", "14")
    tab.type("Street", "Elm St")
    tab.click("Sidewalk")
    tab.type("Caller's name", "Mr. Okafor")
    tab.type("First told us on (if not today)", "2027-03-02")
    tab.click("Log report")
    expect tab.is_visible("Enter a day within the last two years.")
    tab.type("First told us on (if not today)", "2027-02-02")
    tab.click("Log report")
    expect tab.texts(css(".entry strong")) == ["Mr. Okafor", "ann"]
    expect summary(ann, id).facts.deadline() == day("05-03")

    backdating = Server.reports.add_for_caller(on_elm(14), false, "", "", "Me", date("01-01"))
    expect ann.send(backdating) fails e and e.kind is :forbidden
  })
}

test "a call from over 90 days ago makes its request overdue, and the form asks for a note"
    with scenarios, test_tabs {
  play(() => {
    (id, cora) = (report(joined("ann"), on_elm(14)), coordinator())
    expect log_call(cora, on_elm(14), day("03-01") - 95) == id
    expect events(cora, id) == ["Reported", "Found to have been first reported on Nov 26, 2026"]
    tab = cora.open_tab("/requests/{id}")
    expect tab.texts(css(".answer .badge")) == ["Ready to book", "Overdue"]
    expect tab.texts(css(".advice"))
      == ["The deadline has passed, so a booking needs a note for the resident."]
  })
}

test "a hazard that's logged late marks its request, new or joined, in the caller's name"
    with scenarios {
  play(() => {
    cora = coordinator()
    _ = list_dig(crew(), "03-11", "03-21")
    if each(false, true) {
      expect summary(cora, report(joined("ann"), on_elm(14))).earliest() == day("04-12")
    }

    expect log_call(cora, on_elm(14), day("02-27"), is_hazardous: true) == 1001
    expect summary(cora, 1001).facts.is_hazardous and summary(cora, 1001).earliest() == day("03-01")
    expect hazard_marks(cora, 1001) == [("Mr. Okafor", day("03-01"))]
  })
}

test "someone who reports their patch again as a hazard ends its hold" with scenarios {
  play(() => {
    ann = joined("ann")
    id = report(ann, on_elm(14))
    _ = list_dig(crew(), "03-08", "03-10")
    expect ann.send(Server.reports.add(on_elm(14), true, "It has sunk", "555-0100")) == id
    expect summary(ann, id).earliest() == day("03-01")
    expect ann.send(Server.requests.details(id)).reports.map(it => (it.description, it.phone))
      == [("A gravel patch\n\nIt has sunk", "555-0100")]
  })
}

// ## Reports after a closing

test "a report reopens a request that was closed without repair, with its clock and reporters"
    with scenarios {
  play(() => {
    (ann, bo, cora) = (joined("ann"), joined("bo"), coordinator())
    id = log_call(cora, on_elm(14), day("03-01") - 80)
    _ = report(ann, on_elm(14))
    act(cora, id, :decline)
    _ = list_dig(crew(), "03-06", "05-10")
    mail = mail_during(() => { expect report(bo, on_elm(14)) == id })
    expect summary(bo, id).facts.reported_on == day("03-01") - 80
    expect headline(ann, id) == "Thu, Mar 11, 2027 at the earliest"
    expect mail.to("ann").size == 1 and mail.to("bo").is_empty()
    expect events(bo, id).last() == "Reopened, because the patch was reported again"
  })
}

test "a report reopens it for 60 days, and never after a restoring or a withdrawal" with scenarios {
  play(() => {
    (action, days_later, is_reopened) = each(
      (Action.decline, 60, true),
      (Action.decline, 61, false),
      (Action.restore, 0, false),
      (Action.withdraw, 0, false),
    )

    (ann, cora) = (joined("ann"), coordinator())
    id = report(ann, on_elm(14))
    book_for(cora, id, "03-01")
    act(if action is :withdraw { ann } else { cora }, id, action)
    move_clock(24h * days_later)
    bo = joined("bo")
    shown = summary(bo, report(bo, on_elm(14)))
    expect (shown.id == id) == is_reopened
    expect shown.facts.reported_on == if is_reopened { day("03-01") } else { shown.today }
  })
}

test "its own reporter or a logged call reopens it too, with its hazard mark" with scenarios {
  play(() => {
    (ann, cora) = (joined("ann"), coordinator())
    id = report(ann, on_elm(14), is_hazardous: true)
    act(cora, id, :decline)
    expect id
      == if each(true, false) {
        report(ann, on_elm(14))
      } else {
        log_call(cora, on_elm(14), day("03-01"))
      }

    expect summary(ann, id).closing is none and summary(ann, id).facts.is_hazardous
  })
}

test "three people who report a declined patch at once reopen it once, and set one mark"
    with scenarios {
  play(() => {
    simulate(only: [], () => {
      (neighbors, cora) = (["ann", "bo", "cy"].map(name => joined(name)), coordinator())
      act(cora, log_call(cora, on_elm(14), day("03-01")), :decline)
      expect tasks.map_index(3, i => report(neighbors[i], on_elm(14), is_hazardous: true))
        == [1001, 1001, 1001]
      expect events(cora, 1001).count(it => it.starts_with("Reopened")) == 1
      expect hazard_marks(cora, 1001).size == 1
    })
  })
}
