import tasks
import test_tabs { css }
import server/members
import server/saved_state
import server/scenarios { checkpoint, kill, move_clock, run_command, start }
import server/store
import ../share/bookings { Booking }
import ../share/holds { Facts }
import ./account { joined, signed_in }
import ./actions { Action }
import ./desk
import ./digs
import ./helpers {
  act, book_for, change_waits, coordinator, correct_to, crew, date, day, elm_dig, events,
  hazard_marks, headline, list_dig, log_call, on_elm, report, summary,
}
import ./mailbox { mail_during }
import ./main { play, play_before_start }
import ./requests
import ./roles

test "a resident corrects a mistake, picks their street, and is shown the date"
    with scenarios, test_tabs {
  play(() => {
    _ = list_dig(crew(), "03-08", "03-10")
    tab = joined("ann").open_tab("/report")
    tab.type("House number", "0")
    tab.click("Lawn")
    tab.type("What does it look like? (optional)", "Bare clay")
    tab.click("Send report")
    expect tab.is_visible("Enter a house number, such as 214.")
    expect tab.is_visible("Enter a street, in up to 80 characters.")

    tab.type("House number", "14")
    tab.type("Street", "el")
    tab.click(css("[role=option]", text: "Elm St."))
    tab.click("Send report")
    expect tab.address() == "/requests/1001" and tab.is_visible("Lawn at 14 Elm St.")
    expect tab.is_visible("Thu, Mar 25, 2027 at the earliest") and tab.is_visible("Bare clay")
  })
}

test "a neighbor's later report joins the request, and keeps its first day" with scenarios {
  play(() => {
    (ann, bo) = (joined("ann"), joined("bo"))
    id = report(ann, on_elm(14))
    move_clock(72h)
    expect report(bo, Spot { ..on_elm(14), street: "elm st." }, is_hazardous: true) == id
    expect summary(bo, id).facts.reported_on == day("03-01") and summary(ann, id).facts.is_hazardous
    expect bo.send(Server.requests.details(id)).reports.map(it => it.name) == ["bo"]
    expect report(bo, on_elm(14, :lawn)) != id
  })
}

test "a dig on Route 9-A holds a repair on Route 9A, which a report of Route 9 A joins"
    with scenarios {
  play(() => {
    var plan = elm_dig("03-08", "03-10")
    plan.stretch.street = "Route 9-A"
    _ = crew().send(Server.digs.add(plan))
    ann = joined("ann")
    id = report(ann, Spot { ..on_elm(14), street: "Route 9A" })
    expect headline(ann, id) == "Thu, Apr 1, 2027 at the earliest"
    expect book_for(coordinator(), id, "03-05") fails e and e.message.starts_with("A dig holds")
    expect report(joined("bo"), Spot { ..on_elm(14), street: "Route 9 A" }) == id
  })
}

test "someone who reports a patch twice is pointed to their request" with scenarios {
  play(() => {
    ann = joined("ann")
    _ = report(ann, on_elm(14))
    expect report(ann, on_elm(14)) fails e and e.message.contains("It's request 1001")
  })
}

test "three people who report one patch at once get one request" with scenarios {
  play(() => {
    simulate(only: [], () => {
      neighbors = ["ann", "bo", "cy"].map(name => joined(name))
      expect tasks.map_index(3, i => report(neighbors[i], on_elm(14))) == [1001, 1001, 1001]
    })
  })
}

test "a report is saved once, even if it's sent again after the server is killed" with scenarios {
  play(() => {
    ann = joined("ann")
    same_call = ann.with_header("idempotency-key", "k1")
    id = report(same_call, on_elm(14))
    kill()
    start([])
    expect report(same_call, on_elm(14)) == id
    expect ann.send(Server.requests.mine()).size == 1
  })
}

test "a call that's logged late moves the first report back, but can't be dated ahead"
    with scenarios, test_tabs {
  play(() => {
    ann = joined("ann")
    id = report(ann, on_elm(14))
    tab = coordinator().open_tab("/desk")
    tab.click("Log a call")
    tab.type("House number", "14")
    tab.type("Street", "Elm St")
    tab.click("Sidewalk")
    tab.type("Caller's name", "Mr. Okafor")
    tab.type("First told us on (if not today)", "2027-03-02")
    tab.click("Log report")
    expect tab.is_visible("Enter a day within the last two years.")
    tab.type("First told us on (if not today)", "2027-02-02")
    tab.click("Log report")
    expect tab.texts(css(".entry strong")) == ["Mr. Okafor", "ann"]
    expect summary(ann, id).facts.deadline() == day("05-03")

    backdating = Server.reports.add_for_caller(on_elm(14), false, "", "", "Me", date("01-01"))
    expect ann.send(backdating) fails e and e.kind is :forbidden
  })
}

test "a hazard that's logged late marks its request, new or joined, in the caller's name"
    with scenarios {
  play(() => {
    cora = coordinator()
    _ = list_dig(crew(), "03-11", "03-21")
    if each(false, true) {
      expect summary(cora, report(joined("ann"), on_elm(14))).earliest() == day("04-12")
    }

    expect log_call(cora, on_elm(14), day("02-27"), is_hazardous: true) == 1001
    expect summary(cora, 1001).facts.is_hazardous and summary(cora, 1001).earliest() == day("03-01")
    expect hazard_marks(cora, 1001) == [("Mr. Okafor", day("03-01"))]
  })
}

test "a corrected street finds its dig" with scenarios, test_tabs {
  play(() => {
    id = report(joined("ann"), Spot { ..on_elm(14), street: "Eml Street" })
    _ = list_dig(crew(), "03-08", "03-10")
    tab = coordinator().open_tab("/requests/{id}")
    tab.click("Correct the address")
    tab.type("Street", "Elm Street")
    tab.click("Save")
    expect tab.is_visible("Thu, Apr 1, 2027 at the earliest")
  })
}

test "a request that's corrected onto another brings its first day, hazard and reporter"
    with scenarios {
  play(() => {
    (ann, bo, cora) = (joined("ann"), joined("bo"), coordinator())
    mistyped = report(ann, on_elm(41), is_hazardous: true)
    move_clock(72h)
    kept = report(bo, on_elm(14))
    correction = Server.reports.correct_address(mistyped, Edit.of(on_elm(41), on_elm(14)))
    expect ann.send(correction) fails e and e.kind is :forbidden
    _ = cora.send(correction)
    expect ann.send(Server.requests.mine()).map(it => it.id) == [kept]
    expect summary(bo, kept).facts.reported_on == day("03-01")
      and summary(bo, kept).facts.is_hazardous
    expect cora.send(correction) fails e and e.message == "This request is closed."
  })
}

test "a merge keeps the shorter promised wait and the earlier first day, whichever request has each"
    with scenarios {
  play(() => {
    (ann, bo, cora) = (joined("ann"), joined("bo"), coordinator())
    earlier = report(ann, on_elm(14))
    move_clock(72h)
    change_waits(cora, it => { it.max_wait = 30 })
    shorter = report(bo, on_elm(41))

    // While the setting is short, it would hide a promise that was lost.
    change_waits(cora, it => { it.max_wait = 120 })
    (duplicate, kept) = each((earlier, shorter), (shorter, earlier))
    correct_to(cora, duplicate, summary(cora, kept).spot)
    for resident in [ann, bo] {
      expect summary(resident, kept).facts.deadline() == day("03-31")
    }
  })
}

test "a merge keeps all that someone wrote who had reported both addresses" with scenarios {
  play(() => {
    (ann, cora) = (joined("ann"), coordinator())
    mistyped = ann.send(Server.reports.add(on_elm(41), true, "My mother fell", "555-0111"))
    move_clock(24h)
    kept = ann.send(Server.reports.add(on_elm(14), false, "I meant 14", ""))
    correct_to(cora, mistyped, on_elm(14))
    shown = cora.send(Server.requests.details(kept)).reports
    expect shown.map(it => (it.made_on, it.description, it.phone))
      == [(day("03-01"), "I meant 14\n\nMy mother fell", "555-0111")]
  })
}

test "someone who reports their patch again as a hazard ends its hold" with scenarios {
  play(() => {
    ann = joined("ann")
    id = report(ann, on_elm(14))
    _ = list_dig(crew(), "03-08", "03-10")
    expect ann.send(Server.reports.add(on_elm(14), true, "It has sunk", "555-0100")) == id
    expect summary(ann, id).earliest() == day("03-01")
    expect ann.send(Server.requests.details(id)).reports.map(it => (it.description, it.phone))
      == [("A gravel patch\n\nIt has sunk", "555-0100")]
  })
}

// ## Bookings in a merge

fn on_elmm() -> Spot { Spot { ..on_elm(14), street: "Elmm St" } }

test "a hazard that's merged into an unbooked request is still booked" with scenarios {
  play(() => {
    (ann, cora) = (joined("ann"), coordinator())
    (mistyped, kept) =
      (report(ann, on_elmm(), is_hazardous: true), report(joined("bo"), on_elm(14)))
    book_for(cora, mistyped, "03-04")
    correct_to(cora, mistyped, on_elm(14))
    expect headline(ann, kept) == "Thu, Mar 4, 2027"
  })
}

test "a merge keeps the sooner or the only booking, with its note, and mails that day"
    with scenarios {
  play(() => {
    (ann, bo, cora) = (joined("ann"), joined("bo"), coordinator())
    (mistyped, kept) = (report(ann, on_elmm()), report(bo, on_elm(14)))
    if each(true, false) { book_for(cora, kept, "04-10") }
    book_for(cora, mistyped, "03-06", note: "Please move your car")
    mail = mail_during(() => correct_to(cora, mistyped, on_elm(14)))
    expect summary(bo, kept).stage() is :booked
      and summary(bo, kept).note() == "Please move your car"
    for name in ["ann", "bo"] {
      expect mail.first_lines(name) == ["Sidewalk at 14 Elm Street: Sat, Mar 6, 2027."]
    }
  })
}

test "a merge prefers a firm booking to a sooner one that a dig puts in doubt" with scenarios {
  play(() => {
    (ann, cora) = (joined("ann"), coordinator())
    _ = list_dig(crew(), "03-11", "03-21")
    (mistyped, kept) = (report(ann, on_elmm()), report(joined("bo"), on_elm(14)))
    book_for(cora, kept, "04-15")
    book_for(cora, mistyped, "03-06", note: "Please move your car")
    correct_to(cora, mistyped, on_elm(14))
    expect headline(ann, kept) == "Thu, Apr 15, 2027" and summary(ann, kept).note() == ""
  })
}

test "a booking that's merged onto a dig has to be confirmed again" with scenarios {
  play(() => {
    (ann, cora) = (joined("ann"), coordinator())
    _ = list_dig(crew(), "03-11", "03-21")
    (mistyped, kept) = (report(ann, on_elmm()), report(joined("bo"), on_elm(14)))
    book_for(cora, mistyped, "03-06", note: "Please move your car")
    correct_to(cora, mistyped, on_elm(14))
    expect headline(ann, kept) == "Sat, Mar 6, 2027 is being checked again"
    expect cora.send(Server.desk.open_requests()).map(it => it.needs_coordinator()) == [true]
    expect book_for(cora, kept, "04-11") fails e and e.message.starts_with("A dig holds this")
    book_for(cora, kept, "04-12")
    expect headline(ann, kept) == "Mon, Apr 12, 2027"
  })
}

// Each booking's note says whose it is. Mar 1 has passed by the time of the merge. The duplicate
// brings either nothing, or a hazard mark or an earlier deadline, which put the other's in doubt.
test "of two bookings, a merge keeps a firm one, then the sooner, then the one already there"
    with scenarios {
  play(() => {
    (brings, brought, there, expected) = each(
      ("nothing", "03-05", "03-05", "There"),
      ("nothing", "03-06", "03-05", "There"),
      ("nothing", "03-01", "03-05", "There"),
      ("nothing", "03-05", "03-01", "Brought"),
      ("a hazard", "03-06", "03-05", "Brought"),
      ("a hazard", "03-01", "03-05", "Brought"),
      ("a deadline", "03-20", "03-19", "Brought"),
    )

    (ann, cora) = (joined("ann"), coordinator())
    called_on = if brings == "a deadline" { day("03-01") - 80 } else { day("03-01") }
    mistyped = log_call(cora, on_elmm(), called_on, is_hazardous: brings == "a hazard")
    kept = report(ann, on_elm(14))
    book_for(cora, mistyped, brought, note: "Brought")
    book_for(cora, kept, there, note: "There")
    move_clock(24h)
    correct_to(cora, mistyped, on_elm(14))
    expect summary(ann, kept).note() == expected
    expect summary(ann, kept).booking?.day == day(if expected == "There" { there } else { brought })
  })
}

test "a late booking's reason still serves in a merge, though the other had the same note"
    with scenarios {
  play(() => {
    (ann, cora) = (joined("ann"), coordinator())
    (mistyped, kept) = (report(ann, on_elmm()), report(ann, on_elm(14)))
    book_for(cora, mistyped, "06-07", note: "Frost")
    book_for(cora, kept, "03-01", note: "Frost")
    move_clock(24h)
    correct_to(cora, mistyped, on_elm(14))
    expect headline(ann, kept) == "Mon, Jun 7, 2027"
  })
}

test "both histories say what a merge did with each booking" with scenarios {
  play(() => {
    (ann, cora) = (joined("ann"), coordinator())
    (mistyped, kept) = (report(ann, on_elmm()), report(ann, on_elm(14)))
    (there, its_fate, other_fate) = each(("03-04", "kept", "dropped"), ("03-08", "dropped", "kept"))
    book_for(cora, mistyped, "03-05")
    book_for(cora, kept, there)
    correct_to(cora, mistyped, on_elm(14))
    fates: List<Text> = [
      "Request 1002's booking for {days.long(day(there))} {its_fate} in the merge",
      "Request 1001's booking for Fri, Mar 5, 2027 {other_fate} in the merge",
    ]
    expect events(ann, kept)[2..] == fates
    expect events(cora, mistyped)[3..] == fates + ["Merged"]
  })
}

// ## Reports after a closing

test "a report reopens a request that was closed without repair, with its clock and reporters"
    with scenarios {
  play(() => {
    (ann, bo, cora) = (joined("ann"), joined("bo"), coordinator())
    id = log_call(cora, on_elm(14), day("03-01") - 80)
    _ = report(ann, on_elm(14))
    act(cora, id, :decline)
    _ = list_dig(crew(), "03-06", "05-10")
    mail = mail_during(() => { expect report(bo, on_elm(14)) == id })
    expect summary(bo, id).facts.reported_on == day("03-01") - 80
    expect headline(ann, id) == "Thu, Mar 11, 2027 at the earliest"
    expect mail.to("ann").size == 1 and mail.to("bo").is_empty()
    expect events(bo, id).last() == "Reopened, because the patch was reported again"
  })
}

test "a report reopens it for 60 days, and never after a restoring or a withdrawal" with scenarios {
  play(() => {
    (action, days_later, is_reopened) = each(
      (Action.decline, 60, true),
      (Action.decline, 61, false),
      (Action.restore, 0, false),
      (Action.withdraw, 0, false),
    )

    (ann, cora) = (joined("ann"), coordinator())
    id = report(ann, on_elm(14))
    book_for(cora, id, "03-01")
    act(if action is :withdraw { ann } else { cora }, id, action)
    move_clock(24h * days_later)
    bo = joined("bo")
    shown = summary(bo, report(bo, on_elm(14)))
    expect (shown.id == id) == is_reopened
    expect shown.facts.reported_on == if is_reopened { day("03-01") } else { shown.today }
  })
}

test "its own reporter or a logged call reopens it too, with its hazard mark" with scenarios {
  play(() => {
    (ann, cora) = (joined("ann"), coordinator())
    id = report(ann, on_elm(14), is_hazardous: true)
    act(cora, id, :decline)
    expect id
      == if each(true, false) {
        report(ann, on_elm(14))
      } else {
        log_call(cora, on_elm(14), day("03-01"))
      }

    expect summary(ann, id).closing is none and summary(ann, id).facts.is_hazardous
  })
}

test "three people who report a declined patch at once reopen it once, and set one mark"
    with scenarios {
  play(() => {
    simulate(only: [], () => {
      (neighbors, cora) = (["ann", "bo", "cy"].map(name => joined(name)), coordinator())
      act(cora, log_call(cora, on_elm(14), day("03-01")), :decline)
      expect tasks.map_index(3, i => report(neighbors[i], on_elm(14), is_hazardous: true))
        == [1001, 1001, 1001]
      expect events(cora, 1001).count(it => it.starts_with("Reopened")) == 1
      expect hazard_marks(cora, 1001).size == 1
    })
  })
}

test "a corrected address reopens nothing" with scenarios {
  play(() => {
    (ann, cora) = (joined("ann"), coordinator())
    (declined, mistyped) = (report(ann, on_elm(14)), report(ann, on_elmm()))
    act(cora, declined, :decline)
    correct_to(cora, mistyped, on_elm(14))
    expect cora.send(Server.desk.open_requests()).map(it => it.id) == [mistyped]
    expect report(joined("bo"), on_elm(14)) == mistyped
  })
}

// ## Twins that an earlier release saved

// It has no rules, so it can save what an earlier release could.
type LaxState {
  requests: store.Table<Int, Request> = store.Table(),
  reports: store.Table<(Int, Text), Private<Report>> = store.Table(),
}

LaxState is store.Tables

LaxState is saved_state.Stored {
  keeps_members = true

  fn rules(_before: LaxState, _after: LaxState, edit _tx: saved_state.Tx) {}
}

// The admin has reported one patch as requests 1, 2 and 3, and the second is booked.
fn add_twins(edit db: LaxState, admin_id: Str) {
  for index, street in ["Route 9A", "Route 9-A", "Route 9 A"] {
    (id, made_on) = (1 + index, day("02-26"))
    var request = Request {
      spot: Spot { ..on_elm(14), street },
      reported_on: made_on,
      max_wait: 90,
    }

    if id == 2 {
      basis = Facts {
        reported_on: made_on,
        max_wait: 90,
        settling_days: 21,
        is_hazardous: false,
        digs: [],
      }

      request.booking = Booking { day: day("03-05"), basis, note: "" }
    }

    db.requests.insert(id, request)
    words = Report { name: "Admin", made_on, description: "On {street}", phone: "" }
    db.reports.insert((id, admin_id), Private(admin_id, words))
  }
}

fn earlier_release() -> u8 {
  lax = saved_state.Database<LaxState>.new()
  {
    with saved_state.Store = lax.open(state.store_options) {
      members.add_admin_from_env_with(
        "ADMIN_EMAIL",
        "ADMIN_PASSWORD",
        lax,
        roles.Role.admin.rank(),
        (draft, admin) => add_twins(edit draft.state, admin.id),
      )
    }
  } catch failure {
    panic("{failure}")
  }

  0
}

test "open requests whose streets have come to match are merged as the server starts"
    with scenarios {
  play_before_start(
    _ => earlier_release(),
    () => {
      settings = "ADMIN_EMAIL=admin@example.com ADMIN_PASSWORD=a-password"
      expect run_command(settings, program: "earlier").exit_code == 0
      since = checkpoint()
      mail = mail_during(() => start([]))
      admin = signed_in("admin")
      expect admin.send(Server.desk.open_requests()).map(it => it.id) == [1]
      expect [2, 3].all(id => summary(admin, id).stage() is :merged)
      expect admin.send(Server.requests.details(1)).reports.map(it => it.description)
        == ["On Route 9A\n\nOn Route 9-A\n\nOn Route 9 A"]
      expect mail.first_lines("admin").last() == "Sidewalk at 14 Route 9A: Fri, Mar 5, 2027."
      expect since.was_logged("merged request 3 into 1")
    },
  )
}
