import calls { Edit, ExportCall, Seen }
import server/access_test { Customer }
import server/scenarios { TestClient, anonymous, checkpoint }
import server/two_worlds
import ../share/limits { Limits }
import ../share/places
import ../share/progress { Summary }
import ./account { joined, mailed_code, signed_in }
import ./actions { Action }
import ./decisions
import ./digs { DigForm }
import ./helpers {
  act, book_for, call_for, cancel_dig, coordinator, crew, date, elm_dig, list_dig, on_elm, pause,
  plan_rows, report, save_rows, summary, trade_days,
}
import ./mailbox { mail_during }
import ./main { play }
import ./people { invited }
import ./planning
import ./reports
import ./reset
import ./capacity
import ./trades

// This fails if a user can see or change what's another's, or use what's only for staff. It finds
// each export by itself.
test "each route keeps users apart" with scenarios {
  set_time_limit(5m)
  access_test.run(play, set_up_users, [
    :shared("/_calls/account/join"),
    :shared("/_calls/reset/*"),
    :shared_reply("/_calls/streets/suggest"),

    // Neighbors who report the same patch share its request. What each wrote is tested below.
    :shared_reply("/_calls/requests/*"),
  ])
}

// The test above lets a `:shared` route send anything. This one plays a scene twice, changing only
// a secret, and fails if any route then sends an outsider something different.
test "only staff can tell what a member's email address is" with scenarios {
  set_time_limit(5m)
  two_worlds.run(play, worlds => {
    (admin, (bo, _)) = (signed_in("admin"), invited("bo"))
    id = report(bo, on_elm(14))
    _ = worlds.secretly_either(
      owner: admin,
      outsiders: [bo, anonymous()],
      () => admin.post_call(Server.people.invite("Ann", "ann@example.com", :resident)),
      () => admin.post_call(Server.people.invite("Ann", "amy@example.com", :resident)),
    )
    try_each_action(bo, id, others: [anonymous()])
  })
}

test "a resident can't tell what a dig's notes say, or which crew it has" with scenarios {
  set_time_limit(5m)
  two_worlds.run(play, worlds => {
    (ann, dan, plan) = (joined("ann"), crew(), elm_dig("03-08", "03-10"))
    id = report(ann, on_elm(14))
    _ = worlds.secretly_either(
      owner: dan,
      outsiders: [ann, anonymous()],
      () => dan.post_call(Server.digs.add(plan)),
      () => dan.post_call(Server.digs.add(DigForm { ..plan, crew: "Crew B", notes: "Lead pipe" })),
    )
    try_each_action(ann, id, others: [anonymous()])
  })
}

test "neither a neighbor nor a crew can tell what a resident wrote" with scenarios {
  set_time_limit(10m)
  two_worlds.run(play, worlds => {
    (ann, bo, dan) = (joined("ann"), joined("bo"), crew())
    id = report(bo, on_elm(14))
    _ = list_dig(dan, "03-08", "03-10")
    _ = worlds.secretly_either(
      owner: ann,
      outsiders: [bo, dan, anonymous()],
      () => ann.post_call(Server.reports.add(on_elm(14), false, "Away till May", "555-0111")),
      () => ann.post_call(Server.reports.add(on_elm(14), false, "Home all day", "555-0122")),
    )
    try_each_action(bo, id, others: [dan, anonymous()])
  })
}

test "neither a neighbor nor a crew can tell what a resident's name is" with scenarios {
  set_time_limit(10m)
  two_worlds.run(play, worlds => {
    (admin, bo, dan, since) = (signed_in("admin"), joined("bo"), crew(), checkpoint())
    _ = list_dig(dan, "03-08", "03-10")
    _ = worlds.secretly_either(
      owner: admin,
      outsiders: [bo, dan, anonymous()],
      () => admin.post_call(Server.people.invite("Ann Lee", "ann@example.com", :resident)),
      () => admin.post_call(Server.people.invite("Zoe Quinlan", "ann@example.com", :resident)),
    )
    anonymous().send(Server.reset.set_password(mailed_code("ann", since), "a-password"))

    // She does all that a resident can, since each thing could put her name in the history.
    ann = signed_in("ann")
    id = report(ann, on_elm(14))
    for action in [Action.withdraw, :reopen, :mark_hazard] { act(ann, id, action) }
    _ = report(bo, on_elm(14))

    // A report that reopens the request and marks it could do so too.
    for action in [Action.clear_hazard, :decline] { act(admin, id, action) }
    _ = report(ann, on_elm(14), is_hazardous: true)
    try_each_action(bo, id, others: [dan, anonymous()])
  })
}

test "neither a neighbor nor a crew can tell who phoned, or what they said" with scenarios {
  set_time_limit(10m)
  two_worlds.run(play, worlds => {
    (admin, bo, dan, spot) = (signed_in("admin"), joined("bo"), crew(), on_elm(14))
    id = report(bo, spot)
    _ = list_dig(dan, "03-08", "03-10")
    first =
      Server.reports.add_for_caller(spot, true, "I fell", "555-0111", "Mr. Okafor", date("02-02"))
    second = Server.reports.add_for_caller(spot, true, "It's loose", "", "Ms. Vu", date("02-02"))
    _ = worlds.secretly_either(
      owner: admin,
      outsiders: [bo, dan, anonymous()],
      () => admin.post_call(first),
      () => admin.post_call(second),
    )
    try_each_action(bo, id, others: [dan, anonymous()])
  })
}

test "neither a neighbor nor a crew can tell what a resident said on reopening" with scenarios {
  set_time_limit(10m)
  check_follow_up_is_hidden(is_closed: true, (seen, words) => Server.decisions.reopen(seen, words))
}

test "neither a neighbor nor a crew can tell what a resident said of a hazard" with scenarios {
  set_time_limit(10m)
  check_follow_up_is_hidden((seen, words) => Server.decisions.mark_hazard(seen, words))
}

fn check_follow_up_is_hidden(
  is_closed: Bool = false,
  call_with: concurrent fn(Seen<Summary>, Note) -> ExportCall<()>,
) {
  two_worlds.run(play, worlds => {
    (ann, bo, dan) = (joined("ann"), joined("bo"), crew())
    (id, _) = (report(ann, on_elm(14)), report(bo, on_elm(14)))
    _ = list_dig(dan, "03-08", "03-10")
    if is_closed { act(signed_in("admin"), id, :decline) }
    seen = Seen.of(summary(ann, id))
    _ = worlds.secretly_either(
      owner: ann,
      outsiders: [bo, dan, anonymous()],
      () => ann.post_call(call_with(seen, "My mother fell")),
      () => ann.post_call(call_with(seen, "It sank")),
    )
    try_each_action(bo, id, others: [dan, anonymous()])
  })
}

// `two_worlds` compares the replies, whether or not they're refusals.
fn try_each_action(reporter: TestClient, id: Int, others: [TestClient]) {
  admin = signed_in("admin")
  act(admin, id, :decline)
  act(reporter, id, :reopen)
  if summary(admin, id).facts.is_hazardous { act(admin, id, :clear_hazard) }
  choices = plan_rows(admin)
  for person in [copy reporter] + others {
    _ = person.post_call(Server.planning.save(choices))
    _ = person.post_call(Server.reports.add_for_caller(on_elm(14), false, "", "", "Okafor", none))
    _ = person.post_call(Server.reports.correct_address(id, Edit.of(on_elm(14), on_elm(16))))
  }

  for action in Action.all {
    call = call_for(action, Seen.of(summary(reporter, id)))
    for other in others { _ = other.post_call(call) }
    if action is not :withdraw { _ = reporter.post_call(call) }
  }

  // The queries come after the scene, so it ends with a booked request that the reporter can read.
  act(reporter, id, :withdraw)
  _ = report(reporter, on_elm(14))
  act(admin, id, :book)
}

// `two_worlds` doesn't look at mail or the log.
test "no mail or log line has a reporter's details or a crew's notes" with scenarios {
  play(() => {
    (ann, bo, cora, dan) = (joined("annabel"), joined("bo"), coordinator(), crew())
    (spot, since) = (on_elm(14), checkpoint())
    id = report(bo, spot)
    _ = ann.send(Server.reports.add(spot, false, "Away till May", "555-0111"))
    _ = cora.send(
      Server.reports.add_for_caller(spot, false, "I tripped", "555-0122", "Okafor", none)
    )
    of_dig = mail_during(() => _ = list_dig(dan, "03-08", "03-10"))
    of_reopening = mail_during(() => {
      act(cora, id, :decline)
      ann.send(Server.decisions.reopen(Seen.of(summary(ann, id)), "It sank again"))
      book_for(cora, id, "04-02")
    })

    of_hazard = mail_during(() => {
      ann.send(Server.decisions.mark_hazard(Seen.of(summary(ann, id)), "My mother fell"))
      book_for(cora, id, "03-02")
    })

    to_bo = of_dig.to("bo") + of_reopening.to("bo") + of_hazard.to("bo")
    expect to_bo.size == 6 and not to_bo.any(it => it.contains("annabel"))
    written = ["Away till May", "555-0111", "It sank again", "My mother fell"]
    for secret in written[..] + ["I tripped", "555-0122", "Okafor", "Gate code", "Crew A"] {
      expect since.places_reached(secret).is_empty()
    }
  })
}

// List what a lower role may use after `except`, so that a route that's added later is refused too.
const only_for_admins = """
  /_calls/people/* except /_calls/people/list /_calls/people/invite /_calls/people/withdraw
  /_calls/people/set_disabled
  """

const only_for_coordinators = """
  /_calls/people/* /_calls/scheduling/* /_calls/desk/* /_calls/waits/*
  /_calls/capacity/set_limits /_calls/capacity/current_pauses /_calls/capacity/add_pause
  /_calls/capacity/remove_pause /_calls/planning/* /_calls/trades/*
  /_calls/reports/add_for_caller /_calls/reports/correct_address
  /_calls/decisions/restore /_calls/decisions/decline /_calls/decisions/clear_hazard
  """

// This is called for each of two users, on one server. If the test can't make an export work, it
// prints a line to add here, and a release waits for that.
fn set_up_users(name: Str) -> Customer {
  (user, signed_out, admin) = (joined(name), joined("old-{name}"), signed_in("admin"))
  expect signed_out.post("/_calls/sign_out", "").status() == 204
  ((clerk, _), (leaver, leaver_id)) =
    (invited("clerk-{name}", :coordinator), invited("left-{name}", :coordinator))
  (digger, _) = invited("digger-{name}", :crew)
  plan = elm_dig("03-08", "03-10")
  for side in places.Side.all {
    changed = DigForm { ..plan, stretch: places.Stretch { ..plan.stretch, side } }
    _ = digger.send(Server.digs.change(digger.send(Server.digs.add(plan)), Edit.of(plan, changed)))
  }

  cancel_dig(digger, list_dig(digger, "02-24", "03-06"), was_ground_broken: true)

  // The test can't make up an up-to-date `Seen`, so it's shown each action once.
  id = report(user, places.Spot { ..on_elm(14), street: "{name} Road" })
  user.send(Server.decisions.mark_hazard(Seen.of(summary(user, id)), "It's loose"))
  for action in [Action.clear_hazard, :decline, :reopen, :book, :cancel_booking, :book, :restore] {
    act(clerk, id, action)
  }

  act(user, id, :reopen)
  save_rows(clerk, plan_rows(clerk))
  other = report(user, places.Spot { ..on_elm(18), street: "{name} Road" })
  book_for(clerk, other, "03-05")
  _ = clerk.send(Server.trades.preview(id, other))
  trade_days(clerk, id, other)
  act(user, id, :withdraw)
  clerk.send(Server.capacity.remove_pause(pause(clerk, "04-05", "04-09")))
  _ = pause(clerk, "04-12", "04-16")
  saved = clerk.send(Server.capacity.daily_limits())
  _ = clerk.send(Server.capacity.set_limits(Edit.of(saved, Limits {
    sidewalk: 99,
    driveway: 9,
    lawn: 9,
  })))

  // Reopening needs a request that's still closed, and the test may report the first patch again.
  spare = report(user, places.Spot { ..on_elm(16), street: "{name} Road" })
  for action in [Action.withdraw, :reopen, :withdraw] {
    act(user, spare, action, follow_up: "It sank")
  }

  Customer {
    people: [user],
    staff: [copy admin, copy clerk, copy digger],  // They may see every user's data.
    staff_only: ["/_calls/digs/*", "/_calls/capacity/*", only_for_coordinators],
    refused: [
      (signed_out, "/_calls/account/me"),
      (clerk, only_for_admins),
      (digger, only_for_coordinators),
    ],
    leavers: [(leaver, admin.new_call(Server.people.set_disabled(leaver_id, true)))],
  }
}
