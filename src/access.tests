import server/access_test { Customer }
import server/scenarios { TestClient, anonymous }
import server/two_worlds
import ../share/places
import ./account { joined, signed_in }
import ./actions { Action }
import ./decisions { act }
import ./digs { Plan }
import ./helpers { crew, elm_dig, on_elm, report }
import ./main { play }
import ./people { invited }
import ./reports

// This fails if a user can see or change what's another's, or use what's only for staff. It finds
// each export by itself.
test "each route keeps users apart" with scenarios {
  set_time_limit(5m)
  access_test.run(play, set_up_users, [
    :shared("/_calls/account/join"),
    :shared("/_calls/reset/*"),
    :shared_reply("/_calls/streets/suggest"),

    // Neighbors who report the same patch share its request. What each wrote is tested below.
    :shared_reply("/_calls/requests/*"),
  ])
}

// The test above lets a `:shared` route send anything. This one plays a scene twice, changing only
// a secret, and fails if any route then sends an outsider something different.
test "only staff can tell what a member's email address is" with scenarios {
  set_time_limit(5m)
  two_worlds.run(play, worlds => {
    (admin, (bo, _)) = (signed_in("admin"), invited("bo"))
    id = report(bo, on_elm(14))
    _ = worlds.secretly_either(
      owner: admin,
      outsiders: [bo, anonymous()],
      () => admin.post_call(Server.people.invite("Ann", "ann@example.com", :resident)),
      () => admin.post_call(Server.people.invite("Ann", "amy@example.com", :resident)),
    )
    try_each_action(bo, id)
  })
}

test "a resident can't tell what a dig's notes say, or which crew it has" with scenarios {
  set_time_limit(5m)
  two_worlds.run(play, worlds => {
    (ann, dan, plan) = (joined("ann"), crew(), elm_dig("03-08", "03-10"))
    id = report(ann, on_elm(14))
    _ = worlds.secretly_either(
      owner: dan,
      outsiders: [ann, anonymous()],
      () => dan.post_call(Server.digs.add(plan)),
      () => dan.post_call(Server.digs.add(Plan { ..plan, crew: "Crew B", notes: "Lead pipe" })),
    )
    try_each_action(ann, id)
  })
}

test "neither a neighbor nor a crew can tell what a resident wrote" with scenarios {
  set_time_limit(5m)
  two_worlds.run(play, worlds => {
    (ann, bo, dan) = (joined("ann"), joined("bo"), crew())
    id = report(bo, on_elm(14))
    _ = dan.send(Server.digs.add(elm_dig("03-08", "03-10")))
    _ = worlds.secretly_either(
      owner: ann,
      outsiders: [bo, dan, anonymous()],
      () => ann.post_call(Server.reports.add(on_elm(14), false, "Away till May", "555-0111")),
      () => ann.post_call(Server.reports.add(on_elm(14), false, "Home all day", "555-0122")),
    )
    try_each_action(bo, id)
  })
}

// `two_worlds` compares the replies, whether or not they're refusals.
fn try_each_action(outsider: TestClient, id: Int) {
  act(signed_in("admin"), id, :decline)
  act(outsider, id, :reopen)
  for action in Action.all.reversed() {
    act(outsider, id, action) catch _ {}
  }
}

// List what a lower role may use after `except`, so that a route that's added later is refused too.
const only_for_admins = """
  /_calls/people/* except /_calls/people/list /_calls/people/invite /_calls/people/withdraw
  /_calls/people/set_disabled
  """

const only_for_coordinators = """
  /_calls/people/* /_calls/scheduling/* /_calls/desk/* /_calls/waits/*
  /_calls/reports/add_for_caller /_calls/reports/correct_address
  /_calls/decisions/restore /_calls/decisions/decline /_calls/decisions/clear_hazard
  """

// This is called for each of two users, on one server. If the test can't make an export work, it
// prints a line to add here, and a release waits for that.
fn set_up_users(name: Str) -> Customer {
  (user, signed_out, admin) = (joined(name), joined("old-{name}"), signed_in("admin"))
  expect signed_out.post("/_calls/sign_out", "").status() == 204
  ((clerk, _), (leaver, leaver_id)) =
    (invited("clerk-{name}", :coordinator), invited("left-{name}", :coordinator))
  (digger, _) = invited("digger-{name}", :crew)
  _ = digger.send(Server.digs.add(elm_dig("03-08", "03-10")))

  // The test can't make up an up-to-date `Seen`, so it's shown each action once.
  id = report(user, places.Spot { ..on_elm(14), street: "{name} Road" })
  act(user, id, :mark_hazard)
  for action in [Action.clear_hazard, :decline, :reopen, :book, :cancel_booking, :book, :restore] {
    act(clerk, id, action)
  }

  for action in [Action.reopen, :withdraw] { act(user, id, action) }

  Customer {
    people: [user],
    staff: [copy admin, copy clerk, copy digger],  // They may see every user's data.
    staff_only: ["/_calls/digs/*", only_for_coordinators],
    refused: [
      (signed_out, "/_calls/account/me"),
      (clerk, only_for_admins),
      (digger, only_for_coordinators),
    ],
    leavers: [(leaver, admin.new_call(Server.people.set_disabled(leaver_id, true)))],
  }
}
