// The tests that `State.rules` makes of every change, whichever mutation it comes from. Each
// subject has a file in rules/, which begins with a list of its rules. A `keeps_rule` is proved as
// well as checked, and a `guard_rule` is only checked.
//
// They restate the code on purpose, so that one slip can't change both.
import server/saved_state { Tx }
import ../share/bookings { Booking }
import ./access
import ./allowance
import ./records { Request }
import ./state { State }

part rules/permissions, rules/records, rules/merges, rules/bookings

// Tests each request that the change has edited, as it was and as it is now. A deletion fails.
fn each_edit(before: State, after: State, rule: fn(Request, Request) -> Bool) -> Bool {
  after.requests.all_changes(before.requests, (_, old_row, new_row) => {
    was = old_row else return true
    new_row is some(now) and rule(was, now)
  })
}
