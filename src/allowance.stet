// Limits how much one resident can add in a day, since anyone may join and no request is deleted.
import server/saved_state { Tx }
import ../share/days { Day }
import ./access
import ./state { State }

// Enough for a landlord to report every surface at 60 homes.
const changes_per_day = 200

// How many changes a resident made to requests and reports, on the last day that they made any.
pub data Tally { day: Day, changes: Int }

// This is part of every change, so it covers a mutation that's added later.
pub fn count(before: State, edit after: State, tx: Tx) {
  is_by_resident = not tx.user_id.is_empty() and not access.works_here(tx.role)
  if not is_by_resident or leaves_requests_alone(before, after) { return }
  day = after.policy.today(tx.now)
  so_far = if after.tallies.get(tx.user_id) is some(it) and it.day == day { it.changes } else { 0 }
  after.tallies.put(tx.user_id, Tally { day, changes: so_far + 1 })
}

fn leaves_requests_alone(before: State, after: State) -> Bool {
  after.requests.all_changes(before.requests, (_, _, _) => false)
    and after.reports.all_changes(before.reports, (_, _, _) => false)
}

pub fn is_kept(before: State, after: State) -> Bool {
  after.tallies.all_new_values(before.tallies, it => it.changes, it => it <= changes_per_day)
}
