// What a merge has to keep.
part of rules

pub fn check_merges(before: State, after: State, edit tx: Tx) {
  loses_no_time = merges_lose_no_time(before, after)
  kept_merge = tx.keeps_rule("a merge keeps the stricter clock and any hazard", loses_no_time)
  proved require kept_merge

  stays_booked = merges_keep_a_booking(before, after)
  kept_booking = tx.keeps_rule("a merge keeps one of its bookings as it was", stays_booked)
  proved require kept_booking

  is_final = merged_requests_are_final(before, after)
  kept_final = tx.keeps_rule("a request that was merged away never changes", is_final)
  proved require kept_final
}

// A duplicate's reporters now go by the other's clock, which `clock_runs_on` doesn't compare with
// their own.
fn merges_lose_no_time(before: State, after: State) -> Bool {
  each_merge(before, after, (duplicate, _, kept) => {
    kept.reported_on <= duplicate.reported_on
      and kept.max_wait <= duplicate.max_wait
      and (kept.is_hazardous or not duplicate.is_hazardous)
  })
}

// The booking is kept whole, so it still rests on just the digs that its coordinator was shown.
fn merges_keep_a_booking(before: State, after: State) -> Bool {
  each_merge(before, after, (duplicate, kept_id, kept) => {
    already_there = before.requests.get(kept_id)?.booking
    if kept.booking is none { return duplicate.booking is none and already_there is none }
    kept.booking == duplicate.booking or kept.booking == already_there
  })
}

// Its reporters have gone, so nobody would hear of anything more that happened to it.
fn merged_requests_are_final(before: State, after: State) -> Bool {
  each_edit(before, after, (was, _) => was.closing?.outcome != :merged)
}

// A request that's closed as it moves to the spot of an open one has been merged into that one.
// This tests it as it was, with the other's id and the other as it is now.
fn each_merge(before: State, after: State, rule: fn(Request, Int, Request) -> Bool) -> Bool {
  each_edit(before, after, (was, now) => {
    if now.spot == was.spot or now.closing is none { return true }
    kept_id = before.open_request_at(now.spot) else after.open_request_at(now.spot) else return true
    after.requests.get(kept_id) is some(kept) and rule(was, kept_id, kept)
  })
}

// Whether the change has merged a request into `kept`, and that one passes the test as it was.
fn has_just_absorbed(
  before: State,
  after: State,
  kept: Request,
  test: fn(Request) -> Bool,
) -> Bool {
  id = kept.duplicates.last() else return false
  (some(was), some(now)) = (before.requests.get(id), after.requests.get(id)) else return false
  was.closing is none and now.closing?.outcome == :merged and test(was)
}
