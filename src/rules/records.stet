// What no change may do to a request's record, whoever makes it.
part of rules

pub fn check_records(before: State, after: State, edit tx: Tx) {
  tx.guard_rule("a patch has at most one open request", makes_no_twin(before, after))

  history_grows = history_only_grows(before, after)
  kept_history = tx.keeps_rule("a request's history is never erased", history_grows)
  proved require kept_history

  kept_clock = tx.keeps_rule("nothing restarts the clock", clock_runs_on(before, after))
  proved require kept_clock

  is_named = hazard_marks_are_named(before, after)
  kept_names = tx.keeps_rule("who set a hazard mark is saved, for good", is_named)
  proved require kept_names
}

// A request can be open with another for its patch only if it was open for that patch already.
fn makes_no_twin(before: State, after: State) -> Bool {
  after.requests.all_changes(before.requests, (_, old_row, new_row) => {
    now = new_row else return true
    if now.closing is not none { return true }
    (old_row is some(was) and was.closing is none and was.spot == now.spot)
      or after.requests.count_by(it => it.open_spot, now.spot.key()) == 1
  })
}

fn history_only_grows(before: State, after: State) -> Bool {
  each_edit(before, after, (was, now) => {
    was.history.size <= now.history.size and now.history[..was.history.size] == was.history[..]
  })
}

fn clock_runs_on(before: State, after: State) -> Bool {
  each_edit(before, after, (was, now) => {
    now.reported_on <= was.reported_on and now.max_wait <= was.max_wait
  })
}

// A mark that comes with a merge stays under the duplicate's id.
fn hazard_marks_are_named(before: State, after: State) -> Bool {
  after.hazard_marks.all_old_rows(before.hazard_marks, _ => false)
    and after.requests.all_changes(before.requests, (id, was, new_row) => {
      now = new_row else return true
      if not now.is_hazardous or was?.is_hazardous == true { return true }
      after.hazard_marks.count_under(id) > before.hazard_marks.count_under(id)
        or has_just_absorbed(before, after, now, it => it.is_hazardous)
    })
}
