// Who may make a change.
part of rules

pub fn check_permissions(before: State, after: State, edit tx: Tx) {
  is_coordinator = access.coordinates(tx.role)

  may_name = is_coordinator or only_own_name(before, after, tx.user_id)
  tx.guard_rule("only a coordinator can set someone else's name", may_name)

  tx.guard_rule(
    "a resident makes only so many changes in a day",
    allowance.is_kept(before, after),
    message: "That's as much as one account can do in a day. If it can't wait, please phone us.",
  )

  may_plan = access.works_here(tx.role) or leaves_digs_alone(before, after)
  kept_digs = tx.keeps_rule("no resident changes a dig", may_plan)
  proved require kept_digs

  may_set_waits = is_coordinator or after.policy == before.policy
  kept_policy = tx.keeps_rule("only a coordinator sets the waits and limits", may_set_waits)
  proved require kept_policy

  may_pause = is_coordinator or leaves_pauses_alone(before, after)
  kept_pauses = tx.keeps_rule("only a coordinator adds or removes a pause", may_pause)
  proved require kept_pauses

  // The server merges twins as it starts, with nobody signed in, so it has a coordinator's say
  // over those requests and their reports.
  has_full_say = is_coordinator or (tx.user_id == "" and touches_only_twins(before, after))

  is_theirs = has_full_say or only_own_reports(before, after, tx.user_id)
  kept_reports = tx.keeps_rule("a resident changes only what they've reported", is_theirs)
  proved require kept_reports

  may_decide = has_full_say or decides_nothing(before, after)
  kept_decider = tx.keeps_rule("only a coordinator closes work or clears a hazard", may_decide)
  proved require kept_decider

  may_correct = has_full_say or keeps_addresses(before, after)
  kept_address = tx.keeps_rule("only a coordinator corrects an address", may_correct)
  proved require kept_address

  may_book = has_full_say or books_nothing(before, after)
  kept_booker = tx.keeps_rule("only a coordinator books or cancels a repair", may_book)
  proved require kept_booker
}

fn only_own_name(before: State, after: State, user_id: Str) -> Bool {
  after.names.all_changes(before.names, (id, _, _) => id == user_id)
}

fn leaves_digs_alone(before: State, after: State) -> Bool {
  after.digs.all_changes(before.digs, (_, _, _) => false)
    and after.dig_notes.all_changes(before.dig_notes, (_, _, _) => false)
}

fn leaves_pauses_alone(before: State, after: State) -> Bool {
  after.pauses.all_changes(before.pauses, (_, _, _) => false)
}

fn touches_only_twins(before: State, after: State) -> Bool {
  after.requests.all_changes(before.requests, (id, _, _) => is_twin(before, id))
    and after.reports.all_changes(before.reports, (key, _, _) => is_twin(before, key.0))
}

fn is_twin(db: State, id: Int) -> Bool {
  db.requests.get(id) is some(request)
    and request.closing is none
    and db.requests.count_by(it => it.open_spot, request.spot.key()) > 1
}

fn only_own_reports(before: State, after: State, user_id: Str) -> Bool {
  after.reports.all_changes(before.reports, (key, _, _) => key.1 == user_id)
    and after.requests.all_changes(before.requests, (id, _, _) => after.reports.has((id, user_id)))
}

fn decides_nothing(before: State, after: State) -> Bool {
  each_edit(before, after, (was, now) => {
    is_closed = now.closing != was.closing and now.closing is not none
    is_withdrawn = now.closing?.outcome == :withdrawn and not now.is_hazardous
    (not is_closed or is_withdrawn) and (now.is_hazardous or not was.is_hazardous)
  })
}

fn keeps_addresses(before: State, after: State) -> Bool {
  each_edit(before, after, (was, now) => now.spot == was.spot)
}

// A withdrawal closes the request, and its booking goes with it.
fn books_nothing(before: State, after: State) -> Bool {
  after.requests.all_changes(before.requests, (_, was, now) => {
    now?.booking == was?.booking or (now?.booking is none and now?.closing is not none)
  })
}
