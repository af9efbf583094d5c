import ./helpers { on_elm }

// Only this module can build a State.
pub fn empty_state() -> State { State {} }

test "closings that were saved without a number go by their days, and a merge doesn't count" {
  var db = State {}
  closings: [(Int, Day, Outcome, Str)] = [
    (1, 9, :declined, "Not ours"),
    (2, 8, :restored, ""),
    (3, 9, :declined, "This is the same patch as request 1, and has joined it."),
  ]
  for (id, day, outcome, note) in closings {
    var request = Request { spot: on_elm(14), reported_on: 4, max_wait: 60 }
    request.close(day, outcome, note)
    db.requests.insert(id, request)
  }

  expect db.lately_declined_at(on_elm(14), 9) == 1
  expect db.lately_declined_at(each(on_elm(1), on_elm(14, :lawn)), 9) is none
  db.close(4, Request { spot: on_elm(14), reported_on: 9, max_wait: 60 }, 9, :withdrawn, "")
  expect db.lately_declined_at(on_elm(14), 9) is none
}
