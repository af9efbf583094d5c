// Finding a patch's request, and the two changes to one that save more than its own row.
part of state

pub fn State.open_request_at(self, spot: Spot) -> Int? {
  claim if result is some(id) {
    @requests.row(id) is some(saved) and saved.closing is none and saved.spot.key() == spot.key()
  }

  @requests.all_with_key(it => it.open_spot, spot.key()).keys().first()
}

// Returns the patch's last request to close, if that was lately closed without repair.
pub fn State.lately_declined_at(self, spot: Spot, today: Day) -> Int? {
  claim if result is some(id) {
    @requests.row(id) is some(saved)
      and saved.spot.key() == spot.key()
      and saved.closing is some(closing)
      and closing.outcome is :declined
      and today <= closing.day + 60
  }

  id = try @requests
    .all_by(it => it.closed_spot)
    .under(spot.key())
    .reversed()
    .limit(1)
    .keys()
    .first()
  closing = try @requests.get(id)?.closing
  if closing.outcome is :declined and closing.is_recent(today) { id } else { none }
}

// Marks a saved request as a hazard, and saves who did so, unless it's marked already.
pub fn State.save_hazard_mark(edit self, id: Int, name: Str, today: Day) {
  var request = @requests.get(id) else panic("only a saved request is marked")
  if request.is_hazardous { return }
  request.become_hazard(today)
  @requests.put(id, request)
  mark = Private(access.the_utility, HazardMark { name, day: today })
  @hazard_marks.insert((id, @hazard_marks.count_under(id)), mark)
}

// Closes the request, and saves it.
pub fn State.close(
  edit self,
  id: Int,
  take request: Request,
  today: Day,
  outcome: Outcome,
  note: Str,
) {
  request.close(today, outcome, note)
  @last_closing_number += 1
  request.closing_number = @last_closing_number
  @requests.put(id, request)
}
