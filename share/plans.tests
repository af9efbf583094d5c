import ./bookings { Booking }
import ./helpers { facts_with, request_with }
import ./holds { Facts }

// A dig has been listed since it was booked, and holds it until Monday, day 11.
fn in_doubt(id: Int, day: Day) -> Summary {
  booking = Booking { day, basis: facts_with([]), note: "" }
  Summary { ..request_with(id, facts_with([(0, 0)])), booking }
}

fn room_for(count: Int, paused: [Day] = []) -> Room {
  var room = Room()
  for number in 0..100 {
    day = Day(number)
    for surface in Surface.all {
      if not paused.has(day) { room[(surface, day)] = count }
    }
  }

  room
}

fn days_in(plan: RepairPlan) -> List<(Int, Day)> {
  plan.proposals.map(it => (it.request.id, it.day))
}

fn causes_in(plan: RepairPlan) -> List<(Int, Cause)> {
  plan.apart.map(it => (it.request.id, it.cause))
}

test "with no requests, the plan is empty" { expect propose([], room_for(1)) == RepairPlan {} }

test "requests go by deadline and then number, onto free weekdays of their own surface" {
  sooner = request_with(9, Facts { ..facts_with([]), max_wait: 29 })
  requests = [request_with(3), request_with(4, surface: :lawn), sooner, request_with(2)]
  expect days_in(propose(requests, room_for(1, paused: [7]))) == [(9, 6), (2, 8), (3, 11), (4, 6)]
}

test "one to confirm again keeps a day that suits, even a full one or a weekend" {
  for day in [Day(11), 16, 34] {
    expect days_in(propose([in_doubt(1, day)], room_for(0))) == [(1, day)]
  }

  expect days_in(propose([in_doubt(1, each(5, 10, 20, 35))], room_for(1, paused: [20])))
    == [(1, 11)]
}

test "a day that's kept isn't counted twice" {
  requests = [in_doubt(1, 11), request_with(2, facts_with([(0, 0)]))]
  expect days_in(propose(requests, room_for(1))) == [(1, 11), (2, 11)]
}

test "a firm booking is left out, and so is one whose day has passed" {
  firm = Summary { ..in_doubt(1, 11), facts: facts_with([]) }
  expect propose([firm, in_doubt(2, 4)], room_for(1)) == RepairPlan {}
}

test "a request with no day is set apart with the cause" {
  requests = [
    request_with(1, Facts { ..facts_with([]), is_hazardous: true }),
    request_with(2),
    request_with(3, Facts { ..facts_with([]), reported_on: -25 }),
    request_with(4, Facts { ..facts_with([]), reported_on: -26 }),
  ]
  expect causes_in(propose(requests, room_for(0)))
    == [(4, :overdue), (3, :due_today), (1, :hazard), (2, :no_free_day)]
}

test "it stops at 200 proposals, and still lists a hazard that comes later" {
  count = each(199, 200, 201, 230)
  hazard = request_with(999, Facts { ..facts_with([]), is_hazardous: true })
  plan = propose(List.filled_by(count, id => request_with(id)) + [hazard], room_for(99))
  expect plan.proposals.map(it => it.request.id) == List.filled_by(min(count, 200), id => id)
  expect plan.remaining == max(0, count - 200) and causes_in(plan) == [(999, :hazard)]
}

test "the soil has settled on the day after its settling, and not if a dig is still to come" {
  request = request_with(1, facts_with([(6, 8)]))
  expect Proposal { request, day: 19 }.is_settled()
    and not Proposal { request, day: 18 }.is_settled()
  expect not Proposal { request: request_with(1, facts_with([(90, 91)])), day: 6 }.is_settled()
}
