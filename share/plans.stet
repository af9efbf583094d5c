// Proposes days for many repairs at once.
import ./days { Day }
import ./holds { Facts }
import ./places { Surface }
import ./progress { Summary }

pub const max_proposals = 200

// How many more repairs of each surface a day has room for. A day that's paused isn't in it.
pub type Room = Map<(Surface, Day), Int>

pub data Proposal { request: Summary, day: Day }

// Whether every dig at its address will have settled, including any that it doesn't wait for.
pub fn Proposal.is_settled(self) -> Bool {
  @request.facts.digs.all(dig => @request.facts.settled_on(dig) <= @day)
}

// A ticked row, as the coordinator was shown it. Each edit of a request raises its `revision`.
pub data Choice { id: Int, revision: Int, facts: Facts, day: Day }

pub fn Proposal.choice(self) -> Choice {
  Choice { id: @request.id, revision: @request.revision, facts: @request.facts, day: @day }
}

// The code of the refusal that a plan gets if it's out of date.
pub const out_of_date = "plan_out_of_date"

pub table Cause | text: Str {
  hazard        | "It's a hazard"
  overdue       | "Its deadline has passed"
  due_today     | "Its deadline is today"
  no_free_day   | "No free day by its deadline"
}

// A request that has to be booked by hand.
pub data SetApart { request: Summary, cause: Cause }

// `remaining` counts the requests that it stopped before.
pub data RepairPlan {
  proposals: List<Proposal> = [],
  apart: List<SetApart> = [],
  remaining: Int = 0,
}

pub fn needs_day(request: Summary) -> Bool {
  request.stage() is :ready | :held | :settling | :to_confirm
}

// Whether a plan may give the request that day, if the crews have room.
pub fn suits(request: Summary, day: Day) -> Bool {
  not request.facts.is_hazardous
    and day > request.today
    and request.earliest() <= day <= request.facts.deadline()
}

pub fn propose(requests: [Summary], take room: Room) -> RepairPlan {
  // Nobody is offered a paused day, or one that's too soon or too late, and no hazard is planned.
  claim every proposal in result.proposals { is_sound(proposal, old room) }

  // No request is dropped without a word.
  claim result.proposals.size + result.apart.size + result.remaining
    == requests.count(it => needs_day(it))
  claim result.proposals.size <= 200 and (result.remaining == 0 or result.proposals.size == 200)

  waiting = requests.filter(it => needs_day(it)).sorted_by(it => (it.facts.deadline(), it.id))
  var plan = RepairPlan {}
  for done, request in waiting {
    invariant every proposal in plan.proposals { is_sound(proposal, old room) }
    invariant every key: (Surface, Day) { room.has(key) == (old room).has(key) }
    invariant plan.proposals.size + plan.apart.size + plan.remaining == done

    if request.facts.is_hazardous {
      plan.apart.push(SetApart { request, cause: :hazard })
    } else if plan.proposals.size == max_proposals {
      plan.remaining += 1
    } else if kept_day(request, room) is some(day) {
      plan.proposals.push(Proposal { request, day })  // Its booking is counted already.
    } else if new_day(request, room) is some(day) {
      room.get_or_insert((request.spot.surface, day), 0) -= 1
      plan.proposals.push(Proposal { request, day })
    } else {
      plan.apart.push(SetApart { request, cause: why_no_day(request) })
    }
  }

  plan
}

spec fn is_sound(proposal: Proposal, room: Room) -> Bool {
  Proposal { request, day } = proposal
  room.has((request.spot.surface, day))
    and not request.facts.is_hazardous
    and request.today < day <= request.facts.deadline()
    and day >= request.facts.earliest(request.today)
}

fn kept_day(request: Summary, room: Room) -> Day? {
  day = try request.booking?.day
  if suits(request, day) and room.has((request.spot.surface, day)) { day } else { none }
}

fn new_day(request: Summary, room: Room) -> Day? {
  claim if result is some(day) {
    room.has((request.spot.surface, day))
      and max(request.earliest(), request.today + 1) <= day <= request.facts.deadline()
  }

  for number in max(request.earliest(), request.today + 1)..=request.facts.deadline() {
    day = Day(number)
    has_room = room.get((request.spot.surface, day)) is some(left) and left > 0
    if has_room and days.since_monday(day) <= 4 { return day }
  }

  none
}

fn why_no_day(request: Summary) -> Cause {
  if request.is_overdue() { return :overdue }
  if request.facts.deadline() == request.today { :due_today } else { :no_free_day }
}
