// The crews' planned digs.
import calls { Edit, Seen }
import time
import server/backend { Now, User }
import server/private_rows { Private }
import ../share/days { Day }
import ../share/holds { Work }
import ../share/places { Stretch }
import ../share/progress { Summary }
import ./access
import ./account
import ./records { Dig, Name, Note }
import ./state { State }

// What a crew fills in. It's sent under the name `plan`, but has no part in a plan of repairs.
pub data DigForm {
  stretch: Stretch,
  work: Work,
  starts_on: time.Date,
  ends_on: time.Date,
  crew: Name,
  notes: Note,
}

// `has_begun` says that its first day has come.
pub data ListedDig {
  key id: Int,
  plan: DigForm,
  has_begun: Bool,
  is_canceled: Bool,
  changed_by: Text,
}

// No soil takes longer to settle, so an older dig holds nothing.
pub const days_listed = 180

pub fn listed(db: State, user: User, id: Int, today: Day) -> ListedDig {
  dig = access.dig(db, user, id)
  plan = DigForm {
    stretch: dig.stretch,
    work: dig.work,
    starts_on: days.date(dig.start),
    ends_on: days.date(dig.end),
    crew: dig.crew,
    notes: access.dig_notes(db, user, id),
  }

  ListedDig {
    id,
    plan,
    has_begun: dig.start <= today,
    is_canceled: dig.is_canceled,
    changed_by: account.name_of(db, dig.changed_by),
  }
}

pub data Listing { today: Day, digs: List<ListedDig> }

export query list(user: User, now: Now, db: State) -> Listing {
  access.check_works_here(user)
  today = db.policy.today(now)
  ids = db.digs.all_by(it => it.end).from(today - days_listed).keys()
  Listing { today, digs: ids.map(id => listed(db, user, id, today)) }
}

export query repairs_along(user: User, now: Now, db: State, stretch: Stretch) -> List<Summary> {
  today = db.policy.today(now)
  access.open_requests(db, user)
    .filter(((_, request)) => stretch.covers(request.spot))
    .map(((id, request)) => db.summary(id, request, today))
    .sorted_by(request => request.spot.house)
}

export query booked_repairs(user: User, now: Now, db: State) -> List<Summary> {
  today = db.policy.today(now)
  access.open_requests(db, user)
    .filter(((_, request)) => request.booking is not none)
    .map(((id, request)) => db.summary(id, request, today))
}

export query one(user: User, now: Now, db: State, id: Int) -> ListedDig {
  listed(db, user, id, db.policy.today(now))
}

// Returns the dig's number.
export mutation add(user: User, now: Now, edit db: State, plan: DigForm) -> Int {
  access.check_works_here(user)
  check_form(plan, db.policy.today(now))
  id = db.last_dig_id + 1
  db.last_dig_id = id
  save(edit db, user, id, plan)
  id
}

export mutation change(
  user: User,
  now: Now,
  edit db: State,
  id: Int,
  plan: Edit<DigForm>,
) -> DigForm {
  today = db.policy.today(now)
  saved = listed(db, user, id, today)
  check_not_canceled(saved)
  changed = plan.over(saved.plan)
  check_form(changed, today)
  save(edit db, user, id, changed)
  changed
}

// Calls a dig off. If it has broken ground it's only stopped, since the soil still has to settle.
export mutation cancel(
  user: User,
  now: Now,
  edit db: State,
  seen: Seen<ListedDig>,
  was_ground_broken: Bool?,
) {
  // Unless the crew says that it was never dug, a dig keeps each of its days that has come.
  claim if succeeds
      and was_ground_broken != false
      and (old db).digs.row(seen.value.id) is some(was) {
    today = db.policy.today(now)
    was.start > today
      or db.digs.row(seen.value.id) == Dig { ..was, end: min(was.end, today), changed_by: user.id }
  }

  (id, today) = (seen.value.id, db.policy.today(now))
  current = listed(db, user, id, today)
  seen.check_unchanged(current)
  check_not_canceled(current)
  if current.has_begun and was_ground_broken is none {
    fail calls.invalid("Say whether ground was broken.", field: "was_ground_broken")
  }

  var dig = Dig { ..access.dig(db, user, id), changed_by: user.id }
  if was_ground_broken != true {
    dig.is_canceled = true
  } else if current.has_begun {
    dig.end = min(dig.end, today)
  } else {
    fail calls.invalid("This dig's first day hasn't come. If it began early, change that first.")
  }

  db.digs.put(id, dig)
}

fn check_not_canceled(dig: ListedDig) {
  if dig.is_canceled {
    fail calls.invalid("This dig has been canceled, so it can't be changed.")
  }
}

fn save(edit db: State, user: User, id: Int, form: DigForm) {
  dig = Dig {
    stretch: form.stretch,
    work: form.work,
    start: form.starts_on.day_number(),
    end: form.ends_on.day_number(),
    crew: form.crew,
    changed_by: user.id,
  }

  db.digs.put(id, dig)
  db.dig_notes.put(id, Private(access.the_utility, form.notes))
}

fn check_form(form: DigForm, today: Day) {
  stretch = form.stretch
  if stretch.last_house < stretch.first_house {
    fail calls.invalid("The last house can't be lower than the first.", field: "stretch.last_house")
  }

  if stretch.last_house == stretch.first_house and not stretch.has_house(stretch.first_house) {
    fail calls.invalid("That house is on the other side.", field: "stretch.side")
  }

  if form.ends_on < form.starts_on {
    fail calls.invalid("A dig can't end before it starts.", field: "ends_on")
  }

  // A mistyped year would leave a dig holding nothing, and nobody would notice.
  if form.starts_on.day_number() < today - 5 * 365 or form.ends_on.day_number() > today + 5 * 365 {
    fail calls.invalid("Check the year. A dig has to be within five years of today.")
  }

  if form.ends_on.day_number() < today - days_listed {
    fail calls.invalid("Check the year. That's over {days_listed} days ago.", field: "ends_on")
  }
}
