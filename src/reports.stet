// Reporting a patch. Everyone who reports the same patch shares one request, and so one clock.
import calls { Edit }
import time
import server/backend { Now, Tx, User }
import server/private_rows { Private }
import server/rules { no_caller }
import ../share/days { Day }
import ../share/places { Spot }
import ./access
import ./account
import ./records { Event, Name, Note, Phone, Report, Request }
import ./state { database, State }

// Returns the request's number.
export mutation add(
  user: User,
  now: Now,
  edit db: State,
  spot: Spot,
  is_hazardous: Bool,
  description: Note,
  phone: Phone,
) -> Int {
  // Word of a new hazard is never turned away, short of the day's limit in allowance.stet.
  claim if is_hazardous and fails {
    any id: Int {
      (old db).requests.row(id) is some(known)
        and known.spot.key() == spot.key()
        and known.closing is none
        and known.is_hazardous
    }
  }

  // They're on an open request for that patch, whose clock is running, and which has their mark.
  claim if succeeds {
    db.reports.has((result, user.id))
      and db.requests.row(result) is some(saved)
      and takes_in(saved, spot, is_hazardous, db.policy.today(now))
  }

  today = db.policy.today(now)
  if db.open_request_at(spot) is some(known) and access.has_reported(db, user, known) {
    if not is_hazardous or db.requests.get(known)?.is_hazardous == true {
      fail calls.invalid(
        "You've already reported this patch. It's request {known}, under My repairs."
      )
    }
  }

  name = account.name_of(db, user.id)
  id = open_or_join(edit db, spot, is_hazardous, name, today, today)
  report = Report { name, made_on: today, description, phone }
  attach(edit db, (id, user.id), Private(user.id, report))
  id
}

// Says that the request is open for a report's patch, counts from its day or earlier, and has its
// hazard mark.
spec fn takes_in(request: Request, spot: Spot, is_hazardous: Bool, made_on: Day) -> Bool {
  opaque

  request.spot.key() == spot.key()
    and request.closing is none
    and request.reported_on <= made_on
    and (request.is_hazardous or not is_hazardous)
}

// Logs a report that came by phone or letter, from someone who needs no account.
export mutation add_for_caller(
  user: User,
  edit db: State,
  edit tx: Tx,
  spot: Spot,
  is_hazardous: Bool,
  description: Note,
  phone: Phone,
  name: Name,
  called_on: time.Date?,
) -> Int {
  claim if succeeds {
    made_on = called_on?.day_number() else db.policy.today(old tx.now)
    db.requests.row(result) is some(saved) and takes_in(saved, spot, is_hazardous, made_on)
  }

  access.check_coordinates(user)
  today = db.policy.today(tx.now)
  made_on = called_on?.day_number() else today
  if made_on > today or made_on < today - 730 {
    fail calls.invalid("Enter a day within the last two years.", field: "called_on")
  }

  id = open_or_join(edit db, spot, is_hazardous, name, made_on, today)
  caller_id = tx.new_id()
  db.reports.insert((id, caller_id), Private(caller_id, Report {
    name,
    made_on,
    description,
    phone,
  }))

  id
}

export mutation correct_address(
  user: User,
  now: Now,
  edit db: State,
  id: Int,
  spot: Edit<Spot>,
) -> Spot {
  access.check_coordinates(user)
  request = access.request(db, user, id)
  if request.closing is not none { fail calls.invalid("This request is closed.") }
  corrected = spot.over(request.spot)
  if corrected != request.spot {
    correct(edit db, id, request, corrected, db.policy.today(now))
  }

  corrected
}

// Runs as the server starts. Each younger twin is corrected to the oldest one's address, as a
// coordinator would have to.
pub fn merge_twins() {
  while database.state().first_twins() is some((kept_id, id)) {
    database.change(no_caller(), (db, tx) => merge_first_twins(edit db, db.policy.today(tx.now)))
    Log.line("merged request {id} into {kept_id}, since their streets now match")
  }
}

fn merge_first_twins(edit db: State, today: Day) {
  (kept_id, id) = db.first_twins() else return
  (some(kept), some(request)) =
    (db.requests.get(kept_id), db.requests.get(id)) else panic("both have just been found")
  if request.closing is not none or request.spot == kept.spot {
    panic("twins are open, and no release has saved two with one spelling")
  }

  correct(edit db, id, request, kept.spot, today)
}

fn correct(edit db: State, id: Int, take request: Request, corrected: Spot, today: Day) {
  request.spot = corrected
  request.record(today, "Address corrected", corrected.title())
  if db.open_request_at(corrected) is some(other_id) and other_id != id {
    merge(edit db, id, edit request, other_id, today)
    db.close(id, request, today, :merged, records.merge_note(other_id))
  } else {
    db.requests.put(id, request)
  }
}

// Gives the request `kept_id` a duplicate's reports, its hazard mark, its claim to go sooner, and
// its booking if that's the better one.
fn merge(edit db: State, id: Int, edit duplicate: Request, kept_id: Int, today: Day) {
  var kept = db.requests.get(kept_id) else panic("it has just been found")
  kept.duplicates += duplicate.duplicates
  kept.duplicates.push(id)
  kept.count_from(duplicate.reported_on, today)
  kept.max_wait = min(kept.max_wait, duplicate.max_wait)
  if duplicate.is_hazardous { kept.mark_hazardous(today) }

  // A booking is judged by the merged request's facts, so this comes after those have changed.
  is_carried = match (duplicate.booking, kept.booking) {
    (some(brought), some(there)) => {
      pauses = [brought.day, there.day].flat_map(day => db.pauses_on(kept.spot.surface, day))
      brought.displaces(there, db.facts(kept), pauses, today)
    }
    (brought, _) => brought is not none
  }

  fates = booking_fate(kept_id, kept, not is_carried, today)
    + booking_fate(id, duplicate, is_carried, today)
  kept.history += fates
  duplicate.history += fates
  if is_carried { kept.booking = duplicate.booking }
  db.requests.put(kept_id, kept)

  for (key, report) in db.reports.all().under(id).to_list() {
    db.reports.remove(key)
    attach(edit db, (kept_id, key.1), report)
  }
}

// Says what a merge did with a request's booking, if it had one.
fn booking_fate(id: Int, request: Request, is_kept: Bool, today: Day) -> List<Event> {
  booking = request.booking else return []
  subject = "Request {id}'s booking for {days.long(booking.day)}"
  if not is_kept {
    return [Event { day: today, text: "{subject} dropped in the merge" }]
  }

  [Event { day: today, text: "{subject} kept in the merge", note: booking.note }]
}

// Saves a report. Each person has one for each request, so it's added to any that's there.
pub fn attach(edit db: State, key: (Int, Text), report: Private<Report>) {
  match db.reports.get(key) {
    some(stored) => db.reports.put(key, access.extended_report(stored, report))
    none => db.reports.insert(key, report)
  }
}

fn open_or_join(
  edit db: State,
  spot: Spot,
  is_hazardous: Bool,
  name: Str,
  made_on: Day,
  today: Day,
) -> Int {
  claim db.requests.row(result) is some(saved) and takes_in(saved, spot, is_hazardous, made_on)

  id = db.open_request_at(spot)
    else db.lately_declined_at(spot, today)
    else open_request(edit db, spot, made_on)
  _ = db.requests.update(id, request => {
    if request.closing is not none {
      request.reopen(today, "Reopened, because the patch was reported again")
    }

    request.count_from(made_on, today)
  })

  prove db.requests.row(id) is some(joined) and takes_in(joined, spot, false, made_on)
  if is_hazardous { db.mark_hazardous(id, name, today) }
  id
}

fn open_request(edit db: State, spot: Spot, reported_on: Day) -> Int {
  history: List<Event> = [Event { day: reported_on, text: "Reported" }]
  db.last_request_id += 1
  db.requests.insert(db.last_request_id, Request {
    spot,
    reported_on,
    max_wait: db.policy.max_wait,
    history,
  })

  db.last_request_id
}
