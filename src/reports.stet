// Reporting a patch. Everyone who reports the same patch shares one request, and so one clock.
import calls { Edit }
import time
import server/backend { Now, Tx, User }
import server/private_rows { Private }
import ../share/days { Day }
import ../share/places { Spot }
import ./access
import ./account
import ./merges
import ./records { Event, Name, Note, Phone, Report, Request }
import ./state { State }

// Returns the request's number.
export mutation add(
  user: User,
  now: Now,
  edit db: State,
  spot: Spot,
  is_hazardous: Bool,
  description: Note,
  phone: Phone,
) -> Int {
  // Word of a new hazard is never turned away, short of the day's limit in allowance.stet.
  claim if is_hazardous and fails {
    any id: Int {
      (old db).requests.row(id) is some(known)
        and known.spot.key() == spot.key()
        and known.closing is none
        and known.is_hazardous
    }
  }

  // They're on an open request for that patch, whose clock is running, and which has their mark.
  claim if succeeds {
    db.reports.has((result, user.id))
      and db.requests.row(result) is some(saved)
      and takes_in(saved, spot, is_hazardous, db.policy.today(now))
  }

  today = db.policy.today(now)
  if db.open_request_at(spot) is some(known) and access.has_reported(db, user, known) {
    if not is_hazardous or db.requests.get(known)?.is_hazardous == true {
      fail calls.invalid(
        "You've already reported this patch. It's request {known}, under My repairs."
      )
    }
  }

  name = account.name_of(db, user.id)
  id = open_or_join(edit db, spot, is_hazardous, name, today, today)
  report = Report { name, made_on: today, description, phone }
  attach(edit db, (id, user.id), Private(user.id, report))
  id
}

// Says that the request is open for a report's patch, counts from its day or earlier, and has its
// hazard mark.
spec fn takes_in(request: Request, spot: Spot, is_hazardous: Bool, made_on: Day) -> Bool {
  opaque

  request.spot.key() == spot.key()
    and request.closing is none
    and request.reported_on <= made_on
    and (request.is_hazardous or not is_hazardous)
}

// Logs a report that came by phone or letter, from someone who needs no account.
export mutation add_for_caller(
  user: User,
  edit db: State,
  edit tx: Tx,
  spot: Spot,
  is_hazardous: Bool,
  description: Note,
  phone: Phone,
  name: Name,
  called_on: time.Date?,
) -> Int {
  claim if succeeds {
    made_on = called_on?.day_number() else db.policy.today(old tx.now)
    db.requests.row(result) is some(saved) and takes_in(saved, spot, is_hazardous, made_on)
  }

  access.check_coordinates(user)
  today = db.policy.today(tx.now)
  made_on = called_on?.day_number() else today
  if made_on > today or made_on < today - 730 {
    fail calls.invalid("Enter a day within the last two years.", field: "called_on")
  }

  id = open_or_join(edit db, spot, is_hazardous, name, made_on, today)
  caller_id = tx.new_id()
  db.reports.insert((id, caller_id), Private(caller_id, Report {
    name,
    made_on,
    description,
    phone,
  }))

  id
}

// The work is in merges.stet. The export is here because its file is part of the address that pages
// call it by.
export mutation correct_address(
  user: User,
  now: Now,
  edit db: State,
  id: Int,
  spot: Edit<Spot>,
) -> Spot {
  access.check_coordinates(user)
  request = access.request(db, user, id)
  if request.closing is not none { fail calls.invalid("This request is closed.") }
  corrected = spot.over(request.spot)
  if corrected != request.spot {
    merges.correct_address(edit db, id, request, corrected, db.policy.today(now))
  }

  corrected
}

// Saves a report. Each person has one for each request, so it's added to any that's there.
pub fn attach(edit db: State, key: (Int, Text), report: Private<Report>) {
  match db.reports.get(key) {
    some(stored) => db.reports.put(key, access.extended_report(stored, report))
    none => db.reports.insert(key, report)
  }
}

fn open_or_join(
  edit db: State,
  spot: Spot,
  is_hazardous: Bool,
  name: Str,
  made_on: Day,
  today: Day,
) -> Int {
  claim db.requests.row(result) is some(saved) and takes_in(saved, spot, is_hazardous, made_on)

  id = db.open_request_at(spot)
    else db.lately_declined_at(spot, today)
    else open_request(edit db, spot, made_on)
  _ = db.requests.update(id, request => {
    if request.closing is not none {
      request.reopen(today, "Reopened, because the patch was reported again")
    }

    request.count_from(made_on, today)
  })

  prove db.requests.row(id) is some(joined) and takes_in(joined, spot, false, made_on)
  if is_hazardous { db.save_hazard_mark(id, name, today) }
  id
}

fn open_request(edit db: State, spot: Spot, reported_on: Day) -> Int {
  history: List<Event> = [Event { day: reported_on, text: "Reported" }]
  db.last_request_id += 1
  db.requests.insert(db.last_request_id, Request {
    spot,
    reported_on,
    max_wait: db.policy.max_wait,
    history,
  })

  db.last_request_id
}
