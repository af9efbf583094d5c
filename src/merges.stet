// Correcting a request's address, which merges it into any open request that's there already. The
// one that moves is the *duplicate*. It's closed for good, and the other is *kept*.
// Its closing note says which that is, in a saved form that records.stet defines.
import ../share/bookings { Booking }
import ../share/days { Day }
import ../share/holds { Facts }
import ../share/pauses { Pause }
import ../share/places { Spot }
import ./records { Event, Request }
import ./reports
import ./state { State }

// The request that this one has become part of through any number of merges, or else its own id.
// Links and mail both go by this.
pub fn current_id(db: State, id: Int) -> Int {
  var kept_id = id

  // Merges can't go in a circle, but notes that were typed in the first release could.
  for _ in 0..db.requests.size() { kept_id = db.requests.get(kept_id)?.merged_into() else break }

  kept_id
}

pub fn correct_address(
  edit db: State,
  id: Int,
  take request: Request,
  corrected: Spot,
  today: Day,
) {
  request.spot = corrected
  request.record(today, "Address corrected", corrected.title())
  if db.open_request_at(corrected) is some(other_id) and other_id != id {
    merge(edit db, id, edit request, other_id, today)
    db.close(id, request, today, :merged, records.merge_note(other_id))
  } else {
    db.requests.put(id, request)
  }
}

// Gives the request `kept_id` a duplicate's reports, its hazard mark, its claim to go sooner, and
// its booking if that's the better one.
fn merge(edit db: State, id: Int, edit duplicate: Request, kept_id: Int, today: Day) {
  var kept = db.requests.get(kept_id) else panic("it has just been found")
  kept.duplicates += duplicate.duplicates
  kept.duplicates.push(id)
  kept.count_from(duplicate.reported_on, today)
  kept.max_wait = min(kept.max_wait, duplicate.max_wait)
  if duplicate.is_hazardous { kept.become_hazard(today) }

  // A booking is judged by the merged request's facts, so this comes after those have changed.
  is_carried = match (duplicate.booking, kept.booking) {
    (some(brought), some(there)) => {
      pauses = [brought.day, there.day].flat_map(day => db.pauses_on(kept.spot.surface, day))
      displaces(brought, there, db.facts(kept), pauses, today)
    }
    (brought, _) => brought is not none
  }

  fates = booking_fate(kept_id, kept, not is_carried, today)
    + booking_fate(id, duplicate, is_carried, today)
  kept.history += fates
  duplicate.history += fates
  if is_carried { kept.booking = duplicate.booking }
  db.requests.put(kept_id, kept)
  move_reports(edit db, id, kept_id)
}

fn move_reports(edit db: State, id: Int, kept_id: Int) {
  claim every key: (Int, Text) {
    key.0 == id or key.0 == kept_id or identical(db.reports.row(key), (old db).reports.row(key))
  }

  for (key, report) in db.reports.all().under(id).to_list() {
    db.reports.remove(key)
    reports.attach(edit db, (kept_id, key.1), report)
  }
}

// Whether the duplicate's booking is kept in place of the one that's already there. `facts` and
// `pauses` are those of the merged request.
fn displaces(brought: Booking, there: Booking, facts: Facts, pauses: [Pause], today: Day) -> Bool {
  (not brought.is_firm(facts, pauses, today), brought.day)
    < (not there.is_firm(facts, pauses, today), there.day)
}

// Says what a merge did with a request's booking, if it had one.
fn booking_fate(id: Int, request: Request, is_kept: Bool, today: Day) -> List<Event> {
  booking = request.booking else return []
  subject = "Request {id}'s booking for {days.long(booking.day)}"
  if not is_kept {
    return [Event { day: today, text: "{subject} dropped in the merge" }]
  }

  [Event { day: today, text: "{subject} kept in the merge", note: booking.note }]
}
