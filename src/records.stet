// The rows that the server saves.
import tzdata
import server/private_rows { Private }
import server/store
import ../share/bookings { Booking }
import ../share/days { Day }
import ../share/holds { DigDates, MaxWait, SettlingDays, Work }
import ../share/limits { Limits }
import ../share/pauses { Pause }
import ../share/places { Spot, Stretch, Surface }
import ../share/progress { Closing, Outcome }

// A form shows the message that follows each `where`.
pub type Name = Text
  where not it.is_blank() and it.char_count() <= 100, "Enter a name of up to 100 characters."

pub type Note = Text where it.char_count() <= 2_000, "Keep this to 2,000 characters."

pub type Reason = Text
  where not it.is_blank() and it.char_count() <= 2_000, "Give a reason, in up to 2,000 characters."

pub type Phone = Text where it.char_count() <= 40, "Keep this to 40 characters."

pub data Policy {
  max_wait: MaxWait = 90,
  sidewalk_days: SettlingDays = 21,
  driveway_days: SettlingDays = 30,
  lawn_days: SettlingDays = 14,
  time_zone: Text = "UTC",
  limits: Limits = Limits {},
}

pub fn Policy.settling_days(self, surface: Surface) -> SettlingDays {
  match surface {
    :sidewalk => @sidewalk_days
    :driveway => @driveway_days
    :lawn => @lawn_days
  }
}

pub fn Policy.today(self, now: Moment) -> Day {
  zone = tzdata.load(@time_zone) else panic("only a known time zone is saved")
  zone.to_local(now).date.day_number()
}

// One patch to restore, however many people have reported it. `reported_on` is the day of the first
// report, and `max_wait` is what was promised then. `duplicates` has the id of each request that
// has been merged into it. `closing_number` puts closings in order, even within a day, and is 0 for
// those that were saved without one.
pub data Request {
  spot: Spot,
  reported_on: Day,
  max_wait: MaxWait,
  is_hazardous: Bool = false,
  booking: Booking? = none,
  closing: Closing? = none,
  history: List<Event> = [],
  duplicates: List<Int> = [],
  closing_number: Int = 0,
}

// Everyone who has reported the request can read its events.
pub data Event { day: Day, text: Text, note: Text = "" }

pub fn Request.record(edit self, day: Day, text: Str, note: Str = "") {
  @history.push(Event { day, text, note })
}

// The clock counts from whichever report was first, even if that one is entered later.
pub fn Request.count_from(edit self, made_on: Day, today: Day) {
  if made_on >= @reported_on { return }
  @reported_on = made_on
  @record(today, "Found to have been first reported on {days.medium(made_on)}")
}

// This doesn't save who said so, as `State.save_hazard_mark` does. Only a merge calls it alone,
// since the duplicate's marks are saved already.
pub fn Request.become_hazard(edit self, today: Day) {
  if @is_hazardous { return }
  @is_hazardous = true
  @record(today, "Marked as a hazard")
}

pub fn Request.close(edit self, today: Day, outcome: Outcome, note: Str) {
  @booking = none
  @closing = Closing { outcome, day: today, note }
  @record(today, outcome.stage().label, note)
}

pub fn Request.reopen(edit self, today: Day, text: Str) {
  @closing = none
  @record(today, text)
}

const merge_note_start = "This is the same patch as request "
const merge_note_end = ", and has joined it."

// Every release has closed a duplicate with this note, and `merged_into` reads it back.
pub fn merge_note(kept_id: Int) -> Text { "{merge_note_start}{kept_id}{merge_note_end}" }

// The first release saved a merge as a closing without repair, which only its note tells apart.
fn Request.was_merged(self) -> Bool {
  closing = @closing else return false
  closing.outcome is :merged
    or (@closing_number == 0 and closing.note.starts_with(merge_note_start))
}

pub fn Request.merged_into(self) -> Int? {
  if not @was_merged() { return none }
  rest = try (try @closing).note.strip_prefix(merge_note_start)
  (try rest.strip_suffix(merge_note_end)).to_int()
}

// `open_spot` isn't unique, so that twins can be read, and `State.rules` refuses any new one.
// `closed_spot` has each patch's requests in the order that they closed, without their duplicates.
// `booked` has the open requests that are booked, by their surface and day.
pub data RequestIndexes {
  open_spot: store.Index<Text>,
  closed_spot: store.Index<(Text, Int, Int)>,
  booked: store.Index<(Int, Int)>,
}

pub RequestIndexes is store.Indexes<Int, Request> {
  fn add_keys(edit self, _id: Int, request: Request) {
    match request.closing {
      none => {
        @open_spot.add(request.spot.key())
        if request.booking is some(booking) {
          @booked.add((Int(request.spot.surface), booking.day))
        }
      }
      some(closing) => if not request.was_merged() {
        @closed_spot.add((request.spot.key(), request.closing_number, closing.day))
      }
    }
  }
}

// What one person has told the utility about a patch. `follow_up` is what they've said when
// reopening it or marking it as a hazard.
pub data Report { name: Text, made_on: Day, description: Text, phone: Text, follow_up: Text = "" }

// Takes in more from the same person.
pub fn Report.add(edit self, more: Report) {
  @made_on = min(@made_on, more.made_on)
  @description = joined(@description, more.description, "\n\n")
  @phone = joined(@phone, more.phone, ", ")
  @follow_up = joined(@follow_up, more.follow_up, "\n\n")
}

fn joined(first: Str, second: Str, separator: Str) -> Text {
  if second.is_blank() or second == first { return first }
  if first.is_blank() { second } else { "{first}{separator}{second}" }
}

pub data ReportIndexes { reporter: store.Index<Text> }

pub ReportIndexes is store.Indexes<(Int, Text), Private<Report>> {
  fn add_keys(edit self, key: (Int, Text), _report: Private<Report>) { @reporter.add(key.1) }
}

// Who marked a request as a hazard. It's kept apart from their report, which they can withdraw.
pub data HazardMark { name: Text, day: Day }

// `end` is its last day, and `changed_by` is a user's id. Its notes are in a table of their own.
pub data Dig {
  stretch: Stretch,
  work: Work,
  start: Day,
  end: Day,
  crew: Name,
  changed_by: Text,
  is_canceled: Bool = false,
} where start <= end

pub fn Dig.dates(self, id: Int) -> DigDates {
  DigDates { id, work: @work, start: @start, end: @end }
}

pub data DigIndexes { street: store.Index<Text>, end: store.Index<Int> }

pub DigIndexes is store.Indexes<Int, Dig> {
  fn add_keys(edit self, _id: Int, dig: Dig) {
    @street.add(places.street_key(dig.stretch.street))
    @end.add(dig.end)
  }
}

pub data SavedPause { first: Day, last: Day, surfaces: List<Surface>, reason: Reason }
  where first <= last

pub fn SavedPause.shown(self, id: Int) -> Pause {
  Pause { id, first: @first, last: @last, surfaces: @surfaces, reason: @reason }
}

pub data PauseIndexes { last: store.Index<Int> }

pub PauseIndexes is store.Indexes<Int, SavedPause> {
  fn add_keys(edit self, _id: Int, pause: SavedPause) { @last.add(pause.last) }
}
