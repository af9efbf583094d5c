// What the server saves. Rows are held in memory, and each change is
// synced to a log on disk before the reply is sent.
import server/members
import server/private_rows { Private }
import server/saved_state
import server/store
import ../share/days { Day }
import ../share/holds { DigDates, Facts }
import ../share/pauses { Pause }
import ../share/places { Spot, Surface }
import ../share/progress { Outcome, Summary }
import ./access
import ./allowance { Tally }
import ./news
import ./records {
  Dig, DigIndexes, HazardMark, Name, Note, PauseIndexes, Policy, Report, ReportIndexes, Request,
  RequestIndexes, SavedPause,
}
import ./roles { Role }
import ./rules

pub type State {
  pub names: store.Table<Text, Name> = store.Table(),  // by user id
  pub policy: Policy = Policy {},
  pub requests: store.Table<Int, Request, store.InMemory, RequestIndexes> = store.Table(),

  // The key is the request's id and the reporter's.
  pub reports: store.Table<(Int, Text), Private<Report>, store.InMemory, ReportIndexes> =
    store.Table(),

  // The key is the id of the request that was marked, and how many marks it had before.
  pub hazard_marks: store.Table<(Int, Int), Private<HazardMark>> = store.Table(),

  pub digs: store.Table<Int, Dig, store.InMemory, DigIndexes> = store.Table(),
  pub dig_notes: store.Table<Int, Private<Note>> = store.Table(),  // by the dig's id
  pub tallies: store.Table<Text, Tally> = store.Table(),           // by user id
  pub pauses: store.Table<Int, SavedPause, store.InMemory, PauseIndexes> = store.Table(),

  // Requests and digs are numbered, so that people can quote one over the phone.
  pub last_request_id: Int = 1000,
  pub last_dig_id: Int = 0,
  pub last_pause_id: Int = 0,
  last_closing_number: Int = 0,
}

pub State is store.Tables

pub const database = saved_state.Database<State>.new()

// Users sign in with an email address that they've shown is theirs. Their session is in a cookie.
pub const store_options: saved_state.Options = saved_state.Options {
  members: members.Options {
    token_transport: :cookie,
    names: :confirmed_emails,
    // So that an admin who leaves can be removed by another.
    top_role: Role.admin.rank(),
  },
}

pub State is saved_state.Stored {
  keeps_members = true
  keeps_jobs = true
  staff_role = Role.coordinator.rank()  // The lowest rank for an export that takes `Staff`.

  fn add_to_change(before: State, edit after: State, edit tx: saved_state.Tx) {
    allowance.count(before, edit after, tx)
    news.add_to_outbox(before, after, edit tx)
  }

  // This runs after every change, whichever mutation, job or sign-up made it. If a rule is broken,
  // nothing is saved.
  fn rules(before: State, after: State, edit tx: saved_state.Tx) {
    // A new table won't compile until it's listed here, as a reminder to give it a rule.
    State {
      names: _,
      policy: _,
      requests: _,
      reports: _,
      hazard_marks: _,
      digs: _,
      dig_notes: _,
      tallies: _,
      pauses: _,
      last_request_id: _,
      last_dig_id: _,
      last_pause_id: _,
      last_closing_number: _,
    } = after

    is_coordinator = access.coordinates(tx.role)

    // The server merges twins as it starts, with nobody signed in, so it has a coordinator's say
    // over those requests and their reports.
    has_full_say = is_coordinator or (tx.user_id == "" and rules.touches_only_twins(before, after))

    may_name = is_coordinator or rules.only_own_name(before, after, tx.user_id)
    tx.guard_rule("only a coordinator can set someone else's name", may_name)

    tx.guard_rule(
      "a resident makes only so many changes in a day",
      allowance.is_kept(before, after),
      message: "That's as much as one account can do in a day. If it can't wait, please phone us.",
    )

    tx.guard_rule("a patch has at most one open request", rules.makes_no_twin(before, after))

    is_theirs = has_full_say or rules.only_own_reports(before, after, tx.user_id)
    kept_reports = tx.keeps_rule("a resident changes only what they've reported", is_theirs)
    proved require kept_reports

    may_plan = access.works_here(tx.role) or rules.leaves_digs_alone(before, after)
    kept_digs = tx.keeps_rule("no resident changes a dig", may_plan)
    proved require kept_digs

    may_set_waits = is_coordinator or after.policy == before.policy
    kept_policy = tx.keeps_rule("only a coordinator sets the waits and limits", may_set_waits)
    proved require kept_policy

    may_pause = is_coordinator or rules.leaves_pauses_alone(before, after)
    kept_pauses = tx.keeps_rule("only a coordinator adds or removes a pause", may_pause)
    proved require kept_pauses

    history_grows = rules.history_only_grows(before, after)
    kept_history = tx.keeps_rule("a request's history is never erased", history_grows)
    proved require kept_history

    kept_clock = tx.keeps_rule("nothing restarts the clock", rules.clock_runs_on(before, after))
    proved require kept_clock

    loses_no_time = rules.merges_lose_no_time(before, after)
    kept_merge = tx.keeps_rule("a merge keeps the stricter clock and any hazard", loses_no_time)
    proved require kept_merge

    stays_booked = rules.merges_keep_a_booking(before, after)
    kept_booking = tx.keeps_rule("a merge keeps one of its bookings as it was", stays_booked)
    proved require kept_booking

    is_final = rules.merged_requests_are_final(before, after)
    kept_final = tx.keeps_rule("a request that was merged away never changes", is_final)
    proved require kept_final

    may_decide = has_full_say or rules.decides_nothing(before, after)
    kept_decider = tx.keeps_rule("only a coordinator closes work or clears a hazard", may_decide)
    proved require kept_decider

    is_named = rules.hazard_marks_are_named(before, after)
    kept_names = tx.keeps_rule("who set a hazard mark is saved, for good", is_named)
    proved require kept_names

    may_correct = has_full_say or rules.keeps_addresses(before, after)
    kept_address = tx.keeps_rule("only a coordinator corrects an address", may_correct)
    proved require kept_address

    may_book = has_full_say or rules.books_nothing(before, after)
    kept_booker = tx.keeps_rule("only a coordinator books or cancels a repair", may_book)
    proved require kept_booker

    is_current = rules.bookings_are_current(before, after)
    kept_basis = tx.keeps_rule("a booking allows for every dig at its address", is_current)
    proved require kept_basis

    is_sensible = rules.booked_days_are_sensible(before, after)
    kept_days = tx.keeps_rule("a booking isn't early, or late with no reason", is_sensible)
    proved require kept_days

    is_explained = rules.lateness_has_its_own_note(before, after)
    kept_reason = tx.keeps_rule("a booking that becomes late gets a new note", is_explained)
    proved require kept_reason

    is_prompt = rules.hazards_wait_for_a_reason(before, after, tx.now)
    kept_hazards = tx.keeps_rule("a hazard waits over a week only for a reason", is_prompt)
    proved require kept_hazards

    has_room = rules.bookings_fit_their_days(before, after)
    kept_room = tx.keeps_rule("no repair is booked onto a full day", has_room)
    proved require kept_room

    is_unpaused = rules.bookings_avoid_pauses(before, after)
    kept_paused_days = tx.keeps_rule("no repair is booked onto a paused day", is_unpaused)
    proved require kept_paused_days
  }
}

pub fn State.open_request_at(self, spot: Spot) -> Int? {
  claim if result is some(id) {
    @requests.row(id) is some(saved) and saved.closing is none and saved.spot.key() == spot.key()
  }

  @requests.all_with_key(it => it.open_spot, spot.key()).keys().first()
}

// Counts the open requests that are booked for the day, whether or not they're firm or hazards.
pub fn State.booked_count(self, surface: Surface, day: Day) -> Int {
  claim result == @places_taken(surface, day)

  // Each open request's booking takes a place, and nothing else does.
  claim every id: Int {
    @requests.rows_with(it => it.booked, (Int(surface), day)).has(id)
      == (@requests.row(id) is some(saved)
        and saved.closing is none
        and saved.spot.surface == surface
        and saved.booking?.day == day)
  }

  @requests.count_by(it => it.booked, (Int(surface), day))
}

// The store counts no higher than this.
pub spec fn State.places_taken(self, surface: Surface, day: Day) -> Int {
  min(@requests.rows_with(it => it.booked, (Int(surface), day)).size(), 1 << 50)
}

// The pauses whose last day is `day` or later, with the first to end first.
pub fn State.pauses_from(self, day: Int) -> List<Pause> {
  claim every id: Int {
    if @pauses.row(id) is some(saved) and saved.last >= day { result.has(saved.shown(id)) }
  }

  claim every pause in result {
    @pauses.row(pause.id) is some(saved) and pause == saved.shown(pause.id)
  }

  @pauses.all_by(it => it.last).from(day).to_list().map(((id, saved)) => saved.shown(id))
}

// Says that a saved pause has this id, and stops that surface on that day.
pub spec fn State.is_paused_by(self, id: Int, surface: Surface, day: Day) -> Bool {
  @pauses.row(id) is some(saved)
    and saved.first <= day <= saved.last
    and saved.surfaces.has(surface)
}

pub fn State.pauses_on(self, surface: Surface, day: Day) -> List<Pause> {
  claim every id: Int {
    @is_paused_by(id, surface, day) == result.any(pause => pause.id == id)
  }

  claim every pause in result { pause.has_day(day) and @is_paused_by(pause.id, surface, day) }
  claim result.is_empty() or @is_paused_by(result[0].id, surface, day)

  @pauses_from(day).filter(it => it.stops(surface, day))
}

// The ids of the pauses on that day, whatever their surfaces.
pub fn State.pause_ids_on(self, day: Day) -> List<Int> {
  claim every id: Int {
    result.has(id) == (@pauses.row(id) is some(saved) and saved.first <= day <= saved.last)
  }

  @pauses_from(day).filter(it => it.has_day(day)).map(it => it.id)
}

// Returns the patch's last request to close, if that was lately closed without repair.
pub fn State.lately_declined_at(self, spot: Spot, today: Day) -> Int? {
  claim if result is some(id) {
    @requests.row(id) is some(saved)
      and saved.spot.key() == spot.key()
      and saved.closing is some(closing)
      and closing.outcome is :declined
      and today <= closing.day + 60
  }

  id = try @requests
    .all_by(it => it.closed_spot)
    .under(spot.key())
    .reversed()
    .limit(1)
    .keys()
    .first()
  closing = try @requests.get(id)?.closing
  if closing.outcome is :declined and closing.is_recent(today) { id } else { none }
}

// Marks a saved request as a hazard on the word of `name`, unless it's marked already.
pub fn State.mark_hazardous(edit self, id: Int, name: Str, today: Day) {
  var request = @requests.get(id) else panic("only a saved request is marked")
  if request.is_hazardous { return }
  request.mark_hazardous(today)
  @requests.put(id, request)
  mark = Private(access.the_utility, HazardMark { name, day: today })
  @hazard_marks.insert((id, @hazard_marks.count_under(id)), mark)
}

// Closes the request, and saves it.
pub fn State.close(
  edit self,
  id: Int,
  take request: Request,
  today: Day,
  outcome: Outcome,
  note: Str,
) {
  request.close(today, outcome, note)
  @last_closing_number += 1
  request.closing_number = @last_closing_number
  @requests.put(id, request)
}

// Says that these are the dates of a saved dig, which covers the spot and hasn't been canceled.
spec fn State.is_live_dig_at(self, spot: Spot, dates: DigDates) -> Bool {
  @digs.row(dates.id) is some(dig)
    and (dig.work, dig.start, dig.end) == (dates.work, dates.start, dates.end)
    and not dig.is_canceled
    and dig.stretch.has_house(spot.house)
    and places.street_key(dig.stretch.street) == places.street_key(spot.street)
}

// The digs that cover a spot, apart from those that were canceled or ended before the day `since`.
pub fn State.digs_at(self, spot: Spot, since: Int) -> List<DigDates> {
  claim every id: Int {
    if @digs.row(id) is some(dig) and dig.stretch.covers(spot) and not dig.is_canceled {
      dig.end < since or result.has(dig.dates(id))
    }
  }

  claim every dates in result { @is_live_dig_at(spot, dates) and dates.end >= since }

  on_street = @digs.all_with_key(it => it.street, places.street_key(spot.street)).to_list()
  prove every id: Int {
    if @digs.row(id) is some(dig) and dig.stretch.covers(spot) { on_street.has((id, dig)) }
  }

  on_street
    .filter(
      ((_, dig)) => dig.stretch.has_house(spot.house) and not dig.is_canceled and dig.end >= since
    )
    .map(((id, dig)) => dig.dates(id))
}

// A shorter maximum wait applies at once, but a longer one doesn't undo what was promised.
pub fn State.facts(self, request: Request) -> Facts {
  claim result.reported_on == request.reported_on and result.is_hazardous == request.is_hazardous
  claim result.max_wait == min(request.max_wait, @policy.max_wait)
  claim result.settling_days == match request.spot.surface {
    :sidewalk => @policy.sidewalk_days
    :driveway => @policy.driveway_days
    :lawn => @policy.lawn_days
  }

  // Only these digs can hold it, so a canceled dig holds nothing, and nor does one somewhere else.
  claim every dates in result.digs { @is_live_dig_at(request.spot, dates) }

  // No dig is overlooked, unless it had settled before the first report.
  claim every id: Int {
    if @digs.row(id) is some(dig) and dig.stretch.covers(request.spot) and not dig.is_canceled {
      dig.end + result.settling_days < request.reported_on or result.digs.has(dig.dates(id))
    }
  }

  settling_days = @policy.settling_days(request.spot.surface)
  Facts {
    reported_on: request.reported_on,
    max_wait: min(request.max_wait, @policy.max_wait),
    settling_days,
    is_hazardous: request.is_hazardous,
    digs: @digs_at(request.spot, request.reported_on - settling_days),
  }
}

// The pauses that put the request's booking in doubt.
pub fn State.pauses_against(self, request: Request, facts: Facts) -> List<Pause> {
  claim every pause in result {
    request.booking is some(it)
      and @is_paused_by(pause.id, request.spot.surface, it.day)
      and it.yields_to(pause, facts)
  }

  booking = request.booking else return []
  @pauses_on(request.spot.surface, booking.day).filter(pause => booking.yields_to(pause, facts))
}

pub fn State.summary(self, id: Int, request: Request, today: Day) -> Summary {
  claim result.facts == @facts(request) and result.today == today
  claim result.id == id and result.spot == request.spot
  claim result.booking == request.booking and result.closing == request.closing
  claim result.pauses == @pauses_against(request, result.facts)

  claim every pause in result.pauses {
    request.booking is some(it)
      and @is_paused_by(pause.id, request.spot.surface, it.day)
      and it.yields_to(pause, result.facts)
  }

  facts = @facts(request)
  Summary {
    id,
    revision: request.history.size,
    spot: request.spot,
    facts,
    booking: request.booking,
    pauses: @pauses_against(request, facts),
    closing: request.closing,
    today,
  }
}

// No pause is overlooked for a booking that shows as firm.
pub proof fn firm_bookings_avoid_pauses(db: State, id: Int, request: Request, today: Day) {
  claim if db.summary(id, request, today) returns shown {
    if shown.stage() returns stage {
      every pause_id: Int {
        if stage is :booked
            and request.booking is some(it)
            and db.is_paused_by(pause_id, request.spot.surface, it.day) {
          request.is_hazardous or (it.day == it.basis.deadline() and it.known_pauses.has(pause_id))
        }
      }
    }
  }
}

// No dig is called news unless a crew has changed one, or the request is now at another address.
// Its first report, its surface and the waits may all have changed.
pub proof fn known_digs_are_no_news(
  booked: State,
  was: Request,
  db: State,
  request: Request,
  pauses: [Pause],
) {
  require every id: Int { db.digs.row(id) == booked.digs.row(id) }
  require request.spot.house == was.spot.house
  require places.street_key(request.spot.street) == places.street_key(was.spot.street)

  claim if booked.facts(was) returns basis {
    if request.booking is some(it) and it.basis == basis and db.facts(request) returns facts {
      if it.doubt(facts, pauses) returns doubt { doubt is not some(:new_dig(_)) }
    }
  }
}
