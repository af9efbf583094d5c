// Takes generated steps through the real routes, and compares the answers with plain models of the
// rules in NOTES.md. The models work from what each person is shown, and restate the rules on
// purpose, so don't have them call the code that they check.
import calls { Edit, Seen }
import server/scenarios { TestClient, move_clock }
import ../share/days { Day }
import ../share/limits { DailyLimit }
import ../share/pauses { Pause }
import ../share/places { HouseNumber, Side }
import ../share/progress { Summary }
import ../share/wording
import ./account { joined, signed_in }
import ./actions { Action }
import ./capacity
import ./desk
import ./digs { ListedDig, DigForm }
import ./helpers {
  act, cancel_dig, change_waits, coordinator, correct_to, crew, elm_dig, limit_sidewalks, log_call,
  on_elm, plan_rows, report, summary,
}
import ./mailbox { mail_during }
import ./main { play }
import ./planning
import ./reports
import ./requests
import ./scheduling
import ./trades
import ./waits

// ## Dates, plans, trades and mail

// There are few of each thing, so that steps often meet. No dig reaches the far house.
table Home | house: HouseNumber {
  even     | 14
  odd      | 15
  far      | 41
}

type Resident = ann | bo
type Pick = Int where 0 <= it <= 3
type Weeks = Int where 0 <= it <= 14

type Step =
  | report(Resident, Home)
  | resident_acts(Resident, request: Pick, Action)
  | coordinator_acts(request: Pick, Action)
  | book(request: Pick, after_earliest: Weeks)
  | trade(request: Pick, other: Pick)
  | correct(request: Pick, Home)
  | add_dig(Side, starts_in: Weeks)
  | lengthen_dig(dig: Pick)
  | cancel_dig(dig: Pick, was_ground_broken: Bool?)
  | set_waits(max_wait: Weeks, settling: Weeks)
  | set_limit(Pick)
  | add_pause(starts_in: Pick, length: Weeks)
  | remove_pause(Pick)
  | save_plan(unticked: Pick)
  | next_day

type Steps = List<Step> where 12 <= it.size <= 24

data Cast { residents: List<TestClient>, cora: TestClient, dan: TestClient }

fn Cast.take_step(self, step: Step) {
  listing = @dan.send(Server.digs.list())
  match step {
    :report(who, home) => _ = report(@residents[Int(who)], on_elm(home.house))
    :resident_acts(who, pick, action) => act(@residents[Int(who)], 1001 + pick, action)
    :coordinator_acts(pick, action) => act(@cora, 1001 + pick, action)
    :book(pick, weeks) => {
      seen = summary(@cora, 1001 + pick)
      date = days.date(seen.earliest() + 7 * weeks)
      has_place = @desk().has_place(seen, date.day_number())
      var reply = @cora.post_call(Server.scheduling.book(Seen.of(seen), date, "Frost"))
      was_on_time = seen.booking is some(it) and it.day <= it.basis.deadline()
      has_become_late = was_on_time and date.day_number() > seen.facts.deadline()
      was_explained =
        seen.booking is some(it) and it.basis.is_hazardous and days.date(it.day) >= date
      hazard_waits = seen.facts.is_hazardous and date.day_number() > seen.today + 7
      if seen.note() == "Frost" and (has_become_late or (hazard_waits and not was_explained)) {
        expect reply.status() == 400 and reply.contains("tell the resident why")
        reply = @cora.post_call(Server.scheduling.book(Seen.of(seen), date, "The plant is shut"))
      }

      expect (reply.status() == 200) == (seen.closing is none and has_place)
      after = summary(@cora, seen.id)
      expect if reply.status() == 200 { after.stage() is :booked } else { after == seen }
    }
    :trade(pick, other_pick) => @trade(pick, other_pick)
    :correct(pick, home) => correct_to(@cora, 1001 + pick, on_elm(home.house))
    :add_dig(side, weeks) => {
      var plan = elm_dig("03-01", "03-01")
      plan.stretch.side = side
      plan.starts_on = days.date(listing.today + 7 * weeks)
      plan.ends_on = days.date(listing.today + 7 * weeks + 2)
      _ = @dan.send(Server.digs.add(plan))
    }
    :lengthen_dig(pick) => if listing.digs.get(pick) is some(dig) {
      longer = DigForm { ..dig.plan, ends_on: days.date(dig.plan.ends_on.day_number() + 5) }
      _ = @dan.send(Server.digs.change(dig.id, Edit.of(dig.plan, longer)))
    }
    :cancel_dig(pick, was_ground_broken) => if listing.digs.get(pick) is some(dig) {
      @dan.send(Server.digs.cancel(Seen.of(dig), was_ground_broken))
    }
    :set_waits(max_wait, settling) => change_waits(@cora, settings => {
      settings.max_wait = 7 + 8 * max_wait  // so that deadlines fall on each day of the week
      settings.sidewalk_days = 7 * settling
    })
    :set_limit(pick) => limit_sidewalks(@cora, DailyLimit.of(pick % 3))
    :add_pause(starts_in, length) => {
      first: Day = listing.today + 7 * starts_in
      (starts_on, ends_on) = (days.date(first), days.date(first + 7 * length))
      _ = @cora.send(Server.capacity.add_pause(starts_on, ends_on, [:sidewalk], "A holiday"))
    }
    :remove_pause(pick) => @cora.send(Server.capacity.remove_pause(1 + pick))
    :save_plan(pick) => {
      choices = plan_rows(@cora, unticked: [1001 + pick])
      expect @cora.post_call(Server.planning.save(choices)).status() == 200
      for choice in choices {
        saved = summary(@cora, choice.id)
        expect saved.stage() is :booked and saved.booking?.day == choice.day
      }
    }
    :next_day => move_clock(24h)
  }
}

// Picks two open requests, which differ if there are two to pick.
fn Cast.trade(self, pick: Pick, other_pick: Pick) {
  before = @desk()
  own = before.open.get(pick % max(1, before.open.size)) else return
  others = before.open.filter(it => it.id != own.id)
  other = others.get(other_pick % max(1, others.size)) else own
  may_trade = before.may_take_day(own, other) and before.may_take_day(other, own)
  expect (@cora.post_call(Server.trades.preview(own.id, other.id)).status() == 200) == may_trade
  reply = @cora.post_call(Server.trades.trade(Seen.of(own), Seen.of(other)))
  expect reply.status() == if may_trade { 200 } else { 400 }
  for was in before.open {
    now = summary(@cora, was.id)
    if may_trade and [own.id, other.id].has(was.id) {
      partner = if was.id == own.id { other } else { own }
      expect now.stage() is :booked and now.booking?.day == partner.booking?.day
      expect now.note() == was.note() and now.revision == was.revision + 1
    } else {
      expect now == was
    }
  }
}

// What a coordinator can see of the crews' days. Every request here is for a sidewalk.
data Desk { open: List<Summary>, limit: DailyLimit?, pauses: List<Pause> }

fn Cast.desk(self) -> Desk {
  Desk {
    open: @cora.send(Server.desk.open_requests()),
    limit: @cora.send(Server.capacity.daily_limits()).sidewalk,
    pauses: @cora.send(Server.capacity.current_pauses()),
  }
}

fn Desk.is_paused(self, day: Int) -> Bool { @pauses.any(it => it.first <= day <= it.last) }

fn Desk.is_full(self, day: Int, proposed: [Int] = []) -> Bool {
  count = @open.count(it => it.booking is some(booking) and booking.day == day)
  @limit is some(limit) and count + proposed.count(it => it == day) >= limit
}

fn Desk.has_place(self, request: Summary, day: Day) -> Bool {
  if request.facts.is_hazardous or day == request.facts.deadline() { return true }
  not @is_paused(day) and (request.booking?.day == day or not @is_full(day))
}

// Whether a trade may give the request the day that `leaver` has, in the words of NOTES.md.
fn Desk.may_take_day(self, request: Summary, leaver: Summary) -> Bool {
  (some(booking), some(day)) = (request.booking, leaver.booking?.day) else return false
  has_note = not booking.note.is_blank()
  explains_lateness = has_note and booking.day > booking.basis.deadline()
  explains_hazard = has_note and booking.basis.is_hazardous and booking.day >= day
  day != booking.day
    and day >= request.earliest()
    and (day <= request.facts.deadline() or explains_lateness)
    and (not request.facts.is_hazardous or day <= request.today + 7 or explains_hazard)
    and Desk { ..self, open: @open.filter(it => it.id != leaver.id) }.has_place(request, day)
}

// Follows the words of NOTES.md. A request that's set apart has no day.
fn Desk.plain_plan(self) -> List<(Int, Int?)> {
  var plan = List<(Int, Int?)>(), proposed = List<Int>()
  for request in @open.sorted_by(it => (it.facts.deadline(), it.id)) {
    if request.booking is not none and request.stage() is not :to_confirm { continue }
    var possible = List<Int>()
    for day in request.earliest()..=request.facts.deadline() {
      if day > request.today and not @is_paused(day) and not request.facts.is_hazardous {
        possible.push(day)
      }
    }

    if request.booking is some(booking) and possible.has(booking.day) {
      plan.push((request.id, Int(booking.day)))
      continue
    }

    found = possible.first_where(day => days.since_monday(day) < 5 and not @is_full(day, proposed))
    plan.push((request.id, found))
    if found is some(day) { proposed.push(day) }
  }

  plan
}

fn Cast.check_plan(self) {
  (plan, plain) = (@cora.send(Server.planning.propose("")).plan, @desk().plain_plan())
  expect plan.proposals.map(it => (it.request.id, some(Int(it.day))))
    == plain.filter(it => it.1 is not none)
  expect plan.apart.map(it => it.request.id) == plain.filter(it => it.1 is none).map(it => it.0)
}

// Each of the resident's bookings that's to confirm again, with each pause that's against it.
fn Cast.paused_bookings(self, who: Resident) -> List<(Int, Int)> {
  @residents[Int(who)].send(Server.requests.mine())
    .filter(it => it.stage() is :to_confirm)
    .flat_map(request => request.pauses.map(pause => (request.id, pause.id)))
}

fn Cast.answers(self, who: Resident) -> List<(Int, Text)> {
  @residents[Int(who)].send(Server.requests.mine()).map(it => (it.id, wording.headline(it)))
}

// Tries one day after another, against the crews' own list.
fn plain_earliest(request: Summary, listed: [ListedDig], settling_days: Int) -> Day {
  (house, deadline) = (request.spot.house, request.facts.deadline())
  other_side = if house % 2 == 0 { Side.odd } else { :even }
  relevant = listed.filter(dig => {
    house <= 20
      and dig.plan.stretch.side != other_side
      and not dig.is_canceled
      and dig.plan.starts_on.day_number() <= deadline
  })

  var day = request.today
  while day < deadline
      and not request.facts.is_hazardous
      and relevant.any(dig => day <= dig.plan.ends_on.day_number() + settling_days) {
    day += 1
  }

  day
}

fn Cast.check_open_requests(self) {
  shown = @desk()
  open = shown.open
  (listed, settings) = (@dan.send(Server.digs.list()).digs, @cora.send(Server.waits.current()))
  expect Set.of(open.map(it => it.spot.house)).size == open.size
  for request in open {
    earliest = plain_earliest(request, listed, settings.sidewalk_days)
    expect request.earliest() == earliest
    expect request.facts.deadline() <= request.facts.reported_on + settings.max_wait
    expect request.stage() is not :booked or (request.booking is some(it) and it.day >= earliest)
    if request.stage() is :booked and request.booking is some(it) and shown.is_paused(it.day) {
      expect request.facts.is_hazardous or it.day == it.basis.deadline()
    }
  }
}

test "after any steps, dates and plans match a plain search, and mail follows what others change" (
  steps: Steps,
  starts_booked: Bool,
) with scenarios {
  set_time_limit(5m)
  play(() => {
    cast = Cast { residents: [joined("ann"), joined("bo")], cora: coordinator(), dan: crew() }
    opening: List<Step> = [
      :report(:ann, :even), :report(:bo, :odd), :report(:bo, :even), :add_dig(:both, 1),
      :set_limit(1),
    ]

    // A trade needs two bookings, which the steps seldom make by themselves.
    bookings: List<Step> = if starts_booked { [:book(0, 1), :book(1, 3)] } else { [] }
    for step in opening + bookings + steps {
      before = Resident.all.map(who => cast.answers(who))
      were_paused = Resident.all.map(who => cast.paused_bookings(who))
      mail = mail_during(patience: 5s, () => {
        cast.take_step(step) catch refusal {
          expect refusal.kind is :invalid | :forbidden | :not_found
        }
      })

      cast.check_open_requests()
      cast.check_plan()
      for who in Resident.all {
        is_by_another = match step {
          :report(actor, _) | :resident_acts(actor, _, _) => actor != who
          else => step is not :next_day
        }

        is_newly_paused = cast.paused_bookings(who).any(it => not were_paused[Int(who)].has(it))
        has_news = is_by_another and (cast.answers(who) != before[Int(who)] or is_newly_paused)
        expect mail.to(who.name).is_empty() != has_news
      }
    }
  })
}

// ## One patch's requests

type Ending = restore | decline | withdraw

type Opening = report(Resident) | log_call | reopen(request: Pick) | correct_onto | merge_into

// How long the patch has no open request.
table Lapse | days: Int {
  next_day  | 1
  in_time   | 60
  too_late  | 61
}

// A turn closes the patch's open request, and then gives it one again. Many take no time, so that
// requests often close on the same day.
data Turn { ending: Ending, lapse: Lapse?, opening: Opening }
type Turns = List<Turn> where 6 <= it.size <= 10

// Returns the number of the patch's open request, and the day that it counts from.
fn open_on_elm(cora: TestClient) -> (Int, Day)? {
  request = try cora.send(Server.desk.open_requests()).first()
  (request.id, request.facts.reported_on)
}

test "a report goes back to the request that closed last, just if that was lately declined" (
  turns: Turns,
) with scenarios {
  set_time_limit(5m)
  play(() => {
    (_, _, _) = (joined("bo"), coordinator(), report(joined("ann"), on_elm(14)))
    var ids: List<Int> = [1001]
    for turn in turns {
      var cora = signed_in("cora")
      (id, reported_on) = open_on_elm(cora) else panic("each turn leaves one open")
      closed_on = summary(cora, id).today
      end(cora, id, turn.ending)
      lapse = turn.lapse?.days else 0
      move_clock(24h * lapse)
      cora = signed_in("cora")
      today: Day = closed_on + lapse
      expected = if turn.ending is :decline and lapse <= 60 {
        (id, reported_on)
      } else {
        ((ids.max() else 0) + 1, today)
      }

      match turn.opening {
        :report(who) => _ = report(signed_in(who.name), on_elm(14))
        :log_call | :merge_into => _ = log_call(cora, on_elm(14), today)
        :correct_onto => correct_to(cora, log_call(cora, on_elm(41), today), on_elm(14))
        :reopen(pick) => act(cora, ids[pick % ids.size], :reopen) catch refusal {
          expect refusal.kind is :invalid
          _ = log_call(cora, on_elm(14), today)
        }
      }

      open = open_on_elm(cora) else panic("the turn has opened one")
      expect turn.opening is :reopen(_) | :correct_onto or open == expected
      if not ids.has(open.0) { ids.push(open.0) }
      if turn.opening is :merge_into {
        ids.push(log_call(cora, on_elm(41), today))
        correct_to(cora, ids[ids.size - 1], on_elm(14))
      }
    }
  })
}

// Closes the request. It's restored if withdrawals don't close it.
fn end(cora: TestClient, id: Int, ending: Ending) {
  if ending is :decline { return act(cora, id, :decline) }
  if ending is :withdraw {
    for resident in Resident.all.map(who => signed_in(who.name)) {
      if resident.send(Server.requests.mine()).any(it => it.id == id) {
        act(resident, id, :withdraw)
      }
    }
  }

  seen = summary(cora, id)
  if seen.closing is not none { return }
  cora.send(Server.scheduling.book(Seen.of(seen), days.date(seen.today), "Frost"))
  act(cora, id, :restore)
}

// ## What a resident has written

type Writing = report(Home) | reopen(request: Pick) | mark_hazard(request: Pick) | merge(Pick, Pick)
type Writings = List<Writing> where 6 <= it.size <= 12

// Takes the step, with `word` in each field that it has. Returns what Ann was allowed to send.
fn write(ann: TestClient, cora: TestClient, step: Writing, word: Str) -> List<Text> {
  ids = ann.send(Server.requests.mine()).map(it => it.id)
  match step {
    :report(home) => {
      _ = ann.send(Server.reports.add(on_elm(home.house), false, "Look {word}", "Call {word}"))
      ["Look {word}", "Call {word}"]
    }
    :reopen(pick) => {
      act(cora, ids[pick % ids.size], :decline)
      act(ann, ids[pick % ids.size], :reopen, follow_up: word)
      [word]
    }
    :mark_hazard(pick) => {
      act(ann, ids[pick % ids.size], :mark_hazard, follow_up: word)
      [word]
    }
    :merge(duplicate, kept) => {
      correct_to(cora, ids[duplicate % ids.size], summary(cora, ids[kept % ids.size]).spot)
      []
    }
  }
}

test "a coordinator can read all that a resident has sent, whatever has happened since" (
  steps: Writings,
) with scenarios {
  set_time_limit(5m)
  play(() => {
    (ann, cora) = (joined("ann"), coordinator())
    opening: List<Writing> = [:report(:even), :report(:odd)]
    var sent = List<Text>()
    for number, step in opening + steps {
      sent += write(ann, cora, step, "<{number}>") catch refusal {
        expect refusal.kind is :invalid
        []
      }

      shown = cora.send(Server.desk.open_requests())
        .flat_map(it => cora.send(Server.requests.details(it.id)).reports)
        .map(it => "{it.description} {it.phone} {it.follow_up}")
      expect sent.filter(words => not shown.any(it => it.contains(words))) == []
    }
  })
}
