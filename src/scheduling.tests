import tasks
import test_tabs { BrowserTab, css }
import server/scenarios { TestClient, kill, start, wait }
import ./account { joined, signed_in }
import ./capacity
import ./digs
import ./helpers {
  act, book_for, coordinator, crew, date, day, elm_dig, limit_sidewalks, list_dig, on_elm, pause,
  report, summary,
}
import ./mailbox { mail_during }
import ./main { play }

with scenarios

test "a booking is refused in the past, during a hold, and after the deadline with no reason" {
  play(() => {
    (id, cora) = (report(joined("ann"), on_elm(14)), coordinator())
    _ = list_dig(crew(), "03-08", "03-10")
    expect book_for(cora, id, "02-28") fails e and e.message == "That day has passed."
    expect book_for(cora, id, "03-31") fails e
      and e.message == "A dig holds this repair until Thu, Apr 1, 2027."
    expect book_for(cora, id, "05-29") fails e and e.message.contains("tell the resident why")
    book_for(cora, id, "05-31", note: "The concrete plant is shut.")
    book_for(cora, id, "04-01")
    expect summary(cora, id).booking?.day == day("04-01")
  })
}

test "a hazard can be booked for today, in the middle of a dig" {
  play(() => {
    (id, cora) = (report(joined("ann"), on_elm(14), is_hazardous: true), coordinator())
    _ = list_dig(crew(), "02-25", "03-10")
    book_for(cora, id, "03-01")
    expect summary(cora, id).stage() is :booked
  })
}

const needs_reason = "That's over a week away for a hazard, so tell the resident why."

test "a hazard that's booked over a week ahead needs a reason of its own, which the resident reads"
    with test_tabs {
  play(() => {
    (ann, cora) = (joined("ann"), coordinator())
    id = report(ann, on_elm(14), is_hazardous: true)
    expect book_for(cora, id, each("03-09", "05-28")) fails e and e.message == needs_reason
    for note in ["", "Please move your car"] { book_for(cora, id, "03-08", note: note) }
    expect book_for(cora, id, "03-09", note: "Please move your car") fails e
      and e.message == needs_reason

    reason = "Waiting for a new valve lid"
    mail = mail_during(() => book_for(cora, id, "03-21", note: reason))
    expect mail.to("ann").map(it => it.contains(reason)) == [true]
    expect ann.open_tab("/requests/{id}").has_text(css(".answer"), reason)
    book_for(cora, id, "03-16", note: reason)
    expect book_for(cora, id, "03-22", note: reason) fails e and e.message == needs_reason
    book_for(cora, report(ann, on_elm(16)), "05-20")
  })
}

test "a booking that has become a hazard's isn't confirmed with its old note" {
  play(() => {
    (ann, cora) = (joined("ann"), coordinator())
    id = report(ann, on_elm(14))
    book_for(cora, id, "04-15", note: "From 7 am")
    act(ann, id, :mark_hazard)
    expect book_for(cora, id, each("04-15", "03-09"), note: each("", "From 7 am")) fails e
      and e.message == needs_reason
    book_for(cora, id, "04-15", note: "Frost")
  })
}

test "a dig that's added during scheduling stops the booking, unless it's somewhere else" {
  play(() => {
    (ann, cora) = (joined("ann"), coordinator())
    (here, elsewhere) =
      (summary(cora, report(ann, on_elm(14))), summary(cora, report(ann, on_elm(21))))
    _ = list_dig(crew(), "03-08", "03-10")
    cora.send(Server.scheduling.book(Seen.of(elsewhere), date("04-20"), ""))
    expect cora.send(Server.scheduling.book(Seen.of(here), date("04-20"), "")) fails e
      and e.message.starts_with("A crew has just changed the digs at this address.")
    expect summary(ann, here.id).booking is none
    book_for(cora, here.id, "04-20")
  })
}

test "when a dig and a booking race, the booking is never left firm" {
  play(() => {
    (ann, cora, dan) = (joined("ann"), coordinator(), crew())
    seen = summary(cora, report(ann, on_elm(14)))
    racers = [
      cora.new_call(Server.scheduling.book(Seen.of(seen), date("04-20"), "")),
      dan.new_call(Server.digs.add(elm_dig("03-08", "03-10"))),
    ]
    first = each(0, 1)
    replies = simulate(only: [], () => tasks.map_index(2, i => racers[(first + i) % 2].send()))
    was_booked = replies[first].status() == 200
    expect summary(ann, seen.id).stage() == if was_booked { :to_confirm } else { :held }
  })
}

test "a booking stays in doubt through a restart, until it's confirmed again" {
  play(() => {
    (id, cora) = (report(joined("ann"), on_elm(14)), coordinator())
    book_for(cora, id, "04-20")
    _ = list_dig(crew(), "03-08", "03-10")
    kill()
    start([])
    expect summary(cora, id).stage() is :to_confirm
    book_for(cora, id, "04-20")
    expect summary(cora, id).stage() is :booked
  })
}

test "a late booking doesn't undo a colleague's booking or cancellation" {
  play(() => {
    (id, cora) = (report(joined("ann"), on_elm(14)), coordinator())
    late = Server.scheduling.book(Seen.of(summary(cora, id)), date("03-09"), "")
    book_for(cora, id, "03-05")
    expect cora.send(late) fails e and e.code == "changed_elsewhere"
    cora.send(Server.scheduling.cancel(Seen.of(summary(cora, id)), "Frost"))
    expect cora.send(late) fails e and e.code == "changed_elsewhere"
    expect summary(cora, id).stage() is :ready
  })
}

test "neither the resident nor a crew can book or cancel" {
  play(() => {
    ann = joined("ann")
    seen = Seen.of(summary(ann, report(ann, on_elm(14))))
    for person in [copy ann, crew()] {
      expect person.send(Server.scheduling.book(seen, date("03-05"), "")) fails e
        and e.kind is :forbidden
      expect person.send(Server.scheduling.cancel(seen, "No")) fails e and e.kind is :forbidden
    }
  })
}

// ## The day in an open form

fn fields(tab: BrowserTab) -> (Text, Text) {
  (tab.value("Day of the repair"), tab.value("Note for the resident"))
}

test "a day that's filled or paused under an open form is refused, as a typed one is"
    with test_tabs {
  play(() => {
    (ann, cora, colleague) = (joined("ann"), coordinator(), signed_in("admin"))
    limit_sidewalks(cora, 1)
    (id, other) = (report(ann, on_elm(14)), report(ann, on_elm(50)))
    (is_paused, is_on_its_way) = (each(false, true), each(false, true))
    tab = cora.open_tab("/requests/{id}")
    tab.type("Note for the resident", "See you today")
    if is_on_its_way {
      tab.set_network(:late_request(2s))
      tab.click("Book repair")
    }

    if is_paused {
      _ = pause(colleague, "03-01", "05-31")
    } else {
      book_for(colleague, other, "03-01")
    }

    wait(1s)
    if not is_on_its_way { tab.click("Book repair") }
    wait(10s)
    refusal = if is_paused {
      "Mar 1 is paused for sidewalks. The next free weekday is Tue, Jun 1, 2027."
    } else {
      "Mar 1 is full for sidewalks. The next free weekday is Tue, Mar 2, 2027."
    }

    expect summary(ann, id).booking is none
    expect tab.texts(css(".field-error")) == [refusal]
    expect fields(tab) == ("2027-03-01", "See you today")
    if is_paused { return }

    tab.set_network(:ok)
    tab.type("Day of the repair", "2027-03-02")
    tab.click("Book repair")
    expect tab.texts(css(".headline, blockquote")) == ["Tue, Mar 2, 2027", "See you today"]
  })
}

test "an open form keeps its day when an earlier one comes free" with test_tabs {
  play(() => {
    (ann, cora, colleague) = (joined("ann"), coordinator(), signed_in("admin"))
    limit_sidewalks(cora, 1)
    (id, other) = (report(ann, on_elm(14)), report(ann, on_elm(50)))
    book_for(colleague, other, "03-01")
    tab = cora.open_tab("/requests/{id}")
    expect tab.value("Day of the repair") == "2027-03-02"
    act(colleague, other, :cancel_booking)
    wait(1s)
    tab.click("Book repair")
    expect tab.texts(css(".headline")) == ["Tue, Mar 2, 2027"]
  })
}

test "the form offers a new day after her own change, and after a dig, which stops one press"
    with test_tabs {
  play(() => {
    (id, cora) = (report(joined("ann"), on_elm(14)), coordinator())
    tab = cora.open_tab("/requests/{id}")
    tab.type("Day of the repair", "2027-03-09")
    tab.click("Book repair")
    expect tab.value("Day of the repair") == "2027-03-09"
    _ = list_dig(crew(), "03-08", "03-10")
    wait(1s)
    tab.click("Confirm booking")
    expect tab.has_text(css(".form-error"), "has changed since")
    tab.click("Confirm booking")
    expect tab.texts(css(".headline")) == ["Thu, Apr 1, 2027"]
  })
}

// Each way for the crews to lose their room on a day, and to get it back.
type Squeeze = booking | limit | pause
type Timing = before_press | before_it_arrives | before_its_reply

// Request 1002 is another sidewalk, which is booked for the day already if the limit is to fill it.
fn set_room(colleague: TestClient, squeeze: Squeeze, on: Str, has_room: Bool) {
  match (squeeze, has_room) {
    (:booking, false) => book_for(colleague, 1002, on)
    (:booking, true) => act(colleague, 1002, :cancel_booking)
    (:limit, _) => limit_sidewalks(colleague, if has_room { 9 } else { 1 })
    (:pause, false) => _ = pause(colleague, on, on)
    (:pause, true) => colleague.send(Server.capacity.remove_pause(1))
  }
}

test "whatever colleagues do meanwhile, a press books the day that was read, or says why not"
    with test_tabs {
  set_time_limit(5m)
  (squeeze, timing) = (Squeeze.all[each(0..3)], Timing.all[each(0..3)])
  (gains_room, is_booked, adds_dig) = (each(false, true), each(false, true), each(false, true))
  play(() => {
    (ann, cora, colleague) = (joined("ann"), coordinator(), signed_in("admin"))

    // The other is a hazard, so that it can be booked onto any day.
    (id, other) = (report(ann, on_elm(14)), report(ann, on_elm(50), is_hazardous: true))
    on = if is_booked { "03-05" } else { "03-01" }
    if is_booked { book_for(cora, id, on) }
    if squeeze is :limit { book_for(cora, other, on) } else { limit_sidewalks(cora, 1) }
    if gains_room { set_room(colleague, squeeze, on, false) }
    (tab, earlier) = (cora.open_tab("/requests/{id}"), summary(cora, id).booking)
    tab.type("Note for the resident", "See you then")
    read = fields(tab)

    if timing is not :before_press {
      tab.set_network(if timing is :before_its_reply { :late_reply(5s) } else { :late_request(5s) })
      tab.click(css("form button.primary"))
    }

    set_room(colleague, squeeze, on, gains_room)
    wait(1s)
    expect fields(tab) == read
    if adds_dig { _ = list_dig(crew(), "03-08", "03-10") }
    wait(1s)
    if timing is :before_press { tab.click(css("form button.primary")) }
    wait(15s)

    (saved, messages) = (summary(cora, id).booking, tab.count(css(".field-error, .form-error")))
    if saved == earlier {
      expect messages == 1 and fields(tab) == if adds_dig { ("2027-04-01", read.1) } else { read }
    } else {
      expect messages == 0 and saved?.day == day(read.0[5..]) and saved?.note == read.1
    }
  })
}
