// The Schedule form, which is in site/src/booking_form.stet. scheduling.tests has what the server
// accepts, from this form or any other caller.
import calls { Seen }
import test_tabs { BrowserTab, css }
import server/scenarios { TestClient, becomes_true, wait }
import ../share/days
import ./account { joined, signed_in }
import ./capacity
import ./helpers {
  act, book_for, cancel_dig, coordinator, crew, day, limit_sidewalks, list_dig, log_call, on_elm,
  pause, report, summary,
}
import ./main { play }
import ./scheduling

with scenarios, test_tabs

// ## The day that it suggests

test "the form suggests the booked day while it suits, and otherwise the first free weekday" {
  play(() => {
    (ann, cora) = (joined("ann"), coordinator())
    limit_sidewalks(cora, 1)
    ids = [10, 12, 14, 16].map(house => report(ann, on_elm(house)))
    for i, booked_for in ["03-01", "03-02", "05-28"] { book_for(cora, ids[i], booked_for) }
    _ = (pause(cora, "03-02", "03-05"), pause(cora, "05-28", "05-28"))
    expect ids.map(id => cora.open_tab("/requests/{id}").value("Day of the repair"))
      == ["2027-03-01", "2027-03-08", "2027-05-28", "2027-03-08"]

    tab = cora.open_tab("/requests/{ids[3]}")
    expect tab.count(css(".advice")) == 0
    _ = pause(cora, "03-08", "05-27")
    tab.reload()
    expect tab.value("Day of the repair") == "2027-05-31"
    expect tab.texts(css(".advice"))
      == ["No weekday is free by the deadline, but May 28 itself can still be booked."]
  })
}

test "the form offers today for a booked repair that has become a hazard" {
  play(() => {
    (ann, cora) = (joined("ann"), coordinator())
    id = report(ann, on_elm(14))
    book_for(cora, id, "04-01")
    act(ann, id, :mark_hazard)
    tab = cora.open_tab("/requests/{id}")
    expect tab.has_text(css(".reason"), "marked as a hazard since we booked it")
    expect tab.value("Day of the repair") == "2027-03-01"
  })
}

// ## Its advice

test "the form points out a wait that has shortened, and a dig that's too late to wait for" {
  play(() => {
    (id, cora, dan) = (report(joined("ann"), on_elm(14)), coordinator(), crew())
    dig = list_dig(dan, "03-08", "03-10")
    book_for(cora, id, "04-01", note: "From 7 am")
    cancel_dig(dan, dig)
    tab = cora.open_tab("/requests/{id}")
    expect tab.has_text(css(".advice"), "could move up to Mar 1.")
    _ = list_dig(dan, "09-01", "09-02")
    expect becomes_true(5s, () => tab.has_text(css(".advice"), "won't have settled by Apr 1"))
    expect tab.value("Day of the repair") == "2027-04-01"
    tab.reload()
    tab.click("Confirm booking")
    expect tab.is_visible("Confirmed again for Thu, Apr 1, 2027")
    expect summary(cora, id).note() == "From 7 am"
  })
}

test "the form doesn't say that a repair could move up into a pause" {
  play(() => {
    (last_day, advice) = each<(Str, List<Text>)>(
      ("03-12", ["The wait for digs has shortened, so this could move up to Mar 15."]),
      ("03-31", []),
    )

    (id, cora, dan) = (report(joined("ann"), on_elm(14)), coordinator(), crew())
    dig = list_dig(dan, "03-08", "03-10")
    book_for(cora, id, "04-01")
    _ = pause(cora, "03-01", last_day)
    cancel_dig(dan, dig)
    expect cora.open_tab("/requests/{id}").texts(css(".advice")) == advice
  })
}

// The dig that's left holds the repair until Saturday, Mar 27, if there is one.
test "the day to move up to is the first weekday that the server accepts, if that's sooner" {
  set_time_limit(2m)
  (paused_until, full_day) = (each("03-01", "03-05", "03-30"), each("03-02", "03-08", "03-31"))
  is_dig_left = each(false, true)
  play(() => {
    (ann, cora, dan) = (joined("ann"), coordinator(), crew())
    (id, dig) = (report(ann, on_elm(14)), list_dig(dan, "03-08", "03-10"))
    if is_dig_left { _ = list_dig(dan, "03-04", "03-05") }
    book_for(cora, id, "04-01")
    limit_sidewalks(cora, 1)
    book_for(cora, report(ann, on_elm(50)), full_day)
    _ = pause(cora, "03-01", paused_until)
    cancel_dig(dan, dig)
    advice = cora.open_tab("/requests/{id}").texts(css(".advice"))

    seen = Seen.of(summary(cora, id))
    for number in day("03-01")..day("04-01") {
      sooner = days.Day(number)
      if days.since_monday(sooner) > 4 { continue }
      if cora.post_call(Server.scheduling.book(seen, days.date(sooner), "")).status() == 200 {
        expect advice.size == 1 and advice[0].ends_with("could move up to {days.short(sooner)}.")
        return
      }
    }

    expect advice.is_empty()
  })
}

// ## Reasons for a wait

test "the note that the form carries over doesn't pass for a reason to miss the deadline" {
  play(() => {
    (id, cora) = (report(joined("ann"), on_elm(14)), coordinator())
    book_for(cora, id, "04-02", note: "Please move your car.")
    tab = cora.open_tab("/requests/{id}")
    tab.type("Day of the repair", "2027-09-20")
    tab.click("Move booking")
    expect tab.texts(css(".headline")) == ["Fri, Apr 2, 2027"]
    expect tab.is_visible("That's after the deadline, so tell the resident why.")
    tab.type("Note for the resident", "The concrete plant is shut.")
    tab.click("Move booking")
    expect tab.texts(css(".headline")) == ["Mon, Sep 20, 2027"]

    // A reason for being late still serves if the day moves again.
    book_for(cora, id, "09-21", note: "The concrete plant is shut.")
  })
}

test "the form says when a reason is needed" {
  play(() => {
    (ann, cora) = (joined("ann"), coordinator())
    id = report(ann, on_elm(14))
    book_for(cora, id, "04-01", note: "From 7 am")
    tab = cora.open_tab("/requests/{id}")
    if_late = "A day after the deadline, May 28, needs a reason."
    expect tab.texts(css(".reason-needed")) == [if_late]

    tab.click("Mark as a hazard")
    tab.click("Confirm")
    if_slow = "This is a hazard, so a day after Mar 8 needs a reason."
    expect tab.texts(css(".reason-needed")) == ["{if_slow} Its old note doesn't count.", if_late]
    tab.type("Day of the repair", "2027-03-21")
    tab.click("Confirm booking")
    expect tab.texts(css(".field-error"))
      == ["That's over a week away for a hazard, so tell the resident why."]
    tab.type("Note for the resident", "Waiting for a new valve lid")
    tab.click("Confirm booking")
    expect tab.texts(css(".reason-needed"))[0] == "{if_slow} Its old note counts only up to Mar 21."
  })
}

test "the form still says so past the deadline, when its advice is about a dig" {
  play(() => {
    cora = coordinator()
    id = log_call(cora, on_elm(14), day("03-01") - 95)
    _ = list_dig(crew(), "03-08", "03-10")
    tab = cora.open_tab("/requests/{id}")
    expect tab.has_text(css(".advice"), "A dig here won't have settled")
    expect tab.texts(css(".reason-needed")) == ["A day after the deadline, Feb 24, needs a reason."]
  })
}

// ## Digs that come meanwhile

test "a dig that appears while the form is open stops the first press" {
  play(() => {
    (id, cora, dan) = (report(joined("ann"), on_elm(14)), coordinator(), crew())
    tab = cora.open_tab("/requests/{id}")
    tab.type("Day of the repair", "2027-04-20")
    _ = list_dig(dan, "03-08", "03-10")
    expect becomes_true(5s, () => tab.is_visible("Gate code 4471"))
    tab.click("Book repair")
    expect tab.has_text(css("body"), "has changed since") and summary(cora, id).booking is none
    tab.click("Book repair")
    expect tab.texts(css(".headline")) == ["Tue, Apr 20, 2027"]
  })
}

test "a dig that overtakes a booking on its way stops it too" {
  play(() => {
    (id, cora, dan) = (report(joined("ann"), on_elm(14)), coordinator(), crew())
    tab = cora.open_tab("/requests/{id}")
    tab.set_network(:late_request(2s))
    tab.click("Book repair")
    _ = list_dig(dan, "03-08", "03-10")
    expect becomes_true(10s, () => tab.has_text(css("body"), "A crew has just changed the digs"))
    expect summary(cora, id).booking is none
  })
}

test "a resident sees a booking put in doubt by a dig, and then its new date" {
  play(() => {
    (ann, cora) = (joined("ann"), coordinator())
    id = report(ann, on_elm(14))
    book_for(cora, id, "03-05")
    _ = list_dig(crew(), "03-08", "03-12")
    (home, office) = (ann.open_tab("/requests/{id}"), cora.open_tab("/requests/{id}"))
    expect home.texts(css(".headline")) == ["Fri, Mar 5, 2027 is being checked again"]
    expect home.has_text(css(".reason"), "planned for Mar 8 – Mar 12, 2027. We learned that after")
    expect not home.is_visible("Confirm booking") and not home.screen().contains("4471")

    // April 3 is a Saturday, so the form offers the Monday.
    expect office.texts(css(".advice")) == ["Mar 5 is now too soon. The earliest day is Apr 3."]
    office.type("Note for the resident", "Please move your car.")
    office.click("Confirm booking")
    expect becomes_true(5s, () => home.texts(css(".headline")) == ["Mon, Apr 5, 2027"])
    expect home.has_text(css(".answer"), "Please move your car.")
    expect home.texts(css(".event"))
      == ["Moved to Mon, Apr 5, 2027", "Booked for Fri, Mar 5, 2027", "Reported"]
  })
}

// ## The day in an open form

fn fields(tab: BrowserTab) -> (Text, Text) {
  (tab.value("Day of the repair"), tab.value("Note for the resident"))
}

test "a day that's filled or paused under an open form is refused, as a typed one is" {
  play(() => {
    (ann, cora, colleague) = (joined("ann"), coordinator(), signed_in("admin"))
    limit_sidewalks(cora, 1)
    (id, other) = (report(ann, on_elm(14)), report(ann, on_elm(50)))
    (is_paused, is_on_its_way) = (each(false, true), each(false, true))
    tab = cora.open_tab("/requests/{id}")
    tab.type("Note for the resident", "See you today")
    if is_on_its_way {
      tab.set_network(:late_request(2s))
      tab.click("Book repair")
    }

    if is_paused {
      _ = pause(colleague, "03-01", "05-31")
    } else {
      book_for(colleague, other, "03-01")
    }

    wait(1s)
    if not is_on_its_way { tab.click("Book repair") }
    wait(10s)
    refusal = if is_paused {
      "Mar 1 is paused for sidewalks. The next free weekday is Tue, Jun 1, 2027."
    } else {
      "Mar 1 is full for sidewalks. The next free weekday is Tue, Mar 2, 2027."
    }

    expect summary(ann, id).booking is none
    expect tab.texts(css(".field-error")) == [refusal]
    expect fields(tab) == ("2027-03-01", "See you today")
    if is_paused { return }

    tab.set_network(:ok)
    tab.type("Day of the repair", "2027-03-02")
    tab.click("Book repair")
    expect tab.texts(css(".headline, blockquote")) == ["Tue, Mar 2, 2027", "See you today"]
  })
}

test "an open form keeps its day when an earlier one comes free" {
  play(() => {
    (ann, cora, colleague) = (joined("ann"), coordinator(), signed_in("admin"))
    limit_sidewalks(cora, 1)
    (id, other) = (report(ann, on_elm(14)), report(ann, on_elm(50)))
    book_for(colleague, other, "03-01")
    tab = cora.open_tab("/requests/{id}")
    expect tab.value("Day of the repair") == "2027-03-02"
    act(colleague, other, :cancel_booking)
    wait(1s)
    tab.click("Book repair")
    expect tab.texts(css(".headline")) == ["Tue, Mar 2, 2027"]
  })
}

test "the form offers a new day after her own change, and after a dig, which stops one press" {
  play(() => {
    (id, cora) = (report(joined("ann"), on_elm(14)), coordinator())
    tab = cora.open_tab("/requests/{id}")
    tab.type("Day of the repair", "2027-03-09")
    tab.click("Book repair")
    expect tab.value("Day of the repair") == "2027-03-09"
    _ = list_dig(crew(), "03-08", "03-10")
    wait(1s)
    tab.click("Confirm booking")
    expect tab.has_text(css(".form-error"), "has changed since")
    tab.click("Confirm booking")
    expect tab.texts(css(".headline")) == ["Thu, Apr 1, 2027"]
  })
}

// Each way for the crews to lose their room on a day, and to get it back.
type Squeeze = booking | limit | pause
type Timing = before_press | before_it_arrives | before_its_reply

// Request 1002 is another sidewalk, which is booked for the day already if the limit is to fill it.
fn set_room(colleague: TestClient, squeeze: Squeeze, on: Str, has_room: Bool) {
  match (squeeze, has_room) {
    (:booking, false) => book_for(colleague, 1002, on)
    (:booking, true) => act(colleague, 1002, :cancel_booking)
    (:limit, _) => limit_sidewalks(colleague, if has_room { 9 } else { 1 })
    (:pause, false) => _ = pause(colleague, on, on)
    (:pause, true) => colleague.send(Server.capacity.remove_pause(1))
  }
}

test "whatever colleagues do meanwhile, a press books the day that was read, or says why not" {
  set_time_limit(5m)
  (squeeze, timing) = (Squeeze.all[each(0..3)], Timing.all[each(0..3)])
  (gains_room, is_booked, adds_dig) = (each(false, true), each(false, true), each(false, true))
  play(() => {
    (ann, cora, colleague) = (joined("ann"), coordinator(), signed_in("admin"))

    // The other is a hazard, so that it can be booked onto any day.
    (id, other) = (report(ann, on_elm(14)), report(ann, on_elm(50), is_hazardous: true))
    on = if is_booked { "03-05" } else { "03-01" }
    if is_booked { book_for(cora, id, on) }
    if squeeze is :limit { book_for(cora, other, on) } else { limit_sidewalks(cora, 1) }
    if gains_room { set_room(colleague, squeeze, on, false) }
    (tab, earlier) = (cora.open_tab("/requests/{id}"), summary(cora, id).booking)
    tab.type("Note for the resident", "See you then")
    read = fields(tab)

    if timing is not :before_press {
      tab.set_network(if timing is :before_its_reply { :late_reply(5s) } else { :late_request(5s) })
      tab.click(css("form button.primary"))
    }

    set_room(colleague, squeeze, on, gains_room)
    wait(1s)
    expect fields(tab) == read
    if adds_dig { _ = list_dig(crew(), "03-08", "03-10") }
    wait(1s)
    if timing is :before_press { tab.click(css("form button.primary")) }
    wait(15s)

    (saved, messages) = (summary(cora, id).booking, tab.count(css(".field-error, .form-error")))
    if saved == earlier {
      expect messages == 1 and fields(tab) == if adds_dig { ("2027-04-01", read.1) } else { read }
    } else {
      expect messages == 0 and saved?.day == day(read.0[5..]) and saved?.note == read.1
    }
  })
}

// ## A bad network

test "a booking is made once, whatever the network does" {
  play(() => {
    id = report(joined("ann"), on_elm(14))
    tab = coordinator().open_tab("/requests/{id}")
    tab.set_network(each(:lost_request(1), :lost_reply(1), :repeat(5s)))
    tab.click("Book repair")
    wait(45s)
    expect tab.texts(css(".event")) == ["Booked for Mon, Mar 1, 2027", "Reported"]
    expect tab.count(css(".form-error")) == 0
  })
}
