import tasks
import test_tabs { BrowserTab, css }
import server/scenarios { TestClient, move_clock }
import ./account { joined, signed_in }
import ./desk
import ./helpers {
  act, book_for, coordinator, crew, day, events, headline, limit_sidewalks, list_dig, log_call, on,
  on_elm, pause, report, summary, trade_days,
}
import ./mailbox { mail_during }
import ./main { play }
import ./people { invited }

with scenarios

const move_car = "Please move your car"

// Ann's 1001 is booked for Mar 3 and Bo's 1002 for Mar 4, which fills both days.
// Returns Ann, Bo and Cora.
fn two_bookings() -> (TestClient, TestClient, TestClient) {
  (ann, bo, cora) = (joined("ann"), joined("bo"), coordinator())
  limit_sidewalks(cora, 1)
  book_for(cora, report(ann, on("Oak St", 1)), "03-03", note: move_car)
  book_for(cora, report(bo, on("Ash St", 2)), "03-04")
  (ann, bo, cora)
}

fn booked_days(cora: TestClient, ids: [Int] = [1001, 1002]) -> List<Text> {
  ids.map(id => days.short(summary(cora, id).booking?.day else panic("{id} isn't booked")))
}

// Checks that the preview and the trade both say why, and that nothing is saved or mailed.
fn expect_refusal(cora: TestClient, id: Int, other_id: Int, message: Str) {
  before = cora.send(Server.desk.open_requests())
  mail = mail_during(() => {
    expect cora.send(Server.trades.preview(id, other_id)) fails e and e.message == message
    expect trade_days(cora, id, other_id) fails e and e.message == message
  })

  expect cora.send(Server.desk.open_requests()) == before
  expect mail.sent.is_empty()
}

test "each repair gets the other's day and one line of history, and keeps its note" {
  play(() => {
    (ann, bo, cora) = two_bookings()
    (anns, bos) = (events(ann, 1001), events(bo, 1002))
    trade_days(cora, 1001, 1002)
    expect (headline(ann, 1001), headline(bo, 1002)) == ("Thu, Mar 4, 2027", "Wed, Mar 3, 2027")
    expect events(ann, 1001) == anns + ["Moved to Thu, Mar 4, 2027"]
    expect events(bo, 1002) == bos + ["Moved to Wed, Mar 3, 2027"]
    expect (summary(ann, 1001).note(), summary(bo, 1002).note()) == (move_car, "")
    trade_days(cora, 1002, 1001)
    expect booked_days(cora) == ["Mar 3", "Mar 4"]
  })
}

test "each reporter gets one mail, which says nothing of the other request" {
  play(() => {
    (_, _, cora) = two_bookings()
    _ = report(joined("cy"), on("Ash St", 2))
    mail = mail_during(() => trade_days(cora, 1001, 1002))
    expect mail.first_lines("ann") == ["Sidewalk at 1 Oak St: Thu, Mar 4, 2027."]
    for name in ["bo", "cy"] {
      expect mail.first_lines(name) == ["Sidewalk at 2 Ash St: Wed, Mar 3, 2027."]
      to_them = mail.to(name)[0]
      expect not ["1001", "Oak St", move_car].any(it => to_them.contains(it))
    }

    to_ann = mail.to("ann")[0]
    expect to_ann.contains(move_car) and not ["1002", "Ash St"].any(it => to_ann.contains(it))
    expect mail.sent.size == 3
  })
}

test "someone who reported both gets a mail for each" {
  play(() => {
    (ann, _, cora) = two_bookings()
    _ = report(ann, on("Ash St", 2))
    mail = mail_during(() => trade_days(cora, 1001, 1002))
    expect mail.first_lines("ann").sorted()
      == ["Sidewalk at 1 Oak St: Thu, Mar 4, 2027.", "Sidewalk at 2 Ash St: Wed, Mar 3, 2027."]
  })
}

test "a trade needs another open request, for the same surface and a different day" {
  play(() => {
    (_, bo, cora) = two_bookings()
    (unbooked, closed, lawn) =
      (report(bo, on_elm(3)), report(bo, on_elm(4)), report(bo, on_elm(5, :lawn)))
    act(cora, closed, :decline)
    book_for(cora, lawn, "03-05")
    expect_refusal(cora, 1001, 1001, "That's this request's own number.")
    expect_refusal(cora, 1001, unbooked, "Request 1003 isn't booked.")
    expect_refusal(cora, 1001, closed, "Request 1004 is closed.")
    expect_refusal(cora, 1001, lawn, "Request 1005 is for a lawn, and this is for a sidewalk.")
    limit_sidewalks(cora, 2)
    book_for(cora, unbooked, "03-03")
    expect_refusal(cora, 1001, unbooked, "Both are already booked for Wed, Mar 3, 2027.")
  })
}

test "an unknown number is refused" {
  play(() => {
    (_, _, cora) = two_bookings()
    (own, unknown) = (summary(cora, 1001), Summary { ..summary(cora, 1002), id: 9999 })
    expect cora.send(Server.trades.preview(1001, 9999)) fails e
      and e.message == "There's no request 9999."
    expect cora.send(Server.trades.trade(Seen.of(own), Seen.of(unknown))) fails e
      and e.message == "There's no request 9999."
    expect summary(cora, 1001) == own
  })
}

test "a logged call's Saturday can be traded, and only the online reporter is mailed" {
  play(() => {
    (_, _, cora) = two_bookings()
    book_for(cora, log_call(cora, on_elm(3), day("03-01")), "03-06")
    bos = summary(cora, 1002)
    mail = mail_during(() => trade_days(cora, 1003, 1001))
    expect booked_days(cora, [1001, 1003]) == ["Mar 6", "Mar 3"] and summary(cora, 1002) == bos
    expect mail.first_lines("ann") == ["Sidewalk at 1 Oak St: Sat, Mar 6, 2027."]
    expect mail.sent.size == 1
  })
}

test "today can be traded" {
  play(() => {
    _ = two_bookings()
    move_clock(48h)
    trade_days(signed_in("cora"), 1001, 1002)
    bos = summary(signed_in("bo"), 1002)
    expect bos.today == day("03-03") and bos.booking?.day == bos.today and bos.stage() is :booked
  })
}

test "a day that has passed can't be traded, from either side" {
  play(() => {
    _ = two_bookings()
    move_clock(72h)
    for (id, other_id) in [(1001, 1002), (1002, 1001)] {
      expect_refusal(signed_in("cora"), id, other_id, "Request 1001's day, Mar 3, has passed.")
    }
  })
}

test "nothing is saved if either booking was moved or canceled meanwhile" {
  play(() => {
    (_, _, cora) = two_bookings()
    late = Server.trades.trade(Seen.of(summary(cora, 1001)), Seen.of(summary(cora, 1002)))
    id = each(1001, 1002)
    if each(true, false) { book_for(cora, id, "03-08") } else { act(cora, id, :cancel_booking) }
    before = cora.send(Server.desk.open_requests())
    expect cora.send(late) fails e and e.code == "changed_elsewhere"
    expect cora.send(Server.desk.open_requests()) == before
  })
}

test "of two coordinators who trade one repair at once, exactly one succeeds" {
  play(() => {
    ((_, bo, cora), (cy, _)) = (two_bookings(), invited("cy", :coordinator))
    book_for(cora, report(bo, on_elm(3)), "03-05")
    rival = each(1001, 1003)
    racers = [
      cora.new_call(
        Server.trades.trade(Seen.of(summary(cora, 1001)), Seen.of(summary(cora, 1002)))
      ),
      cy.new_call(Server.trades.trade(Seen.of(summary(cy, 1002)), Seen.of(summary(cy, rival)))),
    ]
    first = each(0, 1)
    replies = simulate(only: [], () => tasks.map_index(2, i => racers[(first + i) % 2].send()))
    expect replies.count(it => it.status() == 200) == 1
    expect booked_days(cora, [1001, 1002, 1003])
      == if replies[first].status() == 200 or rival == 1001 {
        ["Mar 4", "Mar 3", "Mar 5"]
      } else {
        ["Mar 3", "Mar 5", "Mar 4"]
      }
  })
}

test "neither a resident who reported both nor a crew can trade, or look a trade up" {
  play(() => {
    (ann, _, cora) = two_bookings()
    _ = report(ann, on("Ash St", 2))
    call = Server.trades.trade(Seen.of(summary(cora, 1001)), Seen.of(summary(cora, 1002)))
    for person in [ann, crew()] {
      expect person.send(call) fails e and e.kind is :forbidden
      for id in [1002, 9999] {
        expect person.send(Server.trades.preview(1001, id)) fails e and e.kind is :forbidden
      }
    }

    expect booked_days(cora) == ["Mar 3", "Mar 4"]
  })
}

// ## The rules for any move

// Whichever page the trade starts from, it's the same half that's refused.
fn expect_refusal_both_ways(cora: TestClient, id: Int, other_id: Int, message: Str) {
  expect_refusal(cora, id, other_id, message)
  expect_refusal(cora, other_id, id, message)
}

test "a repair isn't traded into its hold" {
  play(() => {
    (_, bo, cora) = two_bookings()
    _ = list_dig(crew(), "03-08", "03-10")
    book_for(cora, report(bo, on_elm(14)), "04-02")
    book_for(cora, 1001, "03-31")
    book_for(cora, 1002, "04-01")
    expect_refusal_both_ways(
      cora,
      1001,
      1003,
      "Request 1003 can't move to Mar 31. A dig holds it until Thu, Apr 1, 2027.",
    )
    trade_days(cora, 1002, 1003)
    expect booked_days(cora, [1002, 1003]) == ["Apr 2", "Apr 1"]
  })
}

const by_hand = "The resident needs a reason, so move it from its Schedule form."

test "a repair is traded past its deadline only if it's late already, with a reason of its own" {
  play(() => {
    (_, bo, cora) = two_bookings()
    book_for(cora, report(bo, on_elm(3)), "05-31", note: "The plant is shut")
    for id in [1001, 1002] {
      expect_refusal_both_ways(
        cora,
        id,
        1003,
        "Request {id} can't move to May 31. That's after its deadline, May 28. {by_hand}",
      )
    }

    book_for(cora, 1001, "06-01", note: "Frost")
    trade_days(cora, 1001, 1003)
    expect booked_days(cora, [1001, 1003]) == ["May 31", "Jun 1"]
    expect [1001, 1003].map(id => summary(cora, id).note()) == ["Frost", "The plant is shut"]
  })
}

test "a hazard is traded to over a week away only if its note was written for such a wait" {
  play(() => {
    (_, bo, cora) = two_bookings()
    hazard = report(bo, on_elm(3), is_hazardous: true)
    book_for(cora, hazard, "03-02", note: each("", "From 7 am"))
    book_for(cora, 1001, "03-09")
    book_for(cora, 1002, "03-08")
    expect_refusal_both_ways(
      cora,
      1001,
      hazard,
      "Request 1003 can't move to Mar 9. That's over a week away for a hazard. {by_hand}",
    )
    trade_days(cora, 1002, hazard)
    book_for(cora, hazard, "03-10", note: "Waiting for a new valve lid")
    trade_days(cora, 1001, hazard)
    expect booked_days(cora, [1001, 1002, hazard]) == ["Mar 10", "Mar 2", "Mar 9"]
  })
}

test "only a hazard, or a repair on its deadline, is traded onto a paused or overfull day" {
  play(() => {
    (_, bo, cora) = two_bookings()
    (hazard, due) =
      (report(bo, on_elm(3), is_hazardous: true), log_call(cora, on_elm(4), day("03-03") - 90))
    book_for(cora, hazard, "03-05")
    book_for(cora, due, "03-02")
    cause = if each(true, false) {
      _ = pause(cora, "03-03", "03-03")
      "That day is paused for sidewalks."
    } else {
      book_for(cora, report(bo, on_elm(5), is_hazardous: true), "03-03")
      "That day is over its limit for sidewalks."
    }

    expect_refusal_both_ways(cora, 1001, 1002, "Request 1002 can't move to Mar 3. {cause}")
    id = each(hazard, due)
    trade_days(cora, 1001, id)
    expect booked_days(cora, [id]) == ["Mar 3"]
    expect [1001, id].all(it => summary(cora, it).stage() is :booked)
  })
}

test "a dig that's added meanwhile stops a trade, which makes the booking firm once it's shown" {
  play(() => {
    (_, bo, cora) = two_bookings()
    book_for(cora, report(bo, on_elm(14)), "04-05")
    book_for(cora, 1001, "04-06")
    (id, other_id) = each((1001, 1003), (1003, 1001))
    late = Server.trades.trade(Seen.of(summary(cora, id)), Seen.of(summary(cora, other_id)))
    dig = list_dig(crew(), "03-08", "03-10")
    expect cora.send(late) fails e and e.code == "changed_elsewhere"
    expect summary(bo, 1003).stage() is :to_confirm

    Trade { own, other } = cora.send(Server.trades.preview(id, other_id))
    expect (own.digs + other.digs).map(it => it.id) == [dig]
    cora.send(Server.trades.trade(Seen.of(own.request), Seen.of(other.request)))
    expect headline(bo, 1003) == "Tue, Apr 6, 2027"
  })
}

// ## The page

fn look_up(tab: BrowserTab, number: Str) {
  tab.type("The other request's number", number)
  tab.click("Look up")
}

// Opens the request's page, and goes as far as the question.
fn begin_trade(cora: TestClient, id: Int, number: Str) -> BrowserTab {
  tab = cora.open_tab("/requests/{id}")
  tab.click("Trade days")
  look_up(tab, number)
  tab
}

test "a coordinator sees the other address and day, and nothing is saved until they confirm"
    with test_tabs {
  play(() => {
    (ann, _, cora) = two_bookings()
    tab = begin_trade(cora, 1001, "1002")
    expect tab.texts(css(".half .row strong")) == ["Sidewalk at 2 Ash St", "Sidewalk at 1 Oak St"]
    expect tab.texts(css(".half > p")) == [
      "Request 1002, booked for Thu, Mar 4, 2027",
      "Moves to Wed, Mar 3, 2027",
      "Request 1001, booked for Wed, Mar 3, 2027",
      "Moves to Thu, Mar 4, 2027",
    ]
    expect booked_days(cora) == ["Mar 3", "Mar 4"]
    tab.click("Confirm")
    expect tab.count(css("dialog")) == 0 and tab.texts(css(".headline")) == ["Thu, Mar 4, 2027"]
    first_week = [0, 0, 1, 1, 0].map(count => "Sidewalks {count} of 1")
    expect cora.open_tab("/calendar").texts(css(".load"))[..5] == first_week

    home = ann.open_tab("/requests/1001")
    expect home.texts(css(".answer .badge")) == ["Booked"]
    expect home.texts(css(".history p"))[..2] == ["Moved to Thu, Mar 4, 2027", move_car]
    expect not ["1002", "Ash St"].any(it => home.screen().contains(it))

    begin_trade(cora, 1002, "1001").click("Confirm")
    expect booked_days(cora) == ["Mar 3", "Mar 4"]
  })
}

test "only a coordinator is offered a trade, and only for a booked request" with test_tabs {
  play(() => {
    (ann, _, cora) = two_bookings()
    dan = crew()
    _ = report(dan, on("Oak St", 1))
    for (person, id) in [(copy ann, 1001), (dan, 1001), (cora, report(ann, on_elm(3)))] {
      tab = person.open_tab("/requests/{id}")
      expect tab.is_visible("History") and not tab.is_visible("Trade days")
    }
  })
}

test "the page says why a number is refused, and another number has to be looked up too"
    with test_tabs {
  play(() => {
    (_, _, cora) = two_bookings()
    tab = begin_trade(cora, 1001, "9999")
    expect tab.is_visible("There's no request 9999.") and tab.is_disabled("Confirm")
    look_up(tab, "1002")
    expect not tab.is_visible("There's no request 9999.") and not tab.is_disabled("Confirm")
    tab.type("The other request's number", "1003")
    expect tab.count(css(".half")) == 0 and tab.is_disabled("Confirm")

    move_clock(72h)
    for (id, number) in [(1001, "1002"), (1002, "1001")] {
      expect begin_trade(signed_in("cora"), id, number)
        .is_visible("Request 1001's day, Mar 3, has passed.")
    }
  })
}

test "the page says so if either booking changes before the coordinator confirms" with test_tabs {
  play(() => {
    ((_, _, cora), (cy, _)) = (two_bookings(), invited("cy", :coordinator))
    tab = begin_trade(cora, 1001, "1002")
    (id, untouched, name, message) = each(
      (1002, 1001, "ann", "Request 1002 has just changed. Nothing was saved"),
      (1001, 1002, "bo", "This request has just changed. Nothing was saved"),
    )
    if each(true, false) { book_for(cy, id, "03-08") } else { act(cy, id, :cancel_booking) }
    before = summary(cora, untouched)
    mail = mail_during(() => tab.click("Confirm"))
    expect tab.has_text(css(".refusal"), message) and tab.is_disabled("Confirm")
    expect summary(cora, untouched) == before and mail.to(name).is_empty()
  })
}

test "a refusal on confirming is cleared by the next number that's looked up" with test_tabs {
  play(() => {
    (_, bo, cora) = two_bookings()
    (hazard, tab) = (report(bo, on_elm(3), is_hazardous: true), begin_trade(cora, 1001, "1002"))
    book_for(cora, hazard, "03-04")
    tab.click("Confirm")
    expect tab.texts(css(".refusal"))
      == ["Request 1001 can't move to Mar 4. That day is over its limit for sidewalks."]
    act(cora, hazard, :cancel_booking)
    look_up(tab, "1002")
    expect not tab.screen().contains("over its limit")
    tab.click("Confirm")
    expect booked_days(cora) == ["Mar 4", "Mar 3"]
  })
}

test "a double click or a lost reply trades the days once" with test_tabs {
  play(() => {
    (ann, _, cora) = two_bookings()
    tab = begin_trade(cora, 1001, "1002")
    mail = mail_during(() => {
      tab.set_network(each(:ok, :lost_reply(1)))
      tab.double_click("Confirm")
    })

    expect mail.to("ann").size == 1 and booked_days(cora) == ["Mar 4", "Mar 3"]
    expect events(ann, 1001).count(it => it.starts_with("Moved to")) == 1
    expect tab.count(css("dialog")) == 0
  })
}

test "the coordinator is shown every dig at both addresses" with test_tabs {
  play(() => {
    (_, bo, cora) = two_bookings()
    book_for(cora, report(bo, on_elm(14)), "03-05")
    _ = list_dig(crew(), "06-07", "06-09")  // after the deadline
    (id, number) = each((1001, "1003"), (1003, "1001"))
    tab = begin_trade(cora, id, number)
    expect tab.texts(css(".half .entry p")) == ["Crew A · Jun 7 – Jun 9, 2027", "Gate code 4471"]
    expect tab.texts(css(".half .badges")).sorted() == ["Booked", "To confirm again"]
  })
}
