import tasks
import test_tabs { css }
import server/scenarios { TestClient, becomes_true, move_clock, wait }
import ../share/places
import ./account { joined }
import ./digs
import ./helpers {
  act, book_for, change_waits, coordinator, correct_to, crew, day, elm_dig, events, headline,
  limit_sidewalks, list_dig, log_call, on, on_elm, pause, plan_rows, report, save_rows, summary,
}
import ./mailbox { mail_during }
import ./main { play }
import ./people { invited }
import ./desk
import ./capacity

with scenarios

// Each proposal's request and day, and then each request that's set apart, with the cause.
fn planned(person: TestClient, street: Str = "") -> List<Text> {
  plan = person.send(Server.planning.propose(street)).plan
  plan.proposals.map(it => "{it.request.id} {days.short(it.day)}")
    + plan.apart.map(it => "{it.request.id} {it.cause.name}")
}

// Ann reports 1001 to 1003, and Bo 1005 and the hazard, 1006. The two others are calls.
fn busy_desk(cora: TestClient, dan: TestClient) {
  (ann, bo) = (joined("ann"), joined("bo"))
  limit_sidewalks(cora, 2)
  _ = pause(cora, "03-03", "03-03")
  for house in [1, 2, 3] { _ = report(ann, on("Oak St", house)) }
  _ = log_call(cora, on("Oak St", 4), day("03-01") - 87)  // December 4
  _ = report(bo, on("Elm St", 14))
  _ = list_dig(dan, "03-02", "03-05")
  _ = report(bo, on("Ash St", 6), is_hazardous: true)
  _ = log_call(cora, on("Ash St", 7), day("03-01") - 119)  // November 2
}

test "a plan goes by deadlines, limits, pauses and digs, for one street or all, and saves nothing" {
  play(() => {
    cora = coordinator()
    busy_desk(cora, crew())
    before = cora.send(Server.desk.open_requests())
    expect summary(cora, 1004).facts.deadline() == day("03-04")
    expect planned(cora, each("", " ")) == [
      "1004 Mar 2", "1001 Mar 2", "1002 Mar 4", "1003 Mar 4", "1005 Mar 29",
      "1007 overdue", "1006 hazard",
    ]
    expect planned(cora, "elm street") == ["1005 Mar 29"]
    expect planned(cora, "Pine St") == []
    expect cora.send(Server.desk.open_requests()) == before
  })
}

test "saved bookings count, even on another street or about to move" {
  play(() => {
    (ann, cora) = (joined("ann"), coordinator())
    limit_sidewalks(cora, 1)
    book_for(cora, report(ann, on_elm(14)), "03-02")
    _ = list_dig(crew(), "03-08", "03-10")
    _ = report(ann, on("Oak St", 1))
    expect planned(cora) == ["1001 Apr 1", "1002 Mar 3"]
    expect planned(cora, "Oak St") == ["1002 Mar 3"]
  })
}

test "a plan doesn't keep a paused day, even a deadline that was confirmed during the pause" {
  play(() => {
    (id, cora) = (report(joined("ann"), on_elm(14)), coordinator())
    _ = pause(cora, "05-24", "05-28")
    book_for(cora, id, "05-28")
    expect planned(cora) == []
    _ = list_dig(crew(), "03-08", "03-10")
    expect planned(cora) == ["1001 Apr 1"]
  })
}

test "neither a crew nor a resident can open or save a plan" {
  play(() => {
    ann = joined("ann")
    _ = report(ann, on_elm(14))
    choices = plan_rows(coordinator())
    for person in [crew(), ann] {
      expect planned(person) fails e and e.kind is :forbidden
      expect save_rows(person, choices) fails e and e.kind is :forbidden
    }
  })
}

// ## Saving

fn dig_at_1001() -> digs.DigForm {
  stretch = places.Stretch { street: "Oak St", first_house: 1, last_house: 1, side: :both }
  digs.DigForm { ..elm_dig("03-08", "03-10"), stretch }
}

test "one press books the ticked rows, with the form's history and one mail each" {
  play(() => {
    (cora, dan) = (coordinator(), crew())
    busy_desk(cora, dan)
    choices = plan_rows(cora, unticked: [1001])

    // A dig at a row that isn't ticked stops nothing, and nor does a pause on another day.
    _ = (dan.send(Server.digs.add(dig_at_1001())), pause(cora, "03-01", "03-01"))
    mail = mail_during(() => save_rows(cora, choices))
    expect [1001, 1002, 1003, 1004, 1005].map(id => headline(cora, id)) == [
      "Thu, Apr 1, 2027 at the earliest",
      "Thu, Mar 4, 2027",
      "Thu, Mar 4, 2027",
      "Tue, Mar 2, 2027",
      "Mon, Mar 29, 2027",
    ]
    expect events(cora, 1005) == ["Reported", "Booked for Mon, Mar 29, 2027"]
    expect mail.first_lines("ann").sorted()
      == ["Sidewalk at 2 Oak St: Thu, Mar 4, 2027.", "Sidewalk at 3 Oak St: Thu, Mar 4, 2027."]
    expect mail.first_lines("bo") == ["Sidewalk at 14 Elm St: Mon, Mar 29, 2027."]
  })
}

type Meanwhile = dig | booking | pause | limit | undone | closing | hazard | waits | midnight

test "nothing is saved or mailed if a ticked row has changed, or its day is no longer free" {
  play(() => {
    (cora, dan, (cy, _)) = (coordinator(), crew(), invited("cy", :coordinator))
    busy_desk(cora, dan)
    choices = plan_rows(cora, unticked: [1001])
    (meanwhile, expected) = each<(Meanwhile, Str)>(
      (:dig, "A crew has changed the digs for request 1005."),
      (:booking, "The day is no longer free for request 1003."),
      (:pause, "The day is no longer free for request 1005."),
      (:limit, "The day is no longer free for request 1003."),
      (:undone, "Something has changed for request 1002."),
      (:closing, "Something has changed for request 1003."),
      (:hazard, "Something has changed for request 1005."),
      (:waits, "Something has changed for requests 1004, 1002, 1003, 1005."),
      (:midnight, "The day is no longer free for request 1004."),
    )

    match meanwhile {
      :dig => _ = list_dig(dan, "06-07", "06-08")
      :booking => book_for(cy, 1001, "03-04")
      :pause => _ = pause(cy, "03-29", "03-29")
      :limit => limit_sidewalks(cy, 1)
      :undone => for house in [22, 2] { correct_to(cy, 1002, on("Oak St", house)) }
      :closing => act(cy, 1003, :decline)
      :hazard => act(cy, 1005, :mark_hazard)
      :waits => change_waits(cy, it => { it.sidewalk_days = 20 })
      :midnight => move_clock(24h)
    }

    before = cora.send(Server.desk.open_requests())
    mail = mail_during(() => {
      expect save_rows(cora, choices) fails e and e.message == "Nothing was booked. {expected}"
    })

    expect cora.send(Server.desk.open_requests()) == before
    expect mail.to("ann").is_empty()
  })
}

test "a row that's on its deadline isn't saved once that day is full or paused" {
  play(() => {
    (ann, cora) = (joined("ann"), coordinator())
    limit_sidewalks(cora, 1)
    for house in [10, 12] { _ = report(ann, on_elm(house)) }
    _ = list_dig(crew(), "03-10", "05-20")
    expect planned(cora) == ["1001 May 28", "1002 no_free_day"]
    choices = plan_rows(cora)
    if each(true, false) {
      book_for(cora, 1002, "05-28")
    } else {
      _ = pause(cora, "05-28", "05-28")
    }

    expect save_rows(cora, choices) fails e and e.message.ends_with("free for request 1001.")
  })
}

test "a plan that has a request twice is refused" {
  play(() => {
    (id, cora) = (report(joined("ann"), on_elm(14)), coordinator())
    expect save_rows(cora, plan_rows(cora) + plan_rows(cora)) fails e
      and e.message.contains("only once")
    expect summary(cora, id).booking is none
  })
}

test "a booking that has become firm again isn't moved by a plan from before" {
  play(() => {
    (id, cora) = (report(joined("ann"), on_elm(14)), coordinator())
    book_for(cora, id, "03-09")
    frost = pause(cora, "03-08", "03-12")
    choices = plan_rows(cora)
    cora.send(Server.capacity.remove_pause(frost))
    expect save_rows(cora, choices) fails e and e.message.ends_with("changed for request 1001.")
  })
}

test "a booking that's about to move still fills its day as a plan is saved" {
  play(() => {
    (ann, cora) = (joined("ann"), coordinator())
    limit_sidewalks(cora, 2)
    book_for(cora, report(ann, on_elm(14)), "03-02")
    _ = (list_dig(crew(), "03-08", "03-10"), report(ann, on("Oak St", 1)))
    expect planned(cora) == ["1001 Apr 1", "1002 Mar 2"]
    choices = plan_rows(cora)
    book_for(cora, report(ann, on("Oak St", 2)), "03-02")
    expect save_rows(cora, choices) fails e and e.message.ends_with("free for request 1002.")
  })
}

test "a plan keeps a day that suits, even a full one, and any note" {
  play(() => {
    (ann, bo, cora) = (joined("ann"), joined("bo"), coordinator())
    limit_sidewalks(cora, each(none, some(1)))
    book_for(cora, report(ann, on_elm(10)), "04-20", note: "Please move your car")
    book_for(cora, report(bo, on_elm(12)), "03-10")
    _ = list_dig(crew(), "03-08", "03-12")
    expect planned(cora) == ["1001 Apr 20", "1002 Apr 5"]
    save_rows(cora, plan_rows(cora))
    expect [1001, 1002].map(id => headline(cora, id)) == ["Tue, Apr 20, 2027", "Mon, Apr 5, 2027"]
    expect [1001, 1002].map(id => events(cora, id)[2])
      == ["Confirmed again for Tue, Apr 20, 2027", "Moved to Mon, Apr 5, 2027"]
    expect summary(ann, 1001).note() == "Please move your car"
  })
}

test "when two plans and a booking race for the same days, none is overfilled or half saved" {
  play(() => {
    (ann, cora, (cy, _)) = (joined("ann"), coordinator(), invited("cy", :coordinator))
    limit_sidewalks(cora, 1)
    for street in ["Oak St", "Elm St"] {
      for house in [1, 2] { _ = report(ann, on(street, house)) }
    }

    [oak, elm] = ["Oak St", "Elm St"].map(street => {
      cora.send(Server.planning.propose(street)).plan.proposals.map(it => it.choice())
    }) else panic("there are two")

    seen = calls.Seen.of(summary(cora, report(ann, on("Ash St", 1))))
    racers = [
      cora.new_call(Server.planning.save(oak)),
      cy.new_call(Server.planning.save(elm)),
      cy.new_call(Server.scheduling.book(seen, helpers.date("03-03"), "")),
    ]
    first = each(0, 1, 2)
    replies = simulate(only: [], () => tasks.map_index(3, i => racers[(first + i) % 3].send()))
    expect replies.map(it => it.status()).sorted() == [200, 400, 400]
    booked = cora.send(Server.digs.booked_repairs()).map(it => it.id).sorted()
    expect booked[..] is [1001, 1002] | [1003, 1004] | [1005]
  })
}

// ## The page

test "the page shows a plan for one street or all, and books what's ticked" with test_tabs {
  play(() => {
    cora = coordinator()
    busy_desk(cora, crew())
    tab = cora.open_tab("/desk")
    tab.click("Plan")
    expect tab.texts(css(".plan .place"))
      == ["4 Oak St", "1 Oak St", "2 Oak St", "3 Oak St", "14 Elm St"]
    expect tab.texts(css(".plan td"))[1..4] == ["Tue, Mar 2, 2027", "Mar 4, 2027", "None"]
    expect tab.texts(css(".apart .place, .cause"))
      == ["7 Ash St", "Its deadline has passed", "6 Ash St", "It's a hazard"]
    tab.type("Street", "elm street")
    tab.click("Show plan")
    expect tab.texts(css(".place, .proposed, .dig"))
      == ["14 Elm St", "Mon, Mar 29, 2027", "Water main work, Mar 2 – Mar 5, 2027"]
    tab.type("Street", "")
    tab.press_in("Street", "enter")

    days_shown = tab.texts(css(".proposed"))
    tab.click("Book request 1001")
    expect tab.texts(css(".proposed")) == days_shown
    tab.click("Book 4 repairs")
    expect tab.is_visible("Booked 4 repairs.") and tab.texts(css(".plan .place")) == ["1 Oak St"]
    expect [1001, 1002, 1003, 1004, 1005].map(id => summary(cora, id).stage().name)
      == ["ready", "booked", "booked", "booked", "booked"]
  })
}

test "the page says which days are kept or moved, and that a deadline is today" with test_tabs {
  play(() => {
    (ann, cora) = (joined("ann"), coordinator())
    book_for(cora, report(ann, on_elm(14)), "04-20")
    book_for(cora, report(ann, on_elm(16)), "03-10")
    _ = list_dig(crew(), "03-08", "03-10")
    _ = log_call(cora, on_elm(50), day("03-01") - 90)  // December 1
    tab = cora.open_tab("/plan")
    expect tab.texts(css(".plan small, .proposed")) == [
      "Sidewalk · 1001", "Tue, Apr 20, 2027", "As booked",
      "Sidewalk · 1002", "Thu, Apr 1, 2027", "Was Mar 10",
    ]
    expect tab.texts(css(".apart td small, .cause")) == ["Sidewalk · 1003", "Its deadline is today"]
  })
}

test "a dig that comes before the press is named, and its fresh row is unticked" with test_tabs {
  play(() => {
    (cora, dan) = (coordinator(), crew())
    busy_desk(cora, dan)
    tab = cora.open_tab("/plan")
    for id in [1001, 1005, 1005] { tab.click("Book request {id}") }
    _ = list_dig(dan, "06-07", "06-08")
    expect becomes_true(5s, () => tab.is_visible("Show a fresh plan"))
    if each(true, false) { tab.click("Book 4 repairs") } else { tab.double_click("Book 4 repairs") }
    expect tab.texts(css(".refusal")) == [
      "Nothing was booked. A crew has changed the digs for request 1005. Here is a fresh plan to confirm.",
    ]
    expect cora.send(Server.digs.booked_repairs()) == []
    expect tab.texts(css(".dig, .unsettled")) == [
      "Water main work, Mar 2 – Mar 5, 2027",
      "Water main work, Jun 7 – Jun 8, 2027",
      "A dig here won't have settled by Mar 29.",
    ]
    expect [1001, 1002, 1005].map(id => tab.is_checked("Book request {id}")) == [false, true, false]
    wait(1s)
    tab.click("Book 3 repairs")
    expect cora.send(Server.digs.booked_repairs()).size == 3 and tab.count(css(".refusal")) == 0
  })
}

test "the days that are booked are those shown, though a fresh plan would differ" with test_tabs {
  play(() => {
    (cora, dan) = (coordinator(), crew())
    busy_desk(cora, dan)
    tab = cora.open_tab("/plan")
    tab.click("Book request 1001")
    _ = dan.send(Server.digs.add(dig_at_1001()))
    expect becomes_true(5s, () => tab.is_visible("Show a fresh plan"))
    expect planned(cora)[2] == "1002 Mar 2" and tab.texts(css(".proposed"))[2] == "Thu, Mar 4, 2027"
    is_fresh = each(false, true)
    if is_fresh { tab.click("Show a fresh plan") }
    tab.click("Book 4 repairs")
    expect headline(cora, 1002) == if is_fresh { "Tue, Mar 2, 2027" } else { "Thu, Mar 4, 2027" }
  })
}

test "a row whose dig won't have settled starts unticked, and can be ticked" with test_tabs {
  play(() => {
    (ann, cora) = (joined("ann"), coordinator())
    tab = cora.open_tab("/plan")
    expect tab.is_visible("There's no day to propose.") and tab.is_disabled("Book 0 repairs")
    limit_sidewalks(cora, 1)
    for house in [10, 12] { _ = report(ann, on_elm(house)) }
    _ = list_dig(crew(), "03-10", "05-20")
    tab.reload()
    expect tab.texts(css(".proposed, .unsettled, .cause")) == [
      "Fri, May 28, 2027",
      "A dig here won't have settled by May 28.",
      "No free day by its deadline",
    ]
    expect not tab.is_checked("Book request 1001")
    tab.click("Book request 1001")
    tab.set_network(each(:ok, :lost_reply(1), :repeat(5s)))
    tab.click("Book 1 repair")
    wait(45s)
    expect events(cora, 1001) == ["Reported", "Booked for Fri, May 28, 2027"]
    expect tab.count(css(".refusal")) == 0
    expect ann.open_tab("/plan").is_visible("That's only for a coordinator.")
  })
}

test "the page has all 200 rows, and says how many requests remain" with test_tabs {
  set_time_limit(3m)
  play(() => {
    cora = coordinator()
    for house in 1..=203 { _ = log_call(cora, on_elm(house), day("03-01")) }
    tab = cora.open_tab("/plan")
    expect tab.count(css(".proposed")) == 200
    expect tab.texts(css(".remaining")) == ["A plan stops at 200 proposals. 3 requests remain."]
    tab.double_click("Book 200 repairs")
    expect tab.count(css(".proposed")) == 3 and tab.count(css(".remaining")) == 0
    expect cora.send(Server.digs.booked_repairs()).size == 200
  })
}
