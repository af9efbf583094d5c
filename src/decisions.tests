import calls
import test_tabs { BrowserTab, css }
import server/scenarios { TestClient, becomes_true, move_clock }
import ./account { joined, signed_in }
import ./actions { Action }
import ./desk
import ./helpers {
  act, book_for, call_for, coordinator, correct_to, crew, day, hazard_marks, list_dig, on_elm,
  report, summary,
}
import ./main { play }
import ./requests

with scenarios

// Checks the buttons that the person is offered, and that the server refuses every other action.
fn expect_only(person: TestClient, id: Int, expected: List<Action>) {
  expect person.send(Server.requests.details(id)).offered == expected
  for action in Action.all.filter(it => not expected.has(it)) {
    expect act(person, id, action) fails e and e.kind is :forbidden | :invalid
  }
}

test "at each stage, the server refuses whatever the page doesn't offer" {
  play(() => {
    (ann, cora) = (joined("ann"), coordinator())
    id = report(ann, on_elm(14))
    expect_only(ann, id, [:withdraw, :mark_hazard])
    expect_only(cora, id, [:book, :decline, :mark_hazard])
    act(ann, id, :mark_hazard)
    book_for(cora, id, "03-02")
    expect_only(cora, id, [:book, :cancel_booking, :trade, :decline, :clear_hazard])
    book_for(cora, id, "03-01")
    expect_only(ann, id, [:withdraw])
    act(cora, id, :restore)
    for person in [ann, cora] { expect_only(person, id, [:reopen]) }
  })
}

test "a stranger can do nothing to a request, even knowing all about it" {
  play(() => {
    (ann, strangers) = (joined("ann"), [joined("bo"), crew()])
    seen = Seen.of(summary(ann, report(ann, on_elm(14))))
    for stranger in strangers {
      for action in Action.all {
        expect stranger.send(call_for(action, seen)) fails e and e.kind is :forbidden
      }
    }
  })
}

test "marking a hazard ends the hold, and sends a later booking back to the desk" {
  play(() => {
    (ann, cora) = (joined("ann"), coordinator())
    id = report(ann, on_elm(14))
    _ = list_dig(crew(), "03-08", "03-10")
    book_for(cora, id, "04-01")
    act(ann, id, :mark_hazard)
    expect summary(ann, id).earliest() == day("03-01") and summary(ann, id).stage() is :to_confirm
    book_for(cora, id, "03-02")
    act(cora, id, :clear_hazard)
    expect summary(ann, id).doubt() is some(:held_longer)
  })
}

test "a withdrawal closes a request only if it's nobody else's, and no hazard" {
  play(() => {
    (ann, bo, cora) = (joined("ann"), joined("bo"), coordinator())
    (shared, hazard) = (report(ann, on_elm(14)), report(ann, on_elm(16), is_hazardous: true))
    _ = report(bo, on_elm(14))
    for id in [shared, hazard] { act(ann, id, :withdraw) }
    expect ann.send(Server.requests.mine()).is_empty()
    expect cora.send(Server.desk.open_requests()).size == 2
    act(bo, shared, :withdraw)
    expect cora.send(Server.desk.open_requests()).map(it => it.id) == [hazard]
  })
}

test "a request can be reopened for 60 days with its first day, but not beside a newer one" {
  play(() => {
    (ann, cora) = (joined("ann"), coordinator())
    ids = [10, 12, 14].map(house => report(ann, on_elm(house)))
    act(ann, ids[0], :withdraw)
    for id in ids[1..] { act(cora, id, :decline) }
    expect report(ann, on_elm(10)) == 1004
    expect act(ann, ids[0], :reopen) fails e and e.message.contains("as request 1004")
    move_clock(24h * 60)
    act(signed_in("ann"), ids[1], :reopen)
    expect summary(signed_in("ann"), ids[1]).facts.deadline() == day("05-28")
    move_clock(24h)
    expect act(signed_in("ann"), ids[2], :reopen) fails e and e.message.contains("too long ago")
  })
}

test "what a resident says of a hazard doesn't erase what they said on reopening, however long" {
  play(() => {
    (ann, cora, longest) = (joined("ann"), coordinator(), "x".repeat(2_000))
    id = report(ann, on_elm(14))
    act(cora, id, :decline)
    ann.send(Server.decisions.reopen(Seen.of(summary(ann, id)), longest))
    ann.send(Server.decisions.mark_hazard(Seen.of(summary(ann, id)), "My mother fell"))
    expect cora.send(Server.requests.details(id)).reports.map(it => it.follow_up)
      == ["{longest}\n\nMy mother fell"]
  })
}

test "a request that was merged away can't be reopened in place of the one that was kept" {
  play(() => {
    (ann, cora) = (joined("ann"), coordinator())
    (mistyped, kept) = (report(ann, on_elm(41)), report(ann, on_elm(14)))
    correct_to(cora, mistyped, on_elm(14))
    act(cora, kept, :decline)
    expect_only(cora, mistyped, [])
    expect summary(cora, mistyped).stage().label == "Merged"
    act(ann, kept, :reopen)
  })
}

// ## Through the page

fn press(tab: BrowserTab, button: Str, note: Str = "") {
  tab.click(button)
  if not note.is_empty() { tab.type("What to tell the resident", note) }
  tab.click("Confirm")
}

test "a repair whose day has passed is closed, reopened and withdrawn" with test_tabs {
  play(() => {
    id = report(joined("ann"), on_elm(14))
    book_for(coordinator(), id, "03-01")
    move_clock(24h)
    office = signed_in("cora").open_tab("/requests/{id}")
    expect office.texts(css(".headline")) == ["It was booked for Mon, Mar 1, 2027"]
    press(office, "Mark as restored", "Keep off it for two days.")

    home = signed_in("ann").open_tab("/requests/{id}")
    expect home.texts(css(".headline, .reason, blockquote")) == [
      "The sidewalk is back",
      "The repair was marked as done on Mar 2, 2027.",
      "Keep off it for two days.",
    ]
    home.click("Reopen")
    home.type("What's wrong? (optional)", "It has cracked.")
    home.click("Confirm")
    expect home.is_visible("Ready to book") and not home.has_text(css(".history"), "cracked")
    expect becomes_true(5s, () => office.is_visible("Added later: It has cracked."))
    press(home, "Mark as a hazard")
    press(home, "Withdraw my report")
    expect home.address() == "/repairs"
  })
}

test "a coordinator has to give a reason, which goes in the history" with test_tabs {
  play(() => {
    (id, cora) = (report(joined("ann"), on_elm(14), is_hazardous: true), coordinator())
    book_for(cora, id, "03-05")
    tab = cora.open_tab("/requests/{id}")
    press(tab, "Cancel booking", " ")
    expect tab.is_visible("Give a reason, in up to 2,000 characters.")
    tab.click("Back")
    press(tab, "Cancel booking", "Frost")
    press(tab, "Remove hazard mark", "It's level")
    press(tab, "Close without repair", "Not ours")
    expect tab.texts(css(".history p"))[..6] == [
      "Closed without repair",
      "Not ours",
      "No longer marked as a hazard",
      "It's level",
      "Booking for Fri, Mar 5, 2027 canceled",
      "Frost",
    ]
  })
}

test "a hazard whose only report is withdrawn still shows as one to book" with test_tabs {
  play(() => {
    ann = joined("ann")
    id = report(ann, on_elm(14))
    for action in [Action.mark_hazard, :withdraw] { act(ann, id, action) }
    tab = coordinator().open_tab("/requests/{id}")
    expect tab.texts(css(".answer .badge")) == ["Ready to book", "Hazard"]
    expect tab.is_visible("No report is attached any more.")
  })
}

test "a coordinator sees who set a hazard mark, even after a withdrawal and a merge"
    with test_tabs {
  play(() => {
    (ann, bo, cora) = (joined("ann"), joined("boris"), coordinator())
    (id, kept) = (report(ann, on_elm(14)), report(ann, on_elm(16)))
    _ = report(bo, on_elm(14), is_hazardous: true)
    act(bo, id, :withdraw)
    move_clock(24h)
    tab = cora.open_tab("/requests/{id}")
    expect tab.texts(css(".hazard-marks .entry > *")) == ["boris", "Mar 1, 2027"]
    correct_to(cora, id, on_elm(16))
    tab.visit("/requests/{kept}")
    expect tab.texts(css(".hazard-marks .entry > *")) == ["boris", "Mar 1, 2027"]
    expect not ann.open_tab("/requests/{kept}").screen().contains("boris")
  })
}

test "each new mark is listed through any number of merges, and only for a coordinator" {
  play(() => {
    (ann, bo, cora, dan) = (joined("ann"), joined("bo"), coordinator(), crew())
    (first, second) = (report(ann, on_elm(10)), report(ann, on_elm(12)))
    act(ann, first, :mark_hazard)
    _ = report(bo, on_elm(10), is_hazardous: true)  // It's marked already, so he sets nothing.
    move_clock(24h)
    act(cora, first, :clear_hazard)
    act(cora, first, :mark_hazard)
    move_clock(24h)
    kept = report(dan, on_elm(14), is_hazardous: true)
    correct_to(cora, first, on_elm(12))
    correct_to(cora, second, on_elm(14))
    expect hazard_marks(cora, kept)
      == [("ann", day("03-01")), ("cora", day("03-02")), ("dan", day("03-03"))]
    for reporter in [ann, bo, dan] { expect hazard_marks(reporter, kept).is_empty() }
  })
}
