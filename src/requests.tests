// What a resident is shown.
import test_tabs { css }
import server/scenarios { becomes_true, move_clock }
import ./account { joined, signed_in }
import ./digs
import ./helpers { act, book_for, coordinator, crew, elm_dig, list_dig, on_elm, report }
import ./mailbox { mail_during }
import ./main { play }

with scenarios, test_tabs

test "a resident's list gives each repair's date and reason, newest first" {
  play(() => {
    ann = joined("ann")
    tab = ann.open_tab("/")
    expect tab.address() == "/repairs" and tab.count(css(".empty")) == 1
    _ = (
      report(ann, on_elm(14)),
      report(ann, on_elm(16), is_hazardous: true),
      report(ann, on_elm(99, :lawn)),
    )
    _ = report(joined("bo"), on_elm(12))
    _ = list_dig(crew(), "03-08", "03-10")
    expect becomes_true(5s, () => tab.is_visible("Waiting for a dig"))
    expect tab.texts(css("h2"))
      == ["Lawn at 99 Elm Street", "Sidewalk at 16 Elm Street", "Sidewalk at 14 Elm Street"]
    expect tab.texts(css(".headline")) == [
      "As soon as we can book it",
      "As soon as we can book it",
      "Thu, Apr 1, 2027 at the earliest",
    ]
    expect tab.texts(css(".reason")) == [
      "No dig is holding this up.",
      "This is marked as a hazard, so it doesn't wait for any dig.",
      "Water main work at this address is planned for Mar 8 – Mar 10, 2027. A repair made sooner would be dug up again, and afterward the soil needs 21 days to settle.",
    ]
  })
}

test "a resident's list shows a booking's note, if it has one" {
  play(() => {
    (ann, cora) = (joined("ann"), coordinator())
    book_for(cora, report(ann, on_elm(14)), "04-20", note: "Please move your car")
    book_for(cora, report(ann, on_elm(16)), "04-20")
    expect ann.open_tab("/repairs").texts(css("blockquote")) == ["Please move your car"]
  })
}

// Moves the clock on, and returns the badges and the reason that Ann then sees.
fn shown_after(day_count: Int) -> List<Text> {
  move_clock(24h * day_count)
  signed_in("ann").open_tab("/requests/1001").texts(css(".answer .badge, .reason"))
}

test "the reason follows the dig as the days pass" {
  play(() => {
    _ = report(joined("ann"), on_elm(14))
    _ = list_dig(crew(), "03-08", "03-10")
    expect shown_after(9)[1]
      .starts_with("Water main work at this address is under way until Mar 10.")
    expect shown_after(21) == [
      "Soil settling",
      "Water main work at this address ended on Mar 10. The soil needs 21 days to settle, or the repair would sink.",
    ]
    expect shown_after(1) == ["Ready to book", "No dig is holding this up."]
  })
}

// Ninety days from March 1 is Sunday, May 30.
test "one dig after another can't hold a request past its maximum wait" {
  play(() => {
    (_, dan) = (report(joined("ann"), on_elm(14)), crew())
    for month in ["03", "04", "05", "06"] { _ = list_dig(dan, "{month}-20", "{month}-22") }

    expect shown_after(87)[1].ends_with("for more than 90 days from its first report.")
    expect shown_after(1)
      == ["Ready to book", "The longest wait is over, so no dig can hold this up any more."]
    expect shown_after(1)[1] == "Overdue"
  })
}

test "a booking after its deadline says so, on the page and by mail, and then gives the note" {
  play(() => {
    (ann, cora) = (joined("ann"), coordinator())
    id = report(ann, on_elm(14))
    _ = list_dig(crew(), "05-20", "06-10")
    book_for(cora, id, "05-28")
    expect ann.open_tab("/requests/{id}").has_text(css(".reason"), "won't have settled in time")

    note = "We are waiting for the dig to settle."
    mail = mail_during(() => book_for(cora, id, "07-06", note: note))
    late = "This is after its deadline of May 28, 2027."
    expect mail.to("ann").map(it => it.body.lines()[..5].join("|"))
      == ["Sidewalk at 14 Elm Street: Tue, Jul 6, 2027.||{late}||{note}"]
    for day_count in [0, 106] {  // to June 15
      move_clock(24h * day_count)
      for address in ["/requests/{id}", "/repairs"] {
        expect signed_in("ann").open_tab(address).texts(css(".headline, .reason, blockquote"))
          == ["Tue, Jul 6, 2027", late, note]
      }
    }
  })
}

test "a hazard's booking is called late after its deadline, and not on it" {
  play(() => {
    (ann, cora) = (joined("ann"), coordinator())
    id = report(ann, on_elm(14))
    act(ann, id, :mark_hazard)
    for (booked_for, reason) in [
      ("06-01", "This is after its deadline of May 28, 2027."),
      ("05-28", "This is marked as a hazard, so it doesn't wait for any dig."),
    ] {
      book_for(cora, id, booked_for, note: "Waiting for a lid")
      expect ann.open_tab("/requests/{id}").texts(css(".reason")) == [reason]
    }
  })
}

test "once its booked day has passed, a resident is told that it's being checked" {
  play(() => {
    id = report(joined("ann"), on_elm(14))
    book_for(coordinator(), id, "03-01")
    move_clock(24h)
    expect signed_in("ann").open_tab("/requests/{id}").texts(css(".headline, .reason")) == [
      "It was booked for Mon, Mar 1, 2027",
      "We're checking whether the work was done. If it wasn't, you'll get a new date.",
    ]
  })
}

test "a stranger isn't shown a request" {
  play(() => {
    id = report(joined("ann"), on_elm(14))
    for stranger in [joined("bo"), crew()] {
      expect stranger.open_tab("/requests/{id}").is_visible("You have no request with that number.")
    }
  })
}

// The wait has 89 days, so the drawing has 100, and each day is 1% wide.
test "the timeline draws each thing on its own days" {
  play(() => {
    (id, dan) = (report(joined("ann"), on_elm(14)), crew())
    for plan in [elm_dig("09-01", "09-02"), elm_dig("03-08", "03-10")] {
      _ = dan.send(Server.digs.add(plan))
    }

    move_clock(24h * 4)
    tab = signed_in("ann").open_tab("/requests/{id}")
    expect tab.texts(css(".lane-label small"))
      == ["Mar 1 – May 28, 2027", "Mar 8 – Mar 10, 2027", "Sep 1 – Sep 2, 2027", "Apr 1, 2027"]
    expect tab.texts(css(".aside")) == ["Too far off to wait for"]
    expect tab.attribute(css(".bar.allowed"), "style") == "left: 0%; width: 89%;"
    expect tab.attribute(css(".bar.waited"), "style") == "left: 0%; width: 4%;"
    expect tab.attribute(css(".bar.digging"), "style") == "left: 7%; width: 3%;"
    expect tab.attribute(css(".bar.settling"), "style") == "left: 10%; width: 21%;"
    expect tab.attribute(css(".pin"), "style") == "left: 31%;"
    expect tab.attribute(css(".today"), "style") == "left: 4%;"
    expect tab.attribute(css(".deadline"), "style") == "left: 89%;"
  })
}
