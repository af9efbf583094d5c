import test_tabs { css }
import server/scenarios { move_clock }
import ../share/places { Side }
import ./account { joined }
import ./helpers {
  book_for, cancel_dig, coordinator, crew, date, day, elm_dig, headline, list_dig, on_elm, report,
  summary,
}
import ./mailbox { mail_during }
import ./main { play }

with scenarios

test "a dig holds just the requests that it covers, each for its own surface" {
  play(() => {
    ann = joined("ann")
    spots = [on_elm(10), on_elm(20, :driveway), on_elm(14, :lawn), on_elm(15), on_elm(22)]
    ids = spots.map(spot => report(ann, spot))
    var plan = elm_dig("03-08", "03-10")
    plan.stretch.side = :even
    _ = crew().send(Server.digs.add(plan))
    expect ids.map(id => summary(ann, id).earliest())
      == ["04-01", "04-10", "03-25", "03-01", "03-01"].map(it => day(it))
  })
}

test "a request's date follows a dig that's moved, and then canceled" {
  play(() => {
    (ann, dan) = (joined("ann"), crew())
    id = report(ann, on_elm(14))
    dig = list_dig(dan, "03-08", "03-10")
    _ = dan.send(
      Server.digs.change(dig, Edit.of(elm_dig("03-08", "03-10"), elm_dig("03-15", "03-17")))
    )
    expect summary(ann, id).earliest() == day("04-08")
    cancel_dig(dan, dig)
    expect summary(ann, id).earliest() == day("03-01")
    again = Edit.of(elm_dig("03-15", "03-17"), elm_dig("03-15", "03-18"))
    expect dan.send(Server.digs.change(dig, again)) fails e and e.message.contains("canceled")
  })
}

test "a dig counts only if its soil hadn't settled by the first report" {
  play(() => {
    (ann, dan) = (joined("ann"), crew())
    _ = list_dig(dan, "02-01", "02-07")
    unsettled = list_dig(dan, "02-01", "02-08")
    expect summary(ann, report(ann, on_elm(14))).facts.digs.map(it => it.id) == [unsettled]
  })
}

test "a dig isn't changed or canceled from a screen that's out of date" {
  play(() => {
    dan = crew()
    id = list_dig(dan, "03-08", "03-10")
    seen = dan.send(Server.digs.one(id))
    _ = dan.send(Server.digs.change(id, Edit.of(seen.plan, elm_dig("03-08", "03-11"))))
    expect dan.send(Server.digs.cancel(Seen.of(seen), none)) fails e
      and e.code == "changed_elsewhere"
    expect dan.send(Server.digs.change(id, Edit.of(seen.plan, seen.plan))) fails e
      and e.code == "changed_elsewhere"
  })
}

test "a dig that has begun isn't canceled without word of whether ground was broken" {
  play(() => {
    (ann, dan) = (joined("ann"), crew())
    dig = list_dig(dan, "02-24", "03-06")
    id = report(ann, on_elm(14))
    expect cancel_dig(dan, dig) fails e and e.kind is :invalid
    expect summary(ann, id).earliest() == day("03-28")
  })
}

test "a dig that broke ground ends today, and its soil settles" {
  play(() => {
    (ann, dan) = (joined("ann"), crew())
    dig = list_dig(dan, "02-24", "03-06")
    (id, booked) = (report(ann, on_elm(14)), report(ann, on_elm(16)))
    book_for(coordinator(), booked, "03-31")
    cancel_dig(dan, dig, was_ground_broken: true)
    expect dan.send(Server.digs.one(dig)).plan == elm_dig("02-24", "03-01")
    expect summary(ann, id).earliest() == day("03-23") and summary(ann, booked).stage() is :booked
  })
}

test "a dig that broke ground and has ended keeps its days" {
  play(() => {
    (ann, dan) = (joined("ann"), crew())
    dig = list_dig(dan, "02-19", "02-26")
    id = report(ann, on_elm(14))
    cancel_dig(dan, dig, was_ground_broken: true)
    expect dan.send(Server.digs.one(dig)).plan == elm_dig("02-19", "02-26")
    expect summary(ann, id).earliest() == day("03-20")
  })
}

test "a dig that broke no ground is canceled for good" {
  play(() => {
    (ann, dan) = (joined("ann"), crew())
    dig = list_dig(dan, "02-24", "03-06")
    id = report(ann, on_elm(14))
    cancel_dig(dan, dig, was_ground_broken: false)
    expect headline(ann, id) == "As soon as we can book it"
    expect cancel_dig(dan, dig, was_ground_broken: true) fails e and e.message.contains("canceled")
  })
}

test "a dig can't have broken ground before its first day, and is asked about from then on" {
  play(() => {
    dan = crew()
    seen = dan.send(Server.digs.one(list_dig(dan, "03-02", "03-06")))
    expect cancel_dig(dan, seen.id, was_ground_broken: true) fails e
      and e.message.contains("hasn't come")
    move_clock(24h)
    expect dan.send(Server.digs.cancel(Seen.of(seen), none)) fails e
      and e.code == "changed_elsewhere"
    expect cancel_dig(dan, seen.id) fails e and e.message == "Say whether ground was broken."
  })
}

fn refusal(plan: DigForm) -> Text {
  check_form(plan, day("03-01")) catch e { return e.message }
  ""
}

fn past_houses(first_house: Int, last_house: Int, side: Side) -> DigForm {
  DigForm {
    ..elm_dig("03-08", "03-08"),
    stretch: Stretch { street: "Elm St", first_house, last_house, side },
  }
}

test "a dig that makes no sense is refused, with the reason" {
  expect refusal(past_houses(12, 12, :even)) == ""
  expect refusal(past_houses(12, 12, :odd)) == "That house is on the other side."
  expect refusal(past_houses(12, 11, :both)) == "The last house can't be lower than the first."
  expect refusal(elm_dig("03-08", "03-07")) == "A dig can't end before it starts."
  mistyped = time.Date { ..date("03-08"), year: each(27, 2026, 2207) }
  expect refusal(DigForm { ..elm_dig("03-08", "03-08"), starts_on: mistyped, ends_on: mistyped })
    .starts_with("Check the year.")
}

// ## Through the page

test "a crew plans a dig, sees whose repairs it touches, changes it and cancels it" with test_tabs {
  play(() => {
    ann = joined("ann")
    for house in [14, 15, 8, 22] { _ = report(ann, on_elm(house)) }
    tab = crew().open_tab("/")
    expect tab.is_visible("There are no digs here.")
    tab.click("Plan a dig")
    tab.type("Street", "Elm St")
    tab.type("First house", "8")
    tab.type("Last house", "2")
    tab.type("Side", "Even side")
    tab.type("First day", "2027-03-08")
    tab.type("Last day", "2027-03-10")
    tab.type("Crew", "Crew A")
    tab.click("List this dig")
    expect tab.texts(css(".field-error")) == ["The last house can't be lower than the first."]
    tab.type("Last house", "20")
    expect tab.texts(css(".entry strong"))
      == ["Sidewalk at 8 Elm Street", "Sidewalk at 14 Elm Street"]
    tab.click("List this dig")

    tab.click("8–20 Elm St")
    tab.type("Last day", "2027-03-12")
    tab.type("Internal notes", "Gas line close by")
    tab.click("Save")
    expect tab.texts(css(".dates, .excerpt")) == ["Mar 8 – Mar 12, 2027", "Gas line close by"]

    tab.click("8–20 Elm St")
    tab.click("Cancel this dig")
    tab.click("Cancel it")
    tab.click("Ended or canceled")
    expect tab.texts(css("td .badge")) == ["Canceled"]
  })
}

test "a crew is warned that a new dig unsettles the booking that a resident was mailed"
    with test_tabs {
  play(() => {
    (id, cora) = (report(joined("ann"), on_elm(14)), coordinator())
    mail = mail_during(() => book_for(cora, id, "04-20"))
    expect mail.to("ann").map(it => it.header("subject"))
      == ["News of your sidewalk (request 1001)"]
    tab = crew().open_tab("/digs/new")
    tab.type("Street", "Elm St")
    tab.type("First house", "10")
    tab.type("Last house", "20")
    expect tab.texts(css(".entry strong, .entry .badge")) == ["Sidewalk at 14 Elm Street", "Booked"]
    expect tab.is_visible(
      "A new, moved or longer dig sends each booking here back to the coordinator."
    )
  })
}

test "canceling asks about the ground from a dig's first day, with no answer chosen"
    with test_tabs {
  play(() => {
    dan = crew()
    for start in ["03-01", "03-02"] { _ = list_dig(dan, start, "03-06") }
    tab = dan.open_tab("/digs/2")
    tab.click("Cancel this dig")
    expect tab.is_visible("Cancel it") and not tab.is_visible("Was ground broken?")
    tab.click("Keep it")

    tab.visit("/digs/1")
    tab.click("Cancel this dig")
    tab.click("It wasn't")
    tab.click("Back")
    tab.click("Cancel this dig")
    expect not tab.is_checked("Ground was broken") and not tab.is_checked("It wasn't")
    tab.click("Confirm")
    expect tab.texts(css(".field-error")) == ["Say whether ground was broken."]

    was_broken = each(true, false)
    tab.click(if was_broken { "Ground was broken" } else { "It wasn't" })
    tab.click("Confirm")
    if not was_broken { tab.click("Ended or canceled") }
    expect tab.texts(css(".dates, td .badge"))[..2]
      == if was_broken { ["Mar 1, 2027", "Under way"] } else { ["Mar 1 – Mar 6, 2027", "Canceled"] }
  })
}

test "digs are listed by their first day, and only for staff" with test_tabs {
  play(() => {
    dan = crew()
    for plan in [elm_dig("03-02", "03-03"), elm_dig("03-01", "03-01"), elm_dig("02-20", "02-28")] {
      _ = dan.send(Server.digs.add(plan))
    }

    tab = dan.open_tab("/digs")
    expect tab.texts(css(".dates, td .badge"))
      == ["Mar 1, 2027", "Under way", "Mar 2 – Mar 3, 2027", "Planned"]
    tab.click("Ended or canceled")
    expect tab.texts(css("td .badge")) == ["Ended"]
    expect joined("ann").open_tab("/digs/1").is_visible("That's only for the utility's staff.")
  })
}

test "the calendar has each dig and booking on its days, and says which isn't firm" with test_tabs {
  play(() => {
    (ann, cora, dan) = (joined("ann"), coordinator(), crew())
    book_for(cora, report(ann, on_elm(14)), "03-10")
    book_for(cora, report(ann, on_elm(99)), "03-29")
    _ = list_dig(dan, "03-08", "03-10")
    canceled = list_dig(dan, "03-11", "03-11")
    cancel_dig(dan, canceled)
    move_clock(48h)

    tab = dan.open_tab("/calendar")
    expect tab.is_visible("Mar 1 – Mar 28, 2027") and tab.count(css("li .job")) == 4
    expect tab.texts(css("li[aria-current] small")) == ["Wed, Mar 3"]
    expect tab.texts(css("#day-{day("03-08")} .job")) == ["10–20 Elm St."]
    expect tab.texts(css("#day-{day("03-10")} .job"))
      == ["10–20 Elm St.", "14 Elm Street (not firm)"]
    tab.click("Later")
    expect tab.texts(css("#day-{day("03-29")} .job")) == ["99 Elm Street"]
  })
}
