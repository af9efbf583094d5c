import tasks
import test_tabs { css }
import server/scenarios { kill, start }
import ./account { joined }
import ./digs
import ./helpers {
  act, book_for, coordinator, crew, date, day, elm_dig, list_dig, on_elm, report, summary,
}
import ./mailbox { mail_during }
import ./main { play }

with scenarios

test "a booking is refused in the past, during a hold, and after the deadline with no reason" {
  play(() => {
    (id, cora) = (report(joined("ann"), on_elm(14)), coordinator())
    _ = list_dig(crew(), "03-08", "03-10")
    expect book_for(cora, id, "02-28") fails e and e.message == "That day has passed."
    expect book_for(cora, id, "03-31") fails e
      and e.message == "A dig holds this repair until Thu, Apr 1, 2027."
    expect book_for(cora, id, "05-29") fails e and e.message.contains("tell the resident why")
    book_for(cora, id, "05-31", note: "The concrete plant is shut.")
    book_for(cora, id, "04-01")
    expect summary(cora, id).booking?.day == day("04-01")
  })
}

test "a hazard can be booked for today, in the middle of a dig" {
  play(() => {
    (id, cora) = (report(joined("ann"), on_elm(14), is_hazardous: true), coordinator())
    _ = list_dig(crew(), "02-25", "03-10")
    book_for(cora, id, "03-01")
    expect summary(cora, id).stage() is :booked
  })
}

const needs_reason = "That's over a week away for a hazard, so tell the resident why."

test "a hazard that's booked over a week ahead needs a reason of its own, which the resident reads"
    with test_tabs {
  play(() => {
    (ann, cora) = (joined("ann"), coordinator())
    id = report(ann, on_elm(14), is_hazardous: true)
    expect book_for(cora, id, each("03-09", "05-28")) fails e and e.message == needs_reason
    for note in ["", "Please move your car"] { book_for(cora, id, "03-08", note: note) }
    expect book_for(cora, id, "03-09", note: "Please move your car") fails e
      and e.message == needs_reason

    reason = "Waiting for a new valve lid"
    mail = mail_during(() => book_for(cora, id, "03-21", note: reason))
    expect mail.to("ann").map(it => it.contains(reason)) == [true]
    expect ann.open_tab("/requests/{id}").has_text(css(".answer"), reason)
    book_for(cora, id, "03-16", note: reason)
    expect book_for(cora, id, "03-22", note: reason) fails e and e.message == needs_reason
    book_for(cora, report(ann, on_elm(16)), "05-20")
  })
}

test "a booking that has become a hazard's isn't confirmed with its old note" {
  play(() => {
    (ann, cora) = (joined("ann"), coordinator())
    id = report(ann, on_elm(14))
    book_for(cora, id, "04-15", note: "From 7 am")
    act(ann, id, :mark_hazard)
    expect book_for(cora, id, each("04-15", "03-09"), note: each("", "From 7 am")) fails e
      and e.message == needs_reason
    book_for(cora, id, "04-15", note: "Frost")
  })
}

test "a dig that's added during scheduling stops the booking, unless it's somewhere else" {
  play(() => {
    (ann, cora) = (joined("ann"), coordinator())
    (here, elsewhere) =
      (summary(cora, report(ann, on_elm(14))), summary(cora, report(ann, on_elm(21))))
    _ = list_dig(crew(), "03-08", "03-10")
    cora.send(Server.scheduling.book(Seen.of(elsewhere), date("04-20"), ""))
    expect cora.send(Server.scheduling.book(Seen.of(here), date("04-20"), "")) fails e
      and e.message.starts_with("A crew has just changed the digs at this address.")
    expect summary(ann, here.id).booking is none
    book_for(cora, here.id, "04-20")
  })
}

test "when a dig and a booking race, the booking is never left firm" {
  play(() => {
    (ann, cora, dan) = (joined("ann"), coordinator(), crew())
    seen = summary(cora, report(ann, on_elm(14)))
    racers = [
      cora.new_call(Server.scheduling.book(Seen.of(seen), date("04-20"), "")),
      dan.new_call(Server.digs.add(elm_dig("03-08", "03-10"))),
    ]
    first = each(0, 1)
    replies = simulate(only: [], () => tasks.map_index(2, i => racers[(first + i) % 2].send()))
    was_booked = replies[first].status() == 200
    expect summary(ann, seen.id).stage() == if was_booked { :to_confirm } else { :held }
  })
}

test "a booking stays in doubt through a restart, until it's confirmed again" {
  play(() => {
    (id, cora) = (report(joined("ann"), on_elm(14)), coordinator())
    book_for(cora, id, "04-20")
    _ = list_dig(crew(), "03-08", "03-10")
    kill()
    start([])
    expect summary(cora, id).stage() is :to_confirm
    book_for(cora, id, "04-20")
    expect summary(cora, id).stage() is :booked
  })
}

test "a late booking doesn't undo a colleague's booking or cancellation" {
  play(() => {
    (id, cora) = (report(joined("ann"), on_elm(14)), coordinator())
    late = Server.scheduling.book(Seen.of(summary(cora, id)), date("03-09"), "")
    book_for(cora, id, "03-05")
    expect cora.send(late) fails e and e.code == "changed_elsewhere"
    cora.send(Server.scheduling.cancel(Seen.of(summary(cora, id)), "Frost"))
    expect cora.send(late) fails e and e.code == "changed_elsewhere"
    expect summary(cora, id).stage() is :ready
  })
}

test "neither the resident nor a crew can book or cancel" {
  play(() => {
    ann = joined("ann")
    seen = Seen.of(summary(ann, report(ann, on_elm(14))))
    for person in [copy ann, crew()] {
      expect person.send(Server.scheduling.book(seen, date("03-05"), "")) fails e
        and e.kind is :forbidden
      expect person.send(Server.scheduling.cancel(seen, "No")) fails e and e.kind is :forbidden
    }
  })
}
