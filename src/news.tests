import calls { Edit }
import server/scenarios { checkpoint, kill, set_peer, start }
import ./account { joined }
import ./digs
import ./helpers {
  act, book_for, cancel_dig, change_waits, coordinator, correct_to, crew, day, elm_dig, list_dig,
  log_call, on_elm, report,
}
import ./mailbox { mail_during }
import ./main { play }
import ./people { invited }

with scenarios

test "a resident is mailed when a dig or a booking changes their date, and not otherwise" {
  play(() => {
    (ann, bo, cora, dan) = (joined("ann"), joined("bo"), coordinator(), crew())
    since = checkpoint()
    of_dig = mail_during(() => {
      _ = (report(ann, on_elm(14)), report(bo, on_elm(99)))
      _ = list_dig(dan, "03-08", "03-10")
    })

    expect of_dig.first_lines("ann")
      == ["Sidewalk at 14 Elm Street: Thu, Apr 1, 2027 at the earliest."]
    of_booking = mail_during(() => book_for(cora, 1001, "04-02"))
    expect of_booking.first_lines("ann") == ["Sidewalk at 14 Elm Street: Fri, Apr 2, 2027."]
    expect of_dig.to("bo").is_empty() and of_booking.to("bo").is_empty()
    expect since.places_reached("Gate code").is_empty()
  })
}

test "a resident is mailed when a dig is moved or canceled, but not when only its notes change" {
  play(() => {
    (_, dan) = (report(joined("ann"), on_elm(14)), crew())
    (planned, moved) = (elm_dig("03-08", "03-10"), elm_dig("03-15", "03-17"))
    dig = dan.send(Server.digs.add(planned))
    expect mail_during(() => _ = dan.send(Server.digs.change(dig, Edit.of(planned, moved))))
        .dates("ann")
      == ["Thu, Apr 8, 2027 at the earliest."]
    new_notes = Edit.of(moved, digs.DigForm { ..moved, notes: "Lead pipe" })
    expect mail_during(() => _ = dan.send(Server.digs.change(dig, new_notes))).to("ann").is_empty()
    expect mail_during(() => cancel_dig(dan, dig)).dates("ann") == ["As soon as we can book it."]
  })
}

test "a resident is mailed when a booking is moved, put in doubt, confirmed again or canceled" {
  play(() => {
    (id, cora, dan) = (report(joined("ann"), on_elm(14)), coordinator(), crew())
    book_for(cora, id, "04-02")
    expect mail_during(() => book_for(cora, id, "04-05")).dates("ann") == ["Mon, Apr 5, 2027."]
    expect mail_during(() => _ = list_dig(dan, "03-08", "03-10")).dates("ann")
      == ["Mon, Apr 5, 2027 is being checked again."]
    expect mail_during(() => book_for(cora, id, "04-05")).dates("ann") == ["Mon, Apr 5, 2027."]
    expect mail_during(() => act(cora, id, :cancel_booking)).dates("ann")
      == ["Thu, Apr 1, 2027 at the earliest."]
  })
}

test "a resident is mailed when a change of the waits moves their date, and not otherwise" {
  play(() => {
    (_, cora) = (report(joined("ann"), on_elm(14)), coordinator())
    _ = list_dig(crew(), "03-08", "03-10")
    expect mail_during(() => change_waits(cora, it => { it.lawn_days = 5 })).to("ann").is_empty()
    expect mail_during(() => change_waits(cora, it => { it.sidewalk_days = 28 })).dates("ann")
      == ["Thu, Apr 8, 2027 at the earliest."]
    expect mail_during(() => change_waits(cora, it => { it.max_wait = 14 })).dates("ann")
      == ["Mon, Mar 15, 2027 at the earliest."]
  })
}

test "a resident is mailed when their repair is marked as done" {
  play(() => {
    (id, cora) = (report(joined("ann"), on_elm(14, :lawn)), coordinator())
    book_for(cora, id, "03-01")
    expect mail_during(() => act(cora, id, :restore)).dates("ann") == ["The lawn is back."]
  })
}

test "each reporter of a declined request is mailed the reason, the note and a link" {
  play(() => {
    (ann, bo, cora) = (joined("ann"), joined("bo"), coordinator())
    (id, _) = (report(ann, on_elm(14)), report(bo, on_elm(14)))
    mail = mail_during(() => act(cora, id, :decline))
    for name in ["ann", "bo"] {
      mails = mail.to(name)
      expect mails.size == 1
      expect mails[0].body.lines().filter(it => not it.is_empty()) == [
        "Sidewalk at 14 Elm Street: No repair is planned.",
        "We closed this request on Mar 1, 2027.",
        "Not ours",
        "https://app.example/requests/1001",
      ]
    }
  })
}

test "a mail that's held up outlasts a restart, and gives the date as it is by then" {
  play(() => {
    (id, cora) = (report(joined("ann"), on_elm(14)), coordinator())
    mail = mail_during(() => {
      set_peer("smtp", :down)
      for booked_for in ["03-05", "03-09"] { book_for(cora, id, booked_for) }
      kill()
      set_peer("smtp", :ok)
      start([])
    })

    expect mail.first_lines("ann")
      == List.filled(2, Text("Sidewalk at 14 Elm Street: Tue, Mar 9, 2027."))
  })
}

test "a mail that's held up isn't sent to someone who has withdrawn or been disabled meanwhile" {
  play(() => {
    (ann, bo, (cy, cy_id), cora) = (joined("ann"), joined("bo"), invited("cy"), coordinator())
    for resident in [copy ann, copy bo, cy] { _ = report(resident, on_elm(14)) }
    mail = mail_during(() => {
      set_peer("smtp", :down)
      book_for(cora, 1001, "03-05")
      act(bo, 1001, :withdraw)
      cora.send(Server.people.set_disabled(cy_id, true))
      set_peer("smtp", :ok)
    })

    expect ["ann", "bo", "cy"].map(name => mail.to(name).size) == [1, 0, 0]
  })
}

test "a resident is mailed when a coordinator reopens their request, but not when they do" {
  play(() => {
    (ann, cora) = (joined("ann"), coordinator())
    id = report(ann, on_elm(14))
    book_for(cora, id, "03-01")
    act(cora, id, each(:decline, :restore))
    expect mail_during(() => act(cora, id, :reopen)).dates("ann") == ["As soon as we can book it."]
    act(cora, id, :decline)
    expect mail_during(() => act(ann, id, :reopen)).to("ann").is_empty()
  })
}

// ## A dig that had settled before the first report

test "an old dig that's over by the booked day leaves it firm, however it comes into view" {
  play(() => {
    (id, cora) = (report(joined("ann"), on_elm(14)), coordinator())
    _ = list_dig(crew(), "02-01", "02-04")
    book_for(cora, id, "03-10")
    how = each("settling", "call", "merge", "surface")
    mail = mail_during(() => match how {
      "settling" => change_waits(cora, it => { it.sidewalk_days = 30 })
      "call" => _ = log_call(cora, on_elm(14), day("02-15"))
      "merge" => correct_to(cora, log_call(cora, on_elm(41), day("02-15")), on_elm(14))
      else => correct_to(cora, id, on_elm(14, :driveway))
    })

    expect mail.to("ann").is_empty() and helpers.summary(cora, id).stage() is :booked
    expect helpers.summary(cora, id).facts.digs.size == 1
  })
}

test "an old dig that now holds the repair past its booked day is given as a longer wait" {
  play(() => {
    (id, cora) = (report(joined("ann"), on_elm(14)), coordinator())
    _ = list_dig(crew(), "02-01", "02-04")
    book_for(cora, id, "03-05")
    mail = mail_during(() => change_waits(cora, it => { it.sidewalk_days = 30 }))
    expect mail.first_lines("ann")
      == ["Sidewalk at 14 Elm Street: Fri, Mar 5, 2027 is being checked again."]
    expect mail.reasons("ann")
      == ["The repair now has to wait longer for a dig and its settling, so it needs a new date."]
    expect helpers.summary(cora, id).earliest() == day("03-07")
  })
}

test "an old dig that's lengthened, so that it hadn't settled by the report, is news" {
  play(() => {
    (id, cora, dan) = (report(joined("ann"), on_elm(14)), coordinator(), crew())
    dig = list_dig(dan, "02-01", "02-04")
    book_for(cora, id, "04-20")
    if each(false, true) {
      change_waits(cora, it => { it.sidewalk_days = 30 })
    }

    longer = Edit.of(elm_dig("02-01", "02-04"), elm_dig("02-01", "02-20"))
    expect mail_during(() => _ = dan.send(Server.digs.change(dig, longer))).dates("ann")
      == ["Tue, Apr 20, 2027 is being checked again."]
    expect helpers.summary(cora, id).doubt() is some(:new_dig(_))
  })
}

// ## What neighbors do

test "a neighbor's hazard mark mails the other reporters, and doesn't say whose it is" {
  play(() => {
    (id, bo, cora) = (report(joined("ann"), on_elm(14)), joined("boris"), coordinator())
    book_for(cora, id, "04-15")
    mail = mail_during(() => {
      if each(true, false) {
        _ = report(bo, on_elm(14), is_hazardous: true)
      } else {
        act(bo, report(bo, on_elm(14)), :mark_hazard)
      }

      act(bo, id, :withdraw)
    })

    expect mail.first_lines("ann")
      == ["Sidewalk at 14 Elm Street: Thu, Apr 15, 2027 is being checked again."]
    expect not mail.to("ann")[0].contains("boris")
    expect mail.to("boris").is_empty()
  })
}

test "a resident is mailed when a neighbor reopens their request, or a report or a call does" {
  play(() => {
    (id, bo, cy, cora) =
      (report(joined("ann"), on_elm(14)), joined("bo"), joined("cy"), coordinator())
    _ = report(bo, on_elm(14))
    act(cora, id, :decline)
    how = each("reopens", "reports", "calls")
    mail = mail_during(() => match how {
      "reopens" => act(bo, id, :reopen)
      "reports" => _ = report(cy, on_elm(14))
      else => _ = log_call(cora, on_elm(14), day("03-01"))
    })

    expect mail.dates("ann") == ["As soon as we can book it."]
  })
}

// ## Corrected addresses

test "a resident is mailed when a corrected address changes their date, and not otherwise" {
  play(() => {
    (id, cora) = (report(joined("ann"), on_elm(41)), coordinator())
    _ = list_dig(crew(), "03-08", "03-10")
    expect mail_during(() => correct_to(cora, id, on_elm(43))).to("ann").is_empty()
    expect mail_during(() => correct_to(cora, id, on_elm(14))).dates("ann")
      == ["Thu, Apr 1, 2027 at the earliest."]
  })
}

test "a resident whose request is merged is mailed the date and number of the one that's kept" {
  play(() => {
    (ann, bo, cora) = (joined("ann"), joined("bo"), coordinator())
    (mistyped, kept) = (report(ann, on_elm(41)), report(bo, on_elm(14)))

    // Even if the day is the same, her request has a new number.
    book_for(cora, mistyped, each("04-09", "04-12"))
    book_for(cora, kept, "04-09")
    mail = mail_during(() => correct_to(cora, mistyped, on_elm(14)))
    expect mail.first_lines("ann") == ["Sidewalk at 14 Elm Street: Fri, Apr 9, 2027."]
    expect mail.to("ann")[0].contains("/requests/{kept}")
    expect mail.to("bo").is_empty()
  })
}

test "a merge that changes the kept request's date mails each person once, whichever they reported" {
  play(() => {
    (ann, bo, cora) = (joined("ann"), joined("bo"), coordinator())
    (mistyped, kept) = (report(ann, on_elm(41), is_hazardous: true), report(bo, on_elm(14)))
    _ = report(ann, on_elm(14))
    book_for(cora, kept, "04-09")
    mail = mail_during(() => correct_to(cora, mistyped, on_elm(14)))
    for name in ["ann", "bo"] {
      expect mail.first_lines(name)
        == ["Sidewalk at 14 Elm Street: Fri, Apr 9, 2027 is being checked again."]
    }
  })
}
