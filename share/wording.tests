import ./bookings { Booking }
import ./helpers { facts_with, request_with }
import ./holds { Facts }

fn told(request: Summary) -> List<Text> { [headline(request), reason(request)] }

test "a wait names the dig that ends last, and not one that starts after the deadline" {
  facts = facts_with([(9, 10), (6, 15), (35, 36)])
  expect told(request_with(facts: facts)) == [
    "Tue, Jan 27, 1970 at the earliest",
    "Valve work at this address is planned for Jan 7 – Jan 16, 1970. A repair made sooner would be dug up again, and afterward the soil needs 10 days to settle.",
  ]
}

test "a dig is under way from its first day through its last" {
  dig = DigDates { id: 1, work: :valve, start: 6, end: 8 }
  expect [5, 6, 8, 9].map(today => timing(dig, today)) == [
    "is planned for Jan 7 – Jan 9, 1970",
    "is under way until Jan 9",
    "is under way until Jan 9",
    "ended on Jan 9",
  ]
}

test "with no settling period, the soil isn't mentioned" {
  expect told(request_with(facts: Facts { ..facts_with([(6, 6)]), settling_days: 0 })) == [
    "Thu, Jan 8, 1970 at the earliest",
    "Valve work at this address is planned for Jan 7, 1970. A repair made sooner would be dug up again.",
  ]
}

test "a wait that's cut short gives the deadline, and says why" {
  expect told(request_with(facts: facts_with([(20, 24)]), today: 33)) == [
    "Wed, Feb 4, 1970 at the earliest",
    "Valve work at this address ended on Jan 25. The ground won't have settled in time, but we never hold a repair for more than 30 days from its first report.",
  ]
}

// The booking is for January 26, and was made when a dig held the request until January 20.
fn booked_with(facts: Facts) -> Summary {
  booking = Booking { day: 25, basis: facts_with([(6, 8)]), note: "" }
  Summary { ..request_with(facts: facts), booking }
}

test "a booking that new waits have put in doubt says which way it has to move" {
  expect told(booked_with(Facts { ..facts_with([(6, 8)]), settling_days: 17 })) == [
    "Mon, Jan 26, 1970 is being checked again",
    "The repair now has to wait longer for a dig and its settling, so it needs a new date.",
  ]
  expect told(booked_with(Facts { ..facts_with([(6, 8)]), max_wait: 20 })) == [
    "Mon, Jan 26, 1970 is being checked again",
    "Its deadline is now earlier, so we're looking for an earlier date.",
  ]
}

test "a withdrawn request gives no date, though a dig would hold it" {
  closing = Closing { outcome: :withdrawn, day: 4, note: "" }
  expect told(Summary { ..request_with(facts: facts_with([(6, 8)])), closing })
    == ["No repair is planned", "The report was withdrawn on Jan 5, 1970."]
}
