import ./helpers { facts_with }

// The dig holds the request until day 19, and its deadline is day 34.
fn held() -> Facts { facts_with([(6, 8)]) }

fn doubt_given(facts: Facts) -> Doubt? {
  Booking { day: 25, basis: held(), note: "" }.doubt(facts, [])
}

test "a day has to be after the hold, and needs a reason if it's after the deadline" {
  expect day_problem(held(), 5, 4, "") is some(:passed)
  expect day_problem(held(), 5, each(5, 18), "Please") is some(:held)
  expect day_problem(held(), 5, each(19, 34), "") is none
  expect day_problem(held(), 5, 35, " ") is some(:unexplained)
  expect day_problem(held(), 5, 35, "Frost") is none
  expect day_problem(held(), 5, 9_000, "Frost") is some(:too_far_off)
}

test "a hazard's day needs a reason if it's over a week away, or after the deadline" {
  hazard = Facts { ..held(), is_hazardous: true }
  expect day_problem(hazard, 5, each(5, 12), "") is none
  expect day_problem(hazard, 5, each(13, 34), " ") is some(:hazard_unexplained)
  expect day_problem(hazard, 5, each(13, 35), "Frost") is none
  expect day_problem(hazard, 33, 35, "") is some(:unexplained)
}

test "a note that's carried over is a reason only for the kind of wait that it was written for" {
  hazard = Facts { ..held(), is_hazardous: true }
  (booked_for, basis, facts, day, problem) = each<(Day, Facts, Facts, Day, DayProblem?)>(
    (25, held(), held(), 34, none),
    (34, held(), held(), 35, :unexplained),
    (35, held(), held(), 40, none),
    (25, held(), hazard, 12, none),
    (25, held(), hazard, 13, :hazard_unexplained),
    (25, hazard, hazard, 25, none),
    (25, hazard, hazard, 26, :hazard_unexplained),
  )

  earlier = Booking { day: booked_for, basis, note: "Frost" }
  expect earlier.carried_note_problem(facts, 5, day, "Frost") == problem
  expect earlier.carried_note_problem(facts, 5, day, "The plant is shut") is none
}

test "a booking stays firm if its dig is unchanged, shortened or canceled" {
  expect doubt_given(each(held(), facts_with([(6, 7)]), facts_with([]))) is none
}

test "a dig that's added, moved or lengthened puts it in doubt, even if the day still suits" {
  expect doubt_given(facts_with([(6, 8), (7, 7)])) is some(:new_dig(DigDates { id: 1, .. }))
  expect doubt_given(facts_with([(6, 8), (500, 501)])) is some(:new_dig(_))
  expect doubt_given(each(facts_with([(5, 7)]), facts_with([(6, 9)]))) is some(:new_dig(_))
}

test "so does a new hazard, longer settling or an earlier deadline" {
  expect doubt_given(Facts { ..held(), is_hazardous: true }) is some(:now_hazardous)
  expect doubt_given(Facts { ..held(), settling_days: 16 }) is none
  expect doubt_given(Facts { ..held(), settling_days: 17 }) is some(:held_longer)
  expect doubt_given(Facts { ..held(), max_wait: 21 }) is none
  expect doubt_given(Facts { ..held(), max_wait: 20 }) is some(:due_sooner)
}

test "so does a pause, unless it's a hazard or was confirmed for its deadline knowing of that one" {
  frost = Pause { id: 1, first: 25, last: 34, surfaces: [:lawn], reason: "Frost" }
  hazard = Facts { ..held(), is_hazardous: true }
  (day, basis, now, known_pauses, is_paused) = each<(Day, Facts, Facts, List<Int>, Bool)>(
    (24, held(), held(), [], false),
    (25, held(), held(), [], true),
    (34, held(), held(), [], true),
    (34, held(), held(), [2], true),
    (34, held(), held(), [1], false),
    (34, held(), Facts { ..held(), max_wait: 60 }, [1], false),
    (25, hazard, hazard, [], false),
    (25, hazard, held(), [1], true),
  )

  doubt = Booking { day, basis, note: "", known_pauses }.doubt(now, [frost])
  expect if is_paused { doubt is some(:paused) } else { doubt is none }
}
