import test_tabs
import server/scenarios { kill, move_clock, start }
import ../share/places
import ./account { joined }
import ./helpers { act, on_elm, report }
import ./main { play }

const used_up = "That's as much as one account can do in a day. If it can't wait, please phone us."

test "a landlord can report every surface at 60 homes, but nobody can flood the desk"
    with scenarios, test_tabs {
  set_time_limit(2m)
  play(() => {
    ann = joined("ann")
    for house in 1..=60 {
      for surface in places.Surface.all { _ = report(ann, on_elm(house, surface)) }
    }

    // A hazard stays on the desk after its report is withdrawn.
    for house in 61..=70 {
      act(ann, report(ann, on_elm(house), is_hazardous: true), :withdraw)
    }

    kill()
    start([])
    tab = ann.open_tab("/report")
    tab.type("House number", "71")
    tab.type("Street", "Elm Street")
    tab.click("Lawn")
    tab.click("Send report")
    expect tab.is_visible(used_up)
    _ = report(joined("bo"), on_elm(71))
    move_clock(24h)
    _ = report(ann, on_elm(71))
  })
}

test "nobody can lengthen a history without end" with scenarios {
  set_time_limit(2m)
  play(() => {
    ann = joined("ann")
    id = report(ann, on_elm(14))
    for turn in 1..200 {
      act(ann, id, if turn % 2 == 1 { :withdraw } else { :reopen })
    }

    expect act(ann, id, :reopen) fails e and e.message == used_up
  })
}

test "nobody can lengthen their report without end" with scenarios {
  play(() => {
    ann = joined("ann")
    id = report(ann, on_elm(14))
    for digit in 0..10 {
      act(ann, id, :withdraw)
      act(ann, id, :reopen, follow_up: "{digit}".repeat(2_000))
    }

    expect act(ann, id, :mark_hazard, follow_up: "More") fails e and e.message.contains("no room")
    act(ann, id, :mark_hazard)
    expect report(ann, on_elm(14), is_hazardous: true) fails e
      and e.message.contains("It's request 1001")
  })
}
