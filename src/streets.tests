import server/scenarios
import ./account { joined }
import ./digs
import ./helpers { cancel_dig, crew, elm_dig, list_dig, on_elm, report }
import ./main { play }

test "each street is suggested once, and only staff are told of those that were reported"
    with scenarios {
  play(() => {
    (ann, dan) = (joined("ann"), crew())
    _ = list_dig(dan, "03-08", "03-10")
    for street in ["Elm Street", "Ash Lane"] {
      _ = report(ann, places.Spot { ..on_elm(14), street })
    }

    expect dan.send(Server.streets.suggest("")) == ["Ash Lane", "Elm St."]
    expect dan.send(Server.streets.suggest("ash")) == ["Ash Lane"]
    expect joined("bo").send(Server.streets.suggest("")) == ["Elm St."]
  })
}

test "text that's too long for a street isn't searched for" with scenarios {
  play(() => {
    (ann, longest) = (joined("ann"), "é".repeat(80))
    var plan = elm_dig("03-08", "03-10")
    plan.stretch.street = longest
    _ = crew().send(Server.digs.add(plan))
    expect ann.send(Server.streets.suggest(longest)) == [longest]

    // A search ignores accents, so it would find this.
    expect ann.send(Server.streets.suggest(longest + "\u{301}".repeat(10_000))).is_empty()
  })
}

test "a misspelled street is no longer suggested once its dig is canceled" with scenarios {
  play(() => {
    (ann, dan) = (joined("ann"), crew())
    var plan = elm_dig("03-08", "03-10")
    _ = dan.send(Server.digs.add(plan))
    plan.stretch.street = "Elmm St"
    mistyped = dan.send(Server.digs.add(plan))
    cancel_dig(dan, mistyped)
    expect ann.send(Server.streets.suggest("elm")) == ["Elm St."]
  })
}
