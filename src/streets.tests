import server/scenarios
import ./account { joined }
import ./digs
import ./helpers { crew, elm_dig, on_elm, report }
import ./main { play }

test "each street is suggested once, and only staff are told of those that were reported"
    with scenarios {
  play(() => {
    (ann, dan) = (joined("ann"), crew())
    _ = dan.send(Server.digs.add(elm_dig("03-08", "03-10")))
    for street in ["Elm Street", "Ash Lane"] {
      _ = report(ann, places.Spot { ..on_elm(14), street })
    }

    expect dan.send(Server.streets.suggest("")) == ["Ash Lane", "Elm St."]
    expect dan.send(Server.streets.suggest("ash")) == ["Ash Lane"]
    expect joined("bo").send(Server.streets.suggest("")) == ["Elm St."]
  })
}
