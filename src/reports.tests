import tasks
import test_tabs { css }
import server/scenarios { kill, move_clock, start }
import ./account { joined }
import ./digs
import ./helpers { crew, day, elm_dig, on_elm, report, summary }
import ./main { play }
import ./requests

test "a resident corrects a mistake, picks their street, and is shown the date"
    with scenarios, test_tabs {
  play(() => {
    _ = crew().send(Server.digs.add(elm_dig("03-08", "03-10")))
    tab = joined("ann").open_tab("/report")
    tab.type("House number", "0")
    tab.click("Lawn")
    tab.type("What does it look like? (optional)", "Bare clay")
    tab.click("Send report")
    expect tab.is_visible("Enter a house number, such as 214.")
    expect tab.is_visible("Enter a street, in up to 80 characters.")

    tab.type("House number", "14")
    tab.type("Street", "el")
    tab.click(css("[role=option]", text: "Elm St."))
    tab.click("Send report")
    expect tab.address() == "/requests/1001" and tab.is_visible("Lawn at 14 Elm St.")
    expect tab.is_visible("Thu, Mar 25, 2027 at the earliest") and tab.is_visible("Bare clay")
  })
}

test "a neighbor's later report joins the request, and keeps its first day" with scenarios {
  play(() => {
    (ann, bo) = (joined("ann"), joined("bo"))
    id = report(ann, on_elm(14))
    move_clock(72h)
    expect report(bo, Spot { ..on_elm(14), street: "elm st." }, is_hazardous: true) == id
    expect summary(bo, id).facts.reported_on == day("03-01") and summary(ann, id).facts.is_hazardous
    expect bo.send(Server.requests.details(id)).reports.map(it => it.name) == ["bo"]
    expect report(bo, on_elm(14, :lawn)) != id
  })
}

test "someone who reports a patch twice is pointed to their request" with scenarios {
  play(() => {
    ann = joined("ann")
    _ = report(ann, on_elm(14))
    expect report(ann, on_elm(14)) fails e and e.message.contains("It's request 1001")
  })
}

test "three people who report one patch at once get one request" with scenarios {
  play(() => {
    simulate(only: [], () => {
      neighbors = ["ann", "bo", "cy"].map(name => joined(name))
      expect tasks.map_index(3, i => report(neighbors[i], on_elm(14))) == [1001, 1001, 1001]
    })
  })
}

test "a report is saved once, even if it's sent again after the server is killed" with scenarios {
  play(() => {
    ann = joined("ann")
    same_call = ann.with_header("idempotency-key", "k1")
    id = report(same_call, on_elm(14))
    kill()
    start([])
    expect report(same_call, on_elm(14)) == id
    expect ann.send(Server.requests.mine()).size == 1
  })
}
