import server/scenarios { TestClient }
import ../share/places { Spot }
import ./account { joined }
import ./digs
import ./helpers {
  book_for, coordinator, crew, day, elm_dig, limit_sidewalks, log_call, on_elm, pause, report,
  summary,
}
import ./main { play }
import ./desk

with scenarios

fn on(street: Str, house: places.HouseNumber) -> Spot { Spot { house, street, surface: :sidewalk } }

// Each proposal's request and day, and then each request that's set apart, with the cause.
fn planned(person: TestClient, street: Str = "") -> List<Text> {
  plan = person.send(Server.planning.propose(street)).plan
  plan.proposals.map(it => "{it.request.id} {days.short(it.day)}")
    + plan.apart.map(it => "{it.request.id} {it.cause.name}")
}

// Ann reports 1001 to 1003, and Bo 1005 and the hazard, 1006. The two others are calls.
fn busy_desk(cora: TestClient, dan: TestClient) {
  (ann, bo) = (joined("ann"), joined("bo"))
  limit_sidewalks(cora, 2)
  _ = pause(cora, "03-03", "03-03")
  for house in [1, 2, 3] { _ = report(ann, on("Oak St", house)) }
  _ = log_call(cora, on("Oak St", 4), day("03-01") - 87)  // December 4
  _ = report(bo, on("Elm St", 14))
  _ = dan.send(Server.digs.add(elm_dig("03-02", "03-05")))
  _ = report(bo, on("Ash St", 6), is_hazardous: true)
  _ = log_call(cora, on("Ash St", 7), day("03-01") - 119)  // November 2
}

test "a plan goes by deadlines, limits, pauses and digs, for one street or all, and saves nothing" {
  play(() => {
    cora = coordinator()
    busy_desk(cora, crew())
    before = cora.send(Server.desk.open_requests())
    expect summary(cora, 1004).facts.deadline() == day("03-04")
    expect planned(cora, each("", " ")) == [
      "1004 Mar 2", "1001 Mar 2", "1002 Mar 4", "1003 Mar 4", "1005 Mar 29",
      "1007 overdue", "1006 hazard",
    ]
    expect planned(cora, "elm street") == ["1005 Mar 29"]
    expect planned(cora, "Pine St") == []
    expect cora.send(Server.desk.open_requests()) == before
  })
}

test "saved bookings count, even on another street or about to move" {
  play(() => {
    (ann, cora) = (joined("ann"), coordinator())
    limit_sidewalks(cora, 1)
    book_for(cora, report(ann, on_elm(14)), "03-02")
    _ = crew().send(Server.digs.add(elm_dig("03-08", "03-10")))
    _ = report(ann, on("Oak St", 1))
    expect planned(cora) == ["1001 Apr 1", "1002 Mar 3"]
    expect planned(cora, "Oak St") == ["1002 Mar 3"]
  })
}

test "a plan doesn't keep a paused day, even a deadline that was confirmed during the pause" {
  play(() => {
    (id, cora) = (report(joined("ann"), on_elm(14)), coordinator())
    _ = pause(cora, "05-24", "05-28")
    book_for(cora, id, "05-28")
    expect planned(cora) == []
    _ = crew().send(Server.digs.add(elm_dig("03-08", "03-10")))
    expect planned(cora) == ["1001 Apr 1"]
  })
}

test "neither a crew nor a resident can open a plan" {
  play(() => {
    for person in [crew(), joined("ann")] {
      expect planned(person) fails e and e.kind is :forbidden
    }
  })
}
