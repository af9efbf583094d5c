import server/scenarios { Checkpoint, checkpoint, wait }
import ./account { joined }
import ./digs
import ./helpers { book_for, coordinator, crew, elm_dig, on_elm, report }
import ./main { play }

fn first_lines(since: Checkpoint, name: Str) -> List<Text> {
  wait(30s)
  since.outgoing_calls("MAIL {name}@example.com").map(it => Text(it.body.lines()[0]))
}

test "a resident is mailed when a dig or a booking changes their date, and not otherwise"
    with scenarios {
  play(() => {
    (ann, bo, cora, dan) = (joined("ann"), joined("bo"), coordinator(), crew())
    since = checkpoint()
    (id, _) = (report(ann, on_elm(14)), report(bo, on_elm(99)))
    _ = dan.send(Server.digs.add(elm_dig("03-08", "03-10")))
    expect first_lines(since, "ann")
      == ["Sidewalk at 14 Elm Street: Thu, Apr 1, 2027 at the earliest."]
    book_for(cora, id, "04-02")
    expect first_lines(since, "ann")[1..] == ["Sidewalk at 14 Elm Street: Fri, Apr 2, 2027."]
    expect first_lines(since, "bo").is_empty()
    expect since.places_reached("Gate code").is_empty()
  })
}
