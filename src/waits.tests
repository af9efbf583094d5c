import test_tabs { css }
import server/scenarios
import ./account { joined }
import ./helpers { change_waits, coordinator, crew, day, list_dig, on_elm, report, summary }
import ./main { play }

with scenarios

fn with_max_wait(max_wait: MaxWait) -> Settings { Settings(Policy { max_wait }) }

test "a longer maximum wait is only for new requests, and a shorter one is for all" {
  play(() => {
    (ann, cora) = (joined("ann"), coordinator())
    older = report(ann, on_elm(14))
    _ = cora.send(Server.waits.change(Edit.of(with_max_wait(90), with_max_wait(120))))
    ids = [older, report(ann, on_elm(16))]
    expect ids.map(id => summary(ann, id).facts.deadline()) == [day("05-28"), day("06-29")]
    _ = cora.send(Server.waits.change(Edit.of(with_max_wait(120), with_max_wait(30))))
    expect ids.all(id => summary(ann, id).facts.deadline() == day("03-31"))
    expect crew().send(Server.waits.change(Edit.of(with_max_wait(30), with_max_wait(9)))) fails e
      and e.kind is :forbidden
  })
}

test "a coordinator sets a settling period and the time zone" with test_tabs {
  play(() => {
    tab = coordinator().open_tab("/settings")
    tab.type("Lawn", "5")
    tab.type("Time zone", "Hawaii")
    tab.click("Save")
    expect tab.is_visible("Enter a time zone such as America/Chicago.")
    tab.type("Time zone", "Pacific/Honolulu")
    tab.click("Save")

    // At 09:00 UTC it's still the evening before there.
    ann = joined("ann")
    _ = list_dig(crew(), "03-08", "03-10")
    request = summary(ann, report(ann, on_elm(14, :lawn)))
    expect request.facts.reported_on == day("02-28") and request.earliest() == day("03-16")
  })
}

test "a wait that's shortened can be put back, and the page says so" with test_tabs {
  play(() => {
    (id, cora) = (report(joined("ann"), on_elm(14)), coordinator())
    for max_wait in [30, 60, 120] {
      change_waits(cora, it => { it.max_wait = max_wait })
      expect summary(cora, id).facts.max_wait == min(max_wait, 90)
    }

    expect cora.open_tab("/settings").has_text(css("form"), "up to what each was first promised")
  })
}
