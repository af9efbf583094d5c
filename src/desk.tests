// The coordinator's lists, and what the dialogs warn of.
import test_tabs { css }
import server/scenarios { becomes_true, move_clock, wait }
import ./account { joined }
import ./helpers { act, book_for, coordinator, crew, list_dig, on_elm, report }
import ./main { play }

with scenarios, test_tabs

test "the desk counts the open requests, and sorts each into its tray" {
  play(() => {
    _ = report(joined("bo"), on_elm(90))
    move_clock(24h * 92)  // to Tuesday, June 1
    (ann, cora) = (joined("ann"), coordinator())
    _ = (report(ann, on_elm(80)), report(ann, on_elm(12)))
    book_for(cora, report(ann, on_elm(14)), "06-04")
    book_for(cora, report(ann, on_elm(70)), "06-07")
    for house in [16, 18] { _ = report(ann, on_elm(house), is_hazardous: true) }
    _ = list_dig(crew(), "06-08", "06-10")

    tab = cora.open_tab("/")
    expect tab.texts(css(".stats dd")) == ["2", "1", "1", "4"]
    expect tab.texts(css(".row-link")) == [16, 18, 14, 90, 80].map(it => "{it} Elm Street")
    tab.click("On hold (1)")
    expect tab.texts(css("td"))[1..4] == ["Waiting for a dig", "Jul 2, 2027", "—"]
    expect tab.is_visible("Aug 30, 2027") and tab.is_visible("90 days left")
    tab.click("Booked (1)")
    expect tab.texts(css("td"))[1..4] == ["Booked", "Now", "Jun 7, 2027"]
    tab.click("All open (7)")
    tab.type("Search", "1003")
    expect becomes_true(2s, () => tab.texts(css(".row-link")) == ["12 Elm Street"])
  })
}

test "closed requests are listed with how long they took, and can be searched" {
  play(() => {
    ann = joined("ann")
    ids = [10, 12, 14].map(house => report(ann, on_elm(house)))
    act(ann, ids[1], :withdraw)
    cora = coordinator()
    book_for(cora, ids[0], "03-02")
    move_clock(72h)
    act(cora, ids[0], :restore)

    tab = cora.open_tab("/desk/closed")
    expect tab.texts(css("td"))[..4]
      == ["Sidewalk at 10 Elm Street", "Restored", "Mar 4, 2027", "3"]
    expect tab.count(css(".row-link")) == 2
    tab.type("Search", "12 elm")
    expect becomes_true(2s, () => tab.texts(css(".row-link")) == ["Sidewalk at 12 Elm Street"])
  })
}

test "a desk that's left open asks for a held request two weeks before its deadline" {
  play(() => {
    _ = report(joined("ann"), on_elm(14))
    _ = list_dig(crew(), "05-20", "05-22")
    move_clock(24h * 73 + 14h)  // to 23:00 on May 13
    tab = coordinator().open_tab("/desk")
    expect tab.is_visible("Nothing needs you right now.")
    wait(125m)
    expect tab.is_visible("Needs you (1)") and tab.is_visible("14 days left")
  })
}

test "a booking whose day has passed comes back to the desk" {
  play(() => {
    cora = coordinator()
    book_for(cora, report(joined("ann"), on_elm(14)), "03-01")
    move_clock(24h)
    expect cora.open_tab("/desk").texts(css("td .badge")) == ["Date passed"]
  })
}

test "a coordinator is told who can read a note, and what a merge drops" {
  play(() => {
    id = report(joined("ann"), on_elm(14))
    tab = coordinator().open_tab("/requests/{id}")
    tab.click("Close without repair")
    expect tab.has_text(css("dialog"), "Anyone who reports this patch can read it.")
    tab.click("Back")
    tab.click("Correct the address")
    expect tab.has_text(css("hgroup"), "this one joins it. That can't be undone.")
    expect tab.has_text(css("hgroup"), "If just one of the two is booked, that booking is kept.")
  })
}
