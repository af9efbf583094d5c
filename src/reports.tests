import test_tabs
import server/scenarios
import ./account { joined }
import ./main { play }

test "a resident reports a patch, and is given its number" with scenarios, test_tabs {
  play(() => {
    tab = joined("ann").open_tab("/report")
    tab.type("House number", "14")
    tab.type("Street", "Elm Street")
    tab.click("Send report")
    expect tab.is_visible("That's request 1001.")
  })
}
