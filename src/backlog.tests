import test_tabs { css }
import server/scenarios
import ./account { joined }
import ./main { play }

test "a task that one teammate adds is listed for another" with scenarios, test_tabs {
  play(() => {
    tab = joined("ann").open_tab("/backlog")
    tab.type("New task", "Fix the login")
    tab.click("Add")
    expect joined("bo").open_tab("/backlog").texts(css("li")) == ["Fix the login"]
  })
}
