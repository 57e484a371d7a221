import test_tabs { css }
import server/scenarios
import ./account { joined }
import ./main { play }

with scenarios

test "a table is listed for whoever opened it, and for nobody else" with test_tabs {
  play(() => {
    (ann, bo) = (joined("ann"), joined("bo"))
    tab = ann.open_tab("/")
    tab.click("Open a table")
    expect tab.count(css("li")) == 1
    expect bo.send(Server.tables.mine()).is_empty()
  })
}
