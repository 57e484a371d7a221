// The first game in README.md, step by step.
import test_tabs { css, open_tab }
import server/scenarios { becomes_true }
import ./helpers/pages { headline }
import ./main { play }

with scenarios, test_tabs

test "a newcomer who follows README.md reaches a showdown beside an assistant" {
  play(() => {
    tab = open_tab("/")
    tab.click("Create an account")
    tab.type("Name", "Ann")
    tab.type("Password", "a-password")
    for button in ["Join", "Open a table", "Add an assistant"] { tab.click(button) }
    expect tab.texts(css(".player")) == ["Ann (you)", "Pip"]
    tab.click("Start the first rope")
    expect headline(tab) == "Your turn" and tab.count(css(".hand button")) == 6

    for turn in 1..=3 {
      tab.click(css(".hand > :nth-child(1)"))
      tab.click(if turn == 1 { "Say “left”" } else { "At the end" })
      tab.click("Tie the loop")
      expect becomes_true(3s, () => tab.count(css(".loop")) == 2 * turn)
    }

    tab.click("Pull the rope")
    tab.click(css(".choice", showing: "Knot"))
    tab.click("Lock my bet")
    expect becomes_true(3s, () => headline(tab) == "Every bet is locked. Behold!")
    expect becomes_true(10s, () => tab.is_visible("Start rope 2"))
    expect tab.texts(css(".chips"))[0]
      == (if headline(tab).starts_with("A knot!") { "11" } else { "9" })
  })
}
