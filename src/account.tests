import test_tabs { BrowserTab, css, open_tab }
import server/scenarios { anonymous, wait }
import ./helpers/pages { open_table }
import ./helpers/players { joined, start_as, table_of }
import ./main { play }
import ./tables

with scenarios

fn join_by_form(tab: BrowserTab, name: Str) {
  tab.click("Create an account")
  tab.type("Name", name)
  tab.type("Password", "a-password")
  tab.click("Join")
}

fn sign_in_by_form(tab: BrowserTab, name: Str, password: Str) {
  tab.type("Name", name)
  tab.type("Password", password)
  tab.click("Sign in")
}

test "someone joins with a name and a password, and a sign-out clears every tab" with test_tabs {
  play(() => {
    tab = open_tab("/")
    join_by_form(tab, " Zoë K ")
    expect tab.is_visible("Open a table")
    open_tab("/account").click("Sign out")
    expect not tab.is_visible("Open a table")
    sign_in_by_form(tab, "zoë k", "a-password")
    expect tab.is_visible("Open a table")
  })
}

test "nobody can join under a name that someone else has, or an odd one" with test_tabs {
  play(() => {
    (_, tab) = (joined("Ann"), open_tab("/"))
    join_by_form(tab, "ann ")
    expect tab.is_visible("Someone already has that name.")
    tab.type("Name", "Ann/2")
    tab.click("Join")
    expect tab.is_visible("Try a name without slashes or unusual characters.")
  })
}

test "nobody can join as an assistant, as You, or as someone else with an extra space"
    with test_tabs {
  in_use = "The game uses that name itself. Try another."
  (name, reason) =
    each(("Otto", in_use), ("You", in_use), ("Ann  Lee", "Put just one space between words."))
  play(() => {
    (_, tab) = (joined("Ann Lee"), open_tab("/"))
    join_by_form(tab, name)
    expect tab.is_visible(reason) and not tab.is_visible("Open a table")
  })
}

// The names are read from a table's screen, so this covers any that the page is later given.
test "nobody can join under a name that a table shows, however it's spaced or cased"
    with test_tabs {
  play(() => {
    host = joined("Ann Lee")
    code = table_of([host])
    for _ in 0..5 { host.send(Server.tables.add_assistant(code)) }
    start_as(host, code)
    shown = open_table(host, code).texts(css(".seat-name, [href='/account'] .wide-only"))
    expect shown.size == 7
    for name in shown {
      for twin in [
        copy name,
        name.upper_ascii(),
        " {name.lower_ascii()} ",
        name.replace(" ", "   "),
      ] {
        expect anonymous().send(Server.account.join(twin, "a-password")) fails e
          and e.kind is :invalid
      }

      longer = "{name} 2"
      expect joined(longer).send(Server.account.my_name()) == longer
    }
  })
}

test "signing in takes the right password, which its owner can change" with test_tabs {
  play(() => {
    (_, tab) = (joined("Ann"), open_tab("/"))
    sign_in_by_form(tab, "Ann", "a-wrong-one")
    expect tab.is_visible("Those details don't match an account.")
    sign_in_by_form(tab, "Ann", "a-password")
    tab.visit("/account")
    tab.type("Current password", "a-password")
    tab.type("New password", "another-password")
    tab.click("Change password")
    expect tab.is_visible("Your password has been changed.")
  })
}

test "a visitor who follows a table's link watches a rope, joins, and is offered a seat"
    with test_tabs {
  play(() => {
    tab = open_tab("/tables/{table_of([joined("Ann")])}")
    expect tab.has_text(css(".welcome"), "You've been invited to a table.")
    wait(10s)
    expect tab.is_visible("Nothing! The rope comes clean.") and tab.count(css(".gone")) == 6
    join_by_form(tab, "Bo")
    expect tab.is_visible("Play with Ann")
    tab.click("How to play")
    expect tab.has_text(css("dialog"), "A knot pays 1 to 1, and a clean rope pays 3 to 1.")
    expect tab.has_text(
      css("dialog"),
      "challenge one rival who said “left” or “right” on this rope, for 1 to 3 chips",
    )
  })
}
