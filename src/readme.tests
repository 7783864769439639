// The example in README.md, press for press.
import test_tabs { BrowserTab, open_tab }
import server/scenarios
import ./account { join_by_form, sign_in_by_form }
import ./main { play }
import ./screens { shown }

fn click_each(tab: BrowserTab, labels: [Str]) {
  for label in labels { tab.click(label) }
}

test "three people take turns in one window, and the writer reads the settled round"
    with scenarios, test_tabs {
  play(() => {
    tab = open_tab("/")
    join_by_form(tab, "Wren")
    tab.click("New project")
    tab.type("What you're writing", "Home page")
    tab.type("Client company", "Acme")
    tab.type("Fee per extra round", "150")
    tab.click("Start project")
    tab.type("Their email", "lee@example.com")
    click_each(tab, ["Invite", "Draft", "Write draft 1"])
    tab.type("Copy", "Anvils that last.\n\nSince 1949.")
    click_each(tab, ["Post draft 1", "Sign out"])

    join_by_form(tab, "Lee")
    click_each(tab, ["Accept", "Home page", "Change paragraph 2"])
    tab.type("Comment", "It was 1952")
    click_each(tab, ["Save my mark", "Team"])
    tab.type("Their email", "rae@example.com")
    click_each(tab, ["Invite", "Sign out"])

    join_by_form(tab, "Rae")
    click_each(tab, ["Accept", "Home page", "Cut paragraph 2"])
    expect tab.is_visible("1 disagreement to settle")
    tab.click("Sign out")

    sign_in_by_form(tab, "Lee", "a-password")
    click_each(tab, ["Home page", "Use this: Lee on paragraph 2", "Send round 1", "Send to Wren"])
    tab.click("Sign out")

    sign_in_by_form(tab, "Wren", "a-password")
    tab.click("Home page")
    expect tab.is_visible("1 of 2 included rounds left")
    expect shown(tab, ".round-list") == "¶ 2|Change|It was 1952|Since 1949."
    expect tab.is_visible("Keep the other paragraph as written.")
  })
}
