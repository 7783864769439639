import test_tabs { css, open_tab }
import server/scenarios
import ./account { join_by_form, joined }
import ./main { play }

with scenarios

test "a writer joins and starts a project, which only they can see" with test_tabs {
  play(() => {
    tab = open_tab("/")
    join_by_form(tab, "Wren")
    expect tab.is_visible("No projects yet")
    tab.click("New project")
    tab.type("What you're writing", "Home page")
    tab.type("Client company", "Acme")
    tab.type("Included rounds", "3")
    tab.type("Fee per extra round", "-5")
    tab.type("Currency", "GBP")
    tab.click("Start project")
    expect tab.is_visible("Enter a fee from 0 to 100,000.")

    tab.type("Fee per extra round", "120.50")
    tab.click("Start project")
    tab.click("Projects")
    expect tab.is_visible("For Acme, by Wren")
    expect tab.is_visible("3 of 3 included rounds left") and tab.is_visible("Then £120.50 a round")
    expect tab.count(css(".pip.left")) == 3
    expect joined("Mal").send(Server.projects.list()).is_empty()
  })
}

test "signing out clears every tab" with test_tabs {
  play(() => {
    tab = open_tab("/")
    join_by_form(tab, "Wren")
    open_tab("/").click("Sign out")
    expect tab.is_visible("Sign in") and not tab.is_visible("Your projects")
  })
}
