import calls { Seen }
import test_tabs { css, open_tab }
import server/scenarios { kill, wait }
import ./account { join_by_form, joined }
import ./cast { start_project, with_team }
import ./main { play }
import ./invitations

with scenarios

test "a writer joins and starts a project, which only they can see" with test_tabs {
  play(() => {
    tab = open_tab("/")
    join_by_form(tab, "Wren")
    expect tab.is_visible("No projects yet")
    tab.click("New project")
    tab.type("What you're writing", "Home page")
    tab.type("Client company", "Acme")
    tab.type("Included rounds", "3")
    tab.type("Fee per extra round", "-5")
    tab.type("Currency", "GBP")
    tab.click("Start project")
    expect tab.is_visible("Enter a fee from 0 to 100,000.")

    tab.type("Fee per extra round", "120.50")
    tab.click("Start project")
    tab.click("Projects")
    expect tab.is_visible("For Acme, by Wren")
    expect tab.is_visible("3 of 3 included rounds left") and tab.is_visible("Then £120.50 a round")
    expect tab.count(css(".pip.left")) == 3
    expect joined("Mal").send(Server.projects.list()).is_empty()
  })
}

test "signing out clears every tab" with test_tabs {
  play(() => {
    tab = open_tab("/")
    join_by_form(tab, "Wren")
    open_tab("/").click("Sign out")
    expect tab.is_visible("Sign in") and not tab.is_visible("Your projects")
  })
}

const first_terms = Terms { included_rounds: 2, extra_fee: 150 }

test "agreed terms can't get worse, and the client can't improve them for themselves" {
  play(() => {
    cast = with_team()
    for worse in [
      Terms { ..first_terms, included_rounds: 1 },
      Terms { included_rounds: 9, extra_fee: 150.01 },
    ] {
      changing = Server.projects.change_terms(cast.id, Edit.of(first_terms, worse))
      expect cast.wren.send(changing) fails e and e.message.contains("can only add rounds")
    }

    better = Edit.of(first_terms, Terms { ..first_terms, included_rounds: 9 })
    expect cast.lee.send(Server.projects.change_terms(cast.id, better)) fails e
      and e.kind is :forbidden
  })
}

test "a lead can't be signed up to terms that changed after they looked" {
  play(() => {
    (wren, lee) = (joined("Wren"), joined("Lee"))
    id = start_project(wren)
    wren.send(Server.invitations.invite(id, "lee@example.com"))
    seen = Seen.of(lee.send(Server.invitations.mine())[0])
    _ = wren.send(Server.projects.change_terms(id, Edit.of(first_terms, Terms {
      ..first_terms,
      extra_fee: 900,
    })))

    expect lee.send(Server.invitations.accept(seen)) fails e and e.code == "changed_elsewhere"
  })
}

test "one person can add 100 projects and drafts in a day, and no more" {
  play(() => {
    cast = with_team()
    for _ in 1..40 { _ = start_project(cast.wren) }
    for _ in 0..60 { cast.wren.send(cast.posting("Again")) }
    kill()
    scenarios.start([])

    refusal = "You can add 100 projects and drafts a day. Try again tomorrow."
    expect start_project(cast.wren) fails e and e.message == refusal
    expect cast.wren.send(cast.posting("Again")) fails e and e.message == refusal
    _ = start_project(cast.lee)
    wait(24h)
    cast.wren.send(cast.posting("Again"))
  })
}

// Each project was started that long after 1970 began, or has no line.
fn titles_in_order(started: [(Str, Duration?)]) -> List<Text> {
  overviews = started.map(((title, after)) => Overview {
    id: title,
    title,
    client: "Acme",
    writer: "Wren",
    lead: none,
    lead_request: none,
    progress: Progress {},
    role: :writer,
    allowed: [],
    terms: first_terms,
    currency: :usd,
    rounds_left: 2,
    activity: after.map(time => Activity {
      name: "Wren",
      deed: :started,
      at: Moment.epoch() + time,
    }),
  })

  by_activity(overviews).map(it => it.title)
}

test "the latest project is first, equal times go by title, and those with no line come last" {
  expect titles_in_order([("Home page", 0s), ("Brochure", 0s), ("Catalog", 1m)])
    == ["Catalog", "Brochure", "Home page"]
  expect titles_in_order([("Brochure", 0s), ("Home page", 1ms)]) == ["Home page", "Brochure"]
  expect titles_in_order([("Flyer", 0s), ("Été", 0s), ("advert", 0s)]) == ["advert", "Été", "Flyer"]
  expect titles_in_order([("B", none), ("A", none), ("D", -1h), ("C", 1_000_000h)])
    == ["C", "D", "A", "B"]
  expect titles_in_order([]).is_empty()
}
