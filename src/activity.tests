import calls { Edit }
import test_tabs { BrowserTab, css }
import server/scenarios { wait }
import ./account { joined }
import ./cast { bring_in, Cast, start_project, with_careless_draft, with_team }
import ./main { play }
import ./projects
import ./terms { Terms }
import ./invitations

with scenarios

// A scene starts just after 9:00 on March 1.
fn wait_until(hour: Int, minute: Int) {
  wait(Clock.now().round_down(24h) + 1h * hour + 1m * minute - Clock.now())
}

// The time is written as "9:00 AM".
fn line(deed: Str, time: Str) -> Text { "{deed} · Mar 1, 2027, {time}" }

// A browser may put a narrow space before AM and PM.
fn lines(tab: BrowserTab) -> List<Text> {
  tab.texts(css(".activity")).map(text => text.replace("\u{202f}", " "))
}

// The tabs aren't reloaded.
fn expect_line(tabs: [BrowserTab], deed: Str, time: Str) {
  wait(2s)
  for tab in tabs { expect lines(tab) == [line(deed, time)] }
}

fn titles(tab: BrowserTab) -> List<Text> { tab.texts(css(".project h2")) }

fn open_all_lists(cast: Cast) -> List<BrowserTab> {
  [cast.wren.open_tab("/"), cast.lee.open_tab("/"), cast.rae.open_tab("/"), cast.sam.open_tab("/")]
}

test "a start and a post are activity, and a change to the team or the terms isn't" with test_tabs {
  play(() => {
    (wren, lee) = (joined("Wren"), joined("Lee"))
    id = start_project(wren)
    tabs = [wren.open_tab("/"), lee.open_tab("/")]
    expect_line(tabs[..1], "Wren started the project", "9:00 AM")

    wait_until(9, 10)
    bring_in(wren, id, lee, "Lee")
    wait_until(9, 20)
    terms = wren.send(Server.projects.get(id)).terms
    better = Edit.of(terms, Terms { ..terms, included_rounds: 3 })
    _ = wren.send(Server.projects.change_terms(id, better))
    expect_line(tabs, "Wren started the project", "9:00 AM")

    wait_until(9, 30)
    cast = Cast { id, wren, lee, rae: joined("Rae"), sam: joined("Sam") }
    cast.wren.send(cast.posting("Anvils that last."))
    expect_line(tabs, "Wren posted draft 1", "9:30 AM")
  })
}

test "everyone is told of a send-back, the next post and the approval" with test_tabs {
  play(() => {
    cast = with_careless_draft()
    tabs = open_all_lists(cast)
    wait_until(11, 0)
    cast.lee.send(cast.sending_back([3]))
    expect_line(tabs, "Lee sent back draft 2", "11:00 AM")

    wait_until(11, 30)
    cast.wren.send(cast.posting("Anvils that last."))
    expect_line(tabs, "Wren posted draft 3", "11:30 AM")

    wait_until(12, 0)
    cast.lee.send(cast.approving())
    expect_line(tabs, "Lee approved draft 3", "12:00 PM")

    // It's who did it, and not who leads now.
    cast.lee.send(cast.handing_to("Rae"))
    expect_line(tabs, "Lee approved draft 3", "12:00 PM")
  })
}

test "the project that moved last comes first, below any invitation" with test_tabs {
  play(() => {
    cast = with_team()
    wait_until(9, 1)
    _ = start_project(cast.wren, title: "Catalog")
    wren = cast.wren.open_tab("/")
    expect titles(wren) == ["Catalog", "Home page"]

    cast.lee.send(Server.invitations.invite(start_project(cast.lee), "wren@example.com"))
    cast.wren.send(cast.posting("Anvils that last."))
    wait(2s)
    expect wren.texts(css("h2"))
      == ["Lee invites you to lead the review of “Home page”", "Home page", "Catalog"]
    expect lines(wren)
      == [line("Wren posted draft 1", "9:01 AM"), line("Wren started the project", "9:01 AM")]
  })
}
