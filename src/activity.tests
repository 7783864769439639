import calls { Edit, ExportCall }
import tasks
import test_tabs { BrowserTab, css }
import server/scenarios { kill, move_clock, start, TestClient, wait }
import ./account { joined }
import ./ballot { change, cut, keep }
import ./cast { bring_in, Cast, start_project, with_careless_draft, with_draft, with_team }
import ./main { play }
import ./project { Title }
import ./projects
import ./reviews
import ./team
import ./terms { Terms }
import ./invitations

with scenarios

// A scene starts just after 9:00 on March 1.
fn set_clock(hour: Int, minute: Int) {
  move_clock(Clock.now().round_down(24h) + 1h * hour + 1m * minute - Clock.now())
}

// The time is written as "9:00 AM".
fn line(deed: Str, time: Str) -> Text { "{deed} · Mar 1, 2027, {time}" }

// A browser may put a narrow space before AM and PM.
fn lines(tab: BrowserTab) -> List<Text> {
  tab.texts(css(".activity")).map(text => text.replace("\u{202f}", " "))
}

// The tabs aren't reloaded.
fn expect_line(tabs: [BrowserTab], deed: Str, time: Str) {
  wait(2s)
  for tab in tabs { expect lines(tab) == [line(deed, time)] }
}

fn titles(tab: BrowserTab) -> List<Text> { tab.texts(css(".project h2")) }

fn open_all_lists(cast: Cast) -> List<BrowserTab> {
  [cast.wren.open_tab("/"), cast.lee.open_tab("/"), cast.rae.open_tab("/"), cast.sam.open_tab("/")]
}

test "a start and a post are activity, and a change to the team or the terms isn't" with test_tabs {
  play(() => {
    (wren, lee) = (joined("Wren"), joined("Lee"))
    id = start_project(wren)
    tabs = [wren.open_tab("/"), lee.open_tab("/")]
    expect_line(tabs[..1], "Wren started the project", "9:00 AM")

    set_clock(9, 10)
    bring_in(wren, id, lee)
    set_clock(9, 20)
    terms = wren.send(Server.projects.get(id)).terms
    better = Edit.of(terms, Terms { ..terms, included_rounds: 3 })
    _ = wren.send(Server.projects.change_terms(id, better))
    expect_line(tabs, "Wren started the project", "9:00 AM")

    set_clock(9, 30)
    cast = Cast { id, wren, lee, rae: joined("Rae"), sam: joined("Sam") }
    cast.wren.send(cast.posting("Anvils that last."))
    expect_line(tabs, "Wren posted draft 1", "9:30 AM")
  })
}

test "everyone is told of a send-back, the next post and the approval" with test_tabs {
  play(() => {
    cast = with_careless_draft()
    tabs = open_all_lists(cast)
    set_clock(11, 0)
    cast.lee.send(cast.sending_back([3]))
    expect_line(tabs, "Lee sent back draft 2", "11:00 AM")

    set_clock(11, 30)
    cast.wren.send(cast.posting("Anvils that last."))
    expect_line(tabs, "Wren posted draft 3", "11:30 AM")

    set_clock(12, 0)
    cast.lee.send(cast.approving())
    expect_line(tabs, "Lee approved draft 3", "12:00 PM")

    // It's who did it, and not who leads now.
    cast.lee.send(cast.handing_to("Rae"))
    expect_line(tabs, "Lee approved draft 3", "12:00 PM")
  })
}

test "the project that moved last comes first, below any invitation" with test_tabs {
  play(() => {
    cast = with_team()
    set_clock(9, 1)
    _ = start_project(cast.wren, title: "Catalog")
    wren = cast.wren.open_tab("/")
    expect titles(wren) == ["Catalog", "Home page"]

    cast.lee.send(Server.invitations.invite(start_project(cast.lee), "wren@example.com"))
    cast.wren.send(cast.posting("Anvils that last."))
    wait(2s)
    expect wren.texts(css("h2"))
      == ["Lee invites you to lead the review of “Home page”", "Home page", "Catalog"]
    expect lines(wren)
      == [line("Wren posted draft 1", "9:01 AM"), line("Wren started the project", "9:01 AM")]
  })
}

// The first drafts of "Home page" and "Brochure" were posted at 9:00 and 9:30.
fn with_two_drafts() -> Cast {
  cast = with_draft()
  brochure = cast.second_project(reviewers: [copy cast.rae, copy cast.sam])
  set_clock(9, 30)
  cast.wren.send(brochure.posting("Our anvils."))
  cast
}

test "a mark moves its project up for the reviewers and not the writer, even after a restart"
    with test_tabs {
  play(() => {
    cast = with_two_drafts()
    (wren, lee) = (cast.wren.open_tab("/"), cast.lee.open_tab("/"))
    expect titles(lee) == ["Brochure", "Home page"]

    set_clock(10, 0)
    cast.mark(cast.rae, 2, change("It was 1952"))
    wait(2s)
    brochure = line("Wren posted draft 1", "9:30 AM")
    for is_restarted in [false, true] {
      if is_restarted {
        kill()
        start([])
        wren.reload()
        lee.reload()
      }

      expect titles(lee) == ["Home page", "Brochure"]
      expect lines(lee) == [line("Rae marked draft 1", "10:00 AM"), brochure]
      expect not lee.screen().contains("1952")
      expect titles(wren) == ["Brochure", "Home page"]
      expect lines(wren) == [brochure, line("Wren posted draft 1", "9:00 AM")]
    }
  })
}

test "the reviewers are told of each step of a review, and the writer only of its round"
    with test_tabs {
  play(() => {
    cast = with_draft()
    tabs = open_all_lists(cast)
    (writer, reviewers) = (tabs[..1], tabs[1..])
    set_clock(10, 0)
    cast.mark(cast.rae, 2, cut())
    expect_line(reviewers, "Rae marked draft 1", "10:00 AM")
    set_clock(10, 10)
    cast.mark(cast.sam, 2, keep())
    expect_line(reviewers, "Sam marked draft 1", "10:10 AM")
    set_clock(10, 20)
    cast.lee.send(cast.settling(2, cut()))
    expect_line(reviewers, "Lee settled a paragraph of draft 1", "10:20 AM")
    set_clock(10, 30)
    cast.sam.send(Server.reviews.set_finished(cast.id, 1, true))
    expect_line(reviewers, "Sam finished reviewing draft 1", "10:30 AM")
    expect_line(writer, "Wren posted draft 1", "9:00 AM")
    set_clock(10, 40)
    cast.lee.send(cast.sending())
    expect_line(tabs, "Lee sent round 1", "10:40 AM")
  })
}

test "a repeated mark, a refusal and a removal aren't activity, and removing a mark is"
    with test_tabs {
  play(() => {
    cast = with_draft()
    tabs = [cast.lee.open_tab("/")]
    set_clock(10, 0)
    cast.mark(cast.rae, 2, cut())
    set_clock(10, 10)
    cast.mark(cast.sam, 2, keep())

    set_clock(10, 20)
    cast.mark(cast.sam, 2, keep())
    cast.mark(cast.sam, 2, keep(" "))
    cast.mark(cast.rae, 3, none)
    expect cast.lee.send(cast.sending()) fails e and e.message.contains("disagreement")
    cast.lee.send(Server.team.remove(cast.id, cast.id_of("Sam")))
    expect_line(tabs, "Sam marked draft 1", "10:10 AM")

    set_clock(10, 30)
    cast.mark(cast.rae, 2, none)
    expect_line(tabs, "Rae marked draft 1", "10:30 AM")
  })
}

test "taking back a pick or a finish is activity, and repeating any of those isn't" with test_tabs {
  play(() => {
    cast = with_draft()
    tabs = [cast.rae.open_tab("/")]
    for hour, is_done in [true, false] {
      pick = if is_done { some(cut()) } else { none }
      for minute in [0, 10] {
        set_clock(10 + hour, minute)
        cast.lee.send(cast.settling(2, pick))
      }

      picked = if is_done { "settled a paragraph of" } else { "took back a pick on" }
      expect_line(tabs, "Lee {picked} draft 1", "{10 + hour}:00 AM")
      for minute in [20, 30] {
        set_clock(10 + hour, minute)
        cast.sam.send(Server.reviews.set_finished(cast.id, 1, is_done))
      }

      finished = if is_done { "finished" } else { "went back to" }
      expect_line(tabs, "Sam {finished} reviewing draft 1", "{10 + hour}:20 AM")
    }
  })
}

fn latest_for(person: TestClient) -> Activity {
  person.send(Server.projects.list())[0].activity else panic("it was started in this scene")
}

// If the clock is set back by this little, the store gives each change the last one's time.
const brief_setback = 2s

test "projects that were started at the same instant go by title" with test_tabs {
  play(() => {
    wren = joined("Wren")
    (first, second): (Title, Title) = each(("Home page", "Brochure"), ("Brochure", "Home page"))
    move_clock(-brief_setback)
    _ = start_project(wren, title: first)
    _ = start_project(wren, title: second)
    set_clock(9, 1)
    _ = start_project(wren, title: "Catalog")
    listed = wren.send(Server.projects.list())
    expect listed[1].activity == listed[2].activity
    expect titles(wren.open_tab("/")) == ["Catalog", "Brochure", "Home page"]
  })
}

test "the line tells of what came second, at the same instant or even at an earlier one" {
  play(() => {
    cast = with_team()
    setback = each(brief_setback, 1h)
    move_clock(-setback)
    cast.wren.send(cast.posting("Anvils that last."))
    steps: List<(TestClient, ExportCall<()>, Deed)> = [
      (cast.rae, cast.marking(cast.rae, 1, cut()), :reviewed(1, :marked)),
      (cast.sam, Server.reviews.set_finished(cast.id, 1, true), :reviewed(1, :finished)),
      (cast.wren, cast.posting("Better"), :posted(2)),
    ]
    for (person, call, deed) in steps {
      earlier = latest_for(cast.lee)
      move_clock(-setback)
      person.send(call)
      shown = latest_for(cast.lee)
      expect shown.deed == deed
      expect if setback == brief_setback { shown.at == earlier.at } else { shown.at < earlier.at }
    }
  })
}

test "when reviewers act at once, the line pairs one of them with their own deed" {
  play(() => {
    cast = with_draft()
    callers = [copy cast.lee, copy cast.rae, copy cast.sam]
    racing = [
      cast.settling(1, cut()),
      cast.marking(cast.rae, 2, keep()),
      Server.reviews.set_finished(cast.id, 1, true),
    ]
    simulate(only: [], () => { _ = tasks.map_index(3, i => callers[i].send(racing[i])) })
    shown = latest_for(cast.lee)
    expect (shown.name, shown.deed) is ("Lee", :reviewed(1, :settled))
      | ("Rae", :reviewed(1, :marked))
      | ("Sam", :reviewed(1, :finished))
    expect latest_for(cast.rae) == shown and latest_for(cast.sam) == shown
  })
}

test "a line with a long name fits on a phone" with test_tabs {
  set_time_limit(2m)
  play(() => {
    cast = with_draft()
    name = "W".repeat(60)
    newcomer = joined(name)
    bring_in(cast.lee, cast.id, newcomer)
    newcomer.send(Server.reviews.set_finished(cast.id, 1, true))
    lee = cast.lee.open_tab("/")
    lee.resize(320, 568)
    expect lines(lee) == [line("{name} finished reviewing draft 1", "9:00 AM")]
    for target in ["html", ".project", ".activity"] {
      expect not lee.overflows_horizontally(css(target))
    }
  })
}
