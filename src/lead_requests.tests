import tasks
import test_tabs { BrowserTab, css }
import server/scenarios { checkpoint, kill, start, wait }
import ./cast { bring_in, Cast, mail_to, with_team }
import ./invitations
import ./main { play }
import ./projects

with scenarios

const day = 24h

fn lead_of(cast: Cast) -> Text? { cast.wren.send(Server.projects.get(cast.id)).lead }

test "only the writer completes a request, and only after 168 hours, even across a restart" {
  play(() => {
    cast = with_team()
    wait(1m)
    since = checkpoint()
    expect cast.wren.send(cast.handing_to("Rae")) fails e and e.kind is :forbidden
    cast.wren.send(cast.asking_for("Rae"))
    completing = cast.completing()

    kill()
    start([])
    wait(168h - 1m)
    expect cast.wren.send(completing) fails e and e.message == "The lead still has time to refuse."
    wait(1m)
    expect lead_of(cast) == "Lee"
    for other in [copy cast.rae, copy cast.lee] {
      expect other.send(completing) fails e and e.kind is :forbidden
    }

    cast.wren.send(completing)
    roles = cast.lee.send(Server.team.get(cast.id)).members.map(member => member.role)
    expect roles == [:writer, :reviewer, :lead, :reviewer] and cast.lead_request() is none
    expect ["wren", "lee", "rae", "sam"].map(name => mail_to(since, name).size) == [0, 2, 1, 0]
    expect mail_to(since, "lee")[0][1].split_text(". ").list() == [
      "Wren has asked to replace you as the lead reviewer of “Home page”",
      "They want Rae (rae@example.com) to lead",
      "Unless you refuse, they can make that change in a week, on 2027-03-08 (UTC).",
    ]
    expect mail_to(since, "lee")[1][1]
      == "Wren has changed the lead reviewer of “Home page”. The lead is now Rae (rae@example.com)."
    expect mail_to(since, "rae")[0][1].split_text(". ").list() == [
      "Wren has made you the lead reviewer of “Home page”",
      "Its reviewers are lee@example.com, rae@example.com, sam@example.com",
      "They can all read every comment.",
    ]
  })
}

test "only the writer asks, for a reviewer who isn't the lead, and no other reviewer cancels" {
  play(() => {
    cast = with_team()
    for other in [copy cast.rae, copy cast.lee] {
      expect other.send(cast.asking_for("Rae")) fails e and e.kind is :forbidden
    }

    expect cast.wren.send(cast.asking_for("Wren")) fails e and e.kind is :not_found
    expect cast.wren.send(cast.asking_for("Lee")) fails e
      and e.message == "They're already the lead."
    cast.wren.send(cast.asking_for("Rae"))
    expect cast.rae.send(cast.canceling()) fails e and e.kind is :forbidden
  })
}

test "a request can be refused or withdrawn after its wait, and the next one waits afresh" {
  play(() => {
    cast = with_team()
    cast.wren.send(cast.asking_for("Rae"))
    wait(day * 8)
    behind = cast.completing()
    (if each(true, false) { cast.lee } else { cast.wren }).send(cast.canceling())
    expect cast.wren.send(behind) fails e and e.message == "That request is no longer open."

    cast.wren.send(cast.asking_for("Rae"))
    expect cast.wren.send(behind) fails e and e.code == "changed_elsewhere"
    wait(168h - 1m)
    expect cast.wren.send(cast.completing()) fails e and e.message.contains("still has time")
    expect lead_of(cast) == "Lee"
    wait(1m)
    cast.wren.send(cast.completing())
  })
}

test "a new request restarts the wait, and ends for good if its reviewer is removed" {
  play(() => {
    cast = with_team()
    cast.wren.send(cast.asking_for("Rae"))
    for_rae = cast.completing()
    wait(day * 6)
    cast.wren.send(cast.asking_for("Sam"))
    for_sam = cast.completing()
    wait(day * 2)
    expect cast.wren.send(for_rae) fails e and e.code == "changed_elsewhere"
    expect cast.wren.send(for_sam) fails e and e.message.contains("still has time")

    cast.lee.send(Server.team.remove(cast.id, cast.id_of("Rae")))
    expect cast.lead_request()?.reviewer == "Sam (sam@example.com)"
    cast.lee.send(Server.team.remove(cast.id, cast.id_of("Sam")))
    bring_in(cast.lee, cast.id, cast.sam)
    expect cast.lead_request() is none
    wait(day * 7)
    expect cast.wren.send(for_sam) fails e and e.message == "That request is no longer open."
  })
}

test "a request ends for good when the lead hands over, even if they get their place back" {
  play(() => {
    cast = with_team()
    cast.wren.send(cast.asking_for("Rae"))
    completing = cast.completing()
    wait(1m)
    since = checkpoint()
    cast.lee.send(cast.handing_to("Sam"))
    expect ["wren", "lee", "rae", "sam"].map(name => mail_to(since, name).size) == [1, 0, 0, 1]
    cast.sam.send(cast.handing_to("Lee"))
    wait(day * 8)
    expect cast.lead_request() is none
    expect cast.wren.send(completing) fails e and e.message == "That request is no longer open."
  })
}

test "of a completion and the lead's answer at once, just one takes effect" {
  play(() => {
    cast = with_team()
    cast.wren.send(cast.asking_for("Rae"))
    wait(168h)
    (answering, answer) = if each(true, false) {
      (cast.canceling(), "Lee")
    } else {
      (cast.handing_to("Sam"), "Sam")
    }

    racing = [(copy cast.wren, cast.completing()), (copy cast.lee, answering)]
    replies = simulate(only: [], () => tasks.map_index(2, i => racing[i].0.post_call(racing[i].1)))
    expect replies.count(reply => reply.status() == 200) == 1
    expect replies.count(reply => reply.status() is 400 | 403) == 1
    expect lead_of(cast) == if replies[0].status() == 200 { "Rae" } else { answer }
  })
}

test "a request counts as one of the writer's invitations, but answering one is never limited" {
  play(() => {
    cast = with_team()
    for _ in 2..=50 { cast.wren.send(cast.asking_for("Rae")) }
    expect cast.wren.send(cast.asking_for("Sam")) fails e
      and e.message.contains("50 invitations a day")
    for _ in 3..=50 {
      cast.lee.send(Server.invitations.invite(cast.id, "kit@example.com"))
    }

    cast.lee.send(cast.canceling())
  })
}

// ## Through the page

fn buttons(tab: BrowserTab) -> List<Text> { tab.texts(css(".lead-request button")) }

test "the lead sees a request on every screen, and the others on the team screen" with test_tabs {
  play(() => {
    cast = with_team()
    wren = cast.wren.open_tab("/projects/{cast.id}/team")
    expect not wren.is_visible("Make Rae the lead") and not wren.is_visible("Request as lead: Lee")
    wren.click("Request as lead: Rae")
    wren.click("Send the request")
    sam = cast.sam.open_tab("/projects/{cast.id}/team")
    lee = cast.lee.open_tab("/projects/{cast.id}/team")
    for tab in [copy wren, copy sam, copy lee] {
      expect tab.is_visible("Wren has asked for Rae (rae@example.com) to take over as lead.")
      expect tab.has_text(css(".lead-request"), "Wren can complete this from Mar 8, 2027, 9:00")
    }

    expect buttons(wren) == ["Withdraw the request", "Complete the request"]
    expect buttons(sam).is_empty()
    for screen in ["", "/rounds", "/write", "/team"] {
      lee.visit("/projects/{cast.id}{screen}")
      expect buttons(lee) == ["Refuse the request"]
    }

    wren.click("Withdraw the request")
    wait(5s)
    for tab in [wren, sam, lee] { expect tab.count(css(".lead-request")) == 0 }
  })
}

test "the writer's button is disabled during the wait, and completes the request after it"
    with test_tabs {
  play(() => {
    cast = with_team()
    cast.wren.send(cast.asking_for("Rae"))
    is_early = each(true, false)
    wait(if is_early { 168h - 1m } else { 168h })
    wren = cast.wren.open_tab("/projects/{cast.id}/team")
    expect wren.is_disabled("Complete the request") == is_early
    wait(45s)
    expect wren.is_disabled("Complete the request") == is_early
    wait(30s)
    wren.click("Complete the request")
    wren.click("Change the lead")
    expect wren.is_visible("Lead reviewer · rae@example.com")
  })
}

test "the writer's press on an old screen doesn't undo the lead's refusal" with test_tabs {
  play(() => {
    cast = with_team()
    cast.wren.send(cast.asking_for("Rae"))
    wait(day * 8)
    wren = cast.wren.open_tab("/projects/{cast.id}/team")
    lee = cast.lee.open_tab("/projects/{cast.id}")
    wren.click("Complete the request")
    wren.set_network(:late_request(2s))  // Her dialog would close once her page had heard.
    wren.click("Change the lead")
    lee.click("Refuse the request")
    wait(5s)
    expect wren.has_text(css("body"), "That request is no longer open.") and lead_of(cast) == "Lee"
  })
}
