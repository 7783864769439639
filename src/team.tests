import test_tabs { css }
import server/scenarios { becomes_true, checkpoint, wait }
import ./account { joined }
import ./cast { bring_in, mail_to, start_project, with_team }
import ./main { play }
import ./projects

with scenarios

test "only a reviewer can be made the lead, and only by the lead" {
  play(() => {
    cast = with_team()
    promoting = Server.team.make_lead(cast.id, cast.id_of("Rae"))
    expect cast.rae.send(promoting) fails e and e.kind is :forbidden
    expect cast.wren.send(promoting) fails e and e.kind is :forbidden
    expect cast.lee.send(Server.team.make_lead(cast.id, cast.id_of("Wren"))) fails e
      and e.message == "They aren't a reviewer on this project."
    cast.lee.send(promoting)
    roles = cast.lee.send(Server.team.get(cast.id)).members.map(member => member.role)
    expect roles == [:writer, :reviewer, :lead, :reviewer]
  })
}

test "the writer can't take the lead's place back for a second account of their own" {
  play(() => {
    (wren, twin, lee) = (joined("Wren"), joined("Twin"), joined("Lee"))
    id = start_project(wren)
    bring_in(wren, id, twin)
    bring_in(twin, id, lee)
    [_, twin_id, lee_id] = wren.send(Server.team.get(id)).members.map(it => it.id) else never
    twin.send(Server.team.make_lead(id, lee_id))
    expect wren.send(Server.team.make_lead(id, twin_id)) fails e and e.kind is :forbidden
    expect lee.send(Server.projects.get(id)).role == :lead
  })
}

test "a hand-over mails the new lead and the writer, unless it changes nothing" {
  play(() => {
    cast = with_team()
    wait(1m)
    since = checkpoint()
    for name in ["Lee", "Sam"] { cast.lee.send(cast.handing_to(name)) }
    expect ["wren", "lee", "rae", "sam"].map(name => mail_to(since, name).size) == [1, 0, 0, 1]
    expect mail_to(since, "wren")[0][1]
      == "Lee has changed the lead reviewer of “Home page”. The lead is now Sam (sam@example.com)."
    expect mail_to(since, "sam")[0][1].split_text(". ").list() == [
      "Lee has made you the lead reviewer of “Home page”",
      "Its reviewers are lee@example.com, rae@example.com, sam@example.com",
      "They can all read every comment.",
    ]
  })
}

test "a hand-over counts as one of the lead's 50 invitations for the day" {
  play(() => {
    cast = with_team()
    for _ in 3..=50 {
      cast.lee.send(cast.handing_to("Rae"))
      cast.rae.send(cast.handing_to("Lee"))
    }

    wait(1m)
    since = checkpoint()
    expect cast.lee.send(cast.handing_to("Rae")) fails e
      and e.message.contains("50 invitations a day")
    wait(24h)
    cast.lee.send(cast.handing_to("Rae"))
    expect mail_to(since, "rae").size == 1  // The refused one left no mail behind.
  })
}

test "a former lead who is removed loses the project, and the invitations that they sent" {
  play(() => {
    cast = with_team()
    cast.lee.send(Server.invitations.invite(cast.id, "lee-at-home@example.com"))
    removing = Server.team.remove(cast.id, cast.id_of("Lee"))
    expect cast.lee.send(removing) fails e and e.message == "Make someone else the lead first."
    cast.lee.send(Server.team.make_lead(cast.id, cast.id_of("Rae")))
    cast.rae.send(Server.invitations.invite(cast.id, "kit@example.com"))
    expect cast.wren.send(removing) fails e and e.kind is :forbidden
    expect cast.sam.send(removing) fails e and e.kind is :forbidden
    cast.rae.send(removing)
    expect cast.lee.send(Server.team.get(cast.id)) fails e and e.kind is :not_found
    expect cast.rae.send(Server.team.get(cast.id)).invited == ["kit@example.com"]
  })
}

// ## Through the page

test "the writer invites a lead, who sees the terms and takes over the inviting" with test_tabs {
  play(() => {
    writer = joined("Wren")
    wren = writer.open_tab("/projects/{start_project(writer)}/team")
    wren.type("Their email", "lee@example.com")
    wren.click("Invite")

    lee = joined("Lee").open_tab("/")
    expect lee.is_visible("Wren invites you to lead the review of “Home page”")
    expect lee.is_visible("Acme has 2 revision rounds included, then pays $150.00 a round.")
    lee.click("Accept")
    lee.click("Home page")
    lee.click("Team")
    expect lee.is_visible("Invite a reviewer")
    expect becomes_true(5s, () => not wren.is_visible("Their email"))
  })
}

test "the lead withdraws an invitation, removes a reviewer and hands over" with test_tabs {
  play(() => {
    cast = with_team()
    lee = cast.lee.open_tab("/projects/{cast.id}/team")
    lee.type("Their email", "kit@example.com")
    lee.click("Invite")
    lee.click("Withdraw the invitation to kit@example.com")
    lee.click("Remove Sam")
    lee.click("Remove them")
    lee.click("Make Rae the lead")
    lee.click("Change the lead")
    expect lee.texts(css("li small")) == [
      "Writer · wren@example.com",
      "Reviewer · lee@example.com",
      "Lead reviewer · rae@example.com",
    ]
    expect lee.count(css("main button")) == 0
  })
}

test "a draft waits for a lead, who declines and then accepts a second invitation" with test_tabs {
  play(() => {
    (writer, lead) = (joined("Wren"), joined("Lee"))
    id = start_project(writer)
    wren = writer.open_tab("/projects/{id}/write")
    wren.type("Copy", "Anvils that last.")
    wren.click("Post draft 1")
    warning = "Nobody at Acme has joined yet."
    expect wren.is_visible("Waiting for a lead to join") and wren.has_text(css("main"), warning)

    inviting = Server.invitations.invite(id, "lee@example.com")
    writer.send(inviting)
    lee = lead.open_tab("/")
    lee.click("Decline")
    expect lee.is_visible("No projects yet") and writer.send(Server.team.get(id)).invited.is_empty()

    writer.send(inviting)
    wait(5s)
    lee.click("Accept")
    wait(5s)
    expect lee.is_visible("Your team is reviewing draft 1")
    expect wren.is_visible("Acme is reviewing draft 1") and not wren.has_text(css("main"), warning)
  })
}
