import server/scenarios { anonymous }
import ./account { joined }
import ./cast { start_project, with_team }
import ./main { play }
import ./projects
import ./team

with scenarios

test "an invitation waits for its address to join, however that was typed" {
  play(() => {
    wren = joined("Wren")
    id = start_project(wren)
    wren.send(Server.invitations.invite(id, " LEE@Example.com "))
    (lee, mal) = (joined("Lee"), joined("Mal"))
    accepting = Server.invitations.accept(Seen.of(lee.send(Server.invitations.mine())[0]))
    expect lee.send(Server.projects.get(id)) fails e and e.kind is :not_found
    expect mal.send(Server.invitations.mine()).is_empty()
    expect mal.send(accepting) fails e and e.kind is :not_found
    lee.send(accepting)
    expect lee.send(Server.projects.get(id)).role == :lead
    expect lee.send(Server.invitations.mine()).is_empty()
  })
}

test "an invitation ends if it's replaced, withdrawn or declined" {
  play(() => {
    (wren, lee) = (joined("Wren"), joined("Lee"))
    id = start_project(wren)
    wren.send(Server.invitations.invite(id, "lee@example.com"))
    accepting = Server.invitations.accept(Seen.of(lee.send(Server.invitations.mine())[0]))
    match each("replaced", "withdrawn", "declined") {
      "replaced" => wren.send(Server.invitations.invite(id, "leigh@example.com"))
      "withdrawn" => wren.send(Server.invitations.withdraw(id, "lee@example.com"))
      else => lee.send(Server.invitations.decline(id))
    }

    expect lee.send(accepting) fails e and e.message == "That invitation is no longer open."
  })
}

test "once there's a lead, nobody else can invite, and the writer can't be invited" {
  play(() => {
    cast = with_team()
    for other in [copy cast.wren, copy cast.rae] {
      expect other.send(Server.invitations.invite(cast.id, "mal@example.com")) fails e
        and e.message == "Only the lead reviewer chooses who reviews."
    }

    expect cast.lee.send(Server.invitations.invite(cast.id, "WREN@example.com")) fails e
      and e.message == "They're already on this project."
    expect cast.lee.send(Server.invitations.invite(cast.id, "wren")) fails e and e.kind is :invalid
  })
}

test "an invitation still works after its sender has handed over the lead" {
  play(() => {
    (cast, kit) = (with_team(), joined("Kit"))
    cast.lee.send(Server.invitations.invite(cast.id, "kit@example.com"))
    cast.lee.send(Server.team.make_lead(cast.id, cast.id_of("Rae")))
    kit.send(Server.invitations.accept(Seen.of(kit.send(Server.invitations.mine())[0])))
    expect kit.send(Server.projects.get(cast.id)).role == :reviewer
  })
}

test "open invitations count toward the limit on reviewers" {
  play(() => {
    cast = with_team()
    for n in 4..=12 {
      cast.lee.send(Server.invitations.invite(cast.id, "{n}@example.com"))
    }

    expect cast.lee.send(Server.invitations.invite(cast.id, "13@example.com")) fails e
      and e.message == "A project can have up to 12 reviewers."
    expect cast.lee.send(Server.team.get(cast.id)).invited.size == 9
  })
}

test "someone with a look-alike address doesn't get another's invitation" {
  play(() => {
    wren = joined("Wren")
    wren.send(Server.invitations.invite(start_project(wren), "sam@example.com"))
    expect joined("ſam").send(Server.invitations.mine()).is_empty()
  })
}

test "someone sees an invitation only if its address couldn't be another account's" {
  play(() => {
    (invited, joining) = each(
      ("kit", "\u{212a}it"),
      ("\u{212a}it", "kit"),
      ("ſam", "sam"),
      ("ida", "İda"),
      ("ida", "ıda"),
      ("ross", "roß"),
      ("émile", "Émile"),
      ("ΝΊΚΟΣ", "νίκος"),
    )
    wren = joined("Wren")
    wren.send(Server.invitations.invite(start_project(wren), "{invited}@example.com"))
    offers = joined(joining).send(Server.invitations.mine())
    signing_in = Server.account.sign_in("{invited}@example.com", "a-password")
    is_theirs = anonymous().post_call(signing_in).status() == 200
    expect offers.size == if is_theirs { 1 } else { 0 }
  })
}
