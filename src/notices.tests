import server/scenarios { checkpoint, wait }
import ./ballot { change, cut }
import ./cast { mail_to, with_draft }
import ./main { play }
import ./invitations
import ./reviews

with scenarios

test "the writer is mailed once for a round and never for a mark, and reviewers for a draft" {
  play(() => {
    cast = with_draft()
    wait(1m)
    since = checkpoint()
    cast.mark(cast.rae, 1, change("Warmer"))
    expect mail_to(since, "wren").size == 0

    sending = cast.sending()
    for _ in 0..2 { _ = cast.lee.post_call(sending) }
    expect mail_to(since, "wren").size == 1 and mail_to(since, "rae").size == 0
    expect mail_to(since, "wren")[0][1..] == [
      "Lee has sent a round of revisions for “Home page”.",
      "https://app.example/projects/{cast.id}",
    ]

    cast.wren.send(cast.posting("Better"))
    for name in ["lee", "rae", "sam"] { expect mail_to(since, name).size == 1 }
    cast.lee.send(cast.approving())
    expect mail_to(since, "wren").size == 2
    expect mail_to(since, "wren")[1][1] == "Lee has approved “Home page”."
  })
}

test "an invitation is mailed, but nobody can send more than 50 in a day" {
  play(() => {
    (cast, since) = (with_draft(), checkpoint())
    inviting = Server.invitations.invite(cast.id, "kit@example.com")
    for _ in 3..=50 { cast.lee.send(inviting) }
    expect cast.lee.send(inviting) fails e and e.message.contains("50 invitations a day")
    expect mail_to(since, "kit").size == 48
    expect mail_to(since, "kit")[47][1] == "Lee has invited you to review “Home page”."
    wait(24h)
    cast.lee.send(inviting)
  })
}

test "the writer's mail is the same whether or not anyone was overruled, or had finished" {
  play(() => {
    (since, cast) = (checkpoint(), with_draft())
    is_disputed = each(false, true)
    if is_disputed {
      cast.mark(cast.sam, 1, cut("Dreadful"))
      cast.sam.send(Server.reviews.set_finished(cast.id, 1, true))
    }

    cast.mark(cast.rae, 1, change("Warmer"))
    if is_disputed { cast.lee.send(cast.settling(1, change("Warmer"))) }
    cast.lee.send(cast.sending())
    mail = mail_to(since, "wren")
    expect mail.map(lines => lines[0]) == ["Your code to join", "You have a round of revisions"]
    expect mail[1][1..] == [
      "Lee has sent a round of revisions for “Home page”.",
      "https://app.example/projects/{cast.id}",
    ]
  })
}
