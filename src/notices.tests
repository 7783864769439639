import server/scenarios { Checkpoint, checkpoint, last_as_reply, wait }
import ./ballot { change, cut }
import ./cast { with_draft }
import ./main { play }
import ./invitations
import ./reviews

with scenarios

fn mail_count(since: Checkpoint, name: Str) -> Int {
  wait(1m)
  since.outgoing_calls("MAIL {name}@example.com").size
}

fn last_mail(since: Checkpoint, name: Str) -> List<Text> {
  body = last_as_reply(since.outgoing_calls("MAIL {name}@example.com")).body
  body.lines().filter(line => not line.is_empty()).map(line => Text(line))
}

// The subject and the lines of each mail that they've been sent.
pub fn mail_to(since: Checkpoint, name: Str) -> List<List<Text>> {
  wait(1m)
  since.outgoing_calls("MAIL {name.lower_ascii()}@example.com").map(sent => {
    lines = sent.body.lines().filter(line => not line.is_empty()).map(line => Text(line))
    [sent.header("subject")] + lines
  })
}

test "the writer is mailed once for a round and never for a mark, and reviewers for a draft" {
  play(() => {
    cast = with_draft()
    wait(1m)
    since = checkpoint()
    cast.mark(cast.rae, 1, change("Warmer"))
    expect mail_count(since, "wren") == 0

    sending = cast.sending()
    for _ in 0..2 { _ = cast.lee.post_call(sending) }
    expect mail_count(since, "wren") == 1 and mail_count(since, "rae") == 0
    expect last_mail(since, "wren") == [
      "Lee has sent a round of revisions for “Home page”.",
      "https://app.example/projects/{cast.id}",
    ]

    cast.wren.send(cast.posting("Better"))
    for name in ["lee", "rae", "sam"] { expect mail_count(since, name) == 1 }
    cast.lee.send(cast.approving())
    expect mail_count(since, "wren") == 2
    expect last_mail(since, "wren")[0] == "Lee has approved “Home page”."
  })
}

test "an invitation is mailed, but nobody can send more than 50 in a day" {
  play(() => {
    (cast, since) = (with_draft(), checkpoint())
    inviting = Server.invitations.invite(cast.id, "kit@example.com")
    for _ in 3..=50 { cast.lee.send(inviting) }
    expect cast.lee.send(inviting) fails e and e.message.contains("50 invitations a day")
    expect mail_count(since, "kit") == 48
    expect last_mail(since, "kit")[0] == "Lee has invited you to review “Home page”."
    wait(24h)
    cast.lee.send(inviting)
  })
}

test "the writer's mail is the same whether or not anyone was overruled, or had finished" {
  play(() => {
    (since, cast) = (checkpoint(), with_draft())
    is_disputed = each(false, true)
    if is_disputed {
      cast.mark(cast.sam, 1, cut("Dreadful"))
      cast.sam.send(Server.reviews.set_finished(cast.id, 1, true))
    }

    cast.mark(cast.rae, 1, change("Warmer"))
    if is_disputed { cast.lee.send(cast.settling(1, change("Warmer"))) }
    cast.lee.send(cast.sending())
    mail = mail_to(since, "wren")
    expect mail.map(lines => lines[0]) == ["Your code to join", "You have a round of revisions"]
    expect mail[1][1..] == [
      "Lee has sent a round of revisions for “Home page”.",
      "https://app.example/projects/{cast.id}",
    ]
  })
}
