import tasks
import server/scenarios { kill, start }
import ./ballot { change, cut, keep }
import ./cast { Cast, with_draft }
import ./history { Fate }
import ./main { play }
import ./projects
import ./drafts

with scenarios

fn rounds_left(team: Cast) -> Int { team.wren.send(Server.projects.get(team.id)).rounds_left }

fn writers_list(team: Cast) -> List<Item>? {
  team.wren.send(Server.drafts.get(team.id, none))?.round?.items
}

test "a round waits for its disagreements, and then the writer gets only what was chosen" {
  play(() => {
    team = with_draft()
    team.mark(team.rae, 1, keep("Lovely"))
    team.mark(team.rae, 2, keep())
    team.mark(team.rae, 4, change("Softer"))
    team.mark(team.sam, 4, cut("Pushy"))
    for ending in [team.sending(), team.approving()] {
      expect team.lee.send(ending) fails e
        and e.message == "Paragraph 4 has a disagreement to settle first."
    }

    team.lee.send(team.settling(4, change("Softer")))
    expect writers_list(team) is none and rounds_left(team) == 2
    team.lee.send(team.sending())
    expect rounds_left(team) == 1
    expect writers_list(team) == [
      Item { paragraph: 1, instruction: keep("Lovely") },
      Item { paragraph: 4, instruction: change("Softer") },
    ]
    expect team.sam.send(team.marking(team.sam, 3, cut())) fails e
      and e.message.contains("already been sent")
  })
}

test "only the lead sends or approves" {
  play(() => {
    team = with_draft()
    team.mark(team.rae, 1, cut())
    for other in [copy team.wren, copy team.rae] {
      for ending in [team.sending(), team.approving()] {
        expect other.send(ending) fails e and e.message == "Only the lead reviewer can do that."
      }
    }
  })
}

test "the same round from several screens at once uses one round" {
  play(() => {
    team = with_draft()
    team.mark(team.rae, 1, cut())
    sending = team.sending()
    replies = simulate(only: [], () => tasks.map_index(3, _ => team.lee.post_call(sending)))
    expect replies.count(reply => reply.status() == 200) == 1
    expect replies.count(reply => reply.contains("It counted as one round.")) == 2
    expect rounds_left(team) == 1
  })
}

test "a late send doesn't use a round on the next draft, even if that has the same marks" {
  play(() => {
    team = with_draft()
    team.mark(team.rae, 1, cut())
    late = team.sending()
    team.lee.send(late)
    team.wren.send(team.posting("Better"))
    team.mark(team.rae, 1, cut())
    expect team.lee.send(late) fails e and e.message == "The writer has posted a newer draft since."
    expect rounds_left(team) == 1
  })
}

test "an objection that races a send either stops it or is refused" {
  play(() => {
    team = with_draft()
    team.mark(team.rae, 1, cut())
    racing = [(copy team.lee, team.sending()), (copy team.sam, team.marking(team.sam, 1, keep()))]
    replies = simulate(only: [], () => tasks.map_index(2, i => racing[i].0.post_call(racing[i].1)))
    expect replies.count(reply => reply.status() == 200) == 1
    expect (writers_list(team) is none) == (team.paragraph(1).standing == :disputed)
  })
}

test "of a send, an approval and a new draft at once, just one ends the review" {
  play(() => {
    team = with_draft()
    team.mark(team.rae, 1, cut())
    callers = [copy team.lee, copy team.lee, copy team.wren]
    endings = [team.sending(), team.approving(), team.posting("Better")]
    replies = simulate(only: [], () => tasks.map_index(3, i => callers[i].post_call(endings[i])))
    expect replies.count(reply => reply.status() == 200) == 1
    expect replies.count(reply => reply.status() is 400 | 409) == 2

    winner = replies.find_where(reply => reply.status() == 200) else panic("one was accepted")
    fates: List<Fate> = [:sent, :approved, :replaced]
    expect team.wren.send(Server.history.get(team.id))[0].fate == fates[winner]
    expect rounds_left(team) == if winner == 0 { 1 } else { 2 }
  })
}

test "a round is sent once, even if the server crashes or its disk fails" {
  play(() => {
    team = with_draft()
    team.mark(team.rae, 1, cut())
    sending = team.sending()
    _ = simulate(() => team.lee.post_call(sending))
    _ = team.lee.post_call(sending)
    kill()
    start([])
    expect rounds_left(team) == 1
    expect writers_list(team) == [Item { paragraph: 1, instruction: cut() }]
  })
}

test "a round isn't sent with a comment or a fee that the lead hasn't seen" {
  play(() => {
    team = with_draft(included_rounds: 0)
    team.mark(team.rae, 1, cut())
    behind = team.sending()
    team.mark(team.sam, 2, change("Something rude"))
    as_if_free = Server.rounds.send(Seen.of(Outgoing { ..team.outgoing(), fee: none }))
    for sending in [behind, as_if_free] {
      expect team.lee.send(sending) fails e and e.message.contains("has changed since you saw it")
    }
  })
}

test "a review doesn't end if its left-out comments have changed in any way since they were seen" {
  play(() => {
    team = with_draft()
    for paragraph in [1, 2] { team.mark(team.rae, paragraph, cut("Dated")) }
    team.mark(team.sam, 1, cut("Dull"))
    (list, behind) = (team.outgoing().items, [team.sending(), team.approving()])

    team.mark(team.sam, 1, none)
    match each("words", "paragraph", "author", "removed") {
      "words" => team.mark(team.sam, 1, cut("Untrue"))
      "paragraph" => team.mark(team.sam, 2, cut("Dull"))
      "author" => team.mark(team.lee, 1, cut("Dull"))
      else => {}
    }

    expect team.outgoing().items == list
    for ending in behind {
      expect team.lee.send(ending) fails e and e.message.contains("has changed since you saw it")
    }
  })
}

test "a round that asks for nothing is refused, and approving is free and final" {
  play(() => {
    team = with_draft()
    team.mark(team.rae, 1, keep("Lovely"))
    expect team.lee.send(team.sending()) fails e and e.message.contains("Approve the copy instead")
    team.lee.send(team.approving())
    expect rounds_left(team) == 2 and writers_list(team) is none
    expect team.wren.send(team.posting("More")) fails e and e.message.contains("approved")
    expect team.rae.send(team.marking(team.rae, 2, cut())) fails e
      and e.message.contains("approved")
  })
}
