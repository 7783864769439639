import tasks
import server/scenarios { kill, start }
import ./ballot { change, cut, keep }
import ./cast { Cast, with_draft }
import ./history { Fate }
import ./main { play }
import ./projects
import ./drafts

with scenarios

fn rounds_left(cast: Cast) -> Int { cast.wren.send(Server.projects.get(cast.id)).rounds_left }

fn writers_list(cast: Cast) -> List<Item>? {
  cast.wren.send(Server.drafts.get(cast.id, none))?.round?.items
}

test "a round waits for its disagreements, and then the writer gets only what was chosen" {
  play(() => {
    cast = with_draft()
    cast.mark(cast.rae, 1, keep("Lovely"))
    cast.mark(cast.rae, 2, keep())
    cast.mark(cast.rae, 4, change("Softer"))
    cast.mark(cast.sam, 4, cut("Pushy"))
    for ending in [cast.sending(), cast.approving()] {
      expect cast.lee.send(ending) fails e
        and e.message == "Paragraph 4 has a disagreement to settle first."
    }

    cast.lee.send(cast.settling(4, change("Softer")))
    expect writers_list(cast) is none and rounds_left(cast) == 2
    cast.lee.send(cast.sending())
    expect rounds_left(cast) == 1
    expect writers_list(cast) == [
      Item { paragraph: 1, instruction: keep("Lovely") },
      Item { paragraph: 4, instruction: change("Softer") },
    ]
    expect cast.sam.send(cast.marking(cast.sam, 3, cut())) fails e
      and e.message.contains("already been sent")
  })
}

test "only the lead sends or approves" {
  play(() => {
    cast = with_draft()
    cast.mark(cast.rae, 1, cut())
    for other in [copy cast.wren, copy cast.rae] {
      for ending in [cast.sending(), cast.approving()] {
        expect other.send(ending) fails e and e.message == "Only the lead reviewer can do that."
      }
    }
  })
}

test "the same round from several screens at once uses one round" {
  play(() => {
    cast = with_draft()
    cast.mark(cast.rae, 1, cut())
    sending = cast.sending()
    replies = simulate(only: [], () => tasks.map_index(3, _ => cast.lee.post_call(sending)))
    expect replies.count(reply => reply.status() == 200) == 1
    expect replies.count(reply => reply.contains("It counted as one round.")) == 2
    expect rounds_left(cast) == 1
  })
}

test "a late send doesn't use a round on the next draft, even if that has the same marks" {
  play(() => {
    cast = with_draft()
    cast.mark(cast.rae, 1, cut())
    late = cast.sending()
    cast.lee.send(late)
    cast.wren.send(cast.posting("Better"))
    cast.mark(cast.rae, 1, cut())
    expect cast.lee.send(late) fails e and e.message == "The writer has posted a newer draft since."
    expect rounds_left(cast) == 1
  })
}

test "an objection that races a send either stops it or is refused" {
  play(() => {
    cast = with_draft()
    cast.mark(cast.rae, 1, cut())
    racing = [(copy cast.lee, cast.sending()), (copy cast.sam, cast.marking(cast.sam, 1, keep()))]
    replies = simulate(only: [], () => tasks.map_index(2, i => racing[i].0.post_call(racing[i].1)))
    expect replies.count(reply => reply.status() == 200) == 1
    expect (writers_list(cast) is none) == (cast.paragraph(1).standing == :disputed)
  })
}

test "of a send, an approval and a new draft at once, just one ends the review" {
  play(() => {
    cast = with_draft()
    cast.mark(cast.rae, 1, cut())
    callers = [copy cast.lee, copy cast.lee, copy cast.wren]
    endings = [cast.sending(), cast.approving(), cast.posting("Better")]
    replies = simulate(only: [], () => tasks.map_index(3, i => callers[i].post_call(endings[i])))
    expect replies.count(reply => reply.status() == 200) == 1
    expect replies.count(reply => reply.status() is 400 | 409) == 2

    winner = replies.find_where(reply => reply.status() == 200) else panic("one was accepted")
    fates: List<Fate> = [:sent, :approved, :replaced]
    expect cast.wren.send(Server.history.get(cast.id))[0].fate == fates[winner]
    expect rounds_left(cast) == if winner == 0 { 1 } else { 2 }
  })
}

test "a round is sent once, even if the server crashes or its disk fails" {
  play(() => {
    cast = with_draft()
    cast.mark(cast.rae, 1, cut())
    sending = cast.sending()
    _ = simulate(() => cast.lee.post_call(sending))
    _ = cast.lee.post_call(sending)
    kill()
    start([])
    expect rounds_left(cast) == 1
    expect writers_list(cast) == [Item { paragraph: 1, instruction: cut() }]
  })
}

test "a round isn't sent with a comment or a fee that the lead hasn't seen" {
  play(() => {
    cast = with_draft(included_rounds: 0)
    cast.mark(cast.rae, 1, cut())
    behind = cast.sending()
    cast.mark(cast.sam, 2, change("Something rude"))
    as_if_free = Server.rounds.send(Seen.of(Outgoing { ..cast.outgoing(), fee: none }))
    for sending in [behind, as_if_free] {
      expect cast.lee.send(sending) fails e and e.message.contains("has changed since you saw it")
    }
  })
}

test "a review doesn't end if its left-out comments have changed in any way since they were seen" {
  play(() => {
    cast = with_draft()
    for paragraph in [1, 2] { cast.mark(cast.rae, paragraph, cut("Dated")) }
    cast.mark(cast.sam, 1, cut("Dull"))
    (list, behind) = (cast.outgoing().items, [cast.sending(), cast.approving()])

    cast.mark(cast.sam, 1, none)
    match each("words", "paragraph", "author", "removed") {
      "words" => cast.mark(cast.sam, 1, cut("Untrue"))
      "paragraph" => cast.mark(cast.sam, 2, cut("Dull"))
      "author" => cast.mark(cast.lee, 1, cut("Dull"))
      else => {}
    }

    expect cast.outgoing().items == list
    for ending in behind {
      expect cast.lee.send(ending) fails e and e.message.contains("has changed since you saw it")
    }
  })
}

test "a round that asks for nothing is refused, and approving is free and final" {
  play(() => {
    cast = with_draft()
    cast.mark(cast.rae, 1, keep("Lovely"))
    expect cast.lee.send(cast.sending()) fails e and e.message.contains("Approve the copy instead")
    cast.lee.send(cast.approving())
    expect rounds_left(cast) == 2 and writers_list(cast) is none
    expect cast.wren.send(cast.posting("More")) fails e and e.message.contains("approved")
    expect cast.rae.send(cast.marking(cast.rae, 2, cut())) fails e
      and e.message.contains("approved")
  })
}
