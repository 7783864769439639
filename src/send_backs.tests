import tasks
import server/scenarios { checkpoint, kill, start, wait }
import ./answers { done }
import ./ballot { change, cut }
import ./cast { careless, Cast, faithful, mail_to, with_careless_draft, with_draft, with_round }
import ./history { Fate }
import ./main { play }
import ./reviews

with scenarios

// Each draft's fate, its round's number and whether that had a fee.
fn account_of(cast: Cast) -> List<(Fate, Int?, Bool)> {
  cast.wren.send(Server.history.get(cast.id)).map(it => (it.fate, it.round, it.fee is not none))
}

test "only the lead sends a draft back, and only with outstanding items" {
  play(() => {
    cast = with_careless_draft()
    for other in [copy cast.wren, copy cast.rae] {
      expect other.send(cast.sending_back([3])) fails e
        and e.message == "Only the lead reviewer can do that."
    }

    faults: List<(List<Int>, Text)> = [
      ([], "Choose at least one outstanding item."),
      ([2, 3], "Item 2 isn't outstanding."),
      ([3, 5], "Item 5 isn't outstanding."),
      ([3, 4, 3], "Item 3 is chosen twice."),
    ]
    for (items, message) in faults {
      expect cast.lee.send(cast.sending_back(items)) fails e and e.message == message
    }

    expect cast.draft().is_open
  })
}

test "a first draft can't be sent back, and nor can one that has nothing outstanding" {
  play(() => {
    cast = if each(true, false) { with_draft() } else { with_round() }
    if not cast.draft().is_open { cast.wren.send(cast.posting(faithful)) }
    for item in 1..=4 {
      expect cast.lee.send(cast.sending_back([item])) fails e
        and e.message == "Item {item} isn't outstanding."
    }
  })
}

test "a disputed draft goes back for free and closes, and the same round is answered again" {
  play(() => {
    cast = with_careless_draft()
    cast.mark(cast.rae, 1, cut("Dreadful"))
    cast.mark(cast.sam, 1, change("Bolder"))
    wait(1m)
    since = checkpoint()
    cast.lee.send(cast.sending_back([3, 4]))
    expect account_of(cast) == [(:sent, 1, false), (:sent_back, none, false)]
    expect mail_to(since, "Wren") == [
      [
        "Your draft has been sent back",
        "Lee has sent back a draft of “Home page”.",
        "https://app.example/projects/{cast.id}",
      ],
    ]
    expect mail_to(since, "Rae").is_empty()

    finishing = Server.reviews.set_finished(cast.id, 2, true)
    for late in [
      cast.marking(cast.lee, 2, cut()),
      cast.settling(1, cut()),
      finishing,
      cast.sending(),
      cast.approving(),
    ] {
      expect cast.lee.send(late) fails e and e.message == "This draft has already been sent back."
    }

    expect cast.wren.send(cast.answering(careless, [done(3)])) fails e
      and e.message == "Item 2 needs an answer."
    cast.wren.send(cast.answering(careless, [done(2), done(3)]))
    cast.lee.send(cast.sending_back([4]))
    cast.wren.send(cast.posting(faithful))
    expect cast.paragraph(1).standing is :unmarked
    cast.mark(cast.rae, 1, change("Bolder"))
    cast.lee.send(cast.sending())
    expect cast.draft().round?.number == 2 and cast.draft().round?.fee == 150
    expect cast.draft(2).send_back?.items == [3, 4] and cast.draft(3).send_back?.items == [4]
  })
}

test "after a send-back, other screens' presses are refused, even once the same text is back" {
  play(() => {
    cast = with_careless_draft()
    cast.mark(cast.rae, 1, change("Bolder"))
    (sending_back, sending) = (cast.sending_back([3]), cast.sending())
    wait(1m)
    since = checkpoint()
    cast.lee.send(sending_back)
    for late in [copy sending_back, copy sending] {
      expect cast.lee.send(late) fails e and e.message == "This draft has already been sent back."
    }

    cast.wren.send(cast.posting(careless))
    cast.mark(cast.rae, 1, change("Bolder"))
    for late in [sending_back, sending] {
      expect cast.lee.send(late) fails e
        and e.message == "The writer has posted a newer draft since."
    }

    expect mail_to(since, "Wren").map(mail => mail[0]) == ["Your draft has been sent back"]
    expect account_of(cast)
      == [(:sent, 1, false), (:sent_back, none, false), (:in_review, none, false)]
  })
}

test "after a send, a send-back is refused, and the next draft answers only the new round" {
  play(() => {
    cast = with_careless_draft()
    cast.mark(cast.rae, 1, change("Bolder"))
    sending_back = cast.sending_back([3])
    cast.lee.send(cast.sending())
    expect cast.draft().round?.number == 2 and cast.draft().round?.fee == 150
    for _ in 0..2 {
      expect cast.lee.send(sending_back) fails e
        and e.message.contains("already been sent. It counted")
    }

    expect cast.wren.send(cast.answering(careless, [done(1), done(3)])) fails e
      and e.message.contains("Item 3 isn't a change")
    cast.wren.send(cast.answering(careless, [done(1)]))
  })
}

test "a mark that the lead wasn't told of stops a send-back" {
  play(() => {
    cast = with_careless_draft()
    behind = cast.sending_back([3])
    cast.mark(cast.rae, 1, cut())
    expect cast.lee.send(behind) fails e and e.message.contains("marks have changed")
    cast.lee.send(cast.sending_back([3]))
  })
}

test "of two send-backs, a send, an approval and a new draft at once, just one closes the draft" {
  play(() => {
    cast = with_careless_draft()
    cast.mark(cast.rae, 1, change("Bolder"))
    racing = [
      (copy cast.lee, cast.sending_back([3]), Fate.sent_back),
      (copy cast.lee, cast.sending_back([4]), Fate.sent_back),
      (copy cast.lee, cast.sending(), Fate.sent),
      (copy cast.lee, cast.approving(), Fate.approved),
      (copy cast.wren, cast.posting(faithful), Fate.replaced),
    ]
    replies = simulate(only: [], () => tasks.map_index(5, i => racing[i].0.post_call(racing[i].1)))
    expect replies.count(reply => reply.status() == 200) == 1
    expect replies.count(reply => reply.status() is 400 | 409) == 4

    winner = replies.find_where(reply => reply.status() == 200) else panic("one was accepted")
    (fate, _, has_fee) = account_of(cast)[1]
    expect fate == racing[winner].2 and has_fee == (fate is :sent)
  })
}

test "a draft is sent back once, even if the server crashes or its disk fails" {
  set_time_limit(2m)
  play(() => {
    cast = with_careless_draft()
    sending_back = cast.sending_back([3])
    _ = simulate(() => cast.lee.post_call(sending_back))
    _ = cast.lee.post_call(sending_back)
    kill()
    start([])
    expect account_of(cast) == [(:sent, 1, false), (:sent_back, none, false)]
    expect cast.draft().send_back?.items == [3]
  })
}
