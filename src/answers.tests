import server/scenarios { checkpoint, kill, start, wait }
import ./ballot { change }
import ./cast { faithful, mail_to, with_draft, with_round }
import ./drafts { NewDraft }
import ./main { play }

with scenarios

pub fn done(paragraph: Int, note: Str = "", carried_by: Int? = none) -> Answer {
  Answer { paragraph, reply: :done(Done { note, carried_by }) }
}

pub fn declined(paragraph: Int, reason: Str) -> Answer {
  Answer { paragraph, reply: :declined(reason) }
}

test "a post with a missing, extra or invalid answer is refused, saying which, and mails nobody" {
  play(() => {
    cast = with_round()
    wait(1m)
    since = checkpoint()
    faults: List<(List<Answer>, Text)> = [
      ([], "Item 2 needs an answer."),
      ([done(2)], "Item 3 needs an answer."),
      ([done(2), Answer { paragraph: 3 }], "Item 3 needs an answer."),
      ([done(2), declined(3, "  \u{a0}\n")], "Say why item 3 is declined."),
      ([done(1), done(2), done(3)], "Item 1 isn't a change or a cut, so it takes no answer."),
      ([done(2), done(3), done(5)], "Item 5 isn't a change or a cut, so it takes no answer."),
      ([done(0), done(2), done(3)], "Item 0 isn't a change or a cut, so it takes no answer."),
      ([done(2), done(3), declined(2, "No")], "Item 2 has more than one answer."),
      (
        [done(2, carried_by: 4), done(3)],
        "Item 2 names paragraph 4, which this draft doesn't have.",
      ),
      (
        [done(2, carried_by: 0), done(3)],
        "Item 2 names paragraph 0, which this draft doesn't have.",
      ),
      ([done(2), done(3, carried_by: 1)], "Item 3 is a cut, so no paragraph carries it."),
    ]
    for (given, message) in faults {
      expect cast.wren.send(cast.answering(faithful, given)) fails e and e.message == message
    }

    expect cast.draft().number == 1
    for name in ["Lee", "Rae", "Sam"] { expect mail_to(since, name).is_empty() }
  })
}

test "answers are trimmed as comments are, in any order, and outlast a restart" {
  play(() => {
    cast = with_round()
    cast.wren.send(cast.answering(faithful, [
      declined(3, " It's true\n"),
      done(2, " ", carried_by: 3),
    ]))
    kill()
    start([])
    expect cast.answers_on(2) == [done(2, carried_by: 3), declined(3, "It's true")]
  })
}

test "a draft before any round has nothing to answer" {
  play(() => {
    cast = with_draft()
    expect cast.wren.send(cast.answering("Two", [done(1)])) fails e
      and e.message == "Item 1 isn't a change or a cut, so it takes no answer."
    cast.wren.send(cast.answering("Two", []))
    expect cast.draft(1).follow_up is none and cast.draft(2).follow_up is none
  })
}

test "a replacement answers the same round, and then only the newer round is answered" {
  play(() => {
    cast = with_round()
    cast.wren.send(cast.answering(faithful, [declined(2, "No"), done(3)]))
    expect cast.wren.send(cast.answering(faithful, [])) fails e
      and e.message == "Item 2 needs an answer."
    cast.wren.send(cast.answering(faithful, [done(2), done(3)]))

    cast.mark(cast.rae, 2, change("Bolder"))
    cast.lee.send(cast.sending())
    expect cast.wren.send(cast.answering(faithful, [done(2), done(3)])) fails e
      and e.message.contains("Item 3 isn't a change")
    stale = NewDraft { text: faithful, note: "", due: none, round: 1, answers: [done(2)] }
    expect cast.wren.send(cast.posting_draft(stale)) fails e
      and e.message == "Those answers aren't for round 2, which is the latest."

    cast.wren.send(cast.answering(faithful, [done(2, "In capitals")]))
    expect cast.answers_on(2) == [declined(2, "No"), done(3)]
    expect cast.answers_on(4) == [done(2, "In capitals")]
    expect [2, 3, 4].map(number => cast.draft(number).follow_up?.round else 0) == [1, 1, 2]
  })
}
