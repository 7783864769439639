import server/scenarios
import ./answers { declined, done }
import ./ballot { change, cut, keep }
import ./cast { faithful, whys_in, with_careless_draft, with_round, with_team }
import ./main { play }
import ./state { State }

test "a draft that does as the round asked has nothing outstanding, in any order" with scenarios {
  play(() => {
    cast = with_round()
    text = each(faithful, "Order today.\n\nNew.\n\nAnvils that last.\n\nOrder today.")
    cast.wren.send(cast.posting(text))
    expect cast.draft().follow_up?.items.size == 4 and cast.outstanding_on(2).is_empty()
  })
}

test "a cut that's still there is outstanding, and so is a reworded keep" with scenarios {
  play(() => {
    expect with_careless_draft().outstanding_on(2) == [(3, :still_there), (4, :missing)]
  })
}

test "a declined item is listed once, and a replacement is compared with the round's own draft"
    with scenarios {
  play(() => {
    cast = with_round()
    unchanged = "Anvils that last.\n\nSince 1949.\n\nOrder today."
    cast.wren.send(cast.answering(unchanged, [declined(2, "The deeds say 1949"), done(3)]))
    cast.wren.send(
      cast.posting("Anvils that last.\n\nSince 1952.\n\nFree delivery.\n\nOrder today.")
    )
    expect cast.outstanding_on(2) == [(2, :declined)]
    expect cast.outstanding_on(3) == [(3, :still_there)]
  })
}

test "paragraphs with the same text are counted" with scenarios {
  play(() => {
    cast = with_team()
    cast.wren.send(cast.posting("Buy.\n\nAnvils.\n\nBuy."))
    cast.mark(cast.rae, 3, cut())
    cast.lee.send(cast.sending())
    for text in ["Anvils.\n\nBuy.", "Buy.\n\nBuy.\n\nAnvils.", "Anvils."] {
      cast.wren.send(cast.answering(text, [done(3)]))
    }

    expect cast.outstanding_on(2).is_empty()
    expect cast.outstanding_on(3) == [(3, :still_there)]
    expect cast.outstanding_on(4) == [(1, :missing)]
  })
}

// ## A plain model

// With so few texts they often repeat, and each differs from the first only slightly.
table Words | text: Str {
  plain     | "Buy."
  lower     | "buy."
  longer    | "Buy. Now."
}

type Story = kept | changed | removed | change_declined | cut_declined | never_answered

// Crosses off one of the new paragraphs for each that was kept, and looks at what's left over.
fn modeled(old_draft: [(Words, Story)], new_draft: [Words]) -> List<(Int, Why)> {
  var spare: List<Words> = new_draft, lacking = List<Words>(), found = List<(Int, Why)>()
  for (words, story) in old_draft {
    if story is not :kept { continue }
    if spare.find(words) is some(at) { _ = spare.remove(at) } else { lacking.push(words) }
  }

  for index, (words, story) in old_draft {
    match story {
      :change_declined | :cut_declined => found.push((index + 1, :declined))
      :kept => if lacking.has(words) { found.push((index + 1, :missing)) }
      else => if spare.has(words) { found.push((index + 1, :still_there)) }
    }
  }

  found
}

test "what's outstanding agrees with a plain model" (
  old_draft: List<(Words, Story)>,
  new_draft: List<Words>,
) {
  var db = State {}, instructions = List<Instruction>(), given = List<answers.Answer>()
  for index, (_, story) in old_draft {
    instructions.push(match story {
      :kept => keep()
      :changed | :change_declined => change("Bolder")
      else => cut()
    })

    if story is :changed | :removed { given.push(done(index + 1)) }
    if story is :change_declined | :cut_declined { given.push(declined(index + 1, "No")) }
  }

  now = Moment.epoch()
  first = PostedDraft {
    paragraphs: old_draft.map(it => Text(it.0.text)),
    note: "",
    due: none,
    posted_at: now,
  }

  db.drafts.insert(("p", 1), first)
  db.drafts.insert(("p", 2), PostedDraft {
    ..first,
    paragraphs: new_draft.map(it => Text(it.text)),
    answers: given,
  })

  db.rounds.insert(("p", 1), Round {
    project_id: "p",
    number: 1,
    instructions,
    fee: none,
    lead_id: "lee",
    sent_at: now,
  })

  expect whys_in(of(db.drafts, db.rounds, "p", 2)) == modeled(old_draft, new_draft)
}
