// Sending a round and approving the copy, both of which need every disagreement to be settled.
import calls { Seen }
import server/backend { Tx, User }
import ./access { Seat }
import ./ballot { Ballot, Instruction }
import ./left_out { LeftOut }
import ./notices
import ./project { Approval }
import ./state { Round, State }
import ./terms { Fee }

// One line of the writer's list.
pub data Item { key paragraph: Int, instruction: Instruction }

// What the lead is shown before they send a round. `fee` is none for one that's included.
pub data Outgoing {
  project_id: Text,
  draft: Int,
  number: Int,
  items: List<Item>,
  left_out_digest: Text,
  fee: Fee?,
}

pub fn outgoing(
  seat: Seat,
  draft: Int,
  ballots: [Ballot],
  left_out_comments: List<LeftOut>,
) -> Outgoing {
  allowance = seat.project.allowance
  Outgoing {
    project_id: seat.project_id,
    draft,
    number: allowance.rounds_sent() + 1,
    items: items_of(ballots.map(ballot => ballot.outcome())),
    left_out_digest: left_out.digest(left_out_comments),
    fee: allowance.next_fee(),
  }
}

// Each item is its own paragraph's instruction, in order and once. The only ones that it skips
// keep a paragraph without comment, or are still unsettled.
spec fn is_list_of(items: [Item], instructions: [Instruction?]) -> Bool {
  is_true = every item in items {
    1 <= item.paragraph <= instructions.size
      and instructions[item.paragraph - 1] == item.instruction
      and says_something(item.instruction)
  }

  is_whole = every index in 0..instructions.size {
    if instructions[index] is some(instruction) and says_something(instruction) {
      any item in items { item.paragraph == index + 1 }
    }
  }

  is_in_order = every index in 1..items.size { items[index - 1].paragraph < items[index].paragraph }
  is_true and is_whole and is_in_order
}

pub spec fn lists_each_instruction(items: [Item], settled: [Instruction]) -> Bool {
  is_list_of(items, settled.map(instruction => some(instruction)))
}

spec fn says_something(instruction: Instruction) -> Bool {
  instruction.verdict is not :keep or instruction.comment != ""
}

pub fn items_of(instructions: [Instruction?]) -> List<Item> {
  claim is_list_of(result, instructions)

  var items = List<Item>()
  for index, given in instructions {
    if given is some(instruction) and instruction != (Instruction { verdict: :keep }) {
      items.push(Item { paragraph: index + 1, instruction })
    }
  }

  items
}

// `seen` names its draft, and sending closes that draft. So a second screen's send is refused, even
// if it arrives after the writer has posted the next one.
export mutation send(user: User, edit db: State, edit tx: Tx, seen: Seen<Outgoing>) {
  claim succeeds
    == (may_end_review(old db, user.id, seen.value)
      and seen.value.items.any(item => item.instruction.verdict is not :keep))

  // The round that's saved has just the list, the number and the fee that the lead was shown.
  claim if succeeds {
    db.rounds.row((seen.value.project_id, seen.value.draft)) is some(round)
      and lists_each_instruction(seen.value.items, round.instructions)
      and round.number == seen.value.number
      and round.fee == seen.value.fee
  }

  claim if succeeds { confirms_left_out(old db, seen.value) }

  seat = access.seat(db, user, seen.value.project_id, :decide)
  instructions = settled_instructions(db, seat, seen)
  if not instructions.any(instruction => instruction.asks_for_work()) {
    fail calls.invalid(
      "This round asks for no changes or cuts. Approve the copy instead, for free."
    )
  }

  var project = copy seat.project
  fee = project.allowance.use_round()
  project.progress.stage = :writing
  db.rounds.insert((seat.project_id, seen.value.draft), Round {
    project_id: seat.project_id,
    number: project.allowance.rounds_sent(),
    instructions,
    fee,
    lead_id: user.id,
    sent_at: tx.now,
  })

  db.projects.put(seat.project_id, project)
  notices.tell(edit db, seat, :sent, [seat.project.writer_id])
}

// Accepts the draft as it's written. That uses no round, so none of its marks are sent.
export mutation approve(user: User, edit db: State, edit tx: Tx, seen: Seen<Outgoing>) {
  claim succeeds == may_end_review(old db, user.id, seen.value)
  claim if succeeds { confirms_left_out(old db, seen.value) }

  seat = access.seat(db, user, seen.value.project_id, :decide)
  _ = settled_instructions(db, seat, seen)

  var project = copy seat.project
  project.progress.stage = :approved
  project.approval = Approval { lead_id: user.id, at: tx.now }
  db.projects.put(seat.project_id, project)
  notices.tell(edit db, seat, :approved, [seat.project.writer_id])
}

// The user is the lead, the draft is open and settled, and their screen is up to date.
spec fn may_end_review(db: State, user_id: Str, shown: Outgoing) -> Bool {
  project = db.projects.row(shown.project_id) else return false
  ballots = access.saved_ballots(db, shown.project_id, shown.draft)
  outcomes = ballots.map(ballot => ballot.outcome())
  project.lead_id == user_id
    and project.reviewer_ids.has(user_id)
    and project.progress.is_reviewing(shown.draft)
    and outcomes.all(outcome => outcome is not none)
    and shown.items == items_of(outcomes)
    and shown.left_out_digest == left_out.digest(left_out.find(db, ballots))
    and shown.number == project.allowance.rounds_sent() + 1
    and shown.fee == project.allowance.next_fee()
}

spec fn confirms_left_out(db: State, shown: Outgoing) -> Bool {
  any comments: List<LeftOut> {
    left_out.lists_each_comment(
      comments,
      db,
      access.saved_ballots(db, shown.project_id, shown.draft),
    ) and left_out.digest(comments) == shown.left_out_digest
  }
}

// Fails unless the draft is still open, all settled, and just as the lead saw it.
fn settled_instructions(db: State, seat: Seat, seen: Seen<Outgoing>) -> List<Instruction> {
  // `send` claims these of the round that it saves, and its proof is much steadier with them.
  claim if succeeds { lists_each_instruction(seen.value.items, result) }
  claim if succeeds {
    allowance = seat.project.allowance
    seen.value.number == allowance.rounds_sent() + 1 and seen.value.fee == allowance.next_fee()
  }

  // secrecy.stet needs this.
  claim if succeeds {
    saved = access.saved_ballots(db, seat.project_id, seen.value.draft)
    result.map(instruction => some(instruction)) == saved.map(ballot => ballot.outcome())
  }

  draft = seen.value.draft
  seat.project.check_is_reviewing(draft)
  ballots = seat.as_client().ballots(db, draft)
  if ballots.find_where(ballot => ballot.outcome() is none) is some(index) {
    fail calls.invalid("Paragraph {index + 1} has a disagreement to settle first.")
  }

  seen.check_unchanged(
    outgoing(seat, draft, ballots, left_out.find(db, ballots)),
    message: "This round has changed since you saw it. Check it, and then try again.",
  )
  ballots.map(ballot => ballot.outcome() else panic("they're all settled"))
}
