// Follows a round into the drafts that come after it. Nothing here is handed the State, so none of
// it can depend on the marks.
import json { Json }
import server/store
import ../share/outstanding { PlannedItem, Why }
import ./answers { Reply }
import ./ballot { Instruction }
import ./state { PostedDraft, Round }

type Drafts = store.Table<(Text, Int), PostedDraft>
type Rounds = store.Table<(Text, Int), Round>

// One item of a round, with its paragraph's old text and what a later draft has made of it. `why`
// is none unless it's outstanding.
pub data FollowedItem {
  key paragraph: Int,
  text: Text,
  instruction: Instruction,
  reply: Reply,
  why: Why?,
}

// `draft` is the one that the round was sent on. There's an item for each of its paragraphs, even
// one that was kept without comment and so isn't in the writer's list.
pub data FollowUp { round: Int, draft: Int, items: List<FollowedItem> }

// A tab that's left open through a release expects the old name.
pub FollowUp is Json { items as "points" }

// The latest round before this draft, with the number of the draft that it was sent on.
pub fn round_before(rounds: Rounds, project_id: Str, draft: Int) -> (Int, Round)? {
  claim if result is some((sent_on, round)) {
    1 <= sent_on < draft and rounds.row((project_id, sent_on)) == round
  }

  claim every later in (result?.0 else 0) + 1..draft { rounds.row((project_id, later)) is none }

  for earlier in reverse 1..draft {
    if rounds.get((project_id, earlier)) is some(round) { return (earlier, round) }
  }

  none
}

// Returns none if there's no such draft, or no round came before it.
pub fn of(drafts: Drafts, rounds: Rounds, project_id: Str, draft: Int) -> FollowUp? {
  claim (result is none)
    == (drafts.row((project_id, draft)) is none or round_before(rounds, project_id, draft) is none)

  // Each item has its paragraph's old text, its instruction as it was sent, and its answer.
  claim if result is some(follow_up) {
    round_before(rounds, project_id, draft) is some((sent_on, round))
      and drafts.row((project_id, sent_on)) is some(old_draft)
      and drafts.row((project_id, draft)) is some(new_draft)
      and follow_up.round == round.number
      and follow_up.draft == sent_on
      and follow_up.items.size == old_draft.paragraphs.size
      and every index in 0..follow_up.items.size {
        item = follow_up.items[index]
        item.paragraph == index + 1
          and item.text == old_draft.paragraphs[index]
          and round.instructions.get(index) == item.instruction
          and item.reply == answers.reply_to(new_draft.answers, index + 1)
      }
  }

  claim if result is some(follow_up) and drafts.row((project_id, draft)) is some(new_draft) {
    every item in follow_up.items {
      (item.why is not none) == is_outstanding(item, follow_up.items, new_draft.paragraphs)
    }
  }

  posted = try drafts.get((project_id, draft))
  (sent_on, round) = try round_before(rounds, project_id, draft)
  old_texts = drafts.get((project_id, sent_on))?.paragraphs else panic("a round's draft is saved")
  replies = List.filled_by(old_texts.size, index => answers.reply_to(posted.answers, index + 1))
  planned = List.filled_by(old_texts.size, index => PlannedItem {
    text: old_texts[index],
    plan: outstanding.plan_for(
      is_kept: round.instructions[index].verdict is :keep,
      is_declined: replies[index] is :declined(_),
    ),
  })

  whys = outstanding.find(planned, posted.paragraphs)
  items = List.filled_by(old_texts.size, index => FollowedItem {
    paragraph: index + 1,
    text: old_texts[index],
    instruction: round.instructions[index],
    reply: replies[index],
    why: whys[index],
  })

  FollowUp { round: round.number, draft: sent_on, items }
}

pub fn outstanding_items(drafts: Drafts, rounds: Rounds, project_id: Str, draft: Int) -> List<Int> {
  spec items = of(drafts, rounds, project_id, draft)?.items else []
  claim every number in result {
    1 <= number <= items.size and items[number - 1].why is not none
  }

  claim every item in items { item.why is none or result.has(item.paragraph) }

  follow_up = of(drafts, rounds, project_id, draft) else return []
  follow_up.items.filter(item => item.why is not none).map(item => item.paragraph)
}

spec fn is_outstanding(item: FollowedItem, items: [FollowedItem], new_texts: [Text]) -> Bool {
  times_kept = items.count(other => other.instruction.verdict is :keep and other.text == item.text)
  times_now = new_texts.count(text => text == item.text)
  if item.instruction.verdict is :keep { return times_now < times_kept }
  item.reply is :declined(_) or times_now > times_kept
}
