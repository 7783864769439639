// Follows a round into the drafts that come after it. Nothing here is handed the State, so none of
// it can depend on the marks.
import server/store
import ../share/outstanding { Plan, Planned, Why }
import ./answers { Reply }
import ./ballot { Instruction, Verdict }
import ./state { PostedDraft, Round }

type Drafts = store.Table<(Text, Int), PostedDraft>
type Rounds = store.Table<(Text, Int), Round>

// One paragraph of the draft that the round was sent on, and what has become of it. `why` is
// none unless it's outstanding.
pub data Point { key paragraph: Int, text: Text, instruction: Instruction, reply: Reply, why: Why? }

// `draft` is the one that the round was sent on. There's a point for each of its paragraphs.
pub data FollowUp { round: Int, draft: Int, points: List<Point> }

// The latest round before this draft, with the number of the draft that it was sent on.
pub fn round_before(rounds: Rounds, project_id: Str, draft: Int) -> (Int, Round)? {
  claim if result is some((sent_on, round)) {
    1 <= sent_on < draft and rounds.row((project_id, sent_on)) == round
  }

  claim every later in (result?.0 else 0) + 1..draft { rounds.row((project_id, later)) is none }

  for earlier in reverse 1..draft {
    if rounds.get((project_id, earlier)) is some(round) { return (earlier, round) }
  }

  none
}

// Returns none if there's no such draft, or no round came before it.
pub fn of(drafts: Drafts, rounds: Rounds, project_id: Str, draft: Int) -> FollowUp? {
  claim (result is none)
    == (drafts.row((project_id, draft)) is none or round_before(rounds, project_id, draft) is none)

  // Each point has its paragraph's old text, its instruction as it was sent, and its answer.
  claim if result is some(followed) {
    round_before(rounds, project_id, draft) is some((sent_on, round))
      and drafts.row((project_id, sent_on)) is some(old_draft)
      and drafts.row((project_id, draft)) is some(new_draft)
      and followed.round == round.number
      and followed.draft == sent_on
      and followed.points.size == old_draft.paragraphs.size
      and every index in 0..followed.points.size {
        point = followed.points[index]
        point.paragraph == index + 1
          and point.text == old_draft.paragraphs[index]
          and round.instructions.get(index) == point.instruction
          and point.reply == answers.reply_to(new_draft.answers, index + 1)
      }
  }

  claim if result is some(followed) and drafts.row((project_id, draft)) is some(new_draft) {
    every point in followed.points {
      (point.why is not none) == is_outstanding(point, followed.points, new_draft.paragraphs)
    }
  }

  posted = try drafts.get((project_id, draft))
  (sent_on, round) = try round_before(rounds, project_id, draft)
  old_texts = drafts.get((project_id, sent_on))?.paragraphs else panic("a round's draft is saved")
  replies = List.filled_by(old_texts.size, index => answers.reply_to(posted.answers, index + 1))
  planned = List.filled_by(old_texts.size, index => Planned {
    text: old_texts[index],
    plan: plan(round.instructions[index].verdict, replies[index]),
  })

  whys = outstanding.find(planned, posted.paragraphs)
  points = List.filled_by(old_texts.size, index => Point {
    paragraph: index + 1,
    text: old_texts[index],
    instruction: round.instructions[index],
    reply: replies[index],
    why: whys[index],
  })

  FollowUp { round: round.number, draft: sent_on, points }
}

pub fn outstanding_items(drafts: Drafts, rounds: Rounds, project_id: Str, draft: Int) -> List<Int> {
  spec points = of(drafts, rounds, project_id, draft)?.points else []
  claim every item in result {
    1 <= item <= points.size and points[item - 1].why is not none
  }

  claim every point in points { point.why is none or result.has(point.paragraph) }

  followed = of(drafts, rounds, project_id, draft) else return []
  followed.points.filter(point => point.why is not none).map(point => point.paragraph)
}

table plan(verdict: Verdict, reply: Reply) -> Plan {
  :keep | _            => :stay
  _     | :declined(_) => :declined
  _     | _            => :go
}

spec fn is_outstanding(point: Point, points: [Point], new_texts: [Text]) -> Bool {
  times_kept =
    points.count(other => other.instruction.verdict is :keep and other.text == point.text)
  times_now = new_texts.count(text => text == point.text)
  if point.instruction.verdict is :keep { return times_now < times_kept }
  point.reply is :declined(_) or times_now > times_kept
}
