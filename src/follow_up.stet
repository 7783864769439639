// Follows a round into the drafts that come after it. Nothing here is handed the State, so none of
// it can depend on the marks.
import server/store
import ../share/outstanding { Plan, Planned, Why }
import ./answers { Reply }
import ./ballot { Instruction, Verdict }
import ./state { PostedDraft, Round }

type Drafts = store.Table<(Text, Int), PostedDraft>
type Rounds = store.Table<(Text, Int), Round>

// One paragraph of the draft that the round was sent on, and what has become of it. `why` is
// none unless it's outstanding.
pub data Point { key paragraph: Int, text: Text, instruction: Instruction, reply: Reply, why: Why? }

// `draft` is the one that the round was sent on. There's a point for each of its paragraphs.
pub data FollowUp { round: Int, draft: Int, points: List<Point> }

// The latest round before this draft, with the number of the draft that it was sent on.
pub fn round_before(rounds: Rounds, project_id: Str, draft: Int) -> (Int, Round)? {
  for earlier in reverse 1..draft {
    if rounds.get((project_id, earlier)) is some(round) { return (earlier, round) }
  }

  none
}

// Returns none if there's no such draft, or no round came before it.
pub fn of(drafts: Drafts, rounds: Rounds, project_id: Str, draft: Int) -> FollowUp? {
  posted = try drafts.get((project_id, draft))
  (sent_on, round) = try round_before(rounds, project_id, draft)
  old_texts = drafts.get((project_id, sent_on))?.paragraphs else panic("a round's draft is saved")
  replies = List.filled_by(old_texts.size, index => answers.reply_to(posted.answers, index + 1))
  planned = List.filled_by(old_texts.size, index => Planned {
    text: old_texts[index],
    plan: plan(round.instructions[index].verdict, replies[index]),
  })

  whys = outstanding.find(planned, posted.paragraphs)
  points = List.filled_by(old_texts.size, index => Point {
    paragraph: index + 1,
    text: old_texts[index],
    instruction: round.instructions[index],
    reply: replies[index],
    why: whys[index],
  })

  FollowUp { round: round.number, draft: sent_on, points }
}

pub fn outstanding_items(drafts: Drafts, rounds: Rounds, project_id: Str, draft: Int) -> List<Int> {
  followed = of(drafts, rounds, project_id, draft) else return []
  followed.points.filter(point => point.why is not none).map(point => point.paragraph)
}

table plan(verdict: Verdict, reply: Reply) -> Plan {
  :keep | _            => :stay
  _     | :declined(_) => :declined
  _     | _            => :go
}
