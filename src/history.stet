// Each draft of a project, what became of it, and what its round cost.
import fields
import server/backend { User }
import ./access
import ./project { Progress, Stage }
import ./state { State }
import ./terms { Fee }

pub type Fate = in_review | sent | sent_back | replaced | approved

// `round` is the number of the round that was sent for this draft.
pub data Entry {
  draft: Int,
  posted_at: Moment,
  fate: Fate,
  round: Int?,
  changes: Int?,
  cuts: Int?,
  fee: Fee?,
}

pub Entry is fields.Fields

export query get(user: User, db: State, project_id: Text) -> List<Entry> {
  // Every draft is listed, with the number and the fee that its round was saved with.
  claim if succeeds { db.projects.row(project_id)?.progress.draft == result.size }
  claim if succeeds {
    every index in 0..result.size {
      (shown, round) = (result[index], db.rounds.row((project_id, index + 1)))
      shown.draft == index + 1 and shown.round == round?.number and shown.fee == round?.fee
    }
  }

  progress = access.seat(db, user, project_id, :read).project.progress
  List.filled_by(progress.draft, index => entry(db, project_id, progress, index + 1))
}

fn entry(db: State, project_id: Str, progress: Progress, draft: Int) -> Entry {
  posted = db.drafts.get((project_id, draft)) else panic("drafts are numbered without gaps")
  round = db.rounds.get((project_id, draft))
  is_sent_back = db.send_backs.has((project_id, draft))
  Entry {
    draft,
    posted_at: posted.posted_at,
    fate: fate(round is not none, is_sent_back, draft == progress.draft, progress.stage),
    round: round?.number,
    changes: round.map(sent => sent.instructions.count(it => it.verdict is :change)),
    cuts: round.map(sent => sent.instructions.count(it => it.verdict is :cut)),
    fee: round?.fee,
  }
}

table fate(has_round: Bool, is_sent_back: Bool, is_latest: Bool, stage: Stage) -> Fate {
  true | _    | _     | _         => :sent
  _    | true | _     | _         => :sent_back
  _    | _    | false | _         => :replaced
  _    | _    | _     | :approved => :approved
  _    | _    | _     | _         => :in_review
}
