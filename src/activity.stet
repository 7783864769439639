// What last happened on a project, as far as someone on it may know.
import server/backend { Tx }
import server/private_rows { Private }
import ./access { Seat }
import ./account
import ./project { Progress, Project }
import ./state { ReviewDeed, ReviewStep, State }

// It only has numbers, so a line can't quote anyone's words.
pub type Deed =
  | started
  | posted(draft: Int)
  | reviewed(draft: Int, how: ReviewDeed)
  | sent(round: Int)
  | sent_back(draft: Int)
  | approved(draft: Int)

data Event { user_id: Text, deed: Deed, at: Moment }

pub data Activity { name: Text, deed: Deed, at: Moment }

// Returns none for a project that has no draft, and was started before that was recorded.
pub fn latest(db: State, seat: Seat) -> Activity? {
  claim if result is some(shown) { is_on_record(db, seat.project_id, seat.project, shown) }

  // The writer is told of no mark, pick or finish.
  claim if seat.user_id == seat.project.writer_id { result?.deed is not some(:reviewed(_, _)) }

  event = try (last_review_step(db, seat) else last_milestone(db, seat))
  Activity { name: account.name_of(db, event.user_id), deed: event.deed, at: event.at }
}

pub fn record(
  edit db: State,
  tx: Tx,
  project_id: Str,
  draft: Int,
  deed: ReviewDeed,
  paragraph: Int? = none,
) {
  step = ReviewStep { deed, paragraph, reviewer_id: tx.user_id, at: tx.now }
  db.last_steps.put((project_id, draft), Private(project_id, step))
}

// A step comes after its draft is posted, and before it closes. The writer always gets none, since
// even "Rae marked draft 2" would tell them that there's an unsent mark.
fn last_review_step(db: State, seat: Seat) -> Event? {
  Progress { draft, stage } = seat.project.progress
  if stage is not :reviewing { return none }
  client = try access.client_side(seat)
  step = try client.last_step(db, draft)
  Event { user_id: step.reviewer_id, deed: :reviewed(draft, step.deed), at: step.at }
}

// Whatever brought the project to its stage. That needs no times to be compared, so it's right for
// two things at one instant. A draft or a round can be large, so neither is copied.
fn last_milestone(db: State, seat: Seat) -> Event? {
  project = seat.project
  draft = project.progress.draft
  key = (copy seat.project_id, Int(draft))
  match project.progress.stage {
    :writing if draft == 0 =>
      project.started_at.map(at => Event { user_id: project.writer_id, deed: :started, at })
    :reviewing => db.drafts.read(key, posted => Event {
      user_id: project.writer_id,
      deed: :posted(draft),
      at: posted.posted_at,
    })
    :writing => db.rounds.read(key, round => Event {
      user_id: round.lead_id,
      deed: :sent(round.number),
      at: round.sent_at,
    })
    :sent_back => db.send_backs.read(key, sent => Event {
      user_id: sent.lead_id,
      deed: :sent_back(draft),
      at: sent.sent_at,
    })
    :approved => project.approval.map(approval => Event {
      user_id: approval.lead_id,
      deed: :approved(draft),
      at: approval.at,
    })
  }
}

// The project's saved rows have this deed, by someone who now has this name, at this time.
// `State.rules` says that those rows are true.
pub spec fn is_on_record(db: State, project_id: Str, project: Project, shown: Activity) -> Bool {
  match shown.deed {
    :started => project.started_at is some(at) and tells_of(db, shown, project.writer_id, at)
    :posted(draft) => db.drafts.row((project_id, draft)) is some(posted)
      and tells_of(db, shown, project.writer_id, posted.posted_at)
    :reviewed(draft, how) => access.saved_step(db, project_id, draft) is some(step)
      and step.deed == how
      and tells_of(db, shown, step.reviewer_id, step.at)
    :sent(number) => db.rounds.row((project_id, project.progress.draft)) is some(round)
      and round.number == number
      and tells_of(db, shown, round.lead_id, round.sent_at)
    :sent_back(draft) => db.send_backs.row((project_id, draft)) is some(sent)
      and tells_of(db, shown, sent.lead_id, sent.sent_at)
    :approved(draft) => project.approval is some(approval)
      and draft == project.progress.draft
      and tells_of(db, shown, approval.lead_id, approval.at)
  }
}

spec fn tells_of(db: State, shown: Activity, user_id: Str, at: Moment) -> Bool {
  shown.name == (db.names.row(user_id) else "") and shown.at == at
}
