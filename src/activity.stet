// What last happened on a project, as far as someone on it may know.
import ./access { Seat }
import ./account
import ./state { State }

// It only has numbers, so a line can't quote anyone's words.
pub type Deed =
  | started
  | posted(draft: Int)
  | sent(round: Int)
  | sent_back(draft: Int)
  | approved(draft: Int)

data Event { user_id: Text, deed: Deed, at: Moment }

pub data Activity { name: Text, deed: Deed, at: Moment }

// Returns none for a project that has no draft, and was started before that was recorded.
pub fn latest(db: State, seat: Seat) -> Activity? {
  event = try last_milestone(db, seat)
  Activity { name: account.name_of(db, event.user_id), deed: event.deed, at: event.at }
}

// Whatever brought the project to its stage. That needs no times to be compared, so it's right for
// two things at one instant. A draft or a round can be large, so neither is copied.
fn last_milestone(db: State, seat: Seat) -> Event? {
  project = seat.project
  draft = project.progress.draft
  key = (copy seat.project_id, Int(draft))
  match project.progress.stage {
    :writing if draft == 0 =>
      project.started_at.map(at => Event { user_id: project.writer_id, deed: :started, at })
    :reviewing => db.drafts.read(key, posted => Event {
      user_id: project.writer_id,
      deed: :posted(draft),
      at: posted.posted_at,
    })
    :writing => db.rounds.read(key, round => Event {
      user_id: round.lead_id,
      deed: :sent(round.number),
      at: round.sent_at,
    })
    :sent_back => db.send_backs.read(key, sent => Event {
      user_id: sent.lead_id,
      deed: :sent_back(draft),
      at: sent.sent_at,
    })
    :approved => project.approval.map(approval => Event {
      user_id: approval.lead_id,
      deed: :approved(draft),
      at: approval.at,
    })
  }
}
