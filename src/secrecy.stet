// Proofs that the writer can't learn what the client's side has said among themselves, or who has
// finished. Each runs the real exports in two worlds that differ only in those secrets, and
// compares what comes of it. Nothing calls them.
import calls { CallError, Edit, Seen }
import error { Error }
import server/backend { Tx, User }
import server/private_rows { Private }
import server/store
import ./account
import ./ballot { Ballot }
import ./drafts
import ./history
import ./invitations
import ./projects
import ./reviews
import ./state { State }
import ./team

// Any marks, picks and finishes at all, on every project.
pub data Secrets {
  ballots: store.Table<(Text, Int, Int), Private<Ballot>>,
  finishes: store.Table<(Text, Int, Text), Moment>,
}

fn with_secrets(db: State, secrets: Secrets) -> State {
  State { ..copy db, ballots: copy secrets.ballots, finishes: copy secrets.finishes }
}

// A Project's type says that its writer isn't one, so the proofs below cover the writer as well as
// strangers, admins and removed reviewers.
fn is_reviewer(db: State, user: User, id: Str) -> Bool {
  db.projects.get(id) is some(saved) and saved.reviewer_ids.has(user.id)
}

type Answer<T> = replied(T) | refused(CallError) | failed(Error)

fn answer<T>(ask: fn() -> T fails CallError | Error) -> Answer<T> {
  :replied(ask() catch failure {
    return match failure {
      CallError(refusal) => :refused(refusal)
      Error(fault) => :failed(fault)
    }
  })
}

// ## Queries

pub fn queries_hide_secrets(
  db: State,
  secrets: Secrets,
  user: User,
  id: Text,
  draft: Int?,
) -> ProofOnly<Bool> fails nothing {
  claim result

  if is_reviewer(db, user, id) { return proof_only(true) }
  here = screens(db, user, id, draft)
  there = screens(with_secrets(db, secrets), user, id, draft)
  proof_only(identical(here, there))
}

data Screens {
  name: Answer<Text>,
  list: Answer<List<projects.Overview>>,
  offers: Answer<List<invitations.Offer>>,
  project: Answer<projects.Overview>,
  draft: Answer<drafts.ShownDraft?>,
  review: Answer<reviews.Review?>,
  history: Answer<List<history.Entry>>,
  team: Answer<team.Team>,
}

fn screens(db: State, user: User, id: Str, draft: Int?) -> Screens {
  Screens {
    name: answer(() => account.my_name(user, db)),
    list: answer(() => projects.list(user, db)),
    offers: answer(() => invitations.mine(user, db)),
    project: answer(() => projects.get(user, db, id)),
    draft: answer(() => drafts.get(user, db, id, draft)),
    review: answer(() => reviews.get(user, db, id, draft)),
    history: answer(() => history.get(user, db, id)),
    team: answer(() => team.get(user, db, id)),
  }
}
