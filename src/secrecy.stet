// A proof that the writer's screens don't depend on what the client's side has said among
// themselves. Nothing calls this.
import calls { CallError }
import error { Error }
import server/backend { User }
import server/private_rows { Private }
import ./ballot { Ballot }
import ./drafts
import ./history
import ./invitations
import ./projects
import ./reviews
import ./state { State }
import ./team

type Answer<T> = replied(T) | refused(CallError) | failed(Error)

fn answer<T>(ask: fn() -> T fails CallError | Error) -> Answer<T> {
  :replied(ask() catch failure {
    return match failure {
      CallError(refusal) => :refused(refusal)
      Error(fault) => :failed(fault)
    }
  })
}

// Put anything at all in any ballot, and each query about a project gives its writer the same reply
// or the same refusal as before.
pub fn marks_are_hidden_from_writer(
  edit db: State,
  writer: User,
  id: Text,
  draft: Int?,
  key: (Text, Int, Int),
  any_ballot: Private<Ballot>,
) -> ProofOnly<Bool> fails nothing {
  claim result

  if db.projects.get(id)?.writer_id != writer.id { return proof_only(true) }
  before = screens(db, writer, id, draft)
  db.ballots.put(key, any_ballot)
  after = screens(db, writer, id, draft)
  proof_only(identical(before, after))
}

data Screens {
  project: Answer<projects.Overview>,
  draft: Answer<drafts.ShownDraft?>,
  review: Answer<reviews.Review?>,
  history: Answer<List<history.Entry>>,
  team: Answer<team.Team>,
}

fn screens(db: State, user: User, id: Str, draft: Int?) -> Screens {
  Screens {
    project: answer(() => projects.get(user, db, id)),
    draft: answer(() => drafts.get(user, db, id, draft)),
    review: answer(() => reviews.get(user, db, id, draft)),
    history: answer(() => history.get(user, db, id)),
    team: answer(() => team.get(user, db, id)),
  }
}
