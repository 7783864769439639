// Proofs that the writer can't learn what the client's side has said among themselves, or who has
// finished. Each runs the real exports in two worlds that differ only in those secrets, and
// compares what comes of it, including the mail. Nothing calls them.
import calls { CallError, Edit, Seen }
import error { Error }
import server/backend { Tx, User }
import server/private_rows { Private }
import server/store
import ./access
import ./account
import ./ballot { Ballot, Instruction }
import ./drafts { NewDraft }
import ./history
import ./invitations { Offer }
import ./lead_requests { ShownRequest }
import ./project { ClientName, Progress, Title }
import ./projects
import ./reviews { Debate, Place }
import ./rounds { Outgoing }
import ./send_backs { SendBackSummary }
import ./state { ReviewStep, State }
import ./team
import ./terms { Currency, Terms }

// Any marks, picks and finishes at all, and any record of the last one, on every project.
pub data Secrets {
  ballots: store.Table<(Text, Int, Int), Private<Ballot>>,
  finishes: store.Table<(Text, Int, Text), Moment>,
  last_steps: store.Table<(Text, Int), Private<ReviewStep>>,
}

fn with_secrets(db: State, secrets: Secrets) -> State {
  State {
    ..copy db,
    ballots: copy secrets.ballots,
    finishes: copy secrets.finishes,
    last_steps: copy secrets.last_steps,
  }
}

// A Project's type says that its writer isn't one, so the proofs below cover the writer as well as
// strangers, admins and removed reviewers.
fn is_reviewer(db: State, user: User, id: Str) -> Bool {
  db.projects.get(id) is some(saved) and saved.reviewer_ids.has(user.id)
}

type Response<T> = replied(T) | refused(CallError) | failed(Error)

inline fn response_to<T>(ask: fn() -> T fails CallError | Error) -> Response<T> {
  :replied(ask() catch failure {
    return match failure {
      CallError(refusal) => :refused(refusal)
      Error(fault) => :failed(fault)
    }
  })
}

// ## Queries

pub fn queries_hide_secrets(
  db: State,
  secrets: Secrets,
  user: User,
  id: Text,
  draft: Int?,
) -> ProofOnly<Bool> fails nothing {
  claim result

  if is_reviewer(db, user, id) { return proof_only(true) }
  here = screens(db, user, id, draft)
  there = screens(with_secrets(db, secrets), user, id, draft)
  proof_only(identical(here, there))
}

data Screens {
  name: Response<Text>,
  offers: Response<List<Offer>>,
  project: Response<projects.Overview>,
  draft: Response<drafts.ShownDraft?>,
  review: Response<reviews.Review?>,
  history: Response<List<history.Entry>>,
  team: Response<team.Team>,
}

fn screens(db: State, user: User, id: Str, draft: Int?) -> Screens {
  Screens {
    name: response_to(() => account.my_name(user, db)),
    offers: response_to(() => invitations.mine(user, db)),
    project: response_to(() => projects.get(user, db, id)),
    draft: response_to(() => drafts.get(user, db, id, draft)),
    review: response_to(() => reviews.get(user, db, id, draft)),
    history: response_to(() => history.get(user, db, id)),
    team: response_to(() => team.get(user, db, id)),
  }
}

// Someone's list rightly tells of the last steps on the projects that they review. No other secret
// makes a difference to its lines or their order, even if they write one project and review
// another.
pub fn list_hides_secrets(db: State, secrets: Secrets, user: User) -> ProofOnly<Bool>
    fails nothing {
  claim result

  spec has_own_steps = every key: (Text, Int) {
    if is_reviewer(db, user, key.0) {
      identical(db.last_steps.row(key), secrets.last_steps.row(key))
    }
  }

  here = response_to(() => projects.list(user, db))
  there = response_to(() => projects.list(user, with_secrets(db, secrets)))
  proof_only(not has_own_steps or identical(here, there))
}

// ## Comparing a mutation's two runs

// A new table won't compile until it's listed here, which is the time to say if it's a secret.
spec fn look_alike(here: State, there: State) -> Bool {
  State {
    names,
    emails,
    projects: all_projects,
    invitations: open,
    invitations_sent,
    additions,
    drafts: posted,
    ballots: _,
    finishes: _,
    last_steps: _,
    rounds: sent,
    send_backs: returned,
    mail,
  } = here

  identical(names, there.names)
    and identical(emails, there.emails)
    and identical(all_projects, there.projects)
    and identical(open, there.invitations)
    and identical(invitations_sent, there.invitations_sent)
    and identical(additions, there.additions)
    and identical(posted, there.drafts)
    and identical(sent, there.rounds)
    and identical(returned, there.send_backs)
    and identical(mail, there.mail)
}

// The second world is the first with other secrets.
pub data Worlds { db: State, tx: Tx, other_secrets: Secrets }

// Whether a mutation gives the same reply or refusal in both, and leaves them looking alike.
inline fn Worlds.agree_on<T>(
  self,
  mutate: fn(edit State, edit Tx) -> T fails CallError | Error,
) -> ProofOnly<Bool> {
  var here = copy @db, there = with_secrets(@db, @other_secrets)
  var tx_here = copy @tx, tx_there = copy @tx

  // allow(lost-edit): nothing in a proof is saved
  (first, second) = (
    response_to(() => mutate(edit here, edit tx_here)),
    response_to(() => mutate(edit there, edit tx_there)),
  )
  proof_only(identical(first, second) and look_alike(here, there))
}

// ## Mutations that have no business with the secrets
// These hold whoever calls, so a reviewer's call can't copy a secret to where the writer sees it.

pub fn starting(
  worlds: Worlds,
  user: User,
  title: Title,
  client: ClientName,
  terms: Terms,
  currency: Currency,
) -> ProofOnly<Bool> fails nothing {
  claim result

  worlds.agree_on(
    (db, tx) => projects.start(user, edit db, edit tx, title, client, terms, currency)
  )
}

pub fn changing_terms(worlds: Worlds, user: User, id: Text, change: Edit<Terms>) -> ProofOnly<Bool>
    fails nothing {
  claim result

  worlds.agree_on((db, _) => projects.change_terms(user, edit db, id, change))
}

pub fn posting(
  worlds: Worlds,
  user: User,
  id: Text,
  seen: Seen<Progress>,
  draft: NewDraft,
) -> ProofOnly<Bool> fails nothing {
  claim result

  worlds.agree_on((db, tx) => drafts.post(user, edit db, edit tx, id, seen, draft))
}

pub fn inviting(worlds: Worlds, user: User, id: Text, email: Text) -> ProofOnly<Bool>
    fails nothing {
  claim result

  worlds.agree_on((db, tx) => invitations.invite(user, edit db, edit tx, id, email))
}

pub fn withdrawing(worlds: Worlds, user: User, id: Text, email: Text) -> ProofOnly<Bool>
    fails nothing {
  claim result

  worlds.agree_on((db, _) => invitations.withdraw(user, edit db, id, email))
}

pub fn accepting(worlds: Worlds, user: User, seen: Seen<Offer>) -> ProofOnly<Bool> fails nothing {
  claim result

  worlds.agree_on((db, _) => invitations.accept(user, edit db, seen))
}

pub fn declining(worlds: Worlds, user: User, id: Text) -> ProofOnly<Bool> fails nothing {
  claim result

  worlds.agree_on((db, _) => invitations.decline(user, edit db, id))
}

pub fn making_lead(worlds: Worlds, user: User, id: Text, reviewer_id: Text) -> ProofOnly<Bool>
    fails nothing {
  claim result

  worlds.agree_on((db, tx) => team.make_lead(user, edit db, edit tx, id, reviewer_id))
}

pub fn requesting_lead(worlds: Worlds, user: User, id: Text, reviewer_id: Text) -> ProofOnly<Bool>
    fails nothing {
  claim result

  worlds.agree_on((db, tx) => lead_requests.ask(user, edit db, edit tx, id, reviewer_id))
}

pub fn canceling_request(worlds: Worlds, user: User, seen: Seen<ShownRequest>) -> ProofOnly<Bool>
    fails nothing {
  claim result

  worlds.agree_on((db, _) => lead_requests.cancel(user, edit db, seen))
}

pub fn completing_request(worlds: Worlds, user: User, seen: Seen<ShownRequest>) -> ProofOnly<Bool>
    fails nothing {
  claim result

  worlds.agree_on((db, tx) => lead_requests.complete(user, edit db, edit tx, seen))
}

pub fn removing(worlds: Worlds, user: User, id: Text, reviewer_id: Text) -> ProofOnly<Bool>
    fails nothing {
  claim result

  worlds.agree_on((db, tx) => team.remove(user, edit db, edit tx, id, reviewer_id))
}

// ## The client's side's own mutations
// The writer can call these too, and learns nothing from how they're refused.

pub fn marking(
  worlds: Worlds,
  user: User,
  place: Place,
  seen: Seen<Instruction?>,
  mark: Instruction?,
) -> ProofOnly<Bool> fails nothing {
  claim result

  if is_reviewer(worlds.db, user, place.project_id) { return proof_only(true) }
  worlds.agree_on((db, tx) => reviews.mark(user, edit db, edit tx, place, seen, mark))
}

pub fn settling(
  worlds: Worlds,
  user: User,
  place: Place,
  seen: Seen<Debate>,
  pick: Instruction?,
) -> ProofOnly<Bool> fails nothing {
  claim result

  if is_reviewer(worlds.db, user, place.project_id) { return proof_only(true) }
  worlds.agree_on((db, tx) => reviews.settle(user, edit db, edit tx, place, seen, pick))
}

pub fn finishing(
  worlds: Worlds,
  user: User,
  id: Text,
  draft: Int,
  is_finished: Bool,
) -> ProofOnly<Bool> fails nothing {
  claim result

  worlds.agree_on((db, tx) => reviews.set_finished(user, edit db, edit tx, id, draft, is_finished))
}

pub fn sending(worlds: Worlds, user: User, seen: Seen<Outgoing>) -> ProofOnly<Bool> fails nothing {
  claim result

  if is_reviewer(worlds.db, user, seen.value.project_id) { return proof_only(true) }
  worlds.agree_on((db, tx) => rounds.send(user, edit db, edit tx, seen))
}

pub fn approving(worlds: Worlds, user: User, seen: Seen<Outgoing>) -> ProofOnly<Bool>
    fails nothing {
  claim result

  if is_reviewer(worlds.db, user, seen.value.project_id) { return proof_only(true) }
  worlds.agree_on((db, tx) => rounds.approve(user, edit db, edit tx, seen))
}

pub fn sending_back(
  worlds: Worlds,
  user: User,
  seen: Seen<SendBackSummary>,
  items: List<Int>,
) -> ProofOnly<Bool> fails nothing {
  claim result

  if is_reviewer(worlds.db, user, seen.value.project_id) { return proof_only(true) }
  worlds.agree_on((db, tx) => send_backs.send(user, edit db, edit tx, seen, items))
}

// ## What's overruled
// Whatever marks led to the list that the lead was shown, ending the review leaves the writer the
// same things to see.

// The lead may have confirmed different left-out comments in each world.
pub fn sending_tells_only_the_list(
  worlds: Worlds,
  lead: User,
  seen_here: Seen<Outgoing>,
  seen_there: Seen<Outgoing>,
) -> ProofOnly<Bool> fails nothing {
  claim result

  (shown, other) = (seen_here.value, seen_there.value)
  if shown.project_id != other.project_id or shown.draft != other.draft { return proof_only(true) }
  var here = copy worlds.db, there = with_secrets(worlds.db, worlds.other_secrets)
  var tx_here = copy worlds.tx, tx_there = copy worlds.tx
  spec is_same_list = outcomes(here, seen_here.value) == outcomes(there, seen_there.value)

  // allow(lost-edit): nothing in a proof is saved
  rounds.send(lead, edit here, edit tx_here, seen_here) catch _ { return proof_only(true) }

  // allow(lost-edit): nothing in a proof is saved
  rounds.send(lead, edit there, edit tx_there, seen_there) catch _ { return proof_only(true) }
  spec key = (shown.project_id, shown.draft)
  prove if is_same_list {
    here.rounds.row(key)?.instructions == there.rounds.row(key)?.instructions
  }

  prove if is_same_list { identical(here.rounds.row(key), there.rounds.row(key)) }
  prove identical(here.mail, there.mail)
  proof_only(not is_same_list or look_alike(here, there))
}

spec fn outcomes(db: State, shown: Outgoing) -> List<Instruction?> {
  access.saved_ballots(db, shown.project_id, shown.draft).map(ballot => ballot.outcome())
}

// An approval sends no list, so here the two worlds' lists may differ as well.
pub fn approving_tells_nothing(
  worlds: Worlds,
  lead: User,
  seen_here: Seen<Outgoing>,
  seen_there: Seen<Outgoing>,
) -> ProofOnly<Bool> fails nothing {
  claim result

  if seen_here.value.project_id != seen_there.value.project_id { return proof_only(true) }
  var here = copy worlds.db, there = with_secrets(worlds.db, worlds.other_secrets)
  var tx_here = copy worlds.tx, tx_there = copy worlds.tx

  // allow(lost-edit): nothing in a proof is saved
  rounds.approve(lead, edit here, edit tx_here, seen_here) catch _ { return proof_only(true) }

  // allow(lost-edit): nothing in a proof is saved
  rounds.approve(lead, edit there, edit tx_there, seen_there) catch _ { return proof_only(true) }
  proof_only(look_alike(here, there))
}

// Nor do any marks go with a draft that's sent back, however many the lead was told of.
pub fn sending_back_tells_only_the_items(
  worlds: Worlds,
  lead: User,
  seen_here: Seen<SendBackSummary>,
  seen_there: Seen<SendBackSummary>,
  items: List<Int>,
) -> ProofOnly<Bool> fails nothing {
  claim result

  if seen_here.value.project_id != seen_there.value.project_id { return proof_only(true) }
  var here = copy worlds.db, there = with_secrets(worlds.db, worlds.other_secrets)
  var tx_here = copy worlds.tx, tx_there = copy worlds.tx

  // allow(lost-edit): nothing in a proof is saved
  send_backs.send(lead, edit here, edit tx_here, seen_here, items) catch _ {
    return proof_only(true)
  }

  // allow(lost-edit): nothing in a proof is saved
  send_backs.send(lead, edit there, edit tx_there, seen_there, items) catch _ {
    return proof_only(true)
  }

  proof_only(look_alike(here, there))
}
