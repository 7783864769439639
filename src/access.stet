// Who may see and do what. Queries and mutations get their rows from these functions, and don't
// test the user themselves.
import calls
import server/backend { Tx, User }
import server/private_rows { Reader }
import ./ballot { Ballot }
import ./project { Project, ProjectRole }
import ./state { ReviewStep, State }

// To `decide` is to settle a paragraph, send a round, send a draft back or approve the copy.
pub type Action =
  | read
  | invite
  | remove_reviewer
  | choose_lead
  | request_lead
  | cancel_lead_request
  | change_terms
  | post_draft
  | mark
  | decide

const only_reviewers = "Only the client's reviewers can do that."

// Returns why someone may not do this, or none if they may. The first row that matches wins.
table refusal(action: Action, role: ProjectRole, has_lead: Bool) -> Str? {
  :read                        | _                  | _     => none
  :invite                      | :writer            | false => none
  :invite or :remove_reviewer  | :lead              | _     => none
  :invite or :remove_reviewer  | _                  | _     => "Only the lead reviewer chooses who reviews."
  :choose_lead                 | :lead              | _     => none
  :choose_lead                 | _                  | _     => "Only the lead reviewer can hand over the lead."
  :request_lead                | :writer            | _     => none
  :request_lead                | _                  | _     => "Only the writer can do that."
  :cancel_lead_request         | :writer or :lead   | _     => none
  :cancel_lead_request         | _                  | _     => "Only the lead or the writer can do that."
  :post_draft or :change_terms | :writer            | _     => none
  :post_draft or :change_terms | _                  | _     => "Only the writer can do that."
  :mark                        | :lead or :reviewer | _     => none
  :mark                        | _                  | _     => only_reviewers
  :decide                      | :lead              | _     => none
  :decide                      | _                  | _     => "Only the lead reviewer can do that."
}

// ## Seats

// Someone's place in one project. Only this module can make one, so an export that has a Seat
// can't have skipped the check.
pub check Seat {
  pub readonly user_id: Text,
  pub readonly role: ProjectRole,
  pub readonly project_id: Text,
  pub readonly project: Project,
}

fn find_seat(db: State, user_id: Str, project_id: Str) -> Seat? {
  project = try db.projects.get(project_id)
  Seat { user_id, role: try project.role_of(user_id), project_id, project }
}

// Returns the user's seat if it lets them do `action`. A stranger can't tell that the project
// exists.
pub fn seat(db: State, user: User, project_id: Str, action: Action) -> Seat {
  found = find_seat(db, user.id, project_id)
    else fail calls.not_found("That project doesn't exist, or you aren't on it.")
  if found.refusal(action) is some(reason) { fail calls.forbidden(reason) }
  found
}

fn Seat.refusal(self, action: Action) -> Text? {
  refusal(action, @role, @project.lead_id is not none)
}

// The page offers just these, so it needn't test roles itself.
pub fn Seat.allowed(self) -> List<Action> { Action.all.filter(action => @refusal(action) is none) }

// The user's seats, with the newest project first.
pub fn seats(db: State, user: User) -> List<Seat> {
  ids = db.projects.all_with_key(it => it.member, user.id).reversed().keys()
  ids.filter_map(id => find_seat(db, user.id, id))
}

// ## The client's side

// The right to read what a project's reviewers have said among themselves.
pub check ClientSide { reader: Reader }

pub fn client_side(seat: Seat) -> ClientSide? {
  claim if result is some(client) {
    seat.user_id != seat.project.writer_id
      and seat.project.reviewer_ids.has(seat.user_id)
      and client.reader.owner == seat.project_id
  }

  if not seat.project.reviewer_ids.has(seat.user_id) { return none }
  ClientSide { reader: private_rows.read_as(seat.project_id) }
}

pub fn Seat.as_client(self) -> ClientSide {
  client_side(self) else fail calls.forbidden(only_reviewers)
}

// The rules read ballots as the person who is making the change.
pub fn client_side_of_change(db: State, tx: Tx, project_id: Str) -> ClientSide? {
  client_side(try find_seat(db, tx.user_id, project_id))
}

pub fn ClientSide.ballot(self, db: State, draft: Int, paragraph: Int) -> Ballot {
  stored = db.ballots.get((@reader.owner, draft, paragraph)) else return Ballot {}
  stored.read(@reader) else panic("a ballot belongs to the project in its key")
}

// The rules and the code both call `ballot`, so only this would notice it reading the wrong row.
pub proof fn reads_the_saved_ballot(client: ClientSide, db: State, draft: Int, paragraph: Int) {
  claim if db.ballots.row((client.reader.owner, draft, paragraph)) is some(stored) {
    if stored.read(client.reader) is some(saved) {
      identical(client.ballot(db, draft, paragraph), saved)
    }
  } else {
    identical(client.ballot(db, draft, paragraph), Ballot {})
  }
}

// A claim may read any ballot, since it never runs.
pub spec fn saved_ballot(db: State, project_id: Str, draft: Int, paragraph: Int) -> Ballot {
  ClientSide { reader: private_rows.read_as(project_id) }.ballot(db, draft, paragraph)
}

pub spec fn saved_ballots(db: State, project_id: Str, draft: Int) -> List<Ballot> {
  ClientSide { reader: private_rows.read_as(project_id) }.ballots(db, draft)
}

// One for each of the draft's paragraphs, in order.
pub fn ClientSide.ballots(self, db: State, draft: Int) -> List<Ballot> {
  claim result.size == (db.drafts.row((@reader.owner, draft))?.paragraphs.size else 0)
  claim every index in 0..result.size { identical(result[index], @ballot(db, draft, index + 1)) }

  List.filled_by(db.paragraph_count(@reader.owner, draft), index => @ballot(db, draft, index + 1))
}

pub fn ClientSide.has_finished(self, db: State, draft: Int, reviewer_id: Str) -> Bool {
  db.finishes.has((@reader.owner, draft, reviewer_id))
}

pub fn ClientSide.last_step(self, db: State, draft: Int) -> ReviewStep? {
  stored = try db.last_steps.get((@reader.owner, draft))
  stored.read(@reader) else panic("a step belongs to the project in its key")
}

pub spec fn saved_step(db: State, project_id: Str, draft: Int) -> ReviewStep? {
  stored = try db.last_steps.row((project_id, draft))
  stored.read(private_rows.read_as(project_id))
}

// ## Invitations

// An open invitation to the user's own address.
pub check Invited {
  pub readonly address: Text,
  pub readonly inviter_id: Text,
  pub readonly project_id: Text,
  pub readonly project: Project,
}

fn find_invitation(db: State, user: User, project_id: Str) -> Invited? {
  address = try db.emails.get(user.id)
  saved = try db.invitations.get((project_id, address))
  project = try db.projects.get(project_id)

  // The mutations leave no invitation from a removed reviewer, or from the writer once there's a
  // lead. If one ever did, it mustn't let anyone in.
  if project.lead_id is not none and not project.reviewer_ids.has(saved.inviter_id) { return none }
  Invited { address, inviter_id: saved.inviter_id, project_id, project }
}

pub fn invitation(db: State, user: User, project_id: Str) -> Invited {
  find_invitation(db, user, project_id)
    else fail calls.not_found("That invitation is no longer open.")
}

pub fn invitations(db: State, user: User) -> List<Invited> {
  address = db.emails.get(user.id) else return []
  keys = db.invitations.all_with_key(it => it.address, address).keys()
  keys.filter_map(key => find_invitation(db, user, key.0))
}
