// Who may see and do what. Queries and mutations get their rows from these functions, and don't
// test the user themselves.
import calls
import server/backend { User }
import ./project { Project, ProjectRole }
import ./state { State }

pub type Action = read | invite | remove_reviewer | choose_lead | post_draft

// Returns why someone may not do this, or none if they may. The first row that matches wins.
table refusal(action: Action, role: ProjectRole, has_lead: Bool) -> Str? {
  :read                       | _                | _     => none
  :invite                     | :writer          | false => none
  :invite or :remove_reviewer | :lead            | _     => none
  :invite or :remove_reviewer | _                | _     => "Only the lead reviewer chooses who reviews."
  :choose_lead                | :writer or :lead | _     => none
  :choose_lead                | _                | _     => "Only the lead or the writer can choose a new lead."
  :post_draft                 | :writer          | _     => none
  :post_draft                 | _                | _     => "Only the writer can do that."
}

// ## Seats

// Someone's place in one project. Only this module can make one, so an export that has a Seat
// can't have skipped the check.
pub check Seat {
  pub readonly user_id: Text,
  pub readonly role: ProjectRole,
  pub readonly project_id: Text,
  pub readonly project: Project,
}

fn find_seat(db: State, user: User, project_id: Str) -> Seat? {
  project = try db.projects.get(project_id)
  Seat { user_id: user.id, role: try project.role_of(user.id), project_id, project }
}

// Returns the user's seat if it lets them do `action`. A stranger can't tell that the project
// exists.
pub fn seat(db: State, user: User, project_id: Str, action: Action) -> Seat {
  found = find_seat(db, user, project_id)
    else fail calls.not_found("That project doesn't exist, or you aren't on it.")
  if found.refusal(action) is some(reason) { fail calls.forbidden(reason) }
  found
}

fn Seat.refusal(self, action: Action) -> Text? {
  refusal(action, @role, @project.lead_id is not none)
}

// The page offers just these, so it needn't test roles itself.
pub fn Seat.allowed(self) -> List<Action> { Action.all.filter(action => @refusal(action) is none) }

// The user's seats, with the newest project first.
pub fn seats(db: State, user: User) -> List<Seat> {
  ids = db.projects.all_with_key(it => it.member, user.id).reversed().keys()
  ids.filter_map(id => find_seat(db, user, id))
}

// ## Invitations

// An open invitation to the user's own address.
pub check Invited {
  pub readonly address: Text,
  pub readonly inviter_id: Text,
  pub readonly project_id: Text,
  pub readonly project: Project,
}

fn find_invitation(db: State, user: User, project_id: Str) -> Invited? {
  address = try db.emails.get(user.id)
  saved = try db.invitations.get((project_id, address))
  project = try db.projects.get(project_id)
  Invited { address, inviter_id: saved.inviter_id, project_id, project }
}

pub fn invitation(db: State, user: User, project_id: Str) -> Invited {
  find_invitation(db, user, project_id)
    else fail calls.not_found("That invitation is no longer open.")
}

pub fn invitations(db: State, user: User) -> List<Invited> {
  address = db.emails.get(user.id) else return []
  keys = db.invitations.all_with_key(it => it.address, address).keys()
  keys.filter_map(key => find_invitation(db, user, key.0))
}
