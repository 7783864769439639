// Who is on a project, and who leads the client's side of it.
import calls
import server/backend { Tx, User }
import ./access { Seat }
import ./account
import ./daily_limits
import ./invitations
import ./notices
import ./project { Project, ProjectRole }
import ./state { State }

pub data Teammate { key id: Text, name: Text, email: Text, role: ProjectRole }
pub data Team { members: List<Teammate>, invited: List<Text> }

// Anyone can type any name, so a team is shown each other's addresses too.
export query get(user: User, db: State, project_id: Text) -> Team {
  project = access.seat(db, user, project_id, :read).project
  members = project.member_ids().filter_map(id => Teammate {
    id,
    name: account.name_of(db, id),
    email: db.emails.get(id) else "",
    role: try project.role_of(id),
  })

  Team { members, invited: db.invited_to(project_id) }
}

export mutation make_lead(
  user: User,
  edit db: State,
  edit tx: Tx,
  project_id: Text,
  reviewer_id: Text,
) {
  seat = access.seat(db, user, project_id, :choose_lead)
  if reviewer_id == user.id { return }
  replace_lead(edit db, seat, reviewer_id)
  daily_limits.count_invitation_or_lead_change(edit db, user.id, tx.now)
}

pub fn replace_lead(edit db: State, seat: Seat, reviewer_id: Str) {
  check_is_reviewer(seat.project, reviewer_id)
  db.projects.put(seat.project_id, Project {
    ..seat.project,
    lead_id: reviewer_id,
    lead_request: none,
  })

  notices.tell_of_new_lead(edit db, seat, reviewer_id)
}

// Their marks stay, so that removing someone isn't a way round a disagreement.
export mutation remove(
  user: User,
  edit db: State,
  edit tx: Tx,
  project_id: Text,
  reviewer_id: Text,
) {
  var project = access.seat(db, user, project_id, :remove_reviewer).project
  check_is_reviewer(project, reviewer_id)
  if project.lead_id == reviewer_id { fail calls.invalid("Make someone else the lead first.") }
  project.reviewer_ids.retain(id => id != reviewer_id)
  if project.lead_request?.reviewer_id == reviewer_id { project.lead_request = none }
  db.projects.put(project_id, project)

  // A former lead could otherwise come back by an invitation that they had sent.
  invitations.withdraw_all_by(edit db.invitations, project_id, reviewer_id)
  tx.withhold_stored_responses(reviewer_id)
}

pub fn check_is_reviewer(project: Project, id: Str) {
  if not project.reviewer_ids.has(id) {
    fail calls.not_found("They aren't a reviewer on this project.")
  }
}
