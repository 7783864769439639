// Who is on a project, and who leads the client's side of it.
import calls
import server/backend { Tx, User }
import ./access
import ./account
import ./invitations
import ./project { Project, ProjectRole }
import ./state { State }

pub data Teammate { key id: Text, name: Text, email: Text, role: ProjectRole }
pub data Team { members: List<Teammate>, invited: List<Text> }

// Anyone can type any name, so a team is shown each other's addresses too.
export query get(user: User, db: State, project_id: Text) -> Team {
  project = access.seat(db, user, project_id, :read).project
  members = project.member_ids().filter_map(id => Teammate {
    id,
    name: account.name_of(db, id),
    email: db.emails.get(id) else "",
    role: try project.role_of(id),
  })

  Team { members, invited: db.invited_to(project_id) }
}

export mutation make_lead(user: User, edit db: State, project_id: Text, reviewer_id: Text) {
  var project = access.seat(db, user, project_id, :choose_lead).project
  check_is_reviewer(project, reviewer_id)
  project.lead_id = reviewer_id
  db.projects.put(project_id, project)
}

// Their marks stay, so that removing someone isn't a way round a disagreement.
export mutation remove(
  user: User,
  edit db: State,
  edit tx: Tx,
  project_id: Text,
  reviewer_id: Text,
) {
  var project = access.seat(db, user, project_id, :remove_reviewer).project
  check_is_reviewer(project, reviewer_id)
  if project.lead_id == reviewer_id { fail calls.invalid("Make someone else the lead first.") }
  project.reviewer_ids.retain(id => id != reviewer_id)
  db.projects.put(project_id, project)

  // A former lead could otherwise come back by an invitation that they had sent.
  invitations.withdraw_all_by(edit db.invitations, project_id, reviewer_id)
  tx.withhold_stored_responses(reviewer_id)
}

fn check_is_reviewer(project: Project, id: Str) {
  if not project.reviewer_ids.has(id) {
    fail calls.not_found("They aren't a reviewer on this project.")
  }
}
