// Who may see and do what. Queries and mutations get their rows from these functions, and don't
// test the user themselves.
import server/backend { User }
import ./project { Project, ProjectRole }
import ./state { State }

// Someone's place in one project. Only this module can make one, so an export that has a Seat
// can't have skipped the check.
pub check Seat {
  pub readonly user_id: Text,
  pub readonly role: ProjectRole,
  pub readonly project_id: Text,
  pub readonly project: Project,
}

fn find_seat(db: State, user: User, project_id: Str) -> Seat? {
  project = try db.projects.get(project_id)
  Seat { user_id: user.id, role: try project.role_of(user.id), project_id, project }
}

// The user's seats, with the newest project first.
pub fn seats(db: State, user: User) -> List<Seat> {
  ids = db.projects.all_with_key(it => it.member, user.id).reversed().keys()
  ids.filter_map(id => find_seat(db, user, id))
}
