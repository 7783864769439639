// Starting a project, and what everyone on it is told about it.
import calls { Edit }
import extra/text_order
import server/backend { Tx, User }
import ./access { Action, Seat }
import ./account
import ./activity { Activity }
import ./daily_limits
import ./lead_requests { ShownRequest }
import ./project { ClientName, Progress, Project, ProjectRole, Title }
import ./state { State }
import ./terms { Allowance, Currency, Terms }

pub data Overview {
  key id: Text,
  title: Text,
  client: Text,
  writer: Text,
  lead: Text?,
  lead_request: ShownRequest?,
  progress: Progress,
  role: ProjectRole,
  allowed: List<Action>,
  terms: Terms,
  currency: Currency,
  rounds_left: Int,
  activity: Activity?,
}

spec fn shows_allowance(overview: Overview, allowance: Allowance) -> Bool {
  overview.terms == allowance.terms
    and overview.rounds_left == allowance.terms.included_rounds - allowance.included_used
}

fn describe(db: State, seat: Seat) -> Overview {
  claim shows_allowance(result, seat.project.allowance)

  project = seat.project
  Overview {
    id: seat.project_id,
    title: project.title,
    client: project.client,
    writer: account.name_of(db, project.writer_id),
    lead: project.lead_id.map(id => account.name_of(db, id)),
    lead_request: lead_requests.describe(db, seat),
    progress: project.progress,
    role: seat.role,
    allowed: seat.allowed(),
    terms: project.allowance.terms,
    currency: project.currency,
    rounds_left: project.allowance.rounds_left(),
    activity: activity.latest(db, seat),
  }
}

export query list(user: User, db: State) -> List<Overview> {
  // Each line tells of something that happened on its own project.
  claim succeeds and every overview in result {
    if overview.activity is some(shown) {
      db.projects.row(overview.id) is some(saved)
        and activity.is_on_record(db, overview.id, saved, shown)
    }
  }

  claim succeeds and is_latest_first(result)

  by_activity(access.seats(db, user).map(seat => describe(db, seat)))
}

// This goes by just what the user is shown, so the order can't tell them anything more.
fn by_activity(take overviews: List<Overview>) -> List<Overview> {
  claim is_permutation(result, old overviews) and is_latest_first(result)

  overviews.sorted_by(it => {
    (it.activity is none, -(it.activity?.at.micros() else 0), text_order.sort_key(it.title))
  })
}

// A line only follows one whose time is later, or the same with a title that's no further on.
spec fn is_latest_first(overviews: [Overview]) -> Bool {
  every index in 1..overviews.size {
    (above, below) = (overviews[index - 1], overviews[index])
    if below.activity is some(lower) {
      above.activity is some(upper)
        and (upper.at > lower.at
          or (upper.at == lower.at
            and text_order.sort_key(above.title) <= text_order.sort_key(below.title)))
    }
  }
}

export query get(user: User, db: State, project_id: Text) -> Overview {
  // Everyone on the project, and nobody else, is told how many included rounds are left.
  spec saved = db.projects.row(project_id)
  claim succeeds
    == (saved is some(it) and (it.writer_id == user.id or it.reviewer_ids.has(user.id)))
  claim if succeeds { saved is some(it) and shows_allowance(result, it.allowance) }

  describe(db, access.seat(db, user, project_id, :read))
}

export mutation start(
  user: User,
  edit db: State,
  edit tx: Tx,
  title: Title,
  client: ClientName,
  terms: Terms,
  currency: Currency,
) -> Text {
  daily_limits.count_addition(edit db, user.id, tx.now)
  id = tx.new_id()
  allowance = Allowance { terms }
  db.projects.insert(id, Project {
    title,
    client,
    currency,
    allowance,
    writer_id: user.id,
    started_at: tx.now,
  })

  id
}

export mutation change_terms(
  user: User,
  edit db: State,
  project_id: Text,
  change: Edit<Terms>,
) -> Terms {
  var project = access.seat(db, user, project_id, :change_terms).project
  terms = change.over(project.allowance.terms)
  if project.lead_id is not none and not terms.is_as_good_as(project.allowance.terms) {
    fail calls.invalid(
      "The client has agreed to the terms, so you can only add rounds or lower the fee."
    )
  }

  project.allowance.terms = terms
  db.projects.put(project_id, project)
  terms
}
