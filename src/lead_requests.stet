// If a lead has gone quiet, the writer can ask for another reviewer to take over. The lead has a
// week to refuse, and can still do so until the writer completes the request.
import calls { Seen }
import time
import server/backend { Tx, User }
import ./access { Seat }
import ./account
import ./daily_limits
import ./notices
import ./project { LeadRequest, Project }
import ./state { State }
import ./team

const time_to_refuse = 168h

pub data ShownRequest { project_id: Text, reviewer_id: Text, reviewer: Text, wait_ends: Moment }

pub fn describe(db: State, seat: Seat) -> ShownRequest? {
  request = try seat.project.lead_request
  ShownRequest {
    project_id: seat.project_id,
    reviewer_id: request.reviewer_id,
    reviewer: account.name_and_address(db, request.reviewer_id),
    wait_ends: request.asked_at + time_to_refuse,
  }
}

// This replaces any open request.
export mutation ask(user: User, edit db: State, edit tx: Tx, project_id: Text, reviewer_id: Text) {
  seat = access.seat(db, user, project_id, :request_lead)
  team.check_is_reviewer(seat.project, reviewer_id)
  lead_id = seat.project.lead_id else panic("a project with reviewers has a lead")
  if reviewer_id == lead_id { fail calls.invalid("They're already the lead.") }
  daily_limits.count_invitation_or_lead_change(edit db, user.id, tx.now)

  request = LeadRequest { reviewer_id, asked_at: tx.now }
  db.projects.put(project_id, Project { ..seat.project, lead_request: request })
  notices.tell(
    edit db,
    seat,
    :lead_requested,
    [lead_id],
    [
      "They want {account.name_and_address(db, reviewer_id)} to lead.",
      "Unless you refuse, they can make that change in a week, on {time.date(tx.now + time_to_refuse)} (UTC).",
    ],
  )
}

// The lead refuses the request, or the writer withdraws it.
export mutation cancel(user: User, edit db: State, seen: Seen<ShownRequest>) {
  // Nothing stops the lead from refusing the request that they see, however old it is.
  spec saved = (old db).projects.row(seen.value.project_id)
  claim succeeds
    == (saved is some(project)
      and project.role_of(user.id) is some(:lead | :writer)
      and is_open(old db, project, seen.value))
  claim if succeeds {
    db.projects.row(seen.value.project_id) is some(project)
      and project.lead_request is none
      and project.lead_id == saved?.lead_id
  }

  seat = access.seat(db, user, seen.value.project_id, :cancel_lead_request)
  check_is_open(db, seat, seen)
  db.projects.put(seat.project_id, Project { ..seat.project, lead_request: none })
}

export mutation complete(user: User, edit db: State, edit tx: Tx, seen: Seen<ShownRequest>) {
  seat = access.seat(db, user, seen.value.project_id, :request_lead)
  check_is_open(db, seat, seen)
  if tx.now < seen.value.wait_ends { fail calls.invalid("The lead still has time to refuse.") }
  team.replace_lead(edit db, seat, seen.value.reviewer_id)
}

fn check_is_open(db: State, seat: Seat, seen: Seen<ShownRequest>) {
  request = describe(db, seat) else fail calls.invalid("That request is no longer open.")
  seen.check_unchanged(request, message: "A new request has replaced that one. Check it first.")
}

spec fn is_open(db: State, project: Project, shown: ShownRequest) -> Bool {
  request = project.lead_request else return false
  shown.reviewer_id == request.reviewer_id
    and shown.reviewer == account.name_and_address(db, request.reviewer_id)
    and shown.wait_ends == request.asked_at + 168h
}
