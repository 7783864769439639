// The lead can send a draft back for items that its round has already asked for. That's free, so it
// carries no new words and no marks.
import calls { Seen }
import server/backend { Tx, User }
import ./access
import ./ballot { Ballot }
import ./follow_up
import ./notices
import ./state { SendBack, State }

// What the lead is told before they send a draft back.
pub data SendBackSummary { project_id: Text, draft: Int, unsent_marks: Int }

pub fn summary(project_id: Str, draft: Int, ballots: [Ballot]) -> SendBackSummary {
  SendBackSummary { project_id, draft, unsent_marks: ballots.sum(ballot => ballot.marks.size) }
}

// `items` go by their numbers in the draft that the round was sent on. `seen` names the draft that
// this closes, so a second screen's press is refused, even once the next draft has been posted.
export mutation send(
  user: User,
  edit db: State,
  edit tx: Tx,
  seen: Seen<SendBackSummary>,
  items: List<Int>,
) {
  claim succeeds == may_send_back(old db, user.id, seen.value, items)
  claim if succeeds {
    db.send_backs.row((seen.value.project_id, seen.value.draft))?.items == items
  }

  seat = access.seat(db, user, seen.value.project_id, :decide)
  draft = seen.value.draft
  seat.project.check_is_reviewing(draft)
  check_items(items, follow_up.outstanding_items(db.drafts, db.rounds, seat.project_id, draft))
  seen.check_unchanged(
    summary(seat.project_id, draft, seat.as_client().ballots(db, draft)),
    message: "This draft's marks have changed since you saw them. Check them, and then try again.",
  )

  var project = copy seat.project
  project.progress.stage = :sent_back
  db.send_backs.insert((seat.project_id, draft), SendBack {
    items,
    lead_id: user.id,
    sent_at: tx.now,
  })

  db.projects.put(seat.project_id, project)
  notices.tell(edit db, seat, :sent_back, [seat.project.writer_id])
}

fn check_items(chosen: [Int], outstanding: [Int]) {
  if chosen.is_empty() { fail calls.invalid("Choose at least one outstanding item.") }
  for item in chosen {
    if not outstanding.has(item) { fail calls.invalid("Item {item} isn't outstanding.") }
    if chosen.count(other => other == item) > 1 {
      fail calls.invalid("Item {item} is chosen twice.")
    }
  }
}

// Neither the rounds that are left nor any disagreement has a say in this.
spec fn may_send_back(db: State, user_id: Str, shown: SendBackSummary, items: [Int]) -> Bool {
  project = db.projects.row(shown.project_id) else return false
  outstanding = follow_up.outstanding_items(db.drafts, db.rounds, shown.project_id, shown.draft)
  ballots = access.saved_ballots(db, shown.project_id, shown.draft)
  project.lead_id == user_id
    and project.reviewer_ids.has(user_id)
    and project.progress.is_reviewing(shown.draft)
    and shown.unsent_marks == ballots.sum(ballot => ballot.marks.size)
    and items.size > 0
    and items.all(item => outstanding.has(item) and items.count(other => other == item) <= 1)
}
