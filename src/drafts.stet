// Posting a draft, and reading one. Everyone on a project gets the same answer here.
import calls { Seen }
import time
import server/backend { Tx, User }
import ../share/paragraphs as splitting
import ./access
import ./account
import ./answers { Answer }
import ./daily_limits
import ./follow_up { FollowUp }
import ./notices
import ./project { Progress, Project }
import ./rounds { Item }
import ./state { CoverNote, PostedDraft, Round, State }
import ./terms { Fee }

const max_paragraphs = 200

pub type DraftText = Text where it.char_count() <= 100_000, "Keep a draft to 100,000 characters."

// `round` is the one that the answers were written for, since a form can outlast its round.
pub data NewDraft {
  text: DraftText,
  note: CoverNote,
  due: time.Date?,
  round: Int? = none,
  answers: List<Answer> = [],
}

pub data SentRound { number: Int, items: List<Item>, fee: Fee?, lead: Text, sent_at: Moment }

pub data ShownSendBack { items: List<Int>, lead: Text, sent_at: Moment }

pub data ShownApproval { lead: Text, at: Moment }

// `previous` has the paragraphs of the draft before this one.
pub data ShownDraft {
  number: Int,
  paragraphs: List<Text>,
  previous: List<Text>,
  note: Text,
  due: time.Date?,
  posted_at: Moment,
  is_open: Bool,
  approval: ShownApproval?,
  round: SentRound?,
  follow_up: FollowUp?,
  send_back: ShownSendBack?,
}

// Gives the latest draft if there's no `number`, or none if the writer hasn't posted one yet.
export query get(user: User, db: State, project_id: Text, number: Int?) -> ShownDraft? {
  // It's the draft that was asked for, with the list, the number and the fee of its saved round.
  claim if succeeds and result is some(shown) {
    db.projects.row(project_id) is some(saved)
      and shown.number == (number else saved.progress.draft)
      and db.drafts.row((project_id, shown.number))?.paragraphs == shown.paragraphs
  }

  claim if succeeds and result is some(shown) {
    shows_round(shown.round, db.rounds.row((project_id, shown.number)))
  }

  // It has its own answers, outstanding items and send-back, and no other draft's.
  claim if succeeds and result is some(shown) {
    shown.follow_up == follow_up.of(db.drafts, db.rounds, project_id, shown.number)
      and shown.send_back?.items == db.send_backs.row((project_id, shown.number))?.items
  }

  project = access.seat(db, user, project_id, :read).project
  if number is none and project.progress.draft == 0 { return none }
  wanted = number else project.progress.draft
  draft = db.drafts.get((project_id, wanted)) else fail calls.not_found("There's no such draft.")
  ShownDraft {
    number: wanted,
    paragraphs: draft.paragraphs,
    previous: db.drafts.get((project_id, wanted - 1))?.paragraphs else [],
    note: draft.note,
    due: draft.due,
    posted_at: draft.posted_at,
    is_open: project.progress.is_reviewing(wanted),
    approval: describe_approval(db, project, wanted),
    round: db.rounds.get((project_id, wanted)).map(round => describe_round(db, round)),
    follow_up: follow_up.of(db.drafts, db.rounds, project_id, wanted),
    send_back: describe_send_back(db, project_id, wanted),
  }
}

spec fn shows_round(shown: SentRound?, saved: Round?) -> Bool {
  round = saved else return shown is none
  shown is some(sent)
    and rounds.lists_each_instruction(sent.items, round.instructions)
    and sent.number == round.number
    and sent.fee == round.fee
}

fn describe_approval(db: State, project: Project, draft: Int) -> ShownApproval? {
  if draft != project.progress.draft { return none }
  approval = try project.approval
  ShownApproval { lead: account.name_of(db, approval.lead_id), at: approval.at }
}

fn describe_send_back(db: State, project_id: Str, draft: Int) -> ShownSendBack? {
  sent = try db.send_backs.get((project_id, draft))
  ShownSendBack {
    items: sent.items,
    lead: account.name_of(db, sent.lead_id),
    sent_at: sent.sent_at,
  }
}

fn describe_round(db: State, round: Round) -> SentRound {
  SentRound {
    number: round.number,
    items: rounds.items_of(round.instructions.map(instruction => some(instruction))),
    fee: round.fee,
    lead: account.name_of(db, round.lead_id),
    sent_at: round.sent_at,
  }
}

// A draft that's posted during a review replaces the one being reviewed, and costs no round. `seen`
// stops a writer from doing that by accident, or from posting over a round that they haven't read.
export mutation post(
  user: User,
  edit db: State,
  edit tx: Tx,
  project_id: Text,
  seen: Seen<Progress>,
  new_draft: NewDraft,
) {
  seat = access.seat(db, user, project_id, :post_draft)
  var project = copy seat.project
  if project.progress.stage is :approved { fail calls.invalid("This copy has been approved.") }
  seen.check_unchanged(
    project.progress,
    message: "This project has moved on since you began. Check its latest draft, and then post again.",
  )

  check_due_date(new_draft.due, tx.now)
  daily_limits.count_addition(edit db, user.id, tx.now)
  number = project.progress.draft + 1
  latest_round = follow_up.round_before(db.rounds, project_id, number).map(found => found.1)
  db.drafts.insert((project_id, number), read_draft(new_draft, latest_round, tx.now))
  project.progress = Progress { draft: number, stage: :reviewing }
  db.projects.put(project_id, project)
  notices.tell(edit db, seat, :posted, seat.project.reviewer_ids)
}

fn read_draft(typed: NewDraft, latest_round: Round?, now: Moment) -> PostedDraft {
  paragraphs = read_paragraphs(typed.text)
  if not typed.answers.is_empty() and latest_round is some(round) and typed.round != round.number {
    fail calls.invalid("Those answers aren't for round {round.number}, which is the latest.")
  }

  given = answers.read(typed.answers, latest_round?.instructions else [], paragraphs.size)
  PostedDraft { paragraphs, note: typed.note, due: typed.due, posted_at: now, answers: given }
}

fn read_paragraphs(text: Str) -> List<Text> {
  paragraphs = splitting.split(text)
  if not (1 <= paragraphs.size <= max_paragraphs) {
    fail calls.invalid("A draft needs from 1 to {max_paragraphs} paragraphs.", field: "text")
  }

  paragraphs
}

// The writer's time zone isn't known, so a day has only passed once it's over everywhere.
fn check_due_date(due: time.Date?, now: Moment) {
  if due is some(day) and day < time.date(now - 12h) {
    fail calls.invalid("That date has already passed.", field: "due")
  }
}
