// The mail about a project: its invitations, its drafts and what becomes of them, and its changes
// of lead. It never quotes a comment.
import error
import json { Json }
import logging
import smtp
import server/backend { Tx }
import server/jobs
import server/mail
import server/members { Members }
import server/saved_state
import server/store
import ./access { Seat }
import ./account
import ./mail_settings { Mailer }
import ./pending_mail { PendingMail }
import ./state { database, State }

pub table News   | subject: Str                         | deed: Str {
  invited        | "You're invited to review some copy" | "invited you to review"
  posted         | "A draft is ready to review"         | "posted a draft of"
  sent           | "You have a round of revisions"      | "sent a round of revisions for"
  sent_back      | "Your draft has been sent back"      | "sent back a draft of"
  approved       | "Your copy has been approved"        | "approved"
  lead_requested | "The writer asks for a new lead"     | "asked to replace you as the lead reviewer of"
  made_lead      | "You're now the lead reviewer"       | "made you the lead reviewer of"
  lead_changed   | "The lead reviewer has changed"      | "changed the lead reviewer of"
}

// `project_id` is none for an invitation, since its reader can't open the project yet.
pub type Notice { to: Text, subject: Text, sentence: Text, project_id: Text? }

pub Notice is Json { is_saved = true }

data Outbox {}

Outbox is jobs.Queue {
  name = "notices"
  Value = Notice
}

// Tells some of the team what the person in `seat` has done, and then any sentences in `details`.
pub fn tell(edit db: State, seat: Seat, news: News, user_ids: [Text], details: [Text] = []) {
  sender = account.name_of(db, seat.user_id)
  add_pending(edit db.mail, addresses_of(db.emails, user_ids), sender, seat, news, details)
}

pub fn tell_invitee(edit db: State, seat: Seat, address: Text) {
  add_pending(edit db.mail, [address], account.name_of(db, seat.user_id), seat, :invited, [])
}

// `seat` is the old lead's or the writer's, and the other of those two is told.
pub fn tell_of_new_lead(edit db: State, seat: Seat, lead_id: Str) {
  project = seat.project
  other_id = if seat.role is :writer { project.lead_id } else { some(project.writer_id) }
  if other_id is some(id) {
    tell(
      edit db,
      seat,
      :lead_changed,
      [id],
      ["The lead is now {account.name_and_address(db, lead_id)}."],
    )
  }

  reviewers = addresses_of(db.emails, project.reviewer_ids).join(", ")
  tell(
    edit db,
    seat,
    :made_lead,
    [lead_id],
    ["Its reviewers are {reviewers}.", "They can all read every comment."],
  )
}

// Neither of these is handed the State, which is how secrecy.stet knows that they read no marks.
fn addresses_of(emails: store.Table<Text, Text>, user_ids: [Text]) -> List<Text> {
  user_ids.filter_map(id => emails.get(id))
}

fn add_pending(
  edit pending: PendingMail,
  addresses: [Text],
  sender: Str,
  seat: Seat,
  news: News,
  details: [Text],
) {
  opening: Text = "{sender} has {news.deed} “{seat.project.title}”."
  sentence = ([opening] + details).join(" ")
  project_id = if news is :invited { none } else { some(seat.project_id) }
  for to in addresses {
    pending.add(Notice { to, subject: news.subject, sentence, project_id })
  }
}

// This ends every change, so its mail is sent just if it's saved.
pub fn queue(edit pending: PendingMail, edit tx: Tx) {
  for notice in pending.take_all() {
    if not is_disabled(tx.members, notice.to) { Outbox {}.add(edit tx, copy tx.user_id, notice) }
  }
}

fn is_disabled(accounts: Members, address: Str) -> Bool {
  accounts.by_name(address)?.disabled == true
}

// Sends the queued mail until the server stops.
pub fn send_queued() {
  (mailer, site_url) = (mail_settings.mailer(), mail_settings.site_url()) catch e {
    logging.warn("nobody will be told of invitations, drafts or rounds by mail: {e}")
    return
  }

  Outbox {}.run_calls(database, :one_peer, job => send(mailer, site_url, job))
}

fn send(mailer: Mailer, site_url: Href, job: jobs.Job<Notice>) {
  // What's sent can't depend on the marks, since this can't read them.
  claim never uses saved_state.Store except [saved_state.Database.members]

  notice = job.value
  if is_disabled(database.members(), notice.to) { return }  // That happened while this waited.

  address =
    smtp.Address.parse_international(notice.to) else fail jobs.give_up(error.other("bad address"))
  message = smtp.Mail {
    sender: smtp.Mailbox { name: "One Voice Per Round", address: mailer.sender },
    to: [smtp.Mailbox { name: "", address }],
    subject: notice.subject,
    text: "{notice.sentence}\n\n{directions(site_url, notice.project_id)}\n",
  }

  jobs.require_sent(mail.try_send_smtp(mailer.relay, job.idempotency_key, message))
}

fn directions(site_url: Href, project_id: Text?) -> Text {
  id = project_id
    else return "To answer, sign in or create an account with this address at {site_url}"
  link: Href = "{site_url}/projects/{id}"
  "{link}"
}
