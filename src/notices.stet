// The mail that tells someone that it's their turn. It's queued in the change that causes it, so
// it's sent just if that's saved. It never quotes a comment.
import error
import json { Json }
import logging
import smtp
import server/backend { Tx }
import server/jobs
import server/mail
import ./access { Seat }
import ./account
import ./mail_settings { Mailer }
import ./state { database, State }

pub table News | subject: Str                         | deed: Str {
  invited      | "You're invited to review some copy" | "invited you to review"
  posted       | "A draft is ready to review"         | "posted a draft of"
  sent         | "You have a round of revisions"      | "sent a round of revisions for"
  approved     | "Your copy has been approved"        | "approved"
}

// `project_id` is none for an invitation, since its reader can't open the project yet.
data Notice { to: Text, subject: Text, sentence: Text, project_id: Text? }

Notice is Json { is_saved = true }

data Outbox {}

Outbox is jobs.Queue {
  name = "notices"
  Value = Notice
}

// Tells some of the team what the person in `seat` has done.
pub fn tell(db: State, edit tx: Tx, seat: Seat, news: News, user_ids: [Text]) {
  for id in user_ids {
    if db.emails.get(id) is some(address) { tell_address(db, edit tx, seat, news, address) }
  }
}

pub fn tell_address(db: State, edit tx: Tx, seat: Seat, news: News, to: Str) {
  sentence = "{account.name_of(db, seat.user_id)} has {news.deed} “{seat.project.title}”."
  project_id = if news is :invited { none } else { some(seat.project_id) }
  Outbox {}.add(edit tx, seat.user_id, Notice { to, subject: news.subject, sentence, project_id })
}

// Sends the queued mail until the server stops.
pub fn send_queued() {
  (mailer, site_url) = (mail_settings.mailer(), mail_settings.site_url()) catch e {
    logging.warn("nobody will be told of invitations, drafts or rounds by mail: {e}")
    return
  }

  Outbox {}.run_calls(database, :one_peer, job => send(mailer, site_url, job))
}

fn send(mailer: Mailer, site_url: Href, job: jobs.Job<Notice>) {
  notice = job.value
  address =
    smtp.Address.parse_international(notice.to) else fail jobs.give_up(error.other("bad address"))
  message = smtp.Mail {
    sender: smtp.Mailbox { name: "One Voice Per Round", address: mailer.sender },
    to: [smtp.Mailbox { name: "", address }],
    subject: notice.subject,
    text: "{notice.sentence}\n\n{directions(site_url, notice.project_id)}\n",
  }

  jobs.require_sent(mail.try_send_smtp(mailer.relay, job.idempotency_key, message))
}

fn directions(site_url: Href, project_id: Text?) -> Text {
  id = project_id
    else return "To answer, sign in or create an account with this address at {site_url}"
  link: Href = "{site_url}/projects/{id}"
  "{link}"
}
