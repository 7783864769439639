// What one person can do in a day, by UTC. Each function counts one more, or fails at its limit.
import calls
import time
import ./state { DailyCount, max_daily_additions, State }

// Anyone can join and invite, so this keeps one account from using the server to send spam. A
// hand-over and a request for a new lead send mail too, so they count as invitations.
const max_daily_invitations = 50

pub fn count_invitation_or_lead_change(edit db: State, inviter_id: Str, now: Moment) {
  sent = one_more(db.invitations_sent.get(inviter_id), time.date(now), max_daily_invitations)
    else fail calls.invalid(
      "You can send {max_daily_invitations} invitations a day, counting changes of lead. Try again tomorrow."
    )
  db.invitations_sent.put(inviter_id, sent)
}

// For a project that's started, or a draft that's posted.
pub fn count_addition(edit db: State, writer_id: Str, now: Moment) {
  added = one_more(db.additions.get(writer_id), time.date(now), max_daily_additions)
    else fail calls.invalid(
      "You can add {max_daily_additions} projects and drafts a day. Try again tomorrow."
    )
  db.additions.put(writer_id, added)
}

fn one_more(saved: DailyCount?, day: time.Date, limit: Int) -> DailyCount? {
  earlier = if saved is some(last) and last.day == day { last.count } else { 0 }
  if earlier < limit { DailyCount { day, count: earlier + 1 } } else { none }
}
