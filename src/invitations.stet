// An invitation is to an email address. Whoever has shown that the address is theirs finds it on
// their first screen, so there's no link to forward, and nobody learns who has an account.
import calls { Seen }
import server/account as addresses
import server/backend { Tx, User }
import server/store
import ./access
import ./account
import ./daily_limits
import ./notices
import ./project { max_reviewers }
import ./state { Invitation, InvitationIndexes, State }
import ./terms { Currency, Terms }

// What someone agrees to by accepting.
pub data Offer {
  key project_id: Text,
  title: Text,
  client: Text,
  inviter: Text,
  is_to_lead: Bool,
  terms: Terms,
  currency: Currency,
}

fn describe(db: State, invited: access.Invited) -> Offer {
  project = invited.project
  Offer {
    project_id: invited.project_id,
    title: project.title,
    client: project.client,
    inviter: account.name_of(db, invited.inviter_id),
    is_to_lead: project.lead_id is none,
    terms: project.allowance.terms,
    currency: project.currency,
  }
}

export query mine(user: User, db: State) -> List<Offer> {
  access.invitations(db, user).map(invited => describe(db, invited))
}

export mutation invite(user: User, edit db: State, edit tx: Tx, project_id: Text, email: Text) {
  seat = access.seat(db, user, project_id, :invite)
  address = account.address_key(email)
  if not addresses.is_email(address) {
    fail calls.invalid("Enter an address such as name@company.com.", field: "email")
  }

  if seat.project.member_ids().any(id => db.emails.get(id) == address) {
    fail calls.invalid("They're already on this project.", field: "email")
  }

  // A project has one lead, so the writer's new invitation replaces their last.
  if seat.project.lead_id is none { withdraw_all_by(edit db.invitations, project_id, user.id) }

  db.invitations.put((project_id, address), Invitation { inviter_id: user.id })
  if seat.project.reviewer_ids.size + db.invitations.count_under(project_id) > max_reviewers {
    fail calls.invalid("A project can have up to {max_reviewers} reviewers.", field: "email")
  }

  daily_limits.count_invitation_or_lead_change(edit db, user.id, tx.now)
  notices.tell_invitee(edit db, seat, address)
}

export mutation withdraw(user: User, edit db: State, project_id: Text, email: Text) {
  _ = access.seat(db, user, project_id, :invite)
  key = (project_id, account.address_key(email))
  if not db.invitations.has(key) { fail calls.invalid("That invitation is no longer open.") }
  db.invitations.remove(key)
}

type Invitations = store.Table<(Text, Text), Invitation, store.InMemory, InvitationIndexes>

// This isn't handed the State, which is how secrecy.stet knows that its loop reads no marks.
pub fn withdraw_all_by(edit open: Invitations, project_id: Str, inviter_id: Str) {
  claim only_loses_rows(old open, open)  // The rule on who may invite needs to know this.

  for key in open.all().under(project_id).keys() {
    invariant only_loses_rows(old open, open)

    if open.get(key)?.inviter_id == inviter_id { open.remove(key) }
  }
}

pub fn withdraw_on_every_project(edit open: Invitations, inviter_id: Str) {
  claim every key: (Text, Text) {
    was = (old open).row(key)
    identical(open.row(key), if was?.inviter_id == inviter_id { none } else { was })
  }

  sent = open.all_with_key(it => it.inviter, inviter_id).keys()
  for done, withdrawn in sent {
    invariant every key: (Text, Text) {
      identical(open.row(key), if sent[..done].has(key) { none } else { (old open).row(key) })
    }

    open.remove(withdrawn)
  }
}

spec fn only_loses_rows(was: Invitations, now: Invitations) -> Bool {
  every key: (Text, Text) {
    now.row(key) is none or identical(now.row(key), was.row(key))
  }
}

export mutation accept(user: User, edit db: State, seen: Seen<Offer>) {
  // Nobody is signed up to terms that they weren't shown.
  claim if succeeds {
    db.projects.row(seen.value.project_id) is some(joined)
      and joined.allowance.terms == seen.value.terms
      and joined.currency == seen.value.currency
  }

  invited = access.invitation(db, user, seen.value.project_id)
  seen.check_unchanged(describe(db, invited))
  var project = copy invited.project
  project.add_reviewer(user.id)
  db.projects.put(invited.project_id, project)
  db.invitations.remove((invited.project_id, invited.address))
}

export mutation decline(user: User, edit db: State, project_id: Text) {
  db.invitations.remove((project_id, access.invitation(db, user, project_id).address))
}
