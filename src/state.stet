// What the server saves, and the rules that it follows. Rows are held in memory, and each change is
// synced to a log on disk before the reply is sent.
part rules

import time
import server/members
import server/private_rows { Private }
import server/saved_state
import server/store
import ./access
import ./answers { Answer }
import ./ballot { Ballot, Instruction }
import ./follow_up
import ./notices
import ./pending_mail { PendingMail }
import ./project { Approval, Progress, Project }
import ./roles { Role }
import ./terms { Fee }

// A form shows the message that follows each `where`.
pub type UserName = Text
  where not it.is_blank() and it.char_count() <= 100, "Enter a name of up to 100 characters."

pub data Invitation { inviter_id: Text }
pub data DailyCount { day: time.Date, count: Int }

// Anyone can join, and nothing is deleted, so this limits how fast an account can fill the server.
pub const max_daily_additions = 100

pub type CoverNote = Text where it.char_count() <= 1_000, "Keep the note to 1,000 characters."

// `answers` are to the latest round before this draft. An earlier release saved none.
pub data PostedDraft {
  paragraphs: List<Text>,
  note: CoverNote,
  due: time.Date?,
  posted_at: Moment,
  answers: List<Answer> = [],
}

// All that the writer ever gets of a review. It has one instruction for each paragraph, and doesn't
// say whose words they were. `fee` is none for a round that was included.
pub data Round {
  project_id: Text,
  number: Int,
  instructions: List<Instruction>,
  fee: Fee?,
  lead_id: Text,
  sent_at: Moment,
}

// `items` are paragraph numbers in the latest round, so a send-back can hold no words of its own.
pub data SendBack { items: List<Int>, lead_id: Text, sent_at: Moment }

pub type ReviewDeed = marked | settled | unsettled | finished | resumed

// `paragraph` is the one that was marked or settled, which is where the rules look for that.
pub data ReviewStep { deed: ReviewDeed, paragraph: Int?, reviewer_id: Text, at: Moment }

pub type State {
  pub names: store.Table<Text, UserName> = store.Table(),  // by user id
  pub emails: store.Table<Text, Text> = store.Table(),     // by user id
  pub projects: store.Table<Text, Project, store.InMemory, ProjectIndexes> = store.Table(),

  // By project and email address.
  pub invitations: store.Table<(Text, Text), Invitation, store.InMemory, InvitationIndexes> =
    store.Table(),

  // How many invitations and changes of lead each user has sent, on the last day that they did.
  pub invitations_sent: store.Table<Text, DailyCount> = store.Table(),

  // How many projects each user has started, and drafts posted, on the last day that they did.
  pub additions: store.Table<Text, DailyCount> = store.Table(),

  // By project and the draft's number.
  pub drafts: store.Table<(Text, Int), PostedDraft> = store.Table(),

  // By project, draft and paragraph. Only the client's side can look inside one.
  pub ballots: store.Table<(Text, Int, Int), Private<Ballot>> = store.Table(),

  // When each reviewer said that they had finished, by project, draft and reviewer.
  pub finishes: store.Table<(Text, Int, Text), Moment> = store.Table(),

  // The last thing that a reviewer did, by project and draft. It's as secret as the ballots.
  pub last_steps: store.Table<(Text, Int), Private<ReviewStep>> = store.Table(),

  // By project and draft, so a draft can have only one.
  pub rounds: store.Table<(Text, Int), Round> = store.Table(),

  // By project and the draft that was sent back.
  pub send_backs: store.Table<(Text, Int), SendBack> = store.Table(),

  // The mail that this change will send. It's empty between changes.
  pub mail: PendingMail = PendingMail(),
}

pub State is store.Tables

pub fn State.paragraph_count(self, project_id: Str, draft: Int) -> Size {
  @drafts.get((project_id, draft))?.paragraphs.size else 0
}

// The addresses that have an open invitation.
pub fn State.invited_to(self, project_id: Str) -> List<Text> {
  @invitations.all().under(project_id).keys().map(key => key.1)
}

pub data ProjectIndexes { member: store.Index<Text> }

pub ProjectIndexes is store.Indexes<Text, Project> {
  fn add_keys(edit self, _id: Text, project: Project) {
    @member.add(project.writer_id)
    for id in project.reviewer_ids { @member.add(id) }
  }
}

pub data InvitationIndexes { address: store.Index<Text>, inviter: store.Index<Text> }

pub InvitationIndexes is store.Indexes<(Text, Text), Invitation> {
  fn add_keys(edit self, key: (Text, Text), invitation: Invitation) {
    @address.add(key.1)
    @inviter.add(invitation.inviter_id)
  }
}

pub const database = saved_state.Database<State>.new()

// Users sign in with an email address that they've shown is theirs. Their session is in a cookie.
pub const store_options: saved_state.Options = saved_state.Options {
  members: members.Options {
    token_transport: :cookie,
    names: :confirmed_emails,
    // So that an admin who leaves can be removed by another. Any admin can then demote or disable
    // the rest.
    top_role: Role.admin.rank(),
  },
}

pub State is saved_state.Stored {
  keeps_members = true
  keeps_jobs = true
  staff_role = Role.staff.rank()  // The lowest rank for an export that takes `Staff`.

  fn add_to_change(_before: State, edit after: State, edit tx: saved_state.Tx) {
    notices.queue(edit after.mail, edit tx)
  }

  // This runs after every change, whichever mutation, job or sign-up made it. If a rule is broken,
  // nothing is saved. Each `proved require` also shows that no mutation can break that rule.
  fn rules(before: State, after: State, edit tx: saved_state.Tx) {
    // A new table won't compile until it's listed here, which is the time to give it a rule.
    State {
      names: _,
      emails: _,
      projects: _,
      invitations: _,
      invitations_sent: _,
      additions: _,
      drafts: _,
      ballots: _,
      finishes: _,
      last_steps: _,
      rounds: _,
      send_backs: _,
      mail: _,
    } = after

    by = copy tx.user_id

    tx.guard_rule(
      "only staff can set someone else's name or address",
      changes_only_own_account(before, after, by) or tx.role >= Role.staff.rank(),
    )

    tx.guard_rule("an account's address never changes", keeps_addresses(before, after))

    writer =
      tx.keeps_rule("a project's writer is whoever started it", keeps_writer(before, after, by))
    proved require writer

    invited = tx.keeps_rule(
      "the lead invites, or the writer until there is one",
      invites_properly(before, after, by),
    )
    proved require invited

    team = tx.keeps_rule(
      "reviewers join by invitation, and only the lead removes them",
      changes_team_properly(before, after, by),
    )
    proved require team

    lead = tx.keeps_rule(
      "a lead only loses their place by handing over, or by leaving a request open for 168 hours",
      replaces_lead_properly(before, after, tx),
    )
    proved require lead

    requested = tx.keeps_rule(
      "only the writer asks for a new lead, and that ends if the lead changes or the reviewer goes",
      requests_lead_properly(before, after, tx),
    )
    proved require requested

    posted = tx.keeps_rule(
      "only the writer posts a draft, and it never changes",
      posts_properly(before, after, by),
    )
    proved require posted

    answered = tx.keeps_rule(
      "a draft answers each change and cut of the latest round, and nothing else",
      answers_latest_round(before, after),
    )
    proved require answered

    marked = tx.keeps_rule(
      "reviewers change only their own marks, while the draft is open, and only the lead picks",
      marks_properly(before, after, tx) and finishes_only_own(before, after, by),
    )
    proved require marked

    reopened = tx.keeps_rule(
      "a changed mark puts the pick out of date, unless it sides with the pick",
      reopens_picks(before, after, tx),
    )
    proved require reopened

    once = tx.keeps_rule(
      "the lead sends a draft's round once, and it never changes",
      sends_once(before, after, by),
    )
    proved require once

    settled = tx.keeps_rule(
      "a round has each paragraph's one settled instruction",
      sends_one_voice(before, after, tx),
    )
    proved require settled

    charged = tx.keeps_rule(
      "a round is free while any are included, and then costs the agreed fee",
      charges_properly(before, after),
    )
    proved require charged

    numbered = tx.keeps_rule(
      "a round takes the next number, and says who sent it and when",
      records_rounds_truly(before, after, tx),
    )
    proved require numbered

    worthwhile =
      tx.keeps_rule("a round asks for a change or a cut", sends_no_empty_round(before, after))
    proved require worthwhile

    returned = tx.keeps_rule(
      "the lead sends an open draft back once, and the record of that never changes",
      sends_back_once(before, after, tx),
    )
    proved require returned

    free = tx.keeps_rule("sending back costs no round and no fee", sends_back_free(before, after))
    proved require free

    repeated = tx.keeps_rule(
      "sending back only repeats outstanding items, and at least one",
      sends_back_only_outstanding(before, after),
    )
    proved require repeated

    fair = tx.keeps_rule(
      "only the writer changes the terms, and never for the worse once agreed",
      changes_terms_fairly(before, after, by),
    )
    proved require fair

    approved = tx.keeps_rule(
      "only the lead approves the copy, and that's final",
      approves_properly(before, after, tx),
    )
    proved require approved

    undisputed = tx.keeps_rule(
      "only an open draft is approved, and only with every disagreement settled",
      approves_only_settled(before, after, tx),
    )
    proved require undisputed

    onward = tx.keeps_rule(
      "a draft opens as it's posted, and closes for good when it's sent, sent back, replaced or approved",
      progresses_properly(before, after) and opens_posted_drafts(before, after),
    )
    proved require onward

    traceless = tx.keeps_rule(
      "marking, settling and finishing change nothing that the writer can see",
      marks_leave_no_trace(before, after),
    )
    proved require traceless

    limited = tx.keeps_rule(
      "each new project or draft counts toward its writer's limit for the day",
      counts_additions(before, after, by, time.date(tx.now)),
    )
    proved require limited

    dated = tx.keeps_rule(
      "a project's start and each post say when they happened, and that never changes",
      dates_starts_and_posts(before, after, tx),
    )
    proved require dated

    witnessed = tx.keeps_rule(
      "a review's last step is one that was really taken, and says who took it and when",
      records_steps_truly(before, after, tx),
    )
    proved require witnessed
  }

  // This is proved too, and a new release tests it on the rows that it starts with.
  fn invariants(before: State, after: State, edit checks: saved_state.Checks) {
    counted = checks.keeps_rule(
      "the rounds that are counted are those that were sent",
      counts_rounds(before, after),
    )
    proved require counted

    led = checks.keeps_rule(
      "the reviewers are led by one of themselves, and never by the writer",
      keeps_lead_among_reviewers(before, after),
    )
    proved require led
  }
}
