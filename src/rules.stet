// What each of the rules in `State.rules` tests. `by` is the user who is making the change.
part of state

// ## People

fn changes_only_own_account(before: State, after: State, by: Str) -> Bool {
  after.names.all_changes(before.names, (id, _, _) => id == by)
    and after.emails.all_changes(before.emails, (id, _, _) => id == by)
}

// An invitation is to an address, so someone who could edit theirs could take another's place.
fn keeps_addresses(before: State, after: State) -> Bool {
  after.emails.all_changes(before.emails, (_, was, now) => was is none or now is none)
}

fn keeps_writer(before: State, after: State, by: Str) -> Bool {
  after.projects.all_changes(before.projects, (_, was, now) => {
    now?.writer_id == (was?.writer_id else by)
  })
}

fn invites_properly(before: State, after: State, by: Str) -> Bool {
  after.invitations.all_changes(before.invitations, (key, _, now) => {
    invitation = now else return true
    project = before.projects.get(key.0) else return false
    invitation.inviter_id == by and (project.lead_id else project.writer_id) == by
  })
}

fn changes_team_properly(before: State, after: State, by: Str) -> Bool {
  after.projects.all_changes(before.projects, (project_id, old_project, new_project) => {
    now = new_project else return true
    was = old_project else return now.reviewer_ids.is_empty()
    is_invited = before.emails.get(by) is some(address)
      and before.invitations.get((project_id, address)) is some(invitation)
      and (was.lead_id is none or was.reviewer_ids.has(invitation.inviter_id))
    now.reviewer_ids.all(id => was.reviewer_ids.has(id) or (id == by and is_invited))
      and (was.lead_id == by or was.reviewer_ids.all(id => now.reviewer_ids.has(id)))
  })
}

fn replaces_lead_properly(before: State, after: State, tx: saved_state.Tx) -> Bool {
  after.projects.all_changes(before.projects, (_, old_project, now) => {
    was = old_project else return true
    lead_id = was.lead_id else return true
    new_lead_id = now?.lead_id else return false
    if new_lead_id == lead_id or tx.user_id == lead_id { return true }

    request = was.lead_request else return false
    tx.user_id == was.writer_id
      and new_lead_id == request.reviewer_id
      and tx.now >= request.asked_at + 168h
  })
}

// Otherwise a request could be backdated, or be used against a lead who wasn't the one asked.
fn requests_lead_properly(before: State, after: State, tx: saved_state.Tx) -> Bool {
  after.projects.all_changes(before.projects, (_, old_project, new_project) => {
    now = new_project else return true
    was = old_project else return now.lead_request is none
    is_writer = tx.user_id == was.writer_id
    request = now.lead_request
      else return was.lead_request is none or is_writer or was.lead_id == tx.user_id
    if was.lead_id is not none and now.lead_id != was.lead_id { return false }

    is_reviewer = now.reviewer_ids.has(request.reviewer_id)
    if was.lead_request == request {
      return is_reviewer or not was.reviewer_ids.has(request.reviewer_id)
    }

    is_writer and request.asked_at == tx.now and is_reviewer and now.lead_id != request.reviewer_id
  })
}

// A proof starts from any rows at all, so this lets off a row that was already wrong. There are
// none, since a new release tests every row as if it had just been added.
fn keeps_lead_among_reviewers(before: State, after: State) -> Bool {
  after.projects.all_changes(before.projects, (_, old_project, new_project) => {
    now = new_project else return true
    is_led_by_reviewer(now) or (old_project is some(was) and not is_led_by_reviewer(was))
  })
}

fn is_led_by_reviewer(project: Project) -> Bool {
  lead_id = project.lead_id else return project.reviewer_ids.is_empty()
  project.reviewer_ids.has(lead_id) and lead_id != project.writer_id
}

// ## Drafts and marks

fn posts_properly(before: State, after: State, by: Str) -> Bool {
  after.drafts.all_changes(before.drafts, (key, was, _) => {
    was is none and before.projects.get(key.0)?.writer_id == by
  })
}

fn answers_latest_round(before: State, after: State) -> Bool {
  after.drafts.all_changes(before.drafts, (key, _, now) => {
    posted = now else return true
    (_, round) =
      follow_up.round_before(after.rounds, key.0, key.1) else return posted.answers.is_empty()
    answers_in_full(posted.answers, round.instructions, posted.paragraphs.size)
  })
}

pub fn answers_in_full(given: [Answer], asked: [Instruction], paragraph_count: Int) -> Bool {
  has_one_answer_each(given, asked)
    and given.all(answer => is_valid_answer(answer, asked, paragraph_count))
}

pub fn has_one_answer_each(given: [Answer], asked: [Instruction]) -> Bool {
  every index in 0..asked.size {
    count = given.count(answer => answer.paragraph == index + 1)
    count == 1 or (count == 0 and asked[index].verdict is :keep)
  }
}

pub fn is_valid_answer(answer: Answer, asked: [Instruction], paragraph_count: Int) -> Bool {
  if not (1 <= answer.paragraph <= asked.size) { return false }
  if asked[answer.paragraph - 1].verdict is :keep { return false }
  match answer.reply {
    :unanswered => false
    :declined(reason) => not reason.is_blank()
    :done(done) => {
      named = done.carried_by else return true
      asked[answer.paragraph - 1].verdict is :change and 1 <= named <= paragraph_count
    }
  }
}

fn counts_additions(before: State, after: State, by: Str, today: time.Date) -> Bool {
  added =
    after.projects.size() - before.projects.size() + after.drafts.size() - before.drafts.size()
  if added == 0 {
    return after.additions.all_changes(before.additions, (_, _, _) => false)
  }

  earlier = if before.additions.get(by) is some(last) and last.day == today {
    last.count
  } else {
    0
  }

  counted = after.additions.get(by) else return false
  counted == DailyCount { day: today, count: earlier + added }
    and counted.count <= max_daily_additions
    and after.additions.all_changes(before.additions, (id, _, _) => id == by)
}

fn progresses_properly(before: State, after: State) -> Bool {
  after.projects.all_changes(before.projects, (project_id, old_project, new_project) => {
    now = new_project?.progress else return true
    was = old_project?.progress else return now == Progress {}
    if now == was { return true }

    key = (copy project_id, now.draft)
    is_step(was, now) and match now.stage {
      :reviewing => after.drafts.has(key) and not before.drafts.has(key)
      :writing => after.rounds.has(key) and not before.rounds.has(key)
      :sent_back => after.send_backs.has(key) and not before.send_backs.has(key)
      :approved => true  // `approves_properly` says what this takes.
    }
  })
}

// A project either opens its next draft, or closes the one that's open.
fn is_step(was: Progress, now: Progress) -> Bool {
  if now.stage is :reviewing {
    now.draft == was.draft + 1
  } else {
    was.stage is :reviewing and now.draft == was.draft
  }
}

// Otherwise the marks behind a sent round could change, or a draft could use a second round.
pub proof fn closed_drafts_stay_closed(was: Progress, now: Progress, draft: Int) {
  claim if is_step(was, now) and has_closed(was, draft) { has_closed(now, draft) }
  claim if has_closed(now, draft) { not now.is_reviewing(draft) }
}

spec fn has_closed(progress: Progress, draft: Int) -> Bool {
  draft < progress.draft or (draft == progress.draft and progress.stage is not :reviewing)
}

fn opens_posted_drafts(before: State, after: State) -> Bool {
  after.drafts.all_changes(before.drafts, (key, _, _) => {
    (project_id, draft) = key
    is_open(after, project_id, draft) and not is_open(before, project_id, draft)
  })
}

fn is_open(db: State, project_id: Str, draft: Int) -> Bool {
  db.projects.get(project_id) is some(project) and project.progress.is_reviewing(draft)
}

// The change that closes a draft can't touch its marks, or it could bury an objection.
fn stays_open(before: State, after: State, project_id: Str, draft: Int) -> Bool {
  is_open(before, project_id, draft) and is_open(after, project_id, draft)
}

fn marks_properly(before: State, after: State, tx: saved_state.Tx) -> Bool {
  after.ballots.all_changes(before.ballots, (key, _, stored) => {
    (project_id, draft, paragraph) = key
    project = before.projects.get(project_id) else return false
    client = access.client_side_of_change(before, tx, project_id) else return false
    if stored?.owner != project_id or not stays_open(before, after, project_id, draft) {
      return false
    }

    (was, now) = (client.ballot(before, draft, paragraph), client.ballot(after, draft, paragraph))
    keeps_others_marks(was, now, tx.user_id)
      and (project.lead_id == tx.user_id or keeps_pick(was, now))
  })
}

fn keeps_others_marks(was: Ballot, now: Ballot, by: Str) -> Bool {
  was.marks.all((id, mark) => id == by or now.marks.get(id) == mark)
    and now.marks.all((id, _) => id == by or was.marks.has(id))
}

// A reviewer's new mark may put the lead's pick out of date, but can't do anything else to it.
fn keeps_pick(was: Ballot, now: Ballot) -> Bool {
  now.pick?.instruction == was.pick?.instruction
    and (now.pick?.is_current != true or was.pick?.is_current == true)
}

// This binds the lead too, so nobody can mark and renew the pick in one change.
fn reopens_picks(before: State, after: State, tx: saved_state.Tx) -> Bool {
  after.ballots.all_changes(before.ballots, (key, _, _) => {
    (project_id, draft, paragraph) = key
    client = access.client_side_of_change(before, tx, project_id) else return false
    (was, now) = (client.ballot(before, draft, paragraph), client.ballot(after, draft, paragraph))
    pick = now.pick else return true
    not pick.is_current or only_gains_support(was, now, pick.instruction)
  })
}

fn only_gains_support(was: Ballot, now: Ballot, picked: Instruction) -> Bool {
  was.marks.all((id, _) => now.marks.has(id))
    and now.marks.all((id, mark) => mark == picked or was.marks.get(id) == mark)
}

fn finishes_only_own(before: State, after: State, by: Str) -> Bool {
  after.finishes.all_changes(before.finishes, (key, _, _) => {
    (project_id, draft, reviewer_id) = key
    project = before.projects.get(project_id) else return false
    reviewer_id == by
      and project.reviewer_ids.has(by)
      and stays_open(before, after, project_id, draft)
  })
}

// The writer can see something of every other table, so even a count there would give marks away.
fn marks_leave_no_trace(before: State, after: State) -> Bool {
  State {
    names,
    emails,
    projects,
    invitations,
    invitations_sent,
    additions,
    drafts,
    ballots,
    finishes,
    last_steps,
    rounds,
    send_backs,
    mail: _,  // It has been queued by now. main.stet says which mutations may add any.
  } = after

  keeps_secrets = ballots.all_changes(before.ballots, (_, _, _) => false)
    and finishes.all_changes(before.finishes, (_, _, _) => false)
    and last_steps.all_changes(before.last_steps, (_, _, _) => false)
  if keeps_secrets { return true }

  names.all_changes(before.names, (_, _, _) => false)
    and emails.all_changes(before.emails, (_, _, _) => false)
    and projects.all_changes(before.projects, (_, _, _) => false)
    and invitations.all_changes(before.invitations, (_, _, _) => false)
    and invitations_sent.all_changes(before.invitations_sent, (_, _, _) => false)
    and additions.all_changes(before.additions, (_, _, _) => false)
    and drafts.all_changes(before.drafts, (_, _, _) => false)
    and rounds.all_changes(before.rounds, (_, _, _) => false)
    and send_backs.all_changes(before.send_backs, (_, _, _) => false)
}

// ## Rounds and fees

fn sends_once(before: State, after: State, by: Str) -> Bool {
  after.rounds.all_changes(before.rounds, (key, was, now) => {
    (project_id, draft) = key
    project = before.projects.get(project_id) else return false
    was is none
      and now?.project_id == project_id
      and project.lead_id == by
      and project.progress.is_reviewing(draft)
      and after.projects.get(project_id)?.progress.stage == :writing
  })
}

fn sends_one_voice(before: State, after: State, tx: saved_state.Tx) -> Bool {
  after.rounds.all_changes(before.rounds, (key, _, now) => {
    (project_id, draft) = key
    round = now else return true
    client = access.client_side_of_change(before, tx, project_id) else return false
    posted = before.drafts.get(key) else return false
    round.instructions.size == posted.paragraphs.size
      and every index in 0..round.instructions.size {
        client.ballot(before, draft, index + 1).outcome() == round.instructions[index]
      }
  })
}

fn records_rounds_truly(before: State, after: State, tx: saved_state.Tx) -> Bool {
  after.rounds.all_changes(before.rounds, (key, _, now) => {
    round = now else return true
    allowance = before.projects.get(key.0)?.allowance else return false

    // `counts_rounds` ties these two counts to the rounds that are saved.
    round.number == allowance.included_used + allowance.extra_used + 1
      and round.lead_id == tx.user_id
      and round.sent_at == tx.now
  })
}

fn sends_no_empty_round(before: State, after: State) -> Bool {
  after.rounds.all_changes(before.rounds, (_, _, now) => {
    round = now else return true
    round.instructions.any(instruction => instruction.verdict is :change | :cut)
  })
}

fn charges_properly(before: State, after: State) -> Bool {
  after.rounds.all_changes(before.rounds, (key, _, now) => {
    round = now else return true
    allowance = before.projects.get(key.0)?.allowance else return false
    if allowance.included_used < allowance.terms.included_rounds {
      round.fee is none
    } else {
      round.fee == allowance.terms.extra_fee
    }
  })
}

fn changes_terms_fairly(before: State, after: State, by: Str) -> Bool {
  after.projects.all_changes(before.projects, (_, old_project, new_project) => {
    (some(was), some(now)) = (old_project, new_project) else return true
    (agreed, offered) = (was.allowance.terms, now.allowance.terms)
    is_worse =
      offered.included_rounds < agreed.included_rounds or offered.extra_fee > agreed.extra_fee
    now.currency == was.currency
      and (offered == agreed or by == was.writer_id)
      and (was.lead_id is none or not is_worse)
  })
}

fn approves_properly(before: State, after: State, tx: saved_state.Tx) -> Bool {
  after.projects.all_changes(before.projects, (_, old_project, new_project) => {
    now = new_project else return old_project?.progress.stage != :approved
    was = old_project else return now.progress.stage is not :approved and now.approval is none
    if was.progress.stage is :approved {
      return now.progress == was.progress and now.approval == was.approval
    }

    if now.progress.stage is not :approved { return now.approval == was.approval }
    was.lead_id == tx.user_id and now.approval == Approval { lead_id: tx.user_id, at: tx.now }
  })
}

fn approves_only_settled(before: State, after: State, tx: saved_state.Tx) -> Bool {
  after.projects.all_changes(before.projects, (project_id, was, new_project) => {
    now = new_project?.progress else return true
    if now.stage is not :approved or was?.progress.stage == :approved { return true }

    client = access.client_side_of_change(before, tx, project_id) else return false
    is_open(before, project_id, now.draft)
      and client.ballots(before, now.draft).all(ballot => ballot.outcome() is not none)
  })
}

fn counts_rounds(before: State, after: State) -> Bool {
  counts_included = after.rounds.totals_match(
    before.rounds,
    key: round => round.project_id,
    amount: round => if round.fee is none { 1 } else { 0 },
    totals: after.projects,
    totals_before: before.projects,
    total: project => project.allowance.included_used,
  )
  counts_extra = after.rounds.totals_match(
    before.rounds,
    key: round => round.project_id,
    amount: round => if round.fee is none { 0 } else { 1 },
    totals: after.projects,
    totals_before: before.projects,
    total: project => project.allowance.extra_used,
  )
  counts_included and counts_extra
}

// ## Sending back

fn sends_back_once(before: State, after: State, tx: saved_state.Tx) -> Bool {
  after.send_backs.all_changes(before.send_backs, (key, was, now) => {
    (project_id, draft) = key
    project = before.projects.get(project_id) else return false
    sent = now else return false
    was is none
      and project.lead_id == tx.user_id
      and sent.lead_id == tx.user_id
      and sent.sent_at == tx.now
      and project.progress.is_reviewing(draft)
      and after.projects.get(project_id)?.progress.stage == :sent_back
  })
}

fn sends_back_free(before: State, after: State) -> Bool {
  after.send_backs.all_changes(before.send_backs, (key, _, _) => {
    after.projects.get(key.0)?.allowance == before.projects.get(key.0)?.allowance
      and after.rounds.all_changes(before.rounds, (_, _, _) => false)
  })
}

fn sends_back_only_outstanding(before: State, after: State) -> Bool {
  after.send_backs.all_changes(before.send_backs, (key, _, now) => {
    sent = now else return true
    outstanding = follow_up.outstanding_items(before.drafts, before.rounds, key.0, key.1)
    not sent.items.is_empty() and sent.items.all(item => outstanding.has(item))
  })
}

// ## Activity
// Rounds, send-backs and approvals have their own rules for who and when.

fn dates_starts_and_posts(before: State, after: State, tx: saved_state.Tx) -> Bool {
  dates_starts = after.projects.all_changes(before.projects, (_, old_project, now) => {
    was = old_project else return now?.started_at == tx.now
    now?.started_at == was.started_at
  })

  dates_starts and after.drafts.all_changes(before.drafts, (_, _, now) => now?.posted_at == tx.now)
}

fn records_steps_truly(before: State, after: State, tx: saved_state.Tx) -> Bool {
  after.last_steps.all_changes(before.last_steps, (key, _, stored) => {
    (project_id, draft) = key
    client = access.client_side_of_change(before, tx, project_id) else return false
    if stored?.owner != project_id { return false }

    step = client.last_step(after, draft) else return false
    if step.reviewer_id != tx.user_id or step.at != tx.now { return false }

    finish = (copy project_id, draft, copy tx.user_id)
    match step.deed {
      :finished => after.finishes.has(finish) and not before.finishes.has(finish)
      :resumed => before.finishes.has(finish) and not after.finishes.has(finish)
      :marked | :settled | :unsettled => {
        paragraph = step.paragraph else return false
        (was, now) =
          (client.ballot(before, draft, paragraph), client.ballot(after, draft, paragraph))
        deed_between(was, now, tx.user_id) == step.deed
      }
    }
  })
}

fn deed_between(was: Ballot, now: Ballot, by: Str) -> ReviewDeed? {
  if now.marks.get(by) != was.marks.get(by) { return :marked }
  if now.pick == was.pick { return none }
  if now.pick is none { :unsettled } else { :settled }
}
