// What each of the rules in `State.rules` tests. `by` is the user who is making the change.
part of state

// ## People

fn changes_only_own_account(before: State, after: State, by: Str) -> Bool {
  after.names.all_changes(before.names, (id, _, _) => id == by)
    and after.emails.all_changes(before.emails, (id, _, _) => id == by)
}

fn keeps_writer(before: State, after: State, by: Str) -> Bool {
  after.projects.all_changes(before.projects, (_, was, now) => {
    now?.writer_id == (was?.writer_id else by)
  })
}

fn invites_properly(before: State, after: State, by: Str) -> Bool {
  after.invitations.all_changes(before.invitations, (key, _, now) => {
    invitation = now else return true
    project = before.projects.get(key.0) else return false
    invitation.inviter_id == by and (project.lead_id else project.writer_id) == by
  })
}

fn changes_team_properly(before: State, after: State, by: Str) -> Bool {
  after.projects.all_changes(before.projects, (project_id, old_project, new_project) => {
    now = new_project else return true
    was = old_project else return now.reviewer_ids.is_empty()
    is_invited =
      before.emails.get(by) is some(address) and before.invitations.has((project_id, address))
    now.reviewer_ids.all(id => was.reviewer_ids.has(id) or (id == by and is_invited))
      and (was.lead_id == by or was.reviewer_ids.all(id => now.reviewer_ids.has(id)))
  })
}

fn replaces_lead_properly(before: State, after: State, by: Str) -> Bool {
  after.projects.all_changes(before.projects, (_, old_project, now) => {
    was = old_project else return true
    lead_id = was.lead_id else return true
    new_lead_id = now?.lead_id else return false
    new_lead_id == lead_id or by == lead_id or by == was.writer_id
  })
}

// ## Drafts and marks

fn posts_properly(before: State, after: State, by: Str) -> Bool {
  after.drafts.all_changes(before.drafts, (key, was, _) => {
    was is none and before.projects.get(key.0)?.writer_id == by
  })
}
