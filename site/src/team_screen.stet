// Who is on a project. The writer invites the lead here, and the lead invites everyone else.
import avatar { Avatar }
import widgets/dialog
import ../../src/invitations
import ../../src/lead_requests
import ../../src/projects { Overview }
import ../../src/team { Teammate }
import ./decisions
import ./layout { Field }
import ./project_layout { ProjectLayout, role_title }

view TeamScreen(id: Text) at "/projects/{id}/team" in ProjectLayout {
  live project = await Server.projects.get(id)
  live people = await Server.team.get(id)
  live may_invite = @project.allowed.has(:invite)

  <div class="columns top">
    <ul class="list wide" tabindex="-1">
      for member in @people.members { <MemberRow project={@project} member={member}/> }
      for email in @people.invited {
        <li>
          <Avatar name={email}/>
          <div>{email}<small>"Invited"</small></div>
          if @may_invite {
            <button
              class="ghost small"
              aria-label="Withdraw the invitation to {email}"
              on.click={await Server.invitations.withdraw(id, email)}
            >
              "Withdraw"
            </button>
          }
        </li>
      }
    </ul>
    if @may_invite {
      <InviteForm project={@project}/>
    } else {
      <p class="muted">
        "Only the lead adds and removes reviewers, so that {@project.client} decides who reads its comments."
      </p>
    }
  </div>
}

view MemberRow(project: Overview, member: Teammate) {
  fn make_lead() {
    detail = "They'll settle disagreements, send rounds and accept fees in your place."
    if await dialog.confirm("Make {member.name} the lead?", detail, accept: "Change the lead") {
      await Server.team.make_lead(project.id, member.id)
    }
  }

  fn ask_for_lead() {
    detail = "The lead will be mailed. If they haven't refused in a week, you can complete the change. This replaces any open request."
    if await dialog.confirm("Ask for {member.name} to lead?", detail, accept: "Send the request") {
      decisions.own_lead_request.ask_for(member.id)
      await Server.lead_requests.ask(project.id, member.id)
    }
  }

  fn remove() {
    detail = "They'll no longer see this project. The marks that they've made will stay."
    if await dialog.confirm(
      "Remove {member.name}?",
      detail,
      accept: "Remove them",
      is_destructive: true,
    ) {
      await Server.team.remove(project.id, member.id)
    }
  }

  <li>
    <Avatar name={member.name}/>
    <div>{member.name}<small>"{role_title(member.role)} · {member.email}"</small></div>
    if member.role is :reviewer and project.allowed.has(:choose_lead) {
      <button
        class="ghost small"
        aria-label="Make {member.name} the lead"
        on.click={await make_lead()}
      >
        "Make lead"
      </button>
    }
    if member.role is :reviewer and project.allowed.has(:request_lead) {
      <button
        class="ghost small"
        aria-label="Request as lead: {member.name}"
        on.click={await ask_for_lead()}
      >
        "Request as lead"
      </button>
    }
    if member.role is :reviewer and project.allowed.has(:remove_reviewer) {
      <button class="ghost small" aria-label="Remove {member.name}" on.click={await remove()}>
        "Remove"
      </button>
    }
  </li>
}

view InviteForm(project: Overview) {
  <form
    class="card"
    on.submit={
      await Server.invitations.invite(project.id, form)
      form.reset()
    }
  >
    if project.role is :writer {
      <h2>"Invite the client's lead"</h2>
      <p class="muted">
        "They'll bring in their colleagues, settle disagreements and send you each round."
      </p>
    } else {
      <h2>"Invite a reviewer"</h2>
      <p class="muted">"They'll see every draft, and all of your team's comments."</p>
    }
    <Field label="Their email" name="email" type="email" required autocomplete="off"/>
    <button class="primary">"Invite"</button>
  </form>
}
