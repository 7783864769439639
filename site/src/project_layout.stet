// Goes around a project's screens, so that each of them shows how many rounds are left.
import router
import ../../src/project { ProjectRole }
import ../../src/projects
import ./allowance { RoundMeter }
import ./layout { Shell }
import ./lead_request { LeadRequestNotice }

pub table role_title(role: ProjectRole) -> Str {
  :writer   => "Writer"
  :lead     => "Lead reviewer"
  :reviewer => "Reviewer"
}

pub view ProjectLayout(id: Text, children: view()) at "/projects/{id}" in Shell {
  live project = await Server.projects.get(id)
  live section = Text(router.segments().get(2) else "")

  <title>{@project.title}</title>
  <header>
    <hgroup>
      <p><a href="/">"Projects"</a>" / {@project.client}"</p>
      <h1>{@project.title}</h1>
    </hgroup>
    <RoundMeter project={@project}/>
  </header>
  <nav aria-label="Project">
    <a href="/projects/{id}" aria-current={if @section == "" { "page" }}>
      "Draft"
    </a>
    <a href="/projects/{id}/rounds" aria-current={if @section == "rounds" { "page" }}>
      "Rounds and fees"
    </a>
    <a href="/projects/{id}/team" aria-current={if @section == "team" { "page" }}>
      "Team"
    </a>
    <span class="badge end wide-only">"You: {role_title(@project.role)}"</span>
  </nav>
  if @project.lead_request is some(request) and (@project.role is :lead or @section == "team") {
    <LeadRequestNotice project={@project} request={request}/>
  }
  children()
}
