// The first screen lists the projects that someone writes or reviews.
import icons { Icon }
import locale
import ../../src/activity { Activity, Deed }
import ../../src/invitations { Offer }
import ../../src/projects { Overview }
import ./allowance { price, RoundMeter }
import ./decisions { deciding_on_offer }
import ./layout { Shell }
import ./status { Status }

view HomeScreen() at "/" in Shell {
  live mine = await Server.projects.list()
  live offers = await Server.invitations.mine()

  <title>"Your projects"</title>
  <header>
    <h1>"Your projects"</h1>
    <a class="button" href="/new"><Icon name={icons.plus}/>"New project"</a>
  </header>
  for offer in @offers { <OfferCard offer={offer}/> }
  if @mine.is_empty() and @offers.is_empty() {
    <div class="empty">
      <Icon name={icons.pen_line}/>
      <h2>"No projects yet"</h2>
      <p>
        "If you're the writer, start one. If you're a reviewer, your invitation will appear here."
      </p>
    </div>
  }
  <div class="projects">
    for project in @mine { <ProjectCard project={project}/> }
  </div>
}

view ProjectCard(project: Overview) {
  <article class="card project">
    <hgroup>
      <h2><a href="/projects/{project.id}">{project.title}</a></h2>
      <p>"For {project.client}, by {project.writer}"</p>
    </hgroup>
    <ActivityLine latest={project.activity}/>
    <Status project={project}/>
    <RoundMeter project={project}/>
  </article>
}

view ActivityLine(latest: Activity?) {
  activity = latest else return

  <p class="activity muted">
    "{activity.name} {wording(activity.deed)} · "
    <time datetime="{activity.at}">{locale.date_time(activity.at)}</time>
  </p>
}

fn wording(deed: Deed) -> Text {
  match deed {
    :started => "started the project"
    :posted(draft) => "posted draft {draft}"
    :reviewed(draft, :marked) => "marked draft {draft}"
    :reviewed(draft, :settled) => "settled a paragraph of draft {draft}"
    :reviewed(draft, :unsettled) => "took back a pick on draft {draft}"
    :reviewed(draft, :finished) => "finished reviewing draft {draft}"
    :reviewed(draft, :resumed) => "went back to reviewing draft {draft}"
    :sent(round) => "sent round {round}"
    :sent_back(draft) => "sent back draft {draft}"
    :approved(draft) => "approved draft {draft}"
  }
}

view OfferCard(offer: Offer) {
  live decision = deciding_on_offer(offer)
  live task_name = if offer.is_to_lead { "lead the review of" } else { "review" }
  live rounds = offer.terms.included_rounds.with_noun("revision round", "revision rounds")

  fn accept() {
    await @decision.press(seen => await Server.invitations.accept(seen))
  }

  <article class="card row offer">
    <hgroup>
      <h2>"{offer.inviter} invites you to {@task_name} “{offer.title}”"</h2>
      <p>
        "{offer.client} has {@rounds} included, then pays {price(offer.terms.extra_fee, offer.currency)} a round."
      </p>
    </hgroup>
    <div class="row end">
      <button class="ghost" on.click={await Server.invitations.decline(offer.project_id)}>
        "Decline"
      </button>
      <button class="primary" on.click={await accept()}>"Accept"</button>
    </div>
  </article>
}

test "an earlier release's project that has no draft has no line" {
  expect not Text(ActivityLine.html(none).text()).contains("<p")
}
