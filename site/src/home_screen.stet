// The first screen lists the projects that someone writes or reviews.
import icons { Icon }
import ../../src/projects { Overview }
import ./allowance { RoundMeter }
import ./layout { Shell }

view HomeScreen() at "/" in Shell {
  live mine = await Server.projects.list()

  <title>"Your projects"</title>
  <header>
    <h1>"Your projects"</h1>
    <a class="button" href="/new"><Icon name={icons.plus}/>"New project"</a>
  </header>
  if @mine.is_empty() {
    <div class="empty">
      <Icon name={icons.pen_line}/>
      <h2>"No projects yet"</h2>
      <p>
        "If you're the writer, start one. If you're a reviewer, your invitation will appear here."
      </p>
    </div>
  }
  <div class="projects">
    for project in @mine { <ProjectCard project={project}/> }
  </div>
}

view ProjectCard(project: Overview) {
  <article class="card project">
    <hgroup>
      <h2>{project.title}</h2>
      <p>"For {project.client}, by {project.writer}"</p>
    </hgroup>
    <RoundMeter project={project}/>
  </article>
}
