// A household's projects, each with its result.
import ../../src/overview
import ./layout { Shell }
import ./project_forms { AddProjectButton, ProjectMenu }
import ./project_summary { ProjectHeading, ProjectSummary, latest_first }

view ProjectsScreen() at "/projects" in Shell {
  live found = await Server.overview.get()

  <title>"Projects"</title>
  <header>
    <hgroup><h1>"Projects"</h1><p>"Only your household can see these."</p></hgroup>
    if @found is some(mine) { <AddProjectButton home_id={mine.home.id}/> }
  </header>
  if @found is some(mine) {
    if mine.projects.is_empty() {
      <p class="empty">
        "Add something that you did at home, such as insulating the attic, to see whether it saved anything."
      </p>
    }
    for project in latest_first(mine.projects) {
      <ProjectSummary mine={mine} project={project}>
        <div class="spread">
          <ProjectHeading project={project}/>
          <ProjectMenu home_id={mine.home.id} project={project}/>
        </div>
      </ProjectSummary>
    }
  } else {
    <p class="empty"><a href="/">"Set up your home first."</a></p>
  }
}
