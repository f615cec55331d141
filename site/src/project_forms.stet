// Adding a project, correcting one and deleting one.
import calls
import editing { Draft }
import icons { Icon }
import time { Date }
import widgets/dialog
import widgets/menus
import ../../share/project { Project, ProjectDetails }
import ../../src/projects
import ./layout { Field }
import ./words

pub view AddProjectButton(home_id: Str) {
  var is_open = false

  <button class="primary" on.click={@is_open = true}>
    <Icon name={icons.plus}/>"Add a project"
  </button>
  if @is_open {
    <NewProjectDialog home_id={home_id} on.close={@is_open = false}/>
  }
}

view NewProjectDialog(home_id: Str, on.close) {
  var today = words.today()
  var draft = Draft<ProjectDetails>.blank().preset((edit new) => new.date.set(@today))

  <dialog.AlertDialog aria-label="New project" on.close={on.close()}>
    <form
      edits={edit @draft}
      key={home_id}
      on.submit={
        _ = await Server.projects.add(home_id, form)
        form.reset()
        on.close()
      }
    >
      <h2>"What did you do at home?"</h2>
      <ProjectFields project={edit @draft} latest={@today} on.cancel={on.close()}/>
    </form>
  </dialog.AlertDialog>
}

pub view ProjectMenu(home_id: Str, project: Project) {
  var is_editing = false
  live decision = calls.deciding_on(project)

  <menus.Menu class="ghost icon small" aria-label="Change {project.details.name}">
    view label() { <Icon name={icons.ellipsis}/> }
    <menus.MenuItem on.click={@is_editing = true}>"Edit"</menus.MenuItem>
    <menus.MenuItem
      on.click={
        question = "Delete “{project.details.name}”?"
        if await dialog.confirm(question, accept: "Delete project", is_destructive: true) {
          await Server.projects.delete(home_id, @decision.seen)
        }
      }
    >
      "Delete"
    </menus.MenuItem>
  </menus.Menu>
  if @is_editing {
    <ProjectEditor home_id={home_id} project={project} on.close={@is_editing = false}/>
  }
}

view ProjectEditor(home_id: Str, project: Project, on.close) {
  var today = words.today()
  var draft = Draft.of(project.details)

  // A saved date may be later than today, and mustn't hold up a new name.
  live latest = max(@today, project.details.date)

  <dialog.AlertDialog aria-label="Edit a project" on.close={on.close()}>
    <form
      edits={edit @draft}
      key={(home_id, project.id)}
      on.submit={
        await Server.projects.correct(home_id, project.id, form)
        await on.close()
      }
    >
      <h2>"Edit a project"</h2>
      <ProjectFields project={edit @draft} latest={@latest} on.cancel={on.close()}/>
    </form>
  </dialog.AlertDialog>
}

view ProjectFields(edit project: Draft<ProjectDetails>, latest: Date, on.cancel) {
  <Field
    label="Name of the project"
    placeholder="Attic insulation"
    value={edit @project.name}
    required
    autofocus
  />
  <Field label="Date" type="date" max="{latest}" value={edit @project.date} required/>
  <small class="muted">"Give the day when it was finished, or came into use."</small>
  <footer>
    <button class="primary">"Save project"</button>
    <button type="button" on.click={on.cancel()}>"Cancel"</button>
  </footer>
}
