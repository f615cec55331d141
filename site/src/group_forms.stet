// The dialogs that make a group and change one.
import editing { Draft }
import widgets/dialog
import ../../share/housing { GroupDetails, Heating, HomeType }
import ../../src/groups { ListedGroup }
import ./layout { Field }

pub view NewGroupDialog(on.close) {
  var draft = Draft<GroupDetails>.blank()

  <dialog.AlertDialog aria-label="A new group" on.close={on.close()}>
    <form
      edits={edit @draft}
      key={1}
      on.submit={
        _ = await Server.groups.add(form)
        form.reset()
        on.close()
      }
    >
      <h2>"A new group"</h2>
      <GroupFields group={edit @draft} on.cancel={on.close()}/>
    </form>
  </dialog.AlertDialog>
}

pub view GroupEditor(group: ListedGroup, on.close) {
  var draft = Draft.of(group.details)

  <dialog.AlertDialog aria-label="Edit a group" on.close={on.close()}>
    <form
      edits={edit @draft}
      key={group.id}
      on.submit={
        await Server.groups.update(group.id, form)
        on.close()
      }
    >
      <h2>"Edit a group"</h2>
      <GroupFields group={edit @draft} on.cancel={on.close()}/>
    </form>
  </dialog.AlertDialog>
}

view GroupFields(edit group: Draft<GroupDetails>, on.cancel) {
  <Field
    label="Name of the group"
    placeholder="Townhouses with gas"
    value={edit @group.name}
    required
    autofocus
  />
  <fieldset class="choices">
    <legend>"Types of home that it takes"</legend>
    for choice in HomeType.all {
      <label>
        <input type="checkbox" value={choice} checked={edit @group.home_types}/>{choice.label}
      </label>
    }
  </fieldset>
  <fieldset class="choices">
    <legend>"Heating that it takes"</legend>
    for choice in Heating.all {
      <label>
        <input type="checkbox" value={choice} checked={edit @group.heatings}/>{choice.label}
      </label>
    }
  </fieldset>
  <footer>
    <button class="primary">"Save group"</button>
    <button type="button" on.click={on.cancel()}>"Cancel"</button>
  </footer>
}
