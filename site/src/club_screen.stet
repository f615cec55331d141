// An organizer's view of the club's groups and homes.
import calls
import icons { Icon }
import widgets/dialog
import ../../share/housing { least_homes }
import ../../src/groups { ListedGroup }
import ./group_forms { GroupEditor, NewGroupDialog }
import ./homes_table { HomesTable }
import ./layout { Shell }

view ClubScreen() at "/club" in Shell {
  live club = await Server.groups.club()
  live waiting = @club.homes.count(home => home.placement.group_id is none)
  var is_adding = false

  <title>"The club"</title>
  <header>
    <hgroup>
      <h1>"The club"</h1>
      <p>"Group homes by type and heating. A group needs {least_homes} homes to have a middle."</p>
    </hgroup>
    <button class="primary" on.click={@is_adding = true}>
      <Icon name={icons.plus}/>"New group"
    </button>
  </header>
  if @waiting > 0 {
    <p class="alert warning">"{@waiting.with_noun("home is", "homes are")} waiting for a group."</p>
  }
  if @club.groups.is_empty() {
    <p class="empty">
      "There are no groups yet. Make one for the commonest kind of home in your club."
    </p>
  } else {
    <div class="tiles">
      for group in @club.groups {
        <GroupCard
          group={group}
          size={@club.homes.count(home => home.placement.group_id == group.id)}
        />
      }
    </div>
  }
  <section>
    <h2>"Homes"</h2>
    <HomesTable club={@club}/>
  </section>
  if @is_adding { <NewGroupDialog on.close={@is_adding = false}/> }
}

view GroupCard(group: ListedGroup, size: Int) {
  live name = group.details.name
  live decision = calls.deciding_on(group)
  var is_editing = false

  <article class="card stack">
    <h2>
      <a class="tile-link" href="/club/{group.id}">{@name}<Icon name={icons.chevron_right}/></a>
    </h2>
    <div class="remarks">
      for i, home_type in group.details.home_types key i {
        <span class="badge">{home_type.label}</span>
      }
      for i, heating in group.details.heatings key i {
        <span class="badge primary">{heating.label}</span>
      }
    </div>
    <div class="row">
      <p class="status" class.success={size >= least_homes} class.warning={size < least_homes}>
        {size.with_noun("home", "homes")}
        if size < least_homes { ", needs {least_homes - size} more" }
      </p>
      <button class="ghost small end" aria-label="Edit {@name}" on.click={@is_editing = true}>
        "Edit"
      </button>
      if size == 0 {
        <button
          class="ghost small"
          aria-label="Delete {@name}"
          on.click={
            if await dialog.confirm(
              "Delete {@name}?",
              accept: "Delete group",
              is_destructive: true,
            ) {
              await Server.groups.delete(@decision.seen)
            }
          }
        >
          "Delete"
        </button>
      }
    </div>
  </article>
  if @is_editing {
    <GroupEditor group={group} on.close={@is_editing = false}/>
  }
}
