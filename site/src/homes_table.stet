// The club's homes, each with a menu of the groups that would take it.
import calls
import fields
import icons { Icon }
import extra/data_table { DataTable, column }
import widgets/menus
import ../../src/groups { Club, ListedGroup, ListedHome, Placement }

data HomeRow { id: Text, name: Text, residents: Text, home_type: Text, heating: Text, group: Text }

HomeRow is fields.Fields

fn HomeRow.new(home: ListedHome, all_groups: [ListedGroup]) -> HomeRow {
  Placement { id, details, group_id } = home.placement
  HomeRow {
    id,
    name: details.name,
    residents: home.residents.join(", "),
    home_type: details.home_type.label,
    heating: details.heating.label,
    group: all_groups.first_where(group => group.id == group_id)?.details.name else "Waiting",
  }
}

pub view HomesTable(club: Club) {
  live columns = [
    column("name", "Home", cell_class: "wraps"),
    column("residents", "Who lives there", cell_class: "wraps"),
    column("home_type", "Type", filter: true),
    column("heating", "Heating", filter: true),
    column("group", "Group", filter: true),
  ]
  live waiting_first = club.homes.sorted_by(home => home.placement.group_id is not none)
  live rows = @waiting_first.map(home => HomeRow(home, club.groups))
  live table = data_table.table(@rows, row => row.id, @columns)

  <DataTable
    table={@table}
    label="Homes"
    empty="A home is listed here once a resident has set it up."
  >
    view cell(row, field) {
      if field != "group" {
        "{@table.cell_text(row, field)}"
      } else if club.homes.first_where(it => it.placement.id == row.id) is some(home) {
        <GroupMenu home={home.placement} group_name={row.group} all_groups={club.groups}/>
      }
    }
  </DataTable>
}

view GroupMenu(home: Placement, group_name: Str, all_groups: List<ListedGroup>) {
  live decision = calls.deciding_on(home)
  live choices =
    all_groups.filter(group => group.details.takes(home.details) and group.id != home.group_id)

  <menus.Menu
    aria-label="Group of {home.details.name}"
    class={if home.group_id is none { "small" } else { "small ghost" }}
  >
    view label() {
      if home.group_id is none {
        <span class="status warning">"Choose a group"</span>
      } else {
        "{group_name}"
      }
      <Icon name={icons.chevron_down}/>
    }
    for group in @choices {
      <menus.MenuItem on.click={await Server.groups.place(@decision.seen, group.id)}>
        "Put in {group.details.name}"
      </menus.MenuItem>
    }
    if home.group_id is not none {
      <menus.MenuItem on.click={await Server.groups.place(@decision.seen, none)}>
        "Take out of its group"
      </menus.MenuItem>
    } else if @choices.is_empty() {
      <menus.MenuItem disabled>"No group takes this type and heating"</menus.MenuItem>
    }
  </menus.Menu>
}
