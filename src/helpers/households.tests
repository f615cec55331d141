// A scene's households, and the calls that they make.
import calls { Edit, Seen }
import email { Email }
import server/scenarios { TestClient }
import ../../share/housing { HomeDetails, Name }
import ../../share/logbook { Reading }
import ../../share/project { Project, ProjectDetails }
import ../../share/samples { day }
import ../homes
import ../household
import ../overview
import ../projects
import ../readings
import ./accounts { joined }

// Someone who has set up a home.
pub type Neighbor { pub client: TestClient, pub home_id: Text }

pub fn gas_townhouse(name: Name) -> HomeDetails {
  HomeDetails { name, home_type: :townhouse, heating: :gas }
}

pub fn like_this_since(date: Str, name: Name = "Elm") -> HomeDetails {
  HomeDetails { ..gas_townhouse(name), since: day(date) }
}

pub fn neighbor(name: Str) -> Neighbor {
  client = joined(name)
  home_id = client.send(Server.homes.set_up(gas_townhouse("{name}'s place")))
  Neighbor { client, home_id }
}

pub fn Neighbor.describe(self, details: HomeDetails) {
  saved = @client.send(Server.homes.mine()).details
  _ = @client.send(Server.homes.update(@home_id, Edit.of(saved, details)))
}

pub fn ask_in(host: Neighbor, name: Str) {
  address = Email.read("{name}@example.com") else panic("that isn't an address")
  host.client.send(Server.household.invite(host.home_id, address))
}

pub fn housemate_of(host: Neighbor, name: Str) -> Neighbor {
  ask_in(host, name)
  client = joined(name)
  client.send(Server.household.accept(host.home_id))
  Neighbor { client, home_id: host.home_id }
}

pub fn user_id_of(resident: Neighbor) -> Text {
  housemates = resident.client.send(Server.household.people()).housemates
  housemates.first_where(person => person.is_me)?.id else panic("they aren't listed")
}

pub fn enter(resident: Neighbor, entries: [Reading]) {
  for entry in entries {
    resident.client.send(Server.readings.add(resident.home_id, entry))
  }
}

pub fn mend(resident: Neighbor, saved: Reading, corrected: Reading) {
  change = Edit.of(saved, corrected)
  _ = resident.client.send(Server.readings.correct(resident.home_id, saved.date, change))
}

pub fn delete_reading(resident: Neighbor, saved: Reading) {
  resident.client.send(Server.readings.delete(resident.home_id, Seen.of(saved)))
}

pub fn numbers_of(resident: Neighbor) -> List<Int> {
  resident.client.send(Server.readings.list()).map(entry => Int(entry.number))
}

pub fn project_details(name: Name, date: Str) -> ProjectDetails {
  ProjectDetails { name, date: day(date) }
}

pub fn add_project(resident: Neighbor, name: Name, date: Str) -> Project {
  id = resident.client.send(Server.projects.add(resident.home_id, project_details(name, date)))
  Project { id, details: project_details(name, date) }
}

pub fn change_project(resident: Neighbor, saved: Project, name: Name, date: Str) {
  change = Edit.of(saved.details, project_details(name, date))
  _ = resident.client.send(Server.projects.correct(resident.home_id, saved.id, change))
}

pub fn delete_project(resident: Neighbor, saved: Project) {
  resident.client.send(Server.projects.delete(resident.home_id, Seen.of(saved)))
}

pub fn listed_projects(resident: Neighbor) -> List<Text> {
  mine = resident.client.send(Server.overview.get()) else panic("they have no home")
  mine.projects.map(it => "{it.details.name} {it.details.date}")
}
