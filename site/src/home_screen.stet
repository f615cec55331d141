// A home's details, and the people who live there.
import ../../src/homes
import ../../src/household
import ./home_forms { HomeEditor }
import ./household_card { HouseholdCard, MovingOutCard }
import ./layout { Shell }

view HomeScreen() at "/home" in Shell {
  live home = await Server.homes.mine()
  live people = await Server.household.people()

  <title>"Your home"</title>
  <header>
    <hgroup>
      <h1>{@home.details.name}</h1>
      <p>
        if @home.group is some(group) {
          "In the group “{group.name}”"
        } else {
          "Waiting for your organizer to choose a group"
        }
      </p>
    </hgroup>
  </header>
  <div class="columns top">
    <HomeEditor home={@home}/>
    <div class="stack">
      <HouseholdCard home_id={@home.id} people={@people}/>
      <MovingOutCard home_id={@home.id} people={@people}/>
    </div>
  </div>
}
