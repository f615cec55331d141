// A home's details, and the people who live there.
import ../../src/homes
import ../../src/household
import ../../src/reminders
import ./home_forms { HomeEditor }
import ./household_card { HouseholdCard, MovingOutCard }
import ./layout { Shell }

view HomeScreen() at "/home" in Shell {
  live home = await Server.homes.mine()
  live people = await Server.household.people()
  live on_hold = await Server.household.on_hold()
  live is_reminded = await Server.reminders.is_on()

  <title>"Your home"</title>
  <header>
    <hgroup>
      <h1>{@home.details.name}</h1>
      <p>
        if @home.group is some(group) {
          "In the group “{group.name}”"
        } else {
          "Waiting for your organizer to choose a group"
        }
      </p>
    </hgroup>
  </header>
  <div class="columns top">
    <HomeEditor home={@home}/>
    <div class="stack">
      <HouseholdCard home_id={@home.id} people={@people} on_hold={@on_hold}/>
      <ReminderCard is_on={@is_reminded}/>
      <MovingOutCard home_id={@home.id} people={@people}/>
    </div>
  </div>
}

view ReminderCard(is_on: Bool) {
  <section class="card stack">
    <hgroup>
      <h2>"Reminder"</h2>
      <p>
        "Read your meter whenever you like. A reading near the first makes for the truest months."
      </p>
    </hgroup>
    <label>
      <input
        type="checkbox"
        role="switch"
        checked={is_on}
        on.change={await Server.reminders.switch(checked)}
      />
      "Email me on the first of each month"
    </label>
  </section>
}
