// Who lives in a home, and who has been invited to.
import avatar { Avatar }
import router
import widgets/dialog
import ../../src/homes
import ../../src/household { Housemate, People }
import ./layout { Field }

pub view HouseholdCard(home_id: Str, people: People, on_hold: List<Text>) {
  <section class="card stack">
    <hgroup>
      <h2>"Your household"</h2>
      <p>"These are the only people who can see and change your readings and projects."</p>
    </hgroup>
    <ul class="list">
      for person in people.housemates { <HousemateRow home_id={home_id} person={person}/> }
      for address in people.invited {
        <li>
          <div>
            {address}
            <small>
              {if on_hold.has(address) { "On hold" } else { "Invited" }}
            </small>
          </div>
          <button
            class="ghost small"
            aria-label="Withdraw {address}"
            on.click={await Server.household.withdraw(home_id, address)}
          >
            "Withdraw"
          </button>
        </li>
      }
    </ul>
    if not on_hold.is_empty() {
      <small class="muted">
        "An invitation is on hold while its sender is disabled. It works again if you invite that address yourself."
      </small>
    }
    <form
      on.submit={
        await Server.household.invite(home_id, form)
        form.reset()
      }
    >
      <Field
        label="Email of someone who lives with you"
        name="address"
        type="email"
        required
        autocomplete="off"
      />
      <small class="muted">
        "We don't email them. Ask them to sign up with this address, and they'll find your invitation. If they've set up a home already, they'll need to leave that first."
      </small>
      <footer><button>"Invite"</button></footer>
    </form>
  </section>
}

view HousemateRow(home_id: Str, person: Housemate) {
  fn remove() {
    detail = "They'll no longer see your readings. Those that they entered will stay."
    if await dialog.confirm(
      "Remove {person.name}?",
      detail,
      accept: "Remove them",
      is_destructive: true,
    ) {
      await Server.household.remove(home_id, person.id)
    }
  }

  <li>
    <Avatar name={person.name}/>
    <div class="housemate">
      {person.name}
      if person.is_me { " (you)" }
    </div>
    if person.may_remove and not person.is_me {
      <button class="ghost small" aria-label="Remove {person.name}" on.click={await remove()}>
        "Remove"
      </button>
    }
  </li>
}

pub view MovingOutCard(home_id: Str, people: People) {
  fn leave() {
    me = people.housemates.first_where(person => person.is_me) else return
    detail = "You'll need a new invitation to see its readings again."
    if await dialog.confirm(
      "Leave this household?",
      detail,
      accept: "Leave",
      is_destructive: true,
    ) {
      await Server.household.remove(home_id, me.id)
      router.push("/")
    }
  }

  fn delete() {
    detail = "All of its readings and projects will be deleted. This can't be undone."
    if await dialog.confirm(
      "Delete this home?",
      detail,
      accept: "Delete it",
      is_destructive: true,
    ) {
      await Server.homes.delete(home_id)
      router.push("/")
    }
  }

  <section class="card stack">
    <h2>"Moving out?"</h2>
    if people.housemates.size > 1 {
      <p class="muted">"The home and its readings stay with the others."</p>
      <button on.click={await leave()}>"Leave this household"</button>
    } else {
      <p class="muted">"You're the only one here, so the home and its readings go when you do."</p>
      <button on.click={await delete()}>"Delete this home"</button>
    }
  </section>
}
