// Who lives in a home, and who has been invited to.
import avatar { Avatar }
import ../../src/household { Housemate, People }
import ./layout { Field }

pub view HouseholdCard(home_id: Str, people: People) {
  <section class="card stack">
    <hgroup>
      <h2>"Your household"</h2>
      <p>"These are the only people who can see and change your readings."</p>
    </hgroup>
    <ul class="list">
      for person in people.housemates { <HousemateRow person={person}/> }
      for address in people.invited {
        <li>
          <div>{address}<small>"Invited"</small></div>
          <button
            class="ghost small"
            aria-label="Withdraw {address}"
            on.click={await Server.household.withdraw(home_id, address)}
          >
            "Withdraw"
          </button>
        </li>
      }
    </ul>
    <form
      on.submit={
        await Server.household.invite(home_id, form)
        form.reset()
      }
    >
      <Field
        label="Email of someone who lives with you"
        name="address"
        type="email"
        required
        autocomplete="off"
      />
      <small class="muted">
        "We don't email them. Ask them to sign up with this address, and they'll find your invitation."
      </small>
      <footer><button>"Invite"</button></footer>
    </form>
  </section>
}

view HousemateRow(person: Housemate) {
  <li>
    <Avatar name={person.name}/>
    <div class="housemate">
      {person.name}
      if person.is_me { " (you)" }
    </div>
  </li>
}
