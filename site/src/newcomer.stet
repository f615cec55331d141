// What someone sees until they have a home: any invitations, and the form to set one up.
import ../../src/account
import ../../src/household { Offer }
import ./home_forms { NewHomeForm }
import ./welcome { Street }

pub view Newcomer() {
  live offers = Server.household.offers()
  live is_organizer = Server.account.is_organizer()

  <h1>"Welcome to the club"</h1>
  if @is_organizer == true {
    <p class="alert primary">
      <span>
        "You can " <a href="/club">"organize the club"</a> " with or without a home of your own."
      </span>
    </p>
  }
  for offer in @offers else [] { <OfferCard offer={offer}/> }
  <div class="columns top apart">
    <NewHomeForm/>
    <div class="stack">
      <Street/>
      <hgroup>
        <h2>"What happens next"</h2>
        <p>
          "Your organizer puts your home in a group with others like it. Once your readings cover a whole month, its total counts toward the group's middle. If yours is the middle home, the group sees that total. Nobody outside your household sees the readings themselves."
        </p>
      </hgroup>
      <hgroup>
        <h2>"Has someone at home joined already?"</h2>
        <p>"Ask them to invite you, under “Your home”, so that your meter is only counted once."</p>
      </hgroup>
    </div>
  </div>
}

view OfferCard(offer: Offer) {
  <div class="card row">
    <hgroup>
      <h2>"You're invited to {offer.home_name}"</h2>
      <p>
        "{offer.sender_name} ({offer.sender_address}) would like to share its readings with you."
      </p>
    </hgroup>
    <button
      class="primary end"
      aria-label="Join {offer.home_name}"
      on.click={await Server.household.accept(offer.home_id)}
    >
      "Join"
    </button>
    <button
      aria-label="Decline {offer.home_name}"
      on.click={await Server.household.decline(offer.home_id)}
    >
      "Decline"
    </button>
  </div>
}
