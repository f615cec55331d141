// The forms that describe a home.
import editing { Draft }
import widgets/toasts
import ../../share/housing { Heating, HomeDetails, HomeType }
import ../../src/homes { MyHome }
import ./words

pub view NewHomeForm() {
  var draft = Draft<HomeDetails>.blank()

  <form
    class="card form-card"
    edits={edit @draft}
    key={1}
    on.submit={_ = await Server.homes.set_up(form)}
  >
    <h2>"Set up your home"</h2>
    <HomeFields home={edit @draft}/>
    <p class="alert">
      "An organizer, or a neighbor who enters false readings, could work out your home's monthly totals."
    </p>
    <footer><button class="primary">"Add my home"</button></footer>
  </form>
}

pub view HomeEditor(home: MyHome) {
  var draft = Draft.of(home.details)
  var today = words.today()  // The date's field reads this again, since a tab may stay open.

  // A saved date may be later than today, and mustn't hold up the other details.
  live is_saved_ahead = home.details.since is some(since) and since > @today

  <form
    class="card"
    edits={edit @draft}
    key={home.id}
    on.submit={
      await Server.homes.update(home.id, form)
      toasts.show("Your home's details are saved.", kind: :success)
    }
  >
    <h2>"Details"</h2>
    <HomeFields home={edit @draft}/>
    <div>
      <label>
        "Like this since (optional)"
        <input
          type="date"
          aria-label="Like this since (optional)"
          max={if not @is_saved_ahead { "{@today}" }}
          value={edit @draft.since}
          on.focus={@today = words.today()}
        />
        <small>
          "If your heating or type of home has changed, say when. Earlier months won't be compared."
        </small>
      </label>
    </div>
    <footer><button class="primary">"Save details"</button></footer>
  </form>
}

view HomeFields(edit home: Draft<HomeDetails>) {
  <div>
    <label>
      "Name of your home"
      <input
        aria-label="Name of your home"
        placeholder="14 Alder Street"
        value={edit @home.name}
        required
      />
      <small>"Your organizer sees these details. Your neighbors don't."</small>
    </label>
  </div>
  <fieldset class="choices">
    <legend>"Type of home"</legend>
    for choice in HomeType.all {
      <label>
        <input type="radio" value={choice} checked={edit @home.home_type}/>{choice.label}
      </label>
    }
  </fieldset>
  <fieldset class="choices">
    <legend>"Main heating"</legend>
    for choice in Heating.all {
      <label><input type="radio" value={choice} checked={edit @home.heating}/>{choice.label}</label>
    }
  </fieldset>
}
