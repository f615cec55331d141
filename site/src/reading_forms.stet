// The dialogs that add a reading and correct one.
import editing { Draft }
import icons { Icon }
import locale
import widgets/dialog
import widgets/toasts
import ../../share/logbook { Reading }
import ../../src/readings
import ./layout { Field }
import ./stretches { meaning_of }
import ./words { daily_rate, kwh }

pub view AddReadingButton(home_id: Str, saved: List<Reading>) {
  var is_open = false

  <button class="primary" on.click={@is_open = true}>
    <Icon name={icons.plus}/>"Add a reading"
  </button>
  if @is_open {
    <NewReadingDialog home_id={home_id} saved={saved} on.close={@is_open = false}/>
  }
}

view NewReadingDialog(home_id: Str, saved: List<Reading>, on.close) {
  var today = words.today()
  var draft = Draft<Reading>.blank().preset((edit new) => new.date.set(@today))

  <dialog.AlertDialog aria-label="New reading" on.close={on.close()}>
    <form
      edits={edit @draft}
      key={home_id}
      on.submit={
        await Server.readings.add(home_id, form)
        form.reset()
        toasts.show("Your reading is saved.", kind: :success)
        on.close()
      }
    >
      <h2>"What does your meter say?"</h2>
      <ReadingFields reading={edit @draft} others={saved} on.cancel={on.close()}/>
    </form>
  </dialog.AlertDialog>
}

pub view CorrectionDialog(home_id: Str, reading: Reading, saved: List<Reading>, on.close) {
  var draft = Draft.of(reading)
  live others = saved.filter(other => other.date != reading.date)

  <dialog.AlertDialog aria-label="Edit a reading" on.close={on.close()}>
    <form
      edits={edit @draft}
      key={reading.date}
      on.submit={
        await Server.readings.correct(home_id, reading.date, form)
        await on.close()
      }
    >
      <h2>"Edit a reading"</h2>
      <ReadingFields reading={edit @draft} others={@others} on.cancel={on.close()}/>
    </form>
  </dialog.AlertDialog>
}

view ReadingFields(edit reading: Draft<Reading>, others: List<Reading>, on.cancel) {
  var today = words.today()
  live is_replaced = @reading.replacement.is_on()

  <div>
    <label>
      if @is_replaced { "Number on the new meter" } else { "Number on the meter" }
      <input
        class="meter-input"
        inputmode="numeric"
        autocomplete="off"
        value={edit @reading.number}
        required
        autofocus
      />
    </label>
  </div>
  <div role="status">
    if @reading.value() is some(typed) {
      <Preview reading={typed} others={others}/>
    } else {
      <Hint/>
    }
  </div>
  <Field label="Date" type="date" max="{@today}" value={edit @reading.date} required/>
  <label>
    <input type="checkbox" checked={edit @reading.replacement}/>
    "The meter was replaced on this date"
  </label>
  if @is_replaced {
    <Field
      label="Last number on the old meter"
      inputmode="numeric"
      value={edit @reading.replacement.old_number}
    />
    <small class="muted">
      "It's often on the installer's tag, or on your next bill. Without it, the days since your previous reading stay unknown."
    </small>
  }
  <Field
    label="Note (optional)"
    placeholder="Away for a week, new freezer…"
    value={edit @reading.note}
  />
  <footer>
    <button class="primary">"Save reading"</button>
    <button type="button" on.click={on.cancel()}>"Cancel"</button>
  </footer>
}

// Says what the typed number would mean, so that a slip is noticed while the meter is still in
// sight.
view Preview(reading: Reading, others: List<Reading>) {
  match meaning_of(reading, others) {
    :below(previous) => <p class="danger">
      "That's below the {previous.number} that it showed on {locale.date(previous.date)}."
    </p>
    :too_much_before(stretch, used) => {
      rate = daily_rate(used, stretch.days())
      <p class="alert warning">
        "That would be {rate} kWh a day, which is a lot. Is there a digit too many?"
      </p>
    }
    :too_much_after(stretch, used) => {
      rate = daily_rate(used, stretch.days())
      <p class="alert warning">
        "That would be {rate} kWh a day until {locale.date(stretch.to)}, which is a lot. Is a digit missing?"
      </p>
    }
    :ordinary(stretch, used) => {
      rate = daily_rate(used, stretch.days())
      <p class="muted">"That's {kwh(used)} since {locale.date(stretch.from)}, or {rate} a day."</p>
    }
    :unknown => <Hint/>
  }
}

view Hint() {
  <p class="muted">"Enter whole kWh, without any red digits or decimals."</p>
}
