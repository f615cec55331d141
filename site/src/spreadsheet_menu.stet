// Bringing readings in from a spreadsheet, and taking them out to one.
import browser
import icons { Icon }
import locale
import widgets/dialog
import widgets/menus
import widgets/toasts
import ../../share/logbook { Reading, without_repeats }
import ../../src/readings
import ./spreadsheet

pub view SpreadsheetMenu(home_id: Str, saved: List<Reading>) {
  var is_pasting = false

  <menus.Menu>
    view label() { <Icon name={icons.sheet}/>"Spreadsheet" }
    <menus.MenuItem on.click={@is_pasting = true}>"Paste old readings"</menus.MenuItem>
    <menus.MenuItem on.click={Files.download(File([spreadsheet.write(saved)], "readings.csv"))}>
      "Download your readings"
    </menus.MenuItem>
  </menus.Menu>
  if @is_pasting {
    <PasteDialog home_id={home_id} on.close={@is_pasting = false}/>
  }
}

data Pasted { rows: List<Reading> = [], problem: Text? = none }

fn Pasted.new(text: Str) -> Pasted {
  rows = spreadsheet.parse(text) catch bad {
    return Pasted { problem: "Line {bad.line}: {bad.problem}." }
  }

  Pasted { rows: without_repeats(rows) }
}

view PasteDialog(home_id: Str, on.close) {
  var text = ""
  live pasted = Pasted(@text)

  <dialog.AlertDialog aria-label="Old readings" on.close={on.close()}>
    <form
      on.submit={
        count = await Server.readings.add_many(home_id, @pasted.rows)
        toasts.show("Added {count.with_noun("new reading", "new readings")}.", kind: :success)
        on.close()
      }
    >
      <h2>"Paste old readings"</h2>
      <p class="muted">
        "Give each line a date, a number and any note, in quotation marks if it has a comma. Where the meter was replaced, a fourth column has the old one's last number, or “unknown”."
      </p>
      <textarea
        aria-label="Rows"
        rows="6"
        placeholder="2026-01-31, 20412, From the bill"
        value={edit @text}
        autofocus
      ></textarea>
      <p role="status" class.danger={@pasted.problem is not none}>
        if @pasted.problem is some(problem) {
          "{problem}"
        } else if @pasted.rows.max_by(row => row.date) is some(last) {
          "{@pasted.rows.size.with_noun("reading", "readings")}, ending at {last.number} on {locale.date(last.date)}."
          <Replacements rows={@pasted.rows}/>
        }
      </p>
      <footer>
        <button class="primary" disabled={@pasted.rows.is_empty()}>"Add these"</button>
        <button type="button" on.click={on.close()}>"Cancel"</button>
      </footer>
    </form>
  </dialog.AlertDialog>
}

// A comma in a note, or a column of something else, can pass for an old meter's number.
view Replacements(rows: List<Reading>) {
  for i, row in rows.filter(it => it.replacement is not none) key i {
    <strong>
      " The meter is replaced"
      if row.replacement?.old_number is some(last) { " at {last}" }
      " on {locale.date(row.date)}."
    </strong>
  }
}
