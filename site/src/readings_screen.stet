// A household's readings, with the use that each one adds.
import calls
import fields
import icons { Icon }
import locale
import time { Date }
import extra/data_table { column }
import widgets/dialog
import widgets/menus
import ../../share/logbook { Reading }
import ../../src/homes
import ../../src/readings
import ./bill_check { BillCheck }
import ./layout { Shell }
import ./reading_forms { AddReadingButton, CorrectionDialog }
import ./spreadsheet_menu { SpreadsheetMenu }
import ./stretches { Stretch }
import ./words { DailyRate, daily_rate, kwh }

// `used`, `days` and `rate` are since the reading before.
data ReadingRow {
  date: Date,
  number: Int,
  used: Int?,
  days: Int?,
  rate: DailyRate?,
  note: Text,
  reading: Reading,
}

ReadingRow is fields.Fields

fn row_at(saved: [Reading], position: Int) -> ReadingRow {
  reading = saved[position]
  stretch = saved.get(position - 1).map(previous => Stretch(previous, reading))
  (used, days) = (stretch?.used, stretch?.days())
  rate: DailyRate? = if used is some(units) and days is some(count) {
    daily_rate(units, count)
  } else {
    none
  }

  ReadingRow {
    date: reading.date,
    number: reading.number,
    used,
    days,
    rate,
    note: reading.note,
    reading,
  }
}

view ReadingsScreen() at "/readings" in Shell {
  live home = await Server.homes.mine()
  live saved = await Server.readings.list()

  <title>"Readings"</title>
  <header>
    <hgroup><h1>"Readings"</h1><p>"Only your household can see these."</p></hgroup>
    <div class="row">
      <SpreadsheetMenu home_id={@home.id} saved={@saved}/>
      <AddReadingButton home_id={@home.id} saved={@saved}/>
    </div>
  </header>
  <BillCheck home={@home} saved={@saved}/>
  if @saved.is_empty() {
    <p class="empty">"There are no readings yet. Start with what your meter says today."</p>
  } else {
    <ReadingsTable home_id={@home.id} saved={@saved}/>
  }
}

view ReadingsTable(home_id: Str, saved: List<Reading>) {
  var editing: Date? = none
  live edited = saved.first_where(reading => reading.date == @editing)
  live columns = [
    column("date", "Date"),
    column("number", "Meter", numeric: true),
    column("used", "Used", numeric: true),
    column("days", "Days", numeric: true),
    column("rate", "kWh a day", numeric: true),
    column("note", "Note", sortable: false, cell_class: "wraps"),
    data_table.actions_column("Change"),
  ]
  live rows = List.filled_by(saved.size, position => row_at(saved, position))
  live table = data_table.table(@rows, row => "{row.date}", @columns, default_sort: "-date")

  // Otherwise the editor would come back as soon as that date had a reading again.
  task forget_lost_reading {
    run while @editing is not none and @edited is none

    @editing = none
  }

  <data_table.Table table={@table} label="Your readings">
    view cell(row, field) {
      match field {
        "date" => "{locale.date(row.date)}"
        "number" => <span class="meter-number">{row.number.zero_pad(5)}</span>
        "used" => if row.used is some(units) {
          "{kwh(units)}"
        } else if row.days is none {
          "–"
        } else {
          "Unknown"
        }
        "days" => if row.days is some(days) { "{days}" } else { "–" }
        "rate" => if row.rate is some(rate) { "{rate}" } else { "–" }
        "note" => <Remarks reading={row.reading}/>
        else => <ReadingMenu
          home_id={home_id}
          reading={row.reading}
          on.correct={@editing = row.date}
        />
      }
    }
  </data_table.Table>
  <data_table.Footer table={@table}/>
  if @edited is some(reading) {
    <CorrectionDialog home_id={home_id} reading={reading} saved={saved} on.close={@editing = none}/>
  }
}

view Remarks(reading: Reading) {
  if reading.replacement is none and reading.note.is_blank() { return }
  <span class="remarks">
    if reading.replacement is some(replacement) {
      <span class="badge primary">
        if replacement.old_number is some(last) { "Replaced at {last}" } else { "Replaced" }
      </span>
    }
    {reading.note}
  </span>
}

view ReadingMenu(home_id: Str, reading: Reading, on.correct) {
  live decision = calls.deciding_on(reading)
  live date = locale.date(reading.date)

  <menus.Menu class="ghost icon small" aria-label="Change {@date}">
    view label() { <Icon name={icons.ellipsis}/> }
    <menus.MenuItem on.click={on.correct()}>"Edit"</menus.MenuItem>
    <menus.MenuItem
      on.click={
        question = "Delete the reading of {@date}?"
        if await dialog.confirm(question, accept: "Delete reading", is_destructive: true) {
          await Server.readings.delete(home_id, @decision.seen)
        }
      }
    >
      "Delete"
    </menus.MenuItem>
  </menus.Menu>
}
