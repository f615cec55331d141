import calls { Edit }
import test_tabs { BrowserTab, css, open_blank_tab }
import server/scenarios { wait }
import ../share/logbook { Reading }
import ../share/samples { day, reading, replaced }
import ./helpers/accounts { sign_in_by_form }
import ./helpers/households { delete_reading, enter, mend, neighbor, numbers_of }
import ./helpers/screens { check_bill, table_rows }
import ./main { play }
import ./readings

test "a resident enters readings and a replacement, and sees the use between them"
    with scenarios, test_tabs {
  play(() => {
    tab = neighbor("ann").client.open_tab("/readings")
    expect tab.has_text(css("main"), "There are no readings yet.")
    tab.click("Add a reading")
    tab.type("Date", "2027-01-10")
    tab.type("Number on the meter", "04200")
    tab.click("Save reading")

    tab.click("Add a reading")
    tab.type("Date", "2027-01-30")
    tab.click("The meter was replaced on this date")
    tab.type("Number on the new meter", "3")
    tab.type("Last number on the old meter", "4450")
    tab.click("Save reading")

    tab.click("Add a reading")
    tab.type("Number on the meter", "333")
    tab.type("Note (optional)", "Guests")
    tab.click("Save reading")
    expect table_rows(tab) == [
      "Mar 1, 2027 | 00333 | 330 kWh | 30 | 11.0 | Guests",
      "Jan 30, 2027 | 00003 | 250 kWh | 20 | 12.5 | Replaced at 4450",
      "Jan 10, 2027 | 04200 | – | – | –",
    ]
  })
}

test "a slip is pointed out as it's typed, and a refused number stays in the form"
    with scenarios, test_tabs {
  play(() => {
    ann = neighbor("ann")
    enter(ann, [reading("2027-02-09", 4000), reading("2027-02-19", 4200)])
    tab = ann.client.open_tab("/readings")
    tab.click("Add a reading")
    tab.type("Number on the meter", "5200")
    expect tab.is_visible("That's 1,000 kWh since Feb 19, 2027, or 100.0 a day.")
    tab.type("Number on the meter", "5201")
    expect tab.has_text(css("dialog"), "100.1 kWh a day, which is a lot.")
    tab.type("Number on the meter", "433")
    expect tab.is_visible("That's below the 4200 that it showed on Feb 19, 2027.")
    tab.click("Save reading")
    expect tab.has_text(css("dialog"), "The meter would go backward")
    expect tab.value("Number on the meter") == "433"
  })
}

fn readings_tab(saved: [Reading]) -> BrowserTab {
  ann = neighbor("ann")
  enter(ann, saved)
  ann.client.open_tab("/readings")
}

// Types into the open form, and gives its warning, or "" if there's none.
fn warning_of(tab: BrowserTab, date: Str, number: Str) -> Text {
  tab.type("Date", date)
  tab.type(css(".meter-input"), number)
  tab.texts(css("dialog .warning")).join(" | ")
}

fn too_many(rate: Str) -> Text {
  "That would be {rate} kWh a day, which is a lot. Is there a digit too many?"
}

fn too_few(rate: Str, until: Str) -> Text {
  "That would be {rate} kWh a day until {until}, which is a lot. Is a digit missing?"
}

test "a digit that's missing from the earliest reading is pointed out, and can still be saved"
    with scenarios, test_tabs {
  play(() => {
    tab = readings_tab([
      reading("2026-03-01", 20412), reading("2026-04-01", 20712), reading("2026-05-01", 21012),
    ])
    tab.click("Change Mar 1, 2026")
    tab.click("Edit")
    expect warning_of(tab, "2026-03-01", "20412") == ""
    expect warning_of(tab, "2026-03-01", "2041") == too_few("602.3", "Apr 1, 2026")
    tab.click("Cancel")

    tab.click("Add a reading")
    expect warning_of(tab, "2026-02-01", "20132") == ""
    expect warning_of(tab, "2026-02-01", "2013") == too_few("657.1", "Mar 1, 2026")
    tab.click("Save reading")
    expect table_rows(tab)[3] == "Feb 1, 2026 | 02013 | – | – | –"
  })
}

test "a slip between two readings is checked on both sides, against later readings too"
    with scenarios, test_tabs {
  play(() => {
    tab = readings_tab([
      reading("2026-02-01", 20100), reading("2026-03-01", 20380), reading("2026-04-01", 20690),
      reading("2026-05-01", 20990),
    ])
    tab.click("Add a reading")
    expect warning_of(tab, "2026-02-02", "20310") == too_many("210.0")
    expect warning_of(tab, "2026-02-02", "20161") == too_many("61.0")
    expect warning_of(tab, "2026-02-02", "20160") == ""
    expect warning_of(tab, "2026-03-31", "20480") == too_few("210.0", "Apr 1, 2026")
    expect warning_of(tab, "2026-03-31", "2048") == ""
    expect tab.is_visible("That's below the 20380 that it showed on Mar 1, 2026.")
  })
}

test "if both sides of a reading are too high, the warning is of the days before"
    with scenarios, test_tabs {
  play(() => {
    tab = readings_tab([
      reading("2026-01-01", 0), reading("2026-04-11", 1000), reading("2026-04-13", 1300),
    ])
    tab.click("Add a reading")
    expect warning_of(tab, "2026-04-12", "1100") == too_many("100.0")
  })
}

test "a replacement that's edited is checked without subtracting one meter from the other"
    with scenarios, test_tabs {
  play(() => {
    tab = readings_tab([
      reading("2026-01-01", 50000), reading("2026-01-11", 50700),
      replaced("2026-01-21", 51400, 9000), reading("2026-01-31", 9700),
    ])
    tab.click("Change Jan 21, 2026")
    tab.click("Edit")
    expect warning_of(tab, "2026-01-21", "9000") == ""
    expect warning_of(tab, "2026-01-21", "900") == too_few("880.0", "Jan 31, 2026")
    tab.click("The meter was replaced on this date")
    expect warning_of(tab, "2026-01-21", "51400") == ""
  })
}

test "the page keeps up with a paste of 27 years of daily readings, and with a slip among them"
    with scenarios, test_tabs {
  set_time_limit(5m)
  play(() => {
    dates = day("2000-01-01").through(day("2027-02-01"))
    rows = List.filled_by(dates.size, i => "{dates[i]}\t{1_000_000 + 10_000 * i}")
    tab = pasting("")
    tab.paste("Rows", "Date\tNumber\n{rows.join("\n")}")
    tab.click("Add these")
    expect tab.is_visible("Added 9,894 new readings.")

    tab.click("Change Jan 31, 2027")
    tab.click("Edit")
    expect warning_of(tab, "2027-01-31", "99920000") == ""
    expect warning_of(tab, "2027-01-31", "99990000") == too_many("80000.0")
  })
}

test "an exact half in the kWh a day rounds up, in the form, the list and a bill"
    with scenarios, test_tabs {
  play(() => {
    tab = readings_tab([
      reading("2026-01-01", 0), reading("2026-02-10", 754), reading("2026-03-02", 1261),
    ])
    tab.click("Add a reading")
    tab.type("Date", "2026-01-21")
    tab.type("Number on the meter", "731")
    expect tab.is_visible("That's 731 kWh since Jan 1, 2026, or 36.6 a day.")
    tab.click("Save reading")
    expect tab.texts(css("tbody tr > :nth-child(5)")) == ["25.4", "1.2", "36.6", "–"]
    expect check_bill(tab, "2026-01-01", "2026-01-21") == "731 kWh | 20 days, 36.6 kWh a day"
  })
}

test "the kWh a day sort as numbers" with scenarios, test_tabs {
  play(() => {
    tab = readings_tab([
      reading("2026-01-01", 0), reading("2026-01-11", 1000), reading("2026-01-21", 1097),
      reading("2026-01-31", 1351),
    ])
    tab.click(css("th button", text: "kWh a day"))
    expect tab.texts(css("tbody tr > :nth-child(5)")) == ["9.7", "25.4", "100.0", "–"]
  })
}

test "the old meter's number is filled in later, and a reading is deleted"
    with scenarios, test_tabs {
  play(() => {
    ann = neighbor("ann")
    enter(ann, [reading("2027-02-09", 4000), replaced("2027-02-19", none, 0)])
    tab = ann.client.open_tab("/readings")
    expect table_rows(tab)[0] == "Feb 19, 2027 | 00000 | Unknown | 10 | – | Replaced"
    tab.click("Change Feb 19, 2027")
    tab.click("Edit")
    tab.type("Last number on the old meter", "4088")
    tab.type("Date", "2027-02-20")
    tab.click("Save reading")
    expect table_rows(tab)[0] == "Feb 20, 2027 | 00000 | 88 kWh | 11 | 8.0 | Replaced at 4088"

    tab.click("Change Feb 9, 2027")
    tab.click("Delete")
    tab.click("Delete reading")
    expect numbers_of(ann) == [0]
  })
}

test "a meter that rolls over is entered as a replacement, with the old number carried on"
    with scenarios, test_tabs {
  play(() => {
    tab = readings_tab([
      reading("2026-03-25", 99950), replaced("2026-04-04", 100020, 20), reading("2026-04-14", 120),
    ])
    expect table_rows(tab) == [
      "Apr 14, 2026 | 00120 | 100 kWh | 10 | 10.0",
      "Apr 4, 2026 | 00020 | 70 kWh | 10 | 7.0 | Replaced at 100020",
      "Mar 25, 2026 | 99950 | – | – | –",
    ]
    expect check_bill(tab, "2026-03-25", "2026-04-14") == "170 kWh | 20 days, 8.5 kWh a day"
  })
}

test "a reading is added once, whatever the network does" with scenarios, test_tabs {
  play(() => {
    ann = neighbor("ann")
    tab = ann.client.open_tab("/readings")
    tab.click("Add a reading")
    tab.type("Number on the meter", "4200")
    tab.set_network(each(:lost_request(1), :lost_reply(1), :repeat(5s)))
    tab.click("Save reading")
    wait(45s)
    expect numbers_of(ann) == [4200] and not tab.is_visible("Save reading")
  })
}

test "pasted readings are added together or not at all, and can be downloaded"
    with scenarios, test_tabs {
  play(() => {
    ann = neighbor("ann")
    enter(ann, [reading("2027-02-01", 900)])
    tab = ann.client.open_tab("/readings")
    tab.click("Spreadsheet")
    tab.click("Paste old readings")
    tab.type("Rows", "2026-12-01, 100\n1/1/2027, 500")
    expect tab.is_visible("Line 2: write the date as 2026-01-31.") and tab.is_disabled("Add these")
    tab.type("Rows", "2026-12-01, 100\n2027-01-01, 5000")
    tab.click("Add these")
    expect tab.has_text(css("dialog"), "The meter would go backward") and numbers_of(ann) == [900]

    tab.type("Rows", "2027-02-01, 900\n2026-12-01, 100\n2027-01-01, 500")
    expect tab.is_visible("3 readings, ending at 900 on Feb 1, 2027.")
    tab.click("Add these")
    expect tab.is_visible("Added 2 new readings.") and numbers_of(ann) == [100, 500, 900]

    tab.click("Spreadsheet")
    tab.click("Download your readings")
    expect tab.downloads()[0].text().lines()[1..]
      == ["2026-12-01,100,,", "2027-01-01,500,,", "2027-02-01,900,,"]
  })
}

test "a reading is for the resident's own today, even where that's ahead of UTC"
    with scenarios, test_tabs {
  play(() => {
    _ = neighbor("ann")
    wait(3h)
    tab = open_blank_tab()
    tab.set_time_zone("Pacific/Auckland")
    tab.visit("/readings")
    sign_in_by_form(tab, "ann", "a-password")
    tab.click("Add a reading")
    tab.type("Number on the meter", "4200")
    tab.click("Save reading")
    expect table_rows(tab) == ["Mar 2, 2027 | 04200 | – | – | –"]
  })
}

fn pasting(rows: Str) -> BrowserTab {
  tab = neighbor("ann").client.open_tab("/readings")
  tab.click("Spreadsheet")
  tab.click("Paste old readings")
  tab.type("Rows", rows)
  tab
}

test "a row that's pasted twice counts once, and two that conflict are refused as that"
    with scenarios, test_tabs {
  play(() => {
    tab = pasting("2026-03-01,2000,away\n2026-03-01,2000,back\n2026-04-01,2300")
    told = tab.texts(css("dialog [role=status]"))
    tab.click("Add these")
    expect tab.is_visible("Added 2 new readings.")
    expect told == ["2 readings, ending at 2300 on Apr 1, 2026."]
    added: List<Text> = [
      "Apr 1, 2026 | 02300 | 300 kWh | 31 | 9.7",
      "Mar 1, 2026 | 02000 | – | – | – | away",
    ]
    expect table_rows(tab) == added

    tab.click("Spreadsheet")
    tab.click("Paste old readings")
    tab.type("Rows", "2026-05-01,2600\n2026-05-01,2610")
    tab.click("Add these")
    expect tab.has_text(css("dialog"), "The paste has May 1, 2026 twice")
    expect table_rows(tab) == added
  })
}

test "a paste with other headings than the download's is refused whole" with scenarios, test_tabs {
  play(() => {
    tab = pasting(
      each(
        "Date\tPrevious reading\tCurrent reading\n2026-02-01\t20000\t20900",
        "Date, kWh used\n2026-02-01, 900",
      )
    )
    expect tab.texts(css("dialog [role=status]")) == [
      "Line 1: the headings have to be Date, Number, Note, Old meter, in that order, though the last two can be left out.",
    ]
    expect tab.is_disabled("Add these")

    tab.type("Rows", "date; NUMBER\n2026-02-01; 20900")
    tab.click("Add these")
    expect table_rows(tab) == ["Feb 1, 2026 | 20900 | – | – | –"]
  })
}

test "only the download's exact headings vouch for a comma, and bars can separate the cells"
    with scenarios, test_tabs {
  play(() => {
    tab = pasting("Date,Number,Note,Old meter\n2026-01-31,20,412,")
    expect tab.texts(css("dialog [role=status]")) == ["1 reading, ending at 20 on Jan 31, 2026."]

    tab.type("Rows", "date,number,note,old meter\n2026-01-31,20,412,")
    expect tab.texts(css("dialog [role=status]"))
      == ["Line 2: write the number with no comma, or add a space if the comma ends a column."]
    expect tab.is_disabled("Add these")

    tab.type("Rows", "Date|Number\n2026-02-01|20900|Away")
    tab.click("Add these")
    expect table_rows(tab) == ["Feb 1, 2026 | 20900 | – | – | – | Away"]
  })
}

test "a comma in a pasted note doesn't replace the meter unannounced" with scenarios, test_tabs {
  play(() => {
    tab = pasting("2025-12-31, 1200\n2026-01-31, 1500, Bill of January 31, 2026")
    expect tab.has_text(css("dialog [role=status]"), "replaced at 2026 on Jan 31, 2026")
  })
}

table OldMeter | cell: Str | words: Str {
  kept         | ""        | ""
  seen         | "900"     | "replaced at 900"
  unseen       | "unknown" | "replaced"
}

test "each replacement in a paste is told before it's saved" (first: OldMeter, second: OldMeter)
    with scenarios, test_tabs {
  play(() => {
    tab = pasting("2027-01-01;10;;{first.cell}\n2027-01-02;20;;{second.cell}\n2027-01-03;30")
    var told = "3 readings, ending at 30 on Jan 3, 2027."
    for i, old_meter in [first, second] {
      if old_meter is not :kept {
        told.add(" The meter is {old_meter.words} on Jan {i + 1}, 2027.")
      }
    }

    expect tab.texts(css("dialog [role=status]")) == [told]
  })
}

fn click_beside_dialog(tab: BrowserTab) {
  tab.point_at(css("dialog"), -20.0, -20.0)
  tab.pointer_down()
  tab.pointer_up()
}

test "a stray click doesn't throw away the rows that were typed" with scenarios, test_tabs {
  play(() => {
    tab = pasting("2026-12-01, 100\n2027-01-01, 500")
    click_beside_dialog(tab)
    expect tab.is_visible("2 readings, ending at 500 on Jan 1, 2027.")
    tab.press("escape")
    expect not tab.is_visible("Add these")
  })
}

test "an editor whose reading was deleted doesn't come back by itself" with scenarios, test_tabs {
  play(() => {
    (ann, latest) = (neighbor("ann"), reading("2027-03-01", 4200))
    enter(ann, [reading("2027-02-09", 4000), latest])
    tab = ann.client.open_tab("/readings")
    tab.click("Change Mar 1, 2027")
    tab.click("Edit")
    delete_reading(ann, latest)
    wait(5s)

    tab.click("Add a reading")
    tab.type("Number on the meter", "4300")
    tab.click("Save reading")
    expect numbers_of(ann) == [4000, 4300] and tab.count(css("dialog")) == 0
  })
}

type Meddling = take_away | move_away | put_back | add_note
type Meddlings = List<Meddling> where it.size <= 5

test "an editor is open until its reading goes, whatever is done elsewhere" (steps: Meddlings)
    with scenarios, test_tabs {
  play(() => {
    (ann, edited) = (neighbor("ann"), reading("2027-03-01", 4000))
    enter(ann, [reading("2027-01-01", 4000), edited])
    tab = ann.client.open_tab("/readings")
    tab.click("Change Mar 1, 2027")
    tab.click("Edit")
    tab.type("Note (optional)", "Guests")
    var is_there = true, has_gone = false
    for i, step in steps {
      if is_there == (step is :put_back) { continue }
      saved = ann.client.send(Server.readings.list()).last() else never
      match step {
        :take_away => delete_reading(ann, saved)
        :move_away => mend(ann, saved, reading("2027-02-0{i + 1}", 4000))
        :put_back => enter(ann, [edited])
        :add_note => mend(ann, saved, reading("2027-03-01", 4000, "Note {i}"))
      }

      wait(5s)
      is_there = step is :put_back | :add_note
      if not is_there { has_gone = true }
      expect tab.is_visible("Save reading") == not has_gone
      if has_gone { expect tab.has_text(css("body"), "You had typed: “Guests”") }
    }
  })
}
