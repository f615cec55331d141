// Which homes get a verdict, and what the others are told.
import test_tabs { css }
import server/scenarios
import ../share/comparison { GroupMonth }
import ../share/logbook { Reading }
import ../share/samples { light_january, month_of, read_monthly, reading }
import ./helpers/blocks { new_block, three_alike }
import ./helpers/households { Neighbor, enter, like_this_since, mend }
import ./helpers/screens { table_rows }
import ./main { play }
import ./middles

fn read_seldom() -> List<Reading> { [reading("2025-12-01", 1000), reading("2026-02-01", 1744)] }

fn groups_january(resident: Neighbor) -> GroupMonth? {
  resident.client.send(Server.middles.of_my_group())
    .first_where(it => it.month == month_of("2026-01"))
}

fn january_verdict(resident: Neighbor) -> List<Text> {
  resident.client.open_tab("/months/2026-01").texts(css(".verdict h2"))
}

fn row_of(resident: Neighbor, month: Str) -> Text {
  table_rows(resident.client.open_tab("/")).first_where(row => row.starts_with(month)) else never
}

// Gives what January's row and its summary say of a month with no verdict.
fn january_reasons(resident: Neighbor) -> (Text, Text) {
  summary = resident.client.open_tab("/months/2026-01").texts(css(".reason")).join(" ")
  (
    row_of(resident, "January 2026").cut_last('|').1?.trim() else never,
    summary.strip_prefix("There's no verdict, because ") else summary,
  )
}

fn too_far_apart(dates: Str) -> (Text, Text) {
  ("Readings too far apart", "your readings of {dates} are more than 45 days apart.")
}

const no_month_before: (Text, Text) =
  ("Month before isn't compared", "the month before isn't compared.")

test "nobody is blamed because their neighbors seldom read their meters" with scenarios, test_tabs {
  play(() => {
    block = new_block()
    ann = block.add("ann", read_monthly())
    (bo, cy) = (block.add("bo", read_seldom()), block.add("cy", read_seldom()))
    expect [ann, bo, cy].flat_map(january_verdict) == []
    expect groups_january(ann) == GroupMonth { month: month_of("2026-01"), homes: 3, middle: 372 }
    expect ann.client.open_tab("/months/2026-01").texts(css(".stats dd"))
      == ["434 kWh", "14.0 a day", "372 kWh", "From 3 homes", "62 kWh above"]
    expect january_reasons(ann)
      == ("Too few homes have a change", "too few homes have a change from the month before.")
    expect january_reasons(bo) == too_far_apart("December 1, 2025 and February 1, 2026")

    for resident in [bo, cy] { enter(resident, [reading("2026-01-01", 1310)]) }
    enter(ann, [reading("2025-08-01", 0), reading("2026-06-01", 3000)])
    expect groups_january(ann)?.change == 40
    for resident in [ann, bo, cy] {
      expect row_of(resident, "January 2026")
        == "January 2026 | 434 kWh | 434 kWh | 3 | The same | Up with the group"
    }
  })
}

test "readings 45 days apart give a verdict, and 46 days apart only a total"
    with scenarios, test_tabs {
  play(() => {
    (block, midway) = (new_block(), reading("2026-01-15", 450))
    others = ["ann", "bo", "cy"].map(name => block.add(name, read_monthly()))
    di = block.add("di", [reading("2025-12-01", 0), midway, reading("2026-02-01", 620)])
    figures = "January 2026 | 310 kWh | 434 kWh | 4 | 124 kWh below"
    expect row_of(di, "January 2026") == "{figures} | Lower at home"

    mend(di, midway, reading("2026-01-16", 460))
    expect january_verdict(di) == []
      and row_of(di, "January 2026") == "{figures} | Readings too far apart"
    expect row_of(di, "December 2025").starts_with("December 2025 | 310 kWh")
    for resident in others {
      expect row_of(resident, "January 2026").ends_with("4 | The same | Up with the group")
    }
  })
}

test "a month with no verdict gives the first reason that applies, and the earliest long gap"
    with scenarios, test_tabs {
  play(() => {
    block = new_block()
    _ = ["bo", "cy", "di"].map(name => block.add(name, read_seldom()))
    ann = block.add("ann", [reading("2025-12-02", 0), reading("2026-03-01", 0)])
    expect january_reasons(ann) == no_month_before

    enter(ann, [reading("2025-10-01", 0), reading("2026-01-05", 0)])
    expect january_reasons(ann)
      == ("Nothing used the month before", "your home used nothing in the month before.")

    mend(ann, reading("2026-03-01", 0), reading("2026-03-01", 900))
    mend(ann, reading("2026-01-05", 0), reading("2026-01-05", 340))
    expect january_reasons(ann) == too_far_apart("October 1, 2025 and December 2, 2025")

    enter(ann, [reading("2025-12-01", 0)])
    expect january_reasons(ann) == too_far_apart("January 5, 2026 and March 1, 2026")

    ann.describe(like_this_since("2025-12-15"))
    expect january_reasons(ann) == no_month_before
  })
}

test "a month that too few homes join isn't compared, and so gives the next no verdict"
    with scenarios, test_tabs {
  play(() => {
    block = new_block()
    _ = ["bo", "cy"].map(name => block.add(name, read_monthly()[1..]))
    ann = block.add("ann", each(read_monthly(), read_seldom()))
    expect january_reasons(ann) == no_month_before
    expect ann.client.open_tab("/").texts(css(".reason"))
      == ["There's no verdict, because the month before isn't compared."]
    expect ann.client.open_tab("/months/2025-12").count(css(".reason")) == 0
  })
}

test "a lighter month for everybody is down with the group, and a level one is in step"
    with scenarios, test_tabs {
  play(() => {
    (ann, bo, cy) = three_alike(new_block(), light_january())
    for resident in [ann, bo, cy] {
      expect row_of(resident, "January 2026")
        == "January 2026 | 310 kWh | 310 kWh | 3 | The same | Down with the group"
      expect resident.client.open_tab("/months/2026-01").texts(css(".verdict h2, .reason")) == [
        "A lighter month, for you and your group",
        "From the month before, your daily use fell 50%. In a typical home of your group, it fell 50%.",
      ]
      expect row_of(resident, "February 2026")
        == "February 2026 | 280 kWh | 280 kWh | 3 | The same | In step"
      expect resident.client.open_tab("/months/2026-02").texts(css(".verdict h2, .reason")) == [
        "You kept in step with your group",
        "From the month before, your daily use stayed the same. In a typical home of your group, it stayed the same.",
      ]
    }
  })
}
