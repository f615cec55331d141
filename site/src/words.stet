// How the screens write amounts and dates.
import locale
import time { Date, YearMonth }

// Nobody is told whether that's none, one or two.
pub const few_homes = "Fewer than three homes"

pub fn kwh(units: i128) -> Text { "{with_commas(units)} kWh" }

// A project's figures can be too large for an Int.
pub fn with_commas(number: i128) -> Text {
  if Int.of(number) is some(small) { return small.with_commas() }
  "{with_commas(number / 1000)},{Int((number % 1000).abs()).zero_pad(3)}"
}

expect with_commas(i128(Int.max_value()) * 1000 + 7) == "9,223,372,036,854,775,807,007"

// A float can't hold a half such as 36.55 exactly, and would round it either way.
pub type DailyRate = Decimal(1)

pub fn daily_rate(units: Int, days: Int) -> DailyRate {
  DailyRate.from_ratio(units, days, :half_up) else panic("a rate is over at least one day")
}

test "the kWh a day are to the nearest tenth, and a half goes up" {
  (units, days) = (each(0..=800), each(1, 4, 20, 31, 40, 60))
  tenths = (20 * units + days) / (2 * days)
  expect "{daily_rate(units, days)}" == "{tenths / 10}.{tenths % 10}"
}

pub fn above_or_below(difference: Int) -> Text {
  if difference == 0 { return "The same" }
  "{kwh(difference.abs())} {if difference > 0 { "above" } else { "below" }}"
}

pub fn rose_or_fell(percent: Int) -> Text {
  if percent == 0 { return "stayed the same" }
  "{if percent > 0 { "rose" } else { "fell" }} {percent.abs()}%"
}

pub fn month_name(month: YearMonth) -> Text { locale.month_name(month.month) }

pub fn month_and_year(month: YearMonth) -> Text { locale.date(month.first_day(), :month_and_year) }

pub fn today() -> Date {
  now = Clock.now()
  locale.local_date(now) else time.date(now)
}
