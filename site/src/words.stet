// How the screens write amounts and dates.
import locale
import time { Date }

pub fn kwh(units: Int) -> Text { "{units.with_commas()} kWh" }

pub fn daily_rate(units: Int, days: Int) -> F64 { F64(units) / F64(days) }

pub fn today() -> Date {
  now = Clock.now()
  locale.local_date(now) else time.date(now)
}
