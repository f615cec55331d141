// Refusing a date that hasn't come, and how any refusal writes a date.
import calls
import time { Date }
import ./state

pub fn in_words(date: Date) -> Text { "{time.month_names[date.month - 1]} {date.day}, {date.year}" }

// A form shows the refusal at `field`, or else at its end.
pub fn check_has_come(date: Date, now: Moment, field: Str? = none) {
  if not state.has_come(date, now) {
    fail calls.invalid("{in_words(date)} hasn't come yet.", field: field)
  }
}
