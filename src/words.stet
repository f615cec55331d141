// How a refusal writes a date.
import time { Date }

pub fn in_words(date: Date) -> Text { "{time.month_names[date.month - 1]} {date.day}, {date.year}" }

pub fn not_yet(date: Date) -> Text { "{in_words(date)} hasn't come yet." }
