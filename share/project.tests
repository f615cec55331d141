import ./samples { day, month_of }

test "a project's months begin on or after it, and a year before they ended before it" {
  (date, first, last) = each(
    ("2025-10-01", "2025-10", "2026-09"),
    ("2025-10-02", "2025-11", "2026-09"),
    ("2024-12-31", "2025-01", "2025-11"),
    ("2025-01-01", "2025-01", "2025-12"),
    ("2024-02-29", "2024-03", "2025-01"),
  )
  expect ProjectDetails { name: "Attic", date: day(date) }.months()
    == month_of(first).through(month_of(last))
}
