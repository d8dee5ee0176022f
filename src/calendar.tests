test "a week runs from Monday to Sunday" {
  week = Week.of(time.Date { year: 2025, month: 3, day: 12 })
  expect week.has(time.Date { year: 2025, month: 3, day: each(10, 16) })
  expect not week.has(time.Date { year: 2025, month: 3, day: each(9, 17) })
}
