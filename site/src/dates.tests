fn march(day: Int) -> time.Date { time.Date.of(2027, 3, day) else panic("not a date") }

test "the days count down to the first, and then to the last" {
  details = Details { title: "Spring", first_day: march(3), last_day: march(10) }
  expect [1, 3, 9, 10, 11].map(day => progress(details, :open, march(day))) == [
    "Starts in 2 days",
    "7 days left",
    "1 day left",
    "Ends today",
    "Last call to log and approve",
  ]
}
