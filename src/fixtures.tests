// What the tests share. A scene starts on 2027-03-01.
import time
import ./saved/challenge { Details }

pub fn day(text: Str) -> time.Date { time.Date.parse(text) else panic("not a date") }

pub fn spring() -> Details {
  Details { title: "Spring Reading", first_day: day("2027-02-01"), last_day: day("2027-04-30") }
}
