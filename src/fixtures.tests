// What the tests share. A scene starts on 2027-03-01.
import time
import server/scenarios { TestClient }
import ./account { signed_in }
import ./manage
import ./prompts { Wording }
import ./saved/challenge { Details }

pub fn day(text: Str) -> time.Date { time.Date.parse(text) else panic("not a date") }

pub fn spring() -> Details {
  Details { title: "Spring Reading", first_day: day("2027-02-01"), last_day: day("2027-04-30") }
}

// The ids of the prompts in the challenge that `drafted` makes.
pub const sea = 1
pub const translation = 2
pub const classic = 3
pub const short = 4

pub fn drafted(librarian: TestClient) -> Text {
  id = librarian.send(Server.manage.create(spring()))
  for text in ["Set at sea", "In translation", "A classic", "Short"] {
    librarian.send(Server.prompts.add(id, Wording { text }))
  }

  id
}

// Returns a librarian, and the id of a challenge that they've opened.
pub fn opened() -> (TestClient, Text) {
  librarian = signed_in("admin")
  id = drafted(librarian)
  librarian.send(Server.manage.open(id))
  (librarian, id)
}
