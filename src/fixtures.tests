// What the tests share. A scene starts on 2027-03-01.
import calls { Edit, Seen }
import random
import sim
import tasks
import time
import server/scenarios { Call, Reply, TestClient }
import ./account { signed_in }
import ./approvals { Review }
import ./books { Entry, OwnBook, Progress, Feedback }
import ./manage { Managed }
import ./people { invited }
import ./prompts { Wording }
import ./saved/challenge { Details }

pub fn day(text: Str) -> time.Date { time.Date.parse(text) else panic("not a date") }

pub fn spring() -> Details {
  Details { title: "Spring Reading", first_day: day("2027-02-01"), last_day: day("2027-04-30") }
}

// The ids of the prompts in the challenge that `drafted` makes.
pub const sea = 1
pub const translation = 2
pub const classic = 3
pub const short = 4

pub fn drafted(librarian: TestClient) -> Text {
  id = librarian.send(Server.manage.create(spring()))
  for text in ["Set at sea", "In translation", "A classic", "Short"] {
    librarian.send(Server.prompts.add(id, Wording { text }))
  }

  id
}

// What a librarian who has just looked at a challenge sends to open, close or delete it.
pub fn fresh_look(librarian: TestClient, id: Text) -> Seen<Managed> {
  Seen.of(librarian.send(Server.manage.get(id)))
}

// Returns a librarian, and the id of a challenge that they've opened.
pub fn opened() -> (TestClient, Text) {
  librarian = signed_in("admin")
  id = drafted(librarian)
  librarian.send(Server.manage.open(id, fresh_look(librarian, id)))
  (librarian, id)
}

// Returns Lee, a librarian, and the id of an open challenge whose prompts are sea, classic and
// short.
pub fn three_prompts() -> (TestClient, Text) {
  ((_, id), (lee, _)) = (opened(), invited("lee", :librarian))
  expect removes_prompt(lee, id, translation)
  (lee, id)
}

pub fn entry(title: Str, ticks: List<Int>) -> Entry {
  Entry { title, author: "A. Writer", finished_on: day("2027-02-10"), ticks }
}

pub fn own_book(reader: TestClient, challenge_id: Text, title: Str) -> OwnBook {
  mine = reader.send(Server.books.mine(challenge_id))
  copy (mine.first_where(book => book.entry.title == title) else panic("not logged"))
}

// What a reader sends with an edit, when their screen shows this book or this progress.
pub fn feedback_on(book: OwnBook) -> Seen<Feedback> {
  Seen.of(Feedback {
    progress: book.progress,
    struck: book.struck,
    change_remark: book.change_remark,
  })
}

pub fn seen_as(progress: Progress) -> Seen<Feedback> { Seen.of(Feedback { progress }) }

// Saves `edited` over the book that the reader's list now shows under `title`.
pub fn edit_book(reader: TestClient, challenge_id: Text, title: Str, edited: Entry) {
  book = own_book(reader, challenge_id, title)
  _ = reader.send(Server.books.update(book.id, feedback_on(book), Edit.of(book.entry, edited)))
}

// Returns false if a tick holds the prompt in place.
pub fn removes_prompt(librarian: TestClient, challenge_id: Text, prompt_id: Int) -> Bool {
  prompts = librarian.send(Server.manage.get(challenge_id)).prompts
  prompt = prompts.first_where(it => it.id == prompt_id) else panic("not on the card")
  reply = librarian.post_call(Server.prompts.remove(challenge_id, Seen.of(prompt)))
  expect reply.status() == 200 or reply.contains("has to stay")
  reply.status() == 200
}

pub fn next_review(member: TestClient, challenge_id: Text) -> Review {
  copy member.send(Server.approvals.queue(challenge_id, none)).requests[0].review
}

pub fn approve_all(member: TestClient, challenge_id: Text) {
  for request in member.send(Server.approvals.queue(challenge_id, none)).requests {
    member.send(Server.approvals.approve(Seen.of(request.review)))
  }
}

// Returns the book's id.
pub fn log_approved(
  reader: TestClient,
  approver: TestClient,
  challenge_id: Text,
  book: Entry,
) -> ignorable Text {
  id = reader.send(Server.books.log(challenge_id, book))
  approve_all(approver, challenge_id)
  id
}

// Sends these calls within a few milliseconds of each other, which is less than one of them takes.
// Make `seed` a parameter of the test. Starting the server uses up most of what `simulate` may
// spend, so by itself that tries only a dozen orders, where a test with a parameter gets 200.
pub fn race(seed: Int, racers: [Call]) -> List<Reply> {
  var dice = random.new(seed)
  delays = List.filled_by(racers.size, _ => 1ms * dice.below(4))
  simulate(only: [], () => tasks.map_index(racers.size, i => {
    sim.sleep(delays[i])
    racers[i].send()
  }))
}
