// The helpers that tests share. Only `play`, in main.tests, and the random seasons' model and steps
// are elsewhere. A scene starts on 2027-03-01.
import calls { Edit, Seen }
import random { Rng }
import sim
import tasks
import test_tabs { BrowserTab, css }
import time
import server/scenarios {
  Call, Checkpoint, Reply, TestClient, anonymous, as_user, becomes_true, checkpoint, last_as_reply,
}
import ../share/joining { anyone_may_join }
import ./account
import ./approvals { Review }
import ./books { Entry, Feedback, OwnBook, Progress }
import ./cards
import ./challenges
import ./manage { Managed }
import ./people
import ./prompts { Wording }
import ./reset
import ./roles { Role }
import ./saved/book { Reason }
import ./saved/challenge { Details, Prompt }

// ## People

// `Server.FILE.NAME(…)` makes the call that the page would. A client's `send` sends it and returns
// the result, or fails as it would on the page. `post_call` returns the whole reply.
pub fn joined(name: Str) -> TestClient {
  if not anyone_may_join { return invited(name).0 }
  since = checkpoint()
  _ = post_join(name, none)
  as_user(name).with_login(post_join(name, mailed_code(name, since)))
}

pub fn post_join(name: Str, code: Text?) -> Reply {
  anonymous().post_call(Server.account.join(name, "{name}@example.com", "a-password", code))
}

// Returns the code in the newest mail to them, which starts with that or with a link that ends in
// it.
pub fn mailed_code(name: Str, since: Checkpoint) -> Text {
  to_them: Text = "MAIL {name.lower_ascii()}@example.com"
  expect becomes_true(20s, () => not since.outgoing_calls(to_them).is_empty())
  line = copy last_as_reply(since.outgoing_calls(to_them)).body.lines()[0]
  Text(line.cut('#').1 else line)
}

// The settings in `play` add an admin, who is `signed_in("admin")`.
pub fn signed_in(name: Str) -> TestClient {
  signing_in = Server.account.sign_in("{name}@example.com", "a-password")
  as_user(name).with_login(anonymous().post_call(signing_in))
}

pub fn join_by_form(tab: BrowserTab, name: Str) {
  if not anyone_may_join {
    _ = invited(name)
    return sign_in_by_form(tab, name, "a-password")
  }

  tab.click("Create an account")
  tab.type("Email", "{name}@example.com")
  tab.type("Name", name)
  tab.type("Password", "a-password")
  since = checkpoint()
  tab.click("Join")
  tab.type("Code", mailed_code(name, since))
  tab.click("Join")
}

pub fn sign_in_by_form(tab: BrowserTab, name: Str, password: Str) {
  tab.type("Email", "{name}@example.com")
  tab.type("Password", password)
  tab.click("Sign in")
}

// Sends an invitation, and returns the code in its link.
pub fn invite(sender: TestClient, name: Str, role: Role = :member) -> Text {
  since = checkpoint()
  sender.send(Server.people.invite(name, "{name}@example.com", role))
  mailed_code(name, since)
}

// Returns someone whom `inviter`, or else the admin, has invited, and their account's id.
pub fn invited(name: Str, role: Role = :member, inviter: TestClient? = none) -> (TestClient, Text) {
  staff = inviter else signed_in("admin")
  anonymous().send(Server.reset.set_password(invite(staff, name, role), "a-password"))
  (signed_in(name), id_of(staff, name))
}

// Returns someone who has joined by themselves, and whom the admin has then confirmed.
pub fn confirmed(name: Str) -> TestClient {
  (member, admin) = (joined(name), signed_in("admin"))
  admin.send(Server.people.set_confirmed(id_of(admin, name), true))
  member
}

pub fn id_of(staff: TestClient, name: Str) -> Text {
  everyone = staff.send(Server.people.list())
  copy (everyone.first_where(it => it.email == "{name}@example.com") else panic("not listed")).id
}

// ## Challenges

pub fn day(text: Str) -> time.Date { time.Date.parse(text) else panic("not a date") }

pub fn spring() -> Details {
  Details { title: "Spring Reading", first_day: day("2027-02-01"), last_day: day("2027-04-30") }
}

// The ids of the prompts in the challenge that `drafted` makes.
pub const sea = 1
pub const translation = 2
pub const classic = 3
pub const short = 4

pub fn drafted(librarian: TestClient) -> Text {
  id = librarian.send(Server.manage.create(spring()))
  for text in ["Set at sea", "In translation", "A classic", "Short"] {
    librarian.send(Server.prompts.add(id, Wording { text }))
  }

  id
}

// What a librarian who has just looked at a challenge sends to open, close or delete it.
pub fn fresh_look(librarian: TestClient, id: Text) -> Seen<Managed> {
  Seen.of(librarian.send(Server.manage.get(id)))
}

// Returns a librarian, and the id of a challenge that they've opened.
pub fn opened() -> (TestClient, Text) {
  librarian = signed_in("admin")
  id = drafted(librarian)
  librarian.send(Server.manage.open(id, fresh_look(librarian, id)))
  (librarian, id)
}

// Returns Lee, a librarian, and the id of an open challenge whose prompts are sea, classic and
// short.
pub fn three_prompts() -> (TestClient, Text) {
  ((_, id), (lee, _)) = (opened(), invited("lee", :librarian))
  expect removes_prompt(lee, id, translation)
  (lee, id)
}

pub fn prompts_of(member: TestClient, challenge_id: Text) -> List<Prompt> {
  member.send(Server.challenges.overview(challenge_id)).prompts
}

// Returns false if a tick holds the prompt in place.
pub fn removes_prompt(librarian: TestClient, challenge_id: Text, prompt_id: Int) -> Bool {
  prompts = prompts_of(librarian, challenge_id)
  prompt = prompts.first_where(it => it.id == prompt_id) else panic("not on the card")
  reply = librarian.post_call(Server.prompts.remove(challenge_id, Seen.of(prompt)))
  expect reply.status() == 200 or reply.contains("has to stay")
  reply.status() == 200
}

// ## Books

pub fn entry(title: Str, ticks: List<Int>) -> Entry {
  Entry { title, author: "A. Writer", finished_on: day("2027-02-10"), ticks }
}

pub fn own_book(reader: TestClient, challenge_id: Text, title: Str) -> OwnBook {
  mine = reader.send(Server.books.mine(challenge_id))
  copy (mine.first_where(book => book.entry.title == title) else panic("not logged"))
}

// What a reader sends with an edit, when their screen shows this book or this progress.
pub fn feedback_on(book: OwnBook) -> Seen<Feedback> {
  Seen.of(Feedback {
    progress: book.progress,
    struck: book.struck,
    change_remark: book.change_remark,
  })
}

pub fn seen_as(progress: Progress) -> Seen<Feedback> { Seen.of(Feedback { progress }) }

// Saves `edited` over the book that the reader's list now shows under `title`.
pub fn edit_book(reader: TestClient, challenge_id: Text, title: Str, edited: Entry) {
  book = own_book(reader, challenge_id, title)
  _ = reader.send(Server.books.update(book.id, feedback_on(book), Edit.of(book.entry, edited)))
}

pub fn next_review(member: TestClient, challenge_id: Text) -> Review {
  copy member.send(Server.approvals.queue(challenge_id, none)).requests[0].review
}

// Sends back the first book or change in the member's queue.
pub fn send_back_next(member: TestClient, challenge_id: Text, reason: Reason) -> ignorable Reply {
  seen = Seen.of(next_review(member, challenge_id))
  reply = member.post_call(Server.approvals.send_back(seen, reason))
  expect reply.status() == 200
  reply
}

pub fn approve_all(member: TestClient, challenge_id: Text) {
  for request in member.send(Server.approvals.queue(challenge_id, none)).requests {
    member.send(Server.approvals.approve(Seen.of(request.review)))
  }
}

// Returns the book's id.
pub fn log_approved(
  reader: TestClient,
  approver: TestClient,
  challenge_id: Text,
  book: Entry,
) -> ignorable Text {
  id = reader.send(Server.books.log(challenge_id, book))
  approve_all(approver, challenge_id)
  id
}

// Returns the reply to logging it. Nothing else may be waiting in the member's queue.
pub fn log_sent_back(
  reader: TestClient,
  member: TestClient,
  challenge_id: Text,
  book: Entry,
  reason: Reason,
) -> ignorable Reply {
  logged = reader.post_call(Server.books.log(challenge_id, book))
  expect logged.status() == 200
  send_back_next(member, challenge_id, reason)
  logged
}

// ## Cards

// The title on each square, and then the spares.
pub fn titles(reader: TestClient, id: Text) -> Text {
  card = reader.send(Server.cards.get(id))
  expect card.score == card.squares.count(square => square.book is not none)
  all = card.books.map(book => book.review.reading.title)
  placed = card.squares.map(square => square.book.map(number => all[number]) else "-")
  "{placed.join(" ")} / {card.spares.map(number => all[number]).join(" ")}"
}

// Each of the four squares, as "prompt: title".
pub fn squares(tab: BrowserTab) -> List<Text> {
  [1, 2, 3, 4].map(n => tab.texts(css(".squares li:nth-child({n}) :is(.prompt, cite)")).join(": "))
}

// ## Chance

pub fn pick<T: Copy>(edit dice: Rng, choices: [T]) -> T { choices[dice.below(choices.size)] }

// Sends these calls within a few milliseconds of each other, which is less than one of them takes.
// Make `seed` a parameter of the test. Starting the server uses up most of what `simulate` may
// spend, so by itself that tries only a dozen orders, where a test with a parameter gets 200.
pub fn race(seed: Int, racers: [Call]) -> List<Reply> {
  var dice = random.new(seed)
  delays = List.filled_by(racers.size, _ => 1ms * dice.below(4))
  simulate(only: [], () => tasks.map_index(racers.size, i => {
    sim.sleep(delays[i])
    racers[i].send()
  }))
}
