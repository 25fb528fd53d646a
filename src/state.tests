// These tests break each rule on purpose. The mutations never do, so nothing else would notice if a
// rule were weakened or removed.
import ./fixtures { day, edit_book, spring }
import ./saved/book { Approval, Change, Reading, Status }
import ./saved/challenge { Prompt, Stage }

fn moby_dick(status: Status = :waiting) -> Book {
  reading = Reading {
    title: "Moby-Dick",
    author: "Melville",
    finished_on: day("2027-02-10"),
    ticks: [1],
  }

  Book { challenge_id: "spring", reader_id: "ann", reading, status }
}

fn approved_by(approver_id: Str) -> Status {
  :approved(Approval { id: "1", approver_id, at: Moment.epoch() })
}

// The user "lib" is a librarian, and "ann", "bo" and "cy" are confirmed.
fn with_spring(stage: Stage) -> State {
  var db = State {}
  prompts: List<Prompt> = [Prompt { id: 1, text: "Set at sea" }, Prompt { id: 2, text: "Short" }]
  db.challenges.insert("spring", Challenge { details: spring(), stage, prompts, last_prompt_id: 2 })

  for member_id in ["ann", "bo", "cy"] { db.confirmed.insert(member_id, ()) }
  db.librarians.insert("lib", ())
  db
}

// Returns whether `user_id` may make this edit, in a State that has one challenge and Ann's book.
fn is_allowed(
  user_id: Str,
  stage: Stage = :open,
  status: Status = :waiting,
  is_logged_twice: Bool = false,
  make_edit: fn(edit State),
) -> Bool {
  var before = with_spring(stage)
  if stage != :draft { before.books.insert("moby", moby_dick(status)) }
  if status is :sent_back { before.send_back("ann") }
  if is_logged_twice { before.books.insert("again", moby_dick()) }
  before.allows(user_id, make_edit)
}

fn State.allows(self, user_id: Str, make_edit: fn(edit State)) -> Bool {
  role = if user_id == "lib" { Role.librarian } else { Role.member }
  var after = copy self, tx = saved_state.fake_tx(user_id, Moment.epoch(), role.rank())
  make_edit(edit after)
  saved_state.run_rules(self, after, edit tx)
  tx.broken_rule is none
}

fn State.edit_book(edit self, change: fn(edit Book)) { _ = @books.update("moby", change) }

fn State.edit_spring(edit self, change: fn(edit Challenge)) {
  _ = @challenges.update("spring", change)
}

test "only a librarian can set someone else's name" {
  expect is_allowed(each("ann", "lib"), db => db.names.put("ann", "Ann"))
  expect not is_allowed("bo", db => db.names.put("ann", "Ann"))
}

test "only a librarian sends an invitation, and in their own name" {
  (user, named) = (each("ann", "lib"), each("ann", "lib"))
  expect is_allowed(user, db => db.inviters.put("pat", named)) == (user == "lib" and named == "lib")
}

test "only a librarian can change a challenge" {
  expect is_allowed("lib", stage: :draft, db => db.challenges.remove("spring"))
  expect not is_allowed("ann", stage: :draft, db => db.challenges.remove("spring"))
  expect not is_allowed("ann", db => db.challenges.put("fall", Challenge { details: spring() }))
}

test "a challenge is never a draft again, nor changed while it's closed" {
  expect not is_allowed(
    "lib",
    stage: each(:open, :closed),
    db => db.edit_spring(it => it.stage = :draft),
  )
  expect not is_allowed("lib", stage: :closed, db => db.edit_spring(it => it.prompts.reverse()))
  expect is_allowed("lib", stage: :closed, db => db.edit_spring(it => it.stage = :open))
}

test "the list of librarians follows their accounts" {
  expect not is_allowed("lib", db => db.librarians.put("ann", ()))
}

test "closing a challenge records who the librarians are" {
  lists: List<List<Text>> = [[], ["lib"], ["ann", "lib"]]
  recorded = each(lists)
  closes = is_allowed("lib", db => db.edit_spring(it => {
    it.stage = :closed
    it.librarians_at_close = recorded
  }))

  expect closes == (recorded == ["lib"])
  expect not is_allowed(
    "lib",
    stage: :closed,
    db => db.edit_spring(it => it.librarians_at_close.push("lib")),
  )
}

test "books change only while their challenge is open" {
  expect not is_allowed("ann", stage: :draft, db => db.books.put("moby", moby_dick()))
  expect not is_allowed("ann", stage: :closed, db => db.books.remove("moby"))
  expect not is_allowed(
    "bo",
    stage: :closed,
    db => db.edit_book(it => it.status = approved_by("bo")),
  )
}

test "only its reader can log, edit or remove a book" {
  user = each("ann", "bo", "lib")
  var typee = moby_dick()
  typee.reading.title = "Typee"
  expect is_allowed(user, db => db.books.put("typee", typee)) == (user == "ann")
  expect is_allowed(user, db => db.edit_book(it => it.reading.ticks.push(2))) == (user == "ann")
  expect is_allowed(user, db => db.edit_book(it => it.note = "Long")) == (user == "ann")
  expect is_allowed(user, db => db.books.remove("moby")) == (user == "ann")
  expect not is_allowed(user, db => db.edit_book(it => it.reader_id = "bo"))
}

test "nobody approves their own book, or in another's name" {
  (user, named) = (each("ann", "bo"), each("ann", "bo"))
  expect is_allowed(user, db => db.edit_book(it => it.status = approved_by(named)))
    == (user == "bo" and named == "bo")
}

test "only a librarian or a confirmed member decides on a book, and never their own" {
  user = each("ann", "bo", "lib", "stranger")
  may_decide = user == "bo" or user == "lib"
  expect is_allowed(user, db => db.edit_book(it => it.status = approved_by(user))) == may_decide
  expect is_allowed(user, db => db.send_back("ann")) == may_decide
}

test "only a librarian confirms a member, or undoes it" {
  user = each("bo", "lib", "stranger")
  expect is_allowed(user, db => db.confirmed.put("stranger", ())) == (user == "lib")
  expect is_allowed(user, db => db.confirmed.remove("bo")) == (user == "lib")
}

test "changing a book's ticks needs fresh approval" {
  var book = moby_dick(approved_by("bo"))
  book.reading.ticks.push(2)
  expect not is_allowed("ann", status: approved_by("bo"), db => db.books.put("moby", book))
  book.status = :waiting
  expect is_allowed("ann", status: approved_by("bo"), db => db.books.put("moby", book))
}

test "only its reader or a librarian can undo a book's approval" {
  user = each("bo", "lib")
  expect is_allowed(user, status: approved_by("bo"), db => db.edit_book(it => it.status = :waiting))
    == (user == "lib")
}

test "nobody logs the same book twice in a challenge" {
  expect not is_allowed("ann", db => db.books.put("again", moby_dick()))
}

test "a repeat that an earlier release saved can still be sent back or removed" {
  expect is_allowed("lib", is_logged_twice: true, db => db.send_back("ann"))
  expect is_allowed("ann", is_logged_twice: true, db => db.books.remove("again"))
}

test "a prompt that's ticked keeps its wording" {
  at = each(0, 1)
  expect is_allowed("lib", db => db.edit_spring(it => it.prompts[at].text = "In space"))
    == (at == 1)
  expect is_allowed("lib", db => db.edit_spring(it => { _ = it.prompts.remove(at) })) == (at == 1)
}

test "each prompt has an id of its own" {
  (id, last_id) = (each(2, 3), each(2, 3))
  is_added = is_allowed("lib", db => db.edit_spring(it => {
    it.prompts.push(Prompt { id, text: "Long" })
    it.last_prompt_id = last_id
  }))

  expect is_added == (id == 3 and last_id == 3)
}

test "books and their challenge agree" {
  expect not is_allowed("ann", db => db.edit_book(it => it.reading.ticks.push(3)))
  outside = day(each("2027-01-31", "2027-05-01"))
  expect not is_allowed("ann", db => db.edit_book(it => it.reading.finished_on = outside))
  expect not is_allowed("lib", db => db.edit_spring(it => it.details.first_day = day("2027-02-11")))
  expect not is_allowed("lib", db => db.challenges.remove("spring"))
}

fn State.send_back(edit self, owner: Str) {
  @edit_book(it => it.status = :sent_back)
  @objections.put("moby", Private(owner, Objection { member_id: "bo", reason: "No" }))
}

test "a reader has an objection just while their book is sent back" {
  owner = each("ann", "bo")
  expect is_allowed("bo", db => db.send_back(owner)) == (owner == "ann")
  expect not is_allowed("bo", db => db.edit_book(it => it.status = :sent_back))
}

test "only its reader can change a book that was sent back, or erase why it was" {
  user = each("ann", "bo", "lib")
  asks_again = is_allowed(user, status: :sent_back, db => {
    db.edit_book(it => it.status = :waiting)
    db.objections.remove("moby")
  })

  expect asks_again == (user == "ann")

  another = Private("ann", Objection { member_id: "cy", reason: "Unread" })
  expect not is_allowed("cy", status: :sent_back, db => db.objections.put("moby", another))
}

test "a librarian may remove a disabled reader's book, unless it's approved" {
  (role, is_disabled) = (each(Role.member, :librarian), each(false, true))
  status = each(Status.waiting, :sent_back, approved_by("bo"))
  var tx = saved_state.fake_tx("lib", Moment.epoch(), role.rank())
  reader_id = copy members.add_account(edit tx, "cy", members.no_password(), database).id
  if is_disabled {
    members.disable(edit tx, reader_id, members.allowed_by_app(), database)
  }

  var before = with_spring(:open)
  before.books.insert("moby", Book { ..moby_dick(status), reader_id })
  if status is :sent_back { before.send_back(reader_id) }
  saved_state.run_rules(before, with_spring(:open), edit tx)
  expect (tx.broken_rule is none)
    == (role is :librarian and is_disabled and status is not :approved(_))
}

fn with_book(book: Book) -> State {
  var db = with_spring(:open)
  db.books.insert("moby", book)
  db
}

test "an approver may leave out ticks, but not all of them, and changes nothing else" {
  lists: List<List<Int>> = [[], [1], [2], [1, 2]]
  (asked, kept, title) = (each(lists[1..]), each(lists), each("Moby-Dick", "Omoo"))
  var book = moby_dick()
  book.reading.ticks = asked
  approves = with_book(book).allows("bo", db => db.edit_book(it => {
    it.status = approved_by("bo")
    it.reading = Reading { ..it.reading, title, ticks: kept }
  }))

  expect approves
    == (title == "Moby-Dick" and (kept == asked or (asked.size == 2 and kept.size == 1)))
}

test "a strike is its reader's, only they erase it, and it goes with the book" {
  (user, strike) =
    (each("ann", "bo", "lib"), Strike { member_id: "bo", prompts: ["Short"], reason: "No" })
  var before = with_book(moby_dick(approved_by("bo")))
  expect before.allows("bo", db => db.strikes.put("moby", Private(user, strike))) == (user == "ann")
  before.strikes.put("moby", Private("ann", strike))
  expect before.allows(user, db => db.strikes.remove("moby")) == (user == "ann")
  expect not before.allows("ann", db => db.books.remove("moby"))
}

// Bo has approved it for the first prompt, and Ann wants to add the second.
fn with_change() -> Book {
  Book {
    ..moby_dick(approved_by("bo")),
    change: Change { reading: Reading { ..moby_dick().reading, ticks: [1, 2] } },
  }
}

test "only its reader asks for a change, alters it or withdraws it" {
  user = each("ann", "bo", "lib")
  asks = is_allowed(user, status: approved_by("bo"), db => db.books.put("moby", with_change()))
  before = with_book(with_change())
  other = Change { reading: Reading { ..moby_dick().reading, ticks: [2] } }
  alters = before.allows(user, db => db.edit_book(it => it.change = other))
  expect asks == (user == "ann") and alters == (user == "ann")

  swapping = with_book(Book { ..with_change(), change: other })
  expect swapping.allows(user, db => db.edit_book(it => it.change = none)) == (user == "ann")

  // From Bo, this is the same save as striking the added tick.
  expect before.allows(user, db => db.edit_book(it => it.change = none)) == (user != "lib")
}

test "a change is approved by another, in their own name, and only its added ticks are struck" {
  lists: List<List<Int>> = [[2], [1, 2]]
  (user, named, kept) =
    (each("ann", "bo", "cy", "stranger"), each("ann", "bo", "cy", "stranger"), each(lists))
  approves = with_book(with_change()).allows(user, db => db.books.put("moby", Book {
    ..moby_dick(approved_by(named)),
    reading: Reading { ..moby_dick().reading, ticks: kept },
  }))

  expect approves == (user == named and (user == "bo" or user == "cy") and kept == [1, 2])
}

test "an approved change keeps the book's place" {
  id = each("1", "2")
  approval = Approval { id, approver_id: "cy", at: Moment.epoch() }
  approves = with_book(with_change())
    .allows("cy", db => db.books.put("moby", moby_dick(:approved(approval))))
  expect approves == (id == "1")
}

test "a librarian sends back an approved book with its change made" {
  (user, is_made) = (each("bo", "lib"), each(false, true))
  sends_back = with_book(with_change()).allows(user, db => {
    db.edit_book(it => it.change = none)
    if is_made { db.edit_book(it => it.reading.ticks.push(2)) }
    db.send_back("ann")
  })

  expect sends_back == (user == "lib" and is_made)
}

test "a change fits its challenge, holds its prompts, and repeats no other book" {
  var typee = moby_dick(), before = with_book(with_change())
  typee.reading.title = "Typee"
  before.books.insert("typee", typee)
  wanted = copy with_change().latest()
  for reading in [
    Reading { ..wanted, title: "Typee" },
    Reading { ..wanted, ticks: [3] },
    Reading { ..wanted, finished_on: day("2027-05-01") },
  ] {
    expect not before.allows("ann", db => db.edit_book(it => it.change = Change { reading }))
  }

  expect not before.allows("lib", db => db.edit_spring(it => it.prompts[1].text = "Long"))
}

fn State.send_change_back(edit self, owner: Str) {
  @edit_book(it => it.change = Change { reading: it.latest(), is_sent_back: true })
  @change_objections.put("moby", Private(owner, Objection { member_id: "bo", reason: "No" }))
}

test "a change is sent back by someone who may approve it, with a reason for its reader" {
  (user, owner) = (each("ann", "bo", "lib", "stranger"), each("ann", "bo"))
  before = with_book(with_change())
  expect before.allows(user, db => db.send_change_back(owner))
    == (owner == "ann" and (user == "bo" or user == "lib"))
  expect not before.allows(user, db => {
    db.send_change_back(owner)
    db.change_objections.remove("moby")
  })
}

test "only its reader asks again for a change that was sent back, or erases why it was" {
  user = each("ann", "cy", "lib")
  var before = with_book(with_change())
  before.send_change_back("ann")
  asks_again = before.allows(user, db => {
    db.books.put("moby", with_change())
    db.forget_reasons("moby")
  })

  expect asks_again == (user == "ann")
  expect not before.allows(user, db => db.books.put("moby", with_change()))
  another = Private("ann", Objection { member_id: "cy", reason: "Unread" })
  expect not before.allows("cy", db => db.change_objections.put("moby", another))
  expect not before.allows("lib", db => {
    db.books.put("moby", Book { ..moby_dick(), reading: with_change().latest() })
    db.forget_reasons("moby")
    db.send_back("ann")
  })
}

test "a librarian may drop a disabled reader's change, with its reason" {
  (role, is_disabled) = (each(Role.member, :librarian), each(false, true))
  var tx = saved_state.fake_tx("lib", Moment.epoch(), role.rank())
  reader_id = copy members.add_account(edit tx, "cy", members.no_password(), database).id
  if is_disabled {
    members.disable(edit tx, reader_id, members.allowed_by_app(), database)
  }

  var before = with_book(Book { ..with_change(), reader_id })
  if each(false, true) { before.send_change_back(reader_id) }
  saved_state.run_rules(
    before,
    with_book(Book { ..moby_dick(approved_by("bo")), reader_id }),
    edit tx,
  )
  expect (tx.broken_rule is none) == (role is :librarian and is_disabled)
}

test "clearing junk doesn't let a librarian erase the strike on a disabled reader's approved book" {
  var tx = saved_state.fake_tx("lib", Moment.epoch(), Role.librarian.rank())
  reader_id = copy members.add_account(edit tx, "cy", members.no_password(), database).id
  members.disable(edit tx, reader_id, members.allowed_by_app(), database)
  book = Book { ..moby_dick(approved_by("bo")), reader_id }
  var before = with_book(book)
  strike = Strike { member_id: "bo", prompts: ["Short"], reason: "No" }
  before.strikes.put("moby", Private(reader_id, strike))
  var after = copy before
  after.strikes.remove("moby")
  saved_state.run_rules(before, after, edit tx)
  expect tx.broken_rule is not none
}
