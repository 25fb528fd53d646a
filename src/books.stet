// A reader's own books.
import calls { Edit, Seen }
import time
import unicode
import zone
import server/backend { Tx, User }
import server/private_rows { Private }
import ./access
import ./account
import ./rules
import ./saved/book { Author, Book, BookTitle, Change, max_books, Note, Objection, Reading }
import ./saved/challenge { Challenge, Details, PromptText }
import ./state { State }

pub type Ticks = List<Int> where not it.is_empty(), "Tick at least one prompt."

// What a reader enters for a book.
pub data Entry {
  title: BookTitle,
  author: Author,
  finished_on: time.Date,
  ticks: Ticks,
  note: Note = "",
}

// Who sent a book or a change back, and why.
pub data Remark { member: Text, reason: Text }

// `sent_back` holds a Remark's two parts, as a pair, since that's the form that pages are sent.
pub type Progress = waiting | approved(approver: Text) | sent_back(member: Text, reason: Text)

pub data Struck { member: Text, prompts: List<PromptText>, reason: Text }

pub data ApprovedVersion { reading: Reading, approver: Text }

// A book as its reader is sent it. `entry` and `progress` are always those of its latest version,
// which is its change if it has one. A screen gets each version from site/src/own_book.stet.
pub data OwnBook {
  key id: Text,
  entry: Entry,
  progress: Progress,
  replaces: ApprovedVersion? = none,  // what counts meanwhile, if the latest version is a change
  struck: Struck? = none,

  // Why its change had been sent back, if a librarian has since sent back the book itself.
  change_remark: Remark? = none,
}

// All that approvers have told the reader about a book. An edit brings back what its screen showed.
pub data Feedback { progress: Progress, struck: Struck? = none, change_remark: Remark? = none }

fn Feedback.has_a_reason(self) -> Bool { @progress is :sent_back(_, _) or @struck is not none }

fn Entry.new(book: Book) -> Entry {
  Reading { title, author, finished_on, ticks } = book.latest()
  Entry { title, author, finished_on, ticks, note: book.note }
}

fn shown(db: State, user: User, id: Str, book: Book) -> OwnBook {
  replaces: ApprovedVersion? = if book.change is not none and book.status is :approved(approval) {
    ApprovedVersion { reading: book.reading, approver: account.name_of(db, approval.approver_id) }
  } else {
    none
  }

  Feedback { progress, struck, change_remark } = feedback_for(db, user, id, book)
  OwnBook { id, entry: Entry(book), progress, replaces, struck, change_remark }
}

fn feedback_for(db: State, user: User, id: Str, book: Book) -> Feedback {
  progress: Progress = match book.status {
    :waiting => :waiting
    :approved(_) if book.has_waiting_change() => :waiting
    :approved(_) if book.change is not none => sent_back(db, user, db.change_objections.get(id))
    :approved(approval) => :approved(account.name_of(db, approval.approver_id))
    :sent_back => sent_back(db, user, db.objections.get(id))
  }

  struck = access.own(user, db.strikes.get(id)).map(strike => Struck {
    member: account.name_of(db, strike.member_id),
    prompts: strike.prompts,
    reason: strike.reason,
  })

  change_remark = if book.status is :sent_back {
    remark(db, user, db.change_objections.get(id))
  } else {
    none
  }

  Feedback { progress, struck, change_remark }
}

fn remark(db: State, user: User, stored: Private<Objection>?) -> Remark? {
  objection = try access.own(user, stored)
  Remark { member: account.name_of(db, objection.member_id), reason: objection.reason }
}

fn sent_back(db: State, user: User, stored: Private<Objection>?) -> Progress {
  Remark { member, reason } =
    remark(db, user, stored) else panic("an invariant says that it has one")
  :sent_back(member, reason)
}

// Gives the book that was logged last first.
export query mine(user: User, db: State, challenge_id: Text) -> List<OwnBook> {
  access.own_books(db, user, challenge_id).map(((id, book)) => shown(db, user, id, book)).reversed()
}

export mutation log(
  user: User,
  edit db: State,
  edit tx: Tx,
  challenge_id: Text,
  entry: Entry,
) -> Text {
  challenge = access.open_challenge(db, user, challenge_id)
  if access.own_books(db, user, challenge_id).size >= max_books {
    fail calls.invalid("You can log up to {max_books} books in one challenge.")
  }

  id = tx.new_id()
  reading = checked_reading(entry, challenge, tx.now)
  book = Book { challenge_id, reader_id: user.id, reading, note: entry.note }
  check_is_new(db, id, book)
  db.books.insert(id, book)
  id
}

export mutation update(
  user: User,
  edit db: State,
  edit tx: Tx,
  id: Text,
  seen: Seen<Feedback>,
  change: Edit<Entry>,
) -> Entry {
  claim db.counts_the_books_of(old db) and identical(db.challenges, (old db).challenges)

  saved = access.book_to_edit(db, user, id)
  entry = change.over(Entry(saved))

  // Saving erases every reason, so the reader has to have seen them.
  feedback = feedback_for(db, user, id, saved)
  if feedback.has_a_reason() { seen.check_unchanged(feedback) }

  reading = checked_reading(entry, access.challenge(db, user, saved.challenge_id), tx.now)
  book = edited(saved, reading, entry.note)
  if asks_anew(saved, book) { check_is_new(db, id, book) }
  db.books.put(id, book)
  db.forget_reasons(id)
  Entry(book)
}

fn edited(saved: Book, reading: Reading, note: Note) -> Book {
  if saved.status is not :approved(_) { return Book { ..saved, reading, note, status: :waiting } }
  Book { ..saved, note, change: if reading == saved.reading { none } else { Change { reading } } }
}

// Whether the edit asks for an approval that wasn't already asked for. No other edit can make a
// repeat, so one that an earlier release let in can still take a new note.
fn asks_anew(saved: Book, book: Book) -> Bool {
  book.is_in_queue() and not (saved.is_in_queue() and book.latest() == saved.latest())
}

export mutation withdraw_change(user: User, edit db: State, seen: Seen<OwnBook>) {
  claim db.counts_the_books_of(old db) and identical(db.challenges, (old db).challenges)

  id = seen.value.id
  saved = access.book_to_edit(db, user, id)
  seen.check_unchanged(shown(db, user, id, saved))
  if saved.change is none { fail calls.invalid("That book has no change to withdraw.") }
  db.books.put(id, Book { ..saved, change: none })
  db.forget_reasons(id)
}

export mutation remove(user: User, edit db: State, seen: Seen<OwnBook>) {
  id = seen.value.id
  seen.check_unchanged(shown(db, user, id, access.book_to_edit(db, user, id)))
  db.books.remove(id)
  db.forget_reasons(id)
}

fn checked_reading(entry: Entry, challenge: Challenge, now: Moment) -> Reading {
  claim if succeeds { rules.fits(challenge, result) }

  check_day(entry.finished_on, challenge.details, now)

  // Each tick is saved once and in order, so that the same ticks always compare as equal.
  ticks = challenge.prompts.map(prompt => prompt.id).filter(id => entry.ticks.has(id)).sorted()
  if not entry.ticks.all(id => ticks.has(id)) {
    fail calls.invalid("A prompt that you ticked is no longer on the card.", field: "ticks")
  }

  title = BookTitle.of(unicode.trim(entry.title))
    else fail calls.invalid("Enter a title.", field: "title")
  author = Author.of(unicode.trim(entry.author))
    else fail calls.invalid("Enter an author.", field: "author")
  Reading { title, author, finished_on: entry.finished_on, ticks }
}

// No time zone is further ahead of UTC than this, so everyone can log a book on the day they end
// it.
const earliest_zone = 14h

fn check_day(day: time.Date, details: Details, now: Moment) {
  if day > time.date(now + earliest_zone) {
    fail calls.invalid(
      "That day hasn't come yet. Log a book once you've finished it.",
      field: "finished_on",
    )
  }

  if day < details.first_day or day > details.last_day {
    dates = "{spelled(details.first_day)} to {spelled(details.last_day)}"
    fail calls.invalid("Only books finished from {dates} count.", field: "finished_on")
  }
}

fn spelled(day: time.Date) -> Text { zone.format("%b %-d, %Y", day.start_of_day()) }

fn check_is_new(db: State, id: Str, book: Book) {
  identity = (book.challenge_id, book.reader_id, book.latest().identity())
  if db.books.all_with_key(it => it.identity, identity).keys().any(other => other != id) {
    fail calls.invalid(
      "You've already logged that book. Edit it to tick more prompts.",
      field: "title",
    )
  }
}
