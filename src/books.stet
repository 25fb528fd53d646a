// A reader's own books.
import calls { Edit, Seen }
import time
import unicode
import zone
import server/backend { Tx, User }
import ./access
import ./account
import ./saved/book { Author, Book, BookTitle, max_books, Note, Reading }
import ./saved/challenge { Challenge, Details, PromptText }
import ./state { State }

pub type Ticks = List<Int> where not it.is_empty(), "Tick at least one prompt."

// What a reader enters for a book.
pub data Entry {
  title: BookTitle,
  author: Author,
  finished_on: time.Date,
  ticks: Ticks,
  note: Note = "",
}

pub type Progress = waiting | approved(approver: Text) | sent_back(member: Text, reason: Text)

pub data Struck { member: Text, prompts: List<PromptText>, reason: Text }

pub data OwnBook { key id: Text, entry: Entry, progress: Progress, struck: Struck? = none }

fn Entry.new(book: Book) -> Entry {
  Reading { title, author, finished_on, ticks } = book.reading
  Entry { title, author, finished_on, ticks, note: book.note }
}

fn shown(db: State, user: User, id: Str, book: Book) -> OwnBook {
  progress: Progress = match book.status {
    :waiting => :waiting
    :approved(approval) => :approved(account.name_of(db, approval.approver_id))
    :sent_back => {
      objection =
        access.own(user, db.objections.get(id)) else panic("an invariant says that it has one")
      :sent_back(account.name_of(db, objection.member_id), objection.reason)
    }
  }

  struck = access.own(user, db.strikes.get(id)).map(strike => Struck {
    member: account.name_of(db, strike.member_id),
    prompts: strike.prompts,
    reason: strike.reason,
  })

  OwnBook { id, entry: Entry(book), progress, struck }
}

// Gives the book that was logged last first.
export query mine(user: User, db: State, challenge_id: Text) -> List<OwnBook> {
  access.own_books(db, user, challenge_id).map(((id, book)) => shown(db, user, id, book)).reversed()
}

export mutation log(
  user: User,
  edit db: State,
  edit tx: Tx,
  challenge_id: Text,
  entry: Entry,
) -> Text {
  challenge = access.open_challenge(db, user, challenge_id)
  if access.own_books(db, user, challenge_id).size >= max_books {
    fail calls.invalid("You can log up to {max_books} books in one challenge.")
  }

  id = tx.new_id()
  reading = checked_reading(entry, challenge, tx.now)
  book = Book { challenge_id, reader_id: user.id, reading, note: entry.note }
  check_is_new(db, id, book)
  db.books.insert(id, book)
  id
}

export mutation update(
  user: User,
  edit db: State,
  edit tx: Tx,
  id: Text,
  progress: Seen<Progress>,
  change: Edit<Entry>,
) -> Entry {
  saved = access.book_to_edit(db, user, id)
  entry = change.over(Entry(saved))

  // Saving erases the reason, so the reader has to have seen it.
  if saved.status is :sent_back {
    progress.check_unchanged(shown(db, user, id, saved).progress)
  }

  reading = checked_reading(entry, access.challenge(db, user, saved.challenge_id), tx.now)
  var book = Book { ..saved, reading, note: entry.note }
  if book.reading != saved.reading or saved.status is :sent_back { book.status = :waiting }
  check_is_new(db, id, book)
  db.books.put(id, book)
  db.forget_reasons(id)
  Entry(book)
}

export mutation remove(user: User, edit db: State, seen: Seen<OwnBook>) {
  id = seen.value.id
  seen.check_unchanged(shown(db, user, id, access.book_to_edit(db, user, id)))
  db.books.remove(id)
  db.forget_reasons(id)
}

fn checked_reading(entry: Entry, challenge: Challenge, now: Moment) -> Reading {
  check_day(entry.finished_on, challenge.details, now)

  // Each tick is saved once and in order, so that the same ticks always compare as equal.
  ticks = challenge.prompts.map(prompt => prompt.id).filter(id => entry.ticks.has(id)).sorted()
  if not entry.ticks.all(id => ticks.has(id)) {
    fail calls.invalid("A prompt that you ticked is no longer on the card.", field: "ticks")
  }

  title = BookTitle.of(unicode.trim(entry.title))
    else fail calls.invalid("Enter a title.", field: "title")
  author = Author.of(unicode.trim(entry.author))
    else fail calls.invalid("Enter an author.", field: "author")
  Reading { title, author, finished_on: entry.finished_on, ticks }
}

// No time zone is further ahead of UTC than this, so everyone can log a book on the day they end
// it.
const earliest_zone = 14h

fn check_day(day: time.Date, details: Details, now: Moment) {
  if day > time.date(now + earliest_zone) {
    fail calls.invalid(
      "That day hasn't come yet. Log a book once you've finished it.",
      field: "finished_on",
    )
  }

  if day < details.first_day or day > details.last_day {
    dates = "{spelled(details.first_day)} to {spelled(details.last_day)}"
    fail calls.invalid("Only books finished from {dates} count.", field: "finished_on")
  }
}

fn spelled(day: time.Date) -> Text { zone.format("%b %-d, %Y", day.start_of_day()) }

fn check_is_new(db: State, id: Str, book: Book) {
  if db.books.all_with_key(it => it.identity, book.identity()).keys().any(other => other != id) {
    fail calls.invalid(
      "You've already logged that book. Edit it to tick more prompts.",
      field: "title",
    )
  }
}
