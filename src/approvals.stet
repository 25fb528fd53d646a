// Approving other people's books, or sending them back.
import calls { Seen }
import server/backend { Tx, User }
import server/private_rows { Private }
import server/saved_state
import ./access { Verdict }
import ./account
import ./saved/book { Approval, Book, Change, Note, Objection, Reading, Reason, Strike }
import ./saved/challenge { Challenge, Prompt }
import ./spelling
import ./state { State }

// All that a decision rests on. The page sends back the one that it showed, and the decision is
// refused if any of it has changed since.
pub data Review {
  id: Text,
  reading: Reading,
  prompts: List<Prompt>,
  note: Note,
  is_approved: Bool,
  replaces: Reading? = none,  // the approved version, if `reading` is a change
}

// The book itself, with nothing of any change.
pub fn Review.new(id: Str, book: Book, challenge: Challenge) -> Review {
  claim result.id == id and result.reading == book.reading and result.replaces is none
  claim result.lists_its_ticks(challenge)

  Review {
    id,
    reading: book.reading,
    prompts: book.reading.ticks.filter_map(prompt_id => challenge.prompt(prompt_id)),
    note: book.note,
    is_approved: book.status is :approved(_),
  }
}

// What the queue shows for a book, which is its change if one waits.
fn Review.queued(id: Str, book: Book, challenge: Challenge) -> Review {
  claim result.lists_its_ticks(challenge)

  if not book.has_waiting_change() { return Review(id, book, challenge) }
  changed = Book { ..book, reading: book.latest(), status: :waiting, change: none }
  Review { ..Review(id, changed, challenge), replaces: book.reading }
}

// An approver reads `prompts`, and not the ids, so those have to be just the ticked ones.
spec fn Review.lists_its_ticks(self, challenge: Challenge) -> Bool {
  (every prompt in @prompts {
    challenge.prompts.has(prompt) and @reading.ticks.has(prompt.id)
  })
    and every prompt in challenge.prompts {
      if @reading.ticks.has(prompt.id) {
        any listed in @prompts { listed.id == prompt.id }
      }
    }
}

pub data OtherBook { title: Text, author: Text, has_same_author: Bool, is_change: Bool = false }

// `others` are for spotting a repeat. They're outside the review, so they can change without making
// a decision out of date.
pub data Request { reader: Text, review: Review, others: List<OtherBook> }

// `next` is what to pass as `after` for the following page, if there is one.
pub data Queue { requests: List<Request>, next: Text? }

const page_size = 20

// Gives other people's books and changes that wait for approval, in the order that the books were
// logged.
export query queue(user: User, db: State, challenge_id: Text, after: Text?) -> Queue {
  challenge = access.challenge(db, user, challenge_id)
  page = access.books_to_approve(db, user, challenge_id, after else "", page_size)
  requests = page.items.map(((id, book)) => Request {
    reader: account.name_of(db, book.reader_id),
    review: Review.queued(id, book, challenge),
    others: other_books(db, user, id, book),
  })

  Queue { requests, next: page.next }
}

fn other_books(db: State, user: User, id: Str, book: Book) -> List<OtherBook> {
  author_key = spelling.loose_key_of(book.latest().author)
  var others = List<OtherBook>()
  for (other_id, other) in access.books_in_play(db, user, book.challenge_id, book.reader_id) {
    if other_id == id { continue }
    others.push(OtherBook(other.reading, author_key, is_change: false))
    latest = other.latest()
    if other.has_waiting_change()
        and (latest.title != other.reading.title or latest.author != other.reading.author) {
      others.push(OtherBook(latest, author_key, is_change: true))
    }
  }

  others
}

fn OtherBook.new(reading: Reading, author_key: Str, is_change: Bool) -> OtherBook {
  has_same_author = spelling.loose_key_of(reading.author) == author_key
  OtherBook { title: reading.title, author: reading.author, has_same_author, is_change }
}

// `struck` has the ids of any ticks to leave out, and `reason` says why.
export mutation approve(
  user: User,
  edit db: State,
  edit tx: Tx,
  seen: Seen<Review>,
  struck: List<Int> = [],
  reason: Reason? = none,
) {
  // The book or its change was waiting, and is approved with just the ticks that the approver saw
  // and kept.
  claim if succeeds {
    (old db).books.row(seen.value.id) is some(waiting)
      and (waiting.status is :waiting or waiting.change?.is_sent_back == false)
      and db.books.row(seen.value.id) is some(saved)
      and saved.status is :approved(given)
      and given.approver_id == user.id
      and saved.reading == seen.value.reading.without(struck)
      and saved.change is none
  }

  // Cards go by the approval's id, so with any but a new one a new book could push another off.
  claim if succeeds and db.books.row(seen.value.id)?.status is some(:approved(given)) {
    if (old db).books.row(seen.value.id)?.status is some(:approved(first)) {
      given.id == first.id
    } else {
      last saved_state.Tx.new_id returned newest and given.id == newest
    }
  }

  claim db.books.differs_only_at((old db).books, seen.value.id)

  claim if succeeds and not struck.is_empty() {
    reason is not none
      and db.strikes.row(seen.value.id)?.owner == db.books.row(seen.value.id)?.reader_id
  }

  // Whatever is struck, a change that drops no tick costs the book none.
  claim if succeeds
      and (old db).books.row(seen.value.id) is some(changed)
      and changed.change is some(change)
      and changed.reading.ticks.all(tick => change.reading.ticks.has(tick)) {
    db.only_adds_ticks_to(old db, seen.value.id)
  }

  // Any librarian or confirmed member can approve another's waiting book or change, if it's as they
  // saw it, while its challenge is open.
  claim if (old db).books.row(seen.value.id) is some(waiting)
      and (old db).challenges.row(waiting.challenge_id) is some(challenge)
      and (waiting.status is :waiting or waiting.change?.is_sent_back == false)
      and waiting.reader_id != user.id
      and access.is_trusted(old db, user)
      and challenge.stage is :open
      and Review.queued(seen.value.id, waiting, challenge) returns current
      and current == seen.value
      and struck.is_empty() {
    succeeds
  }

  id = seen.value.id
  book = reviewed_book(db, user, seen, :approve)
  if not struck.is_empty() {
    db.strikes.put(id, Private(book.reader_id, checked_strike(user, seen.value, struck, reason)))
  }

  place = if book.status is :approved(first) { copy first.id } else { tx.new_id() }
  db.books.put(id, Book {
    ..book,
    reading: book.latest().without(struck),
    status: :approved(Approval { id: place, approver_id: user.id, at: tx.now }),
    change: none,
  })
}

// Fails unless the user may give this verdict, and what they saw is up to date.
fn reviewed_book(db: State, user: User, seen: Seen<Review>, verdict: Verdict) -> Book {
  id = seen.value.id
  of_change = seen.value.replaces is not none
  book = access.book_to_judge(db, user, id, verdict, of_change)
  challenge = access.challenge(db, user, book.challenge_id)
  seen.check_unchanged(
    if of_change { Review.queued(id, book, challenge) } else { Review(id, book, challenge) }
  )
  book
}

fn checked_strike(user: User, review: Review, struck: [Int], reason: Reason?) -> Strike {
  if not struck.all(id => review.reading.ticks.has(id) and review.replaces?.ticks.has(id) != true) {
    fail calls.invalid("Only a tick that waits for approval can be struck.")
  }

  if review.reading.without(struck).ticks.is_empty() {
    fail calls.invalid("At least one tick has to remain. If none fits, send it back.")
  }

  Strike {
    member_id: user.id,
    prompts: review.prompts.filter(prompt => struck.has(prompt.id)).map(prompt => prompt.text),
    reason: reason else fail calls.invalid("Say why, in up to 500 characters.", field: "reason"),
  }
}

export mutation send_back(user: User, edit db: State, seen: Seen<Review>, reason: Reason) {
  claim if not seen.value.is_approved { db.counts_the_books_of(old db) }
  claim identical(db.challenges, (old db).challenges)

  id = seen.value.id
  book = reviewed_book(db, user, seen, :send_back)
  objection = Private(book.reader_id, Objection { member_id: user.id, reason })
  if seen.value.replaces is none {
    db.objections.put(id, objection)
    db.books.put(id, Book { ..book, reading: book.latest(), status: :sent_back, change: none })
  } else {
    db.change_objections.put(id, objection)
    db.books.put(id, Book { ..book, change: Change { reading: book.latest(), is_sent_back: true } })
  }
}
