// Approving other people's books, or sending them back.
import calls { Seen }
import server/backend { Tx, User }
import server/private_rows { Private }
import server/saved_state
import ./access
import ./account
import ./saved/book { Approval, Book, Note, Objection, Reading, Reason, Strike }
import ./saved/challenge { Challenge, Prompt }
import ./spelling
import ./state { State }

// All that a decision rests on. The page sends back the one that it showed, and the decision is
// refused if any of it has changed since.
pub data Review { id: Text, reading: Reading, prompts: List<Prompt>, note: Note, is_approved: Bool }

pub fn Review.new(id: Str, book: Book, challenge: Challenge) -> Review {
  claim result.id == id and result.reading == book.reading

  // An approver reads `prompts`, and not the ids, so those have to be just the ticked ones.
  claim every prompt in result.prompts {
    challenge.prompts.has(prompt) and book.reading.ticks.has(prompt.id)
  }

  claim every prompt in challenge.prompts {
    if book.reading.ticks.has(prompt.id) {
      any listed in result.prompts { listed.id == prompt.id }
    }
  }

  Review {
    id,
    reading: book.reading,
    prompts: book.reading.ticks.filter_map(prompt_id => challenge.prompt(prompt_id)),
    note: book.note,
    is_approved: book.status is :approved(_),
  }
}

pub data OtherBook { title: Text, author: Text, has_same_author: Bool }

// `others` are for spotting a repeat. They're outside the review, so they can change without making
// a decision out of date.
pub data Request { reader: Text, review: Review, others: List<OtherBook> }

// `next` is what to pass as `after` for the following page, if there is one.
pub data Queue { requests: List<Request>, next: Text? }

const page_size = 20

// Gives other people's books that wait for approval, in the order that they were logged.
export query queue(user: User, db: State, challenge_id: Text, after: Text?) -> Queue {
  challenge = access.challenge(db, user, challenge_id)
  page = access.books_to_approve(db, user, challenge_id, after else "", page_size)
  requests = page.items.map(((id, book)) => Request {
    reader: account.name_of(db, book.reader_id),
    review: Review(id, book, challenge),
    others: other_books(db, user, id, book),
  })

  Queue { requests, next: page.next }
}

fn other_books(db: State, user: User, id: Str, book: Book) -> List<OtherBook> {
  author_key = spelling.loose_key_of(book.reading.author)
  access.books_in_play(db, user, book.challenge_id, book.reader_id)
    .filter(((other_id, _)) => other_id != id)
    .map(((_, other)) => OtherBook {
      title: other.reading.title,
      author: other.reading.author,
      has_same_author: spelling.loose_key_of(other.reading.author) == author_key,
    })
}

// `struck` has the ids of any ticks to leave out, and `reason` says why.
export mutation approve(
  user: User,
  edit db: State,
  edit tx: Tx,
  seen: Seen<Review>,
  struck: List<Int> = [],
  reason: Reason? = none,
) {
  // The book was waiting, and is approved with just the ticks that the approver saw and kept.
  claim if succeeds {
    (old db).books.row(seen.value.id)?.status == :waiting
      and db.books.row(seen.value.id) is some(saved)
      and saved.status is :approved(_)
      and saved.reading == seen.value.reading.without(struck)
  }

  // Cards go by the approval's id, so with any but a new one this book could push another off.
  claim if succeeds and db.books.row(seen.value.id)?.status is some(:approved(given)) {
    last saved_state.Tx.new_id returned newest and given.id == newest
  }

  claim db.books.differs_only_at((old db).books, seen.value.id)

  // Any librarian or confirmed member can approve another's waiting book that hasn't changed, while
  // its challenge is open.
  claim if (old db).books.row(seen.value.id) is some(waiting)
      and (old db).challenges.row(waiting.challenge_id) is some(challenge)
      and waiting.status is :waiting
      and waiting.reader_id != user.id
      and access.is_trusted(old db, user)
      and challenge.stage is :open
      and Review(seen.value.id, waiting, challenge) returns current
      and current == seen.value
      and struck.is_empty() {
    succeeds
  }

  id = seen.value.id
  book = access.book_to_judge(db, user, id, :approve)
  seen.check_unchanged(Review(id, book, access.challenge(db, user, book.challenge_id)))
  if not struck.is_empty() {
    db.strikes.put(id, Private(book.reader_id, checked_strike(user, seen.value, struck, reason)))
  }

  approval = Approval { id: tx.new_id(), approver_id: user.id, at: tx.now }
  db.books.put(id, Book {
    ..book,
    reading: book.reading.without(struck),
    status: :approved(approval),
  })
}

fn checked_strike(user: User, review: Review, struck: [Int], reason: Reason?) -> Strike {
  if not struck.all(id => review.reading.ticks.has(id)) {
    fail calls.invalid("Only a tick that waits for approval can be struck.")
  }

  if review.reading.without(struck).ticks.is_empty() {
    fail calls.invalid("At least one tick has to remain. If none fits, send it back.")
  }

  Strike {
    member_id: user.id,
    prompts: review.prompts.filter(prompt => struck.has(prompt.id)).map(prompt => prompt.text),
    reason: reason else fail calls.invalid("Say why, in up to 500 characters.", field: "reason"),
  }
}

export mutation send_back(user: User, edit db: State, seen: Seen<Review>, reason: Reason) {
  id = seen.value.id
  book = access.book_to_judge(db, user, id, :send_back)
  seen.check_unchanged(Review(id, book, access.challenge(db, user, book.challenge_id)))
  db.objections.put(id, Private(book.reader_id, Objection { member_id: user.id, reason }))
  db.books.put(id, Book { ..book, status: :sent_back })
}
