// Who may see and do what. Queries and mutations get their rows from these functions, and don't
// test the user themselves.
import calls
import time
import server/backend { Staff, User }
import ./roles { Role }
import ./saved/book { Book }
import ./saved/challenge { Challenge }
import ./state { State }

pub fn is_librarian(user: User) -> Bool { user.role >= Role.librarian.rank() }

// ## Challenges

fn may_see(user: User, saved: Challenge) -> Bool { saved.stage != :draft or is_librarian(user) }

// The challenges that the user may see, with their ids.
pub fn challenges(db: State, user: User) -> List<(Text, Challenge)> {
  db.challenges.all().to_list().filter(((_, saved)) => may_see(user, saved))
}

const no_challenge = "There's no such challenge."

pub fn challenge(db: State, user: User, id: Str) -> Challenge {
  if db.challenges.get(id) is some(saved) and may_see(user, saved) { return saved }
  fail calls.not_found(no_challenge)
}

pub fn challenge_to_manage(db: State, _: Staff, id: Str) -> Challenge {
  db.challenges.get(id) else fail calls.not_found(no_challenge)
}

pub fn challenge_to_edit(db: State, librarian: Staff, id: Str) -> Challenge {
  saved = challenge_to_manage(db, librarian, id)
  if saved.stage is :closed {
    fail calls.invalid("This challenge is closed. Reopen it first.")
  }

  saved
}

// A challenge whose books may be changed.
pub fn open_challenge(db: State, user: User, id: Str) -> Challenge {
  saved = challenge(db, user, id)
  match saved.stage {
    :open => saved
    :draft => fail calls.invalid("This challenge hasn't been opened yet.")
    :closed => fail calls.invalid("This challenge has closed, so its books can't be changed.")
  }
}

// ## Books

const no_book = "That book has been removed."

pub fn own_books(db: State, user: User, challenge_id: Str) -> List<(Text, Book)> {
  db.books.all_with_key(it => it.reader, (challenge_id, user.id)).to_list()
}

pub fn book_to_edit(db: State, user: User, id: Str) -> Book {
  book = db.books.get(id) else fail calls.not_found(no_book)
  if book.reader_id != user.id { fail calls.forbidden("That isn't your book.") }
  _ = open_challenge(db, user, book.challenge_id)
  book
}

// The days on which a challenge's books were finished, which its dates have to cover.
pub fn finishing_days(db: State, _: Staff, challenge_id: Str) -> List<time.Date> {
  db.books
    .all_with_key(it => it.challenge, challenge_id)
    .map(row => row.value().reading.finished_on)
}
