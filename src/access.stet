// Who may see and do what. Queries and mutations get their rows from these functions, and don't
// test the user themselves. Only the claims and rules.stet repeat these tests, so as to check them.
import calls
import time
import server/backend { Staff, User }
import server/members { Member, Members }
import server/private_rows { Private }
import server/store
import ./roles { Role }
import ./saved/book { Book }
import ./saved/challenge { Challenge }
import ./scoring { Approved }
import ./state { State, UserName }

pub fn is_librarian(user: User) -> Bool { user.role >= Role.librarian.rank() }
pub fn is_admin(user: User) -> Bool { user.role >= Role.admin.rank() }

// This doesn't call `is_librarian`, or a slip there would change the claims along with the code.
pub spec fn is_plain_member(user: User) -> Bool { user.role == Role.member.rank() }

// ## Accounts

// These are the accounts that `members.as_staff` lets them disable.
pub fn may_change(staff: Staff, member: Member) -> Bool {
  member.role < staff.role
    or (member.role == staff.role and staff.role >= Role.admin.rank() and member.id != staff.id)
}

pub fn check_may_give_roles(staff: Staff) {
  if not is_admin(User.of_staff(staff)) { fail calls.forbidden("You aren't allowed to do that.") }
}

pub fn check_may_invite(staff: Staff, role: Role) {
  if role is not :member { check_may_give_roles(staff) }
}

pub fn name_to_change(db: State, staff: Staff, accounts: Members, id: Str) -> UserName {
  member = accounts.get(id) else fail calls.not_found("There's no such account.")
  if not may_change(staff, member) { fail calls.forbidden("You can't rename that person.") }
  db.names.get(id) else panic("every account has a name")
}

// ## Challenges

fn may_see(user: User, saved: Challenge) -> Bool { saved.stage != :draft or is_librarian(user) }

// The challenges that the user may see, with their ids.
pub fn challenges(db: State, user: User) -> List<(Text, Challenge)> {
  claim every (id, saved) in result { db.challenges.row(id) == saved }
  claim if is_plain_member(user) {
    every (_, saved) in result { saved.stage != :draft }
  }

  db.challenges.all().to_list().filter(((_, saved)) => may_see(user, saved))
}

const no_challenge = "There's no such challenge."

pub fn challenge(db: State, user: User, id: Str) -> Challenge {
  claim if is_plain_member(user) and db.challenges.row(id)?.stage == :draft { fails }

  if db.challenges.get(id) is some(saved) and may_see(user, saved) { return saved }
  fail calls.not_found(no_challenge)
}

pub fn challenge_to_manage(db: State, _: Staff, id: Str) -> Challenge {
  db.challenges.get(id) else fail calls.not_found(no_challenge)
}

pub fn challenge_to_edit(db: State, librarian: Staff, id: Str) -> Challenge {
  saved = challenge_to_manage(db, librarian, id)
  if saved.stage is :closed {
    fail calls.invalid("This challenge is closed. Reopen it first.")
  }

  saved
}

// A challenge whose books may be changed.
pub fn open_challenge(db: State, user: User, id: Str) -> Challenge {
  saved = challenge(db, user, id)
  match saved.stage {
    :open => saved
    :draft => fail calls.invalid("This challenge hasn't been opened yet.")
    :closed => fail calls.invalid("This challenge has closed, so its books can't be changed.")
  }
}

// ## Books

const not_yours = "That isn't one of your books. It may have been removed."

pub fn own_books(db: State, user: User, challenge_id: Str) -> List<(Text, Book)> {
  claim every (_, book) in result { book.reader_id == user.id }

  db.books.all_with_key(it => it.reader, (challenge_id, user.id)).to_list()
}

pub spec fn counts_for(book: Book, challenge_id: Str, reader_id: Str) -> Bool {
  book.challenge_id == challenge_id and book.reader_id == reader_id and book.status is :approved(_)
}

// These are all of the saved books that count for the reader, and no others. Each comes once, in
// the order of approval.
pub spec fn are_all_approved(
  books: [Approved],
  db: State,
  challenge_id: Str,
  reader_id: Str,
) -> Bool {
  (every approved in books {
    db.books.row(approved.id) == approved.book
      and counts_for(approved.book, challenge_id, reader_id)
      and approved.book.status == :approved(approved.approval)
  })
    and (every id: Text {
      if db.books.row(id) is some(book) and counts_for(book, challenge_id, reader_id) {
        any approved in books { approved.id == id }
      }
    })
    and scoring.has_no_repeats(books)
    and scoring.is_in_order(books)
}

// Some claims about cards and standings hold only if the prompts and books fit together. They do.
pub proof fn saved_books_fit(
  db: State,
  challenge_id: Text,
  reader_id: Text,
  books: List<Approved>,
) {
  require db.is_valid() and are_all_approved(books, db, challenge_id, reader_id)
  claim if db.challenges.row(challenge_id) is some(saved) {
    scoring.fit_together(saved.prompts, books)
  }
}

// Any member may see anyone's approved books.
pub fn approved_books(db: State, _: User, challenge_id: Str, reader_id: Str) -> List<Approved> {
  claim are_all_approved(result, db, challenge_id, reader_id)

  logged = db.books.all_with_key(it => it.reader, (challenge_id, reader_id)).to_list()
  prove logged.all_distinct(((id, _)) => id)
  prove every id: Text {
    if db.books.row(id) is some(book) and counts_for(book, challenge_id, reader_id) {
      logged.has((id, book))
    }
  }

  scoring.approved_in_order(logged)
}

// The same for everyone who has any, by their id.
pub fn approved_by_reader(db: State, _: User, challenge_id: Str) -> Map<Text, List<Approved>> {
  claim every reader_id, books in result {
    not books.is_empty() and are_all_approved(books, db, challenge_id, reader_id)
  }

  claim every id: Text {
    if db.books.row(id) is some(book) and counts_for(book, challenge_id, book.reader_id) {
      result.has(book.reader_id)
    }
  }

  logged = db.books.all_with_key(it => it.challenge, challenge_id).to_list()
  prove every id: Text {
    if db.books.row(id) is some(book) and book.challenge_id == challenge_id {
      logged.has((id, book))
    }
  }

  in_order = scoring.approved_in_order(logged)

  // Sorting has kept each book under its own id.
  prove every approved in in_order {
    db.books.row(approved.id) == approved.book and approved.book.challenge_id == challenge_id
  }

  scoring.by_reader(in_order)
}

pub fn approved_for_prompt(
  db: State,
  _: User,
  challenge_id: Str,
  prompt_id: Int,
) -> List<Approved> {
  // The index also finds the books whose change alone has this tick.
  ticked = db.books.all_with_key(it => it.tick, (challenge_id, prompt_id)).to_list()
  scoring.approved_in_order(ticked.filter(((_, book)) => book.reading.ticks.has(prompt_id)))
}

// The books that hold a prompt, in the order that they were logged. This leaves out anyone else's
// whose tick is only on a version that was sent back.
pub fn books_holding(
  db: State,
  librarian: Staff,
  challenge_id: Str,
  prompt_id: Int,
) -> List<(Text, Book)> {
  // Nothing else is left out.
  claim every id: Text {
    if db.books.row(id) is some(book) and book.challenge_id == challenge_id {
      result.has((id, book))
        == ((book.reading.ticks.has(prompt_id)
            and (book.status is not :sent_back or book.reader_id == librarian.id))
          or (book.change is some(change)
            and change.reading.ticks.has(prompt_id)
            and (not change.is_sent_back or book.reader_id == librarian.id)))
    }
  }

  ticked = db.books.all_with_key(it => it.tick, (challenge_id, prompt_id)).to_list()
  ticked.filter(
    ((_, book)) => book.reader_id == librarian.id
      or book.is_in_queue()
      or (book.status is :approved(_) and book.reading.ticks.has(prompt_id))
  )
}

pub fn book_to_edit(db: State, user: User, id: Str) -> Book {
  book = db.books.get(id) else fail calls.forbidden(not_yours)
  if book.reader_id != user.id { fail calls.forbidden(not_yours) }
  _ = open_challenge(db, user, book.challenge_id)
  book
}

// The days on which a challenge's books were finished, which its dates have to cover.
pub fn finishing_days(db: State, _: Staff, challenge_id: Str) -> List<time.Date> {
  claim every id: Text {
    if db.books.row(id) is some(book) and book.challenge_id == challenge_id {
      result.has(book.reading.finished_on) and result.has(book.latest().finished_on)
    }
  }

  db.books
    .all_with_key(it => it.challenge, challenge_id)
    .values()
    .flat_map(book => [book.reading.finished_on, book.latest().finished_on])
}

// The ids of a challenge's books that aren't approved, or have a change, and whose readers are
// disabled.
pub fn junk_ids(db: State, _: Staff, accounts: Members, challenge_id: Str) -> List<Text> {
  claim every id: Text { result.has(id) == is_junk(db, accounts, challenge_id, id) }

  db.books.all_with_key(it => it.challenge, challenge_id).keys().filter(id => {
    book = db.books.get(id) else return false
    (book.status is not :approved(_) or book.change is not none)
      and accounts.get(book.reader_id)?.disabled == true
  })
}

pub spec fn is_junk(db: State, accounts: Members, challenge_id: Str, book_id: Text) -> Bool {
  db.books.row(book_id) is some(book)
    and book.challenge_id == challenge_id
    and (book.status is :waiting | :sent_back or book.change is not none)
    and accounts.get(book.reader_id)?.disabled == true
}

// What an approver said of a book, or none if that's someone else's.
pub fn own<T: Copy>(user: User, stored: Private<T>?) -> T? {
  claim if result is not none { stored?.owner == user.id }

  row = try stored
  copy try row.read(private_rows.read_as(user.id))
}

// ## Approving

pub fn books_to_approve(
  db: State,
  user: User,
  challenge_id: Str,
  cursor: Str,
  limit: Int,
) -> store.Page<(Text, Book)> {
  claim if succeeds {
    every (_, book) in result.items {
      book.status is :waiting or book.change?.is_sent_back == false
    }
  }

  waiting = db.books.all_with_key(it => it.waiting, challenge_id)
  waiting.page(cursor, limit, (id, book) => if book.reader_id == user.id {
    none
  } else {
    some((id, book))
  })
}

// Any member may see the books that a reader has had approved, or that wait.
pub fn books_in_play(db: State, _: User, challenge_id: Str, reader_id: Str) -> List<(Text, Book)> {
  claim every (id, book) in result {
    db.books.row(id) == book and is_in_play(book, challenge_id, reader_id)
  }

  claim every id: Text {
    if db.books.row(id) is some(book) and is_in_play(book, challenge_id, reader_id) {
      result.has((id, book))
    }
  }

  logged = db.books.all_with_key(it => it.reader, (challenge_id, reader_id)).to_list()
  logged.filter(((_, book)) => book.status is not :sent_back)
}

pub spec fn is_in_play(book: Book, challenge_id: Str, reader_id: Str) -> Bool {
  book.challenge_id == challenge_id
    and book.reader_id == reader_id
    and book.status is :waiting | :approved(_)
}

pub fn count_to_approve(db: State, user: User, challenge_id: Str) -> Int {
  own = own_books(db, user, challenge_id).count(((_, book)) => book.is_in_queue())
  db.count_waiting(challenge_id) - own
}

pub type Verdict = approve | send_back

// Anyone can make a second account, so being someone other than the reader isn't enough.
pub fn may_judge(db: State, user: User) -> Bool { is_librarian(user) or db.confirmed.has(user.id) }

pub spec fn is_trusted(db: State, user: User) -> Bool {
  user.role >= Role.librarian.rank() or db.confirmed.row(user.id) is not none
}

// The first row that matches wins.
table refusal(verdict: Verdict, is_own: Bool, is_approved: Bool, by_librarian: Bool) -> Str? {
  _          | true | _     | _    => "Another member has to decide on your own book."
  _          | _    | false | _    => none
  :send_back | _    | true  | true => none
  _          | _    | true  | _    => "Someone has already approved that book."
}

// With `of_change`, the verdict is on the book's change and not on the book itself.
pub fn verdict_refusal(
  db: State,
  user: User,
  book: Book,
  verdict: Verdict,
  of_change: Bool = false,
) -> Str? {
  // The rules about saved books would all hold if nobody could ever approve one.
  claim if book.status is :waiting or of_change {
    (result is none) == (book.reader_id != user.id and is_trusted(db, user))
  }

  if not may_judge(db, user) { return "Ask a librarian to confirm you first." }
  refusal(
    verdict,
    book.reader_id == user.id,
    book.status is :approved(_) and not of_change,
    is_librarian(user),
  )
}

const gone = "That book has been sent back or removed."

pub fn book_to_judge(db: State, user: User, id: Str, verdict: Verdict, of_change: Bool) -> Book {
  book = db.books.get(id) else fail calls.not_found(gone)
  if book.status is :sent_back { fail calls.not_found(gone) }
  if of_change and not book.has_waiting_change() {
    fail calls.not_found("That change has been decided on or withdrawn.")
  }

  if verdict_refusal(db, user, book, verdict, of_change) is some(reason) {
    fail calls.forbidden(reason)
  }

  _ = open_challenge(db, user, book.challenge_id)
  book
}
