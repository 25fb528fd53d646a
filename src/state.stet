// What the server saves, and the rules that it follows. Rows are held in memory, and each change is
// synced to a log on disk before the reply is sent.
import server/members
import server/private_rows { Private }
import server/saved_state
import server/store
import ./roles { Role }
import ./rules
import ./saved/book { Book, BookIndexes, Objection, Strike }
import ./saved/challenge { Challenge }

pub type UserName = Text
  where not it.is_blank() and it.char_count() <= 100, "Enter a name of up to 100 characters."

pub type State {
  // By user id. Show these to others, and not email addresses.
  pub names: store.Table<Text, UserName> = store.Table(),
  pub challenges: store.Table<Text, Challenge> = store.Table(),                     // by id
  pub books: store.Table<Text, Book, store.InMemory, BookIndexes> = store.Table(),  // by id

  // By book id. Each is private to the book's reader.
  pub objections: store.Table<Text, Private<Objection>> = store.Table(),
  pub change_objections: store.Table<Text, Private<Objection>> = store.Table(),
  pub strikes: store.Table<Text, Private<Strike>> = store.Table(),

  // The ids of the members whom a librarian has confirmed.
  pub confirmed: store.Table<Text, ()> = store.Table(),

  // The ids of the librarians and admins. This follows the accounts, because a query that read
  // those would run every two seconds for each viewer, and not just after a save.
  pub librarians: store.Table<Text, ()> = store.Table(),

  // By an invitee's id, the id of whoever last invited them. A row stays once they've accepted, and
  // there's none for an invitation that an earlier release sent.
  pub inviters: store.Table<Text, Text> = store.Table(),
}

pub State is store.Tables

pub const database = saved_state.Database<State>.new()

// Users sign in with an email address that they've shown is theirs. Their session is in a cookie.
pub const store_options: saved_state.Options = saved_state.Options {
  members: members.Options {
    token_transport: :cookie,
    names: :confirmed_emails,
    // So that an admin who leaves can be removed by another.
    top_role: Role.admin.rank(),
  },
}

pub State is saved_state.Stored {
  keeps_members = true
  keeps_jobs = true
  staff_role = Role.librarian.rank()  // The lowest rank for an export that takes `Staff`.

  fn add_to_change(_before: State, edit after: State, edit tx: saved_state.Tx) {
    claim after.has_the_contests_of(old after)

    for given in tx.members.new_roles() { after.note_role(given.id, given.role) }
  }

  // This runs after every change, whichever mutation, job or sign-up made it. If a rule is broken,
  // nothing is saved.
  fn rules(before: State, after: State, edit tx: saved_state.Tx) {
    // A new table won't compile until it's listed here. Give it its rules in rules.stet.
    State {
      names: _,
      challenges: _,
      books: _,
      objections: _,
      change_objections: _,
      strikes: _,
      confirmed: _,
      librarians: _,
      inviters: _,
    } = after

    rules.check_accounts(before, after, edit tx)
    rules.check_challenges(before, after, edit tx)
    rules.check_books(before, after, edit tx)
    rules.check_approvals(before, after, edit tx)
    rules.check_reasons(before, after, edit tx)

    // Only the tests that break a rule on purpose skip the proof.
    if not tx.skips_proof {
      proved require if before.is_valid() { after.is_valid() }
    }
  }

  // These are true of all the rows, so a new release tests them as it starts too.
  fn invariants(before: State, after: State, edit checks: saved_state.Checks) {
    State { challenges, books, objections, change_objections, strikes, .. } = after

    // Two prompts with one id would both show the same book.
    ids_differ = challenges.all_changes(before.challenges, (_, _, now) => {
      rules.prompt_ids_differ(now else return true)
    })

    checks.guard_rule("each prompt has an id of its own", ids_differ)

    books_belong = books.all_changes(before.books, (_, _, now) => {
      book = now else return true
      challenges.get(book.challenge_id) is some(challenge) and rules.belongs_in(challenge, book)
    })

    checks.guard_rule("a book has its challenge's prompts, and is within its dates", books_belong)

    none_left_out = challenges.all_changes(before.challenges, (id, _, now) => {
      logged = books.all_with_key(it => it.challenge, id).values()
      logged.all(book => now is some(challenge) and rules.belongs_in(challenge, book))
    })

    checks.guard_rule("no change to a challenge leaves out one of its books", none_left_out)

    objections_match = books.all_changes(before.books, (id, _, _) => after.objection_matches(id))
      and objections.all_changes(before.objections, (id, _, _) => after.objection_matches(id))
    checks.guard_rule(
      "a reader has an objection just while their book is sent back",
      objections_match,
    )

    change_objections_match = books.all_changes(
      before.books,
      (id, _, _) => after.change_objection_matches(id),
    )
      and change_objections.all_changes(
        before.change_objections,
        (id, _, _) => after.change_objection_matches(id),
      )
    checks.guard_rule(
      "a change that's sent back has a reason, which lasts only while it or its book is",
      change_objections_match,
    )

    strikes_match = books.all_changes(before.books, (id, _, _) => after.strike_matches(id))
      and strikes.all_changes(before.strikes, (id, _, _) => after.strike_matches(id))
    checks.guard_rule(
      "a strike belongs to its book's reader, and goes with the book",
      strikes_match,
    )

    proved require if before.is_valid() and checks.have_passed() { after.is_valid() }
  }
}

// Every change keeps this true, and a release starts only on rows of which it is.
pub spec fn State.is_valid(self) -> Bool {
  (every id: Text {
    if @challenges.row(id) is some(challenge) { rules.has_sound_ids(challenge) }
  })
    and every id: Text {
      if @books.row(id) is some(book) {
        @challenges.row(book.challenge_id) is some(challenge) and rules.belongs_in(challenge, book)
      }
    }
}

// No book and no challenge differs, and those alone decide scores and a closed challenge's places.
pub spec fn State.has_the_contests_of(self, other: State) -> Bool {
  identical(@books, other.books) and identical(@challenges, other.challenges)
}

// The book as it counts, if it does.
pub spec fn State.approved_version(self, book_id: Text) -> Book? {
  if @books.row(book_id) is some(book) and book.status is :approved(_) {
    Book { ..book, change: none }
  } else {
    none
  }
}

// The same books count, in the same versions. Only their notes and their changes may differ.
pub spec fn State.counts_the_books_of(self, other: State) -> Bool {
  every id: Text { @counted(id) == other.counted(id) }
}

spec fn State.counted(self, book_id: Text) -> Book? {
  if @approved_version(book_id) is some(book) { Book { ..book, note: "" } } else { none }
}

// The only book that differs is still approved, in the same place, and has lost no tick.
pub spec fn State.only_adds_ticks_to(self, before: State, book_id: Text) -> Bool {
  @books.differs_only_at(before.books, book_id)
    and before.books.row(book_id) is some(was)
    and @books.row(book_id) is some(now)
    and was.status is :approved(first)
    and now.status is :approved(latest)
    and (now.challenge_id, now.reader_id, latest.id) == (was.challenge_id, was.reader_id, first.id)
    and every id in was.reading.ticks { now.reading.ticks.has(id) }
}

pub proof fn new_state_is_valid() { claim State {}.is_valid() }

fn State.objection_matches(self, book_id: Str) -> Bool {
  if @books.get(book_id) is some(book) and book.status is :sent_back {
    @objections.get(book_id)?.owner == book.reader_id
  } else {
    not @objections.has(book_id)
  }
}

// If a librarian then sends back the book itself, the change is made, and the reader still needs to
// know what was wrong with it.
fn State.change_objection_matches(self, book_id: Str) -> Bool {
  book = @books.get(book_id)
  is_sent_back = book?.change?.is_sent_back == true
  objection = @change_objections.get(book_id) else return not is_sent_back
  book?.reader_id == objection.owner and (is_sent_back or book?.status == :sent_back)
}

fn State.strike_matches(self, book_id: Str) -> Bool {
  strike = @strikes.get(book_id) else return true
  @books.get(book_id)?.reader_id == strike.owner
}

// Erases all that approvers have told a book's reader.
pub fn State.forget_reasons(edit self, book_id: Str) {
  @objections.remove(book_id)
  @change_objections.remove(book_id)
  @strikes.remove(book_id)
}

pub fn State.note_role(edit self, user_id: Str, rank: Int) {
  if rank >= Role.librarian.rank() {
    @librarians.put(user_id, ())
  } else {
    @librarians.remove(user_id)
  }
}

pub fn State.is_ticked(self, challenge_id: Str, prompt_id: Int) -> Bool {
  @count_ticked(challenge_id, prompt_id) > 0
}

pub fn State.count_ticked(self, challenge_id: Str, prompt_id: Int) -> Int {
  @books.count_by(it => it.tick, (challenge_id, prompt_id))
}

pub fn State.has_books(self, challenge_id: Str) -> Bool {
  @books.count_by(it => it.challenge, challenge_id) > 0
}

pub fn State.count_waiting(self, challenge_id: Str) -> Int {
  @books.count_by(it => it.waiting, challenge_id)
}
