// What the server saves, and the rules that it follows. Rows are held in memory, and each change is
// synced to a log on disk before the reply is sent.
import server/members
import server/private_rows { Private }
import server/saved_state
import server/store
import ./roles { Role }
import ./rules
import ./saved/book { Book, BookIndexes, Objection, Strike }
import ./saved/challenge { Challenge }

pub type UserName = Text
  where not it.is_blank() and it.char_count() <= 100, "Enter a name of up to 100 characters."

pub type State {
  // By user id. Show these to others, and not email addresses.
  pub names: store.Table<Text, UserName> = store.Table(),
  pub challenges: store.Table<Text, Challenge> = store.Table(),                     // by id
  pub books: store.Table<Text, Book, store.InMemory, BookIndexes> = store.Table(),  // by id

  // By book id. Each is private to the book's reader.
  pub objections: store.Table<Text, Private<Objection>> = store.Table(),
  pub change_objections: store.Table<Text, Private<Objection>> = store.Table(),
  pub strikes: store.Table<Text, Private<Strike>> = store.Table(),

  // The ids of the members whom a librarian has confirmed.
  pub confirmed: store.Table<Text, ()> = store.Table(),

  // The ids of the librarians and admins. This follows the accounts, because a query that read
  // those would run every two seconds for each viewer, and not just after a save.
  pub librarians: store.Table<Text, ()> = store.Table(),

  // By an invitee's id, the id of whoever last invited them. A row stays once they've accepted, and
  // there's none for an invitation that an earlier release sent.
  pub inviters: store.Table<Text, Text> = store.Table(),
}

pub State is store.Tables

pub const database = saved_state.Database<State>.new()

// Users sign in with an email address that they've shown is theirs. Their session is in a cookie.
pub const store_options: saved_state.Options = saved_state.Options {
  members: members.Options {
    token_transport: :cookie,
    names: :confirmed_emails,
    // So that an admin who leaves can be removed by another.
    top_role: Role.admin.rank(),
  },
}

pub State is saved_state.Stored {
  keeps_members = true
  keeps_jobs = true
  staff_role = Role.librarian.rank()  // The lowest rank for an export that takes `Staff`.

  fn add_to_change(_before: State, edit after: State, edit tx: saved_state.Tx) {
    claim after.has_the_contests_of(old after)

    for given in tx.members.new_roles() { after.note_role(given.id, given.role) }
  }

  // This runs after every change, whichever mutation, job or sign-up made it. If a rule is broken,
  // nothing is saved.
  fn rules(before: State, after: State, edit tx: saved_state.Tx) {
    State {
      names,
      challenges,
      books,
      objections,
      change_objections,
      strikes,
      confirmed,
      librarians,
      inviters,
    } = after

    user_id = copy tx.user_id
    is_librarian = tx.role >= Role.librarian.rank()

    only_own_name = names.all_changes(before.names, (member_id, _, _) => member_id == tx.user_id)
    tx.guard_rule("only a librarian can set someone else's name", only_own_name or is_librarian)

    own_invitations = inviters.all_changes(
      before.inviters,
      (_, _, now) => is_librarian and (now is none or now == user_id),
    )
    tx.guard_rule("only a librarian sends an invitation, and in their own name", own_invitations)

    only_librarians = challenges.all_changes(before.challenges, (_, _, _) => is_librarian)
    kept_librarians = tx.keeps_rule("only a librarian can change a challenge", only_librarians)
    proved require kept_librarians

    in_order =
      challenges.all_changes(before.challenges, (_, was, now) => rules.stages_in_order(was, now))
    kept_stages =
      tx.keeps_rule("a challenge is never a draft again, nor changed while it's closed", in_order)
    proved require kept_stages

    follows_roles = librarians.all_changes(before.librarians, (id, _, now) => {
      (now is not none)
        == (tx.members.get(id) is some(member) and member.role >= Role.librarian.rank())
    })

    tx.guard_rule("the list of librarians follows their accounts", follows_roles)

    are_recorded = challenges.all_changes(before.challenges, (_, was, now) => {
      was?.stage == :closed
        or now?.stage != :closed
        or now?.librarians_at_close == before.librarians.all().keys()
    })

    kept_record = tx.keeps_rule("closing a challenge records who the librarians are", are_recorded)
    proved require kept_record

    while_open = books.all_changes(
      before.books,
      (_, was, now) => before.is_open_for(was) and before.is_open_for(now),
    )
    kept_open = tx.keeps_rule("books change only while their challenge is open", while_open)
    proved require kept_open

    own_books = books.all_changes(before.books, (_, was, now) => {
      rules.only_reader_edits(was, now, user_id)
        or (is_librarian and rules.clears_junk(was, now, tx.members))
    })

    kept_own_books =
      tx.keeps_rule("only its reader can log, edit or remove a book, apart from junk", own_books)
    proved require kept_own_books

    by_another =
      books.all_changes(before.books, (_, was, now) => rules.approved_by_another(was, now, user_id))
    kept_by_another =
      tx.keeps_rule("nobody approves their own book, or in another's name", by_another)
    proved require kept_by_another

    may_judge = is_librarian or before.confirmed.has(user_id)
    by_judge = books.all_changes(
      before.books,
      (_, was, now) => not rules.is_verdict(was, now) or (may_judge and now?.reader_id != user_id),
    )
    kept_judges = tx.keeps_rule(
      "only a librarian or a confirmed member decides on a book, and never their own",
      by_judge,
    )
    proved require kept_judges

    by_librarian = confirmed.all_changes(before.confirmed, (_, _, _) => is_librarian)
    kept_confirmed = tx.keeps_rule("only a librarian confirms a member, or undoes it", by_librarian)
    proved require kept_confirmed

    is_fresh =
      books.all_changes(before.books, (_, was, now) => rules.approval_is_fresh(was, now, user_id))
    kept_fresh = tx.keeps_rule("changing a book's ticks needs fresh approval", is_fresh)
    proved require kept_fresh

    stands =
      books.all_changes(before.books, (_, was, now) => rules.approval_stands(was, now, user_id))
    kept_approvals = tx.keeps_rule(
      "only its reader or a librarian can undo a book's approval",
      stands or is_librarian,
    )
    proved require kept_approvals

    stays_back = books.all_changes(before.books, (_, was, now) => {
      rules.objection_stands(was, now, user_id)
        or (is_librarian and rules.clears_junk(was, now, tx.members))
    })

    kept_back = tx.keeps_rule(
      "only its reader can alter a book or a change that was sent back, apart from junk",
      stays_back,
    )
    proved require kept_back

    own_reasons = objections.all_changes(
      before.objections,
      (id, was, _) => was is none or was?.owner == user_id or not books.has(id),
    )
    tx.guard_rule("while a book stays, only its reader can erase why it was sent back", own_reasons)

    own_change_reasons = change_objections.all_changes(
      before.change_objections,
      (id, was, _) => was is none
        or was?.owner == user_id
        or (is_librarian and rules.clears_junk(before.books.get(id), books.get(id), tx.members)),
    )
    tx.guard_rule(
      "while a book stays, only its reader can erase why its change was sent back",
      own_change_reasons,
    )

    own_strikes = strikes.all_changes(
      before.strikes,
      (id, was, _) => was is none or was?.owner == user_id or not books.has(id),
    )
    tx.guard_rule("while a book stays, only its reader can erase its strike", own_strikes)

    // A unique index would stop a release from starting if it saw two saved titles as the same,
    // where an earlier one hadn't.
    logged_once = books.all_changes(before.books, (_, was, now) => {
      book = now else return true
      book.identities().all(
        identity => books.count_by(it => it.identity, identity) == 1
          or (was is some(previous) and previous.identities().has(identity))
      )
    })

    tx.guard_rule("nobody logs the same book twice in a challenge", logged_once)

    same_wording = challenges.all_changes(before.challenges, (id, was, now) => {
      previous = was else return true
      previous.prompts.all(
        prompt => not after.is_ticked(id, prompt.id) or rules.has_wording(now, prompt)
      )
    })

    tx.guard_rule("a prompt that's ticked keeps its wording", same_wording)

    // Only the tests that break a rule on purpose skip the proof.
    if not tx.skips_proof {
      proved require if before.is_valid() { same_wording }
      proved require if before.is_valid() { after.is_valid() }
    }
  }

  // These are true of all the rows, so a new release tests them as it starts too.
  fn invariants(before: State, after: State, edit checks: saved_state.Checks) {
    State { challenges, books, objections, change_objections, strikes, .. } = after

    // Two prompts with one id would both show the same book.
    ids_differ = challenges.all_changes(before.challenges, (_, _, now) => {
      rules.prompt_ids_differ(now else return true)
    })

    checks.guard_rule("each prompt has an id of its own", ids_differ)

    books_belong = books.all_changes(before.books, (_, _, now) => {
      book = now else return true
      challenges.get(book.challenge_id) is some(challenge) and rules.belongs_in(challenge, book)
    })

    checks.guard_rule("a book has its challenge's prompts, and is within its dates", books_belong)

    none_left_out = challenges.all_changes(before.challenges, (id, _, now) => {
      logged = books.all_with_key(it => it.challenge, id).values()
      logged.all(book => now is some(challenge) and rules.belongs_in(challenge, book))
    })

    checks.guard_rule("no change to a challenge leaves out one of its books", none_left_out)

    objections_match = books.all_changes(before.books, (id, _, _) => after.objection_matches(id))
      and objections.all_changes(before.objections, (id, _, _) => after.objection_matches(id))
    checks.guard_rule(
      "a reader has an objection just while their book is sent back",
      objections_match,
    )

    change_objections_match = books.all_changes(
      before.books,
      (id, _, _) => after.change_objection_matches(id),
    )
      and change_objections.all_changes(
        before.change_objections,
        (id, _, _) => after.change_objection_matches(id),
      )
    checks.guard_rule(
      "a change that's sent back has a reason, which lasts only while it or its book is",
      change_objections_match,
    )

    strikes_match = books.all_changes(before.books, (id, _, _) => after.strike_matches(id))
      and strikes.all_changes(before.strikes, (id, _, _) => after.strike_matches(id))
    checks.guard_rule(
      "a strike belongs to its book's reader, and goes with the book",
      strikes_match,
    )

    proved require if before.is_valid() and checks.have_passed() { after.is_valid() }
  }
}

// Every change keeps this true, and a release starts only on rows of which it is.
pub spec fn State.is_valid(self) -> Bool {
  (every id: Text {
    if @challenges.row(id) is some(challenge) { rules.has_sound_ids(challenge) }
  })
    and every id: Text {
      if @books.row(id) is some(book) {
        @challenges.row(book.challenge_id) is some(challenge) and rules.belongs_in(challenge, book)
      }
    }
}

// No book and no challenge differs, and those alone decide scores and a closed challenge's places.
pub spec fn State.has_the_contests_of(self, other: State) -> Bool {
  identical(@books, other.books) and identical(@challenges, other.challenges)
}

// The book as it counts, if it does.
pub spec fn State.approved_version(self, book_id: Text) -> Book? {
  if @books.row(book_id) is some(book) and book.status is :approved(_) {
    Book { ..book, change: none }
  } else {
    none
  }
}

// The same books count, in the same versions. Only their notes and their changes may differ.
pub spec fn State.counts_the_books_of(self, other: State) -> Bool {
  every id: Text { @counted(id) == other.counted(id) }
}

spec fn State.counted(self, book_id: Text) -> Book? {
  if @approved_version(book_id) is some(book) { Book { ..book, note: "" } } else { none }
}

// The only book that differs is still approved, in the same place, and has lost no tick.
pub spec fn State.only_adds_ticks_to(self, before: State, book_id: Text) -> Bool {
  @books.differs_only_at(before.books, book_id)
    and before.books.row(book_id) is some(was)
    and @books.row(book_id) is some(now)
    and was.status is :approved(first)
    and now.status is :approved(latest)
    and (now.challenge_id, now.reader_id, latest.id) == (was.challenge_id, was.reader_id, first.id)
    and every id in was.reading.ticks { now.reading.ticks.has(id) }
}

pub proof fn new_state_is_valid() { claim State {}.is_valid() }

fn State.is_open_for(self, book: Book?) -> Bool {
  saved = book else return true
  @challenges.get(saved.challenge_id)?.stage == :open
}

fn State.objection_matches(self, book_id: Str) -> Bool {
  if @books.get(book_id) is some(book) and book.status is :sent_back {
    @objections.get(book_id)?.owner == book.reader_id
  } else {
    not @objections.has(book_id)
  }
}

// If a librarian then sends back the book itself, the change is made, and the reader still needs to
// know what was wrong with it.
fn State.change_objection_matches(self, book_id: Str) -> Bool {
  book = @books.get(book_id)
  is_sent_back = book?.change?.is_sent_back == true
  objection = @change_objections.get(book_id) else return not is_sent_back
  book?.reader_id == objection.owner and (is_sent_back or book?.status == :sent_back)
}

fn State.strike_matches(self, book_id: Str) -> Bool {
  strike = @strikes.get(book_id) else return true
  @books.get(book_id)?.reader_id == strike.owner
}

// Erases all that approvers have told a book's reader.
pub fn State.forget_reasons(edit self, book_id: Str) {
  @objections.remove(book_id)
  @change_objections.remove(book_id)
  @strikes.remove(book_id)
}

pub fn State.note_role(edit self, user_id: Str, rank: Int) {
  if rank >= Role.librarian.rank() {
    @librarians.put(user_id, ())
  } else {
    @librarians.remove(user_id)
  }
}

pub fn State.is_ticked(self, challenge_id: Str, prompt_id: Int) -> Bool {
  @count_ticked(challenge_id, prompt_id) > 0
}

pub fn State.count_ticked(self, challenge_id: Str, prompt_id: Int) -> Int {
  @books.count_by(it => it.tick, (challenge_id, prompt_id))
}

pub fn State.has_books(self, challenge_id: Str) -> Bool {
  @books.count_by(it => it.challenge, challenge_id) > 0
}

pub fn State.count_waiting(self, challenge_id: Str) -> Int {
  @books.count_by(it => it.waiting, challenge_id)
}
