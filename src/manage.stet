// What librarians do to a challenge. An export that takes `Staff` refuses everyone else.
import calls { Edit, Seen }
import time
import server/backend { Staff, Tx, User }
import ./access
import ./saved/book { Book }
import ./saved/challenge { Challenge, Details, Prompt, Stage }
import ./state { State }

// What a librarian sees. Opening, closing and deleting are refused if any of it has changed since.
pub data Managed {
  details: Details,
  stage: Stage,
  prompts: List<Prompt>,
  waiting_count: Int,
  may_delete: Bool,
}

export query get(librarian: Staff, db: State, id: Text) -> Managed {
  shown(db, id, access.challenge_to_manage(db, librarian, id))
}

fn shown(db: State, id: Str, saved: Challenge) -> Managed {
  Managed {
    details: saved.details,
    stage: saved.stage,
    prompts: saved.prompts,
    waiting_count: db.count_waiting(id),
    may_delete: saved.stage != :closed and not db.has_books(id),
  }
}

spec fn Managed.is_current(self, db: State, id: Str) -> Bool {
  db.challenges.row(id) is some(saved)
    and (saved.details, saved.stage, saved.prompts) == (@details, @stage, @prompts)
}

export mutation create(_: Staff, edit db: State, edit tx: Tx, details: Details) -> Text {
  check_days(details)
  id = tx.new_id()
  db.challenges.insert(id, Challenge { details })
  id
}

export mutation update(
  librarian: Staff,
  edit db: State,
  id: Text,
  change: Edit<Details>,
) -> Details {
  saved = access.challenge_to_edit(db, librarian, id)
  details = change.over(saved.details)
  check_days(details)
  check_covers(details, access.finishing_days(db, librarian, id))
  db.challenges.put(id, Challenge { ..saved, details })
  details
}

// Opens a draft, or reopens a closed challenge.
export mutation open(librarian: Staff, edit db: State, id: Text, seen: Seen<Managed>) {
  claim if succeeds { seen.value.is_current(old db, id) }

  saved = access.challenge_to_manage(db, librarian, id)
  seen.check_unchanged(shown(db, id, saved))
  if saved.prompts.is_empty() {
    fail calls.invalid("Add a prompt before you open the challenge.")
  }

  db.challenges.put(id, Challenge { ..saved, stage: :open })
}

// Books that still wait for approval won't count, so the librarian has to have seen how many do.
export mutation close(librarian: Staff, edit db: State, id: Text, seen: Seen<Managed>) {
  claim if succeeds { seen.value.is_current(old db, id) }

  saved = access.challenge_to_manage(db, librarian, id)
  if saved.stage is :draft { fail calls.invalid("This challenge hasn't been opened yet.") }
  seen.check_unchanged(shown(db, id, saved))
  if saved.stage is :closed { return }
  librarians_at_close = db.librarians.all().keys()
  db.challenges.put(id, Challenge { ..saved, stage: :closed, librarians_at_close })
}

export mutation delete(librarian: Staff, edit db: State, id: Text, seen: Seen<Managed>) {
  claim if succeeds { seen.value.is_current(old db, id) }

  // The proof that a ticked prompt keeps its wording uses this.
  claim if succeeds {
    every prompt_id: Int { not db.is_ticked(id, prompt_id) }
  }

  saved = access.challenge_to_edit(db, librarian, id)
  seen.check_unchanged(shown(db, id, saved))
  if db.has_books(id) {
    fail calls.invalid("Readers have logged books here, so close the challenge instead.")
  }

  db.challenges.remove(id)
}

// This takes no `Seen`, since the librarian isn't shown which books will go.
export mutation clear_junk(librarian: Staff, edit db: State, edit tx: Tx, id: Text) {
  claim succeeds == ((old db).challenges.row(id)?.stage == :open)
  claim identical(db.challenges, (old db).challenges)

  claim if succeeds { db.counts_the_books_of(old db) }

  // All of the junk goes, every approved version stays, and no other book changes.
  claim if succeeds {
    every book_id: Text {
      if access.is_junk(old db, (old tx).members, id, book_id) {
        db.books.row(book_id) == (old db).approved_version(book_id)
          and db.objections.row(book_id) is none
          and db.change_objections.row(book_id) is none
      } else {
        db.books.row(book_id) == (old db).books.row(book_id)
      }
    }
  }

  _ = access.open_challenge(db, User.of_staff(librarian), id)
  junk = access.junk_ids(db, librarian, tx.members, id)
  for done, book_id in junk {
    invariant every other_id: Text {
      if junk[..done].has(other_id) {
        db.books.row(other_id) == (old db).approved_version(other_id)
          and db.objections.row(other_id) is none
          and db.change_objections.row(other_id) is none
      } else {
        db.books.row(other_id) == (old db).books.row(other_id)
      }
    }

    if db.books.get(book_id) is some(book) and book.status is :approved(_) {
      db.books.put(book_id, Book { ..book, change: none })
    } else {
      db.books.remove(book_id)
    }

    db.forget_reasons(book_id)
  }
}

fn check_days(details: Details) {
  if details.last_day < details.first_day {
    fail calls.invalid("The last day can't come before the first.", field: "last_day")
  }
}

fn check_covers(details: Details, days: [time.Date]) {
  if days.any(day => day < details.first_day) {
    fail calls.invalid(
      "Someone has logged a book that they finished before that.",
      field: "first_day",
    )
  }

  if days.any(day => day > details.last_day) {
    fail calls.invalid(
      "Someone has logged a book that they finished after that.",
      field: "last_day",
    )
  }
}
