// Shows a librarian the books that hold each prompt in place. In each export, `id` is the
// challenge's.
import calls { Seen }
import fields
import server/backend { Staff }
import ./access
import ./account
import ./prompts
import ./saved/book { Book, Reading }
import ./saved/challenge { Prompt }
import ./state { State }

pub data Count { prompt_id: Int, books: Int }

// These are kept out of `manage.Managed`, so that a new count alone doesn't make closing out of
// date. Gaining a first book or losing the last still does, since that changes `may_delete`.
export query counts(librarian: Staff, db: State, id: Text) -> List<Count> {
  claim if db.challenges.row(id) is some(saved) {
    succeeds and result.map(count => count.prompt_id) == saved.prompts.map(prompt => prompt.id)
  }

  claim if succeeds {
    every count in result { (count.books == 0) == is_free(db, id, count.prompt_id) }
  }

  access.challenge_to_manage(db, librarian, id).prompts
    .map(prompt => Count { prompt_id: prompt.id, books: db.count_ticked(id, prompt.id) })
}

// No version of any book has this tick, whatever has become of it.
spec fn is_free(db: State, id: Text, prompt_id: Int) -> Bool {
  every book_id: Text {
    if db.books.row(book_id) is some(book) and book.challenge_id == id {
      not book.reading.ticks.has(prompt_id) and book.change?.reading.ticks.has(prompt_id) != true
    }
  }
}

// A prompt that says "Not ticked yet" can be removed from an open challenge, unless it's the only
// one. Nothing calls this.
pub fn an_unticked_prompt_can_go(
  librarian: Staff,
  edit db: State,
  id: Text,
  seen: Seen<Prompt>,
) -> ProofOnly<Bool> fails nothing {
  claim result

  saved = db.challenges.get(id) else return proof_only(true)
  shown = counts(librarian, db, id) catch _ { return proof_only(false) }
  if saved.stage is :open
      and saved.prompts.size > 1
      and saved.prompt(seen.value.id) == seen.value
      and shown.has(Count { prompt_id: seen.value.id, books: 0 }) {
    prompts.remove(librarian, edit db, id, seen) catch _ { return proof_only(false) }
  }

  proof_only(true)
}

pub type Position = approved | waiting | sent_back | change_waiting | change_sent_back

// The version of a book that has the tick, which is the approved one if both do.
pub data Line { book_id: Text, reader: Text, title: Text, author: Text, position: Position }

pub Line is fields.Fields

// `lines` is one page out of `total`. Another `left_out` books hold the prompt too, but only their
// readers may see them.
pub data Holders { lines: List<Line>, total: Int, page_size: Int, left_out: Int }

const page_size = 20

// Pages are numbered from 1, and any that's past the end gives the last.
export query list(librarian: Staff, db: State, id: Text, prompt_id: Int, page: Int = 1) -> Holders {
  claim if succeeds {
    every shown in result.lines {
      db.books.row(shown.book_id) is some(book)
        and book.challenge_id == id
        and shown.is_true_to(book, prompt_id)
        and (shown.position is not :sent_back | :change_sent_back or book.reader_id == librarian.id)
    }
  }

  _ = access.challenge_to_manage(db, librarian, id)
  books = access.books_holding(db, librarian, id, prompt_id)
  last_page = max(books.size.ceil_div(page_size), 1)
  start = (page.clamp(1, last_page) - 1) * page_size
  on_page = books[start..min(start + page_size, books.size)]
  Holders {
    lines: on_page.map(((book_id, book)) => line(db, book_id, book, prompt_id)),
    total: books.size,
    page_size,
    left_out: db.count_ticked(id, prompt_id) - books.size,
  }
}

fn line(db: State, book_id: Str, book: Book, prompt_id: Int) -> Line {
  position: Position = match book.status {
    :waiting => :waiting
    :sent_back => :sent_back
    :approved(_) if book.reading.ticks.has(prompt_id) => :approved
    :approved(_) if book.has_waiting_change() => :change_waiting
    :approved(_) => :change_sent_back
  }

  reading = if position is :approved { book.reading } else { book.latest() }
  reader = account.name_of(db, book.reader_id)
  Line { book_id, reader, title: reading.title, author: reading.author, position }
}

spec fn Line.is_true_to(self, book: Book, prompt_id: Int) -> Bool {
  match @position {
    :approved => book.status is :approved(_) and @gives(book.reading, prompt_id)
    :waiting => book.status is :waiting and @gives(book.reading, prompt_id)
    :sent_back => book.status is :sent_back and @gives(book.reading, prompt_id)
    :change_waiting | :change_sent_back => book.change is some(change)
      and change.is_sent_back == (@position is :change_sent_back)
      and @gives(change.reading, prompt_id)
      and not book.reading.ticks.has(prompt_id)
  }
}

spec fn Line.gives(self, version: Reading, prompt_id: Int) -> Bool {
  @title == version.title and @author == version.author and version.ticks.has(prompt_id)
}
