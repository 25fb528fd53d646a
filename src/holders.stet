// Shows a librarian the books that hold each prompt in place. In each export, `id` is the
// challenge's.
import fields
import extra/data_table { Query }
import server/backend { Staff }
import ./access
import ./account
import ./saved/book { Book }
import ./state { State }

pub data Count { prompt_id: Int, books: Int }

// These are kept out of `manage.Managed`, so that a new count doesn't make closing out of date.
export query counts(librarian: Staff, db: State, id: Text) -> List<Count> {
  access.challenge_to_manage(db, librarian, id).prompts
    .map(prompt => Count { prompt_id: prompt.id, books: db.count_ticked(id, prompt.id) })
}

pub type Position = approved | waiting | sent_back | change_waiting | change_sent_back

// The version of a book that has the tick, which is the approved one if both do.
pub data Line { book_id: Text, reader: Text, title: Text, author: Text, position: Position }

pub Line is fields.Fields

// `lines` is one page out of `total`. Another `left_out` books hold the prompt too, but only their
// readers may see them.
pub data Holders { lines: List<Line>, total: Int, page_size: Int, left_out: Int }

const page_size = 20

// Pages are numbered from 1, and any that's past the end gives the last.
export query list(librarian: Staff, db: State, id: Text, prompt_id: Int, page: Int = 1) -> Holders {
  _ = access.challenge_to_manage(db, librarian, id)
  books = access.books_holding(db, librarian, id, prompt_id)
  on_page = Query { page, page_size }.page_of(books).rows
  Holders {
    lines: on_page.map(((book_id, book)) => line(db, book_id, book, prompt_id)),
    total: books.size,
    page_size,
    left_out: db.count_ticked(id, prompt_id) - books.size,
  }
}

fn line(db: State, book_id: Str, book: Book, prompt_id: Int) -> Line {
  position: Position = match book.status {
    :waiting => :waiting
    :sent_back => :sent_back
    :approved(_) if book.reading.ticks.has(prompt_id) => :approved
    :approved(_) if book.has_waiting_change() => :change_waiting
    :approved(_) => :change_sent_back
  }

  reading = if position is :approved { book.reading } else { book.latest() }
  reader = account.name_of(db, book.reader_id)
  Line { book_id, reader, title: reading.title, author: reading.author, position }
}
