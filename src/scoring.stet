// Turns a reader's saved books into their card. No card or score is ever saved, so none can be out
// of date.
import ../share/matching { Matching }
import ./saved/book { Approval, Book }

pub data Approved { id: Text, book: Book, approval: Approval }

// Gives the approved books in the order that they go on the card, so that the latest approval only
// ever adds to the end.
pub fn approved_in_order(books: [(Text, Book)]) -> List<Approved> {
  claim every approved in result { approved.book.status == :approved(approved.approval) }
  claim result.size == books.count(((_, book)) => book.status is :approved(_))

  // Each approved book is there exactly once, under its own id.
  claim is_permutation(
    result.map(approved => (approved.id, approved.book)),
    books.filter(((_, book)) => book.status is :approved(_)),
  )
  claim every i in 1..result.size { result[i - 1].approval.id <= result[i].approval.id }

  var found = List<Approved>()
  for (id, book) in books {
    if book.status is :approved(approval) { found.push(Approved { id, book, approval }) }
  }

  found.sort_by(approved => approved.approval.id[..])
  found
}

// A book's number in the Matching is its position in `books`.
pub fn arrange(books: [Approved]) -> Matching {
  claim result.ticks == books.map(approved => approved.book.reading.ticks)

  matching.arrange(books.map(approved => approved.book.reading.ticks))
}
