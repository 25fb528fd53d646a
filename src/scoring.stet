// Turns a reader's saved books into their card. No card or score is ever saved, so none can be out
// of date.
import ../share/matching { Arrangement, Matching }
import ./saved/book { Approval, Book }
import ./saved/challenge { Prompt }

pub data Approved { id: Text, book: Book, approval: Approval }

pub spec fn has_no_repeats(books: [Approved]) -> Bool {
  every j, later in books {
    every i in 0..j { books[i].id != later.id }
  }
}

pub spec fn is_in_order(books: [Approved]) -> Bool {
  every j, later in books {
    every i in 0..j { books[i].approval.id <= later.approval.id }
  }
}

// Gives the approved books in the order that they go on the card, so that the latest approval only
// ever adds to the end.
pub fn approved_in_order(books: [(Text, Book)]) -> List<Approved> {
  claim every approved in result { approved.book.status == :approved(approved.approval) }
  claim result.size == books.count(((_, book)) => book.status is :approved(_))

  // Each approved book is there exactly once, under its own id.
  claim is_permutation(
    result.map(approved => (approved.id, approved.book)),
    books.filter(((_, book)) => book.status is :approved(_)),
  )
  claim every (id, book) in books {
    if book.status is :approved(_) {
      any approved in result { approved.id == id }
    }
  }

  claim if books.all_distinct(((id, _)) => id) { has_no_repeats(result) }
  claim is_in_order(result)

  var found = List<Approved>()
  for (id, book) in books {
    if book.status is :approved(approval) { found.push(Approved { id, book, approval }) }
  }

  found.sort_by(approved => approved.approval.id[..])
  found
}

// Gives each reader's books, by their id.
pub fn by_reader(books: [Approved]) -> Map<Text, List<Approved>> {
  claim every reader_id, own in result { not own.is_empty() and are_own(own, books, reader_id) }
  claim every approved in books { result.has(approved.book.reader_id) }

  books.group_by(approved => approved.book.reader_id)
}

// `own` has just this reader's part of `books`, and adds no repeat and no disorder.
pub spec fn are_own(own: [Approved], books: [Approved], reader_id: Str) -> Bool {
  (every approved in own {
    approved.book.reader_id == reader_id and any other in books { identical(other, approved) }
  })
    and (every approved in books {
      if approved.book.reader_id == reader_id {
        any other in own { other.id == approved.id }
      }
    })
    and (if has_no_repeats(books) { has_no_repeats(own) })
    and if is_in_order(books) { is_in_order(own) }
}

pub spec fn ticks_of(books: [Approved]) -> [List<Int>] {
  books.map(approved => approved.book.reading.ticks)
}

// The prompts' ids all differ, and each tick is one of them. `State.invariants` sees to both.
pub spec fn fit_together(prompts: [Prompt], books: [Approved]) -> Bool {
  prompts.all_distinct(prompt => prompt.id) and every approved in books {
    every id in approved.book.reading.ticks {
      any prompt in prompts { prompt.id == id }
    }
  }
}

pub proof fn every_point_has_a_square(prompts: [Prompt], books: [Approved], filled: Arrangement) {
  require matching.is_allowed(ticks_of(books), filled)
  claim if fit_together(prompts, books) {
    prompts.count(prompt => filled.has(prompt.id)) == filled.size
  }

  // The filled squares and the filled ids pair off, so neither outnumbers the other.
  if fit_together(prompts, books) {
    shown = prompts.filter(prompt => filled.has(prompt.id))
    pigeonhole(shown, prompt => prompt.id, filled.keys())
    prove every id, _ in filled {
      any prompt in prompts { prompt.id == id }
    }

    pigeonhole(filled.keys(), id => id, shown.map(prompt => prompt.id))
  }
}

// A book's number in the Matching is its position in `books`.
pub fn arrange(books: [Approved]) -> Matching {
  claim result.ticks == ticks_of(books)
  claim identical(result, matching.arrange(ticks_of(books)))
  claim matching.is_best_score(ticks_of(books), result.filled.size)
  claim every number in 0..books.size {
    matching.is_placed(result.filled, number) == matching.adds_a_point(ticks_of(books), number)
  }

  matching.arrange(books.map(approved => approved.book.reading.ticks))
}
