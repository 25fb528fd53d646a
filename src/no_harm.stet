// Proves that approving a book or more ticks does no harm to anyone's card, as the server sends it,
// and that only approved versions decide a card. Nothing calls this code.
import server/backend { User }
import ../share/matching
import ./access { are_all_approved }
import ./cards { Card }
import ./scoring { Approved, ticks_of }
import ./state { State }

pub proof fn an_approval_harms_no_card(
  before: State,
  after: State,
  book_id: Text,
  viewer: User,
  challenge_id: Text,
  reader_id: Text?,
) {
  require adds_an_approval(before, after, book_id)
  claim if cards.get(viewer, before, challenge_id, reader_id) returns was
      and cards.get(viewer, after, challenge_id, reader_id) returns now {
    is_no_worse(was, now)
  }

  if cards.get(viewer, before, challenge_id, reader_id) returns was
      and cards.get(viewer, after, challenge_id, reader_id) returns now {
    whose = reader_id else viewer.id
    prove every earlier: List<Approved> {
      every later: List<Approved> {
        if was.is_right(before, challenge_id, whose, earlier)
            and now.is_right(after, challenge_id, whose, later) {
          is_no_worse(was, now)
        }
      }
    } by {
      earlier_books_come_first(before, after, book_id, challenge_id, whose, earlier, later)
      matching.later_books_change_no_point(ticks_of(earlier), ticks_of(later))
      matching.best_score_never_falls(ticks_of(earlier), ticks_of(later), was.score, now.score)
    }
  }
}

// So asking for a change, withdrawing it and sending it back alter no card. Nor do confirming a
// member, changing a role and clearing junk.
pub proof fn only_approved_versions_decide_a_card(
  before: State,
  after: State,
  viewer: User,
  challenge_id: Text,
  whose: Text,
) {
  require after.counts_the_books_of(before) and approval_ids_differ(before)

  spec has_same_prompts = identical(after.challenges, before.challenges)
  claim if cards.get(viewer, before, challenge_id, whose) returns was
      and cards.get(viewer, after, challenge_id, whose) returns now {
    is_unaltered(was, now, has_same_prompts)
  }

  if cards.get(viewer, before, challenge_id, whose) returns was
      and cards.get(viewer, after, challenge_id, whose) returns now {
    prove every earlier: List<Approved> {
      every later: List<Approved> {
        if was.is_right(before, challenge_id, whose, earlier)
            and now.is_right(after, challenge_id, whose, later) {
          is_unaltered(was, now, has_same_prompts)
        }
      }
    } by {
      the_same_books_count(before, after, challenge_id, whose, earlier, later)
      prove identical(ticks_of(later), ticks_of(earlier))
      matching.best_score_never_falls(ticks_of(earlier), ticks_of(later), was.score, now.score)
      matching.best_score_never_falls(ticks_of(later), ticks_of(earlier), now.score, was.score)
    }
  }
}

spec fn is_unaltered(was: Card, now: Card, has_same_prompts: Bool) -> Bool {
  now.score == was.score
    and (if has_same_prompts { now.squares == was.squares })
    and now.books.size == was.books.size
    and every number, book in was.books {
      now.books[number].review.id == book.review.id
        and now.books[number].review.reading == book.review.reading
        and now.spares.has(number) == was.spares.has(number)
    }
}

// So approving a change that drops no tick never lowers a score.
pub proof fn added_ticks_lower_no_score(
  before: State,
  after: State,
  book_id: Text,
  viewer: User,
  challenge_id: Text,
  whose: Text,
) {
  require after.only_adds_ticks_to(before, book_id) and approval_ids_differ(before)
  claim if cards.get(viewer, before, challenge_id, whose) returns was
      and cards.get(viewer, after, challenge_id, whose) returns now {
    now.score >= was.score
  }

  if cards.get(viewer, before, challenge_id, whose) returns was
      and cards.get(viewer, after, challenge_id, whose) returns now {
    prove every earlier: List<Approved> {
      every later: List<Approved> {
        if was.is_right(before, challenge_id, whose, earlier)
            and now.is_right(after, challenge_id, whose, later) {
          now.score >= was.score
        }
      }
    } by {
      the_same_books_count(before, after, challenge_id, whose, earlier, later)
      prove every number, approved in earlier {
        every tick in approved.book.reading.ticks { later[number].book.reading.ticks.has(tick) }
      }

      matching.more_ticks_never_lower_the_score(
        ticks_of(earlier),
        ticks_of(later),
        was.score,
        now.score,
      )
    }
  }
}

spec fn approval_ids_differ(db: State) -> Bool {
  every id: Text {
    if approval_id(db, id) is some(given) {
      every other_id: Text { other_id == id or approval_id(db, other_id) != given }
    }
  }
}

// The same books are approved, on the same cards and in the same order.
spec fn keeps_the_order(before: State, after: State) -> Bool {
  every id: Text {
    approval_id(after, id) == approval_id(before, id)
      and if approval_id(before, id) is not none {
        after.books.row(id)?.challenge_id == before.books.row(id)?.challenge_id
          and after.books.row(id)?.reader_id == before.books.row(id)?.reader_id
      }
  }
}

proof fn the_same_books_count(
  before: State,
  after: State,
  challenge_id: Text,
  reader_id: Text,
  earlier: [Approved],
  later: [Approved],
) {
  require keeps_the_order(before, after) and approval_ids_differ(before)
  require are_all_approved(earlier, before, challenge_id, reader_id)
  require are_all_approved(later, after, challenge_id, reader_id)
  claim later.size == earlier.size and begins_with(later, earlier, earlier.size)

  prove every book in earlier { approval_id(after, book.id) == book.approval.id }
  prove every book in later { approval_id(before, book.id) == book.approval.id }
  prove every book in earlier { is_among(later, book) }
  prove every book in later { is_among(earlier, book) }

  sorted_lists_begin_alike(earlier, later, earlier.size)
  prove later.size == earlier.size or is_among(earlier, later[earlier.size])
}

// The score is no lower, and each earlier book is still there, and is a spare only if it was one.
spec fn is_no_worse(was: Card, now: Card) -> Bool {
  now.score >= was.score and now.books.size >= was.books.size and every number, book in was.books {
    now.books[number].review.id == book.review.id
      and now.spares.has(number) == was.spares.has(number)
  }
}

// The only book that differs has been approved. That the approvals' ids all differ, and that the
// new one sorts last, is what `tx.new_id` promises.
spec fn adds_an_approval(before: State, after: State, book_id: Text) -> Bool {
  after.books.differs_only_at(before.books, book_id)
    and approval_id(before, book_id) is none
    and approval_ids_differ(before)
    and approval_id(after, book_id) is some(newest)
    and every id: Text {
      if approval_id(before, id) is some(earlier) { earlier < newest }
    }
}

spec fn approval_id(db: State, book_id: Text) -> Text? {
  if db.books.row(book_id) is some(book) and book.status is :approved(approval) {
    approval.id
  } else {
    none
  }
}

// They're one book with one place in the order, though perhaps in different versions.
spec fn is_same_book(one: Approved, other: Approved) -> Bool {
  one.id == other.id and one.approval.id == other.approval.id
}

spec fn is_among(books: [Approved], book: Approved) -> Bool {
  any other in books { is_same_book(other, book) }
}

spec fn begins_with(later: [Approved], earlier: [Approved], count: Int) -> Bool {
  0 <= count <= min(earlier.size, later.size)
    and every i in 0..count { is_same_book(later[i], earlier[i]) }
}

proof fn earlier_books_come_first(
  before: State,
  after: State,
  book_id: Text,
  challenge_id: Text,
  reader_id: Text,
  earlier: [Approved],
  later: [Approved],
) {
  require adds_an_approval(before, after, book_id)
  require are_all_approved(earlier, before, challenge_id, reader_id)
  require are_all_approved(later, after, challenge_id, reader_id)
  claim begins_with(later, earlier, earlier.size)

  prove every book in earlier { after.books.row(book.id) == book.book }

  sorted_lists_begin_alike(earlier, later, earlier.size)
}

proof fn sorted_lists_begin_alike(earlier: [Approved], later: [Approved], count: Int) {
  require 0 <= count <= earlier.size
  require scoring.is_in_order(earlier) and earlier.all_distinct(book => book.approval.id)
  require scoring.is_in_order(later) and scoring.has_no_repeats(later)
  require every book in earlier { is_among(later, book) }
  require every book in later {
    is_among(earlier, book) or every other in earlier { other.approval.id < book.approval.id }
  }

  claim begins_with(later, earlier, count)

  if count > 0 {
    last = count - 1
    sorted_lists_begin_alike(earlier, later, last)

    // Each list's next book is still to come in the other, so neither was approved first.
    prove (any j in last..later.size { is_same_book(later[j], earlier[last]) })
      and any i in last..earlier.size { is_same_book(earlier[i], later[last]) }
  }
}
