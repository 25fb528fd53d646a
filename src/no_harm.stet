// Proves that approving a book does no harm to anyone's card, as the server sends it, and that
// only approved books decide a score. Nothing calls this code.
import server/backend { User }
import ../share/matching
import ./access { are_all_approved }
import ./cards { Card }
import ./scoring { Approved, ticks_of }
import ./state { State }

pub proof fn an_approval_harms_no_card(
  before: State,
  after: State,
  book_id: Text,
  viewer: User,
  challenge_id: Text,
  reader_id: Text?,
) {
  require adds_an_approval(before, after, book_id)
  claim if cards.get(viewer, before, challenge_id, reader_id) returns was
      and cards.get(viewer, after, challenge_id, reader_id) returns now {
    is_no_worse(was, now)
  }

  if cards.get(viewer, before, challenge_id, reader_id) returns was
      and cards.get(viewer, after, challenge_id, reader_id) returns now {
    whose = reader_id else viewer.id
    prove every earlier: List<Approved> {
      every later: List<Approved> {
        if was.is_right(before, challenge_id, whose, earlier)
            and now.is_right(after, challenge_id, whose, later) {
          is_no_worse(was, now)
        }
      }
    } by {
      earlier_books_come_first(before, after, book_id, challenge_id, whose, earlier, later)
      matching.later_books_change_no_point(ticks_of(earlier), ticks_of(later))
      matching.best_score_never_falls(ticks_of(earlier), ticks_of(later), was.score, now.score)
    }
  }
}

// So confirming a member, changing a role and clearing junk change no score.
pub proof fn only_approved_books_decide_a_score(
  before: State,
  after: State,
  viewer: User,
  challenge_id: Text,
  whose: Text,
) {
  require keeps_the_approvals(before, after)
  claim if cards.get(viewer, before, challenge_id, whose) returns was
      and cards.get(viewer, after, challenge_id, whose) returns now {
    now.score == was.score
  }

  if cards.get(viewer, before, challenge_id, whose) returns was
      and cards.get(viewer, after, challenge_id, whose) returns now {
    prove every earlier: List<Approved> {
      every later: List<Approved> {
        if was.is_right(before, challenge_id, whose, earlier)
            and now.is_right(after, challenge_id, whose, later) {
          now.score == was.score
        }
      }
    } by {
      the_same_books_count(before, after, challenge_id, whose, earlier, later)
      matching.best_score_never_falls(ticks_of(earlier), ticks_of(later), was.score, now.score)
      matching.best_score_never_falls(ticks_of(later), ticks_of(earlier), now.score, was.score)
    }
  }
}

// No approved book differs, and no two approvals share an id.
spec fn keeps_the_approvals(before: State, after: State) -> Bool {
  (every id: Text {
    if approval_id(before, id) is not none or approval_id(after, id) is not none {
      after.books.row(id) == before.books.row(id)
    }
  })
    and every id: Text {
      if approval_id(before, id) is some(given) {
        every other_id: Text { other_id == id or approval_id(before, other_id) != given }
      }
    }
}

proof fn the_same_books_count(
  before: State,
  after: State,
  challenge_id: Text,
  reader_id: Text,
  earlier: [Approved],
  later: [Approved],
) {
  require keeps_the_approvals(before, after)
  require are_all_approved(earlier, before, challenge_id, reader_id)
  require are_all_approved(later, after, challenge_id, reader_id)
  claim later == earlier

  prove every book in earlier { after.books.row(book.id) == book.book }
  prove every book in later { before.books.row(book.id) == book.book }
  prove every book in later { earlier.has(book) }

  sorted_lists_begin_alike(earlier, later, earlier.size)
  prove later.size == earlier.size or earlier.has(later[earlier.size])
}

// The score is no lower, and each earlier book is still there, and is a spare only if it was one.
spec fn is_no_worse(was: Card, now: Card) -> Bool {
  now.score >= was.score and now.books.size >= was.books.size and every number, book in was.books {
    now.books[number].review.id == book.review.id
      and now.spares.has(number) == was.spares.has(number)
  }
}

// The only book that differs has been approved. That the approvals' ids all differ, and that the
// new one sorts last, is what `tx.new_id` promises.
spec fn adds_an_approval(before: State, after: State, book_id: Text) -> Bool {
  after.books.differs_only_at(before.books, book_id)
    and approval_id(before, book_id) is none
    and approval_id(after, book_id) is some(newest)
    and every id: Text {
      if approval_id(before, id) is some(earlier) {
        earlier < newest
          and every other_id: Text { other_id == id or approval_id(before, other_id) != earlier }
      }
    }
}

spec fn approval_id(db: State, book_id: Text) -> Text? {
  if db.books.row(book_id) is some(book) and book.status is :approved(approval) {
    approval.id
  } else {
    none
  }
}

spec fn begins_with(later: [Approved], earlier: [Approved], count: Int) -> Bool {
  0 <= count <= min(earlier.size, later.size) and every i in 0..count { later[i] == earlier[i] }
}

proof fn earlier_books_come_first(
  before: State,
  after: State,
  book_id: Text,
  challenge_id: Text,
  reader_id: Text,
  earlier: [Approved],
  later: [Approved],
) {
  require adds_an_approval(before, after, book_id)
  require are_all_approved(earlier, before, challenge_id, reader_id)
  require are_all_approved(later, after, challenge_id, reader_id)
  claim begins_with(later, earlier, earlier.size)

  prove every book in earlier { after.books.row(book.id) == book.book }

  sorted_lists_begin_alike(earlier, later, earlier.size)
}

proof fn sorted_lists_begin_alike(earlier: [Approved], later: [Approved], count: Int) {
  require 0 <= count <= earlier.size
  require scoring.is_in_order(earlier) and earlier.all_distinct(book => book.approval.id)
  require scoring.is_in_order(later) and scoring.has_no_repeats(later)
  require every book in earlier { later.has(book) }
  require every book in later {
    earlier.has(book) or every other in earlier { other.approval.id < book.approval.id }
  }

  claim begins_with(later, earlier, count)

  if count > 0 {
    last = count - 1
    sorted_lists_begin_alike(earlier, later, last)

    // Each list's next book is still to come in the other, so neither was approved first.
    prove (any j in last..later.size { later[j] == earlier[last] })
      and any i in last..earlier.size { earlier[i] == later[last] }
  }
}
