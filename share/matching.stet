// Puts books on prompts so that as many prompts as possible are filled. Here a prompt is its id,
// and a book is its number, counted from 0 in the order that the books were added.
part making_room

// The book that fills each prompt. Since it's a Map, no prompt can hold two.
pub type Arrangement = Map<Int, Size>

// Each book is on a prompt that it's ticked for, and no book is on two.
pub spec fn is_allowed(ticks: [List<Int>], arrangement: Arrangement) -> Bool {
  (every prompt, book in arrangement { book < ticks.size and ticks[book].has(prompt) })
    and every prompt, book in arrangement {
      every other_prompt, other_book in arrangement { book != other_book or prompt == other_prompt }
    }
}

pub spec fn is_placed(arrangement: Arrangement, book: Int) -> Bool {
  any _, placed in arrangement { placed == book }
}

// Some arrangement fills this many prompts, and none fills more.
pub spec fn is_best_score(ticks: [List<Int>], score: Int) -> Bool {
  opaque

  (any best: Arrangement { is_allowed(ticks, best) and best.size == score })
    and every rival: Arrangement {
      if is_allowed(ticks, rival) { rival.size <= score }
    }
}

// With this book, the ones before it can fill more prompts than they could in any way without it.
pub spec fn adds_a_point(ticks: [List<Int>], book: Int) -> Bool {
  opaque

  0 <= book < ticks.size and any better: Arrangement {
    is_allowed(ticks[..book + 1], better) and every rival: Arrangement {
      if is_allowed(ticks[..book], rival) { rival.size < better.size }
    }
  }
}

spec fn is_within(prompts: [Int], set: Set<Int>) -> Bool {
  every prompt in prompts { set.has(prompt) }
}

pub type Matching {
  pub readonly ticks: List<List<Int>> = [],  // for each book
  pub readonly filled: Arrangement = Map(),

  // Prompts that no chain of moves can free. They're the evidence that nothing fills more.
  jammed: Set<Int> = Set(),
}
  claim is_allowed(@ticks, @filled)
  // A jammed prompt is filled, by a book that fits only jammed prompts.
  claim every prompt in @jammed {
    @filled.get(prompt) is some(book) and is_within(@ticks[book], @jammed)
  }
  // A spare book fits only jammed prompts.
  claim every book in 0..@ticks.size {
    is_placed(@filled, book) or is_within(@ticks[book], @jammed)
  }

pub data Move { book: Size, to: Int }

pub fn arrange(ticks: [List<Int>]) -> Matching {
  claim terminates
  claim never panics
  claim result.ticks == ticks
  claim is_best_score(ticks, result.filled.size)

  // A book is on the card just if it added a point to the books before it, whatever came after it.
  claim every book in 0..ticks.size { is_placed(result.filled, book) == adds_a_point(ticks, book) }

  var matching = Matching {}
  for added, prompts in ticks {
    // Whether a book is on the card is settled when it's added.
    invariant every book in 0..added {
      is_placed(matching.filled, book) == adds_a_point(ticks, book)
    }

    spec before = matching
    _ = matching.add(prompts)
    proof a_point_shows_in_the_score(ticks, added, before, matching)
  }

  proof has_the_best_score(matching)
  matching
}

// Adds a book that fits these prompts. The first move places it, and each later one is of the book
// that was in the way. There are no moves if it's a spare.
pub fn Matching.add(edit self, prompts: List<Int>) -> List<Move> {
  claim @ticks == old @ticks + [prompts]
  claim @filled.size == old @filled.size + if result.is_empty() { 0 } else { 1 }

  // No book is pushed off the card.
  claim every _, book in old @filled { is_placed(@filled, book) }

  // A spare stays a spare, and the new book is one just if there are no moves.
  claim every book in 0..old @ticks.size {
    is_placed(@filled, book) == is_placed(old @filled, book)
  }

  claim is_placed(@filled, old @ticks.size) != result.is_empty()

  @ticks.push(prompts)
  match make_room(@ticks, @filled, @jammed) {
    :found(arrangement, moves) => {
      @filled = arrangement
      moves
    }
    :stuck(tried) => {
      @jammed = tried
      []
    }
  }
}

// The moves that `add` would make.
pub fn Matching.moves_for(self, prompts: List<Int>) -> List<Move> {
  var trial = copy self
  trial.add(prompts)
}

// No arrangement of the same books fills more prompts.
pub proof fn nothing_fills_more(matching: Matching, rival: Arrangement) {
  require is_allowed(matching.ticks, rival)
  claim rival.size <= matching.filled.size

  // Each prompt that the rival fills is paired with a different book that we've placed. For a
  // jammed prompt, that's the book that we put there. For any other it's the rival's own, which
  // can't be one of our spares, nor be on a jammed prompt, since it fits one that isn't jammed.
  pigeonhole(
    rival.keys(),
    prompt => if matching.jammed.has(prompt) {
      matching.filled.get(prompt) else 0
    } else {
      rival.get(prompt) else 0
    },
    matching.filled.values(),
  )
}

proof fn has_the_best_score(matching: Matching) {
  claim is_best_score(matching.ticks, matching.filled.size)

  prove every rival: Arrangement {
    if is_allowed(matching.ticks, rival) { rival.size <= matching.filled.size }
  } by {
    nothing_fills_more(matching, rival)
  }
}

// The server arranges a reader's books afresh on every request, so this compares two whole runs.
pub proof fn more_books_push_none_off(earlier: List<List<Int>>, later: List<List<Int>>) {
  require earlier.is_prefix_of(later)
  claim if arrange(earlier) returns before and arrange(later) returns after {
    every _, book in before.filled { is_placed(after.filled, book) }
  }

  later_books_change_no_point(earlier, later)
}

// More books never lower the score, since every Matching has the best one.
pub proof fn best_score_never_falls(earlier: [List<Int>], later: [List<Int>], was: Int, now: Int) {
  require earlier.is_prefix_of(later) and is_best_score(earlier, was) and is_best_score(later, now)
  claim was <= now
}

pub proof fn more_ticks_never_lower_the_score(
  earlier: [List<Int>],
  later: [List<Int>],
  was: Int,
  now: Int,
) {
  require later.size == earlier.size and every book, prompts in earlier {
    every prompt in prompts { later[book].has(prompt) }
  }

  require is_best_score(earlier, was) and is_best_score(later, now)
  claim was <= now
}

pub proof fn later_books_change_no_point(earlier: [List<Int>], later: [List<Int>]) {
  require earlier.is_prefix_of(later)
  claim every book in 0..earlier.size { adds_a_point(earlier, book) == adds_a_point(later, book) }
}

proof fn a_point_shows_in_the_score(
  ticks: [List<Int>],
  book: Int,
  before: Matching,
  after: Matching,
) {
  require 0 <= book < ticks.size
    and before.ticks == ticks[..book]
    and after.ticks == ticks[..book + 1]
  claim adds_a_point(ticks, book) == (after.filled.size > before.filled.size)

  prove every rival: Arrangement {
    if is_allowed(ticks[..book + 1], rival) { rival.size <= after.filled.size }
  } by {
    nothing_fills_more(after, rival)
  }

  prove every rival: Arrangement {
    if is_allowed(ticks[..book], rival) { rival.size <= before.filled.size }
  } by {
    nothing_fills_more(before, rival)
  }
}
