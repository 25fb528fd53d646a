// The search for a chain of moves that makes room for the newest book. The book goes on a prompt
// that it fits, whatever was there is picked up and put on another, and so on until one was empty.
part of matching

// A chain that's partly made, with one book still to put down.
data Attempt { filled: Arrangement, in_hand: Size, moves: List<Move> = [] }

type Search = found(Arrangement, List<Move>) | stuck(tried: Set<Int>)

// This goes breadth first, so it finds a shortest chain, and it tries each prompt only once.
fn make_room(ticks: [List<Int>], filled: Arrangement, jammed: Set<Int>) -> Search {
  proved require ticks.size > 0
    and is_allowed(ticks, filled)
    and not is_placed(filled, ticks.size - 1)
  claim if result is :found(found, moves) {
    is_allowed(ticks, found)
      and found.size == filled.size + 1
      and not moves.is_empty()
      and (every prompt in jammed { found.get(prompt) == filled.get(prompt) })
      and every book in 0..ticks.size {
        is_placed(found, book) == needs_a_place(ticks, filled, book)
      }
  }

  claim if result is :stuck(set) {
    is_within(ticks[ticks.size - 1], set)
      and (every prompt in jammed { set.has(prompt) })
      and every prompt in set {
        jammed.has(prompt) or (filled.get(prompt) is some(book) and is_within(ticks[book], set))
      }
  }

  var attempts: List<Attempt> = [Attempt { filled, in_hand: ticks.size - 1 }]
  var tried = copy jammed, next = 0
  while next < attempts.size {
    decreases attempts.size - next + count_untried(filled, tried)
    invariant every queued in attempts { is_sound(queued, ticks, filled, jammed, tried) }
    invariant misses_nothing(attempts, next, ticks, filled, jammed, tried)

    spec most_attempts = attempts.size + count_untried(filled, tried)
    attempt = copy attempts[next]
    for at, prompt in ticks[attempt.in_hand] {
      invariant every queued in attempts { is_sound(queued, ticks, filled, jammed, tried) }
      invariant misses_nothing(attempts, next, ticks, filled, jammed, tried)
      invariant next < attempts.size and attempts[next].in_hand == attempt.in_hand
      invariant is_sound(attempt, ticks, filled, jammed, tried)
      invariant is_within(ticks[attempt.in_hand][..at], tried)
      invariant attempts.size + count_untried(filled, tried) <= most_attempts

      if tried.has(prompt) { continue }
      tried.add(prompt)
      var moved = copy attempt.filled
      moved[prompt] = attempt.in_hand
      moves = attempt.moves + [Move { book: attempt.in_hand, to: prompt }]
      picked_up = filled.get(prompt) else return :found(moved, moves)
      attempts.push(Attempt { filled: moved, in_hand: picked_up, moves })
    }

    next += 1
  }

  :stuck(tried)
}

// Each of these prompts can give rise to one more attempt.
spec fn count_untried(filled: Arrangement, tried: Set<Int>) -> Int {
  filled.keys().count(prompt => not tried.has(prompt))
}

spec fn needs_a_place(ticks: [List<Int>], filled: Arrangement, book: Int) -> Bool {
  book == ticks.size - 1 or is_placed(filled, book)
}

// The attempt has dropped no book and placed no spare, and has changed only prompts that this
// search has tried.
spec fn is_sound(
  attempt: Attempt,
  ticks: [List<Int>],
  filled: Arrangement,
  jammed: Set<Int>,
  tried: Set<Int>,
) -> Bool {
  is_allowed(ticks, attempt.filled)
    and attempt.filled.size == filled.size
    and attempt.in_hand < ticks.size
    and not is_placed(attempt.filled, attempt.in_hand)
    and (every prompt: Int {
      if jammed.has(prompt) or not tried.has(prompt) {
        attempt.filled.get(prompt) == filled.get(prompt)
      }
    })
    and every book in 0..ticks.size {
      needs_a_place(ticks, filled, book)
        == (book == attempt.in_hand or is_placed(attempt.filled, book))
    }
}

// Each book that was found in the way has an attempt, and the first `done` have tried every prompt.
spec fn misses_nothing(
  attempts: [Attempt],
  done: Int,
  ticks: [List<Int>],
  filled: Arrangement,
  jammed: Set<Int>,
  tried: Set<Int>,
) -> Bool {
  0 <= done <= attempts.size
    and attempts.size > 0
    and attempts[0].in_hand == ticks.size - 1
    and (every prompt in jammed { tried.has(prompt) })
    and (every i in 0..done {
      ticks.get(attempts[i].in_hand) is some(fits) and is_within(fits, tried)
    })
    and every prompt in tried {
      jammed.has(prompt) or any attempt in attempts { filled.get(prompt) == attempt.in_hand }
    }
}
