// What's claimed of a card, given its challenge's prompts and its reader's approved books.
part of cards

// `books` are the reader's approved books, and the card is true to them.
pub spec fn Card.is_right(
  self,
  db: State,
  challenge_id: Str,
  reader_id: Str,
  books: [Approved],
) -> Bool {
  access.are_all_approved(books, db, challenge_id, reader_id)
    and db.challenges.row(challenge_id) is some(saved)
    and @is_true_to(saved.prompts, books)
}

spec fn Card.is_true_to(self, prompts: [Prompt], books: [Approved]) -> Bool {
  @lists(prompts, books)
    and @places_fairly(books)
    and @follows_the_matching(books)
    and is_best_score(scoring.ticks_of(books), @score)
    and @has_the_right_spares(books)
    and if scoring.fit_together(prompts, books) { @adds_up() }
}

// The card has every prompt and every book, in their order.
spec fn Card.lists(self, prompts: [Prompt], books: [Approved]) -> Bool {
  @squares.map(square => square.prompt) == prompts
    and @books.size == books.size
    and every number, approved in books {
      @books[number].review.id == approved.id
        and @books[number].review.reading == approved.book.reading
    }
}

// A book is only on a prompt that it's ticked for, and only on one.
spec fn Card.places_fairly(self, books: [Approved]) -> Bool {
  every square in @squares {
    if square.book is some(number) {
      number < books.size
        and books[number].book.reading.ticks.has(square.prompt.id)
        and every other in @squares { other.book != number or other.prompt.id == square.prompt.id }
    }
  }
}

// Where the books go depends on nothing but their ticks and their order.
spec fn Card.follows_the_matching(self, books: [Approved]) -> Bool {
  arranged = matching.arrange(scoring.ticks_of(books))
  every square in @squares { square.book == arranged.filled.get(square.prompt.id) }
}

// The spares are the books that added no point to those that were approved before them, once each.
spec fn Card.has_the_right_spares(self, books: [Approved]) -> Bool {
  @spares.all_distinct(number => number)
    and (every number in @spares { number < books.size })
    and every number in 0..books.size {
      @spares.has(number) != adds_a_point(scoring.ticks_of(books), number)
    }
}

// The score is the number of filled squares, and each book is either on one or a spare.
spec fn Card.adds_up(self) -> Bool {
  @score == @squares.count(square => square.book is not none)
    and every number in 0..@books.size { is_shown(@squares, number) != @spares.has(number) }
}

spec fn is_shown(squares: [Square], number: Int) -> Bool {
  any square in squares { square.book == number }
}

proof fn squares_show_the_arrangement(
  squares: [Square],
  prompts: [Prompt],
  books: [Approved],
  filled: Arrangement,
) {
  require matching.is_allowed(scoring.ticks_of(books), filled)
  require squares.size == prompts.size
    and every i, prompt in prompts { squares[i].book == filled.get(prompt.id) }
  claim if scoring.fit_together(prompts, books) {
    squares.count(square => square.book is not none) == filled.size
      and every number in 0..books.size { is_shown(squares, number) == is_placed(filled, number) }
  }

  scoring.every_point_has_a_square(prompts, books, filled)
}
