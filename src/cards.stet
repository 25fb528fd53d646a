// A reader's card.
part card_spec

import server/backend { User }
import ../share/matching { adds_a_point, Arrangement, is_best_score, is_placed }
import ./access
import ./account
import ./approvals { Review }
import ./saved/challenge { Challenge, Prompt }
import ./scoring { Approved }
import ./state { State }

pub data CardBook { review: Review, approver: Text, approved_at: Moment, may_send_back: Bool }

pub data Square { prompt: Prompt, book: Size? }

// The squares and the spares refer to `books` by position. Those are in the order of approval.
pub data Card {
  reader: Text,  // "" if the id that was asked for is nobody's
  score: Int,
  books: List<CardBook>,
  squares: List<Square>,
  spares: List<Size>,
}

// With no `reader_id`, this gives the user's own card.
export query get(user: User, db: State, challenge_id: Text, reader_id: Text? = none) -> Card {
  claim if succeeds {
    any books: List<Approved> {
      result.is_right(db, challenge_id, reader_id else user.id, books)
    }
  }

  claim if db.challenges.row(challenge_id) is some(saved) and saved.stage != :draft { succeeds }

  whose = reader_id else user.id
  challenge = access.challenge(db, user, challenge_id)
  card_of(db, user, challenge, whose, access.approved_books(db, user, challenge_id, whose))
}

fn card_of(db: State, user: User, challenge: Challenge, whose: Str, books: [Approved]) -> Card {
  claim result.lists(challenge.prompts, books)
  claim result.places_fairly(books)
  claim result.follows_the_matching(books)
  claim is_best_score(scoring.ticks_of(books), result.score)
  claim result.has_the_right_spares(books)
  claim if scoring.fit_together(challenge.prompts, books) { result.adds_up() }

  filled = scoring.arrange(books).filled
  card = Card {
    reader: account.name_of(db, whose),
    score: filled.size,
    books: books.map(approved => shown(db, user, challenge, approved)),
    squares: challenge.prompts.map(prompt => Square { prompt, book: filled.get(prompt.id) }),
    spares: spares_among(books.size, filled),
  }

  proof squares_show_the_arrangement(card.squares, challenge.prompts, books, filled)
  card
}

fn spares_among(book_count: Size, filled: Arrangement) -> List<Size> {
  claim result.all_distinct(number => number) and every number in result { number < book_count }
  claim every number in 0..book_count { result.has(number) != is_placed(filled, number) }

  placed = filled.values()
  var spares = List<Size>()
  for number in 0..book_count {
    if not placed.has(number) { spares.push(number) }
  }

  spares
}

fn shown(db: State, user: User, challenge: Challenge, approved: Approved) -> CardBook {
  CardBook {
    review: Review(approved.id, approved.book, challenge),
    approver: account.name_of(db, approved.approval.approver_id),
    approved_at: approved.approval.at,
    may_send_back: challenge.stage is :open
      and access.verdict_refusal(db, user, approved.book, :send_back) is none,
  }
}

pub data Idea { title: Text, author: Text, readers: Int = 0 }

const ideas_shown = 5

// Gives the books that were approved most often for a prompt, apart from any that the user has
// logged.
export query ideas(user: User, db: State, challenge_id: Text, prompt_id: Int) -> List<Idea> {
  logged = access.own_books(db, user, challenge_id).flat_map(((_, book)) => book.identities())
  own = Set.of(logged.map(((_, _, identity)) => identity))
  var found = Map<Text, Idea>()
  for approved in access.approved_for_prompt(db, user, challenge_id, prompt_id) {
    reading = approved.book.reading
    if own.has(reading.identity()) { continue }
    found.get_or_insert(reading.identity(), Idea {
      title: reading.title,
      author: reading.author,
    }).readers += 1
  }

  var popular = found.values().sorted_by(idea => -idea.readers)
  popular.truncate(min(popular.size, ideas_shown))
  popular
}
