// A reader's card.
import server/backend { User }
import ./access
import ./account
import ./approvals { Review }
import ./saved/challenge { Challenge, Prompt }
import ./scoring { Approved }
import ./state { State }

pub data CardBook { review: Review, approver: Text, approved_at: Moment, may_send_back: Bool }

pub data Square { prompt: Prompt, book: Size? }

// The squares and the spares refer to `books` by position. Those are in the order of approval.
pub data Card {
  reader: Text,
  score: Int,
  books: List<CardBook>,
  squares: List<Square>,
  spares: List<Size>,
}

// With no `reader_id`, this gives the user's own card.
export query get(user: User, db: State, challenge_id: Text, reader_id: Text? = none) -> Card {
  whose = reader_id else user.id
  challenge = access.challenge(db, user, challenge_id)
  books = access.approved_books(db, user, challenge_id, whose)
  filled = scoring.arrange(books).filled
  placed = filled.values()
  var spares = List<Size>()
  for number, _ in books {
    if not placed.has(number) { spares.push(number) }
  }

  Card {
    reader: account.name_of(db, whose),
    score: filled.size,
    books: books.map(approved => shown(db, user, challenge, approved)),
    squares: challenge.prompts.map(prompt => Square { prompt, book: filled.get(prompt.id) }),
    spares,
  }
}

fn shown(db: State, user: User, challenge: Challenge, approved: Approved) -> CardBook {
  CardBook {
    review: Review(approved.id, approved.book, challenge),
    approver: account.name_of(db, approved.approval.approver_id),
    approved_at: approved.approval.at,
    may_send_back: challenge.stage is :open
      and access.verdict_refusal(user, approved.book, :send_back) is none,
  }
}

pub data Idea { title: Text, author: Text, readers: Int = 0 }

const ideas_shown = 5

// Gives the books that were approved most often for a prompt, apart from any that the user has
// logged.
export query ideas(user: User, db: State, challenge_id: Text, prompt_id: Int) -> List<Idea> {
  own = Set.of(access.own_books(db, user, challenge_id).map(((_, book)) => book.reading.identity()))
  var found = Map<Text, Idea>()
  for approved in access.approved_for_prompt(db, user, challenge_id, prompt_id) {
    reading = approved.book.reading
    if own.has(reading.identity()) { continue }
    found.get_or_insert(reading.identity(), Idea {
      title: reading.title,
      author: reading.author,
    }).readers += 1
  }

  var popular = found.values().sorted_by(idea => -idea.readers)
  popular.truncate(min(popular.size, ideas_shown))
  popular
}
