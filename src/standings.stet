// Who has filled the most prompts.
part standings_spec

import fields
import unicode
import server/backend { User }
import ../share/matching { Arrangement, is_allowed, is_best_score }
import ./access
import ./account
import ./saved/challenge { Challenge, Prompt }
import ./scoring { Approved }
import ./state { State }

// `squares` says which prompts are filled, in the card's order. A librarian has no place.
pub data Standing {
  reader_id: Text,
  name: Text,
  is_me: Bool,
  is_librarian: Bool,
  score: Int,
  spares: Int,
  squares: List<Bool>,
  place: Int? = none,
}

pub Standing is fields.Fields

export query list(user: User, db: State, challenge_id: Text) -> List<Standing> {
  claim if db.challenges.row(challenge_id) is some(saved) and saved.stage != :draft { succeeds }

  // Each row is true to its reader's approved books, and to their role.
  claim if succeeds {
    every standing in result { standing.is_right(db, challenge_id) }
  }

  // Everyone who has an approved book has one row.
  claim if succeeds { result.all_distinct(standing => standing.reader_id) }
  claim if succeeds {
    every id: Text {
      if db.books.row(id) is some(book) and access.counts_for(book, challenge_id, book.reader_id) {
        is_listed(result, book.reader_id)
      }
    }
  }

  claim if succeeds { are_ranked(result) }

  challenge = access.challenge(db, user, challenge_id)
  by_reader = access.approved_by_reader(db, user, challenge_id)
  rows = by_reader.map((reader_id, books) => standing_of(db, user, challenge, reader_id, books))
  prove rows.map(row => row.reader_id) == by_reader.keys()
  prove every row in rows {
    by_reader.get(row.reader_id) is some(books) and row.is_true_to(challenge.prompts, books)
  }

  prove every row in rows { row.has_its_mark(db, challenge) }
  prove every row in rows { row.is_right(db, challenge_id) }
  prove rows.all_distinct(standing => standing.reader_id)
  prove every reader_id, _ in by_reader { is_listed(rows, reader_id) }
  spec unsorted = rows
  standings = ranked(rows)
  proof ranking_keeps_the_rows(standings, unsorted, db, challenge_id)
  standings
}

fn standing_of(
  db: State,
  user: User,
  challenge: Challenge,
  reader_id: Str,
  books: [Approved],
) -> Standing {
  claim result.reader_id == reader_id and result.is_true_to(challenge.prompts, books)
  claim result.has_its_mark(db, challenge)

  filled = scoring.arrange(books).filled
  proof scoring.every_point_has_a_square(challenge.prompts, books, filled)
  Standing {
    reader_id,
    name: account.name_of(db, reader_id),
    is_me: reader_id == user.id,
    is_librarian: if challenge.stage is :closed {
      challenge.librarians_at_close.has(reader_id)
    } else {
      db.librarians.has(reader_id)
    },
    score: filled.size,
    spares: books.size - filled.size,
    squares: challenge.prompts.map(prompt => filled.has(prompt.id)),
  }
}

// Equal scores share a place, and the next place is skipped, as in 1, 1, 3. Librarians come last.
fn ranked(take standings: List<Standing>) -> List<Standing> {
  claim are_ranked(result)

  // Only the places and the order change.
  claim is_permutation(result.map(unranked), (old standings).map(unranked))

  scores = standings.filter(it => not it.is_librarian).map(it => it.score)
  for edit standing in standings {
    standing.place = if standing.is_librarian {
      none
    } else {
      1 + scores.count(score => score > standing.score)
    }
  }

  prove have_their_places(standings)
  standings.sort_by(it => (it.is_librarian, -it.score, unicode.name_key(it.name)))
  standings
}
