// Who has filled the most prompts.
import fields
import unicode
import server/backend { User }
import ./access
import ./account
import ./scoring
import ./state { State }

// `squares` says which prompts are filled, in the card's order.
pub data Standing {
  reader_id: Text,
  name: Text,
  is_me: Bool,
  score: Int,
  spares: Int,
  squares: List<Bool>,
  place: Int = 1,
}

pub Standing is fields.Fields

export query list(user: User, db: State, challenge_id: Text) -> List<Standing> {
  challenge = access.challenge(db, user, challenge_id)
  var standings = List<Standing>()
  for reader_id, books in access.approved_by_reader(db, user, challenge_id) {
    filled = scoring.arrange(books).filled
    standings.push(Standing {
      reader_id,
      name: account.name_of(db, reader_id),
      is_me: reader_id == user.id,
      score: filled.size,
      spares: books.size - filled.size,
      squares: challenge.prompts.map(prompt => filled.has(prompt.id)),
    })
  }

  ranked(standings)
}

// Equal scores share a place, and the next place is skipped, as in 1, 1, 3.
fn ranked(take standings: List<Standing>) -> List<Standing> {
  scores = standings.map(standing => standing.score)
  for edit standing in standings {
    standing.place = 1 + scores.count(score => score > standing.score)
  }

  standings.sorted_by(standing => (standing.place, unicode.name_key(standing.name)))
}
