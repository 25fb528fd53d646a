// Proves that some queries' replies and refusals don't depend on a secret. access.tests tries every
// route. Nothing calls this code.
import server/backend { User }
import server/private_rows { Private }
import ./approvals
import ./books
import ./cards
import ./challenges
import ./roles { Role }
import ./saved/book { Objection, Strike }
import ./standings
import ./state { State }

type Outcome<T, E> = replied(T) | refused(E)

fn outcome<T, E>(query: fn() -> T fails E) -> Outcome<T, E> {
  :replied(query() catch refusal { return :refused(refusal) })
}

// A member who asks for a draft by its id is told just what they would be if it didn't exist.
pub fn a_draft_looks_like_nothing(
  edit db: State,
  user: User,
  id: Text,
  reader_id: Text?,
  cursor: Text?,
) -> ProofOnly<Bool> fails nothing {
  claim result

  if user.role != Role.member.rank() or db.challenges.get(id)?.stage != :draft {
    return proof_only(true)
  }

  before = (
    outcome(() => challenges.overview(user, db, id)),
    outcome(() => cards.get(user, db, id, reader_id)),
    outcome(() => standings.list(user, db, id)),
    outcome(() => approvals.queue(user, db, id, cursor)),
  )
  db.challenges.remove(id)
  after = (
    outcome(() => challenges.overview(user, db, id)),
    outcome(() => cards.get(user, db, id, reader_id)),
    outcome(() => standings.list(user, db, id)),
    outcome(() => approvals.queue(user, db, id, cursor)),
  )
  proof_only(identical(before, after))
}

// `books.mine` is the one query that reads why books were sent back. Changing the reason for
// someone else's makes no difference to it.
pub fn a_reason_changes_no_other_list(
  edit db: State,
  user: User,
  challenge_id: Text,
  book_id: Text,
  other: Objection,
) -> ProofOnly<Bool> fails nothing {
  claim result

  owner = db.objections.get(book_id)?.owner else return proof_only(true)
  if owner == user.id { return proof_only(true) }
  before = outcome(() => books.mine(user, db, challenge_id))
  db.objections.put(book_id, Private(owner, other))
  after = outcome(() => books.mine(user, db, challenge_id))
  proof_only(identical(before, after))
}

// Nor does changing why someone else's change was sent back, or what was struck from their book.
pub fn nor_does_a_strike_or_a_reason_for_a_change(
  edit db: State,
  user: User,
  challenge_id: Text,
  book_id: Text,
  objection: Objection,
  strike: Strike,
) -> ProofOnly<Bool> fails nothing {
  claim result

  before = outcome(() => books.mine(user, db, challenge_id))
  if db.change_objections.get(book_id) is some(stored) and stored.owner != user.id {
    db.change_objections.put(book_id, Private(stored.owner, objection))
  }

  if db.strikes.get(book_id) is some(stored) and stored.owner != user.id {
    db.strikes.put(book_id, Private(stored.owner, strike))
  }

  after = outcome(() => books.mine(user, db, challenge_id))
  proof_only(identical(before, after))
}
