// Proves that some queries' replies and refusals don't depend on a secret. access.tests tries every
// route. Nothing calls this code.
import server/backend { User }
import server/private_rows { Private }
import server/store
import ./approvals
import ./books
import ./cards
import ./challenges
import ./roles { Role }
import ./saved/book { Objection, Strike }
import ./standings
import ./state { State }

type Outcome<T, E> = replied(T) | refused(E)

fn outcome<T, E>(query: fn() -> T fails E) -> Outcome<T, E> {
  :replied(query() catch refusal { return :refused(refusal) })
}

// A member who asks for a draft by its id is told just what they would be if it didn't exist.
pub fn a_draft_looks_like_nothing(
  edit db: State,
  user: User,
  id: Text,
  reader_id: Text?,
  cursor: Text?,
) -> ProofOnly<Bool> fails nothing {
  claim result

  if user.role != Role.member.rank() or db.challenges.get(id)?.stage != :draft {
    return proof_only(true)
  }

  before = (
    outcome(() => challenges.overview(user, db, id)),
    outcome(() => cards.get(user, db, id, reader_id)),
    outcome(() => standings.list(user, db, id)),
    outcome(() => approvals.queue(user, db, id, cursor)),
  )
  db.challenges.remove(id)
  after = (
    outcome(() => challenges.overview(user, db, id)),
    outcome(() => cards.get(user, db, id, reader_id)),
    outcome(() => standings.list(user, db, id)),
    outcome(() => approvals.queue(user, db, id, cursor)),
  )
  proof_only(identical(before, after))
}

// Why a book or a change was sent back, or what was struck from a book and why.
pub type Secret = objection(Objection) | change_objection(Objection) | strike(Strike)

// `books.mine` is the one query that reads these. Changing someone else's makes no difference to
// it.
pub fn a_reason_changes_no_other_list(
  edit db: State,
  user: User,
  challenge_id: Text,
  book_id: Text,
  other: Secret,
) -> ProofOnly<Bool> fails nothing {
  claim result

  before = outcome(() => books.mine(user, db, challenge_id))
  match other {
    :objection(said) => replace_if_anothers(edit db.objections, user, book_id, said)
    :change_objection(said) => replace_if_anothers(edit db.change_objections, user, book_id, said)
    :strike(said) => replace_if_anothers(edit db.strikes, user, book_id, said)
  }

  after = outcome(() => books.mine(user, db, challenge_id))
  proof_only(identical(before, after))
}

fn replace_if_anothers<T: Copy + Owned>(
  edit reasons: store.Table<Text, Private<T>>,
  user: User,
  book_id: Text,
  said: T,
) {
  if reasons.get(book_id) is some(stored) and stored.owner != user.id {
    reasons.put(book_id, Private(stored.owner, said))
  }
}
