// Who may see and do what. Queries and mutations get their rows from these functions, and don't
// test the user themselves.
import calls
import server/backend { Staff, User }
import ./roles { Role }
import ./saved/challenge { Challenge }
import ./state { State }

pub fn is_librarian(user: User) -> Bool { user.role >= Role.librarian.rank() }

fn may_see(user: User, saved: Challenge) -> Bool { saved.stage != :draft or is_librarian(user) }

// The challenges that the user may see, with their ids.
pub fn challenges(db: State, user: User) -> List<(Text, Challenge)> {
  db.challenges.all().to_list().filter(((_, saved)) => may_see(user, saved))
}

const no_challenge = "There's no such challenge."

pub fn challenge(db: State, user: User, id: Str) -> Challenge {
  if db.challenges.get(id) is some(saved) and may_see(user, saved) { return saved }
  fail calls.not_found(no_challenge)
}

pub fn challenge_to_manage(db: State, _: Staff, id: Str) -> Challenge {
  db.challenges.get(id) else fail calls.not_found(no_challenge)
}

pub fn challenge_to_edit(db: State, librarian: Staff, id: Str) -> Challenge {
  saved = challenge_to_manage(db, librarian, id)
  if saved.stage is :closed {
    fail calls.invalid("This challenge is closed. Reopen it first.")
  }

  saved
}
