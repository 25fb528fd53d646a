// Who may see and do what. Queries and mutations get their rows from these functions, and don't
// test the user themselves.
import server/backend { User }
import ./roles { Role }
import ./saved/challenge { Challenge }
import ./state { State }

fn is_librarian(user: User) -> Bool { user.role >= Role.librarian.rank() }

fn may_see(user: User, challenge: Challenge) -> Bool {
  challenge.stage != :draft or is_librarian(user)
}

// The challenges that the user may see, with their ids.
pub fn challenges(db: State, user: User) -> List<(Text, Challenge)> {
  db.challenges.all().to_list().filter(((_, saved)) => may_see(user, saved))
}
