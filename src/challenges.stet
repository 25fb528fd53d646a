// The challenges, as any member sees them.
import server/backend { User }
import ./access
import ./saved/challenge { Details, Stage }
import ./state { State }

pub data Listed { key id: Text, details: Details, stage: Stage }

// Gives the latest challenge first.
export query list(user: User, db: State) -> List<Listed> {
  access.challenges(db, user)
    .map(((id, saved)) => Listed { id, details: saved.details, stage: saved.stage })
    .sorted_by(listed => listed.details.first_day)
    .reversed()
}
