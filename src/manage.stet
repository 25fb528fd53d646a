// What librarians do to a challenge. An export that takes `Staff` refuses everyone else.
import calls
import server/backend { Staff, Tx }
import ./saved/challenge { Challenge, Details }
import ./state { State }

export mutation create(_: Staff, edit db: State, edit tx: Tx, details: Details) -> Text {
  check_days(details)
  id = tx.new_id()
  db.challenges.insert(id, Challenge { details })
  id
}

fn check_days(details: Details) {
  if details.last_day < details.first_day {
    fail calls.invalid("The last day can't come before the first.", field: "last_day")
  }
}
