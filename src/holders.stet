// Shows a librarian the books that hold each prompt in place. In each export, `id` is the
// challenge's.
import server/backend { Staff }
import ./access
import ./state { State }

pub data Count { prompt_id: Int, books: Int }

// These are kept out of `manage.Managed`, so that a new count doesn't make closing out of date.
export query counts(librarian: Staff, db: State, id: Text) -> List<Count> {
  access.challenge_to_manage(db, librarian, id).prompts
    .map(prompt => Count { prompt_id: prompt.id, books: db.count_ticked(id, prompt.id) })
}
