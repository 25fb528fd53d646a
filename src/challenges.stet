// The challenges, as any member sees them.
import server/backend { User }
import ./access
import ./saved/challenge { Details, Prompt, Stage }
import ./scoring
import ./state { State }

// `squares` says which prompts the user has filled.
pub data Listed { key id: Text, details: Details, stage: Stage, squares: List<Bool> }

// Gives the latest challenge first.
export query list(user: User, db: State) -> List<Listed> {
  var all = List<Listed>()
  for (id, saved) in access.challenges(db, user) {
    filled = scoring.arrange(access.approved_books(db, user, id, user.id)).filled
    squares = saved.prompts.map(prompt => filled.has(prompt.id))
    all.push(Listed { id, details: saved.details, stage: saved.stage, squares })
  }

  all.sorted_by(listed => listed.details.first_day).reversed()
}

pub data Overview {
  details: Details,
  stage: Stage,
  prompts: List<Prompt>,
  to_approve: Int,
  may_judge: Bool,
  may_manage: Bool,
}

export query overview(user: User, db: State, id: Text) -> Overview {
  saved = access.challenge(db, user, id)
  Overview {
    details: saved.details,
    stage: saved.stage,
    prompts: saved.prompts,
    to_approve: access.count_to_approve(db, user, id),
    may_judge: access.may_judge(db, user),
    may_manage: access.is_librarian(user),
  }
}
