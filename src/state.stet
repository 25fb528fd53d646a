// What the server saves, and the rules that it follows. Rows are held in memory, and each change is
// synced to a log on disk before the reply is sent.
import server/members
import server/saved_state
import server/store
import ./roles { Role }
import ./saved/challenge { Challenge }

pub type UserName = Text
  where not it.is_blank() and it.char_count() <= 100, "Enter a name of up to 100 characters."

pub type State {
  // By user id. Show these to others, and not email addresses.
  pub names: store.Table<Text, UserName> = store.Table(),
  pub challenges: store.Table<Text, Challenge> = store.Table(),  // by id
}

pub State is store.Tables

pub const database = saved_state.Database<State>.new()

// Users sign in with an email address that they've shown is theirs. Their session is in a cookie.
pub const store_options: saved_state.Options = saved_state.Options {
  members: members.Options {
    token_transport: :cookie,
    names: :confirmed_emails,
    // So that an admin who leaves can be removed by another. Any admin can then demote or disable
    // the rest, so say that in your README.
    top_role: Role.admin.rank(),
  },
}

pub State is saved_state.Stored {
  keeps_members = true
  keeps_jobs = true
  staff_role = Role.librarian.rank()  // The lowest rank for an export that takes `Staff`.

  // This runs after every change, whichever mutation, job or sign-up made it. If a rule is broken,
  // nothing is saved.
  fn rules(before: State, after: State, edit tx: saved_state.Tx) {
    State { names, challenges } = after
    is_librarian = tx.role >= Role.librarian.rank()

    only_own_name = names.all_changes(before.names, (member_id, _, _) => member_id == tx.user_id)
    tx.guard_rule("only a librarian can set someone else's name", only_own_name or is_librarian)

    only_librarians = challenges.all_changes(before.challenges, (_, _, _) => is_librarian)
    kept_librarians = tx.keeps_rule("only a librarian can change a challenge", only_librarians)
    proved require kept_librarians

    in_order = challenges.all_changes(before.challenges, (_, was, now) => match was?.stage {
      none | some(:draft) => true
      some(:open) => now?.stage != :draft
      some(:closed) => now == was or now?.stage == :open
    })

    kept_stages =
      tx.keeps_rule("a challenge is never a draft again, nor changed while it's closed", in_order)
    proved require kept_stages
  }
}
