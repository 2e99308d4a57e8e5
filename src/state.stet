// What the server saves, and the rules that every change has to follow. Rows are held in memory,
// and each change is synced to a log on disk before the reply is sent.
import server/members
import server/saved_state
import server/store
import ./records { Client, Name }
import ./roles { Role }

pub type State {
  pub names: store.Table<Text, Name> = store.Table(),      // by user id
  pub clients: store.Table<Text, Client> = store.Table(),  // by id
}

pub State is store.Tables

pub const database = saved_state.Database<State>.new()

// People sign in with an email address that they've shown is theirs. Their session is in a cookie.
pub const store_options: saved_state.Options = saved_state.Options {
  members: members.Options {
    token_transport: :cookie,
    names: :confirmed_emails,
    top_role: Role.illustrator.rank(),  // so that a lost account can be disabled from a new one
  },
}

pub State is saved_state.Stored {
  keeps_members = true
  keeps_jobs = true
  staff_role = Role.illustrator.rank()  // Only she may call an export that takes `Staff`.

  // This runs after every change. If a rule is broken, nothing is saved.
  fn rules(before: State, after: State, edit tx: saved_state.Tx) {
    State { names, clients } = after
    is_illustrator = tx.role >= Role.illustrator.rank()

    only_own_name = names.all_changes(before.names, (id, _, _) => id == tx.user_id)
    tx.guard_rule("only the illustrator names someone else", is_illustrator or only_own_name)

    kept_limits = tx.keeps_rule(
      "only the illustrator changes a client or their limit",
      is_illustrator or clients.all_changes(before.clients, (_, _, _) => false),
    )
    proved require kept_limits
  }
}
