// What the server saves, and the rules that every change has to follow. Rows are held in memory,
// and each change is synced to a log on disk before the reply is sent.
import time { Date }
import server/members
import server/saved_state
import server/store
import ./plant { Plant, Week }
import ./roles { Role }

// A form shows the message that follows each `where`.
pub type UserName = Text
  where not it.is_blank() and it.char_count() <= 100, "Enter a name of up to 100 characters."

pub type State {
  // By user id. Show these to others, and not email addresses.
  pub names: store.Table<Text, UserName> = store.Table(),
  pub plant: Plant? = none,  // until a planner sets it up

  // By the first day that each applies to. Older ones are kept, so that a new routine doesn't
  // change the water that was used between the last reading and today.
  pub routines: store.Table<Date, Week> = store.Table(),
}

pub State is store.Tables

pub const database = saved_state.Database<State>.new()

// Users sign in with an email address that they've shown is theirs. Their session is in a cookie.
pub const store_options: saved_state.Options = saved_state.Options {
  members: members.Options {
    token_transport: :cookie,
    names: :confirmed_emails,
    top_role: Role.admin.rank(),  // so that an admin who leaves can be removed by another
  },
}

pub State is saved_state.Stored {
  keeps_members = true
  keeps_jobs = true
  staff_role = Role.planner.rank()  // The lowest rank for an export that takes `Staff`.

  // This runs after every change, whichever mutation, job or sign-up made it. If a rule is broken,
  // nothing is saved. state.tests breaks each one on purpose.
  fn rules(before: State, after: State, edit tx: saved_state.Tx) {
    State { names, plant: _, routines } = after
    is_planner = tx.role >= Role.planner.rank()

    only_own_name = names.all_changes(before.names, (member_id, _, _) => member_id == tx.user_id)
    tx.guard_rule("only a planner can set someone else's name", only_own_name or is_planner)

    is_same_plan =
      after.plant == before.plant and routines.all_changes(before.routines, (_, _, _) => false)
    tx.guard_rule("only a planner changes the tank or the washing", is_same_plan or is_planner)
  }
}
