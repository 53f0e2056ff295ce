// What the server saves, and the rules that it follows. Rows are held in memory, and each change is
// synced to a log on disk before the reply is sent.
import server/members
import server/saved_state
import server/store
import ../share/schedule { Plan }
import ../share/ticket { Ticket }
import ./roles { Role }

// A form shows the message that follows each `where`.
pub type UserName = Text
  where not it.is_blank() and it.char_count() <= 100, "Enter a name of up to 100 characters."

pub type Title = Text
  where not it.is_blank() and it.char_count() <= 60, "Enter a title of up to 60 characters."

pub type Remark = Text where it.char_count() <= 500, "Keep it to 500 characters."

// Only trainers see a draft. Cooks can look at a closed order, but can't hand in plans for it.
pub type Status = draft | open | closed

// `model_plan` is the fastest clean plan, and shows that the order can be done.
pub data Order { title: Title, brief: Remark, ticket: Ticket, status: Status, model_plan: Plan }
  where schedule.clean_time(ticket, model_plan) is not none

pub type State {
  // By user id. Show these to others, and not email addresses.
  pub names: store.Table<Text, UserName> = store.Table(),
  pub orders: store.Table<Text, Order> = store.Table(),  // by id, which puts the oldest first
}

pub State is store.Tables

pub const database = saved_state.Database<State>.new()

// Users sign in with an email address that they've shown is theirs. Their session is in a cookie.
pub const store_options: saved_state.Options = saved_state.Options {
  members: members.Options {
    token_transport: :cookie,
    names: :confirmed_emails,
    top_role: Role.admin.rank(),  // so that an admin who leaves can be removed by another
  },
}

pub State is saved_state.Stored {
  keeps_members = true
  keeps_jobs = true
  staff_role = Role.trainer.rank()  // The lowest rank for an export that takes `Staff`.

  // This runs after every change, whichever mutation, job or sign-up made it. If a rule is broken,
  // nothing is saved.
  fn rules(before: State, after: State, edit tx: saved_state.Tx) {
    State { names, orders } = after
    is_trainer = tx.role >= Role.trainer.rank()

    only_own_name = names.all_changes(before.names, (member_id, _, _) => member_id == tx.user_id)
    tx.guard_rule("only a trainer can set someone else's name", only_own_name or is_trainer)

    by_trainer = orders.all_changes(before.orders, (_, _, _) => is_trainer)
    tx.guard_rule("only a trainer changes an order", by_trainer)
  }
}
