// What the server saves, and the rules that it follows. Rows are held in memory, and each change is
// synced to a log on disk before the reply is sent.
import server/members
import server/saved_state { Tx }
import server/store { InMemory, Table }
import ../share/roles { Role }
import ./records { Head, HeadIndexes, Repair, RepairIndexes, UserName, Workshop, WorkshopIndexes }

pub type State {
  // By user id. Show these to others, and not email addresses.
  pub names: Table<Text, UserName> = Table(),
  pub workshops: Table<Text, Workshop, InMemory, WorkshopIndexes> = Table(),
  pub heads: Table<Text, Head, InMemory, HeadIndexes> = Table(),  // by user id
  pub repairs: Table<Text, Repair, InMemory, RepairIndexes> = Table(),
}

pub State is store.Tables

pub fn State.workshop_headed_by(self, user_id: Str) -> Text? { @heads.get(user_id)?.workshop_id }

pub const database = saved_state.Database<State>.new()

// Users sign in with an email address that they've shown is theirs. Their session is in a cookie.
pub const store_options: saved_state.Options = saved_state.Options {
  members: members.Options {
    token_transport: :cookie,
    names: :confirmed_emails,
    top_role: Role.office.rank,  // so that someone who leaves the office can be removed by another
  },
}

pub State is saved_state.Stored {
  keeps_members = true
  keeps_jobs = true
  staff_role = Role.office.rank  // An export that takes `Staff` is for the office alone.

  // This runs after every change, whichever mutation, job or sign-up made it. If a rule is broken,
  // nothing is saved. Each `proved require` has the prover show that no mutation can break one.
  fn rules(before: State, after: State, edit tx: Tx) {
    // A new table won't compile until it's listed here.
    State { names, workshops, heads, repairs } = after
    is_office = tx.role >= Role.office.rank

    only_own_name = names.all_changes(before.names, (id, _, _) => id == tx.user_id)
    tx.guard_rule("only the office can set someone else's name", only_own_name or is_office)

    only_office = workshops.all_changes(before.workshops, (_, _, _) => is_office)
      and heads.all_changes(before.heads, (_, _, _) => is_office)
      and repairs.all_changes(before.repairs, (_, _, _) => is_office)
    kept_register = tx.keeps_rule("only the office keeps the register", only_office)
    proved require kept_register
  }

  // These are true of all the rows, so a new release also tests them on the rows that it finds.
  fn invariants(before: State, after: State, edit checks: saved_state.Checks) {
    State { workshops, repairs, .. } = after

    has_workshop = repairs.all_new_values(
      before.repairs,
      repair => repair.details.work.workshop_id,
      id => workshops.has(id),
    )
      and workshops.all_changes(before.workshops, (id, _, workshop) => {
        workshop is not none or repairs.count_by(it => it.workshop, id) == 0
      })

    kept_workshops = checks.keeps_rule("a repair's workshop is in the register", has_workshop)
    proved require kept_workshops
  }
}
