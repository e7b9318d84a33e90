// The stored data, and the rules that every change to it has to follow.
import error
import server/saved_state { Tx }
import server/store
import ./terms { Terms }

pub const administrator_role = 1

pub data Launch { terms: Terms }

pub type State { pub launches: store.Table<Text, Launch> = store.Table() }
pub State is store.Tables

pub const database = saved_state.Database<State>.new()

pub fn State.launch(self, id: Str) -> Launch { error.found(@launches.get(id)) }

pub State is saved_state.Stored {
  keeps_members = true

  fn rules(before: State, after: State, edit tx: Tx) {
    State { launches } = after  // A new table won't compile until it's listed here.

    by_administrator = launches.all_changes(before.launches, (_, was, now) => {
      (was is not none and now is not none) or tx.role >= administrator_role
    })

    tx.guard_rule("only an administrator adds or removes a launch", by_administrator)

    terms_are_fixed = launches.all_changes(before.launches, (_, was, now) => {
      was is none or now is none or was?.terms == now?.terms
    })

    tx.guard_rule("a launch's terms never change", terms_are_fixed)
  }
}
