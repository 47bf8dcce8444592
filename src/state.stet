// The stored data, and the rules that every change to it has to pass.
import server/saved_state { Tx }
import server/store
import ./calendar { Day }
import ./household { Household }
import ./policy { Policy, Targets }

pub type State {
  // A household's key is the id of its account.
  pub households: store.Table<Text, Household> = store.Table(),
  pub policy: Policy = Policy {},
  pub targets: Targets = Targets {},
  last_change_on: Day = 0,
}

pub State is store.Tables

pub const database = saved_state.Database<State>.new()

// The panel's date. It doesn't go back if the clock does, since that would reopen a finished day.
pub fn State.today(self, now: Moment) -> Day { max(calendar.day_of(now), @last_change_on) }

pub State is saved_state.Stored {
  keeps_members = true

  fn add_to_change(before: State, edit after: State, edit tx: Tx) {
    after.last_change_on = before.today(tx.now)
  }

  fn rules(before: State, after: State, edit tx: Tx) {
    // A new table won't compile until it's listed here.
    State { households, policy: _, targets: _, last_change_on: _ } = after

    none_removed = households.all_changes(before.households, (_, _, row) => row is not none)
    tx.guard_rule("a household's history is never removed", none_removed)
  }
}
