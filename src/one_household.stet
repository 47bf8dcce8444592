// How a request changes one stored household.
import error
import server/saved_state { Tx }
import ./calendar { Day }
import ./household { Household }
import ./refusals { Refusal }
import ./state { State }

// Saves what `action` does to the household, and returns its result. An unknown id gets 404, and a
// refusal gets its own error.
pub inline fn change<R>(
  edit state: State,
  id: Str,
  action: fn(edit Household) -> R fails Refusal,
) -> R {
  act_and_save(edit state, id, error.found(state.households.get(id)), action)
}

// Has the household `leave`, and returns it. Anyone may leave at once, so this may use the store's
// reserve when it's short of room. Everyone shares that reserve, so if the household has already
// withdrawn, this saves nothing: not the day's date, and not an idempotency key.
pub inline fn withdraw(
  edit state: State,
  edit tx: Tx,
  id: Str,
  today: Day,
  leave: fn(edit Household) fails Refusal,
) -> Household {
  household = error.found(state.households.get(id))
  if household.status(today) is :withdrawn {
    tx.rollback()
    return household
  }

  tx.allow_when_full()
  act_and_save(edit state, id, household, it => {
    leave(edit it)
    copy it
  })
}

inline fn act_and_save<R>(
  edit state: State,
  id: Str,
  take household: Household,
  action: fn(edit Household) -> R fails Refusal,
) -> R {
  outcome = action(edit household) catch refusal { fail refusal.to_error() }
  state.households.put(id, household)
  outcome
}
