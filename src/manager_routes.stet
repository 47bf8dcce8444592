// What managers do to the panel.
import error
import format
import json { Json }
import sha256
import time
import server/http { Request, Response }
import server/saved_state { Tx }
import server/verbs { Verbs }
import ./access { Manager, Role }
import ./household { RecordedWithdrawal, Status, WithdrawalReason }
import ./invitations
import ./one_household
import ./paging { Page }
import ./refusals { Refusal }
import ./rounds { ChangedHouseholds, RoundSize, max_round }
import ./state { database }
import ./turnover
import ./views { HouseholdView }

pub fn add_routes(edit router: http.Router<Text>) {
  router.read("GET /households", list_households)
  router.write("POST /invitations", invite)
  router.write("DELETE /households/:id/offer", take_back_offer)
  router.write("POST /retirements", retire_surplus)
  router.write("PUT /households/:id/retirement", plan_retirement)
  router.write("DELETE /households/:id/retirement", cancel_retirement)
  router.write("POST /households/:id/withdrawal", record_withdrawal)
}

data Search is http.Query { status: Status?, page: format.Flat<Page> }

// `name` is that of the household's account.
data Listed { name: Text, household: HouseholdView }
data HouseholdList { households: List<Listed>, next: Text? }
HouseholdList is Json { writes_null = true }

fn list_households(_: Manager, request: Request, search: Search) -> HouseholdList {
  (now, wanted) = (Clock.now(), search.page.value)
  page = database.read(request, state => {
    today = state.today(now)
    state.households.all().page(wanted.cursor, wanted.limit, (id, household) => {
      if search.status is some(status) and household.status(today) != status { return none }
      some(views.of_household(id, household, today, :manager))
    })
  })

  accounts = database.members()
  households = page.items.map(household => {
    account = accounts.get(household.id) else panic("an account is never removed")
    Listed { name: account.name, household }
  })

  HouseholdList { households, next: page.next }
}

data Round is Json { limit: RoundSize = max_round }

fn invite(caller: Manager, request: Request, round: Round) -> Response {
  database.write(request, caller, (state, tx) => {
    households = invitations.invite(edit state, state.today(tx.now), round.limit)
    http.json_of(200, ChangedHouseholds { households })
  })
}

fn take_back_offer(caller: Manager, request: Request, id: Str) -> Response {
  database.write(request, caller, (state, tx) => {
    check_is_manager(tx)
    today = state.today(tx.now)
    one_household.change(edit state, id, household => household.take_back_offer(today))
    http.empty(204)
  })
}

fn retire_surplus(caller: Manager, request: Request, round: Round) -> Response {
  database.write(request, caller, (state, tx) => {
    households = turnover.retire_surplus(edit state, state.today(tx.now), round.limit)
    http.json_of(200, ChangedHouseholds { households })
  })
}

data NewRetirement is Json { leaves_on: time.Date }

fn plan_retirement(
  caller: Manager,
  request: Request,
  id: Str,
  retirement: NewRetirement,
) -> Response {
  database.write(request, caller, (state, tx) => {
    turnover.plan(edit state, id, state.today(tx.now), retirement.leaves_on.day_number())
    http.empty(204)
  })
}

fn cancel_retirement(caller: Manager, request: Request, id: Str) -> Response {
  database.write(request, caller, (state, tx) => {
    turnover.cancel(edit state, id, state.today(tx.now))
    http.empty(204)
  })
}

data Withdrawal is Json { reason: WithdrawalReason }

fn record_withdrawal(
  caller: Manager,
  request: Request,
  id: Str,
  withdrawal: Withdrawal,
) -> Response {
  key = request.header("idempotency-key") else ""
  key_hash = if key.is_empty() { none } else { some(sha256.sha256(key)) }
  database.write(request, caller, (state, tx) => {
    check_is_manager(tx)
    today = state.today(tx.now)
    account = tx.members.get(tx.user_id) else panic("an account is never removed")
    record = RecordedWithdrawal { on: today, reason: withdrawal.reason, by: account.name, key_hash }
    household = one_household.withdraw(edit state, edit tx, id, today, it => {
      // The store answers a repeat itself, but only for a day.
      if it.has_record_with_key_of(record) { fail Refusal.already_done }
      it.record_withdrawal(record)
    })

    http.json_of(200, views.of_household(id, household, today, :manager))
  })
}

// The route has checked this already, but the proofs of the store's rules can't see that.
fn check_is_manager(tx: Tx) {
  if tx.role < Role.manager.rank { fail error.forbidden() }
}
