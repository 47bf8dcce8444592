// What analysts read. A household is only known here by its id and its groups.
import json { Json }
import time { Date }
import server/http { Request }
import server/verbs { Verbs }
import ./access { Analyst }
import ./calendar { Day, date_of }
import ./forecast
import ./gaps { Gaps }
import ./household { Household }
import ./invitations { Balance }
import ./paging { Page }
import ./profile { AgeBand, SizeBand, Traits }
import ./state { database }
import ./stay { Ending }

pub fn add_routes(edit router: http.Router<Text>) {
  router.read("GET /membership/:date", membership)
  router.read("GET /balance", balance)
  router.read("GET /forecast", show_forecast)
  router.read("GET /departures", departures)
}

data MemberView { household: Text, region: Text, size: SizeBand, age: AgeBand }

fn member_on(day: Day, id: Str, household: Household) -> MemberView {
  Traits { region, size, age } = household.profile_on(day).traits_in(date_of(day).year)
  MemberView { household: id, region, size, age }
}

// A day is final once a change has been saved on a later one, as the hourly round's is at midnight.
// The clock alone wouldn't do, since it can be set back, and a change may still be on its way.
data Membership { date: Date, is_final: Bool, members: List<MemberView>, next: Text? }
Membership is Json { writes_null = true }

fn membership(_: Analyst, request: Request, date: Date, wanted: Page) -> Membership {
  day = date.day_number()
  database.read(request, state => {
    page = state.households.all().page(wanted.cursor, wanted.limit, (id, household) => {
      if household.is_member_on(day) { some(member_on(day, id, household)) } else { none }
    })

    Membership { date, is_final: day < state.last_change_on, members: page.items, next: page.next }
  })
}

data GroupBalance { target: Int, members: Int, offers: Int, shortfall: Int }

data BalanceReport is Json {
  counted_on: Date,
  shortfall: Int,
  regions: Map<Text, GroupBalance> = Map(),
  sizes: Map<SizeBand, GroupBalance> = Map(),
  ages: Map<AgeBand, GroupBalance> = Map(),
}

// The counts that the next round of invitations will start from.
fn balance(_: Analyst, request: Request) -> BalanceReport {
  now = Clock.now()
  database.read(request, state => {
    Balance { counted_on, members_only, with_offers } = invitations.balance(state, state.today(now))
    empty = Gaps(state.targets)
    var report = BalanceReport {
      counted_on: date_of(counted_on),
      shortfall: with_offers.shortfall(),
    }

    for group in with_offers.groups() {
      counts = GroupBalance {
        target: empty.of(group),
        members: empty.of(group) - members_only.of(group),
        offers: members_only.of(group) - with_offers.of(group),
        shortfall: max(with_offers.of(group), 0),
      }

      match group {
        :region(region) => report.regions[region] = counts
        :size(band) => report.sizes[band] = counts
        :age(band) => report.ages[band] = counts
      }
    }

    report
  })
}

type MonthCount = Int where 1 <= it <= 60
data Horizon is http.Query { months: MonthCount = 12 }
data Forecast is Json { months: List<forecast.Month> }

fn show_forecast(_: Analyst, request: Request, horizon: Horizon) -> Forecast {
  now = Clock.now()
  database.read(request, state => {
    Forecast { months: forecast.by_month(state, state.today(now), horizon.months) }
  })
}

data Deadline is http.Query { through: Date? }
data Departure { member: MemberView, leaves_on: Date, ending: Ending, by_rotation: Bool }
data Departures { departures: List<Departure>, next: Text? }
Departures is Json { writes_null = true }

// Those who are serving a stay today, and when each will leave.
fn departures(_: Analyst, request: Request, deadline: Deadline, wanted: Page) -> Departures {
  now = Clock.now()
  database.read(request, state => {
    today = state.today(now)
    page = state.households.all().page(wanted.cursor, wanted.limit, (id, household) => {
      stay = try household.current_stay(today)
      leaves_on = date_of(stay.end)
      if deadline.through is some(last) and leaves_on > last { return none }
      member = member_on(today, id, household)
      some(Departure { member, leaves_on, ending: stay.ending, by_rotation: stay.by_rotation })
    })

    Departures { departures: page.items, next: page.next }
  })
}
