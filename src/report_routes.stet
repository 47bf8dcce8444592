// What analysts read. A household is only known here by its id and its groups.
import json { Json }
import time { Date }
import server/http { Request }
import server/verbs { Verbs }
import ./access { Analyst }
import ./calendar { date_of }
import ./gaps { Gaps }
import ./panel
import ./profile { AgeBand, Group, SizeBand }
import ./state { database }
import ./views { PageSize }

pub fn add_routes(edit router: http.Router<Text>) {
  router.read("GET /membership/:date", membership)
  router.read("GET /balance", balance)
}

data Page is http.Query { cursor: Text = "", limit: PageSize = 1_000 }
data Member { household: Text, region: Text, size: SizeBand, age: AgeBand }

// A day is final once it has ended. A later day's membership is a forecast.
data Membership { date: Date, is_final: Bool, members: List<Member>, next: Text? }
Membership is Json { writes_null = true }

fn membership(_: Analyst, request: Request, date: Date, wanted: Page) -> Membership {
  (now, day) = (Clock.now(), date.day_number())
  database.read(request, state => {
    page = state.households.all().page(wanted.cursor, wanted.limit, (id, household) => {
      if not household.is_member_on(day) { return none }
      traits = household.profile_on(day).traits_in(date.year)
      some(Member { household: id, region: traits.region, size: traits.size, age: traits.age })
    })

    Membership { date, is_final: day < state.today(now), members: page.items, next: page.next }
  })
}

data GroupBalance { target: Int, members: Int, offers: Int, shortfall: Int }

data Balance is Json {
  counted_on: Date,
  shortfall: Int,
  regions: Map<Text, GroupBalance> = Map(),
  sizes: Map<SizeBand, GroupBalance> = Map(),
  ages: Map<AgeBand, GroupBalance> = Map(),
}

// The counts that the next round of invitations will start from.
fn balance(_: Analyst, request: Request) -> Balance {
  now = Clock.now()
  database.read(request, state => {
    panel.Balance { counted_on, members_only, with_offers } = panel.balance(state, state.today(now))
    empty = Gaps(state.targets)
    var report = Balance { counted_on: date_of(counted_on), shortfall: with_offers.shortfall() }
    for group in with_offers.groups() {
      counts = GroupBalance {
        target: empty.of(group),
        members: empty.of(group) - members_only.of(group),
        offers: members_only.of(group) - with_offers.of(group),
        shortfall: max(with_offers.of(group), 0),
      }

      match group {
        :region(region) => report.regions[region] = counts
        :size(band) => report.sizes[band] = counts
        :age(band) => report.ages[band] = counts
      }
    }

    report
  })
}
