import ./policy { Targets }
import ./profile { AgeBand, SizeBand }

fn household(region: Str, size: SizeBand, age: AgeBand) -> Traits { Traits { region, size, age } }

test "a household that fills three shortages goes before one that has waited longer" {
  gaps = Gaps(Targets {
    regions: Map.of_pairs([("north", 1), ("south", 1)]),
    sizes: Map.of_pairs([(SizeBand.one, 1)]),
    ages: Map.of_pairs([(AgeBand.over_64, 1)]),
  })

  pool = [
    household("north", :two, :under_35),
    household("south", :two, :under_35),
    household("south", :two, :under_50),
    household("north", :one, :over_64),
  ]

  expect gaps.shortfall() == 4
  expect choose(gaps, pool, 10) == [3, 1]
  expect choose(gaps, pool, 1) == [3]
  expect choose(gaps, pool, 0) == []
  expect choose(gaps, [], 10) == []
}

type Few = Int where 0 <= it <= 4
data Sample { is_north: Bool, is_single: Bool, is_young: Bool }

// The shortfall of a panel, given the targets for both sides of each of a Sample's questions.
fn plain_shortfall(wanted: [Few; 6], panel: [Sample]) -> Int {
  yes = [panel.count(s => s.is_north), panel.count(s => s.is_single), panel.count(s => s.is_young)]
  var total = 0
  for i, count in yes {
    total += max(wanted[2 * i] - count, 0) + max(wanted[2 * i + 1] - (panel.size - count), 0)
  }

  total
}

test "it agrees with trying every household at every turn" (wanted: [Few; 6], pool: List<Sample>) {
  var expected = List<Int>(), panel = List<Sample>()
  loop {
    var best: Int? = none, lowest = plain_shortfall(wanted, panel)
    for at, sample in pool {
      shortfall = plain_shortfall(wanted, panel + [sample])
      if shortfall < lowest and not expected.has(at) {
        best = at
        lowest = shortfall
      }
    }

    pick = best else break
    expected.push(pick)
    panel.push(pool[pick])
  }

  gaps = Gaps(Targets {
    regions: Map.of_pairs([("north", wanted[0]), ("south", wanted[1])]),
    sizes: Map.of_pairs([(SizeBand.one, wanted[2]), (SizeBand.two, wanted[3])]),
    ages: Map.of_pairs([(AgeBand.under_35, wanted[4]), (AgeBand.over_64, wanted[5])]),
  })

  traits = pool.map(
    sample => household(
      if sample.is_north { "north" } else { "south" },
      if sample.is_single { :one } else { :two },
      if sample.is_young { :under_35 } else { :over_64 },
    )
  )

  expect choose(gaps, traits, pool.size) == expected
}
