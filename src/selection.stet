// Choosing whom to invite.
import ./gaps { Gaps }
import ./profile { Group, Traits }

// Returns positions in `pool`, in the order that they were chosen. Each is the household that most
// reduces the shortfall once the earlier ones are counted, and a tie goes to the first in the pool.
pub fn choose(gaps: Gaps, pool: [Traits], limit: Size) -> List<Int> {
  claim result.size <= limit
  claim every turn in 0..result.size { is_best(gaps, pool, result[..turn], result[turn]) }

  // It only stops early if nobody who's left would help.
  claim result.size == limit or every other in 0..pool.size {
    result.has(other) or gain_after(gaps, pool, result, other) == 0
  }

  var left = copy gaps, chosen = List<Int>(), is_chosen = List.filled(pool.size, false)

  // Adding a household never raises another's gain. So one pass can take all who fill three
  // shortages, the next all who fill two, and the last all who fill one.
  for wanted in reverse 1..4 {
    invariant chosen.size <= limit and is_chosen.size == pool.size
    invariant every i in 0..pool.size { is_chosen[i] == chosen.has(i) }
    invariant every group: Group { left.of(group) == gap_after(gaps, pool, chosen, group) }
    invariant every turn in 0..chosen.size { is_best(gaps, pool, chosen[..turn], chosen[turn]) }
    invariant every i in 0..pool.size { is_chosen[i] or left.gain(pool[i]) < wanted }

    for at, traits in pool {
      invariant chosen.size <= limit and is_chosen.size == pool.size
      invariant every i in 0..pool.size { is_chosen[i] == chosen.has(i) }
      invariant every group: Group { left.of(group) == gap_after(gaps, pool, chosen, group) }
      invariant every turn in 0..chosen.size { is_best(gaps, pool, chosen[..turn], chosen[turn]) }
      invariant every i in 0..pool.size { is_chosen[i] or left.gain(pool[i]) <= wanted }
      invariant every i in 0..at { is_chosen[i] or left.gain(pool[i]) < wanted }

      if chosen.size == limit { return chosen }
      if is_chosen[at] or left.gain(traits) < wanted { continue }
      left.add(traits)
      chosen.push(at)
      is_chosen[at] = true
    }
  }

  chosen
}

// `pick` is new and helps, nobody else who's left would help more, and nobody before it as much.
pub spec fn is_best(gaps: Gaps, pool: [Traits], earlier: [Int], pick: Int) -> Bool {
  gain = gain_after(gaps, pool, earlier, pick)
  0 <= pick < pool.size and not earlier.has(pick) and gain > 0 and every other in 0..pool.size {
    earlier.has(other)
      or gain_after(gaps, pool, earlier, other) < gain
      or (gain_after(gaps, pool, earlier, other) == gain and pick <= other)
  }
}

// How many shortages the household at `at` would fill, once the `chosen` ones are counted.
pub spec fn gain_after(gaps: Gaps, pool: [Traits], chosen: [Int], at: Int) -> Int {
  traits = pool.get(at) else return 0
  (if gap_after(gaps, pool, chosen, :region(traits.region)) > 0 { 1 } else { 0 })
    + (if gap_after(gaps, pool, chosen, :size(traits.size)) > 0 { 1 } else { 0 })
    + (if gap_after(gaps, pool, chosen, :age(traits.age)) > 0 { 1 } else { 0 })
}

pub spec fn gap_after(gaps: Gaps, pool: [Traits], chosen: [Int], group: Group) -> Int {
  gaps.of(group) - chosen.count(at => pool.get(at) is some(traits) and traits.is_in(group))
}
