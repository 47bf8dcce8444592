// How far the panel is from its targets.
import ./policy { Targets }
import ./profile { Group, Traits }

// A group's gap is its target less the households that are counted in it. So it's positive for a
// shortage, and negative for a surplus.
pub type Gaps { by_group: Map<Group, Int> }

// The gaps of an empty panel.
pub fn Gaps.new(targets: Targets) -> Gaps {
  claim every group: Group { result.of(group) == targets.of(group) }

  var by_group = Map<Group, Int>()
  for region, wanted in targets.regions {
    invariant every group: Group {
      (by_group.get(group) else 0)
        == if group is :region(it) and not _rest.has(it) { targets.of(group) } else { 0 }
    }

    by_group[:region(region)] = wanted
  }

  for band, wanted in targets.sizes {
    invariant every group: Group {
      (by_group.get(group) else 0)
        == if group is :age(_) or (group is :size(it) and _rest.has(it)) {
          0
        } else {
          targets.of(group)
        }
    }

    by_group[:size(band)] = wanted
  }

  for band, wanted in targets.ages {
    invariant every group: Group {
      (by_group.get(group) else 0)
        == if group is :age(it) and _rest.has(it) { 0 } else { targets.of(group) }
    }

    by_group[:age(band)] = wanted
  }

  Gaps { by_group }
}

pub fn Gaps.of(self, group: Group) -> Int { @by_group.get(group) else 0 }

// The groups that have a target or a household.
pub fn Gaps.groups(self) -> List<Group> { @by_group.keys() }

// The total of all the shortages. A surplus in one group doesn't make up for a shortage in another.
pub fn Gaps.shortfall(self) -> Int {
  claim result == @exact_shortfall()
  claim result > 0 or every group: Group { @of(group) <= 0 }

  @by_group.values().sum(gap => max(gap, 0))
}

pub spec fn Gaps.exact_shortfall(self) -> Int { @by_group.values().sum(gap => max(gap, 0)) }

// How much the shortfall would fall if such a household were added.
pub fn Gaps.gain(self, traits: Traits) -> Int {
  shortage(@of(:region(traits.region)))
    + shortage(@of(:size(traits.size)))
    + shortage(@of(:age(traits.age)))
}

fn shortage(gap: Int) -> Int {
  if gap > 0 { 1 } else { 0 }
}

pub fn Gaps.add(edit self, traits: Traits) {
  claim @exact_shortfall() == (old self).exact_shortfall() - (old self).gain(traits)
  claim every group: Group {
    @of(group) == (old self).of(group) - (if traits.is_in(group) { 1 } else { 0 })
  }

  @by_group.get_or_insert(:region(traits.region), 0) -= 1
  @by_group.get_or_insert(:size(traits.size), 0) -= 1
  @by_group.get_or_insert(:age(traits.age), 0) -= 1
}

// Whether each of such a household's groups has more than its target.
pub fn Gaps.can_spare(self, traits: Traits) -> Bool {
  @of(:region(traits.region)) < 0 and @of(:size(traits.size)) < 0 and @of(:age(traits.age)) < 0
}

pub fn Gaps.remove(edit self, traits: Traits) {
  claim if (old self).can_spare(traits) { @exact_shortfall() == (old self).exact_shortfall() }
  claim every group: Group {
    @of(group) == (old self).of(group) + (if traits.is_in(group) { 1 } else { 0 })
  }

  @by_group.get_or_insert(:region(traits.region), 0) += 1
  @by_group.get_or_insert(:size(traits.size), 0) += 1
  @by_group.get_or_insert(:age(traits.age), 0) += 1
}
