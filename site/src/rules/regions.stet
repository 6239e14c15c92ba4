// Splits a set of chips into its regions, which carry on across the chart's left and right edges.
import ./chart { Chip, neighbors, touches }

// Each chip after the first touches an earlier one, so there's a path between any two.
spec fn is_connected(region: [Chip]) -> Bool {
  every later in 1..region.size {
    any earlier in 0..later { touches(region[earlier], region[later]) }
  }
}

// None of `chips` touches the region without being part of it.
spec fn is_whole(region: [Chip], chips: Set<Chip>) -> Bool {
  every chip in region {
    every other in chips {
      if touches(chip, other) { region.has(other) }
    }
  }
}

fn region_around(start: Chip, chips: Set<Chip>) -> List<Chip> {
  require chips.has(start)
  claim result.has(start)
  claim every chip in result { chips.has(chip) }
  claim is_connected(result) and is_whole(result, chips)

  var region: List<Chip> = [start]
  var done = 0
  while done < region.size {
    // The chips that are done have all of their neighbors in the region already.
    invariant every chip in region[..done] {
      every other in chips {
        if touches(chip, other) { region.has(other) }
      }
    }

    around = neighbors(region[done])
    for at, next in around {
      invariant is_connected(region)
      invariant every other in around[..at] {
        if chips.has(other) { region.has(other) }
      }

      if chips.has(next) and not region.has(next) { region.push(next) }
    }

    done += 1
  }

  region
}

pub fn regions(chips: Set<Chip>) -> List<List<Chip>> {
  // Each of the chips is in exactly one region, and no other chip is in any.
  claim every chip: Chip {
    result.count(region => region.has(chip)) == if chips.has(chip) { 1 } else { 0 }
  }

  claim every region in result {
    region.size > 0 and is_connected(region) and is_whole(region, chips)
  }

  prove every a: Chip {
    every b: Chip { touches(a, b) == touches(b, a) }
  }

  var found = List<List<Chip>>()
  var left = copy chips
  for start in chips {
    invariant every chip in left { chips.has(chip) and _rest.has(chip) }
    invariant every chip: Chip {
      found.count(region => region.has(chip))
        == if chips.has(chip) and not left.has(chip) { 1 } else { 0 }
    }

    // Regions are taken whole, so no chip that's left touches one that's been taken.
    invariant every chip in left {
      every other in chips {
        if touches(chip, other) { left.has(other) }
      }
    }

    invariant every region in found { region.size > 0 and is_connected(region) }
    invariant every region in found { is_whole(region, chips) }

    if not left.has(start) { continue }
    region = region_around(start, left)
    prove every chip in region { left.has(chip) }
    prove every chip: Chip {
      every other in left {
        if region.has(chip) and touches(chip, other) { region.has(other) }
      }
    }

    prove is_whole(region, chips)
    left.retain(chip => not region.has(chip))
    found.push(region)
  }

  found
}

// The number of regions that there would be if every unseen chip turned out to belong too. A gap
// that nobody was shown isn't evidence of a split.
pub fn fewest_regions(chips: Set<Chip>, unseen: Set<Chip>) -> Int {
  regions(chips.union(unseen)).count(region => region.any(chip => chips.has(chip)))
}
