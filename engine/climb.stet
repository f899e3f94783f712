// Clusters at each radius of a ladder, and gathers the groups that are chosen into one answer.

import ./branches { Branches, Choice, Group }
import ./census { Counts }
import ./chains { Found }
import ./edges { no_chain }
import ./space { Space }
import ./tile { lanes }

// Returns a chain for each chosen group, and each chain's radius. A point's count is at its chain's
// radius, and for `no_chain` that's the smallest. The ladder has to rise.
pub fn find(
  space: Space,
  ids: [Int],
  ladder: [F64],
  min_points: Int,
  min_size: Int,
) -> (Found, List<F64>) {
  // A rung takes 8 bytes for each lane. So this comes to as much as the coordinates, or to 256
  // bytes for each if that's more, and it's enough for all of a suggested ladder.
  find_keeping(space, ids, ladder, min_points, min_size, max(space.cloud.dimensions, 32))
}

// Which rungs give groups isn't known until the top, and keeping them all could take as much memory
// as the distance table. So this keeps the `allowance` highest, which tend to be the slowest, and
// clusters again at any other that's needed.
fn find_keeping(
  space: Space,
  ids: [Int],
  ladder: [F64],
  min_points: Int,
  min_size: Int,
  allowance: Size,
) -> (Found, List<F64>) {
  require min_points >= 1, min_size >= 1

  var tree = Branches(), kept = List<Found?>.filled(ladder.size, none), lowest = List<Counts>()
  for rung, radius in ladder {
    found = chains.find(space, ids, radius, min_points)
    (groups, places) = counted_groups(space, found, min_points, min_size)
    tree.climb(ladder, groups, seed => {
      places[chain_of(space, found, seed)] else panic("a group that counts only grows")
    })

    if rung == 0 { lowest = found.counts }
    if ladder.size - rung <= allowance { kept[rung] = found }
  }

  var seeds_by_rung = List.filled(ladder.size, List<Size>())
  for choice in tree.finish(ladder) { seeds_by_rung[choice.rung].push(choice.seed) }

  var answer = Found {
    counts: lowest,
    chains: List.filled(space.tiles.size, [no_chain; lanes]),
    chain_count: 0,
  }

  var radii: List<F64> = [ladder[0]]
  for rung, seeds in seeds_by_rung {
    if seeds.is_empty() { continue }

    found = kept[rung].take() else chains.find(space, ids, ladder[rung], min_points)
    add_groups(edit answer, space, found, seeds)
    radii.grow_by(seeds.size, ladder[rung])
  }

  (answer, radii)
}

fn chain_of(space: Space, found: Found, point: Size) -> u32 {
  (t, lane) = space.locate(point)
  found.chains[t][lane]
}

// Returns the groups that count, and each chain's place among them.
fn counted_groups(
  space: Space,
  found: Found,
  min_points: Int,
  min_size: Int,
) -> (List<Group>, List<Size?>) {
  var by_chain = List.filled(found.chain_count + 1, Group { seed: 0, cores: 0 })
  for t, tile in space.tiles {
    for lane, point in tile.points {
      if found.counts[t][lane] < min_points { continue }

      edit group = by_chain[found.chains[t][lane]]
      group = Group { seed: point, cores: group.cores + 1 }
    }
  }

  var groups = List<Group>(), places = List<Size?>.filled(by_chain.size, none)
  for chain, group in by_chain {
    if group.cores < min_size { continue }

    places[chain] = groups.size
    groups.push(group)
  }

  (groups, places)
}

// Gives a new chain to each group that has one of the seeds. It takes points from the groups that
// were added before, whose radii have to be smaller.
//
// That's the nearest core point's group, with no distance measured. A core point at a smaller
// radius is core at this one too, so an edge point's nearest here is nearer, or has won a tie.
fn add_groups(edit answer: Found, space: Space, found: Found, seeds: [Size]) {
  var renamed = List.filled(found.chain_count + 1, no_chain)
  for seed in seeds {
    answer.chain_count += 1
    renamed[chain_of(space, found, seed)] = u32(answer.chain_count)
  }

  for t, tile in space.tiles {
    for lane in 0..tile.points.size {
      chain = renamed[found.chains[t][lane]]
      if chain == no_chain { continue }

      answer.chains[t][lane] = chain
      answer.counts[t][lane] = found.counts[t][lane]
    }
  }
}
