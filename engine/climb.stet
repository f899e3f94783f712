// Clusters at each radius of a ladder, and gathers the groups that are chosen into one answer.

import ./branches { Branches, Choice, Group }
import ./census { Counts }
import ./chains { Found, by_point }
import ./edges { Chains, no_chain }
import ./probe { is_exact }
import ./rules { Question }
import ./space { Space }
import ./tile { lanes }

part proofs/climb

// Each point's count is exact at its chain's radius. Each chain has a core point, and its core
// points are all those that are joined to that one at its radius.
pub spec fn are_right(
  space: Space,
  ids: [Int],
  min_points: Int,
  counts: [u32],
  chain_by_point: [u32],
  radii: [F64],
) -> Bool {
  opaque

  counts.size == space.cloud.size
    and chain_by_point.size == space.cloud.size
    and every p, chain in chain_by_point {
      chain < radii.size
        and counts[p] == rules.neighbor_count(space.cloud, radii[chain], p)
        and if chain != no_chain {
          (any q, other in chain_by_point { other == chain and counts[q] >= min_points })
            and every q, other in chain_by_point {
              if counts[p] >= min_points {
                (other == chain and counts[q] >= min_points)
                  == Question {
                    cloud: space.cloud,
                    ids,
                    radius: radii[chain],
                    min_points,
                  }.are_core_together(p, q)
              }
            }
        }
    }
}

// Returns a chain for each chosen group, and each chain's radius. A point's count is at its chain's
// radius, and for `no_chain` that's the smallest. The ladder has to rise.
pub fn find(
  space: Space,
  ids: [Int],
  ladder: [F64],
  min_points: Int,
  min_size: Int,
) -> (Found, List<F64>) {
  require ladder.size > 0
  claim result.1.size == result.0.chain_count + 1 and identical(result.1[0], ladder[0])
  claim every radius in result.1 {
    any given in ladder { identical(given, radius) }
  }

  claim if every radius in ladder { is_exact(space, radius) } {
    are_right(
      space,
      ids,
      min_points,
      by_point(space, result.0.counts),
      by_point(space, result.0.chains),
      result.1,
    )
  }

  // A rung takes 8 bytes for each lane. So this comes to as much as the coordinates, or to 256
  // bytes for each if that's more, and it's enough for all of a suggested ladder.
  find_keeping(space, ids, ladder, min_points, min_size, max(space.cloud.dimensions, 32))
}

// Which rungs give groups isn't known until the top, and keeping them all could take as much memory
// as the distance table. So this keeps the `allowance` highest, which tend to be the slowest, and
// clusters again at any other that's needed.
fn find_keeping(
  space: Space,
  ids: [Int],
  ladder: [F64],
  min_points: Int,
  min_size: Int,
  allowance: Size,
) -> (Found, List<F64>) {
  spec is_sound = every radius in ladder { is_exact(space, radius) }
  require ladder.size > 0, min_points >= 1, min_size >= 1
  claim result.1.size == result.0.chain_count + 1 and identical(result.1[0], ladder[0])
  claim every radius in result.1 {
    any given in ladder { identical(given, radius) }
  }

  claim if is_sound {
    are_right(
      space,
      ids,
      min_points,
      by_point(space, result.0.counts),
      by_point(space, result.0.chains),
      result.1,
    )
  }

  var tree = Branches(), kept = List<Found?>.filled(ladder.size, none), lowest = List<Counts>()
  for rung, radius in ladder {
    invariant if is_sound { are_kept(space, ids, ladder, min_points, kept) }
    invariant if is_sound and rung > 0 { are_counts(space, ladder[0], by_point(space, lowest)) }

    found = chains.find(space, ids, radius, min_points)
    (groups, places) = counted_groups(space, found, min_points, min_size)
    tree.climb(ladder, groups, seed => {
      places[chain_of(space, found, seed)] else panic("a group that counts only grows")
    })

    if rung == 0 { lowest = found.counts }
    if ladder.size - rung <= allowance { kept[rung] = found }
  }

  var seeds_by_rung = List.filled(ladder.size, List<Size>())
  for choice in tree.finish(ladder) { seeds_by_rung[choice.rung].push(choice.seed) }

  var answer = Found {
    counts: lowest,
    chains: List.filled(space.tiles.size, [no_chain; lanes]),
    chain_count: 0,
  }

  var radii: List<F64> = [ladder[0]]
  proof if is_sound { strays_are_right(space, ids, min_points, answer, radii) }
  for rung, seeds in seeds_by_rung {
    invariant kept.size == ladder.size
      and radii.size == answer.chain_count + 1
      and identical(radii[0], ladder[0])
    invariant every radius in radii {
      any given in ladder { identical(given, radius) }
    }

    invariant if is_sound { are_kept(space, ids, ladder, min_points, kept) }

    if seeds.is_empty() { continue }

    found = kept[rung].take() else chains.find(space, ids, ladder[rung], min_points)
    spec before = answer
    spec radii_before = radii
    names = name_chains(space, found, seeds, min_points, answer.chain_count)
    add_groups(edit answer, space, found, names, min_points)
    answer.chain_count += seeds.size
    radii.grow_by(seeds.size, ladder[rung])
    proof if is_sound {
      added_are_right(
        space,
        ids,
        min_points,
        ladder[rung],
        by_point(space, found.counts),
        by_point(space, found.chains),
        names,
        by_point(space, before.counts),
        by_point(space, before.chains),
        radii_before,
        by_point(space, answer.counts),
        by_point(space, answer.chains),
        radii,
      )
    }
  }

  (answer, radii)
}

fn chain_of(space: Space, found: Found, point: Size) -> u32 {
  (t, lane) = space.locate(point)
  found.chains[t][lane]
}

// Returns the groups that count, and each chain's place among them.
fn counted_groups(
  space: Space,
  found: Found,
  min_points: Int,
  min_size: Int,
) -> (List<Group>, List<Size?>) {
  var by_chain = List.filled(found.chain_count + 1, Group { seed: 0, cores: 0 })
  for t, tile in space.tiles {
    for lane, point in tile.points {
      if found.counts[t][lane] < min_points { continue }

      edit group = by_chain[found.chains[t][lane]]
      group = Group { seed: point, cores: group.cores + 1 }
    }
  }

  var groups = List<Group>(), places = List<Size?>.filled(by_chain.size, none)
  for chain, group in by_chain {
    if group.cores < min_size { continue }

    places[chain] = groups.size
    groups.push(group)
  }

  (groups, places)
}

// Returns a new name, from just above `last` on, for each chain that has one of the seeds. The
// others get `no_chain`.
fn name_chains(
  space: Space,
  found: Found,
  seeds: [Size],
  min_points: Int,
  last: Size,
) -> List<u32> {
  spec counts = by_point(space, found.counts)
  spec chain_by_point = by_point(space, found.chains)
  claim are_names(result, counts, chain_by_point, min_points, last, last + seeds.size)

  var names = List.filled(found.chain_count + 1, no_chain)
  for at, seed in seeds {
    invariant are_names(names, counts, chain_by_point, min_points, last, last + at)

    (t, lane) = space.locate(seed)
    if found.counts[t][lane] < min_points { panic("a seed isn't core") }
    names[found.chains[t][lane]] = u32(last + at + 1)
  }

  names
}

// Adds the groups whose chains have names. They take edge points from those that were added before,
// whose radii have to be smaller.
//
// That's the nearest core point's group, with no distance measured. A core point at a smaller
// radius is core at this one too, so an edge point's nearest here is nearer, or has won a tie.
//
// Nothing is proved of how branches are chosen, so this checks that none is beneath another.
fn add_groups(edit answer: Found, space: Space, found: Found, names: [u32], min_points: Int) {
  claim answer.chain_count == old answer.chain_count
    and answer.counts.size == old answer.counts.size
    and answer.chains.size == old answer.chains.size
  claim every p in 0..space.cloud.size {
    is_added(
      names,
      min_points,
      (by_point(space, found.counts)[p], by_point(space, found.chains)[p]),
      (by_point(space, old answer.counts)[p], by_point(space, old answer.chains)[p]),
      (by_point(space, answer.counts)[p], by_point(space, answer.chains)[p]),
    )
  }

  for t in 0..space.tiles.size {
    invariant every done in 0..t {
      done < found.counts.size
        and done < found.chains.size
        and done < answer.counts.size
        and done < answer.chains.size
        and every lane in 0..lanes {
          is_added(
            names,
            min_points,
            (found.counts[done][lane], found.chains[done][lane]),
            ((old answer).counts[done][lane], (old answer).chains[done][lane]),
            (answer.counts[done][lane], answer.chains[done][lane]),
          )
        }
    }

    add_tile(
      edit answer.counts[t],
      edit answer.chains[t],
      found.counts[t],
      found.chains[t],
      names,
      min_points,
    )
  }
}

fn add_tile(
  edit counts: Counts,
  edit chains: Chains,
  new_counts: Counts,
  new_chains: Chains,
  names: [u32],
  min_points: Int,
) {
  claim every lane in 0..lanes {
    is_added(
      names,
      min_points,
      (new_counts[lane], new_chains[lane]),
      ((old counts)[lane], (old chains)[lane]),
      (counts[lane], chains[lane]),
    )
  }

  for lane in 0..lanes {
    name = names[new_chains[lane]]
    if name == no_chain { continue }
    if chains[lane] != no_chain and counts[lane] >= min_points {
      panic("a core point is in two groups")
    }

    (counts[lane], chains[lane]) = (new_counts[lane], name)
  }
}
