// Why adding one rung's groups keeps the answer right.

part of climb

spec fn are_counts(space: Space, radius: F64, counts: [u32]) -> Bool {
  counts.size == space.cloud.size
    and every point, count in counts { count == rules.neighbor_count(space.cloud, radius, point) }
}

// What `chains.find` claims.
spec fn are_found(
  space: Space,
  ids: [Int],
  radius: F64,
  min_points: Int,
  counts: [u32],
  chain_by_point: [u32],
) -> Bool {
  are_counts(space, radius, counts)
    and chains.are_right(Question { cloud: space.cloud, ids, radius, min_points }, chain_by_point)
}

spec fn are_kept(space: Space, ids: [Int], ladder: [F64], min_points: Int, kept: [Found?]) -> Bool {
  every rung, entry in kept {
    if entry is some(found) {
      rung < ladder.size
        and are_found(
          space,
          ids,
          ladder[rung],
          min_points,
          by_point(space, found.counts),
          by_point(space, found.chains),
        )
    }
  }
}

// No two chains have the same name, and each that has one has a core point.
spec fn are_names(
  names: [u32],
  counts: [u32],
  chain_by_point: [u32],
  min_points: Int,
  above: Int,
  up_to: Int,
) -> Bool {
  every chain, name in names {
    if name != no_chain {
      above < name <= up_to
        and (every other, again in names { other == chain or again != name })
        and any p, count in counts { count >= min_points and chain_by_point.get(p) == chain }
    }
  }
}

// Each pair is a point's count and its chain.
spec fn is_added(
  names: [u32],
  min_points: Int,
  found: (u32, u32),
  before: (u32, u32),
  after: (u32, u32),
) -> Bool {
  found.1 < names.size
    and if names[found.1] == no_chain {
      after.0 == before.0 and after.1 == before.1
    } else {
      after.0 == found.0
        and after.1 == names[found.1]
        and (before.1 == no_chain or before.0 < min_points)
    }
}

proof fn strays_are_right(space: Space, ids: [Int], min_points: Int, answer: Found, radii: [F64]) {
  require radii.size > 0, are_counts(space, radii[0], by_point(space, answer.counts))
  require answer.chains.size == space.tiles.size,
    every row in answer.chains {
      every chain in row { chain == no_chain }
    }

  claim are_right(
    space,
    ids,
    min_points,
    by_point(space, answer.counts),
    by_point(space, answer.chains),
    radii,
  )
}

proof fn added_are_right(
  space: Space,
  ids: [Int],
  min_points: Int,
  radius: F64,
  found_counts: [u32],
  found_chains: [u32],
  names: [u32],
  old_counts: [u32],
  old_chains: [u32],
  old_radii: [F64],
  counts: [u32],
  chain_by_point: [u32],
  radii: [F64],
) {
  require are_found(space, ids, radius, min_points, found_counts, found_chains)
  require are_right(space, ids, min_points, old_counts, old_chains, old_radii)
  require old_radii.size > 0, old_radii.size <= radii.size
  require every chain, own in radii { identical(own, old_radii.get(chain) else radius) }
  require are_names(
    names,
    found_counts,
    found_chains,
    min_points,
    old_radii.size - 1,
    radii.size - 1,
  )
  require counts.size == space.cloud.size, chain_by_point.size == space.cloud.size
  require old_counts.size == space.cloud.size, old_chains.size == space.cloud.size
  require every p in 0..space.cloud.size {
    is_added(
      names,
      min_points,
      (found_counts[p], found_chains[p]),
      (old_counts[p], old_chains[p]),
      (counts[p], chain_by_point[p]),
    )
  }

  claim are_right(space, ids, min_points, counts, chain_by_point, radii)
}
