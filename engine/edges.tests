import random
import ./links
import ./samples

// Returns each point's count, and the first point that's in its chain.
fn outcome(space: Space, radius: F64, min_points: Int, allowance: Size) -> List<(u32, Size?)> {
  ids = List.filled_by(space.cloud.size, i => i)
  census = Census.with_allowance(space, radius, allowance)
  cores = census.lanes_with_at_least(space, min_points)
  truth: ProofOnly<Truth> = proof_only(Truth { space, radius, cores, colors: [] })
  (pieces, _) = links.join(space, census, cores, radius, truth)
  chains = attach(space, ids, census, cores, pieces, radius, truth)
  var firsts = Map<u32, Size>()
  List<(u32, Size?)>.filled_by(ids.size, point => {
    (t, lane) = space.locate(point)
    chain = chains[t][lane]
    (
      census.counts[t][lane],
      if chain == no_chain { none } else { firsts.get_or_insert(chain, point) },
    )
  })
}

test "it makes no difference how many blocks the census keeps" (seed: u32, shape: samples.Shape) {
  var rng = random.new(seed)
  dimensions = rng.between(1, 4)
  space = samples.space(samples.coordinates(edit rng, shape, 300, dimensions), dimensions)
  center = space.cloud.point(rng.below(300))
  lengths = List.filled_by(300, i => samples.length(center, space.cloud.point(i))).sorted()
  min_points = rng.between(1, 12)
  radius = lengths[rng.below(min_points + 3)]
  expect outcome(space, radius, min_points, [0, 20][rng.below(2)])
    == outcome(space, radius, min_points, 1 << 20)
}
