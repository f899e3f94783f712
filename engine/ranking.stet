// Finds how far one point is from its `rank`th nearest among some others, by measuring them.

import ./cloud { Cloud, Distance, estimate_square }
import ./lookout { Lookout }
import ./tile { Tile }

pub type Ranking {
  from: Size,
  rank: Int,
  cap: F64,
  // The nearest few, with the farthest of them on top.
  kept: Heap<Distance>,
  // A distance that was too long to keep. Points that are close together tend to be offered
  // together, so this settles most of them, even if it would take an exact sum to hold them against
  // one that's kept.
  too_far: Distance?,
}

// No point that's beyond the cap is kept.
pub fn Ranking.new(from: Size, rank: Int, cap: F64) -> Ranking {
  Ranking { from, rank, cap, kept: Heap(), too_far: none }
}

pub fn Ranking.offer(edit self, cloud: Cloud, point: Size) {
  if @too_far is some(far)
      and (cloud.are_copies(far.to, point) or cloud.falls_short(far, cloud.point(point))) {
    return
  }

  distance = cloud.distance(@from, point)
  if not cloud.is_within(distance, @cap) {
    @too_far = distance
  } else if @kept.size < @rank {
    @kept.push(distance, (a, b) => cloud.compare(a, b) > 0)
  } else if @kept.peek() is some(farthest) and cloud.compare(farthest, distance) > 0 {
    @kept.replace_first(distance, (a, b) => cloud.compare(a, b) > 0)
  } else {
    @too_far = distance
  }
}

// Offers all of a tile's points, unless it's plain that none would be kept.
pub fn Ranking.offer_tile(edit self, cloud: Cloud, edit lookout: Lookout, tile: Tile) {
  (place, center) = (cloud.point(@from), tile.ball.center[..])
  if cloud.root_lower_bound(estimate_square(place, center)) > tile.ball.radius + @cap { return }

  if @too_far is some(far) {
    if cloud.falls_short(far, center, tile.ball.radius) { return }
    if cloud.falls_short(far, center, lookout.lead_toward(cloud, tile, place)) { return }
  }

  for point in tile.points { @offer(cloud, point) }
}

// Returns the least radius that has `rank` of the points within it, or infinity if there are too
// few.
pub fn Ranking.radius(self, cloud: Cloud) -> F64 {
  if @kept.size == @rank and @kept.peek() is some(farthest) {
    cloud.round_up(farthest)
  } else {
    F64.infinity()
  }
}
