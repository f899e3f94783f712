// The quick search, which compares whole tiles and only puts bounds on each radius.

import ./cloud { Cloud }
import ./compare { Comparison }
import ./estimates { finest_share }
import ./findings { Findings, Request }
import ./limits { Limits }
import ./queue { Queue, Stop }
import ./shortlist { Shortlist }
import ./tile { Tile, half, lanes }

// Space that's reused from one search to the next.
pub type Estimator { found: Comparison, halves: [Shortlist; 2] }

pub fn Estimator.new(cloud: Cloud) -> Estimator {
  Estimator { found: Comparison(cloud), halves: [Shortlist(), Shortlist()] }
}

// Returns none if it's swamped by points that are too far off for estimates to tell apart.
pub simd fn Estimator.search(edit self, request: Request, queue: Queue) -> Findings? {
  from request
  claim if result is some(findings) { findings.listed.size <= 8 * lanes }

  Request { cloud, home, wanted, rank, cap } = request
  var limits = Limits(queue.length_to_enough(), cap)
  at_cap = limits.columns[0]
  for side in 0..2 {
    @halves[side].start(rank, at_cap * at_cap, u32.wrap(wanted >> (half * side)))
  }

  @tighten(edit limits)
  var walk = queue.walk()
  while walk.next(limits.reach) is some(stop) {
    rows = stop.tile
    if @found.run(cloud, rows, rows.present, home, limits) == 0 { continue }

    for side in 0..2 { @halves[side].take_in(cloud, home, side, @found, rows, rank) }
    if is_speck(stop, home) and @is_swamped(rank) { return none }
    if @halves.all(shortlist => shortlist.is_done()) { break }

    @tighten(edit limits)
  }

  var findings = Findings(request)
  for side in 0..2 {
    @halves[side].report(limits.scale, side, rank, edit findings)
  }

  findings.close()
  findings
}

// Pulls each lane's limit in to what its short list still needs.
inline fn Estimator.tighten(self, edit limits: Limits) {
  var columns = [F32(0); lanes]
  for side in 0..2 {
    for k in 0..half { columns[half * side + k] = @halves[side].limit(k) }
  }

  limits.set_all(columns)
}

// Returns whether a tile is so small and far off that estimates can't tell its points apart. Only
// then does measuring help, since a long list of nearer points is made of real ties.
inline fn is_speck(stop: Stop, home: Tile) -> Bool {
  stop.tile.ball.radius < finest_share * (stop.square.sqrt() + home.ball.radius)
}

// With sharp estimates, a short list needs `rank` points for each lane, and grows to twice that
// between reviews. It's allowed this many more, which is four times its size at the first review,
// so that a few tiles of near ties don't restart a search. That only affects the time.
const spare_points = 4096

inline fn Estimator.is_swamped(self, rank: Size) -> Bool {
  @halves.any(shortlist => shortlist.size() > 2 * half * rank + spare_points)
}
