// Finds how far each of a tile's points is from its `rank`th nearest, counting itself.
//
// The estimates put that distance between two close bounds, and leave a short list of the points
// that it may be the distance to. Those are only measured if the caller asks. But if the estimates
// can't tell thousands of far points apart, the search starts again and measures as it goes.

import masks
import parallel
import ./cloud { Cloud, estimate_square }
import ./compare { Comparison }
import ./estimates
import ./findings { Findings, Listing, Request }
import ./lanewise { Row, larger, largest_of_half, smaller }
import ./limits { Limits, unwanted }
import ./lookout { Lookout }
import ./ranking { Ranking }
import ./space { Space }
import ./tile { Lane, Tile, bit, each_lane, half, lanes }
import ./typical { Bounds }

// A number for each lane in one half of a tile.
type HalfRow = [F32; half]

// Space that's reused from one search to the next. No search looks farther than `cap`.
pub type Searcher { rank: Size, cap: F64, found: Comparison, halves: [Shortlist; 2] }

pub fn Searcher.new(cloud: Cloud, rank: Size, cap: F64) -> Searcher {
  require rank >= 1

  Searcher { rank, cap, found: Comparison(cloud), halves: [Shortlist(), Shortlist()] }
}

// Searches among the `near` tiles for the points in the `wanted` lanes of the tile `home`.
pub simd fn Searcher.run(
  edit self,
  space: Space,
  home: Tile,
  wanted: u64,
  near: [Size],
) -> Findings {
  from space, home

  // However many points tie, a tile keeps at most eight of them for each lane.
  claim result.listed.size <= 8 * lanes

  cloud = space.cloud
  request = Request { cloud, home, wanted, rank: @rank, cap: @cap }
  var findings = Findings(request)
  if wanted == 0 or home.is_one_place and home.points.size >= @rank {
    each_lane(wanted, lane => findings.set_radius(lane, 0.0))
    return findings
  }

  // Finding near points early makes the limits tight.
  var queue = near.map(t => (estimate_square(home.ball.center, space.tiles[t].ball.center), t))
  queue.sort_by(((square, _)) => square)

  var limits = Limits(length_to_enough(space, home, queue, @rank), @cap)
  limit = limits.columns[0]
  for side in 0..2 {
    @halves[side].start(@rank, limit * limit, u32.wrap(wanted >> (half * side)))
  }

  @set_limits(edit limits)
  var copies = Copies {}
  for (square, t) in queue {
    rows = space.tiles[t]
    if cloud.root_lower_bound(square) > home.ball.radius + rows.ball.radius + limits.reach {
      continue
    }

    if rows.is_one_place and not copies.admit(cloud, rows, @rank) { continue }
    if @found.run(cloud, rows, rows.present, home, limits) == 0 { continue }

    for side in 0..2 {
      @halves[side].take_in(cloud, home, side, @found, rows, @rank)
    }

    is_speck = rows.ball.radius < estimates.finest_share * (square.sqrt() + home.ball.radius)
    if is_speck and @halves.any(shortlist => shortlist.is_swamped(@rank)) {
      return @run_by_measuring(space, home, wanted, queue)
    }

    @set_limits(edit limits)
    if limits.reach < 0.0 { break }
  }

  for side in 0..2 {
    @halves[side].report(limits.scale, side, @rank, edit findings)
  }

  findings.close()
  findings
}

// Searches for each wanted lane by itself, for points that are too far off for estimates to tell
// their nearest from the rest, as a few rows with a huge marker are.
fn Searcher.run_by_measuring(
  self,
  space: Space,
  home: Tile,
  wanted: u64,
  queue: [(F64, Size)],
) -> Findings {
  from space, home
  claim result.listed.is_empty()

  var chosen = List<Lane>()
  each_lane(wanted, lane => chosen.push(lane))

  // A few lanes go through the tiles together, so that each point is fetched just once for them.
  measured = parallel.filled_by(chosen.size.ceil_div(8), part => {
    var rankings = chosen.chunk_up_to(part, 8).map(lane => Ranking(home.points[lane], @rank, @cap))
    var lookout = Lookout(space.cloud)
    for (_, t) in queue {
      for edit ranking in rankings {
        ranking.offer_tile(space.cloud, edit lookout, space.tiles[t])
      }
    }

    rankings.map(ranking => ranking.radius(space.cloud))
  })

  var findings = Findings(Request { cloud: space.cloud, home, wanted, rank: @rank, cap: @cap })
  for at, radius in measured.flatten() { findings.set_radius(chosen[at], radius) }
  findings
}

// Returns roughly how far a search has to look, which is across the first tiles that have `rank`
// points among them. Each tile in the queue comes with the square of its center's distance.
fn length_to_enough(space: Space, home: Tile, queue: [(F64, Size)], rank: Size) -> F64 {
  var length = 0.0, count: Size = 0
  for (square, t) in queue {
    length = max(length, square.sqrt() + space.tiles[t].ball.radius)
    count += space.tiles[t].points.size
    if count >= rank { break }
  }

  // A tile of whole copies has no width, but the scale needs room for its cell.
  max(home.ball.radius, home.cell) + length
}

// The latest point that a search met a whole tile of, and how many copies of it there have been.
type Copies { point: Size = 0, count: Size = 0 }

// Counts a tile that's all one place, and returns false if there were `rank` points there already.
// More can't change how far anything is from its `rank`th nearest.
fn Copies.admit(edit self, cloud: Cloud, tile: Tile, rank: Size) -> Bool {
  earlier = if cloud.are_copies(@point, tile.points[0]) { @count } else { 0 }
  (@point, @count) = (tile.points[0], earlier + tile.points.size)
  earlier < rank
}

// The reach is negative if no lane is still searching.
inline fn Searcher.set_limits(self, edit limits: Limits) {
  var lengths = [F32(0); lanes]
  for side in 0..2 {
    for k in 0..half {
      square = @halves[side].ceilings[k]
      lengths[half * side + k] = if square >= 0.0 { root_upper_bound(square) } else { unwanted }
    }
  }

  limits.set_all(lengths)
}

// These two return a little more and a little less than a root. An F64 holds an F32's square
// exactly. The 1e-44 is for squares that underflow, and every tolerance is far more than that.
inline fn root_upper_bound(square: F32) -> F32 {
  claim if 0.0 <= square <= F32.max_value() { F64(result) * F64(result) >= F64(square) - 1e-44 }

  1.000001 * square.sqrt()
}

inline fn root_lower_bound(square: F32) -> F32 {
  claim if 0.0 <= square <= F32.max_value() { F64(result) * F64(result) <= F64(square) + 1e-44 }

  0.999999 * square.sqrt()
}

// The search so far, for half of a tile's lanes.
type Shortlist {
  // Each lane has `rank` points whose squares are at most this, unless it's still the cap's. It's
  // negative for a lane that's unwanted, or that has `rank` copies.
  ceilings: HalfRow,
  // Each lane's lowest upper bounds, in rising order. It's empty if the rank is large.
  lowest: List<HalfRow>,
  // The points that were within some lane's ceiling when they were met.
  met: List<Meeting>,
  next_review: Size,
  has_copies: u32,
}

// A point's squared distance from each lane is at most `highs`, and at least `width` less.
data Meeting { highs: HalfRow, width: F32, point: Size }

// An infinite width makes a NaN, which this also turns into zero.
inline fn Meeting.low(self, k: Int) -> F32 {
  require 0 <= k < half

  low = @highs[k] - @width
  if low > 0.0 { low } else { 0.0 }
}

// Up to this rank, ceilings are kept up to date by insertion. Above it, they're found in reviews.
const largest_sorted_rank = 64

fn Shortlist.new() -> Shortlist {
  Shortlist { ceilings: [F32(0); half], lowest: [], met: [], next_review: 0, has_copies: 0 }
}

inline fn Shortlist.start(edit self, rank: Size, ceiling: F32, wanted: u32) {
  for k in 0..half {
    @ceilings[k] = if (wanted >> k) & 1 != 0 { ceiling } else { -1.0 }
  }

  @lowest.clear()
  if rank <= largest_sorted_rank { @lowest.grow_by(rank, @ceilings) }
  @met.clear()
  @next_review = if rank <= largest_sorted_rank { 1024 } else { rank }
  @has_copies = 0
}

// Takes in the rows that a comparison found for this half of the tile `home`.
inline fn Shortlist.take_in(
  edit self,
  cloud: Cloud,
  home: Tile,
  side: Int,
  found: Comparison,
  rows: Tile,
  rank: Size,
) {
  require 0 <= side <= 1

  each_lane(found.rows_with_candidates(side), row => {
    var highs = [F32(0); half]
    for k in 0..half {
      highs[k] = found.squares[row][half * side + k] + found.tolerance
    }

    @met.push(Meeting { highs, width: 2.0 * found.tolerance, point: rows.points[row] })
    insert(edit @lowest, highs)
  })

  if @lowest.last() is some(last) {
    for k in 0..half { @ceilings[k] = smaller(@ceilings[k], last[k]) }
  }

  if @met.size >= @next_review { @review(cloud, home, side, rank) }
}

// Returns whether it holds far more points than its lanes would need, if their estimates were
// sharp.
inline fn Shortlist.is_swamped(self, rank: Size) -> Bool { @met.size > 2 * half * rank + 4096 }

inline fn insert(edit lowest: [HalfRow], highs: HalfRow) {
  var carried = highs
  for edit row in lowest {
    held = copy row
    for k in 0..half { row[k] = smaller(held[k], carried[k]) }
    for k in 0..half { carried[k] = larger(held[k], carried[k]) }
  }
}

// Stops the lanes that have enough copies, and forgets the points that no lane needs.
simd fn Shortlist.review(edit self, cloud: Cloud, home: Tile, side: Int, rank: Size) {
  require 0 <= side <= 1

  if @lowest.is_empty() { @lower_ceilings(rank) }

  var touching = [u32(0); half]
  for meeting in @met {
    for k in 0..half { touching[k] += u32(meeting.low(k) == 0.0) }
  }

  for k in 0..half {
    if touching[k] < rank or @ceilings[k] < 0.0 { continue }

    point = home.points[half * side + k]
    if @met.count(meeting => meeting.low(k) == 0.0 and cloud.are_copies(point, meeting.point))
        >= rank {
      @ceilings[k] = -1.0
      @has_copies |= u32(1) << k
    }
  }

  ceilings = @ceilings
  @met.retain(meeting => masks.bitmask_x32(k => meeting.low(k) <= ceilings[k]) != 0)
  @next_review = max(@next_review, 2 * @met.size)
}

// Finds each lane's `rank`th lowest upper bound, a bit at a time from the top.
simd fn Shortlist.lower_ceilings(edit self, rank: Size) {
  var bits = [u32(0); half]
  for place in reverse 0..31 {
    var trials = [F32(0); half], below = [u32(0); half]
    for k in 0..half {
      trials[k] = F32.from_bits(min(bits[k] | (u32(1) << place), infinite_bits))
    }

    for meeting in @met {
      for k in 0..half { below[k] = below[k] +% u32(meeting.highs[k] < trials[k]) }
    }

    for k in 0..half {
      bits[k] = if below[k] < rank { trials[k].bits() } else { bits[k] }
    }
  }

  for k in 0..half { @ceilings[k] = smaller(@ceilings[k], F32.from_bits(bits[k])) }
}

const infinite_bits = u32(0x7f80_0000)

// Writes this half's bounds and short lists.
inline fn Shortlist.report(edit self, scale: F64, side: Int, rank: Size, edit findings: Findings) {
  require 0 <= side <= 1

  if @lowest.is_empty() { @lower_ceilings(rank) }

  // Fewer than `rank` points are surely under the ceiling, so one of the others sets a floor.
  ceilings = @ceilings
  var floors = copy ceilings
  for meeting in @met {
    for k in 0..half {
      floors[k] =
        smaller(floors[k], if meeting.highs[k] >= ceilings[k] { meeting.low(k) } else { floors[k] })
    }
  }

  var nearer = [u32(0); half], listed: u32 = 0
  for meeting in @met {
    for k in 0..half { nearer[k] = nearer[k] +% u32(meeting.highs[k] < floors[k]) }
    open = masks.bitmask_x32(k => (meeting.highs[k] >= floors[k]) & (meeting.low(k) <= ceilings[k]))
    if open != 0 {
      findings.list(Listing { point: meeting.point, lanes: u64(open) << (half * side) })
    }

    listed |= open
  }

  per_unit = 1.0 / scale
  for k in 0..half {
    lane = half * side + k
    if (listed >> k) & 1 != 0 {
      low = F64(root_lower_bound(floors[k])) * per_unit
      high = F64(root_upper_bound(ceilings[k])) * per_unit
      findings.set_bounds(lane, Bounds { low, high }, rank - nearer[k])
    } else if (@has_copies >> k) & 1 != 0 {
      findings.set_radius(lane, 0.0)
    }
  }
}
