// The points that may be a lane's `rank`th nearest, going by estimates, for half of a tile's lanes.

import masks
import ./cloud { Cloud }
import ./compare { Comparison }
import ./findings { Findings, Listing }
import ./lanewise { larger, smaller }
import ./limits { unwanted }
import ./tile { Tile, each_lane, half }
import ./typical { Bounds }

// A number for each lane in one half of a tile.
type HalfRow = [F32; half]

pub type Shortlist {
  // The lanes that are still being searched for. The numbers below mean nothing for any other.
  open: u32,
  // The lanes that were closed because they have `rank` copies, so that their radii are zero.
  zeros: u32,
  // Each lane has `rank` points whose squares are at most this, unless it's still the cap's.
  ceilings: HalfRow,
  // Each lane's lowest upper bounds, in rising order. It's empty if the rank is large.
  lowest: List<HalfRow>,
  // The points that were within some lane's ceiling when they were met.
  met: List<Meeting>,
  next_review: Size,
}

// A point's squared distance from each lane is at most `highs`, and at least `width` less.
data Meeting { highs: HalfRow, width: F32, point: Size }

// An infinite width makes a NaN, which this also turns into zero.
inline fn Meeting.low(self, k: Int) -> F32 {
  require 0 <= k < half

  low = @highs[k] - @width
  if low > 0.0 { low } else { 0.0 }
}

// Up to this rank, ceilings are kept up to date by insertion. Above it, they're found in reviews.
const largest_sorted_rank = 64

// With insertion, a review only saves space, so it can wait for this many points.
const first_review = 1024

pub fn Shortlist.new() -> Shortlist {
  Shortlist { open: 0, zeros: 0, ceilings: [F32(0); half], lowest: [], met: [], next_review: 0 }
}

pub inline fn Shortlist.start(edit self, rank: Size, ceiling: F32, wanted: u32) {
  (@open, @zeros, @ceilings) = (wanted, 0, [ceiling; half])
  @lowest.clear()
  if rank <= largest_sorted_rank { @lowest.grow_by(rank, @ceilings) }
  @met.clear()
  @next_review = if rank <= largest_sorted_rank { first_review } else { rank }
}

// Takes in the rows that a comparison found for this half of the tile `home`.
pub inline fn Shortlist.take_in(
  edit self,
  cloud: Cloud,
  home: Tile,
  side: Int,
  found: Comparison,
  rows: Tile,
  rank: Size,
) {
  require 0 <= side <= 1

  each_lane(found.rows_with_candidates(side), row => {
    var highs = [F32(0); half]
    for k in 0..half {
      highs[k] = found.squares[row][half * side + k] + found.tolerance
    }

    @met.push(Meeting { highs, width: 2.0 * found.tolerance, point: rows.points[row] })
    insert(edit @lowest, highs)
  })

  if @lowest.last() is some(last) {
    for k in 0..half { @ceilings[k] = smaller(@ceilings[k], last[k]) }
  }

  if @met.size >= @next_review { @review(cloud, home, side, rank) }
}

// Returns how many points it holds.
pub inline fn Shortlist.size(self) -> Size { @met.size }

pub inline fn Shortlist.is_done(self) -> Bool { @open == 0 }

// Returns a comparison's limit for one of its lanes.
pub inline fn Shortlist.limit(self, k: Int) -> F32 {
  require 0 <= k < half

  if (@open >> k) & 1 != 0 { root_upper_bound(@ceilings[k]) } else { unwanted }
}

inline fn insert(edit lowest: [HalfRow], highs: HalfRow) {
  var carried = highs
  for edit row in lowest {
    held = copy row
    for k in 0..half { row[k] = smaller(held[k], carried[k]) }
    for k in 0..half { carried[k] = larger(held[k], carried[k]) }
  }
}

// Closes the lanes that it can, and forgets the points that no open lane needs.
simd fn Shortlist.review(edit self, cloud: Cloud, home: Tile, side: Int, rank: Size) {
  require 0 <= side <= 1

  if @lowest.is_empty() { @lower_ceilings(rank) }

  @zeros |= @lanes_with_copies(cloud, home, side, rank)
  @open &= ~@zeros

  (open, ceilings) = (@open, @ceilings)
  @met.retain(meeting => masks.bitmask_x32(k => meeting.low(k) <= ceilings[k]) & open != 0)
  @next_review = max(@next_review, 2 * @met.size)
}

// Returns the open lanes that have met `rank` copies of their own point. No ceiling can shut out a
// copy, so such a lane would otherwise keep every one that the table has.
inline fn Shortlist.lanes_with_copies(
  self,
  cloud: Cloud,
  home: Tile,
  side: Int,
  rank: Size,
) -> u32 {
  require 0 <= side <= 1

  var touching = [u32(0); half], found: u32 = 0
  for meeting in @met {
    for k in 0..half { touching[k] += u32(meeting.low(k) == 0.0) }
  }

  each_lane(masks.bitmask_x32(k => touching[k] >= rank) & @open, k => {
    point = home.points[half * side + k]
    copies = @met.count(meeting => meeting.low(k) == 0.0 and cloud.are_copies(point, meeting.point))
    if copies >= rank { found |= u32(1) << k }
  })

  found
}

// Finds each lane's `rank`th lowest upper bound, a bit at a time from the top.
simd fn Shortlist.lower_ceilings(edit self, rank: Size) {
  var bits = [u32(0); half]
  for place in reverse 0..31 {
    var trials = [F32(0); half], below = [u32(0); half]
    for k in 0..half {
      trials[k] = F32.from_bits(min(bits[k] | (u32(1) << place), infinite_bits))
    }

    for meeting in @met {
      for k in 0..half { below[k] = below[k] +% u32(meeting.highs[k] < trials[k]) }
    }

    for k in 0..half {
      bits[k] = if below[k] < rank { trials[k].bits() } else { bits[k] }
    }
  }

  for k in 0..half { @ceilings[k] = smaller(@ceilings[k], F32.from_bits(bits[k])) }
}

const infinite_bits = u32(0x7f80_0000)

// Writes this half's bounds and short lists.
pub inline fn Shortlist.report(
  edit self,
  scale: F64,
  side: Int,
  rank: Size,
  edit findings: Findings,
) {
  require 0 <= side <= 1

  if @lowest.is_empty() { @lower_ceilings(rank) }

  // Fewer than `rank` points are surely under the ceiling, so one of the others sets a floor.
  ceilings = @ceilings
  var floors = copy ceilings
  for meeting in @met {
    for k in 0..half {
      floors[k] =
        smaller(floors[k], if meeting.highs[k] >= ceilings[k] { meeting.low(k) } else { floors[k] })
    }
  }

  var nearer = [u32(0); half], listed: u32 = 0
  for meeting in @met {
    for k in 0..half { nearer[k] = nearer[k] +% u32(meeting.highs[k] < floors[k]) }
    in_doubt = @open
      & masks.bitmask_x32(k => (meeting.highs[k] >= floors[k]) & (meeting.low(k) <= ceilings[k]))
    if in_doubt != 0 {
      findings.list(Listing { point: meeting.point, lanes: u64(in_doubt) << (half * side) })
    }

    listed |= in_doubt
  }

  per_unit = 1.0 / scale
  var lows = [0.0; half], highs = [0.0; half]
  for k in 0..half {
    lows[k] = F64(root_lower_bound(floors[k])) * per_unit
    highs[k] = F64(root_upper_bound(ceilings[k])) * per_unit
  }

  each_lane(listed, k => {
    findings.set_bounds(half * side + k, Bounds { low: lows[k], high: highs[k] }, rank - nearer[k])
  })

  each_lane(@zeros, k => findings.set_radius(half * side + k, 0.0))
}

// These two return a little more and a little less than a root. An F64 holds an F32's square
// exactly. The 1e-44 is for squares that underflow, and every tolerance is far more than that.
inline fn root_upper_bound(square: F32) -> F32 {
  claim if 0.0 <= square <= F32.max_value() { F64(result) * F64(result) >= F64(square) - 1e-44 }

  1.000001 * square.sqrt()
}

inline fn root_lower_bound(square: F32) -> F32 {
  claim if 0.0 <= square <= F32.max_value() { F64(result) * F64(result) <= F64(square) + 1e-44 }

  0.999999 * square.sqrt()
}
