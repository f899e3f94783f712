// What a search for one tile's core radii is asked, and what it finds.
//
// A search may only put a radius between two close bounds, and leave a short list of the points
// that it may be the distance to. Those are measured if the caller asks.

import parallel
import ./cloud { Cloud }
import ./ranking { Ranking }
import ./tile { Lane, Tile, bit, each_lane, lanes }
import ./typical { Bounds }

// Asks, for each of the `wanted` lanes of the tile `home`, the least radius that has `rank` points
// within it. One that's beyond the cap may be given as infinite.
pub data Request { cloud: read Cloud, home: read Tile, wanted: u64, rank: Size, cap: F64 }

pub type Findings {
  request: Request,
  // Both ends are infinite for an unwanted lane.
  bounds: [Bounds; lanes],
  // The rank of the wanted point among those on the lane's short list.
  ranks: [Int; lanes],
  pub readonly listed: List<Listing>,
}

// A point, and the lanes whose short lists it's on.
pub data Listing { point: Size, lanes: u64 }

// Every radius starts out infinite.
pub fn Findings.new(request: Request) -> Findings {
  claim result.listed.is_empty()

  unknown = Bounds { low: F64.infinity(), high: F64.infinity() }
  Findings { request, bounds: [unknown; lanes], ranks: [0; lanes], listed: [] }
}

pub inline fn Findings.set_radius(edit self, lane: Lane, radius: F64) {
  @bounds[lane] = Bounds { low: radius, high: radius }
}

// Says that a lane's radius is the distance to the `rank`th nearest on its short list.
pub inline fn Findings.set_bounds(edit self, lane: Lane, bounds: Bounds, rank: Int) {
  (@bounds[lane], @ranks[lane]) = (bounds, rank)
}

pub inline fn Findings.list(edit self, listing: Listing) { @listed.push(listing) }

// Short lists that are longer than this in all, as ties can make them, aren't kept for later.
const most_listed = 8 * lanes

// Ends a search by measuring the lanes that can't wait. Long lists aren't kept, and a lane that
// found too few points to bring its upper bound under the cap may have no radius within it.
pub fn Findings.close(edit self) {
  claim @listed.size <= most_listed

  if @listed.size > most_listed {
    radii = parallel.filled_by(lanes, lane => @measure(lane))
    for lane, radius in radii { @set_radius(lane, radius) }
    @listed = []
  }

  for lane in 0..lanes {
    if @bounds[lane].high >= @request.cap { @set_radius(lane, @measure(lane)) }
  }
}

pub inline fn Findings.bounds_of(self, lane: Lane) -> Bounds { @bounds[lane] }

// Returns a lane's radius, or infinity if that's beyond the cap.
pub fn Findings.measure(self, lane: Lane) -> F64 {
  if @bounds[lane].low == @bounds[lane].high { return @bounds[lane].low }

  var ranking = Ranking(@request.home.points[lane], @ranks[lane], @request.cap)
  for listing in @listed {
    if listing.lanes & bit(lane) != 0 { ranking.offer(@request.cloud, listing.point) }
  }

  ranking.radius(@request.cloud)
}

// Returns the radius of each of the tile's points.
pub fn Findings.measure_all(self) -> List<F64> {
  List.filled_by(@request.home.points.size, lane => @measure(lane))
}

// Returns whether `measure` would return more than `radius`, and only calls it if it has to.
pub fn Findings.is_beyond(self, lane: Lane, radius: F64) -> Bool {
  @bounds[lane].low > radius or @bounds[lane].high > radius and @measure(lane) > radius
}

// Returns whether `measure` would return zero. Bounds can't tell that from a tiny radius, and
// counting copies is far quicker than measuring one.
pub fn Findings.is_zero(self, lane: Lane) -> Bool {
  if @bounds[lane].low > 0.0 { return false }
  if @bounds[lane].high == 0.0 { return true }

  point = @request.home.points[lane]
  copies = @listed.count(listing => {
    listing.lanes & bit(lane) != 0 and @request.cloud.are_copies(point, listing.point)
  })

  copies >= @ranks[lane]
}

// Returns the wanted lanes whose radii aren't zero.
pub fn Findings.lanes_above_zero(self) -> u64 {
  var mask = @request.wanted
  each_lane(@request.wanted, lane => {
    if @is_zero(lane) { mask &= ~bit(lane) }
  })

  mask
}
