// Finds how far each of a tile's points is from its `rank`th nearest, counting itself.
//
// There are two searches. Estimating is by far the quicker, so it's always tried first. It gives up
// if thousands of points look equally far, as all the others do from a few rows with a huge marker.
// Measuring then starts afresh.
//
// Copies would swamp either search, but more than `rank` of them never matter. So a tile that's
// `rank` copies by itself needs no search, and the queue leaves out spare tiles of copies. Those
// that share a tile with other points are only noticed by a short list, as it meets them.

import ./cloud { Cloud }
import ./estimating { Estimator }
import ./findings { Findings, Request }
import ./measuring
import ./queue { Queue }
import ./space { Space }
import ./tile { Tile, each_lane, lanes }

// Space that's reused from one search to the next. No search looks farther than `cap`.
pub type Searcher { rank: Size, cap: F64, estimator: Estimator }

pub fn Searcher.new(cloud: Cloud, rank: Size, cap: F64) -> Searcher {
  require rank >= 1

  Searcher { rank, cap, estimator: Estimator(cloud) }
}

// Searches among the `near` tiles for the points in the `wanted` lanes of the tile `home`.
pub fn Searcher.run(edit self, space: Space, home: Tile, wanted: u64, near: [Size]) -> Findings {
  from space, home

  // However many points tie, a tile keeps at most eight of them for each lane.
  claim result.listed.size <= 8 * lanes

  request = Request { cloud: space.cloud, home, wanted, rank: @rank, cap: @cap }
  if wanted == 0 or home.is_one_place and home.points.size >= @rank {
    var findings = Findings(request)
    each_lane(wanted, lane => findings.set_radius(lane, 0.0))
    return findings
  }

  queue = Queue(space, request, near)
  @estimator.search(request, queue) else measuring.search(request, queue.stops_within(@cap))
}
