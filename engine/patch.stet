// A run of tiles that are close together, so that one test can rule out all of them.

import ./ball { Ball }
import ./cloud { Cloud, estimate_square }
import ./tile { Tile }

const most_tiles_in_patch = 16

pub data Patch { start: Size, end: Size, ball: Ball }

// Each patch's tiles exist, and come after all those of the patches before it.
pub spec fn are_in_order(patches: [Patch], tile_count: Int) -> Bool {
  every p, later in patches {
    later.start <= later.end <= tile_count and every q in 0..p { patches[q].end <= later.start }
  }
}

// Returns patches that hold each tile once, in order.
pub fn of_tiles(cloud: Cloud, tiles: [Tile]) -> List<Patch> {
  claim are_in_order(result, tiles.size)
  claim result.size > 0 or tiles.size == 0

  var runs = List<(Size, Size)>(), start: Size = 0
  for end in 1..=tiles.size {
    invariant start < end
    invariant every p, run in runs {
      run.0 <= run.1 <= start and every q in 0..p { runs[q].1 <= run.0 }
    }

    if end == tiles.size
        or end - start == most_tiles_in_patch
        or not are_alike(tiles[end - 1].ball, tiles[end].ball) {
      runs.push((start, end))
      start = end
    }
  }

  runs.map(((first, end)) => Patch { start: first, end, ball: around(cloud, tiles[first..end]) })
}

// Returns whether two balls are near each other, and of about the same size.
fn are_alike(a: Ball, b: Ball) -> Bool {
  gap = estimate_square(a.center, b.center).sqrt()
  gap <= 1.5 * (a.radius + b.radius) and max(a.radius, b.radius) <= 3.0 * min(a.radius, b.radius)
}

simd fn around(cloud: Cloud, tiles: [Tile]) -> Ball {
  var whole = Ball { center: ball.middle(tiles.size, t => tiles[t].ball.center[..]), radius: 0.0 }
  var radius = 0.0
  for tile in tiles { radius = max(radius, whole.farthest(cloud, tile.ball)) }
  whole.radius = radius
  whole
}
