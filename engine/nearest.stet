// Finds the nearest points to those in a tile. The tiles rule out most, and the rest are ranked by
// their exact distances.

import ./cloud { Distance }
import ./compare { Comparison }
import ./space { Space }
import ./tile { bit, each_lane, lanes }

// For each wanted lane of the tile `home`, returns the distance to the point that's `rank`th
// nearest, counting from 1, or none if that's beyond `radius`. `eligible` says which lanes of each
// tile count. The lower ID wins a tie, except at a distance of zero, where the search stops early.
pub fn search(
  space: Space,
  ids: [Int],
  home: Size,
  wanted: u64,
  rank: Int,
  radius: F64,
  eligible: fn(Size) -> u64,
) -> List<Distance?> {
  require rank >= 1

  columns = space.tiles[home]
  var nearest = List.filled(columns.points.size, Heap<Distance>())
  var reaches = List.filled(columns.points.size, radius), reach = radius
  var limits = [compare.unwanted; lanes], searching = wanted, found = Comparison(space.cloud)
  each_lane(wanted, column => { limits[column] = compare.limit_for(space.cloud, radius) })
  for step in 0..space.tiles.size {
    if searching == 0 { break }

    t = outward(home, step, space.tiles.size)
    rows = space.tiles[t]
    allowed = eligible(t)
    if allowed == 0 or not rows.ball.may_reach(space.cloud, columns.ball, reach) { continue }

    each_lane(found.run(space.cloud, rows, allowed, columns, limits, reach), row => {
      each_lane(found.candidates(row) & searching, column => {
        // The limit may have shrunk since the tiles were compared.
        if found.squares[row][column] > limits[column] * limits[column] + found.tolerance { return }

        edit kept = nearest[column]
        distance = space.cloud.distance(columns.points[column], rows.points[row])
        if not offer(edit kept, rank, distance, (a, b) => is_farther(space, ids, a, b)) { return }
        if kept.size == rank and kept.peek() is some(farthest) {
          reaches[column] = min(reaches[column], space.cloud.upper_bound(farthest))
          limits[column] = compare.limit_for(space.cloud, reaches[column])
          if space.cloud.is_zero(farthest) { searching &= ~bit(column) }
        }
      })
    })

    reach = 0.0
    each_lane(wanted, column => { reach = max(reach, reaches[column]) })
  }

  nearest.map(kept => {
    farthest = try kept.peek()
    if kept.size == rank and space.cloud.is_within(farthest, radius) { farthest } else { none }
  })
}

// Visits home, home + 1, home - 1, home + 2 and so on, around the ends. Tiles that are close in the
// list are likely to be close in space, and finding near points early makes the limits tight.
fn outward(home: Size, step: Size, count: Size) -> Size {
  (if step % 2 == 1 { home + (step + 1) / 2 } else { home - step / 2 }).floor_mod(count)
}

// Keeps the `rank` nearest, with the farthest of them on top. Returns whether this is one.
fn offer(
  edit kept: Heap<Distance>,
  rank: Int,
  distance: Distance,
  is_farther: fn(Distance, Distance) -> Bool,
) -> Bool {
  if kept.size < rank {
    kept.push(distance, is_farther)
  } else if kept.peek() is some(farthest) and is_farther(farthest, distance) {
    kept.replace_first(distance, is_farther)
  } else {
    return false
  }

  true
}

fn is_farther(space: Space, ids: [Int], a: Distance, b: Distance) -> Bool {
  order = space.cloud.compare(a, b)
  order > 0 or order == 0 and ids[a.to] > ids[b.to]
}
