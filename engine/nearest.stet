// Finds the nearest points to those in a tile. The grid rules out most, and the rest are ranked by
// their exact distances.

import ./cloud { Distance }
import ./space { Space }
import ./tile { Comparison, bit, each_lane, lanes }

// For each wanted lane of the tile `home`, returns the distance to the point that's `rank`th
// nearest, counting from 1, or none if that's beyond `radius`. `eligible` says which lanes of each
// tile count. The lower ID wins a tie, except at a distance of zero, where the search stops early.
pub fn search(
  space: Space,
  ids: [Int],
  home: Size,
  wanted: u64,
  rank: Int,
  radius: F64,
  eligible: fn(Size) -> u64,
) -> List<Distance?> {
  require rank >= 1

  rows = space.tiles[home]
  var nearest = List.filled(rows.points.size, Heap<Distance>())
  var limits = [space.grid.far_limit(radius); lanes], searching = wanted, found = Comparison {}
  for step in 0..space.tiles.size {
    if searching == 0 { break }

    t = outward(home, step, space.tiles.size)
    allowed = eligible(t)
    if allowed == 0 { continue }

    space.tiles[outward(home, step + 1, space.tiles.size)].prefetch()
    columns = space.tiles[t]
    each_lane(tile.compare(rows, searching, limits, columns, edit found), row => {
      edit kept = nearest[row]
      each_lane(found.candidates[row] & allowed, column => {
        // The limit may have shrunk since the tiles were compared.
        if found.squares[row][column] > limits[row] { return }

        distance = space.cloud.distance(rows.points[row], columns.points[column])
        if not offer(edit kept, rank, distance, (a, b) => is_farther(space, ids, a, b)) { return }
        if kept.size == rank and kept.peek() is some(farthest) {
          limits[row] = min(limits[row], space.grid.far_limit(space.cloud.upper_bound(farthest)))
          if space.cloud.is_zero(farthest) { searching &= ~bit(row) }
        }
      })
    })
  }

  nearest.map(kept => {
    farthest = try kept.peek()
    if kept.size == rank and space.cloud.is_within(farthest, radius) { farthest } else { none }
  })
}

// Visits home, home + 1, home - 1, home + 2 and so on, around the ends. Tiles that are close in the
// list are likely to be close in space, and finding near points early makes the limits tight.
fn outward(home: Size, step: Size, count: Size) -> Size {
  (if step % 2 == 1 { home + (step + 1) / 2 } else { home - step / 2 }).floor_mod(count)
}

// Keeps the `rank` nearest, with the farthest of them on top. Returns whether this is one.
fn offer(
  edit kept: Heap<Distance>,
  rank: Int,
  distance: Distance,
  is_farther: fn(Distance, Distance) -> Bool,
) -> Bool {
  if kept.size < rank {
    kept.push(distance, is_farther)
  } else if kept.peek() is some(farthest) and is_farther(farthest, distance) {
    kept.replace_first(distance, is_farther)
  } else {
    return false
  }

  true
}

fn is_farther(space: Space, ids: [Int], a: Distance, b: Distance) -> Bool {
  order = space.cloud.compare(a, b)
  order > 0 or order == 0 and ids[a.to] > ids[b.to]
}
