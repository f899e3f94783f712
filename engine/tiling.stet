// Makes the tiles. Sketches choose which points share one, and that choice is then held against the
// real coordinates, since sketches can miss what sets points apart. Two markers can cancel out in
// one sum, and a sample can give a center or a scale that suits only part of a table.

import parallel
import ./cloud { Cloud }
import ./order
import ./sketch { Drawing }
import ./tile { Tile, lanes }

// A tile is blurred if it's this many times as wide as its sketches are.
const blurring = 4.0

// Blurred tiles' points are sketched again at most this many times.
const redrawings = 3

pub fn of_cloud(cloud: Cloud, take drawing: Drawing) -> List<Tile> {
  require drawing.sketches.size == cloud.size
  claim result.size <= most_tiles(cloud)

  var drafts = drafts_of(cloud, List<Size>.filled_by(cloud.size, point => point), drawing)
  for round in 1..=redrawings {
    blurred = drafts.flat_map(draft => if draft.is_blurred { copy draft.tile.points } else { [] })
    if blurred.size <= lanes { break }

    redrawn = drafts_of(cloud, blurred, sketch.of_some(cloud, blurred, round))
    if drafts.count(draft => not draft.is_blurred) + redrawn.size > most_tiles(cloud) { break }

    drafts.retain(draft => not draft.is_blurred)
    drafts.append(redrawn)
  }

  var tiles = List<Tile>()
  for draft in take drafts { tiles.push(take draft.tile) }
  tiles
}

// A tile costs as much however few points it has, so no redrawing may leave more than this.
fn most_tiles(cloud: Cloud) -> Size { cloud.size.ceil_div(16) }

data Draft { tile: Tile, is_blurred: Bool }

// The drawing has a sketch for each of `points`.
fn drafts_of(cloud: Cloud, points: [Size], take drawing: Drawing) -> List<Draft> {
  claim result.size <= drawing.sketches.size.ceil_div(16)

  parallel.map(choose(drawing), ((members, sketched_radius)) => {
    tile = Tile(cloud, members.map(at => points[at]))
    is_blurred = not tile.is_one_place and tile.ball.radius > blurring * sketched_radius
    Draft { tile, is_blurred }
  })
}

// Returns each tile's members, and their radius in the drawing. This frees the sketches before the
// tiles are made.
fn choose(take drawing: Drawing) -> List<(List<Size>, F64)> {
  parallel.map(
    order.of_points(drawing.sketches),
    members => (copy members, drawing.radius_of(members)),
  )
}
