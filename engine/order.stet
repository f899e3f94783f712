// Chooses which points share a tile. Any choice gives the same answers, but in a good one a tile's
// points are close together, and strays have tiles of their own. Then most pairs of tiles are
// plainly too far apart to hold neighbors.
//
// Points are dealt to the nearest of a few pivots, and each pivot's are halved until they fit in a
// tile. Those that lie far from the rest of their part are set aside, and dealt again.

import parallel
import sorted/numbers
import ./sketch { Pivots, Sketch }
import ./tile { lanes }

const rounds = 3
const points_per_pivot = 512
const sample_size = 32

// A point is set aside if its squared distance to the nearer pole is this many times the usual one.
const outlying = F32(6)

// The square between the poles is 16 times the usual one for points along a line. If it's this
// many times, they're in two clumps.
const separate = F32(64)

// A tile with fewer points than this is mostly waste.
const few = lanes / 4

// Returns each tile's points. Tiles that are close in the list tend to be close in space.
pub fn of_points(sketches: [Sketch]) -> List<List<Size>> {
  claim result.size <= sketches.size.ceil_div(few)

  // A far outlier is best left alone in its tile, since it would coarsen the grid for any others.
  // But clumps that are made of clumps can be halved until every point is alone.
  tiles = deal_and_split(sketches)
  if tiles.size <= sketches.size.ceil_div(few) { tiles } else { gather_small(tiles) }
}

// Moves the points of the tiles that have few into full ones, at the end.
fn gather_small(take tiles: List<List<Size>>) -> List<List<Size>> {
  claim result.size <= point_count(tiles).ceil_div(few)

  var gathered = List<List<Size>>(), loose = List<Size>()
  for done, points in take tiles {
    invariant few * gathered.size + loose.size <= point_count((old tiles)[..done])

    if points.size < few { loose.extend(points) } else { gathered.push(points) }
  }

  gathered + List.filled_by(loose.size.ceil_div(lanes), t => loose.chunk_up_to(t, lanes).list())
}

spec fn point_count(lists: [List<Size>]) -> Int { lists.sum(points => points.size) }

fn deal_and_split(sketches: [Sketch]) -> List<List<Size>> {
  claim point_count(result) <= sketches.size

  var waiting = List<Size>.filled_by(sketches.size, i => i), tiles = List<List<Size>>()
  if sketches.size <= lanes {
    return if sketches.size == 0 { [] } else { [waiting] }
  }

  for round in 1..=rounds {
    invariant point_count(tiles) + waiting.size <= sketches.size

    if waiting.is_empty() { break }

    hands = deal(sketches, waiting)
    waiting.clear()
    splits = parallel.map(hands, hand => split_up(sketches, hand, round < rounds))
    for done, split in take splits {
      invariant point_count(tiles) + waiting.size + point_count(hands[done..]) <= sketches.size

      tiles.append(split.tiles)
      waiting.extend(split.set_aside)
    }
  }

  tiles
}

// Returns the points that are nearest to each pivot, the most numerous first.
fn deal(sketches: [Sketch], points: [Size]) -> List<List<Size>> {
  claim point_count(result) == points.size

  count = (points.size / points_per_pivot).clamp(1, sketch.most_pivots)
  if count == 1 { return [points.list()] }

  pivots = Pivots(sketches, points, count)
  nearest = parallel.map(points, point => pivots.nearest(sketches[point]))
  var hands = List.filled(count, List<Size>())
  for at, point in points { hands[nearest[at]].push(point) }
  hands.sorted_by(hand => -hand.size)
}

data Split { tiles: List<List<Size>> = [], set_aside: List<Size> = [] }

fn split_up(sketches: [Sketch], hand: [Size], may_set_aside: Bool) -> Split {
  claim point_count(result.tiles) + result.set_aside.size == hand.size

  var split = Split {}, points = hand.list(), keys = List.filled(hand.size, u64(0))
  var parts: List<(Size, Size)> = [(0, hand.size)]
  while parts.pop() is some((start, end)) {
    invariant point_count(split.tiles) + split.set_aside.size + parts.sum(((from, to)) => to - from)
      == hand.size

    if start == end { continue }

    line = line_up(sketches, edit points[start..end], edit keys[start..end])
    kept_end = start + line.kept
    if may_set_aside {
      split.set_aside.extend(points[kept_end..end])
    } else {
      parts.push((kept_end, end))
    }

    if line.cut is some(cut) {
      parts.extend([(start + cut, kept_end), (start, start + cut)])
    } else if may_set_aside and line.kept < few {
      split.set_aside.extend(points[start..kept_end])
    } else {
      split.tiles.push(points[start..kept_end].list())
    }
  }

  split
}

// The first `kept` points belong together. They make one tile, unless there's a place to `cut`
// them.
data Line { kept: Size, cut: Size? }

// A key has a point's place on the line above its index, which memory keeps far below 2^44.
const index_bits = 44
const last_place = (1 << 20) - 2

// Sorts the points from one pole to the other, with those that are far from both at the end.
simd fn line_up(sketches: [Sketch], edit points: [Size], edit keys: [u64]) -> Line {
  require keys.size == points.size

  if points.size == 1 { return Line { kept: 1, cut: none } }

  poles = Poles(sketches, points)
  span = sketch.square(poles.first, poles.second)
  stretch = F32(last_place) / (16.0 * span)
  var kept: Size = 0, nearer_first: Size = 0
  for at, point in points {
    to_first = sketch.square(sketches[point], poles.first)
    to_second = sketch.square(sketches[point], poles.second)
    is_kept = min(to_first, to_second) <= outlying * poles.usual
    place = ((to_first - to_second) * stretch + F32(last_place) / 2.0).to_int_clamped(0, last_place)
    keys[at] = (u64(if is_kept { place } else { last_place + 1 }) << index_bits) | u64(point)
    kept += Int(is_kept)
    nearer_first += Int(is_kept & (to_first < to_second))
  }

  numbers.sort_u64s(edit keys)
  for at, key in keys { points[at] = Int(key & ((1 << index_bits) - 1)) }

  if span > separate * poles.usual and 0 < nearer_first < kept {
    Line { kept, cut: nearer_first }
  } else {
    Line { kept, cut: if kept > lanes { kept.ceil_div(2 * lanes) * lanes } else { none } }
  }
}

// The middles of two halves of some points, and the median squared distance to the nearer of them.
data Poles { first: Sketch, second: Sketch, usual: F32 }

// The poles start from the points' present order, and turn toward the way that they spread most.
inline fn Poles.new(sketches: [Sketch], points: [Size]) -> Poles {
  count = min(points.size, sample_size)
  var sample = List<Size>.filled_by(count, i => points[i * points.size / count])
  var first = sketch.mean(sketches, sample[..count / 2])
  var second = sketch.mean(sketches, sample[count / 2..])
  var ranks = List.filled(count, u64(0))
  for _ in 0..2 {
    for at, point in sample {
      lean = sketch.square(sketches[point], first) - sketch.square(sketches[point], second)
      ranks[at] = (u64(lean.ordered_bits()) << 32) | u64(at)
    }

    numbers.sort_u64s(edit ranks)
    sample = ranks.map(rank => sample[Int(rank & 0xffff_ffff)])
    first = sketch.mean(sketches, sample[..count / 2])
    second = sketch.mean(sketches, sample[count / 2..])
  }

  for at, point in sample {
    nearer = min(sketch.square(sketches[point], first), sketch.square(sketches[point], second))
    ranks[at] = nearer.bits()
  }

  numbers.sort_u64s(edit ranks)
  Poles { first, second, usual: F32.from_bits(u32(ranks[count / 2])) }
}
