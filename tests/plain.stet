// DBSCAN as SPEC.md words it, in integers, a pair at a time. It uses nothing of the package's.

pub data Point { id: Int, place: List<Int> }

pub fn square(a: Point, b: Point) -> i128 {
  var total: i128 = 0
  for d, x in a.place { total += i128(x - b.place[d]) * (x - b.place[d]) }
  total
}

// The radius is in quarters, so that it needn't be whole.
pub fn are_neighbors(a: Point, b: Point, quarters: Int) -> Bool {
  16 * square(a, b) <= i128(quarters) * quarters
}

pub fn neighbor_counts(points: [Point], quarters: Int) -> List<Size> {
  points.map(a => points.count(b => are_neighbors(a, b, quarters)))
}

// Returns, for each core point, the lowest ID that a chain of core neighbors leads to.
pub fn chains(points: [Point], quarters: Int, min_points: Int) -> List<Int?> {
  counts = neighbor_counts(points, quarters)
  var lowest = List<Int?>.filled(points.size, none)
  for start in List.filled_by(points.size, i => i).sorted_by(i => points[i].id) {
    var waiting: List<Int> = [start]
    while waiting.pop() is some(i) {
      if counts[i] < min_points or lowest[i] is not none { continue }
      lowest[i] = points[start].id
      for j, other in points {
        if are_neighbors(points[i], other, quarters) { waiting.push(j) }
      }
    }
  }

  lowest
}

// Returns each group's IDs, in rising order.
pub fn groups(points: [Point], quarters: Int, min_points: Int) -> List<List<Int>> {
  names = chains(points, quarters, min_points)
  var members = Map<Int, List<Int>>()
  for i, point in points {
    cores = List.filled_by(points.size, j => j).filter(j => {
      names[j] is not none and are_neighbors(point, points[j], quarters)
    })

    nearest = cores.min_by(j => (square(point, points[j]), points[j].id)) else continue
    name = (names[i] else names[nearest]) else panic("a core point has a chain")
    members.get_or_insert(name, []).push(point.id)
  }

  members.values().map(ids => ids.sorted()).sorted()
}

// Returns the radius to suggest for these core radii.
pub fn suggestion(radii: [F64]) -> F64 {
  remaining = radii.filter(radius => radius != 0.0)
  if remaining.is_empty() { 0.0 } else { largest_typical(remaining) }
}

// Returns the largest radius that's at most three median absolute deviations above the median.
pub fn largest_typical(radii: [F64]) -> F64 {
  require not radii.is_empty()

  middle = median(radii)
  if middle == F64.infinity() { return middle }

  fence = middle + 3.0 * median(radii.map(radius => (radius - middle).abs()))
  var largest = middle
  for radius in radii {
    if largest < radius <= fence { largest = radius }
  }

  largest
}

// Of two middle values, this is the higher.
fn median(values: [F64]) -> F64 { values.sorted()[values.size / 2] }
