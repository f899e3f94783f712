// Clustering over a ladder as NOTES.md words it, on top of the plain version. It keeps every branch
// whole, and measures to each core point. It uses nothing of the package's.

import big { Integer }
import ./plain { Point }

// What a point gets. A stray has no group, and is neither core nor at a radius of its own.
pub data Outcome { group: List<Int>, is_core: Bool, quarters: Int, neighbor_count: Size }

// A group that counts at a radius, with the indexes of its core points.
data Counted { quarters: Int, cores: List<Size> }

// `beneath` has the indexes of all the branches that lie beneath it.
data Branch { groups: List<Counted>, beneath: List<Size> }

// The radii are in quarters.
pub fn outcomes(points: [Point], ladder: [Int], min_points: Int, min_size: Int) -> List<Outcome> {
  radii = Set.of(ladder).keys().sorted()
  all = branches(points, radii, min_points, min_size)
  given = chosen(all, radii).map(b => all[b].groups[all[b].groups.size / 2])

  // Each group's offer to a point is the core point that the point would join it by.
  var offers = List.filled(points.size, List<(Size, Size)>())
  for g, group in given {
    counts = plain.neighbor_counts(points, group.quarters)
    for i, point in points {
      nearest = indexes(points.size)
        .filter(
          j => counts[j] >= min_points and plain.are_neighbors(point, points[j], group.quarters)
        )
        .min_by(j => (plain.square(point, points[j]), points[j].id))
      if nearest is some(core) and group.cores.has(core) { offers[i].push((g, core)) }
    }
  }

  homes = indexes(points.size).map(i => {
    offers[i].min_by(((_, core)) => (plain.square(points[i], points[core]), points[core].id))?.0
  })

  indexes(points.size).map(i => {
    (members, quarters, is_core) = if homes[i] is some(g) {
      (indexes(points.size).filter(j => homes[j] == g), given[g].quarters, given[g].cores.has(i))
    } else {
      (List<Size>(), radii[0], false)
    }

    Outcome {
      group: members.map(j => points[j].id).sorted(),
      is_core,
      quarters,
      neighbor_count: points.count(other => plain.are_neighbors(points[i], other, quarters)),
    }
  })
}

fn indexes(size: Size) -> List<Size> { List<Size>.filled_by(size, i => i) }

// Returns the branches in the order that they begin.
fn branches(points: [Point], radii: [Int], min_points: Int, min_size: Int) -> List<Branch> {
  var all = List<Branch>()
  for k, quarters in radii {
    names = plain.chains(points, quarters, min_points)
    below = indexes(all.size).filter(b => all[b].top().quarters == radii[k - 1])
    for name in Set.of(names.filter_map(each_name => each_name)) {
      group = Counted { quarters, cores: indexes(points.size).filter(i => names[i] == name) }
      if group.cores.size < min_size { continue }

      held = below.filter(b => all[b].top().cores.all(i => names[i] == name))
      if held.size == 1 {
        all[held[0]].groups.push(group)
      } else {
        all.push(Branch { groups: [group], beneath: held + held.flat_map(b => all[b].beneath) })
      }
    }
  }

  all
}

fn Branch.top(self) -> Counted { @groups[@groups.size - 1] }

fn chosen(all: [Branch], radii: [Int]) -> List<Size> {
  at_top = indexes(all.size).filter(b => all[b].top().quarters == radii[radii.size - 1])
  var so_far = List<Size>()
  for b, branch in all {
    if at_top == [b] and not branch.beneath.is_empty() { continue }

    rivals = so_far.filter(other => branch.beneath.has(other)).flat_map(other => all[other].groups)
    if score(rivals, radii).compare(score(branch.groups, radii)) > 0 { continue }

    so_far.retain(other => not branch.beneath.has(other))
    so_far.push(b)
  }

  so_far
}

// It's multiplied by all of the radii, which makes it whole.
fn score(groups: [Counted], radii: [Int]) -> Integer {
  var total = Integer.from_int(0)
  for group in groups {
    var term = Integer.from_int(group.cores.size)
    for quarters in radii {
      if quarters != group.quarters { term = term.mul_int(quarters) }
    }

    total = total.add(term)
  }

  total
}
