import dbscan { Label, Points, Role }
import random
import ../engine/samples { Shape }
import ./cases { Case, on_a_line }
import ./plain

test "groups, roles and strays match the plain version" (seed: u32, shape: Shape) {
  case = Case(seed, shape)
  found = case.prepared().cluster(case.radius(), case.min_points)
  groups = plain.groups(case.points, case.quarters, case.min_points)
  counts = plain.neighbor_counts(case.points, case.quarters)
  expect found.groups == groups
  expect found.labels.size == case.points.size

  var strays = List<Int>()
  for i, point in case.points {
    group = groups.find_where(ids => ids.has(point.id))
    if group is none { strays.push(point.id) }
    role: Role = if counts[i] >= case.min_points {
      :core
    } else if group is none {
      :stray
    } else {
      :edge
    }

    expect found.labels[i] == Label { id: point.id, role, group, neighbor_count: counts[i] }
  }

  expect found.strays == strays.sorted()
}

// Tenths aren't exact, so they turn the samples' ties into differences in the last bit.
test "shuffling changes nothing, even with fractions" (seed: u32, shape: Shape, is_whole: Bool) {
  unit = if is_whole { 1.0 } else { 0.1 }
  var case = Case(seed, shape), rng = random.new(seed)
  before = case.prepared(unit).cluster(case.radius() * unit, case.min_points)
  rng.shuffle(edit case.points)
  after = case.prepared(unit).cluster(case.radius() * unit, case.min_points)
  expect after.groups == before.groups and after.strays == before.strays
  expect after.labels.sorted_by(label => label.id) == before.labels.sorted_by(label => label.id)
}

test "scaling by a power of two changes nothing" (seed: u32, shape: Shape) {
  unit = 1.0.ldexp([-1060, -530, -20, 480, 960][seed % 5])
  var case = Case(seed, shape)

  // At these scales, most pairs take an exact sum.
  case.points.truncate(40)
  expect case.prepared(unit).cluster(case.radius() * unit, case.min_points)
    == case.prepared().cluster(case.radius(), case.min_points)
}

// The point 0 is between two groups, whose nearest core points are `left` at -10 and `right` at 10.
fn groups_around(at: F64, left: Int, right: Int) -> List<List<Int>> {
  ids = [1, 2, 3, left, 0, right, 4, 5, 6]
  points = Points(ids, [-18.0, -17.0, -16.0, -10.0, at, 10.0, 16.0, 17.0, 18.0], 1)
  points.cluster(12.0, 4).groups
}

test "an edge point goes with the nearer core point, and doesn't join the two groups" {
  expect groups_around(1.0, 10, 20) == [[0, 4, 5, 6, 20], [1, 2, 3, 10]]
  expect groups_around(5e-324, 10, 20) == [[0, 4, 5, 6, 20], [1, 2, 3, 10]]
  expect groups_around(-1.0, 20, 10) == [[0, 1, 2, 3, 20], [4, 5, 6, 10]]
}

test "a tie goes to the core point with the lower ID, and not to the group with the lowest" {
  expect groups_around(0.0, 10, 20) == [[0, 1, 2, 3, 10], [4, 5, 6, 20]]
  expect groups_around(0.0, 20, 10) == [[0, 4, 5, 6, 10], [1, 2, 3, 20]]
}

test "the smallest Int wins a tie with the largest" {
  (smallest, largest) = (Int.min_value(), Int.max_value())
  expect groups_around(0.0, largest, smallest) == [[smallest, 0, 4, 5, 6], [1, 2, 3, largest]]
}

test "min_points of 1 leaves no strays, and more than there are points leaves only strays" {
  points = Points([3, 1, 2], [0.0, 1.0, 9.0], 1)
  expect points.cluster(1.0, 1).groups == [[1, 3], [2]]
  expect points.cluster(F64.infinity(), each(4, Int.max_value())).strays == [1, 2, 3]
}

test "a group can have fewer than min_points members" {
  found = on_a_line([-24, -23, -15, -9, -8, 0, 8, 9, 15, 23, 24]).cluster(9.0, 5)
  expect found.groups == [[1, 2, 3, 4, 5], [6], [7, 8, 9, 10, 11]]
  for label in found.labels {
    expect label.role == if [3, 6, 9].has(label.id) { :core } else { :edge }
  }
}
