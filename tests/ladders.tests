import dbscan { LadderClustering }
import ./cases { on_a_line, tight_and_loose }

fn counts(found: LadderClustering) -> List<Size> { found.labels.map(label => label.neighbor_count) }

// Returns the first letter of each point's role.
fn roles(found: LadderClustering) -> Text {
  found.labels.map(label => label.role.name[..1]).join("")
}

test "tight and loose groups each get their own radius" {
  found = tight_and_loose().cluster_ladder([1.0, 2.0, 10.0, 20.0], 2, 3)
  expect found.groups == [[1, 2, 3], [4, 5, 6], [7, 8, 9, 10]] and found.strays == [11]
  expect found.radii == [2.0, 2.0, 20.0]
  expect roles(found) == "ccccccccccs"
  expect counts(found) == [3, 3, 3, 3, 3, 3, 3, 4, 4, 3, 1]
  expect tight_and_loose().cluster_ladder([20.0, 1.0, 10.0, 1.0, 2.0], 2, 3) == found
}

test "a ladder of one radius is ordinary clustering" {
  found = tight_and_loose().cluster_ladder([10.0], 2, 1)
  ordinary = tight_and_loose().cluster(10.0, 2)
  expect found.labels == ordinary.labels
  expect found.groups == ordinary.groups and found.strays == ordinary.strays
}

test "a union wins a tie with its parts, and loses by a hair" {
  points = on_a_line([0.0, 1.0, 2.0, 4.0, 5.0, 6.0, 100.0, 101.0, 102.0])
  tied = points.cluster_ladder([1.0, 2.0, 3.0, 6.0], 2, 3)
  expect tied.groups == [[1, 2, 3, 4, 5, 6], [7, 8, 9]] and tied.radii == [3.0, 3.0]

  lost = points.cluster_ladder([1.0, 2.0, 3.0, 6.000000000000001], 2, 3)
  expect lost.groups == [[1, 2, 3], [4, 5, 6], [7, 8, 9]] and lost.radii == [1.0, 1.0, 3.0]
}

test "a union that alone counts at the largest radius gives way to its parts" {
  found = on_a_line([0.0, 1.0, 2.0, 4.0, 5.0, 6.0]).cluster_ladder([1.0, 2.0, 3.0, 4.0], 2, 3)
  expect found.groups == [[1, 2, 3], [4, 5, 6]] and found.radii == [1.0, 1.0]
}

test "min_size says which groups count" {
  points = on_a_line([0.0, 1.0, 2.0, 3.0, 6.0, 7.0])
  one = points.cluster_ladder([1.0, 3.0, 4.0], 2, 3)
  expect one.groups == [[1, 2, 3, 4, 5, 6]] and one.radii == [3.0]

  two = points.cluster_ladder([1.0, 3.0, 4.0], 2, 2)
  expect two.groups == [[1, 2, 3, 4], [5, 6]] and two.radii == [1.0, 1.0]

  empty = points.cluster_ladder([1.0, 3.0, 4.0], 2, each(7, Int.max_value()))
  expect empty.groups == [] and empty.radii == [] and empty.strays == [1, 2, 3, 4, 5, 6]
  expect roles(empty) == "ssssss" and empty.labels.all(label => label.group is none)
  expect counts(empty) == [2, 3, 3, 2, 2, 2]
}

test "an edge of two groups joins the one with its nearest core point" {
  points = on_a_line([0.0, -10.0, -15.0, -16.0, -17.0, 5.0, 16.0, 17.0, 28.0])
  found = points.cluster_ladder([9.0, 10.0, 12.0], 4, 3)
  expect found.groups == [[1, 6, 7, 8, 9], [2, 3, 4, 5]] and found.radii == [12.0, 10.0]
  expect roles(found) == "eccccccce"
  expect counts(found) == [3, 5, 4, 4, 4, 4, 4, 4, 3]
}

test "no points have no groups over a ladder" {
  expect on_a_line([]).cluster_ladder([1.0, 2.0], 2, 3)
    == LadderClustering { labels: [], groups: [], strays: [], radii: [] }
}
