import dbscan { Points }
import ../engine/samples { Shape }
import ./cases { Case, on_a_line }
import ./plain

test "core points share a group exactly when a chain joins them" (seed: u32, shape: Shape) {
  case = Case(seed, shape)
  labels = case.prepared().cluster(case.radius(), case.min_points).labels
  chains = plain.chains(case.points, case.quarters, case.min_points)
  for i, label in labels {
    expect (label.role is :core) == (chains[i] is not none)
    for j, other in labels {
      if label.role is :core and other.role is :core {
        expect (label.group == other.group) == (chains[i] == chains[j])
      }
    }
  }
}

test "a chain through many tiles and patches is broken only at its gap" {
  set_time_limit(120s)
  ids = List.filled_by(2200, i => i * 13 % 2200)
  points = Points(ids, ids.map(id => F64(if id < 1500 { id } else { id + 1 })), 1)
  expect points.cluster(1.0, 2).groups
    == [List.filled_by(1500, i => i), List.filled_by(700, i => 1500 + i)]
}

test "no points have no groups" {
  found = Points([], [], 3).cluster(1.0, 2)
  expect found.labels == [] and found.groups == [] and found.strays == []
}

test "fractions are taken as the F64s that they are" {
  points = Points([1, 2], [0.0, 0.0, 0.3, 0.4], 2)
  expect points.cluster(0.5, 2).strays == [1, 2]
  expect points.core_radii(2) == [0.5000000000000001, 0.5000000000000001]
  expect points.cluster(0.5000000000000001, 2).groups == [[1, 2]]
}

test "a radius of -0.0 is zero" {
  found = on_a_line([0.0, -0.0, 5e-324]).cluster(-0.0, 2)
  expect found.groups == [[1, 2]] and found.strays == [3]
}
