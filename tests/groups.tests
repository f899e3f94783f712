import dbscan { Points }
import ../engine/samples { Shape }
import ./cases { Case }
import ./plain

test "core points share a group exactly when a chain joins them" (seed: u32, shape: Shape) {
  case = Case(seed, shape)
  labels = case.prepared().cluster(case.radius(), case.min_points).labels
  chains = plain.chains(case.points, case.quarters, case.min_points)
  for i, label in labels {
    expect (label.role is :core) == (chains[i] is not none)
    for j, other in labels {
      if label.role is :core and other.role is :core {
        expect (label.group == other.group) == (chains[i] == chains[j])
      }
    }
  }
}

test "a chain through many tiles and patches is broken only at its gap" {
  set_time_limit(120s)
  ids = List.filled_by(2200, i => i * 13 % 2200)
  points = Points(ids, ids.map(id => F64(if id < 1500 { id } else { id + 1 })), 1)
  expect points.cluster(1.0, 2).groups
    == [List.filled_by(1500, i => i), List.filled_by(700, i => 1500 + i)]
}

test "no points have no groups" {
  found = Points([], [], 3).cluster(1.0, 2)
  expect found.labels == [] and found.groups == [] and found.strays == []
}
