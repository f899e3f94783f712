// What the tests and the scripts both ask of a clustering over a ladder.

import dbscan { LadderClustering, Points }
import ./plain { Point }
import ./plain_ladder { Outcome }

// The radii are in quarters.
pub fn matches_plain(
  found: LadderClustering,
  points: [Point],
  ladder: [Int],
  min_points: Int,
  min_size: Int,
) -> Bool {
  outcomes = plain_ladder.outcomes(points, ladder, min_points, min_size)
  groups = Set.of(outcomes.map(outcome => outcome.group)).keys().filter(ids => not ids.is_empty())
  strays = List.filled_by(points.size, i => i).filter(i => outcomes[i].group.is_empty())
  found.groups == groups.sorted()
    and found.strays == strays.map(i => points[i].id).sorted()
    and found.radii.size == groups.size
    and found.labels.map(label => label.id) == points.map(point => point.id)
    and List.filled_by(points.size, i => i).all(i => has_outcome(found, i, outcomes[i]))
}

fn has_outcome(found: LadderClustering, point: Size, outcome: Outcome) -> Bool {
  label = found.labels[point]
  if label.neighbor_count != outcome.neighbor_count { return false }

  group = label.group else return outcome.group.is_empty() and label.role is :stray
  found.groups[group] == outcome.group
    and found.radii[group] == F64(outcome.quarters) / 4.0
    and label.role == if outcome.is_core { :core } else { :edge }
}

// Each group's core points are exactly those of one group that `cluster` gives at its radius.
pub fn has_ordinary_cores(found: LadderClustering, points: Points, min_points: Int) -> Bool {
  ours = cores_by_group(found.labels, found.groups.size)
  Set.of(found.radii.map(radius => radius.bits())).all(bits => {
    ordinary = points.cluster(F64.from_bits(bits), min_points)
    theirs = Set.of(cores_by_group(ordinary.labels, ordinary.groups.size))
    List.filled_by(ours.size, g => g).all(g => found.radii[g].bits() != bits or theirs.has(ours[g]))
  })
}

fn cores_by_group(labels: [dbscan.Label], count: Size) -> List<List<Int>> {
  var cores = List.filled(count, List<Int>())
  for label in labels {
    if label.role is :core and label.group is some(group) { cores[group].push(label.id) }
  }

  cores
}

// Returns the answer with its labels in the order of their IDs, which no shuffle should change.
pub fn by_id(take found: LadderClustering) -> LadderClustering {
  LadderClustering { ..found, labels: found.labels.sorted_by(label => label.id) }
}
