// Density clustering (DBSCAN) for points with many measurements.

pub module

import parallel
import ./engine/census { Census }
import ./engine/chains { Found }
import ./engine/climb
import ./engine/cloud { Cloud }
import ./engine/numbering { Numbering, is_rising }
import ./engine/probe
import ./engine/rungs
import ./engine/rules { Question }
import ./engine/sketch { Drawing }
import ./engine/space { Space }
import ./engine/suggestion
import ./engine/survey

part proofs/dbscan

// Why an input was refused.
pub type Problem =
  | no_dimensions
  | wrong_size(SizeMismatch)
  // These two hold the point's ID.
  | not_finite(Int)
  | repeated_id(Int)
  | bad_radius
  | bad_min_points
  | too_few_points
  | no_core_radius
  | empty_ladder
  // This holds the radius's index in the ladder that was given.
  | bad_ladder_radius(Size)
  | bad_min_size

pub data SizeMismatch { ids: Size, dimensions: Int, coordinates: Size }

Problem is Shown {
  fn text(self) -> Text {
    match self {
      :no_dimensions => "points need at least one dimension"
      :wrong_size(got) =>
        "{got.coordinates} coordinates don't make {got.ids} points of {got.dimensions} dimensions"
      :not_finite(id) => "point {id} has a coordinate that's infinite or not a number"
      :repeated_id(id) => "two points have the ID {id}"
      :bad_radius => "the radius has to be a number that's zero or more"
      :bad_min_points => "min_points has to be at least 1"
      :too_few_points => "there are fewer than min_points points, so no radius makes one core"
      :no_core_radius => "every core radius is zero or infinite, so none can start a ladder"
      :empty_ladder => "the ladder needs at least one radius"
      :bad_ladder_radius(at) => "the ladder's radius at index {at} has to be finite and above zero"
      :bad_min_size => "min_size has to be at least 1"
    }
  }
}

// Why a number of digits was refused. It isn't a `Problem`, so that a program that gives no digits
// needs no arm for it in a `match`.
pub data BadDigits {}

BadDigits is Shown {
  fn text(self) -> Text { "the number of digits has to be at least 1" }
}

// A core point has at least `min_points` neighbors. An edge point has fewer, but one of them is a
// core point. Any other point is a stray. Over a ladder, so is any point that's in no chosen group.
pub type Role = core | edge | stray

pub data Label {
  id: Int,
  role: Role,
  // An index into the clustering's `groups`. It's none exactly when the point is a stray.
  group: Size?,
  // How many points are within the radius, including this one. Over a ladder, that's its
  // group's radius, or the smallest for a stray.
  neighbor_count: Size,
}

pub data Clustering {
  // One for each point, in the input's order.
  labels: List<Label>,
  // Each group's IDs, in rising order. The groups are in the order of their lowest IDs, so this
  // doesn't depend on the input's order.
  groups: List<List<Int>>,
  // The strays' IDs, in rising order.
  strays: List<Int>,
}

// The first three are as in a `Clustering`.
pub data LadderClustering {
  labels: List<Label>,
  groups: List<List<Int>>,
  strays: List<Int>,
  // Each group's radius, in the order of `groups`.
  radii: List<F64>,
}

// Points that are ready to be clustered, as many times as you like.
pub type Points {
  ids: List<Int>,
  // The points in the order of their IDs, and those IDs.
  by_id: List<Size>,
  sorted_ids: List<Int>,
  space: Space,
}
  claim @ids.size == @space.cloud.size
  claim is_order(@ids, @by_id)
    and @sorted_ids.size == @by_id.size
    and every at, point in @by_id { @sorted_ids[at] == @ids[point] }

// `coordinates` has the first point's `dimensions` numbers, then the second's, and so on. Each
// point needs an ID of its own.
pub fn Points.new(take ids: List<Int>, take coordinates: List<F64>, dimensions: Int) -> Points
    fails Problem {
  // Nothing meaningless gets in, and nothing else is turned away.
  claim succeeds == are_meaningful(ids, coordinates, dimensions)
  claim if fails Problem(problem) { problem.is_true_of(ids, coordinates, dimensions) }
  claim if succeeds {
    result.ids == ids
      and identical(result.space.cloud.coordinates, coordinates)
      and result.space.cloud.dimensions == dimensions
  }

  Checked { by_id, drawing } = check_points(ids, coordinates, dimensions)
  sorted_ids = parallel.map(by_id, point => ids[point])
  Points { ids, by_id, sorted_ids, space: Space(Cloud(coordinates, dimensions), drawing) }
}

spec fn are_meaningful(ids: [Int], coordinates: [F64], dimensions: Int) -> Bool {
  dimensions >= 1
    and coordinates.size == ids.size * dimensions
    and coordinates.all(x => x.is_finite())
    and every i in 0..ids.size { not ids[..i].has(ids[i]) }
}

// A refusal never blames something that's in order.
spec fn Problem.is_true_of(self, ids: [Int], coordinates: [F64], dimensions: Int) -> Bool {
  match self {
    :no_dimensions => dimensions < 1
    :wrong_size(got) => coordinates.size != ids.size * dimensions
      and got == SizeMismatch { ids: ids.size, dimensions, coordinates: coordinates.size }
    :not_finite(id) => dimensions >= 1
      and any at, x in coordinates { not x.is_finite() and ids.get(at / dimensions) == id }
    :repeated_id(id) => any at in 0..ids.size { ids[at] == id and ids[..at].has(id) }
    :bad_radius | :bad_min_points | :too_few_points | :no_core_radius => false
    :empty_ladder | :bad_ladder_radius(_) | :bad_min_size => false
  }
}

// What checking the points works out along the way, so that they're read one time fewer.
data Checked { by_id: List<Size>, drawing: Drawing }

fn check_points(ids: [Int], coordinates: [F64], dimensions: Int) -> Checked {
  claim if succeeds { is_order(ids, result.by_id) }
  claim succeeds == are_meaningful(ids, coordinates, dimensions)
  claim if fails Problem(problem) { problem.is_true_of(ids, coordinates, dimensions) }

  if dimensions < 1 { fail Problem.no_dimensions }
  if i128(ids.size) * dimensions != coordinates.size {
    fail Problem.wrong_size(SizeMismatch {
      ids: ids.size,
      dimensions,
      coordinates: coordinates.size,
    })
  }

  (sketched, ordered) =
    parallel.both_complete(() => sketch.of_points(coordinates, dimensions), () => order_by_id(ids))
  drawing = sketched else {
    at = coordinates.find_where(x => not x.is_finite()) else panic("one isn't finite")
    fail Problem.not_finite(ids[at / dimensions])
  }

  by_id = ordered else fail Problem.repeated_id(first_repeat(ids))
  Checked { by_id, drawing }
}

// Returns the points in the order of their IDs, or none if an ID is repeated.
fn order_by_id(ids: [Int]) -> List<Size>? {
  claim if result is some(order) { is_order(ids, order) }
  claim (result is not none) == every i in 0..ids.size { not ids[..i].has(ids[i]) }

  var points = List<Size>.filled_by(ids.size, point => point)
  points.sort_by_int(point => ids[point])
  for at in 1..points.size {
    invariant every j in 0..min(at, points.size) {
      every i in 0..j { ids[points[i]] < ids[points[j]] }
    }

    if ids[points[at - 1]] == ids[points[at]] { return none }
  }

  points
}

fn first_repeat(ids: [Int]) -> Int {
  claim any i in 0..ids.size { ids[i] == result and ids[..i].has(result) }

  var seen = Set<Int>()
  for at, id in ids {
    invariant every other: Int { seen.has(other) == ids[..at].has(other) }

    if not seen.add(id) { return id }
  }

  panic("an ID is repeated")
}

// Returns how many points are within `radius` of each point, in the input's order. A point counts
// itself, and any that's exactly one radius away.
pub fn Points.neighbor_counts(self, radius: F64) -> List<Size> fails Problem {
  claim if radius >= 0.0 { succeeds } else { fails :bad_radius }
  claim if succeeds { result.size == @ids.size }
  claim if succeeds and probe.is_exact(@space, radius) {
    every point, count in result { count == rules.neighbor_count(@space.cloud, radius, point) }
  }

  check_radius(radius)
  census = Census(@space, radius)
  List<Size>.filled_by(@ids.size, point => {
    (t, lane) = @space.locate(point)
    census.counts[t][lane]
  })
}

// Groups the points. Those that have at least `min_points` within `radius`, counting themselves,
// are core points, and core points that are neighbors share a group. An edge point joins the group
// of its nearest core point, and if several are equally near, of the one with the lowest ID.
pub fn Points.cluster(self, radius: F64, min_points: Int) -> Clustering fails Problem {
  claim succeeds == (radius >= 0.0 and min_points >= 1)
  claim if fails {
    if radius >= 0.0 { fails :bad_min_points } else { fails :bad_radius }
  }

  claim if succeeds { result.is_partition_of(@ids) }
  claim if succeeds { are_numbered_by_id(result.labels) }
  claim if succeeds and probe.is_exact(@space, radius) {
    are_dbscan(result.labels, Question { cloud: @space.cloud, ids: @ids, radius, min_points })
  }

  check_radius(radius)
  check_min_points(min_points)

  @label(chains.find(@space, @ids, radius, min_points), min_points).0
}

// Groups the points so that each group has its own radius, from a ladder of radii in any order.
// Each group that has at least `min_size` core points is followed up the ladder, and scores its
// core points divided by the radius at each. Where groups merge, their union replaces them unless
// they score more, or it's the only group at the top. A group that's chosen is given as `cluster`
// finds it at the middle one of its radii, and an edge of several joins its nearest core point's.
pub fn Points.cluster_ladder(
  self,
  ladder: [F64],
  min_points: Int,
  min_size: Int,
) -> LadderClustering fails Problem {
  spec are_good = every radius in ladder { 0.0 < radius < F64.infinity() }
  claim succeeds == (ladder.size > 0 and are_good and min_points >= 1 and min_size >= 1)
  claim if fails Problem(problem) {
    match problem {
      :empty_ladder => ladder.size == 0
      :bad_ladder_radius(at) => at < ladder.size and not (0.0 < ladder[at] < F64.infinity())
      :bad_min_points => min_points < 1
      :bad_min_size => min_size < 1
      else => false
    }
  }

  claim if succeeds {
    Clustering {
      labels: result.labels,
      groups: result.groups,
      strays: result.strays,
    }.is_partition_of(@ids)
  }

  claim if succeeds {
    are_numbered_by_id(result.labels) and result.radii.size == result.groups.size
  }

  claim if succeeds {
    every radius in result.radii {
      any given in ladder { identical(given, radius) }
    }
  }

  claim if succeeds and every radius in ladder { probe.is_exact(@space, radius) } {
    any smallest in ladder {
      (every radius in ladder { smallest <= radius })
        and are_dbscan_groups(result.labels, result.radii, Question {
          cloud: @space.cloud,
          ids: @ids,
          radius: smallest,
          min_points,
        })
    }
  }

  check_ladder(ladder)
  check_min_points(min_points)
  if min_size < 1 { fail Problem.bad_min_size }

  (found, chain_radii) = climb.find(@space, @ids, rungs.in_order(ladder), min_points, min_size)
  (clustering, numbering) = @label(found, min_points)
  Clustering { labels, groups, strays } = take clustering
  group_radii = numbering.by_group(chain_radii)
  proof if every radius in ladder { probe.is_exact(@space, radius) } {
    radii_match_labels(
      self,
      labels,
      group_radii,
      chains.by_point(@space, found.counts),
      chains.by_point(@space, found.chains),
      chain_radii,
      numbering,
      min_points,
    )
  }

  LadderClustering { labels, groups, strays, radii: group_radii }
}

// Turns each point's chain into its label, and lists the groups. Also returns each chain's group.
fn Points.label(self, found: Found, min_points: Int) -> (Clustering, Numbering) {
  spec counts = chains.by_point(@space, found.counts)
  spec chain_by_point = chains.by_point(@space, found.chains)
  claim result.0.is_partition_of(@ids) and are_numbered_by_id(result.0.labels)
  claim are_labels(result.0.labels, @ids, counts, chain_by_point, result.1, min_points)
  claim result.0.groups.size == result.1.count and every group in 0..result.1.count {
    any entry in result.1.groups { entry == group }
  }

  // Going by ID numbers the groups in the same way for any order of the input.
  chains_by_id = parallel.map(@by_id, point => {
    (t, lane) = @space.locate(point)
    found.chains[t][lane]
  })

  numbering = Numbering(chains_by_id, found.chain_count)
  ((groups, strays), labels) = parallel.both_complete(
    () => numbering.members(chains_by_id, @sorted_ids),
    () => parallel.filled_by(@ids.size, point => {
      (t, lane) = @space.locate(point)
      Label(@ids[point], found.counts[t][lane], numbering.group(found.chains[t][lane]), min_points)
    }),
  )

  clustering = Clustering { labels, groups, strays }
  proof lists_match_labels(
    self, clustering, counts, chain_by_point, chains_by_id, numbering, min_points,
  )

  proof numbers_follow_ids(
    self, clustering.labels, counts, chain_by_point, chains_by_id, numbering, min_points,
  )
  (clustering, numbering)
}

inline fn Label.new(id: Int, neighbor_count: Size, group: Size?, min_points: Int) -> Label {
  role: Role = if group is none {
    :stray
  } else if neighbor_count >= min_points {
    :core
  } else {
    :edge
  }

  Label { id, role, group, neighbor_count }
}

// A stray is in no group, and every other point is in exactly one, which its label names. No group
// is empty, and no list has an ID twice, or one that wasn't given.
spec fn Clustering.is_partition_of(self, ids: [Int]) -> Bool {
  opaque

  @labels.size == ids.size
    and (every point, label in @labels {
      label.id == ids[point]
        and (label.role is :stray) == (label.group is none)
        and (label.role is :stray) == @strays.has(label.id)
        and (if label.group is some(group) { group < @groups.size })
        and every group, members in @groups { members.has(label.id) == (label.group == group) }
    })
    and is_rising(@strays)
    and (every id in @strays { ids.has(id) })
    and every members in @groups {
      members.size > 0 and is_rising(members) and every id in members { ids.has(id) }
    }
}

// The groups are in the order of their lowest IDs.
spec fn are_numbered_by_id(labels: [Label]) -> Bool {
  opaque

  every label in labels {
    if label.group is some(group) and group > 0 {
      any other in labels { other.group == group - 1 and other.id < label.id }
    }
  }
}

// The counts and roles are exact. Core points share a group exactly when a chain of core neighbors
// joins them, and an edge point is in its nearest core point's.
spec fn are_dbscan(labels: [Label], question: Question) -> Bool {
  opaque

  every p, label in labels {
    label.neighbor_count == rules.neighbor_count(question.cloud, question.radius, p)
      and (label.role is :core) == question.is_core(p)
      and (label.role is :edge) == (not question.is_core(p) and question.has_core_neighbor(p))
      and every q, other in labels {
        (if label.role is :core and other.role is :core {
          (label.group == other.group) == question.are_joined(p, q)
        })
          and if label.role is :edge and question.is_nearest_core(p, q) {
            label.group == other.group
          }
      }
  }
}

// A member's count and role are exact at its group's radius, and a stray's count at the question's.
// Each group has a core point, and its core points are those of that one's group at its radius.
spec fn are_dbscan_groups(labels: [Label], group_radii: [F64], question: Question) -> Bool {
  opaque

  every p, label in labels {
    if label.group is some(group) {
      group < group_radii.size
        and is_member(labels, p, Question { ..question, radius: group_radii[group] })
    } else {
      label.neighbor_count == rules.neighbor_count(question.cloud, question.radius, p)
    }
  }
}

spec fn is_member(labels: [Label], p: Int, question: Question) -> Bool {
  0 <= p < labels.size
    and labels[p].neighbor_count == rules.neighbor_count(question.cloud, question.radius, p)
    and (labels[p].role is :core) == question.is_core(p)
    and (any other in labels { other.group == labels[p].group and other.role is :core })
    and every q, other in labels {
      if labels[p].role is :core {
        (other.group == labels[p].group and other.role is :core) == question.are_core_together(p, q)
      }
    }
}

// Returns the least radius at which each point is core, in the input's order. That's the distance
// to its `min_points`th nearest point, counting itself. Sorted, these make the "k-distance" plot
// that's often used to choose a radius by eye.
pub fn Points.core_radii(self, min_points: Int) -> List<F64> fails Problem {
  claim succeeds == (1 <= min_points <= @ids.size)
  claim if fails {
    if min_points < 1 { fails :bad_min_points } else { fails :too_few_points }
  }

  claim if succeeds { result.size == @ids.size }

  @check_can_be_core(min_points)
  survey.core_radii(@space, min_points)
}

// Suggests a radius for `cluster`: the largest of `core_radii` that's still typical, leaving out
// those that copies make zero. It's zero only if they all are, and more than half of all the points
// are core at it. It suits data in which fewer than half of the points that remain are strays.
pub fn Points.suggest_radius(self, min_points: Int) -> F64 fails Problem {
  claim succeeds == (1 <= min_points <= @ids.size)
  claim if fails {
    if min_points < 1 { fails :bad_min_points } else { fails :too_few_points }
  }

  @check_can_be_core(min_points)
  suggestion.suggest(@space, min_points).radius
}

// Suggests a radius that's short enough to write down: `suggest_radius`'s exact value, rounded to
// the nearest decimal with so many significant digits. A half rounds up, and so does a suggestion
// whose nearest would leave no more than half of the points core. It's the very number that you'd
// get by typing that decimal, or infinity if that's too large. 17 digits or more change nothing.
pub fn Points.suggest_rounded_radius(self, min_points: Int, digits: Int) -> F64
    fails Problem | BadDigits {
  claim if min_points < 1 {
    fails :bad_min_points
  } else if min_points > @ids.size {
    fails :too_few_points
  } else if digits < 1 {
    fails BadDigits
  } else {
    succeeds
  }

  @check_can_be_core(min_points)
  if digits < 1 { fail BadDigits {} }

  suggestion.suggest(@space, min_points).rounded(digits)
}

// Suggests a ladder for `cluster_ladder`: 20 rising radii, each the same multiple of the one
// before, from the lowest of `core_radii` to twice the highest. It leaves out those that are zero
// or infinite, and then a hundredth of the rest at each end. Where one that remains is more than
// 1,000 times the one before, the ladder steps from twice the lower straight to the higher.
pub fn Points.suggest_ladder(self, min_points: Int) -> List<F64> fails Problem {
  claim if min_points < 1 {
    fails :bad_min_points
  } else if min_points > @ids.size {
    fails :too_few_points
  } else {
    succeeds or fails :no_core_radius
  }

  claim if succeeds { rungs.is_ladder(result) and result.size <= 20 }

  rungs.suggest(@core_radii(min_points)) else fail Problem.no_core_radius
}

fn Points.check_can_be_core(self, min_points: Int) {
  check_min_points(min_points)
  if @ids.size < min_points { fail Problem.too_few_points }
}

fn check_min_points(min_points: Int) {
  if min_points < 1 { fail Problem.bad_min_points }
}

fn check_radius(radius: F64) {
  if radius.is_nan() or radius < 0.0 { fail Problem.bad_radius }
}

fn check_ladder(ladder: [F64]) {
  if ladder.is_empty() { fail Problem.empty_ladder }
  if ladder.find_where(radius => not (0.0 < radius < F64.infinity())) is some(at) {
    fail Problem.bad_ladder_radius(at)
  }
}
