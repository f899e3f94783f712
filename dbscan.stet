// Density clustering (DBSCAN) for points with many measurements.

pub module

import ./engine/census { Census }
import ./engine/cloud { Cloud }
import ./engine/space { Space }

// Why an input was refused.
pub type Problem =
  | no_dimensions
  | wrong_size(SizeMismatch)
  // These two hold the point's ID.
  | not_finite(Int)
  | repeated_id(Int)
  | bad_radius

pub data SizeMismatch { ids: Size, dimensions: Int, coordinates: Size }

Problem is Shown {
  fn text(self) -> Text {
    match self {
      :no_dimensions => "points need at least one dimension"
      :wrong_size(got) =>
        "{got.coordinates} coordinates don't make {got.ids} points of {got.dimensions} dimensions"
      :not_finite(id) => "point {id} has a coordinate that's infinite or not a number"
      :repeated_id(id) => "two points have the ID {id}"
      :bad_radius => "the radius has to be a number that's zero or more"
    }
  }
}

// Points that are ready to be clustered, as many times as you like.
pub type Points { ids: List<Int>, space: Space }

// `coordinates` has the first point's `dimensions` numbers, then the second's, and so on. Each
// point needs an ID of its own.
pub fn Points.new(take ids: List<Int>, take coordinates: List<F64>, dimensions: Int) -> Points
    fails Problem {
  if dimensions < 1 { fail Problem.no_dimensions }
  if i128(ids.size) * dimensions != coordinates.size {
    fail Problem.wrong_size(SizeMismatch {
      ids: ids.size,
      dimensions,
      coordinates: coordinates.size,
    })
  }

  if coordinates.find_where(x => not x.is_finite()) is some(at) {
    fail Problem.not_finite(ids[at / dimensions])
  }

  var seen = Set<Int>()
  for id in ids {
    if not seen.add(id) { fail Problem.repeated_id(id) }
  }

  Points { ids, space: Space(Cloud(coordinates, dimensions)) }
}

// Returns how many points are within `radius` of each point, in the input's order. A point counts
// itself, and any that's exactly one radius away.
pub fn Points.neighbor_counts(self, radius: F64) -> List<Size> fails Problem {
  check_radius(radius)
  Census(@space, radius).counts
}

fn check_radius(radius: F64) {
  if radius.is_nan() or radius < 0.0 { fail Problem.bad_radius }
}
