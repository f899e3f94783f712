// Large sets of points with a known structure, for timing and for tests at full size.

import random

pub type Scene =
  // Twenty winding clumps, with one point in twenty a stray.
  | clumps
  // The same, rounded to whole numbers that are about the size of a byte.
  | whole
  // The same as `clumps`, but one column holds -999999 for a missing reading in 15% of the rows.
  | gaps
  // Clumps that are nearly as wide as they're long, so that every pair in one has to be compared.
  | thick
  // Two clumps that are millions of radii apart, which no one 16-bit grid could see inside.
  | islands
  // One featureless cloud, in which no comparison can be cut short.
  | haze
  // The same point over and over.
  | copies

// A point's ID is its position. `clump_of` is none for a point that was made as a stray.
pub data Sample { coordinates: List<F64>, clump_of: List<Int?> }

// If the clumps are uneven, the largest has about ten times the points of the smallest.
pub fn Scene.sample(self, size: Size, dimensions: Size, is_uneven: Bool = false) -> Sample {
  var rng = random.new(2027)
  curves = List.filled_by(if self is :islands { 2 } else { 20 }, _ => Curve(edit rng, dimensions))
  var sample = Sample { coordinates: [], clump_of: [] }
  sample.coordinates.reserve_exact(size * dimensions)
  for _ in 0..size {
    clump = if is_uneven { uneven_below(edit rng, curves.size) } else { rng.below(curves.size) }
    is_stray = self is :haze or rng.chance(0.05)
    is_missing = self is :gaps and rng.chance(0.15)
    along = rng.float() * if self is :thick { 0.04 } else { 1.0 }
    sample.clump_of.push(if is_stray { none } else { clump })
    for d in 0..dimensions {
      x = if is_stray {
        40.0 * rng.normal()
      } else {
        curves[clump].at(along, d) + 3.0 * rng.normal()
      }

      sample.coordinates.push(match self {
        :clumps | :thick | :haze => x
        :gaps => if is_missing and d == dimensions / 3 { -999_999.0 } else { x }
        :whole => x.round()
        :islands => x + 1e8 * F64(clump)
        :copies => 0.5
      })
    }
  }

  sample
}

fn uneven_below(edit rng: random.Rng, count: Size) -> Size {
  share = (1.0 + 9.0 * rng.float()).log10()
  (share * F64(count)).to_int_clamped(0, count - 1)
}

// Each coordinate swings on a wave of its own.
type Curve { waves: List<Wave> }
data Wave { middle: F64, speed: F64, phase: F64 }

fn Curve.new(edit rng: random.Rng, dimensions: Size) -> Curve {
  waves = List.filled_by(dimensions, _ => {
    Wave { middle: 25.0 * rng.normal(), speed: 9.0 * rng.float(), phase: 6.0 * rng.float() }
  })

  Curve { waves }
}

fn Curve.at(self, along: F64, d: Size) -> F64 {
  wave = @waves[d]
  wave.middle + 40.0 * (wave.phase + wave.speed * along).sin()
}
