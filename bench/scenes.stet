// Large sets of points with a known structure, for timing and for tests at full size.

import random

pub type Scene =
  // Twenty winding clumps, with one point in twenty a stray.
  | clumps
  // The same, rounded to whole numbers that are about the size of a byte.
  | whole
  // Two such clumps that are millions of radii apart, which is too coarse for 16 bits.
  | islands
  // One featureless cloud, in which no comparison can be cut short.
  | haze
  // The same point over and over.
  | copies

// A point's ID is its position. `clump_of` is none for a point that was made as a stray.
pub data Sample { coordinates: List<F64>, clump_of: List<Int?> }

pub fn Scene.sample(self, size: Size, dimensions: Size) -> Sample {
  var rng = random.new(2027)
  curves = List.filled_by(if self is :islands { 2 } else { 20 }, _ => Curve(edit rng, dimensions))
  var sample = Sample { coordinates: [], clump_of: [] }
  for _ in 0..size {
    clump = rng.below(curves.size)
    is_stray = self is :haze or rng.chance(0.05)
    along = rng.float()
    sample.clump_of.push(if is_stray { none } else { clump })
    for d in 0..dimensions {
      x = if is_stray {
        40.0 * rng.normal()
      } else {
        curves[clump].at(along, d) + 3.0 * rng.normal()
      }

      sample.coordinates.push(match self {
        :clumps | :haze => x
        :whole => x.round()
        :islands => x + 1e8 * F64(clump)
        :copies => 0.5
      })
    }
  }

  sample
}

// Each coordinate swings on a wave of its own.
type Curve { waves: List<Wave> }
data Wave { middle: F64, speed: F64, phase: F64 }

fn Curve.new(edit rng: random.Rng, dimensions: Size) -> Curve {
  waves = List.filled_by(dimensions, _ => {
    Wave { middle: 25.0 * rng.normal(), speed: 9.0 * rng.float(), phase: 6.0 * rng.float() }
  })

  Curve { waves }
}

fn Curve.at(self, along: F64, d: Size) -> F64 {
  wave = @waves[d]
  wave.middle + 40.0 * (wave.phase + wave.speed * along).sin()
}
