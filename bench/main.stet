// Times what a caller does with a table: prepare it, ask for a radius, and cluster at that radius
// and a tenth either side. With no arguments it runs four large tables. Otherwise its arguments are
// a scene, a size and the dimensions.
//
// The answers go to standard output and the times to standard error, so two builds can be compared.

import dbscan { Clustering }
import ./scenes { Scene }

const min_points = 10

data Table { scene: Scene, size: Size, dimensions: Size }

const large_tables = [
  Table { scene: :clumps, size: 200_000, dimensions: 128 },
  Table { scene: :whole, size: 200_000, dimensions: 128 },
  Table { scene: :clumps, size: 50_000, dimensions: 768 },
  Table { scene: :gaps, size: 50_000, dimensions: 64 },
]

fn main() -> u8 {
  tables = read_arguments() else {
    Log.line("usage: bench [clumps|whole|gaps|thick|islands|haze|copies POINTS DIMENSIONS]")
    return 2
  }

  var total = 0ms
  for wanted in tables { total += run(wanted) }
  Log.line("total {in_ms(total)} ms")
  0
}

// Returns the time that was spent in the package.
fn run(wanted: Table) -> Duration {
  Console.print("{wanted.scene.name} {wanted.size} x {wanted.dimensions}")
  coordinates = wanted.scene.sample(wanted.size, wanted.dimensions, is_uneven: true).coordinates
  ids = List.filled_by(wanted.size, i => i * 1_000_003 % 2_147_483_647)

  started = Clock.monotonic()
  points = dbscan.Points(ids, coordinates, wanted.dimensions)
  prepared = Clock.monotonic()
  radius = points.suggest_radius(min_points)
  var times: List<Duration> = [prepared - started, Clock.monotonic() - prepared]
  for factor in [1.0, 0.9, 1.1] {
    before = Clock.monotonic()
    found = points.cluster(factor * radius, min_points)
    times.push(Clock.monotonic() - before)
    Console.print(
      "  radius {factor * radius}: {found.groups.size} groups, {found.strays.size} strays, digest {digest(found).hex(16)}"
    )
  }

  ms = times.map(time => in_ms(time))
  Log.line("  prepare {ms[0]}, suggest {ms[1]}, cluster {ms[2]} + {ms[3]} + {ms[4]} ms")
  times.sum()
}

fn in_ms(time: Duration) -> F64 { (1000.0 * time.float_seconds()).round_to(2) }

// Stands for the whole answer.
fn digest(found: Clustering) -> u64 {
  var hash: u64 = 0
  for label in found.labels {
    for n in [label.id, Int(label.role), label.group else -1, label.neighbor_count] {
      hash = mix(hash, n)
    }
  }

  for ids in found.groups {
    for id in ids { hash = mix(hash, id) }
  }

  for id in found.strays { hash = mix(hash, id) }
  hash
}

fn mix(hash: u64, n: Int) -> u64 { (hash.rotate_left(5) ^ u64.wrap(n)) *% 0x517c_c1b7_2722_0a95 }

fn read_arguments() -> List<Table>? {
  arguments = Env.args()
  if arguments.is_empty() { return large_tables.list() }

  [name, size, dimensions] = arguments else return none
  [
    Table {
      scene: try Scene.from_name(try name.utf8()),
      size: try Size.of(try size.to_int()),
      dimensions: try Size.of(try dimensions.to_int()),
    },
  ]
}
