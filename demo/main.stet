// Finds two spirals that wind around each other in 32 dimensions, and draws them from above.

import dbscan { Clustering, Points }
import math { pi }
import random

const dimensions = 32
const min_points = 8

fn main() {
  coordinates = spirals_and_strays()
  ids = List.filled_by(coordinates.size / dimensions, i => i)

  points = Points(ids, coordinates, dimensions)
  radius = points.suggest_radius(min_points)
  found = points.cluster(radius, min_points)

  Console.print(picture(coordinates, found))
  Console.print("At the suggested radius of {radius.to_fixed(2)}:")
  for group, members in found.groups {
    edges = found.labels.count(label => label.group == group and label.role is :edge)
    Console.print("  group {letter(group)} has {members.size} points, with {edges} on its edge")
  }

  Console.print("  {found.strays.size} points are strays, shown as dots")
}

// The first two coordinates are the ones that are drawn. A stray is scattered in all of them.
fn spirals_and_strays() -> List<F64> {
  var rng = random.new(7), coordinates = List<F64>()
  for i in 0..600 {
    reach = (0.04 + 0.96 * F64(i) / 600.0).sqrt()
    angle = 2.6 * pi * reach + pi * F64(i % 2)
    coordinates.extend([10.0 * reach * angle.cos(), 10.0 * reach * angle.sin()])
    for _ in 2..dimensions { coordinates.push(0.1 * rng.normal()) }
  }

  for _ in 0..40 * dimensions { coordinates.push(20.0 * rng.float() - 10.0) }
  coordinates
}

fn picture(coordinates: [F64], found: Clustering) -> Text {
  var rows = List.filled(25, List<Text>.filled(61, " "))
  for i, label in found.labels {
    x = (30.5 + 3.0 * coordinates[i * dimensions]).to_int_clamped(0, 60)
    y = (12.5 - 1.2 * coordinates[i * dimensions + 1]).to_int_clamped(0, 24)
    rows[y][x] = if label.group is some(group) { letter(group) } else { "." }
  }

  rows.map(row => "{row.join("").trim_end()}").join("\n")
}

fn letter(group: Size) -> Text { "{Char(u8(65 + group % 26))}" }
