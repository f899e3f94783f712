// Times each call on generated points. Its arguments are a scene, a size and the dimensions.

import dbscan
import ./scenes { Scene }

const min_points = 10

fn main() -> u8 {
  (scene, size, dimensions) = read_arguments() else {
    Log.line("usage: bench clumps|whole|islands|haze|copies POINTS DIMENSIONS")
    return 2
  }

  coordinates = scene.sample(size, dimensions).coordinates
  started = Clock.monotonic()
  points = dbscan.Points(List.filled_by(size, i => i), coordinates, dimensions)
  prepared = Clock.monotonic()
  radius = points.suggest_radius(min_points)
  suggested = Clock.monotonic()
  found = points.cluster(radius, min_points)
  clustered = Clock.monotonic()

  Console.print(
    "radius {radius.to_fixed(2)}, {found.groups.size} groups, {found.strays.size} strays"
  )
  Log.line(
    "prepare {(prepared - started).ms()} ms, suggest {(suggested - prepared).ms()} ms, cluster {(clustered - suggested).ms()} ms"
  )
  0
}

fn read_arguments() -> (Scene, Size, Size)? {
  [name, size, dimensions] = Env.args() else return none
  (
    try Scene.from_name(try name.utf8()),
    try Size.of(try size.to_int()),
    try Size.of(try dimensions.to_int()),
  )
}
