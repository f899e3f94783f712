// Counts each point's neighbors. Every pair of tiles is compared once, and counts for both.

import bitset { BitSet }
import parallel
import ./space { Probe, Space }
import ./tile { each_lane, lanes }

pub type Census {
  // For each point, how many points are within the radius, including itself.
  pub readonly counts: List<Size>,
  // For each tile, the tiles up to and including it that hold a neighbor of one of its points. This
  // bit for every 4,096 pairs spares the later passes most of their work.
  touching: List<BitSet>,
}

pub fn Census.new(space: Space, radius: F64) -> Census {
  shares = parallel.filled_by(space.share_count(), first => count_share(space, radius, first))

  var counts = List<Size>.filled(space.cloud.size, 0)
  for share in shares {
    for t, tile in space.tiles {
      for lane, point in tile.points { counts[point] += share.counts[t][lane] }
    }
  }

  var touching = List.filled(space.tiles.size, BitSet())
  for share in shares {
    for (a, touched) in share.touching { touching[a] = touched }
  }

  Census { counts, touching }
}

// Returns whether any point in one tile is a neighbor of any in the other.
pub fn Census.do_tiles_touch(self, a: Size, b: Size) -> Bool { @touching[max(a, b)].has(min(a, b)) }

// What a share adds to every tile's counts, and what each of its own tiles touches.
type Share { counts: List<[u32; lanes]>, touching: List<(Size, BitSet)> }

// Later patches have more work, so a share takes patches from all along the list.
fn count_share(space: Space, radius: F64, first: Size) -> Share {
  var counts = List.filled(space.tiles.size, [u32(0); lanes])
  var touching = List<(Size, BitSet)>()
  var probe = Probe(space.cloud, radius)
  for p in first..space.patches.size by space.share_count() {
    home = space.patches[p]
    for at, near in space.tiles_near(home, p + 1, radius) {
      a = home.start + at
      rows = space.tiles[a]
      var touched = BitSet()
      for b in near {
        if b > a { break }
        matched = probe.run(space.cloud, rows, rows.present, space.tiles[b])
        if matched == 0 { continue }

        touched.add(b)
        count_rows(probe, matched, edit counts[a])

        // A tile that's compared with itself has each pair in two rows already.
        if b != a { count_columns(probe, matched, edit counts[b]) }
      }

      touching.push((a, touched))
    }
  }

  Share { counts, touching }
}

simd fn count_rows(probe: Probe, matched: u64, edit counts: [u32; lanes]) {
  each_lane(matched, row => { counts[row] += u32(probe.neighbors(row).count_ones()) })
}

simd fn count_columns(probe: Probe, matched: u64, edit counts: [u32; lanes]) {
  var added = [u8(0); lanes]
  each_lane(matched, row => {
    neighbors = probe.neighbors(row)
    for k in 0..lanes {
      added[k] = added[k] +% if (neighbors >> k) & 1 != 0 { 1 } else { 0 }
    }
  })

  for k in 0..lanes { counts[k] += u32(added[k]) }
}
