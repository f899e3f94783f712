// Joins core points that are neighbors.
//
// A tile's core points are first joined among themselves, into a few pieces or just one. Then only
// pieces have to be joined. The blocks that the census kept do most of that, so few of the pairs of
// tiles that it dropped are compared again.

import graph { UnionFind }
import parallel
import ./census { Census, Record }
import ./probe { Probe }
import ./space { Space }
import ./tile { bit, each_lane }

// Some of a tile's core points. Two have the same `chain` exactly when core neighbors join them.
pub data Piece { lanes: u64, chain: Size }

// Returns each tile's pieces, whose chains are numbered from zero, and the number of chains.
pub fn join(space: Space, census: Census, cores: [u64], radius: F64) -> (List<List<Piece>>, Size) {
  var pieces = parallel.filled_by(cores.size, t => own_pieces(census.records[t], t, cores[t]))
  var chains: Size = 0
  for edit own in pieces {
    for edit piece in own {
      piece.chain = chains
      chains += 1
    }
  }

  kept = parallel.filled_by(cores.size, t => kept_links(census.records[t], t, pieces))
  chains = merge(edit pieces, chains, kept)
  if chains > 1 and census.records.any(record => not record.dropped.is_empty()) {
    dropped = parallel.filled_by(space.share_count(), first => {
      var linker = Linker { joined: UnionFind(), links: [], probe: Probe(space, radius) }
      for a in first..cores.size by space.share_count() {
        if cores[a] == 0 { continue }
        for b in census.records[a].dropped.iter() { linker.link_tiles(space, pieces, a, b) }
      }

      linker.links
    })

    chains = merge(edit pieces, chains, dropped)
  }

  (pieces, chains)
}

// Two chains that turn out to be one.
type Link = (Size, Size)

// Numbers the chains afresh, and returns how many there now are. A tile is left with one piece for
// each of its chains.
fn merge(edit pieces: [List<Piece>], chains: Size, links: [List<Link>]) -> Size {
  var joined = UnionFind()
  for found in links {
    for (a, b) in found { _ = joined.union(a, b) }
  }

  var numbers = List<Size?>.filled(chains, none), count: Size = 0
  renumbered = List<Size>.filled_by(chains, chain => {
    root = joined.find(chain)
    if numbers[root] is some(number) { return number }
    numbers[root] = count
    count += 1
    count - 1
  })

  pieces.parallel_each((_, edit own) => {
    var size: Size = 0
    for at in 0..own.size {
      piece = Piece { lanes: own[at].lanes, chain: renumbered[own[at].chain] }
      if own[..size].find_where(earlier => earlier.chain == piece.chain) is some(earlier) {
        own[earlier].lanes |= piece.lanes
      } else {
        own[size] = piece
        size += 1
      }
    }

    own.truncate(size)
  })

  count
}

// The pieces' chains are left for the caller to number.
simd fn own_pieces(record: Record, t: Size, cores: u64) -> List<Piece> {
  var pieces = List<Piece>(), alone = cores
  if record.blocks.first() is some(block) and block.other == t {
    each_lane(block.rows & cores, row => {
      neighbors = record.neighbors(block, row)
      if neighbors & cores == 0 { return }

      var joined = (neighbors & cores) | bit(row)
      for at in reverse 0..pieces.size {
        if pieces[at].lanes & joined != 0 { joined |= pieces.swap_remove(at).lanes }
      }

      pieces.push(Piece { lanes: joined, chain: 0 })
      alone &= ~joined
    })
  }

  each_lane(alone, lane => pieces.push(Piece { lanes: bit(lane), chain: 0 }))
  pieces
}

simd fn kept_links(record: Record, t: Size, pieces: [List<Piece>]) -> List<Link> {
  var links = List<Link>()
  for block in record.blocks {
    if block.other == t or pieces[block.other].is_empty() { continue }

    for piece in pieces[t] {
      if piece.lanes & block.rows == 0 { continue }

      var reached: u64 = 0
      each_lane(block.rows & piece.lanes, row => { reached |= record.neighbors(block, row) })
      for other in pieces[block.other] {
        if other.lanes & reached != 0 { links.push((piece.chain, other.chain)) }
      }
    }
  }

  links
}

// One share's work on the dropped pairs of tiles. `links` only has those that joined two sets, so
// there are fewer of them than chains.
type Linker { joined: UnionFind, links: List<Link>, probe: Probe }

// With more points than this to join, it's quicker to compare two tiles whole.
const few_outsiders = 8

fn Linker.link_tiles(edit self, space: Space, pieces: [List<Piece>], a: Size, b: Size) {
  largest = pieces[b].max_by(piece => piece.lanes.count_ones()) else return

  // A pair can only join two sets if one of its points is outside this one.
  root = @joined.find(largest.chain)
  outside_a = @lanes_outside(pieces[a], root)
  outside_b = @lanes_outside(pieces[b], root)
  if outside_b.count_ones() <= few_outsiders {
    @link_lanes(space, pieces, a, outside_a, b)
    @link_lanes(space, pieces, b, outside_b, a)
  } else {
    @link_lanes(space, pieces, a, space.tiles[a].present, b)
  }
}

fn Linker.lanes_outside(edit self, pieces: [Piece], root: Size) -> u64 {
  var outside: u64 = 0
  for piece in pieces {
    if @joined.find(piece.chain) != root { outside |= piece.lanes }
  }

  outside
}

fn Linker.link_lanes(edit self, space: Space, pieces: [List<Piece>], a: Size, rows: u64, b: Size) {
  if rows == 0 { return }

  matched = @probe.run(space, a, rows, b)
  for piece in pieces[a] {
    var reached: u64 = 0
    each_lane(matched & piece.lanes, row => { reached |= @probe.neighbors(row) })
    for other in pieces[b] {
      if other.lanes & reached != 0 and @joined.union(piece.chain, other.chain) {
        @links.push((piece.chain, other.chain))
      }
    }
  }
}
