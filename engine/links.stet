// Joins core points that are neighbors.
//
// A tile's core points are first joined among themselves, into a few pieces or just one. Then only
// pieces have to be joined. The blocks that the census kept do most of that, so few of the pairs of
// tiles that it dropped are compared again.

import graph { UnionFind }
import masks
import parallel
import ./census { Block, Census, Record, other_rows_are_empty }
import ./probe { Probe, is_exact }
import ./space { Space, nearness_is_mutual }
import ./tile { bit, each_lane, lanes, shared_lane }

part links/dropped, links/kept, links/merging, proofs/links

// Some of a tile's core points. Two have the same `chain` exactly when core neighbors join them.
pub data Piece { lanes: u64, chain: Size }

// A lane's chain, or -1 if it's in no piece.
pub spec fn chain_of(own: [Piece], lane: Int) -> Int {
  opaque

  claim result >= -1
  claim if result < 0 {
    every piece in own { not has_bit(piece.lanes, lane) }
  } else {
    any piece in own { has_bit(piece.lanes, lane) and piece.chain == result }
  }

  if own.find_where(piece => has_bit(piece.lanes, lane)) is some(at) { own[at].chain } else { -1 }
}

pub spec fn chain_at(pieces: [List<Piece>], t: Int, lane: Int) -> Int {
  if 0 <= t < pieces.size { chain_of(pieces[t], lane) } else { -1 }
}

// No lane has two chains.
pub spec fn is_tidy(own: [Piece]) -> Bool {
  every piece in own {
    every lane in 0..lanes {
      if has_bit(piece.lanes, lane) { chain_of(own, lane) == piece.chain }
    }
  }
}

// The core points have chains, and no others do.
pub spec fn fit(pieces: [List<Piece>], cores: [u64], chains: Int) -> Bool {
  pieces.size == cores.size and every t, own in pieces { fit_tile(own, cores[t], chains) }
}

pub spec fn fit_tile(own: [Piece], cores: u64, chains: Int) -> Bool {
  is_tidy(own)
    and (every piece in own { piece.chain < chains })
    and every lane in 0..lanes { (chain_of(own, lane) >= 0) == has_bit(cores, lane) }
}

// What the proof of `join` is about. It takes any coloring of the points in which core neighbors
// match, and shows that no chain has two colors. So it joins nothing that it needn't.
pub spec data Truth { space: Space, radius: F64, cores: List<u64>, colors: List<Size> }

pub spec fn Truth.color(self, t: Int, lane: Int) -> Int {
  opaque

  claim 0 <= result <= 1 << 56

  @colors.get(@space.point(t, lane)) else 0
}

pub spec fn Truth.are_linked(self, a: Int, i: Int, b: Int, j: Int) -> Bool {
  @space.are_near(@radius, a, i, b, j)
    and has_bit(@cores.get(a) else 0, i)
    and has_bit(@cores.get(b) else 0, j)
}

pub spec fn Truth.is_colored(self) -> Bool {
  every a in 0..@cores.size {
    every b in 0..@cores.size {
      every i in 0..lanes {
        every j in 0..lanes {
          if @are_linked(a, i, b, j) { @color(a, i) == @color(b, j) }
        }
      }
    }
  }
}

pub spec fn Truth.are_chains(self, pieces: [List<Piece>]) -> Bool {
  every a in 0..pieces.size {
    every b in 0..pieces.size {
      every i in 0..lanes {
        every j in 0..lanes {
          spec is_same = chain_at(pieces, a, i) == chain_at(pieces, b, j)
          (is_same or not @are_linked(a, i, b, j))
            and if is_same and chain_at(pieces, a, i) >= 0 { @color(a, i) == @color(b, j) }
        }
      }
    }
  }
}

// Returns each tile's pieces, whose chains are numbered from zero, and the number of chains.
pub fn join(
  space: Space,
  census: Census,
  cores: [u64],
  radius: F64,
  truth: ProofOnly<Truth>,
) -> (List<List<Piece>>, Size) {
  spec is_sound =
    is_exact(space, radius) and census.has_records(space, radius) and truth.is_colored()
  proved require identical(truth.space, space),
    identical(truth.radius, radius),
    truth.cores == cores
  proved require census.records.size == cores.size, cores.size == space.tiles.size
  claim fit(result.0, cores, result.1)
  claim if is_sound { truth.are_chains(result.0) }

  var pieces =
    parallel.filled_by(cores.size, t => own_pieces(census.records[t], t, cores[t], truth))

  var chains = number(edit pieces, truth)
  prove if is_sound {
    truth.is_tinted(pieces, chains.tints)
      and every t in 0..cores.size { truth.are_joined(pieces, t, t) }
  }

  kept =
    parallel.filled_by(cores.size, t => kept_links(census.records[t], t, pieces, chains, truth))
  prove if is_sound {
    every t, found in kept {
      respects(chains.tints, found) and truth.have_kept_links(census.records[t], pieces, found, t)
    }
  }

  spec unmerged = pieces
  merger = merge(edit pieces, chains, kept, truth)
  chains = merger.chains
  proof if is_sound {
    all_kept_are_joined(truth, census, unmerged, pieces, kept, merger.numbers)
  }

  if chains.count > 1 and census.records.any(record => record.dropped.first_from(0) is not none) {
    shares = space.share_count()
    dropped = parallel.filled_by(
      shares,
      first => dropped_links(space, census, cores, radius, pieces, first, shares, chains, truth),
    )
    prove if is_sound {
      every first, found in dropped {
        respects(chains.tints, found) and truth.cover_share(census, pieces, found, first, shares)
      }
    }

    spec partly_merged = pieces
    last = merge(edit pieces, chains, dropped, truth)
    chains = last.chains
    proof if is_sound {
      all_dropped_are_joined(truth, census, partly_merged, pieces, dropped, last.numbers)
    }
  }

  proof if is_sound { joined_are_chains(truth, pieces, chains.count, chains.tints) }
  (pieces, chains.count)
}

// How many chains there are, and the color of each.
data ChainSet { count: Size, tints: ProofOnly<List<Int>> }

// Two chains that turn out to be one.
type Link = (Size, Size)
