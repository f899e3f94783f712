// Gives each edge point the chain of its nearest core point. Nearly always, all of its core
// neighbors are in one chain, and no distance has to be measured.

import masks
import parallel
import ./census { Block, Census, Record, other_rows_are_empty, sees }
import ./cloud { Distance }
import ./links { Piece, Truth, chain_at, chain_of, fit, is_tidy }
import ./probe { Probe, is_exact, order_is_exact }
import ./rules
import ./space { Space, nearness_is_mutual }
import ./tile { Lane, bit, each_lane, lanes, shared_lane }

part edges/contacts, edges/settling, proofs/edges

// Each lane's chain, counting from 1, or `no_chain` for a stray.
pub type Chains = [u32; lanes]
pub const no_chain = u32(0)

pub spec fn is_core(truth: Truth, t: Int, lane: Int) -> Bool {
  has_bit(truth.cores.get(t) else 0, lane)
}

// A lane that isn't core has a core neighbor in lane j of tile b.
pub spec fn touches(truth: Truth, home: Int, lane: Int, b: Int, j: Int) -> Bool {
  truth.space.are_near(truth.radius, home, lane, b, j)
    and is_core(truth, b, j)
    and not is_core(truth, home, lane)
}

pub spec fn is_touched(truth: Truth, home: Int, lane: Int) -> Bool {
  any b in 0..truth.space.tiles.size {
    any j in 0..lanes { touches(truth, home, lane, b, j) }
  }
}

pub spec fn is_nearest(truth: Truth, ids: [Int], home: Int, lane: Int, b: Int, j: Int) -> Bool {
  space = truth.space
  touches(truth, home, lane, b, j) and every c in 0..space.tiles.size {
    every k in 0..lanes {
      if touches(truth, home, lane, c, k) and (c != b or k != j) {
        rules.is_nearer(
          space.cloud,
          ids,
          space.point(home, lane),
          space.point(b, j),
          space.point(c, k),
        )
      }
    }
  }
}

pub spec fn follows_nearest(
  truth: Truth,
  ids: [Int],
  pieces: [List<Piece>],
  home: Int,
  lane: Int,
  chain: u32,
) -> Bool {
  every b in 0..truth.space.tiles.size {
    every j in 0..lanes {
      if is_nearest(truth, ids, home, lane, b, j) { chain == chain_at(pieces, b, j) + 1 }
    }
  }
}

// A core point keeps its chain, an edge point has its nearest core point's, and a stray has none.
pub spec fn is_attached(
  truth: Truth,
  ids: [Int],
  pieces: [List<Piece>],
  home: Int,
  lane: Int,
  chain: u32,
) -> Bool {
  opaque

  if is_core(truth, home, lane) {
    chain == chain_at(pieces, home, lane) + 1
  } else {
    (chain != no_chain) == is_touched(truth, home, lane)
      and follows_nearest(truth, ids, pieces, home, lane, chain)
  }
}

// Returns the chains of each tile's points, core or not. The lower ID wins a tie.
pub fn attach(
  space: Space,
  ids: [Int],
  census: Census,
  cores: [u64],
  pieces: [List<Piece>],
  radius: F64,
  truth: ProofOnly<Truth>,
) -> List<Chains> {
  spec is_sound = is_of(truth, space, radius, cores)
    and census.has_records(space, radius)
    and census.has_counts(space, radius)
  proved require fit(pieces, cores, 1 << 57), census.records.size == cores.size
  claim result.size == cores.size
  claim every t, chains in result {
    every lane in 0..lanes {
      if has_bit(cores[t], lane) { chains[lane] != no_chain }
    }
  }

  claim if is_sound {
    every t, chains in result {
      every lane in 0..lanes { is_attached(truth, ids, pieces, t, lane, chains[lane]) }
    }
  }

  referrals = Referrals(census, cores)
  parallel.filled_by(cores.size, home => {
    contacts = contacts_of(space, census, cores, referrals, home, radius, truth)
    settle(space, ids, pieces, home, contacts, truth)
  })
}
