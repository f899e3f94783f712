// Runs the three passes of a clustering, and says what they find in the words of the rules.

import ./census { Census, Counts }
import ./edges { Chains, is_attached, is_core, is_nearest, is_touched, no_chain, touches }
import ./links { Piece, Truth, chain_at, fit }
import ./probe { is_exact }
import ./rules { Question }
import ./space { Space }
import ./tile { lanes }

part proofs/chains

// Each lane's neighbor count and chain. The chains go up to `chain_count`.
pub data Found { counts: List<Counts>, chains: List<Chains>, chain_count: Size }

// What some tiles' lanes hold, in the order of their points.
pub spec fn by_point(space: Space, numbers: [[u32; lanes]]) -> [u32] {
  opaque

  claim result.size == space.slots.size
  claim every point, slot in space.slots {
    if slot / lanes < numbers.size { result[point] == numbers[slot / lanes][slot % lanes] }
  }

  space.slots.map(slot => if slot / lanes < numbers.size {
    numbers[slot / lanes][slot % lanes]
  } else {
    0
  })
}

// Each point has the chain that the rules give it.
pub spec fn are_right(question: Question, chains: [u32]) -> Bool {
  chains.size == question.cloud.size and every p, chain in chains {
    (chain != no_chain) == (question.is_core(p) or question.has_core_neighbor(p))
      and every q, other in chains {
        (if question.is_core(p) and question.is_core(q) {
          (chain == other) == question.are_joined(p, q)
        }) and if not question.is_core(p) and question.is_nearest_core(p, q) { chain == other }
      }
  }
}

pub fn find(space: Space, ids: [Int], radius: F64, min_points: Int) -> Found {
  spec question = Question { cloud: space.cloud, ids, radius, min_points }
  spec is_sound = is_exact(space, radius)
  require min_points >= 1
  claim result.counts.size == space.tiles.size and result.chains.size == space.tiles.size
  claim every point, count in by_point(space, result.counts) {
    if count >= min_points { by_point(space, result.chains)[point] != no_chain }
  }

  claim if is_sound {
    every point, count in by_point(space, result.counts) {
      count == rules.neighbor_count(space.cloud, radius, point)
    }
  }

  claim if is_sound { are_right(question, by_point(space, result.chains)) }

  census = Census(space, radius)
  cores = census.lanes_with_at_least(space, min_points)
  truth: ProofOnly<Truth> = proof_only(Truth { space, radius, cores, colors: colors(question) })
  proof if is_sound { links_keep_colors(question, truth) }

  (pieces, chain_count) = links.join(space, census, cores, radius, truth)
  chains = edges.attach(space, ids, census, cores, pieces, radius, truth)
  proof if is_sound {
    attached_are_right(question, truth, pieces, chain_count, chains)
  }

  Found { counts: census.into_counts(), chains, chain_count }
}
