// From tiles and lanes, which the passes' claims are about, to points, which the rules are about.

part of chains

spec fn colors(question: Question) -> [Size] {
  opaque

  claim result.size == question.cloud.size
    and every p, color in result { color == question.first_joined(p) }

  range_list(0, question.cloud.size).map(p => question.first_joined(p))
}

spec fn is_about(truth: Truth, question: Question) -> Bool {
  identical(truth.space.cloud, question.cloud)
    and identical(truth.radius, question.radius)
    and truth.colors == colors(question)
    and truth.cores.size == truth.space.tiles.size
}

spec fn has_cores(truth: Truth, question: Question) -> Bool {
  opaque

  every t in 0..truth.cores.size {
    every lane in 0..lanes {
      is_core(truth, t, lane) == question.is_core(truth.space.point(t, lane))
    }
  }
}

// Two lanes say what their points do.
proof fn lanes_are_points(question: Question, truth: Truth, a: Int, i: Int, b: Int, j: Int) {
  spec p = truth.space.point(a, i)
  spec q = truth.space.point(b, j)

  require is_about(truth, question), has_cores(truth, question)
  require 0 <= a < truth.cores.size, 0 <= b < truth.cores.size, 0 <= i < lanes, 0 <= j < lanes

  claim p < question.cloud.size
    and q < question.cloud.size
    and if p >= 0 { (p == q) == (a == b and i == j) }
  claim is_core(truth, a, i) == question.is_core(p) and is_core(truth, b, j) == question.is_core(q)
  claim truth.are_linked(a, i, b, j) == question.are_linked(p, q)
  claim touches(truth, a, i, b, j)
    == (p >= 0 and not question.is_core(p) and question.is_core_neighbor(p, q))
  claim if p >= 0 { truth.color(a, i) == question.first_joined(p) }
  claim if q >= 0 { truth.color(b, j) == question.first_joined(q) }
}

proof fn links_keep_colors(question: Question, truth: Truth) {
  require is_about(truth, question), has_cores(truth, question)
  claim truth.is_colored()

  prove every a in 0..truth.cores.size {
    every b in 0..truth.cores.size {
      every i in 0..lanes {
        every j in 0..lanes {
          if truth.are_linked(a, i, b, j) { truth.color(a, i) == truth.color(b, j) }
        }
      }
    }
  } by {
    rules.first_tells_joined(question, truth.space.point(a, i), truth.space.point(b, j))
  }
}

spec fn tile_of(truth: Truth, p: Int) -> Int { (truth.space.slots.get(p) else 0) / lanes }

spec fn lane_of(truth: Truth, p: Int) -> Int { (truth.space.slots.get(p) else 0) % lanes }

// All that's known once the passes are done.
spec fn is_done(
  question: Question,
  truth: Truth,
  pieces: [List<Piece>],
  count: Int,
  chains: [Chains],
) -> Bool {
  opaque

  is_about(truth, question)
    and has_cores(truth, question)
    and fit(pieces, truth.cores, count)
    and truth.are_chains(pieces)
    and chains.size == pieces.size
    and every t, tile in chains {
      every lane in 0..lanes {
        is_attached(truth, question.ids, pieces, t, lane, tile[lane])
      }
    }
}

proof fn point_is_placed(
  question: Question,
  truth: Truth,
  pieces: [List<Piece>],
  count: Int,
  chains: [Chains],
  p: Int,
) {
  spec t = tile_of(truth, p)
  spec lane = lane_of(truth, p)

  require is_done(question, truth, pieces, count, chains), 0 <= p < question.cloud.size

  claim is_about(truth, question) and has_cores(truth, question)
  claim 0 <= t < truth.cores.size and 0 <= lane < lanes and truth.space.point(t, lane) == p
  claim if is_core(truth, t, lane) {
    by_point(truth.space, chains)[p] == chain_at(pieces, t, lane) + 1
      and chain_at(pieces, t, lane) >= 0
  } else {
    (by_point(truth.space, chains)[p] != no_chain) == is_touched(truth, t, lane)
      and edges.follows_nearest(
        truth,
        question.ids,
        pieces,
        t,
        lane,
        by_point(truth.space, chains)[p],
      )
  }
}

proof fn two_points_are_right(
  question: Question,
  truth: Truth,
  pieces: [List<Piece>],
  count: Int,
  chains: [Chains],
  p: Int,
  q: Int,
) {
  spec found = by_point(truth.space, chains)

  require is_done(question, truth, pieces, count, chains),
    0 <= p < question.cloud.size,
    0 <= q < question.cloud.size

  claim found.size == question.cloud.size
  claim if question.are_linked(p, q) { found[p] == found[q] }
  claim if question.is_core(p) and question.is_core(q) and found[p] == found[q] {
    question.are_joined(p, q)
  }

  claim if question.is_core(p) or question.is_core_neighbor(p, q) { found[p] != no_chain }
  claim if not question.is_core(p) and question.is_nearest_core(p, q) { found[p] == found[q] }

  (a, i, b, j) = (tile_of(truth, p), lane_of(truth, p), tile_of(truth, q), lane_of(truth, q))
  point_is_placed(question, truth, pieces, count, chains, p)
  point_is_placed(question, truth, pieces, count, chains, q)
  lanes_are_points(question, truth, a, i, b, j)
  rules.first_tells_joined(question, p, q)

  if not question.is_core(p) and question.is_nearest_core(p, q) {
    nearest_point_is_nearest_lane(question, truth, a, i, b, j)
  }
}

proof fn nearest_point_is_nearest_lane(
  question: Question,
  truth: Truth,
  a: Int,
  i: Int,
  b: Int,
  j: Int,
) {
  spec p = truth.space.point(a, i)
  spec q = truth.space.point(b, j)

  require is_about(truth, question), has_cores(truth, question)
  require 0 <= a < truth.cores.size, 0 <= b < truth.cores.size, 0 <= i < lanes, 0 <= j < lanes
  require p >= 0, not question.is_core(p), question.is_nearest_core(p, q)

  claim is_nearest(truth, question.ids, a, i, b, j)
}

proof fn strays_have_no_chain(
  question: Question,
  truth: Truth,
  pieces: [List<Piece>],
  count: Int,
  chains: [Chains],
  p: Int,
) {
  require is_done(question, truth, pieces, count, chains), 0 <= p < question.cloud.size
  claim question.is_core(p)
    or question.has_core_neighbor(p)
    or by_point(truth.space, chains).get(p) == no_chain

  point_is_placed(question, truth, pieces, count, chains, p)
}

proof fn attached_are_right(
  question: Question,
  truth: Truth,
  pieces: [List<Piece>],
  count: Int,
  chains: [Chains],
) {
  spec found = by_point(truth.space, chains)
  spec size = question.cloud.size

  require is_done(question, truth, pieces, count, chains)

  claim are_right(question, found)

  prove every p in 0..size {
    every q in 0..size {
      (if question.are_linked(p, q) { found[p] == found[q] })
        and (if question.is_core(p) and question.is_core(q) and found[p] == found[q] {
          question.are_joined(p, q)
        })
        and (if question.is_core(p) or question.is_core_neighbor(p, q) { found[p] != no_chain })
        and (if not question.is_core(p) and question.is_nearest_core(p, q) { found[p] == found[q] })
    }
  } by {
    two_points_are_right(question, truth, pieces, count, chains, p, q)
  }

  prove every p in 0..size {
    question.is_core(p) or question.has_core_neighbor(p) or found[p] == no_chain
  } by {
    strays_have_no_chain(question, truth, pieces, count, chains, p)
  }

  prove every p in 0..size {
    every q in 0..size {
      if question.are_joined(p, q) { found[p] == found[q] }
    }
  } by {
    rules.joined_match(question, found, p, q)
  }
}
