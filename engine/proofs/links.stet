// The words that the proof of `join` uses along the way.

part of links

// No lane is in two pieces.
spec fn are_apart(own: [Piece]) -> Bool {
  every x, piece in own {
    every y, other in own {
      every lane in 0..lanes {
        x == y or not (has_bit(piece.lanes, lane) and has_bit(other.lanes, lane))
      }
    }
  }
}

spec fn are_together(own: [Piece], i: Int, j: Int) -> Bool {
  any piece in own { has_bit(piece.lanes, i) and has_bit(piece.lanes, j) }
}

spec fn Truth.is_one_color(self, t: Int, mask: u64, color: Int) -> Bool {
  every lane in 0..lanes {
    if has_bit(mask, lane) { @color(t, lane) == color }
  }
}

spec fn Truth.color_of(self, t: Int, piece: Piece) -> Int {
  @color(t, masks.first_set_bit(piece.lanes))
}

spec fn Truth.have_one_color_each(self, t: Int, own: [Piece]) -> Bool {
  every piece in own {
    every i in 0..lanes {
      every j in 0..lanes {
        if has_bit(piece.lanes, i) and has_bit(piece.lanes, j) { @color(t, i) == @color(t, j) }
      }
    }
  }
}

// The pieces are what the tile's own block makes of its core points.
spec fn Truth.are_own_pieces(self, t: Int, own: [Piece]) -> Bool {
  @have_one_color_each(t, own) and every i in 0..lanes {
    every j in 0..lanes {
      if @are_linked(t, i, t, j) { are_together(own, i, j) }
    }
  }
}

// Each link is between two chains that have the same number, or the same tint.
spec fn respects(numbers: [Int], links: [Link]) -> Bool {
  every link in links { numbers.get(link.0) == numbers.get(link.1) }
}

spec fn has_link(links: [Link], x: Int, y: Int) -> Bool {
  any link in links { link.0 == x and link.1 == y }
}

// A chain's tint is the color of all of its points.
spec fn Truth.is_tile_tinted(self, t: Int, own: [Piece], tints: [Int]) -> Bool {
  every lane in 0..lanes {
    if chain_of(own, lane) >= 0 { tints.get(chain_of(own, lane)) == @color(t, lane) }
  }
}

spec fn Truth.is_tinted(self, pieces: [List<Piece>], tints: [Int]) -> Bool {
  every t, own in pieces { @is_tile_tinted(t, own, tints) }
}

// Core neighbors in two tiles are in one chain.
spec fn Truth.are_joined(self, pieces: [List<Piece>], a: Int, b: Int) -> Bool {
  every i in 0..lanes {
    every j in 0..lanes {
      if @are_linked(a, i, b, j) { chain_at(pieces, a, i) == chain_at(pieces, b, j) }
    }
  }
}

// They will be, once the chains get these numbers.
spec fn Truth.would_be_joined(self, pieces: [List<Piece>], numbers: [Int], a: Int, b: Int) -> Bool {
  every i in 0..lanes {
    every j in 0..lanes {
      if @are_linked(a, i, b, j) {
        numbers.get(chain_at(pieces, a, i)) == numbers.get(chain_at(pieces, b, j))
      }
    }
  }
}

// They have a link.
spec fn Truth.have_links(
  self,
  pieces: [List<Piece>],
  links: [Link],
  a: Int,
  rows: u64,
  b: Int,
) -> Bool {
  every i in 0..lanes {
    every j in 0..lanes {
      if has_bit(rows, i) and @are_linked(a, i, b, j) {
        has_link(links, chain_at(pieces, a, i), chain_at(pieces, b, j))
      }
    }
  }
}

// They're in one set.
spec fn Truth.are_united(
  self,
  pieces: [List<Piece>],
  sets: UnionFind,
  a: Int,
  rows: u64,
  b: Int,
) -> Bool {
  every i in 0..lanes {
    every j in 0..lanes {
      if has_bit(rows, i) and @are_linked(a, i, b, j) {
        are_in_one_set(sets, chain_at(pieces, a, i), chain_at(pieces, b, j))
      }
    }
  }
}

spec fn are_in_one_set(sets: UnionFind, x: Int, y: Int) -> Bool {
  sets.smallest_in_set(x) == sets.smallest_in_set(y)
}

spec fn only_grew(before: UnionFind, after: UnionFind) -> Bool {
  every x: Int {
    every y: Int {
      if are_in_one_set(before, x, y) { are_in_one_set(after, x, y) }
    }
  }
}

// Each set's chains have the same number.
spec fn follows(numbers: [Int], sets: UnionFind) -> Bool {
  every chain: Int {
    numbers.get(sets.smallest_in_set(chain)) == numbers.get(chain)
  }
}

spec fn is_relabeled(before: [Piece], after: [Piece], numbers: [Size]) -> Bool {
  is_tidy(after)
    and (every piece in after { numbers.has(piece.chain) })
    and every lane in 0..lanes {
      if chain_of(before, lane) < 0 {
        chain_of(after, lane) < 0
      } else {
        numbers.get(chain_of(before, lane)) == chain_of(after, lane)
      }
    }
}

// Each of the lanes is in one piece, and no other lane is in any.
spec fn divide(own: [Piece], mask: u64) -> Bool {
  are_apart(own) and every lane in 0..lanes { are_together(own, lane, lane) == has_bit(mask, lane) }
}

spec fn Truth.is_joined_within(self, t: Int, own: [Piece]) -> Bool {
  every i in 0..lanes {
    every j in 0..lanes {
      if @are_linked(t, i, t, j) { chain_of(own, i) == chain_of(own, j) }
    }
  }
}

spec fn Truth.is_of(self, space: Space, radius: F64) -> Bool {
  identical(@space, space) and identical(@radius, radius) and is_exact(space, radius)
}

spec fn Truth.suits(self, pieces: [List<Piece>], chains: ChainSet) -> Bool {
  @is_colored() and fit(pieces, @cores, chains.count) and @is_tinted(pieces, chains.tints)
}

spec fn Linker.is_sound(
  self,
  space: Space,
  pieces: [List<Piece>],
  chains: ChainSet,
  truth: Truth,
) -> Bool {
  truth.is_of(space, @probe.reach.asked)
    and @probe.reach.suits(space)
    and truth.suits(pieces, chains)
    and respects(chains.tints, @joins.links)
}

spec fn Truth.have_kept_links(
  self,
  record: Record,
  pieces: [List<Piece>],
  links: [Link],
  t: Int,
) -> Bool {
  every block in record.blocks {
    block.other == t or @have_links(pieces, links, t, u64.max_value(), block.other)
  }
}

// The pieces that are reached have this chain's tint.
spec fn match_tint(others: [Piece], reached: u64, tints: [Int], chain: Int) -> Bool {
  every other in others {
    every j in 0..lanes {
      if has_bit(other.lanes, j) and has_bit(reached, j) {
        tints.get(other.chain) == tints.get(chain)
      }
    }
  }
}

proof fn reached_match(
  truth: Truth,
  pieces: [List<Piece>],
  chains: ChainSet,
  a: Int,
  at: Int,
  b: Int,
  reached: u64,
) {
  require truth.suits(pieces, chains), 0 <= a < pieces.size, 0 <= at < pieces[a].size
  require every j in 0..lanes {
    if has_bit(reached, j) {
      any i in 0..lanes {
        has_bit(pieces[a][at].lanes, i) and truth.space.are_near(truth.radius, a, i, b, j)
      }
    }
  }

  claim if 0 <= b < pieces.size {
    match_tint(pieces[b], reached, chains.tints, pieces[a][at].chain)
  }
}

proof fn numbered_are_chains(truth: Truth, t: Int, before: [Piece], after: [Piece], tints: [Int]) {
  require 0 <= t < truth.cores.size, divide(before, truth.cores[t]), after.size == before.size
  require every at, piece in after {
    piece.lanes == before[at].lanes and piece.chain == tints.size + at
  }

  claim fit_tile(after, truth.cores[t], tints.size + after.size)
  claim if truth.are_own_pieces(t, before) {
    truth.is_tile_tinted(t, after, tints + before.map(piece => truth.color_of(t, piece)))
      and truth.is_joined_within(t, after)
  }
}

proof fn kept_are_joined(
  truth: Truth,
  record: Record,
  pieces: [List<Piece>],
  links: [Link],
  numbers: [Size],
  a: Int,
  b: Int,
) {
  require 0 <= b <= a,
    record.covers(truth.space, truth.radius, a, b),
    truth.are_joined(pieces, a, a)
  require truth.have_kept_links(record, pieces, links, a), respects(numbers, links)
  claim b < a and record.dropped.has(b) or truth.would_be_joined(pieces, numbers, a, b)
}

proof fn numbers_are_given(
  truth: Truth,
  before: [List<Piece>],
  after: [List<Piece>],
  numbers: [Size],
  a: Int,
  b: Int,
) {
  require before.size == after.size, every t, own in after { is_relabeled(before[t], own, numbers) }
  require 0 <= a < after.size, 0 <= b < after.size
  claim if truth.are_joined(before, a, b) or truth.would_be_joined(before, numbers, a, b) {
    truth.are_joined(after, a, b)
  }
}

proof fn joined_are_chains(truth: Truth, pieces: [List<Piece>], count: Int, tints: [Int]) {
  require fit(pieces, truth.cores, count), truth.is_tinted(pieces, tints)
  require count <= 1 or every a in 0..pieces.size {
    every b in 0..a + 1 { truth.are_joined(pieces, a, b) }
  }

  claim truth.are_chains(pieces)

  prove every a in 0..pieces.size {
    every b in 0..pieces.size { truth.are_joined(pieces, a, b) }
  } by {
    nearness_is_mutual(truth.space, truth.radius, a, b)
  }
}

proof fn next_in_share(a: Int, shares: Int) {
  require a >= 0, shares > 0
  claim (a + shares) % shares == a % shares
  claim every between in a + 1..a + shares { between % shares != a % shares }
}

// Any numbers that respect the links join the dropped pairs of tiles in one share.
spec fn Truth.cover_share(
  self,
  census: Census,
  pieces: [List<Piece>],
  links: [Link],
  first: Int,
  shares: Int,
) -> Bool {
  opaque

  shares > 0 and every numbers: List<Size> {
    if respects(numbers, links) {
      every a, record in census.records {
        every b in 0..a {
          if a % shares == first and record.dropped.has(b) {
            @would_be_joined(pieces, numbers, a, b)
          }
        }
      }
    }
  }
}

proof fn share_is_joined(
  truth: Truth,
  census: Census,
  pieces: [List<Piece>],
  links: [Link],
  shares: Int,
  numbers: List<Size>,
  a: Int,
  b: Int,
) {
  require shares > 0, 0 <= a < census.records.size, b >= 0
  require truth.cover_share(census, pieces, links, a % shares, shares), respects(numbers, links)
  claim if b < a and census.records[a].dropped.has(b) {
    truth.would_be_joined(pieces, numbers, a, b)
  }
}

// The lanes that aren't outside are in the root's set.
spec fn are_inside(own: [Piece], outside: u64, sets: UnionFind, root: Int) -> Bool {
  every lane in 0..lanes {
    chain_of(own, lane) < 0
      or has_bit(outside, lane)
      or sets.smallest_in_set(chain_of(own, lane)) == root
  }
}

proof fn both_sides_unite(
  truth: Truth,
  pieces: [List<Piece>],
  count: Int,
  a: Int,
  outside_a: u64,
  b: Int,
  outside_b: u64,
  root: Int,
  first: UnionFind,
  second: UnionFind,
  third: UnionFind,
) {
  require fit(pieces, truth.cores, count), 0 <= a < pieces.size, 0 <= b < pieces.size
  require are_inside(pieces[a], outside_a, first, root),
    are_inside(pieces[b], outside_b, first, root)
  require only_grew(first, second), only_grew(second, third)
  require truth.are_united(pieces, second, a, outside_a, b),
    truth.are_united(pieces, third, b, outside_b, a)
  claim truth.are_united(pieces, third, a, u64.max_value(), b)

  nearness_is_mutual(truth.space, truth.radius, a, b)
  prove every i in 0..lanes {
    every j in 0..lanes {
      if truth.are_linked(a, i, b, j) {
        are_in_one_set(third, chain_of(pieces[a], i), chain_of(pieces[b], j))
      }
    }
  } by {
    prove truth.are_linked(b, j, a, i)
      and chain_of(pieces[a], i) >= 0
      and chain_of(pieces[b], j) >= 0
  }
}

proof fn growth_adds_up(first: UnionFind, second: UnionFind, third: UnionFind) {
  require first.has_same_roots(second) or second.has_same_roots(first) or only_grew(first, second),
    only_grew(second, third)
  claim only_grew(first, third)
}

proof fn pieces_unite(
  truth: Truth,
  pieces: [List<Piece>],
  count: Int,
  sets: UnionFind,
  a: Int,
  rows: u64,
  b: Int,
) {
  require fit(pieces, truth.cores, count), 0 <= a < pieces.size
  require every piece in pieces[a] { truth.are_united(pieces, sets, a, rows & piece.lanes, b) }
  claim truth.are_united(pieces, sets, a, rows, b)

  prove every i in 0..lanes {
    every j in 0..lanes {
      if has_bit(rows, i) and truth.are_linked(a, i, b, j) {
        are_in_one_set(sets, chain_at(pieces, a, i), chain_at(pieces, b, j))
      }
    }
  } by {
    prove chain_of(pieces[a], i) >= 0
  }
}

proof fn united_cover_share(
  truth: Truth,
  census: Census,
  pieces: [List<Piece>],
  joins: Joins,
  first: Int,
  shares: Int,
) {
  require shares > 0
  require every a, record in census.records {
    every b in 0..a {
      if a % shares == first and record.dropped.has(b) {
        truth.are_united(pieces, joins.sets, a, u64.max_value(), b)
      }
    }
  }

  claim truth.cover_share(census, pieces, joins.links, first, shares)
}

spec fn Truth.are_joined_or_dropped(self, census: Census, pieces: [List<Piece>]) -> Bool {
  every a, record in census.records {
    every b in 0..a + 1 { b < a and record.dropped.has(b) or @are_joined(pieces, a, b) }
  }
}

proof fn all_kept_are_joined(
  truth: Truth,
  census: Census,
  before: [List<Piece>],
  after: [List<Piece>],
  kept: [List<Link>],
  numbers: List<Size>,
) {
  require before.size == after.size, kept.size == after.size, census.records.size == after.size
  require census.has_records(truth.space, truth.radius),
    every t, own in after { is_relabeled(before[t], own, numbers) }
  require every t, found in kept {
    truth.are_joined(before, t, t)
      and respects(numbers, found)
      and truth.have_kept_links(census.records[t], before, found, t)
  }

  claim truth.are_joined_or_dropped(census, after)

  prove every a, record in census.records {
    every b in 0..a + 1 {
      b < a and record.dropped.has(b) or truth.are_joined(after, a, b)
    }
  } by {
    kept_are_joined(truth, record, before, kept[a], numbers, a, b)
    numbers_are_given(truth, before, after, numbers, a, b)
  }
}

proof fn all_dropped_are_joined(
  truth: Truth,
  census: Census,
  before: [List<Piece>],
  after: [List<Piece>],
  dropped: [List<Link>],
  numbers: List<Size>,
) {
  require before.size == after.size, census.records.size == after.size, dropped.size > 0
  require truth.are_joined_or_dropped(census, before),
    every t, own in after { is_relabeled(before[t], own, numbers) }
  require every first, found in dropped {
    respects(numbers, found) and truth.cover_share(census, before, found, first, dropped.size)
  }

  claim every a in 0..after.size {
    every b in 0..a + 1 { truth.are_joined(after, a, b) }
  } by {
    share_is_joined(truth, census, before, dropped[a % dropped.size], dropped.size, numbers, a, b)
    numbers_are_given(truth, before, after, numbers, a, b)
  }
}
