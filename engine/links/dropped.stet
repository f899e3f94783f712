// Finds the links in the pairs of tiles that the census dropped, by comparing them again.

part of links

// Returns the links for one share of the pairs of tiles that the census dropped.
fn dropped_links(
  space: Space,
  census: Census,
  cores: [u64],
  radius: F64,
  pieces: [List<Piece>],
  first: Size,
  shares: Size,
  chains: ChainSet,
  truth: ProofOnly<Truth>,
) -> List<Link> {
  spec is_sound = truth.is_of(space, radius)
    and truth.cores == cores
    and truth.suits(pieces, chains)
    and census.records.size == cores.size
  require first < shares
  claim if is_sound { respects(chains.tints, result) }
  claim if is_sound { truth.cover_share(census, pieces, result, first, shares) }

  var linker = Linker { joins: Joins { sets: UnionFind(), links: [] }, probe: Probe(space, radius) }
  for a in first..cores.size by shares {
    invariant linker.probe.is_for(space, radius) and a % shares == first
    invariant if is_sound {
      every done in 0..min(a, cores.size) {
        every b in 0..done {
          if done % shares == first and census.records[done].dropped.has(b) {
            truth.are_united(pieces, linker.joins.sets, done, u64.max_value(), b)
          }
        }
      }
    }

    proof next_in_share(a, shares)
    if cores[a] == 0 { continue }

    dropped = census.records[a].dropped.list()
    spec before = linker.joins.sets
    for at, b in dropped {
      invariant linker.probe.is_for(space, radius) and only_grew(before, linker.joins.sets)
      invariant if is_sound { respects(chains.tints, linker.joins.links) }
      invariant if is_sound {
        every done in dropped[..at] {
          truth.are_united(pieces, linker.joins.sets, a, u64.max_value(), done)
        }
      }

      linker.link_tiles(space, pieces, a, b, chains, truth)
    }
  }

  proof if is_sound {
    united_cover_share(truth, census, pieces, linker.joins, first, shares)
  }

  linker.joins.links
}

// `links` only has those that joined two sets, so there are fewer of them than chains.
type Joins { sets: UnionFind, links: List<Link> }
  claim every numbers: List<Size> {
    if respects(numbers, @links) { follows(numbers, @sets) }
  }

inline fn Joins.add(edit self, a: Size, b: Size) {
  claim only_grew(old @sets, @sets) and are_in_one_set(@sets, a, b)
  claim @links == old @links or @links == old @links + [(a, b)]

  if @sets.union(a, b) { @links.push((a, b)) }
}

inline fn Joins.root(edit self, chain: Size) -> Size {
  claim result == @sets.smallest_in_set(chain)
    and @sets.has_same_roots(old @sets)
    and @links == old @links

  @sets.find(chain)
}

fn Joins.lanes_outside(edit self, pieces: [Piece], root: Size) -> u64 {
  claim @sets.has_same_roots(old @sets) and @links == old @links
  claim are_inside(pieces, result, @sets, root)

  var outside: u64 = 0
  for at, piece in pieces {
    invariant @sets.has_same_roots(old @sets) and @links == old @links
    invariant every done in pieces[..at] {
      every lane in 0..lanes {
        if has_bit(done.lanes, lane) {
          has_bit(outside, lane) or (old @sets).smallest_in_set(done.chain) == root
        }
      }
    }

    if @root(piece.chain) != root { outside |= piece.lanes }
  }

  outside
}

// One share's work on the dropped pairs of tiles.
type Linker { joins: Joins, probe: Probe }

// With more points than this to join, it's quicker to compare two tiles whole.
const few_outsiders = 8

fn Linker.link_tiles(
  edit self,
  space: Space,
  pieces: [List<Piece>],
  a: Size,
  b: Size,
  chains: ChainSet,
  truth: ProofOnly<Truth>,
) {
  spec is_sound = (old self).is_sound(space, pieces, chains, truth)
  claim identical(@probe.reach, old @probe.reach) and only_grew(old @joins.sets, @joins.sets)
  claim if is_sound {
    respects(chains.tints, @joins.links)
      and truth.are_united(pieces, @joins.sets, a, u64.max_value(), b)
  }

  largest = pieces[b].max_by(piece => piece.lanes.count_ones()) else return

  // A pair can only join two sets if one of its points is outside this one.
  root = @joins.root(largest.chain)
  outside_a = @joins.lanes_outside(pieces[a], root)
  outside_b = @joins.lanes_outside(pieces[b], root)
  spec first = @joins.sets
  prove are_inside(pieces[a], outside_a, first, root)
  if outside_b.count_ones() <= few_outsiders {
    @link_lanes(space, pieces, a, outside_a, b, chains, truth)
    spec second = @joins.sets
    @link_lanes(space, pieces, b, outside_b, a, chains, truth)
    proof growth_adds_up(first, second, @joins.sets)
    proof if is_sound {
      both_sides_unite(
        truth, pieces, chains.count, a, outside_a, b, outside_b, root, first, second, @joins.sets,
      )
    }
  } else {
    @link_lanes(space, pieces, a, u64.max_value(), b, chains, truth)
  }
}

fn Linker.link_lanes(
  edit self,
  space: Space,
  pieces: [List<Piece>],
  a: Size,
  rows: u64,
  b: Size,
  chains: ChainSet,
  truth: ProofOnly<Truth>,
) {
  spec is_sound = (old self).is_sound(space, pieces, chains, truth)
  claim identical(@probe.reach, old @probe.reach) and only_grew(old @joins.sets, @joins.sets)
  claim if is_sound {
    respects(chains.tints, @joins.links) and truth.are_united(pieces, @joins.sets, a, rows, b)
  }

  if rows == 0 { return }

  matched = @probe.run(space, a, rows, b)
  for at, piece in pieces[a] {
    invariant if is_sound {
      every done in pieces[a][..at] {
        truth.are_united(pieces, @joins.sets, a, rows & done.lanes, b)
      }
    }

    var reached: u64 = 0
    each_lane(matched & piece.lanes, row => {
      invariant every j in 0..lanes {
        has_bit(reached, j) == any i in 0..row {
          has_bit(piece.lanes, i) and has_bit(matched, i) and has_bit(@probe.masks[i], j)
        }
      }

      reached |= @probe.neighbors(row)
    })

    proof if is_sound { reached_match(truth, pieces, chains, a, at, b, reached) }
    @joins.add_reached(piece.chain, reached, pieces[b], chains)
  }

  proof if is_sound {
    pieces_unite(truth, pieces, chains.count, @joins.sets, a, rows, b)
  }
}

inline fn Joins.add_reached(
  edit self,
  chain: Size,
  reached: u64,
  others: [Piece],
  chains: ChainSet,
) {
  spec is_sound =
    respects(chains.tints, old @links) and match_tint(others, reached, chains.tints, chain)
  claim only_grew(old @sets, @sets)
  claim if is_sound { respects(chains.tints, @links) }
  claim every j in 0..lanes {
    if has_bit(reached, j) and chain_of(others, j) >= 0 {
      are_in_one_set(@sets, chain, chain_of(others, j))
    }
  }

  for at, other in others {
    invariant every done in others[..at] {
      every j in 0..lanes {
        if has_bit(done.lanes, j) and has_bit(reached, j) {
          are_in_one_set(@sets, chain, done.chain)
        }
      }
    }

    if other.lanes & reached != 0 { @add(chain, other.chain) }
  }
}
