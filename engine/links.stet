// Joins core points that are neighbors.
//
// A tile's core points are first joined among themselves, into a few pieces or just one. Then only
// pieces have to be joined. The blocks that the census kept do most of that, so few of the pairs of
// tiles that it dropped are compared again.

import graph { UnionFind }
import masks
import parallel
import ./census { Block, Census, Record, other_rows_are_empty }
import ./probe { Probe, is_exact }
import ./space { Space, nearness_is_mutual }
import ./tile { bit, each_lane, lanes, shared_lane }

part proofs/links

// Some of a tile's core points. Two have the same `chain` exactly when core neighbors join them.
pub data Piece { lanes: u64, chain: Size }

// A lane's chain, or -1 if it's in no piece.
pub spec fn chain_of(own: [Piece], lane: Int) -> Int {
  opaque

  claim result >= -1
  claim if result < 0 {
    every piece in own { not has_bit(piece.lanes, lane) }
  } else {
    any piece in own { has_bit(piece.lanes, lane) and piece.chain == result }
  }

  if own.find_where(piece => has_bit(piece.lanes, lane)) is some(at) { own[at].chain } else { -1 }
}

pub spec fn chain_at(pieces: [List<Piece>], t: Int, lane: Int) -> Int {
  if 0 <= t < pieces.size { chain_of(pieces[t], lane) } else { -1 }
}

// No lane has two chains.
pub spec fn is_tidy(own: [Piece]) -> Bool {
  every piece in own {
    every lane in 0..lanes {
      if has_bit(piece.lanes, lane) { chain_of(own, lane) == piece.chain }
    }
  }
}

// The core points have chains, and no others do.
pub spec fn fit(pieces: [List<Piece>], cores: [u64], chains: Int) -> Bool {
  pieces.size == cores.size and every t, own in pieces { fit_tile(own, cores[t], chains) }
}

pub spec fn fit_tile(own: [Piece], cores: u64, chains: Int) -> Bool {
  is_tidy(own)
    and (every piece in own { piece.chain < chains })
    and every lane in 0..lanes { (chain_of(own, lane) >= 0) == has_bit(cores, lane) }
}

// What the proof of `join` is about. It takes any coloring of the points in which core neighbors
// match, and shows that no chain has two colors. So it joins nothing that it needn't.
pub spec data Truth { space: Space, radius: F64, cores: List<u64>, colors: List<Size> }

pub spec fn Truth.color(self, t: Int, lane: Int) -> Int {
  opaque

  claim 0 <= result <= 1 << 56

  @colors.get(@space.point(t, lane)) else 0
}

pub spec fn Truth.are_linked(self, a: Int, i: Int, b: Int, j: Int) -> Bool {
  @space.are_near(@radius, a, i, b, j)
    and has_bit(@cores.get(a) else 0, i)
    and has_bit(@cores.get(b) else 0, j)
}

pub spec fn Truth.is_colored(self) -> Bool {
  every a in 0..@cores.size {
    every b in 0..@cores.size {
      every i in 0..lanes {
        every j in 0..lanes {
          if @are_linked(a, i, b, j) { @color(a, i) == @color(b, j) }
        }
      }
    }
  }
}

pub spec fn Truth.are_chains(self, pieces: [List<Piece>]) -> Bool {
  every a in 0..pieces.size {
    every b in 0..pieces.size {
      every i in 0..lanes {
        every j in 0..lanes {
          spec is_same = chain_at(pieces, a, i) == chain_at(pieces, b, j)
          (is_same or not @are_linked(a, i, b, j))
            and if is_same and chain_at(pieces, a, i) >= 0 { @color(a, i) == @color(b, j) }
        }
      }
    }
  }
}

// Returns each tile's pieces, whose chains are numbered from zero, and the number of chains.
pub fn join(
  space: Space,
  census: Census,
  cores: [u64],
  radius: F64,
  truth: ProofOnly<Truth>,
) -> (List<List<Piece>>, Size) {
  spec is_sound =
    is_exact(space, radius) and census.has_records(space, radius) and truth.is_colored()
  proved require identical(truth.space, space),
    identical(truth.radius, radius),
    truth.cores == cores
  proved require census.records.size == cores.size, cores.size == space.tiles.size
  claim fit(result.0, cores, result.1)
  claim if is_sound { truth.are_chains(result.0) }

  var pieces =
    parallel.filled_by(cores.size, t => own_pieces(census.records[t], t, cores[t], truth))

  var chains = number(edit pieces, truth)
  prove if is_sound {
    truth.is_tinted(pieces, chains.tints)
      and every t in 0..cores.size { truth.are_joined(pieces, t, t) }
  }

  kept =
    parallel.filled_by(cores.size, t => kept_links(census.records[t], t, pieces, chains, truth))
  prove if is_sound {
    every t, found in kept {
      respects(chains.tints, found) and truth.have_kept_links(census.records[t], pieces, found, t)
    }
  }

  spec unmerged = pieces
  merger = merge(edit pieces, chains, kept, truth)
  chains = merger.chains
  proof if is_sound {
    all_kept_are_joined(truth, census, unmerged, pieces, kept, merger.numbers)
  }

  if chains.count > 1 and census.records.any(record => record.dropped.first_from(0) is not none) {
    shares = space.share_count()
    dropped = parallel.filled_by(
      shares,
      first => dropped_links(space, census, cores, radius, pieces, first, shares, chains, truth),
    )
    prove if is_sound {
      every first, found in dropped {
        respects(chains.tints, found) and truth.cover_share(census, pieces, found, first, shares)
      }
    }

    spec partly_merged = pieces
    last = merge(edit pieces, chains, dropped, truth)
    chains = last.chains
    proof if is_sound {
      all_dropped_are_joined(truth, census, partly_merged, pieces, dropped, last.numbers)
    }
  }

  proof if is_sound { joined_are_chains(truth, pieces, chains.count, chains.tints) }
  (pieces, chains.count)
}

// How many chains there are, and the color of each.
data Chains { count: Size, tints: ProofOnly<List<Int>> }

// Two chains that turn out to be one.
type Link = (Size, Size)

// Makes each piece a chain of its own.
fn number(edit pieces: [List<Piece>], truth: ProofOnly<Truth>) -> Chains {
  spec were_right = every t, own in old pieces { truth.are_own_pieces(t, own) }
  proved require pieces.size == truth.cores.size
  proved require every t, own in pieces { divide(own, truth.cores[t]) }
  claim fit(pieces, truth.cores, result.count)
  claim if were_right {
    truth.is_tinted(pieces, result.tints)
      and every t in 0..pieces.size { truth.are_joined(pieces, t, t) }
  }

  var count: Size = 0
  spec var tints: List<Int> = []
  for t in 0..pieces.size {
    invariant tints.size == count and every tint in tints { 0 <= tint <= 1 << 56 }
    invariant every done in 0..t { fit_tile(pieces[done], truth.cores[done], count) }
    invariant if were_right {
      every done in 0..t {
        truth.is_tile_tinted(done, pieces[done], tints)
          and truth.is_joined_within(done, pieces[done])
      }
    }

    spec before = pieces[t]
    number_from(edit pieces[t], count)
    proof numbered_are_chains(truth, t, before, pieces[t], tints)
    spec tints = tints + before.map(piece => truth.color_of(t, piece))
    count += pieces[t].size
  }

  Chains { count, tints: proof_only(tints) }
}

inline fn number_from(edit own: [Piece], first: Size) {
  claim every at, piece in own {
    piece.lanes == (old own)[at].lanes and piece.chain == first + at
  }

  for at in 0..own.size { own[at].chain = first + at }
}

// The chains after a merge, and the one that each of the earlier ones became.
data Merger { chains: Chains, numbers: List<Size> }

// Numbers the chains afresh. A tile is left with one piece for each of its chains.
fn merge(
  edit pieces: [List<Piece>],
  chains: Chains,
  links: [List<Link>],
  truth: ProofOnly<Truth>,
) -> Merger {
  proved require fit(pieces, truth.cores, chains.count)
  claim fit(pieces, truth.cores, result.chains.count)
  claim every found in links { respects(result.numbers, found) }
  claim every t, own in pieces { is_relabeled((old pieces)[t], own, result.numbers) }
  claim if truth.is_tinted(old pieces, chains.tints)
      and every found in links { respects(chains.tints, found) } {
    truth.is_tinted(pieces, result.chains.tints)
  }

  merger = renumber(chains, links)
  pieces.parallel_each((t, edit own) => { relabel(edit own, merger.numbers) })

  merger
}

fn renumber(chains: Chains, links: [List<Link>]) -> Merger {
  spec are_sound = every found in links { respects(chains.tints, found) }
  claim result.numbers.size == chains.count
    and every number in result.numbers { number < result.chains.count }
  claim every found in links { respects(result.numbers, found) }
  claim if are_sound {
    every chain, number in result.numbers {
      result.chains.tints.get(number) == (chains.tints.get(chain) else 0)
    }
  }

  var sets = unite(chains, links)
  spec united = sets

  // A set's root is its lowest chain, so that has its number by the time that the others come.
  var numbers = List<Size>(), count: Size = 0
  spec var tints: List<Int> = []
  for chain in 0..chains.count {
    invariant numbers.size == chain and tints.size == count and sets.has_same_roots(united)
    invariant every done, number in numbers {
      number < count and numbers.get(united.smallest_in_set(done)) == number
    }

    root = sets.find(chain)
    if root < chain {
      numbers.push(numbers[root])
    } else {
      numbers.push(count)
      spec tints = tints + [chains.tints.get(chain) else 0]
      count += 1
    }
  }

  Merger { chains: Chains { count, tints: proof_only(tints) }, numbers }
}

fn unite(chains: Chains, links: [List<Link>]) -> UnionFind {
  spec are_sound = every found in links { respects(chains.tints, found) }
  claim every found in links {
    every link in found {
      link.0 < chains.count and link.1 < chains.count and are_in_one_set(result, link.0, link.1)
    }
  }

  claim if are_sound { follows(chains.tints, result) }

  var sets = UnionFind()
  for list, found in links {
    for at, (a, b) in found {
      invariant every earlier in links[..list] {
        every link in earlier {
          link.0 < chains.count and link.1 < chains.count and are_in_one_set(sets, link.0, link.1)
        }
      }

      invariant every link in found[..at] {
        link.0 < chains.count and link.1 < chains.count and are_in_one_set(sets, link.0, link.1)
      }

      invariant if are_sound { follows(chains.tints, sets) }

      if max(a, b) >= chains.count { panic("a link is between two chains") }
      _ = sets.union(a, b)
    }
  }

  sets
}

inline fn relabel(edit own: List<Piece>, numbers: [Size]) {
  claim if is_tidy(old own) { is_relabeled(old own, own, numbers) }

  var size: Size = 0
  for at in 0..own.size {
    invariant size <= at and own.size == old own.size
    invariant every later in at..own.size { own[later] == (old own)[later] }
    invariant every x in 0..size { numbers.has(own[x].chain) }
    invariant if is_tidy(old own) {
      every x in 0..size {
        every lane in 0..lanes {
          if has_bit(own[x].lanes, lane) { numbers.get(chain_of(old own, lane)) == own[x].chain }
        }
      }
    }

    invariant every done in 0..at {
      every lane in 0..lanes {
        if has_bit((old own)[done].lanes, lane) {
          any x in 0..size { has_bit(own[x].lanes, lane) }
        }
      }
    }

    piece = Piece { lanes: own[at].lanes, chain: numbers[own[at].chain] }
    if own[..size].find_where(earlier => earlier.chain == piece.chain) is some(earlier) {
      own[earlier].lanes |= piece.lanes
    } else {
      own[size] = piece
      size += 1
    }
  }

  own.truncate(size)
}

// The pieces' chains are left for the caller to number.
simd fn own_pieces(record: Record, t: Size, cores: u64, truth: ProofOnly<Truth>) -> List<Piece> {
  spec is_sound = record.is_right(truth.space, truth.radius, t)
    and truth.is_colored()
    and truth.cores.get(t) == cores
  claim divide(result, cores)
  claim if is_sound { truth.are_own_pieces(t, result) }

  var pieces = List<Piece>(), alone = cores
  if record.blocks.first() is some(block) and block.other == t {
    proof other_rows_are_empty(record, block)
    each_lane(block.rows & cores, row => {
      invariant divide(pieces, cores & ~alone) and alone & ~cores == 0
      invariant if is_sound { truth.have_one_color_each(t, pieces) }
      invariant if is_sound {
        every i in 0..row {
          every j in 0..i {
            if truth.are_linked(t, i, t, j) { are_together(pieces, i, j) }
          }
        }
      }

      near = record.neighbors(block, row) & cores
      prove if is_sound {
        every j in 0..lanes {
          has_bit(near, j) == (j < row and truth.are_linked(t, row, t, j))
        }
      }

      if near == 0 { return }

      seed = near | bit(row)
      prove every j in 0..lanes { has_bit(seed, j) == (j == row or has_bit(near, j)) }
      prove if is_sound { truth.is_one_color(t, seed, truth.color(t, row)) }
      add_piece(edit pieces, seed, t, row, truth)
      alone &= ~seed
    })
  }

  prove if is_sound {
    every i in 0..lanes {
      every j in 0..i {
        if truth.are_linked(t, i, t, j) { are_together(pieces, i, j) }
      }
    }
  }

  spec joined = pieces
  each_lane(alone, lane => {
    invariant joined.is_prefix_of(pieces) and are_apart(pieces)
    invariant every k in 0..lanes {
      are_together(pieces, k, k) == (has_bit(cores, k) and (k < lane or not has_bit(alone, k)))
    }

    invariant if is_sound { truth.have_one_color_each(t, pieces) }

    prove every k in 0..lanes { has_bit(bit(lane), k) == (k == lane) }
    pieces.push(Piece { lanes: bit(lane), chain: 0 })
  })

  proof nearness_is_mutual(truth.space, truth.radius, t, t)
  pieces
}

// Makes one piece of some lanes, and of all the pieces that have any of them.
inline fn add_piece(
  edit pieces: List<Piece>,
  seed: u64,
  _t: Size,
  _row: Int,
  truth: ProofOnly<Truth>,
) {
  spec color = truth.color(_t, _row)
  spec is_sound = truth.have_one_color_each(_t, old pieces) and truth.is_one_color(_t, seed, color)
  claim if are_apart(old pieces) { are_apart(pieces) }
  claim every i in 0..lanes {
    are_together(pieces, i, i) == (are_together(old pieces, i, i) or has_bit(seed, i))
  }

  claim every i in 0..lanes {
    every j in 0..lanes {
      if are_together(old pieces, i, j) or has_bit(seed, i) and has_bit(seed, j) {
        are_together(pieces, i, j)
      }
    }
  }

  claim if is_sound { truth.have_one_color_each(_t, pieces) }

  var joined = seed
  for at in reverse 0..pieces.size {
    invariant every k in 0..lanes {
      if has_bit(seed, k) { has_bit(joined, k) }
    }

    invariant every piece in pieces {
      every k in 0..lanes {
        if has_bit(piece.lanes, k) { are_together(old pieces, k, k) }
      }
    }

    invariant if are_apart(old pieces) { are_apart(pieces) }
    invariant if are_apart(old pieces) {
      every x, piece in pieces {
        every k in 0..lanes {
          if has_bit(piece.lanes, k) and has_bit(joined, k) { x < at and has_bit(seed, k) }
        }
      }
    }

    invariant every i in 0..lanes {
      every j in 0..lanes {
        if are_together(old pieces, i, j) {
          are_together(pieces, i, j) or has_bit(joined, i) and has_bit(joined, j)
        }
      }
    }

    invariant if is_sound {
      truth.have_one_color_each(_t, pieces) and truth.is_one_color(_t, joined, color)
    }

    proof shared_lane(pieces[at].lanes, joined)
    if pieces[at].lanes & joined != 0 { joined |= pieces.swap_remove(at).lanes }
  }

  pieces.push(Piece { lanes: joined, chain: 0 })
}

simd fn kept_links(
  record: Record,
  t: Size,
  pieces: [List<Piece>],
  chains: Chains,
  truth: ProofOnly<Truth>,
) -> List<Link> {
  spec is_sound =
    record.has_true_blocks(truth.space, truth.radius, t) and truth.suits(pieces, chains)
  claim if is_sound {
    respects(chains.tints, result) and truth.have_kept_links(record, pieces, result, t)
  }

  var links = List<Link>()
  for at, block in record.blocks {
    invariant if is_sound { respects(chains.tints, links) }
    invariant if is_sound {
      every done in record.blocks[..at] {
        done.other == t or truth.have_links(pieces, links, t, u64.max_value(), done.other)
      }
    }

    if block.other == t or pieces[block.other].is_empty() { continue }

    link_block(edit links, record, block, t, pieces, chains, truth)
  }

  links
}

inline fn link_block(
  edit links: List<Link>,
  record: Record,
  block: Block,
  t: Size,
  pieces: [List<Piece>],
  chains: Chains,
  truth: ProofOnly<Truth>,
) {
  spec is_sound = truth.suits(pieces, chains)
    and respects(chains.tints, old links)
    and every i in 0..lanes {
      every j in 0..lanes {
        has_bit(record.mask(block, i), j)
          == truth.space.are_near(truth.radius, t, i, block.other, j)
      }
    }

  claim (old links).is_prefix_of(links)
  claim if is_sound {
    respects(chains.tints, links)
      and truth.have_links(pieces, links, t, u64.max_value(), block.other)
  }

  proof other_rows_are_empty(record, block)
  for at, piece in pieces[t] {
    invariant if is_sound { respects(chains.tints, links) }
    invariant if is_sound {
      every done in pieces[t][..at] { truth.have_links(pieces, links, t, done.lanes, block.other) }
    }

    if piece.lanes & block.rows == 0 { continue }

    var reached: u64 = 0
    each_lane(block.rows & piece.lanes, row => {
      invariant every j in 0..lanes {
        has_bit(reached, j) == any i in 0..row {
          has_bit(piece.lanes, i) and has_bit(record.mask(block, i), j)
        }
      }

      reached |= record.neighbors(block, row)
    })

    proof if is_sound {
      reached_match(truth, pieces, chains, t, at, block.other, reached)
    }

    add_links(edit links, piece.chain, reached, pieces[block.other], chains)
  }
}

inline fn add_links(
  edit links: List<Link>,
  chain: Size,
  reached: u64,
  others: [Piece],
  chains: Chains,
) {
  spec is_sound =
    respects(chains.tints, old links) and match_tint(others, reached, chains.tints, chain)
  claim (old links).is_prefix_of(links)
  claim if is_sound { respects(chains.tints, links) }
  claim every j in 0..lanes {
    if has_bit(reached, j) and chain_of(others, j) >= 0 {
      has_link(links, chain, chain_of(others, j))
    }
  }

  for at, other in others {
    invariant every done in others[..at] {
      every j in 0..lanes {
        if has_bit(done.lanes, j) and has_bit(reached, j) { has_link(links, chain, done.chain) }
      }
    }

    if other.lanes & reached != 0 { links.push((chain, other.chain)) }
  }
}

// Returns the links for one share of the pairs of tiles that the census dropped.
fn dropped_links(
  space: Space,
  census: Census,
  cores: [u64],
  radius: F64,
  pieces: [List<Piece>],
  first: Size,
  shares: Size,
  chains: Chains,
  truth: ProofOnly<Truth>,
) -> List<Link> {
  spec is_sound = truth.is_of(space, radius)
    and truth.cores == cores
    and truth.suits(pieces, chains)
    and census.records.size == cores.size
  require first < shares
  claim if is_sound { respects(chains.tints, result) }
  claim if is_sound { truth.cover_share(census, pieces, result, first, shares) }

  var linker = Linker { joins: Joins { sets: UnionFind(), links: [] }, probe: Probe(space, radius) }
  for a in first..cores.size by shares {
    invariant linker.probe.is_for(space, radius) and a % shares == first
    invariant if is_sound {
      every done in 0..min(a, cores.size) {
        every b in 0..done {
          if done % shares == first and census.records[done].dropped.has(b) {
            truth.are_united(pieces, linker.joins.sets, done, u64.max_value(), b)
          }
        }
      }
    }

    proof next_in_share(a, shares)
    if cores[a] == 0 { continue }

    dropped = census.records[a].dropped.list()
    spec before = linker.joins.sets
    for at, b in dropped {
      invariant linker.probe.is_for(space, radius) and only_grew(before, linker.joins.sets)
      invariant if is_sound { respects(chains.tints, linker.joins.links) }
      invariant if is_sound {
        every done in dropped[..at] {
          truth.are_united(pieces, linker.joins.sets, a, u64.max_value(), done)
        }
      }

      linker.link_tiles(space, pieces, a, b, chains, truth)
    }
  }

  proof if is_sound {
    united_cover_share(truth, census, pieces, linker.joins, first, shares)
  }

  linker.joins.links
}

// `links` only has those that joined two sets, so there are fewer of them than chains.
type Joins { sets: UnionFind, links: List<Link> }
  claim every numbers: List<Size> {
    if respects(numbers, @links) { follows(numbers, @sets) }
  }

inline fn Joins.add(edit self, a: Size, b: Size) {
  claim only_grew(old @sets, @sets) and are_in_one_set(@sets, a, b)
  claim @links == old @links or @links == old @links + [(a, b)]

  if @sets.union(a, b) { @links.push((a, b)) }
}

inline fn Joins.root(edit self, chain: Size) -> Size {
  claim result == @sets.smallest_in_set(chain)
    and @sets.has_same_roots(old @sets)
    and @links == old @links

  @sets.find(chain)
}

fn Joins.lanes_outside(edit self, pieces: [Piece], root: Size) -> u64 {
  claim @sets.has_same_roots(old @sets) and @links == old @links
  claim are_inside(pieces, result, @sets, root)

  var outside: u64 = 0
  for at, piece in pieces {
    invariant @sets.has_same_roots(old @sets) and @links == old @links
    invariant every done in pieces[..at] {
      every lane in 0..lanes {
        if has_bit(done.lanes, lane) {
          has_bit(outside, lane) or (old @sets).smallest_in_set(done.chain) == root
        }
      }
    }

    if @root(piece.chain) != root { outside |= piece.lanes }
  }

  outside
}

// One share's work on the dropped pairs of tiles.
type Linker { joins: Joins, probe: Probe }

// With more points than this to join, it's quicker to compare two tiles whole.
const few_outsiders = 8

fn Linker.link_tiles(
  edit self,
  space: Space,
  pieces: [List<Piece>],
  a: Size,
  b: Size,
  chains: Chains,
  truth: ProofOnly<Truth>,
) {
  spec is_sound = (old self).is_sound(space, pieces, chains, truth)
  claim identical(@probe.reach, old @probe.reach) and only_grew(old @joins.sets, @joins.sets)
  claim if is_sound {
    respects(chains.tints, @joins.links)
      and truth.are_united(pieces, @joins.sets, a, u64.max_value(), b)
  }

  largest = pieces[b].max_by(piece => piece.lanes.count_ones()) else return

  // A pair can only join two sets if one of its points is outside this one.
  root = @joins.root(largest.chain)
  outside_a = @joins.lanes_outside(pieces[a], root)
  outside_b = @joins.lanes_outside(pieces[b], root)
  spec first = @joins.sets
  prove are_inside(pieces[a], outside_a, first, root)
  if outside_b.count_ones() <= few_outsiders {
    @link_lanes(space, pieces, a, outside_a, b, chains, truth)
    spec second = @joins.sets
    @link_lanes(space, pieces, b, outside_b, a, chains, truth)
    proof growth_adds_up(first, second, @joins.sets)
    proof if is_sound {
      both_sides_unite(
        truth, pieces, chains.count, a, outside_a, b, outside_b, root, first, second, @joins.sets,
      )
    }
  } else {
    @link_lanes(space, pieces, a, u64.max_value(), b, chains, truth)
  }
}

fn Linker.link_lanes(
  edit self,
  space: Space,
  pieces: [List<Piece>],
  a: Size,
  rows: u64,
  b: Size,
  chains: Chains,
  truth: ProofOnly<Truth>,
) {
  spec is_sound = (old self).is_sound(space, pieces, chains, truth)
  claim identical(@probe.reach, old @probe.reach) and only_grew(old @joins.sets, @joins.sets)
  claim if is_sound {
    respects(chains.tints, @joins.links) and truth.are_united(pieces, @joins.sets, a, rows, b)
  }

  if rows == 0 { return }

  matched = @probe.run(space, a, rows, b)
  for at, piece in pieces[a] {
    invariant if is_sound {
      every done in pieces[a][..at] {
        truth.are_united(pieces, @joins.sets, a, rows & done.lanes, b)
      }
    }

    var reached: u64 = 0
    each_lane(matched & piece.lanes, row => {
      invariant every j in 0..lanes {
        has_bit(reached, j) == any i in 0..row {
          has_bit(piece.lanes, i) and has_bit(matched, i) and has_bit(@probe.masks[i], j)
        }
      }

      reached |= @probe.neighbors(row)
    })

    proof if is_sound { reached_match(truth, pieces, chains, a, at, b, reached) }
    @joins.add_reached(piece.chain, reached, pieces[b], chains)
  }

  proof if is_sound {
    pieces_unite(truth, pieces, chains.count, @joins.sets, a, rows, b)
  }
}

inline fn Joins.add_reached(edit self, chain: Size, reached: u64, others: [Piece], chains: Chains) {
  spec is_sound =
    respects(chains.tints, old @links) and match_tint(others, reached, chains.tints, chain)
  claim only_grew(old @sets, @sets)
  claim if is_sound { respects(chains.tints, @links) }
  claim every j in 0..lanes {
    if has_bit(reached, j) and chain_of(others, j) >= 0 {
      are_in_one_set(@sets, chain, chain_of(others, j))
    }
  }

  for at, other in others {
    invariant every done in others[..at] {
      every j in 0..lanes {
        if has_bit(done.lanes, j) and has_bit(reached, j) {
          are_in_one_set(@sets, chain, done.chain)
        }
      }
    }

    if other.lanes & reached != 0 { @add(chain, other.chain) }
  }
}
