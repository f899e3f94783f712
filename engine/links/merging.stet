// Numbers the pieces' chains, and merges those that are linked.

part of links

// Makes each piece a chain of its own.
fn number(edit pieces: [List<Piece>], truth: ProofOnly<Truth>) -> ChainSet {
  spec were_right = every t, own in old pieces { truth.are_own_pieces(t, own) }
  proved require pieces.size == truth.cores.size
  proved require every t, own in pieces { divide(own, truth.cores[t]) }
  claim fit(pieces, truth.cores, result.count)
  claim if were_right {
    truth.is_tinted(pieces, result.tints)
      and every t in 0..pieces.size { truth.are_joined(pieces, t, t) }
  }

  var count: Size = 0
  spec var tints: List<Int> = []
  for t in 0..pieces.size {
    invariant tints.size == count and every tint in tints { 0 <= tint <= 1 << 56 }
    invariant every done in 0..t { fit_tile(pieces[done], truth.cores[done], count) }
    invariant if were_right {
      every done in 0..t {
        truth.is_tile_tinted(done, pieces[done], tints)
          and truth.is_joined_within(done, pieces[done])
      }
    }

    spec before = pieces[t]
    number_from(edit pieces[t], count)
    proof numbered_are_chains(truth, t, before, pieces[t], tints)
    spec tints = tints + before.map(piece => truth.color_of(t, piece))
    count += pieces[t].size
  }

  ChainSet { count, tints: proof_only(tints) }
}

inline fn number_from(edit own: [Piece], first: Size) {
  claim every at, piece in own {
    piece.lanes == (old own)[at].lanes and piece.chain == first + at
  }

  for at in 0..own.size { own[at].chain = first + at }
}

// The chains after a merge, and the one that each of the earlier ones became.
data Merger { chains: ChainSet, numbers: List<Size> }

// Numbers the chains afresh. A tile is left with one piece for each of its chains.
fn merge(
  edit pieces: [List<Piece>],
  chains: ChainSet,
  links: [List<Link>],
  truth: ProofOnly<Truth>,
) -> Merger {
  proved require fit(pieces, truth.cores, chains.count)
  claim fit(pieces, truth.cores, result.chains.count)
  claim every found in links { respects(result.numbers, found) }
  claim every t, own in pieces { is_relabeled((old pieces)[t], own, result.numbers) }
  claim if truth.is_tinted(old pieces, chains.tints)
      and every found in links { respects(chains.tints, found) } {
    truth.is_tinted(pieces, result.chains.tints)
  }

  merger = renumber(chains, links)
  pieces.parallel_each((t, edit own) => { relabel(edit own, merger.numbers) })

  merger
}

fn renumber(chains: ChainSet, links: [List<Link>]) -> Merger {
  spec are_sound = every found in links { respects(chains.tints, found) }
  claim result.numbers.size == chains.count
    and every number in result.numbers { number < result.chains.count }
  claim every found in links { respects(result.numbers, found) }
  claim if are_sound {
    every chain, number in result.numbers {
      result.chains.tints.get(number) == (chains.tints.get(chain) else 0)
    }
  }

  var sets = unite(chains, links)
  spec united = sets

  // A set's root is its lowest chain, so that has its number by the time that the others come.
  var numbers = List<Size>(), count: Size = 0
  spec var tints: List<Int> = []
  for chain in 0..chains.count {
    invariant numbers.size == chain and tints.size == count and sets.has_same_roots(united)
    invariant every done, number in numbers {
      number < count and numbers.get(united.smallest_in_set(done)) == number
    }

    root = sets.find(chain)
    if root < chain {
      numbers.push(numbers[root])
    } else {
      numbers.push(count)
      spec tints = tints + [chains.tints.get(chain) else 0]
      count += 1
    }
  }

  Merger { chains: ChainSet { count, tints: proof_only(tints) }, numbers }
}

fn unite(chains: ChainSet, links: [List<Link>]) -> UnionFind {
  spec are_sound = every found in links { respects(chains.tints, found) }
  claim every found in links {
    every link in found {
      link.0 < chains.count and link.1 < chains.count and are_in_one_set(result, link.0, link.1)
    }
  }

  claim if are_sound { follows(chains.tints, result) }

  var sets = UnionFind()
  for list, found in links {
    for at, (a, b) in found {
      invariant every earlier in links[..list] {
        every link in earlier {
          link.0 < chains.count and link.1 < chains.count and are_in_one_set(sets, link.0, link.1)
        }
      }

      invariant every link in found[..at] {
        link.0 < chains.count and link.1 < chains.count and are_in_one_set(sets, link.0, link.1)
      }

      invariant if are_sound { follows(chains.tints, sets) }

      if max(a, b) >= chains.count { panic("a link is between two chains") }
      _ = sets.union(a, b)
    }
  }

  sets
}

inline fn relabel(edit own: List<Piece>, numbers: [Size]) {
  claim if is_tidy(old own) { is_relabeled(old own, own, numbers) }

  var size: Size = 0
  for at in 0..own.size {
    invariant size <= at and own.size == old own.size
    invariant every later in at..own.size { own[later] == (old own)[later] }
    invariant every x in 0..size { numbers.has(own[x].chain) }
    invariant if is_tidy(old own) {
      every x in 0..size {
        every lane in 0..lanes {
          if has_bit(own[x].lanes, lane) { numbers.get(chain_of(old own, lane)) == own[x].chain }
        }
      }
    }

    invariant every done in 0..at {
      every lane in 0..lanes {
        if has_bit((old own)[done].lanes, lane) {
          any x in 0..size { has_bit(own[x].lanes, lane) }
        }
      }
    }

    piece = Piece { lanes: own[at].lanes, chain: numbers[own[at].chain] }
    if own[..size].find_where(earlier => earlier.chain == piece.chain) is some(earlier) {
      own[earlier].lanes |= piece.lanes
    } else {
      own[size] = piece
      size += 1
    }
  }

  own.truncate(size)
}
