// Finds the pieces and the links that are in the blocks that the census kept.

part of links

// The pieces' chains are left for the caller to number.
simd fn own_pieces(record: Record, t: Size, cores: u64, truth: ProofOnly<Truth>) -> List<Piece> {
  spec is_sound = record.is_right(truth.space, truth.radius, t)
    and truth.is_colored()
    and truth.cores.get(t) == cores
  claim divide(result, cores)
  claim if is_sound { truth.are_own_pieces(t, result) }

  var pieces = List<Piece>(), alone = cores
  if record.blocks.first() is some(block) and block.other == t {
    proof other_rows_are_empty(record, block)
    each_lane(block.rows & cores, row => {
      invariant divide(pieces, cores & ~alone) and alone & ~cores == 0
      invariant if is_sound { truth.have_one_color_each(t, pieces) }
      invariant if is_sound {
        every i in 0..row {
          every j in 0..i {
            if truth.are_linked(t, i, t, j) { are_together(pieces, i, j) }
          }
        }
      }

      near = record.neighbors(block, row) & cores
      prove if is_sound {
        every j in 0..lanes {
          has_bit(near, j) == (j < row and truth.are_linked(t, row, t, j))
        }
      }

      if near == 0 { return }

      seed = near | bit(row)
      prove every j in 0..lanes { has_bit(seed, j) == (j == row or has_bit(near, j)) }
      prove if is_sound { truth.is_one_color(t, seed, truth.color(t, row)) }
      add_piece(edit pieces, seed, t, row, truth)
      alone &= ~seed
    })
  }

  prove if is_sound {
    every i in 0..lanes {
      every j in 0..i {
        if truth.are_linked(t, i, t, j) { are_together(pieces, i, j) }
      }
    }
  }

  spec joined = pieces
  each_lane(alone, lane => {
    invariant joined.is_prefix_of(pieces) and are_apart(pieces)
    invariant every k in 0..lanes {
      are_together(pieces, k, k) == (has_bit(cores, k) and (k < lane or not has_bit(alone, k)))
    }

    invariant if is_sound { truth.have_one_color_each(t, pieces) }

    prove every k in 0..lanes { has_bit(bit(lane), k) == (k == lane) }
    pieces.push(Piece { lanes: bit(lane), chain: 0 })
  })

  proof nearness_is_mutual(truth.space, truth.radius, t, t)
  pieces
}

// Makes one piece of some lanes, and of all the pieces that have any of them.
inline fn add_piece(
  edit pieces: List<Piece>,
  seed: u64,
  _t: Size,
  _row: Int,
  truth: ProofOnly<Truth>,
) {
  spec color = truth.color(_t, _row)
  spec is_sound = truth.have_one_color_each(_t, old pieces) and truth.is_one_color(_t, seed, color)
  claim if are_apart(old pieces) { are_apart(pieces) }
  claim every i in 0..lanes {
    are_together(pieces, i, i) == (are_together(old pieces, i, i) or has_bit(seed, i))
  }

  claim every i in 0..lanes {
    every j in 0..lanes {
      if are_together(old pieces, i, j) or has_bit(seed, i) and has_bit(seed, j) {
        are_together(pieces, i, j)
      }
    }
  }

  claim if is_sound { truth.have_one_color_each(_t, pieces) }

  var joined = seed
  for at in reverse 0..pieces.size {
    invariant every k in 0..lanes {
      if has_bit(seed, k) { has_bit(joined, k) }
    }

    invariant if are_apart(old pieces) { are_apart(pieces) }
    invariant if are_apart(old pieces) {
      every x, piece in pieces {
        every k in 0..lanes {
          if has_bit(piece.lanes, k) and has_bit(joined, k) { x < at and has_bit(seed, k) }
        }
      }
    }

    invariant every i in 0..lanes {
      every j in 0..lanes {
        if are_together(old pieces, i, j) {
          are_together(pieces, i, j) or has_bit(joined, i) and has_bit(joined, j)
        }
      }
    }

    invariant if is_sound {
      truth.have_one_color_each(_t, pieces) and truth.is_one_color(_t, joined, color)
    }

    if pieces[at].lanes & joined != 0 { joined |= pieces.swap_remove(at).lanes }
  }

  pieces.push(Piece { lanes: joined, chain: 0 })
}

simd fn kept_links(
  record: Record,
  t: Size,
  pieces: [List<Piece>],
  chains: ChainSet,
  truth: ProofOnly<Truth>,
) -> List<Link> {
  spec is_sound =
    record.has_true_blocks(truth.space, truth.radius, t) and truth.suits(pieces, chains)
  claim if is_sound {
    respects(chains.tints, result) and truth.have_kept_links(record, pieces, result, t)
  }

  var links = List<Link>()
  for at, block in record.blocks {
    invariant if is_sound { respects(chains.tints, links) }
    invariant if is_sound {
      every done in record.blocks[..at] {
        done.other == t or truth.have_links(pieces, links, t, u64.max_value(), done.other)
      }
    }

    if block.other == t or pieces[block.other].is_empty() { continue }

    link_block(edit links, record, block, t, pieces, chains, truth)
  }

  links
}

inline fn link_block(
  edit links: List<Link>,
  record: Record,
  block: Block,
  t: Size,
  pieces: [List<Piece>],
  chains: ChainSet,
  truth: ProofOnly<Truth>,
) {
  spec is_sound = truth.suits(pieces, chains)
    and respects(chains.tints, old links)
    and every i in 0..lanes {
      every j in 0..lanes {
        has_bit(record.mask(block, i), j)
          == truth.space.are_near(truth.radius, t, i, block.other, j)
      }
    }

  claim (old links).is_prefix_of(links)
  claim if is_sound {
    respects(chains.tints, links)
      and truth.have_links(pieces, links, t, u64.max_value(), block.other)
  }

  proof other_rows_are_empty(record, block)
  for at, piece in pieces[t] {
    invariant if is_sound { respects(chains.tints, links) }
    invariant if is_sound {
      every done in pieces[t][..at] { truth.have_links(pieces, links, t, done.lanes, block.other) }
    }

    if piece.lanes & block.rows == 0 { continue }

    var reached: u64 = 0
    each_lane(block.rows & piece.lanes, row => {
      invariant every j in 0..lanes {
        has_bit(reached, j) == any i in 0..row {
          has_bit(piece.lanes, i) and has_bit(record.mask(block, i), j)
        }
      }

      reached |= record.neighbors(block, row)
    })

    proof if is_sound {
      reached_match(truth, pieces, chains, t, at, block.other, reached)
    }

    add_links(edit links, piece.chain, reached, pieces[block.other], chains)
  }
}

inline fn add_links(
  edit links: List<Link>,
  chain: Size,
  reached: u64,
  others: [Piece],
  chains: ChainSet,
) {
  spec is_sound =
    respects(chains.tints, old links) and match_tint(others, reached, chains.tints, chain)
  claim (old links).is_prefix_of(links)
  claim if is_sound { respects(chains.tints, links) }
  claim every j in 0..lanes {
    if has_bit(reached, j) and chain_of(others, j) >= 0 {
      has_link(links, chain, chain_of(others, j))
    }
  }

  for at, other in others {
    invariant every done in others[..at] {
      every j in 0..lanes {
        if has_bit(done.lanes, j) and has_bit(reached, j) { has_link(links, chain, done.chain) }
      }
    }

    if other.lanes & reached != 0 { links.push((chain, other.chain)) }
  }
}
