// Chooses each lane's chain from its contacts.

part of edges

fn settle(
  space: Space,
  ids: [Int],
  pieces: [List<Piece>],
  home: Size,
  contacts: [Contact],
  truth: ProofOnly<Truth>,
) -> Chains {
  spec is_sound = can_measure(truth, space, pieces)
    and are_true(truth, home, contacts)
    and every b in 0..space.tiles.size { has_tile(truth, home, contacts, b) }
  claim if home < pieces.size and is_tidy(pieces[home]) {
    every lane in 0..lanes {
      if chain_of(pieces[home], lane) >= 0 { result[lane] != no_chain }
    }
  }

  claim if is_sound {
    every lane in 0..lanes { is_attached(truth, ids, pieces, home, lane, result[lane]) }
  }

  var chains = own_chains(pieces[home])
  spec own = chains
  contested = spread(edit chains, pieces, contacts)
  if contested == 0 {
    proof if is_sound {
      all_are_attached(
        truth,
        ids,
        pieces,
        home,
        contacts,
        own,
        chains,
        range_list(0, lanes).map(_ => none),
      )
    }

    return chains
  }

  nearest = nearest_cores(space, ids, pieces, home, contacts, contested, truth)
  spec spread_out = chains
  for lane, best in nearest {
    invariant every k in 0..lanes {
      chains[k]
        == if k < lane and nearest[k] is some(core) { core.chain + 1 } else { spread_out[k] }
    }

    if best is some(core) { chains[lane] = u32(core.chain + 1) }
  }

  proof if is_sound {
    all_are_attached(truth, ids, pieces, home, contacts, own, chains, nearest)
  }

  chains
}

inline fn own_chains(own: [Piece]) -> Chains {
  claim if is_tidy(own) {
    every lane in 0..lanes { result[lane] == chain_of(own, lane) + 1 }
  }

  var chains = [no_chain; lanes]
  for at, piece in own {
    invariant if is_tidy(own) {
      every k in 0..lanes {
        chains[k]
          == if own[..at].any(done => has_bit(done.lanes, k)) { chain_of(own, k) + 1 } else { 0 }
      }
    }

    spec before = chains
    each_lane(piece.lanes, lane => {
      invariant every k in 0..lanes {
        chains[k] == if k < lane and has_bit(piece.lanes, k) { piece.chain + 1 } else { before[k] }
      }

      chains[lane] = u32(piece.chain + 1)
    })
  }

  chains
}

// Gives each lane the chain of one of its contacts, and returns those that have more than one.
inline fn spread(edit chains: Chains, pieces: [List<Piece>], contacts: [Contact]) -> u64 {
  claim every lane in 0..lanes {
    chains[lane] == (old chains)[lane]
      or chains[lane] != no_chain and contacts.any(contact => contact.lane == lane)
  }

  claim every contact in contacts {
    is_spread(pieces, contact, chains[contact.lane], has_bit(result, contact.lane))
  }

  var contested: u64 = 0
  for contact in contacts {
    (chain, differs) = last_chain(pieces[contact.tile], contact.cores, chains[contact.lane])
    chains[contact.lane] = chain
    if differs { contested |= bit(contact.lane) }
  }

  contested
}

// Returns the chain of the last piece that has one of the cores, and whether the chain ever
// changed.
inline fn last_chain(own: [Piece], cores: u64, first: u32) -> (u32, Bool) {
  claim if first != no_chain { result.0 != no_chain and (result.1 or result.0 == first) }
  claim every j in 0..lanes {
    if has_bit(cores, j) and chain_of(own, j) >= 0 {
      result.0 != no_chain and (result.1 or result.0 == chain_of(own, j) + 1)
    }
  }

  var chain = first, differs = false
  for at, piece in own {
    invariant every done in own[..at] {
      every j in 0..lanes {
        if has_bit(cores, j) and has_bit(done.lanes, j) {
          chain != no_chain and (differs or chain == done.chain + 1)
        }
      }
    }

    if piece.lanes & cores == 0 { continue }
    if chain != no_chain and chain != piece.chain + 1 { differs = true }
    chain = u32(piece.chain + 1)
  }

  (chain, differs)
}

// The nearest core point so far.
data Candidate { distance: Distance, tile: Size, lane: Lane, chain: Size }

fn nearest_cores(
  space: Space,
  ids: [Int],
  pieces: [List<Piece>],
  home: Size,
  contacts: [Contact],
  contested: u64,
  truth: ProofOnly<Truth>,
) -> List<Candidate?> {
  spec is_sound = can_measure(truth, space, pieces) and are_true(truth, home, contacts)
  claim result.size == lanes
  claim if is_sound {
    every lane, best in result {
      is_candidate(truth, pieces, home, lane, best) and (best is none or has_bit(contested, lane))
    }
  }

  claim if is_sound {
    every contact in contacts {
      if has_bit(contested, contact.lane) {
        is_as_near_as_all(truth, ids, result[contact.lane], contact)
      }
    }
  }

  var nearest = List<Candidate?>.filled(lanes, none)
  for at, contact in contacts {
    invariant if is_sound {
      every lane, best in nearest {
        is_candidate(truth, pieces, home, lane, best) and (best is none or has_bit(contested, lane))
      }
    }

    invariant if is_sound {
      every done in contacts[..at] {
        if has_bit(contested, done.lane) { is_as_near_as_all(truth, ids, nearest[done.lane], done) }
      }
    }

    if contested & bit(contact.lane) == 0 { continue }

    consider(edit nearest[contact.lane], space, ids, pieces, home, contact, truth)
  }

  nearest
}

inline fn consider(
  edit best: Candidate?,
  space: Space,
  ids: [Int],
  pieces: [List<Piece>],
  home: Size,
  contact: Contact,
  truth: ProofOnly<Truth>,
) {
  spec is_sound = can_measure(truth, space, pieces)
    and is_candidate(truth, pieces, home, contact.lane, old best)
    and every j in 0..lanes {
      if has_bit(contact.cores, j) { touches(truth, home, contact.lane, contact.tile, j) }
    }

  claim if is_sound {
    is_candidate(truth, pieces, home, contact.lane, best)
      and is_no_worse(truth, ids, best, old best)
      and is_as_near_as_all(truth, ids, best, contact)
  }

  from = space.tiles[home].points[contact.lane]
  own = pieces[contact.tile]
  for at, piece in own {
    invariant if is_sound {
      is_candidate(truth, pieces, home, contact.lane, best)
        and is_no_worse(truth, ids, best, old best)
    }

    invariant if is_sound {
      every done in own[..at] {
        every j in 0..lanes {
          if has_bit(contact.cores, j) and has_bit(done.lanes, j) {
            is_as_near(truth, ids, best, space.point(contact.tile, j))
          }
        }
      }
    }

    spec before = best
    each_lane(piece.lanes & contact.cores, core => {
      invariant if is_sound {
        is_candidate(truth, pieces, home, contact.lane, best)
          and is_no_worse(truth, ids, best, before)
      }

      invariant if is_sound {
        every j in 0..core {
          if has_bit(contact.cores, j) and has_bit(piece.lanes, j) {
            is_as_near(truth, ids, best, space.point(contact.tile, j))
          }
        }
      }

      distance = space.cloud.distance(from, space.tiles[contact.tile].points[core])
      prove space.cloud.has_measured(distance)
      if best is some(held) and not is_nearer(space, ids, distance, held.distance) { return }

      best = Candidate { distance, tile: contact.tile, lane: core, chain: piece.chain }
    })
  }
}

fn is_nearer(space: Space, ids: [Int], a: Distance, b: Distance) -> Bool {
  spec cloud = space.cloud
  claim if cloud.compares_exactly()
      and cloud.has_measured(a)
      and cloud.has_measured(b)
      and a.from == b.from {
    result == rules.is_nearer(cloud, ids, a.from, a.to, b.to)
  }

  order = space.cloud.compare(a, b)
  order < 0 or order == 0 and ids[a.to] < ids[b.to]
}
