// The words that the proof of `attach` uses along the way.

part of edges

// Each contact has some core neighbors of its lane, and nothing else.
spec fn are_true(truth: Truth, home: Int, contacts: [Contact]) -> Bool {
  every contact in contacts {
    contact.cores != 0 and every j in 0..lanes {
      if has_bit(contact.cores, j) { touches(truth, home, contact.lane, contact.tile, j) }
    }
  }
}

spec fn is_listed(contacts: [Contact], lane: Int, b: Int, j: Int) -> Bool {
  any contact in contacts {
    contact.lane == lane and contact.tile == b and has_bit(contact.cores, j)
  }
}

// The contacts have all the core neighbors in tile b.
spec fn has_tile(truth: Truth, home: Int, contacts: [Contact], b: Int) -> Bool {
  every lane in 0..lanes {
    every j in 0..lanes {
      if touches(truth, home, lane, b, j) { is_listed(contacts, lane, b, j) }
    }
  }
}

// They have those that come before their lane, or those that come after it.
spec fn has_earlier(truth: Truth, home: Int, contacts: [Contact], b: Int) -> Bool {
  every lane in 0..lanes {
    every j in 0..lanes {
      if touches(truth, home, lane, b, j) and (b < home or b == home and j < lane) {
        is_listed(contacts, lane, b, j)
      }
    }
  }
}

spec fn has_later(truth: Truth, home: Int, contacts: [Contact], b: Int) -> Bool {
  every lane in 0..lanes {
    every j in 0..lanes {
      if touches(truth, home, lane, b, j) and (b > home or b == home and j > lane) {
        is_listed(contacts, lane, b, j)
      }
    }
  }
}

// The wanted lanes aren't core, and they include all those that have a core neighbor.
spec fn is_wanted(truth: Truth, home: Int, wanted: u64) -> Bool {
  every lane in 0..lanes {
    if has_bit(wanted, lane) {
      not is_core(truth, home, lane)
    } else {
      not is_touched(truth, home, lane)
    }
  }
}

spec fn is_true_block(truth: Truth, record: Record, t: Int, block: Block) -> Bool {
  every i in 0..lanes {
    every j in 0..lanes {
      has_bit(record.mask(block, i), j) == sees(truth.space, truth.radius, t, i, block.other, j)
    }
  }
}

spec fn is_of(truth: Truth, space: Space, radius: F64, cores: [u64]) -> Bool {
  identical(truth.space, space)
    and identical(truth.radius, radius)
    and truth.cores == cores
    and cores.size == space.tiles.size
    and is_exact(space, radius)
}

spec fn Referrals.are_true(self, census: Census) -> Bool {
  every b, list in @blocks {
    every (t, block) in list {
      t < census.records.size and block.other == b and census.records[t].blocks.has(block)
    }
  }
}

// They have the blocks of the tiles before `end` that have core points.
spec fn Referrals.are_complete(self, census: Census, cores: [u64], end: Int) -> Bool {
  every t, record in census.records {
    if t < end and cores.get(t) != 0 {
      (record.dropped.first_from(0) is none or @droppers.has(t))
        and every block in record.blocks { @has(t, block) }
    }
  }
}

spec fn Referrals.has(self, t: Int, block: Block) -> Bool {
  block.other < @blocks.size
    and any entry in @blocks[block.other] { entry.0 == t and entry.1 == block }
}

proof fn contacts_stay(truth: Truth, home: Int, before: [Contact], after: [Contact]) {
  require before.is_prefix_of(after)
  claim every b: Int {
    if has_earlier(truth, home, before, b) { has_earlier(truth, home, after, b) }
  }

  claim every b: Int {
    if has_later(truth, home, before, b) { has_later(truth, home, after, b) }
  }

  claim every b: Int {
    if has_tile(truth, home, before, b) { has_tile(truth, home, after, b) }
  }
}

// A pair is in a block of the later tile's record, or that record dropped the earlier tile.
proof fn nothing_is_missed(
  truth: Truth,
  census: Census,
  referrals: Referrals,
  home: Int,
  contacts: [Contact],
  b: Int,
) {
  require 0 <= home < census.records.size,
    0 <= b < census.records.size,
    truth.cores.size == census.records.size,
    referrals.blocks.size == census.records.size
  require census.has_records(truth.space, truth.radius),
    referrals.are_complete(census, truth.cores, census.records.size)
  require every block in census.records[home].blocks {
    has_earlier(truth, home, contacts, block.other)
  }

  require every entry in referrals.blocks[home] { has_later(truth, home, contacts, entry.0) }
  require if truth.cores[b] != 0
      and (census.records[home].dropped.has(b)
        or referrals.droppers.has(b) and census.records[b].dropped.has(home)) {
    has_tile(truth, home, contacts, b)
  }

  claim has_tile(truth, home, contacts, b)

  nearness_is_mutual(truth.space, truth.radius, home, b)
  if truth.cores[b] != 0 {
    prove if b <= home {
      census.records[home].covers(truth.space, truth.radius, home, b)
    }

    prove if b >= home { census.records[b].covers(truth.space, truth.radius, b, home) }
    prove has_earlier(truth, home, contacts, b)
    prove every block in census.records[b].blocks {
      if block.other == home {
        referrals.has(b, block) and has_later(truth, home, contacts, b)
      }
    }

    prove has_later(truth, home, contacts, b)
  }
}

// A point that has a core neighbor has more neighbors than itself.
proof fn touched_are_not_alone(truth: Truth, census: Census, home: Int, lane: Int, b: Int, j: Int) {
  require census.has_counts(truth.space, truth.radius), touches(truth, home, lane, b, j)
  claim census.counts[home][lane] > 1

  rules.two_neighbors(
    truth.space.cloud,
    truth.radius,
    truth.space.point(home, lane),
    truth.space.point(b, j),
  )
}

// A candidate is a core neighbor of the lane, with its own distance and chain.
spec fn is_candidate(
  truth: Truth,
  pieces: [List<Piece>],
  home: Int,
  lane: Int,
  best: Candidate?,
) -> Bool {
  if best is some(core) {
    touches(truth, home, lane, core.tile, core.lane)
      and core.chain == chain_at(pieces, core.tile, core.lane)
      and truth.space.cloud.has_measured(core.distance)
      and core.distance.from == truth.space.point(home, lane)
      and core.distance.to == truth.space.point(core.tile, core.lane)
  }
}

// The candidate is at least as near as a point.
spec fn is_as_near(truth: Truth, ids: [Int], best: Candidate?, point: Int) -> Bool {
  best is some(core)
    and not rules.is_nearer(truth.space.cloud, ids, core.distance.from, point, core.distance.to)
}

spec fn is_no_worse(truth: Truth, ids: [Int], after: Candidate?, before: Candidate?) -> Bool {
  if before is some(core) { is_as_near(truth, ids, after, core.distance.to) }
}

spec fn is_as_near_as_all(truth: Truth, ids: [Int], best: Candidate?, contact: Contact) -> Bool {
  every j in 0..lanes {
    if has_bit(contact.cores, j) {
      is_as_near(truth, ids, best, truth.space.point(contact.tile, j))
    }
  }
}

// All of a contact's core points are in this chain.
spec fn agrees(pieces: [List<Piece>], contact: Contact, chain: u32) -> Bool {
  every j in 0..lanes {
    if has_bit(contact.cores, j) { chain == chain_at(pieces, contact.tile, j) + 1 }
  }
}

proof fn contacts_are_touched(truth: Truth, home: Int, contacts: [Contact]) {
  require are_true(truth, home, contacts)
  claim every contact in contacts {
    is_touched(truth, home, contact.lane) and not is_core(truth, home, contact.lane)
  }
}

// If a lane's core neighbors don't all agree, it has the chain of one that none is nearer than.
spec fn is_decided(
  truth: Truth,
  ids: [Int],
  pieces: [List<Piece>],
  home: Int,
  contact: Contact,
  chain: u32,
  best: Candidate?,
) -> Bool {
  if best is some(core) {
    is_candidate(truth, pieces, home, contact.lane, best)
      and chain == core.chain + 1
      and is_as_near_as_all(truth, ids, best, contact)
  } else {
    agrees(pieces, contact, chain)
  }
}

proof fn decided_is_right(
  truth: Truth,
  ids: [Int],
  pieces: [List<Piece>],
  home: Int,
  contacts: [Contact],
  lane: Int,
  chain: u32,
  best: Candidate?,
) {
  require 0 <= lane < lanes,
    every b in 0..truth.space.tiles.size { has_tile(truth, home, contacts, b) }
  require every contact in contacts {
    if contact.lane == lane { is_decided(truth, ids, pieces, home, contact, chain, best) }
  }

  claim follows_nearest(truth, ids, pieces, home, lane, chain)

  prove every b in 0..truth.space.tiles.size {
    every j in 0..lanes {
      if is_nearest(truth, ids, home, lane, b, j) { chain == chain_at(pieces, b, j) + 1 }
    }
  } by {
    prove is_listed(contacts, lane, b, j)
  }
}

spec fn can_measure(truth: Truth, space: Space, pieces: [List<Piece>]) -> Bool {
  identical(truth.space, space)
    and space.cloud.compares_exactly()
    and fit(pieces, truth.cores, 1 << 57)
}

spec fn is_spread(pieces: [List<Piece>], contact: Contact, chain: u32, is_contested: Bool) -> Bool {
  every j in 0..lanes {
    if has_bit(contact.cores, j) and chain_at(pieces, contact.tile, j) >= 0 {
      chain != no_chain and (is_contested or chain == chain_at(pieces, contact.tile, j) + 1)
    }
  }
}

proof fn crowded_are_wanted(truth: Truth, census: Census, home: Int, wanted: u64) {
  require census.has_counts(truth.space, truth.radius), 0 <= home < census.counts.size
  require every lane in 0..lanes {
    has_bit(wanted, lane) == (not is_core(truth, home, lane) and census.counts[home][lane] > 1)
  }

  claim is_wanted(truth, home, wanted)

  prove every lane in 0..lanes {
    every b in 0..truth.space.tiles.size {
      every j in 0..lanes {
        if touches(truth, home, lane, b, j) { has_bit(wanted, lane) }
      }
    }
  } by {
    touched_are_not_alone(truth, census, home, lane, b, j)
  }
}

proof fn all_are_attached(
  truth: Truth,
  ids: [Int],
  pieces: [List<Piece>],
  home: Int,
  contacts: [Contact],
  own: Chains,
  chains: Chains,
  nearest: [Candidate?],
) {
  require fit(pieces, truth.cores, 1 << 57), 0 <= home < pieces.size, nearest.size == lanes
  require are_true(truth, home, contacts),
    every b in 0..truth.space.tiles.size { has_tile(truth, home, contacts, b) }
  require every lane in 0..lanes { own[lane] == chain_at(pieces, home, lane) + 1 }
  require every lane in 0..lanes {
    chains[lane] == own[lane]
      or contacts.any(contact => contact.lane == lane)
      or nearest[lane] is not none
  }

  require every lane, best in nearest { is_candidate(truth, pieces, home, lane, best) }
  require every contact in contacts {
    is_decided(truth, ids, pieces, home, contact, chains[contact.lane], nearest[contact.lane])
  }

  claim every lane in 0..lanes { is_attached(truth, ids, pieces, home, lane, chains[lane]) } by {
    contacts_are_touched(truth, home, contacts)
    decided_is_right(truth, ids, pieces, home, contacts, lane, chains[lane], nearest[lane])

    prove every b in 0..truth.space.tiles.size {
      every j in 0..lanes {
        if touches(truth, home, lane, b, j) { chains[lane] != no_chain }
      }
    } by {
      prove is_listed(contacts, lane, b, j) and chain_at(pieces, b, j) >= 0
    }
  }
}
