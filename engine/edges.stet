// Gives each edge point the chain of its nearest core point. Nearly always, all of its core
// neighbors are in one chain, and no distance has to be measured.

import masks
import parallel
import ./census { Block, Census, Record, other_rows_are_empty, sees }
import ./cloud { Distance }
import ./links { Piece, Truth, chain_at, chain_of, fit, is_tidy }
import ./probe { Probe, is_exact, order_is_exact }
import ./rules
import ./space { Space, nearness_is_mutual }
import ./tile { Lane, bit, each_lane, lanes, shared_lane }

part proofs/edges

// Each lane's chain, counting from 1, or `no_chain` for a stray.
pub type Chains = [u32; lanes]
pub const no_chain = u32(0)

pub spec fn is_core(truth: Truth, t: Int, lane: Int) -> Bool {
  has_bit(truth.cores.get(t) else 0, lane)
}

// A lane that isn't core has a core neighbor in lane j of tile b.
pub spec fn touches(truth: Truth, home: Int, lane: Int, b: Int, j: Int) -> Bool {
  truth.space.are_near(truth.radius, home, lane, b, j)
    and is_core(truth, b, j)
    and not is_core(truth, home, lane)
}

pub spec fn is_touched(truth: Truth, home: Int, lane: Int) -> Bool {
  any b in 0..truth.space.tiles.size {
    any j in 0..lanes { touches(truth, home, lane, b, j) }
  }
}

pub spec fn is_nearest(truth: Truth, ids: [Int], home: Int, lane: Int, b: Int, j: Int) -> Bool {
  space = truth.space
  touches(truth, home, lane, b, j) and every c in 0..space.tiles.size {
    every k in 0..lanes {
      if touches(truth, home, lane, c, k) and (c != b or k != j) {
        rules.is_nearer(
          space.cloud,
          ids,
          space.point(home, lane),
          space.point(b, j),
          space.point(c, k),
        )
      }
    }
  }
}

pub spec fn follows_nearest(
  truth: Truth,
  ids: [Int],
  pieces: [List<Piece>],
  home: Int,
  lane: Int,
  chain: u32,
) -> Bool {
  every b in 0..truth.space.tiles.size {
    every j in 0..lanes {
      if is_nearest(truth, ids, home, lane, b, j) { chain == chain_at(pieces, b, j) + 1 }
    }
  }
}

// A core point keeps its chain, an edge point has its nearest core point's, and a stray has none.
pub spec fn is_attached(
  truth: Truth,
  ids: [Int],
  pieces: [List<Piece>],
  home: Int,
  lane: Int,
  chain: u32,
) -> Bool {
  opaque

  if is_core(truth, home, lane) {
    chain == chain_at(pieces, home, lane) + 1
  } else {
    (chain != no_chain) == is_touched(truth, home, lane)
      and follows_nearest(truth, ids, pieces, home, lane, chain)
  }
}

// Returns the chains of each tile's points, core or not. The lower ID wins a tie.
pub fn attach(
  space: Space,
  ids: [Int],
  census: Census,
  cores: [u64],
  pieces: [List<Piece>],
  radius: F64,
  truth: ProofOnly<Truth>,
) -> List<Chains> {
  spec is_sound = is_of(truth, space, radius, cores)
    and census.has_records(space, radius)
    and census.has_counts(space, radius)
  proved require fit(pieces, cores, 1 << 57), census.records.size == cores.size
  claim result.size == cores.size
  claim every t, chains in result {
    every lane in 0..lanes {
      if has_bit(cores[t], lane) { chains[lane] != no_chain }
    }
  }

  claim if is_sound {
    every t, chains in result {
      every lane in 0..lanes { is_attached(truth, ids, pieces, t, lane, chains[lane]) }
    }
  }

  referrals = Referrals(census, cores)
  parallel.filled_by(cores.size, home => {
    contacts = contacts_of(space, census, cores, referrals, home, radius, truth)
    settle(space, ids, pieces, home, contacts, truth)
  })
}

// A pair of tiles is in the later one's record, so this says where an earlier one has to look.
data Referrals {
  // For each tile, the blocks that are about it, and whose records they're in.
  blocks: List<List<(Size, Block)>>,
  // The tiles whose records dropped something.
  droppers: List<Size>,
}

fn Referrals.new(census: Census, cores: [u64]) -> Referrals {
  claim result.blocks.size == cores.size
    and result.are_true(census)
    and result.are_complete(census, cores, census.records.size)

  var referrals = Referrals { blocks: List.filled(cores.size, []), droppers: [] }
  for t, record in census.records {
    invariant referrals.blocks.size == cores.size
      and referrals.are_true(census)
      and referrals.are_complete(census, cores, t)

    if cores[t] == 0 { continue }
    if record.dropped.first_from(0) is not none { referrals.droppers.push(t) }
    for at, block in record.blocks {
      invariant every done in record.blocks[..at] { referrals.has(t, done) }

      referrals.blocks[block.other].push((t, block))
    }
  }

  referrals
}

// A lane that isn't core has these core neighbors in a tile. It has fewer than `min_points` in all.
data Contact { lane: Lane, tile: Size, cores: u64 }

fn contacts_of(
  space: Space,
  census: Census,
  cores: [u64],
  referrals: Referrals,
  home: Size,
  radius: F64,
  truth: ProofOnly<Truth>,
) -> List<Contact> {
  spec is_sound = is_of(truth, space, radius, cores)
    and census.has_records(space, radius)
    and census.has_counts(space, radius)
    and census.records.size == cores.size
    and referrals.blocks.size == cores.size
    and referrals.are_true(census)
    and referrals.are_complete(census, cores, cores.size)
  claim if is_sound {
    are_true(truth, home, result) and every b in 0..cores.size { has_tile(truth, home, result, b) }
  }

  wanted = ~cores[home] & masks.bitmask_x64(lane => census.counts[home][lane] > 1)
  proof if is_sound { crowded_are_wanted(truth, census, home, wanted) }
  var contacts = List<Contact>()
  if wanted == 0 { return contacts }

  add_own(edit contacts, census.records[home], cores, home, wanted, truth)
  spec with_own = contacts
  add_referred(edit contacts, census, cores, home, wanted, referrals.blocks[home], truth)
  spec with_kept = contacts
  var dropped = census.records[home].dropped.list().filter(t => cores[t] != 0)
  dropped.append(referrals.droppers.filter(t => census.records[t].dropped.has(home)))
  if not dropped.is_empty() {
    add_dropped(edit contacts, space, cores, home, wanted, dropped, radius, truth)
  }

  proof if is_sound {
    contacts_stay(truth, home, with_own, contacts)
    contacts_stay(truth, home, with_kept, contacts)
    prove every b in 0..cores.size { has_tile(truth, home, contacts, b) } by {
      prove if cores[b] != 0
          and (census.records[home].dropped.has(b)
            or referrals.droppers.has(b) and census.records[b].dropped.has(home)) {
        dropped.has(b)
      }

      nothing_is_missed(truth, census, referrals, home, contacts, b)
    }
  }

  contacts
}

simd fn add_own(
  edit contacts: List<Contact>,
  record: Record,
  cores: [u64],
  home: Size,
  wanted: u64,
  _truth: ProofOnly<Truth>,
) {
  spec is_sound = _truth.cores == cores
    and is_wanted(_truth, home, wanted)
    and are_true(_truth, home, old contacts)
    and record.has_true_blocks(_truth.space, _truth.radius, home)
  claim if is_sound {
    are_true(_truth, home, contacts)
      and every block in record.blocks { has_earlier(_truth, home, contacts, block.other) }
  }

  for at, block in record.blocks {
    invariant if is_sound {
      are_true(_truth, home, contacts)
        and every done in record.blocks[..at] { has_earlier(_truth, home, contacts, done.other) }
    }

    proof other_rows_are_empty(record, block)
    each_lane(block.rows & wanted, lane => {
      invariant if is_sound { are_true(_truth, home, contacts) }
      invariant if is_sound {
        every i in 0..lane {
          every j in 0..lanes {
            if touches(_truth, home, i, block.other, j) and has_bit(record.mask(block, i), j) {
              is_listed(contacts, i, block.other, j)
            }
          }
        }
      }

      near = record.neighbors(block, lane) & cores[block.other]
      prove if is_sound {
        every j in 0..lanes {
          has_bit(near, j)
            == (touches(_truth, home, lane, block.other, j)
              and has_bit(record.mask(block, lane), j))
        }
      }

      add_contact(edit contacts, lane, block.other, near)
    })
  }
}

inline fn add_contact(edit contacts: List<Contact>, lane: Lane, t: Size, cores: u64) {
  claim contacts
    == if cores == 0 { old contacts } else { old contacts + [Contact { lane, tile: t, cores }] }
  claim every j in 0..lanes {
    if has_bit(cores, j) { is_listed(contacts, lane, t, j) }
  }

  if cores != 0 { contacts.push(Contact { lane, tile: t, cores }) }
}

simd fn add_referred(
  edit contacts: List<Contact>,
  census: Census,
  cores: [u64],
  home: Size,
  wanted: u64,
  blocks: [(Size, Block)],
  truth: ProofOnly<Truth>,
) {
  spec is_sound = truth.cores == cores
    and is_wanted(truth, home, wanted)
    and are_true(truth, home, old contacts)
    and census.has_records(truth.space, truth.radius)
    and every (t, block) in blocks {
      t < census.records.size and block.other == home and census.records[t].blocks.has(block)
    }

  claim (old contacts).is_prefix_of(contacts)
  claim if is_sound {
    are_true(truth, home, contacts)
      and every entry in blocks { has_later(truth, home, contacts, entry.0) }
  }

  for at, (t, block) in blocks {
    invariant if is_sound {
      are_true(truth, home, contacts)
        and every done in blocks[..at] { has_later(truth, home, contacts, done.0) }
    }

    add_block(edit contacts, census.records[t], t, block, cores[t], wanted, truth)
  }
}

inline fn add_block(
  edit contacts: List<Contact>,
  record: Record,
  t: Size,
  block: Block,
  cores: u64,
  wanted: u64,
  _truth: ProofOnly<Truth>,
) {
  spec home = block.other
  spec is_sound = _truth.cores.get(t) == cores
    and is_wanted(_truth, home, wanted)
    and are_true(_truth, home, old contacts)
    and is_true_block(_truth, record, t, block)
  claim (old contacts).is_prefix_of(contacts)
  claim if is_sound {
    are_true(_truth, home, contacts) and has_later(_truth, home, contacts, t)
  }

  proof nearness_is_mutual(_truth.space, _truth.radius, home, t)
  each_lane(block.rows & cores, row => {
    invariant if is_sound { are_true(_truth, home, contacts) }
    invariant if is_sound {
      every j in 0..row {
        every i in 0..lanes {
          if touches(_truth, home, i, t, j) and has_bit(record.mask(block, j), i) {
            is_listed(contacts, i, t, j)
          }
        }
      }
    }

    near = record.neighbors(block, row) & wanted
    prove if is_sound {
      every i in 0..lanes {
        has_bit(near, i)
          == (touches(_truth, home, i, t, row) and has_bit(record.mask(block, row), i))
      }
    }

    add_core(edit contacts, near, t, row)
  })
}

// Adds one core point as a contact of each of some lanes.
inline fn add_core(edit contacts: List<Contact>, near: u64, t: Size, core: Lane) {
  claim (old contacts).is_prefix_of(contacts)
  claim every at in old contacts.size..contacts.size {
    has_bit(near, contacts[at].lane)
      and contacts[at].tile == t
      and contacts[at].cores != 0
      and every j in 0..lanes { has_bit(contacts[at].cores, j) == (j == core) }
  }

  claim every i in 0..lanes {
    if has_bit(near, i) { is_listed(contacts, i, t, core) }
  }

  cores = bit(core)
  each_lane(near, lane => {
    invariant every at in old contacts.size..contacts.size {
      has_bit(near, contacts[at].lane) and contacts[at].tile == t and contacts[at].cores == cores
    }

    invariant every i in 0..lane {
      if has_bit(near, i) { is_listed(contacts, i, t, core) }
    }

    add_contact(edit contacts, lane, t, cores)
  })
}

fn add_dropped(
  edit contacts: List<Contact>,
  space: Space,
  cores: [u64],
  home: Size,
  wanted: u64,
  dropped: [Size],
  radius: F64,
  _truth: ProofOnly<Truth>,
) {
  spec is_sound = is_of(_truth, space, radius, cores)
    and is_wanted(_truth, home, wanted)
    and are_true(_truth, home, old contacts)
  claim (old contacts).is_prefix_of(contacts)
  claim if is_sound {
    are_true(_truth, home, contacts) and every t in dropped { has_tile(_truth, home, contacts, t) }
  }

  var probe = Probe(space, radius)
  for at, t in dropped {
    invariant if is_sound {
      are_true(_truth, home, contacts)
        and every done in dropped[..at] { has_tile(_truth, home, contacts, done) }
    }

    matched = probe.run(space, home, wanted, t)
    prove if is_sound { probe.has_pairs(matched, space, radius, home, wanted, t) }
    each_lane(matched, lane => {
      invariant if is_sound { are_true(_truth, home, contacts) }
      invariant if is_sound {
        every i in 0..lane {
          every j in 0..lanes {
            if touches(_truth, home, i, t, j) { is_listed(contacts, i, t, j) }
          }
        }
      }

      near = probe.neighbors(lane) & cores[t]
      prove if is_sound {
        every j in 0..lanes { has_bit(near, j) == touches(_truth, home, lane, t, j) }
      }

      add_contact(edit contacts, lane, t, near)
    })
  }
}

fn settle(
  space: Space,
  ids: [Int],
  pieces: [List<Piece>],
  home: Size,
  contacts: [Contact],
  truth: ProofOnly<Truth>,
) -> Chains {
  spec is_sound = can_measure(truth, space, pieces)
    and are_true(truth, home, contacts)
    and every b in 0..space.tiles.size { has_tile(truth, home, contacts, b) }
  claim if home < pieces.size and is_tidy(pieces[home]) {
    every lane in 0..lanes {
      if chain_of(pieces[home], lane) >= 0 { result[lane] != no_chain }
    }
  }

  claim if is_sound {
    every lane in 0..lanes { is_attached(truth, ids, pieces, home, lane, result[lane]) }
  }

  var chains = own_chains(pieces[home])
  spec own = chains
  contested = spread(edit chains, pieces, contacts)
  if contested == 0 {
    proof if is_sound {
      all_are_attached(
        truth,
        ids,
        pieces,
        home,
        contacts,
        own,
        chains,
        range_list(0, lanes).map(_ => none),
      )
    }

    return chains
  }

  nearest = nearest_cores(space, ids, pieces, home, contacts, contested, truth)
  spec spread_out = chains
  for lane, best in nearest {
    invariant every k in 0..lanes {
      chains[k]
        == if k < lane and nearest[k] is some(core) { core.chain + 1 } else { spread_out[k] }
    }

    if best is some(core) { chains[lane] = u32(core.chain + 1) }
  }

  proof if is_sound {
    all_are_attached(truth, ids, pieces, home, contacts, own, chains, nearest)
  }

  chains
}

inline fn own_chains(own: [Piece]) -> Chains {
  claim if is_tidy(own) {
    every lane in 0..lanes { result[lane] == chain_of(own, lane) + 1 }
  }

  var chains = [no_chain; lanes]
  for at, piece in own {
    invariant if is_tidy(own) {
      every k in 0..lanes {
        chains[k]
          == if own[..at].any(done => has_bit(done.lanes, k)) { chain_of(own, k) + 1 } else { 0 }
      }
    }

    spec before = chains
    each_lane(piece.lanes, lane => {
      invariant every k in 0..lanes {
        chains[k] == if k < lane and has_bit(piece.lanes, k) { piece.chain + 1 } else { before[k] }
      }

      chains[lane] = u32(piece.chain + 1)
    })
  }

  chains
}

// Gives each lane the chain of one of its contacts, and returns those that have more than one.
inline fn spread(edit chains: Chains, pieces: [List<Piece>], contacts: [Contact]) -> u64 {
  claim every lane in 0..lanes {
    chains[lane] == (old chains)[lane]
      or chains[lane] != no_chain and contacts.any(contact => contact.lane == lane)
  }

  claim every contact in contacts {
    is_spread(pieces, contact, chains[contact.lane], has_bit(result, contact.lane))
  }

  var contested: u64 = 0
  for contact in contacts {
    (chain, differs) = last_chain(pieces[contact.tile], contact.cores, chains[contact.lane])
    chains[contact.lane] = chain
    if differs { contested |= bit(contact.lane) }
  }

  contested
}

// Returns the chain of the last piece that has one of the cores, and whether the chain ever
// changed.
inline fn last_chain(own: [Piece], cores: u64, first: u32) -> (u32, Bool) {
  claim if first != no_chain { result.0 != no_chain and (result.1 or result.0 == first) }
  claim every j in 0..lanes {
    if has_bit(cores, j) and chain_of(own, j) >= 0 {
      result.0 != no_chain and (result.1 or result.0 == chain_of(own, j) + 1)
    }
  }

  var chain = first, differs = false
  for at, piece in own {
    invariant every done in own[..at] {
      every j in 0..lanes {
        if has_bit(cores, j) and has_bit(done.lanes, j) {
          chain != no_chain and (differs or chain == done.chain + 1)
        }
      }
    }

    if piece.lanes & cores == 0 { continue }
    if chain != no_chain and chain != piece.chain + 1 { differs = true }
    chain = u32(piece.chain + 1)
  }

  (chain, differs)
}

// The nearest core point so far.
data Candidate { distance: Distance, tile: Size, lane: Lane, chain: Size }

fn nearest_cores(
  space: Space,
  ids: [Int],
  pieces: [List<Piece>],
  home: Size,
  contacts: [Contact],
  contested: u64,
  truth: ProofOnly<Truth>,
) -> List<Candidate?> {
  spec is_sound = can_measure(truth, space, pieces) and are_true(truth, home, contacts)
  claim result.size == lanes
  claim if is_sound {
    every lane, best in result {
      is_candidate(truth, pieces, home, lane, best) and (best is none or has_bit(contested, lane))
    }
  }

  claim if is_sound {
    every contact in contacts {
      if has_bit(contested, contact.lane) {
        is_as_near_as_all(truth, ids, result[contact.lane], contact)
      }
    }
  }

  var nearest = List<Candidate?>.filled(lanes, none)
  for at, contact in contacts {
    invariant if is_sound {
      every lane, best in nearest {
        is_candidate(truth, pieces, home, lane, best) and (best is none or has_bit(contested, lane))
      }
    }

    invariant if is_sound {
      every done in contacts[..at] {
        if has_bit(contested, done.lane) { is_as_near_as_all(truth, ids, nearest[done.lane], done) }
      }
    }

    if contested & bit(contact.lane) == 0 { continue }

    consider(edit nearest[contact.lane], space, ids, pieces, home, contact, truth)
  }

  nearest
}

inline fn consider(
  edit best: Candidate?,
  space: Space,
  ids: [Int],
  pieces: [List<Piece>],
  home: Size,
  contact: Contact,
  truth: ProofOnly<Truth>,
) {
  spec is_sound = can_measure(truth, space, pieces)
    and is_candidate(truth, pieces, home, contact.lane, old best)
    and every j in 0..lanes {
      if has_bit(contact.cores, j) { touches(truth, home, contact.lane, contact.tile, j) }
    }

  claim if is_sound {
    is_candidate(truth, pieces, home, contact.lane, best)
      and is_no_worse(truth, ids, best, old best)
      and is_as_near_as_all(truth, ids, best, contact)
  }

  from = space.tiles[home].points[contact.lane]
  own = pieces[contact.tile]
  for at, piece in own {
    invariant if is_sound {
      is_candidate(truth, pieces, home, contact.lane, best)
        and is_no_worse(truth, ids, best, old best)
    }

    invariant if is_sound {
      every done in own[..at] {
        every j in 0..lanes {
          if has_bit(contact.cores, j) and has_bit(done.lanes, j) {
            is_as_near(truth, ids, best, space.point(contact.tile, j))
          }
        }
      }
    }

    spec before = best
    each_lane(piece.lanes & contact.cores, core => {
      invariant if is_sound {
        is_candidate(truth, pieces, home, contact.lane, best)
          and is_no_worse(truth, ids, best, before)
      }

      invariant if is_sound {
        every j in 0..core {
          if has_bit(contact.cores, j) and has_bit(piece.lanes, j) {
            is_as_near(truth, ids, best, space.point(contact.tile, j))
          }
        }
      }

      distance = space.cloud.distance(from, space.tiles[contact.tile].points[core])
      prove space.cloud.has_measured(distance)
      if best is some(held) and not is_nearer(space, ids, distance, held.distance) { return }

      best = Candidate { distance, tile: contact.tile, lane: core, chain: piece.chain }
    })
  }
}

fn is_nearer(space: Space, ids: [Int], a: Distance, b: Distance) -> Bool {
  spec cloud = space.cloud
  claim if cloud.compares_exactly()
      and cloud.has_measured(a)
      and cloud.has_measured(b)
      and a.from == b.from {
    result == rules.is_nearer(cloud, ids, a.from, a.to, b.to)
  }

  order = space.cloud.compare(a, b)
  order < 0 or order == 0 and ids[a.to] < ids[b.to]
}
