// Lists the core neighbors of the lanes that aren't core.

part of edges

// A pair of tiles is in the later one's record, so this says where an earlier one has to look.
data Referrals {
  // For each tile, the blocks that are about it, and whose records they're in.
  blocks: List<List<(Size, Block)>>,
  // The tiles whose records dropped something.
  droppers: List<Size>,
}

fn Referrals.new(census: Census, cores: [u64]) -> Referrals {
  claim result.blocks.size == cores.size
    and result.are_true(census)
    and result.are_complete(census, cores, census.records.size)

  var referrals = Referrals { blocks: List.filled(cores.size, []), droppers: [] }
  for t, record in census.records {
    invariant referrals.blocks.size == cores.size
      and referrals.are_true(census)
      and referrals.are_complete(census, cores, t)

    if cores[t] == 0 { continue }
    if record.dropped.first_from(0) is not none { referrals.droppers.push(t) }
    for at, block in record.blocks {
      invariant every done in record.blocks[..at] { referrals.has(t, done) }

      referrals.blocks[block.other].push((t, block))
    }
  }

  referrals
}

// A lane that isn't core has these core neighbors in a tile. It has fewer than `min_points` in all.
data Contact { lane: Lane, tile: Size, cores: u64 }

fn contacts_of(
  space: Space,
  census: Census,
  cores: [u64],
  referrals: Referrals,
  home: Size,
  radius: F64,
  truth: ProofOnly<Truth>,
) -> List<Contact> {
  spec is_sound = is_of(truth, space, radius, cores)
    and census.has_records(space, radius)
    and census.has_counts(space, radius)
    and census.records.size == cores.size
    and referrals.blocks.size == cores.size
    and referrals.are_true(census)
    and referrals.are_complete(census, cores, cores.size)
  claim if is_sound {
    are_true(truth, home, result) and every b in 0..cores.size { has_tile(truth, home, result, b) }
  }

  wanted = ~cores[home] & masks.bitmask_x64(lane => census.counts[home][lane] > 1)
  proof if is_sound { crowded_are_wanted(truth, census, home, wanted) }
  var contacts = List<Contact>()
  if wanted == 0 { return contacts }

  add_own(edit contacts, census.records[home], cores, home, wanted, truth)
  spec with_own = contacts
  add_referred(edit contacts, census, cores, home, wanted, referrals.blocks[home], truth)
  spec with_kept = contacts
  var dropped = census.records[home].dropped.list().filter(t => cores[t] != 0)
  dropped.append(referrals.droppers.filter(t => census.records[t].dropped.has(home)))
  if not dropped.is_empty() {
    add_dropped(edit contacts, space, cores, home, wanted, dropped, radius, truth)
  }

  proof if is_sound {
    contacts_stay(truth, home, with_own, contacts)
    contacts_stay(truth, home, with_kept, contacts)
    prove every b in 0..cores.size { has_tile(truth, home, contacts, b) } by {
      prove if cores[b] != 0
          and (census.records[home].dropped.has(b)
            or referrals.droppers.has(b) and census.records[b].dropped.has(home)) {
        dropped.has(b)
      }

      nothing_is_missed(truth, census, referrals, home, contacts, b)
    }
  }

  contacts
}

simd fn add_own(
  edit contacts: List<Contact>,
  record: Record,
  cores: [u64],
  home: Size,
  wanted: u64,
  _truth: ProofOnly<Truth>,
) {
  spec is_sound = _truth.cores == cores
    and is_wanted(_truth, home, wanted)
    and are_true(_truth, home, old contacts)
    and record.has_true_blocks(_truth.space, _truth.radius, home)
  claim if is_sound {
    are_true(_truth, home, contacts)
      and every block in record.blocks { has_earlier(_truth, home, contacts, block.other) }
  }

  for at, block in record.blocks {
    invariant if is_sound {
      are_true(_truth, home, contacts)
        and every done in record.blocks[..at] { has_earlier(_truth, home, contacts, done.other) }
    }

    proof other_rows_are_empty(record, block)
    each_lane(block.rows & wanted, lane => {
      invariant if is_sound { are_true(_truth, home, contacts) }
      invariant if is_sound {
        every i in 0..lane {
          every j in 0..lanes {
            if touches(_truth, home, i, block.other, j) and has_bit(record.mask(block, i), j) {
              is_listed(contacts, i, block.other, j)
            }
          }
        }
      }

      near = record.neighbors(block, lane) & cores[block.other]
      prove if is_sound {
        every j in 0..lanes {
          has_bit(near, j)
            == (touches(_truth, home, lane, block.other, j)
              and has_bit(record.mask(block, lane), j))
        }
      }

      add_contact(edit contacts, lane, block.other, near)
    })
  }
}

inline fn add_contact(edit contacts: List<Contact>, lane: Lane, t: Size, cores: u64) {
  claim contacts
    == if cores == 0 { old contacts } else { old contacts + [Contact { lane, tile: t, cores }] }
  claim every j in 0..lanes {
    if has_bit(cores, j) { is_listed(contacts, lane, t, j) }
  }

  if cores != 0 { contacts.push(Contact { lane, tile: t, cores }) }
}

simd fn add_referred(
  edit contacts: List<Contact>,
  census: Census,
  cores: [u64],
  home: Size,
  wanted: u64,
  blocks: [(Size, Block)],
  truth: ProofOnly<Truth>,
) {
  spec is_sound = truth.cores == cores
    and is_wanted(truth, home, wanted)
    and are_true(truth, home, old contacts)
    and census.has_records(truth.space, truth.radius)
    and every (t, block) in blocks {
      t < census.records.size and block.other == home and census.records[t].blocks.has(block)
    }

  claim (old contacts).is_prefix_of(contacts)
  claim if is_sound {
    are_true(truth, home, contacts)
      and every entry in blocks { has_later(truth, home, contacts, entry.0) }
  }

  for at, (t, block) in blocks {
    invariant if is_sound {
      are_true(truth, home, contacts)
        and every done in blocks[..at] { has_later(truth, home, contacts, done.0) }
    }

    add_block(edit contacts, census.records[t], t, block, cores[t], wanted, truth)
  }
}

inline fn add_block(
  edit contacts: List<Contact>,
  record: Record,
  t: Size,
  block: Block,
  cores: u64,
  wanted: u64,
  _truth: ProofOnly<Truth>,
) {
  spec home = block.other
  spec is_sound = _truth.cores.get(t) == cores
    and is_wanted(_truth, home, wanted)
    and are_true(_truth, home, old contacts)
    and is_true_block(_truth, record, t, block)
  claim (old contacts).is_prefix_of(contacts)
  claim if is_sound {
    are_true(_truth, home, contacts) and has_later(_truth, home, contacts, t)
  }

  proof nearness_is_mutual(_truth.space, _truth.radius, home, t)
  each_lane(block.rows & cores, row => {
    invariant if is_sound { are_true(_truth, home, contacts) }
    invariant if is_sound {
      every j in 0..row {
        every i in 0..lanes {
          if touches(_truth, home, i, t, j) and has_bit(record.mask(block, j), i) {
            is_listed(contacts, i, t, j)
          }
        }
      }
    }

    near = record.neighbors(block, row) & wanted
    prove if is_sound {
      every i in 0..lanes {
        has_bit(near, i)
          == (touches(_truth, home, i, t, row) and has_bit(record.mask(block, row), i))
      }
    }

    add_core(edit contacts, near, t, row)
  })
}

// Adds one core point as a contact of each of some lanes.
inline fn add_core(edit contacts: List<Contact>, near: u64, t: Size, core: Lane) {
  claim (old contacts).is_prefix_of(contacts)
  claim every at in old contacts.size..contacts.size {
    has_bit(near, contacts[at].lane)
      and contacts[at].tile == t
      and contacts[at].cores != 0
      and every j in 0..lanes { has_bit(contacts[at].cores, j) == (j == core) }
  }

  claim every i in 0..lanes {
    if has_bit(near, i) { is_listed(contacts, i, t, core) }
  }

  cores = bit(core)
  each_lane(near, lane => {
    invariant every at in old contacts.size..contacts.size {
      has_bit(near, contacts[at].lane) and contacts[at].tile == t and contacts[at].cores == cores
    }

    invariant every i in 0..lane {
      if has_bit(near, i) { is_listed(contacts, i, t, core) }
    }

    add_contact(edit contacts, lane, t, cores)
  })
}

fn add_dropped(
  edit contacts: List<Contact>,
  space: Space,
  cores: [u64],
  home: Size,
  wanted: u64,
  dropped: [Size],
  radius: F64,
  _truth: ProofOnly<Truth>,
) {
  spec is_sound = is_of(_truth, space, radius, cores)
    and is_wanted(_truth, home, wanted)
    and are_true(_truth, home, old contacts)
  claim (old contacts).is_prefix_of(contacts)
  claim if is_sound {
    are_true(_truth, home, contacts) and every t in dropped { has_tile(_truth, home, contacts, t) }
  }

  var probe = Probe(space, radius)
  for at, t in dropped {
    invariant if is_sound {
      are_true(_truth, home, contacts)
        and every done in dropped[..at] { has_tile(_truth, home, contacts, done) }
    }

    matched = probe.run(space, home, wanted, t)
    prove if is_sound { probe.has_pairs(matched, space, radius, home, wanted, t) }
    each_lane(matched, lane => {
      invariant if is_sound { are_true(_truth, home, contacts) }
      invariant if is_sound {
        every i in 0..lane {
          every j in 0..lanes {
            if touches(_truth, home, i, t, j) { is_listed(contacts, i, t, j) }
          }
        }
      }

      near = probe.neighbors(lane) & cores[t]
      prove if is_sound {
        every j in 0..lanes { has_bit(near, j) == touches(_truth, home, lane, t, j) }
      }

      add_contact(edit contacts, lane, t, near)
    })
  }
}
