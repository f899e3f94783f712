// Gives each edge point the chain of its nearest core point. Nearly always, all of its core
// neighbors are in one chain, and no distance has to be measured.

import masks
import parallel
import ./census { Block, Census }
import ./cloud { Distance }
import ./links { Piece }
import ./probe { Probe }
import ./space { Space }
import ./tile { Lane, bit, each_lane, lanes }

// Each lane's chain, counting from 1, or `no_chain` for a stray.
pub type Chains = [u32; lanes]
pub const no_chain = u32(0)

// Returns the chains of each tile's points, core or not. The lower ID wins a tie.
pub fn attach(
  space: Space,
  ids: [Int],
  census: Census,
  cores: [u64],
  pieces: [List<Piece>],
  radius: F64,
) -> List<Chains> {
  // A pair of tiles is in the later one's record.
  var later_blocks = List.filled(cores.size, List<(Size, Block)>()), droppers = List<Size>()
  for t, record in census.records {
    if cores[t] == 0 { continue }
    if not record.dropped.is_empty() { droppers.push(t) }
    for block in record.blocks { later_blocks[block.other].push((t, block)) }
  }

  parallel.filled_by(cores.size, home => {
    wanted = ~cores[home] & masks.bitmask_x64(lane => census.counts[home][lane] > 1)
    var contacts = List<Contact>()
    if wanted != 0 {
      add_kept(edit contacts, census, cores, home, wanted, later_blocks[home])
      var dropped = census.records[home].dropped.list().filter(t => cores[t] != 0)
      dropped.append(droppers.filter(t => census.records[t].dropped.has(home)))
      if not dropped.is_empty() {
        add_dropped(edit contacts, space, cores, home, wanted, dropped, radius)
      }
    }

    settle(space, ids, pieces, home, contacts)
  })
}

// A lane that isn't core has these core neighbors in a tile. It has fewer than `min_points` in all.
data Contact { lane: Lane, tile: Size, cores: u64 }

simd fn add_kept(
  edit contacts: List<Contact>,
  census: Census,
  cores: [u64],
  home: Size,
  wanted: u64,
  later_blocks: [(Size, Block)],
) {
  record = census.records[home]
  for block in record.blocks {
    each_lane(block.rows & wanted, lane => {
      near = record.neighbors(block, lane) & cores[block.other]
      if near != 0 {
        contacts.push(Contact { lane, tile: block.other, cores: near })
      }
    })
  }

  for (t, block) in later_blocks {
    each_lane(block.rows & cores[t], row => {
      neighbors = census.records[t].neighbors(block, row)
      each_lane(neighbors & wanted, lane => contacts.push(Contact {
        lane,
        tile: t,
        cores: bit(row),
      }))
    })
  }
}

fn add_dropped(
  edit contacts: List<Contact>,
  space: Space,
  cores: [u64],
  home: Size,
  wanted: u64,
  dropped: [Size],
  radius: F64,
) {
  var probe = Probe(space, radius)
  for t in dropped {
    each_lane(probe.run(space, home, wanted, t), lane => {
      near = probe.neighbors(lane) & cores[t]
      if near != 0 { contacts.push(Contact { lane, tile: t, cores: near }) }
    })
  }
}

fn settle(
  space: Space,
  ids: [Int],
  pieces: [List<Piece>],
  home: Size,
  contacts: [Contact],
) -> Chains {
  var chains = [no_chain; lanes], contested: u64 = 0
  for piece in pieces[home] {
    each_lane(piece.lanes, lane => { chains[lane] = u32(piece.chain + 1) })
  }

  for contact in contacts {
    for piece in pieces[contact.tile] {
      if piece.lanes & contact.cores == 0 { continue }
      if chains[contact.lane] != no_chain and chains[contact.lane] != piece.chain + 1 {
        contested |= bit(contact.lane)
      }

      chains[contact.lane] = u32(piece.chain + 1)
    }
  }

  if contested == 0 { return chains }

  var nearest = List<Distance?>.filled(lanes, none)
  for contact in contacts {
    if contested & bit(contact.lane) == 0 { continue }

    from = space.tiles[home].points[contact.lane]
    for piece in pieces[contact.tile] {
      each_lane(piece.lanes & contact.cores, core => {
        distance = space.cloud.distance(from, space.tiles[contact.tile].points[core])
        if nearest[contact.lane] is some(best) and not is_nearer(space, ids, distance, best) {
          return
        }

        nearest[contact.lane] = distance
        chains[contact.lane] = u32(piece.chain + 1)
      })
    }
  }

  chains
}

fn is_nearer(space: Space, ids: [Int], a: Distance, b: Distance) -> Bool {
  order = space.cloud.compare(a, b)
  order < 0 or order == 0 and ids[a.to] < ids[b.to]
}
