// Turns chains into groups, which are numbered in the order that their points come.

import ./edges { no_chain }

// For each chain, its group and its number of points. The strays count as a chain with no group.
pub type Numbering { groups: List<Size?>, sizes: List<Size> }

// `chains` has each point's, and they go up to `chain_count`.
pub fn Numbering.new(chains: [u32], chain_count: Size) -> Numbering {
  var groups = List<Size?>.filled(chain_count + 1, none), next: Size = 0
  var sizes = List<Size>.filled(chain_count + 1, 0)
  for chain in chains {
    if sizes[chain] == 0 and chain != no_chain {
      groups[chain] = next
      next += 1
    }

    sizes[chain] += 1
  }

  Numbering { groups, sizes }
}

pub inline fn Numbering.group(self, chain: u32) -> Size? { @groups[chain] }

// Returns the IDs in each group, and the strays' IDs. They stay in the order that they're given.
pub fn Numbering.members(self, chains: [u32], ids: [Int]) -> (List<List<Int>>, List<Int>) {
  require chains.size == ids.size

  var lists = List.filled(@sizes.size, List<Int>())
  for chain, size in @sizes { lists[chain].reserve_exact(size) }
  for at, chain in chains { lists[chain].push(ids[at]) }

  var members = List.filled(lists.size - 1, List<Int>())
  for chain, entry in @groups {
    if entry is some(group) { members[group] = lists[chain].take() }
  }

  (members, lists[no_chain].take())
}
