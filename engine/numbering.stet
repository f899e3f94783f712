// Turns chains into groups, which are numbered in the order that their points come.

import ./edges { no_chain }

// For each chain, its group and its number of points. The strays count as a chain with no group.
pub type Numbering { pub readonly groups: List<Size?>, pub readonly count: Size, sizes: List<Size> }
  claim @groups.size > 0 and @groups[0] is none
  claim are_numbers(@groups, @count)

// No two chains have the same group.
pub spec fn are_numbers(groups: [Size?], count: Int) -> Bool {
  every chain, entry in groups {
    if entry is some(group) {
      group < count and every other, again in groups { other == chain or again != group }
    }
  }
}

pub spec fn Numbering.group_of(self, chain: u32) -> Size? {
  if chain < @groups.size { @groups[chain] } else { none }
}

// Each point of a group comes after some point of the group before it.
pub spec fn Numbering.is_in_order_of(self, chains: [u32]) -> Bool {
  every at, chain in chains {
    if @group_of(chain) is some(group) and group > 0 {
      any earlier in 0..at { @group_of(chains[earlier]) == group - 1 }
    }
  }
}

// `chains` has each point's, and they go up to `chain_count`.
pub fn Numbering.new(chains: [u32], chain_count: Size) -> Numbering {
  claim every chain in chains { (result.group_of(chain) is none) == (chain == no_chain) }
  claim result.is_in_order_of(chains)
  claim every group in 0..result.count {
    any chain in chains { result.group_of(chain) == group }
  }

  var groups = List<Size?>.filled(chain_count + 1, none), count: Size = 0
  var sizes = List<Size>.filled(chain_count + 1, 0)
  spec var firsts: List<Int> = []
  for at, chain in chains {
    invariant every other, entry in groups {
      (entry is none) == (other == no_chain or sizes[other] == 0)
    }

    invariant firsts.size == count
      and every group, first in firsts { 0 <= first < at and groups[chains[first]] == group }

    // A group only gets its number once the one before it has a point.
    invariant every done in 0..at {
      sizes[chains[done]] > 0
        and if groups[chains[done]] is some(group) and group > 0 { firsts[group - 1] < done }
    }

    if sizes[chain] == 0 and chain != no_chain {
      groups[chain] = count
      spec firsts = firsts + [at]
      count += 1
    }

    sizes[chain] += 1
  }

  Numbering { groups, count, sizes }
}

pub inline fn Numbering.group(self, chain: u32) -> Size? {
  claim result == @group_of(chain)

  @groups[chain]
}

// Given a number for each chain, returns one for each group.
pub fn Numbering.by_group(self, by_chain: [F64]) -> List<F64> {
  claim result.size == @count
  claim every chain, entry in @groups {
    if entry is some(group) {
      chain < by_chain.size and identical(result[group], by_chain[chain])
    }
  }

  var numbers = List.filled(@count, 0.0)
  for chain, entry in @groups {
    if entry is some(group) { numbers[group] = by_chain[chain] }
  }

  numbers
}

pub spec fn is_rising(ids: [Int]) -> Bool {
  every j in 0..ids.size {
    every i in 0..j { ids[i] < ids[j] }
  }
}

// The list has the IDs of the points whose chains have this group, each once, and nothing else.
pub spec fn Numbering.is_list_of(
  self,
  list: [Int],
  chains: [u32],
  ids: [Int],
  group: Size?,
) -> Bool {
  opaque

  is_rising(list)
    and (every id in list { ids.has(id) })
    and every at, id in ids { list.has(id) == (@group_of(chains.get(at) else 0) == group) }
}

// Returns the IDs in each group, and the strays' IDs. They stay in the order that they're given.
pub fn Numbering.members(self, chains: [u32], ids: [Int]) -> (List<List<Int>>, List<Int>) {
  require chains.size == ids.size
  proved require is_rising(ids),
    every chain in chains { (@group_of(chain) is none) == (chain == no_chain) }
  claim result.0.size == @count and @is_list_of(result.1, chains, ids, none)
  claim every group, list in result.0 { @is_list_of(list, chains, ids, group) }

  // The strays' list comes after the groups'.
  var lists = List.filled(@count + 1, List<Int>())
  for chain, size in @sizes {
    if size > 0 { lists[@groups[chain] else @count].reserve_exact(size) }
  }

  for at, chain in chains {
    invariant every list in lists {
      is_rising(list) and every id in list { at > 0 and id <= ids[at - 1] and ids.has(id) }
    }

    invariant every place, list in lists {
      every done in 0..at {
        list.has(ids[done]) == ((@group_of(chains[done]) else @count) == place)
      }
    }

    lists[@groups[chain] else @count].push(ids[at])
  }

  strays = lists.pop() else never
  (lists, strays)
}
