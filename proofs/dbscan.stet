// From each point's chain to its label, and to the lists of IDs.

part of dbscan

// It has every point, in the rising order of their IDs.
spec fn is_order(ids: [Int], order: [Size]) -> Bool {
  (every point in order { point < ids.size })
    and (every point in 0..ids.size { order.has(point) })
    and every j in 0..order.size {
      every i in 0..j { ids[order[i]] < ids[order[j]] }
    }
}

spec fn are_labels(
  labels: [Label],
  ids: [Int],
  counts: [u32],
  found: [u32],
  numbering: Numbering,
  min_points: Int,
) -> Bool {
  labels.size == ids.size
    and counts.size == ids.size
    and found.size == ids.size
    and every point, label in labels {
      label.id == ids[point]
        and label.neighbor_count == counts[point]
        and label.group == numbering.group_of(found[point])
        and (label.group is none) == (found[point] == 0)
        and (label.role is :core) == (found[point] != 0 and counts[point] >= min_points)
        and (label.role is :stray) == (label.group is none)
    }
}

proof fn lists_match_labels(
  points: Points,
  clustering: Clustering,
  counts: [u32],
  found: [u32],
  by_id: [u32],
  numbering: Numbering,
  min_points: Int,
) {
  require are_labels(clustering.labels, points.ids, counts, found, numbering, min_points)
  require by_id.size == points.by_id.size,
    every at, point in points.by_id { by_id[at] == found[point] }
  require every group in 0..numbering.count {
    any chain in by_id { numbering.group_of(chain) == group }
  }

  require clustering.groups.size == numbering.count,
    numbering.is_list_of(clustering.strays, by_id, points.sorted_ids, none)
  require every group, members in clustering.groups {
    numbering.is_list_of(members, by_id, points.sorted_ids, group)
  }

  claim clustering.is_partition_of(points.ids)
}

proof fn numbers_follow_ids(
  points: Points,
  labels: [Label],
  counts: [u32],
  found: [u32],
  by_id: [u32],
  numbering: Numbering,
  min_points: Int,
) {
  require are_labels(labels, points.ids, counts, found, numbering, min_points)
  require by_id.size == points.by_id.size,
    every at, point in points.by_id { by_id[at] == found[point] }
  require numbering.is_in_order_of(by_id)
  claim are_numbered_by_id(labels)
}

proof fn radii_match_labels(
  points: Points,
  labels: [Label],
  group_radii: [F64],
  counts: [u32],
  found: [u32],
  chain_radii: [F64],
  numbering: Numbering,
  min_points: Int,
) {
  require are_labels(labels, points.ids, counts, found, numbering, min_points)
  require climb.are_right(points.space, points.ids, min_points, counts, found, chain_radii)
  require chain_radii.size > 0, group_radii.size == numbering.count
  require every chain, entry in numbering.groups {
    if entry is some(group) {
      chain < chain_radii.size and identical(group_radii[group], chain_radii[chain])
    }
  }

  claim are_dbscan_groups(labels, group_radii, Question {
    cloud: points.space.cloud,
    ids: points.ids,
    radius: chain_radii[0],
    min_points,
  })
}
