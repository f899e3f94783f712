// From each point's chain to its label, and to the lists of IDs.

part of dbscan

// It has every point, in the rising order of their IDs.
spec fn is_order(ids: [Int], order: [Size]) -> Bool {
  (every point in order { point < ids.size })
    and (every point in 0..ids.size { order.has(point) })
    and every j in 0..order.size {
      every i in 0..j { ids[order[i]] < ids[order[j]] }
    }
}

spec fn are_labels(
  labels: [Label],
  ids: [Int],
  counts: [u32],
  found: [u32],
  numbering: Numbering,
  min_points: Int,
) -> Bool {
  labels.size == ids.size
    and counts.size == ids.size
    and found.size == ids.size
    and every point, label in labels {
      label.id == ids[point]
        and label.neighbor_count == counts[point]
        and label.group == numbering.group_of(found[point])
        and (label.group is none) == (found[point] == 0)
        and (label.role is :core) == (counts[point] >= min_points)
        and (label.role is :stray) == (label.group is none)
    }
}

proof fn lists_match_labels(
  points: Points,
  clustering: Clustering,
  counts: [u32],
  found: [u32],
  by_id: [u32],
  numbering: Numbering,
  min_points: Int,
) {
  require are_labels(clustering.labels, points.ids, counts, found, numbering, min_points)
  require by_id.size == points.by_id.size,
    every at, point in points.by_id { by_id[at] == found[point] }
  require every group in 0..numbering.count {
    any chain in by_id { numbering.group_of(chain) == group }
  }

  require clustering.groups.size == numbering.count,
    numbering.is_list_of(clustering.strays, by_id, points.sorted_ids, none)
  require every group, members in clustering.groups {
    numbering.is_list_of(members, by_id, points.sorted_ids, group)
  }

  claim clustering.is_partition_of(points.ids)

  list_matches_labels(points, found, by_id, numbering, clustering.strays, none)
  prove every group, members in clustering.groups {
    members.size > 0 and has_group(points, found, numbering, members, group)
  } by {
    list_matches_labels(points, found, by_id, numbering, members, group)
  }

  unfold clustering.is_partition_of(points.ids)
}

spec fn has_group(
  points: Points,
  found: [u32],
  numbering: Numbering,
  list: [Int],
  group: Size?,
) -> Bool {
  is_rising(list) and (every id in list { points.ids.has(id) }) and every point, id in points.ids {
    list.has(id) == (numbering.group_of(found.get(point) else 0) == group)
  }
}

proof fn list_matches_labels(
  points: Points,
  found: [u32],
  by_id: [u32],
  numbering: Numbering,
  list: [Int],
  group: Size?,
) {
  require found.size == points.ids.size,
    by_id.size == points.by_id.size,
    every at, point in points.by_id { by_id[at] == found[point] }
  require numbering.is_list_of(list, by_id, points.sorted_ids, group)
  claim has_group(points, found, numbering, list, group)
  claim if any chain in by_id { numbering.group_of(chain) == group } { list.size > 0 }

  unfold numbering.is_list_of(list, by_id, points.sorted_ids, group)
  prove every at, chain in by_id {
    list.has(points.sorted_ids[at]) == (numbering.group_of(chain) == group)
  }

  prove every point, id in points.ids {
    list.has(id) == (numbering.group_of(found[point]) == group)
  } by {
    prove points.by_id.has(point)
    if points.by_id.find(point) is some(at) {
      prove points.sorted_ids[at] == id and by_id[at] == found[point]
    }
  }
}

proof fn labels_follow_chains(
  labels: [Label],
  question: Question,
  counts: [u32],
  found: [u32],
  numbering: Numbering,
) {
  require are_labels(labels, question.ids, counts, found, numbering, question.min_points),
    chains.are_right(question, found)
  require every point, count in counts {
    count == rules.neighbor_count(question.cloud, question.radius, point)
  }

  claim are_dbscan(labels, question)

  unfold are_dbscan(labels, question)
}
