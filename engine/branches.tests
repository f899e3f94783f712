// A group here is the core points from one number to just before another, and its seed is the
// first. Returns each choice's seed and radius.
fn chosen(ladder: [F64], by_rung: [List<(Size, Size)>]) -> List<(Size, F64)> {
  var branches = Branches()
  for spans in by_rung {
    branches.climb(
      ladder,
      spans.map(((start, end)) => Group { seed: start, cores: end - start }),
      seed => spans.find_where(((start, end)) => start <= seed < end) else panic("groups grow"),
    )
  }

  branches.finish(ladder).map(choice => (choice.seed, ladder[choice.rung])).sorted()
}

test "a branch gives its middle radius, or the higher of two" {
  ladder: List<F64> = [1.0, 2.0, 3.0, 4.0]
  expect chosen(ladder, [[(0, 3)], [(0, 3)], [(0, 4)], [(0, 9)]]) == [(0, 3.0)]
  expect chosen(ladder, [[], [(0, 3)], [(0, 4)], [(0, 9)]]) == [(0, 3.0)]
  expect chosen(ladder, [[], [], [(0, 4)], [(0, 9)]]) == [(0, 4.0)]
  expect chosen(ladder, [[], [], [], [(0, 9)]]) == [(0, 4.0)]
  expect chosen(ladder, [[], [], [], []]) == []
}

test "a branch replaces those beneath it unless they total more" {
  expect chosen([1.0, 2.0], [[(0, 3), (3, 6)], [(0, 12), (50, 53)]]) == [(0, 2.0), (50, 2.0)]
  expect chosen([1.0, 2.0], [[(0, 3), (3, 6)], [(0, 11), (50, 53)]])
    == [(0, 1.0), (3, 1.0), (50, 2.0)]
}

test "a branch is held against those that are chosen beneath it, however far down" {
  // The first two total 8, and their union scores 4. With the third's 3, that's 11 to beat.
  lower: List<List<(Size, Size)>> = [[(0, 4), (4, 8), (8, 10)], [(0, 8), (8, 10)]]
  expect chosen([1.0, 2.0, 4.0], lower + [[(0, 43), (50, 53)]])
    == [(0, 1.0), (4, 1.0), (8, 2.0), (50, 4.0)]
  expect chosen([1.0, 2.0, 4.0], lower + [[(0, 44), (50, 53)]]) == [(0, 4.0), (50, 4.0)]
}

test "a branch that's alone at the top gives way to any beneath it" {
  expect chosen([1.0, 2.0], [[(0, 3), (3, 6)], [(0, 1000)]]) == [(0, 1.0), (3, 1.0)]
}
