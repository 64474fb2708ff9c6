fn tree_of(parents: [Size]) -> Tree {
  var tree = Tree()
  for parent in parents { tree.add(parent) }
  tree
}

// 0 leads 1 and 2, 1 leads 3 and 4, and 4 leads 5.
fn sample() -> Tree { tree_of([0, 0, 0, 1, 1, 4]) }

expect sample().totals([1, 1, 1, 1, 1, 1]) == [5, 3, 0, 0, 1, 0]
expect sample().totals([100_000, 10_000, 1000, 100, 10, 1]) == [11_111, 111, 0, 0, 1, 0]
expect sample().layers() == [3, 2, 0, 0, 1, 0]
expect sample().lowest_over(3, 5) == 1
expect sample().lowest_over(5, 2) == 0
expect sample().lowest_over(1, 5) == 1
expect sample().lowest_over(4, 4) == 4
expect Tree().totals([]).is_empty() and Tree().layers().is_empty()
