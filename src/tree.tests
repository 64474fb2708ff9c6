import random

fn tree_of(parents: [Size]) -> Tree {
  var tree = Tree()
  for parent in parents { tree.add(parent) }
  tree
}

// 0 leads 1 and 2, 1 leads 3 and 4, and 4 leads 5.
fn sample() -> Tree { tree_of([0, 0, 0, 1, 1, 4]) }

expect sample().totals([1, 1, 1, 1, 1, 1]) == [5, 3, 0, 0, 1, 0]
expect sample().totals([100_000, 10_000, 1000, 100, 10, 1]) == [11_111, 111, 0, 0, 1, 0]
expect sample().layers() == [3, 2, 0, 0, 1, 0]
expect sample().lowest_over(3, 5) == 1
expect sample().lowest_over(5, 2) == 0
expect sample().lowest_over(1, 5) == 1
expect sample().lowest_over(4, 4) == 4
expect Tree().totals([]).is_empty() and Tree().layers().is_empty()

// The places after the top are dealt out in turn among some chains. Two in different chains only
// meet at the top.
test "finding the lowest place over two is quick, however deep the tree is" {
  (size, chains) = (100_000, each(1, 2, 3, 1000))
  tree = tree_of(List.filled_by(size, place => max(place - chains, 0)))
  var rng = random.new(chains)
  for _ in 0..300_000 {
    (first, second) = (rng.below(size), rng.below(size))
    expect tree.lowest_over(first, second)
      == if (first - second) % chains == 0 { min(first, second) } else { 0 }
  }
}
