// The shape of a reporting tree. Its places are numbered from the top down, so the top is 0 and a
// parent always has a lower number than its children. A loop or a second top can't be written.

pub type Tree {
  pub readonly parents: List<Size> = [],  // The top's entry means nothing.
  shortcuts: List<Shortcut> = [],
}
  claim every place in 1..@parents.size { @parents[place] < place }
  claim @shortcuts.size == @parents.size
  claim every place, shortcut in @shortcuts { shortcut.to < max(place, 1) }

  // A shortcut goes to the parent, or on from there by two more shortcuts.
  claim every place in 1..@parents.size {
    @shortcuts[place].to == @parents[place]
      or @shortcuts[place].to == @shortcuts[@shortcuts[@parents[place]].to].to
  }

// A way up from a place, past `length` layers. Lengths go 1, 1, 3, 1, 1, 3, 7 and so on down a
// chain, so a climb of n layers takes about log n steps.
data Shortcut { to: Size, length: Int }

pub fn Tree.new() -> Tree { Tree {} }

// Adds a place under `parent`. The first place to be added is the top.
pub fn Tree.add(edit self, parent: Size) {
  require @parents.is_empty() or parent < @parents.size

  var shortcut = Shortcut { to: 0, length: 0 }
  if not @parents.is_empty() {
    first = @shortcuts[parent]
    second = @shortcuts[first.to]
    shortcut = if first.length == second.length {
      Shortcut { to: second.to, length: 1 + first.length + second.length }
    } else {
      Shortcut { to: parent, length: 1 }
    }
  }

  @shortcuts.push(shortcut)
  @parents.push(parent)
}

// Whether `leader` is `place` itself, or is on its chain of parents.
pub spec fn Tree.covers(self, leader: Int, place: Int) -> Bool {
  decreases place

  place == leader or (0 < place < @parents.size and @covers(leader, @parents[place]))
}

pub proof fn every_chain_reaches_the_top(tree: Tree, place: Int) {
  require 0 <= place < tree.parents.size
  claim tree.covers(0, place)
}

pub proof fn no_chain_loops(tree: Tree, leader: Int, place: Int) {
  about tree.covers(leader, place)
  claim if tree.covers(leader, place) { leader <= place }
}

// From `middle` up, a place's chain is the same as that of `middle`.
proof fn chains_agree(tree: Tree, leader: Int, middle: Int, place: Int) {
  about tree.covers(leader, place), tree.covers(middle, place)
  claim if tree.covers(middle, place) and leader <= middle {
    tree.covers(leader, place) == tree.covers(leader, middle)
  }
}

proof fn shortcuts_stay_on_chain(tree: Tree, place: Int) {
  require 0 <= place < tree.parents.size
  decreases place
  claim tree.covers(tree.shortcuts[place].to, place)

  if place > 0 {
    parent = tree.parents[place]
    middle = tree.shortcuts[parent].to
    shortcuts_stay_on_chain(tree, parent)
    shortcuts_stay_on_chain(tree, middle)
  }
}

// Returns the lowest place that covers both.
pub fn Tree.lowest_over(self, first: Size, second: Size) -> Size {
  require first < @parents.size, second < @parents.size
  claim terminates
  claim result < @parents.size
  claim @covers(result, first) and @covers(result, second)
  claim every leader: Int {
    if @covers(leader, first) and @covers(leader, second) { @covers(leader, result) }
  }

  var place = first
  while not @is_over(place, second) {
    decreases place

    // The climb never passes a place that covers both.
    invariant every leader: Int {
      if @covers(leader, first) and @covers(leader, second) { @covers(leader, place) }
    }

    proof shortcuts_stay_on_chain(self, place)
    far = @shortcuts[place].to
    place = if @is_over(far, second) { @parents[place] } else { far }
  }

  place
}

// What `covers` says, found by the shortcuts.
fn Tree.is_over(self, leader: Size, start: Size) -> Bool {
  require start < @parents.size
  claim terminates
  claim result == @covers(leader, start)

  var place = start
  while place > leader {
    decreases place

    proof shortcuts_stay_on_chain(self, place)
    far = @shortcuts[place].to
    place = if far < leader { @parents[place] } else { far }
  }

  place == leader
}

// Returns, for each place, the number of steps in the longest chain beneath it.
pub fn Tree.layers(self) -> List<Int> {
  claim result.size == @parents.size
  claim every place in 0..result.size { result[place] >= 0 }
  claim every place in 1..result.size { result[@parents[place]] > result[place] }
  claim every leader in 0..result.size {
    result[leader] == 0 or any place in 1..result.size {
      @parents[place] == leader and result[leader] == result[place] + 1
    }
  }

  var layers = List.filled(@parents.size, 0)
  for place in reverse 1..@parents.size {
    parent = @parents[place]
    layers[parent] = max(layers[parent], layers[place] + 1)
  }

  layers
}

// The sum of the amounts of all the places beneath `leader`, among the first `count`.
pub spec fn Tree.sum_beneath(self, leader: Int, amounts: [Int], count: Int) -> Int {
  decreases count

  if count <= 0 or count > amounts.size { return 0 }
  place = count - 1
  is_beneath = place != leader and @covers(leader, place)
  @sum_beneath(leader, amounts, place) + if is_beneath { amounts[place] } else { 0 }
}

// The sum of the amounts of the children of `leader`, from the place `first` on.
pub spec fn Tree.sum_of_children(self, leader: Int, amounts: [Int], first: Int) -> Int {
  decreases amounts.size - first

  if first < 1 or first >= amounts.size or first >= @parents.size { return 0 }
  is_child = @parents[first] == leader
  @sum_of_children(leader, amounts, first + 1) + if is_child { amounts[first] } else { 0 }
}

// Given an amount for each place, returns the total beneath each place, which leaves out its own.
pub fn Tree.totals(self, amounts: [Int]) -> List<Int> {
  require amounts.size == @parents.size
  claim result.size == amounts.size

  // A total is the children's amounts plus the totals beneath those children.
  claim every leader in 0..result.size {
    result[leader] == @sum_of_children(leader, amounts, 1) + @sum_of_children(leader, result, 1)
  }

  // Nobody beneath a leader is missed or counted twice, and nobody else is counted.
  claim every leader in 0..result.size {
    result[leader] == @sum_beneath(leader, amounts, amounts.size)
  }

  var totals = List.filled(amounts.size, 0)

  for place in reverse 1..amounts.size {
    invariant every leader in 0..totals.size {
      totals[leader]
        == @sum_of_children(leader, amounts, place) + @sum_of_children(leader, totals, place)
    }

    // What a leader still lacks is held by the places beneath it that haven't passed theirs up.
    invariant every leader in 0..totals.size {
      @sum_beneath(leader, amounts, amounts.size)
        == totals[leader]
          + @sum_beneath(leader, amounts, place)
          + @sum_beneath(leader, totals, place)
    }

    spec before = totals
    parent = @parents[place]
    totals[parent] += amounts[place] + totals[place]

    prove every leader in 0..totals.size {
      @sum_beneath(leader, amounts, amounts.size)
        == totals[leader]
          + @sum_beneath(leader, amounts, place)
          + @sum_beneath(leader, totals, place)
    } by {
      one_place_changes(self, leader, before, totals, parent, place)
    }
  }

  totals
}

proof fn one_place_changes(
  tree: Tree,
  leader: Int,
  before: [Int],
  after: [Int],
  changed: Int,
  count: Int,
) {
  require before.size == after.size, 0 <= changed < before.size, count <= before.size
  require every place in 0..before.size { place == changed or before[place] == after[place] }
  claim tree.sum_beneath(leader, after, count) - tree.sum_beneath(leader, before, count)
    == if changed < count and changed != leader and tree.covers(leader, changed) {
      after[changed] - before[changed]
    } else {
      0
    }
}
