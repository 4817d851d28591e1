// The levels of a tree, one at a time.

part of geometry

// How many fragments lie this high above some leaves. It's 0 above the root.
pub spec fn Geometry.level_width(self, leaves: Int, height: Int) -> Int {
  claim leaves < 0 or 0 <= result <= leaves

  if height <= 0 { return leaves }
  below = @level_width(leaves, height - 1)
  if below <= 1 { 0 } else { below.ceil_div(@fanout()) }
}

// How many fragments lie in the levels below that one.
pub spec fn Geometry.level_start(self, leaves: Int, height: Int) -> Int {
  claim leaves < 0 or result >= 0

  if height <= 0 {
    0
  } else {
    @level_start(leaves, height - 1) + @level_width(leaves, height - 1)
  }
}

// Which fragment of a level lies above a leaf.
pub spec fn Geometry.above(self, leaf: Int, height: Int) -> Int {
  claim if leaf >= 0 { 0 <= result <= leaf } else { result < 0 }

  if height <= 0 { leaf } else { @above(leaf, height - 1).floor_div(@fanout()) }
}

// The index of the first fragment that lies this far below another.
pub spec fn Geometry.first_under(self, index: Int, levels: Int) -> Int {
  claim index < 0 or result >= 0

  if levels <= 0 { index } else { @first_under(index, levels - 1) * @fanout() }
}

// How many leaves hold this many bytes.
pub spec fn Geometry.leaves(self, size: Int) -> Int {
  claim (result - 1) * @fragment_size() < size <= result * @fragment_size()
  claim size < 0 or 0 <= result <= size

  size.ceil_div(@fragment_size())
}

// The most slots that a drop of this many bytes copies at once.
pub spec fn Geometry.most_slots(self, dropped: Int) -> Int {
  max(min(@leaves(dropped), @fanout()), 1)
}

// Whether the root lies this high above some leaves.
pub spec fn Geometry.is_depth(self, leaves: Int, depth: Int) -> Bool {
  leaves >= 1 and depth >= 0 and @level_width(leaves, depth) == 1
}

pub proof fn above_is_a_shift(geometry: Geometry, leaf: Int, height: Int) {
  require leaf >= 0, height >= 0
  decreases height

  claim geometry.above(leaf, height) == leaf >> (height * geometry.fanout_shift())

  if height > 0 {
    above_is_a_shift(geometry, leaf, height - 1)
    shifts_add_up(leaf, (height - 1) * geometry.fanout_shift(), geometry.fanout_shift())
  }
}

proof fn first_under_is_a_shift(geometry: Geometry, index: Int, levels: Int) {
  require index >= 0, levels >= 0
  decreases levels

  claim geometry.first_under(index, levels) == index << (levels * geometry.fanout_shift())

  if levels > 0 { first_under_is_a_shift(geometry, index, levels - 1) }
}

// Leaving out some whole trees moves each level's indexes by a whole number of fragments.
pub proof fn skipping(geometry: Geometry, leaf: Int, trees: Int, depth: Int, height: Int) {
  require 0 <= height <= depth
  decreases height

  claim geometry.above(leaf - geometry.first_under(trees, depth), height)
    == geometry.above(leaf, height) - geometry.first_under(trees, depth - height)

  if height > 0 { skipping(geometry, leaf, trees, depth, height - 1) }
}

proof fn shifts_add_up(number: Int, first: Int, second: Int) {
  require number >= 0, first >= 0, second >= 0

  claim number >> (first + second) == (number >> first) / (1 << second)
}

// Leaves that are in order at one height are in order higher up.
pub proof fn above_keeps_order(geometry: Geometry, left: Int, right: Int, from: Int, height: Int) {
  require 0 <= from <= height, geometry.above(left, from) <= geometry.above(right, from)
  decreases height

  claim geometry.above(left, height) <= geometry.above(right, height)

  if height > from { above_keeps_order(geometry, left, right, from, height - 1) }
}

pub proof fn staying_in_order(geometry: Geometry, left: Int, right: Int) {
  require left <= right

  claim every height in 0..18 {
    geometry.above(left, height) <= geometry.above(right, height)
  }
}

pub proof fn paths_draw_closer(geometry: Geometry, left: Int, right: Int, height: Int) {
  require left <= right
  decreases max(height, 0)

  claim 0 <= geometry.above(right, height) - geometry.above(left, height) <= right - left

  if height > 0 { paths_draw_closer(geometry, left, right, height - 1) }
}

pub proof fn neighbors_stay_close(geometry: Geometry, leaf: Int, height: Int) {
  decreases max(height, 0)

  claim 0 <= geometry.above(leaf, height) - geometry.above(leaf - 1, height) <= 1

  if height > 0 { neighbors_stay_close(geometry, leaf, height - 1) }
}

// Each level up to the root ends above the last leaf, and there are none beyond.
pub proof fn width_at(geometry: Geometry, leaves: Int, height: Int) {
  require leaves >= 1, height >= 0
  decreases height

  claim geometry.level_width(leaves, height)
    == if height == 0 or geometry.above(leaves - 1, height - 1) > 0 {
      geometry.above(leaves - 1, height) + 1
    } else {
      0
    }

  if height > 0 { width_at(geometry, leaves, height - 1) }
}

pub proof fn width_by_depth(geometry: Geometry, leaves: Int, depth: Int, height: Int) {
  require geometry.is_depth(leaves, depth), height >= 0

  claim geometry.level_width(leaves, height)
    == if height <= depth { geometry.above(leaves - 1, height) + 1 } else { 0 }
  claim (geometry.above(leaves - 1, height) == 0) == (height >= depth)

  width_at(geometry, leaves, depth)

  if height < depth and geometry.above(leaves - 1, height) == 0 {
    above_keeps_order(geometry, leaves - 1, 0, height, depth - 1)
  }
}

// A region has fewer than 2^32 fragments, which limits a tree's depth and the shifts that index it.
pub proof fn depth_is_small(geometry: Geometry, leaves: Int, depth: Int) {
  require geometry.is_depth(leaves, depth), leaves <= 1 << 32

  claim depth <= 16 and (depth - 1) * geometry.fanout_shift() < 32

  if depth > 0 {
    width_by_depth(geometry, leaves, depth, depth - 1)
    above_is_a_shift(geometry, leaves - 1, depth - 1)
  }
}

pub proof fn width_never_falls(geometry: Geometry, fewer: Int, more: Int, height: Int) {
  require 0 <= fewer <= more
  decreases max(height, 0)

  claim geometry.level_width(fewer, height) <= geometry.level_width(more, height)

  if height > 0 { width_never_falls(geometry, fewer, more, height - 1) }
}

pub proof fn levels_add_up(geometry: Geometry, leaves: Int, height: Int) {
  require leaves >= 0, height >= 0
  decreases height

  claim geometry.level_start(leaves, height)
      + tree_size(geometry.level_width(leaves, height), geometry.fanout())
    == tree_size(leaves, geometry.fanout())

  if height > 0 { levels_add_up(geometry, leaves, height - 1) }
}

pub proof fn levels_are_in_order(geometry: Geometry, leaves: Int, lower: Int, higher: Int) {
  require leaves >= 0, 0 <= lower <= higher
  decreases higher

  claim geometry.level_start(leaves, lower) <= geometry.level_start(leaves, higher)

  if lower < higher { levels_are_in_order(geometry, leaves, lower, higher - 1) }
}

// Each leaf adds to the cost, so no two numbers of leaves cost the same.
pub proof fn tree_size_rises(fewer: Int, more: Int, fanout: Int) {
  require 0 <= fewer <= more, fanout >= 2

  claim tree_size(more, fanout) - tree_size(fewer, fanout) >= more - fewer
}

pub proof fn top_is_empty(geometry: Geometry, leaves: Int, height: Int) {
  require 0 <= leaves <= 1 << 32, height >= 17

  claim geometry.level_width(leaves, height) == 0

  if leaves > 0 {
    width_at(geometry, leaves, height)
    above_is_a_shift(geometry, leaves - 1, 16)
  }
}

// The levels of a tree, as seen from one of its leaves.
pub proof fn levels_above(geometry: Geometry, leaves: Int, depth: Int, leaf: Int) {
  require geometry.is_depth(leaves, depth), 0 <= leaf < leaves <= 1 << 32

  claim depth <= 16 and geometry.above(leaf, depth) == 0
  claim every height in 0..depth { height * geometry.fanout_shift() < 32 }
  claim every height in 0..18 {
    geometry.level_width(leaves, height)
      == if height <= depth { geometry.above(leaves - 1, height) + 1 } else { 0 }
  } by {
    width_by_depth(geometry, leaves, depth, height)
  }

  claim every height in 0..18 {
    geometry.above(leaf, height) <= geometry.above(leaves - 1, height)
  }

  depth_is_small(geometry, leaves, depth)
  above_keeps_order(geometry, leaf, leaves - 1, 0, depth)
}

pub proof fn depth_never_falls(geometry: Geometry, fewer: Int, shallow: Int, more: Int, deep: Int) {
  require geometry.is_depth(fewer, shallow), geometry.is_depth(more, deep), fewer <= more

  claim shallow <= deep

  width_never_falls(geometry, fewer, more, shallow)
  width_by_depth(geometry, more, deep, shallow)
}

proof fn cost_is_small(geometry: Geometry, length: Size) {
  claim geometry.cost(length) <= 1 << 54 and geometry.depth(length) <= 64

  (leaves, depth) = (geometry.leaves(length), geometry.depth(length))
  index_is_smaller(leaves, geometry.fanout())
  if depth > 0 {
    width_by_depth(geometry, leaves, depth, depth - 1)
    above_is_a_shift(geometry, leaves - 1, depth - 1)
  }
}

proof fn index_is_smaller(leaves: Int, fanout: Int) {
  require leaves >= 0, fanout >= 4
  decreases leaves

  claim tree_size(leaves, fanout) <= 2 * leaves

  if leaves > 1 { index_is_smaller(leaves.ceil_div(fanout), fanout) }
}
