// The shape of an array, which depends only on its length and the size of a fragment.
//
// An array's bytes fill its leaves in order. If there's more than one leaf, a level of index
// fragments points to them, and so on until a level has just one fragment, the root. Every fragment
// of a level is full, apart from the last.

part proofs/geometry

import ./checks { check, corrupted }

// An index fragment is a row of slots, each of which holds a fragment's number in four bytes.
pub const slot_size = 4

// A power of two lets an array be indexed by shifts. The lower limit gives an index fragment four
// slots, and the upper one keeps the address of any fragment within an Int.
pub type FragmentSize = Int where 16 <= it <= 1 << 30 and it.is_power_of_two()

type Shift = Int where 4 <= it <= 30

// How a region is cut up. It answers questions about arrays and queues before there's a pool.
pub type Geometry { internal readonly shift: Shift }

pub Geometry is Equal

pub fn Geometry.new(fragment_size: FragmentSize) -> Geometry {
  claim result.fragment_size() == fragment_size

  Geometry { shift: fragment_size.trailing_zeros() }
}

pub fn Geometry.fragment_size(self) -> Int { 1 << @shift }

// How many fragments one index fragment can point to.
pub fn Geometry.fanout(self) -> Int {
  claim result * slot_size == @fragment_size()

  1 << @fanout_shift()
}

internal fn Geometry.fanout_shift(self) -> Int { @shift - 2 }

// How many leaves an array of this many bytes has.
internal fn Geometry.leaf_count(self, length: Size) -> Size {
  claim result == @leaves(length)

  (length + @fragment_size() - 1) >> @shift
}

// Which slot leads toward a leaf, in the index fragment that's this high above it.
internal fn Geometry.slot_toward(self, leaf: Size, height: Size) -> Size {
  claim height == 0 or result == @above(leaf, height - 1) % @fanout()
  claim before corrupted() { not (height > 0 and (height - 1) * @fanout_shift() < 64) }

  proof if height > 0 { above_is_a_shift(self, leaf, height - 1) }
  shift = (height - 1) * @fanout_shift()
  check(0 <= shift < 64)
  (leaf >> shift) & (@fanout() - 1)
}

// Which fragment of its level lies this high above a leaf.
internal fn Geometry.index_above(self, leaf: Size, height: Size) -> Size {
  claim result == @above(leaf, height)
  claim before corrupted() { height * @fanout_shift() >= 64 }

  proof above_is_a_shift(self, leaf, height)
  shift = height * @fanout_shift()
  check(shift < 64)
  leaf >> shift
}

// How many leaves come before this one, under the fragment that's this high above it.
internal fn Geometry.leaf_within(self, leaf: Size, height: Size) -> Size {
  claim result == leaf - @first_under(@above(leaf, height), height)
  claim before corrupted() { height * @fanout_shift() >= 63 }

  proof {
    above_is_a_shift(self, leaf, height)
    first_under_is_a_shift(self, @above(leaf, height), height)
  }

  shift = height * @fanout_shift()
  check(shift < 63)
  leaf & ((1 << shift) - 1)
}

// How far apart the fragments that are this high above two leaves lie in their level.
internal fn Geometry.distance_above(self, left: Size, right: Size, height: Size) -> Size {
  require left <= right

  claim result == @above(right, height) - @above(left, height) and result <= right - left
  claim before corrupted() { height * @fanout_shift() >= 64 }

  // Going up from either leaf is the same shift.
  proof {
    above_is_a_shift(self, left, height)
    above_is_a_shift(self, right, height)
  }

  shift = height * @fanout_shift()
  check(shift < 64)
  (right >> shift) - (left >> shift)
}

// How many bytes lie under a full twig, which is an index fragment that points to leaves.
internal fn Geometry.twig_reach(self) -> Int { 1 << (@shift + @fanout_shift()) }

// Where a byte lies within its fragment.
internal fn Geometry.offset(self, at: Size) -> Size { at & (@fragment_size() - 1) }

// The exact number of fragments that an array of this many bytes takes, including its index.
pub fn Geometry.cost(self, length: Size) -> Size {
  claim result == tree_size(length.ceil_div(@fragment_size()), @fanout())
  claim result * @fragment_size() >= length

  if length == 0 { return 0 }
  var last = (length - 1) >> @shift
  var total = last + 1
  while last > 0 {
    invariant total - (last + 1) + tree_size(last + 1, @fanout())
      == tree_size(length.ceil_div(@fragment_size()), @fanout())

    prove (last >> @fanout_shift()) + 1 == (last + 1).ceil_div(@fanout())
    last >>= @fanout_shift()
    total += last + 1
  }

  total
}

// How many more fragments the longer of two arrays takes. It only visits the levels that differ.
internal inline fn Geometry.extra_cost(self, shorter: Size, longer: Size) -> Size {
  require shorter <= longer

  claim result == @cost(longer) - @cost(shorter)

  if shorter == 0 { return @cost(longer) }
  var narrow = (shorter - 1) >> @shift, wide = (longer - 1) >> @shift, total = 0
  while narrow < wide {
    invariant 0 <= narrow <= wide and total >= 0
    invariant total + tree_size(wide + 1, @fanout()) - tree_size(narrow + 1, @fanout())
      == @cost(longer) - @cost(shorter)

    prove (narrow >> @fanout_shift()) + 1 == (narrow + 1).ceil_div(@fanout())
    prove (wide >> @fanout_shift()) + 1 == (wide + 1).ceil_div(@fanout())

    proof tree_size_never_falls(
      (narrow >> @fanout_shift()) + 1,
      (wide >> @fanout_shift()) + 1,
      @fanout(),
    )

    // If this level had the shorter array's root, the longer one needs a new level above it.
    total += wide - narrow + Int(narrow == 0)
    narrow >>= @fanout_shift()
    wide >>= @fanout_shift()
  }

  total
}

// How many index fragments lie between an array of this many bytes and any one of them.
pub fn Geometry.depth(self, length: Size) -> Size {
  claim length <= @capacity(result)
  claim result == 0 or length > @capacity(result - 1)
  claim length == 0 or @is_depth(@leaves(length), result)

  if length == 0 { return 0 }
  var last = (length - 1) >> @shift, depth = 0
  while last > 0 {
    invariant depth >= 0 and last >= 0 and @capacity(depth) > 0
    invariant last * @capacity(depth) < length <= (last + 1) * @capacity(depth)
    invariant last + 1 == @level_width(@leaves(length), depth)

    last >>= @fanout_shift()
    depth += 1
  }

  depth
}

// The exact number of fragments that a queue of this many bytes takes. It may start anywhere in a
// fragment, so each level may need one more than an array's does.
pub fn Geometry.queue_cost(self, length: Size) -> Size {
  claim result == if length == 0 { 0 } else { @cost(length) + @depth(length) + 1 }
  claim never panics
  claim terminates

  proof cost_is_small(self, length)
  if length == 0 { 0 } else { @cost(length) + @depth(length) + 1 }
}

// The fragments in a level of this width, and in all the levels that it needs above it.
pub spec fn tree_size(width: Int, fanout: Int) -> Int {
  decreases max(width, 0)

  if width <= 1 or fanout < 2 { width } else { width + tree_size(width.ceil_div(fanout), fanout) }
}

// The most bytes that an index of this depth can hold.
pub spec fn Geometry.capacity(self, depth: Int) -> Int {
  if depth <= 0 { @fragment_size() } else { @capacity(depth - 1) * @fanout() }
}

// A longer array never costs less.
pub proof fn cost_never_falls(geometry: Geometry, shorter: Size, longer: Size) {
  require shorter <= longer

  claim geometry.cost(shorter) <= geometry.cost(longer)

  size = geometry.fragment_size()
  tree_size_never_falls(shorter.ceil_div(size), longer.ceil_div(size), geometry.fanout())
}

proof fn tree_size_never_falls(narrower: Int, wider: Int, fanout: Int) {
  require 0 <= narrower <= wider, fanout >= 2
  decreases wider

  claim 0 <= tree_size(narrower, fanout) <= tree_size(wider, fanout)

  if wider > 1 {
    tree_size_never_falls(narrower.ceil_div(fanout), wider.ceil_div(fanout), fanout)
  }
}
