// The fragments of one queue. Think of two full trees of the queue's depth, side by side. Its bytes
// are a stretch of their leaves that starts in the first tree, and it has just the fragments above
// that stretch. Their other slots, and the other bytes of its leaves, may hold anything.
//
// How many fragments that takes depends on where the stretch starts. The queue holds spares to make
// up its cost, so that nothing else can take what it will need when it has moved on.

import ./checks { check, checked_size, corrupted }
import ./geometry as shape { Geometry }
import ./region { Fragment, Region, copy_bytes, no_fragment }
import ./stock { Height, Stock, max_height }
import ./tree { Span, height_of }

// A queue has at most one spare for each level.
const max_spares = max_height + 1

type SpareCount = Int where 0 <= it <= max_spares

pub type Forest {
  // The roots above the oldest byte and the newest, which may be the same.
  front: Fragment = no_fragment,
  back: Fragment = no_fragment,
  pub readonly depth: Height = 0,
  // Which of the first tree's leaves has the oldest byte, and where that byte lies in it.
  first_leaf: Size = 0,
  offset: Size = 0,
  spares: [Fragment; max_spares] = [no_fragment; max_spares],
  spare_count: SpareCount = 0,
}

pub fn Forest.new() -> Forest { Forest {} }

// Which leaf has one of the queue's bytes.
inline fn Forest.leaf_at(self, geometry: Geometry, at: Size) -> Size {
  checked_size(@first_leaf + ((@offset + at) >> geometry.shift))
}

// Where it lies in that leaf.
inline fn Forest.offset_at(self, geometry: Geometry, at: Size) -> Size {
  (@offset + at) & (geometry.fragment_size() - 1)
}

// The fragment at this index in a level.
inline fn Forest.node(self, region: Region, height: Size, index: Size) -> Fragment {
  geometry = region.geometry
  hops = checked_size(@depth - height)
  var node = if geometry.index_above(index, hops) == 0 { @front } else { @back }
  for hops_left in reverse 0..hops {
    node = region.slot(node, geometry.slot_toward(index, hops_left + 1))
  }

  node
}

// Where one of the queue's bytes lies in the region.
pub inline fn Forest.address(self, region: Region, at: Size) -> Int {
  geometry = region.geometry
  leaf = @node(region, 0, @leaf_at(geometry, at))
  region.address(leaf) + @offset_at(geometry, at)
}

// Fills `out` from position `at` on.
pub fn Forest.read(self, region: Region, at: Size, edit out: [u8]) {
  require at + out.size <= 1 << 56

  var cursor = Cursor(at, at + out.size)
  while cursor.at < cursor.end {
    done = cursor.at - at
    span = cursor.advance(self, region)
    copy_bytes(edit out[done..cursor.at - at], region.bytes[span.start..span.end])
  }
}

// Overwrites the bytes from position `at` on.
pub fn Forest.write(self, edit region: Region, at: Size, bytes: [u8]) {
  require at + bytes.size <= 1 << 56

  var cursor = Cursor(at, at + bytes.size)
  while cursor.at < cursor.end {
    done = cursor.at - at
    span = cursor.advance(self, region)
    copy_bytes(edit region.bytes[span.start..span.end], bytes[done..cursor.at - at])
  }
}

// A walk over part of a queue. It only goes back to a root when it leaves a twig.
pub type Cursor { pub readonly at: Size, pub readonly end: Size, twig: Fragment = no_fragment }

pub fn Cursor.new(start: Size, end: Size) -> Cursor { Cursor { at: start, end } }

// Returns where the next run lies. Leaves that are adjacent in the region make one run if they have
// the same twig.
pub inline fn Cursor.advance(edit self, forest: Forest, region: Region) -> Span {
  require @at < @end

  geometry = region.geometry
  leaf = forest.leaf_at(geometry, @at)
  offset = forest.offset_at(geometry, @at)
  var size = geometry.fragment_size() - offset
  first = if forest.depth == 0 {
    forest.node(region, 0, leaf)
  } else {
    slot = geometry.slot_toward(leaf, 1)
    if slot == 0 or @twig == no_fragment {
      @twig = forest.node(region, 1, leaf >> geometry.fanout_shift())
    }

    limit = min(geometry.fanout() - 1 - slot, (offset + @end - @at - 1) >> geometry.shift)
    size += count_adjacent(region, @twig, slot, limit) << geometry.shift
    region.slot(@twig, slot)
  }

  start = region.address(first) + offset
  size = min(size, @end - @at)
  @at += size
  region.check_range(start, size)
  Span { start, end: start + size }
}

// How many of the leaves after this slot's follow it in the region, up to a limit.
inline fn count_adjacent(region: Region, twig: Fragment, slot: Size, limit: Size) -> Size {
  first = Int(region.slot(twig, slot))
  var count = 0
  while count < limit and Int(region.slot(twig, slot + count + 1)) == first + count + 1 {
    count += 1
  }

  count
}

// Makes room for more bytes at the back, which the caller has to write. The stock has to hold the
// difference between the two costs.
pub fn Forest.grow(edit self, edit region: Region, edit stock: Stock, old_size: Size, size: Size) {
  require old_size < size

  geometry = region.geometry
  depth = height_of(geometry, size)
  old_last_leaf = @leaf_at(geometry, max(old_size - 1, 0))
  last_leaf = @leaf_at(geometry, size - 1)

  // This comes first, since the stock may have nothing but the spares that it gets back.
  @keep_spares(
    edit region,
    edit stock,
    spares_needed(geometry, size, @first_leaf, last_leaf, depth),
  )
  if old_size == 0 {
    @front = stock.withdraw(edit region)
    @back = @front
  }

  while @depth < depth { @add_level(edit region, edit stock) }

  if old_last_leaf < last_leaf {
    @add_leaves(edit region, edit stock, old_last_leaf, last_leaf)
  }
}

// How many of the fragments that a queue costs don't lie above its leaves.
fn spares_needed(
  geometry: Geometry,
  size: Size,
  first_leaf: Size,
  last_leaf: Size,
  depth: Height,
) -> SpareCount {
  require size > 0

  var first = first_leaf, last = last_leaf, last_in_array = (size - 1) >> geometry.shift, count = 0
  for _ in 0..depth + 1 {
    if last - first == last_in_array { count += 1 }
    first >>= geometry.fanout_shift()
    last >>= geometry.fanout_shift()
    last_in_array >>= geometry.fanout_shift()
  }

  count
}

fn Forest.keep_spares(edit self, edit region: Region, edit stock: Stock, count: SpareCount) {
  while @spare_count > count {
    @spare_count -= 1
    stock.add_free(edit region, @spares[@spare_count])
  }

  while @spare_count < count {
    @spares[@spare_count] = stock.withdraw(edit region)
    @spare_count += 1
  }
}

// Puts one new root over the present ones.
fn Forest.add_level(edit self, edit region: Region, edit stock: Stock) {
  require @depth < max_height

  root = stock.withdraw(edit region)
  region.set_slot(root, 0, @front)
  region.set_slot(root, 1, @back)
  (@front, @back) = (root, root)
  @depth += 1
}

// Extends each level, from the roots down, until it ends above a new last leaf.
fn Forest.add_leaves(
  edit self,
  edit region: Region,
  edit stock: Stock,
  old_last_leaf: Size,
  last_leaf: Size,
) {
  geometry = region.geometry
  if geometry.index_above(old_last_leaf, @depth) < geometry.index_above(last_leaf, @depth) {
    @back = stock.withdraw(edit region)
  }

  for height in reverse 0..Int(@depth) {
    old_last = geometry.index_above(old_last_leaf, height)
    last = geometry.index_above(last_leaf, height)
    @extend_level(edit region, edit stock, height, old_last, last)
  }
}

// Adds the fragments of a level that follow index `old_last`, as far as `last`.
inline fn Forest.extend_level(
  self,
  edit region: Region,
  edit stock: Stock,
  height: Size,
  old_last: Size,
  last: Size,
) {
  require height < max_height

  geometry = region.geometry
  var index = old_last + 1
  while index <= last {
    parent = @node(region, height + 1, index >> geometry.fanout_shift())
    slot = geometry.slot_toward(index, 1)
    count = min(geometry.fanout() - slot, last + 1 - index)
    stock.withdraw_into(edit region, parent, slot, slot + count)
    index += count
  }
}

// Drops bytes from the front, until this many are left.
pub fn Forest.shrink(
  edit self,
  edit region: Region,
  edit stock: Stock,
  old_size: Size,
  size: Size,
) {
  require size < old_size

  @keep_newest(edit region, edit stock, old_size, max(size, 1))
  if size == 0 {
    @keep_spares(edit region, edit stock, 0)
    @free_roots(edit region, edit stock)
    self = Forest {}
  }
}

// The newest byte stays, so every subtree that goes whole is full.
fn Forest.keep_newest(
  edit self,
  edit region: Region,
  edit stock: Stock,
  old_size: Size,
  size: Size,
) {
  require 0 < size <= old_size

  geometry = region.geometry
  depth = height_of(geometry, size)
  first_leaf = @leaf_at(geometry, old_size - size)
  last_leaf = @leaf_at(geometry, old_size - 1)
  if @first_leaf < first_leaf { @remove_leaves(edit region, edit stock, first_leaf) }
  while @depth > depth { @remove_level(edit region, edit stock, last_leaf) }

  @keep_spares(edit region, edit stock, spares_needed(geometry, size, first_leaf, last_leaf, depth))

  // The leaves are counted from the new front root, so no number grows with the queue's age.
  @first_leaf = geometry.leaf_within(first_leaf, depth)
  @offset = @offset_at(geometry, old_size - size)
}

// It only walks the paths to the old first leaf and the new one. It frees the fragments that are on
// just the old path, and gives the stock whatever lies between the two.
fn Forest.remove_leaves(edit self, edit region: Region, edit stock: Stock, first_leaf: Size) {
  geometry = region.geometry

  // This comes first, since `discard_children` needs a fragment and the stock may have none.
  stock.add_free(edit region, @node(region, 0, @first_leaf))

  var left = @front
  if geometry.index_above(first_leaf, @depth) > 0 { @front = @back }
  var right = @front
  for below in reverse 0..Int(@depth) {
    height = below + 1
    left_slot = geometry.slot_toward(@first_leaf, height)
    right_slot = geometry.slot_toward(first_leaf, height)
    children = (region.slot(left, left_slot), region.slot(right, right_slot))
    if left == right {
      discard_children(edit region, edit stock, left, height, left_slot + 1, right_slot)
    } else {
      discard_children(edit region, edit stock, left, height, left_slot + 1, geometry.fanout())
      discard_children(edit region, edit stock, right, height, 0, right_slot)
      stock.add_free(edit region, left)
    }

    (left, right) = children
  }

  @first_leaf = first_leaf
}

// Gives the stock the full subtrees in a node's slots from `first` up to `end`. They get a parent
// of their own, so that none of them has to be visited.
fn discard_children(
  edit region: Region,
  edit stock: Stock,
  node: Fragment,
  height: Size,
  first: Size,
  end: Size,
) {
  if first >= end { return }

  parent = stock.withdraw(edit region)
  region.copy_children(node, first, end, to: parent)
  stock.discard(edit region, parent, height)
}

// Replaces the roots with their children, of which there are no more than two.
fn Forest.remove_level(edit self, edit region: Region, edit stock: Stock, last_leaf: Size) {
  require @depth > 0

  front = region.slot(@front, region.geometry.slot_toward(@first_leaf, @depth))
  back = region.slot(@back, region.geometry.slot_toward(last_leaf, @depth))
  @free_roots(edit region, edit stock)
  (@front, @back) = (front, back)
  @depth -= 1
}

fn Forest.free_roots(self, edit region: Region, edit stock: Stock) {
  stock.add_free(edit region, @front)
  if @back != @front { stock.add_free(edit region, @back) }
}
