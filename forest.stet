// The fragments of one queue. Think of two full trees of the queue's depth, side by side. Its bytes
// are a stretch of their leaves that starts in the first tree, and it has just the fragments above
// that stretch. Their other slots, and the other bytes of its leaves, may hold anything.
//
// How many fragments that takes depends on where the stretch starts. The queue holds spares to make
// up its cost, so that nothing else can take what it will need when it has moved on.

part proofs/forest

import ./checks { check, checked_size, corrupted }
import ./geometry as shape { Geometry }
import ./proofs/layout as layouts { Layout }
import ./proofs/window as windows { Bundle, Stage, Window, leaves_of, spanned, spare_level }
import ./region {
  Fragment, Height, Region, copy_bytes, empty_slot, height_of, max_height, no_fragment,
  slot_accesses,
}
import ./runs { Span, adjacent_leaves }
import ./stock { Stock, is_not_empty, stays_valid, surplus_is_free }

// A queue has at most one spare for each level.
const max_spares = max_height + 1

type SpareCount = Int where 0 <= it <= max_spares

pub type Forest {
  // The roots above the oldest byte and the newest, which may be the same.
  front: Fragment = no_fragment,
  back: Fragment = no_fragment,
  pub readonly depth: Height = 0,
  // Which of the first tree's leaves has the oldest byte, and where that byte lies in it.
  first_leaf: Size = 0,
  offset: Size = 0,
  spares: [Fragment; max_spares] = [no_fragment; max_spares],
  spare_count: SpareCount = 0,
  pub readonly layout: ProofOnly<Layout> = proof_only(Layout {}),
}

pub fn Forest.new() -> Forest { Forest {} }

// Which leaf has one of the queue's bytes.
inline fn Forest.leaf_at(self, geometry: Geometry, at: Size) -> Size {
  claim result == @leaf_of(geometry, at)
  claim before corrupted() { @leaf_of(geometry, at) > 1 << 56 }

  checked_size(@first_leaf + ((@offset + at) >> geometry.shift))
}

// Where it lies in that leaf.
inline fn Forest.offset_at(self, geometry: Geometry, at: Size) -> Size {
  claim result == (@offset + at) % geometry.fragment_size()

  (@offset + at) & (geometry.fragment_size() - 1)
}

// The fragment at this index in a level.
inline fn Forest.node(self, region: Region, height: Size, index: Size) -> Fragment {
  spec window = @window(region.geometry)
  spec has_path = @is_in(region) and height <= @depth and window.covers(height, index)

  claim if has_path { Int(result) == window.node(height, index) }
  claim before corrupted() { not has_path }
  claim slot_accesses() <= @depth

  geometry = region.geometry
  hops = checked_size(@depth - height)
  proof if has_path { windows.climbing(window, region, height, index, hops) }
  var node = if geometry.index_above(index, hops) == 0 { @front } else { @back }
  for hops_left in reverse 0..hops {
    invariant slot_accesses() <= hops - hops_left
    invariant if has_path {
      Int(node) == window.node(height + hops_left, geometry.above(index, hops_left))
    }

    proof if has_path {
      windows.climbing(window, region, height, index, hops_left)
      windows.following(window, region, height + hops_left, geometry.above(index, hops_left))
    }

    node = region.slot(node, geometry.slot_toward(index, hops_left + 1))
  }

  node
}

// Where one of the queue's bytes lies in the region.
pub inline fn Forest.address(self, region: Region, at: Size) -> Int {
  claim if @reaches(region, at + 1) { @is_run(region, at, 1, result) }
  claim before corrupted() { not @reaches(region, at + 1) }
  claim slot_accesses() <= @depth

  proof if @reaches(region, at + 1) { making_a_run(self, region, at, 1, 1) }
  geometry = region.geometry
  leaf = @node(region, 0, @leaf_at(geometry, at))
  region.address(leaf) + @offset_at(geometry, at)
}

// Fills `out` from position `at` on.
pub fn Forest.read(self, region: Region, at: Size, edit out: [u8]) {
  require at + out.size <= 1 << 56

  spec fits = @reaches(region, at + old out.size)

  claim if fits { @has_bytes(region, at, out) }
  claim before corrupted() { not fits }

  var cursor = Cursor(at, at + out.size)
  while cursor.next(self, region) is some(span) {
    invariant if fits {
      cursor.is_in(self, region) and @has_bytes(region, at, out[..cursor.at - at])
    }

    decreases cursor.end - cursor.at

    done = cursor.at - span.size() - at
    proof if fits {
      reading_a_run(self, region, at + done, span.size(), span.start)
    }

    copy_bytes(edit out[done..cursor.at - at], region.bytes[span.start..span.end])
  }
}

// Overwrites the bytes from position `at` on.
pub fn Forest.write(self, edit region: Region, at: Size, bytes: [u8]) {
  require at + bytes.size <= 1 << 56

  spec fits = @reaches(old region, at + bytes.size)

  claim if fits { @has_written(region, old region, at, bytes) }
  claim before corrupted() { not fits }

  var cursor = Cursor(at, at + bytes.size)
  while cursor.next(self, region) is some(span) {
    invariant at <= cursor.at <= cursor.end == at + bytes.size
    invariant if fits {
      cursor.is_in(self, region) and @has_written(region, old region, at, bytes[..cursor.at - at])
    }

    decreases cursor.end - cursor.at

    done = cursor.at - span.size() - at
    spec was = region
    copy_bytes(edit region.bytes[span.start..span.end], bytes[done..cursor.at - at])
    proof if fits {
      writing_a_run(self, was, region, at + done, span.size(), span.start)
      index_stays(self, was, region, at + done, cursor.at)
    }
  }
}

// A walk over part of a queue. It only goes back to a root when it leaves a twig. An array's `Walk`
// holds its tree, but a forest is too large to copy for each read or write.
pub type Cursor { pub readonly at: Size, pub readonly end: Size, twig: Fragment = no_fragment }

pub fn Cursor.new(start: Size, end: Size) -> Cursor { Cursor { at: start, end } }

// Returns where the next run lies, or none at the end.
pub inline fn Cursor.next(edit self, forest: Forest, region: Region) -> Span? {
  spec is_ready = (old self).is_in(forest, region)

  claim (result is none) == (old @at >= @end) and @end == old @end
  claim if result is some(span) {
    old @at < @at <= @end
      and span.size() == @at - old @at
      and (@at == @end or forest.starts_a_leaf(region.geometry, @at))
  } else {
    @at == old @at
  }

  claim if result is some(span) { 0 <= span.start <= span.end <= region.bytes.size }
  claim if is_ready { @is_in(forest, region) }
  claim if is_ready and result is some(span) {
    forest.is_run(region, old @at, @at - old @at, span.start)
  }

  claim before corrupted() { not is_ready }

  if @at >= @end { return none }

  geometry = region.geometry
  leaf = forest.leaf_at(geometry, @at)
  offset = forest.offset_at(geometry, @at)
  spec window = forest.window(geometry)
  prove if is_ready { window.covers(0, leaf) }
  (first, count) = if forest.depth == 0 {
    (forest.node(region, 0, leaf), 1)
  } else {
    slot = geometry.slot_toward(leaf, 1)
    proof if is_ready { windows.following(window, region, 0, leaf) }
    if slot == 0 or @twig == no_fragment {
      @twig = forest.node(region, 1, leaf >> geometry.fanout_shift())
    }

    prove if is_ready { Int(@twig) == window.node(1, leaf / geometry.fanout()) }
    found = adjacent_leaves(region, @twig, slot, forest.leaf_at(geometry, @end - 1) + 1 - leaf)
    proof if is_ready { windows.siblings(window, region, 0, leaf, found.1) }
    found
  }

  start = region.address(first) + offset
  size = min((count << geometry.shift) - offset, @end - @at)
  proof if is_ready { making_a_run(forest, region, @at, count, size) }
  proof passing_leaves(forest, geometry, @at, count)
  @at += size
  region.check_range(start, size)
  Span { start, end: start + size }
}

// Adds bytes at the back. The stock has to hold the difference between the two costs.
pub fn Forest.append(
  edit self,
  edit region: Region,
  edit stock: Stock,
  old_size: Size,
  bytes: [u8],
) {
  require bytes.size > 0, old_size + bytes.size <= 1 << 56

  spec start = (old self).stage(old region, old stock)
  spec size = old_size + bytes.size

  proved require if region.is_intact { @can_grow(region, stock, old_size, size) }
  claim if region.is_intact {
    @has_room(old self, start, region, stock, old_size, size)
      and @has_bytes(region, old_size, bytes)
  }

  claim before corrupted() { not (old region).is_intact }

  @grow(edit region, edit stock, old_size, old_size + bytes.size)
  spec grown = region
  proof if region.is_intact { reaching(self, region, size) }
  @write(edit region, old_size, bytes)
  proof if region.is_intact { rewriting(self, size, stock, grown, region, old_size, size) }
}

// Makes room for them, without writing to any leaf.
fn Forest.grow(edit self, edit region: Region, edit stock: Stock, old_size: Size, size: Size) {
  require old_size < size

  spec start = (old self).stage(old region, old stock)

  proved require if region.is_intact { @can_grow(region, stock, old_size, size) }
  claim if region.is_intact { @has_room(old self, start, region, stock, old_size, size) }
  claim before corrupted() { not (old region).is_intact }

  geometry = region.geometry
  proof if region.is_intact {
    unfold @is_valid(region, old_size)
    windows.counting_both(start)
    comparing_sizes(geometry, old_size, size)
    measuring(self, geometry, 0, size)
  }

  depth = height_of(geometry, size)
  old_last_leaf = @leaf_at(geometry, max(old_size - 1, 0))
  last_leaf = @leaf_at(geometry, size - 1)
  proof if region.is_intact {
    shape.staying_in_order(geometry, @first_leaf, old_last_leaf)
    shape.staying_in_order(geometry, old_last_leaf, last_leaf)

    // This step is for speed. The proof is found without it, but only by a long search.
    prove old_size == 0 or @leaf_of(geometry, old_size - 1) + 1 == start.window.end(0)
  }

  // This comes first, since the stock may have nothing but the spares that it gets back.
  spares = spares_needed(geometry, size, @first_leaf, last_leaf, depth)
  proof if region.is_intact { windows.size_is_limited(start.window, last_leaf, depth, 0) }
  @keep_spares(edit region, edit stock, spares)
  if old_size == 0 {
    proof if region.is_intact {
      windows.stock_has_enough(@stage(region, stock), last_leaf, depth, 0)
    }

    @front = @withdraw(edit region, edit stock, proof_only(0))
    @back = @front
  }

  while @depth < depth {
    invariant if region.is_intact {
      @is_growing(start, region, stock, spares)
        and @depth <= depth
        and @window(geometry).ends_at(old_last_leaf)
    }

    decreases depth - @depth

    proof if region.is_intact {
      windows.stock_has_enough(@stage(region, stock), last_leaf, depth, @depth + 1)
    }

    @add_level(edit region, edit stock)
  }

  if old_last_leaf < last_leaf {
    @add_leaves(edit region, edit stock, old_last_leaf, last_leaf)
  }

  proof if region.is_intact {
    prove @stage(region, stock).keeps(start)
    windows.size_is_spanned(@window(geometry), last_leaf)
    unfold @is_valid(region, size)
    keeping_bytes(old self, start, @stage(region, stock), self, 0, old_size)
  }
}

// How many of the fragments that a queue costs don't lie above its leaves.
fn spares_needed(
  geometry: Geometry,
  size: Size,
  first_leaf: Size,
  last_leaf: Size,
  depth: Height,
) -> SpareCount {
  require size > 0

  spec leaves = geometry.leaves(size)
  spec fits = depth == geometry.depth(size) and leaves - 1 <= last_leaf - first_leaf <= leaves

  claim result <= depth + 1
  claim if fits {
    result + spanned(geometry, first_leaf, last_leaf, depth + 1) == geometry.queue_cost(size)
      and geometry.above(last_leaf, depth) <= geometry.above(first_leaf, depth) + 1
  }

  var first = first_leaf, last = last_leaf, last_in_array = (size - 1) >> geometry.shift, count = 0
  for height in 0..Int(depth) + 1 {
    invariant first == geometry.above(first_leaf, height)
      and last == geometry.above(last_leaf, height)
    invariant last_in_array == geometry.above(leaves - 1, height)

    // Each level is as wide as an array's, and has a spare, or else it's one wider.
    invariant if fits {
      last_in_array <= last - first <= last_in_array + 1
        and count + spanned(geometry, first_leaf, last_leaf, height)
          == geometry.level_start(leaves, height) + height
    }

    proof if fits { shape.width_by_depth(geometry, leaves, depth, height) }

    if last - first == last_in_array { count += 1 }
    first >>= geometry.fanout_shift()
    last >>= geometry.fanout_shift()
    last_in_array >>= geometry.fanout_shift()
  }

  proof if fits {
    shape.levels_add_up(geometry, leaves, depth + 1)
    two_roots_are_enough(geometry, first_leaf, last_leaf, leaves - 1, depth)
  }

  count
}

fn Forest.keep_spares(edit self, edit region: Region, edit stock: Stock, count: SpareCount) {
  spec start = (old self).stage(old region, old stock)

  proved require if region.is_intact {
    start.is_valid() and @has_spares() and count - @spare_count <= stock.size()
  }

  claim @spare_count == count
  claim if region.is_intact {
    @has_traded_spares(start, region, stock)
      and stock.surplus(region) <= old stock.free + old @spare_count
  }

  claim before corrupted() { not (old region).is_intact }
  claim stock.free >= old stock.free - count
  claim slot_accesses() <= max_spares + 65 * count
  claim before Region.slots_address(_, _, _, slots) { slots == 1 }

  while @spare_count > count {
    invariant slot_accesses() <= old @spare_count - @spare_count
    invariant stock.free + @spare_count == old stock.free + old @spare_count
    invariant if region.is_intact {
      @has_traded_spares(start, region, stock) and count - @spare_count <= stock.size()
    }

    spec before = @stage(region, stock)
    @spare_count -= 1
    stock.add_free(edit region, @spares[@spare_count])
    @layout = proof_only(@layout.cut_to(spare_level, @spare_count))
    proof if region.is_intact {
      windows.giving_back(before, @stage(region, stock), spare_level, @spare_count)
    }
  }

  proof if region.is_intact { surplus_is_free(stock, region) }
  while @spare_count < count {
    invariant slot_accesses() <= max_spares + 65 * @spare_count
    invariant if region.is_intact {
      @has_traded_spares(start, region, stock)
        and count - @spare_count <= stock.size()
        and stock.surplus(region) <= old stock.free + old @spare_count
    }

    spare = @withdraw(edit region, edit stock, proof_only(spare_level))
    @spares[@spare_count] = spare
    @spare_count += 1
  }
}

// Takes a fragment that will be a root or a spare, and so needs no parent.
inline fn Forest.withdraw(
  edit self,
  edit region: Region,
  edit stock: Stock,
  height: ProofOnly<Int>,
) -> Fragment {
  spec start = (old self).stage(old region, old stock)

  proved require if region.is_intact {
    start.is_valid() and stock.size() > 0 and @depth <= height <= spare_level
  }

  claim @layout == (old @layout).extended(height, [Int(result)])
  claim if region.is_intact {
    @stage(region, stock).keeps(start)
      and stock.size() == (old stock).size() - 1
      and stock.surplus(region) <= (old stock).surplus(region)
  }

  claim before corrupted() { not (old region).is_intact }
  claim stock.free >= old stock.free - 1
  claim slot_accesses() <= 65

  fragment = stock.withdraw(edit region)
  @layout = proof_only(@layout.extended(height, [Int(fragment)]))
  proof if region.is_intact {
    windows.taking_one(start, @stage(region, stock), height, Int(fragment))
  }

  fragment
}

// Puts one new root over the present ones.
fn Forest.add_level(edit self, edit region: Region, edit stock: Stock) {
  require @depth < max_height

  spec start = (old self).stage(old region, old stock)

  proved require if region.is_intact {
    start.is_valid()
      and stock.size() > 0
      and @is_rooted()
      and start.window.start(@depth) == 0
      and @layout.width(@depth + 1) == 0
  }

  claim @depth == old @depth + 1
  claim if region.is_intact {
    @stage(region, stock).keeps(start)
      and @is_rooted()
      and @window(region.geometry).has_extended(start.window, @depth)
      and @layout.width(@depth) == 1
      and stock.surplus(region) <= (old stock).surplus(region)
  }

  claim before corrupted() { not (old region).is_intact }

  root = @withdraw(edit region, edit stock, proof_only(@depth + 1))
  spec middle = @stage(region, stock)
  prove if region.is_intact {
    @layout.node(@depth + 1, 0) == Int(root) and region.has(Int(root))
  }

  region.set_slot(root, 0, @front)
  region.set_slot(root, 1, @back)
  (@front, @back) = (root, root)
  @depth += 1
  proof if region.is_intact { windows.deepening(middle, @stage(region, stock)) }
}

// Extends each level, from the roots down, until it ends above a new last leaf.
fn Forest.add_leaves(
  edit self,
  edit region: Region,
  edit stock: Stock,
  old_last_leaf: Size,
  last_leaf: Size,
) {
  spec start = (old self).stage(old region, old stock)

  proved require if region.is_intact {
    @is_in(region)
      and @has_spares()
      and start.has_room_for(last_leaf, @depth)
      and start.window.ends_at(old_last_leaf)
      and region.geometry.above(last_leaf, @depth) <= 1
  }

  claim if region.is_intact {
    @has_grown(start, region, stock) and @window(region.geometry).ends_at(last_leaf)
  }

  claim before corrupted() { not (old region).is_intact }

  geometry = region.geometry
  if geometry.index_above(old_last_leaf, @depth) < geometry.index_above(last_leaf, @depth) {
    proof if region.is_intact { windows.stock_has_enough(start, last_leaf, @depth, @depth) }
    @back = @withdraw(edit region, edit stock, proof_only(@depth))
  }

  for height in reverse 0..Int(@depth) {
    invariant if region.is_intact {
      @has_grown(start, region, stock) and @window(geometry).spans(last_leaf, height, old_last_leaf)
    }

    old_last = geometry.index_above(old_last_leaf, height)
    last = geometry.index_above(last_leaf, height)
    proof if region.is_intact {
      windows.stock_has_enough(@stage(region, stock), last_leaf, @depth, height)
    }

    @extend_level(edit region, edit stock, height, old_last, last)
  }
}

// Adds the fragments of a level that follow index `old_last`, as far as `last`.
inline fn Forest.extend_level(
  edit self,
  edit region: Region,
  edit stock: Stock,
  height: Size,
  old_last: Size,
  last: Size,
) {
  require height < max_height

  spec start = (old self).stage(old region, old stock)

  proved require if region.is_intact {
    @is_in(region)
      and start.is_valid()
      and height < @depth
      and start.window.end(height) == old_last + 1
      and start.window.end(height + 1) == last / region.geometry.fanout() + 1
      and 0 <= last - old_last <= stock.size()
  }

  claim if region.is_intact { @has_extended(start, region, stock, height, last + 1) }
  claim before corrupted() { not (old region).is_intact }

  geometry = region.geometry
  var index = old_last + 1
  while index <= last {
    invariant index > 0
    invariant if region.is_intact {
      @has_extended(start, region, stock, height, index) and 0 <= last + 1 - index <= stock.size()
    }

    decreases last + 1 - index

    spec before = @stage(region, stock)
    proof if region.is_intact {
      prove before.window.start(height) / geometry.fanout()
        <= index / geometry.fanout()
        <= last / geometry.fanout()
      windows.finding(before.window, region, height + 1, index / geometry.fanout())
    }

    parent = @node(region, height + 1, index >> geometry.fanout_shift())
    slot = geometry.slot_toward(index, 1)
    count = min(geometry.fanout() - slot, last + 1 - index)
    stock.withdraw_into(edit region, parent, slot, slot + count)
    @layout = proof_only(@layout.extended(height, region.children(Int(parent), slot, slot + count)))
    proof if region.is_intact {
      windows.grafting(before, @stage(region, stock), height, count)
      windows.keeping_on(start, before, @stage(region, stock))
    }

    index += count
  }
}

// Drops bytes from the front, until this many are left.
pub fn Forest.shrink(
  edit self,
  edit region: Region,
  edit stock: Stock,
  old_size: Size,
  size: Size,
) {
  require size < old_size

  spec start = (old self).stage(old region, old stock)

  proved require if region.is_intact { @is_valid(region, old_size) and start.is_valid() }
  claim if region.is_intact { @has_shrunk(old self, start, region, stock, old_size, size) }
  claim before corrupted() { not (old region).is_intact }
  claim stock.free >= old stock.free - old @depth - 1
  claim slot_accesses() <= 102 + 341 * old @depth
  claim before Region.slots_address(_, _, _, slots) {
    not (old region).is_intact or slots <= (old region).geometry.most_slots(old_size - size)
  }

  @keep_newest(edit region, edit stock, old_size, max(size, 1))
  if size == 0 {
    spec last = @stage(region, stock)
    proof if region.is_intact { unfold @is_valid(region, 1) }
    @keep_spares(edit region, edit stock, 0)
    spec bare = @stage(region, stock)
    @free_roots(edit region, edit stock)
    self = Forest {}
    proof if region.is_intact {
      prove bare.follows(last) and bare.follows(start)
      emptying(bare, region, stock)
    }
  }
}

// The newest byte stays, so every subtree that goes whole is full.
fn Forest.keep_newest(
  edit self,
  edit region: Region,
  edit stock: Stock,
  old_size: Size,
  size: Size,
) {
  require 0 < size <= old_size

  spec start = (old self).stage(old region, old stock)

  proved require if region.is_intact { @is_valid(region, old_size) and start.is_valid() }
  claim if region.is_intact { @has_shrunk(old self, start, region, stock, old_size, size) }
  claim before corrupted() { not (old region).is_intact }
  claim stock.free >= old stock.free - old @depth - 1
  claim slot_accesses() <= 83 + 341 * old @depth
  claim before Region.slots_address(_, _, _, slots) {
    not (old region).is_intact or slots <= (old region).geometry.most_slots(old_size - size)
  }

  geometry = region.geometry
  proof if region.is_intact {
    comparing_sizes(geometry, size, old_size)
    measuring(self, geometry, old_size - size, size)
    reaching(self, region, old_size)
  }

  depth = height_of(geometry, size)
  check(depth <= @depth)
  first_leaf = @leaf_at(geometry, old_size - size)
  last_leaf = @leaf_at(geometry, old_size - 1)
  spares = spares_needed(geometry, size, first_leaf, last_leaf, depth)
  prove if region.is_intact { first_leaf - @first_leaf <= geometry.leaves(old_size - size) }
  if @first_leaf < first_leaf { @remove_leaves(edit region, edit stock, first_leaf) }
  while @depth > depth {
    invariant @depth <= old @depth and stock.free >= old stock.free
    invariant slot_accesses() <= 1 + 276 * old @depth - 4 * @depth
    invariant if region.is_intact {
      @is_shrinking(start, region, stock, last_leaf) and @depth >= depth
    }

    decreases @depth

    spec before = @stage(region, stock)
    proof if region.is_intact {
      two_roots_are_enough(geometry, first_leaf, last_leaf, geometry.leaves(size) - 1, @depth - 1)
      shape.width_by_depth(geometry, geometry.leaves(size), depth, @depth - 1)
    }

    @remove_level(edit region, edit stock, last_leaf)
    proof if region.is_intact { windows.keeping_on(start, before, @stage(region, stock)) }
  }

  spec lowered = @stage(region, stock)
  proof if region.is_intact { windows.size_is_spanned(lowered.window, last_leaf) }
  @keep_spares(edit region, edit stock, spares)

  // The leaves are counted from the new front root, so no number grows with the queue's age.
  spec kept = self
  @first_leaf = geometry.leaf_within(first_leaf, depth)
  @offset = @offset_at(geometry, old_size - size)
  proof if region.is_intact {
    windows.keeping_on(start, lowered, kept.stage(region, stock))
    prove kept.is_shrinking(start, region, stock, last_leaf)
    settling(old self, kept, self, start, region, stock, old_size, size)
  }
}

// It only walks the paths to the old first leaf and the new one. It frees the fragments that are on
// just the old path, and gives the stock whatever lies between the two.
fn Forest.remove_leaves(edit self, edit region: Region, edit stock: Stock, first_leaf: Size) {
  spec start = (old self).stage(old region, old stock)
  spec window = start.window

  proved require if region.is_intact {
    @is_in(region) and @has_spares() and start.can_start_at(first_leaf)
  }

  claim @first_leaf == first_leaf
  claim if region.is_intact { @is_shrinking(start, region, stock, window.end(0) - 1) }
  claim before corrupted() { not (old region).is_intact }
  claim stock.free >= old stock.free
  claim slot_accesses() <= 1 + 272 * old @depth
  claim before Region.slots_address(_, _, _, slots) {
    not (old region).is_intact
      or slots <= min(first_leaf - old @first_leaf, (old region).geometry.fanout())
  }

  // This comes first, since `discard_subtrees` needs a fragment and the stock may have none.
  proof if region.is_intact { windows.finding(window, region, 0, @first_leaf) }
  stock.add_free(edit region, @node(region, 0, @first_leaf))
  proof if region.is_intact { windows.setting_out(start, stock, region, first_leaf) }

  old_front = @front
  if region.geometry.index_above(first_leaf, @depth) > 0 { @front = @back }
  var paths = Paths {
    left: old_front,
    right: @front,
    left_leaf: @first_leaf,
    right_leaf: first_leaf,
  }

  for below in reverse 0..Int(@depth) {
    invariant stock.free >= old stock.free and slot_accesses() <= 1 + 272 * @depth - 271 * below
    invariant if region.is_intact { paths.are_at(start, region, stock, below) }

    paths.descend(edit region, edit stock, below + 1, proof_only(start))
  }

  @first_leaf = first_leaf
  @layout = proof_only(window.starting_at(first_leaf).layout)
  proof if region.is_intact { windows.arriving(start, @stage(region, stock), first_leaf) }
}

// The fragments at one height on the paths to two leaves.
type Paths { left: Fragment, right: Fragment, left_leaf: Size, right_leaf: Size }

// Goes down from this height to the next, and lets go of all that it leaves behind.
inline fn Paths.descend(
  edit self,
  edit region: Region,
  edit stock: Stock,
  height: Size,
  start: ProofOnly<Stage>,
) {
  require 1 <= height <= max_height

  proved require if region.is_intact { @are_at(start, region, stock, height) }
  claim if region.is_intact { @are_at(start, region, stock, height - 1) }
  claim before corrupted() { not (old region).is_intact }
  claim stock.free >= old stock.free
  claim slot_accesses() <= 271
  claim before Region.slots_address(_, _, _, slots) {
    not (old region).is_intact
      or slots <= min(old @right_leaf - old @left_leaf, (old region).geometry.fanout())
  }

  geometry = region.geometry
  proof if region.is_intact { surveying(self, start, region, stock, height) }
  left_slot = geometry.slot_toward(@left_leaf, height)
  right_slot = geometry.slot_toward(@right_leaf, height)
  children = (region.slot(@left, left_slot), region.slot(@right, right_slot))
  if @left == @right {
    discard_subtrees(edit region, edit stock, @left, height, left_slot + 1, right_slot, start)
  } else {
    discard_subtrees(
      edit region,
      edit stock,
      @left,
      height,
      left_slot + 1,
      geometry.fanout(),
      start,
    )
    discard_subtrees(edit region, edit stock, @right, height, 0, right_slot, start)
    stock.add_free(edit region, @left)
  }

  (@left, @right) = children
}

// Gives the stock the full subtrees in a node's slots from `first` up to `end`. They get a parent
// of their own, so that none of them has to be visited. The node's slots are left as they were.
fn discard_subtrees(
  edit region: Region,
  edit stock: Stock,
  node: Fragment,
  height: Size,
  first: Size,
  end: Size,
  start: ProofOnly<Stage>,
) {
  spec window = start.window
  spec base = window.index_of(Int(node)) * window.geometry.fanout()

  proved require if region.is_intact {
    start.can_give(Int(node), height, first, end)
      and start.has_given(stock, region)
      and not stock.has(Int(node))
      and every one in 0..region.count() {
        not stock.has(one) or not window.lies_in_slots(one, Int(node), first, end)
      }
  }

  claim if region.is_intact {
    start.has_given(stock, region) and every one in 0..region.count() {
      stock.has(one) == ((old stock).has(one) or window.lies_in_slots(one, Int(node), first, end))
    }
  }

  claim before corrupted() { not (old region).is_intact }
  claim stock.free >= old stock.free
  claim slot_accesses() <= 70 + 4 * height
  claim before Region.slots_address(_, _, _, slots) { slots <= max(end - first, 1) }

  if first >= end { return }

  proof if region.is_intact {
    is_not_empty(stock, region, window.node(0, window.first_leaf))
  }

  parent = stock.withdraw(edit region)
  spec (lender, was) = (stock, region)
  region.copy_children(node, first, end, to: parent)
  spec bundle = Bundle {
    window,
    height: height - 1,
    start: base + first,
    end: base + end,
    parent: Int(parent),
  }

  stock.adopt(proof_only(bundle.piece(region.count())))
  proof if region.is_intact {
    stays_valid(lender, was, region)
    windows.listing_children(start, Int(node), height, first, end)
    prove every one in 0..region.count() {
      bundle.has(one) == window.lies_in_slots(one, Int(node), first, end)
    }

    prove was.page(Int(node)) == start.region.page(Int(node))
    prove bundle.is_tied(region, start.region)
    windows.handing_over(bundle, region, start.region, lender, stock)
  }

  stock.discard(edit region, parent, height)
}

// Replaces the roots with their children, of which there are no more than two.
fn Forest.remove_level(edit self, edit region: Region, edit stock: Stock, last_leaf: Size) {
  require @depth > 0

  spec start = (old self).stage(old region, old stock)

  proved require if region.is_intact {
    @is_shrinking(start, region, stock, last_leaf)
      and @layout.width(@depth - 1) <= 2
      and is_countable(region.geometry, @depth)
  }

  claim @depth == old @depth - 1
  claim if region.is_intact { @is_shrinking(start, region, stock, last_leaf) }
  claim before corrupted() { not (old region).is_intact }
  claim stock.free >= old stock.free
  claim slot_accesses() <= 4
  claim before Region.slots_address(_, _, _, slots) { slots == 1 }

  proof if region.is_intact {
    shape.staying_in_order(region.geometry, @first_leaf, last_leaf)
    windows.following(start.window, region, @depth - 1, start.window.start(@depth - 1))
    windows.following(
      start.window,
      region,
      @depth - 1,
      region.geometry.above(last_leaf, @depth - 1),
    )
  }

  front = region.slot(@front, region.geometry.slot_toward(@first_leaf, @depth))
  back = region.slot(@back, region.geometry.slot_toward(last_leaf, @depth))
  @free_roots(edit region, edit stock)
  @layout = proof_only(@layout.cut_to(@depth, 0))
  (@front, @back) = (front, back)
  @depth -= 1
  proof if region.is_intact {
    windows.giving_back(start, @stage(region, stock), @depth + 1, 0)
  }
}

fn Forest.free_roots(self, edit region: Region, edit stock: Stock) {
  proved require if region.is_intact { @stage(region, stock).is_valid() and @is_rooted() }
  claim if region.is_intact {
    stock.follows(old stock, region, old region) and every one in 0..region.count() {
      stock.has(one) == ((old stock).has(one) or one == Int(@front) or one == Int(@back))
    }
  }

  claim before corrupted() { not (old region).is_intact }
  claim stock.free >= old stock.free
  claim slot_accesses() <= 2
  claim before Region.slots_address(_, _, _, slots) { slots == 1 }

  stock.add_free(edit region, @front)
  if @back != @front { stock.add_free(edit region, @back) }
}
