// The fragments of one array, in the shape that geometry.stet describes. An index fragment's slots
// after its last child are always empty, which is how the stock knows where to stop. The bytes
// after the array's end are zeros as far as the next whole line, so a small addition needn't clear
// any.

part proofs/cutting, proofs/growth, proofs/tree

import ./checks { check, checked_size, corrupted }
import ./geometry as shape { Geometry, tree_size }
import ./proofs/counting { how_many, is_distinct }
import ./proofs/layout as layouts { Layout, consecutive, level_limit }
import ./proofs/ledger { Ledger, Role, first_shelf }
import ./region {
  Fragment, Height, Region, copy_bytes, empty_slot, height_of, line_of, line_size, no_fragment,
  other_pages_stay, page_lies_within, slot_accesses,
}
import ./runs { Span, adjacent_leaves }
import ./stock { Stock, adopting, is_whole, max_shelved, stays_valid }

// Every Array holds one of these, so it's kept to six bytes.
pub type Tree {
  // A contiguous tree's first leaf, from which any byte can be found without reading the index, and
  // any other tree's root.
  anchor: Fragment = Fragment(0),
  pub readonly depth: Height = 0,
  // Whether the fragments are consecutive, level by level from the leaves up. A tree with no index
  // always is.
  is_contiguous: Bool = true,
  pub readonly layout: ProofOnly<Layout> = proof_only(Layout {}),
}

// Makes an array of zeros. The stock has to hold its cost.
pub inline fn Tree.new(edit region: Region, edit stock: Stock, size: Size, cost: Size) -> Tree {
  spec start = empty_scene(old region, old stock)

  proved require if region.is_intact { can_build(region, stock, size, cost) }
  claim if region.is_intact { result.is_new(start, region, stock, size) }
  claim before corrupted() { not (old region).is_intact }
  claim if region.is_intact { stock.surplus(region) <= (old stock).surplus(region) }

  proof if region.is_intact { starting(region, stock, size, cost) }
  if size == 0 { return Tree {} }
  if cost == 1 {
    leaf = new_leaf(edit region, edit stock, size)
    tree = Tree { anchor: leaf, layout: proof_only(start.layout.extended(0, [Int(leaf)])) }
    proof if region.is_intact {
      grafting_one(start, region, tree.scene(region, stock), 0, Int(leaf), 0)
      grown(start, tree.scene(region, stock), size)
    }

    return tree
  }

  if stock.unshelve(region, cost) is some(first_leaf) {
    proof if region.is_intact {
      leaves = (old stock).ledger.role(Int(first_leaf)).leaves
      same_cost(region.geometry, leaves, region.geometry.leaves(size))
      layouts.consecutive_pages(region, Int(first_leaf), leaves)
    }

    tree = contiguous_tree(edit region, first_leaf, size)
    proof if region.is_intact {
      taking_consecutive(start, old region, tree.scene(region, stock), Int(first_leaf), size)
    }

    return tree
  }

  build_tree(edit region, edit stock, size, cost)
}

// Makes an array of zeros with a new index. It's contiguous if there are enough unused fragments.
fn build_tree(edit region: Region, edit stock: Stock, size: Size, cost: Size) -> Tree {
  spec start = empty_scene(old region, old stock)

  proved require if region.is_intact { can_build(region, stock, size, cost) and size > 0 }
  claim if region.is_intact { result.is_new(start, region, stock, size) }
  claim before corrupted() { not (old region).is_intact }
  claim if region.is_intact { stock.surplus(region) <= (old stock).surplus(region) }

  proof if region.is_intact { starting(region, stock, size, cost) }
  if stock.withdraw_unused(region, cost) is some(first_leaf) {
    write_contiguous_index(edit region, first_leaf, region.geometry.leaf_count(size))
    spec indexed = region
    tree = contiguous_tree(edit region, first_leaf, size)
    proof if region.is_intact {
      taking_consecutive(start, indexed, tree.scene(region, stock), Int(first_leaf), size)
    }

    return tree
  }

  var tree = Tree {}
  tree.add_leaves(edit region, edit stock, 0, size)
  tree
}

// Makes an array of zeros from consecutive fragments that already have their index.
inline fn contiguous_tree(edit region: Region, first_leaf: Fragment, size: Size) -> Tree {
  spec leaves = (old region).geometry.leaves(size)
  spec layout = consecutive((old region).geometry, Int(first_leaf), leaves)
  spec fits = layout.is_in(old region) and 1 <= leaves <= empty_slot

  claim result.layout == layout
  claim if fits {
    result.is_valid(region, size)
      and result.has_zeros(region, 0, size)
      and layout.is_rewritten(region, old region, 0, padded(region.geometry, size))
  }

  claim before corrupted() { not fits }

  spec end = padded(region.geometry, size)
  proof if fits {
    padding_fits(region.geometry, size)
    layouts.adjacent_leaves_make_a_run(layout, region, 0, leaves, 0, end)
  }

  region.zero_lines(region.address(first_leaf), size)
  depth = height_of(region.geometry, size)
  proof if fits {
    layouts.writing_a_run(layout, old region, region, 0, end, region.address(first_leaf))
  }

  Tree { anchor: first_leaf, depth, layout: proof_only(layout) }
}

// Builds an index over consecutive leaves, in the fragments that follow them.
fn write_contiguous_index(edit region: Region, first_leaf: Fragment, leaf_count: Size) {
  spec first = Int(first_leaf)
  spec end = first + tree_size(leaf_count, (old region).geometry.fanout())
  spec fits = 1 <= leaf_count <= empty_slot and end <= (old region).count() <= empty_slot

  claim if fits {
    consecutive(region.geometry, first, leaf_count).is_in(region)
      and region.differs_from(old region, first, end)
  }

  claim before corrupted() { not fits }

  var children = first_leaf, child_count = leaf_count
  spec var height = 0
  while child_count > 1 {
    invariant height >= 0 and child_count == region.geometry.level_width(leaf_count, height)
    invariant Int(children) == first + region.geometry.level_start(leaf_count, height)

    // The levels so far are right, and nothing outside the tree has been written.
    invariant if fits {
      child_count >= 1
        and has_levels(region, first, leaf_count, height)
        and region.differs_from(old region, first, end)
    }

    spec was = region
    proof if fits { next_level_fits(region.geometry, leaf_count, height) }
    level = children.plus(child_count)
    region.fill_level(level, children, child_count)
    proof if fits { adding_a_level(was, region, first, leaf_count, height) }
    spec height += 1
    (children, child_count) = (level, child_count.ceil_div(region.geometry.fanout()))
  }

  proof if fits {
    shape.levels_above(region.geometry, leaf_count, height, 0)
    layouts.consecutive_fragments(region.geometry, first, leaf_count, region.count())
  }
}

// Where one of the array's bytes lies in the region.
pub inline fn Tree.address(self, region: Region, at: Size) -> Int {
  claim if @reaches(region, at + 1) { result == @layout.address(region.geometry, at) }
  claim before corrupted() { not (@reaches(region, at + 1) or @is_contiguous) }
  claim slot_accesses() <= @depth

  proof if @reaches(region, at + 1) {
    if @is_contiguous { contiguous_run(self, region, at, 1) }
  }

  if @is_contiguous { return region.address(@anchor) + at }
  geometry = region.geometry
  region.address(@ancestor(region, at >> geometry.shift, 0)) + geometry.offset(at)
}

// The root of a tree of this cost, which isn't empty.
pub fn Tree.root(self, cost: Size) -> Fragment {
  claim Int(result) == Int(@anchor) + if @is_contiguous { cost - 1 } else { 0 }

  if @is_contiguous { @anchor.plus(checked_size(cost - 1)) } else { @anchor }
}

// The twig above a byte, in a tree that isn't contiguous.
inline fn Tree.twig(self, region: Region, at: Size) -> Fragment {
  claim if @reaches(region, at + 1) and not @is_contiguous {
    Int(result) == @layout.node(1, twig_index(region.geometry, at)) and region.has(Int(result))
  }

  claim before corrupted() { not (@reaches(region, at + 1) and not @is_contiguous) }

  proof if @reaches(region, at + 1) { layouts.byte_lies_at_its_address(@layout, region, at) }
  @ancestor(region, at >> region.geometry.shift, 1)
}

// The fragment that's this high on the path from the root to a leaf, in such a tree.
inline fn Tree.ancestor(self, region: Region, leaf: Size, height: Size) -> Fragment {
  spec has_path =
    @is_in(region) and not @is_contiguous and leaf < @layout.width(0) and height <= @depth

  claim if has_path {
    Int(result) == @layout.node(height, region.geometry.above(leaf, height))
      and region.has(Int(result))
  }

  claim before corrupted() { not has_path }
  claim slot_accesses() <= @depth

  geometry = region.geometry
  var node = @anchor, shift = Int(@depth) * geometry.fanout_shift()
  spec var level = Int(@depth)
  proof if has_path { path_exists(self, region, leaf, level) }
  while shift > height * geometry.fanout_shift() {
    invariant shift == level * geometry.fanout_shift() and 0 <= level <= @depth
    invariant slot_accesses() <= @depth - level
    invariant if has_path {
      level >= height
        and Int(node) == @layout.node(level, geometry.above(leaf, level))
        and region.has(Int(node))
    }

    proof if has_path {
      path_exists(self, region, leaf, level - 1)
      shape.above_is_a_shift(geometry, leaf, level - 1)
      layouts.slot_is_child(@layout, region, level, geometry.above(leaf, level - 1))
    }

    spec level -= 1
    shift -= geometry.fanout_shift()
    check(0 <= shift < 64)
    node = region.slot(node, (leaf >> shift) & (geometry.fanout() - 1))
  }

  node
}

// Fills `out` from position `at` on.
pub inline fn Tree.read(self, region: Region, at: Size, edit out: [u8]) {
  require at + out.size <= 1 << 56

  claim if @reaches(region, at + out.size) { @has_bytes(region, at, out) }
  claim before corrupted() { not @reaches(region, at + old out.size) }

  if not @is_contiguous { return @read_scattered(region, at, edit out) }
  start = @address(region, at)
  proof if @reaches(region, at + out.size) {
    contiguous_run(self, region, at, out.size)
    layouts.reading_a_run(@layout, region, at, out.size, start)
  }

  region.bytes.prefetch(start)
  region.check_range(start, out.size)
  copy_bytes(edit out, region.bytes[start..start + out.size])
}

// Overwrites the bytes from position `at` on.
pub inline fn Tree.write(self, edit region: Region, at: Size, bytes: [u8]) {
  require at + bytes.size <= 1 << 56

  spec fits = @reaches(old region, at + bytes.size)

  claim if fits { @has_written(region, old region, at, bytes) }
  claim before corrupted() { not fits }

  if not @is_contiguous { return @write_scattered(edit region, at, bytes) }
  start = @address(region, at)
  region.bytes.prefetch(start)
  proof if fits { contiguous_run(self, region, at, bytes.size) }
  region.check_range(start, bytes.size)
  copy_bytes(edit region.bytes[start..start + bytes.size], bytes)
  proof if fits {
    layouts.writing_a_run(@layout, old region, region, at, bytes.size, start)
  }
}

// It goes leaf by leaf, even where leaves are adjacent. Then no branch depends on what's in the
// index, and the processor can wait for many leaves at once.
fn Tree.read_scattered(self, region: Region, at: Size, edit out: [u8]) {
  require at + out.size <= 1 << 56

  spec fits = @reaches(region, at + old out.size) and not @is_contiguous

  claim if fits { @has_bytes(region, at, out) }
  claim before corrupted() { not fits }

  geometry = region.geometry
  var done = 0, offset = geometry.offset(at)
  while done < out.size {
    invariant 0 <= done <= out.size and 0 <= offset < geometry.fragment_size()
    invariant done == out.size or offset == (at + done) % geometry.fragment_size()
    invariant if fits { @has_bytes(region, at, out[..done]) }
    decreases out.size - done

    twig = @twig(region, at + done)
    if done + geometry.twig_reach() < out.size {
      region.prefetch(@twig(region, at + done + geometry.twig_reach()))
    }

    first = geometry.slot_toward((at + done) >> geometry.shift, 1)
    end = min(geometry.fanout(), first + geometry.leaf_count(offset + out.size - done))
    region.prefetch_leaves(twig, first, end)
    begun = done
    spec index = twig_index(geometry, at + done)
    for slot in first..end {
      invariant 0 <= done <= out.size and 0 <= offset < geometry.fragment_size()
      invariant if slot == first { done == begun < out.size } else { done > begun }
      invariant if done == out.size {
        slot >= end
      } else {
        at + done == (index * geometry.fanout() + slot) * geometry.fragment_size() + offset
          and (end - slot - 1) * geometry.fragment_size() < offset + out.size - done
      }

      invariant if fits { @has_bytes(region, at, out[..done]) }

      count = min(geometry.fragment_size() - offset, out.size - done)
      proof if fits { leaf_run(self, region, index, slot, offset, count) }
      start = region.address(region.slot(twig, slot)) + offset
      proof if fits {
        layouts.reading_a_run(@layout, region, at + done, count, start)
      }

      region.check_range(start, count)
      copy_bytes(edit out[done..done + count], region.bytes[start..start + count])
      (done, offset) = (done + count, 0)
    }

    check(done > begun)
  }
}

fn Tree.write_scattered(self, edit region: Region, at: Size, bytes: [u8]) {
  require at + bytes.size <= 1 << 56

  spec fits = @reaches(old region, at + bytes.size) and not @is_contiguous

  claim if fits { @has_written(region, old region, at, bytes) }
  claim before corrupted() { not fits }

  geometry = region.geometry
  var done = 0, offset = geometry.offset(at)
  while done < bytes.size {
    invariant 0 <= done <= bytes.size and offset == (at + done) % geometry.fragment_size()
    invariant if fits { @has_written(region, old region, at, bytes[..done]) }
    decreases bytes.size - done

    twig = @twig(region, at + done)
    first = geometry.slot_toward((at + done) >> geometry.shift, 1)
    spec (begun, index) = (done, twig_index(geometry, at + done))
    for slot in first..geometry.fanout() {
      invariant begun + Int(slot > first) <= done < bytes.size
        and 0 <= offset < geometry.fragment_size()
      invariant at + done == (index * geometry.fanout() + slot) * geometry.fragment_size() + offset
      invariant if fits { @has_written(region, old region, at, bytes[..done]) }

      count = min(geometry.fragment_size() - offset, bytes.size - done)
      proof if fits { leaf_run(self, region, index, slot, offset, count) }
      start = region.address(region.slot(twig, slot)) + offset
      region.bytes.prefetch(start)
      spec was = region
      region.check_range(start, count)
      copy_bytes(edit region.bytes[start..start + count], bytes[done..done + count])
      proof if fits {
        writing_on(self, old region, was, region, at, bytes, done, count, start)
      }

      (done, offset) = (done + count, 0)
      if done == bytes.size { return }
    }
  }
}

// Adds zeros to the end of the array. The stock has to hold the difference between the two costs,
// and no more than that is ever withdrawn.
pub inline fn Tree.grow(
  edit self,
  edit region: Region,
  edit stock: Stock,
  old_size: Size,
  size: Size,
) {
  require old_size < size

  spec start = (old self).scene(old region, old stock)

  proved require if region.is_intact {
    @is_valid(region, old_size) and start.has_room_for(region.geometry.leaves(size))
  }

  claim if region.is_intact {
    @is_valid(region, size)
      and @scene(region, stock).follows(start)
      and @scene(region, stock).has_same_bytes(start, old_size)
      and @scene(region, stock).has_same_leaves(start)
      and @has_zeros(region, old_size, size)
  }

  claim before corrupted() { not (old region).is_intact }
  claim if region.is_intact { stock.surplus(region) <= (old stock).surplus(region) }

  // The rest of the last leaf may hold another array's bytes, or ones that were cut off.
  geometry = region.geometry
  leaf_count = geometry.leaf_count(old_size)
  leaf_end = leaf_count << geometry.shift
  line_end = old_size.round_up(line_size)
  if line_end < min(size, leaf_end) {
    proof if region.is_intact { rest_of_the_last_leaf(self, region, old_size, size) }

    region.zero_lines(@address(region, line_end), min(size, leaf_end) - line_end)
  }

  proof if region.is_intact { zeroing_the_last_leaf(self, start, region, old_size, size) }
  if size <= leaf_end { return }

  spec before = @scene(region, stock)
  slot = geometry.slot_toward(leaf_count, 1)
  if size - leaf_end <= geometry.fragment_size() and slot > 0 and not @is_contiguous {
    proof if region.is_intact {
      prove geometry.leaves(size) == leaf_count + 1 and before.has_room_for(leaf_count + 1)
      one_more_leaf(self, before, size)
    }

    leaf = new_leaf(edit region, edit stock, size - leaf_end)
    spec middle = region
    proof if region.is_intact { stays_in(self, before, stock, region) }
    twig = @twig(region, leaf_end - 1)
    region.set_slot(twig, slot, leaf)
    @layout = proof_only(@layout.extended(0, [Int(leaf)]))
    proof if region.is_intact {
      grafting_one(
        before,
        middle,
        @scene(region, stock),
        0,
        Int(leaf),
        leaf_count / geometry.fanout(),
      )
      prove region.page(Int(leaf)) == middle.page(Int(leaf))
      grown(before, @scene(region, stock), size)
      prove @is_in(region)
    }
  } else {
    @add_leaves(edit region, edit stock, old_size, size)
  }
}

// Adds all the leaves and index fragments that an array of this size lacks.
fn Tree.add_leaves(edit self, edit region: Region, edit stock: Stock, old_size: Size, size: Size) {
  spec start = (old self).scene(old region, old stock)
  spec leaves = (old region).geometry.leaves(size)
  spec old_end = start.layout.capacity((old region).geometry)

  proved require if region.is_intact {
    @is_in(region)
      and @layout.width(0) == region.geometry.leaves(old_size) < leaves
      and start.has_room_for(leaves)
  }

  claim if region.is_intact {
    @is_in(region)
      and @layout.width(0) == leaves
      and @scene(region, stock).follows(start)
      and @scene(region, stock).has_same_bytes(start, old_end)
      and @scene(region, stock).has_same_leaves(start)
      and @has_zeros(region, old_end, padded(region.geometry, size))
  }

  claim before corrupted() { not (old region).is_intact }
  claim if region.is_intact { stock.surplus(region) <= (old stock).surplus(region) }

  geometry = region.geometry
  depth = height_of(geometry, size)
  var leaf = max(geometry.leaf_count(old_size), 1)
  proof if region.is_intact { shape.levels_above(geometry, leaves, depth, leaf - 1) }
  if old_size == 0 {
    proof if region.is_intact { stock_has_enough(start, leaves, 0) }
    @anchor = new_leaf(edit region, edit stock, size)
    @layout = proof_only(@layout.extended(0, [Int(@anchor)]))
    proof if region.is_intact {
      grafting_one(start, region, @scene(region, stock), 0, Int(@anchor), 0)
    }
  } else {
    proof if region.is_intact {
      if @is_contiguous { root_comes_last(self, region) }
      shape.levels_above(geometry, leaf, @depth, leaf - 1)
      shape.depth_never_falls(geometry, leaf, @depth, leaves, depth)
    }

    @anchor = @root(geometry.cost(old_size))
  }

  @is_contiguous = depth == 0
  while @depth < depth {
    invariant if region.is_intact {
      @scene(region, stock).is_growing(start, size, leaf)
        and stock.surplus(region) <= start.stock.surplus(region)
        and @is_rooted(geometry, leaf)
        and @depth <= depth
    }

    spec before = @scene(region, stock)
    proof if region.is_intact { stock_has_enough(before, leaves, @depth + 1) }
    parent = new_index(edit region, edit stock)
    spec middle = region
    region.set_slot(parent, 0, @anchor)
    @anchor = parent
    @depth += 1
    @layout = proof_only(@layout.extended(@depth, [Int(parent)]))
    proof if region.is_intact {
      grafting_one(before, middle, @scene(region, stock), @depth, Int(parent), 0)
    }
  }

  leaf_count = geometry.leaf_count(size)
  while leaf < leaf_count {
    invariant if region.is_intact {
      @scene(region, stock).is_growing(start, size, leaf)
        and stock.surplus(region) <= start.stock.surplus(region)
        and @is_rooted(geometry, leaf)
        and start.layout.width(0) <= leaf <= leaves
    }

    decreases leaf_count - leaf

    twig = @make_parent(edit region, edit stock, leaf, proof_only(leaves))
    first_slot = geometry.slot_toward(leaf, 1)
    end_slot = min(geometry.fanout(), first_slot + leaf_count - leaf)
    spec middle = @scene(region, stock)
    spec first_leaf = leaf
    proof if region.is_intact {
      shape.levels_above(geometry, leaves, depth, leaf)
      stock_has_enough(middle, leaves, 0)
      prove middle.layout.is_within(region.count())
      prove stock.is_valid(region) and region.has(Int(twig)) and not stock.has(Int(twig))
      prove first_slot < end_slot and stock.size() >= end_slot - first_slot
    }

    stock.withdraw_into(edit region, twig, first_slot, end_slot)
    @layout = proof_only(@layout.extended(0, region.children(Int(twig), first_slot, end_slot)))
    proof if region.is_intact {
      grafting_leaves(middle, @scene(region, stock), Int(twig), first_slot, end_slot)
      growing_on(start, middle, @scene(region, stock), size, leaf)
      sharing_a_twig(geometry, leaf, leaf + end_slot - first_slot - 1)
      prove @is_rooted(geometry, leaf + end_slot - first_slot)
    }

    region.prefetch_leaves(twig, first_slot, end_slot)
    for slot in first_slot..end_slot {
      invariant leaf == first_leaf + slot - first_slot
      invariant if region.is_intact { @scene(region, stock).is_growing(start, size, leaf) }

      spec dirty = @scene(region, stock)
      proof if region.is_intact {
        layouts.slots_are_children(@layout, region, 1, first_leaf / geometry.fanout())
        prove region.word(Int(twig), slot) == @layout.node(0, leaf)
          and region.has(@layout.node(0, leaf))
        prove leaf * geometry.fragment_size() < size
      }

      zero_leaf(edit region, region.slot(twig, slot), size - (leaf << geometry.shift))
      proof if region.is_intact { blanking(start, dirty, region, size, leaf) }
      leaf += 1
    }
  }

  proof if region.is_intact { grown(start, @scene(region, stock), size) }
}

// Returns the index fragment that will point to a new leaf, and adds any that are missing above it.
// The tree is on its way to having `leaves`.
fn Tree.make_parent(
  edit self,
  edit region: Region,
  edit stock: Stock,
  leaf: Size,
  leaves: ProofOnly<Int>,
) -> Fragment {
  spec start = (old self).scene(old region, old stock)

  proved require if region.is_intact {
    start.has_room_for(leaves)
      and @is_rooted(region.geometry, leaf)
      and leaf < leaves
      and region.geometry.is_depth(leaves, @depth)
  }

  claim if region.is_intact { @has_path(start, region, stock, leaf, 1, Int(result)) }
  claim before corrupted() { not (old region).is_intact }
  claim if region.is_intact { stock.surplus(region) <= (old stock).surplus(region) }

  proof if region.is_intact { shape.levels_above(region.geometry, leaves, @depth, leaf) }
  var node = @anchor
  for below in reverse 1..Int(@depth) {
    invariant if region.is_intact {
      @has_path(start, region, stock, leaf, below, Int(node))
        and stock.surplus(region) <= start.stock.surplus(region)
    }

    spec before = @scene(region, stock)
    spec index = region.geometry.above(leaf, below)
    proof if region.is_intact { next_on_the_path(before, leaves, @depth, leaf, below) }
    slot = region.geometry.slot_toward(leaf, below + 1)
    var child = region.slot(node, slot)
    if child == no_fragment {
      child = new_index(edit region, edit stock)
      spec middle = region
      region.set_slot(node, slot, child)
      @layout = proof_only(@layout.extended(below, [Int(child)]))
      proof if region.is_intact {
        prove region.page(Int(child)) == middle.page(Int(child))
        grafting_one(
          before,
          middle,
          @scene(region, stock),
          below,
          Int(child),
          index / region.geometry.fanout(),
        )
        prove @scene(region, stock).keeps(start, leaf)
      }
    }

    node = child
  }

  node
}

inline fn new_leaf(edit region: Region, edit stock: Stock, bytes_left: Size) -> Fragment {
  proved require if region.is_intact {
    stock.is_valid(region) and stock.size() > 0 and bytes_left > 0
  }

  claim if region.is_intact {
    has_withdrawn(stock, old stock, region, old region, Int(result))
      and is_blank(region.geometry, region.page(Int(result)), bytes_left)
  }

  claim before corrupted() { not (old region).is_intact }
  claim if region.is_intact { stock.surplus(region) <= (old stock).surplus(region) }

  leaf = stock.withdraw(edit region)
  spec was = region
  zero_leaf(edit region, leaf, bytes_left)
  proof if region.is_intact { stays_valid(stock, was, region) }
  leaf
}

// Only the lines that the array reaches are zeroed.
inline fn zero_leaf(edit region: Region, leaf: Fragment, bytes_left: Size) {
  spec fits = (old region).has(Int(leaf)) and bytes_left > 0

  claim if fits {
    region.differs_in(old region, Int(leaf))
      and is_blank(region.geometry, region.page(Int(leaf)), bytes_left)
  }

  claim before corrupted() { not fits }

  region.zero_lines(region.address(leaf), min(bytes_left, region.geometry.fragment_size()))
  proof if fits { zeroing_a_leaf(old region, region, Int(leaf), bytes_left) }
}

fn new_index(edit region: Region, edit stock: Stock) -> Fragment {
  proved require if region.is_intact { stock.is_valid(region) and stock.size() > 0 }
  claim if region.is_intact {
    has_withdrawn(stock, old stock, region, old region, Int(result))
      and every slot in 0..region.geometry.fanout() { region.word(Int(result), slot) == empty_slot }
  }

  claim before corrupted() { not (old region).is_intact }
  claim if region.is_intact { stock.surplus(region) <= (old stock).surplus(region) }

  node = stock.withdraw(edit region)
  spec was = region
  region.clear_slots(node, 0, region.geometry.fanout())
  proof if region.is_intact { stays_valid(stock, was, region) }
  node
}

// Cuts the array down to this size.
pub fn Tree.shrink(edit self, edit region: Region, edit stock: Stock, old_size: Size, size: Size) {
  spec start = (old self).scene(old region, old stock)

  proved require if region.is_intact {
    @is_valid(region, old_size) and start.is_valid() and size < old_size
  }

  claim if region.is_intact {
    @is_valid(region, size)
      and @scene(region, stock).follows(start)
      and @scene(region, stock).has_same_bytes(start, size)
      and @scene(region, stock).has_same_leaves(start)
      and 0 <= stock.free - old stock.free <= start.layout.size() - @layout.size()
  }

  claim before corrupted() { not (old region).is_intact }
  claim if region.is_intact { stock.free <= old stock.free + max(old @depth, 1) }
  claim if (old region).is_intact { slot_accesses() <= 72 * old @depth + 1 }
  claim before Region.slots_address(_, _, _, slots) {
    slots <= max((old region).geometry.leaves(old_size) - (old region).geometry.leaves(size), 1)
  }

  if size == 0 {
    cost = region.geometry.cost(old_size)
    stock.adopt(proof_only(@whole(region).piece(region.count())))
    proof if region.is_intact { handing_over_all(self, start, stock, cost) }

    stock.discard(edit region, @root(cost), @depth)
    proof if region.is_intact { emptying(start, stock, region) }
    self = Tree {}
    return
  }

  geometry = region.geometry
  if geometry.leaf_count(size) < geometry.leaf_count(old_size) {
    @remove_leaves(edit region, edit stock, old_size, size)
  }

  spec cut = @scene(region, stock)
  proof if region.is_intact {
    layouts.bytes_stay(@layout, region, start.layout, start.region, geometry.leaves(size))
    tail_is_a_run(self, region, size)
  }

  end = @address(region, size - 1) + 1
  count = checked_size(end.round_up(min(line_size, geometry.fragment_size())) - end)
  region.check_range(end, count)
  region.bytes[end..end + count].fill(0)
  proof if region.is_intact {
    layouts.writing_a_run(@layout, cut.region, region, size, padded(geometry, size) - size, end)
    rewriting(cut, region, size, padded(geometry, size))
  }
}

// It only walks the path to the new last leaf, and gives the stock whatever lies to the right of
// that.
fn Tree.remove_leaves(
  edit self,
  edit region: Region,
  edit stock: Stock,
  old_size: Size,
  size: Size,
) {
  require 0 < size <= old_size

  spec start = (old self).scene(old region, old stock)
  spec leaves = (old region).geometry.leaves(size)

  proved require if region.is_intact {
    @is_valid(region, old_size) and start.is_valid() and 0 < leaves < @layout.width(0)
  }

  claim if region.is_intact {
    @is_in(region)
      and @layout.width(0) == leaves
      and @scene(region, stock).keeps(start, leaves)
      and 0 <= stock.free - old stock.free <= start.layout.size() - @layout.size()
  }

  claim before corrupted() { not (old region).is_intact }
  claim if region.is_intact { stock.free <= old stock.free + old @depth }
  claim if (old region).is_intact { slot_accesses() <= 71 * old @depth }
  claim @depth <= old @depth
  claim before Region.slots_address(_, _, _, slots) {
    slots <= max((old region).geometry.leaves(old_size) - leaves, 1)
  }

  geometry = region.geometry
  depth = geometry.depth(size)
  last_leaf = geometry.leaf_count(size) - 1
  old_last_leaf = geometry.leaf_count(old_size) - 1
  proof if region.is_intact {
    shape_is_tapered(self, region)
    if @is_contiguous { root_comes_last(self, region) }
    shape.levels_above(geometry, @layout.width(0), @depth, last_leaf)
    shape.levels_above(geometry, leaves, depth, last_leaf)
    shape.depth_never_falls(geometry, leaves, depth, @layout.width(0), @depth)
  }

  @anchor = @root(geometry.cost(old_size))
  while @depth > depth {
    invariant slot_accesses() <= 4 * (old @depth - @depth)
    invariant if region.is_intact {
      @is_shrinking(start, region, stock, last_leaf)
        and @depth >= depth
        and is_uncut_below(@layout, geometry, old_last_leaf, @depth)
    }

    spec before = @scene(region, stock)
    spec cut = Cut { layout: @layout, fanout: geometry.fanout(), height: @depth, first: 1 }
    first_child = region.slot(@anchor, 0)
    stock.adopt(proof_only(cut.piece(region.count())))
    spec adopter = stock
    proof if region.is_intact {
      shape.width_by_depth(geometry, leaves, depth, @depth - 1)
      layouts.slot_is_child(@layout, region, @depth, 0)
      handing_over(cut, before, @depth, stock)
    }

    stock.discard_headless(edit region, @anchor, @depth)
    @layout = proof_only(cut.rest_below())
    proof if region.is_intact {
      cutting(cut, before, @depth, adopter, @scene(region, stock), last_leaf)
      keeping_on(start, before, @scene(region, stock), last_leaf + 1)
      staying_uncut(cut, before.region, @depth, @layout, old_last_leaf)
    }

    @anchor = first_child
    @depth -= 1
  }

  @is_contiguous = depth == 0
  var node = @anchor
  for below in reverse 0..depth {
    invariant if region.is_intact { slot_accesses() <= 71 * (old @depth - below) }
    invariant stock.free <= old stock.free + depth - below

    // The levels that have been cut end on the path to the new last leaf.
    invariant if region.is_intact {
      @is_shrinking(start, region, stock, last_leaf)
        and @ends_at(geometry, last_leaf, below, Int(node))
        and is_uncut_below(@layout, geometry, old_last_leaf, below)
    }

    node = @cut_after(edit region, edit stock, last_leaf, old_last_leaf, node, below + 1)
  }
}

// Cuts off the children of an index fragment that lie beyond a leaf, and returns its last one.
inline fn Tree.cut_after(
  edit self,
  edit region: Region,
  edit stock: Stock,
  last_leaf: Size,
  old_last_leaf: Size,
  node: Fragment,
  height: Size,
) -> Fragment {
  require last_leaf <= old_last_leaf, height >= 1

  spec start = (old self).scene(old region, old stock)

  proved require if region.is_intact {
    @is_shrinking(start, region, stock, last_leaf)
      and @ends_at(region.geometry, last_leaf, height, Int(node))
      and is_uncut_below(@layout, region.geometry, old_last_leaf, height)
      and height <= @depth
      and (height - 1) * region.geometry.fanout_shift() < 32
  }

  claim if region.is_intact {
    @is_shrinking(start, region, stock, last_leaf)
      and @ends_at(region.geometry, last_leaf, height - 1, Int(result))
      and is_uncut_below(@layout, region.geometry, old_last_leaf, height - 1)
  }

  claim before corrupted() { not (old region).is_intact }
  claim stock.free <= old stock.free + 1
  claim slot_accesses() <= 4 * height + 7
  claim before Region.slots_address(_, _, _, slots) { slots <= max(old_last_leaf - last_leaf, 1) }

  geometry = region.geometry
  slot = geometry.slot_toward(last_leaf, height)
  beyond = geometry.distance_above(last_leaf, old_last_leaf, height - 1)
  end = min(slot + 1 + beyond, geometry.fanout())
  spec cut = Cut { layout: @layout, fanout: geometry.fanout(), height, first: slot + 1 }
  stock.adopt(proof_only(cut.piece(region.count())))
  spec adopter = stock
  proof if region.is_intact {
    prove cut.index() * cut.fanout + cut.first == geometry.above(last_leaf, height - 1) + 1
    handing_over(cut, start, @depth, stock)
    layouts.slots_are_children(@layout, region, height, cut.index())
  }

  stock.cut_off_children(edit region, node, height, first: slot + 1, end: end)
  @layout = proof_only(cut.rest())
  proof if region.is_intact {
    prove cut.kept(@depth) == 1
      and @layout.width(@depth) == 1
      and cut.rest_below().width(@depth) == 0
    cutting(cut, start, @depth, adopter, @scene(region, stock), last_leaf)
    staying_uncut(cut, start.region, @depth, @layout, old_last_leaf)
    layouts.slot_is_child(@layout, region, height, geometry.above(last_leaf, height - 1))
  }

  region.slot(node, slot)
}

// Gives all of the array's fragments to the stock.
pub inline fn Tree.discard(self, edit region: Region, edit stock: Stock, cost: Size) {
  spec start = @scene(old region, old stock)

  proved require if region.is_intact {
    @is_in(region)
      and start.is_valid()
      and cost == tree_size(@layout.width(0), region.geometry.fanout())
  }

  claim if region.is_intact {
    empty_scene(region, stock).follows(start) and stock.size() == (old stock).size() + cost
  }

  claim before corrupted() { not (old region).is_intact }
  claim if region.is_intact {
    stock.free
      <= old stock.free + if cost > max_shelved { 1 } else { cost + region.geometry.fanout() }
  }

  claim slot_accesses() <= 4 * @depth + 1 + if cost > max_shelved { 0 } else { 64 * cost }
  claim stock.free >= old stock.free

  proof if region.is_intact and (@is_contiguous or cost <= 1) {
    contiguous_is_whole(self, region, cost)
  }

  if cost == 1 {
    stock.add_free(edit region, @anchor)
  } else if cost > max_shelved {
    stock.adopt(proof_only(@whole(region).piece(region.count())))
    proof if region.is_intact { handing_over_all(self, start, stock, cost) }
    stock.discard(edit region, @root(cost), @depth)
  } else if not @is_contiguous {
    stock.adopt(proof_only(@whole(region).piece(region.count())))
    proof if region.is_intact { handing_over_all(self, start, stock, cost) }

    stock.discard_short(edit region, @anchor, @depth, cost)
  } else if cost > 0 {
    stock.shelve(edit region, @anchor, cost, @layout)
  }

  proof if region.is_intact {
    emptying(start, stock, region)
    layouts.size_is_the_cost(@layout, region.geometry, @layout.width(0))
  }
}

// How many bytes ahead of itself a walk prefetches, and the most that it prefetches of one leaf.
const lookahead = 1024
const prefetched_per_leaf = 256

// A walk over part of an array. It only goes back to the root when it leaves a twig.
pub type Walk {
  pub readonly tree: Tree,
  pub readonly at: Size,
  pub readonly end: Size,
  twig: Fragment = no_fragment,
  // This is no_fragment if the walk ends in `twig`.
  next_twig: Fragment = no_fragment,
}

pub fn Tree.walk(self, start: Size, end: Size) -> Walk { Walk { tree: self, at: start, end } }

// Returns where the next run lies, or none at the end. A contiguous tree is one run, however long.
pub inline fn Walk.next(edit self, region: Region) -> Span? {
  spec is_ready = (old self).is_in(region)

  claim (result is none) == (old @at >= @end)
  claim if result is some(span) {
    old @at < @at <= @end
      and span.size() == @at - old @at
      and (@at == @end or @at % region.geometry.fragment_size() == 0)
  } else {
    @at == old @at
  }

  claim if result is some(span) { 0 <= span.start <= span.end <= region.bytes.size }
  claim if is_ready { @is_in(region) }
  claim if is_ready and result is some(span) {
    @tree.layout.is_run(region, old @at, @at - old @at, span.start)
  }

  claim before corrupted() { not is_ready }
  claim slot_accesses() <= 65 + 3 * @tree.depth
  claim before Region.slots_address(_, _, _, slots) { slots == 1 }

  if @at >= @end { return none }

  geometry = region.geometry
  leaf = @at >> geometry.shift
  var first = @tree.anchor, run_end = @end
  if @tree.is_contiguous {
    proof if is_ready { contiguous_run(@tree, region, @at, @end - @at) }
    first = first.plus(leaf)
  } else {
    slot = geometry.slot_toward(leaf, 1)
    spec index = twig_index(geometry, @at)
    proof if is_ready and @twig != no_fragment { crossing_a_leaf(geometry, @at) }
    if slot == 0 or @twig == no_fragment { @enter_twig(region) }
    proof if is_ready {
      prove @is_in_twig(region, index) and leaf == index * geometry.fanout() + slot
      layouts.slots_are_children(@tree.layout, region, 1, index)
    }

    @prefetch_ahead(region, slot)
    (found, count) = adjacent_leaves(region, @twig, slot, geometry.leaf_count(@end) - leaf)
    first = found
    run_end = min(@end, (leaf + count) << geometry.shift)
    proof if is_ready {
      ending_a_run(geometry, @at, count, run_end)
      layouts.adjacent_leaves_make_a_run(
        @tree.layout,
        region,
        leaf,
        count,
        geometry.offset(@at),
        run_end - @at,
      )
    }
  }

  start = region.address(first) + geometry.offset(@at)
  size = run_end - @at
  @at = run_end
  region.check_range(start, size)
  Span { start, end: start + size }
}

inline fn Walk.enter_twig(edit self, region: Region) {
  spec index = twig_index(region.geometry, old @at)
  spec is_ready = (old @tree).reaches(region, old @end)
    and old @at < old @end
    and not (old @tree).is_contiguous
    and (old @next_twig == no_fragment
      or (region.has(Int(old @next_twig))
        and Int(old @next_twig) == (old @tree).layout.node(1, index)))

  claim if is_ready { @is_in_twig(region, index) }
  claim before corrupted() { not is_ready }

  proof next_twig_starts(region.geometry, @at)
  reach = region.geometry.twig_reach()
  next = (@at | (reach - 1)) + 1
  @twig = if @next_twig == no_fragment { @tree.twig(region, @at) } else { @next_twig }
  @next_twig = if next < @end { @tree.twig(region, next) } else { no_fragment }
  if next + reach < @end { region.prefetch(@tree.twig(region, next + reach)) }
}

// The processor can't guess where a scattered array goes next.
inline fn Walk.prefetch_ahead(self, region: Region, slot: Size) {
  geometry = region.geometry
  ahead = slot + min(geometry.leaf_count(lookahead), geometry.fanout())
  twig = if ahead < geometry.fanout() { @twig } else { @next_twig }
  if twig == no_fragment { return }

  start = region.address(region.slot(twig, geometry.slot_toward(ahead, 1)))
  for offset in 0..min(geometry.fragment_size(), prefetched_per_leaf) by line_size {
    region.bytes.prefetch(start + offset)
  }
}
