// The memory that a pool manages, seen as a row of numbered fragments.

part proofs/region

import ./checks { check, checked_size, corrupted }
import ./geometry as shape { Geometry, slot_size }

pub type Fragment = distinct u32

// The fragment that lies this many after it.
pub fn Fragment.plus(self, count: Size) -> Fragment {
  Fragment(u32.of(Int(self) + count) else corrupted())
}

// Marks an empty slot or the end of a list. Each of its bytes is 0xff.
pub const no_fragment = Fragment(0xffff_ffff)

// Every other u32 can be a fragment's number.
pub const max_fragments = 0xffff_ffff

// A region has fewer than 4^16 fragments, and an index fragment has at least four slots.
pub const max_height = 16

pub type Height = u8 where it <= max_height

// The depth of an array or a queue of this size, which has to fit in a region.
pub inline fn height_of(geometry: Geometry, size: Size) -> Height {
  spec fits = geometry.leaves(size) <= empty_slot

  claim result == geometry.depth(size)
  claim before corrupted() { not fits }

  depth = geometry.depth(size)
  proof if fits and size > 0 { shape.depth_is_small(geometry, geometry.leaves(size), depth) }
  check(depth <= max_height)
  u8(depth)
}

// The usual size of a cache line. Bytes are zeroed a line at a time, or a fragment at a time if
// that's smaller.
pub const line_size = 64

pub unique type Region {
  pub bytes: List<u8>,
  pub readonly geometry: Geometry,
  // The pool sets this for each call, if it's valid and really holds the array or the queue that it
  // was given. Proofs about the stock, the trees and the forests suppose it.
  pub is_intact: ProofOnly<Bool> = proof_only(true),
}

pub fn Region.new(take bytes: List<u8>, geometry: Geometry) -> Region { Region { bytes, geometry } }

pub fn Region.fragment_count(self) -> Size {
  claim result == @count()

  @bytes.size >> @geometry.shift
}

// Where a fragment starts in the region's bytes.
pub fn Region.address(self, fragment: Fragment) -> Int { Int(fragment) << @geometry.shift }

pub inline fn Region.check_range(self, start: Int, count: Size) {
  claim 0 <= start and start + count <= @bytes.size

  check(0 <= start <= @bytes.size - count)
}

// Starts loading a fragment's first bytes into the cache. It accepts no_fragment.
pub fn Region.prefetch(self, fragment: Fragment) { @bytes.prefetch(@address(fragment)) }

// Prefetches a twig's leaves from slot `first` up to `end`, unless they're longer than a line.
// Those keep the memory busy without help.
pub inline fn Region.prefetch_leaves(self, twig: Fragment, first: Size, end: Size) {
  claim before corrupted() { not (@has(Int(twig)) and end <= @geometry.fanout()) }

  if @geometry.fragment_size() > line_size { return }
  for slot in first..end { @prefetch(@slot(twig, slot)) }
}

// Zeroes this many bytes from the start of a line, and the rest of the last line that they reach.
pub inline fn Region.zero_lines(edit self, start: Int, count: Size) {
  spec end = start + count.ceil_div(line_of(old @geometry)) * line_of(old @geometry)

  claim if count > 0 {
    @differs_between(old self, start, end) and every at in start..end { @bytes.get(at) == 0 }
  }

  claim before corrupted() { not (0 <= start and count > 0 and end <= old @bytes.size) }

  if @geometry.fragment_size() < line_size {
    size = checked_size(@geometry.leaf_count(count) << @geometry.shift)
    @check_range(start, size)
    @bytes[start..start + size].fill(0)
  } else if count <= line_size {
    @zero_line(start)
  } else {
    @check_range(start, count)
    for at in start..start + count by line_size { @zero_line(at) }
  }
}

inline fn Region.zero_line(edit self, start: Int) {
  @bytes.prefetch(start)
  @check_range(start, line_size)
  @bytes[start..start + line_size].fill(0)
}

pub fn Region.slot(self, node: Fragment, slot: Size) -> Fragment {
  claim if @has(Int(node)) and slot < @geometry.fanout() { Int(result) == @word(Int(node), slot) }
  claim before corrupted() { not (@has(Int(node)) and slot < @geometry.fanout()) }

  proof if @has(Int(node)) and slot < @geometry.fanout() { words_are_bytes(self, Int(node), slot) }
  Fragment(@bytes.load_le32(@slots_address(node, slot, 1)))
}

// Returns no_fragment for a slot past the last, as it does for one that's empty.
pub fn Region.child(self, node: Fragment, slot: Size) -> Fragment {
  claim before corrupted() { not @has(Int(node)) }

  if slot < @geometry.fanout() { @slot(node, slot) } else { no_fragment }
}

pub fn Region.set_slot(edit self, node: Fragment, slot: Size, child: Fragment) {
  spec fits = (old self).has(Int(node)) and slot < (old @geometry).fanout()

  claim if fits {
    @differs_in_slots(old self, Int(node), slot, slot + 1) and @word(Int(node), slot) == Int(child)
  }

  claim before corrupted() { not fits }

  @bytes.store_le32(@slots_address(node, slot, 1), u32(child))
  proof if fits { other_slots_stay(self, old self, Int(node), slot, slot + 1) }
}

// Empties the slots from `first` up to `end`.
pub fn Region.clear_slots(edit self, node: Fragment, first: Size, end: Size) {
  spec fits = (old self).has(Int(node)) and first <= end <= (old @geometry).fanout()

  claim if fits {
    @differs_in_slots(old self, Int(node), first, end)
      and every slot in first..end { @word(Int(node), slot) == empty_slot }
  }

  claim before corrupted() { not fits }

  count = checked_size(end - first)
  start = @slots_address(node, first, count)
  @bytes[start..start + count * slot_size].fill(0xff)
  proof if fits { other_slots_stay(self, old self, Int(node), first, end) }
}

pub fn Region.copy_slots(
  edit self,
  node: Fragment,
  first: Size,
  count: Size,
  to: Fragment,
  at: Size,
) {
  spec fits = (old self).has(Int(node))
    and (old self).has(Int(to))
    and max(first, at) + count <= (old @geometry).fanout()

  claim if fits {
    @differs_in_slots(old self, Int(to), at, at + count) and every slot in at..at + count {
      @word(Int(to), slot) == (old self).word(Int(node), first + slot - at)
    }
  }

  claim before corrupted() { not fits }

  @bytes.copy_items(
    @slots_address(node, first, count),
    @slots_address(to, at, count),
    count * slot_size,
  )
  proof if fits {
    other_slots_stay(self, old self, Int(to), at, at + count)
    prove every slot in at..at + count {
      @word(Int(to), slot) == (old self).word(Int(node), first + slot - at)
    }
  }
}

// Copies some of a node's slots into another node, where they start at slot 0. Of that node's other
// slots, only the next and the last are emptied, since there may be millions.
pub inline fn Region.copy_children(
  edit self,
  node: Fragment,
  first: Size,
  end: Size,
  to: Fragment,
) {
  spec fanout = (old @geometry).fanout()
  spec fits = (old self).has(Int(node))
    and (old self).has(Int(to))
    and first <= end <= fanout
    and end - first < fanout

  claim if fits {
    @differs_in(old self, Int(to))
      and (every slot in 0..end - first {
        @word(Int(to), slot) == (old self).word(Int(node), first + slot)
      })
      and @word(Int(to), end - first) == empty_slot
      and @word(Int(to), fanout - 1) == empty_slot
  }

  claim before corrupted() { not fits }

  count = checked_size(end - first)
  @copy_slots(node, first, count, to, at: 0)
  @set_slot(to, count, no_fragment)
  @set_slot(to, @geometry.fanout() - 1, no_fragment)
}

// The same, and then empties the slots that it copied.
pub fn Region.move_slots(edit self, node: Fragment, first: Size, end: Size, to: Fragment) {
  spec fits = (old self).has(Int(node))
    and (old self).has(Int(to))
    and node != to
    and 0 < first <= end <= (old @geometry).fanout()

  claim if fits { @has_moved_slots(old self, Int(node), first, end, Int(to)) }
  claim before corrupted() { not fits }

  @copy_children(node, first, end, to)
  @clear_slots(node, first, end)
}

// Points a level of adjacent index fragments to this many consecutive children. Their slots can be
// filled as one row.
pub inline fn Region.fill_level(edit self, level: Fragment, first_child: Fragment, count: Size) {
  spec fits = count >= 1
    and Int(level) + count.ceil_div((old @geometry).fanout()) <= (old self).count() <= empty_slot
    and Int(first_child) + count <= empty_slot

  claim if fits { @has_level(old self, Int(level), Int(first_child), count) }
  claim before corrupted() { not fits }

  fanout = @geometry.fanout()
  width = count.ceil_div(fanout)
  for slot in 0..count {
    invariant if fits {
      @has_row(old self, Int(level), width, Int(first_child), slot)
    }

    spec was = self
    @bytes.store_le32(@slots_address(level, slot, 1), u32(first_child.plus(slot)))
    proof if fits {
      extending_a_row(old self, was, self, Int(level), width, Int(first_child), slot)
    }
  }

  spec row = self
  last = checked_size(width - 1)
  @clear_slots(level.plus(last), checked_size(count - last * fanout), fanout)
  proof if fits {
    ending_a_row(old self, row, self, Int(level), Int(first_child), count)
  }
}

// Where some of a node's slots start. They have to lie in the region.
inline fn Region.slots_address(self, node: Fragment, first: Size, count: Size) -> Int {
  claim result == @address(node) + first * slot_size
  claim 0 <= result and result + count * slot_size <= @bytes.size

  start = @address(node) + first * slot_size
  check(start <= @bytes.size - count * slot_size)
  start
}

// The same as `copy_from`, with fewer branches for short ranges whose sizes vary.
pub inline fn copy_bytes(edit to: [u8], from: [u8]) {
  require to.size == from.size

  claim to == from

  if from.size == line_size {
    to[..line_size].copy_from(from[..line_size])
  } else if 8 <= from.size <= 32 {
    last = from.size - 8
    for word in 0..4 {
      at = min(word * 8, last)
      to.store_le64(at, from.load_le64(at))
    }
  } else {
    to.copy_from(from)
  }
}
