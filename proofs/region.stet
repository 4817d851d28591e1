// How proofs see a region: as a page of bytes for each fragment, which may be read as slots.

part of region

// What an empty slot holds.
pub const empty_slot: Int = 0xffff_ffff

pub spec fn Region.count(self) -> Int {
  opaque

  claim 0 <= result and result * @geometry.fragment_size() <= @bytes.size

  @bytes.size / @geometry.fragment_size()
}

pub spec fn Region.has(self, fragment: Int) -> Bool { 0 <= fragment < @count() }

// A fragment's bytes.
pub spec fn Region.page(self, fragment: Int) -> [u8] {
  opaque

  claim if @has(fragment) { result.size == @geometry.fragment_size() }

  size = @geometry.fragment_size()
  start = fragment * size
  if 0 <= start and start + size <= @bytes.size { @bytes[start..start + size] } else { [] }
}

pub spec fn slot_in(page: [u8], slot: Int) -> Int {
  opaque

  claim 0 <= result <= empty_slot

  at = slot * slot_size
  if at < 0 or at + slot_size > page.size { return 0 }
  Int(page[at])
    + 0x100 * Int(page[at + 1])
    + 0x1_0000 * Int(page[at + 2])
    + 0x100_0000 * Int(page[at + 3])
}

pub spec fn Region.word(self, node: Int, slot: Int) -> Int { slot_in(@page(node), slot) }

// The children in some of a node's slots.
pub spec fn Region.children(self, node: Int, first: Int, end: Int) -> [Int] {
  range_list(first, end).map(slot => @word(node, slot))
}

pub spec fn Region.is_cut_like(self, other: Region) -> Bool {
  @geometry.shift == other.geometry.shift
    and @bytes.size == other.bytes.size
    and @count() == other.count()
}

// No other fragment has changed.
pub spec fn Region.differs_in(self, before: Region, fragment: Int) -> Bool {
  @is_cut_like(before)
    and every other in 0..@count() { other == fragment or @page(other) == before.page(other) }
}

// No byte outside this range has changed.
pub spec fn Region.differs_between(self, before: Region, start: Int, end: Int) -> Bool {
  opaque
  @geometry.shift == before.geometry.shift
    and @bytes.size == before.bytes.size
    and every at in 0..@bytes.size { start <= at < end or @bytes[at] == before.bytes[at] }
}

pub proof fn page_lies_within(region: Region, fragment: Int) {
  require region.has(fragment)

  spec size = region.geometry.fragment_size()
  claim 0 <= fragment * size and fragment * size + size <= region.bytes.size
  claim region.page(fragment) == region.bytes[fragment * size..fragment * size + size]
}

// A change to some fragments leaves the others' pages alone.
pub proof fn other_pages_stay(
  region: Region,
  before: Region,
  start: Int,
  end: Int,
  first: Int,
  last: Int,
) {
  spec size = region.geometry.fragment_size()

  require region.differs_between(before, start, end),
    first * size <= start,
    end <= last * size + size

  claim region.is_cut_like(before)
  claim every other in 0..region.count() {
    first <= other <= last or region.page(other) == before.page(other)
  }
}

proof fn words_are_bytes(region: Region, node: Int, slot: Int) {
  require region.has(node), 0 <= slot < region.geometry.fanout()

  spec at = node * region.geometry.fragment_size() + slot * slot_size
  claim 0 <= at and at + slot_size <= region.bytes.size
  claim region.word(node, slot)
    == Int(region.bytes[at])
      + 0x100 * Int(region.bytes[at + 1])
      + 0x1_0000 * Int(region.bytes[at + 2])
      + 0x100_0000 * Int(region.bytes[at + 3])
}

// Only a node's slots from `first` up to `end` have changed.
pub spec fn Region.differs_in_slots(self, before: Region, node: Int, first: Int, end: Int) -> Bool {
  @differs_in(before, node) and every slot in 0..@geometry.fanout() {
    first <= slot < end or @word(node, slot) == before.word(node, slot)
  }
}

proof fn other_slots_stay(region: Region, before: Region, node: Int, first: Int, end: Int) {
  spec start = node * region.geometry.fragment_size()

  require before.has(node), 0 <= first <= end <= region.geometry.fanout()
  require region.differs_between(before, start + first * slot_size, start + end * slot_size)

  claim region.differs_in_slots(before, node, first, end)
}

pub spec fn Region.has_moved_slots(
  self,
  before: Region,
  node: Int,
  first: Int,
  end: Int,
  to: Int,
) -> Bool {
  fanout = @geometry.fanout()
  @is_cut_like(before)
    and (every other in 0..@count() {
      other == node or other == to or @page(other) == before.page(other)
    })
    and (every slot in 0..fanout {
      @word(node, slot) == if first <= slot < end { empty_slot } else { before.word(node, slot) }
    })
    and (every slot in 0..end - first { @word(to, slot) == before.word(node, first + slot) })
    and @word(to, end - first) == empty_slot
    and @word(to, fanout - 1) == empty_slot
}

// How many bytes are zeroed at a time.
pub spec fn line_of(geometry: Geometry) -> Int { min(line_size, geometry.fragment_size()) }

// Only the fragments from `start` up to `end` have changed.
pub spec fn Region.differs_from(self, before: Region, start: Int, end: Int) -> Bool {
  @is_cut_like(before)
    and every other in 0..@count() { start <= other < end or @page(other) == before.page(other) }
}

// The first slots of a row of fragments list consecutive children.
spec fn Region.has_row(
  self,
  before: Region,
  level: Int,
  width: Int,
  child: Int,
  count: Int,
) -> Bool {
  fanout = @geometry.fanout()
  @differs_from(before, level, level + width) and every node in level..level + width {
    every slot in 0..fanout {
      (node - level) * fanout + slot >= count
        or @word(node, slot) == child + (node - level) * fanout + slot
    }
  }
}

// The rest of them are empty.
pub spec fn Region.has_level(self, before: Region, level: Int, child: Int, count: Int) -> Bool {
  fanout = @geometry.fanout()
  end = level + count.ceil_div(fanout)
  @differs_from(before, level, end) and every node in level..end {
    every slot in 0..fanout {
      @word(node, slot)
        == if (node - level) * fanout + slot < count {
          child + (node - level) * fanout + slot
        } else {
          empty_slot
        }
    }
  }
}

proof fn extending_a_row(
  original: Region,
  was: Region,
  region: Region,
  level: Int,
  width: Int,
  child: Int,
  count: Int,
) {
  spec fanout = was.geometry.fanout()
  spec at = level * was.geometry.fragment_size() + count * slot_size

  require 0 <= level, level + width <= was.count(), 0 <= count < width * fanout
  require was.has_row(original, level, width, child, count),
    region.differs_between(was, at, at + slot_size)
  require at + slot_size <= region.bytes.size, Int(region.bytes.load_le32(at)) == child + count

  claim region.has_row(original, level, width, child, count + 1)

  (last, place) = (level + count / fanout, count % fanout)
  other_slots_stay(region, was, last, place, place + 1)
}

proof fn ending_a_row(
  original: Region,
  was: Region,
  region: Region,
  level: Int,
  child: Int,
  count: Int,
) {
  spec fanout = was.geometry.fanout()
  spec width = count.ceil_div(fanout)
  spec first = count - (width - 1) * fanout

  require 0 <= level,
    level + width <= was.count(),
    count >= 1,
    was.has_row(original, level, width, child, count)
  require region.differs_in_slots(was, level + width - 1, first, fanout)
  require every slot in first..fanout { region.word(level + width - 1, slot) == empty_slot }

  claim region.has_level(original, level, child, count)
}

// How many times a call has read or written any of a fragment's slots.
pub spec fn slot_accesses() -> Int { Region.slots_address.calls.size }
