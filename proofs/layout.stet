// Which fragments make up a tree. Only proofs keep this, and they show that the index agrees.

import ../geometry as shape { Geometry, tree_size }
import ../region { Region, empty_slot, page_lies_within, slot_in }
import ./counting { count_grows, how_many, is_distinct }

// No tree is as many levels tall as this.
pub const level_limit = 18

// Level 0 lists the leaves in order, level 1 the twigs, and so on.
pub spec data Layout { levels: [[Int]] = [] }

pub spec fn Layout.width(self, height: Int) -> Int {
  opaque

  claim result >= 0, 0 <= height < level_limit or result == 0

  if 0 <= height < min(@levels.size, level_limit) { @levels[height].size } else { 0 }
}

pub spec fn Layout.node(self, height: Int, index: Int) -> Int {
  opaque

  claim 0 <= index < @width(height) or result == empty_slot

  if 0 <= index < @width(height) { @levels[height][index] } else { empty_slot }
}

// The level that has a fragment, or -1 if none does.
pub spec fn Layout.height_of(self, fragment: Int) -> Int {
  opaque

  claim -1 <= result < level_limit
  claim result < 0 or @level_has(result, fragment)
  claim result >= 0 or every height in 0..level_limit { not @level_has(height, fragment) }

  range_list(0, level_limit).find_where(height => @level_has(height, fragment)) else -1
}

spec fn Layout.level_has(self, height: Int, fragment: Int) -> Bool {
  any index in 0..@width(height) { @node(height, index) == fragment }
}

pub spec fn Layout.has(self, fragment: Int) -> Bool { @height_of(fragment) >= 0 }

// Where a fragment lies in its level.
pub spec fn Layout.index_of(self, fragment: Int) -> Int {
  opaque

  claim if @has(fragment) {
    0 <= result < @width(@height_of(fragment)) and @node(@height_of(fragment), result) == fragment
  }

  height = @height_of(fragment)
  range_list(0, @width(height)).find_where(index => @node(height, index) == fragment) else 0
}

// Each of its fragments is one of this many, and none appears twice.
pub spec fn Layout.is_within(self, count: Int) -> Bool {
  every height in 0..level_limit {
    every index in 0..@width(height) {
      0 <= @node(height, index) < count
        and @height_of(@node(height, index)) == height
        and @index_of(@node(height, index)) == index
    }
  }
}

// They share none of these fragments.
pub spec fn Layout.is_apart_from(self, other: Layout, count: Int) -> Bool {
  every one in 0..count { not @has(one) or not other.has(one) }
}

// Whether a page's slots list the children of this index fragment, and are empty after them.
pub spec fn Layout.is_index(self, page: [u8], fanout: Int, height: Int, index: Int) -> Bool {
  every slot in 0..fanout {
    slot_in(page, slot) == @node(height - 1, index * fanout + slot)
  }
}

// The region holds this tree.
pub spec fn Layout.is_in(self, region: Region) -> Bool {
  opaque
  region.count() <= empty_slot and @is_within(region.count()) and every height in 1..level_limit {
    every index in 0..@width(height) {
      @is_index(region.page(@node(height, index)), region.geometry.fanout(), height, index)
    }
  }
}

// Its levels are just as wide as this many leaves need.
pub spec fn Layout.is_shaped_for(self, geometry: Geometry, leaves: Int) -> Bool {
  every height in 0..level_limit { @width(height) == geometry.level_width(leaves, height) }
}

// The tree whose fragments are consecutive, level by level from the leaves up.
pub spec fn consecutive(geometry: Geometry, first: Int, leaves: Int) -> Layout {
  opaque

  claim leaves < 0 or result.is_shaped_for(geometry, leaves)
  claim every height in 0..level_limit {
    every index in 0..result.width(height) {
      result.node(height, index) == first + geometry.level_start(leaves, height) + index
    }
  }

  Layout {
    levels: range_list(0, level_limit).map(height => {
      start = first + geometry.level_start(leaves, height)
      range_list(start, start + geometry.level_width(leaves, height))
    }),
  }
}

// If this fragment is part of such a tree's index, this page is what it has to hold.
pub spec fn suits_consecutive(
  geometry: Geometry,
  first: Int,
  leaves: Int,
  fragment: Int,
  page: [u8],
) -> Bool {
  opaque
  layout = consecutive(geometry, first, leaves)
  height = layout.height_of(fragment)
  height <= 0 or layout.is_index(page, geometry.fanout(), height, layout.index_of(fragment))
}

// Where a byte of the tree's leaves lies in the region.
pub spec fn Layout.address(self, geometry: Geometry, at: Int) -> Int {
  size = geometry.fragment_size()
  @node(0, at / size) * size + at % size
}

// The byte at a position in the tree's leaves.
pub spec fn Layout.byte(self, region: Region, at: Int) -> u8 {
  opaque
  size = region.geometry.fragment_size()
  region.page(@node(0, at / size)).get(at % size) else 0
}

// How many bytes its leaves have.
pub spec fn Layout.capacity(self, geometry: Geometry) -> Int {
  @width(0) * geometry.fragment_size()
}

// These bytes of the tree lie together in the region, from `start` on.
pub spec fn Layout.is_run(self, region: Region, at: Int, count: Int, start: Int) -> Bool {
  0 <= at
    and 0 <= count
    and at + count <= @capacity(region.geometry)
    and 0 <= start
    and start + count <= region.bytes.size
    and every position in at..at + count {
      @address(region.geometry, position) == start + position - at
    }
}

// The region still holds the tree, and only these bytes of it have changed.
pub spec fn Layout.is_rewritten(self, region: Region, was: Region, start: Int, end: Int) -> Bool {
  @is_in(region)
    and region.is_cut_like(was)
    and (every one in 0..region.count() { @has(one) or region.page(one) == was.page(one) })
    and every at in 0..@capacity(region.geometry) {
      start <= at < end or @byte(region, at) == @byte(was, at)
    }
}

pub proof fn byte_lies_at_its_address(layout: Layout, region: Region, at: Int) {
  spec size = region.geometry.fragment_size()

  require layout.is_in(region), 0 <= at < layout.capacity(region.geometry)

  claim 0 <= at / size < layout.width(0) and region.has(layout.node(0, at / size))
  claim 0 <= layout.address(region.geometry, at) < region.bytes.size
  claim layout.byte(region, at) == region.bytes[layout.address(region.geometry, at)]
}

// Bytes in leaves that are adjacent in the region make a run.
pub proof fn adjacent_leaves_make_a_run(
  layout: Layout,
  region: Region,
  leaf: Int,
  leaves: Int,
  offset: Int,
  count: Int,
) {
  spec size = region.geometry.fragment_size()
  spec first = layout.node(0, leaf)

  require layout.is_in(region), 0 <= leaf, 1 <= leaves, leaf + leaves <= layout.width(0)
  require every other in leaf..leaf + leaves { layout.node(0, other) == first + other - leaf }
  require 0 <= offset, 0 <= count, offset + count <= leaves * size

  claim layout.is_run(region, leaf * size + offset, count, first * size + offset)

  page_lies_within(region, layout.node(0, leaf + leaves - 1))
}

pub proof fn reading_a_run(layout: Layout, region: Region, at: Int, count: Int, start: Int) {
  require layout.is_in(region), layout.is_run(region, at, count, start)

  claim every position in at..at + count {
    layout.byte(region, position) == region.bytes[start + position - at]
  }
}

// An address in a run belongs to one byte of the tree, and so to one of its leaves.
proof fn owner_of_an_address(
  layout: Layout,
  region: Region,
  at: Int,
  count: Int,
  start: Int,
  fragment: Int,
  offset: Int,
) {
  spec size = region.geometry.fragment_size()
  spec address = fragment * size + offset

  require layout.is_in(region), layout.is_run(region, at, count, start)
  require 0 <= offset < size, start <= address < start + count

  claim layout.height_of(fragment) == 0
    and layout.index_of(fragment) * size + offset == at + address - start

  position = at + address - start
  byte_lies_at_its_address(layout, region, position)
  prove layout.node(0, position / size) == fragment
}

proof fn page_is_missed(
  layout: Layout,
  was: Region,
  region: Region,
  at: Int,
  count: Int,
  start: Int,
  fragment: Int,
) {
  spec size = was.geometry.fragment_size()

  require layout.is_in(was), layout.is_run(was, at, count, start), was.has(fragment)
  require region.differs_between(was, start, start + count), layout.height_of(fragment) != 0

  claim region.page(fragment) == was.page(fragment)

  prove every address in fragment * size..fragment * size + size {
    region.bytes[address] == was.bytes[address]
  } by {
    if start <= address < start + count {
      owner_of_an_address(layout, was, at, count, start, fragment, address - fragment * size)
    }
  }
}

pub proof fn writing_a_run(
  layout: Layout,
  was: Region,
  region: Region,
  at: Int,
  count: Int,
  start: Int,
) {
  spec size = was.geometry.fragment_size()

  require layout.is_in(was), layout.is_run(was, at, count, start)
  require region.differs_between(was, start, start + count)

  claim layout.is_rewritten(region, was, at, at + count)
  claim every position in at..at + count {
    layout.byte(region, position) == region.bytes[start + position - at]
  }

  prove every one in 0..was.count() {
    layout.height_of(one) == 0 or region.page(one) == was.page(one)
  } by {
    page_is_missed(layout, was, region, at, count, start, one)
  }

  reading_a_run(layout, region, at, count, start)
  prove every position in 0..layout.capacity(was.geometry) {
    at <= position < at + count or layout.byte(region, position) == layout.byte(was, position)
  } by {
    if start <= layout.address(was.geometry, position) < start + count {
      owner_of_an_address(
        layout,
        was,
        at,
        count,
        start,
        layout.node(0, position / size),
        position % size,
      )
    }
  }
}

pub proof fn index_stays(layout: Layout, was: Region, region: Region) {
  require layout.is_in(was), region.is_cut_like(was)
  require every one in 0..was.count() {
    layout.height_of(one) <= 0 or region.page(one) == was.page(one)
  }

  claim layout.is_in(region)
}

// Two trees that start with the same leaves start with the same bytes.
pub proof fn bytes_stay(layout: Layout, region: Region, before: Layout, was: Region, leaves: Int) {
  spec size = region.geometry.fragment_size()

  require region.is_cut_like(was)
  require every leaf in 0..leaves {
    region.page(layout.node(0, leaf)) == was.page(before.node(0, leaf))
  }

  claim every at in 0..leaves * size { layout.byte(region, at) == before.byte(was, at) }
}

// What a slot of the index holds.
pub proof fn slot_is_child(layout: Layout, region: Region, height: Int, child: Int) {
  spec fanout = region.geometry.fanout()

  require layout.is_in(region), height >= 1, child >= 0, child / fanout < layout.width(height)

  claim region.has(layout.node(height, child / fanout))
  claim region.word(layout.node(height, child / fanout), child % fanout)
    == layout.node(height - 1, child)
}

pub proof fn slots_are_children(layout: Layout, region: Region, height: Int, index: Int) {
  require layout.is_in(region), height >= 1, 0 <= index < layout.width(height)

  claim region.has(layout.node(height, index))
  claim layout.is_index(
    region.page(layout.node(height, index)),
    region.geometry.fanout(),
    height,
    index,
  )
}

// How many fragments it has.
pub spec fn Layout.size(self) -> Int {
  opaque

  claim result >= 0

  @size_below(level_limit)
}

pub spec fn Layout.size_below(self, height: Int) -> Int {
  claim result >= 0

  if height <= 0 { 0 } else { @size_below(height - 1) + @width(height - 1) }
}

spec fn Layout.level(self, height: Int) -> [Int] {
  opaque

  claim result.size == @width(height)
  claim every index in 0..result.size { result[index] == @node(height, index) }

  range_list(0, @width(height)).map(index => @node(height, index))
}

// One level gains some fragments at its end.
pub spec fn Layout.extended(self, height: Int, added: [Int]) -> Layout {
  opaque

  claim every level in 0..level_limit {
    result.width(level) == @width(level) + if level == height { added.size } else { 0 }
  }

  claim every level in 0..level_limit {
    every index in 0..result.width(level) {
      result.node(level, index)
        == if index < @width(level) { @node(level, index) } else { added[index - @width(level)] }
    }
  }

  Layout {
    levels: range_list(0, level_limit)
      .map(level => @level(level) + if level == height { added } else { [] }),
  }
}

// If no level is wider than another tree's, the other's extra fragments include those of any one.
pub proof fn size_by_levels(narrow: Layout, wide: Layout, height: Int) {
  require every level in 0..level_limit { narrow.width(level) <= wide.width(level) }

  claim wide.size() - narrow.size() >= wide.width(height) - narrow.width(height)
  claim if every level in 0..level_limit {
    level == height or narrow.width(level) == wide.width(level)
  } {
    wide.size() - narrow.size() == wide.width(height) - narrow.width(height)
  }
}

// A tree of the right shape has as many fragments as was calculated.
pub proof fn size_is_the_cost(layout: Layout, geometry: Geometry, leaves: Int) {
  require layout.is_shaped_for(geometry, leaves), 0 <= leaves <= empty_slot

  claim layout.size() == tree_size(leaves, geometry.fanout())

  prove every height in 0..level_limit + 1 {
    layout.size_below(height) == geometry.level_start(leaves, height)
  }

  shape.levels_add_up(geometry, leaves, level_limit)
  shape.top_is_empty(geometry, leaves, level_limit)
}

pub proof fn size_counts_its_fragments(layout: Layout, count: Int) {
  require layout.is_within(count)

  claim layout.size() == how_many(count, one => layout.has(one))

  count_lower_levels(layout, count, level_limit)
}

proof fn count_lower_levels(layout: Layout, count: Int, end: Int) {
  require layout.is_within(count), 0 <= end <= level_limit
  decreases end

  claim layout.size_below(end) == how_many(count, one => 0 <= layout.height_of(one) < end)

  if end > 0 {
    count_lower_levels(layout, count, end - 1)
    level = layout.level(end - 1)

    count_grows(
      count,
      one => 0 <= layout.height_of(one) < end - 1,
      one => 0 <= layout.height_of(one) < end,
      level,
    )
  }
}

pub proof fn extending(layout: Layout, count: Int, height: Int, added: [Int]) {
  spec after = layout.extended(height, added)

  require layout.is_within(count), 0 <= height < level_limit, is_distinct(added)
  require every one in added { 0 <= one < count and not layout.has(one) }

  claim after.is_within(count) and after.size() == layout.size() + added.size
  claim every one in 0..count { after.has(one) == (layout.has(one) or added.has(one)) } by {
    if layout.has(one) {
      prove after.node(layout.height_of(one), layout.index_of(one)) == one
    }

    if added.find(one) is some(at) { prove after.node(height, layout.width(height) + at) == one }
  }
}

pub proof fn consecutive_fragments(geometry: Geometry, first: Int, leaves: Int, count: Int) {
  spec layout = consecutive(geometry, first, leaves)
  spec cost = tree_size(leaves, geometry.fanout())

  require 0 <= first, 0 <= leaves <= empty_slot, first + cost <= count

  claim layout.is_within(count) and layout.size() == cost
  claim every one in 0..count { layout.has(one) == (first <= one < first + cost) } by {
    if first <= one < first + cost { consecutive_has(geometry, first, leaves, one, level_limit) }
  }

  size_is_the_cost(layout, geometry, leaves)
  shape.levels_add_up(geometry, leaves, level_limit)
  shape.top_is_empty(geometry, leaves, level_limit)
  prove every higher in 0..level_limit + 1 {
    every lower in 0..higher {
      geometry.level_start(leaves, lower) + layout.width(lower)
        <= geometry.level_start(leaves, higher)
    }
  }
}

proof fn consecutive_has(geometry: Geometry, first: Int, leaves: Int, fragment: Int, end: Int) {
  spec layout = consecutive(geometry, first, leaves)

  require 0 <= leaves,
    0 <= end <= level_limit,
    first <= fragment < first + geometry.level_start(leaves, end)
  decreases end

  claim layout.has(fragment)

  start = first + geometry.level_start(leaves, end - 1)
  if fragment < start {
    consecutive_has(geometry, first, leaves, fragment, end - 1)
  } else {
    prove layout.node(end - 1, fragment - start) == fragment
  }
}

// A contiguous tree is in a region just when each of its pages suits it.
pub proof fn consecutive_pages(region: Region, first: Int, leaves: Int) {
  spec cost = tree_size(leaves, region.geometry.fanout())
  spec layout = consecutive(region.geometry, first, leaves)

  require 0 <= first, 1 <= leaves <= empty_slot, first + cost <= region.count() <= empty_slot

  claim layout.is_in(region) == every one in first + 1..first + cost {
    suits_consecutive(region.geometry, first, leaves, one, region.page(one))
  }

  consecutive_fragments(region.geometry, first, leaves, region.count())
}

pub proof fn nothing_is_laid_out(region: Region) {
  spec layout = Layout {}

  require region.count() <= empty_slot

  claim every height in 0..level_limit { layout.width(height) == 0 }
  claim layout.is_shaped_for(region.geometry, 0) and layout.is_in(region) and layout.size() == 0
  claim every one in 0..region.count() { not layout.has(one) }
}

// Each level keeps only its first fragments.
pub spec fn Layout.narrowed(self, width_of: fn(Int) -> Int) -> Layout {
  opaque

  claim every level in 0..level_limit {
    result.width(level) == min(@width(level), max(width_of(level), 0))
  }

  claim every level in 0..level_limit {
    every index in 0..result.width(level) { result.node(level, index) == @node(level, index) }
  }

  Layout {
    levels: range_list(0, level_limit)
      .map(level => @level(level)[..min(@width(level), max(width_of(level), 0))]),
  }
}

// Just one level does.
pub spec fn Layout.cut_to(self, height: Int, width: Int) -> Layout {
  opaque

  claim result.is_part_of(self)
  claim every level in 0..level_limit {
    result.width(level)
      == if level == height { min(@width(level), max(width, 0)) } else { @width(level) }
  }

  @narrowed(level => if level == height { width } else { @width(level) })
}

// Each of its levels is the start of another tree's.
pub spec fn Layout.is_part_of(self, whole: Layout) -> Bool {
  every level in 0..level_limit {
    @width(level) <= whole.width(level)
      and every index in 0..@width(level) { @node(level, index) == whole.node(level, index) }
  }
}

pub proof fn narrowing(part: Layout, whole: Layout, count: Int) {
  require whole.is_within(count), part.is_part_of(whole)

  claim part.is_within(count)
  claim every one in 0..count {
    part.has(one) == (whole.has(one) and whole.index_of(one) < part.width(whole.height_of(one)))
  }
}

// Each level loses its first fragments.
pub spec fn Layout.trimmed(self, count_of: fn(Int) -> Int) -> Layout {
  opaque

  claim every level in 0..level_limit {
    result.width(level) == @width(level) - min(@width(level), max(count_of(level), 0))
  }

  claim result.is_end_of(self)

  Layout {
    levels: range_list(0, level_limit)
      .map(level => @level(level)[min(@width(level), max(count_of(level), 0))..]),
  }
}

// Each of its levels is the end of another tree's.
pub spec fn Layout.is_end_of(self, whole: Layout) -> Bool {
  every level in 0..level_limit {
    lost = whole.width(level) - @width(level)
    lost >= 0
      and every index in 0..@width(level) { @node(level, index) == whole.node(level, lost + index) }
  }
}

pub proof fn trimming(rest: Layout, whole: Layout, count: Int) {
  require whole.is_within(count), rest.is_end_of(whole)

  claim rest.is_within(count)
  claim every one in 0..count {
    level = whole.height_of(one)
    rest.has(one)
      == (whole.has(one) and whole.index_of(one) >= whole.width(level) - rest.width(level))
  } by {
    height = whole.height_of(one)
    index = whole.index_of(one) - whole.width(height) + rest.width(height)
    if whole.has(one) and index >= 0 { prove rest.node(height, index) == one }
  }
}
