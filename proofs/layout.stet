// Which fragments make up a tree. Only proofs keep this, and they show that the index agrees.

import ../geometry { Geometry, tree_size }
import ../region { Region, empty_slot, slot_in }
import ./counting { count_grows, how_many }

// No tree is as many levels tall as this.
pub const level_limit = 18

// Level 0 lists the leaves in order, level 1 the twigs, and so on.
pub spec data Layout { levels: [[Int]] = [] }

pub spec fn Layout.width(self, height: Int) -> Int {
  opaque

  claim result >= 0, 0 <= height < level_limit or result == 0

  if 0 <= height < min(@levels.size, level_limit) { @levels[height].size } else { 0 }
}

pub spec fn Layout.node(self, height: Int, index: Int) -> Int {
  opaque

  claim 0 <= index < @width(height) or result == empty_slot

  if 0 <= index < @width(height) { @levels[height][index] } else { empty_slot }
}

// The level that has a fragment, or -1 if none does.
pub spec fn Layout.height_of(self, fragment: Int) -> Int {
  opaque

  claim -1 <= result < level_limit
  claim result < 0 or @level_has(result, fragment)
  claim result >= 0 or every height in 0..level_limit { not @level_has(height, fragment) }

  range_list(0, level_limit).find_where(height => @level_has(height, fragment)) else -1
}

spec fn Layout.level_has(self, height: Int, fragment: Int) -> Bool {
  any index in 0..@width(height) { @node(height, index) == fragment }
}

pub spec fn Layout.has(self, fragment: Int) -> Bool { @height_of(fragment) >= 0 }

// Where a fragment lies in its level.
pub spec fn Layout.index_of(self, fragment: Int) -> Int {
  opaque

  claim if @has(fragment) {
    0 <= result < @width(@height_of(fragment)) and @node(@height_of(fragment), result) == fragment
  }

  height = @height_of(fragment)
  range_list(0, @width(height)).find_where(index => @node(height, index) == fragment) else 0
}

// Each of its fragments is one of this many, and none appears twice.
pub spec fn Layout.is_within(self, count: Int) -> Bool {
  every height in 0..level_limit {
    every index in 0..@width(height) {
      0 <= @node(height, index) < count
        and @height_of(@node(height, index)) == height
        and @index_of(@node(height, index)) == index
    }
  }
}

// Whether a page's slots list the children of this index fragment, and are empty after them.
pub spec fn Layout.is_index(self, page: [u8], fanout: Int, height: Int, index: Int) -> Bool {
  every slot in 0..fanout {
    slot_in(page, slot) == @node(height - 1, index * fanout + slot)
  }
}

// The region holds this tree.
pub spec fn Layout.is_in(self, region: Region) -> Bool {
  opaque
  region.count() <= empty_slot and @is_within(region.count()) and every height in 1..level_limit {
    every index in 0..@width(height) {
      @is_index(region.page(@node(height, index)), region.geometry.fanout(), height, index)
    }
  }
}

// Its levels are just as wide as this many leaves need.
pub spec fn Layout.is_shaped_for(self, geometry: Geometry, leaves: Int) -> Bool {
  every height in 0..level_limit { @width(height) == geometry.level_width(leaves, height) }
}

// The tree whose fragments are consecutive, level by level from the leaves up.
pub spec fn consecutive(geometry: Geometry, first: Int, leaves: Int) -> Layout {
  opaque

  claim leaves < 0 or result.is_shaped_for(geometry, leaves)
  claim every height in 0..level_limit {
    every index in 0..result.width(height) {
      result.node(height, index) == first + geometry.level_start(leaves, height) + index
    }
  }

  Layout {
    levels: range_list(0, level_limit).map(height => {
      start = first + geometry.level_start(leaves, height)
      range_list(start, start + geometry.level_width(leaves, height))
    }),
  }
}

// If this fragment is part of such a tree's index, this page is what it has to hold.
pub spec fn suits_consecutive(
  geometry: Geometry,
  first: Int,
  leaves: Int,
  fragment: Int,
  page: [u8],
) -> Bool {
  opaque
  layout = consecutive(geometry, first, leaves)
  height = layout.height_of(fragment)
  height <= 0 or layout.is_index(page, geometry.fanout(), height, layout.index_of(fragment))
}
