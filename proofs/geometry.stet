// The levels of a tree, one at a time.

part of geometry

// How many fragments lie this high above some leaves. It's 0 above the root.
pub spec fn Geometry.level_width(self, leaves: Int, height: Int) -> Int {
  claim leaves < 0 or 0 <= result <= leaves

  if height <= 0 { return leaves }
  below = @level_width(leaves, height - 1)
  if below <= 1 { 0 } else { below.ceil_div(@fanout()) }
}

// How many fragments lie in the levels below that one.
pub spec fn Geometry.level_start(self, leaves: Int, height: Int) -> Int {
  claim leaves < 0 or result >= 0

  if height <= 0 {
    0
  } else {
    @level_start(leaves, height - 1) + @level_width(leaves, height - 1)
  }
}
