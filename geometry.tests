fn cost_and_depth(fragment_size: FragmentSize, length: Size) -> (Int, Int) {
  geometry = Geometry(fragment_size)
  (geometry.cost(length), geometry.depth(length))
}

// These were worked out by hand, on each side of the lengths at which the index gains a level.
test cost_and_depth {
  64, 0                  => (0, 0)
  64, 1                  => (1, 0)
  64, 64                 => (1, 0)
  64, 65                 => (3, 1)
  64, 1024               => (17, 1)
  64, 1025               => (20, 2)
  64, 16_384             => (273, 2)
  64, 16_385             => (277, 3)
  16, 257                => (25, 3)
  4096, 1 << 32          => (1_049_601, 2)
  16, 1 << 56            => (6_004_799_503_160_661, 26)
  1 << 30, (1 << 30) + 1 => (3, 1)
}

test "a fragment's size is a power of two from 16 bytes to a gibibyte" {
  expect FragmentSize.of(each(-16, 0, 8, 17, 48, 1 << 31)) is none
  expect FragmentSize.of(each(16, 32, 4096, 1 << 30)) is not none
}

test "the extra cost of a longer array is the difference between the two" (one: u32, other: u16) {
  geometry = Geometry(each(16, 64, 256, 4096))
  (shorter, longer) = (min(Int(one), Int(other)), max(Int(one), Int(other)))
  expect geometry.extra_cost(shorter, longer) == geometry.cost(longer) - geometry.cost(shorter)
}

fn queue_cost(fragment_size: FragmentSize, length: Size) -> Int {
  Geometry(fragment_size).queue_cost(length)
}

test queue_cost {
  16, 0        => 0
  16, 1        => 2
  16, 16       => 2
  16, 17       => 5
  16, 64       => 7
  16, 65       => 11
  16, 1000     => 88
  256, 1000    => 7
  64, 48 << 20 => 838_867
  16, 1 << 56  => 6_004_799_503_160_688
}

const planned_cost = Geometry(256).cost(16_385)
const planned_depth = Geometry(256).depth(16_385)
const planned_queue_cost = Geometry(256).queue_cost(16_385)

test "a constant can hold a cost, a depth or a queue's cost" {
  expect (planned_cost, planned_depth, planned_queue_cost) == (68, 2, 71)
}
