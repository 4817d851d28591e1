import ./geometry { Geometry }

const fragment_count = 24

// Its bytes start as rubbish, as a real region's may.
fn small_region() -> Region {
  Region(List.filled(fragment_count * 16, u8(0xa5)), Geometry(16))
}

// Builds an index fragment over these children.
fn Stock.index_over(edit self, edit region: Region, children: [Fragment]) -> Fragment {
  node = @withdraw(edit region)
  region.clear_slots(node, 0, region.geometry.fanout())
  for slot, child in children { region.set_slot(node, slot, child) }
  node
}

// Builds a tree of height 2, which has this many leaves under each child of its root.
fn Stock.tree_of(edit self, edit region: Region, leaf_counts: [Size]) -> Fragment {
  var children = List<Fragment>()
  for count in leaf_counts {
    leaves = List.filled_by(count, _ => @withdraw(edit region))
    children.push(@index_over(edit region, leaves))
  }

  @index_over(edit region, children)
}

fn Stock.expect_every_fragment_once(edit self, edit region: Region) {
  numbers = List.filled_by(fragment_count, _ => Int(@withdraw(edit region)))
  expect numbers.sorted() == List.filled_by(fragment_count, number => number)
  expect @free == 0 and @occupied == 0
}

test "a new stock hands out every fragment once" {
  var region = small_region(), stock = Stock(fragment_count)
  stock.expect_every_fragment_once(edit region)
}

test "a discarded tree is released only as fast as it's asked to be, to within a twig" {
  var region = small_region(), stock = Stock(fragment_count)
  root = stock.tree_of(edit region, [4, 4, 4, 4])
  expect stock.free == 3
  stock.discard(edit region, root, 2)
  expect stock.free == 4
  stock.release(edit region, 7)
  expect stock.free == 13
  stock.release(edit region, 100)
  expect stock.free == fragment_count
  stock.expect_every_fragment_once(edit region)
}

test "a tree can be discarded while another is partly taken apart" {
  var region = small_region(), stock = Stock(fragment_count)
  first = stock.tree_of(edit region, [4, 4, 1])
  second = stock.tree_of(edit region, [4, 3])
  stock.discard(edit region, first, 2)
  stock.release(edit region, each(0..13))
  stock.discard(edit region, second, 2)
  stock.expect_every_fragment_once(edit region)
}
