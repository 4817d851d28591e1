// The fragments that belong to no array. Some are free, and the others are in discarded trees that
// await release. The lists of both are linked through the fragments themselves, so the stock needs
// no memory of its own, and can never be full. Free fragments that made up a short, contiguous tree
// stay together on a shelf, with their index intact, until something needs them.
//
// A discarded tree is taken apart one fragment at a time. An index fragment that's waiting gives up
// its first child, to make room in slot 0 for a link. So does that child, and so on down to a leaf,
// which is released. Discarding a tree and releasing one more of its fragments are thus the same
// short walk, however large the tree is. A full twig, which is an index fragment whose children are
// leaves, is released with all of them in one step.

import ./region { Fragment, Region, no_fragment }

// A region has fewer than 4^16 fragments, and an index fragment has at least four slots.
const max_height = 16

// The highest cost of a tree that's shelved, which leaves a bit for each shelf in a u64.
pub const max_shelved = 63

pub type Height = u8 where it <= max_height

// The waiting index fragments of one height, where a leaf's height is 0. Only the head has been
// partly taken apart, and its remaining children start at `next_slot`. The others' start at slot 1.
type Queue { head: Fragment = no_fragment, next_slot: u32 = 1 }

pub type Stock {
  // How many fragments are in the free list, are on a shelf or have never been used.
  pub readonly free: Size,
  // A fragment in this list is a batch. It has a link in slot 0, and more free fragments in its
  // other slots, so that most are listed without being touched. Only the head has vacant slots,
  // which are 1 to `room`.
  free_list: Fragment = no_fragment,
  room: Size = 0,
  // The fragments from here on have never been used, so a new stock needn't visit them.
  first_unused: u32 = 0,
  // Shelf i lists contiguous trees that cost i, by a link in each one's first leaf. If it has any,
  // bit i of `shelves_used` is set.
  shelves: [Fragment; max_shelved + 1] = [no_fragment; max_shelved + 1],
  shelves_used: u64 = 0,
  // Queue i is for height i + 1, and bit i of `occupied` says whether it has anything in it.
  queues: [Queue; max_height] = [Queue {}; max_height],
  occupied: u32 = 0,
}

pub fn Stock.new(fragment_count: Size) -> Stock { Stock { free: fragment_count } }

// Hands out any fragment, even one that was awaiting release. The stock mustn't be empty.
pub inline fn Stock.withdraw(edit self, edit region: Region) -> Fragment {
  if @free_list == no_fragment {
    if @occupied == 0 and @withdraw_unused(region, 1) is some(fragment) { return fragment }
    @refill(edit region)
  }

  @remove_free(region)
}

// Hands out a fragment for each of a node's slots from `first` up to `end`.
pub inline fn Stock.withdraw_into(
  edit self,
  edit region: Region,
  node: Fragment,
  first: Size,
  end: Size,
) {
  var slot = first
  while slot < end {
    count = min(end - slot, region.geometry.fanout() - 1 - @room)
    if count > 0 and @free_list != no_fragment {
      region.copy_slots(@free_list, @room + 1, count, to: node, at: slot)
      @room += count
      @free -= count
      slot += count
    } else {
      fragment = @withdraw(edit region)
      region.set_slot(node, slot, fragment)
      slot += 1
    }
  }
}

// Puts something in the free list. Shelved trees go last, since one that's broken up stays so.
fn Stock.refill(edit self, edit region: Region) {
  if @occupied != 0 { return @release_next(edit region) }

  loop {
    cost = @shelves_used.bit_width() - 1
    if @unshelve(region, cost) is some(first) {
      for number in reverse 0..cost { @add_free(edit region, first.plus(number)) }
      return
    }

    @shelves_used &= ~(u64(1) << cost)
  }
}

// Keeps a short, contiguous tree whole, for the next array of the same cost.
pub inline fn Stock.shelve(edit self, edit region: Region, first_leaf: Fragment, cost: Size) {
  region.set_slot(first_leaf, 0, @shelves[cost])
  @shelves[cost] = first_leaf
  @shelves_used |= u64(1) << cost
  @free += cost
}

// Hands out a contiguous tree of this cost, if one was shelved, and returns its first leaf.
pub inline fn Stock.unshelve(edit self, region: Region, cost: Size) -> Fragment? {
  if cost > max_shelved or @shelves[cost] == no_fragment { return none }
  first_leaf = @shelves[cost]
  @shelves[cost] = region.slot(first_leaf, 0)
  region.prefetch(@shelves[cost])
  @free -= cost
  first_leaf
}

// Hands out this many consecutive fragments, if there are enough that have never been used, and
// returns the first.
pub fn Stock.withdraw_unused(edit self, region: Region, count: Size) -> Fragment? {
  first = @first_unused
  if count > region.fragment_count() - first { return none }
  @free -= count
  @first_unused += u32(count)
  Fragment(first)
}

// Accepts a whole tree. One leaf becomes free at once, and the rest awaits release.
pub fn Stock.discard(edit self, edit region: Region, root: Fragment, height: Size) {
  leaf = @detach_first_leaf(edit region, root, height)
  @add_free(edit region, leaf)
}

// Accepts a short tree, and makes all of it free while it's likely to be in the cache.
pub fn Stock.discard_short(
  edit self,
  edit region: Region,
  root: Fragment,
  height: Size,
  cost: Size,
) {
  if height == 1 {
    for slot in reverse 0..cost - 1 { @add_free(edit region, region.slot(root, slot)) }
    @add_free(edit region, root)
  } else {
    @discard(edit region, root, height)
    @release(edit region, cost - 1)
  }
}

// Accepts the children of an index fragment from slot `first` on, and empties those slots.
pub fn Stock.discard_children(
  edit self,
  edit region: Region,
  node: Fragment,
  height: Size,
  first: Size,
) {
  child = region.child(node, first)
  if child == no_fragment { return }

  leaf = @detach_first_leaf(edit region, child, height - 1)
  if region.child(node, first + 1) == no_fragment {
    region.set_slot(node, first, no_fragment)
    @add_free(edit region, leaf)
  } else {
    // The leaf becomes the parent of the other children, so that none of them has to be visited.
    region.move_slots(node, first, to: leaf)
    @discard_headless(edit region, leaf, height)
  }
}

// Makes at least this many of the waiting fragments free, or all of them if there are fewer.
pub fn Stock.release(edit self, edit region: Region, count: Size) {
  goal = @free + count
  while @free < goal and @occupied != 0 { @release_next(edit region) }
}

// Makes one waiting fragment free, or a whole twig and its leaves.
fn Stock.release_next(edit self, edit region: Region) {
  edit queue = @queues[0]
  twig = queue.head
  last_slot = region.geometry.fanout() - 1
  if twig == no_fragment or queue.next_slot > 1 or region.slot(twig, last_slot) == no_fragment {
    fragment = @detach_next(edit region)
    return @add_free(edit region, fragment)
  }

  // A full twig that has lost its first leaf is laid out just like a full batch.
  queue.head = region.slot(twig, 0)
  if queue.head == no_fragment { @occupied &= ~u32(1) }
  @free += last_slot + 1
  if @free_list == no_fragment {
    region.set_slot(twig, 0, no_fragment)
    @free_list = twig
  } else {
    // It goes second, because `room` belongs to the present head.
    region.set_slot(twig, 0, region.slot(@free_list, 0))
    region.set_slot(@free_list, 0, twig)
  }
}

// Accepts a single fragment, which is free at once.
pub inline fn Stock.add_free(edit self, edit region: Region, fragment: Fragment) {
  @free += 1
  if @room > 0 {
    region.set_slot(@free_list, @room, fragment)
    @room -= 1
  } else {
    region.set_slot(fragment, 0, @free_list)
    @free_list = fragment
    @room = region.geometry.fanout() - 1
  }
}

inline fn Stock.remove_free(edit self, region: Region) -> Fragment {
  head = @free_list
  @free -= 1
  if @room < region.geometry.fanout() - 1 {
    @room += 1
    return region.slot(head, @room)
  }

  @free_list = region.slot(head, 0)
  @room = 0
  region.prefetch(@free_list)
  head
}

// Takes one fragment out of the waiting trees. Working on the lowest queue first yields a tree's
// leaves in order, so that those which were adjacent tend to be so again in their next array.
inline fn Stock.detach_next(edit self, edit region: Region) -> Fragment {
  level = @occupied.trailing_zeros()
  edit queue = @queues[level]
  node = queue.head
  child = region.child(node, queue.next_slot)
  if child != no_fragment {
    queue.next_slot += 1
    if level > 0 { region.prefetch(region.child(node, queue.next_slot)) }
    return @detach_first_leaf(edit region, child, level)
  }

  queue = Queue { head: region.slot(node, 0) }
  if queue.head == no_fragment { @occupied &= ~(u32(1) << level) }
  node
}

// Returns a tree's first leaf, and leaves the rest of the tree waiting.
inline fn Stock.detach_first_leaf(
  edit self,
  edit region: Region,
  root: Fragment,
  height: Size,
) -> Fragment {
  var node = root
  for level in reverse 0..height {
    first_child = region.slot(node, 0)
    @discard_headless(edit region, node, level + 1)
    node = first_child
  }

  node
}

// Accepts an index fragment and all its children but the first, which stays with the caller.
pub fn Stock.discard_headless(edit self, edit region: Region, node: Fragment, height: Size) {
  edit queue = @queues[height - 1]
  if queue.head == no_fragment {
    region.set_slot(node, 0, no_fragment)
    queue.head = node
    @occupied |= u32(1) << (height - 1)
  } else {
    // It goes second, because `next_slot` belongs to the present head.
    region.set_slot(node, 0, region.slot(queue.head, 0))
    region.set_slot(queue.head, 0, node)
  }
}
