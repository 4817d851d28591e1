// An allocator that builds arrays and queues of bytes from equal fragments under a shallow index,
// so that scattered free space can always be used.

pub module

must only panic explicitly

part arrays, queues, releases, terms, proofs/arrays, proofs/pool, proofs/queues

import ./checks { check, checked_size, corrupted }
import ./forest as forests { Cursor, Forest }
import ./geometry as shape
import ./proofs/layout as layouts
import ./proofs/window as windows { Stage }
import ./region { max_fragments, slot_accesses }
import ./stock { Stock, surplus_is_free }
import ./tree { Scene, Tree, Walk, empty_scene }

pub type FragmentSize = shape.FragmentSize
pub type Geometry = shape.Geometry

// Which fragments an array or a queue has. Only claims use this.
pub type Layout = layouts.Layout

// No program needs these. The compiler requires them to be public, since Layout's methods mention
// Region, and Region's mention Fragment.
pub type Region = region.Region
pub type Fragment = region.Fragment

// A region of memory, and the record of which of its fragments are in use.
pub unique type Pool {
  region: Region,
  stock: Stock,
  // Each of the pool's arrays and queues has this too. Unless the caller chose it, it's the pool's
  // id followed by a random number, since nothing but chance can tell apart two pools that were
  // made from the same arguments.
  mark: u64,
  // How many fragments are free or awaiting release. A request can use any of them.
  pub readonly available: Size,
  // How many of those await release. This falls at a steady rate, wherever the fragments lie. The
  // stock works in batches, so it may be ahead of this count, but it's never behind.
  awaiting: Size = 0,
  // The least that `available` has been. That many count as never used, and so can't await release.
  // releases.stet says how the three counts fit together.
  never_needed: Size,
}

// A request needed more fragments than were available, and changed nothing. `needed` leaves out
// those that the array or the queue already has.
pub data OutOfFragments { needed: Size, available: Size }

OutOfFragments is Shown {
  fn text(self) -> Text { "needed {@needed} fragments, with {@available} available" }
}

// Cuts a region into fragments, without reading or writing it. Any bytes after the last whole
// fragment go unused. Passing an array or a queue to the wrong pool panics before it can do any
// damage. That's certain if their ids differ, and otherwise fails for one pair of pools in 2^32.
pub fn Pool.new(take region: List<u8>, geometry: Geometry, id: u32) -> Pool uses Random.below {
  require region.size / geometry.fragment_size() <= max_fragments

  claim result.available == (old region.size) / geometry.fragment_size()
  claim result.geometry() == geometry and result.is_valid()
  claim result.mark >> 32 == id

  Pool.with_mark(region, geometry, (u64(id) << 32) | u64(Random.below(1 << 32)))
}

// The same, for a device that has no random numbers.
pub fn Pool.with_mark(take region: List<u8>, geometry: Geometry, mark: u64) -> Pool {
  weakens "Two pools with the same mark accept each other's arrays and queues, which corrupts them."
  require region.size / geometry.fragment_size() <= max_fragments

  claim result.available == (old region.size) / geometry.fragment_size()
  claim result.geometry() == geometry and result.is_valid()
  claim never allocates
  claim never panics
  claim terminates

  memory = Region(region, geometry)
  count = memory.fragment_count()
  Pool { region: memory, stock: Stock(count), mark, available: count, never_needed: count }
}

pub fn Pool.geometry(self) -> Geometry { @region.geometry }
