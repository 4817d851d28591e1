// An allocator that builds byte arrays of any length from equal fragments under a shallow index, so
// that scattered free space can always be used.

pub module

import ./geometry
import ./region { Region, max_fragments }
import ./stock { Stock }
import ./tree { Tree, Walk }

pub type FragmentSize = geometry.FragmentSize
pub type Geometry = geometry.Geometry

// How many waiting fragments each successful allocation, resize or free releases.
pub const releases_per_call = 4

// A region of memory, and the record of which of its fragments are in use.
pub unique type Pool {
  region: Region,
  stock: Stock,
  // Each of the pool's arrays has this too. It's the pool's id followed by a random number, since
  // nothing but chance can tell apart two pools that were made from the same arguments.
  mark: u64,
  // How many fragments are free or awaiting release. A request can use any of them.
  pub readonly available: Size,
  // How many of those await release. This falls at a steady rate, wherever the fragments lie. The
  // stock works in batches, so it may be ahead of this count, but it's never behind.
  awaiting: Size = 0,
  // The least that `available` has been. A request counts against these last of all.
  never_needed: Size,
}

// Owns some of a pool's fragments. It can't be copied or dropped, so the compiler refuses a program
// that leaks one, frees it twice or uses it after freeing it.
pub unique type Array { pub readonly size: Size, tree: Tree, mark: u64 } must finish

// A request needed more fragments than were available, and changed nothing. For a resize, `needed`
// leaves out those that the array already has.
pub data OutOfFragments { needed: Size, available: Size }

OutOfFragments is Shown {
  fn text(self) -> Text { "needed {@needed} fragments, with {@available} available" }
}

// Cuts a region into fragments, without reading or writing it. Any bytes after the last whole
// fragment go unused. Passing an array to the wrong pool panics before it can do any damage. That's
// certain if their ids differ, and otherwise fails for one pair of pools in 2^32.
pub fn Pool.new(take region: List<u8>, geometry: Geometry, id: u32) -> Pool uses Random.below {
  require region.size / geometry.fragment_size() <= max_fragments

  claim result.available == (old region.size) / geometry.fragment_size()
  claim result.geometry() == geometry

  Pool.with_mark(region, geometry, (u64(id) << 32) | u64(Random.below(1 << 32)))
}

// The same, for a device that has no random numbers or no heap.
pub fn Pool.with_mark(take region: List<u8>, geometry: Geometry, mark: u64) -> Pool {
  weakens "Two pools with the same mark accept each other's arrays, which corrupts them."
  require region.size / geometry.fragment_size() <= max_fragments

  claim result.available == (old region.size) / geometry.fragment_size()
  claim result.geometry() == geometry
  claim never allocates

  memory = Region(region, geometry)
  count = memory.fragment_count()
  Pool { region: memory, stock: Stock(count), mark, available: count, never_needed: count }
}

pub fn Pool.geometry(self) -> Geometry { @region.geometry }

// The exact number of fragments that an array of this many bytes takes, including its index.
pub fn Pool.cost(self, length: Size) -> Size { @region.geometry.cost(length) }

// How many of the available fragments were freed or cut off, and haven't been released yet.
pub fn Pool.awaiting_release(self) -> Size { @awaiting }

// Makes an array of this many zeros.
pub fn Pool.allocate(edit self, length: Size) -> Array fails OutOfFragments {
  claim fails == (@cost(length) > old @available)
  claim if fails { identical(self, old self) }
  claim if succeeds {
    result.size == length and @available == old @available - @cost(length)
  }

  claim never allocates

  cost = @cost(length)
  @charge(cost)
  tree = Tree(edit @region, edit @stock, length, cost)
  @release(releases_per_call)
  Array { size: length, tree, mark: @mark }
}

// Changes an array's length in place. The bytes that it keeps aren't moved, and any new ones are
// zeros. Growing needs only the difference between the two costs, and shrinking can't fail.
pub fn Pool.resize(edit self, edit array: Array, length: Size) fails OutOfFragments {
  require @owns(array)

  spec extra = (old @cost(length)) - (old @cost(array.size))

  claim fails == (extra > old @available)
  claim if length <= old array.size { succeeds }
  claim if fails { identical(self, old self) and identical(array, old array) }
  claim if succeeds {
    array.size == length and @available == old @available - extra
  }

  claim never allocates

  // This is why shrinking never needs more fragments.
  proof geometry.cost_never_falls(@geometry(), min(length, array.size), max(length, array.size))

  if length > array.size {
    @charge(@geometry().extra_cost(array.size, length))
    array.tree.grow(edit @region, edit @stock, array.size, length)
  } else if length < array.size {
    free_before = @stock.free
    array.tree.shrink(edit @region, edit @stock, array.size, length)
    @refund(@geometry().extra_cost(length, array.size), released: @stock.free - free_before)
  }

  array.size = length
  @release(releases_per_call)
}

// Makes all of an array's fragments available at once, though later calls do most of the work.
pub fn Pool.free(edit self, take array: Array) {
  require @owns(array)

  claim @available == old @available + @cost(old array.size)
  claim never allocates

  Array { size, tree, mark: _ } = take array
  cost = @cost(size)
  @refund(cost, released: min(cost, 1))
  tree.discard(edit @region, edit @stock, cost)
  @release(releases_per_call)
}

// Releases up to `limit` waiting fragments. No request depends on this, but a program can call it
// while it's idle.
pub inline fn Pool.release(edit self, limit: Size) {
  claim @available == old @available
  claim never allocates

  @awaiting = max(@awaiting - limit, 0)
  if @stock.free < @available - @awaiting {
    @stock.release(edit @region, @available - @awaiting - @stock.free)
  }
}

fn Pool.charge(edit self, needed: Size) fails OutOfFragments {
  if needed > @available { fail OutOfFragments { needed, available: @available } }
  @available -= needed
  @never_needed = min(@never_needed, @available)
  @awaiting = min(@awaiting, @available - @never_needed)
}

// Makes fragments available again. Those that weren't released at once await release.
fn Pool.refund(edit self, count: Size, released: Size) {
  @available += count
  @awaiting += count - released
}

// Whether an array came from this pool.
pub fn Pool.owns(self, array: Array) -> Bool { array.mark == @mark }

// How many index fragments lie between the array and any one of its bytes.
pub fn Array.depth(self) -> Size { @tree.depth }

pub inline fn Pool.get(self, array: Array, at: Int) -> u8 {
  require @owns(array), 0 <= at < array.size

  claim never allocates

  @region.bytes[array.tree.address(@region, at)]
}

pub inline fn Pool.set(edit self, array: Array, at: Int, byte: u8) {
  require @owns(array), 0 <= at < array.size

  claim never allocates

  address = array.tree.address(@region, at)
  @region.bytes.prefetch(address)
  @region.bytes[address] = byte
}

// Fills `out` with the array's bytes from position `at` on.
pub inline fn Pool.read(self, array: Array, at: Int, edit out: [u8]) {
  require @owns(array), 0 <= at <= array.size - out.size

  claim never allocates

  array.tree.read(@region, at, edit out)
}

// Overwrites the array's bytes from position `at` on. It never changes the array's length.
pub inline fn Pool.write(edit self, array: Array, at: Int, bytes: [u8]) {
  require @owns(array), 0 <= at <= array.size - bytes.size

  claim never allocates

  array.tree.write(edit @region, at, bytes)
}

// Borrows the pool, which can't be changed while this or one of its runs is in use.
pub type Runs { region: read Region, walk: Walk }

pub Runs is Iterator {
  inline fn next(edit self) -> [u8]? {
    claim never allocates

    span = try @walk.next(@region)
    @region.bytes[span.start..span.end]
  }
}

// Goes through the array's bytes, or those from `start` to `end`, in order and without copying. No
// run is empty, and one only gives way to the next at a multiple of the fragment size.
pub fn Pool.runs(self, array: Array, start: Int = 0, end: Int? = none) -> Runs {
  from self

  claim never allocates

  Runs { region: @region, walk: @walk(array, start, end else array.size) }
}

// Lets `visit` change each of those runs in place. It stops at the first call that fails.
pub fn Pool.edit_runs<E>(
  edit self,
  array: Array,
  visit: fn(edit [u8]) fails E,
  start: Int = 0,
  end: Int? = none,
) fails E {
  var walk = @walk(array, start, end else array.size)
  while walk.next(@region) is some(span) { visit(edit @region.bytes[span.start..span.end]) }
}

fn Pool.walk(self, array: Array, start: Int, end: Int) -> Walk {
  require @owns(array), 0 <= start <= end <= array.size

  array.tree.walk(start, end)
}
