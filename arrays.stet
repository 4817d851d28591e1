// Arrays of bytes, which grow and shrink at the end.

part of fragments

// Owns some of a pool's fragments. It can't be copied or dropped, so the compiler refuses a program
// that leaks one, frees it twice or uses it after freeing it.
pub unique type Array { pub readonly size: Size, tree: Tree, mark: u64 } must finish

// The exact number of fragments that an array of this many bytes takes, including its index.
pub fn Pool.cost(self, length: Size) -> Size { @region.geometry.cost(length) }

// Whether an array came from this pool.
pub fn Pool.owns(self, array: Array) -> Bool { array.mark == @mark }

// How many index fragments lie between the array and any one of its bytes.
pub fn Array.depth(self) -> Size { @tree.depth }

// Makes an array of this many zeros.
pub fn Pool.allocate(edit self, length: Size) -> Array fails OutOfFragments {
  claim fails == (@cost(length) > old @available)
  claim if fails OutOfFragments { needed, available } {
    identical(self, old self) and needed == @cost(length) and available == @available
  }

  claim if succeeds {
    result.size == length and @available == old @available - @cost(length)
  }

  claim if succeeds and (old self).is_valid() {
    @is_valid()
      and @holds(result)
      and result.depth() == @geometry().depth(length)
      and every at in 0..length { @byte(result, at) == 0 }
  }

  claim if succeeds and (old self).is_valid() {
    @keeps_others(old self, no_fragments(), result.fragments())
  }

  claim if (old self).is_valid() { @has_dismantled_little(old self, releases_per_call) }
  claim if succeeds { @has_released_some(old self) }
  claim never allocates

  // Together, these say that a request to a valid pool always comes back, as they do further down.
  claim before corrupted() { not (old self).is_valid() }
  claim never panics except [corrupted]
  claim terminates

  cost = @cost(length)
  @charge(cost)
  @region.is_intact = proof_only((old self).is_valid())
  array = Array { size: length, tree: Tree(edit @region, edit @stock, length, cost), mark: @mark }
  proof if @region.is_intact { built_array(old self, self, array) }

  // Building the tree has left no more free than one new batch.
  prove if @region.is_intact { @has_dismantled_little(old self, 0) } by {
    surplus_is_free(old @stock, old @region)
  }

  spec changed = self
  @catch_up(releases_per_call)
  proof if @region.is_intact {
    shape_is_as_calculated(self, array)
    sparing(old self, changed, self, no_fragments(), array.fragments())
  }

  array
}

// Changes an array's length in place. The bytes that it keeps aren't moved, and any new ones are
// zeros. Growing needs only the difference between the two costs, and shrinking can't fail.
pub fn Pool.resize(edit self, edit array: Array, length: Size) fails OutOfFragments {
  require @owns(array)

  spec extra = (old @cost(length)) - (old @cost(array.size))
  spec is_sound = (old self).is_valid() and (old self).holds(old array)

  claim fails == (extra > old @available)
  claim if length <= old array.size { succeeds }
  claim if fails { identical(self, old self) and identical(array, old array) }
  claim if fails OutOfFragments { needed, available } {
    needed == extra and available == @available
  }

  claim if succeeds {
    array.size == length and @available == old @available - extra
  }

  claim if succeeds and is_sound {
    @has_resized(old self, old array, array) and array.depth() == @geometry().depth(length)
  }

  claim if is_sound {
    @has_dismantled_little(
      old self,
      releases_per_call + if length < old array.size { (old array).depth() + 1 } else { 0 },
    )
  }

  claim if succeeds and is_sound { @has_released_some(old self) }
  claim never allocates
  claim before corrupted() { not is_sound }
  claim never panics except [corrupted]
  claim terminates

  // This is why shrinking never needs more fragments.
  proof shape.cost_never_falls(@geometry(), min(length, array.size), max(length, array.size))

  if length <= array.size { return @shorten(edit array, length) }

  proof if is_sound { measuring(self, array, length) }
  @charge(@geometry().extra_cost(array.size, length))
  @region.is_intact = proof_only(is_sound)
  array.tree.grow(edit @region, edit @stock, array.size, length)
  array.size = length
  proof if is_sound { shape_is_as_calculated(self, array) }
  spec changed = self
  @catch_up(releases_per_call)
  proof if is_sound { resizing(old self, changed, self, old array, array) }
}

// This is all of a resize that adds nothing. Its work depends on the depth, and not on the length.
inline fn Pool.shorten(edit self, edit array: Array, length: Size) {
  require length <= array.size

  spec leaves_cut = (old @geometry()).leaves(old array.size) - (old @geometry()).leaves(length)
  spec is_sound = (old self).is_valid() and (old self).holds(old array)

  claim array.size == length
    and @available == old @available + @cost(old array.size) - @cost(length)
  claim if is_sound {
    @has_resized(old self, old array, array)
      and array.depth() == @geometry().depth(length)
      and @has_released_some(old self)
      and @has_dismantled_little(
        old self,
        releases_per_call + if length < old array.size { (old array).depth() + 1 } else { 0 },
      )
  }

  // However large a fragment is, no visit covers more slots than the leaves that are cut off.
  claim before Region.slots_address(_, _, _, slots) { slots <= max(leaves_cut, 1) }
  claim if is_sound { slot_accesses() <= 300 + 72 * (old array).depth() }
  claim before corrupted() { not is_sound }

  proof if is_sound { measuring(self, array, length) }
  @region.is_intact = proof_only(is_sound)
  if length < array.size {
    // A cut frees one fragment if it empties the array, and otherwise one for each surviving index
    // fragment that loses exactly one child. The two lengths decide that, so it can be measured.
    free_before = @stock.free
    array.tree.shrink(edit @region, edit @stock, array.size, length)
    @refund(@geometry().extra_cost(length, array.size), released: @stock.free - free_before)
    array.size = length
  }

  proof if is_sound { shape_is_as_calculated(self, array) }
  spec changed = self
  @catch_up(releases_per_call)
  proof if is_sound { resizing(old self, changed, self, old array, array) }
}

// Makes all of an array's fragments available at once, though later calls do most of the work.
pub fn Pool.free(edit self, take array: Array) {
  require @owns(array)

  spec is_sound = (old self).is_valid() and (old self).holds(old array)
  spec old_cost = (old self).cost(old array.size)
  spec is_short = old_cost <= 63

  claim @available == old @available + old_cost and @has_released_some(old self)
  claim if is_sound {
    @is_valid() and @keeps_others(old self, (old array).fragments(), no_fragments())
  }

  claim never allocates
  claim before corrupted() { not is_sound }
  claim never panics except [corrupted]
  claim terminates
  claim if is_sound {
    @has_dismantled_little(old self, releases_per_call + if is_short { old_cost } else { 1 })
  }

  claim if is_sound {
    slot_accesses() <= 400 + 64 * if is_short { old_cost } else { 0 }
  }

  claim before Region.slots_address(_, _, _, slots) { slots == 1 }

  @region.is_intact = proof_only(is_sound)
  Array { size, tree, mark: _ } = take array
  cost = @cost(size)
  @refund(cost)
  tree.discard(edit @region, edit @stock, cost)
  spec changed = self
  @catch_up(releases_per_call)
  proof if is_sound {
    sparing(old self, changed, self, (old array).fragments(), no_fragments())
  }
}

pub inline fn Pool.get(self, array: Array, at: Int) -> u8 {
  require @owns(array), 0 <= at < array.size

  claim if @holds(array) { result == @byte(array, at) }
  claim never allocates
  claim before corrupted() { not @holds(array) }
  claim never panics except [corrupted]
  claim terminates
  claim slot_accesses() <= array.depth()

  proof if @holds(array) {
    layouts.byte_lies_at_its_address(array.tree.layout, @region, at)
  }

  address = array.tree.address(@region, at)
  check(0 <= address < @region.bytes.size)
  @region.bytes[address]
}

pub inline fn Pool.set(edit self, array: Array, at: Int, byte: u8) {
  require @owns(array), 0 <= at < array.size

  spec is_sound = (old self).is_valid() and (old self).holds(array)

  claim if is_sound {
    @byte(array, at) == byte and @has_rewritten(old self, array, at, at + 1)
  }

  claim never allocates
  claim before corrupted() { not is_sound }
  claim never panics except [corrupted]
  claim terminates
  claim slot_accesses() <= array.depth()

  address = array.tree.address(@region, at)
  proof if is_sound {
    layouts.byte_lies_at_its_address(array.tree.layout, @region, at)
  }

  @region.bytes.prefetch(address)
  check(0 <= address < @region.bytes.size)
  @region.bytes[address] = byte
  proof if is_sound {
    layouts.writing_a_run(array.tree.layout, old @region, @region, at, 1, address)
    rewriting(old self, self, array, at, at + 1)
  }
}

// Fills `out` with the array's bytes from position `at` on.
pub inline fn Pool.read(self, array: Array, at: Int, edit out: [u8]) {
  require @owns(array), 0 <= at <= array.size - out.size

  claim if @holds(array) { @has_bytes(array, at, out) }
  claim never allocates
  claim before corrupted() { not @holds(array) }
  claim never panics except [corrupted]
  claim terminates

  array.tree.read(@region, at, edit out)
}

// Overwrites the array's bytes from position `at` on. It never changes the array's length.
pub inline fn Pool.write(edit self, array: Array, at: Int, bytes: [u8]) {
  require @owns(array), 0 <= at <= array.size - bytes.size

  spec is_sound = (old self).is_valid() and (old self).holds(array)

  claim if is_sound {
    @has_bytes(array, at, bytes) and @has_rewritten(old self, array, at, at + bytes.size)
  }

  claim never allocates
  claim before corrupted() { not is_sound }
  claim never panics except [corrupted]
  claim terminates

  array.tree.write(edit @region, at, bytes)
  proof if is_sound { rewriting(old self, self, array, at, at + bytes.size) }
}

// Borrows the pool, which can't be changed while this or one of its runs is in use.
pub type Runs { region: read Region, walk: Walk }

// It has this range of an array still to go through.
pub spec fn Runs.is_at(self, pool: Pool, array: Array, start: Int, end: Int) -> Bool {
  identical(@region, pool.region) and @walk.is_at(array.tree, pool.region, start, end)
}

pub Runs is Iterator {
  inline fn next(edit self) -> [u8]? {
    claim (result is none) == (old @walk.at >= @walk.end)
    claim if result is some(run) {
      run.size > 0
        and @walk.at == old @walk.at + run.size <= @walk.end
        and (@walk.at == @walk.end or @walk.at % @region.geometry.fragment_size() == 0)
    }

    claim if (old @walk).is_in(@region) {
      @walk.is_in(@region)
        and if result is some(run) { @walk.tree.has_bytes(@region, old @walk.at, run) }
    }

    claim never allocates
    claim before corrupted() { not (old @walk).is_in(old @region) }
    claim never panics except [corrupted]
    claim terminates
    claim slot_accesses() <= 65 + 3 * @walk.tree.depth
    claim before Region.slots_address(_, _, _, slots) { slots == 1 }

    span = try @walk.next(@region)

    @region.bytes[span.start..span.end]
  }
}

// Goes through the array's bytes, or those from `start` to `end`, in order and without copying. No
// run is empty, and one only gives way to the next at a multiple of the fragment size. Each covers
// at most 64 fragments, unless the array was allocated in consecutive ones and its cost hasn't
// changed since.
pub fn Pool.runs(self, array: Array, start: Int = 0, end: Int? = none) -> Runs {
  from self
  require @owns(array), 0 <= start <= (end else array.size) <= array.size

  claim if @holds(array) { result.is_at(self, array, start, end else array.size) }
  claim never allocates
  claim never panics
  claim terminates
  claim slot_accesses() == 0

  Runs { region: @region, walk: array.tree.walk(start, end else array.size) }
}

// Lets `visit` change each of those runs in place. It stops at the first call that fails.
pub fn Pool.edit_runs<E>(
  edit self,
  array: Array,
  visit: fn(edit [u8]) fails E,
  start: Int = 0,
  end: Int? = none,
) fails E {
  require @owns(array), 0 <= start <= (end else array.size) <= array.size

  spec is_sound = (old self).is_valid() and (old self).holds(array)
  spec stop = end else array.size

  claim if is_sound { @has_rewritten(old self, array, start, stop) }

  // Each run has the bytes that come next, until one fails or the range is done.
  claim before visit_run(run_end, run) {
    at = run_end - run.size
    visit_run never failed
      and has_visited(start, at)
      and if is_sound { (old self).has_bytes(array, at, run) }
  } except [visit]

  claim if visit_run failed _ { fails } else { succeeds and has_visited(start, stop) } except [
    visit,
  ]

  // A visitor can't reach this pool, but it may use another, which makes checks of its own.
  claim before corrupted() { not is_sound } except [visit]

  var walk = array.tree.walk(start, end else array.size)
  while walk.next(@region) is some(span) {
    invariant visit_run never failed and has_visited(start, walk.at) and walk.at <= walk.end == stop
    invariant if is_sound {
      start <= walk.at <= stop
        and walk.is_at(array.tree, @region, walk.at, stop)
        and @has_rewritten(old self, array, start, walk.at)
        and array.tree.layout.is_rewritten(@region, old @region, start, walk.at)
    }

    spec was = @region
    spec count = span.size()
    proof if is_sound {
      layouts.reading_a_run(array.tree.layout, @region, walk.at - count, count, span.start)
    }

    visit_run(walk.at, edit @region.bytes[span.start..span.end], visit) catch e {
      proof if is_sound {
        editing(old self, was, self, array, start, walk.at, walk.at - count, count, span.start)
      }

      fail e
    }

    proof if is_sound {
      editing(old self, was, self, array, start, walk.at, walk.at - count, count, span.start)
    }
  }
}

// A claim can't name a closure's calls, so they all go through here. Only claims read `_run_end`,
// which is a position in the array.
inline fn visit_run<E>(_run_end: Size, edit run: [u8], visit: fn(edit [u8]) fails E) fails E {
  visit(edit run)
}

// The runs so far end at this position.
spec fn has_visited(start: Int, end: Int) -> Bool {
  (visit_run never called and end == start)
    or (last visit_run(run_end) returned _ and run_end == end)
}
