// A plain version of the package. Each array is an ordinary list, and the free space is just
// numbers.

pub data Model {
  fragment_size: Int,
  fragment_count: Int,
  arrays: List<List<u8>> = [],
  // A request uses the fragments that were released, then those that await release, and only then
  // those that were never used.
  released: Int = 0,
  awaiting: Int = 0,
}

fn Model.capacity(self, depth: Int) -> Int { @fragment_size * (@fragment_size / 4).pow(depth) }

pub fn Model.depth(self, length: Int) -> Int {
  var depth = 0
  while @capacity(depth) < length { depth += 1 }
  depth
}

// At each height, an array has as many fragments as it takes to cover its bytes.
pub fn Model.cost(self, length: Int) -> Int {
  var total = 0
  for height in 0..=@depth(length) { total += length.ceil_div(@capacity(height)) }
  total
}

pub fn Model.available(self) -> Int { @fragment_count - @arrays.sum(array => @cost(array.size)) }

// Returns false if there isn't room.
pub fn Model.resize(edit self, which: Int, length: Size) -> Bool {
  size = @arrays[which].size
  extra = @cost(length) - @cost(size)
  if extra > @available() { return false }

  if extra >= 0 {
    from_released = min(extra, @released)
    @released -= from_released
    @awaiting -= min(extra - from_released, @awaiting)
  } else {
    @awaiting -= extra
    @release(@released_at_once(size, length))
  }

  @release(4)
  @arrays[which].truncate(length)
  @arrays[which].grow_to(length, 0)
  true
}

// Emptying an array releases one fragment. Otherwise, so does each surviving index fragment that
// loses exactly one child.
fn Model.released_at_once(self, size: Int, length: Int) -> Int {
  if length == 0 { return 1 }

  var count = 0
  for height in 0..@depth(length) {
    kept = length.ceil_div(@capacity(height))
    had = min(size.ceil_div(@capacity(height)), kept.round_up(@fragment_size / 4))
    if had == kept + 1 { count += 1 }
  }

  count
}

// Returns false if there isn't room.
pub fn Model.allocate(edit self, length: Size) -> Bool {
  if @cost(length) > @available() { return false }
  @arrays.push([])
  @resize(@arrays.size - 1, length)
}

// The last array takes the place of the one that's freed.
pub fn Model.free(edit self, which: Int) {
  _ = @resize(which, 0)
  _ = @arrays.swap_remove(which)
}

pub fn Model.release(edit self, limit: Int) {
  count = min(limit, @awaiting)
  @awaiting -= count
  @released += count
}
