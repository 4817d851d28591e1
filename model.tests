// A plain version of the package. Each array or queue is an ordinary list, and the free space is
// just numbers.

pub data Model {
  fragment_size: Int,
  fragment_count: Int,
  arrays: List<List<u8>> = [],
  queues: List<List<u8>> = [],
  // A request uses the fragments that were released, then those that await release, and only then
  // those that were never used.
  released: Int = 0,
  awaiting: Int = 0,
}

fn Model.capacity(self, depth: Int) -> Int { @fragment_size * (@fragment_size / 4).pow(depth) }

pub fn Model.depth(self, length: Int) -> Int {
  var depth = 0
  while @capacity(depth) < length { depth += 1 }
  depth
}

// At each height, an array has as many fragments as it takes to cover its bytes.
pub fn Model.cost(self, length: Int) -> Int {
  var total = 0
  for height in 0..=@depth(length) { total += length.ceil_div(@capacity(height)) }
  total
}

pub fn Model.queue_cost(self, length: Int) -> Int {
  if length == 0 { 0 } else { @cost(length) + @depth(length) + 1 }
}

// The sizes of a range's runs, given where each leaf lies. A leaf joins the run before it if it's
// adjacent and has the same parent, unless that run already covers 64.
pub fn Model.run_sizes(self, addresses: [Int], start: Int, end: Int) -> List<Int> {
  var sizes = List<Int>(), covered = 0
  for leaf, address in addresses {
    size = min(end, (leaf + 1) * @fragment_size) - max(start, leaf * @fragment_size)
    if size <= 0 { continue }

    is_first_child = leaf % (@fragment_size / 4) == 0
    if 0 < covered < 64 and not is_first_child and address == addresses[leaf - 1] + @fragment_size {
      sizes[sizes.size - 1] += size
      covered += 1
    } else {
      sizes.push(size)
      covered = 1
    }
  }

  sizes
}

pub fn Model.held_by_queues(self) -> Int { @queues.sum(queue => @queue_cost(queue.size)) }

pub fn Model.available(self) -> Int {
  @fragment_count - @arrays.sum(array => @cost(array.size)) - @held_by_queues()
}

fn Model.use(edit self, count: Int) {
  from_released = min(count, @released)
  @released -= from_released
  @awaiting -= min(count - from_released, @awaiting)
}

// Returns false if there isn't room.
pub fn Model.resize(edit self, which: Int, length: Size) -> Bool {
  size = @arrays[which].size
  extra = @cost(length) - @cost(size)
  if extra > @available() { return false }

  if extra >= 0 {
    @use(extra)
  } else {
    @awaiting -= extra
    @release(@released_at_once(size, length))
  }

  @release(4)
  @arrays[which].truncate(length)
  @arrays[which].grow_to(length, 0)
  true
}

// Emptying an array releases one fragment. Otherwise, so does each surviving index fragment that
// loses exactly one child.
fn Model.released_at_once(self, size: Int, length: Int) -> Int {
  if length == 0 { return 1 }

  var count = 0
  for height in 0..@depth(length) {
    kept = length.ceil_div(@capacity(height))
    had = min(size.ceil_div(@capacity(height)), kept.round_up(@fragment_size / 4))
    if had == kept + 1 { count += 1 }
  }

  count
}

// Returns false if there isn't room.
pub fn Model.allocate(edit self, length: Size) -> Bool {
  if @cost(length) > @available() { return false }
  @arrays.push([])
  @resize(@arrays.size - 1, length)
}

// The last array takes the place of the one that's freed.
pub fn Model.free(edit self, which: Int) {
  _ = @resize(which, 0)
  _ = @arrays.swap_remove(which)
}

pub fn Model.new_queue(edit self) {
  @queues.push([])
  @release(4)
}

// Returns false if there isn't room.
pub fn Model.append(edit self, which: Int, bytes: [u8]) -> Bool {
  size = @queues[which].size
  extra = @queue_cost(size + bytes.size) - @queue_cost(size)
  if extra > @available() { return false }

  @use(extra)
  @release(4)
  @queues[which].extend(bytes)
  true
}

// One of the fragments that it gives up is released at once.
pub fn Model.drop_front(edit self, which: Int, count: Size) {
  size = @queues[which].size
  @awaiting += @queue_cost(size) - @queue_cost(size - count)
  @release(if @queue_cost(size - count) < @queue_cost(size) { 5 } else { 4 })
  @queues[which].remove_range(0, count)
}

// Returns how many bytes are lost, or none if there isn't room. Its fragments are counted as for a
// plain addition or drop that gave the same length.
pub fn Model.append_to_log(edit self, which: Int, bytes: [u8], limit: Size) -> Int? {
  size = @queues[which].size
  var all = @queues[which] + bytes
  lost = max(all.size - limit, 0)
  all.remove_range(0, lost)
  if all.size < size {
    @drop_front(which, size - all.size)
  } else if not @append(which, all[size..]) {
    return none
  }

  @queues[which] = all
  lost
}

// The last queue takes the place of the one that's freed.
pub fn Model.free_queue(edit self, which: Int) {
  @drop_front(which, @queues[which].size)
  _ = @queues.swap_remove(which)
}

pub fn Model.release(edit self, limit: Int) {
  count = min(limit, @awaiting)
  @awaiting -= count
  @released += count
}
