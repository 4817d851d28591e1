// A plain version of the package, written from the spec alone. Each array is an ordinary list, and
// the free space is just a number.

pub data Model { fragment_size: Int, fragment_count: Int, arrays: List<List<u8>> = [] }

fn Model.capacity(self, depth: Int) -> Int { @fragment_size * (@fragment_size / 4).pow(depth) }

pub fn Model.depth(self, length: Int) -> Int {
  var depth = 0
  while @capacity(depth) < length { depth += 1 }
  depth
}

// At each height, an array has as many fragments as it takes to cover its bytes.
pub fn Model.cost(self, length: Int) -> Int {
  var total = 0
  for height in 0..=@depth(length) { total += length.ceil_div(@capacity(height)) }
  total
}

pub fn Model.available(self) -> Int { @fragment_count - @arrays.sum(array => @cost(array.size)) }

// Returns false if there isn't room.
pub fn Model.resize(edit self, which: Int, length: Size) -> Bool {
  if @cost(length) > @available() + @cost(@arrays[which].size) { return false }
  @arrays[which].truncate(length)
  @arrays[which].grow_to(length, 0)
  true
}

// Returns false if there isn't room.
pub fn Model.allocate(edit self, length: Size) -> Bool {
  if @cost(length) > @available() { return false }
  @arrays.push(List.filled(length, u8(0)))
  true
}
