// Lemmas on counting the fragments that pass a test.

pub spec fn how_many(count: Int, test: fn(Int) -> Bool) -> Int { range_list(0, count).count(test) }

pub spec fn is_distinct(numbers: [Int]) -> Bool {
  every j in 0..numbers.size {
    every i in 0..j { numbers[i] != numbers[j] }
  }
}

// If just the fragments in a list have come to pass the test, the count has grown by its size.
pub proof fn count_grows(
  count: Int,
  before: fn(Int) -> Bool,
  after: fn(Int) -> Bool,
  added: [Int],
) {
  require is_distinct(added), every one in added { 0 <= one < count and not before(one) }
  require every one in 0..count { after(one) == (before(one) or added.has(one)) }

  claim how_many(count, after) == how_many(count, before) + added.size

  count_grows_by_first(count, before, added, added.size)
}

proof fn count_grows_by_first(count: Int, before: fn(Int) -> Bool, added: [Int], done: Int) {
  require is_distinct(added), every one in added { 0 <= one < count and not before(one) }
  require 0 <= done <= added.size
  decreases done

  claim how_many(count, one => before(one) or added[..done].has(one))
    == how_many(count, before) + done

  if done > 0 {
    count_grows_by_first(count, before, added, done - 1)
    count_differs_at(
      range_list(0, count),
      added[done - 1],
      one => before(one) or added[..done].has(one),
      one => before(one) or added[..done - 1].has(one),
    )
  }
}
