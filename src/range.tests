const rising_edges: List<Edge<Int>> = [
  :start,
  :before(1),
  :after(1),
  :before(2),
  :after(2),
  :before(4),
  :after(4),
  :end,
]

const nearby_keys = [0, 1, 2, 3, 4, 5]

fn between<K: FeedKey>(take low: K, take high: K) -> Range<K> {
  Range { from: :after(low), to: :before(high) }
}

test "edges are ordered by key, and then by side" {
  for i, edge in rising_edges {
    for j, other in rising_edges { expect edge.precedes(other) == (i < j) }
  }
}

test "an edge's side says whether its key is in the range" {
  expect nearby_keys.filter(key => Range.inclusive(1, 4).has(key)) == [1, 2, 3, 4]
  expect nearby_keys.filter(key => between(1, 4).has(key)) == [2, 3]
  expect nearby_keys.all(key => Range<Int>.all().has(key))
}

test "a range is empty exactly when it has no key" {
  range = Range { from: each(rising_edges), to: each(rising_edges) }
  expect range.is_empty() == not nearby_keys.any(key => range.has(key))
}

test "an intersection has the keys of both ranges" (a: Range<Int>, b: Range<Int>, key: Int) {
  expect a.intersection(b).has(key) == (a.has(key) and b.has(key))
}

test "there's no room beyond a type's lowest and highest keys" {
  expect Range<Int> { from: :start, to: :before(Int.min_value()) }.is_empty()
  expect Range<Int> { from: :after(Int.max_value()), to: :end }.is_empty()
  expect Range<u64> { from: :start, to: :before(0) }.is_empty()
  expect Range<u64> { from: :after(u64.max_value()), to: :end }.is_empty()
  expect Range<Text> { from: :start, to: :before("") }.is_empty()
  expect not between(Int.min_value(), Int.max_value()).is_empty()
}

test "there's no room between neighboring keys" {
  expect between<u64>(7, 8).is_empty() and not between<u64>(7, 9).is_empty()
  expect between<Text>("a", "a\0").is_empty() and not between<Text>("a", "b").is_empty()

  noon = Moment.epoch() + 12h
  expect between(noon, noon + 1us).is_empty() and not between(noon, noon + 1ms).is_empty()
  expect between((noon, 7), (noon, 8)).is_empty()
  expect not between((noon, 7), (noon + 1us, 8)).is_empty()
}
