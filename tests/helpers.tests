import patchwork { Edge, Feed, FeedKey, Item, Page, Range, Request, Row }

pub fn at(seconds: Int) -> Moment { Moment.from_seconds(seconds) }

// A page of the keys from first to last. Each value says when it was fetched.
pub fn page(first: Int, last: Int, keys: [Int], time: Int = 0) -> Page<Int, Text> {
  items = keys.map(key => Item<Int, Text> { key, value: "{key} at {time}" })
  Page { range: Range.inclusive(first, last), fetched_at: at(time), items }
}

// Adds pages in the order given, and checks that `Feed.of` makes the same feed from them.
pub fn combined<K: FeedKey, V: Owned + Copy + Equal>(pages: [Page<K, V>]) -> Feed<K, V> {
  var feed = Feed<K, V>.new()
  for page in pages { feed.add(page) }
  rebuilt = Feed.of(pages)
  expect rebuilt.rows() == feed.rows() and rebuilt.deleted_keys() == feed.deleted_keys()
  feed
}

pub fn ascending(from: Edge<Int>, to: Edge<Int>) -> Request<Int> {
  Request { range: Range { from, to }, direction: :ascending }
}

pub fn descending(from: Edge<Int>, to: Edge<Int>) -> Request<Int> {
  Request { range: Range { from, to }, direction: :descending }
}

// The request for a source's latest page.
pub const latest = Request<Int> { range: Range.all(), direction: :descending }

// Each value is the time of its answer.
pub fn answer(
  request: Request<Int>,
  keys: [Int],
  time: Int,
  has_more: Bool = false,
) -> Page<Int, Int> {
  request.page(keys.map(key => Item { key, value: time }), at(time), has_more, can_grow: true)
}

// The row for an item from an `answer` at a time.
pub fn item(key: Int, time: Int) -> Row<Int, Int> { :item(Item { key, value: time }) }

pub fn hole_after(key: Int) -> Row<Int, Int> { :hole(Range { from: :after(key), to: :end }) }
