// Answers a feed's requests from a source that stays the same, until there's nothing left to fill
// or refresh. Only a growing source's last hole may stay.
import patchwork { Edge, Feed, FeedKey, Item, Page, Range, Request, Row }
import ./helpers { at }

type Limit = Int where 1 <= it <= 4

type Source<K: FeedKey> { keys: List<K>, limit: Limit, can_grow: Bool, fetch_count: Int = 0 }

fn Source.new(keys: [K], limit: Limit, can_grow: Bool) -> Source<K> {
  Source { keys: Set.of(keys).keys().sorted(), limit, can_grow }
}

fn Source.answer(edit self, request: Request<K>) -> Page<K, Text> {
  // Only the last page on each side of the reader can be short. A growing source's reader also
  // starts with the latest page, or polls the end beside each other request.
  @fetch_count += 1
  expect @fetch_count <= (@keys.size / @limit + 2) * if @can_grow { 2 } else { 1 }

  var found = @keys.filter(key => request.range.has(key))
  if request.direction == :descending { found.reverse() }
  items = found.first_items(@limit).map(key => Item<K, Text> { key, value: "" })
  request.page(items, at(@fetch_count), has_more: found.size > @limit, can_grow: @can_grow)
}

// The source's items, and then a hole from an edge to the end, if there's room for one.
fn Source.rows(self, take hole_from: Edge<K>) -> List<Row<K, Text>> {
  var rows = @keys.map(key => Row<K, Text>.item(Item { key, value: "" }))
  last_hole = Range { from: hole_from, to: :end }
  if not last_hole.is_empty() { rows.push(:hole(last_hole)) }
  rows
}

fn Source.top(self) -> Edge<K> {
  if @keys.last() is some(key) { :after(key) } else { :start }
}

// A reader who's beyond the highest item makes a bounded request for any keys between them and the
// beginning of their hole, and its range is believed.
fn Source.believed_top(self, position: Edge<K>, hole_from: Edge<K>) -> Edge<K> {
  is_beyond = @top().precedes(position)
    and position is not :end
    and not Range { from: hole_from, to: position }.is_empty()
  if is_beyond { position } else { @top() }
}

fn expect_every_hole_to_fill<K: FeedKey>(take source: Source<K>, position: Edge<K>) {
  var feed = Feed<K, Text>.new()
  while feed.next_requests(position) is [request] {
    expect feed.add(source.answer(request)).is_empty()
  }

  expect feed.holes().is_empty() and feed.item_count() == source.keys.size
  expect feed.rows() == source.rows(hole_from: :end)
}

// This is the loop that README.md advises for a growing source.
fn expect_catching_up_to_end<K: FeedKey>(take source: Source<K>, position: Edge<K>) {
  var feed = Feed.of([source.answer(Request { range: Range.all(), direction: :descending })])
  while feed.next_requests(position, include_end: false) is [request] {
    expect feed.add(source.answer(request)).is_empty()
  }

  expect feed.rows() == source.rows(hole_from: source.believed_top(position, source.top()))
}

// A window that stops at the latest page leaves out the last hole too.
fn expect_a_window_to_fill<K: FeedKey>(take source: Source<K>, position: Edge<K>) {
  latest = source.answer(Request { range: Range.all(), direction: :descending })
  window = Range { from: :start, to: latest.range.to }
  var feed = Feed.of([latest])
  while feed.next_requests(position, window: window) is [request] {
    expect feed.add(source.answer(request)).is_empty()
  }

  expect feed.rows() == source.rows(hole_from: source.top())
}

// With no window, the last hole may always be the nearest, so this answers two requests at a time.
fn expect_only_the_last_hole_to_stay<K: FeedKey>(take source: Source<K>, position: Edge<K>) {
  var feed = Feed<K, Text>.new()
  loop {
    before = feed.holes()
    for request in feed.next_requests(position, 2) {
      expect feed.add(source.answer(request)).is_empty()
    }

    if feed.holes() == before { break }
  }

  expect feed.rows() == source.rows(hole_from: source.believed_top(position, :start))
}

// The feed has every other key as an item that has since been deleted, and the rest as edited ones.
// Its page runs to the end or stops at its highest item, whether or not the source can grow now.
fn expect_refreshing_to_end<K: FeedKey>(keys: [K], position: Edge<K>, limit: Limit) {
  all = Set.of(keys).keys().sorted()
  items = all.map(key => Item<K, Text> { key, value: "old" })
  latest = Request<K> { range: Range.all(), direction: :descending }
  for (could_grow, can_grow) in [(false, false), (false, true), (true, true)] {
    var source = Source.new(all.chunks(2).map(pair => pair[0]), limit, can_grow)
    var feed = Feed.of([latest.page(items, at(0), has_more: false, can_grow: could_grow)])
    while feed.next_requests(position, include_end: false, cutoff: at(1)) is [request] {
      feed.add(source.answer(request))
    }

    expect feed.stale_ranges(at(1)).is_empty()
    expect feed.rows().filter(row => row is :item(_)) == source.rows(hole_from: :end)
  }
}

fn expect_holes_to_fill<K: FeedKey>(keys: [K], position: Edge<K>, limit: Limit) {
  expect_every_hole_to_fill(Source.new(keys, limit, can_grow: false), position)
  expect_catching_up_to_end(Source.new(keys, limit, can_grow: true), position)
  expect_a_window_to_fill(Source.new(keys, limit, can_grow: true), position)
  expect_only_the_last_hole_to_stay(Source.new(keys, limit, can_grow: true), position)
  expect_refreshing_to_end(keys, position, limit)
}

test "answering the requests fills the holes, with Int keys" (
  keys: List<Int>,
  position: Edge<Int>,
  limit: Limit,
) {
  expect_holes_to_fill(keys, position, limit)
}

test "answering the requests fills the holes, with u64 keys" (
  keys: List<u64>,
  position: Edge<u64>,
  limit: Limit,
) {
  expect_holes_to_fill(keys, position, limit)
}

test "answering the requests fills the holes, with Text keys" (
  keys: List<Text>,
  position: Edge<Text>,
  limit: Limit,
) {
  expect_holes_to_fill(keys, position, limit)
}

test "answering the requests fills the holes, with Moment keys" (
  keys: List<Moment>,
  position: Edge<Moment>,
  limit: Limit,
) {
  expect_holes_to_fill(keys, position, limit)
}

test "answering the requests fills the holes, with pairs as keys" (
  keys: List<(Moment, Int)>,
  position: Edge<(Moment, Int)>,
  limit: Limit,
) {
  expect_holes_to_fill(keys, position, limit)
}

data Ticket { desk: Bool, number: u8 }
Ticket is Ordered, FeedKey

test "answering the requests fills the holes, with a user's own keys" (
  keys: List<Ticket>,
  position: Edge<Ticket>,
  limit: Limit,
) {
  expect_holes_to_fill(keys, position, limit)
}

// Drawn keys are seldom neighbors, so this tries each subset of a few that are, from each position.
fn expect_each_subset_to_fill<K: FeedKey>(neighbors: [K]) {
  var subsets: List<List<K>> = [[]], positions: List<Edge<K>> = [:start, :end]
  for key in neighbors {
    subsets += subsets.map(subset => subset + [key])
    positions += [:before(key), :after(key)]
  }

  for keys in subsets {
    for position in positions { expect_holes_to_fill(keys, position, limit: 1) }
  }
}

test "answering the requests fills the holes, with Moments a microsecond apart" {
  expect_each_subset_to_fill([0us, 1us, 2us, 4us].map(offset => at(0) + offset))
}

test "answering the requests fills the holes, with pairs that share a time or an id" {
  expect_each_subset_to_fill([(at(0), 1), (at(0), 2), (at(0) + 1us, 2), (at(0) + 1us, 3)])
}

test "answering the requests fills the holes, with a type's lowest and highest keys" {
  expect_each_subset_to_fill<u64>([0, 1, u64.max_value() - 1, u64.max_value()])
}

test "a growing source's last hole is proposed for as long as it's the nearest" {
  var source = Source.new([10, 20, 30], limit: 2, can_grow: true), feed = Feed<Int, Text>.new()
  poll = Request { range: Range { from: :after(30), to: :end }, direction: :descending }
  for _ in 0..3 {
    feed.add(source.answer(feed.next_requests(:end)[0]))
    expect feed.next_requests(:end) == [poll] and feed.status(10) == :unknown
  }
}
