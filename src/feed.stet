// Combines pages, letting newer ones overrule older ones.
import sorted { Iter, SortedMap }
import ./coverage { Coverage }
import ./keys { FeedKey }
import ./page { Item, Page, PageError }
import ./range { Edge, Range }
import ./request { Request }

// What the pages say about a key.
pub type Status =
  | present  // A page lists it, and no newer page covers it.
  | deleted  // A page listed it, but a newer one covers it and omits it.
  | absent   // It's covered, and no page has ever listed it.
  | unknown  // It's in a hole.

pub type Row<K: FeedKey, V: Owned> = item(Item<K, V>) | hole(Range<K>)

// All that's known about one source, from the pages that have been added so far.
pub type Feed<K: FeedKey, V: Owned> {
  items: SortedMap<K, V>,
  // Every key that a page has listed. Those that aren't in `items` have been deleted.
  seen: Set<K>,
  coverage: Coverage<K>,
}

// Returns a feed that's one hole from start to end.
pub fn Feed.new() -> Feed<K, V> {
  Feed { items: SortedMap.new(), seen: Set(), coverage: Coverage.new() }
}

// Combines pages, which may be in any order. It fails if `add` would refuse any of them.
pub fn Feed.of<K: FeedKey, V: Owned + Copy>(pages: [Page<K, V>]) -> Feed<K, V> fails PageError {
  var feed = Feed<K, V>.new()
  for page in pages { feed.add(page) }
  feed
}

// Adds a page, however old it is, and returns the keys of the items that this removed from the
// feed, in order. A page that's refused changes nothing.
pub fn Feed.add(edit self, take page: Page<K, V>) -> ignorable List<K> fails PageError {
  listed = page.checked_keys()
  Page { range, fetched_at, items } = take page

  removed = @keys_older_than(fetched_at, range).filter(key => not listed.has(key))
  for key in removed { _ = @items.remove(key) }
  for item in take items {
    is_overruled = @coverage.fetched_at(item.key) is some(newest) and newest > fetched_at
    if not is_overruled { _ = @items.put(item.key, item.value) }
  }

  @seen.add_all(listed)
  @coverage.add(range, fetched_at)
  removed
}

// The keys of the items in a range that were last fetched before a time.
fn Feed.keys_older_than(self, time: Moment, range: Range<K>) -> List<K> {
  var older = List<K>()
  for entry in @entries_in(range) {
    if @coverage.fetched_at(entry.key) is some(newest) and newest < time { older.push(entry.key) }
  }

  older
}

fn Feed.entries_in(self, range: Range<K>) -> Iter<K, V> {
  from self

  all = @items.iter()
  above = match range.from {
    :start => all
    :before(key) => all.at_least(key)
    :after(key) => all.greater_than(key)
    :end => @no_entries()
  }

  match range.to {
    :start => @no_entries()
    :before(key) => above.less_than(key)
    :after(key) => above.at_most(key)
    :end => above
  }
}

fn Feed.no_entries(self) -> Iter<K, V> {
  if @items.first() is some(first) { @items.iter().less_than(first.key) } else { @items.iter() }
}

// The number of items that are present.
pub fn Feed.item_count(self) -> Int { @items.size }

// The value of an item that's present. If there's none, `status` says why.
pub fn Feed.get(self, key: K) -> read V? { @items.get(key) }

pub fn Feed.status(self, key: K) -> Status {
  if @items.has(key) { return :present }
  if @seen.has(key) { return :deleted }
  if @fetched_at(key) is none { :unknown } else { :absent }
}

// The time of the newest page that covers the key, or none if it's in a hole.
pub fn Feed.fetched_at(self, key: K) -> Moment? { @coverage.fetched_at(key) }

// Every key whose status is `:deleted`, in order.
pub fn Feed.deleted_keys(self) -> List<K> {
  @seen.keys().filter(key => not @items.has(key)).sorted()
}

// The ranges that no page covers, in key order and cut to fit the window.
pub fn Feed.holes(self, window: Range<K> = Range.all()) -> List<Range<K>> {
  @coverage.holes(window)
}

// The items and holes of a window as one list, in key order. The items are copies, so ask a large
// feed only for the part that's shown.
pub fn Feed.rows<K: FeedKey, V: Owned + Copy>(
  self,
  window: Range<K> = Range.all(),
) -> List<Row<K, V>> {
  holes = @holes(window)
  var rows = List<Row<K, V>>(), next_hole = 0
  for entry in @entries_in(window) {
    while next_hole < holes.size and holes[next_hole].to.is_below(entry.key) {
      rows.push(:hole(holes[next_hole]))
      next_hole += 1
    }

    rows.push(:item(Item { key: entry.key, value: entry.value }))
  }

  for hole in holes[next_hole..] { rows.push(:hole(hole)) }
  rows
}

// Proposes up to `count` requests for the holes nearest a reading position, nearest first. Each
// begins at its hole's edge on the reader's side. A hole that the reader is inside gets one request
// in each direction.
//
// A hole's distance is the number of rows on the way to it, and in a tie the higher one is first.
// Holes are cut to fit the window, which can leave out the lasting hole at a growing source's end.
pub fn Feed.next_requests(
  self,
  position: Edge<K>,
  count: Size = 1,
  window: Range<K> = Range.all(),
) -> List<Request<K>> {
  above = @holes(Range { from: position, to: :end }.intersection(window))
  below = @holes(Range { from: :start, to: position }.intersection(window)).reversed()

  var candidates = List<Candidate<K>>()
  for holes_passed, hole in above.first_items(count) {
    distance = holes_passed + @entries_in(Range { from: position, to: hole.from }).count()
    candidates.push(Candidate { distance, request: Request { range: hole, direction: :ascending } })
  }

  for holes_passed, hole in below.first_items(count) {
    distance = holes_passed + @entries_in(Range { from: hole.to, to: position }).count()
    candidates.push(Candidate {
      distance,
      request: Request { range: hole, direction: :descending },
    })
  }

  candidates.sort_by(candidate => candidate.distance)
  candidates.first_items(count).map(candidate => candidate.request)
}

type Candidate<K: FeedKey> { distance: Int, request: Request<K> }
