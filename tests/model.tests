// Compares the package with a slow model, which keeps every page and looks at one key at a time.
import patchwork { Direction, Edge, Feed, Item, Page, Range, Row, Status }
import random
import ./helpers { at }

// Pages use the keys 1 to 8, so that they often overlap. 0 and 9 stand for all the keys beyond.
const every_key = [0, 1, 2, 3, 4, 5, 6, 7, 8, 9]

// The model's edges are numbers: 2k - 1 is just before the key k, and 2k is just after it. The
// start is 0, and the end is 17.
type Mark = Int where 0 <= it <= 17
type Time = Int where 0 <= it <= 4

data Span { a: Mark, b: Mark }
data Fetch { span: Span, time: Time, exists: [Bool; 8], reached_end: Bool }

const everything = Span { a: 0, b: 17 }

fn is_below(mark: Mark, key: Int) -> Bool { mark == 0 or (mark < 2 * key and mark != 17) }

fn Span.covers(self, key: Int) -> Bool { is_below(@a, key) != is_below(@b, key) }

fn Fetch.lists(self, key: Int) -> Bool { 1 <= key <= 8 and @span.covers(key) and @exists[key - 1] }

// A fetch that reached the end also covers the keys above its span that an older fetch covers.
fn Fetch.covers(self, key: Int, fetches: [Fetch]) -> Bool {
  if @span.covers(key) { return true }

  @reached_end
    and is_below(max(@span.a, @span.b), key)
    and fetches.any(other => other.time < @time and other.covers(key, fetches))
}

// An item's value is the index of the fetch that it came from.
fn model_value(fetches: [Fetch], key: Int) -> Int? {
  fetches.find_last_where(fetch => {
    fetch.lists(key)
      and not fetches.any(other => other.time > fetch.time and other.covers(key, fetches))
  })
}

fn model_status(fetches: [Fetch], key: Int) -> Status {
  if not fetches.any(fetch => fetch.covers(key, fetches)) { return :unknown }
  if not fetches.any(fetch => fetch.lists(key)) { return :absent }
  if model_value(fetches, key) is none { :deleted } else { :present }
}

// A row, with a hole given as its keys.
type PlainRow = item(Int, Int) | hole(List<Int>)

fn model_rows(fetches: [Fetch], window: Span) -> List<PlainRow> {
  var rows = List<PlainRow>()
  for key in every_key.filter(key => window.covers(key)) {
    if model_value(fetches, key) is some(value) { rows.push(:item(key, value)) }
    if model_status(fetches, key) != :unknown { continue }
    if edit rows.last() is some(:hole(keys)) and keys.has(key - 1) {
      keys.push(key)
    } else {
      rows.push(:hole([key]))
    }
  }

  rows
}

// Walks away from the reader, one row up and then one row down, noting each hole that it meets.
fn model_requests(fetches: [Fetch], position: Mark, window: Span) -> List<(List<Int>, Direction)> {
  (low, high) = (min(window.a, window.b), max(window.a, window.b))
  nearest = position.clamp(low, high)
  above = model_rows(fetches, Span { a: nearest, b: high })
  below = model_rows(fetches, Span { a: low, b: nearest }).reversed()
  var requests = List<(List<Int>, Direction)>()
  for step in 0..max(above.size, below.size) {
    if above.get(step) is some(:hole(keys)) { requests.push((keys, :ascending)) }
    if below.get(step) is some(:hole(keys)) { requests.push((keys, :descending)) }
  }

  requests
}

// These convert between the model's terms and the package's.

fn edge_of(mark: Int) -> Edge<Int> {
  if mark == 0 { return :start }
  if mark == 17 { return :end }
  if mark % 2 == 1 { :before((mark + 1) / 2) } else { :after(mark / 2) }
}

fn Span.range(self) -> Range<Int> {
  Range { from: edge_of(min(@a, @b)), to: edge_of(max(@a, @b)) }
}

fn Fetch.page(self, value: Int) -> Page<Int, Int> {
  items = every_key.filter(key => @lists(key)).map(key => Item { key, value })
  Page { range: @span.range(), fetched_at: at(@time), items, reached_end: @reached_end }
}

fn pages_of(fetches: [Fetch]) -> List<Page<Int, Int>> {
  List.filled_by(fetches.size, index => fetches[index].page(index))
}

fn keys_in(range: Range<Int>) -> List<Int> { every_key.filter(key => range.has(key)) }

fn plain_row(row: Row<Int, Int>) -> PlainRow {
  match row {
    :item(item) => :item(item.key, item.value)
    :hole(range) => :hole(keys_in(range))
  }
}

test "each key agrees with the model after each page" (fetches: List<Fetch>) {
  var feed = Feed<Int, Int>.new()
  for index, page in pages_of(fetches) {
    removed = feed.add(page)
    so_far = fetches[..index + 1]
    for key in every_key {
      expect feed.status(key) == model_status(so_far, key)
      expect feed.get(key) == model_value(so_far, key)
      covering = so_far.filter(fetch => fetch.covers(key, so_far))
      expect feed.fetched_at(key) == covering.map(fetch => at(fetch.time)).max()
    }

    deleted = every_key.filter(key => model_status(so_far, key) == :deleted)
    expect feed.deleted_keys() == deleted
    expect removed == deleted.filter(key => model_status(fetches[..index], key) == :present)
    expect feed.item_count() == every_key.count(key => model_status(so_far, key) == :present)
  }
}

test "a window's rows agree with the model" (fetches: List<Fetch>, window: Span) {
  var feed = Feed<Int, Int>.new()
  for index, page in pages_of(fetches) {
    feed.add(page)
    so_far = fetches[..index + 1]
    expect feed.rows(window.range()).map(plain_row) == model_rows(so_far, window)
    expect feed.rows().map(plain_row) == model_rows(so_far, everything)
  }
}

test "with distinct times, any order gives the same feed" (fetches: List<Fetch>, seed: u64) {
  var pages = pages_of(fetches), rng = random.new(seed)
  for index in 0..pages.size { pages[index].fetched_at = at(index) }
  in_order = Feed.of(pages)
  rng.shuffle(edit pages)
  shuffled = Feed.of(pages)
  expect shuffled.rows() == in_order.rows() and shuffled.deleted_keys() == in_order.deleted_keys()
}

test "requests agree with the model" (fetches: List<Fetch>, position: Mark, span: Span) {
  window = each(span, everything)
  var feed = Feed<Int, Int>.new()
  for index, page in pages_of(fetches) {
    feed.add(page)
    expected = model_requests(fetches[..index + 1], position, window)
    for count in 0..=expected.size + 1 {
      requests = feed.next_requests(edge_of(position), count, window.range())
      expect requests.map(request => (keys_in(request.range), request.direction))
        == expected.first_items(count)
    }
  }
}
