// Compares the package with a slow model, which keeps every page and looks at one key at a time.
import patchwork { Direction, Edge, Feed, FeedKey, Item, Page, Range, Row, Status }
import random
import ./helpers { at, combined }

// Pages use the keys 1 to 8, so that they often overlap. 0 and 9 stand for all the keys beyond.
const every_key = [0, 1, 2, 3, 4, 5, 6, 7, 8, 9]

// The model's edges are numbers: 2k - 1 is just before the key k, and 2k is just after it. The
// start is 0, and the end is 17.
type Mark = Int where 0 <= it <= 17
type Time = Int where 0 <= it <= 4

data Span { a: Mark, b: Mark }
data Fetch { span: Span, time: Time, exists: [Bool; 8], reached_end: Bool }

const everything = Span { a: 0, b: 17 }

fn is_below(mark: Mark, key: Int) -> Bool { mark == 0 or (mark < 2 * key and mark != 17) }

fn Span.covers(self, key: Int) -> Bool { is_below(@a, key) != is_below(@b, key) }

fn Fetch.lists(self, key: Int) -> Bool { 1 <= key <= 8 and @span.covers(key) and @exists[key - 1] }

// A fetch that reached the end also covers the keys above its span that an older fetch covers.
fn Fetch.covers(self, key: Int, fetches: [Fetch]) -> Bool {
  if @span.covers(key) { return true }

  @reached_end
    and is_below(max(@span.a, @span.b), key)
    and fetches.any(other => other.time < @time and other.covers(key, fetches))
}

// An item's value is the index of the fetch that it came from.
fn model_value(fetches: [Fetch], key: Int) -> Int? {
  fetches.find_last_where(fetch => {
    fetch.lists(key)
      and not fetches.any(other => other.time > fetch.time and other.covers(key, fetches))
  })
}

fn model_status(fetches: [Fetch], key: Int) -> Status {
  if not fetches.any(fetch => fetch.covers(key, fetches)) { return :unknown }
  if not fetches.any(fetch => fetch.lists(key)) { return :absent }
  if model_value(fetches, key) is none { :deleted } else { :present }
}

// A row, with a hole given as its keys.
type PlainRow = item(Int, Int) | hole(List<Int>)

fn model_rows(fetches: [Fetch], window: Span) -> List<PlainRow> {
  var rows = List<PlainRow>()
  for key in every_key.filter(key => window.covers(key)) {
    if model_value(fetches, key) is some(value) { rows.push(:item(key, value)) }
    if model_status(fetches, key) != :unknown { continue }
    if edit rows.last() is some(:hole(keys)) and keys.has(key - 1) {
      keys.push(key)
    } else {
      rows.push(:hole([key]))
    }
  }

  rows
}

fn model_time(fetches: [Fetch], key: Int) -> Int? {
  fetches.filter(fetch => fetch.covers(key, fetches)).map(fetch => fetch.time).max()
}

fn is_stale(fetches: [Fetch], key: Int, cutoff: Int) -> Bool {
  model_time(fetches, key) is some(newest) and newest < cutoff
}

// The runs of neighboring keys that pass a test.
fn runs_where(passes: fn(Int) -> Bool) -> List<List<Int>> {
  var runs = List<List<Int>>()
  for key in every_key.filter(passes) {
    if edit runs.last() is some(run) and run.has(key - 1) {
      run.push(key)
    } else {
      runs.push([key])
    }
  }

  runs
}

// The runs of neighboring covered keys that share a fetch time.
fn model_stretches(fetches: [Fetch]) -> List<List<Int>> {
  times = every_key.map(key => model_time(fetches, key))
  [0, 1, 2, 3, 4].flat_map(time => runs_where(key => times[key] == time)).sorted()
}

// Takes a hole's keys on to the end, if they're in the last hole.
fn uncut(fetches: [Fetch], keys: [Int]) -> List<Int> {
  onward = every_key.filter(key => key >= keys[0])
  if onward.all(key => model_status(fetches, key) == :unknown) { onward } else { keys }
}

// Walks away from the reader, one row up and then one row down, noting each hole that it meets.
fn model_requests(fetches: [Fetch], position: Mark, window: Span) -> List<(List<Int>, Direction)> {
  (low, high) = (min(window.a, window.b), max(window.a, window.b))
  nearest = position.clamp(low, high)
  above = model_rows(fetches, Span { a: nearest, b: high })
  below = model_rows(fetches, Span { a: low, b: nearest }).reversed()
  var requests = List<(List<Int>, Direction)>()
  for step in 0..max(above.size, below.size) {
    if above.get(step) is some(:hole(keys)) { requests.push((uncut(fetches, keys), :ascending)) }
    if below.get(step) is some(:hole(keys)) {
      requests.push((if position == 17 { uncut(fetches, keys) } else { keys }, :descending))
    }
  }

  requests
}

// The same with a cutoff. It takes each run of due keys, and counts the rows on the way to it.
fn model_refreshes(
  fetches: [Fetch],
  position: Mark,
  window: Span,
  cutoff: Int,
  include_end: Bool,
) -> List<(List<Int>, Direction)> {
  holes = runs_where(key => model_status(fetches, key) == :unknown)
  last_hole = every_key.filter(key => holes.any(hole => hole.has(key) and hole.has(9)))
  due = every_key.filter(key => holes.any(hole => hole.has(key)) or is_stale(fetches, key, cutoff))
  var requests = List<(Int, List<Int>, Direction)>()
  for direction in Direction.all {
    is_up = direction == :ascending
    side = every_key.filter(key => window.covers(key) and is_below(position, key) == is_up)
    runs = runs_where(key => side.has(key) and due.has(key))
    for run in if is_up { runs } else { runs.reversed() } {
      var keys = run
      if (is_up or position == 17) and run.any(key => last_hole.has(key)) {
        keys = every_key.filter(key => key >= run[0] and (include_end or not last_hole.has(key)))
      }

      if keys.is_empty() { continue }
      way = side.filter(key => if is_up { key < keys[0] } else { key > keys[keys.size - 1] })
      distance = way.count(key => model_value(fetches, key) is not none)
        + holes.count(hole => hole.any(key => way.has(key)))
      requests.push((distance, keys, direction))
    }
  }

  requests.sorted_by(request => request.0).map(((_, keys, direction)) => (keys, direction))
}

// Converts between the model's terms and the package's. It has a real key for each of the model's,
// and a real edge for each mark.
type Scale<K: FeedKey> { keys: List<K>, edges: List<Edge<K>> }

// For keys whose type knows that there's no room between them.
fn Scale.of_neighbors(keys: [K]) -> Scale<K> {
  var edges: List<Edge<K>> = [:start]
  for key in keys[1..9] { edges += [:before(key), :after(key)] }
  Scale { keys, edges: edges + [:end] }
}

// For any keys in order. The model has no gaps, so both marks between two keys get the same edge.
fn Scale.of_spaced(keys: [K]) -> Scale<K> {
  var edges: List<Edge<K>> = [:start]
  for mark in 1..17 {
    low = mark / 2
    edges.push(if low % 3 == 0 { :after(keys[low]) } else { :before(keys[low + 1]) })
  }

  Scale { keys, edges: edges + [:end] }
}

fn Scale.range(self, span: Span) -> Range<K> {
  Range { from: @edges[min(span.a, span.b)], to: @edges[max(span.a, span.b)] }
}

fn Scale.page(self, fetch: Fetch, value: Int) -> Page<K, Int> {
  items = @keys_where(key => fetch.lists(key)).map(key => Item { key, value })
  Page {
    range: @range(fetch.span),
    fetched_at: at(fetch.time),
    items,
    reached_end: fetch.reached_end,
  }
}

fn Scale.pages(self, fetches: [Fetch]) -> List<Page<K, Int>> {
  List.filled_by(fetches.size, index => @page(fetches[index], index))
}

fn Scale.keys_where(self, is_wanted: fn(Int) -> Bool) -> List<K> {
  every_key.filter(is_wanted).map(key => @keys[key])
}

fn Scale.keys_in(self, range: Range<K>) -> List<Int> {
  every_key.filter(key => range.has(@keys[key]))
}

fn Scale.plain_rows(self, rows: [Row<K, Int>]) -> List<PlainRow> {
  rows.map(row => match row {
    :item(item) => PlainRow.item(@keys.find(item.key) else panic("no page listed it"), item.value)
    :hole(range) => PlainRow.hole(@keys_in(range))
  })
}

fn Scale.expect_keys_to_agree(self, fetches: [Fetch]) {
  var feed = Feed<K, Int>.new()
  for index, page in @pages(fetches) {
    removed = feed.add(page)
    so_far = fetches[..index + 1]
    for key, real_key in @keys {
      expect feed.status(real_key) == model_status(so_far, key)
      expect feed.get(real_key) == model_value(so_far, key)
      covering = so_far.filter(fetch => fetch.covers(key, so_far))
      expect feed.fetched_at(real_key) == covering.map(fetch => at(fetch.time)).max()
    }

    deleted = @keys_where(key => model_status(so_far, key) == :deleted)
    were_present = @keys_where(key => model_status(fetches[..index], key) == :present)
    expect feed.deleted_keys() == deleted
    expect removed == deleted.filter(key => were_present.has(key))
    expect feed.item_count() == every_key.count(key => model_status(so_far, key) == :present)
  }
}

fn Scale.expect_rows_to_agree(self, fetches: [Fetch], window: Span) {
  var feed = Feed<K, Int>.new()
  for index, page in @pages(fetches) {
    feed.add(page)
    so_far = fetches[..index + 1]
    expect @plain_rows(feed.rows(@range(window))) == model_rows(so_far, window)
    expect @plain_rows(feed.rows()) == model_rows(so_far, everything)
  }
}

fn Scale.expect_stale_ranges_to_agree(self, fetches: [Fetch], window: Span) {
  feed = combined(@pages(fetches))
  for cutoff in 0..=5 {
    expect feed.stale_ranges(at(cutoff), @range(window)).map(range => @keys_in(range))
      == runs_where(key => window.covers(key) and is_stale(fetches, key, cutoff))
  }
}

fn Scale.expect_order_to_be_ignored(self, fetches: [Fetch], seed: u64) {
  var pages = @pages(fetches), rng = random.new(seed)
  for index in 0..pages.size { pages[index].fetched_at = at(index) }
  in_order = Feed.of(pages)
  rng.shuffle(edit pages)
  shuffled = combined(pages)
  expect shuffled.rows() == in_order.rows() and shuffled.deleted_keys() == in_order.deleted_keys()
}

fn Scale.expect_requests_to_agree(self, fetches: [Fetch], position: Mark, window: Span) {
  var feed = Feed<K, Int>.new()
  for index, page in @pages(fetches) {
    feed.add(page)
    all = model_requests(fetches[..index + 1], position, window)
    for include_end in [true, false] {
      // Only a request that runs to the end has the key 9.
      expected = all.filter(((keys, _)) => include_end or not keys.has(9))
      for count in 0..=expected.size + 1 {
        requests = feed.next_requests(@edges[position], count, @range(window), include_end)
        expect requests.map(request => (@keys_in(request.range), request.direction))
          == expected.first_items(count)
      }
    }
  }
}

fn Scale.expect_refreshes_to_agree(self, fetches: [Fetch], position: Mark, span: Span) {
  feed = Feed.of(@pages(fetches))
  (edge, window) = (@edges[position], @range(span))
  for cutoff in 0..=5 {
    for include_end in [true, false] {
      expected = model_refreshes(fetches, position, span, cutoff, include_end)
      for count in 0..=expected.size + 1 {
        requests = feed.next_requests(edge, count, window, include_end, at(cutoff))
        expect requests.map(request => (@keys_in(request.range), request.direction))
          == expected.first_items(count)

        // With nothing stale, even the edges are the same as without a cutoff.
        if feed.stale_ranges(at(cutoff), window).is_empty() {
          expect requests == feed.next_requests(edge, count, window, include_end)
        }
      }
    }
  }
}

fn Scale.expect_saved_pages_to_agree(self, fetches: [Fetch]) {
  feed = combined(@pages(fetches))
  saved = feed.to_pages()
  for index in 1..saved.size {
    expect not saved[index].range.from.precedes(saved[index - 1].range.to)
  }

  stretches = saved.filter(page => page.range.from != page.range.to)
  expect stretches.map(page => @keys_in(page.range)) == model_stretches(fetches)
  for page in stretches {
    keys = @keys_in(page.range)
    expect page.fetched_at == model_time(fetches, keys[0]).map(time => at(time))
    expect page.items == keys.filter_map(key => {
      model_value(fetches, key).map(value => Item { key: @keys[key], value })
    })
  }

  rebuilt = combined(saved)
  expect rebuilt.rows() == feed.rows() and rebuilt.deleted_keys().is_empty()
  for key in @keys { expect rebuilt.fetched_at(key) == feed.fetched_at(key) }

  // Any other page says where the source ended, and leaving it out would change what becomes of an
  // older page.
  older = [Page<K, Int> { range: Range.all(), fetched_at: at(-1), items: [] }]
  whole = Feed.of(saved + older)
  for index, page in saved {
    if page.range.from != page.range.to { continue }
    without = Feed.of(saved[..index] + saved[index + 1..] + older)
    expect @keys.any(key => without.fetched_at(key) != whole.fetched_at(key))
  }
}

// Saves and rebuilds the feed before each page, however old that page is. The page may also have
// been saved after the list.
fn Scale.expect_restarts_to_be_unnoticed(self, fetches: [Fetch]) {
  var feed = Feed<K, Int>.new(), restarted = Feed<K, Int>.new()
  for page in @pages(fetches) {
    saved = restarted.to_pages()
    restarted = Feed.of(saved)
    expect restarted.add(page) == feed.add(page)
    expect restarted.rows() == feed.rows() and Feed.of(saved + [page]).rows() == feed.rows()
    for key in @keys { expect restarted.fetched_at(key) == feed.fetched_at(key) }
  }
}

// Saves with each moment, and then goes on with just those of the later fetches that keep to it.
fn Scale.expect_moments_to_be_unnoticed(self, fetches: [Fetch]) {
  pages = @pages(fetches)
  for oldest in 0..=5 {
    var feed = Feed.of(pages[..pages.size / 2])
    saved = feed.to_pages(at(oldest))
    expect saved == feed.to_pages().filter(page => {
      page.range.from != page.range.to or page.fetched_at > at(oldest)
    })

    var rebuilt = Feed.of(saved)
    expect rebuilt.rows() == feed.rows()
    for page in pages[pages.size / 2..] {
      if page.fetched_at < at(oldest) { continue }
      expect rebuilt.add(page) == feed.add(page)
      expect rebuilt.rows() == feed.rows()
      for key in @keys { expect rebuilt.fetched_at(key) == feed.fetched_at(key) }
    }
  }
}

test "each key agrees with the model after each page" (fetches: List<Fetch>) {
  Scale.of_neighbors(every_key).expect_keys_to_agree(fetches)
}

test "a window's rows agree with the model" (fetches: List<Fetch>, window: Span) {
  Scale.of_neighbors(every_key).expect_rows_to_agree(fetches, window)
}

test "stale ranges agree with the model" (fetches: List<Fetch>, span: Span) {
  Scale.of_neighbors(every_key).expect_stale_ranges_to_agree(fetches, each(span, everything))
}

test "with distinct times, any order gives the same feed" (fetches: List<Fetch>, seed: u64) {
  Scale.of_neighbors(every_key).expect_order_to_be_ignored(fetches, seed)
}

test "rebuilding gives what adding does, even if times tie" (fetches: List<Fetch>) {
  _ = combined(Scale.of_neighbors(every_key).pages(fetches))
}

test "requests agree with the model" (fetches: List<Fetch>, position: Mark, span: Span) {
  Scale.of_neighbors(every_key).expect_requests_to_agree(fetches, position, each(span, everything))
}

// The model is very slow on a long list, and the tests above already try those.
type FewFetches = List<Fetch> where it.size <= 12

// Long fetches soon cover everything, so some tests also try short ones, which leave many runs.
fn shortened(fetches: [Fetch]) -> List<Fetch> {
  var short = copy fetches
  for edit fetch in short { fetch.span.b = min(fetch.span.a + 1 + fetch.span.b % 4, 17) }
  short
}

test "requests with a cutoff agree with the model" (
  fetches: FewFetches,
  position: Mark,
  span: Span,
) {
  scale = Scale.of_neighbors(every_key)
  tried = each(fetches, shortened(fetches))
  scale.expect_refreshes_to_agree(tried, position, each(span, everything))
}

test "the pages to save agree with the model" (fetches: FewFetches) {
  Scale.of_neighbors(every_key).expect_saved_pages_to_agree(each(fetches, shortened(fetches)))
}

test "restarts make no difference to what later pages do" (fetches: List<Fetch>) {
  Scale.of_neighbors(every_key).expect_restarts_to_be_unnoticed(each(fetches, shortened(fetches)))
}

test "a moment leaves out just the old empty pages, which no later page misses" (
  fetches: FewFetches,
) {
  Scale.of_neighbors(every_key).expect_moments_to_be_unnoticed(each(fetches, shortened(fetches)))
}

data Trial { fetches: FewFetches, window: Span, position: Mark, seed: u64 }

fn Scale.expect_all_to_agree(self, trial: Trial) {
  @expect_keys_to_agree(trial.fetches)
  @expect_rows_to_agree(trial.fetches, trial.window)
  @expect_stale_ranges_to_agree(trial.fetches, trial.window)
  @expect_order_to_be_ignored(trial.fetches, trial.seed)
  @expect_requests_to_agree(trial.fetches, trial.position, trial.window)
  @expect_requests_to_agree(trial.fetches, trial.position, everything)
  @expect_refreshes_to_agree(trial.fetches, trial.position, trial.window)
  @expect_saved_pages_to_agree(trial.fetches)
  @expect_saved_pages_to_agree(shortened(trial.fetches))
  @expect_restarts_to_be_unnoticed(shortened(trial.fetches))
  @expect_moments_to_be_unnoticed(shortened(trial.fetches))
}

test "u64 keys agree with the model, at each end of their type" (trial: Trial, is_high: Bool) {
  first = if is_high { u64.max_value() - 9 } else { 0 }
  Scale.of_neighbors(every_key.map(key => first + u64(key))).expect_all_to_agree(trial)
}

test "text keys agree with the model" (trial: Trial) {
  Scale.of_neighbors(every_key.map(key => "\0".repeat(key))).expect_all_to_agree(trial)
  words: List<Text> = ["", "10", "9", "Z", "a", "a\0", "aa", "b", "z", "é"]
  Scale.of_spaced(words).expect_all_to_agree(trial)
}

test "Moments agree with the model" (trial: Trial) {
  Scale.of_neighbors(every_key.map(key => at(0) + 1us * (key - 5))).expect_all_to_agree(trial)
  Scale.of_spaced(every_key.map(key => at(0) + 2us * key)).expect_all_to_agree(trial)
}

test "pairs agree with the model" (trial: Trial) {
  Scale.of_neighbors(every_key.map(key => (at(0), key))).expect_all_to_agree(trial)
  Scale.of_spaced(every_key.map(key => (at(key / 2), key - key / 2))).expect_all_to_agree(trial)
}

data Seat { row: Int, number: Int }
Seat is Ordered, FeedKey

test "a user's own keys agree with the model" (trial: Trial) {
  seats = every_key.map(key => Seat { row: key / 3, number: key % 3 })
  Scale.of_spaced(seats).expect_all_to_agree(trial)
}
