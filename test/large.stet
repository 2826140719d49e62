// Runs a million items through a feed: scattered pages, then filling every hole, then a refresh
// that deletes half of them. Then it runs as many through a growing source's polls and through
// catching up, rebuilds a feed from the polls, refreshes one by a cutoff in each direction, and
// saves and rebuilds one with few stretches and with many.
//
// Built by `stet build`, it takes about 18 seconds and 300 MB.
import patchwork { Edge, Feed, Item, Page, Range, Request }

const page_size = 50
const page_count = 20_000
const item_count = page_size * page_count

fn items_from(first: Int, count: Int, step: Int = 1) -> List<Item<Int, Text>> {
  List.filled_by(count, index => Item<Int, Text> {
    key: first + index * step,
    value: "item {index}",
  })
}

fn finish_stage(name: Str, is_right: Bool, edit began: MonotonicTime) {
  if not is_right { panic("wrong result after {name}") }
  Console.print("{name}: {Clock.monotonic() - began}")
  began = Clock.monotonic()
}

fn fill_and_refresh() {
  now = Clock.now()
  var feed = Feed<Int, Text>.new(), began = Clock.monotonic()

  // Each page goes in at the front, which is the slowest place.
  for pair in reverse 0..page_count / 2 {
    first = 2 * pair * page_size
    range = Range.inclusive(first, first + page_size - 1)
    feed.add(Page { range, fetched_at: now, items: items_from(first, page_size) })
  }

  finish_stage("adding every other page", feed.holes().size == page_count / 2 + 1, edit began)

  window = Range.inclusive(0, item_count - 1)
  while feed.next_requests(:start, window: window) is [request] {
    :after(last) = request.range.from else panic("each hole follows a page")
    feed.add(request.page(items_from(last + 1, page_size), now, has_more: false, can_grow: true))
  }

  finish_stage("filling the holes", feed.item_count() == item_count, edit began)
  finish_stage("listing the rows", feed.rows().size == item_count + 2, edit began)

  items = items_from(0, item_count / 2, step: 2)
  removed = feed.add(Page { range: window, fetched_at: now + 1s, items })
  finish_stage("deleting half", removed.size == item_count / 2, edit began)
  finish_stage("listing the deleted keys", feed.deleted_keys() == removed, edit began)
}

// A poll that found a page of new items, and no more.
fn poll(index: Int, began: Moment) -> Page<Int, Text> {
  first = index * page_size
  request = Request { range: Range { from: :after(first - 1), to: :end }, direction: :ascending }
  request.page(items_from(first, page_size), began + 1s * index, has_more: false, can_grow: true)
}

fn poll_and_empty() {
  now = Clock.now()
  var feed = Feed<Int, Text>.new(), began = Clock.monotonic()

  // The newest comes first, so each has the whole feed above its end.
  for index in reverse 0..page_count { feed.add(poll(index, now)) }
  finish_stage("adding polls", feed.item_count() == item_count, edit began)

  latest = Request<Int> { range: Range.all(), direction: :descending }
  empty = latest.page(List<Item<Int, Text>>(), now + 24h, has_more: false, can_grow: true)
  finish_stage("emptying the source", feed.add(empty).size == item_count, edit began)
}

// A reader at the bottom fills a hole between each two pages, without polling.
fn catch_up() {
  now = Clock.now()
  var feed = Feed.of(List.filled_by(page_count / 2, pair => poll(2 * pair + 1, now)))
  var began = Clock.monotonic()
  while feed.next_requests(:end, include_end: false) is [request] {
    :after(last) = request.range.to else panic("each hole is below a page")
    items = items_from(last + 1 - page_size, page_size)
    feed.add(request.page(items, now + 24h, has_more: false, can_grow: true))
  }

  finish_stage(
    "catching up",
    feed.item_count() == item_count and feed.holes().size == 1,
    edit began,
  )
}

// An app may have saved every poll, in place of the list from `to_pages`.
fn rebuild() {
  now = Clock.now()
  saved = List.filled_by(page_count, index => poll(index, now))
  var began = Clock.monotonic()
  finish_stage("rebuilding from saved pages", Feed.of(saved).item_count() == item_count, edit began)
}

// Every page is stale, and has a hole or an empty gap after it. Each answer has one page of items.
fn refresh_by_cutoff(position: Edge<Int>, step: Int) {
  now = Clock.now()
  var feed = Feed.of(List.filled_by(page_count, index => {
    items = items_from(index * page_size * step, page_size, step)
    range = Range.inclusive(items[0].key, items[page_size - 1].key)
    Page { range, fetched_at: now + 1s * index, items }
  }))

  cutoff = now + 24h
  var began = Clock.monotonic(), done = 0
  while feed.next_requests(position, include_end: false, cutoff: cutoff) is [request] {
    index = if request.direction == :ascending { done } else { page_count - 1 - done }
    items = items_from(index * page_size * step, page_size, step)
    done += 1
    feed.add(request.page(items, cutoff + 1s * done, has_more: done < page_count, can_grow: true))
  }

  finish_stage(
    "refreshing from {position}, with keys {step} apart",
    done == page_count and feed.item_count() == item_count and feed.stale_ranges(cutoff).is_empty(),
    edit began,
  )
}

// Each page has its own time, and so is a stretch. The lowest is the newest, as after scrolling
// back. One later page is saved after the list, and deletes an item.
fn save_and_rebuild(size: Int) {
  now = Clock.now()
  count = item_count / size
  var feed = Feed<Int, Text>.new()
  for index in 0..count {
    range = Range.inclusive(index * size, index * size + size - 1)
    feed.add(Page { range, fetched_at: now - 1s * index, items: items_from(index * size, size) })
  }

  var began = Clock.monotonic()
  var saved = feed.to_pages()
  saved.push(Page { range: Range.inclusive(0, 0), fetched_at: now + 1s, items: [] })
  rebuilt = Feed.of(saved)
  finish_stage(
    "saving and rebuilding {count} stretches",
    saved.size == count + 1 and rebuilt.item_count() == item_count - 1,
    edit began,
  )
}

fn main() {
  fill_and_refresh()
  poll_and_empty()
  catch_up()
  rebuild()
  for step in [1, 10] {
    refresh_by_cutoff(:start, step)
    refresh_by_cutoff(:end, step)
  }

  for size in [item_count, page_size, 1] { save_and_rebuild(size) }
}
