// The rules in SPEC.md and NOTES.md, as laws about any pages. Users cannot import this file.
import ./patchwork { Edge, Feed, FeedKey, Item, Page, PageError, Range, Request }
import ./src/feed as feeds {
  Query, a_due_key_is_wanted, a_request_overlaps_no_page, a_request_stops_below_the_last_hole,
  is_in_last_hole, is_present_if_a_newest_page_lists, rebuilding_loses_nothing, reflections_agree,
  reflects_in_any_order, reflects_one_more, same_rows, when_a_request_runs_to_the_end,
}

// This is what "covers" means in every other claim, so it's stated by the keys' own order.
pub proof fn a_range_has_the_keys_between_its_edges<K: FeedKey>(range: Range<K>, key: K) {
  claim range.has(key)
    == ((range.from is :start
        or (range.from is :before(first) and first <= key)
        or (range.from is :after(low) and low < key))
      and (range.to is :end
        or (range.to is :after(last) and key <= last)
        or (range.to is :before(high) and key < high)))
}

// Pages that meet at an edge neither share a key nor miss one.
pub proof fn an_edge_divides_the_keys<K: FeedKey>(edge: Edge<K>, key: K) {
  claim Range { from: edge, to: :end }.has(key) == edge.is_below(key)
  claim Range { from: :start, to: edge }.has(key) != edge.is_below(key)
}

pub proof fn a_range_with_a_key_is_not_backward<K: FeedKey>(range: Range<K>, key: K) {
  require range.has(key)
  claim range.from.precedes(range.to) and not range.to.precedes(range.from)
}

// `FeedKey`'s claims would let a type never call a gap empty. Int always does, so each of its
// holes has a key.
pub proof fn a_range_with_no_int_is_empty(range: Range<Int>) {
  claim range.is_empty() == not any key: Int { range.has(key) }

  prove range.is_empty() or range.has(match range.from {
    :before(first) => first
    :after(low) if low < Int.max_value() => low + 1
    else => Int.min_value()
  })
}

pub proof fn only_a_newer_page_deletes<K: FeedKey, V: Owned + Copy>(
  pages: [Page<K, V>],
  index: Int,
  key: K,
) {
  require 0 <= index < pages.size, pages[index].lists(key)
  claim if Feed.of(pages) returns feed {
    feed.status(key) == :present
      or (feed.status(key) == :deleted and any page in pages {
        page.fetched_at > pages[index].fetched_at
          and page.covers(key, pages)
          and not page.lists(key)
      })
  }

  if Feed.of(pages) returns feed {
    a_key_has_the_time_of_its_newest_page(pages, key)
    is_present_if_a_newest_page_lists(feed, pages, key)
    prove pages[index].covers(key, pages) and pages[index].range.has(key)
  }
}

pub proof fn holes_are_what_no_page_covers<K: FeedKey, V: Owned + Copy>(
  pages: [Page<K, V>],
  key: K,
) {
  claim if Feed.of(pages) returns feed {
    feed.holes().any(hole => hole.has(key)) == not pages.any(page => page.range.has(key))
  }
}

pub proof fn a_key_has_the_time_of_its_newest_page<K: FeedKey, V: Owned + Copy>(
  pages: [Page<K, V>],
  key: K,
) {
  claim if Feed.of(pages) returns feed {
    if feed.fetched_at(key) is some(newest) {
      (any page in pages { page.covers(key, pages) and page.fetched_at == newest })
        and not any page in pages { page.covers(key, pages) and page.fetched_at > newest }
    } else {
      not any page in pages { page.covers(key, pages) }
    }
  }
}

// What a reader sees at a key, in terms of the pages alone.
pub proof fn rows_show_what_the_newest_pages_say<K: FeedKey, V: Owned + Copy>(
  pages: [Page<K, V>],
  window: Range<K>,
  key: K,
) {
  claim if Feed.of(pages) returns feed and feed.rows(window) returns rows {
    (any row in rows { row is :item(item) and item.key == key })
      == (window.has(key) and any page in pages { page.lists(key) and page.is_newest(key, pages) })
  }

  claim if Feed.of(pages) returns feed and feed.rows(window) returns rows {
    every row in rows {
      if row is :item(item) and item.key == key {
        any page in pages { page.gives(key, item.value) and page.is_newest(key, pages) }
      }
    }
  }

  claim if Feed.of(pages) returns feed and feed.rows(window) returns rows {
    (any row in rows { row is :hole(hole) and hole.has(key) })
      == (window.has(key) and not any page in pages { page.range.has(key) })
  }
}

pub proof fn order_makes_no_difference<K: FeedKey, V: Owned + Copy>(
  pages: [Page<K, V>],
  shuffled: [Page<K, V>],
  key: K,
) {
  require is_permutation(pages, shuffled)
  require every i in 0..pages.size {
    every j in 0..i { pages[i].fetched_at != pages[j].fetched_at }
  }

  claim if Feed.of(pages) returns feed {
    if Feed.of(shuffled) returns other {
      feed.status(key) == other.status(key)
        and feed.fetched_at(key) == other.fetched_at(key)
        and identical(feed.get(key), other.get(key))
    }
  }

  if Feed.of(pages) returns feed and Feed.of(shuffled) returns other {
    reflects_in_any_order(other, shuffled, pages, key)
    reflections_agree(feed, other, pages, key)
  }
}

// The two lists are the same row for row, down to the edges of their holes.
pub proof fn order_makes_no_difference_to_the_rows<K: FeedKey, V: Owned + Copy>(
  pages: [Page<K, V>],
  shuffled: [Page<K, V>],
  window: Range<K>,
) {
  require is_permutation(pages, shuffled)
  require every i in 0..pages.size {
    every j in 0..i { pages[i].fetched_at != pages[j].fetched_at }
  }

  claim if Feed.of(pages) returns feed and Feed.of(shuffled) returns other {
    if feed.rows(window) returns rows and other.rows(window) returns other_rows {
      identical(rows, other_rows)
    }
  }

  if Feed.of(pages) returns feed and Feed.of(shuffled) returns other {
    prove every key: K { identical(feed.get(key), other.get(key)) } by {
      order_makes_no_difference(pages, shuffled, key)
    }

    same_rows(feed, other, window)
  }
}

// Rebuilds a feed from the first few pages, and adds the rest one at a time, in the order given.
pub fn added_in_turn<K: FeedKey, V: Owned + Copy>(
  pages: [Page<K, V>],
  saved_count: Size,
) -> Feed<K, V> fails PageError {
  require saved_count <= pages.size
  claim succeeds == every page in pages { page.is_consistent() }
  claim if succeeds {
    result.has_edges_of(pages) and every key: K { result.reflects(pages, key) }
  }

  var feed = Feed.of(pages[..saved_count])
  for index in saved_count..pages.size {
    invariant every done in pages[..index] { done.is_consistent() }
    invariant every key: K { feed.reflects(pages[..index], key) }

    spec before = feed
    feed.add(pages[index])
    prove every key: K { feed.reflects(pages[..index + 1], key) } by {
      reflects_one_more(before, feed, pages, index, key)
    }
  }

  feed
}

// The other laws speak of `Feed.of`. This and the next carry them over to `add`.
pub proof fn adding_pages_is_like_combining_them<K: FeedKey, V: Owned + Copy>(
  pages: [Page<K, V>],
  saved_count: Size,
  key: K,
) {
  require saved_count <= pages.size
  claim if Feed.of(pages) returns feed and added_in_turn(pages, saved_count) returns added {
    added.status(key) == feed.status(key) and added.fetched_at(key) == feed.fetched_at(key)
  }

  claim if added_in_turn(pages, saved_count) returns added and added.get(key) is some(value) {
    any page in pages { page.gives(key, value) and page.is_newest(key, pages) }
  }

  if Feed.of(pages) returns feed and added_in_turn(pages, saved_count) returns added {
    reflections_agree(feed, added, pages, key)
  }
}

pub proof fn adding_pages_gives_the_same_rows<K: FeedKey, V: Owned + Copy>(
  pages: [Page<K, V>],
  saved_count: Size,
  window: Range<K>,
) {
  require saved_count <= pages.size
  require every i in 0..pages.size {
    every j in 0..i { pages[i].fetched_at != pages[j].fetched_at }
  }

  claim if Feed.of(pages) returns feed and added_in_turn(pages, saved_count) returns added {
    if feed.rows(window) returns rows and added.rows(window) returns added_rows {
      identical(rows, added_rows)
    }
  }

  if Feed.of(pages) returns feed and added_in_turn(pages, saved_count) returns added {
    prove every key: K { identical(feed.get(key), added.get(key)) } by {
      reflections_agree(feed, added, pages, key)
    }

    same_rows(feed, added, window)
  }
}

// Once an answer has gone past a key without listing it, no older page's item is shown there. That
// includes the keys above its highest item, if it reached the source's end.
pub proof fn an_omitted_item_is_not_shown<K: FeedKey, V: Owned + Copy>(
  request: Request<K>,
  items: List<Item<K, V>>,
  time: Moment,
  has_more: Bool,
  can_grow: Bool,
  pages: [Page<K, V>],
  key: K,
) {
  require request.answer_reaches(key, items, has_more)
  require every page in pages {
    if page.lists(key) { page.fetched_at < time }
  }

  claim if request.page(items, time, has_more, can_grow) returns answer {
    if (any page in pages { identical(page, answer) }) and Feed.of(pages) returns feed {
      feed.status(key) != :present
    }
  }

  if Feed.of(pages) returns feed { is_present_if_a_newest_page_lists(feed, pages, key) }
}

// An answer to a proposed request is never refused, if its items are from the request's range.
pub proof fn a_proper_answer_is_accepted<K: FeedKey, V: Owned + Copy>(
  feed: Feed<K, V>,
  position: Edge<K>,
  count: Size,
  window: Range<K>,
  include_end: Bool,
  cutoff: Moment?,
  request: Request<K>,
  items: List<Item<K, V>>,
  time: Moment,
  has_more: Bool,
  can_grow: Bool,
) {
  require not (has_more and items.is_empty())
  require every i, item in items {
    request.range.has(item.key) and every j in 0..i { items[j].key != item.key }
  }

  claim if feed.next_requests(position, count, window, include_end, cutoff) returns requests
      and requests.has(request) {
    request.page(items, time, has_more, can_grow).is_consistent()
  }
}

// The one exception is the hole above a growing source's highest item, where new ones will arrive.
pub proof fn an_answer_fills_the_holes_that_it_reaches<K: FeedKey, V: Owned + Copy>(
  request: Request<K>,
  items: List<Item<K, V>>,
  time: Moment,
  has_more: Bool,
  can_grow: Bool,
  pages: [Page<K, V>],
  key: K,
) {
  require request.answer_reaches(key, items, has_more)
  require not (can_grow and request.range.to is :end and every item in items { item.key < key })
  claim if request.page(items, time, has_more, can_grow) returns answer {
    if (any page in pages { identical(page, answer) }) and Feed.of(pages) returns feed {
      not feed.holes().any(hole => hole.has(key))
    }
  }

  holes_are_what_no_page_covers(pages, key)
}

// A slow answer neither deletes a later message nor undoes a later edit. If a page that's newer
// than a fetch lists a key, its status is what it would be without that fetch.
pub proof fn a_fetch_never_changes_a_later_message<K: FeedKey, V: Owned + Copy>(
  pages: [Page<K, V>],
  index: Int,
  others: [Page<K, V>],
  key: K,
) {
  require 0 <= index < pages.size, identical(others, pages.without(index))
  require any page in others {
    page.lists(key) and page.fetched_at > pages[index].fetched_at
  }

  claim if Feed.of(pages) returns feed and Feed.of(others) returns without {
    feed.status(key) == without.status(key) and feed.fetched_at(key) == without.fetched_at(key)
  }

  claim if Feed.of(pages) returns feed and feed.get(key) is some(value) {
    any page in pages {
      page.gives(key, value) and page.fetched_at > pages[index].fetched_at
    }
  }

  if Feed.of(pages) returns feed and Feed.of(others) returns without {
    prove feed.fetched_at(key) == without.fetched_at(key)
    is_present_if_a_newest_page_lists(feed, pages, key)
    is_present_if_a_newest_page_lists(without, others, key)

    prove (feed.get(key) is none) == (without.get(key) is none)
  }
}

// A later message's key is above all of the answer's items. If no other page's range has that key,
// it's in a hole.
pub proof fn a_fetch_never_hides_a_later_message<K: FeedKey, V: Owned + Copy>(
  request: Request<K>,
  items: List<Item<K, V>>,
  time: Moment,
  has_more: Bool,
  pages: [Page<K, V>],
  key: K,
) {
  require every item in items { item.key < key }
  require leaves_room_for(request.range.to, key)
  claim if request.page(items, time, has_more, can_grow: true) returns answer {
    if (every page in pages { identical(page, answer) or not page.range.has(key) })
        and Feed.of(pages) returns feed {
      feed.holes().any(hole => hole.has(key))
    }
  }
}

// Which requests run to the end without a cutoff, in terms of the pages alone. One that has a page
// above it stops short of that page.
pub proof fn only_the_last_hole_is_fetched_to_the_end<K: FeedKey, V: Owned + Copy>(
  pages: [Page<K, V>],
  position: Edge<K>,
  count: Size,
  window: Range<K>,
  include_end: Bool,
  request: Request<K>,
) {
  claim if Feed.of(pages) returns feed
      and feed.next_requests(position, count, window, include_end) returns requests
      and requests.has(request) {
    every page in pages {
      page.range.is_empty()
        or not request.range.from.precedes(page.range.to)
        or not page.range.from.precedes(request.range.to)
    }
  }

  claim if Feed.of(pages) returns feed
      and feed.next_requests(position, count, window, include_end) returns requests
      and requests.has(request) {
    (request.range.to is :end)
      == (is_in_last_hole(request, pages) and (request.direction == :ascending or position is :end))
  }

  if Feed.of(pages) returns feed
      and feed.next_requests(position, count, window, include_end) returns requests
      and requests.has(request) {
    spec query = Query { position, window, include_end }
    when_a_request_runs_to_the_end(feed, pages, request, query)
    a_request_overlaps_no_page(feed, pages, request, query)
  }
}

// Whatever the window and cutoff, the feed proposes no bound above a later message unless the
// reader is up there, and the answer's page keeps that true for the next request.
pub proof fn following_requests_never_hides_a_later_message<K: FeedKey, V: Owned + Copy>(
  pages: [Page<K, V>],
  position: Edge<K>,
  count: Size,
  window: Range<K>,
  include_end: Bool,
  cutoff: Moment?,
  request: Request<K>,
  items: List<Item<K, V>>,
  time: Moment,
  has_more: Bool,
  key: K,
) {
  require every page in pages { stops_below(page.range, key) }
  require leaves_room_for(position, key)
  require every item in items { item.key < key }
  claim if Feed.of(pages) returns feed
      and feed.next_requests(position, count, window, include_end, cutoff) returns requests {
    if requests.has(request)
        and request.page(items, time, has_more, can_grow: true) returns answer {
      leaves_room_for(request.range.to, key) and stops_below(answer.range, key)
    }
  }

  if Feed.of(pages) returns feed
      and feed.next_requests(position, count, window, include_end, cutoff) returns requests
      and requests.has(request) {
    spec query = Query { position, window, include_end, cutoff }
    a_request_stops_below_the_last_hole(feed, pages, request, query, key)
  }
}

// No request asks for a key that a page has covered at the cutoff or since.
pub proof fn a_fresh_key_is_never_requested<K: FeedKey, V: Owned + Copy>(
  pages: [Page<K, V>],
  position: Edge<K>,
  count: Size,
  window: Range<K>,
  include_end: Bool,
  cutoff: Moment,
  key: K,
) {
  require any page in pages { page.covers(key, pages) and page.fetched_at >= cutoff }
  claim if Feed.of(pages) returns feed
      and feed.next_requests(position, count, window, include_end, cutoff) returns requests {
    every request in requests { not request.range.has(key) }
  }

  a_key_has_the_time_of_its_newest_page(pages, key)
}

// A stale key is asked for, or else `count` requests are nearer than the one that would have it.
pub proof fn no_stale_key_is_overlooked<K: FeedKey, V: Owned + Copy>(
  feed: Feed<K, V>,
  position: Edge<K>,
  count: Size,
  window: Range<K>,
  include_end: Bool,
  cutoff: Moment,
  key: K,
) {
  require window.has(key), feed.fetched_at(key) is some(time) and time < cutoff
  claim if feed.next_requests(position, count, window, include_end, cutoff) returns requests {
    (any request in requests { request.range.has(key) })
      or (requests.size == count and any other: Request<K> {
        other.range.has(key)
          and feed.is_wanted_with(other, position, window, include_end, cutoff)
          and every request in requests { feed.is_nearer(request, other, position, window) }
      })
  }

  if feed.next_requests(position, count, window, include_end, cutoff) returns _ {
    a_due_key_is_wanted(feed, key, Query { position, window, include_end, cutoff })
  }
}

// With any cutoff, a request that has a key above every page runs to the end, if it's ascending or
// the reader is at the end. With `include_end: false`, there's no such request.
pub proof fn a_run_into_the_last_hole_is_fetched_to_the_end<K: FeedKey, V: Owned + Copy>(
  pages: [Page<K, V>],
  position: Edge<K>,
  count: Size,
  window: Range<K>,
  include_end: Bool,
  cutoff: Moment?,
  request: Request<K>,
  key: K,
) {
  require every page in pages { stops_below(page.range, key) }
  require request.range.has(key), request.direction == :ascending or position is :end
  claim if Feed.of(pages) returns feed
      and feed.next_requests(position, count, window, include_end, cutoff) returns requests
      and requests.has(request) {
    include_end and request.range.to is :end
  }

  if Feed.of(pages) returns feed
      and feed.next_requests(position, count, window, include_end, cutoff) returns requests
      and requests.has(request) {
    spec query = Query { position, window, include_end, cutoff }
    a_request_stops_below_the_last_hole(feed, pages, request, query, key)
  }
}

// An answer that's dated at the cutoff or later leaves nothing stale as far as it got. That
// includes the keys above its highest item, if it reached the source's end.
pub proof fn an_answer_refreshes_the_keys_that_it_reaches<K: FeedKey, V: Owned + Copy>(
  request: Request<K>,
  items: List<Item<K, V>>,
  time: Moment,
  has_more: Bool,
  can_grow: Bool,
  pages: [Page<K, V>],
  cutoff: Moment,
  key: K,
) {
  require request.answer_reaches(key, items, has_more), time >= cutoff
  claim if request.page(items, time, has_more, can_grow) returns answer {
    if (any page in pages { identical(page, answer) }) and Feed.of(pages) returns feed {
      not feed.is_stale(key, cutoff)
    }
  }
}

// The saved pages are accepted, and make a feed that shows the same. It has no deleted keys.
pub proof fn a_rebuilt_feed_shows_the_same<K: FeedKey, V: Owned + Copy>(
  feed: Feed<K, V>,
  oldest_to_come: Moment?,
  key: K,
) {
  claim if feed.to_pages(oldest_to_come) returns saved {
    every page in saved { page.is_consistent() }
  }

  claim if feed.to_pages(oldest_to_come) returns saved and Feed.of(saved) returns rebuilt {
    identical(rebuilt.get(key), feed.get(key))
      and rebuilt.fetched_at(key) == feed.fetched_at(key)
      and rebuilt.status(key)
        == if feed.status(key) == :deleted { :absent } else { feed.status(key) }
  }

  claim if feed.to_pages(oldest_to_come) returns saved and Feed.of(saved) returns rebuilt {
    rebuilt.holes().any(hole => hole.has(key)) == feed.holes().any(hole => hole.has(key))
  }

  if feed.to_pages(oldest_to_come) returns saved and Feed.of(saved) returns rebuilt {
    rebuilding_loses_nothing(feed, saved, rebuilt, key, oldest_to_come)
  }
}

// Each saved item is one that a newest page lists, with that page's value. So no deleted item or
// overruled value is saved.
pub proof fn nothing_overruled_is_saved<K: FeedKey, V: Owned + Copy>(
  pages: [Page<K, V>],
  oldest_to_come: Moment?,
  index: Int,
  key: K,
  value: V,
) {
  claim if Feed.of(pages) returns feed and feed.to_pages(oldest_to_come) returns saved {
    if 0 <= index < saved.size and saved[index].gives(key, value) {
      any page in pages { page.gives(key, value) and page.is_newest(key, pages) }
    }
  }
}

// A moment takes out the pages that have no keys and aren't newer than it, and changes nothing
// else.
pub proof fn a_moment_leaves_out_only_old_empty_pages<K: FeedKey, V: Owned + Copy>(
  feed: Feed<K, V>,
  oldest: Moment,
) {
  claim if feed.to_pages() returns all and feed.to_pages(oldest) returns fewer {
    identical(fewer, all.filter(page => not page.range.is_empty() or page.fetched_at > oldest))
  }
}

// Adds the same pages to a feed and to one that's rebuilt from what it saved. A restart never lets
// a late page undo an edit or bring back a deleted item, unless it's older than was promised.
pub fn carried_on<K: FeedKey, V: Owned + Copy>(
  feed: Feed<K, V>,
  oldest_to_come: Moment?,
  later: [Page<K, V>],
) -> (Feed<K, V>, Feed<K, V>) fails PageError {
  spec is_promise_kept = oldest_to_come is not some(oldest)
    or every page in later { page.fetched_at >= oldest }
  claim succeeds == every page in later { page.is_consistent() }
  claim if succeeds and is_promise_kept {
    every key: K {
      identical(result.0.get(key), result.1.get(key))
        and result.0.fetched_at(key) == result.1.fetched_at(key)
    }
  }

  saved = feed.to_pages(oldest_to_come)
  var kept = copy feed, rebuilt = Feed.of(saved)
  prove every key: K { rebuilt.stands_in_for(kept, key, oldest_to_come) } by {
    rebuilding_loses_nothing(feed, saved, rebuilt, key, oldest_to_come)
  }

  for index, page in later {
    invariant every done in later[..index] { done.is_consistent() }
    invariant if is_promise_kept {
      every key: K { rebuilt.stands_in_for(kept, key, oldest_to_come) }
    }

    kept.add(page)
    rebuilt.add(page)
  }

  (kept, rebuilt)
}

// A bound above the source's newest key is believed, unless it's `:end`.
pub spec fn leaves_room_for<K: FeedKey>(bound: Edge<K>, key: K) -> Bool {
  bound is :end or bound.is_below(key)
}

pub spec fn stops_below<K: FeedKey>(range: Range<K>, key: K) -> Bool {
  range.is_empty() or range.to.is_below(key)
}
