// The laws about a message that arrives after a fetch.
part of proved

// --- Rule 10: a fetch neither deletes nor hides it ---

// A slow answer neither deletes a later message nor undoes a later edit. If a page that's newer
// than a fetch lists a key, its status is what it would be without that fetch.
pub proof fn a_fetch_never_changes_a_later_message<K: FeedKey, V: Owned + Copy>(
  pages: [Page<K, V>],
  index: Int,
  others: [Page<K, V>],
  key: K,
) {
  require 0 <= index < pages.size, identical(others, pages.without(index))
  require any page in others {
    page.lists(key) and page.fetched_at > pages[index].fetched_at
  }

  claim if Feed.of(pages) returns feed and Feed.of(others) returns without {
    feed.status(key) == without.status(key) and feed.fetched_at(key) == without.fetched_at(key)
  }

  claim if Feed.of(pages) returns feed and feed.get(key) is some(value) {
    any page in pages {
      page.gives(key, value) and page.fetched_at > pages[index].fetched_at
    }
  }

  if Feed.of(pages) returns feed and Feed.of(others) returns without {
    prove feed.fetched_at(key) == without.fetched_at(key)
    is_present_if_a_newest_page_lists(feed, pages, key)
    is_present_if_a_newest_page_lists(without, others, key)

    prove (feed.get(key) is none) == (without.get(key) is none)
  }
}

// A later message's key is above all of the answer's items. If no other page's range has that key,
// it's in a hole.
pub proof fn a_fetch_never_hides_a_later_message<K: FeedKey, V: Owned + Copy>(
  request: Request<K>,
  items: List<Item<K, V>>,
  time: Moment,
  has_more: Bool,
  pages: [Page<K, V>],
  key: K,
) {
  require every item in items { item.key < key }
  require leaves_room_for(request.range.to, key)
  claim if request.page(items, time, has_more, can_grow: true) returns answer {
    if (every page in pages { identical(page, answer) or not page.range.has(key) })
        and Feed.of(pages) returns feed {
      feed.holes().any(hole => hole.has(key))
    }
  }
}

// --- Rule 10, for the feed's own requests ---

// Whatever the window and cutoff, the feed proposes no bound above a later message unless the
// reader is up there, and the answer's page keeps that true for the next request.
pub proof fn following_requests_never_hides_a_later_message<K: FeedKey, V: Owned + Copy>(
  pages: [Page<K, V>],
  position: Edge<K>,
  count: Size,
  window: Range<K>,
  include_end: Bool,
  cutoff: Moment?,
  request: Request<K>,
  items: List<Item<K, V>>,
  time: Moment,
  has_more: Bool,
  key: K,
) {
  require every page in pages { stops_below(page.range, key) }
  require leaves_room_for(position, key)
  require every item in items { item.key < key }
  claim if Feed.of(pages) returns feed
      and feed.next_requests(position, count, window, include_end, cutoff) returns requests {
    if requests.has(request)
        and request.page(items, time, has_more, can_grow: true) returns answer {
      leaves_room_for(request.range.to, key) and stops_below(answer.range, key)
    }
  }

  if Feed.of(pages) returns feed
      and feed.next_requests(position, count, window, include_end, cutoff) returns requests
      and requests.has(request) {
    spec query = Query { position, window, include_end, cutoff }
    a_request_stops_below_the_last_hole(feed, pages, request, query, key)
  }
}

// Which requests run to the end without a cutoff, in terms of the pages alone. One that has a page
// above it stops short of that page.
pub proof fn only_the_last_hole_is_fetched_to_the_end<K: FeedKey, V: Owned + Copy>(
  pages: [Page<K, V>],
  position: Edge<K>,
  count: Size,
  window: Range<K>,
  include_end: Bool,
  request: Request<K>,
) {
  claim if Feed.of(pages) returns feed
      and feed.next_requests(position, count, window, include_end) returns requests
      and requests.has(request) {
    every page in pages {
      page.range.is_empty()
        or not request.range.from.precedes(page.range.to)
        or not page.range.from.precedes(request.range.to)
    }
  }

  claim if Feed.of(pages) returns feed
      and feed.next_requests(position, count, window, include_end) returns requests
      and requests.has(request) {
    (request.range.to is :end)
      == (is_in_last_hole(request, pages) and (request.direction == :ascending or position is :end))
  }

  if Feed.of(pages) returns feed
      and feed.next_requests(position, count, window, include_end) returns requests
      and requests.has(request) {
    spec query = Query { position, window, include_end }
    when_a_request_runs_to_the_end(feed, pages, request, query)
    a_request_overlaps_no_page(feed, pages, request, query)
  }
}

// With any cutoff, a request that has a key above every page runs to the end, if it's ascending or
// the reader is at the end. With `include_end: false`, there's no such request.
pub proof fn a_run_into_the_last_hole_is_fetched_to_the_end<K: FeedKey, V: Owned + Copy>(
  pages: [Page<K, V>],
  position: Edge<K>,
  count: Size,
  window: Range<K>,
  include_end: Bool,
  cutoff: Moment?,
  request: Request<K>,
  key: K,
) {
  require every page in pages { stops_below(page.range, key) }
  require request.range.has(key), request.direction == :ascending or position is :end
  claim if Feed.of(pages) returns feed
      and feed.next_requests(position, count, window, include_end, cutoff) returns requests
      and requests.has(request) {
    include_end and request.range.to is :end
  }

  if Feed.of(pages) returns feed
      and feed.next_requests(position, count, window, include_end, cutoff) returns requests
      and requests.has(request) {
    spec query = Query { position, window, include_end, cutoff }
    a_request_stops_below_the_last_hole(feed, pages, request, query, key)
  }
}

// A bound above the source's newest key is believed, unless it's `:end`.
pub spec fn leaves_room_for<K: FeedKey>(bound: Edge<K>, key: K) -> Bool {
  bound is :end or bound.is_below(key)
}

pub spec fn stops_below<K: FeedKey>(range: Range<K>, key: K) -> Bool {
  range.is_empty() or range.to.is_below(key)
}
