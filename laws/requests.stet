// The laws about which keys are asked for, and what the answers do.
part of proved

// --- Rule 8: no fresh key is asked for, and no stale one is overlooked ---

// No request asks for a key that a page has covered at the cutoff or since.
pub proof fn a_fresh_key_is_never_requested<K: FeedKey, V: Owned + Copy>(
  pages: [Page<K, V>],
  position: Edge<K>,
  count: Size,
  window: Range<K>,
  include_end: Bool,
  cutoff: Moment,
  key: K,
) {
  require any page in pages { page.covers(key, pages) and page.fetched_at >= cutoff }
  claim if Feed.of(pages) returns feed
      and feed.next_requests(position, count, window, include_end, cutoff) returns requests {
    every request in requests { not request.range.has(key) }
  }

  a_key_has_the_time_of_its_newest_page(pages, key)
}

// A stale key is asked for, or else `count` requests are nearer than the one that would have it.
pub proof fn no_stale_key_is_overlooked<K: FeedKey, V: Owned + Copy>(
  feed: Feed<K, V>,
  position: Edge<K>,
  count: Size,
  window: Range<K>,
  include_end: Bool,
  cutoff: Moment,
  key: K,
) {
  require window.has(key), feed.fetched_at(key) is some(time) and time < cutoff
  claim if feed.next_requests(position, count, window, include_end, cutoff) returns requests {
    (any request in requests { request.range.has(key) })
      or (requests.size == count and any other: Request<K> {
        other.range.has(key)
          and feed.is_wanted_with(other, position, window, include_end, cutoff)
          and every request in requests { feed.is_nearer(request, other, position, window) }
      })
  }

  if feed.next_requests(position, count, window, include_end, cutoff) returns _ {
    a_due_key_is_wanted(feed, key, Query { position, window, include_end, cutoff })
  }
}

// --- Rule 9: each answer fills holes and refreshes keys ---

// An answer to a proposed request is never refused, if its items are from the request's range.
pub proof fn a_proper_answer_is_accepted<K: FeedKey, V: Owned + Copy>(
  feed: Feed<K, V>,
  position: Edge<K>,
  count: Size,
  window: Range<K>,
  include_end: Bool,
  cutoff: Moment?,
  request: Request<K>,
  items: List<Item<K, V>>,
  time: Moment,
  has_more: Bool,
  can_grow: Bool,
) {
  require not (has_more and items.is_empty())
  require every i, item in items {
    request.range.has(item.key) and every j in 0..i { items[j].key != item.key }
  }

  claim if feed.next_requests(position, count, window, include_end, cutoff) returns requests
      and requests.has(request) {
    request.page(items, time, has_more, can_grow).is_consistent()
  }
}

// The one exception is the hole above a growing source's highest item, where new ones will arrive.
pub proof fn an_answer_fills_the_holes_that_it_reaches<K: FeedKey, V: Owned + Copy>(
  request: Request<K>,
  items: List<Item<K, V>>,
  time: Moment,
  has_more: Bool,
  can_grow: Bool,
  pages: [Page<K, V>],
  key: K,
) {
  require request.answer_reaches(key, items, has_more)
  require not (can_grow and request.range.to is :end and every item in items { item.key < key })
  claim if request.page(items, time, has_more, can_grow) returns answer {
    if (any page in pages { identical(page, answer) }) and Feed.of(pages) returns feed {
      not feed.holes().any(hole => hole.has(key))
    }
  }

  holes_are_what_no_page_covers(pages, key)
}

// An answer that's dated at the cutoff or later leaves nothing stale as far as it got. That
// includes the keys above its highest item, if it reached the source's end.
pub proof fn an_answer_refreshes_the_keys_that_it_reaches<K: FeedKey, V: Owned + Copy>(
  request: Request<K>,
  items: List<Item<K, V>>,
  time: Moment,
  has_more: Bool,
  can_grow: Bool,
  pages: [Page<K, V>],
  cutoff: Moment,
  key: K,
) {
  require request.answer_reaches(key, items, has_more), time >= cutoff
  claim if request.page(items, time, has_more, can_grow) returns answer {
    if (any page in pages { identical(page, answer) }) and Feed.of(pages) returns feed {
      not feed.is_stale(key, cutoff)
    }
  }
}
