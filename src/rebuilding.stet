// Makes a feed from a whole list of pages at once.
part of feed

// Combines pages, which may be in any order. If `add` would refuse any of them, it fails with the
// oldest one's error.
pub fn Feed.of<K: FeedKey, V: Owned + Copy>(pages: [Page<K, V>]) -> Feed<K, V> fails PageError {
  claim succeeds == every page in pages { page.is_consistent() }
  claim if succeeds {
    every key: K { result.reflects(pages, key) }
  }

  claim if succeeds { result.has_edges_of(pages) }

  // The pages are rearranged only for speed. Ranges and items are quickest to store in key order,
  // and sorting a history by time puts it near that. Pages with the same time have to stay in their
  // order, which decides whose value or error is kept, so they can't just be sorted by key.
  var in_turn = List<read Page<K, V>>.filled_by(pages.size, index => pages[index])
  in_turn[presorted_count(pages)..].sort_by(page => page.fetched_at)
  prove every page in pages {
    any other in in_turn { identical(page, other) }
  }

  prove every page in in_turn {
    any other in pages { identical(page, other) }
  }

  feed = combine(in_turn)
  prove every key: K { feed.reflects(pages, key) } by {
    reflects_in_any_order(feed, in_turn, pages, key)
  }

  feed
}

// How many of the first pages to leave unsorted, because they're in key order already. A list from
// `to_pages` is like that, but its times may be scattered. Sorting it by them would scatter its
// keys, and rebuilding would take two or three times as long.
//
// They have to outnumber the pages that follow them and are older than their newest. Otherwise the
// list is more like a shuffled history, and all of it is sorted.
fn presorted_count<K: FeedKey, V: Owned>(pages: [Page<K, V>]) -> Int {
  claim 0 <= result <= pages.size

  var count = 0
  while count < pages.size {
    page = pages[count]
    if count > 0 and page.range.from.precedes(pages[count - 1].range.to) { break }

    // The answers from scrolling back run downward, and are quicker to store in time order.
    if page.items is [first, second, ..] and second.key < first.key { break }
    count += 1
  }

  newest = pages[..count].max_by(page => page.fetched_at) else return 0
  late_count = pages[count..].count(page => page.fetched_at < newest.fetched_at)
  if late_count < count { count } else { 0 }
}

// Makes the feed that adding the pages in turn would. But `add` visits or moves what's there
// already, which may be most of the feed each time. So this first works out when each key was last
// fetched, and then stores just the items that aren't overruled.
fn combine<K: FeedKey, V: Owned + Copy>(pages: [read Page<K, V>]) -> Feed<K, V> fails PageError {
  claim succeeds == every page in pages { page.is_consistent() }
  claim if succeeds {
    every key: K { result.reflects(pages, key) }
  }

  claim if succeeds { result.has_edges_of(pages) }

  seen = listed_keys(pages)
  coverage = coverage_of(pages)
  beyond_end = beyond_end_of(pages)
  items = current_items(pages, coverage, beyond_end)
  prove every key: K {
    if seen.has(key) { coverage.fetched_at(key) is not none }
  }

  feed = Feed { items, seen, coverage, beyond_end }
  prove every key: K { feed.reflects(pages, key) } by { reflects_its_parts(feed, pages, key) }
  feed
}

// Every key that a page lists. If any pages are refused, it fails with the error of the oldest, or
// in a tie the first.
fn listed_keys<K: FeedKey, V: Owned>(pages: [read Page<K, V>]) -> Set<K> fails PageError {
  claim succeeds == every page in pages { page.is_consistent() }
  claim if succeeds {
    every key: K {
      result.has(key) == any page in pages { page.lists(key) }
    }
  }

  var listed = Set<K>(), oldest: Refusal? = none
  for count, page in pages {
    invariant (oldest is none) == every done in pages[..count] { done.is_consistent() }
    invariant if oldest is none {
      every key: K {
        listed.has(key) == any done in pages[..count] { done.lists(key) }
      }
    }

    keys = page.checked_keys() catch error {
      if oldest is not some(refusal) or page.fetched_at < refusal.fetched_at {
        oldest = Refusal { fetched_at: page.fetched_at, error }
      }

      continue
    }

    listed.add_all(keys)
  }

  if oldest is some(refusal) { fail refusal.error }
  listed
}

type Refusal { fetched_at: Moment, error: PageError }

fn coverage_of<K: FeedKey, V: Owned>(pages: [read Page<K, V>]) -> Coverage<K> {
  claim every key: K { is_range_time(result.fetched_at(key), pages, key) }
  claim every edge: Edge<K> {
    result.spans(edge) == any page in pages { page.range.spans(edge) }
  }

  claim result.has_whole_holes()

  Coverage.of(pages.map(page => DatedRange { range: page.range, fetched_at: page.fetched_at }))
}

fn beyond_end_of<K: FeedKey, V: Owned>(pages: [read Page<K, V>]) -> Coverage<K> {
  claim every key: K { is_end_time(result.fetched_at(key), pages, key) }
  claim result.has_rising_times()

  Coverage.of(pages.map(page => DatedRange {
    range: page.beyond_end(),
    fetched_at: page.fetched_at,
  }))
}

// The items that no newer page overrules. Of two values for a key, the later page's is kept.
fn current_items<K: FeedKey, V: Owned + Copy>(
  pages: [read Page<K, V>],
  coverage: Coverage<K>,
  beyond_end: Coverage<K>,
) -> SortedMap<K, V> {
  spec are_consistent = every page in pages { page.is_consistent() }
  claim if are_consistent {
    result.is_valid() and every key: K { has_value_of(result, pages, coverage, beyond_end, key) }
  }

  claim if are_consistent {
    every key: K {
      not result.has(key) or any page in pages { page.lists(key) }
    }
  }

  var items = SortedMap<K, V>.new()
  for count, page in pages {
    invariant if are_consistent {
      items.is_valid() and every key: K {
        has_value_of(items, pages[..count], coverage, beyond_end, key)
      }
    }

    put_current(edit items, page.items, page.fetched_at, coverage, beyond_end)
  }

  items
}

// Whether a map has a key just if a page lists it that isn't overruled, and with such a value.
spec fn has_value_of<K: FeedKey, V: Owned>(
  items: SortedMap<K, V>,
  pages: [Page<K, V>],
  coverage: Coverage<K>,
  beyond_end: Coverage<K>,
  key: K,
) -> Bool {
  if items.get(key) is some(value) {
    any page in pages {
      page.gives(key, value) and not is_overruled(coverage, beyond_end, key, page.fetched_at)
    }
  } else {
    every page in pages {
      not page.lists(key) or is_overruled(coverage, beyond_end, key, page.fetched_at)
    }
  }
}

// Whether the feed says of a key what the newest pages that cover it do.
pub spec fn Feed.reflects(self, pages: [Page<K, V>], key: K) -> Bool {
  has_right_value = if @get(key) is some(value) {
    any page in pages {
      @fetched_at(key) == page.fetched_at and page.gives(key, value)
    }
  } else {
    not any page in pages { @fetched_at(key) == page.fetched_at and page.lists(key) }
  }

  is_range_time(@coverage.fetched_at(key), pages, key)
    and is_end_time(@beyond_end.fetched_at(key), pages, key)
    and has_right_value
    and @seen.has(key) == any page in pages { page.lists(key) }
}

// Whether it's the time of the newest page whose range has the key, or none if there isn't one.
spec fn is_range_time<K: FeedKey, V: Owned>(newest: Moment?, pages: [Page<K, V>], key: K) -> Bool {
  is_newest_time(newest, pages, page => page.range.has(key), page => page.fetched_at)
}

// The same for the pages that found the source's end below the key.
spec fn is_end_time<K: FeedKey, V: Owned>(newest: Moment?, pages: [Page<K, V>], key: K) -> Bool {
  is_newest_time(newest, pages, page => page.ends_below(key), page => page.fetched_at)
}

// Whether the feed's covered parts begin and end just where the pages' ranges do.
pub spec fn Feed.has_edges_of(self, pages: [Page<K, V>]) -> Bool {
  every edge: Edge<K> {
    @coverage.spans(edge) == any page in pages { page.range.spans(edge) }
  }
}
