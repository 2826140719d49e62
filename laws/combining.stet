// The laws about what a feed makes of any pages.
part of proved

// --- Rule 1: only a newer page deletes an item ---

pub proof fn only_a_newer_page_deletes<K: FeedKey, V: Owned + Copy>(
  pages: [Page<K, V>],
  index: Int,
  key: K,
) {
  require 0 <= index < pages.size, pages[index].lists(key)
  claim if Feed.of(pages) returns feed {
    feed.status(key) == :present
      or (feed.status(key) == :deleted and any page in pages {
        page.fetched_at > pages[index].fetched_at
          and page.covers(key, pages)
          and not page.lists(key)
      })
  }

  if Feed.of(pages) returns feed {
    a_key_has_the_time_of_its_newest_page(pages, key)
    is_present_if_a_newest_page_lists(feed, pages, key)
    prove pages[index].covers(key, pages) and pages[index].range.has(key)
  }
}

// --- Rule 2: I see what the newest page says ---

pub proof fn a_key_has_the_time_of_its_newest_page<K: FeedKey, V: Owned + Copy>(
  pages: [Page<K, V>],
  key: K,
) {
  claim if Feed.of(pages) returns feed {
    if feed.fetched_at(key) is some(newest) {
      (any page in pages { page.covers(key, pages) and page.fetched_at == newest })
        and not any page in pages { page.covers(key, pages) and page.fetched_at > newest }
    } else {
      not any page in pages { page.covers(key, pages) }
    }
  }
}

// What a reader sees at a key, in terms of the pages alone.
pub proof fn rows_show_what_the_newest_pages_say<K: FeedKey, V: Owned + Copy>(
  pages: [Page<K, V>],
  window: Range<K>,
  key: K,
) {
  claim if Feed.of(pages) returns feed and feed.rows(window) returns rows {
    (any row in rows { row is :item(item) and item.key == key })
      == (window.has(key) and any page in pages { page.lists(key) and page.is_newest(key, pages) })
  }

  claim if Feed.of(pages) returns feed and feed.rows(window) returns rows {
    every row in rows {
      if row is :item(item) and item.key == key {
        any page in pages { page.gives(key, item.value) and page.is_newest(key, pages) }
      }
    }
  }

  claim if Feed.of(pages) returns feed and feed.rows(window) returns rows {
    (any row in rows { row is :hole(hole) and hole.has(key) })
      == (window.has(key) and not any page in pages { page.range.has(key) })
  }
}

// Once an answer has gone past a key without listing it, no older page's item is shown there. That
// includes the keys above its highest item, if it reached the source's end.
pub proof fn an_omitted_item_is_not_shown<K: FeedKey, V: Owned + Copy>(
  request: Request<K>,
  items: List<Item<K, V>>,
  time: Moment,
  has_more: Bool,
  can_grow: Bool,
  pages: [Page<K, V>],
  key: K,
) {
  require request.answer_reaches(key, items, has_more)
  require every page in pages {
    if page.lists(key) { page.fetched_at < time }
  }

  claim if request.page(items, time, has_more, can_grow) returns answer {
    if (any page in pages { identical(page, answer) }) and Feed.of(pages) returns feed {
      feed.status(key) != :present
    }
  }

  if Feed.of(pages) returns feed { is_present_if_a_newest_page_lists(feed, pages, key) }
}

// --- Rule 3: the holes are the keys that no page covers ---

pub proof fn holes_are_what_no_page_covers<K: FeedKey, V: Owned + Copy>(
  pages: [Page<K, V>],
  key: K,
) {
  claim if Feed.of(pages) returns feed {
    feed.holes().any(hole => hole.has(key)) == not pages.any(page => page.range.has(key))
  }
}

// --- Rule 4: the pages' order makes no difference ---

pub proof fn order_makes_no_difference<K: FeedKey, V: Owned + Copy>(
  pages: [Page<K, V>],
  shuffled: [Page<K, V>],
  key: K,
) {
  require is_permutation(pages, shuffled)
  require every i in 0..pages.size {
    every j in 0..i { pages[i].fetched_at != pages[j].fetched_at }
  }

  claim if Feed.of(pages) returns feed {
    if Feed.of(shuffled) returns other {
      feed.status(key) == other.status(key)
        and feed.fetched_at(key) == other.fetched_at(key)
        and identical(feed.get(key), other.get(key))
    }
  }

  if Feed.of(pages) returns feed and Feed.of(shuffled) returns other {
    reflects_in_any_order(other, shuffled, pages, key)
    reflections_agree(feed, other, pages, key)
  }
}

// The two lists are the same row for row, down to the edges of their holes.
pub proof fn order_makes_no_difference_to_the_rows<K: FeedKey, V: Owned + Copy>(
  pages: [Page<K, V>],
  shuffled: [Page<K, V>],
  window: Range<K>,
) {
  require is_permutation(pages, shuffled)
  require every i in 0..pages.size {
    every j in 0..i { pages[i].fetched_at != pages[j].fetched_at }
  }

  claim if Feed.of(pages) returns feed and Feed.of(shuffled) returns other {
    if feed.rows(window) returns rows and other.rows(window) returns other_rows {
      identical(rows, other_rows)
    }
  }

  if Feed.of(pages) returns feed and Feed.of(shuffled) returns other {
    prove every key: K { identical(feed.get(key), other.get(key)) } by {
      order_makes_no_difference(pages, shuffled, key)
    }

    same_rows(feed, other, window)
  }
}

// --- Rules 1 to 4, for pages that go through `add` ---

// Rebuilds a feed from the first few pages, and adds the rest one at a time, in the order given.
pub fn added_in_turn<K: FeedKey, V: Owned + Copy>(
  pages: [Page<K, V>],
  saved_count: Size,
) -> Feed<K, V> fails PageError {
  require saved_count <= pages.size
  claim succeeds == every page in pages { page.is_consistent() }
  claim if succeeds {
    result.has_edges_of(pages) and every key: K { result.reflects(pages, key) }
  }

  var feed = Feed.of(pages[..saved_count])
  for index in saved_count..pages.size {
    invariant every done in pages[..index] { done.is_consistent() }
    invariant every key: K { feed.reflects(pages[..index], key) }

    spec before = feed
    feed.add(pages[index])
    prove every key: K { feed.reflects(pages[..index + 1], key) } by {
      reflects_one_more(before, feed, pages, index, key)
    }
  }

  feed
}

// The other laws speak of `Feed.of`. This and the next carry them over to `add`.
pub proof fn adding_pages_is_like_combining_them<K: FeedKey, V: Owned + Copy>(
  pages: [Page<K, V>],
  saved_count: Size,
  key: K,
) {
  require saved_count <= pages.size
  claim if Feed.of(pages) returns feed and added_in_turn(pages, saved_count) returns added {
    added.status(key) == feed.status(key) and added.fetched_at(key) == feed.fetched_at(key)
  }

  claim if added_in_turn(pages, saved_count) returns added and added.get(key) is some(value) {
    any page in pages { page.gives(key, value) and page.is_newest(key, pages) }
  }

  if Feed.of(pages) returns feed and added_in_turn(pages, saved_count) returns added {
    reflections_agree(feed, added, pages, key)
  }
}

pub proof fn adding_pages_gives_the_same_rows<K: FeedKey, V: Owned + Copy>(
  pages: [Page<K, V>],
  saved_count: Size,
  window: Range<K>,
) {
  require saved_count <= pages.size
  require every i in 0..pages.size {
    every j in 0..i { pages[i].fetched_at != pages[j].fetched_at }
  }

  claim if Feed.of(pages) returns feed and added_in_turn(pages, saved_count) returns added {
    if feed.rows(window) returns rows and added.rows(window) returns added_rows {
      identical(rows, added_rows)
    }
  }

  if Feed.of(pages) returns feed and added_in_turn(pages, saved_count) returns added {
    prove every key: K { identical(feed.get(key), added.get(key)) } by {
      reflections_agree(feed, added, pages, key)
    }

    same_rows(feed, added, window)
  }
}
