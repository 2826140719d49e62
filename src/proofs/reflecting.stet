// The lemmas about a feed that reflects a whole list of pages, however they went in.
part of feed

proof fn reflects_its_parts<K: FeedKey, V: Owned>(feed: Feed<K, V>, pages: [Page<K, V>], key: K) {
  require every page in pages { page.is_consistent() }
  require is_range_time(feed.coverage.fetched_at(key), pages, key)
  require is_end_time(feed.beyond_end.fetched_at(key), pages, key)
  require has_value_of(feed.items, pages, feed.coverage, feed.beyond_end, key)
  require feed.seen.has(key) == any page in pages { page.lists(key) }
  claim feed.reflects(pages, key)
}

pub proof fn reflects_one_more<K: FeedKey, V: Owned>(
  before: Feed<K, V>,
  after: Feed<K, V>,
  pages: [Page<K, V>],
  index: Int,
  key: K,
) {
  require 0 <= index < pages.size, every page in pages[..index + 1] { page.is_consistent() }
  require before.reflects(pages[..index], key), follows_page(before, after, pages[index], key)
  claim after.reflects(pages[..index + 1], key)
}

pub proof fn reflects_in_any_order<K: FeedKey, V: Owned>(
  feed: Feed<K, V>,
  pages: [Page<K, V>],
  shuffled: [Page<K, V>],
  key: K,
) {
  require every page in pages {
    any other in shuffled { identical(page, other) }
  }

  require every page in shuffled {
    any other in pages { identical(page, other) }
  }

  require feed.reflects(pages, key)
  claim feed.reflects(shuffled, key)
}

// Two feeds that reflect the same pages can differ only in which value of a tie they kept.
pub proof fn reflections_agree<K: FeedKey, V: Owned>(
  a: Feed<K, V>,
  b: Feed<K, V>,
  pages: [Page<K, V>],
  key: K,
) {
  require a.reflects(pages, key), b.reflects(pages, key)
  claim a.status(key) == b.status(key) and a.fetched_at(key) == b.fetched_at(key)

  prove a.coverage.fetched_at(key) == b.coverage.fetched_at(key)
  prove a.beyond_end.fetched_at(key) == b.beyond_end.fetched_at(key)
}

pub proof fn is_present_if_a_newest_page_lists<K: FeedKey, V: Owned + Copy>(
  feed: Feed<K, V>,
  pages: [Page<K, V>],
  key: K,
) {
  require feed.reflects(pages, key)
  claim (feed.get(key) is not none)
    == any page in pages { feed.fetched_at(key) == page.fetched_at and page.lists(key) }
}
