// The laws about the list from `to_pages`.
part of proved

// --- Rule 11: a rebuilt feed shows the same, and goes on doing so ---

// The saved pages are accepted, and make a feed that shows the same. It has no deleted keys.
pub proof fn a_rebuilt_feed_shows_the_same<K: FeedKey, V: Owned + Copy>(
  feed: Feed<K, V>,
  oldest_to_come: Moment?,
  key: K,
) {
  claim if feed.to_pages(oldest_to_come) returns saved {
    every page in saved { page.is_consistent() }
  }

  claim if feed.to_pages(oldest_to_come) returns saved and Feed.of(saved) returns rebuilt {
    identical(rebuilt.get(key), feed.get(key))
      and rebuilt.fetched_at(key) == feed.fetched_at(key)
      and rebuilt.status(key)
        == if feed.status(key) == :deleted { :absent } else { feed.status(key) }
  }

  claim if feed.to_pages(oldest_to_come) returns saved and Feed.of(saved) returns rebuilt {
    rebuilt.holes().any(hole => hole.has(key)) == feed.holes().any(hole => hole.has(key))
  }

  if feed.to_pages(oldest_to_come) returns saved and Feed.of(saved) returns rebuilt {
    rebuilding_loses_nothing(feed, saved, rebuilt, key, oldest_to_come)
  }
}

// Adds the same pages to a feed and to one that's rebuilt from what it saved. A restart never lets
// a late page undo an edit or bring back a deleted item, unless it's older than was promised.
pub fn carried_on<K: FeedKey, V: Owned + Copy>(
  feed: Feed<K, V>,
  oldest_to_come: Moment?,
  later: [Page<K, V>],
) -> (Feed<K, V>, Feed<K, V>) fails PageError {
  spec is_promise_kept = oldest_to_come is not some(oldest)
    or every page in later { page.fetched_at >= oldest }
  claim succeeds == every page in later { page.is_consistent() }
  claim if succeeds and is_promise_kept {
    every key: K {
      identical(result.0.get(key), result.1.get(key))
        and result.0.fetched_at(key) == result.1.fetched_at(key)
    }
  }

  saved = feed.to_pages(oldest_to_come)
  var kept = copy feed, rebuilt = Feed.of(saved)
  prove every key: K { rebuilt.stands_in_for(kept, key, oldest_to_come) } by {
    rebuilding_loses_nothing(feed, saved, rebuilt, key, oldest_to_come)
  }

  for index, page in later {
    invariant every done in later[..index] { done.is_consistent() }
    invariant if is_promise_kept {
      every key: K { rebuilt.stands_in_for(kept, key, oldest_to_come) }
    }

    kept.add(page)
    rebuilt.add(page)
  }

  (kept, rebuilt)
}

// --- Rule 12: the list has nothing overruled, and no old empty page ---

// Each saved item is one that a newest page lists, with that page's value. So no deleted item or
// overruled value is saved.
pub proof fn nothing_overruled_is_saved<K: FeedKey, V: Owned + Copy>(
  pages: [Page<K, V>],
  oldest_to_come: Moment?,
  index: Int,
  key: K,
  value: V,
) {
  claim if Feed.of(pages) returns feed and feed.to_pages(oldest_to_come) returns saved {
    if 0 <= index < saved.size and saved[index].gives(key, value) {
      any page in pages { page.gives(key, value) and page.is_newest(key, pages) }
    }
  }
}

// A moment takes out the pages that have no keys and aren't newer than it, and changes nothing
// else.
pub proof fn a_moment_leaves_out_only_old_empty_pages<K: FeedKey, V: Owned + Copy>(
  feed: Feed<K, V>,
  oldest: Moment,
) {
  claim if feed.to_pages() returns all and feed.to_pages(oldest) returns fewer {
    identical(fewer, all.filter(page => not page.range.is_empty() or page.fetched_at > oldest))
  }
}
