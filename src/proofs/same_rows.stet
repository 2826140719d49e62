// Proves that two feeds have the same rows if they have the same items, and cover the same places.
part of feed

// Fetch times and deleted keys may differ, since no row shows them.
pub spec fn Feed.looks_like(self, other: Feed<K, V>) -> Bool {
  (every key: K { identical(@get(key), other.get(key)) })
    and every edge: Edge<K> { @coverage.spans(edge) == other.coverage.spans(edge) }
}

pub proof fn same_rows<K: FeedKey, V: Owned + Copy>(
  a: Feed<K, V>,
  b: Feed<K, V>,
  window: Range<K>,
) {
  require a.looks_like(b)
  claim if a.rows(window) returns rows and b.rows(window) returns others { identical(rows, others) }

  if a.rows(window) returns rows and b.rows(window) returns others {
    rows_are_among(a, b, window)
    rows_are_among(b, a, window)
    same_members_sorted(rows, others, (low, high) => low.comes_before(high))
  }
}

proof fn rows_are_among<K: FeedKey, V: Owned + Copy>(
  a: Feed<K, V>,
  b: Feed<K, V>,
  window: Range<K>,
) {
  require a.looks_like(b)
  claim if a.rows(window) returns rows and b.rows(window) returns others {
    every row in rows {
      any other in others { identical(row, other) }
    }
  }

  if a.rows(window) returns rows and b.rows(window) returns others {
    same_holes(a.coverage, b.coverage, window)
    prove every row in rows {
      any other in others { identical(row, other) }
    } by {
      shown_row_is_listed(b, window, row)
    }
  }
}

proof fn shown_row_is_listed<K: FeedKey, V: Owned + Copy>(
  feed: Feed<K, V>,
  window: Range<K>,
  row: Row<K, V>,
) {
  claim if feed.rows(window) returns rows and feed.shows(row, window) {
    any other in rows { identical(row, other) }
  }
}
