// Adds pages to a feed, letting newer ones overrule older ones.
part of feed

// Adds a page, however old it is, and returns the keys of the items that this removed from the
// feed, in order. A page that's refused changes nothing.
pub fn Feed.add(edit self, take page: Page<K, V>) -> ignorable List<K> fails PageError {
  claim succeeds == (old page).is_consistent()
  claim if fails { identical(self, old self) }
  claim if succeeds {
    every key: K { follows_page(old self, self, old page, key) }
  }

  claim if succeeds {
    every edge: Edge<K> {
      @coverage.spans(edge) == ((old @coverage).spans(edge) or (old page).range.spans(edge))
    }
  }

  // No item goes without being reported, or without a newer page that covers it and omits it.
  claim if succeeds {
    every key: K {
      result.has(key) == ((old self).status(key) == :present and @status(key) != :present)
    }
  }

  claim if succeeds {
    every key in result {
      ((old page).range.has(key) or (old page).ends_below(key))
        and not (old page).lists(key)
        and (old self).fetched_at(key) is some(previous)
        and previous < (old page).fetched_at
    }
  }

  listed = page.checked_keys()
  beyond_end = page.beyond_end()
  Page { range, fetched_at, items, .. } = take page

  removed = @outdated_keys(range, fetched_at, listed) + @keys_older_than(beyond_end, fetched_at)
  remove_keys(edit @items, removed)
  prove every key: K {
    is_omitted = (range.has(key) and not listed.has(key)) or beyond_end.has(key)
    if is_omitted and (old self).is_older(key, fetched_at) {
      @items.get(key) is none
    } else {
      identical(@items.get(key), (old @items).get(key))
    }
  }

  spec remaining = @items
  put_current(edit @items, items, fetched_at, @coverage, @beyond_end)
  prove every key: K {
    if not listed.has(key) or is_overruled(@coverage, @beyond_end, key, fetched_at) {
      identical(@items.get(key), remaining.get(key))
    }
  }

  prove every key: K {
    if listed.has(key) { range.has(key) and not beyond_end.has(key) }
  }

  @seen.add_all(listed)
  @coverage.add(range, fetched_at)
  @beyond_end.add(beyond_end, fetched_at)
  removed
}

// What adding a page does to one key.
pub spec fn follows_page<K: FeedKey, V: Owned>(
  before: Feed<K, V>,
  after: Feed<K, V>,
  page: Page<K, V>,
  key: K,
) -> Bool {
  time = page.fetched_at
  in_range = before.coverage.fetched_at(key)
  ended = before.beyond_end.fetched_at(key)
  previous = before.fetched_at(key) else ended else time
  has_right_value = if page.lists(key) and time >= previous {
    every item in page.items {
      if item.key == key { identical(after.get(key), some(item.value)) }
    }
  } else if (page.range.has(key) or page.ends_below(key)) and time > previous {
    after.get(key) is none
  } else {
    identical(after.get(key), before.get(key))
  }

  has_right_value
    and after.seen.has(key) == (before.seen.has(key) or page.lists(key))
    and after.coverage.fetched_at(key)
      == (if page.range.has(key) { some(max(in_range else time, time)) } else { in_range })
    and after.beyond_end.fetched_at(key)
      == (if page.ends_below(key) { some(max(ended else time, time)) } else { ended })
}

// The keys of the items in a range that were last fetched before a time, and aren't listed now.
fn Feed.outdated_keys(self, range: Range<K>, time: Moment, listed: Set<K>) -> List<K> {
  claim every key: K {
    result.has(key)
      == (@items.has(key) and range.has(key) and not listed.has(key) and @is_older(key, time))
  }

  var outdated = List<K>()
  for entry in @entries_in(range) {
    invariant every key: K {
      (outdated.has(key)
          or (_rest.entries().any(each => each.key == key)
            and not listed.has(key)
            and @is_older(key, time)))
        == (@items.has(key) and range.has(key) and not listed.has(key) and @is_older(key, time))
    }

    if not listed.has(entry.key) and @is_older(entry.key, time) { outdated.push(entry.key) }
  }

  outdated
}

// The keys of the items in a range that were last fetched before a time. A late page may have most
// of the feed beyond its end, so this skips the newer parts and doesn't visit their items.
fn Feed.keys_older_than(self, range: Range<K>, time: Moment) -> List<K> {
  claim every key: K {
    result.has(key) == (@items.has(key) and range.has(key) and @is_older(key, time))
  }

  // A source that has been emptied has its whole history beyond its end, with no items in it.
  var entries = @entries_in(range)
  lowest = entries.next() else return []
  occupied = Range { from: :before(lowest.key), to: range.to }
  prove every key: K {
    if @items.has(key) { occupied.has(key) == range.has(key) }
  } by {
    // No item of the range is below its lowest. Keys with lists in them need these steps.
    @entries_in(range).is_ascending_when_valid()
    prove range.has(lowest.key)
    prove if @items.has(key) and range.has(key) { lowest.key <= key }
    prove occupied.from.is_below(key) == (lowest.key <= key)
  }

  parts = @coverage.older_parts(occupied, time)
  var older = List<K>()
  for index, part in parts {
    invariant every key: K {
      older.has(key)
        == (@items.has(key) and parts[..index].any(done => done.has(key)) and @is_older(key, time))
    }

    older.append(@outdated_keys(part, time, listed: Set()))
  }

  older
}

fn Feed.is_older(self, key: K, time: Moment) -> Bool {
  @fetched_at(key) is some(newest) and newest < time
}

fn remove_keys<K: FeedKey, V: Owned>(edit present: SortedMap<K, V>, keys: [K]) {
  claim if (old present).is_valid() { is_without(old present, present, keys) }

  for index, removed in keys {
    invariant if (old present).is_valid() { is_without(old present, present, keys[..index]) }

    _ = present.remove(removed)
  }
}

// Whether a map has lost these keys, and is otherwise as it was.
spec fn is_without<K: FeedKey, V: Owned>(
  before: SortedMap<K, V>,
  after: SortedMap<K, V>,
  keys: [K],
) -> Bool {
  after.is_valid() and every key: K {
    if keys.has(key) { after.get(key) is none } else { identical(after.get(key), before.get(key)) }
  }
}

// Stores the items that were fetched at a time, except where a newer page covers their keys.
fn put_current<K: FeedKey, V: Owned>(
  edit present: SortedMap<K, V>,
  take items: List<Item<K, V>>,
  time: Moment,
  coverage: Coverage<K>,
  beyond_end: Coverage<K>,
) {
  spec has_valid_input = (old present).is_valid() and every i, item in old items {
    every j in 0..i { (old items)[j].key != item.key }
  }

  claim if has_valid_input {
    has_current(old present, present, old items, time, coverage, beyond_end)
  }

  for index, item in take items {
    invariant if has_valid_input {
      has_current(old present, present, (old items)[..index], time, coverage, beyond_end)
    }

    if not is_overruled(coverage, beyond_end, item.key, time) {
      _ = present.put(item.key, item.value)
    }
  }
}

// Whether a map has gained those items that aren't overruled, and is otherwise as it was.
spec fn has_current<K: FeedKey, V: Owned>(
  before: SortedMap<K, V>,
  after: SortedMap<K, V>,
  items: [Item<K, V>],
  time: Moment,
  coverage: Coverage<K>,
  beyond_end: Coverage<K>,
) -> Bool {
  has_items = every item in items {
    is_overruled(coverage, beyond_end, item.key, time)
      or identical(after.get(item.key), some(item.value))
  }

  keeps_others = every key: K {
    if is_overruled(coverage, beyond_end, key, time) or every item in items { item.key != key } {
      identical(after.get(key), before.get(key))
    }
  }

  after.is_valid() and has_items and keeps_others
}

fn is_overruled<K: FeedKey>(
  coverage: Coverage<K>,
  beyond_end: Coverage<K>,
  key: K,
  time: Moment,
) -> Bool {
  (coverage.fetched_at(key) is some(newest) and newest > time)
    or (beyond_end.fetched_at(key) is some(ended) and ended > time)
}
