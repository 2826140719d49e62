// A feed's state, and the ways to read it.
part caller_terms, combining, planning, rebuilding, rows, saving
part proofs/counting, proofs/due_keys, proofs/last_hole, proofs/nearest, proofs/reflecting
part proofs/same_rows, proofs/saved_pages

import sorted { Entry, Iter, SortedMap }
import ./coverage {
  Coverage, DatedRange, Part, a_hole_is_in_both, is_newest_time, same_holes, top_of,
}
import ./keys { FeedKey }
import ./page { Item, Page, PageError }
import ./range {
  Edge, Range, append_joining, are_apart, are_in_order, are_within, keys_can_be_sorted,
}
import ./request { Direction, Request }

// What the pages say about a key.
pub type Status =
  | present  // A page lists it, and no newer page covers it.
  | deleted  // A page listed it, but a newer one covers it and omits it.
  | absent   // It's covered, and no page has ever listed it.
  | unknown  // It's in a hole.

pub type Row<K: FeedKey, V: Owned> = item(Item<K, V>) | hole(Range<K>)

// All that's known about one source, from the pages that have been added so far.
pub type Feed<K: FeedKey, V: Owned> {
  items: SortedMap<K, V>,
  // Every key that a page has listed. Those that aren't in `items` have been deleted.
  seen: Set<K>,
  // The pages' ranges, which alone decide the holes.
  coverage: Coverage<K>,
  // When each key was last found to lie beyond the source's end. That's kept for keys in holes too,
  // since an older page that covers them may still be added.
  beyond_end: Coverage<K>,
}
  claim @items.is_valid()
  claim @coverage.has_whole_holes()
  claim @beyond_end.has_rising_times()
  claim every key: K {
    if @items.has(key) { @seen.has(key) }
  }
  claim every key: K {
    if @seen.has(key) { @coverage.fetched_at(key) is not none }
  }

// Returns a feed that's one hole from start to end.
pub fn Feed.new() -> Feed<K, V> {
  claim every key: K { result.status(key) == :unknown }

  Feed { items: SortedMap.new(), seen: Set(), coverage: Coverage.new(), beyond_end: Coverage.new() }
}

fn Feed.entries_in(self, range: Range<K>) -> Iter<K, V> {
  from self
  claim result.is_valid() and not result.is_reversed()
  claim every key: K {
    result.entries().any(entry => entry.key == key) == (@items.has(key) and range.has(key))
  }

  claim every entry in result.entries() { identical(@get(entry.key), some(entry.value)) }

  all = @items.iter()
  above = match range.from {
    :start => all
    :before(key) => all.at_least(key)
    :after(key) => all.greater_than(key)
    :end => @no_entries()
  }

  prove every entry in above.entries() { identical(@get(entry.key), some(entry.value)) }
  prove every key: K {
    above.entries().any(entry => entry.key == key) == (@items.has(key) and range.from.is_below(key))
  }

  match range.to {
    :start => @no_entries()
    :before(key) => above.less_than(key)
    :after(key) => above.at_most(key)
    :end => above
  }
}

fn Feed.no_entries(self) -> Iter<K, V> {
  if @items.first() is some(first) { @items.iter().less_than(first.key) } else { @items.iter() }
}

// The number of items that are present.
pub fn Feed.item_count(self) -> Int { @items.size }

// The value of an item that's present. If there's none, `status` says why.
pub fn Feed.get(self, key: K) -> read V? { @items.get(key) }

pub fn Feed.status(self, key: K) -> Status {
  if @items.has(key) { return :present }
  if @seen.has(key) { return :deleted }
  if @fetched_at(key) is none { :unknown } else { :absent }
}

// The time of the newest page that covers the key, or none if it's in a hole.
pub fn Feed.fetched_at(self, key: K) -> Moment? {
  in_range = try @coverage.fetched_at(key)
  max(in_range, @beyond_end.fetched_at(key) else in_range)
}

// Every key whose status is `:deleted`, in order.
pub fn Feed.deleted_keys(self) -> List<K> {
  claim every key: K { result.has(key) == (@status(key) == :deleted) }
  claim every i, key in result {
    every j in 0..i { result[j] < key }
  }

  deleted = @seen.keys().filter(key => not @items.has(key))
  prove every i, key in deleted {
    every j in 0..i { deleted[j] != key }
  }

  proof keys_can_be_sorted(deleted)
  in_order = deleted.sorted()
  prove every i, key in in_order {
    every j in 0..i { in_order[j] != key }
  }

  prove every i, key in in_order {
    every j in 0..i { in_order[j] <= key }
  }

  in_order
}

// The ranges that no page covers, in key order and cut to fit the window.
pub fn Feed.holes(self, window: Range<K> = Range.all()) -> List<Range<K>> {
  claim every key: K {
    result.any(hole => hole.has(key)) == (window.has(key) and @status(key) == :unknown)
  }

  // No hole is empty, and none is split in two.
  claim every i, hole in result {
    not hole.is_empty() and every j in 0..i { result[j].comes_before(hole) }
  }

  @coverage.holes(window)
}

// The ranges that are covered, but were last fetched before the cutoff. They're in key order and
// cut to fit the window, and neighboring keys are in one range whatever pages they came from.
pub fn Feed.stale_ranges(self, cutoff: Moment, window: Range<K> = Range.all()) -> List<Range<K>> {
  claim every key: K {
    result.any(range => range.has(key)) == (window.has(key) and @is_stale(key, cutoff))
  }

  claim are_apart(result)

  (below_end, _) = @split_at_end(window, cutoff)
  @coverage.older_parts(below_end, cutoff)
}

// Cuts a window in two, at the lowest place where a page found the source's end since the cutoff.
// That page refreshed all that's covered in the higher part.
fn Feed.split_at_end(self, window: Range<K>, cutoff: Moment) -> (Range<K>, Range<K>) {
  claim every key: K {
    is_refreshed = @beyond_end.fetched_at(key) is some(time) and time >= cutoff
    result.0.has(key) == (window.has(key) and not is_refreshed)
      and result.1.has(key) == (window.has(key) and is_refreshed)
  }

  claim result.0.is_within(window) and result.1.is_within(window)
  claim not result.1.from.precedes(result.0.to)

  edge = @beyond_end.edge_since(cutoff)
  below = Range { from: :start, to: edge }.intersection(window)
  (below, Range { from: edge, to: :end }.intersection(window))
}

pub spec fn Feed.is_stale(self, key: K, cutoff: Moment) -> Bool {
  @fetched_at(key) is some(time) and time < cutoff
}
