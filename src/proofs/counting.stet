// General lemmas about counting a list's items, and about the entries that a range has.
part of feed

proof fn count_of_run<T: Exact>(items: [T], first: Int, end: Int, passes: fn(T) -> Bool) {
  require 0 <= first <= end <= items.size
  require every i, item in items { passes(item) == (first <= i < end) }
  claim items.count(passes) == end - first

  last = items.size - 1
  if last >= 0 {
    count_of_run(items[..last], min(first, last), min(end, last), passes)
  }
}

proof fn entries_are_counted<K: FeedKey, V: Owned>(feed: Feed<K, V>, range: Range<K>) {
  claim feed.entries_in(range).entries().size == feed.count_in(range)

  iterated_keys_rise(feed.entries_in(range))
  part_is_counted(feed.entries_in(range).entries(), feed.items.entries(), range)
}

// This compares keys alone, so that its proof is as short for any type of value.
proof fn part_is_counted<K: FeedKey, V: Owned>(
  part: [Entry<K, V>],
  all: [Entry<K, V>],
  range: Range<K>,
) {
  require keys_rise(part), keys_rise(all)
  require every entry in part {
    range.has(entry.key) and any other in all { other.key == entry.key }
  }

  require every entry in all {
    if range.has(entry.key) {
      any other in part { other.key == entry.key }
    }
  }

  claim part.size == all.count(entry => range.has(entry.key))

  if all.last() is some(last) {
    if range.has(last.key) {
      // The highest key of all is the part's highest too.
      prove part.size > 0 and part[part.size - 1].key == last.key
      part_is_counted(part[..part.size - 1], all[..all.size - 1], range)
    } else {
      part_is_counted(part, all[..all.size - 1], range)
    }
  }
}

spec fn keys_rise<K: FeedKey, V: Owned>(entries: [Entry<K, V>]) -> Bool {
  every i, entry in entries {
    every j in 0..i { entries[j].key < entry.key }
  }
}

proof fn iterated_keys_rise<K: FeedKey, V: Owned>(entries: Iter<K, V>) {
  require entries.is_valid()
  claim keys_rise(entries.entries())
}
