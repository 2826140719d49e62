// Merges a feed's items and holes into the list that a reader sees.
part of feed

// The items and holes of a window as one list, in key order. The items are copies, so ask a large
// feed only for the part that's shown.
pub fn Feed.rows<K: FeedKey, V: Owned + Copy>(
  self,
  window: Range<K> = Range.all(),
) -> List<Row<K, V>> {
  // Nothing is made up, and nothing is left out.
  claim every row in result { @shows(row, window) }
  claim every key: K {
    if window.has(key) and @status(key) == :present {
      any row in result { row is :item(item) and item.key == key }
    }
  }

  claim every hole in @holes(window) {
    any row in result { row is :hole(range) and range == hole }
  }

  // The order is strict, so no row is there twice.
  claim every i, row in result {
    every j in 0..i { result[j].comes_before(row) }
  }

  holes = @holes(window)
  spec entries = @entries_in(window).entries()
  proof iterated_keys_rise(@entries_in(window))
  prove every entry in entries {
    window.has(entry.key) and every hole in holes { not hole.has(entry.key) }
  }

  prove every hole in holes { hole.from.precedes(hole.to) }
  var rows = List<Row<K, V>>(), next_hole = 0
  spec var done = 0
  for entry in @entries_in(window) {
    invariant 0 <= done <= entries.size and identical(_rest.entries(), entries[done..])
    invariant merges(rows, entries, done, holes, next_hole)

    prove done < entries.size and identical(entry, entries[done])
    while next_hole < holes.size and holes[next_hole].to.is_below(entry.key) {
      invariant 0 <= next_hole <= holes.size
      invariant merges(rows, entries, done, holes, next_hole)

      rows.push(:hole(holes[next_hole]))
      next_hole += 1
    }

    rows.push(:item(Item { key: entry.key, value: entry.value }))
    spec done += 1
  }

  for index, hole in holes[next_hole..] {
    invariant merges(rows, entries, entries.size, holes, next_hole + index)

    rows.push(:hole(hole))
  }

  rows
}

// Whether a row is one of a window's holes, or one of its items with the current value.
pub spec fn Feed.shows(self, row: Row<K, V>, window: Range<K>) -> Bool {
  match row {
    :item(item) => window.has(item.key) and identical(@get(item.key), some(item.value))
    :hole(hole) => @holes(window).has(hole)
  }
}

// Whether all of this row is below all of the other.
pub spec fn Row.comes_before(self, other: Row<K, V>) -> Bool {
  match (self, other) {
    (:item(low), :item(high)) => low.key < high.key
    (:item(item), :hole(hole)) => not hole.from.is_below(item.key)
    (:hole(hole), :item(item)) => hole.to.is_below(item.key)
    (:hole(low), :hole(high)) => low.comes_before(high)
  }
}

// Whether the rows are the first entries and the first holes in key order, and are below the rest.
spec fn merges<K: FeedKey, V: Owned>(
  rows: [Row<K, V>],
  entries: [Entry<K, V>],
  entry_count: Int,
  holes: [Range<K>],
  hole_count: Int,
) -> Bool {
  0 <= entry_count <= entries.size
    and 0 <= hole_count <= holes.size
    and (every row in rows {
      match row {
        :item(item) => any i in 0..entry_count {
          entries[i].key == item.key and identical(entries[i].value, item.value)
        }
        :hole(hole) => any i in 0..hole_count { holes[i] == hole }
      }
    })
    and (every i in 0..entry_count {
      any row in rows { row is :item(item) and item.key == entries[i].key }
    })
    and (every i in 0..hole_count {
      any row in rows { row is :hole(hole) and hole == holes[i] }
    })
    and (every i, row in rows {
      every j in 0..i { rows[j].comes_before(row) }
    })
    and (every i in 0..entry_count {
      every j in hole_count..holes.size { not holes[j].from.is_below(entries[i].key) }
    })
    and (every i in entry_count..entries.size {
      every j in 0..hole_count { holes[j].to.is_below(entries[i].key) }
    })
}
