// Ranges of keys, whose ends may be inclusive, exclusive or unbounded.
part proofs/edge_order

import ./keys { FeedKey }

// A place between keys. It's never on a key, so two ranges that share an edge neither overlap nor
// leave a gap.
pub type Edge<K: FeedKey> = start | before(K) | after(K) | end

// Whether the key is on the higher side of this edge.
pub fn Edge.is_below(self, key: K) -> Bool {
  claim result == is_lower(self, :after(key))

  match self {
    :start => true
    :before(own) => own <= key
    :after(own) => own < key
    :end => false
  }
}

// Whether this edge is strictly lower than the other.
pub fn Edge.precedes(self, other: Edge<K>) -> Bool {
  claim result == is_lower(self, other)

  match other {
    :start => false
    :before(key) => @is_below(key) and self != other
    :after(key) => @is_below(key)
    :end => self is not :end
  }
}

// Edges are ordered by key, and then by side.
//
// A release may prove the package's claims again for its own key type, whose `<` can be a large
// formula. So this is opaque, and proofs go by the few laws in proofs/edge_order.stet instead.
pub spec fn is_lower<K: FeedKey>(a: Edge<K>, b: Edge<K>) -> Bool {
  opaque
  match (a, b) {
    (:end, _) | (_, :start) => false
    (:start, _) | (_, :end) => true
    (:before(low), :after(high)) => low <= high
    (:before(low), :before(high)) | (:after(low), :before(high) | :after(high)) => low < high
  }
}

// The keys between a lower edge and a higher one.
pub data Range<K: FeedKey> { from: Edge<K>, to: Edge<K> }

pub fn Range.all() -> Range<K> { Range { from: :start, to: :end } }

// The keys from `first` to `last`, including both.
pub fn Range.inclusive(take first: K, take last: K) -> Range<K> {
  claim every key: K { result.has(key) == (old first <= key <= old last) }

  Range { from: :before(first), to: :after(last) }
}

pub fn Range.has(self, key: K) -> Bool { @from.is_below(key) and not @to.is_below(key) }

// Whether there's no room for a key between the edges.
pub fn Range.is_empty(self) -> Bool {
  claim if result {
    every key: K { not @has(key) }
  }

  claim result or @from.precedes(@to)

  if not @from.precedes(@to) { return true }

  match @to {
    :before(high) if @from is :start => high.is_lowest()
    :before(high) => @from is :after(low) and low.is_just_before(high)
    :end => @from is :after(low) and low.is_highest()
    :start | :after(_) => false
  }
}

// Whether this range ends before the other begins, without touching it.
pub spec fn Range.comes_before(self, other: Range<K>) -> Bool { @to.precedes(other.from) }

// Whether the range includes the place just above an edge, even if no key is there.
pub spec fn Range.spans(self, edge: Edge<K>) -> Bool {
  not @is_empty() and not edge.precedes(@from) and edge.precedes(@to)
}

// The keys that are in both ranges.
internal fn Range.intersection(self, other: Range<K>) -> Range<K> {
  claim every key: K { result.has(key) == (@has(key) and other.has(key)) }
  claim result.is_within(self) and result.is_within(other)
  claim identical(result.from, @from) or identical(result.from, other.from)
  claim identical(result.to, @to) or identical(result.to, other.to)

  Range {
    from: if @from.precedes(other.from) { other.from } else { @from },
    to: if @to.precedes(other.to) { @to } else { other.to },
  }
}

// Adds a range above the others, and joins it to the last if there's no room for a key between
// them. An empty range is left out.
internal fn push_joining<K: FeedKey>(edit ranges: List<Range<K>>, take range: Range<K>) {
  spec is_above = every lower in old ranges { not (old range).from.precedes(lower.to) }
  claim if is_above and are_apart(old ranges) {
    are_apart(ranges) and every key: K {
      ranges.any(each => each.has(key))
        == ((old ranges).any(each => each.has(key)) or (old range).has(key))
    }
  }

  claim every each in ranges {
    (each.to == (old range).to and not (old range).is_empty()) or (old ranges).has(each)
  }

  claim every window: Range<K> {
    if are_within(old ranges, window) and (old range).is_within(window) {
      are_within(ranges, window)
    }
  }

  if range.is_empty() { return }

  if edit ranges.last() is some(last) and Range { from: last.to, to: range.from }.is_empty() {
    last.to = range.to
  } else {
    ranges.push(range)
  }
}

// Does the same with each of some ranges, which are in key order.
internal fn append_joining<K: FeedKey>(edit ranges: List<Range<K>>, more: [Range<K>]) {
  spec is_in_order = are_apart(old ranges) and are_in_order(more) and every lower in old ranges {
    every higher in more { not higher.from.precedes(lower.to) }
  }

  claim if is_in_order {
    are_apart(ranges) and every key: K {
      ranges.any(each => each.has(key))
        == ((old ranges).any(each => each.has(key)) or more.any(each => each.has(key)))
    }
  }

  claim every window: Range<K> {
    if are_within(old ranges, window) and are_within(more, window) { are_within(ranges, window) }
  }

  for index, range in more {
    invariant if is_in_order {
      are_apart(ranges) and every lower in ranges {
        every at in index..more.size { not more[at].from.precedes(lower.to) }
      }
    }

    invariant if is_in_order {
      every key: K {
        ranges.any(each => each.has(key))
          == ((old ranges).any(each => each.has(key)) or any at in 0..index { more[at].has(key) })
      }
    }

    push_joining(edit ranges, range)
  }
}

// Whether neither edge is outside the window.
pub spec fn Range.is_within(self, window: Range<K>) -> Bool {
  not @from.precedes(window.from) and not window.to.precedes(@to)
}

pub spec fn are_within<K: FeedKey>(ranges: [Range<K>], window: Range<K>) -> Bool {
  every range in ranges { range.is_within(window) }
}

// Whether the ranges are in key order, with room for a key in each and between each two.
pub spec fn are_apart<K: FeedKey>(ranges: [Range<K>]) -> Bool {
  every i, range in ranges {
    not range.is_empty()
      and every j in 0..i { not Range { from: ranges[j].to, to: range.from }.is_empty() }
  }
}

// Whether the ranges are in key order, and none is empty or touches another.
pub spec fn are_in_order<K: FeedKey>(ranges: [Range<K>]) -> Bool {
  every i, range in ranges {
    not range.is_empty() and every j in 0..i { ranges[j].comes_before(range) }
  }
}
