// The lemmas about how a coverage's segments stand for its keys, ranges and windows.
part of coverage

proof fn Coverage.keys_have_the_times_above_them(self) {
  claim every key: K { @fetched_at(key) == @time_above(:before(key)) }
}

proof fn a_range_is_its_segments<K: FeedKey>(
  coverage: Coverage<K>,
  range: Range<K>,
  first: Int,
  end: Int,
) {
  require 0 <= first < coverage.segments.size, 0 <= end < coverage.segments.size
  require coverage.segments[first].from == range.from, coverage.segments[end].from == range.to
  claim every key: K { range.has(key) == (first <= coverage.index_of(key) < end) }
  claim every edge: Edge<K> {
    (not edge.precedes(range.from) and edge.precedes(range.to))
      == (first <= coverage.index_above(edge) < end)
  }
}

proof fn holes_are_divided_only_at<K: FeedKey>(coverage: Coverage<K>, first: Int, end: Int) {
  spec segments = coverage.segments

  require 0 <= first < segments.size, 0 <= end < segments.size
  require every edge: Edge<K> {
    if coverage.divides_hole(edge) { edge == segments[first].from or edge == segments[end].from }
  }

  claim every i in 1..segments.size {
    i == first
      or i == end
      or segments[i - 1].fetched_at is not none
      or segments[i].fetched_at is not none
  }
}

proof fn one_more_part<K: FeedKey>(parts: [Part<K>], next: Part<K>, from: Edge<K>) {
  require are_end_to_end(parts, from), next.range.from == top_of(parts, from)
  require not next.range.to.precedes(next.range.from)
  claim are_end_to_end(parts + [next], from)
}

// Two windows give the same hole, if it stops short of each edge that they don't share.
pub proof fn a_hole_is_in_both<K: FeedKey>(
  coverage: Coverage<K>,
  hole: Range<K>,
  a: Range<K>,
  b: Range<K>,
) {
  require coverage.holes(a) returns _, coverage.holes(b) returns _
  require a.from == b.from or (a.from.precedes(hole.from) and b.from.precedes(hole.from))
  require a.to == b.to or (hole.to.precedes(a.to) and hole.to.precedes(b.to))
  claim coverage.holes(a).has(hole) == coverage.holes(b).has(hole)

  prove every index in 0..coverage.segments.size {
    coverage.gives_hole(index, a, hole) == coverage.gives_hole(index, b, hole)
  }
}
