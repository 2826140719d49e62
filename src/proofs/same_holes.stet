// Proves that the holes depend only on what's covered, and not on how it's cut into segments.
part of coverage

pub proof fn same_holes<K: FeedKey>(a: Coverage<K>, b: Coverage<K>, window: Range<K>) {
  require a.has_whole_holes(), b.has_whole_holes()
  require every edge: Edge<K> { a.spans(edge) == b.spans(edge) }
  claim if a.holes(window) returns holes and b.holes(window) returns others {
    every hole in holes { others.has(hole) }
  }

  prove every index, segment in a.segments {
    if segment.fetched_at is none {
      b.segments[b.index_above(segment.from)].fetched_at is none
        and b.segment_range(b.index_above(segment.from)) == a.segment_range(index)
    }
  } by {
    same_hole(a, b, index)
  }
}

// A hole's neighbors are covered, so its twin can't be any wider or narrower.
proof fn same_hole<K: FeedKey>(a: Coverage<K>, b: Coverage<K>, index: Int) {
  require a.has_whole_holes(), b.has_whole_holes()
  require every edge: Edge<K> { a.spans(edge) == b.spans(edge) }
  require 0 <= index < a.segments.size, a.segments[index].fetched_at is none

  spec twin = b.index_above(a.segments[index].from)
  claim b.segments[twin].fetched_at is none and b.segment_range(twin) == a.segment_range(index)

  prove index == 0 or b.spans(a.segments[index - 1].from)
  prove b.index_above(b.segments[twin].from) == twin
  prove a.spans(b.segments[twin].from) == b.spans(b.segments[twin].from)
  prove not a.spans(b.segments[twin].from)
  prove index == 0 or a.segments[index - 1].from.precedes(b.segments[twin].from)
  prove a.index_above(b.segments[twin].from) == index
  prove b.segments[twin].from == a.segments[index].from
  prove index + 1 == a.segments.size or b.spans(a.segments[index + 1].from)
  prove twin + 1 == b.segments.size or a.spans(b.segments[twin + 1].from)
}
