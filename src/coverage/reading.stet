// Reads a coverage back as ranges: its parts, its holes, and what's older than a time.
part of coverage

// What a window leaves of a segment.
pub data Part<K: FeedKey> { range: Range<K>, fetched_at: Moment? }

// Cuts a window into parts that each have one time, or are in a hole. They're in key order. Some
// may have no room for a key, and neighbors may have the same time.
pub fn Coverage.parts(self, window: Range<K>) -> List<Part<K>> {
  claim every part in result { @is_right_about(part) and part.range.is_within(window) }
  claim every part in result {
    part.range.is_empty() or @fetched_above(part.range.from) == part.fetched_at
  }

  claim if not window.to.precedes(window.from) {
    are_end_to_end(result, window.from) and top_of(result, window.from) == window.to
  }

  (first, end) = @indexes_in(window)
  var parts = List<Part<K>>()
  for index in first..end {
    invariant every part in parts { @is_right_about(part) and part.range.is_within(window) }
    invariant every part in parts {
      part.range.is_empty() or @fetched_above(part.range.from) == part.fetched_at
    }

    invariant if not window.to.precedes(window.from) {
      are_end_to_end(parts, window.from)
        and top_of(parts, window.from)
          == if index == first {
            window.from
          } else {
            @segment_range(index - 1).intersection(window).to
          }
    }

    range = @segment_range(index).intersection(window)
    prove range.is_empty() or @index_above(range.from) == index
    proof if not window.to.precedes(window.from) {
      prove not range.to.precedes(range.from)
      prove if index == first {
        range.from == window.from
      } else {
        range.from == @segments[index].from
          and range.from == @segment_range(index - 1).intersection(window).to
      }

      one_more_part(parts, Part { range, fetched_at: @segments[index].fetched_at }, window.from)
    }

    parts.push(Part { range, fetched_at: @segments[index].fetched_at })
  }

  parts
}

pub spec fn Coverage.is_right_about(self, part: Part<K>) -> Bool {
  every key: K {
    if part.range.has(key) { @fetched_at(key) == part.fetched_at }
  }
}

// Whether the first part begins at an edge, each other where the last ended, and none is backward.
pub spec fn are_end_to_end<K: FeedKey>(parts: [Part<K>], from: Edge<K>) -> Bool {
  every i, part in parts {
    part.range.from == top_of(parts[..i], from) and not part.range.to.precedes(part.range.from)
  }
}

// Where the last part ends, or the edge that they'd begin at if there are none.
pub spec fn top_of<K: FeedKey>(parts: [Part<K>], from: Edge<K>) -> Edge<K> {
  if parts.size == 0 { from } else { parts[parts.size - 1].range.to }
}

// The parts of a window that aren't covered, in key order.
pub fn Coverage.holes(self, window: Range<K>) -> List<Range<K>> {
  claim every key: K {
    result.any(hole => hole.has(key)) == (window.has(key) and @fetched_at(key) is none)
  }

  claim if @has_whole_holes() {
    every i, hole in result {
      not hole.is_empty() and every j in 0..i { result[j].comes_before(hole) }
    }
  }

  claim every hole: Range<K> {
    result.has(hole) == any index in 0..@segments.size { @gives_hole(index, window, hole) }
  }

  claim if @has_whole_holes() {
    every hole in result { hole.to == window.to or @spans(hole.to) }
  }

  claim every hole in result { not hole.from.precedes(window.from) }
  claim every hole in result { not window.to.precedes(hole.to) }
  claim every hole in result {
    every edge: Edge<K> { not (hole.spans(edge) and @spans(edge)) }
  }

  (first, end) = @indexes_in(window)
  var holes = List<Range<K>>()
  for index in first..end {
    invariant holes.size <= index
    invariant if @has_whole_holes() {
      every i, hole in holes {
        not hole.is_empty() and every j in 0..i { holes[j].comes_before(hole) }
      }
    }

    invariant if @has_whole_holes() {
      every hole in holes {
        index == @segments.size
          or hole.to.precedes(@segments[index].from)
          or (hole.to == @segments[index].from and @segments[index].fetched_at is not none)
      }
    }

    invariant if @has_whole_holes() {
      every hole in holes { hole.to == window.to or @spans(hole.to) }
    }

    invariant every hole: Range<K> {
      holes.has(hole) == any done in 0..index { @gives_hole(done, window, hole) }
    }

    // The holes so far have just the window's uncovered keys below this segment.
    invariant every key: K {
      holes.any(hole => hole.has(key))
        == (window.has(key) and @fetched_at(key) is none and @index_of(key) < index)
    }

    if @segments[index].fetched_at is not none { continue }
    hole = @segment_range(index).intersection(window)
    if not hole.is_empty() { holes.push(hole) }
  }

  holes
}

// Whether a hole is what the window leaves of the segment at an index.
spec fn Coverage.gives_hole(self, index: Int, window: Range<K>, hole: Range<K>) -> Bool {
  0 <= index < @segments.size
    and @segments[index].fetched_at is none
    and hole == @segment_range(index).intersection(window)
    and not hole.is_empty()
}

// Where the hole that runs to the end begins. It has no room for a key if there's no such hole.
pub fn Coverage.last_hole_from(self) -> read Edge<K> {
  claim if @has_whole_holes() {
    every edge: Edge<K> {
      edge.precedes(result) != every other: Edge<K> { other.precedes(edge) or not @spans(other) }
    }
  }

  claim every key: K {
    if result.is_below(key) { @fetched_at(key) is none }
  }

  spec last = @segments.size - 1
  prove every edge: Edge<K> {
    if @has_whole_holes() and edge.precedes(@segments[last].from) {
      last > 0
        and @spans(@segments[last - 1].from)
        and (@spans(edge) or edge.precedes(@segments[last - 1].from))
    }
  }

  @segments[@segments.size - 1].from
}

// The parts of a window whose time is before this one, and with `with_holes`, its holes too.
// They're in key order, and neighbors are joined.
pub fn Coverage.older_parts(
  self,
  window: Range<K>,
  time: Moment,
  with_holes: Bool = false,
) -> List<Range<K>> {
  claim every key: K {
    result.any(part => part.has(key))
      == (window.has(key) and is_older(@fetched_at(key), time, with_holes))
  }

  claim are_apart(result)
  claim are_within(result, window)

  (first, end) = @indexes_in(window)
  var parts = List<Range<K>>(), lowest = first
  for index in first..end {
    invariant first <= lowest <= index and are_apart(parts)
    invariant lowest == index
      or (index < end
        and every at in lowest..index + 1 { is_older(@segments[at].fetched_at, time, with_holes) })

    invariant are_within(parts, window)
    invariant lowest == @segments.size
      or every part in parts { not @segments[lowest].from.precedes(part.to) }

    invariant every key: K {
      parts.any(part => part.has(key))
        == (window.has(key)
          and @index_of(key) < lowest
          and is_older(@fetched_at(key), time, with_holes))
    }

    // Inside a part this only compares times, which is much quicker than comparing edges.
    if not is_older(@segments[index].fetched_at, time, with_holes) {
      lowest = index + 1
    } else if index + 1 == end or not is_older(@segments[index + 1].fetched_at, time, with_holes) {
      part = Range { from: @segments[lowest].from, to: @segment_range(index).to }
      prove every key: K { part.has(key) == (lowest <= @index_of(key) <= index) }
      prove every key: K {
        if part.has(key) { is_older(@fetched_at(key), time, with_holes) }
      }

      prove every lower in parts { not part.intersection(window).from.precedes(lower.to) }
      push_joining(edit parts, part.intersection(window))
      prove every each in parts { not part.to.precedes(each.to) }
      lowest = index + 1
    }
  }

  parts
}

// Whether `older_parts` has anything, which is quicker than listing it.
pub fn Coverage.has_older(self, window: Range<K>, time: Moment) -> Bool {
  claim result or every key: K {
    not (window.has(key) and is_older(@fetched_at(key), time, with_holes: false))
  }

  (first, end) = @indexes_in(window)
  for index in first..end {
    invariant every key: K {
      not (window.has(key)
        and @index_of(key) < index
        and is_older(@fetched_at(key), time, with_holes: false))
    }

    if not is_older(@segments[index].fetched_at, time, with_holes: false) { continue }
    if not @segment_range(index).intersection(window).is_empty() { return true }
  }

  false
}

// The edge above which every key has this time or a later one. It's for a coverage whose times rise
// with the keys, as those of `beyond_end` do.
pub fn Coverage.edge_since(self, time: Moment) -> Edge<K> {
  claim if @has_rising_times() {
    every key: K {
      result.is_below(key) == (@fetched_at(key) is some(newest) and newest >= time)
    }
  }

  prove every segment in @segments { @time_above(segment.from) == segment.fetched_at }
  index = @segments.partition_point(segment => {
    segment.from is not :end and is_older(segment.fetched_at, time, with_holes: true)
  })

  prove if @has_rising_times() {
    every at, segment in @segments {
      segment.from is :end or is_older(segment.fetched_at, time, with_holes: true) == (at < index)
    }
  }

  prove every key: K { @segments[@index_of(key)].from is not :end }
  @segments.get(index)?.from else :end
}

// The index of the first segment that a window overlaps, and the index after that of the last.
inline fn Coverage.indexes_in(self, window: Range<K>) -> (Int, Int) {
  claim 0 <= result.0 < @segments.size and 0 <= result.1 <= @segments.size
  claim every index in 1..@segments.size {
    window.from.precedes(@segments[index].from) == (index > result.0)
  }

  claim every index, segment in @segments {
    index < result.1 or not segment.from.precedes(window.to)
  }

  claim every index in 0..result.1 { not window.to.precedes(@segments[index].from) }

  first = if window.from is :start { 0 } else { @search_above(window.from) }
  if window.to is :end { return (first, @segments.size) }
  (first, @segments.partition_point(segment => segment.from.precedes(window.to)))
}

fn Coverage.segment_range(self, index: Int) -> Range<K> {
  require 0 <= index < @segments.size

  Range { from: @segments[index].from, to: @segments.get(index + 1)?.from else :end }
}
