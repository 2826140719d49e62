// Records which keys have been fetched, and how recently.
part proofs/same_holes

import ./keys { FeedKey }
import ./range { Edge, Range, are_apart, are_within, push_joining }

// The keys from one edge up to the next segment's, and the time of the newest page that covers
// them. A segment with no time is a hole.
type Segment<K: FeedKey> { from: Edge<K>, fetched_at: Moment? }

// What a window leaves of a segment.
pub data Part<K: FeedKey> { range: Range<K>, fetched_at: Moment? }

// A range, and when a page spoke of it.
pub data Fetch<K: FeedKey> { range: Range<K>, time: Moment }

pub type Coverage<K: FeedKey> { segments: List<Segment<K>> } where segments.size > 0
  claim @segments[0].from is :start
  claim @segments[@segments.size - 1].fetched_at is none
  claim every i in 0..@segments.size {
    every j in 0..i { @segments[j].from.precedes(@segments[i].from) }
  }

// Every edge but the first came from a page, and so has covered keys on one side. That's why two
// holes are never neighbors. It's false partway through `add`.
pub spec fn Coverage.has_whole_holes(self) -> Bool {
  every i in 1..@segments.size {
    @segments[i - 1].fetched_at is not none or @segments[i].fetched_at is not none
  }
}

spec fn Coverage.divides_hole(self, edge: Edge<K>) -> Bool {
  any i in 1..@segments.size {
    @segments[i].from == edge
      and @segments[i - 1].fetched_at is none
      and @segments[i].fetched_at is none
  }
}

// Whether the place just above an edge is covered. Two edges may have no key between them, so the
// covered keys aren't enough to say where a hole begins and ends.
pub spec fn Coverage.spans(self, edge: Edge<K>) -> Bool { @time_above(edge) is not none }

spec fn Coverage.time_above(self, edge: Edge<K>) -> Moment? {
  @segments[@index_above(edge)].fetched_at
}

// Whether all that's above a covered place is covered too, and no older.
pub spec fn Coverage.has_rising_times(self) -> Bool {
  every low: Edge<K> {
    every high: Edge<K> {
      if low.precedes(high) and high is not :end and @time_above(low) is some(time) {
        @time_above(high) is some(later) and time <= later
      }
    }
  }
}

spec fn Coverage.index_above(self, edge: Edge<K>) -> Int {
  claim 0 <= result < @segments.size
  claim every index in 0..@segments.size {
    edge.precedes(@segments[index].from) == (index > result)
  }

  (@segments.find_where(segment => edge.precedes(segment.from)) else @segments.size) - 1
}

pub fn Coverage.new() -> Coverage<K> {
  claim every key: K { result.fetched_at(key) is none }
  claim result.has_whole_holes() and every edge: Edge<K> { not result.spans(edge) }
  claim result.has_rising_times()

  Coverage { segments: [Segment { from: :start, fetched_at: none }] }
}

// Records many ranges, in any order. They go in by their lower edges, so that the only segments
// above each are from ranges that overlap it.
pub fn Coverage.of(take fetches: List<Fetch<K>>) -> Coverage<K> {
  claim every key: K { result.is_newest_of(old fetches, key) }
  claim every edge: Edge<K> {
    result.spans(edge) == any fetch in old fetches { fetch.range.spans(edge) }
  }

  claim result.has_whole_holes()
  claim if every fetch in old fetches { fetch.range.to is :end } { result.has_rising_times() }

  // A range with no room for a key would cut a hole in two.
  fetches.retain(fetch => not fetch.range.is_empty())
  fetches.sort_with((a, b) => a.range.from.precedes(b.range.from))
  prove every fetch in fetches { (old fetches).has(fetch) and not fetch.range.is_empty() }
  prove every fetch in old fetches { fetch.range.is_empty() or fetches.has(fetch) }

  var coverage = Coverage<K>.new()
  for count, fetch in fetches {
    invariant every key: K { coverage.is_newest_of(fetches[..count], key) }
    invariant every edge: Edge<K> {
      coverage.spans(edge) == any done in fetches[..count] { done.range.spans(edge) }
    }

    invariant coverage.has_whole_holes()
    invariant if every each in fetches { each.range.to is :end } { coverage.has_rising_times() }

    coverage.add_past_newer(fetch.range, fetch.time)
  }

  coverage
}

// Whether a key has the time of the newest fetch that has it, or none if no fetch does.
pub spec fn Coverage.is_newest_of(self, fetches: [Fetch<K>], key: K) -> Bool {
  if @fetched_at(key) is some(time) {
    (any fetch in fetches { fetch.range.has(key) and fetch.time == time })
      and not any fetch in fetches { fetch.range.has(key) and fetch.time > time }
  } else {
    not any fetch in fetches { fetch.range.has(key) }
  }
}

// The time of the newest page that covers the key, or none if no page does.
pub fn Coverage.fetched_at(self, key: K) -> Moment? { @segments[@index_of(key)].fetched_at }

// The same for the place just above an edge.
pub fn Coverage.fetched_above(self, edge: Edge<K>) -> Moment? {
  claim result == @time_above(edge)
  claim if @has_rising_times() and result is some(time) {
    every key: K {
      if edge.is_below(key) { @fetched_at(key) is some(later) and time <= later }
    }
  }

  proof @keys_have_the_times_above_them()
  @segments[@segments[1..].partition_point(segment => not edge.precedes(segment.from))].fetched_at
}

// Where the hole that runs to the end begins. It has no room for a key if there's no such hole.
pub fn Coverage.last_hole_from(self) -> read Edge<K> {
  claim if @has_whole_holes() {
    every edge: Edge<K> {
      edge.precedes(result) != every other: Edge<K> { other.precedes(edge) or not @spans(other) }
    }
  }

  claim every key: K {
    if result.is_below(key) { @fetched_at(key) is none }
  }

  spec last = @segments.size - 1
  prove every edge: Edge<K> {
    if @has_whole_holes() and edge.precedes(@segments[last].from) {
      last > 0
        and @spans(@segments[last - 1].from)
        and (@spans(edge) or edge.precedes(@segments[last - 1].from))
    }
  }

  @segments[@segments.size - 1].from
}

proof fn Coverage.keys_have_the_times_above_them(self) {
  claim every key: K { @fetched_at(key) == @time_above(:before(key)) }
}

fn Coverage.index_of(self, key: K) -> Int {
  claim 0 <= result < @segments.size
  claim every index in 0..@segments.size {
    @segments[index].from.is_below(key) == (index <= result)
  }

  // The first segment begins below every key.
  @segments[1..].partition_point(segment => segment.from.is_below(key))
}

// Records that a range was fetched at a time. Keys that were fetched more recently keep their time.
pub fn Coverage.add(edit self, range: Range<K>, time: Moment) {
  claim every key: K {
    before = (old self).fetched_at(key)
    @fetched_at(key) == if range.has(key) { some(max(before else time, time)) } else { before }
  }

  claim every edge: Edge<K> {
    @time_above(edge) == renewed((old self).time_above(edge), time, range.spans(edge))
  }

  claim every edge: Edge<K> {
    @spans(edge) == ((old self).spans(edge) or range.spans(edge))
  }

  claim if (old self).has_whole_holes() { @has_whole_holes() }
  claim if (old self).has_rising_times() and range.to is :end { @has_rising_times() }

  // Its edges would cut a hole in two, with nothing between the halves.
  if not range.is_empty() { @cover(range, time) }
}

// Does the same even for a range with no room for a key, but passes over its first segments if
// they're as new. In `Coverage.of` the rest are then all older, and so become one.
fn Coverage.add_past_newer(edit self, range: Range<K>, time: Moment) {
  claim @is_renewed(old self, range, time)
  claim if (old self).has_whole_holes() { @has_whole_holes() }

  rest = Range { from: @end_of_newer(range.from, time), to: range.to }
  if rest.from.precedes(rest.to) { @cover(rest, time) }
}

// How far above an edge all was fetched at a time or later.
fn Coverage.end_of_newer(self, from: Edge<K>, time: Moment) -> Edge<K> {
  claim not result.precedes(from)
  claim every key: K {
    if from.is_below(key) and not result.is_below(key) {
      not is_older(@fetched_at(key), time, with_holes: true)
    }
  }

  claim every edge: Edge<K> {
    if not edge.precedes(from) and edge.precedes(result) {
      not is_older(@time_above(edge), time, with_holes: true)
    }
  }

  first = @segments[1..].partition_point(segment => not from.precedes(segment.from))
  var end = first
  while end + 1 < @segments.size
      and not is_older(@segments[end].fetched_at, time, with_holes: true) {
    end += 1
  }

  if end == first { from } else { @segments[end].from }
}

// Whether all that's between a range's edges has been given a time, and nothing else has changed.
spec fn Coverage.is_renewed(self, before: Coverage<K>, range: Range<K>, time: Moment) -> Bool {
  has_right_keys = every key: K {
    @fetched_at(key) == renewed(before.fetched_at(key), time, range.has(key))
  }

  has_right_keys and every edge: Edge<K> {
    is_inside = not edge.precedes(range.from) and edge.precedes(range.to)
    @time_above(edge) == renewed(before.time_above(edge), time, is_inside)
  }
}

// Gives a time to all that's between two edges, even if there's no room for a key there.
fn Coverage.cover(edit self, range: Range<K>, time: Moment) {
  spec is_forward = range.from.precedes(range.to)
  claim if is_forward { @is_renewed(old self, range, time) }
  claim if is_forward and (old self).has_whole_holes() { @has_whole_holes() }

  first = @split_at(range.from)
  end = @split_at(range.to)
  spec split = self
  @renew(first, end, time)

  // These steps keep the proof short for keys with lists in them.
  proof if is_forward {
    a_range_is_its_segments(split, range, first, end)
    prove @is_renewed(old self, range, time)
    if (old self).has_whole_holes() {
      holes_are_divided_only_at(split, first, end)
      prove @has_whole_holes()
    }
  }

  // Otherwise each refresh of a range would visit the edges of all the pages that it has overruled.
  if end - first > 1 and @segments[first..end].all(segment => segment.fetched_at == time) {
    @join(first, end)
  }
}

// Gives a time to some segments, except those that have a later one.
fn Coverage.renew(edit self, first: Int, end: Int, time: Moment) {
  require 0 <= first, end < @segments.size
  claim @segments.size == old @segments.size
  claim every at, segment in old @segments {
    @segments[at].from == segment.from
      and @segments[at].fetched_at == renewed(segment.fetched_at, time, first <= at < end)
  }

  claim every edge: Edge<K> {
    @time_above(edge)
      == renewed((old self).time_above(edge), time, first <= (old self).index_above(edge) < end)
  }

  claim every key: K {
    @fetched_at(key)
      == renewed((old self).fetched_at(key), time, first <= (old self).index_of(key) < end)
  }

  for index in first..end {
    @segments[index].fetched_at = max(@segments[index].fetched_at else time, time)
  }
}

spec fn renewed(before: Moment?, time: Moment, is_fetched: Bool) -> Moment? {
  if is_fetched { some(max(before else time, time)) } else { before }
}

proof fn a_range_is_its_segments<K: FeedKey>(
  coverage: Coverage<K>,
  range: Range<K>,
  first: Int,
  end: Int,
) {
  require 0 <= first < coverage.segments.size, 0 <= end < coverage.segments.size
  require coverage.segments[first].from == range.from, coverage.segments[end].from == range.to
  claim every key: K { range.has(key) == (first <= coverage.index_of(key) < end) }
  claim every edge: Edge<K> {
    (not edge.precedes(range.from) and edge.precedes(range.to))
      == (first <= coverage.index_above(edge) < end)
  }
}

proof fn holes_are_divided_only_at<K: FeedKey>(coverage: Coverage<K>, first: Int, end: Int) {
  spec segments = coverage.segments

  require 0 <= first < segments.size, 0 <= end < segments.size
  require every edge: Edge<K> {
    if coverage.divides_hole(edge) { edge == segments[first].from or edge == segments[end].from }
  }

  claim every i in 1..segments.size {
    i == first
      or i == end
      or segments[i - 1].fetched_at is not none
      or segments[i].fetched_at is not none
  }
}

// Makes one segment of a run that was all fetched at the same time.
fn Coverage.join(edit self, first: Int, end: Int) {
  require 0 <= first < end < @segments.size
  spec has_one_time = every index in first..end {
    (old @segments)[index].fetched_at == (old @segments)[first].fetched_at
  }

  claim if has_one_time {
    every key: K { @fetched_at(key) == (old self).fetched_at(key) }
  }

  claim if has_one_time {
    every edge: Edge<K> { @time_above(edge) == (old self).time_above(edge) }
  }

  claim if has_one_time and (old self).has_whole_holes() { @has_whole_holes() }

  @segments.remove_range(first + 1, end)
}

// Makes sure that a segment begins at the edge, and returns its index.
fn Coverage.split_at(edit self, edge: Edge<K>) -> Int {
  claim 0 <= result < @segments.size and @segments[result].from == edge
  claim every index, segment in old @segments {
    if segment.from.precedes(edge) { index < result and @segments[index] == segment }
  }

  claim every key: K { @fetched_at(key) == (old self).fetched_at(key) }
  claim every other: Edge<K> { @time_above(other) == (old self).time_above(other) }
  claim every other: Edge<K> {
    if @divides_hole(other) { other == edge or (old self).divides_hole(other) }
  }

  index = @segments[1..].partition_point(segment => not edge.precedes(segment.from))
  if @segments[index].from == edge { return index }

  @segments.insert(index + 1, Segment { from: edge, fetched_at: @segments[index].fetched_at })
  index + 1
}

// Cuts a window into parts that each have one time, or are in a hole. They're in key order. Some
// may have no room for a key, and neighbors may have the same time.
pub fn Coverage.parts(self, window: Range<K>) -> List<Part<K>> {
  claim every part in result { @is_right_about(part) and part.range.is_within(window) }
  claim every part in result {
    part.range.is_empty() or @fetched_above(part.range.from) == part.fetched_at
  }

  claim if not window.to.precedes(window.from) {
    are_end_to_end(result, window.from) and top_of(result, window.from) == window.to
  }

  (first, end) = @indexes_in(window)
  var parts = List<Part<K>>()
  for index in first..end {
    invariant every part in parts { @is_right_about(part) and part.range.is_within(window) }
    invariant every part in parts {
      part.range.is_empty() or @fetched_above(part.range.from) == part.fetched_at
    }

    invariant if not window.to.precedes(window.from) {
      are_end_to_end(parts, window.from)
        and top_of(parts, window.from)
          == if index == first {
            window.from
          } else {
            @segment_range(index - 1).intersection(window).to
          }
    }

    range = @segment_range(index).intersection(window)
    prove range.is_empty() or @index_above(range.from) == index
    proof if not window.to.precedes(window.from) {
      prove not range.to.precedes(range.from)
      prove if index == first {
        range.from == window.from
      } else {
        range.from == @segments[index].from
          and range.from == @segment_range(index - 1).intersection(window).to
      }

      one_more_part(parts, Part { range, fetched_at: @segments[index].fetched_at }, window.from)
    }

    parts.push(Part { range, fetched_at: @segments[index].fetched_at })
  }

  parts
}

pub spec fn Coverage.is_right_about(self, part: Part<K>) -> Bool {
  every key: K {
    if part.range.has(key) { @fetched_at(key) == part.fetched_at }
  }
}

// Whether the first part begins at an edge, each other where the last ended, and none is backward.
pub spec fn are_end_to_end<K: FeedKey>(parts: [Part<K>], from: Edge<K>) -> Bool {
  every i, part in parts {
    part.range.from == top_of(parts[..i], from) and not part.range.to.precedes(part.range.from)
  }
}

proof fn one_more_part<K: FeedKey>(parts: [Part<K>], next: Part<K>, from: Edge<K>) {
  require are_end_to_end(parts, from), next.range.from == top_of(parts, from)
  require not next.range.to.precedes(next.range.from)
  claim are_end_to_end(parts + [next], from)
}

// Where the last part ends, or the edge that they'd begin at if there are none.
pub spec fn top_of<K: FeedKey>(parts: [Part<K>], from: Edge<K>) -> Edge<K> {
  if parts.size == 0 { from } else { parts[parts.size - 1].range.to }
}

// The parts of a window that no page covers, in key order.
pub fn Coverage.holes(self, window: Range<K>) -> List<Range<K>> {
  claim every key: K {
    result.any(hole => hole.has(key)) == (window.has(key) and @fetched_at(key) is none)
  }

  claim if @has_whole_holes() {
    every i, hole in result {
      not hole.is_empty() and every j in 0..i { result[j].comes_before(hole) }
    }
  }

  claim every hole: Range<K> {
    result.has(hole) == any index in 0..@segments.size { @gives_hole(index, window, hole) }
  }

  claim if @has_whole_holes() {
    every hole in result { hole.to == window.to or @spans(hole.to) }
  }

  claim every hole in result { not hole.from.precedes(window.from) }
  claim every hole in result { not window.to.precedes(hole.to) }
  claim every hole in result {
    every edge: Edge<K> { not (hole.spans(edge) and @spans(edge)) }
  }

  (first, end) = @indexes_in(window)
  var holes = List<Range<K>>()
  for index in first..end {
    invariant holes.size <= index
    invariant if @has_whole_holes() {
      every i, hole in holes {
        not hole.is_empty() and every j in 0..i { holes[j].comes_before(hole) }
      }
    }

    invariant if @has_whole_holes() {
      every hole in holes {
        index == @segments.size
          or hole.to.precedes(@segments[index].from)
          or (hole.to == @segments[index].from and @segments[index].fetched_at is not none)
      }
    }

    invariant if @has_whole_holes() {
      every hole in holes { hole.to == window.to or @spans(hole.to) }
    }

    invariant every hole: Range<K> {
      holes.has(hole) == any done in 0..index { @gives_hole(done, window, hole) }
    }

    // The holes so far have just the window's uncovered keys below this segment.
    invariant every key: K {
      holes.any(hole => hole.has(key))
        == (window.has(key) and @fetched_at(key) is none and @index_of(key) < index)
    }

    if @segments[index].fetched_at is not none { continue }
    hole = @segment_range(index).intersection(window)
    if not hole.is_empty() { holes.push(hole) }
  }

  holes
}

// Whether a hole is what the window leaves of the segment at an index.
spec fn Coverage.gives_hole(self, index: Int, window: Range<K>, hole: Range<K>) -> Bool {
  0 <= index < @segments.size
    and @segments[index].fetched_at is none
    and hole == @segment_range(index).intersection(window)
    and not hole.is_empty()
}

// The parts of a window that were last fetched before a time, or with `with_holes`, that haven't
// been fetched since. They're in key order, and neighbors are joined.
pub fn Coverage.older_parts(
  self,
  window: Range<K>,
  time: Moment,
  with_holes: Bool = false,
) -> List<Range<K>> {
  claim every key: K {
    result.any(part => part.has(key))
      == (window.has(key) and is_older(@fetched_at(key), time, with_holes))
  }

  claim are_apart(result)
  claim are_within(result, window)

  (first, end) = @indexes_in(window)
  var parts = List<Range<K>>(), lowest = first
  for index in first..end {
    invariant first <= lowest <= index and are_apart(parts)
    invariant lowest == index
      or (index < end
        and every at in lowest..index + 1 { is_older(@segments[at].fetched_at, time, with_holes) })

    invariant are_within(parts, window)
    invariant lowest == @segments.size
      or every part in parts { not @segments[lowest].from.precedes(part.to) }

    invariant every key: K {
      parts.any(part => part.has(key))
        == (window.has(key)
          and @index_of(key) < lowest
          and is_older(@fetched_at(key), time, with_holes))
    }

    // Inside a part this only compares times, which is much quicker than comparing edges.
    if not is_older(@segments[index].fetched_at, time, with_holes) {
      lowest = index + 1
    } else if index + 1 == end or not is_older(@segments[index + 1].fetched_at, time, with_holes) {
      part = Range { from: @segments[lowest].from, to: @segment_range(index).to }
      prove every key: K { part.has(key) == (lowest <= @index_of(key) <= index) }
      prove every key: K {
        if part.has(key) { is_older(@fetched_at(key), time, with_holes) }
      }

      prove every lower in parts { not part.intersection(window).from.precedes(lower.to) }
      push_joining(edit parts, part.intersection(window))
      prove every each in parts { not part.to.precedes(each.to) }
      lowest = index + 1
    }
  }

  parts
}

// Whether `older_parts` has anything, which is quicker than listing it.
pub fn Coverage.has_older(self, window: Range<K>, time: Moment) -> Bool {
  claim result or every key: K {
    not (window.has(key) and is_older(@fetched_at(key), time, with_holes: false))
  }

  (first, end) = @indexes_in(window)
  for index in first..end {
    invariant every key: K {
      not (window.has(key)
        and @index_of(key) < index
        and is_older(@fetched_at(key), time, with_holes: false))
    }

    if not is_older(@segments[index].fetched_at, time, with_holes: false) { continue }
    if not @segment_range(index).intersection(window).is_empty() { return true }
  }

  false
}

fn is_older(fetched_at: Moment?, time: Moment, with_holes: Bool) -> Bool {
  if fetched_at is some(newest) { newest < time } else { with_holes }
}

// The edge above which all was fetched at a time or later, if each range that was added ran to the
// end. The times then rise with the keys.
pub fn Coverage.edge_since(self, time: Moment) -> Edge<K> {
  claim if @has_rising_times() {
    every key: K {
      result.is_below(key) == (@fetched_at(key) is some(newest) and newest >= time)
    }
  }

  prove every segment in @segments { @time_above(segment.from) == segment.fetched_at }
  index = @segments.partition_point(segment => {
    segment.from is not :end and is_older(segment.fetched_at, time, with_holes: true)
  })

  prove if @has_rising_times() {
    every at, segment in @segments {
      segment.from is :end or is_older(segment.fetched_at, time, with_holes: true) == (at < index)
    }
  }

  prove every key: K { @segments[@index_of(key)].from is not :end }
  @segments.get(index)?.from else :end
}

// The index of the first segment that a window overlaps, and the index after that of the last.
inline fn Coverage.indexes_in(self, window: Range<K>) -> (Int, Int) {
  claim 0 <= result.0 < @segments.size and 0 <= result.1 <= @segments.size
  claim every index in 1..@segments.size {
    window.from.precedes(@segments[index].from) == (index > result.0)
  }

  claim every index, segment in @segments {
    index < result.1 or not segment.from.precedes(window.to)
  }

  claim every index in 0..result.1 { not window.to.precedes(@segments[index].from) }

  first = if window.from is :start {
    0
  } else {
    @segments[1..].partition_point(segment => not window.from.precedes(segment.from))
  }

  if window.to is :end { return (first, @segments.size) }
  (first, @segments.partition_point(segment => segment.from.precedes(window.to)))
}

fn Coverage.segment_range(self, index: Int) -> Range<K> {
  require 0 <= index < @segments.size

  Range { from: @segments[index].from, to: @segments.get(index + 1)?.from else :end }
}
