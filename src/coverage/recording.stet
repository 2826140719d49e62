// Records ranges in a coverage, one at a time or many at once.
part of coverage

// Records one more range. Keys that already have a later time keep it.
pub fn Coverage.add(edit self, range: Range<K>, time: Moment) {
  claim every key: K {
    before = (old self).fetched_at(key)
    @fetched_at(key) == if range.has(key) { some(max(before else time, time)) } else { before }
  }

  claim every edge: Edge<K> {
    @time_above(edge) == renewed((old self).time_above(edge), time, range.spans(edge))
  }

  claim every edge: Edge<K> {
    @spans(edge) == ((old self).spans(edge) or range.spans(edge))
  }

  claim if (old self).has_whole_holes() { @has_whole_holes() }
  claim if (old self).has_rising_times() and range.to is :end { @has_rising_times() }

  // Its edges would cut a hole in two, with nothing between the halves.
  if not range.is_empty() { @cover(range, time) }
}

// Records many ranges, in any order. They go in by their lower edges, so that the only segments
// above each are from ranges that overlap it.
pub fn Coverage.of(take fetches: List<DatedRange<K>>) -> Coverage<K> {
  claim every key: K { result.is_newest_of(old fetches, key) }
  claim every edge: Edge<K> {
    result.spans(edge) == any fetch in old fetches { fetch.range.spans(edge) }
  }

  claim result.has_whole_holes()
  claim if every fetch in old fetches { fetch.range.to is :end } { result.has_rising_times() }

  // A range with no room for a key would cut a hole in two.
  fetches.retain(fetch => not fetch.range.is_empty())
  fetches.sort_with((a, b) => a.range.from.precedes(b.range.from))
  prove every fetch in fetches { (old fetches).has(fetch) and not fetch.range.is_empty() }
  prove every fetch in old fetches { fetch.range.is_empty() or fetches.has(fetch) }

  var coverage = Coverage<K>.new()
  for count, fetch in fetches {
    invariant every key: K { coverage.is_newest_of(fetches[..count], key) }
    invariant every edge: Edge<K> {
      coverage.spans(edge) == any done in fetches[..count] { done.range.spans(edge) }
    }

    invariant coverage.has_whole_holes()
    invariant if every each in fetches { each.range.to is :end } { coverage.has_rising_times() }

    // The ranges so far began no higher than this one, so from here upward the times only fall.
    // Passing over what's as new leaves older segments, which `cover` joins. With `add` they'd stay
    // apart, and each later range would visit them again.
    rest = Range {
      from: coverage.end_of_newer(fetch.range.from, fetch.fetched_at),
      to: fetch.range.to,
    }

    spec before = coverage
    if rest.from.precedes(rest.to) { coverage.cover(rest, fetch.fetched_at) }
    prove coverage.is_renewed(before, fetch.range, fetch.fetched_at)
  }

  coverage
}

// How far above an edge everything has a time that's at least this one.
fn Coverage.end_of_newer(self, from: Edge<K>, time: Moment) -> Edge<K> {
  claim not result.precedes(from)
  claim every key: K {
    if from.is_below(key) and not result.is_below(key) {
      not is_older(@fetched_at(key), time, with_holes: true)
    }
  }

  claim every edge: Edge<K> {
    if not edge.precedes(from) and edge.precedes(result) {
      not is_older(@time_above(edge), time, with_holes: true)
    }
  }

  first = @search_above(from)
  var end = first
  while end + 1 < @segments.size
      and not is_older(@segments[end].fetched_at, time, with_holes: true) {
    end += 1
  }

  if end == first { from } else { @segments[end].from }
}

// Gives a time to all that's between two edges, even if there's no room for a key there.
fn Coverage.cover(edit self, range: Range<K>, time: Moment) {
  spec is_forward = range.from.precedes(range.to)
  claim if is_forward { @is_renewed(old self, range, time) }
  claim if is_forward and (old self).has_whole_holes() { @has_whole_holes() }

  first = @split_at(range.from)
  end = @split_at(range.to)
  spec split = self
  @renew(first, end, time)

  // These steps keep the proof short for keys with lists in them.
  proof if is_forward {
    a_range_is_its_segments(split, range, first, end)
    prove @is_renewed(old self, range, time)
    if (old self).has_whole_holes() {
      holes_are_divided_only_at(split, first, end)
      prove @has_whole_holes()
    }
  }

  // Otherwise recording a range again would visit the edges of all those that it has overruled.
  if end - first > 1 and @segments[first..end].all(segment => segment.fetched_at == time) {
    @join(first, end)
  }
}

// Makes sure that a segment begins at the edge, and returns its index.
fn Coverage.split_at(edit self, edge: Edge<K>) -> Int {
  claim 0 <= result < @segments.size and @segments[result].from == edge
  claim every index, segment in old @segments {
    if segment.from.precedes(edge) { index < result and @segments[index] == segment }
  }

  claim every key: K { @fetched_at(key) == (old self).fetched_at(key) }
  claim every other: Edge<K> { @time_above(other) == (old self).time_above(other) }
  claim every other: Edge<K> {
    if @divides_hole(other) { other == edge or (old self).divides_hole(other) }
  }

  index = @search_above(edge)
  if @segments[index].from == edge { return index }

  @segments.insert(index + 1, Segment { from: edge, fetched_at: @segments[index].fetched_at })
  index + 1
}

// Gives a time to some segments, except those that have a later one.
fn Coverage.renew(edit self, first: Int, end: Int, time: Moment) {
  require 0 <= first, end < @segments.size
  claim @segments.size == old @segments.size
  claim every at, segment in old @segments {
    @segments[at].from == segment.from
      and @segments[at].fetched_at == renewed(segment.fetched_at, time, first <= at < end)
  }

  claim every edge: Edge<K> {
    @time_above(edge)
      == renewed((old self).time_above(edge), time, first <= (old self).index_above(edge) < end)
  }

  claim every key: K {
    @fetched_at(key)
      == renewed((old self).fetched_at(key), time, first <= (old self).index_of(key) < end)
  }

  for index in first..end {
    @segments[index].fetched_at = max(@segments[index].fetched_at else time, time)
  }
}

// Makes one segment of several that have the same time.
fn Coverage.join(edit self, first: Int, end: Int) {
  require 0 <= first < end < @segments.size
  spec has_one_time = every index in first..end {
    (old @segments)[index].fetched_at == (old @segments)[first].fetched_at
  }

  claim if has_one_time {
    every key: K { @fetched_at(key) == (old self).fetched_at(key) }
  }

  claim if has_one_time {
    every edge: Edge<K> { @time_above(edge) == (old self).time_above(edge) }
  }

  claim if has_one_time and (old self).has_whole_holes() { @has_whole_holes() }

  @segments.remove_range(first + 1, end)
}

// Whether `newest` is the latest time of the records that count, or none if none of them does.
pub spec fn is_newest_time<T: Exact>(
  newest: Moment?,
  records: [T],
  counts: fn(T) -> Bool,
  time_of: fn(T) -> Moment,
) -> Bool {
  if newest is some(time) {
    (any record in records { counts(record) and time_of(record) == time })
      and not any record in records { counts(record) and time_of(record) > time }
  } else {
    not any record in records { counts(record) }
  }
}

// Whether a key has the time of the newest fetch that has it, or none if no fetch does.
pub spec fn Coverage.is_newest_of(self, fetches: [DatedRange<K>], key: K) -> Bool {
  is_newest_time(
    @fetched_at(key),
    fetches,
    fetch => fetch.range.has(key),
    fetch => fetch.fetched_at,
  )
}

// Whether all that's between a range's edges has been given a time, and nothing else has changed.
spec fn Coverage.is_renewed(self, before: Coverage<K>, range: Range<K>, time: Moment) -> Bool {
  has_right_keys = every key: K {
    @fetched_at(key) == renewed(before.fetched_at(key), time, range.has(key))
  }

  has_right_keys and every edge: Edge<K> {
    is_inside = not edge.precedes(range.from) and edge.precedes(range.to)
    @time_above(edge) == renewed(before.time_above(edge), time, is_inside)
  }
}

spec fn renewed(before: Moment?, time: Moment, is_fetched: Bool) -> Moment? {
  if is_fetched { some(max(before else time, time)) } else { before }
}

spec fn Coverage.divides_hole(self, edge: Edge<K>) -> Bool {
  any i in 1..@segments.size {
    @segments[i].from == edge
      and @segments[i - 1].fetched_at is none
      and @segments[i].fetched_at is none
  }
}
