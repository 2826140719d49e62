// A coverage records dated ranges, and gives each key the time of the newest one that has it. A key
// that one has is covered, and the others are in holes.
//
// A feed has two. Its `coverage` records the pages' ranges, so those holes are the ones that a
// reader sees. Its `beyond_end` records the ranges that pages found to be above the source's end.
// Each of those runs to `:end`, so its times rise with the keys, and a hole there only means that
// no page has ended below it.
part coverage/reading, coverage/recording
part proofs/same_holes, proofs/segments

import ./keys { FeedKey }
import ./range { Edge, Range, are_apart, are_within, push_joining }

// The keys from one edge up to the next segment's, and the time of the newest range that has
// them. A segment with no time is a hole.
type Segment<K: FeedKey> { from: Edge<K>, fetched_at: Moment? }

// A range whose keys all have one time.
pub data DatedRange<K: FeedKey> { range: Range<K>, fetched_at: Moment }

pub type Coverage<K: FeedKey> { segments: List<Segment<K>> } where segments.size > 0
  claim @segments[0].from is :start
  claim @segments[@segments.size - 1].fetched_at is none
  claim every i in 0..@segments.size {
    every j in 0..i { @segments[j].from.precedes(@segments[i].from) }
  }

pub fn Coverage.new() -> Coverage<K> {
  claim every key: K { result.fetched_at(key) is none }
  claim result.has_whole_holes() and every edge: Edge<K> { not result.spans(edge) }
  claim result.has_rising_times()

  Coverage { segments: [Segment { from: :start, fetched_at: none }] }
}

// The time of the newest range that has the key, or none if no range does.
pub fn Coverage.fetched_at(self, key: K) -> Moment? { @segments[@index_of(key)].fetched_at }

// The same for the place just above an edge.
pub fn Coverage.fetched_above(self, edge: Edge<K>) -> Moment? {
  claim result == @time_above(edge)
  claim if @has_rising_times() and result is some(time) {
    every key: K {
      if edge.is_below(key) { @fetched_at(key) is some(later) and time <= later }
    }
  }

  proof @keys_have_the_times_above_them()
  @segments[@search_above(edge)].fetched_at
}

// The index of the segment that has the key.
fn Coverage.index_of(self, key: K) -> Int {
  claim 0 <= result < @segments.size
  claim every index in 0..@segments.size {
    @segments[index].from.is_below(key) == (index <= result)
  }

  // The first segment begins below every key.
  @segments[1..].partition_point(segment => segment.from.is_below(key))
}

// The index of the segment that has the place just above an edge.
inline fn Coverage.search_above(self, edge: Edge<K>) -> Int {
  claim 0 <= result < @segments.size
  claim every index in 0..@segments.size {
    edge.precedes(@segments[index].from) == (index > result)
  }

  // No edge is below the first segment.
  @segments[1..].partition_point(segment => not edge.precedes(segment.from))
}

// Whether a segment's time is before another. `with_holes` is the answer for a hole.
fn is_older(fetched_at: Moment?, time: Moment, with_holes: Bool) -> Bool {
  if fetched_at is some(newest) { newest < time } else { with_holes }
}

// Every edge but the first came from a range, and so is covered on one side. That's why two holes
// are never neighbors. It's false partway through `cover`.
pub spec fn Coverage.has_whole_holes(self) -> Bool {
  every i in 1..@segments.size {
    @segments[i - 1].fetched_at is not none or @segments[i].fetched_at is not none
  }
}

// Whether all that's above a covered place is covered too, and no older, as in `beyond_end`.
pub spec fn Coverage.has_rising_times(self) -> Bool {
  every low: Edge<K> {
    every high: Edge<K> {
      if low.precedes(high) and high is not :end and @time_above(low) is some(time) {
        @time_above(high) is some(later) and time <= later
      }
    }
  }
}

// Whether the place just above an edge is covered. Two edges may have no key between them, so the
// covered keys aren't enough to say where a hole begins and ends.
pub spec fn Coverage.spans(self, edge: Edge<K>) -> Bool { @time_above(edge) is not none }

spec fn Coverage.time_above(self, edge: Edge<K>) -> Moment? {
  @segments[@index_above(edge)].fetched_at
}

// What `search_above` finds, by looking at each segment in turn.
spec fn Coverage.index_above(self, edge: Edge<K>) -> Int {
  claim 0 <= result < @segments.size
  claim every index in 0..@segments.size {
    edge.precedes(@segments[index].from) == (index > result)
  }

  (@segments.find_where(segment => edge.precedes(segment.from)) else @segments.size) - 1
}
