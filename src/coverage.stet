// Records which keys have been fetched, and how recently.
import ./keys { FeedKey }
import ./range { Edge, Range }

// The keys from one edge up to the next segment's, and the time of the newest page that covers
// them. A segment with no time is a hole.
type Segment<K: FeedKey> { from: Edge<K>, fetched_at: Moment? }

// Every edge but the first came from a page, and so has covered keys on one side. That's why two
// holes are never neighbors, though segments are never joined.
pub type Coverage<K: FeedKey> { segments: List<Segment<K>> }

pub fn Coverage.new() -> Coverage<K> {
  Coverage { segments: [Segment { from: :start, fetched_at: none }] }
}

// The time of the newest page that covers the key, or none if no page does.
pub fn Coverage.fetched_at(self, key: K) -> Moment? {
  @segments[@segments.partition_point(segment => segment.from.is_below(key)) - 1].fetched_at
}

// Records that a range was fetched at a time. Keys that were fetched more recently keep their time.
pub fn Coverage.add(edit self, range: Range<K>, time: Moment) {
  // Its edges would cut a hole in two, with nothing between the halves.
  if range.is_empty() { return }

  first = @split_at(range.from)
  end = @split_at(range.to)
  for index in first..end {
    @segments[index].fetched_at = max(@segments[index].fetched_at else time, time)
  }
}

// Makes sure that a segment begins at the edge, and returns its index.
fn Coverage.split_at(edit self, edge: Edge<K>) -> Int {
  index = @segments.partition_point(segment => segment.from.precedes(edge))
  if index == @segments.size or @segments[index].from != edge {
    @segments.insert(index, Segment { from: edge, fetched_at: @segments[index - 1].fetched_at })
  }

  index
}

// The parts of a window that no page covers, in key order.
pub fn Coverage.holes(self, window: Range<K>) -> List<Range<K>> {
  var holes = List<Range<K>>()
  for index, segment in @segments {
    if segment.fetched_at is not none { continue }
    hole = @segment_range(index).intersection(window)
    if not hole.is_empty() { holes.push(hole) }
  }

  holes
}

fn Coverage.segment_range(self, index: Int) -> Range<K> {
  require 0 <= index < @segments.size

  Range { from: @segments[index].from, to: @segments.get(index + 1)?.from else :end }
}
