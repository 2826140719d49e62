// The lemmas about which requests run to the end.
part of feed

// Each of a window's other holes has something covered above it, so its request stops at its top.
proof fn only_the_last_hole_is_open<K: FeedKey, V: Owned>(feed: Feed<K, V>, window: Range<K>) {
  spec holes = feed.holes(window)

  require feed.holes(window) returns _

  claim every index in 0..holes.size - 1 {
    not feed.coverage.has_none_above(holes[index].from)
  } by {
    prove holes[index].to.precedes(holes[index + 1].to)
    prove feed.coverage.spans(holes[index].to)
  }
}

pub proof fn when_a_request_runs_to_the_end<K: FeedKey, V: Owned>(
  feed: Feed<K, V>,
  pages: [Page<K, V>],
  request: Request<K>,
  position: Edge<K>,
  window: Range<K>,
) {
  require feed.has_edges_of(pages)
  require feed.holes(side_of(position, request.direction, window)) returns _
  require feed.is_wanted(request, position, window, include_end: true)

  spec is_in_last_hole = every page in pages {
    page.range.is_empty() or not request.range.from.precedes(page.range.to)
  }

  claim (request.range.to is :end)
    == (is_in_last_hole and (request.direction == :ascending or position is :end))

  prove feed.coverage.has_none_above(request.range.from) == is_in_last_hole
}
