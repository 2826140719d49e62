// The lemmas about where a request stops, and which requests run to the end.
part of feed

proof fn a_hole_is_wanted_whole<K: FeedKey, V: Owned>(
  feed: Feed<K, V>,
  request: Request<K>,
  query: Query<K>,
) {
  require feed.holes(query.side(request.direction)) returns _
  require query.cutoff is none, feed.wants(request, query)
  claim feed.is_for_a_hole(request, query.position, query.window, query.include_end)

  spec side = query.side(request.direction)
  if feed.run_of(request, query) is some(hole) {
    a_hole_is_last_or_lower(feed, side, hole)
    prove request.range.to == hole.to or (query.include_end and request.range.to is :end)
    prove if hole.to is :end { request.direction == :ascending or query.position is :end }
    prove query.include_end or request.range.to is not :end
  }
}

// No hole has both a part of the last hole and a place below it.
proof fn a_hole_is_last_or_lower<K: FeedKey, V: Owned>(
  feed: Feed<K, V>,
  window: Range<K>,
  hole: Range<K>,
) {
  spec last_hole_from = feed.coverage.last_hole_from()

  require feed.holes(window) returns _, feed.holes(window).has(hole)

  claim hole.is_within(window)
  claim hole.to.precedes(last_hole_from) == hole.from.precedes(last_hole_from)
  claim hole.to.precedes(last_hole_from)
    or not Range { from: last_hole_from, to: hole.to }.is_empty()

  if not hole.to.precedes(last_hole_from) {
    prove every other: Edge<K> { other.precedes(hole.from) or not feed.coverage.spans(other) } by {
      prove hole.spans(other) or not other.precedes(last_hole_from)
    }

    prove not hole.from.precedes(last_hole_from)
    more_has_room(hole, last_hole_from)
  }
}

proof fn more_has_room<K: FeedKey>(range: Range<K>, lower: Edge<K>) {
  require not range.is_empty(), not range.from.precedes(lower)
  claim not Range { from: lower, to: range.to }.is_empty()
}

pub proof fn when_a_request_runs_to_the_end<K: FeedKey, V: Owned>(
  feed: Feed<K, V>,
  pages: [Page<K, V>],
  request: Request<K>,
  query: Query<K>,
) {
  require feed.has_edges_of(pages)
  require feed.holes(query.side(request.direction)) returns _
  require query.cutoff is none, feed.wants(request, query)

  claim (request.range.to is :end)
    == (is_in_last_hole(request, pages)
      and (request.direction == :ascending or query.position is :end))

  spec last_hole_from = feed.coverage.last_hole_from()
  prove every page in pages {
    page.range.is_empty() or not last_hole_from.precedes(page.range.to)
  } by {
    prove page.range.spans(page.range.from) and page.range.from.precedes(last_hole_from)
    prove not feed.coverage.spans(last_hole_from) and not page.range.spans(last_hole_from)
  }

  prove if is_in_last_hole(request, pages) {
    every other: Edge<K> {
      other.precedes(request.range.from) or not feed.coverage.spans(other)
    }
  }

  prove is_in_last_hole(request, pages) == not request.range.from.precedes(last_hole_from)
  if feed.run_of(request, query) is some(hole) {
    a_hole_is_last_or_lower(feed, query.side(request.direction), hole)
  }
}

pub proof fn a_request_overlaps_no_page<K: FeedKey, V: Owned>(
  feed: Feed<K, V>,
  pages: [Page<K, V>],
  request: Request<K>,
  query: Query<K>,
) {
  require feed.has_edges_of(pages)
  require feed.holes(query.side(request.direction)) returns _
  require query.cutoff is none, feed.wants(request, query)

  spec range = request.range
  claim every page in pages {
    page.range.is_empty()
      or not range.from.precedes(page.range.to)
      or not page.range.from.precedes(range.to)
  } by {
    when_a_request_runs_to_the_end(feed, pages, request, query)
    a_hole_is_wanted_whole(feed, request, query)
    spec edge = if range.from.precedes(page.range.from) { page.range.from } else { range.from }
    prove page.range.spans(edge) and feed.coverage.spans(edge)
    prove range.spans(edge) and range.to is not :end
  }
}

pub proof fn a_request_stops_below_the_last_hole<K: FeedKey, V: Owned>(
  feed: Feed<K, V>,
  pages: [Page<K, V>],
  request: Request<K>,
  query: Query<K>,
  key: K,
) {
  require feed.has_edges_of(pages)
  require every page in pages { page.range.is_empty() or page.range.to.is_below(key) }
  require feed.due_runs(query.side(request.direction), query.cutoff) returns _
  require feed.wants(request, query)

  claim if request.direction == :ascending or query.position is :end {
    if request.range.to is :end { query.include_end } else { request.range.to.is_below(key) }
  } else {
    not query.position.precedes(request.range.to)
  }

  prove every other: Edge<K> {
    other.precedes(:before(key)) or not feed.coverage.spans(other)
  }

  // The key is in the last hole, so a run that goes past it has some of that hole.
  spec last_hole_from = feed.coverage.last_hole_from()
  prove last_hole_from.is_below(key)
  if feed.run_of(request, query) is some(run) {
    prove run.is_within(query.side(request.direction))
    prove run.to.is_below(key) or Range { from: last_hole_from, to: run.to }.has(key)
  }
}
