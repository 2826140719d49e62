// The lemmas about which keys a request has, and which requests run to the end.
part of feed

proof fn a_wanted_request_is_due<K: FeedKey, V: Owned>(
  feed: Feed<K, V>,
  request: Request<K>,
  position: Edge<K>,
  window: Range<K>,
  include_end: Bool,
  cutoff: Moment?,
) {
  require feed.due_runs(side_of(position, request.direction, window), cutoff) returns _
  require feed.is_wanted_with(request, position, window, include_end, cutoff)
  claim every key: K {
    if request.range.has(key) { feed.may_ask_for(key, request, window, cutoff) }
  }

  // A key of the request is in its run, or else in the last hole. Text keys need these steps.
  spec side = side_of(position, request.direction, window)
  spec last_hole_from = feed.coverage.last_hole_from()
  if feed.due_runs(side, cutoff).first_where(
    run => request == feed.request_for(run, position, request.direction, include_end)
  ) is some(run) {
    prove run.is_within(side) and not run.from.precedes(window.from)
    prove request.range.to == run.to or last_hole_from.precedes(run.to)
    prove every key: K {
      if run.has(key) { window.has(key) and feed.is_due(key, cutoff) }
    }

    prove every key: K {
      if request.range.has(key) and not run.has(key) {
        request.range.to is :end and last_hole_from.is_below(key) and window.from.is_below(key)
      }
    }
  }
}

proof fn a_hole_is_wanted_whole<K: FeedKey, V: Owned>(
  feed: Feed<K, V>,
  request: Request<K>,
  position: Edge<K>,
  window: Range<K>,
  include_end: Bool,
) {
  require feed.holes(side_of(position, request.direction, window)) returns _
  require feed.is_wanted(request, position, window, include_end)
  claim feed.is_for_a_hole(request, position, window, include_end)

  spec side = side_of(position, request.direction, window)
  if feed.holes(side).first_where(
    hole => request == feed.request_for(hole, position, request.direction, include_end)
  ) is some(hole) {
    a_hole_is_last_or_lower(feed, side, hole)
    prove request.range.to == hole.to or (include_end and request.range.to is :end)
    prove if hole.to is :end { request.direction == :ascending or position is :end }
    prove include_end or request.range.to is not :end
  }
}

// No hole has both a part of the last hole and a place below it.
proof fn a_hole_is_last_or_lower<K: FeedKey, V: Owned>(
  feed: Feed<K, V>,
  window: Range<K>,
  hole: Range<K>,
) {
  spec last_hole_from = feed.coverage.last_hole_from()

  require feed.holes(window) returns _, feed.holes(window).has(hole)

  claim hole.is_within(window)
  claim hole.to.precedes(last_hole_from) == hole.from.precedes(last_hole_from)
  claim hole.to.precedes(last_hole_from)
    or not Range { from: last_hole_from, to: hole.to }.is_empty()

  if not hole.to.precedes(last_hole_from) {
    prove every other: Edge<K> { other.precedes(hole.from) or not feed.coverage.spans(other) } by {
      prove hole.spans(other) or not other.precedes(last_hole_from)
    }

    prove not hole.from.precedes(last_hole_from)
    more_has_room(hole, last_hole_from)
  }
}

proof fn more_has_room<K: FeedKey>(range: Range<K>, lower: Edge<K>) {
  require not range.is_empty(), not range.from.precedes(lower)
  claim not Range { from: lower, to: range.to }.is_empty()
}

pub proof fn a_due_key_is_wanted<K: FeedKey, V: Owned>(
  feed: Feed<K, V>,
  key: K,
  position: Edge<K>,
  window: Range<K>,
  include_end: Bool,
  cutoff: Moment?,
) {
  spec direction = if position.is_below(key) { Direction.ascending } else { Direction.descending }

  require feed.due_runs(side_of(position, direction, window), cutoff) returns _
  require window.has(key), feed.is_due(key, cutoff)

  claim feed.is_left_for_the_poll(key, position, include_end) or any other: Request<K> {
    other.range.has(key) and feed.is_wanted_with(other, position, window, include_end, cutoff)
  }

  if feed.due_runs(side_of(position, direction, window), cutoff).first_where(run => run.has(key))
      is some(run) {
    spec request = feed.request_for(run, position, direction, include_end)
    spec last_hole_from = feed.coverage.last_hole_from()
    prove request.range.has(key)
      or (not include_end
        and (position is :end or position.is_below(key))
        and last_hole_from.is_below(key))
    prove every higher: K {
      if last_hole_from.is_below(key) { higher < key or last_hole_from.is_below(higher) }
    } by {
      prove Edge<K>.after(higher).precedes(:after(key)) == (higher < key)
    }

    prove feed.is_left_for_the_poll(key, position, include_end)
      or (request.range.has(key)
        and feed.is_wanted_with(request, position, window, include_end, cutoff))
  }
}

proof fn only_the_poll_is_left<K: FeedKey, V: Owned>(
  feed: Feed<K, V>,
  position: Edge<K>,
  window: Range<K>,
  include_end: Bool,
  cutoff: Moment?,
) {
  require feed.due_runs(side_of(position, :ascending, window), cutoff) returns _
  require feed.due_runs(side_of(position, :descending, window), cutoff) returns _
  require every other: Request<K> {
    not feed.is_wanted_with(other, position, window, include_end, cutoff)
  }

  claim every key: K {
    if window.has(key) and feed.is_due(key, cutoff) {
      feed.is_left_for_the_poll(key, position, include_end)
    }
  } by {
    a_due_key_is_wanted(feed, key, position, window, include_end, cutoff)
  }
}

pub proof fn when_a_request_runs_to_the_end<K: FeedKey, V: Owned>(
  feed: Feed<K, V>,
  pages: [Page<K, V>],
  request: Request<K>,
  position: Edge<K>,
  window: Range<K>,
  include_end: Bool,
) {
  require feed.has_edges_of(pages)
  require feed.holes(side_of(position, request.direction, window)) returns _
  require feed.is_wanted(request, position, window, include_end)

  spec is_in_last_hole = every page in pages {
    page.range.is_empty() or not request.range.from.precedes(page.range.to)
  }

  claim (request.range.to is :end)
    == (is_in_last_hole and (request.direction == :ascending or position is :end))

  spec last_hole_from = feed.coverage.last_hole_from()
  prove every page in pages {
    page.range.is_empty() or not last_hole_from.precedes(page.range.to)
  } by {
    prove page.range.spans(page.range.from) and page.range.from.precedes(last_hole_from)
    prove not feed.coverage.spans(last_hole_from) and not page.range.spans(last_hole_from)
  }

  prove if is_in_last_hole {
    every other: Edge<K> {
      other.precedes(request.range.from) or not feed.coverage.spans(other)
    }
  }

  prove is_in_last_hole == not request.range.from.precedes(last_hole_from)
  if feed.holes(side_of(position, request.direction, window)).first_where(
    hole => request == feed.request_for(hole, position, request.direction, include_end)
  ) is some(hole) {
    a_hole_is_last_or_lower(feed, side_of(position, request.direction, window), hole)
  }
}

pub proof fn a_request_overlaps_no_page<K: FeedKey, V: Owned>(
  feed: Feed<K, V>,
  pages: [Page<K, V>],
  request: Request<K>,
  position: Edge<K>,
  window: Range<K>,
  include_end: Bool,
) {
  require feed.has_edges_of(pages)
  require feed.holes(side_of(position, request.direction, window)) returns _
  require feed.is_wanted(request, position, window, include_end)

  spec range = request.range
  claim every page in pages {
    page.range.is_empty()
      or not range.from.precedes(page.range.to)
      or not page.range.from.precedes(range.to)
  } by {
    when_a_request_runs_to_the_end(feed, pages, request, position, window, include_end)
    a_hole_is_wanted_whole(feed, request, position, window, include_end)
    spec edge = if range.from.precedes(page.range.from) { page.range.from } else { range.from }
    prove page.range.spans(edge) and feed.coverage.spans(edge)
    prove range.spans(edge) and range.to is not :end
  }
}

pub proof fn a_request_stops_below_the_last_hole<K: FeedKey, V: Owned>(
  feed: Feed<K, V>,
  pages: [Page<K, V>],
  request: Request<K>,
  position: Edge<K>,
  window: Range<K>,
  include_end: Bool,
  cutoff: Moment?,
  key: K,
) {
  require feed.has_edges_of(pages)
  require every page in pages { page.range.is_empty() or page.range.to.is_below(key) }
  require feed.due_runs(side_of(position, request.direction, window), cutoff) returns _
  require feed.is_wanted_with(request, position, window, include_end, cutoff)

  claim if request.direction == :ascending or position is :end {
    if request.range.to is :end { include_end } else { request.range.to.is_below(key) }
  } else {
    not position.precedes(request.range.to)
  }

  prove every other: Edge<K> {
    other.precedes(:before(key)) or not feed.coverage.spans(other)
  }
}
