// The lemmas about which keys a request has, and which requests run to the end.
part of feed

spec fn Feed.may_ask_for(
  self,
  key: K,
  request: Request<K>,
  window: Range<K>,
  cutoff: Moment?,
) -> Bool {
  (window.has(key) and @is_due(key, cutoff))
    or (@status(key) == :unknown and request.range.to is :end and window.from.is_below(key))
}

spec fn Feed.is_left_for_the_poll(self, key: K, position: Edge<K>, include_end: Bool) -> Bool {
  not include_end
    and (position is :end or position.is_below(key))
    and every higher: K { higher < key or @status(higher) == :unknown }
}

proof fn a_wanted_request_is_due<K: FeedKey, V: Owned>(
  feed: Feed<K, V>,
  request: Request<K>,
  position: Edge<K>,
  window: Range<K>,
  include_end: Bool,
  cutoff: Moment?,
) {
  require feed.due_runs(side_of(position, request.direction, window), cutoff) returns _
  require feed.is_wanted_with(request, position, window, include_end, cutoff)
  claim every key: K {
    if request.range.has(key) { feed.may_ask_for(key, request, window, cutoff) }
  }
}

proof fn a_hole_is_wanted_whole<K: FeedKey, V: Owned>(
  feed: Feed<K, V>,
  request: Request<K>,
  position: Edge<K>,
  window: Range<K>,
  include_end: Bool,
) {
  require feed.holes(side_of(position, request.direction, window)) returns _
  require feed.is_wanted(request, position, window, include_end)
  claim feed.is_for_a_hole(request, position, window, include_end)
}

pub proof fn a_due_key_is_wanted<K: FeedKey, V: Owned>(
  feed: Feed<K, V>,
  key: K,
  position: Edge<K>,
  window: Range<K>,
  include_end: Bool,
  cutoff: Moment?,
) {
  spec direction = if position.is_below(key) { Direction.ascending } else { Direction.descending }

  require feed.due_runs(side_of(position, direction, window), cutoff) returns _
  require window.has(key), feed.is_due(key, cutoff)

  claim feed.is_left_for_the_poll(key, position, include_end) or any other: Request<K> {
    other.range.has(key) and feed.is_wanted_with(other, position, window, include_end, cutoff)
  }

  if feed.due_runs(side_of(position, direction, window), cutoff).first_where(run => run.has(key))
      is some(run) {
    spec request = feed.request_for(run, position, direction, include_end)
    prove feed.is_left_for_the_poll(key, position, include_end)
      or (request.range.has(key)
        and feed.is_wanted_with(request, position, window, include_end, cutoff))
  }
}

proof fn only_the_poll_is_left<K: FeedKey, V: Owned>(
  feed: Feed<K, V>,
  position: Edge<K>,
  window: Range<K>,
  include_end: Bool,
  cutoff: Moment?,
) {
  require feed.due_runs(side_of(position, :ascending, window), cutoff) returns _
  require feed.due_runs(side_of(position, :descending, window), cutoff) returns _
  require every other: Request<K> {
    not feed.is_wanted_with(other, position, window, include_end, cutoff)
  }

  claim every key: K {
    if window.has(key) and feed.is_due(key, cutoff) {
      feed.is_left_for_the_poll(key, position, include_end)
    }
  } by {
    a_due_key_is_wanted(feed, key, position, window, include_end, cutoff)
  }
}

pub proof fn when_a_request_runs_to_the_end<K: FeedKey, V: Owned>(
  feed: Feed<K, V>,
  pages: [Page<K, V>],
  request: Request<K>,
  position: Edge<K>,
  window: Range<K>,
  include_end: Bool,
) {
  require feed.has_edges_of(pages)
  require feed.holes(side_of(position, request.direction, window)) returns _
  require feed.is_wanted(request, position, window, include_end)

  spec is_in_last_hole = every page in pages {
    page.range.is_empty() or not request.range.from.precedes(page.range.to)
  }

  claim (request.range.to is :end)
    == (is_in_last_hole and (request.direction == :ascending or position is :end))
}

pub proof fn a_request_stops_below_the_last_hole<K: FeedKey, V: Owned>(
  feed: Feed<K, V>,
  pages: [Page<K, V>],
  request: Request<K>,
  position: Edge<K>,
  window: Range<K>,
  include_end: Bool,
  cutoff: Moment?,
  key: K,
) {
  require feed.has_edges_of(pages)
  require every page in pages { page.range.is_empty() or page.range.to.is_below(key) }
  require feed.due_runs(side_of(position, request.direction, window), cutoff) returns _
  require feed.is_wanted_with(request, position, window, include_end, cutoff)

  claim if request.direction == :ascending or position is :end {
    if request.range.to is :end { include_end } else { request.range.to.is_below(key) }
  } else {
    not position.precedes(request.range.to)
  }

  prove every other: Edge<K> {
    other.precedes(:before(key)) or not feed.coverage.spans(other)
  }
}
