// The lemmas that say that requests have only due keys, and overlook none.
//
// A release may prove these again for its own key type. So what `request_for` adds to a run or
// drops from it has small lemmas of its own, whose searches can't get lost in `due_runs`.
part of feed

// The run that a wanted request is for.
spec fn Feed.run_of(self, request: Request<K>, query: Query<K>) -> Range<K>? {
  runs = @due_runs(query.side(request.direction), query.cutoff)
  runs.first_where(run => request == @request_for(run, query, request.direction))
}

proof fn a_wanted_request_is_due<K: FeedKey, V: Owned>(
  feed: Feed<K, V>,
  request: Request<K>,
  query: Query<K>,
) {
  require feed.due_runs(query.side(request.direction), query.cutoff) returns _
  require feed.wants(request, query)
  claim every key: K {
    if request.range.has(key) { feed.may_ask_for(key, request, query) }
  }

  if feed.run_of(request, query) is some(run) {
    prove run.is_within(query.side(request.direction)) and not run.from.precedes(query.window.from)

    // A key of the request is in its run, or else in the last hole. Text keys need these steps.
    prove every key: K {
      if run.has(key) { query.window.has(key) and feed.is_due(key, query.cutoff) }
    }

    prove every key: K {
      if request.range.has(key) and not run.has(key) { feed.may_ask_for(key, request, query) }
    } by {
      an_added_key_may_be_asked_for(feed, run, key, query, request.direction)
    }
  }
}

proof fn an_added_key_may_be_asked_for<K: FeedKey, V: Owned>(
  feed: Feed<K, V>,
  run: Range<K>,
  key: K,
  query: Query<K>,
  direction: Direction,
) {
  spec request = feed.request_for(run, query, direction)

  require request.range.has(key), not run.has(key), not run.from.precedes(query.window.from)

  claim feed.may_ask_for(key, request, query)

  prove request.range.to is :end and query.window.from.is_below(key)
  no_higher_key_is_known(feed, key)
}

pub proof fn a_due_key_is_wanted<K: FeedKey, V: Owned>(feed: Feed<K, V>, key: K, query: Query<K>) {
  spec is_above = query.position.is_below(key)
  spec direction = if is_above { Direction.ascending } else { Direction.descending }

  require feed.due_runs(query.side(direction), query.cutoff) returns _
  require query.window.has(key), feed.is_due(key, query.cutoff)

  claim feed.is_left_for_the_poll(key, query)
    or any other: Request<K> { other.range.has(key) and feed.wants(other, query) }

  if feed.due_runs(query.side(direction), query.cutoff).first_where(run => run.has(key))
      is some(run) {
    spec request = feed.request_for(run, query, direction)
    if request.range.has(key) {
      prove feed.wants(request, query)
    } else {
      a_dropped_key_is_left_for_the_poll(feed, run, key, query, direction)
    }
  }
}

proof fn a_dropped_key_is_left_for_the_poll<K: FeedKey, V: Owned>(
  feed: Feed<K, V>,
  run: Range<K>,
  key: K,
  query: Query<K>,
  direction: Direction,
) {
  require run.has(key), not feed.request_for(run, query, direction).range.has(key)
  require query.position.is_below(key) == (direction == :ascending)
  claim feed.is_left_for_the_poll(key, query)

  // Only `include_end: false` drops a key, and only one that's in the last hole.
  no_higher_key_is_known(feed, key)
}

// From a key in the last hole upward, every key is unknown.
proof fn no_higher_key_is_known<K: FeedKey, V: Owned>(feed: Feed<K, V>, key: K) {
  require feed.coverage.last_hole_from().is_below(key)
  claim every higher: K { higher < key or feed.status(higher) == :unknown } by {
    // This compares edges and not keys, so that the proof is alike for every key type.
    prove Edge<K>.after(higher).precedes(:after(key)) == (higher < key)

    // The higher key is in the last hole too.
    prove feed.coverage.last_hole_from().is_below(higher)
  }
}

proof fn only_the_poll_is_left<K: FeedKey, V: Owned>(feed: Feed<K, V>, query: Query<K>) {
  require feed.due_runs(query.side(:ascending), query.cutoff) returns _
  require feed.due_runs(query.side(:descending), query.cutoff) returns _
  require every other: Request<K> { not feed.wants(other, query) }

  claim every key: K {
    if query.window.has(key) and feed.is_due(key, query.cutoff) {
      feed.is_left_for_the_poll(key, query)
    }
  } by {
    a_due_key_is_wanted(feed, key, query)
  }
}
