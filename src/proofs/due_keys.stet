// The lemmas that say that requests have only due keys, and overlook none.
part of feed

// The run that a wanted request is for.
spec fn Feed.run_of(self, request: Request<K>, query: Query<K>) -> Range<K>? {
  runs = @due_runs(query.side(request.direction), query.cutoff)
  runs.first_where(run => request == @request_for(run, query, request.direction))
}

proof fn a_wanted_request_is_due<K: FeedKey, V: Owned>(
  feed: Feed<K, V>,
  request: Request<K>,
  query: Query<K>,
) {
  require feed.due_runs(query.side(request.direction), query.cutoff) returns _
  require feed.wants(request, query)
  claim every key: K {
    if request.range.has(key) { feed.may_ask_for(key, request, query) }
  }

  // A key of the request is in its run, or else in the last hole. Text keys need these steps.
  spec side = query.side(request.direction)
  spec last_hole_from = feed.coverage.last_hole_from()
  if feed.run_of(request, query) is some(run) {
    prove run.is_within(side) and not run.from.precedes(query.window.from)
    prove request.range.to == run.to or last_hole_from.precedes(run.to)
    prove every key: K {
      if run.has(key) { query.window.has(key) and feed.is_due(key, query.cutoff) }
    }

    prove every key: K {
      if request.range.has(key) and not run.has(key) {
        request.range.to is :end
          and last_hole_from.is_below(key)
          and query.window.from.is_below(key)
      }
    }
  }
}

pub proof fn a_due_key_is_wanted<K: FeedKey, V: Owned>(feed: Feed<K, V>, key: K, query: Query<K>) {
  spec is_above = query.position.is_below(key)
  spec direction = if is_above { Direction.ascending } else { Direction.descending }

  require feed.due_runs(query.side(direction), query.cutoff) returns _
  require query.window.has(key), feed.is_due(key, query.cutoff)

  claim feed.is_left_for_the_poll(key, query)
    or any other: Request<K> { other.range.has(key) and feed.wants(other, query) }

  if feed.due_runs(query.side(direction), query.cutoff).first_where(run => run.has(key))
      is some(run) {
    spec request = feed.request_for(run, query, direction)
    spec last_hole_from = feed.coverage.last_hole_from()
    prove request.range.has(key)
      or (not query.include_end
        and (query.position is :end or query.position.is_below(key))
        and last_hole_from.is_below(key))
    prove every higher: K {
      if last_hole_from.is_below(key) { higher < key or last_hole_from.is_below(higher) }
    } by {
      prove Edge<K>.after(higher).precedes(:after(key)) == (higher < key)
    }

    prove feed.is_left_for_the_poll(key, query)
      or (request.range.has(key) and feed.wants(request, query))
  }
}

proof fn only_the_poll_is_left<K: FeedKey, V: Owned>(feed: Feed<K, V>, query: Query<K>) {
  require feed.due_runs(query.side(:ascending), query.cutoff) returns _
  require feed.due_runs(query.side(:descending), query.cutoff) returns _
  require every other: Request<K> { not feed.wants(other, query) }

  claim every key: K {
    if query.window.has(key) and feed.is_due(key, query.cutoff) {
      feed.is_left_for_the_poll(key, query)
    }
  } by {
    a_due_key_is_wanted(feed, key, query)
  }
}
