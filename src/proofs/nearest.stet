// The terms and lemmas for proving that requests are for the nearest holes.
part of feed

// Whether the requests all go one way, nearest first, and the holes are enough to measure them by.
spec fn Feed.is_side(self, side: Side<K>, query: Query<K>, direction: Direction) -> Bool {
  are_in_order(side.holes)
    and @are_nearest_first(side.requests, query)
    and every request in side.requests {
      request.direction == direction
        and holes_passed(side.holes, request)
          == holes_passed(@holes(query.side(direction)), request)
    }
}

spec fn Feed.are_nearest_first(self, requests: [Request<K>], query: Query<K>) -> Bool {
  every i, request in requests {
    every j in 0..i { @comes_first(requests[j], request, query) }
  }
}

// Whether a side's requests before `next` have been chosen, the rest are farther than all that
// have, and the next one has been measured.
spec fn Feed.is_merged_up_to(
  self,
  side: [Request<K>],
  next: Int,
  distance: Int?,
  chosen: [Request<K>],
  query: Query<K>,
) -> Bool {
  0 <= next <= side.size
    and (next == side.size or distance == @distance(side[next], query))
    and (every at in 0..next { chosen.has(side[at]) })
    and every request in chosen {
      every at in next..side.size { @comes_first(request, side[at], query) }
    }
}

// Whether each of a side's requests was chosen, or lost to `count` others. A side that has `count`
// requests could fill the list, so none that's chosen is beyond its last.
spec fn Feed.is_merged_into(
  self,
  side: [Request<K>],
  chosen: [Request<K>],
  count: Size,
  query: Query<K>,
) -> Bool {
  are_rest_farther = every other in side {
    chosen.has(other)
      or (chosen.size == count and every request in chosen { @comes_first(request, other, query) })
  }

  are_rest_farther
    and if side.size == count {
      chosen.size == count and every request in chosen {
        any other in side { request == other or @comes_first(request, other, query) }
      }
    }
}

// Whether `far` goes the same way as `near`, and begins no nearer to the reader.
spec fn begins_no_nearer<K: FeedKey>(far: Request<K>, near: Request<K>) -> Bool {
  near.direction == far.direction and match near.direction {
    :ascending => not far.range.from.precedes(near.range.from)
    :descending => not near.range.to.precedes(far.range.to)
  }
}

proof fn later_runs_are_farther<K: FeedKey, V: Owned>(
  feed: Feed<K, V>,
  near: Request<K>,
  far: Request<K>,
  query: Query<K>,
) {
  require feed.due_runs(query.side(near.direction), query.cutoff) returns _
  require near.direction == far.direction, near == far or wins_tie(near, far)
  require feed.wants(near, query), feed.wants(far, query)
  claim begins_no_nearer(far, near)

  spec runs = feed.due_runs(query.side(near.direction), query.cutoff)
  if near != far
      and near.direction == :descending
      and runs.find_where(run => far == feed.request_for(run, query, :descending)) is some(low)
      and runs.find_where(run => near == feed.request_for(run, query, :descending)) is some(high) {
    runs_begin_in_order(runs)
    prove low < high
    a_lower_run_ends_no_higher(feed, runs[low], runs[high], query)
  }
}

proof fn runs_begin_in_order<K: FeedKey>(runs: [Range<K>]) {
  require are_in_order(runs)
  claim every i, run in runs {
    every j in 0..i { runs[j].from.precedes(run.from) }
  }
}

proof fn a_lower_run_ends_no_higher<K: FeedKey, V: Owned>(
  feed: Feed<K, V>,
  low: Range<K>,
  high: Range<K>,
  query: Query<K>,
) {
  spec far = feed.request_for(low, query, :descending)
  spec near = feed.request_for(high, query, :descending)

  require low.comes_before(high), not high.is_empty(), not near.range.is_empty()

  claim not near.range.to.precedes(far.range.to)
}

proof fn later_runs_are_no_nearer<K: FeedKey, V: Owned>(
  feed: Feed<K, V>,
  near: Request<K>,
  query: Query<K>,
) {
  require feed.due_runs(query.side(near.direction), query.cutoff) returns _
  require feed.wants(near, query)
  claim every far: Request<K> {
    if near.direction == far.direction and feed.wants(far, query) and wins_tie(near, far) {
      feed.comes_first(near, far, query)
    }
  } by {
    later_runs_are_farther(feed, near, far, query)
    farther_has_more(feed, near, far, query)
  }
}

proof fn farther_has_more<K: FeedKey, V: Owned>(
  feed: Feed<K, V>,
  near: Request<K>,
  far: Request<K>,
  query: Query<K>,
) {
  require begins_no_nearer(far, near)
  claim feed.distance(near, query) <= feed.distance(far, query)

  spec holes = feed.holes(query.side(near.direction))
  prove holes_passed(holes, near) <= holes_passed(holes, far)
  prove feed.count_in(query.way_to(near)) <= feed.count_in(query.way_to(far))
}

proof fn only_holes_on_the_way_count<K: FeedKey, V: Owned>(
  feed: Feed<K, V>,
  near: Request<K>,
  far: Request<K>,
  query: Query<K>,
) {
  spec side = query.side(near.direction)
  spec way = query.way_to(far).intersection(query.window)

  require begins_no_nearer(far, near)
  require feed.holes(side) returns _, feed.holes(way) returns _

  claim holes_passed(feed.holes(way), near) == holes_passed(feed.holes(side), near)

  prove if near.direction == :ascending {
    way.from == side.from
      and (way.to == side.to or (way.to == far.range.from and way.to.precedes(side.to)))
  } else {
    way.to == side.to
      and (way.from == side.from or (way.from == far.range.to and side.from.precedes(way.from)))
  }

  prove every hole: Range<K> {
    if is_passed(hole, near) { feed.holes(way).has(hole) == feed.holes(side).has(hole) }
  } by {
    a_hole_is_in_both(feed.coverage, hole, way, side)
  }

  same_holes_passed(feed.holes(way), feed.holes(side), near)
}

spec fn is_passed<K: FeedKey>(hole: Range<K>, request: Request<K>) -> Bool {
  match request.direction {
    :ascending => hole.comes_before(request.range)
    :descending => request.range.comes_before(hole)
  }
}

proof fn same_holes_passed<K: FeedKey>(a: [Range<K>], b: [Range<K>], request: Request<K>) {
  require are_in_order(a), are_in_order(b)
  require every hole: Range<K> {
    if is_passed(hole, request) { a.has(hole) == b.has(hole) }
  }

  claim holes_passed(a, request) == holes_passed(b, request)

  same_members_sorted(
    a.filter(hole => is_passed(hole, request)),
    b.filter(hole => is_passed(hole, request)),
    (low, high) => low.from.precedes(high.from),
  )
}
