// Chooses which of a feed's holes to fill next, and which of its stale ranges to refresh.
part of feed

// Proposes up to `count` requests for the holes nearest a reading position, nearest first. Each
// begins at its hole's edge on the reader's side. A hole that the reader is inside gets one request
// in each direction.
//
// A hole's distance is the number of rows on the way to it, and in a tie the higher one is first.
//
// Holes are cut to fit the window. But a request for the last hole, which runs to `:end`, does so
// too if it's ascending or the reader is at `:end`.
//
// A growing source's last hole never closes, so a loop that fills the others passes `include_end:
// false`. That leaves out each request that would run to `:end`, without using up `count`.
//
// With a `cutoff`, each request is for a whole run of keys that are stale or in a hole, which takes
// the place of a hole above. A stale range isn't a row. `include_end: false` then leaves out only
// the last hole, so a request that would run to `:end` for it stops where it begins.
pub fn Feed.next_requests(
  self,
  position: Edge<K>,
  count: Size = 1,
  window: Range<K> = Range.all(),
  include_end: Bool = true,
  cutoff: Moment? = none,
) -> List<Request<K>> {
  spec asked = Query { position, window, include_end, cutoff }
  claim result.size <= count

  // Nothing that's fresh is fetched again, and nothing that's due is overlooked.
  claim every request in result {
    every key: K {
      if request.range.has(key) { @may_ask_for(key, request, asked) }
    }
  }

  claim if count > 0 and result.is_empty() {
    every key: K {
      if window.has(key) and @is_due(key, cutoff) { @is_left_for_the_poll(key, asked) }
    }
  }

  // Each asks for all of a run on one side of the reader, going away from them.
  claim every request in result { @wants(request, asked) }

  // Without a cutoff, that's all of one hole.
  claim if cutoff is none {
    every request in result { @is_for_a_hole(request, position, window, include_end) }
  } by {
    prove every request in result { @is_for_a_hole(request, position, window, include_end) } by {
      a_hole_is_wanted_whole(self, request, asked)
    }
  }

  // They're nearest first, and a run is left out only if `count` others are nearer.
  claim every i, request in result {
    every j in 0..i { @comes_first(result[j], request, asked) }
  }

  claim every other: Request<K> {
    if @wants(other, asked) and not result.has(other) {
      result.size == count and every request in result { @comes_first(request, other, asked) }
    }
  }

  query = Query { position, window, include_end, cutoff }
  above = @plan_side(query, :ascending, count)
  below = @plan_side(query, :descending, count)
  requests = @nearest(above, below, query, count)
  prove every other: Request<K> {
    if @wants(other, query) and not requests.has(other) {
      requests.size == count and every request in requests { @comes_first(request, other, query) }
    }
  }

  prove every request in requests {
    every key: K {
      if request.range.has(key) { @may_ask_for(key, request, query) }
    }
  } by {
    a_wanted_request_is_due(self, request, query)
  }

  proof if count > 0 and requests.is_empty() { only_the_poll_is_left(self, query) }

  requests
}

// The arguments of `next_requests` that decide which requests there are, and in what order. It's
// `pub` only for the laws in laws/, and patchwork.stet doesn't offer it to programs.
pub data Query<K: FeedKey> {
  position: read Edge<K>,
  window: read Range<K>,
  include_end: Bool = true,
  cutoff: Moment? = none,
}

// The part of the window that's in one direction from the reader.
fn Query.side(self, direction: Direction) -> Range<K> {
  claim every key: K {
    result.has(key) == (@window.has(key) and @position.is_below(key) == (direction == :ascending))
  }

  match direction {
    :ascending => Range { from: @position, to: :end }.intersection(@window)
    :descending => Range { from: :start, to: @position }.intersection(@window)
  }
}

// The keys between the reader and the beginning of a request.
fn Query.way_to(self, request: Request<K>) -> Range<K> {
  match request.direction {
    :ascending => Range { from: @position, to: request.range.from }
    :descending => Range { from: request.range.to, to: @position }
  }
}

// The first requests in one direction from the reader, and the holes on the way to the farthest.
type Side<K: FeedKey> { requests: List<Request<K>>, holes: List<Range<K>> }

fn Feed.plan_side(self, query: Query<K>, direction: Direction, count: Size) -> Side<K> {
  claim @due_runs(query.side(direction), query.cutoff) returns _
  claim @is_side(result, query, direction)
  claim result.requests.size <= count
  claim every request in result.requests { @wants(request, query) }
  claim every other: Request<K> {
    if other.direction == direction and @wants(other, query) {
      result.requests.has(other)
        or (result.requests.size == count
          and every request in result.requests { @comes_first(request, other, query) })
    }
  }

  runs = @due_runs(query.side(direction), query.cutoff)
  requests = @first_requests(runs, query, direction, count)
  prove every request in requests { @wants(request, query) }
  prove every request in requests {
    every other: Request<K> {
      if other.direction == direction and @wants(other, query) and wins_tie(request, other) {
        @comes_first(request, other, query)
      }
    }
  } by {
    later_runs_are_no_nearer(self, request, query)
  }

  prove @are_nearest_first(requests, query)
  if query.cutoff is none { return Side { requests, holes: runs } }

  // A run may have thousands of holes, so this lists only those that are on the way.
  farthest = requests.last() else return Side { requests, holes: [] }
  holes = @holes(query.way_to(farthest).intersection(query.window))
  prove every request in requests {
    holes_passed(holes, request) == holes_passed(@holes(query.side(direction)), request)
  } by {
    later_runs_are_farther(self, request, farthest, query)
    only_holes_on_the_way_count(self, request, farthest, query)
  }

  Side { requests, holes }
}

// The runs of keys in a window that are stale or in a hole, in key order.
fn Feed.due_runs(self, window: Range<K>, cutoff: Moment?) -> List<Range<K>> {
  claim every key: K {
    result.any(run => run.has(key)) == (window.has(key) and @is_due(key, cutoff))
  }

  claim are_in_order(result)
  claim are_within(result, window)
  claim if cutoff is none { result == @holes(window) }
  claim are_apart(result) or result == @holes(window)

  // Without a cutoff, nothing can be stale.
  time = cutoff else return @holes(window)

  // If nothing is stale, the requests have to be the very same as without a cutoff. The joining
  // below could move a hole's edge, by taking in an old gap that has no room for a key.
  (below_end, above_end) = @split_at_end(window, time)
  if not @coverage.has_older(below_end, time) { return @holes(window) }

  // A page has refreshed all that's covered in `above_end`, however old it is in `coverage`. So
  // only the holes are due there.
  var runs = @coverage.older_parts(below_end, time, with_holes: true)
  holes = @holes(above_end)
  prove every key: K {
    if below_end.has(key) { runs.any(run => run.has(key)) == @is_due(key, cutoff) }
  }

  prove every key: K {
    if above_end.has(key) { holes.any(hole => hole.has(key)) == @is_due(key, cutoff) }
  }

  prove every key: K {
    (runs.any(run => run.has(key)) or holes.any(hole => hole.has(key)))
      == (window.has(key) and @is_due(key, cutoff))
  }

  prove are_within(holes, above_end) and are_in_order(holes)
  prove are_within(runs, window) and are_within(holes, window)
  prove every run in runs {
    every hole in holes { not hole.from.precedes(run.to) }
  }

  append_joining(edit runs, holes)
  runs
}

// The first `count` requests for the runs on one side of the reader.
fn Feed.first_requests(
  self,
  runs: [Range<K>],
  query: Query<K>,
  direction: Direction,
  count: Size,
) -> List<Request<K>> {
  claim result.size <= count
  claim every request in result {
    not request.range.is_empty()
      and any run in runs { request == @request_for(run, query, direction) }
  }

  claim if are_in_order(runs) {
    every i, request in result {
      every j in 0..i { wins_tie(result[j], request) }
    }
  }

  claim if are_in_order(runs) {
    every run in runs {
      other = @request_for(run, query, direction)
      other.range.is_empty()
        or result.has(other)
        or (result.size == count and every request in result { wins_tie(request, other) })
    }
  }

  var requests = List<Request<K>>()
  for step in 0..runs.size {
    invariant if are_in_order(runs) {
      every at, run in runs {
        other = @request_for(run, query, direction)
        if (if direction == :ascending { at } else { runs.size - 1 - at }) < step {
          other.range.is_empty() or requests.has(other)
        } else {
          every request in requests { wins_tie(request, other) }
        }
      }
    }

    if requests.size == count { break }
    run = runs[if direction == :ascending { step } else { runs.size - 1 - step }]
    request = @request_for(run, query, direction)
    if not request.range.is_empty() { requests.push(request) }
  }

  requests
}

// Merges the two sides' requests, nearest first, as far as `count`.
fn Feed.nearest(
  self,
  above: Side<K>,
  below: Side<K>,
  query: Query<K>,
  count: Size,
) -> List<Request<K>> {
  spec are_sides = @is_side(above, query, :ascending) and @is_side(below, query, :descending)
  claim result.size == min(count, above.requests.size + below.requests.size)
  claim every request in result { above.requests.has(request) or below.requests.has(request) }
  claim if are_sides { @are_nearest_first(result, query) }
  claim if are_sides {
    @is_merged_into(above.requests, result, count, query)
      and @is_merged_into(below.requests, result, count, query)
  }

  var chosen = List<Request<K>>(), up = 0, down = 0
  var up_distance = @measure(above, up, query), down_distance = @measure(below, down, query)
  while chosen.size < count {
    invariant 0 <= up <= above.requests.size and 0 <= down <= below.requests.size
    invariant chosen.size == up + down <= count
    invariant (up_distance is none) == (up == above.requests.size)
    invariant (down_distance is none) == (down == below.requests.size)
    invariant every request in chosen {
      above.requests[..up].has(request) or below.requests[..down].has(request)
    }

    invariant if are_sides {
      @are_nearest_first(chosen, query)
        and @is_merged_up_to(above.requests, up, up_distance, chosen, query)
        and @is_merged_up_to(below.requests, down, down_distance, chosen, query)
    }

    // A request from above wins a tie.
    if up_distance is some(distance) and distance <= (down_distance else distance) {
      chosen.push(above.requests[up])
      up += 1
      up_distance = @measure(above, up, query)
    } else if down_distance is not none {
      chosen.push(below.requests[down])
      down += 1
      down_distance = @measure(below, down, query)
    } else {
      break
    }
  }

  chosen
}

// The distance of one of a side's requests, or none if it has no more.
fn Feed.measure(self, side: Side<K>, index: Size, query: Query<K>) -> Int? {
  claim (result is none) == (index >= side.requests.size)
  claim if index < side.requests.size and are_in_order(side.holes) {
    request = side.requests[index]
    result == holes_passed(side.holes, request) + @count_in(query.way_to(request))
  }

  request = try side.requests.get(index)
  way = query.way_to(request)
  proof entries_are_counted(self, way)
  count_passed(side.holes, request) + @entries_in(way).count()
}

// The number of holes between the reader and a request. They're in key order.
fn count_passed<K: FeedKey>(holes: [Range<K>], request: Request<K>) -> Size {
  claim if are_in_order(holes) { result == holes_passed(holes, request) }

  prove if are_in_order(holes) {
    every i, hole in holes {
      every j in 0..i {
        holes[j].to.precedes(hole.to) and holes[j].from.precedes(hole.from)
      }
    }
  }

  (first, end) = match request.direction {
    :ascending => (0, holes.partition_point(hole => hole.to.precedes(request.range.from)))
    :descending =>
      (holes.partition_point(hole => not request.range.to.precedes(hole.from)), holes.size)
  }

  // The holes that are passed are one run. With lists in the keys, the prover doesn't find that.
  proof if are_in_order(holes) {
    unfold holes_passed(holes, request)
    if request.direction == :ascending {
      count_of_run(holes, first, end, hole => hole.comes_before(request.range))
    } else {
      count_of_run(holes, first, end, hole => request.range.comes_before(hole))
    }
  }

  end - first
}

// The request for a run that has been cut to fit the window and one side of the reader. It's empty
// if `include_end` leaves nothing of the run.
//
// A window's top may be above a growing source's newest key. If it bounded a request for the last
// hole, the answer would cover the keys of messages that are still to come.
fn Feed.request_for(self, run: Range<K>, query: Query<K>, direction: Direction) -> Request<K> {
  // `wants` is stated with this function, so it says for itself that only keys of the last hole are
  // added to the run or taken from it.
  claim result.direction == direction and result.range.from == run.from
  claim result.range.to == run.to or direction == :ascending or query.position is :end
  claim result.range.to == run.to
    or if query.include_end {
      result.range.to is :end
    } else {
      result.range.to == @coverage.last_hole_from()
    }

  last_hole_from = @coverage.last_hole_from()
  is_open = (direction == :ascending or query.position is :end)
    and last_hole_from.precedes(run.to)
    and not Range { from: last_hole_from, to: run.to }.is_empty()
  to: Edge<K> = if not is_open { run.to } else if query.include_end { :end } else { last_hole_from }
  Request { range: Range { from: run.from, to }, direction }
}

// Whether a key is stale or in a hole.
pub spec fn Feed.is_due(self, key: K, cutoff: Moment?) -> Bool {
  @status(key) == :unknown or (cutoff is some(time) and @is_stale(key, time))
}

// Whether a key is due and in the window, or is in a hole above the window's bottom and the request
// runs to the end.
spec fn Feed.may_ask_for(self, key: K, request: Request<K>, query: Query<K>) -> Bool {
  (query.window.has(key) and @is_due(key, query.cutoff))
    or (@status(key) == :unknown and request.range.to is :end and query.window.from.is_below(key))
}

// Whether a key is in the last hole, and `include_end` leaves out the request that would have it.
spec fn Feed.is_left_for_the_poll(self, key: K, query: Query<K>) -> Bool {
  not query.include_end
    and (query.position is :end or query.position.is_below(key))
    and every higher: K { higher < key or @status(higher) == :unknown }
}

// Whether a request is for one of the runs that lie in its direction from the reader, and isn't
// left out for being all in the last hole.
spec fn Feed.wants(self, request: Request<K>, query: Query<K>) -> Bool {
  not request.range.is_empty()
    and any run in @due_runs(query.side(request.direction), query.cutoff) {
      request == @request_for(run, query, request.direction)
    }
}

// Whether a request is for all of a hole in its direction, and for more only if it runs to the end.
pub spec fn Feed.is_for_a_hole(
  self,
  request: Request<K>,
  position: Edge<K>,
  window: Range<K>,
  include_end: Bool,
) -> Bool {
  (include_end or request.range.to is not :end)
    and any hole in @holes(Query { position, window }.side(request.direction)) {
      request.range.from == hole.from and (request.range.to == hole.to or request.range.to is :end)
    }
}

// Whether a request begins above every page that has room for a key.
pub spec fn is_in_last_hole<K: FeedKey, V: Owned>(
  request: Request<K>,
  pages: [Page<K, V>],
) -> Bool {
  every page in pages {
    page.range.is_empty() or not request.range.from.precedes(page.range.to)
  }
}

// Whether `a` has fewer rows on the way to it than `b`, or as many and wins the tie.
spec fn Feed.comes_first(self, a: Request<K>, b: Request<K>, query: Query<K>) -> Bool {
  lead = @distance(b, query) - @distance(a, query)
  lead > 0 or (lead == 0 and wins_tie(a, b))
}

// Ascending requests come first, and those on one side go away from the reader.
spec fn wins_tie<K: FeedKey>(a: Request<K>, b: Request<K>) -> Bool {
  match (a.direction, b.direction) {
    (:ascending, :ascending) => a.range.from.precedes(b.range.from)
    (:ascending, :descending) => true
    (:descending, :ascending) => false
    (:descending, :descending) => b.range.from.precedes(a.range.from)
  }
}

// The number of items and holes that the reader would scroll past to get to a request.
spec fn Feed.distance(self, request: Request<K>, query: Query<K>) -> Int {
  holes = @holes(query.side(request.direction))
  holes_passed(holes, request) + match request.direction {
    :ascending => @count_in(Range { from: query.position, to: request.range.from })
    :descending => @count_in(Range { from: request.range.to, to: query.position })
  }
}

spec fn holes_passed<K: FeedKey>(holes: [Range<K>], request: Request<K>) -> Int {
  opaque
  match request.direction {
    :ascending => holes.count(hole => hole.comes_before(request.range))
    :descending => holes.count(hole => request.range.comes_before(hole))
  }
}

spec fn Feed.count_in(self, range: Range<K>) -> Int {
  opaque
  @items.entries().count(entry => range.has(entry.key))
}
