// Chooses which of a feed's holes to fill next.
part of feed

// Proposes up to `count` requests for the holes nearest a reading position, nearest first. Each
// begins at its hole's edge on the reader's side. A hole that the reader is inside gets one request
// in each direction.
//
// A hole's distance is the number of rows on the way to it, and in a tie the higher one is first.
//
// Holes are cut to fit the window. But a request for the last hole, which runs to `:end`, does so
// too if it's ascending or the reader is at `:end`.
//
// A growing source's last hole never closes, so a loop that fills the others passes `include_end:
// false`. That leaves out each request that would run to `:end`, without using up `count`.
pub fn Feed.next_requests(
  self,
  position: Edge<K>,
  count: Size = 1,
  window: Range<K> = Range.all(),
  include_end: Bool = true,
) -> List<Request<K>> {
  claim result.size <= count

  // Nothing that's covered is fetched again, and no hole is overlooked.
  claim every request in result {
    every key: K {
      if request.range.has(key) {
        @status(key) == :unknown
          and (window.has(key) or (request.range.to is :end and window.from.is_below(key)))
      }
    }
  }

  claim if count > 0 and result.is_empty() {
    every key: K {
      if window.has(key) and @status(key) == :unknown {
        not include_end
          and (position is :end or position.is_below(key))
          and every higher: K { higher < key or @status(higher) == :unknown }
      }
    }
  }

  // Each asks for all of a hole on one side of the reader, going away from them.
  claim every request in result { @is_wanted(request, position, window, include_end) }

  // They're nearest first, and a hole is left out only if `count` others are nearer.
  claim every i, request in result {
    every j in 0..i { @is_nearer(result[j], request, position, window) }
  }

  claim every other: Request<K> {
    if @is_wanted(other, position, window, include_end) and not result.has(other) {
      result.size == count
        and every request in result { @is_nearer(request, other, position, window) }
    }
  }

  above = @candidates(position, :ascending, count, window, include_end)
  below = @candidates(position, :descending, count, window, include_end)
  chosen = nearest(above, below, count)
  requests = chosen.map(candidate => candidate.request)
  prove every candidate in chosen {
    @is_measured(candidate, position, window, include_end) and requests.has(candidate.request)
  }

  prove every request in requests { @is_wanted(request, position, window, include_end) }
  prove every other: Request<K> {
    if @is_wanted(other, position, window, include_end) and not requests.has(other) {
      chosen.size == count
        and every candidate in chosen { @is_nearer(candidate.request, other, position, window) }
    }
  }

  prove every hole in @holes(side_of(position, :ascending, window)) {
    request = @request_for(hole, position, :ascending)
    @is_wanted(request, position, window, include_end)
      or (not include_end and request.range.to is :end)
  }

  prove every hole in @holes(side_of(position, :descending, window)) {
    request = @request_for(hole, position, :descending)
    @is_wanted(request, position, window, include_end)
      or (not include_end and request.range.to is :end)
  }

  requests
}

// The first `count` requests in one direction from the reader, with their distances.
fn Feed.candidates(
  self,
  position: Edge<K>,
  direction: Direction,
  count: Size,
  window: Range<K>,
  include_end: Bool,
) -> List<Candidate<K>> {
  claim is_one_side(result, direction)
  claim result.size <= count
  claim every candidate in result { @is_measured(candidate, position, window, include_end) }
  claim every other: Request<K> {
    if other.direction == direction and @is_wanted(other, position, window, include_end) {
      (any candidate in result { candidate.request == other })
        or (result.size == count
          and every candidate in result { candidate.distance < @distance(other, position, window) })
    }
  }

  holes = @holes_from(position, direction, window)
  var candidates = List<Candidate<K>>()
  for index, hole in holes {
    invariant candidates.size <= count and is_one_side(candidates, direction)
    invariant every candidate in candidates {
      @is_measured(candidate, position, window, include_end) and every at in index..holes.size {
        candidate.distance
          < @distance(@request_for(holes[at], position, direction), position, window)
      }
    }

    invariant every at in 0..index {
      passed = @request_for(holes[at], position, direction)
      (passed.range.to is :end and not include_end)
        or any candidate in candidates { candidate.request == passed }
    }

    if candidates.size == count { break }
    request = @request_for(hole, position, direction)
    if request.range.to is :end and not include_end { continue }
    distance = index + @entries_in(way_to(request, position)).count()
    proof entries_are_counted(self, way_to(request, position))
    candidates.push(Candidate { distance, request })
  }

  candidates
}

// The holes in one direction from the reader, nearest first.
fn Feed.holes_from(
  self,
  position: Edge<K>,
  direction: Direction,
  window: Range<K>,
) -> List<Range<K>> {
  spec in_order = @holes(side_of(position, direction, window))
  claim result.size == in_order.size
    and every hole: Range<K> { result.has(hole) == in_order.has(hole) }
  claim every index, hole in result {
    holes_passed(in_order, @request_for(hole, position, direction)) == index
  }

  claim every i, hole in result {
    every j in 0..i {
      @distance(@request_for(result[j], position, direction), position, window)
        < @distance(@request_for(hole, position, direction), position, window)
    }
  }

  var holes = @holes(side_of(position, direction, window))
  if direction == :descending { holes.reverse() }
  proof holes_get_farther(self, holes, position, direction, window)
  holes
}

// The request for a hole that has been cut to fit the window and one side of the reader.
//
// A window's top may be above a growing source's newest key. If it bounded a request for the last
// hole, the answer would cover the keys of messages that are still to come.
fn Feed.request_for(self, hole: Range<K>, position: Edge<K>, direction: Direction) -> Request<K> {
  // `is_wanted` is stated with this function, so it says for itself that none of the hole is lost.
  claim result.direction == direction and result.range.from == hole.from
  claim result.range.to == hole.to or result.range.to is :end

  runs_to_end =
    (direction == :ascending or position is :end) and @coverage.has_none_above(hole.from)
  Request { range: if runs_to_end { Range { from: hole.from, to: :end } } else { hole }, direction }
}

// The nearest `count` candidates from both sides. The sort is stable, so `above` wins a tie.
fn nearest<K: FeedKey>(
  above: [Candidate<K>],
  below: [Candidate<K>],
  count: Size,
) -> List<Candidate<K>> {
  spec are_sides = is_one_side(above, :ascending) and is_one_side(below, :descending)
  claim result.size == min(count, above.size + below.size)
  claim every candidate in result { above.has(candidate) or below.has(candidate) }
  claim if are_sides {
    every i, candidate in result {
      every j in 0..i { result[j].beats(candidate) }
    }
  }

  claim if are_sides {
    every other in above + below {
      result.has(other)
        or (result.size == count and every candidate in result { candidate.beats(other) })
    }
  }

  // A side that has `count` candidates can fill the result, so its farther holes aren't needed.
  claim if are_sides and above.size == count {
    every candidate in result { candidate.distance <= above[count - 1].distance }
  }

  claim if are_sides and below.size == count {
    every candidate in result { candidate.distance <= below[count - 1].distance }
  }

  var both = above + below

  // Candidates that tie are in the right order already, and the sort keeps them so.
  prove if are_sides {
    every i, candidate in both {
      every j in 0..i {
        both[j].distance != candidate.distance or both[j].beats(candidate)
      }
    }
  }

  both.sort_by(candidate => candidate.distance)
  proof if are_sides { a_side_limits_the_nearest(above, below, both) }
  both.truncate(count)
  both
}

// The part of a window that's in one direction from the reader.
fn side_of<K: FeedKey>(position: Edge<K>, direction: Direction, window: Range<K>) -> Range<K> {
  claim every key: K {
    result.has(key) == (window.has(key) and position.is_below(key) == (direction == :ascending))
  }

  match direction {
    :ascending => Range { from: position, to: :end }.intersection(window)
    :descending => Range { from: :start, to: position }.intersection(window)
  }
}

// The keys between the reader and the beginning of a request.
fn way_to<K: FeedKey>(request: Request<K>, position: Edge<K>) -> Range<K> {
  match request.direction {
    :ascending => Range { from: position, to: request.range.from }
    :descending => Range { from: request.range.to, to: position }
  }
}

type Candidate<K: FeedKey> { distance: Int, request: Request<K> }

// Whether a request is for one of the holes that lie in its direction from the reader, and isn't
// left out for running to the end.
pub spec fn Feed.is_wanted(
  self,
  request: Request<K>,
  position: Edge<K>,
  window: Range<K>,
  include_end: Bool,
) -> Bool {
  (include_end or request.range.to is not :end)
    and any hole in @holes(side_of(position, request.direction, window)) {
      request == @request_for(hole, position, request.direction)
    }
}

// Whether `a` has fewer rows on the way to it than `b`, or as many and is the higher one.
pub spec fn Feed.is_nearer(
  self,
  a: Request<K>,
  b: Request<K>,
  position: Edge<K>,
  window: Range<K>,
) -> Bool {
  lead = @distance(b, position, window) - @distance(a, position, window)
  lead > 0 or (lead == 0 and a.direction == :ascending and b.direction == :descending)
}

// The number of items and holes that the reader would scroll past to get to a request's hole.
spec fn Feed.distance(self, request: Request<K>, position: Edge<K>, window: Range<K>) -> Int {
  holes = @holes(side_of(position, request.direction, window))
  holes_passed(holes, request) + match request.direction {
    :ascending => @count_in(Range { from: position, to: request.range.from })
    :descending => @count_in(Range { from: request.range.to, to: position })
  }
}

spec fn holes_passed<K: FeedKey>(holes: [Range<K>], request: Request<K>) -> Int {
  opaque
  match request.direction {
    :ascending => holes.count(hole => hole.comes_before(request.range))
    :descending => holes.count(hole => request.range.comes_before(hole))
  }
}

spec fn Feed.count_in(self, range: Range<K>) -> Int {
  opaque
  @items.entries().count(entry => range.has(entry.key))
}
