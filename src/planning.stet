// Chooses which of a feed's holes to fill next.
part of feed

// Proposes up to `count` requests for the holes nearest a reading position, nearest first. Each
// begins at its hole's edge on the reader's side. A hole that the reader is inside gets one request
// in each direction.
//
// A hole's distance is the number of rows on the way to it, and in a tie the higher one is first.
// Holes are cut to fit the window, which can leave out the lasting hole at a growing source's end.
pub fn Feed.next_requests(
  self,
  position: Edge<K>,
  count: Size = 1,
  window: Range<K> = Range.all(),
) -> List<Request<K>> {
  claim result.size <= count

  // Nothing that's covered is fetched again, and no hole is overlooked.
  claim every request in result {
    every key: K {
      if request.range.has(key) { window.has(key) and @status(key) == :unknown }
    }
  }

  claim if count > 0 and result.is_empty() {
    every key: K {
      if window.has(key) { @status(key) != :unknown }
    }
  }

  above = @holes(Range { from: position, to: :end }.intersection(window))
  below = @holes(Range { from: :start, to: position }.intersection(window)).reversed()
  prove every hole in above { @lacks(hole, window) }
  prove every hole in below { @lacks(hole, window) }

  var candidates = List<Candidate<K>>()
  for holes_passed, hole in above.first_items(count) {
    // Every candidate is a hole, so it doesn't matter to the claims how they're sorted.
    invariant every candidate in candidates { @lacks(candidate.request.range, window) }

    distance = holes_passed + @entries_in(Range { from: position, to: hole.from }).count()
    candidates.push(Candidate { distance, request: Request { range: hole, direction: :ascending } })
  }

  for holes_passed, hole in below.first_items(count) {
    invariant every candidate in candidates { @lacks(candidate.request.range, window) }

    distance = holes_passed + @entries_in(Range { from: hole.to, to: position }).count()
    candidates.push(Candidate {
      distance,
      request: Request { range: hole, direction: :descending },
    })
  }

  candidates.sort_by(candidate => candidate.distance)
  candidates.first_items(count).map(candidate => candidate.request)
}

type Candidate<K: FeedKey> { distance: Int, request: Request<K> }

// Whether all of a range's keys are in the window, and in a hole.
pub spec fn Feed.lacks(self, range: Range<K>, window: Range<K>) -> Bool {
  every key: K {
    if range.has(key) { window.has(key) and @status(key) == :unknown }
  }
}
