// The lemmas about which requests run to the end.
part of feed

pub proof fn when_a_request_runs_to_the_end<K: FeedKey, V: Owned>(
  feed: Feed<K, V>,
  pages: [Page<K, V>],
  request: Request<K>,
  position: Edge<K>,
  window: Range<K>,
) {
  require feed.has_edges_of(pages)
  require feed.holes(side_of(position, request.direction, window)) returns _
  require feed.is_wanted(request, position, window, include_end: true)

  spec is_in_last_hole = every page in pages {
    page.range.is_empty() or not request.range.from.precedes(page.range.to)
  }

  claim (request.range.to is :end)
    == (is_in_last_hole and (request.direction == :ascending or position is :end))
}
