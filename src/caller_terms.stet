// The terms for a program's own claims about `next_requests`. Those can't name a `Query`, so these
// take that call's arguments. Their names and parameters are public, and so have to stay.
part of feed

pub spec fn Feed.is_wanted_with(
  self,
  request: Request<K>,
  position: Edge<K>,
  window: Range<K>,
  include_end: Bool,
  cutoff: Moment?,
) -> Bool {
  @wants(request, Query { position, window, include_end, cutoff })
}

pub spec fn Feed.is_wanted(
  self,
  request: Request<K>,
  position: Edge<K>,
  window: Range<K>,
  include_end: Bool,
) -> Bool {
  @wants(request, Query { position, window, include_end, cutoff: none })
}

pub spec fn Feed.is_nearer(
  self,
  a: Request<K>,
  b: Request<K>,
  position: Edge<K>,
  window: Range<K>,
) -> Bool {
  @comes_first(a, b, Query { position, window })
}
