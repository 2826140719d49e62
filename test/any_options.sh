#!/bin/sh
# Releases a program that passes any options to `next_requests`, and states the package's claims
# about them in its own words.
. test/support/new_project.sh

cat > src/main.stet <<'END'
import feeds/patchwork { Edge, Feed, Page, Range, Request }

fn any_options(
  feed: Feed<Int, Text>,
  position: Edge<Int>,
  count: Size,
  window: Range<Int>,
  include_end: Bool,
  cutoff: Moment?,
) -> List<Request<Int>> {
  claim every request in result {
    feed.is_wanted_with(request, position, window, include_end, cutoff)
  }

  claim every other: Request<Int> {
    if feed.is_wanted_with(other, position, window, include_end, cutoff) and not result.has(other) {
      result.size == count
        and every request in result { feed.is_nearer(request, other, position, window) }
    }
  }

  claim every request in result {
    every key: Int {
      if request.range.has(key) {
        (window.has(key) and feed.is_due(key, cutoff))
          or (feed.status(key) == :unknown and request.range.to is :end)
      }
    }
  }

  claim if count > 0 and include_end and result.is_empty() {
    every key: Int { not (window.has(key) and feed.is_due(key, cutoff)) }
  }

  feed.next_requests(position, count, window, include_end, cutoff)
}

fn no_cutoff(feed: Feed<Int, Text>, position: Edge<Int>, window: Range<Int>) -> List<Request<Int>> {
  claim every request in result { feed.is_for_a_hole(request, position, window, true) }
  claim every request in result { feed.is_wanted(request, position, window, true) }

  feed.next_requests(position, 9, window)
}

fn main() {
  var feed = Feed<Int, Text>.new()
  feed.add(Page { range: Range.inclusive(1, 9), fetched_at: Clock.now(), items: [] })
  all = Range<Int>.all()
  Console.print(
    "{any_options(feed, :after(5), 9, all, true, none).size} {no_cutoff(feed, :end, all).size}"
  )
}
END
expect_success 'claims about requests with any options' release_prints '2 2'

exit $status
