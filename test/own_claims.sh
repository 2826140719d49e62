#!/bin/sh
# If a program has claims, its release proves those on Feed and Coverage again for its own types,
# and any others that it relies on. This tries the kinds of key that are its arguments, or else Ints.
. test/support/new_project.sh

for kind in ${*:-int}; do
  preamble "$kind" text > src/main.stet
  cat >> src/main.stet <<'END'
fn next_requests(feed: Feed) -> List<patchwork.Request<Id>> {
  claim every request in result {
    every key: Id { not request.range.has(key) or feed.status(key) == :unknown }
  }

  feed.next_requests(:end)
}

fn nearest(feed: Feed, position: patchwork.Edge<Id>) -> List<patchwork.Request<Id>> {
  claim every i, request in result {
    feed.is_wanted(request, position, patchwork.Range.all(), true)
      and every j in 0..i { feed.is_nearer(result[j], request, position, patchwork.Range.all()) }
  }

  feed.next_requests(position, 3)
}

fn refreshes(feed: Feed, cutoff: Moment) -> List<patchwork.Request<Id>> {
  claim every request in result {
    every key: Id { not request.range.has(key) or feed.is_due(key, cutoff) }
  }

  feed.next_requests(:end, include_end: false, cutoff: cutoff)
}

fn rows(feed: Feed) -> List<patchwork.Row<Id, Post>> {
  claim every row in result { feed.shows(row, patchwork.Range.all()) }

  feed.rows()
}

fn saved(feed: Feed) -> List<Page> {
  claim every each in result { feed.agrees_with(each) }

  feed.to_pages()
}

fn main() {
  feed = Feed.of(saved(Feed.of([page(:start, 5, [1, 5])])))
  Console.print("{next_requests(feed).size} request, {rows(feed).size} rows")
  Console.print("{refreshes(feed, Clock.now() + 1h).size} refresh, {nearest(feed, :start).size} nearest")
}
END
  expect_success "relying on the package's claims, with $kind keys" \
    release_prints '1 request, 3 rows' '1 refresh, 1 nearest'
done

exit $status
