#!/bin/sh
# With `include_end: false`, a new feed gives a reader at `:start` no request, though every key is
# in a hole. So test/caught_up.sh's claim is false there, and its release has to be refused. That
# takes over a minute, since the search runs to its limit. Run it from the package's folder.
. test/support/new_project.sh

cat > src/main.stet <<'END'
import feeds/patchwork { Edge, Feed, Request }

fn plan(feed: Feed<Int, Text>, position: Edge<Int>, cutoff: Moment?) -> List<Request<Int>> {
  claim if result.is_empty() {
    every key: Int { not feed.is_due(key, cutoff) }
  }

  feed.next_requests(position, include_end: false, cutoff: cutoff)
}

fn main() { Console.print("{plan(Feed.new(), :end, none).size}") }
END

# The reason has to be that reader, and not a step of the package's own proofs.
is_refused_for_a_reader_at_the_start() {
  ! stet release > "$scratch/refusal" 2>&1 || return 1
  cat "$scratch/refusal"
  grep -q "FAILED: the claim at src/main.stet:4 " "$scratch/refusal" &&
    grep -q 'Fails when .* position = :start' "$scratch/refusal"
}

expect_success 'refusing a false claim' is_refused_for_a_reader_at_the_start

exit $status
