#!/bin/sh
# Releases a program that claims to be caught up when the feed proposes no request, once for each
# argument. An argument is a kind of key and a kind of value. Without any, it tries int/text.
. test/support/new_project.sh

for kinds in ${*:-int/text}; do
  forget_proofs
  preamble "${kinds%/*}" "${kinds#*/}" > src/main.stet
  cat >> src/main.stet <<'END'
fn plan(feed: Feed, position: patchwork.Edge<Id>, cutoff: Moment?) -> List<patchwork.Request<Id>> {
  claim if result.is_empty() {
    every key: Id { not feed.is_due(key, cutoff) }
  }

  feed.next_requests(position, cutoff: cutoff)
}

fn main() { Console.print("{plan(Feed.new(), :end, none).size}") }
END
  expect_success "claiming to be caught up, with $kinds" release_prints 1
done

exit $status
