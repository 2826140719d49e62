#!/bin/sh
# Releases a program that makes every call in README.md's table, once for each argument. An argument
# is a kind of key and a kind of value, such as pair/record. Without any, it tries those below.
# slow/every_record.sh tries more records.
. test/support/new_project.sh

[ $# -gt 0 ] || set -- \
  list-of-text/text list-of-int/text array-of-int/text record/record \
  int/int int/record u64/record text/record moment/record pair/record

# expect_all_calls KEY_KIND VALUE_KIND
expect_all_calls() {
  preamble "$1" "$2" > src/main.stet
  cat >> src/main.stet <<'END'
fn main() {
  var feed = Feed.of([page(:start, 5, [1, 5])])
  for request in feed.next_requests(:end) {
    feed.add(request.page([item(40)], Moment.from_ms(7), has_more: false, can_grow: true))
  }

  Console.print("{Feed.new().item_count()} {feed.item_count()} {feed.deleted_keys().size}")
  Console.print("{feed.rows().size} {feed.holes().size} {feed.status(id(2)).name}")
  key = id(40)
  Console.print("{feed.get(key) == item(40).value} {feed.fetched_at(key) == Moment.from_ms(7)}")
  cutoff = Moment.from_ms(8)
  refreshes = feed.next_requests(:end, 9, include_end: false, cutoff: cutoff)
  Console.print("{feed.stale_ranges(cutoff).size} {refreshes.size}")
  Console.print("{Feed.of(feed.to_pages()).rows() == feed.rows()}")
  Console.print("{Feed.of(feed.to_pages(cutoff)).rows() == feed.rows()}")
}
END
  expect_success "all the calls, with $1 keys and $2 values" \
    release_prints '0 3 0' '4 1 absent' 'true true' '1 1' true true
}

for kinds in "$@"; do
  key_kind=${kinds%/*}
  rm -rf out
  expect_all_calls "$key_kind" "${kinds#*/}"

  # No test can try every type, and a search for a proof may succeed for one and fail for the next.
  # So a program with no claims mustn't need any of the package's. It does if the package has a
  # `proved require`, or a guard that `stet check -v patchwork.stet` leaves to the prover of claims.
  # A record's `FeedKey` line gives a program claims of its own, so this leaves out records.
  case $key_kind in
    int | u64 | text | moment | pair)
      expect_success "releasing without the package's claims, with $key_kind keys" \
        grep 'not proved here, because they all belong to packages' out/main.report ;;
  esac
done

exit $status
