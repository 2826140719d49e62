#!/bin/sh
# A release checks the package again, for just the calls and types that the program uses. So this
# releases each call in README.md's table alone, with the kinds of key that are its arguments, or
# else with pairs.
. test/support/new_project.sh

# Prints a statement that makes a call, and only as many others as it takes to make that one.
statement() {
  case $1 in
    Feed.new) echo '_ = Feed.new()' ;;
    Feed.of) echo '_ = Feed.of([page(:start, 5, [1])])' ;;
    feed.add) echo 'var feed = Feed.new(); feed.add(page(:start, 5, [1]))' ;;
    feed.get | feed.fetched_at | feed.status) echo "feed = Feed.new(); _ = $1(id(1))" ;;
    feed.stale_ranges) echo 'feed = Feed.new(); _ = feed.stale_ranges(Clock.now())' ;;
    feed.next_requests) echo 'feed = Feed.new(); _ = feed.next_requests(:end)' ;;
    request.page)
      echo 'range = patchwork.Range<Id>.all();' \
        'request = patchwork.Request { range, direction: :ascending };' \
        '_ = request.page([item(1)], Clock.now(), has_more: false, can_grow: true)' ;;
    *) echo "feed = Feed.new(); _ = $1()" ;;
  esac
}

calls=$(grep '^| `' "$package/README.md" | cut -d '|' -f 2 | grep -oE '[A-Za-z]+\.[a-z_]+')
for kind in ${*:-pair}; do
  for call in $calls; do
    preamble "$kind" text > src/main.stet
    printf 'fn main() {\n  %s\n  Console.print("done")\n}\n' "$(statement "$call")" >> src/main.stet
    expect_success "$call alone, with $kind keys" release_prints done
  done
done

exit $status
