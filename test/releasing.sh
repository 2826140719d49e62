#!/bin/sh
# Adds the package to a new project, and releases and runs programs that use it there: README.md's
# examples, the demo, and a loop that catches up with each kind of key.
. test/support/new_project.sh

# block_under HEADING LANGUAGE prints the first such block of code below a heading of README.md.
block_under() {
  awk -v heading="$1" -v fence="\`\`\`$2" '$0 == heading { found = 1 } inside && /^```$/ { exit }
    inside { print } found && $0 == fence { inside = 1 }' "$package/README.md"
}

example=$(block_under '## Catching up with a source' stet)
shown=$(block_under '## Catching up with a source' text)
printf '%s\n' "$example" > src/main.stet
expect_success "proving README.md's example" stet prove
expect_success "README.md's example" release_prints "$shown"

# The loop goes before the brace that closes `main`.
loop=$(block_under '## Finding edits and deletions' stet | sed 's/^/  /')
printf '%s%s\n}\n' "${example%?}" "$loop" > src/main.stet
expect_success "README.md's example of refreshing" release_prints "$shown"

block_under '## Saving and rebuilding' stet > src/main.stet
expect_success "README.md's example of saving" release_prints '1 page, edit 1000'

cat > src/main.stet <<'END'
import feeds/patchwork { Feed, Item, Range }

fn main() {
  var feed = Feed<Moment, Text>.new(), now = Clock.now()
  nothing = List<Item<Moment, Text>>()

  // The reader shows the last hour, and polls a quiet feed every ten seconds for a day.
  for _ in 0..8640 {
    now += 10s
    window = Range<Moment> { from: :before(now - 1h), to: :end }
    for request in feed.next_requests(:end, window: window) {
      feed.add(request.page(nothing, now, has_more: false, can_grow: true))
    }
  }

  // One request is still unanswered. Only the 3 polls since it was sent are saved, and not 8,640.
  unanswered_sent_at = [now - 30s]
  saved = feed.to_pages(oldest_to_come: unanswered_sent_at.min() else now)
  Console.print("{saved.size} pages")
}
END
expect_success 'saving a day of quiet polls with a moment' release_prints '3 pages'

sed 's|^import patchwork|import feeds/patchwork|' "$package/demo/main.stet" > src/main.stet
expect_success 'the demo' release_prints \
  'A week ago: Hi | Oops | Lunch? | ...' \
  'Today: Hi | Oops | Lunch? | ... | Sure | On my way | Here | ...' \
  'Catching up: Hi | Oops | Lunch? | Yes | Where? | The park | ... | Sure | On my way | Here | ...' \
  'Catching up: Hi | Oops | Lunch? | Yes | Where? | The park | Noon? | Sure | On my way | Here | ...' \
  'Without [20]: Hi | Lunch? | Yes | Where? | The park | Noon? | Sure | On my way | Here | ...' \
  'Rebuilt from 2 pages: Hi | Lunch? | Yes | Where? | The park | Noon? | Sure | On my way | Here | ...'

cat > src/main.stet <<'END'
import feeds/patchwork { Feed, Item, Page, Range }

fn main() {
  items: List<Item<Int, Text>> = [Item { key: 1, value: "one" }]
  feed = Feed.of([Page { range: Range.inclusive(1, 5), fetched_at: Clock.now(), items }])
  Console.print("{feed.item_count()}")
}
END
expect_success 'counting the items of one page' release_prints 1

# expect_catching_up KEY_KIND VALUE_KIND
expect_catching_up() {
  preamble "$1" "$2" > src/main.stet
  cat >> src/main.stet <<'END'
fn main() {
  var feed = Feed.of([page(:start, 5, [1, 5])])
  feed.add(page(:before(id(90)), 99, [99]))
  while feed.next_requests(:end, include_end: false) is [request] {
    feed.add(request.page([item(40)], Clock.now(), has_more: false, can_grow: true))
  }

  Console.print("{feed.item_count()} items, {feed.rows().size} rows")
  Console.print("{feed.holes().size} hole, {feed.deleted_keys().size} deleted")
}
END
  expect_success "catching up with $1 keys and $2 values" \
    release_prints '4 items, 5 rows' '1 hole, 0 deleted'
}

expect_catching_up int int
for kind in u64 text moment record; do expect_catching_up "$kind" text; done
expect_catching_up pair record

exit $status
