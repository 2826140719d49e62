#!/bin/sh
# Adds the package to a new project, and releases and runs programs that use it there.
. test/support/new_project.sh

# Prints the first example below a heading of README.md.
example_under() {
  awk -v heading="$1" '$0 == heading { found = 1 } inside && /^```$/ { exit } inside { print }
    found && /^```stet$/ { inside = 1 }' "$package/README.md"
}

example_under '# patchwork' > src/main.stet
expect_success "proving README.md's example" stet prove
expect_success "README.md's example" \
  release_prints ... 'post 1' 'post 5' 'post 8' 'post 13' ... 'post 99' ...

example_under '## Saving and rebuilding' > src/main.stet
expect_success "README.md's example of saving" release_prints '1 page, edit 1000'

example_under '### Saving with a moment' > src/main.stet
expect_success "README.md's example of saving with a moment" release_prints '3 pages'

sed 's|^import patchwork|import feeds/patchwork|' "$package/demo/main.stet" > src/main.stet
expect_success 'the demo' release_prints \
  'A week ago: Hi | Oops | Lunch? | ...' \
  'Today: Hi | Oops | Lunch? | ... | Sure | On my way | Here | ...' \
  'Catching up: Hi | Oops | Lunch? | Yes | Where? | The park | ... | Sure | On my way | Here | ...' \
  'Catching up: Hi | Oops | Lunch? | Yes | Where? | The park | Noon? | Sure | On my way | Here | ...' \
  'Without [20]: Hi | Lunch? | Yes | Where? | The park | Noon? | Sure | On my way | Here | ...' \
  'Rebuilt from 2 pages: Hi | Lunch? | Yes | Where? | The park | Noon? | Sure | On my way | Here | ...'

cat > src/main.stet <<'END'
import feeds/patchwork { Feed, Item, Page, Range }

fn main() {
  items: List<Item<Int, Text>> = [Item { key: 1, value: "one" }]
  feed = Feed.of([Page { range: Range.inclusive(1, 5), fetched_at: Clock.now(), items }])
  Console.print("{feed.item_count()}")
}
END
expect_success 'counting the items of one page' release_prints 1

# expect_catching_up KEY_KIND VALUE_KIND
expect_catching_up() {
  preamble "$1" "$2" > src/main.stet
  cat >> src/main.stet <<'END'
fn main() {
  var feed = Feed.of([page(:start, 5, [1, 5])])
  feed.add(page(:before(id(90)), 99, [99]))
  while feed.next_requests(:end, include_end: false) is [request] {
    feed.add(request.page([item(40)], Clock.now(), has_more: false, can_grow: true))
  }

  Console.print("{feed.item_count()} items, {feed.rows().size} rows")
  Console.print("{feed.holes().size} hole, {feed.deleted_keys().size} deleted")
}
END
  expect_success "catching up with $1 keys and $2 values" \
    release_prints '4 items, 5 rows' '1 hole, 0 deleted'
}

expect_catching_up int int
for kind in u64 text moment record; do expect_catching_up "$kind" text; done
expect_catching_up pair record

exit $status
