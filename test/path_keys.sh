#!/bin/sh
# Releases programs whose threaded comments are ordered by their path, such as [4, 1, 2].
. test/support/new_project.sh

cat > src/main.stet <<'END'
import feeds/patchwork { Feed, FeedKey, Page, Range }

data PostId { path: List<Int> }
PostId is Ordered, FeedKey

fn main() {
  var feed = Feed<PostId, Text>.new()
  feed.add(Page { range: Range.all(), fetched_at: Clock.now(), items: [] })
  Console.print("{feed.item_count()}")
}
END
expect_success 'adding one empty page' release_prints 0

cat > src/main.stet <<'END'
import feeds/patchwork { Feed, FeedKey, Item, Page, Range }

data PostId { path: List<Int> }
PostId is Ordered, FeedKey

fn page(first: [Int], last: [Int], time: Int, paths: [List<Int>]) -> Page<PostId, Text> {
  Page {
    range: Range.inclusive(PostId { path: first }, PostId { path: last }),
    fetched_at: Moment.from_seconds(time),
    items: paths.map(path => Item<PostId, Text> { key: PostId { path }, value: "comment" }),
  }
}

fn main() {
  var feed = Feed<PostId, Text>.new()
  feed.add(page([4], [5], 1, [[4], [4, 1], [4, 1, 2], [5]]))
  removed = feed.add(page([4, 1], [4, 2], 2, [[4, 1]]))
  Console.print("removed {removed.map(key => key.path)}")
  for row in Feed.of(feed.to_pages()).rows() {
    match row {
      :item(item) => Console.print("{item.key.path}")
      :hole(_) => Console.print("...")
    }
  }
}
END
expect_success 'deleting a reply, saving and rebuilding' \
  release_prints 'removed [[4, 1, 2]]' ... '[4]' '[4, 1]' '[5]' ...

exit $status
