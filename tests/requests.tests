import patchwork { Feed, FeedKey, Item, NoProgress, PageError, Range, Request }
import ./helpers { ascending, at, descending, page }

test "a new feed is fetched from wherever the reader is" {
  feed = Feed<Int, Text>.new()
  expect feed.next_requests(:end, 9) == [descending(:start, :end)]
  expect feed.next_requests(:start, 9) == [ascending(:start, :end)]
  expect feed.next_requests(:before(5), 9)
    == [ascending(:before(5), :end), descending(:start, :before(5))]
}

test "nearness is counted in rows, and not in keys" {
  feed = Feed.of([page(10, 1000, [10, 11, 12, 13, 14]), page(2000, 2010, [2001, 2002, 2003])])
  expect feed.next_requests(:after(13), 9) == [
    ascending(:after(1000), :before(2000)),
    descending(:start, :before(10)),
    ascending(:after(2010), :end),
  ]
}

test "holes on both sides take turns, with the higher one first" {
  feed = Feed.of([10, 20, 30].map(first => page(first, first + 5, [])))
  expect feed.next_requests(:before(22), 3) == [
    ascending(:after(25), :before(30)),
    descending(:after(15), :before(20)),
    ascending(:after(35), :end),
  ]
}

test "a feed with no holes needs no requests" {
  feed = Feed.of([page(Int.min_value(), Int.max_value(), [3])])
  expect feed.next_requests(each(:start, :before(3), :end), 9).is_empty()
}

fn items_of<K: FeedKey>(keys: [K]) -> List<Item<K, Text>> {
  keys.map(key => Item<K, Text> { key, value: "" })
}

fn covered(
  request: Request<Int>,
  keys: [Int],
  has_more: Bool,
  can_grow: Bool = false,
) -> Range<Int> {
  request.page(items_of(keys), at(0), has_more, can_grow).range
}

test "an answer that was cut short covers only as far as its farthest item" {
  expect covered(ascending(:after(10), :before(20)), [15, 12], has_more: true)
    == Range { from: :after(10), to: :after(15) }
  expect covered(descending(:after(10), :before(20)), [15, 12], has_more: true)
    == Range { from: :before(12), to: :before(20) }
}

test "a complete answer covers the whole request" {
  request = each(ascending(:after(10), :before(20)), descending(:start, :end))
  expect covered(request, [12], has_more: false) == request.range
  expect covered(request, [], has_more: false) == request.range
}

test "an answer may go on past the far edge" {
  has_more = each(false, true)
  expect covered(ascending(:after(10), :before(20)), [12, 25], has_more).to == :after(25)
  expect covered(descending(:after(10), :before(20)), [12, 5], has_more).from == :before(5)
}

test "an answer can't have an item from behind its beginning" {
  expect covered(ascending(:after(10), :end), [12, 3], true) fails PageError.outside_range(1)
  expect covered(descending(:start, :before(20)), [20], false) fails PageError.outside_range(0)
}

test "an empty answer that promises more is refused" {
  expect covered(ascending(:start, :end), [], has_more: true) fails NoProgress {}
}

test "a growing source's page stops at its highest item, in place of the end" {
  newer = ascending(:after(10), :end)
  expect covered(newer, [15, 12], has_more: false, can_grow: true).to == :after(15)
  expect covered(newer, [], has_more: false, can_grow: true).is_empty()

  bounded = ascending(:after(10), :before(20))
  expect covered(bounded, [12], has_more: false, can_grow: true) == bounded.range
}

test "the latest pages from a week apart have a hole between them" {
  latest = descending(:start, :end)
  stale = latest.page(items_of([30, 20, 10]), at(0), has_more: false, can_grow: true)
  fresh = latest.page(items_of([100, 90, 80]), at(604_800), has_more: true, can_grow: true)
  feed = Feed.of([stale, fresh])
  missed = descending(:after(30), :before(80))
  expect feed.next_requests(:after(100), 9) == [ascending(:after(100), :end), missed]
  expect feed.next_requests(:after(100), 9, Range { from: :start, to: fresh.range.to }) == [missed]
}
