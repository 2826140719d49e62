import patchwork { Edge, Feed, Range, Request }
import ./helpers { page }

fn ascending(from: Edge<Int>, to: Edge<Int>) -> Request<Int> {
  Request { range: Range { from, to }, direction: :ascending }
}

fn descending(from: Edge<Int>, to: Edge<Int>) -> Request<Int> {
  Request { range: Range { from, to }, direction: :descending }
}

test "a new feed is fetched from wherever the reader is" {
  feed = Feed<Int, Text>.new()
  expect feed.next_requests(:end, 9) == [descending(:start, :end)]
  expect feed.next_requests(:start, 9) == [ascending(:start, :end)]
  expect feed.next_requests(:before(5), 9)
    == [ascending(:before(5), :end), descending(:start, :before(5))]
}

test "nearness is counted in rows, and not in keys" {
  feed = Feed.of([page(10, 1000, [10, 11, 12, 13, 14]), page(2000, 2010, [2001, 2002, 2003])])
  expect feed.next_requests(:after(13), 9) == [
    ascending(:after(1000), :before(2000)),
    descending(:start, :before(10)),
    ascending(:after(2010), :end),
  ]
}

test "holes on both sides take turns, with the higher one first" {
  feed = Feed.of([10, 20, 30].map(first => page(first, first + 5, [])))
  expect feed.next_requests(:before(22), 3) == [
    ascending(:after(25), :before(30)),
    descending(:after(15), :before(20)),
    ascending(:after(35), :end),
  ]
}

test "a feed with no holes needs no requests" {
  feed = Feed.of([page(Int.min_value(), Int.max_value(), [3])])
  expect feed.next_requests(each(:start, :before(3), :end), 9).is_empty()
}
