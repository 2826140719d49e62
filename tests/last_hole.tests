// The requests for the hole that runs to the end, where a growing source's new messages arrive.
import patchwork { Feed, Range }
import ./helpers { answer, ascending, descending }

const window = Range<Int>.inclusive(50, 150)

// Its holes are from 6 to 97, and from 101 to the end.
fn after_a_week() -> Feed<Int, Int> {
  Feed.of([
    answer(ascending(:start, :after(5)), [1, 5], time: 1),
    answer(descending(:start, :end), [98, 99, 100], time: 2, has_more: true),
  ])
}

test "a window above the newest message leaves the next ones in a hole" {
  var feed = after_a_week()
  requests = feed.next_requests(:after(100), 2, window)
  feed.add(answer(requests[0], [], time: 3))
  expect feed.status(101) == :unknown
  expect requests == [ascending(:after(100), :end), descending(:before(50), :before(98))]
  expect feed.next_requests(:after(100), 2, window) == requests

  feed.add(answer(requests[0], [101], time: 4))
  expect feed.status(101) == :present
}

test "a reader at the end fetches from the end, though the window's holes and rows are cut" {
  feed = after_a_week()
  expect feed.next_requests(:end, 2, window)
    == [descending(:after(100), :end), descending(:before(50), :before(98))]

  highest = Range<Int> { from: :after(100), to: :after(150) }
  expect feed.holes(window) == [Range { from: :before(50), to: :before(98) }, highest]
  expect feed.rows(window).last() == :hole(highest)
}

test "the window decides whether the last hole is proposed, and from where" {
  feed = after_a_week()
  expect feed.next_requests(:after(100), 2, Range.inclusive(50, 100))
    == [descending(:before(50), :before(98))]
  expect feed.next_requests(:after(100), 2, Range.inclusive(120, 150))
    == [ascending(:before(120), :end)]
}

test "the window's top cuts any other hole" {
  feed = after_a_week()
  missed = Range.inclusive(50, 60)
  expect feed.next_requests(each(:start, :end), 2, missed).map(request => request.range) == [missed]
}

test "inside the last hole, only the ascending request runs to the end" {
  expect after_a_week().next_requests(:after(120), 3, window) == [
    ascending(:after(120), :end),
    descending(:after(100), :after(120)),
    descending(:before(50), :before(98)),
  ]
}

test "a reader at a key above the window gets a request that's cut to fit it" {
  expect after_a_week().next_requests(:after(200), 1, window, include_end: each(true, false))
    == [descending(:after(100), :after(150))]
}

test "a window of old messages is filled once the latest page has shown them to be old" {
  var feed = Feed<Int, Int>.new()
  early = Range.inclusive(10, 20)
  latest = descending(:before(10), :end)
  expect feed.next_requests(:end, window: early) == [latest]

  feed.add(answer(latest, [100, 99, 98], time: 1, has_more: true))
  bounded = descending(:before(10), :after(20))
  expect feed.next_requests(:end, window: early) == [bounded]

  feed.add(answer(bounded, [15], time: 2))
  expect feed.next_requests(:end, window: early).is_empty()
}

test "an answer that goes past the window's top fills it, and is kept whole" {
  var feed = Feed<Int, Int>.new()
  early = Range.inclusive(10, 20)
  request = ascending(:before(10), :end)
  expect feed.next_requests(:start, window: early) == [request]
  expect feed.next_requests(:start, window: early, include_end: false).is_empty()

  feed.add(answer(request, [15, 30], time: 1, has_more: true))
  expect feed.next_requests(:start, window: early).is_empty() and feed.status(30) == :present
}

test "a request that's left out doesn't use up the count" {
  feed = after_a_week()
  missed = descending(:before(50), :before(98))
  expect feed.next_requests(:after(120), 2, window, include_end: false)
    == [descending(:after(100), :after(120)), missed]
  expect feed.next_requests(:end, each(1, 1 << 56), window, include_end: false) == [missed]
}

test "a reader at the bottom fills the missed week by leaving out the poll" {
  var feed = after_a_week()
  missed = descending(:after(5), :before(98))
  expect feed.next_requests(:after(100), include_end: false) == [missed]

  feed.add(answer(missed, [60, 40], time: 3))
  expect feed.next_requests(:after(100), include_end: false).is_empty()
  expect feed.next_requests(:after(100), 1, window, include_end: false).is_empty()
  expect feed.next_requests(:after(100)) == [ascending(:after(100), :end)]
}
