// The requests for the hole that runs to the end, where a growing source's new messages arrive.
import patchwork { Feed, Range }
import ./helpers { answer, ascending, descending }

const window = Range<Int>.inclusive(50, 150)

// Its holes are from 6 to 97, and from 101 to the end.
fn after_a_week() -> Feed<Int, Int> {
  Feed.of([
    answer(ascending(:start, :after(5)), [1, 5], time: 1),
    answer(descending(:start, :end), [98, 99, 100], time: 2, has_more: true),
  ])
}

test "a window above the newest message leaves the next ones in a hole" {
  var feed = after_a_week()
  requests = feed.next_requests(:after(100), 2, window)
  feed.add(answer(requests[0], [], time: 3))
  expect feed.status(101) == :unknown
  expect requests == [ascending(:after(100), :end), descending(:before(50), :before(98))]
  expect feed.next_requests(:after(100), 2, window) == requests

  feed.add(answer(requests[0], [101], time: 4))
  expect feed.status(101) == :present
}
