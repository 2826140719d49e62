// What an answer that reached the end of a growing source says about the keys above it.
import json { Json }
import patchwork { Feed, Page, Range, Request }
import ./helpers { answer, ascending, at, combined, hole_after, item, latest }

fn first_page() -> Page<Int, Int> { answer(latest, [10, 20, 30], time: 1) }

fn expect_30_deleted_at_time_2(feed: Feed<Int, Int>) {
  expect feed.rows() == [item(10, time: 2), item(20, time: 2), hole_after(30)]
  expect [25, 30, 31].map(key => feed.status(key)) == [:absent, :deleted, :unknown]
  expect [25, 30, 31].map(key => feed.fetched_at(key)) == [at(2), at(2), none]
}

test "a deleted last message is removed by the next latest page" {
  var feed = Feed.of([first_page()])
  expect feed.add(answer(latest, [10, 20], time: 2)) == [30]
  expect_30_deleted_at_time_2(feed)
}

test "a deleted last message is never shown if the older page comes second" {
  var feed = Feed<Int, Int>.new()
  expect feed.add(answer(latest, [10, 20], time: 2)).is_empty()
  expect feed.add(first_page()).is_empty()
  expect_30_deleted_at_time_2(feed)
}

data Saved is Json { pages: List<Page<Int, Int>> }

test "a deleted last message stays deleted when the pages are saved and read back" {
  var saved = Saved { pages: [first_page(), answer(latest, [10, 20], time: 2)] }
  if each(false, true) { saved.pages.reverse() }
  expect_30_deleted_at_time_2(combined(json.decode<Saved>(json.encode(saved)).pages))
}

test "an empty latest page removes everything" {
  var feed = Feed.of([first_page()])
  expect feed.add(answer(latest, [], time: 2)) == [10, 20, 30]
  expect feed.rows() == [hole_after(30)]
}

test "an ascending answer reaches the end only if there's no more" {
  var feed = Feed.of([first_page()])
  expect feed.add(answer(ascending(:after(10), :end), [20], time: 2, has_more: true)).is_empty()
  expect feed.add(answer(ascending(:after(10), :end), [20], time: 2)) == [30]
}

test "an empty poll removes only what's after its beginning" {
  var feed = Feed.of([first_page()])
  expect feed.add(answer(ascending(:after(30), :end), [], time: 2)).is_empty()
  expect feed.add(answer(ascending(:after(20), :end), [], time: 3)) == [30]
}

test "an answer to a bounded request doesn't reach the end" {
  var feed = Feed.of([first_page()])
  request = Request { range: Range.inclusive(10, 25), direction: each(:ascending, :descending) }
  expect feed.add(answer(request, [10, 20], time: 2)).is_empty()
}

test "a slow answer leaves later messages and the holes alone" {
  var feed = Feed.of([first_page(), answer(latest, [80, 90], time: 9, has_more: true)])
  expect feed.add(answer(latest, [10, 20], time: 5)) == [30]
  expect feed.rows() == [
    item(10, time: 5),
    item(20, time: 5),
    :hole(Range { from: :after(30), to: :before(80) }),
    item(80, time: 9),
    item(90, time: 9),
    hole_after(90),
  ]
}

test "a latest page with the same time removes nothing" {
  var feed = Feed.of([first_page()])
  expect feed.add(answer(latest, [10, 20], time: 1)).is_empty()
  expect feed.status(30) == :present
}

test "a latest page with more removes what's above it, and not what's below" {
  var feed = Feed.of([first_page()])
  expect feed.add(answer(latest, [20], time: 2, has_more: true)) == [30]
  expect feed.status(10) == :present and feed.fetched_at(10) == at(1)
}

test "a message that arrives after the deletion is found by polling" {
  var feed = Feed.of([first_page(), answer(latest, [10, 20], time: 2)])
  expect feed.next_requests(:after(20)) == [ascending(:after(30), :end)]
  feed.add(answer(ascending(:after(30), :end), [40], time: 3))
  expect feed.rows() == [item(10, time: 2), item(20, time: 2), item(40, time: 3), hole_after(40)]
  expect feed.status(30) == :deleted
}

test "a latest page from far in the future is believed about later messages too" {
  feed = combined([
    answer(latest, [10], time: 500_000_000_000),
    answer(ascending(:after(10), :end), [20], time: 2),
  ])
  expect feed.status(20) == :deleted
}

test "a position or a caller's bound above the newest message hides later ones until a refetch" {
  var feed = Feed.of([first_page()])
  request = each(feed.next_requests(:after(50), 2)[1], ascending(:after(30), :after(50)))
  feed.add(answer(request, [], time: 2))
  expect feed.status(40) == :absent
    and feed.next_requests(:after(30)) == [ascending(:after(50), :end)]
  feed.add(answer(latest, [30, 40], time: 3, has_more: true))
  expect feed.status(40) == :present
}

// Fetch times are believed, and each way gives a new message an older time than a poll that didn't
// have it.
test "a message whose page is older than an empty poll is lost until it's refetched" {
  gap = Request<Int> { range: Range { from: :after(30), to: :before(80) }, direction: :ascending }
  late = each(
    // The clock was set back between two polls, or the two crossed.
    answer(ascending(:after(90), :end), [100], time: 3),
    // A request for an older hole crossed the poll, and its answer went on past the far edge.
    answer(gap, [40, 80, 90, 100], time: 3),
  )

  fresh = answer(latest, [80, 90], time: 2, has_more: true)
  var feed = combined([first_page(), fresh, answer(ascending(:after(90), :end), [], time: 4), late])
  expect feed.status(100) == :deleted
    and feed.next_requests(:after(90)) == [ascending(:after(100), :end)]
  feed.add(answer(latest, [90, 100], time: 5, has_more: true))
  expect feed.status(100) == :present
}
