// What's stale by a cutoff, and the requests that refresh it.
import patchwork { Feed, Item, Page, Range, Request }
import ./helpers { answer, ascending, at, descending, page }

// The keys in a range, whichever of the edges beside them it has.
fn keys(range: Range<Int>) -> Text {
  first: Text = match range.from {
    :before(key) => "{key}"
    :after(key) => "{key + 1}"
    :start => "start"
    :end => "end"
  }

  match range.to {
    :before(key) => "{first} to {key - 1}"
    :after(key) => "{first} to {key}"
    :start => "{first} to start"
    :end => "{first} to end"
  }
}

fn stale<V: Owned>(
  feed: Feed<Int, V>,
  cutoff: Int,
  window: Range<Int> = Range.all(),
) -> List<Text> {
  feed.stale_ranges(at(cutoff), window).map(keys)
}

fn plan(requests: [Request<Int>]) -> Text {
  requests
    .map(request => {
      "{keys(request.range)} {if request.direction == :ascending { "up" } else { "down" }}"
    })
    .join(", ")
}

// Its holes are up to 0, from 31 to 40, and from 61 on.
fn five_pages() -> Feed<Int, Text> {
  Feed.of([
    page(1, 10, [2, 8], time: 1),
    page(11, 20, [15], time: 2),
    page(21, 30, [22, 28], time: 5),
    page(41, 50, [45], time: 3),
    page(51, 60, [55], time: 6),
  ])
}

// Its last hole is from 31 on.
fn one_page() -> Feed<Int, Int> {
  Feed.of([answer(ascending(:start, :end), [10, 20, 30], time: 1)])
}

// Only the gap between 50 and 51 still has the first page's time.
fn refreshed_in_halves() -> Feed<Int, Text> {
  Feed.of([page(1, 100, [], time: 1), page(1, 50, [], time: 5), page(51, 100, [], time: 5)])
}

test "what was fetched before the cutoff is stale, and an equal time is fresh" {
  feed = five_pages()
  expect stale(feed, cutoff: 1).is_empty()
  expect stale(feed, cutoff: 2) == ["1 to 10"]
  expect stale(feed, cutoff: 5) == ["1 to 20", "41 to 50"]
  expect stale(feed, cutoff: 5, window: Range.inclusive(5, 45)) == ["5 to 20", "41 to 45"]
}

test "a gap with no room is never a stale range, and never divides one" {
  expect stale(refreshed_in_halves(), cutoff: 5).is_empty()
  expect stale(refreshed_in_halves(), cutoff: 6) == ["1 to 100"]
}

test "an answer that reached the end refreshes what's covered above it" {
  feed = Feed.of([
    answer(ascending(:start, :end), [10, 20, 30], time: 1),
    answer(descending(:start, :end), [20], time: 5, has_more: true),
  ])

  expect stale(feed, cutoff: 5) == ["start to 19"]
  expect stale(feed, cutoff: 6) == ["start to 30"]
}

test "a backward window has nothing stale in it" {
  expect stale(five_pages(), cutoff: 9, window: Range.inclusive(8, 2)).is_empty()
}

test "a hole and the stale ranges that touch it share one request" {
  feed = five_pages()
  expect plan(feed.next_requests(:after(25), 9, cutoff: at(5)))
    == "31 to 50 up, start to 20 down, 61 to end up"
  expect plan(feed.next_requests(:after(25), 9, cutoff: each(at(1), none)))
    == "31 to 40 up, 61 to end up, start to 0 down"
}

test "a run is cut by the reader and the window" {
  (feed, window) = (five_pages(), Range.inclusive(5, 45))
  expect plan(feed.next_requests(:after(15), 9, window, cutoff: at(5)))
    == "16 to 20 up, 5 to 15 down, 31 to 45 up"
  expect plan(feed.next_requests(:after(15), 2, window, cutoff: at(5)))
    == "16 to 20 up, 5 to 15 down"
}

test "a run with some of the last hole runs to the end, or stops where that begins" {
  (feed, window) = (one_page(), Range.inclusive(16, 99))
  expect plan(feed.next_requests(:after(15), 9, window, cutoff: at(5))) == "16 to end up"
  expect plan(feed.next_requests(:end, 9, window, cutoff: at(5))) == "16 to end down"
  expect plan(feed.next_requests(:after(15), 9, window, include_end: false, cutoff: at(5)))
    == "16 to 30 up"
  expect plan(feed.next_requests(:end, 9, window, include_end: false, cutoff: at(5)))
    == "16 to 30 down"
}

test "a reader inside the last hole gets the poll, and a refresh of all that's below them" {
  feed = Feed.of([answer(descending(:start, :end), [10, 20, 30], time: 1)])
  expect plan(feed.next_requests(:after(50), 9, cutoff: at(5))) == "51 to end up, start to 50 down"
  expect plan(feed.next_requests(:after(50), 9, include_end: false, cutoff: at(5)))
    == "start to 50 down"
  expect feed.next_requests(:after(50), 0, cutoff: at(5)).is_empty()
}

test "a window cuts a run below the reader, but not the poll above them" {
  feed = Feed.of([page(1, 10, [5], time: 1), page(21, 30, [25], time: 6)])
  window = Range.inclusive(8, 40)
  expect plan(feed.next_requests(:after(25), 9, window, cutoff: at(5)))
    == "31 to end up, 8 to 20 down"
  expect plan(feed.next_requests(:after(25), 9, window, include_end: false, cutoff: at(5)))
    == "8 to 20 down"
}

test "a window with no key of the last hole cuts the run" {
  window = Range<Int> { from: :before(16), to: each(:after(30), :before(31)) }
  expect plan(one_page().next_requests(:after(15), 9, window, cutoff: at(5))) == "16 to 30 up"
}

test "one request refreshes the newest messages, notices a deleted last one, and polls" {
  var feed = one_page()
  requests = feed.next_requests(:end, 9, cutoff: at(5))
  expect plan(requests) == "start to end down"

  expect feed.add(answer(requests[0], [10, 20], time: 5)) == [30] and feed.get(20) == 5
  expect stale(feed, cutoff: 5).is_empty()
  expect plan(feed.next_requests(:end, 9, cutoff: at(5))) == "31 to end down"
  expect feed.next_requests(:end, 9, include_end: false, cutoff: at(5)).is_empty()
  expect stale(feed, cutoff: 6) == ["start to 30"]
}

test "a fixed source's stale range is requested, though it runs to the end" {
  items = [10, 20, 30, 40, 50].map(key => Item { key, value: 0 })
  var feed = Feed.of([Page { range: Range.all(), fetched_at: at(1), items }])

  first = feed.next_requests(:start, 9, include_end: false, cutoff: at(5))
  expect plan(first) == "start to end up"
  expect feed.add(first[0].page([items[0], items[2]], at(5), has_more: true, can_grow: false))
    == [20]

  second = feed.next_requests(:start, 9, include_end: false, cutoff: at(5))
  expect plan(second) == "31 to end up"
  expect feed.add(second[0].page([items[3]], at(6), has_more: false, can_grow: false)) == [50]
  expect feed.next_requests(:start, 9, include_end: false, cutoff: at(5)).is_empty()
}

test "a gap with no room neither gets a request nor divides a run" {
  (feed, window) = (refreshed_in_halves(), Range.inclusive(1, 100))
  expect feed.next_requests(:start, 9, window, cutoff: at(5)).is_empty()
  expect plan(feed.next_requests(:start, 9, window, cutoff: at(6))) == "1 to 100 up"
}

test "a fresh gap with no room doesn't divide a run" {
  old_page = Page { ..page(1, 30, [], time: 1), range: Range { from: :before(1), to: :before(31) } }
  ended = Page { ..page(1, 1, [], time: 5), range: Range { from: :after(30), to: :after(30) } }
  feed = Feed.of([old_page, Page { ..ended, reached_end: true }])
  expect plan(feed.next_requests(:start, 9, cutoff: at(5))) == "start to end up"
}

test "a stale range isn't a row, and requests that tie keep their order" {
  fresh = [(21, 30), (41, 60), (71, 80)].map(((first, last)) => page(first, last, [], time: 5))
  feed = Feed.of(fresh + [page(1, 100, [], time: 1)])
  expect plan(feed.next_requests(:after(50), 9, Range.inclusive(1, 100), cutoff: at(5)))
    == "61 to 70 up, 81 to 100 up, 31 to 40 down, 1 to 20 down"
}

test "each hole in a run is a row on the way to the next" {
  feed = Feed.of([
    page(1, 10, [], time: 1),
    page(11, 30, [15], time: 5),
    page(33, 34, [], time: 1),
    page(41, 50, [], time: 5),
  ])

  expect plan(feed.next_requests(:after(25), 9, cutoff: at(5)))
    == "31 to 40 up, start to 10 down, 51 to end up"
}
