// What's stale by a cutoff, and the requests that refresh it.
import patchwork { Edge, Feed, Page, Range }
import ./helpers { answer, ascending, at, descending, page }

// The keys in a range, whichever of the edges beside them it has.
fn keys(range: Range<Int>) -> Text {
  first: Text = match range.from {
    :before(key) => "{key}"
    :after(key) => "{key + 1}"
    :start => "start"
    :end => "end"
  }

  match range.to {
    :before(key) => "{first} to {key - 1}"
    :after(key) => "{first} to {key}"
    :start => "{first} to start"
    :end => "{first} to end"
  }
}

fn stale<V: Owned>(
  feed: Feed<Int, V>,
  cutoff: Int,
  window: Range<Int> = Range.all(),
) -> List<Text> {
  feed.stale_ranges(at(cutoff), window).map(keys)
}

// Its holes are up to 0, from 31 to 40, and from 61 on.
fn five_pages() -> Feed<Int, Text> {
  Feed.of([
    page(1, 10, [2, 8], time: 1),
    page(11, 20, [15], time: 2),
    page(21, 30, [22, 28], time: 5),
    page(41, 50, [45], time: 3),
    page(51, 60, [55], time: 6),
  ])
}

// Only the gap between 50 and 51 still has the first page's time.
fn refreshed_in_halves() -> Feed<Int, Text> {
  Feed.of([page(1, 100, [], time: 1), page(1, 50, [], time: 5), page(51, 100, [], time: 5)])
}

test "what was fetched before the cutoff is stale, and an equal time is fresh" {
  feed = five_pages()
  expect stale(feed, cutoff: 1).is_empty()
  expect stale(feed, cutoff: 2) == ["1 to 10"]
  expect stale(feed, cutoff: 5) == ["1 to 20", "41 to 50"]
  expect stale(feed, cutoff: 5, window: Range.inclusive(5, 45)) == ["5 to 20", "41 to 45"]
}

test "a gap with no room is never a stale range, and never divides one" {
  expect stale(refreshed_in_halves(), cutoff: 5).is_empty()
  expect stale(refreshed_in_halves(), cutoff: 6) == ["1 to 100"]
}

test "an answer that reached the end refreshes what's covered above it" {
  feed = Feed.of([
    answer(ascending(:start, :end), [10, 20, 30], time: 1),
    answer(descending(:start, :end), [20], time: 5, has_more: true),
  ])

  expect stale(feed, cutoff: 5) == ["start to 19"]
  expect stale(feed, cutoff: 6) == ["start to 30"]
}

test "a backward window has nothing stale in it" {
  expect stale(five_pages(), cutoff: 9, window: Range.inclusive(8, 2)).is_empty()
}
