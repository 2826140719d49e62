// An app appends answers to its saved list as they arrive, so they may be of any ages and in any
// order. This checks that rebuilding from such a list is quick, and right.
import patchwork { Feed, Item, Page, Range, Request }
import tasks

const stretch_count = 200_000
const stretch_size = 5
const key_count = stretch_count * stretch_size

// Rebuilding takes about a second under `stet test`, unless each page moves those above it.
const cpu_limit = 10s

fn at(seconds: Int) -> Moment { Moment.from_seconds(seconds) }

// Each value is its page's time.
fn page(take range: Range<Int>, keys: [Int], time: Int) -> Page<Int, Int> {
  Page { range, fetched_at: at(time), items: keys.map(key => Item { key, value: time }) }
}

fn stretch(index: Int, time: Int) -> Page<Int, Int> {
  first = index * stretch_size
  keys = List.filled_by(stretch_size, offset => first + offset)
  page(Range.inclusive(first, first + stretch_size - 1), keys, time)
}

fn empty_poll(after: Int, time: Int) -> Page<Int, Int> {
  request = Request { range: Range { from: :after(after), to: :end }, direction: :ascending }
  request.page(List<Item<Int, Int>>(), at(time), has_more: false, can_grow: true)
}

// Returns false, and says why, if rebuilding takes too long or gives the wrong feed.
fn rebuilds(name: Str, pages: [Page<Int, Int>], is_right: fn(Feed<Int, Int>) -> Bool) -> Bool {
  limits = tasks.Limits { cpu: :total(cpu_limit) }
  was_right = tasks.isolated(
    limits: limits,
    () => is_right(Feed.of(pages)),
  ) catch tasks.StopReport(stop) {
    Console.print("{name}: {stop}")
    return false
  }

  if not was_right { Console.print("{name}: it's the wrong feed") }
  was_right
}

fn main() -> u8 {
  saved = List.filled_by(stretch_count, index => stretch(index, time: stretch_count - index))
  crossed = [empty_poll(key_count - 1, time: 200_011), page(Range.inclusive(0, 1), [0], 200_010)]
  late = [page(Range.inclusive(0, 1), [0], time: 199_999)]
  passed = [
    rebuilds("a poll and an earlier refresh", saved + crossed, feed => {
      feed.item_count() == 999_999 and feed.status(1) == :deleted
    }),
    rebuilds("a page that's a second late", saved + late, feed => {
      feed.item_count() == 1_000_000 and feed.status(1) == :present
    }),
  ]

  if passed.has(false) { 1 } else { 0 }
}
