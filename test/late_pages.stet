// An app appends answers to its saved list as they arrive, so they may be of any ages and in any
// order. This checks that rebuilding from such a list is quick, and right. The list has 200,000
// stretches, and a thousand drawn pages after them. Built by `stet build`, each takes a third of a
// second.
import patchwork { Feed, Item, Page, Range, Request }
import random
import ./support/time_limit { is_right_in_time }

const stretch_count = 200_000
const stretch_size = 5
const key_count = stretch_count * stretch_size
const late_count = 1000
const sample_count = 100

// Rebuilding takes about a second under `stet test`, unless each page moves those above it.
const cpu_limit = 10s

fn at(seconds: Int) -> Moment { Moment.from_seconds(seconds) }

// Each value is its page's time.
fn page(take range: Range<Int>, keys: [Int], time: Int) -> Page<Int, Int> {
  Page { range, fetched_at: at(time), items: keys.map(key => Item { key, value: time }) }
}

fn stretch(index: Int, time: Int) -> Page<Int, Int> {
  first = index * stretch_size
  keys = List.filled_by(stretch_size, offset => first + offset)
  page(Range.inclusive(first, first + stretch_size - 1), keys, time)
}

fn empty_poll(after: Int, time: Int) -> Page<Int, Int> {
  request = Request { range: Range { from: :after(after), to: :end }, direction: :ascending }
  request.page(List<Item<Int, Int>>(), at(time), has_more: false, can_grow: true)
}

// How a saved list's times go as its keys rise. They're from 1 to `stretch_count`.
type Times = rising | falling | scattered

fn Times.draw_list(self, edit rng: random.Rng) -> List<Page<Int, Int>> {
  List.filled_by(stretch_count, index => stretch(index, time: match self {
    :rising => index + 1
    :falling => stretch_count - index
    :scattered => 1 + rng.below(stretch_count)
  }))
}

// How a late page's time compares with the list's.
type Age = older | among | newer

// No late page has more than one item, but it may still speak of most of the feed.
type Kind = refresh | poll | wide | shortened_source

fn Kind.draw_page(self, age: Age, edit rng: random.Rng) -> Page<Int, Int> {
  time = 1 + rng.below(stretch_count) + (Int(age) - Int(Age.among)) * stretch_count
  key = rng.below(key_count)
  match self {
    :refresh => page(Range.inclusive(key, key + rng.below(20)), [key], time)
    :poll => empty_poll(key_count + key, time)
    :wide => page(Range.inclusive(key / 10, key_count - key / 10), [key_count / 2], time)
    :shortened_source => Page { ..page(Range.inclusive(key, key), [key], time), reached_end: true }
  }
}

// Whether a feed is right about some stretches: those that late pages list an item of, and a few
// others. Only a stretch's own page and the late ones bear on it, and those are quick to add.
fn is_right_in_samples(feed: Feed<Int, Int>, pages: [Page<Int, Int>]) -> Bool {
  late = pages[stretch_count..]
  indexes = List.filled_by(sample_count, index => index * stretch_count / sample_count)
    + late.flat_map(page => page.items.map(item => item.key / stretch_size))
  var small = Feed<Int, Int>.new()
  for index in indexes { small.add(pages[index]) }
  for page in late { small.add(page) }
  indexes.all(index => pages[index].items.all(item => {
    feed.status(item.key) == small.status(item.key)
      and feed.get(item.key) == small.get(item.key)
      and feed.fetched_at(item.key) == small.fetched_at(item.key)
  }))
}

fn rebuilds_with_drawn(times: Times, kinds: [Kind], ages: [Age], edit rng: random.Rng) -> Bool {
  var pages = times.draw_list(edit rng)
  for _ in 0..late_count {
    kind = kinds[rng.below(kinds.size)]
    age = ages[rng.below(ages.size)]
    pages.push(kind.draw_page(age, edit rng))
  }

  name = "{times} times, then {kinds}, {ages}"
  is_right_in_time(name, cpu_limit, () => is_right_in_samples(Feed.of(pages), pages))
}

fn main() -> u8 {
  saved = List.filled_by(stretch_count, index => stretch(index, time: stretch_count - index))
  crossed = [empty_poll(key_count - 1, time: 200_011), page(Range.inclusive(0, 1), [0], 200_010)]
  late = [page(Range.inclusive(0, 1), [0], time: 199_999)]
  var passed: List<Bool> = [
    is_right_in_time("a poll and an earlier refresh", cpu_limit, () => {
      feed = Feed.of(saved + crossed)
      feed.item_count() == 999_999 and feed.status(1) == :deleted
    }),
    is_right_in_time("a page that's a second late", cpu_limit, () => {
      feed = Feed.of(saved + late)
      feed.item_count() == 1_000_000 and feed.status(1) == :present
    }),
  ]

  var rng = random.new(1)
  for times in Times.all {
    for kind in Kind.all {
      passed.push(rebuilds_with_drawn(times, [kind], Age.all, edit rng))
    }

    for age in Age.all {
      passed.push(rebuilds_with_drawn(times, Kind.all, [age], edit rng))
    }
  }

  if passed.has(false) { 1 } else { 0 }
}
