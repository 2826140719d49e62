import bytes { Bytes }
import codec
import json { Json }
import patchwork { Feed, FeedKey, Item, Page, Range, Request }
import ./helpers { answer, ascending, at, combined, hole_after, item, latest, page }

data Saved is Json, Bytes { pages: List<Page<Int, Text>> }

test "pages that are saved as JSON rebuild the same feed" {
  saved = Saved { pages: [page(1, 6, [1, 4], time: 10), page(4, 9, [9], time: 20)] }
  restored = json.decode<Saved>(json.encode(saved))
  expect restored == saved
  expect Feed.of(restored.pages).deleted_keys() == [4]
}

// Both are the latest page at time 2, with only the key 10, from before pages had `reached_end`.
const earlier_json = `{"pages":[{"range":{"from":"start","to":{"after":10}},`
  + `"fetched_at":"1970-01-01T00:00:02.000Z","items":[{"key":10,"value":"a"}]}]}`

const earlier_hex = "812f3ea103f6090f4d0ef6a102949179a041610a1a80841e82610ab815c1a7660ac0f461"

test "a page that was saved without reached_end covers only its range" {
  saved = json.decode<Saved>(earlier_json)
  expect bytes.try_decode<Saved>(codec.from_hex(earlier_hex) else panic("it's hex")) == saved

  var feed = Feed.of([page(1, 30, [5, 10, 30], time: 1)])
  expect feed.add(saved.pages[0]) == [5]
}

fn lettered(take range: Range<Int>, time: Int, items: [(Int, Str)]) -> Page<Int, Text> {
  Page { range, fetched_at: at(time), items: items.map(((key, value)) => Item { key, value }) }
}

test "a new feed has no pages to save" { expect Feed<Int, Text>.new().to_pages().is_empty() }

test "neighboring pages with one time are saved as one, in key order" {
  feed = combined([
    page(21, 30, [25], time: 3),
    page(11, 20, [15], time: 1),
    page(1, 10, [8, 2], time: 1),
  ])

  expect feed.to_pages() == [page(1, 20, [2, 8, 15], time: 1), page(21, 30, [25], time: 3)]
}

test "a newer page divides an older one, and what it overruled isn't saved" {
  older = lettered(Range.inclusive(1, 30), 1, [(5, "a"), (15, "b"), (18, "c"), (25, "d")])
  newer = lettered(Range.inclusive(11, 20), 4, [(15, "B")])
  feed = combined([older, newer])
  below = Range { from: :before(1), to: :before(11) }
  above = Range { from: :after(20), to: :after(30) }
  expect feed.to_pages() == [lettered(below, 1, [(5, "a")]), newer, lettered(above, 1, [(25, "d")])]

  rebuilt = Feed.of(feed.to_pages())
  expect rebuilt.status(18) == :absent and feed.status(18) == :deleted
  expect rebuilt.stale_ranges(at(4)) == [below, above]
}

test "three nested pages save the same list in each of their orders" {
  newest = page(20, 80, [50], time: 3)
  var left: List<Page<Int, Text>> = [page(1, 100, [10, 50, 90], 1), newest, page(40, 60, [45], 2)]
  first = left.remove(each(0..3))
  second = left.remove(each(0..2))
  feed = combined([first, second, left[0]])
  below = Page { ..page(1, 19, [10], time: 1), range: Range { from: :before(1), to: :before(20) } }
  above = Page {
    ..page(81, 100, [90], time: 1),
    range: Range { from: :after(80), to: :after(100) },
  }

  expect feed.deleted_keys() == [45]
  expect each(feed, Feed.of([first, second, left[0]])).to_pages(at(9)) == [below, newest, above]
}

test "a page with no items is saved, and holes stay holes" {
  pages = [page(1, 10, [5], time: 1), page(41, 50, [], time: 1)]
  saved = combined(pages).to_pages()
  expect saved == pages
  expect Feed.of(saved).holes() == [
    Range { from: :start, to: :before(1) },
    Range { from: :after(10), to: :before(41) },
    Range { from: :after(50), to: :end },
  ]
}

test "only the last of many refreshes is saved" {
  feed = combined(List.filled_by(1000, index => page(1, 50, [10], time: index + 1)))
  expect feed.to_pages() == [page(1, 50, [10], time: 1000)]
}

test "an older page that's left with no room for a key neither divides a stretch nor moves a hole" {
  older = lettered(Range { from: :after(0), to: :before(21) }, 1, [])
  feed = combined([page(1, 10, [], time: 2), page(11, 20, [], time: 2), older])
  expect feed.to_pages() == [lettered(older.range, 2, [])]
}

test "a page after the list wins a tie with it, and an older one is overruled" {
  range = Range.inclusive(1, 10)
  saved = Feed.of([lettered(range, 5, [(5, "a")])]).to_pages()
  later = [lettered(range, 5, [(5, "b")]), lettered(range, 2, [(5, "c"), (6, "d")])]
  feed = combined(saved + later)
  expect feed.item_count() == 1 and feed.get(5) == "b" and feed.status(6) == :deleted
}

data Seat { number: Int }
Seat is Ordered, FeedKey

test "a gap stays a hole if the key type doesn't say that it has no room" {
  pages = [1, 2].map(number => Page<Seat, Int> {
    range: Range.inclusive(Seat { number }, Seat { number }),
    fetched_at: at(1),
    items: [],
  })

  expect Feed.of(pages).to_pages() == pages
}

data SavedAnswers is Json { pages: List<Page<Int, Int>> }

fn restarted(feed: Feed<Int, Int>) -> Feed<Int, Int> {
  Feed.of(json.decode<SavedAnswers>(json.encode(SavedAnswers { pages: feed.to_pages() })).pages)
}

test "a deleted last message stays gone after a restart, and polling carries on" {
  pages = [answer(latest, [10, 20, 30], time: 1), answer(latest, [10, 20], time: 5)]
  var feed = restarted(combined(pages))
  expect feed.rows() == [item(10, time: 5), item(20, time: 5), hole_after(30)]
  expect feed.fetched_at(30) == at(5)

  feed.add(answer(feed.next_requests(:after(20))[0], [40], time: 6))
  expect feed.rows() == [item(10, time: 5), item(20, time: 5), item(40, time: 6), hole_after(40)]
}

test "repeating a poll that finds nothing doesn't lengthen the list" {
  var feed = Feed.of([answer(latest, [10, 20], time: 1)])
  feed.add(answer(ascending(:after(20), :end), [], time: 2))
  first_size = feed.to_pages().size
  for time in 3..=1001 { feed.add(answer(ascending(:after(20), :end), [], time)) }
  expect feed.to_pages().size == first_size
}

test "a late, older page doesn't bring back a deleted last message after a restart" {
  var feed = restarted(Feed.of([answer(latest, [10, 20], time: 5)]))
  feed.add(answer(latest, [10, 20, 30], time: 1))
  expect feed.rows() == [item(10, time: 5), item(20, time: 5), hole_after(30)]
}

test "after a restart, a late page doesn't show a message that only an empty poll ruled out" {
  pages = [answer(latest, [10, 20], time: 1), answer(ascending(:after(20), :end), [], time: 5)]
  var feed = restarted(restarted(Feed.of(pages)))
  feed.add(answer(ascending(:after(20), :end), [30], time: 3))
  expect feed.rows() == [item(10, time: 1), item(20, time: 1), hole_after(30)]
}

test "an empty source's answer is saved, though it covers no key" {
  pages = [answer(latest, [], time: 5)]
  expect Feed.of(pages).to_pages() == pages
}

test "a page that reached the end needs no other to say so, however many holes are above it" {
  pages = [
    answer(latest, [10, 20], time: 1),
    answer(ascending(:after(20), :end), [30], time: 2, has_more: true),
    answer(ascending(:after(70), :after(90)), [80], time: 3),
  ]

  expect Feed.of(pages).to_pages() == pages
}

test "an empty poll is left out once the next has found a message" {
  first = answer(latest, [10, 20], time: 1)
  poll = ascending(:after(20), :end)
  found = answer(poll, [30], time: 3)
  saved = Feed.of([first, answer(poll, [], time: 2), found]).to_pages()
  expect saved == [Page { ..first, reached_end: false }, found]
}

test "a day of empty polls through a moving window saves only those after the moment" {
  latest_page = Request<Moment> { range: Range.all(), direction: :descending }
  message = Item { key: at(0), value: 0 }
  var feed = Feed.of([latest_page.page([message], at(1), has_more: false, can_grow: true)])
  for time in 7210..=93_600 by 10 {
    window = Range<Moment> { from: :before(at(time) - 1h), to: :end }
    for request in feed.next_requests(:end, window: window) {
      feed.add(request.page(List<Item<Moment, Int>>(), at(time), has_more: false, can_grow: true))
    }
  }

  expect feed.to_pages(at(93_600)).size == 1
  expect feed.to_pages(at(93_540)).size == 7
  expect feed.to_pages().size == 8641
}

fn polled_twice() -> List<Page<Int, Int>> {
  [
    answer(latest, [10, 20], time: 1),
    answer(ascending(:before(31), :end), [], time: 5),
    answer(ascending(:before(41), :end), [], time: 9),
  ]
}

test "a poll at the moment is left out, and one after it still overrules a late page" {
  pages = polled_twice()
  var kept = combined(pages)
  expect kept.to_pages() == pages
  expect kept.to_pages(at(5)) == [pages[0], pages[2]]

  var rebuilt = Feed.of(kept.to_pages(at(5)))
  late = answer(ascending(:before(21), :after(50)), [35, 45], time: 7)
  kept.add(late)
  rebuilt.add(late)
  feed = each(kept, rebuilt)
  expect feed.rows() == [item(10, time: 1), item(20, time: 1), item(35, time: 7), hole_after(50)]
  expect feed.fetched_at(35) == at(7) and feed.fetched_at(45) == at(9)
}

test "a rebuilt feed saves the polls that it was given, and a later moment leaves out both" {
  pages = polled_twice()
  feed = Feed.of(pages)
  expect Feed.of(feed.to_pages(at(5))).to_pages() == [pages[0], pages[2]]
  expect feed.to_pages(at(9)) == [pages[0]] and pages[0].reached_end
}

test "a page from before the moment is accepted, and shows what a forgotten poll ruled out" {
  var kept = combined(polled_twice())
  var rebuilt = Feed.of(kept.to_pages(at(5)))
  late = answer(ascending(:before(21), :after(50)), [35], time: 4)
  kept.add(late)
  rebuilt.add(late)
  expect kept.status(35) == :deleted and rebuilt.status(35) == :present
}

test "fetch times keep their microseconds through JSON" {
  var first = answer(latest, [10], time: 1)
  first.fetched_at += 1us
  expect restarted(Feed.of([first])).fetched_at(10) == first.fetched_at
}
