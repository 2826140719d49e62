// What an answer that reached the end of a growing source says about the keys above it.
import patchwork { Feed, Item, Page, Range, Request }
import ./helpers { at }

const latest = Request<Int> { range: Range.all(), direction: :descending }

fn answer(request: Request<Int>, keys: [Int], time: Int, has_more: Bool = false) -> Page<Int, Int> {
  request.page(keys.map(key => Item { key, value: time }), at(time), has_more, can_grow: true)
}

test "a deleted last message is removed by the next latest page" {
  var feed = Feed.of([answer(latest, [10, 20, 30], time: 1)])
  expect feed.add(answer(latest, [10, 20], time: 2)) == [30]
  expect feed.rows() == [
    :item(Item { key: 10, value: 2 }),
    :item(Item { key: 20, value: 2 }),
    :hole(Range { from: :after(30), to: :end }),
  ]
  expect [25, 30, 31].map(key => feed.status(key)) == [:absent, :deleted, :unknown]
  expect [25, 30, 31].map(key => feed.fetched_at(key)) == [at(2), at(2), none]
}
