import patchwork { Feed, Item, NoProgress, Page, PageError, Range }
import ./helpers { at, combined, page }

fn in_either_order(a: Page<Int, Text>, b: Page<Int, Text>, is_swapped: Bool) -> Feed<Int, Text> {
  combined(if is_swapped { [b, a] } else { [a, b] })
}

test "a newer page overrules an older one, but only where they overlap" {
  older = page(1, 6, [1, 4, 6], time: 10)
  newer = page(4, 9, [9, 6], time: 20)
  feed = in_either_order(older, newer, each(false, true))
  expect feed.get(1) == "1 at 10" and feed.get(4) is none and feed.get(6) == "6 at 20"
  expect [1, 4, 5, 10].map(key => feed.status(key)) == [:present, :deleted, :absent, :unknown]
  expect feed.fetched_at(3) == at(10) and feed.fetched_at(4) == at(20)
  expect feed.deleted_keys() == [4] and feed.item_count() == 3
}

test "an older page that omits an item doesn't delete it" {
  feed = in_either_order(page(1, 9, [], time: 10), page(1, 9, [5], time: 20), each(false, true))
  expect feed.status(5) == :present
}

test "pages with the same time delete nothing, and the value supplied last is kept" {
  var second = page(1, 9, [3, 5])
  second.items[1].value = "edited"
  feed = combined([page(1, 9, [2, 5]), second])
  expect feed.item_count() == 3 and feed.get(5) == "edited"
}

test "the value supplied last wins a tie, whichever page begins lower" {
  a = Page { ..page(5, 10, [], time: 3), items: [Item { key: 7, value: "a" }] }
  b = Page { ..page(1, 10, [], time: 3), items: [Item { key: 7, value: "b" }] }
  expect combined([a, b]).get(7) == "b" and combined([b, a]).get(7) == "a"
}

test "only a page as new as the deletion brings an item back" {
  var feed = Feed.of([page(1, 9, [2, 5, 7], time: 10)])
  expect feed.add(page(1, 9, [2], time: 30)) == [5, 7]
  feed.add(page(1, 9, [5], time: 20))
  expect feed.deleted_keys() == [5, 7]
  feed.add(page(5, 5, [5], time: each(30, 40)))
  expect feed.deleted_keys() == [7]
}

test "a page from far in the future is believed" {
  feed = combined([page(1, 9, [], time: 500_000_000_000), page(1, 9, [5], time: 20)])
  expect feed.status(5) == :deleted
}

test "an empty page still covers its range" {
  feed = Feed.of([page(1, 9, [])])
  expect feed.holes()
    == [Range { from: :start, to: :before(1) }, Range { from: :after(9), to: :end }]
}

test "a page that contradicts itself is refused, and changes nothing" {
  var feed = Feed.of([page(1, 5, [3], time: 10)])
  expect feed.add(page(9, 1, [], time: 20)) fails :backward_range
  expect feed.add(page(1, 9, [2, 10], time: 20)) fails :outside_range(1)
  expect feed.add(page(1, 9, [2, 4, 2], time: 20)) fails :repeated_key(2)
  expect [2, 3, 9].map(key => feed.status(key)) == [:absent, :present, :unknown]
}

test "rebuilding from several bad pages fails with the oldest one's error" {
  expect Feed.of([page(9, 1, [], time: 20), page(1, 9, [10], time: 10)]) fails :outside_range(0)
}

test "the oldest bad page gives the error, whatever is wrong with a newer one below it" {
  newer =
    each(page(1, 9, [2, 2], time: 20), page(1, 9, [2, 10], time: 20), page(9, 1, [], time: 20))
  expect Feed.of([newer, page(11, 19, [20], time: 10)]) fails :outside_range(0)
}

test "the oldest bad page gives the error, wherever it is among pages in key order" {
  var pages = [0, 1, 2, 3].map(index => page(10 * index, 10 * index + 9, [99], time: 20))
  oldest = each(0..4)
  pages[oldest] = page(10 * oldest, 10 * oldest + 9, [10 * oldest, 10 * oldest], time: 10)
  expect Feed.of(pages) fails :repeated_key(1)
}

test "of two bad pages with one time, the first gives the error" {
  (repeating, backward) = (page(1, 9, [2, 2], time: 5), page(9, 1, [], time: 5))
  expect Feed.of([repeating, backward]) fails :repeated_key(1)
  expect Feed.of([backward, repeating]) fails :backward_range
}

test "each error says what's wrong with the page or the answer" {
  expect "{PageError.repeated_key(1)}" == "item 1 has the same key as an earlier item"
  expect "{PageError.backward_range}" == "the page's range ends before it begins"
  expect "{PageError.outside_range(1)}" == "item 1 is outside the page's range"
  expect "{NoProgress {}}" == "the source has more items, but returned none"
}

test "rows put each hole between the items around it" {
  feed = combined([page(8, 9, [9], time: 20), page(1, 3, [2], time: 10)])
  expect feed.rows() == [
    :hole(Range { from: :start, to: :before(1) }),
    :item(Item { key: 2, value: "2 at 10" }),
    :hole(Range { from: :after(3), to: :before(8) }),
    :item(Item { key: 9, value: "9 at 20" }),
    :hole(Range { from: :after(9), to: :end }),
  ]
}
