# patchwork

Someone opens a message feed after a week away, and your app holds old pages, a fresh page and nothing in between. This Stet package combines such pages into one list, which shows the items in order and marks what's missing. It finds edits and deletions by letting newer pages overrule older ones, and it proposes what to fetch next. It does no fetching itself, and never reads the clock.

Add it to a program with `stet add PATH/TO/THIS/FOLDER feeds/patchwork`.

## The main ideas
- Your *source*, such as a server, keeps its items in order by a *key*. An item's key must never change.
- An *edge* is a place between keys. It's written `:start`, `:before(key)`, `:after(key)` or `:end`. A *range* is the keys between two edges.
- A *page* lists all the items that the source had in a range, and says when it was fetched. The page *covers* the keys of that range. If a newer page covers an item's key and omits it, the item is deleted.
- A *hole* is a range that no page covers. The one that runs to `:end` is the *last hole*, where new messages arrive.
- A *feed* combines your pages, and shows them as *rows*, each of which is an item or a hole.
- A *request* is a range to fetch, and the direction to fetch it in. The feed proposes those that are nearest the *reading position*, which is the edge where your reader is.

## Catching up with a source
Ask the feed for a request, send it to your server, turn the answer into a page, and add that to the feed.

```stet
import feeds/patchwork { Feed, Item, Page, Range, Request }

// This stands in for a call to your server, which sends up to three posts at a time.
fn fetch(server: [Int], request: Request<Int>) -> Page<Int, Text> {
  sent_at = Clock.now()
  found = server.filter(key => request.range.has(key))
  keys = if request.direction == :ascending { found.first_items(3) } else { found.last_items(3) }
  items = keys.map(key => Item<Int, Text> { key, value: "post {key}" })
  request.page(items, sent_at, has_more: found.size > 3, can_grow: true)
}

fn show(feed: Feed<Int, Text>) {
  lines = feed.rows().map(row => match row {
    :item(item) => "{item.value}"
    :hole(_) => "..."
  })

  Console.print(lines.join(", "))
}

fn main() {
  latest = Request<Int> { range: Range.all(), direction: :descending }
  var feed = Feed<Int, Text>.new()
  feed.add(fetch([1, 2], latest))

  // A week later, fetch the latest page first. Until then, the missed posts are in the last hole.
  server = [1, 2, 3, 4, 5, 6, 7]
  feed.add(fetch(server, latest))
  show(feed)

  // Fill every hole but the last, beginning with the nearest to a reader who's at the end.
  while feed.next_requests(:end, include_end: false) is [request] {
    feed.add(fetch(server, request))
  }

  show(feed)
}
```

It prints this:

```text
post 1, post 2, ..., post 5, post 6, post 7, ...
post 1, post 2, post 3, post 4, post 5, post 6, post 7, ...
```

A growing source's last hole never closes, and its request is how you poll. So the loop would never end without `include_end: false`, which leaves that request out. demo/main.stet goes on to refresh a feed and save it.

## What you have to get right
The feed believes what you tell it, so these mistakes lose messages without a warning.

- **A page has to list every item in its range.** Pass `has_more: false` only when the source says that there's no more, since some servers send short pages before the end.
- **Pass `can_grow: true` if new items arrive at the source's end.** A page then stops at its highest item, so that what arrives later falls in the last hole.
- **Keep the reading position at `:start`, `:end` or a key that the source has reached.** The same goes for a bound that you write in a request or a page, except that `:end` isn't safe in a growing source's page that you build yourself. If one is too high, the messages that later arrive below it can be in no hole.
- **Take all fetch times from one clock, just before sending each request,** and make each later than the one before. If the clock goes back, a new message can look older than a poll that didn't have it, and counts as deleted until the latest page is fetched again. A page that's dated in the future overrules every page until then.
- **Don't let requests for a growing source's end overlap,** unless you use the time at which the source answered. One that's sent first and answered last may bring a new message, which the other would delete. That goes for every ascending request if your server's answers can run past the request's far edge.

## Calls
| Call | What it does |
|-|-|
| `Feed.new()`, `Feed.of(pages)` | These make a feed from no pages, or from pages in any order. |
| `feed.add(page)` | This adds a page of any age, and returns the keys that it removed. It fails on a backward range, an item outside the range, or a repeated key. |
| `feed.rows(window)`, `feed.holes(window)` | These list the items and holes, or just the holes, in key order. |
| `feed.get(key)`, `feed.fetched_at(key)` | These give a key's value, and the time of the newest page that covers it. |
| `feed.status(key)` | This returns `:present`, `:deleted`, `:absent` (covered, but never listed) or `:unknown` (in a hole). |
| `feed.item_count()`, `feed.deleted_keys()` | These count what's present, and list what's deleted. |
| `feed.next_requests(position, count, window, include_end, cutoff)` | This proposes a request for each of the `count` holes that are the fewest rows from the reading position. By default `count` is 1, `include_end` is true, and there's no cutoff. |
| `request.page(items, fetched_at, has_more, can_grow)` | This makes a page from the source's answer. It fails on an item from behind the request's beginning, and on an empty answer that has more. |
| `feed.stale_ranges(cutoff, window)` | This lists the ranges that were last fetched before the cutoff, in key order. |
| `feed.to_pages(oldest_to_come)` | This gives the feed's contents as pages to save, in key order. |

A `window` is an optional range, such as `Range.inclusive(10, 99)` for what's on the screen. Rows, holes and requests are cut to fit it, and any window is safe. But a request that reaches into the last hole runs on to `:end`, if it's ascending or the reader is at `:end`.

A key can be an Int, a u64, a Text, a Moment, or a pair such as `(Moment, Int)`. For a record of your own, write `PostId is Ordered, FeedKey`. Its fields can be such keys, or lists or arrays of them, as in `data PostId { path: List<Int> }`.

## Finding edits and deletions
These are found only by fetching again. Choose a moment as a *cutoff*, and a covered key is *stale* if it was last fetched before then. Stale items are still shown. Given a cutoff, `next_requests` asks for stale keys as well as holes, so this loop in the example's `main` would refresh what's on the screen:

```stet
on_screen = Range.inclusive(1, 5)
cutoff = Clock.now() - 5m
while feed.next_requests(:after(3), 1, on_screen, include_end: false, cutoff) is [request] {
  feed.add(fetch(server, request))
}
```

**The loop may never end if answers are dated before the cutoff,** since what they cover is still stale. So choose the cutoff once, before the loop, from the clock that dates your pages, and not in the future.

**A poll doesn't notice that the last message was deleted.** To notice that, refresh or fetch the latest page again. When an answer reaches a growing source's end, `request.page` sets the page's `reached_end`. The page then also covers the keys above its range that older pages cover, and so deletes their items.

## Saving and rebuilding
A feed lives in memory. To keep it across restarts, save the list from `to_pages`, which is plain data, and rebuild it with `Feed.of`. The rebuilt feed reports a deleted key as `:absent`. You can append answers to the saved list as they arrive, and a list of all the pages that you added rebuilds the feed too.

```stet
import feeds/patchwork { Feed, Item, Page, Range }
import json { Json }

data Saved is Json { pages: List<Page<Int, Text>> }

fn main() {
  var feed = Feed<Int, Text>.new(), now = Clock.now()
  for count in 1..=1000 {
    now += 1s
    items: List<Item<Int, Text>> = [Item { key: 10, value: "edit {count}" }]
    feed.add(Page { range: Range.inclusive(1, 50), fetched_at: now, items })
  }

  // Write this text to a file. No request is unanswered, so no older page is still to come.
  text = json.encode(Saved { pages: feed.to_pages(oldest_to_come: now) })

  // After a restart, read it back. This prints "1 page, edit 1000".
  saved = json.decode<Saved>(text)
  rebuilt = Feed.of(saved.pages)
  Console.print("{saved.pages.size} page, {rebuilt.get(10) else "nothing"}")
}
```

- **Save every page whole, including the empty ones.** Their `reached_end` stops a late, older answer from bringing back a deleted message.
- **Pass `oldest_to_come`, or empty polls can pile up in the list,** as they do if you poll through a moving window. This optional moment is your promise to add no page dated before it to the rebuilt feed. Use the time at which your oldest unanswered request was sent, or the present if there's none.
- **The feed doesn't remember that promise.** If you break it, the older page is accepted, and may show an item that a forgotten poll ruled out. Pages that you append to the list, or join to it from another device, count as added.

## Speed
- `add` takes time in proportion to the pages above the new one, which matters when you scroll back. Adding 25,000 such pages takes under a second in all, but 200,000 take from 15 seconds to a minute.
- `Feed.of` doesn't have that cost, in whatever order the pages are. It's only slowed by tens of thousands of pages that all overlap, and that end lower the newer they are.
- `next_requests` takes time in proportion to the pages in its window. Refreshing a million items in 20,000 pages, 50 at a time and with no window, takes about two seconds in all.
- Saving and rebuilding a million items takes under a second, or up to three if each has a fetch time of its own.

## Releasing a program
`stet release` needs no options and no proofs of yours. If an example replaces the main of a project from `stet new DIR tool`, delete src/main.tests, which tests the old main. To prove the package's claims in your project, run `stet prove deps`, which takes about a minute.

If you ask for proofs of your own, there are three limits:
- **`must not panic` can't cover code that uses a feed,** because Stet's sorted map has a call of `panic`. Write `must only panic explicitly` there instead.
- **A program that has claims proves some of the package's again,** for its own types. That adds about 20 seconds to its first release, or a minute if its claims rely on the package's. A `FeedKey` line counts, since that trait has claims. Commit any proofs/found that this writes.
- **If you replace one of `FeedKey`'s defaults,** your release has to prove that member's claim in src/keys.stet. If it can't, add a proof step, or keep the default.

## What's proved
These hold for any key type whose `FeedKey` line keeps that trait's claims, as the defaults do. NOTES.md has the rules in full, and proved.stet says where each is proved.

- **Combining.** An item is deleted only when a newer page covers its key and omits it. The newest page that covers a key decides whether it's present, and gives its value and fetch time. If several are newest, it's present if any of them lists it. A key is in a hole exactly when no page covers it. With distinct fetch times, the pages' order makes no difference to any key or row. All of that holds through `Feed.of`, through `add`, or through one and then the other.
- **Adding.** `add` returns exactly the keys that it removed. It and `request.page` fail exactly as the table says, and a refused page changes nothing.
- **Reading.** `rows`, `holes`, `stale_ranges` and `deleted_keys` list just what the table says, in order and once each. No hole is split in two.
- **Requests.** A request asks only for keys that are stale or in a hole. Requests are nearest first, and apart from what `include_end: false` leaves out, one is left out only if `count` others come before it. Without a cutoff, each is for all of one hole that's in the window and on one side of the reader.
- **Answers.** If you answer a proposed request with items from its range, and repeat no key, the feed accepts the page. An answer reaches from the request's beginning to its farthest item, and through the whole request if `has_more` is false. Once its page is added, no item there is shown if only older pages list it, and no key there is in a hole, except above a growing source's highest item. None of those keys is stale, if the answer is dated at or after the cutoff.
- **Later messages.** A fetch never deletes a message that a newer page lists, or replaces its value. With `can_grow`, answering the feed's requests leaves a later message in a hole, whatever the window and cutoff are. That relies on every page and answer stopping below its key, and on the reading position being below it or at `:end`.
- **Saving.** `Feed.of` accepts the list from `to_pages`, which has no deleted item or overruled value. Each key has the same value and fetch time in the rebuilt feed, and the same keys are in holes. That stays true as the same pages are added to both feeds, if none is dated before `oldest_to_come`.
- **Arithmetic.** No index or sum in the package can fail.

## What's only tested
- **A loop that answers the requests comes to an end.** Filling leaves all of the source's items, and no hole but a growing source's last. Refreshing leaves nothing stale, and shows the edits and deletions. The proofs are about one answer at a time.
- **A reader sees the right messages** while people post, edit and delete, the reader restarts, and answers arrive late.
- **The saved list is short.** No claim limits how many of its pages have no keys, unless they're at or before `oldest_to_come`. It's also only tested that pages read back from JSON, including those from before there was a `reached_end`, and that a rebuilt feed's holes have the very same edges.
- **The details of answers are right.** Those are `item_count`, the order of the keys that `add` returns, which error you get, and which value is kept when times tie. With a cutoff, they're that neighboring stale keys and holes share a request, and that the requests are the same as without one if nothing is stale.
- **Pages of neighboring keys leave no hole between them,** for u64s, Texts, Moments, and pairs whose first parts are equal. For Ints, that's proved.
- **A program can be released** with each call and each kind of key, and with claims that repeat each claim of those calls. No record is known to fail as a key, but a release searches for its own proofs, so no test can cover them all.
- **It's quick** with a million items, and with histories of 100,000 pages.
