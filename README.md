# patchwork

A Stet package that combines pages, fetched at different times from one ordered source, into one list of items and holes. Newer pages overrule older ones where they overlap, which is how edits and deletions are found. It also proposes the requests that would fill the holes nearest the reader, and refresh what's stale. It does no fetching, and never reads the clock.

Add it to a program with `stet add PATH/TO/THIS/FOLDER feeds/patchwork`.

```stet
import feeds/patchwork { Feed, Item, Page, Range }

fn post(key: Int) -> Item<Int, Text> { Item { key, value: "post {key}" } }

fn main() {
  now = Clock.now()
  last_week = now - 24h * 7
  var feed = Feed<Int, Text>.new()
  feed.add(Page { range: Range.inclusive(1, 5), fetched_at: last_week, items: [post(1), post(5)] })
  feed.add(Page { range: Range.inclusive(90, 99), fetched_at: now, items: [post(99)] })

  // The reader is at post 5, so this asks for the keys between 5 and 90, in ascending order.
  for request in feed.next_requests(:after(5)) {
    answer = [post(8), post(13)]  // Your call to the server goes here.
    feed.add(request.page(answer, now, has_more: true, can_grow: true))
  }

  // This prints ..., post 1, post 5, post 8, post 13, ..., post 99 and ...
  for row in feed.rows() {
    match row {
      :item(item) => Console.print(item.value)
      :hole(_) => Console.print("...")
    }
  }
}
```

demo/main.stet opens a feed after a week away, catches up, finds a deleted message by refreshing, and rebuilds the feed from the pages to save.

## Calls
| Call | What it does |
|-|-|
| `Feed.new()`, `Feed.of(pages)` | Makes a feed from no pages, or from pages in any order. |
| `feed.add(page)` | Adds a page of any age, and returns the keys that it removed. It fails on a backward range, an item outside the range, or a repeated key. |
| `feed.rows(window)` | Lists the items and holes in key order. |
| `feed.holes(window)` | Lists just the holes. |
| `feed.stale_ranges(cutoff, window)` | Lists the ranges that were last fetched before the cutoff, in key order. |
| `feed.get(key)`, `feed.fetched_at(key)` | Give a key's value, and the time of the newest page that covers it. |
| `feed.status(key)` | Returns `:present`, `:deleted`, `:absent` (covered, but never listed) or `:unknown` (in a hole). |
| `feed.item_count()`, `feed.deleted_keys()` | Count what's present, and list what's deleted. |
| `feed.to_pages(oldest_to_come)` | Gives the feed's contents as a short list of pages to save, in key order. The optional moment keeps empty polls from piling up in it. |
| `feed.next_requests(position, count, window, include_end, cutoff)` | Proposes a range and a direction for each of the nearest `count` holes, which is 1 by default. Distance is counted in rows. With a `cutoff`, it asks for the stale ranges too. |
| `request.page(items, fetched_at, has_more, can_grow)` | Works out what the source's answer covers. It fails on an item from behind the request's beginning, and on an empty answer that has more. |

A `window` is an optional Range. A Range lies between two edges, each of which is `:start`, `:before(key)`, `:after(key)` or `:end`. A reading position is an edge too.

A key can be an Int, a u64, a Text, a Moment, or a pair such as `(Moment, Int)`. For a record of your own, write `PostId is Ordered, FeedKey`. Its fields can be such keys, or lists or arrays of them, as in `data PostId { path: List<Int> }`. An item's key must never change.

`add` takes time in proportion to the pages above the new one, which scrolling back pays for: 25,000 such pages take under a second in all, but 200,000 take from 15 seconds to a minute. `Feed.of` doesn't have that cost, in whatever order the pages are. It's only slowed by tens of thousands of pages that all overlap, and that end lower the newer they are.

## Saving and rebuilding
A feed lives in memory. To keep it across restarts, save the list from `feed.to_pages()`, which is plain data, and rebuild it with `Feed.of`:

```stet
import feeds/patchwork { Feed, Item, Page, Range }
import json { Json }

data Saved is Json { pages: List<Page<Int, Text>> }

fn main() {
  now = Clock.now()
  var feed = Feed<Int, Text>.new()
  for count in 1..=1000 {
    items: List<Item<Int, Text>> = [Item { key: 10, value: "edit {count}" }]
    feed.add(Page { range: Range.inclusive(1, 50), fetched_at: now + 1s * count, items })
  }

  // Write this text to a file. It has one page, with only the last edit.
  text = json.encode(Saved { pages: feed.to_pages() })

  // After a restart, read it back, and carry on adding pages.
  saved = json.decode<Saved>(text)
  rebuilt = Feed.of(saved.pages)
  Console.print("{saved.pages.size} page, {rebuilt.get(10) else "nothing"}")
}
```

- Each *stretch* of neighboring covered keys that share a fetch time is one page, with that time and the present items, in key order. A gap with no room for a key doesn't divide a stretch.
- **Save every page whole, including the empty ones.** A page's `reached_end` stops a late, older answer from bringing back a deleted message. If a hole was found to be beyond the source's end and no stretch's page says so, as after an empty poll, the list has a page for that, whose range has no keys. Repeating the same poll only changes that page's time, but each that begins higher than the last adds a page, unless you give a moment.
- The rebuilt feed has the same items, holes and fetch times. It reports a deleted key as `:absent`.
- Saving and rebuilding a million items takes under a second, or up to three if each is a stretch of its own. You can append answers to the list as they arrive. A thousand small ones, of any ages and in any order, add next to nothing.

A list of all the pages that you added still rebuilds the feed too.

### Saving with a moment
The feed can't know how old a page you may still add, so it saves each empty poll that could overrule one. If you poll through a moving window, that's all of them. So pass `oldest_to_come`, which is your promise to add no page dated before it to the rebuilt feed. The time at which your oldest unanswered request was sent will do, or the present if there's none:

```stet
import feeds/patchwork { Feed, Item, Range }

fn main() {
  var feed = Feed<Moment, Text>.new(), now = Clock.now()
  nothing = List<Item<Moment, Text>>()

  // The reader shows the last hour, and polls a quiet feed every ten seconds for a day.
  for _ in 0..8640 {
    now += 10s
    window = Range<Moment> { from: :before(now - 1h), to: :end }
    for request in feed.next_requests(:end, window: window) {
      feed.add(request.page(nothing, now, has_more: false, can_grow: true))
    }
  }

  // One request is still unanswered. Only the 3 polls since it was sent are saved, and not 8,640.
  unanswered_sent_at = [now - 30s]
  saved = feed.to_pages(oldest_to_come: unanswered_sent_at.min() else now)
  Console.print("{saved.size} pages")
}
```

- The list leaves out each page that isn't for a stretch and whose time is at or before the moment. The other pages, and their order, are as without it.
- **The feed doesn't remember the moment.** If you break the promise, the older page is accepted, and may show an item that a forgotten poll ruled out. Pages that you append to the list, or join to it from another device, count as added.

## The last hole
The *last hole* is the one that runs to `:end`, if the feed has one. A request for it runs to `:end` too, whatever the window's top is, if it's ascending or the reading position is `:end`. That goes for every source, growing or not. The window still decides which requests there are, their lower edges and their order. So a window that reaches above a growing source's newest message keeps being offered the poll. Every other request is cut to fit the window, as `rows` and `holes` are.

`include_end` is true by default. If it's false and there's no cutoff, each request that would run to `:end` is left out, and doesn't use up `count`. The others keep their ranges and their order. So this loop catches up with a growing source, and ends:

```stet
// `fetch` calls your server, and returns `request.page(…, can_grow: true)`.
feed.add(fetch(Request { range: Range.all(), direction: :descending }))
while feed.next_requests(:end, include_end: false) is [request] { feed.add(fetch(request)) }
```

The latest page has to come first, since until then the missed messages are in the last hole.

## Refreshing
Edits and deletions are found only by fetching again. Give a moment as a *cutoff*, and a key is *stale* if it's covered and `feed.fetched_at(key)` is before the cutoff, whether or not it has an item. An equal time is fresh. Stale items are still shown, and the feed doesn't remember a cutoff. This loop refreshes what's on the screen, and fills its holes:

```stet
cutoff = Clock.now() - 5m
while feed.next_requests(position, 1, on_screen, include_end: false, cutoff) is [request] {
  feed.add(fetch(request))
}
```

**The loop may never end if answers are dated before the cutoff,** since what they cover is still stale. So choose the cutoff once, before the loop, from the clock that dates your pages, and not in the future.

With a cutoff, a key is *due* if it's stale or in a hole. If nothing is stale, the requests are the same as without one.
- Each request is for one whole run of due keys that's in the window and on one side of the reader, going away from them. So a hole and the stale ranges that touch it share a request. A gap with no room for a key neither gets a request nor divides a run.
- Distance is still counted in items and holes, and a stale range isn't a row. In a tie, ascending requests come first, and those on one side keep their order.
- A run that includes some of the last hole runs to `:end`, whatever the window's top is, if it's ascending or the reader is at `:end`. That one request refreshes the newest messages, notices a deleted last one, and polls. Every other request is cut to fit the window.
- With `include_end: false`, such a request stops where the last hole begins, and is left out if that leaves no key. Stale keys are never left out, so a stale range that itself runs to `:end`, as a fixed source's can, is still requested.

Each call takes time in proportion to the pages in its window. Refreshing a million items in 20,000 pages, 50 at a time and with no window, takes one or two seconds in all.

## Making a page
- **A page has to list every item in its range.** So pass `has_more: false` only when the source says that there's no more. Some servers send short pages before the end.
- **Pass `can_grow: true` if new items arrive at the source's end.** A page then stops at its highest item in place of `:end`, and what arrives later falls in a hole. That last hole never closes, and its request is how you poll. It's proposed first for as long as it's the nearest, so a loop that fills the other holes passes `include_end: false`.
- **Keep the reading position at `:start`, `:end` or a key that the source has reached.** A position at a key is believed to be one that the source has reached, and so is a bound that you write in a request or a page, including `:end` in a page that you build yourself. If it's too high, the messages that later arrive below it can be in no hole. Any window is safe.
- **Take all fetch times from one clock,** just before sending each request, so that a slow answer doesn't overrule a later one. Never let them go backward, as a device's clock can: make each later than the one before. Otherwise a new message can look older than a poll that didn't have it, and counts as deleted until the latest page is fetched again.
- **Don't let requests for a growing source's end overlap,** unless you use the time at which the source answered. One that's sent first and answered last may bring a new message, which the other would delete. That goes for every ascending request if your server's answers can run past the request's far edge.

## When the last item is deleted
An answer from a growing source *reached the end* if its request runs to `:end`, and it's either descending, or ascending with no more to come. That includes an empty answer. `request.page` then sets the page's `reached_end`, which is false by default and in pages that were saved without it.

Such a page covers its range and, from there upward, every key that an older page covers, whichever of them is added first. It omits those keys, so their items are deleted, and their fetch time is this page's. It covers no others, so it closes no hole above its range, and it doesn't overrule a page with the same time or a later one.

So if the latest page had 10, 20 and 30, and now has 10 and 20, then 30 is removed, and the last hole still begins after 30. A poll of that hole says nothing about 30, so to notice such deletions, refresh with a cutoff or fetch the latest page again.

## Releasing a program
`stet release` needs no options and no proofs of yours, with any of the calls and kinds of key above. To prove the package's claims in your project, run `stet prove deps`, which takes up to a minute. If the example replaces the main of a project from `stet new DIR tool`, delete src/main.tests, which tests the old main.

If you ask for proofs of your own, there are three limits:
- **`must not panic` can't cover code that uses a feed,** because Stet's sorted map has a call of `panic`. Write `must only panic explicitly` there instead.
- **A program that has claims proves some of the package's again,** for its own types, which adds about 20 seconds to its first release, or a minute if its claims rely on the package's. A `FeedKey` line counts, since that trait has claims. Commit any proofs/found that this writes.
- **If you replace one of `FeedKey`'s defaults,** your release has to prove that member's claim in src/keys.stet. If it can't, add a proof step, or keep the default.

## What's proved
The laws are in proved.stet, and the other claims are on their functions in src/. They hold for any key type whose `FeedKey` line keeps that trait's claims, as the defaults do. Which keys a range has, and which ranges are backward, are proved from the keys' own order.

Below, an *empty gap* is a range that the key type says has no room for a key, such as the one between the Ints 50 and 51. With Int keys, every range that has no key is proved to be one.

**Combining pages**
- A listed item is deleted only when a newer page covers its key and omits it. The newest page that covers the key decides whether it's present, and gives its value. If several are newest, it's present if any of them lists it.
- A key is in a hole exactly when no page covers it. Otherwise its fetch time is that of the newest page that does.
- With distinct fetch times, the pages' order makes no difference to any key's status, value or fetch time. It makes none to any window's rows either, down to the holes' edges.
- Those rules hold whether the pages go through `Feed.of`, through `add`, or through one and then the other.
- `add` returns exactly the keys that it removed. It refuses a page exactly when it has a backward range, an item outside the range or a repeated key, and then changes nothing.

**Reading**
- `rows` lists exactly the window's items, with those values, and its holes. They're in key order, and each is there once.
- No hole is split in two, and none is an empty gap.
- `deleted_keys` lists each deleted key once, in order.
- `stale_ranges` lists exactly the window's stale keys, in order. An empty gap is never listed by itself, and never divides a range in two.

**Requests and answers**
- Without a cutoff, a proposed request asks only for keys that are in a hole, and goes away from the reader. It's for all of one hole that's in the window and on one side of the reader, and for no more unless it runs to `:end`.
- Without a cutoff, a request runs to `:end` exactly when it's for the last hole, and either it's ascending or the reader is at `:end`. With `include_end: false`, no such request is proposed.
- With a cutoff or without, requests are nearest first, and ties are broken as described above. Apart from what `include_end: false` leaves out, a request is left out only if `count` others come before it.
- `request.page` refuses exactly the answers described above. If it's given items from a proposed request's range, with no key repeated, a feed accepts the page that it makes.
- An answer reaches the keys from the request's beginning to the farthest item, and the rest of the request if `has_more` is false. Its page covers no others. Once that page is added, no item is shown at such a key if only older pages list it.
- None of those keys is left in a hole, except above the answer's highest item when the source can grow and the request runs to `:end`.

**Refreshing**
- A request never asks for a fresh key. It has keys outside the window only if it runs to `:end`, and those are in a hole.
- Each stale key in the window is in a proposed request, unless `count` requests are nearer than the one that would have it.
- A request that has a key of the last hole runs to `:end`, if it's ascending or the reader is at `:end`. With `include_end: false`, no such request is proposed.
- Once an answer that's dated at or after the cutoff is added, none of the keys that it reaches is stale.

**Later messages**
- A fetch never deletes a message that a newer page lists, or replaces its value. "Newer" goes by the fetch times that you give.
- With `can_grow`, a key that's in a hole and above an answer's items stays in a hole, if the request stops below that key or runs to `:end`.
- The feed's own requests always do one or the other, whatever the window and cutoff are. That relies on every page's range stopping below the key, and on the reading position being below it or at `:end`.

**Saving, with a moment or without**
- Each covered key is in one page from `to_pages`, which has the key's fetch time. No key of a hole is in any. The pages are in key order, and no stretch is divided between two of them, even at an empty gap.
- Each page lists exactly its range's present items, in key order, with their current values. So no deleted item or overruled value is saved.
- `Feed.of` accepts the list. In the rebuilt feed, each key has the same value, fetch time and status, except that a deleted one is absent. So the same keys are in holes.
- If the same pages are then added to both feeds, each key still has the same value and fetch time in both. They may be of any age, or with a moment, dated at or after it.
- A moment leaves out exactly the pages whose range has no room for a key, by its type, and that aren't newer than it. The rest keep their order.
- **It isn't proved that the list is short,** since no claim limits how many pages with no keys are newer than the moment, or how many there are without one.

No index or sum in the package can fail.

## What's only tested
- That a loop which answers the requests comes to an end, with all of the source's items and no hole but a growing source's last. The proofs are about one answer at a time.
- Against a slow model: `item_count`, and that `add` returns its keys once each and in order. The model also checks the statuses, rows and requests. These tests and those loops run on every kind of key listed above.
- That with `include_end: false` such a loop ends for any window, even while messages keep arriving. That test uses Int keys.
- That refreshing with `include_end: false` and one cutoff comes to an end, leaving nothing stale and showing the source's edits and deletions. That runs on every kind of key, and with Int keys, for any window and while messages keep arriving.
- Against the model, that each request with a cutoff is for a whole run, and that when nothing is stale, the requests are the same as without one.
- That u64s, Texts, Moments and pairs call the gap between neighboring keys empty. A pair does so only if the first parts are equal.
- That a reader of a conversation sees the right messages and has the rest in holes, while people post, edit and delete, the reader restarts, and answers to the feed's own requests arrive late. With any window and cutoff, the only ones that are hidden are those that a bounded request covered before they were posted, at or below a position that the reader gave.
- Against the model, on every kind of key, that a rebuilt feed's holes have the very same edges, that each page from `to_pages` is either for a stretch or needed to say where the source ended, and that a moment leaves out no stretch's page. That repeating the same empty poll doesn't lengthen the list is tested with Int keys.
- That pages can be saved as JSON and read back, and that those saved without `reached_end` keep their meaning.
- That of two values with the same fetch time, the one supplied last is kept.
- Which error a refused page or answer gets.
- That a new project can add the package, prove its claims and release a program. The shell scripts in test/ do that with an empty cache, for the three examples, the demo, all the calls with each kind of key, each call alone, and a program with claims of its own. slow/every_key.sh repeats the last two with each kind of key. Records with a list of Ints or Texts, or an array of Ints, are released too, and slow/every_record.sh does that for lists and arrays of each kind of key, nested ones, and a record of six fields. No record is known to fail, but a release searches for its own proofs, so no test can cover them all.
- Size: test/large.stet takes a million items, in 20,000 pages, through adding, filling and deleting, and as many through polls of a growing source, catching up, `Feed.of`, refreshing by a cutoff in each direction, and saving and rebuilding. It took about 18 seconds and 300 MB.
- Late pages: test/late_pages.stet rebuilds from 200,000 stretches, whose times rise, fall or are scattered, followed by a thousand drawn pages of any ages. Each takes about a third of a second.
- Long histories: test/long_history.stet repeats drawn routines of posts, deletions and fetches for 100,000 pages each. Adding them as they're fetched, or rebuilding from them in any order or from `to_pages`, takes about a tenth of a second.
