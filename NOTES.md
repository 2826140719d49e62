# Notes

## Rules that must always hold

**Combining pages**

1. An item is deleted only when a newer page covers its key and omits it.
2. I see what the newest page that covers a key says. A late, older page never undoes an edit or brings back a deleted item. Once a newer answer has shown that the source ends below an item, I don't see that item.
3. The holes are exactly the keys that no page covers.
4. With distinct fetch times, the order in which I supply the pages makes no difference.
5. The list is in key order, with each item once and each hole in its place.
6. A page that's refused changes nothing.

**Requests and answers**

7. A key is stale exactly when it's covered and its fetch time is before my cutoff. Stale items are still shown.
8. A proposed request asks only for keys that are in a hole or stale, and so never for a fresh one. Requests are nearest first, and no stale key in my window is overlooked, unless `count` nearer requests are proposed.
9. Answering the requests fills every hole. Only a growing source's last hole stays, above its highest item, because rule 10 needs it. With `include_end: false`, the answering comes to an end, and nothing in my window is then stale. If I pass a cutoff, that relies on my keeping to one, and dating the answers at or after it.
10. A message that arrives after a fetch is never deleted by that fetch, or hidden from the holes by it. That goes for the answers to the feed's own requests too, whatever my window and cutoff are. It relies on four things:
    - My fetch times are in the order in which the source answered.
    - Each new key is above all that the source has had.
    - I pass `can_grow: true`.
    - No reading position or bound that I write is above the keys that the source has reached. `:end` is safe as a position or in a request, but not in a page that I build myself.

**Saving**

11. A feed that's rebuilt from `to_pages` shows the same items, holes and fetch times as the one that I saved, and still does once the same pages are added to both. If I saved it with a moment, that goes for pages dated at or after the moment, and so does rule 2 for what the list left out.
12. The list from `to_pages` has no deleted item, and no value that was overruled. With a moment, each of its pages is either newer than the moment, or for a *stretch* of neighboring covered keys that share a fetch time.

**Using the package**

13. From a clean checkout, I can add the package to a new project, prove its claims there, and release a program that makes any of its calls, with any kind of key that README.md lists, including a record whose fields are lists or arrays of those. That goes for a program whose claims repeat what the package claims of a call, too. It takes no extra options, no edit to the installed copy, and no proofs of my own.
14. No index or sum in the package can fail.

## Other rules

**Pages**
- Of two pages with the same fetch time, neither is newer, so neither deletes the other's items. If both list a key, the value that was supplied last is kept.
- If several pages are refused, `Feed.of` fails with the oldest one's error, or in a tie the first one's.
- A page whose range has no keys is accepted, unless it's backward, as `Range.inclusive(5, 4)` is. If the key type says that the range has no room, the page changes nothing unless it reached the end.
- A deleted item's value is dropped, but its key is remembered for as long as the feed is. It comes back if a page lists it and no newer page covers it.
- The only cure for a page that's dated far in the future is to combine the pages again without it. A list from `to_pages` no longer has what it overruled, so leaving out that list's future pages leaves holes, to be fetched again.

**The source's end**
- An answer from a growing source reached the end if its request runs to `:end`, and it's either descending, or ascending with no more to come. That includes an empty answer. `reached_end` is false by default, and in pages that were saved without it.
- Such a page gives its time to the keys above its range that an older page covers, whichever is added first. It closes no hole above its range, and overrules no page with the same time or a later one. So if the latest page had 10, 20 and 30, and now has 10 and 20, then 30 is removed, and the last hole still begins after 30.
- Fetch times are believed with no margin, so a message counts as deleted by any page with a later time that reached the end below it. Polling doesn't find it again.
- A new message whose key is already covered, as when a source reuses its deleted last key, is in no hole. Polling misses it until its key is fetched again, as by the latest page.

**Requests**
- Each request is for one whole *run* of neighboring keys that are stale or in a hole, as far as that's in the window and on one side of the reader. It begins on the reader's side, and a reader who's inside a run gets a request in each direction. If nothing is stale, the requests are the same as without a cutoff.
- A run's distance counts the items and holes that the reader would scroll past, and a stale range isn't a row. In a tie, ascending requests come first, and those on one side keep their order going away from the reader. The last hole takes its place by distance, like any other.
- When a request runs on to `:end`, as it does for any source, the window still decides that there is one, its lower edge and its place. So a window that reaches above a growing source's newest message keeps being offered the poll.
- With `include_end: false`, such a request stops where the last hole begins. If that leaves no key, it's left out and doesn't use up `count`. Stale keys are never left out, so a stale range that itself runs to `:end`, as a fixed source's can, is still requested.
- The feed remembers no cutoff, and doesn't know which requests are under way. It proposes each until its page is added.

**Gaps with no room for a key**
- Such a gap, like the one between pages of 1 to 50 and 51 to 100, is never a hole, a stale range or a request by itself, and never divides a stale range, a run or a stretch. If the key type doesn't say that a gap has no room, it's a hole until a page covers it, and can then be stale or fresh like any other range.
- A stale range, a request for one, or a page from `to_pages` may take in such a gap at either end. So one that ends at 50 may end after 50 or before 51.

**The saved list**
- Each stretch is one page, with its fetch time and its present items in key order.
- If a hole was found to be beyond the source's end and no stretch's page says so, as after an empty poll, the list has a page for that, whose range has no keys. Repeating the same poll only changes that page's time, but each that begins higher than the last adds a page.
- A moment leaves out those of these pages whose time is at or before it. The other pages, and their order, are as without it.
