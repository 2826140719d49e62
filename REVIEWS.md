# Reviews

## 2027-01-08, at 53ab42e

### Bug: polling a quiet feed through a moving window adds a saved page for every poll
- **Input.** Keys are Moments, and times here are seconds. The latest page, at time 1, has one message, with key 0. The reader shows the last hour, and polls every ten seconds for a day. Nothing arrives.
  ```stet
  for count in 1..=8640 {
    now = Moment.from_seconds(7200 + 10 * count)
    window = Range<Moment> { from: :before(now - 1h), to: :end }
    for request in feed.next_requests(:end, window: window) {
      feed.add(request.page(List<Item<Moment, Int>>(), now, has_more: false, can_grow: true))
    }
  }
  ```
- **Right answer.** `feed.to_pages()` is no longer after the last poll than after the first, when it has 2 pages. The feed has one stretch, and the ticket says that "repeating a poll that finds nothing doesn't lengthen the list". Its complaint is these very 8,640 pages a day. README.md says that "repeating the poll only changes that page's time", and that any window is safe.
- **What it did.** It gave 8,641 pages, or 1.5 MB of JSON, for a feed that shows one item and one hole. All but one have no keys. They stay after a restart, and after a poll finds a message. Fetching the latest page with no window cleared them. With a window that doesn't move, the list has 2 pages.
- Each request begins ten seconds above the last, so these polls aren't identical, and NOTES.md's open question allows such pages. But it doesn't say that they can pile up, and the owner may have to choose between a short list and rule 16.

### Known gaps, for the owner to decide
README.md or NOTES.md names each of these. I saw each, and none gives a warning. The first four begin with a latest page of 10 and 20, at time 1.
1. **One empty poll that's dated far in the future hides every new message until then.** Message 30 was then brought by a poll and by the latest page. It stayed deleted, and was in no hole or refresh. After saving and rebuilding it's still hidden, but `deleted_keys` no longer shows it. Leaving out the future pages does bring back the hole.
2. **A clock that goes back a second loses a message.** After an empty poll at time 10, a poll at time 9 brings 30, which counts as deleted. Later polls don't find it, though the latest page does.
3. **A reading position that's too high hides later messages.** After the requests for `:after(100)` are answered, a later message 30 is `:absent`, and in no hole.
4. **Polling misses a reused key.** If 30 is fetched, deleted and used again, the poll still begins after 30.
5. **One slightly late page after a saved list makes rebuilding 450 times slower.** The list had 200,000 stretches with falling times. With a page after it that refreshed two of their keys, `Feed.of` took 0.15 seconds if that page was the newest, and 68 if it was a second older than the newest, as a slow answer can be. With 20,000 stretches, it took half a second.

### What I tried, and found right
- 40,000 drawn histories for each of six sets of keys: Ints, Int's and u64's extremes, Texts with zero bytes, pairs and a record. They had many tied times, empty ranges and backward windows, and a restart after every page. Rows, removed keys, fetch times, stale ranges and requests matched a feed that never restarted. So did the rows from a saved list that was reversed, doubled, or put after the original pages. Each refresh loop ended with nothing stale, and repeating an identical empty poll never lengthened the list.
- A million stretches, through `to_pages`, JSON and `Feed.of`: from polls, with holes and ends between them, with scattered times, and after the source was emptied. Each came back with the same rows, in under four seconds. Moments before the year 0 and after 9999 read back too.
- Twelve releases in new projects, each with an empty cache and with claims of its own. They had pairs and records with Texts in them, nested pairs, a byte array, two kinds of key in one program, and values that were floats, optionals, records and recursive variants. All passed, in at most 86 seconds.

## 2027-01-08, second review, at d0a1911

### Bug: a program can't be released if its key is a record with a list of Ints or Texts in it
- **Input.** Threaded comments are ordered by their path, such as `[4, 1, 2]`. Make a project with `stet new DIR tool`, empty its src/ and test/, add the package, and run `stet release` on this src/main.stet:
  ```stet
  import feeds/patchwork { Feed, FeedKey, Page, Range }

  data PostId { path: List<Int> }
  PostId is Ordered, FeedKey

  fn main() {
    var feed = Feed<PostId, Text>.new()
    feed.add(Page { range: Range.all(), fetched_at: Clock.now(), items: [] })
    Console.print("{feed.item_count()}")
  }
  ```
- **Right answer.** It's released, and prints 0. README.md offers "a record of your own" as a key, with just that line. It and rule 12 say that a release then needs no options and no proofs of mine.
- **What it did.** With an empty cache, on an idle machine, it failed after 47 seconds: "2 claims aren't proved", at the package's src/combining.stet:228 and src/coverage.stet:17. A second release failed too, and so did `stet prove --thorough`. With `List<Text>` or `[Int; 3]` as the field, four claims weren't proved.
- Such a key works under `stet build`, so a user finds out only when they ship.

### Bug: two newer pages after a saved list can make rebuilding take minutes
- **Input.** Save a feed of n stretches with falling times, as after scrolling back. Stretch i, from 0, has the five keys from 5i, at time n − i seconds. The app then sends a refresh of keys 0 to 1 at time n + 10, and a poll of the last hole at n + 11. The poll is empty and is answered first, so the app appends it first, and later calls `Feed.of(saved + [poll, refresh])`.
- **Right answer.** It takes under a second or so. Both pages are newer than all of the list, so the app has done what README.md asks to avoid this cost: "Keep the list in its order, and put any newer pages after it."
- **What it did.** With 200,000 stretches, or a million items, it took 55 seconds, and with 400,000 it took 214. `saved + [refresh, poll]` gave the same rows in 0.2 and 0.4 seconds. With scattered times in place of falling ones, it took 22 and 100 seconds. With 20,000 stretches it took only 0.3.
- This is like the first review's gap 5. But that page was older than part of the list, which README.md warns of, and these aren't.

### Known gaps
I found none to add to the first review's five. Its bug is still open, since the code hasn't changed.

### What I tried, and found right
- Releases with other keys: records with a Date, a Timestamp, a Uuid, a Decimal, a Bool, a `List<u8>`, four Texts or six Ints, a pair with a record in it, and refined Ints and Texts. A record with a right `is_just_before` of its own was released, and one with a wrong one was refused. The slowest took 89 seconds, with four running at once.
- Releases under `must only panic explicitly`, as README.md advises, with each kind of key that it lists. Also one whose saved type has `Bytes` and `is_saved`, where 100 tasks add pages to one shared feed.
- 50,000 drawn histories of two devices reading one changing source, with path keys, optional values, restarts through JSON or Bytes, and a server that sometimes ignores a request's far edge. Joining the two saved lists gave the same rows as all the original pages, and hid no message. Refreshing then always ended with just the source's items.
- A million items with long Texts, pairs, Moments and u64s that differ only in their high bits. Saving and rebuilding took at most 2.7 seconds, and so did asking for a million requests at once. In 20,000 pages, refreshing, scrolling back and deleting them all each took under two seconds. Filling 20,000 holes one at a time, with no window, took up to six.
- Other targets. The tests in tests/ pass as JavaScript. A library that uses the package was released for JavaScript and Wasm, and in each it saved and rebuilt a million items, and put Text keys that aren't ASCII in byte order.
