# Notes

## Open questions
- **What if two pages have the same fetch time?** Neither is newer, so neither deletes the other's items. If both list a key, the value that was supplied last is kept.
- **What does "nearest" mean?** Keys have an order but no distance, so it's the number of rows, both items and holes, that the reader would scroll past. In a tie, the hole with the higher keys comes first.
- **Does last week's latest page cover the messages that came after it?** It does if its range says so, and then they're in no hole. So for a source that can grow, a page made from a request stops at its highest item, and there's always a hole at the end. Above that item, it covers only what older pages do.
- **What if the clock was wrong?** Fetch times are believed. If the clock is set back even a second between two polls, a message that the second brings counts as deleted by the first. That breaks rule 9, and polling doesn't find it again, though the latest page does. The feed can't tell it from a slow answer, which rule 8 says to overrule. A page that's dated far in the future overrules every page until then, and the only cure is to combine the pages again without it. If it reached the end, that includes the pages of later messages, which count as deleted.
- **What if two requests are under way at once?** A page has one time, and the pages' times are taken as the order in which the source answered. If the request with the earlier time was really answered last, and lists a message that arrived in between, the other deletes it if it reached the end. That can be a request for an older hole, if its answer runs past the far edge. The feed can't tell that from a real deletion, so rule 9 depends on the times, and README.md says how to keep them right.
- **Should a growing source's last hole give way to the others?** It's a hole like any other, so a reader at the bottom who asks for one request with no window is offered it every time, and older holes never fill. The alternative is to propose it last, which would delay new messages. README.md says to use a window.
- **What if a new message gets a key that's already covered,** as when a source reuses its deleted last key? It's in no hole, so polling misses it until its key is fetched again, as by the latest page.

## Rules that must always hold
1. An item is deleted only when a newer page covers its key and omits it.
2. I see what the newest page that covers a key says. A late, older page never undoes an edit or brings back a deleted item.
3. The holes are exactly the keys that no page covers.
4. With distinct fetch times, the order in which I supply the pages makes no difference.
5. The list is in key order, with each item once and each hole in its place.
6. A proposed request asks only for what's missing, nearest first, and answering the requests fills every hole. Only a growing source's last hole stays, above its highest item, because rule 9 needs it.
7. A page that's refused changes nothing.
8. Once a newer answer has shown that the source ends below an item, I don't see that item.
9. A message that arrives after a fetch is never deleted by that fetch, or hidden from the holes by it.
10. While my fetch times are right, new keys rise, and I read at `:start`, `:end` or a key that the source has reached, answering the feed's requests with `can_grow: true` never hides a later message from the holes, whatever my window is.

## Other rules
- A gap with no room for a key, such as the one between pages of 1 to 50 and 51 to 100, isn't a hole. If the key type doesn't say that a gap has no room, it's a hole until a page covers it.
- A page whose range has no keys is accepted, unless it's backward, as `Range.inclusive(5, 4)` is. If the key type says that the range has no room, the page changes nothing unless it reached the end.
- If several pages are refused, `Feed.of` fails with the oldest one's error.
- A deleted item comes back if a page lists it and no newer page covers it.
- A deleted item's value is dropped, but its key is remembered for as long as the feed is.
- Each request begins on the reader's side of its hole. A reader who's inside a hole gets one request in each direction.
- The feed doesn't know which requests are under way, and proposes each until its page is added.
