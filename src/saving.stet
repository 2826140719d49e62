// Turns a feed back into a short list of pages, to save in place of all that were added.
part of feed

// Neighboring covered keys that share a fetch time.
type Stretch<K: FeedKey> { range: Range<K>, fetched_at: Moment }

// The feed's contents as pages, in key order. `Feed.of` makes a feed from them that has the same
// items, holes and fetch times, though it doesn't know which keys were deleted.
//
// Each stretch of neighboring covered keys that share a fetch time is one page. If an answer found
// the source's end below a hole, a page still says so, or an older one that's added later could
// bring back deleted items there. That takes an empty page unless a stretch ends at that place.
pub fn Feed.to_pages<K: FeedKey, V: Owned + Copy>(self) -> List<Page<K, V>> {
  var list = PageList<K, V> {}, from = Edge<K>.start
  for stretch in @stretches() {
    @push_ends(edit list, Range { from, to: stretch.range.from })
    list.push(@page_for(stretch))
    from = stretch.range.to
  }

  @push_ends(edit list, Range { from, to: :end })
  list.pages
}

// The pages so far, and the time of the last one that reached the end.
type PageList<K: FeedKey, V: Owned> { pages: List<Page<K, V>> = [], ended_at: Moment? = none }

fn PageList.push(edit self, take page: Page<K, V>) {
  if page.reached_end { @ended_at = page.fetched_at }
  @pages.push(page)
}

// Adds an empty page wherever a hole was found to be beyond the source's end, unless a lower page
// already says as much.
fn Feed.push_ends(self, edit list: PageList<K, V>, hole: Range<K>) {
  for part in @beyond_end.parts(hole) {
    fetched_at = part.fetched_at else continue
    if part.range.is_empty() or list.ended_at == fetched_at { continue }
    range = Range { from: part.range.from, to: part.range.from }
    list.push(Page { range, fetched_at, items: [], reached_end: true })
  }
}

fn Feed.page_for<K: FeedKey, V: Owned + Copy>(self, stretch: Stretch<K>) -> Page<K, V> {
  var items = List<Item<K, V>>()
  for entry in @entries_in(stretch.range) {
    items.push(Item { key: entry.key, value: entry.value })
  }

  reached_end = @beyond_end.fetched_above(stretch.range.to) == stretch.fetched_at
  Page { range: stretch.range, fetched_at: stretch.fetched_at, items, reached_end }
}

// The covered keys, in order, divided wherever there's a hole or their fetch time changes.
fn Feed.stretches(self) -> List<Stretch<K>> {
  var stretches = List<Stretch<K>>()
  for covered in @coverage.parts(Range.all()) {
    time = covered.fetched_at else continue
    for part in @beyond_end.parts(covered.range) {
      fetched_at = max(time, part.fetched_at else time)
      push_stretch(edit stretches, Stretch { range: part.range, fetched_at })
    }
  }

  stretches
}

// Adds a stretch above the others, or joins it to the last. One with no room for a key joins its
// neighbor whatever its time is, since leaving it out could move a hole's edge.
fn push_stretch<K: FeedKey>(edit stretches: List<Stretch<K>>, next: Stretch<K>) {
  if edit stretches.last() is some(last)
      and Range { from: last.range.to, to: next.range.from }.is_empty()
      and (last.fetched_at == next.fetched_at or last.range.is_empty() or next.range.is_empty()) {
    if last.range.is_empty() { last.fetched_at = next.fetched_at }
    last.range.to = next.range.to
  } else {
    stretches.push(next)
  }
}
