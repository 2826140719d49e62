// Turns a feed back into a short list of pages, to save in place of all that were added.
part of feed

// The feed's contents as pages, in key order. `Feed.of` makes a feed from them that has the same
// items, holes and fetch times, though it doesn't know which keys were deleted.
//
// Each stretch of neighboring covered keys that share a fetch time is one page. If an answer found
// the source's end below a hole, a page still says so, or an older one that's added later could
// bring back deleted items there. That takes an empty page unless a stretch ends at that place.
//
// `oldest_to_come` is a promise that no page dated before it will be added to the rebuilt feed. An
// empty page of that kind is then left out unless it's newer, so that quiet polls don't pile up.
pub fn Feed.to_pages<K: FeedKey, V: Owned + Copy>(
  self,
  oldest_to_come: Moment? = none,
) -> List<Page<K, V>> {
  claim every page in result { @agrees_with(page) }
  claim every key: K {
    @is_saved_in(result, key) or @may_forget(key, oldest_to_come)
  }

  claim are_whole_and_in_order(result)

  // A page that has no keys is saved only if it could overrule one that's still to come.
  claim if oldest_to_come is some(oldest) {
    every page in result { not page.range.is_empty() or page.fetched_at > oldest }
  }

  var pages = @all_pages()
  if oldest_to_come is some(oldest) {
    pages.retain(page => not page.range.is_empty() or page.fetched_at > oldest)
  }

  pages
}

// The pages to save if one of any age may still be added.
fn Feed.all_pages<K: FeedKey, V: Owned + Copy>(self) -> List<Page<K, V>> {
  claim every page in result { @agrees_with(page) }
  claim every key: K { @is_saved_in(result, key) }
  claim are_whole_and_in_order(result)

  stretches = @stretches()
  var list = PageList<K, V> {}, from = Edge<K>.start
  for index, stretch in stretches {
    invariant from == if index == 0 { :start } else { stretches[index - 1].range.to }
    invariant @has_pages(list, below: from)
    invariant are_for(list.pages, stretches[..index])

    // With Text keys, the prover doesn't find this by itself.
    proof @a_hole_is_between(stretches, index, Range { from, to: stretch.range.from })
    @push_ends(edit list, Range { from, to: stretch.range.from })
    prove are_for(list.pages, stretches[..index])
    spec before = list
    list.push(@page_for(stretch))
    proof @one_more_page(before, list, @page_for(stretch), stretch.range)
    from = stretch.range.to
  }

  // The same goes for what's above the last stretch.
  proof @a_hole_is_between(stretches, stretches.size, Range { from, to: :end })
  @push_ends(edit list, Range { from, to: :end })
  list.pages
}

// The pages so far, and the time of the last one that reached the end.
type PageList<K: FeedKey, V: Owned> { pages: List<Page<K, V>> = [], ended_at: Moment? = none }

fn PageList.push(edit self, take page: Page<K, V>) {
  if page.reached_end { @ended_at = page.fetched_at }
  @pages.push(page)
}

// Adds the pages that say where a hole was found to be beyond the source's end.
fn Feed.push_ends(self, edit list: PageList<K, V>, hole: Range<K>) {
  spec is_next = @has_pages(old list, below: hole.from)
    and not hole.to.precedes(hole.from)
    and @coverage.is_right_about(Part { range: hole, fetched_at: none })
  claim if is_next { @has_pages(list, below: hole.to) }
  claim gained_no_keys((old list).pages, list.pages)

  parts = @beyond_end.parts(hole)
  for index, part in parts {
    invariant if is_next { @has_pages(list, below: top_of(parts[..index], hole.from)) }

    @push_end(edit list, part)
  }
}

// Adds an empty page below a part of a hole, unless a lower page already says as much.
fn Feed.push_end(self, edit list: PageList<K, V>, part: Part<K>) {
  spec is_next = @has_pages(old list, below: part.range.from) and @is_in_a_hole(part)
  claim if is_next { @has_pages(list, below: part.range.to) }
  claim gained_no_keys((old list).pages, list.pages)

  fetched_at = part.fetched_at else return
  if part.range.is_empty() or list.ended_at == fetched_at { return }

  range = Range { from: part.range.from, to: part.range.from }
  list.push(Page { range, fetched_at, items: [], reached_end: true })
}

fn Feed.page_for<K: FeedKey, V: Owned + Copy>(self, stretch: DatedRange<K>) -> Page<K, V> {
  claim identical(result.range, stretch.range) and result.fetched_at == stretch.fetched_at
  claim if @is_right_about(stretch) { @agrees_with(result) }

  spec entries = @entries_in(stretch.range).entries()
  proof iterated_keys_rise(@entries_in(stretch.range))
  var items = List<Item<K, V>>()
  for entry in @entries_in(stretch.range) {
    invariant items.size <= entries.size and identical(_rest.entries(), entries[items.size..])
    invariant every i, item in items {
      item.key == entries[i].key and identical(item.value, entries[i].value)
    }

    items.push(Item { key: entry.key, value: entry.value })
  }

  reached_end = @beyond_end.fetched_above(stretch.range.to) == stretch.fetched_at
  Page { range: stretch.range, fetched_at: stretch.fetched_at, items, reached_end }
}

// The covered keys, in order, divided wherever there's a hole or their fetch time changes.
fn Feed.stretches(self) -> List<DatedRange<K>> {
  claim @has_stretches(result, below: :end)

  var stretches = List<DatedRange<K>>()
  segments = @coverage.parts(Range.all())
  for index, segment in segments {
    invariant @has_stretches(stretches, below: top_of(segments[..index], :start))

    if segment.fetched_at is some(time) { @push_covered(edit stretches, segment.range, time) }
  }

  stretches
}

// Adds the stretches of a range that has one time in `coverage`. Parts of it may since have been
// found to be beyond the source's end, and then have that later time.
fn Feed.push_covered(self, edit stretches: List<DatedRange<K>>, range: Range<K>, time: Moment) {
  spec is_next = @has_stretches(old stretches, below: range.from)
    and not range.to.precedes(range.from)
    and @coverage.is_right_about(Part { range, fetched_at: time })
  claim if is_next { @has_stretches(stretches, below: range.to) }

  parts = @beyond_end.parts(range)
  for index, part in parts {
    invariant if is_next {
      @has_stretches(stretches, below: top_of(parts[..index], range.from))
    }

    next = DatedRange { range: part.range, fetched_at: max(time, part.fetched_at else time) }
    prove if is_next { @is_right_about(next) }
    @push_stretch(edit stretches, next)
  }
}

// Adds a stretch above the others, or joins it to the last. One with no room for a key joins its
// neighbor whatever its time is, since leaving it out could move a hole's edge.
fn Feed.push_stretch(self, edit stretches: List<DatedRange<K>>, next: DatedRange<K>) {
  claim if @has_stretches(old stretches, below: next.range.from) and @is_right_about(next) {
    @has_stretches(stretches, below: next.range.to)
  }

  if edit stretches.last() is some(last)
      and Range { from: last.range.to, to: next.range.from }.is_empty()
      and (last.fetched_at == next.fetched_at or last.range.is_empty() or next.range.is_empty()) {
    if last.range.is_empty() { last.fetched_at = next.fetched_at }
    last.range.to = next.range.to
  } else {
    stretches.push(next)
  }
}

// Whether a page says just what the feed does about its keys, and lists its items in order.
pub spec fn Feed.agrees_with(self, page: Page<K, V>) -> Bool {
  has_right_items = every i, item in page.items {
    page.range.has(item.key)
      and identical(@get(item.key), some(item.value))
      and every j in 0..i { page.items[j].key < item.key }
  }

  has_right_range = not page.range.to.precedes(page.range.from) and every key: K {
    if page.range.has(key) {
      @fetched_at(key) == page.fetched_at and (@get(key) is none or page.lists(key))
    }
  }

  has_right_end = every key: K {
    if page.ends_below(key) {
      @beyond_end.fetched_at(key) is some(time) and page.fetched_at <= time
    }
  }

  has_right_items and has_right_range and has_right_end
}

// Whether a page has the key if it's covered, or says when it was last beyond the source's end.
pub spec fn Feed.is_saved_in(self, pages: [Page<K, V>], key: K) -> Bool {
  if @fetched_at(key) is not none {
    return any page in pages { page.range.has(key) }
  }

  @beyond_end.fetched_at(key) is none or any page in pages {
    page.ends_below(key) and @beyond_end.fetched_at(key) == page.fetched_at
  }
}

// Whether a key is in a hole, and no page that's still to come is older than a finding that it lay
// beyond the source's end.
pub spec fn Feed.may_forget(self, key: K, oldest_to_come: Moment?) -> Bool {
  oldest_to_come is some(oldest)
    and @fetched_at(key) is none
    and (@beyond_end.fetched_at(key) else oldest) <= oldest
}

// Whether the pages are in key order, and no stretch is divided between two of them.
pub spec fn are_whole_and_in_order<K: FeedKey, V: Owned>(pages: [Page<K, V>]) -> Bool {
  every i, page in pages {
    every j in 0..i {
      not page.range.from.precedes(pages[j].range.to) and not could_join(pages[j], page)
    }
  }
}

spec fn could_join<K: FeedKey, V: Owned>(low: Page<K, V>, high: Page<K, V>) -> Bool {
  low.fetched_at == high.fetched_at
    and not low.range.is_empty()
    and not high.range.is_empty()
    and Range { from: low.range.to, to: high.range.from }.is_empty()
}
