// What holds partway through `all_pages`, as it works its way up the keys, and why its pages are
// enough to rebuild the feed.
part of feed

// Whether each page that has room for a key is for one of the stretches.
spec fn are_for<K: FeedKey, V: Owned>(pages: [Page<K, V>], stretches: [DatedRange<K>]) -> Bool {
  every page in pages {
    page.range.is_empty() or any stretch in stretches {
      identical(stretch.range, page.range) and stretch.fetched_at == page.fetched_at
    }
  }
}

// Whether a list has gained only pages that have no room for a key.
spec fn gained_no_keys<K: FeedKey, V: Owned>(before: [Page<K, V>], after: [Page<K, V>]) -> Bool {
  every page in after {
    page.range.is_empty() or any other in before { identical(page, other) }
  }
}

// Whether `all_pages` has done its work as far as an edge.
spec fn Feed.has_pages(self, list: PageList<K, V>, below: Edge<K>) -> Bool {
  pages = list.pages
  (every page in pages { @agrees_with(page) and not below.precedes(page.range.to) })
    and (every key: K { below.is_below(key) or @is_saved_in(pages, key) })
    and (list.ended_at is none
      or any page in pages { page.reached_end and list.ended_at == page.fetched_at })
    and are_whole_and_in_order(pages)
}

proof fn Feed.one_more_page(
  self,
  before: PageList<K, V>,
  after: PageList<K, V>,
  page: Page<K, V>,
  range: Range<K>,
) {
  require @has_pages(before, below: range.from), @agrees_with(page)
  require page.range.is_within(range), every lower in before.pages { not could_join(lower, page) }
  require identical(after.pages, before.pages + [page])
  require after.ended_at == if page.reached_end { some(page.fetched_at) } else { before.ended_at }
  require every key: K {
    if range.has(key) { @is_saved_in([page], key) }
  }

  claim @has_pages(after, below: range.to)
}

// No key is covered between a stretch and the one below it, or beyond the outermost.
proof fn Feed.a_hole_is_between(self, stretches: [DatedRange<K>], index: Int, gap: Range<K>) {
  require @has_stretches(stretches, below: :end), 0 <= index <= stretches.size
  require gap.from == if index == 0 { :start } else { stretches[index - 1].range.to }
  require gap.to == if index == stretches.size { :end } else { stretches[index].range.from }
  claim not gap.to.precedes(gap.from)
  claim @coverage.is_right_about(Part { range: gap, fetched_at: none })

  // This is the hard part for Text keys.
  prove every at, stretch in stretches {
    if at < index {
      not gap.from.precedes(stretch.range.to)
    } else {
      not stretch.range.from.precedes(gap.to)
    }
  }
}

// Whether no key of one of `beyond_end`'s parts is covered.
spec fn Feed.is_in_a_hole(self, part: Part<K>) -> Bool {
  not part.range.to.precedes(part.range.from)
    and @beyond_end.is_right_about(part)
    and (part.range.is_empty() or @beyond_end.fetched_above(part.range.from) == part.fetched_at)
    and @coverage.is_right_about(Part { range: part.range, fetched_at: none })
}

// Whether the stretches have just the covered keys below an edge, each with its fetch time.
spec fn Feed.has_stretches(self, stretches: [DatedRange<K>], below: Edge<K>) -> Bool {
  are_right = every stretch in stretches {
    @is_right_about(stretch) and not below.precedes(stretch.range.to)
  }

  are_complete = every key: K {
    below.is_below(key)
      or @fetched_at(key) is none
      or any stretch in stretches { stretch.range.has(key) }
  }

  are_right and are_complete and every i, stretch in stretches {
    every j in 0..i { is_apart_from(stretches[j], stretch) }
  }
}

spec fn Feed.is_right_about(self, stretch: DatedRange<K>) -> Bool {
  not stretch.range.to.precedes(stretch.range.from) and every key: K {
    if stretch.range.has(key) { @fetched_at(key) == stretch.fetched_at }
  }
}

// Whether the second stretch is higher, and couldn't be joined to the first.
spec fn is_apart_from<K: FeedKey>(low: DatedRange<K>, high: DatedRange<K>) -> Bool {
  gap = Range { from: low.range.to, to: high.range.from }
  not gap.to.precedes(gap.from)
    and (not gap.is_empty()
      or (low.fetched_at != high.fetched_at
        and not low.range.is_empty()
        and not high.range.is_empty()))
}

// Whether two feeds agree about a key, in all that decides what a later page does to it.
pub spec fn Feed.stands_in_for(self, other: Feed<K, V>, key: K, oldest_to_come: Moment?) -> Bool {
  identical(@get(key), other.get(key))
    and @fetched_at(key) == other.fetched_at(key)
    and (@fetched_at(key) is not none
      or @beyond_end.fetched_at(key) == other.beyond_end.fetched_at(key)
      or (@may_forget(key, oldest_to_come) and other.may_forget(key, oldest_to_come)))
}

pub proof fn rebuilding_loses_nothing<K: FeedKey, V: Owned>(
  feed: Feed<K, V>,
  saved: [Page<K, V>],
  rebuilt: Feed<K, V>,
  key: K,
  oldest_to_come: Moment?,
) {
  require every page in saved { feed.agrees_with(page) }
  require feed.is_saved_in(saved, key) or feed.may_forget(key, oldest_to_come)
  require rebuilt.reflects(saved, key)
  claim rebuilt.stands_in_for(feed, key, oldest_to_come) and rebuilt.status(key) != :deleted
}
