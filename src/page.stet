// What one fetch found, and the checks that it has to pass.
import ./keys { FeedKey }
import ./range { Range }

pub data Item<K: FeedKey, V: Owned> { key: K, value: V }

// Says that at one time, these were all of the source's items in a range. They may be in any order.
pub data Page<K: FeedKey, V: Owned> {
  range: Range<K>,
  fetched_at: Moment,
  items: List<Item<K, V>>,
  // Says that the source had nothing above the range, though more may arrive. The page then also
  // covers the keys up there that an older page covers, and no others.
  reached_end: Bool = false,
}

// Each number is an index into the page's items.
pub type PageError = backward_range | outside_range(Int) | repeated_key(Int)

pub PageError is Shown {
  fn text(self) -> Text {
    match self {
      :backward_range => "the page's range ends before it begins"
      :outside_range(index) => "item {index} is outside the page's range"
      :repeated_key(index) => "item {index} has the same key as an earlier item"
    }
  }
}

// Returns the keys that the page lists, or fails if it contradicts itself. A page's range decides
// what gets deleted, so one that's plainly wrong is refused and not repaired.
internal fn Page.checked_keys(self) -> Set<K> fails PageError {
  claim succeeds == @is_consistent()
  claim if succeeds {
    every key: K { result.has(key) == @lists(key) }
  }

  if @range.to.precedes(@range.from) { fail :backward_range }

  var listed = Set<K>()
  for index, item in @items {
    invariant every i in 0..index {
      @range.has(@items[i].key) and every j in 0..i { @items[j].key != @items[i].key }
    }

    invariant every key: K {
      listed.has(key) == any at in 0..index { @items[at].key == key }
    }

    if not @range.has(item.key) { fail :outside_range(index) }
    if listed.has(item.key) { fail :repeated_key(index) }
    listed.add(item.key)
  }

  listed
}

// The keys that lay beyond the source's end, as far as this page knows.
internal fn Page.beyond_end(self) -> Range<K> {
  claim every key: K { result.has(key) == @ends_below(key) }
  claim result.to is :end

  Range { from: if @reached_end { @range.to } else { :end }, to: :end }
}

pub spec fn Page.ends_below(self, key: K) -> Bool { @reached_end and @range.to.is_below(key) }

// Whether the page covers a key, when it's combined with these pages.
pub spec fn Page.covers(self, key: K, pages: [Page<K, V>]) -> Bool {
  @range.has(key)
    or (@ends_below(key)
      and any older in pages { older.fetched_at < @fetched_at and older.range.has(key) })
}

// Whether no newer page covers the key.
pub spec fn Page.is_newest(self, key: K, pages: [Page<K, V>]) -> Bool {
  not any newer in pages { newer.fetched_at > @fetched_at and newer.covers(key, pages) }
}

pub spec fn Page.lists(self, key: K) -> Bool {
  any item in @items { item.key == key }
}

pub spec fn Page.gives(self, key: K, value: V) -> Bool {
  any item in @items { item.key == key and identical(item.value, value) }
}

// Whether a feed accepts the page.
pub spec fn Page.is_consistent(self) -> Bool {
  not @range.to.precedes(@range.from) and every i in 0..@items.size {
    @range.has(@items[i].key) and every j in 0..i { @items[j].key != @items[i].key }
  }
}
