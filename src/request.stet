// What to ask the source for, and what its answer covers.
import ./keys { FeedKey }
import ./page { Item, Page, PageError }
import ./range { Range, edges_are_beside_their_key }

pub type Direction = ascending | descending

// Asks for the items in a range, beginning at `range.from` if it's ascending, and at `range.to` if
// it's descending. How many to fetch at once is up to the caller.
pub data Request<K: FeedKey> { range: Range<K>, direction: Direction }

// The source said that it had more items, but gave none, so the same request would come up forever.
pub data NoProgress {}

pub NoProgress is Shown {
  fn text(self) -> Text { "the source has more items, but returned none" }
}

// Makes a page from the source's answer, which has to be an unbroken run of its items from where
// the request begins. They may be in any order, and may go on past the far edge.
//
// If `has_more` is true, the page covers only as far as its farthest item. Pass false only when the
// source has no more items in the range, because any that are left out then count as deleted.
//
// `can_grow` says that new items arrive at the source's end, as in a message feed. A page that
// would reach `:end` then stops at its highest item, so that later arrivals fall in a hole. It
// has `reached_end` set, so that it still deletes the items that older pages list above that.
pub fn Request.page<K: FeedKey, V: Owned>(
  self,
  take items: List<Item<K, V>>,
  fetched_at: Moment,
  has_more: Bool,
  can_grow: Bool,
) -> Page<K, V> fails PageError | NoProgress {
  claim fails
    == ((has_more and (old items).is_empty()) or any item in old items {
      match @direction {
        :ascending => not @range.from.is_below(item.key)
        :descending => @range.to.is_below(item.key)
      }
    })

  claim if succeeds {
    identical(result.items, old items) and result.fetched_at == fetched_at
  }

  claim if succeeds {
    every item in result.items { result.range.has(item.key) }
  }

  // The page speaks for every key that the answer got to, and for no other.
  claim if succeeds {
    every key: K {
      (result.range.has(key) or result.ends_below(key)) == @answer_reaches(key, old items, has_more)
    }
  }

  // What arrives after a growing source's highest item is left in a hole.
  claim if succeeds and can_grow and @range.to is :end {
    every key: K {
      if result.range.has(key) {
        any item in result.items { key <= item.key }
      }
    }
  }

  // That's the only part of the answer that its range leaves out.
  claim if succeeds {
    every key: K {
      if result.ends_below(key) {
        can_grow and @range.to is :end and every item in result.items { item.key < key }
      }
    }
  }

  // Unless it's empty, a growing source's page stops at the request's own bound or at an item.
  claim if succeeds and can_grow {
    result.range.to == result.range.from
      or (result.range.to == @range.to and @range.to is not :end)
      or any item in result.items { result.range.to == :after(item.key) }
  }

  // A feed would refuse a backward page.
  claim if succeeds and not @range.to.precedes(@range.from) {
    not result.range.to.precedes(result.range.from)
  }

  if has_more and items.is_empty() { fail NoProgress {} }

  var covered = if has_more { @beginning() } else { @range }
  for index, item in items {
    invariant if @direction == :ascending {
      covered.from == @range.from
    } else {
      covered.to == @range.to
    }

    invariant covered.to == @range.to
      or (has_more and index == 0)
      or any done in items[..index] { covered.to == :after(done.key) }

    invariant every key: K {
      covered.has(key) == @answer_reaches(key, items[..index], has_more)
    }

    // With arrays in the keys, the proof gets lost if it has to compare keys here.
    proof @one_more_item(items, index, has_more)
    if @direction == :ascending and covered.to.is_below(item.key) { covered.to = :after(item.key) }
    if @direction == :descending and not covered.from.is_below(item.key) {
      covered.from = :before(item.key)
    }

    // An item from behind the beginning, such as a pinned post, says nothing about the keys
    // between. Stretching the range back to it would delete them.
    if not covered.has(item.key) { fail PageError.outside_range(index) }
  }

  reached_end = can_grow and covered.to is :end
  if reached_end {
    covered.to = if items.max_by(item => item.key) is some(last) {
      :after(last.key)
    } else {
      covered.from
    }
  }

  Page { range: covered, fetched_at, items, reached_end }
}

// The empty range at the edge where the request begins.
fn Request.beginning(self) -> Range<K> {
  match @direction {
    :ascending => Range { from: @range.from, to: @range.from }
    :descending => Range { from: @range.to, to: @range.to }
  }
}

// Whether a key is between the request's beginning and one of the items, or anywhere in a request
// that was answered in full.
pub spec fn Request.answer_reaches<K: FeedKey, V: Owned>(
  self,
  key: K,
  items: [Item<K, V>],
  has_more: Bool,
) -> Bool {
  if not has_more and @range.has(key) { return true }

  match @direction {
    :ascending => @range.from.is_below(key) and any item in items { key <= item.key }
    :descending => not @range.to.is_below(key) and any item in items { item.key <= key }
  }
}

// What one more item adds to an answer, in terms of edges.
proof fn Request.one_more_item<K: FeedKey, V: Owned>(
  self,
  items: [Item<K, V>],
  index: Int,
  has_more: Bool,
) {
  require 0 <= index < items.size

  spec way = match @direction {
    :ascending => Range { from: @range.from, to: :after(items[index].key) }
    :descending => Range { from: :before(items[index].key), to: @range.to }
  }

  claim every key: K {
    @answer_reaches(key, items[..index + 1], has_more)
      == (@answer_reaches(key, items[..index], has_more) or way.has(key))
  } by {
    edges_are_beside_their_key(items[index].key, key)
  }
}
