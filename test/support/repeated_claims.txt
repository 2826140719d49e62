// The part of test/every_claim.sh's program that follows `preamble`. Each function makes one public
// call, and repeats its claims in order. It spells out the terms that programs can't name.
type Edge = patchwork.Edge<Id>
type Range = patchwork.Range<Id>
type Request = patchwork.Request<Id>

pub fn empty() -> Feed {
  claim every key: Id { result.status(key) == :unknown }

  Feed.new()
}

pub fn combined(pages: [Page]) -> Feed {
  claim succeeds == every each in pages { each.is_consistent() }
  claim if succeeds {
    every key: Id { result.reflects(pages, key) }
  }

  claim if succeeds { result.has_edges_of(pages) }

  Feed.of(pages)
}

pub fn add(edit feed: Feed, added: Page) -> List<Id> {
  claim succeeds == added.is_consistent()
  claim if fails { identical(feed, old feed) }

  claim if succeeds {
    every key: Id {
      if (old feed).fetched_at(key) is some(previous) {
        if added.lists(key) and added.fetched_at >= previous {
          feed.get(key) is some(value) and added.gives(key, value)
        } else if (added.range.has(key) or added.ends_below(key)) and added.fetched_at > previous {
          feed.get(key) is none and feed.fetched_at(key) == added.fetched_at
        } else {
          identical(feed.get(key), (old feed).get(key))
        }
      } else {
        (feed.status(key) == :unknown) == not added.range.has(key)
      }
    }
  }

  claim if succeeds and (old feed).has_edges_of([]) { feed.has_edges_of([added]) }
  claim if succeeds {
    every key: Id {
      result.has(key) == ((old feed).status(key) == :present and feed.status(key) != :present)
    }
  }

  claim if succeeds {
    every key in result {
      (added.range.has(key) or added.ends_below(key))
        and not added.lists(key)
        and (old feed).fetched_at(key) is some(previous)
        and previous < added.fetched_at
    }
  }

  feed.add(added)
}

pub fn rows(feed: Feed, window: Range) -> List<patchwork.Row<Id, Post>> {
  claim every row in result { feed.shows(row, window) }
  claim every key: Id {
    if window.has(key) and feed.status(key) == :present {
      any row in result { row is :item(shown) and shown.key == key }
    }
  }

  claim every hole in feed.holes(window) {
    any row in result { row is :hole(range) and range == hole }
  }

  claim every i, row in result {
    every j in 0..i { result[j].comes_before(row) }
  }

  feed.rows(window)
}

pub fn holes(feed: Feed, window: Range) -> List<Range> {
  claim every key: Id {
    result.any(hole => hole.has(key)) == (window.has(key) and feed.status(key) == :unknown)
  }

  claim every i, hole in result {
    not hole.is_empty() and every j in 0..i { result[j].comes_before(hole) }
  }

  feed.holes(window)
}

pub fn deleted_keys(feed: Feed) -> List<Id> {
  claim every key: Id { result.has(key) == (feed.status(key) == :deleted) }
  claim every i, key in result {
    every j in 0..i { result[j] < key }
  }

  feed.deleted_keys()
}

pub fn next_requests(
  feed: Feed,
  position: Edge,
  count: Size,
  window: Range,
  include_end: Bool,
  cutoff: Moment?,
) -> List<Request> {
  claim result.size <= count
  claim every request in result {
    every key: Id {
      if request.range.has(key) {
        (window.has(key) and feed.is_due(key, cutoff))
          or (feed.status(key) == :unknown
            and request.range.to is :end
            and window.from.is_below(key))
      }
    }
  }

  claim if count > 0 and result.is_empty() {
    every key: Id {
      if window.has(key) and feed.is_due(key, cutoff) {
        not include_end
          and (position is :end or position.is_below(key))
          and every higher: Id { higher < key or feed.status(higher) == :unknown }
      }
    }
  }

  claim every request in result {
    feed.is_wanted_with(request, position, window, include_end, cutoff)
  }

  claim if cutoff is none {
    every request in result {
      feed.is_for_a_hole(request, position, window, include_end)
        and feed.is_wanted(request, position, window, include_end)
    }
  }

  claim every i, request in result {
    every j in 0..i { feed.is_nearer(result[j], request, position, window) }
  }

  claim every other: Request {
    if feed.is_wanted_with(other, position, window, include_end, cutoff) and not result.has(other) {
      result.size == count
        and every request in result { feed.is_nearer(request, other, position, window) }
    }
  }

  feed.next_requests(position, count, window, include_end, cutoff)
}

pub fn answer(
  request: Request,
  items: [Item],
  time: Moment,
  has_more: Bool,
  can_grow: Bool,
) -> Page {
  claim fails
    == ((has_more and items.is_empty()) or any each in items {
      match request.direction {
        :ascending => not request.range.from.is_below(each.key)
        :descending => request.range.to.is_below(each.key)
      }
    })

  claim if succeeds { identical(result.items[..], items) and result.fetched_at == time }
  claim if succeeds {
    every each in result.items { result.range.has(each.key) }
  }

  claim if succeeds {
    every key: Id {
      (result.range.has(key) or result.ends_below(key))
        == request.answer_reaches(key, items, has_more)
    }
  }

  claim if succeeds and can_grow and request.range.to is :end {
    every key: Id {
      if result.range.has(key) {
        any each in result.items { key <= each.key }
      }
    }
  }

  claim if succeeds {
    every key: Id {
      if result.ends_below(key) {
        can_grow and request.range.to is :end and every each in result.items { each.key < key }
      }
    }
  }

  claim if succeeds and can_grow {
    result.range.to == result.range.from
      or (result.range.to == request.range.to and request.range.to is not :end)
      or any each in result.items { result.range.to == :after(each.key) }
  }

  claim if succeeds and not request.range.to.precedes(request.range.from) {
    not result.range.to.precedes(result.range.from)
  }

  request.page(items, time, has_more, can_grow)
}

pub fn stale_ranges(feed: Feed, cutoff: Moment, window: Range) -> List<Range> {
  claim every key: Id {
    result.any(range => range.has(key)) == (window.has(key) and feed.is_stale(key, cutoff))
  }

  claim every i, range in result {
    not range.is_empty()
      and every j in 0..i { not Range { from: result[j].to, to: range.from }.is_empty() }
  }

  feed.stale_ranges(cutoff, window)
}

pub fn saved(feed: Feed, oldest_to_come: Moment?) -> List<Page> {
  claim every each in result { feed.agrees_with(each) }
  claim every key: Id { feed.is_saved_in(result, key) or feed.may_forget(key, oldest_to_come) }
  claim every i, high in result {
    every j in 0..i {
      low = result[j]
      not high.range.from.precedes(low.range.to)
        and not (low.fetched_at == high.fetched_at
          and not low.range.is_empty()
          and not high.range.is_empty()
          and Range { from: low.range.to, to: high.range.from }.is_empty())
    }
  }

  claim if oldest_to_come is some(oldest) {
    every each in result { not each.range.is_empty() or each.fetched_at > oldest }
  }

  feed.to_pages(oldest_to_come)
}

pub fn inclusive(first: Id, last: Id) -> Range {
  claim every key: Id { result.has(key) == (first <= key <= last) }

  Range.inclusive(first, last)
}

pub fn is_empty(range: Range) -> Bool {
  claim if result {
    every key: Id { not range.has(key) }
  }

  claim result or range.from.precedes(range.to)

  range.is_empty()
}

pub fn is_below(edge: Edge, key: Id) -> Bool {
  claim result == edge.precedes(:after(key))

  edge.is_below(key)
}

pub fn precedes(edge: Edge, other: Edge) -> Bool {
  claim result == (edge != other and not other.precedes(edge))

  edge.precedes(other)
}

fn main() { Console.print("done") }
