// What the package needs to know about a source's keys.

// A type whose `<` is the order of a source's items.
//
// The members say where there's no room for a key, so that pages of 1 to 50 and 51 to 100 leave no
// hole between them. The defaults are always safe: at worst, one request finds such a gap empty.
pub trait FeedKey: Key + Ordered + Copy + Owned {
  // Whether `next` is greater than this key, with no key between them.
  is_just_before(self, next: Self) -> Bool uses nothing {
    claim if result {
      every key: Self { not (self < key < next) }
    }

    false
  }

  is_lowest(self) -> Bool uses nothing {
    claim if result {
      every key: Self { self <= key }
    }

    false
  }

  is_highest(self) -> Bool uses nothing {
    claim if result {
      every key: Self { key <= self }
    }

    false
  }
}

pub Int is FeedKey {
  fn is_just_before(self, next: Int) -> Bool { self < next and self + 1 == next }
  fn is_lowest(self) -> Bool { self == Int.min_value() }
  fn is_highest(self) -> Bool { self == Int.max_value() }
}

pub u64 is FeedKey {
  fn is_just_before(self, next: u64) -> Bool { self < next and self + 1 == next }
  fn is_lowest(self) -> Bool { self == 0 }
  fn is_highest(self) -> Bool { self == u64.max_value() }
}

pub Text is FeedKey {
  fn is_just_before(self, next: Text) -> Bool {
    claim if result {
      every key: Text { not (self < key < next) }
    } by {
      prove every key: Text { not (self < key < next) } by { no_text_between(self, key, next) }
    }

    next.size == @size + 1 and next.starts_with(self) and next[@size] == 0
  }

  fn is_lowest(self) -> Bool { @is_empty() }
}

// Nothing comes between a text and the same text with a zero byte added.
proof fn no_text_between(low: [u8], key: [u8], high: [u8]) {
  require high.size == low.size + 1, high[..low.size] == low, high[low.size] == 0
  claim not (low.less(key) and key.less(high))
}

pub Moment is FeedKey {
  fn is_just_before(self, next: Moment) -> Bool { next - self == 1us }
}

// A source that is ordered by time usually breaks ties with an id.
type Pair<A, B> = (A, B)

pub Pair<A: FeedKey, B: FeedKey> is FeedKey {
  fn is_just_before(self, next: (A, B)) -> Bool {
    self.0 == next.0 and self.1.is_just_before(next.1)
  }
}
