// What to ask the source for.
import ./keys { FeedKey }
import ./range { Range }

pub type Direction = ascending | descending

// Asks for the items in a range, beginning at `range.from` if it's ascending, and at `range.to` if
// it's descending. How many to fetch at once is up to the caller.
pub data Request<K: FeedKey> { range: Range<K>, direction: Direction }
