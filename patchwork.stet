// Combines pages that were fetched at different times from one ordered source, such as a message
// feed, into one list of items and holes.

pub module

import ./src/keys
import ./src/range

pub trait FeedKey = keys.FeedKey
pub type Edge<K: FeedKey> = range.Edge<K>
pub type Range<K: FeedKey> = range.Range<K>
