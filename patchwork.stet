// Combines pages that were fetched at different times from one ordered source, such as a message
// feed, into one list of items and holes. Start with `Feed`.

pub module

// Pages come from a server, so no page may make an index or a sum fail.
must only panic explicitly

import ./src/feed
import ./src/keys
import ./src/page
import ./src/range
import ./src/request

pub type Feed<K: FeedKey, V: Owned> = feed.Feed<K, V>
pub type Row<K: FeedKey, V: Owned> = feed.Row<K, V>
pub type Status = feed.Status

pub type Page<K: FeedKey, V: Owned> = page.Page<K, V>
pub type Item<K: FeedKey, V: Owned> = page.Item<K, V>
pub type PageError = page.PageError

pub type Request<K: FeedKey> = request.Request<K>
pub type Direction = request.Direction
pub type NoProgress = request.NoProgress

pub trait FeedKey = keys.FeedKey
pub type Edge<K: FeedKey> = range.Edge<K>
pub type Range<K: FeedKey> = range.Range<K>
