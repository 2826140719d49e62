import patchwork { Item, Page, Range }

pub fn at(seconds: Int) -> Moment { Moment.from_seconds(seconds) }

// A page of the keys from first to last. Each value says when it was fetched.
pub fn page(first: Int, last: Int, keys: [Int], time: Int = 0) -> Page<Int, Text> {
  items = keys.map(key => Item<Int, Text> { key, value: "{key} at {time}" })
  Page { range: Range.inclusive(first, last), fetched_at: at(time), items }
}
