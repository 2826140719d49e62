import bytes { Bytes }
import codec
import json { Json }
import patchwork { Feed, Page }
import ./helpers { page }

data Saved is Json, Bytes { pages: List<Page<Int, Text>> }

test "pages that are saved as JSON rebuild the same feed" {
  saved = Saved { pages: [page(1, 6, [1, 4], time: 10), page(4, 9, [9], time: 20)] }
  restored = json.decode<Saved>(json.encode(saved))
  expect restored == saved
  expect Feed.of(restored.pages).deleted_keys() == [4]
}

// Both are the latest page at time 2, with only the key 10, from before pages had `reached_end`.
const earlier_json = `{"pages":[{"range":{"from":"start","to":{"after":10}},`
  + `"fetched_at":"1970-01-01T00:00:02.000Z","items":[{"key":10,"value":"a"}]}]}`

const earlier_hex = "812f3ea103f6090f4d0ef6a102949179a041610a1a80841e82610ab815c1a7660ac0f461"

test "a page that was saved without reached_end covers only its range" {
  saved = json.decode<Saved>(earlier_json)
  expect bytes.try_decode<Saved>(codec.from_hex(earlier_hex) else panic("it's hex")) == saved

  var feed = Feed.of([page(1, 30, [5, 10, 30], time: 1)])
  expect feed.add(saved.pages[0]) == [5]
}
