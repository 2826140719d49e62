import json { Json }
import patchwork { Feed, Page }
import ./helpers { page }

data Saved is Json { pages: List<Page<Int, Text>> }

test "pages that are saved as JSON rebuild the same feed" {
  saved = Saved { pages: [page(1, 6, [1, 4], time: 10), page(4, 9, [9], time: 20)] }
  restored = json.decode<Saved>(json.encode(saved))
  expect restored == saved
  expect Feed.of(restored.pages).deleted_keys() == [4]
}
