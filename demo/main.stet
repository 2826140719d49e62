// Opens a message feed after a week away, fills the hole between the old messages and the new,
// refreshes the old ones, and rebuilds the feed as it would after a restart.
import patchwork { Feed, Item, Page, Range, Request }

type Message = Item<Int, Text>

const page_size = 3

// Stands in for a call to a server that holds these messages, in order.
fn fetch(server: [Message], request: Request<Int>, now: Moment) -> Page<Int, Text> {
  found = server.filter(message => request.range.has(message.key))
  answer = match request.direction {
    :ascending => found.first_items(page_size)
    :descending => found.last_items(page_size)
  }

  request.page(answer, now, has_more: found.size > page_size, can_grow: true)
}

fn show(title: Str, feed: Feed<Int, Text>) {
  rows = feed.rows().map(row => match row {
    :item(message) => "{message.value}"
    :hole(_) => "..."
  })

  Console.print("{title}: {rows.join(" | ")}")
}

fn message(key: Int, text: Str) -> Message { Item { key, value: text } }

fn main() {
  now = Clock.now()
  latest = Request<Int> { range: Range.all(), direction: :descending }
  var server: List<Message> = [message(10, "Hi"), message(20, "Oops"), message(30, "Lunch?")]
  var feed = Feed.of([fetch(server, latest, now - 24h * 7)])
  show("A week ago", feed)

  server.retain(message => message.value != "Oops")
  for index, text in ["Yes", "Where?", "The park", "Noon?", "Sure", "On my way", "Here"] {
    server.push(message(40 + 10 * index, text))
  }

  feed.add(fetch(server, latest, now))
  show("Today", feed)

  // The reader carries on from "Lunch?". There's always a hole after the newest message, for those
  // still to come, so the loop would never end if it included that hole's request.
  while feed.next_requests(:after(30), include_end: false) is [request] {
    feed.add(fetch(server, request, now))
    show("Catching up", feed)
  }

  // Edits and deletions are found by fetching again what's on the screen, if it's over an hour old.
  on_screen = Range.inclusive(10, 100)
  cutoff = now - 1h
  while feed.next_requests(:after(30), 1, on_screen, include_end: false, cutoff) is [request] {
    removed = feed.add(fetch(server, request, now))
    show("Without {removed}", feed)
  }

  // These are all that an app has to save.
  saved = feed.to_pages()
  show("Rebuilt from {saved.size} pages", Feed.of(saved))
}
