// Opens a message feed after a week away, and fills the hole between the old messages and the new.
import patchwork { Feed, Item, Page, Range, Request }

type Message = Item<Int, Text>

const page_size = 3

// Stands in for a call to a server that holds these messages, in order.
fn fetch(server: [Message], request: Request<Int>, now: Moment) -> Page<Int, Text> {
  found = server.filter(message => request.range.has(message.key))
  answer = match request.direction {
    :ascending => found.first_items(page_size)
    :descending => found.last_items(page_size)
  }

  request.page(answer, now, has_more: found.size > page_size, can_grow: true)
}

fn show(title: Str, feed: Feed<Int, Text>) {
  rows = feed.rows().map(row => match row {
    :item(message) => "{message.value}"
    :hole(_) => "..."
  })

  Console.print("{title}: {rows.join(" | ")}")
}

fn message(key: Int, text: Str) -> Message { Item { key, value: text } }

fn main() {
  now = Clock.now()
  latest = Request<Int> { range: Range.all(), direction: :descending }
  var server: List<Message> = [message(10, "Hi"), message(20, "Oops"), message(30, "Lunch?")]
  var feed = Feed.of([fetch(server, latest, now - 24h * 7)])
  show("A week ago", feed)

  server.retain(message => message.value != "Oops")
  for index, text in ["Yes", "Where?", "The park", "Noon?", "Sure", "On my way", "Here"] {
    server.push(message(40 + 10 * index, text))
  }

  feed.add(fetch(server, latest, now))
  show("Today", feed)

  // The reader carries on from "Lunch?". There's always a hole after the newest message, for those
  // still to come, so the loop would never end if it included that hole's request.
  while feed.next_requests(:after(30), include_end: false) is [request] {
    feed.add(fetch(server, request, now))
    show("Catching up", feed)
  }

  // Edits and deletions are found by fetching a range again.
  refresh = Request { range: Range.inclusive(10, 30), direction: :ascending }
  removed = feed.add(fetch(server, refresh, now))
  show("Without {removed}", feed)
}
