// Reads a conversation while people post and delete, and compares the feed with what happened.
import patchwork { Direction, Edge, Feed, Item, Page, Range, Request }
import random
import ./helpers { at }

// Messages are numbered from 1 as they're posted. A test mostly names the first few.
type Number = Int where 0 <= it <= 5
type Limit = Int where 1 <= it <= 4

// Asks for the messages after one number, and either through another or to the end.
data Query { after: Number, through: Number?, direction: Direction, limit: Limit }

type Event = post | delete(Number) | delete_last | fetch_latest(Limit) | fetch(Query)

type Conversation {
  posted_count: Int = 0,
  messages: List<Int> = [],
  // The messages that the reader was sent, and hasn't since been shown to be gone.
  known: Set<Int> = Set(),
  pages: List<Page<Int, Int>> = [],
}

fn Conversation.apply(edit self, event: Event) {
  match event {
    :post => {
      @posted_count += 1
      @messages.push(@posted_count)
    }
    :delete(number) => @messages.retain(key => key != number)
    :delete_last => _ = @messages.pop()
    :fetch_latest(limit) => @fetch(Query { after: 0, through: none, direction: :descending, limit })
    :fetch(query) => @fetch(query)
  }
}

fn Conversation.fetch(edit self, query: Query) {
  // A reader only has the numbers of messages that have been posted.
  after = min(query.after, @posted_count)
  through = query.through.map(number => number.clamp(after, @posted_count))
  to: Edge<Int> = if through is some(number) { :after(number) } else { :end }
  request = Request { range: Range { from: :after(after), to }, direction: query.direction }

  // The source goes through the numbers, until it has filled a page and has more to come.
  var numbers = List.filled_by((through else @posted_count) - after, index => after + 1 + index)
  if query.direction == :descending { numbers.reverse() }
  has_more = numbers.count(key => @messages.has(key)) > query.limit
  var items = List<Item<Int, Int>>()
  for key in numbers {
    if has_more and items.size == query.limit { break }
    if @messages.has(key) {
      items.push(Item { key, value: key })
      @known.add(key)
    } else {
      _ = @known.swap_remove(key)
    }
  }

  @pages.push(request.page(items, at(@pages.size), has_more, can_grow: true))
}

test "every deletion that an answer showed is noticed, and no message is lost" (
  events: List<Event>,
  seed: u64,
) {
  var conversation = Conversation {}, rng = random.new(seed)
  for event in events {
    conversation.apply(event)
    rng.shuffle(edit conversation.pages)
    feed = Feed.of(conversation.pages)
    for key in 1..=conversation.posted_count {
      expect (feed.status(key) == :present) == conversation.known.has(key)
    }

    // Whatever the reader hasn't been sent is in a hole, and so is the next message.
    for key in conversation.messages + [conversation.posted_count + 1] {
      if not conversation.known.has(key) { expect feed.status(key) == :unknown }
    }
  }
}
