// Reads a conversation while people post, edit and delete, and compares the feed with it.
import patchwork { Direction, Edge, Feed, Item, Page, Range, Request }
import random
import ./helpers { at, combined }

// Messages are numbered from 1 as they're posted. A test mostly names the first few.
const max_number = 5

type Number = Int where 0 <= it <= max_number
type Limit = Int where 1 <= it <= 4

// Asks for the messages after one number, and either through another or to the end.
data Query { after: Number, through: Number?, direction: Direction, limit: Limit }

// Sends the requests that the feed proposes. The reader is after a number or at the end, and so is
// the top of the window. Its bottom is after a number or at the start. Any of those numbers may be
// one that hasn't been posted yet.
data Scroll { position: Number?, after: Number?, through: Number?, count: Limit, limit: Limit }

// Does the same with a cutoff, by which all but the last few answers are stale.
data Refresh { scroll: Scroll, fresh_count: Number, include_end: Bool }

type Event =
  | post
  | rewrite(Number)
  | rewrite_last
  | delete(Number)
  | delete_last
  | fetch_latest(Limit)
  | fetch(Query)
  | follow(Scroll)
  | refresh(Refresh)
  | poll(Limit)
  | delay_next_answer
  | receive_delayed(Number)
  | restart

type Conversation {
  posted_count: Int = 0,
  // A message's value is the number of times that it has been edited.
  messages: Map<Int, Int> = Map(),
  // The messages that the reader was sent, and hasn't since been shown to be gone.
  known: Map<Int, Int> = Map(),
  // The highest number that the reader has been at, which the feed believes has been posted.
  farthest_position: Int = 0,
  // The numbers up to that one that a bounded request went through before they were posted.
  fetched_early: Set<Int> = Set(),
  pages: List<Page<Int, Int>> = [],
  // The reader's own feed has all of the pages but those that are delayed.
  feed: Feed<Int, Int> = Feed.new(),
  delayed: List<Page<Int, Int>> = [],
  is_next_delayed: Bool = false,
}

fn edge_after(number: Int?) -> Edge<Int> {
  if number is some(key) { :after(key) } else { :end }
}

fn Scroll.window(self) -> Range<Int> {
  from: Edge<Int> = if @after is some(number) { :after(number) } else { :start }
  Range { from, to: edge_after(@through) }
}

fn Conversation.apply(edit self, event: Event) {
  match event {
    :post => {
      @posted_count += 1
      @messages[@posted_count] = 0
    }
    :rewrite(number) => @rewrite(number)
    :rewrite_last => @rewrite(@last_number())
    :delete(number) => _ = @messages.swap_remove(number)
    :delete_last => _ = @messages.swap_remove(@last_number())
    :fetch_latest(limit) => @fetch(Query { after: 0, through: none, direction: :descending, limit })
    :fetch(query) => @fetch(query)
    :follow(scroll) => @follow(scroll)
    :refresh(refresh) =>
      @follow(refresh.scroll, refresh.include_end, at(@pages.size - refresh.fresh_count))
    :poll(limit) => @follow(Scroll { position: none, after: none, through: none, count: 1, limit })
    :delay_next_answer => @is_next_delayed = true
    :receive_delayed(number) => if not @delayed.is_empty() {
      @receive(@delayed.remove(number % @delayed.size))
    }
    :restart => @feed = Feed.of(@feed.to_pages())
  }
}

fn Conversation.last_number(self) -> Int { @messages.keys().max() else 0 }

fn Conversation.rewrite(edit self, number: Int) {
  if @messages.has(number) { @messages.increment(number) }
}

fn Conversation.fetch(edit self, query: Query) {
  // A reader only has the numbers of messages that have been posted.
  after = min(query.after, @posted_count)
  through = query.through.map(number => number.clamp(after, @posted_count))
  range = Range { from: :after(after), to: edge_after(through) }
  @send(Request { range, direction: query.direction }, query.limit)
}

// Returns the number of requests that it sent.
fn Conversation.follow(
  edit self,
  scroll: Scroll,
  include_end: Bool = true,
  cutoff: Moment? = none,
) -> ignorable Int {
  if scroll.position is some(number) { @farthest_position = max(@farthest_position, number) }
  position = edge_after(scroll.position)
  requests = @feed.next_requests(position, scroll.count, scroll.window(), include_end, cutoff)
  for request in requests { @send(request, scroll.limit) }
  requests.size
}

fn Conversation.send(edit self, request: Request<Int>, limit: Limit) {
  // The source goes through the numbers, until it has filled a page and has more to come.
  highest = if request.range.to is :end { @posted_count } else { max(@posted_count, max_number) }
  var numbers = List.filled_by(highest, index => index + 1).filter(key => request.range.has(key))
  if request.direction == :descending { numbers.reverse() }
  has_more = numbers.count(key => @messages.has(key)) > limit
  var items = List<Item<Int, Int>>()
  for key in numbers {
    if has_more and items.size == limit { break }
    if @posted_count < key <= @farthest_position { @fetched_early.add(key) }
    if @messages.get(key) is some(value) {
      items.push(Item { key, value })
      @known[key] = value
    } else {
      _ = @known.swap_remove(key)
    }
  }

  page = request.page(items, at(@pages.size), has_more, can_grow: true)
  @pages.push(page)
  if replace(edit @is_next_delayed, false) { @delayed.push(page) } else { @receive(page) }
}

// However late an answer is, it takes nothing from a message that's still in the conversation.
fn Conversation.receive(edit self, take page: Page<Int, Int>) {
  before = copy @feed
  expect not @feed.add(page).any(removed => @messages.has(removed))
  for key, _ in @messages {
    if before.get(key) is some(shown) { expect @feed.get(key) is some(edits) and edits >= shown }
  }
}

// Whatever the reader hasn't been sent is in a hole, and so is the next message. No window changes
// that, but a reading position above the newest message does.
fn Conversation.expect_right(self, feed: Feed<Int, Int>) {
  for key in 1..=@posted_count {
    expect (feed.status(key) == :present) == @known.has(key)
    expect feed.get(key) == @known.get(key)
  }

  for key in @messages.keys() + [@posted_count + 1] {
    if @known.has(key) { continue }
    expect feed.status(key) == if @fetched_early.has(key) { :absent } else { :unknown }
  }
}

test "every edit and deletion that an answer showed is noticed, and no message is lost" (
  events: List<Event>,
  seed: u64,
) {
  var conversation = Conversation {}, rng = random.new(seed)
  for _ in 0..each(0, max_number) { conversation.apply(:post) }
  for event in events {
    conversation.apply(event)
    rng.shuffle(edit conversation.pages)
    conversation.expect_right(combined(conversation.pages))
    if conversation.delayed.is_empty() { conversation.expect_right(conversation.feed) }
  }
}

test "a reader who follows the requests gets every message" (
  events: List<Event>,
  position: Number?,
  limit: Limit,
) {
  // Every number that an event can name is posted first, so none is fetched early.
  var conversation = Conversation {}
  for _ in 0..max_number { conversation.apply(:post) }
  for event in events {
    conversation.apply(event)
    conversation.apply(:post)
  }

  conversation.is_next_delayed = false
  conversation.apply(:poll(limit))
  window = Range { from: :start, to: :after(conversation.posted_count) }
  var request_count = 0
  while conversation.feed.next_requests(edge_after(position), window: window) is [request] {
    conversation.send(request, limit)
    request_count += 1
    expect request_count <= conversation.posted_count + 1
  }

  while conversation.delayed.pop() is some(page) { conversation.receive(page) }
  expect conversation.messages.all((key, _) => conversation.feed.status(key) == :present)
  expect conversation.feed.holes() == [Range { from: window.to, to: :end }]
}

test "without the poll, following the requests ends, even while people keep posting" (
  events: List<Event>,
  scroll: Scroll,
) {
  var conversation = Conversation {}
  for _ in 0..each(0, max_number) { conversation.apply(:post) }
  for event in events { conversation.apply(event) }
  conversation.is_next_delayed = false

  // Each answer fills a number that has been posted or named by now, or else the hole below 1.
  var requests_left = max(conversation.posted_count, max_number) + 1
  loop {
    sent_count = conversation.follow(scroll, include_end: false)
    if sent_count == 0 { break }
    requests_left -= sent_count
    expect requests_left >= 0
    conversation.apply(:post)
  }

  conversation.expect_right(combined(conversation.pages))
}

test "refreshing ends while people keep posting, and shows each earlier edit and deletion" (
  events: List<Event>,
  scroll: Scroll,
) {
  var conversation = Conversation {}
  for _ in 0..each(0, max_number) { conversation.apply(:post) }
  for event in events { conversation.apply(event) }
  conversation.is_next_delayed = false

  cutoff = at(conversation.pages.size)
  held = List.filled_by(conversation.posted_count, index => index + 1).filter(key => {
    scroll.window().has(key) and conversation.feed.status(key) != :unknown
  })

  // Each answer refreshes a number that has been posted or named by now, or else those below 1.
  var requests_left = max(conversation.posted_count, max_number) + 1
  loop {
    sent_count = conversation.follow(scroll, include_end: false, cutoff: cutoff)
    if sent_count == 0 { break }
    requests_left -= sent_count
    expect requests_left >= 0
    conversation.apply(:post)
  }

  expect conversation.feed.stale_ranges(cutoff, scroll.window()).is_empty()
  for key in held {
    expect conversation.feed.get(key) == conversation.messages.get(key)
  }

  conversation.expect_right(combined(conversation.pages))
}
