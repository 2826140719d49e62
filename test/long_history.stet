// A reader adds a page for each poll, so a feed's history gets long even if the feed stays small.
// This checks that a page costs no more for having such a history behind it, and that the
// history can be loaded in any order, or replaced by the pages to save. Built by `stet build`, each
// way takes about a tenth of a second.
import patchwork { Edge, Feed, Item, Page, Range, Request, Row }
import random
import ./support/time_limit { in_time, is_right_in_time }

const page_count = 100_000
const page_size = 3
const drawn_count = 40

// That many pages take up to half a second under `stet test`, unless each visits those before it.
const cpu_limit = 5s

// The first few are what happens to the source, and the rest are what the reader fetches.
type Step = post | delete_last | keep_one_page | delete_all | poll | fetch_latest | fetch_first

type History {
  posted_count: Int = 0,
  keys: List<Int> = [],
  // Where the feed's last hole begins.
  top: Edge<Int> = :start,
  pages: List<Page<Int, Int>> = [],
}

fn History.apply(edit self, step: Step) {
  match step {
    :post => {
      @posted_count += 1
      @keys.push(@posted_count)
    }
    :delete_last => _ = @keys.pop()
    :keep_one_page => @keys = copy @keys.last_items(page_size)
    :delete_all => @keys.clear()
    :poll => @fetch(Request { range: Range { from: @top, to: :end }, direction: :ascending })
    :fetch_latest => @fetch(Request { range: Range.all(), direction: :descending })
    :fetch_first => @fetch(Request { range: Range.all(), direction: :ascending })
  }
}

// Each request runs to the end. An item's value is the number of the page that it came from.
fn History.fetch(edit self, request: Request<Int>) {
  found = @keys[@keys.partition_point(key => not request.range.has(key))..]
  answer = match request.direction {
    :ascending => found.first_items(page_size)
    :descending => found.last_items(page_size)
  }

  items = answer.map(key => Item { key, value: @pages.size })
  now = Moment.from_seconds(@pages.size)
  page = request.page(items, now, has_more: found.size > page_size, can_grow: true)
  if @top.precedes(page.range.to) { @top = page.range.to }
  @pages.push(page)
}

// The pages that come of repeating a routine, in the order that they were fetched.
fn pages_of(routine: [Step]) -> List<Page<Int, Int>> {
  var history = History {}
  while history.pages.size < page_count {
    for step in routine { history.apply(step) }
  }

  history.pages
}

// Each routine posts and fetches, with a few steps of any kind in between.
fn draw_routine(edit rng: random.Rng) -> List<Step> {
  var routine: List<Step> = [:post]
  for _ in 0..rng.below(5) { routine.push(Step.all[rng.below(Step.all.size)]) }
  routine + [[Step.poll, :fetch_latest, :fetch_first][rng.below(3)]]
}

type Order = oldest_first | newest_first | shuffled

fn Order.arrange(
  self,
  take pages: List<Page<Int, Int>>,
  edit rng: random.Rng,
) -> List<Page<Int, Int>> {
  match self {
    :oldest_first => {}
    :newest_first => pages.reverse()
    :shuffled => rng.shuffle(edit pages)
  }

  pages
}

fn add_in_turn(pages: [Page<Int, Int>]) -> Feed<Int, Int> {
  var feed = Feed<Int, Int>.new()
  for page in pages { feed.add(page) }
  feed
}

// What a reader gets when they open a feed.
data Opened { rows: List<Row<Int, Int>>, requests: List<Request<Int>> }

fn open(feed: Feed<Int, Int>) -> Opened {
  Opened { rows: feed.rows(), requests: feed.next_requests(:end) }
}

// Whether following a routine is quick, and rebuilding from its pages is too, with the same result.
fn is_quick(routine: [Step], edit rng: random.Rng) -> Bool {
  pages = pages_of(routine)
  live = in_time("adding {routine}", cpu_limit, () => open(add_in_turn(pages))) else return false
  is_saved = is_right_in_time("saving {routine}", cpu_limit, () => {
    open(Feed.of(add_in_turn(pages).to_pages())) == live
  })

  is_saved and Order.all.all(order => {
    saved = order.arrange(pages, edit rng)
    is_right_in_time("rebuilding {routine}, {order}", cpu_limit, () => open(Feed.of(saved)) == live)
  })
}

fn main() -> u8 {
  var routines: List<List<Step>> = [
    [:post, :poll],                              // A conversation that's read as it happens.
    [:post, :keep_one_page, :fetch_latest],      // A source that keeps only its latest few items.
    [:post, :poll, :delete_all, :fetch_latest],  // An inbox that's emptied as it's read.
  ]

  var rng = random.new(1)
  for _ in 0..drawn_count { routines.push_unique(draw_routine(edit rng)) }
  if routines.count(routine => not is_quick(routine, edit rng)) > 0 { 1 } else { 0 }
}
