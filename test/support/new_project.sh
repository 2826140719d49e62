# For a script that uses the package as a newcomer would. Sourcing this from the package's folder
# makes a new project, adds the package to it, and leaves the script there.
set -eu

package=$PWD
scratch=$(mktemp -d)
trap 'rm -rf "$scratch"' EXIT
trap 'exit 1' HUP INT TERM

# A newcomer's machine has none of the proofs that this one has found.
export STET_CACHE="$scratch/cache"

# A script goes on after a failure, to report them all, and ends with `exit $status`.
status=0

# expect_success NAME COMMAND...
expect_success() {
  name=$1
  shift
  "$@" > "$scratch/log" 2>&1 || {
    echo "FAILED: $name (exit $?)"
    cat "$scratch/log"
    status=1
  }
}

# Releases src/main.stet, and compares what the released program prints with the given lines.
release_prints() {
  stet release && out/main > "$scratch/output" && printf '%s\n' "$@" | diff - "$scratch/output"
}

# Prints the top of a program, for a kind of key and a kind of value. It defines the types Id and
# Post, and `id`, `item` and `page`, which make the feed's values from numbers. Those are `pub` so
# that a program needn't call them all.
preamble() {
  echo 'import feeds/patchwork'
  case $1 in
    int) id_type='type Id = Int' id='n' ;;
    u64) id_type='type Id = u64' id='u64(n)' ;;
    text) id_type='type Id = Text' id='"{100 + n}"' ;;
    moment) id_type='type Id = Moment' id='Moment.from_ms(n)' ;;
    pair) id_type='type Id = (Moment, Int)' id='(Moment.from_ms(n), n)' ;;
    record) id_type='data Id { shard: Int, serial: Int }' id='Id { shard: 0, serial: n }' ;;
    list-of-int) id_type='data Id { path: List<Int> }' id='Id { path: [n] }' ;;
    list-of-text) id_type='data Id { path: List<Text> }' id='Id { path: ["{100 + n}"] }' ;;
    array-of-int) id_type='data Id { path: [Int; 3] }' id='Id { path: [n; 3] }' ;;
  esac

  case $2 in
    int) post_type='type Post = Int' post='n' ;;
    text) post_type='type Post = Text' post='"post {n}"' ;;
    record) post_type='data Post { likes: Int, text: Text }' post='Post { likes: n, text: "hi" }' ;;
  esac

  printf '\n%s\n' "$id_type" "$post_type"
  case $id_type in data*) printf '\nId is Ordered, patchwork.FeedKey\n' ;; esac
  cat <<END

type Feed = patchwork.Feed<Id, Post>
type Item = patchwork.Item<Id, Post>
type Page = patchwork.Page<Id, Post>

pub fn id(n: Int) -> Id { $id }

pub fn item(n: Int) -> Item { Item { key: id(n), value: $post } }

pub fn page(take from: patchwork.Edge<Id>, last: Int, listed: [Int]) -> Page {
  range = patchwork.Range { from, to: :after(id(last)) }
  Page { range, fetched_at: Clock.now(), items: listed.map(n => item(n)) }
}

END
}

# Releases a program that makes every call in README.md's table, for a kind of key and of value.
expect_all_calls() {
  preamble "$1" "$2" > src/main.stet
  cat >> src/main.stet <<'END'
fn main() {
  var feed = Feed.of([page(:start, 5, [1, 5])])
  for request in feed.next_requests(:end) {
    feed.add(request.page([item(40)], Moment.from_ms(7), has_more: false, can_grow: true))
  }

  Console.print("{Feed.new().item_count()} {feed.item_count()} {feed.deleted_keys().size}")
  Console.print("{feed.rows().size} {feed.holes().size} {feed.status(id(2)).name}")
  key = id(40)
  Console.print("{feed.get(key) == item(40).value} {feed.fetched_at(key) == Moment.from_ms(7)}")
  cutoff = Moment.from_ms(8)
  refreshes = feed.next_requests(:end, 9, include_end: false, cutoff: cutoff)
  Console.print("{feed.stale_ranges(cutoff).size} {refreshes.size}")
  Console.print("{Feed.of(feed.to_pages()).rows() == feed.rows()}")
  Console.print("{Feed.of(feed.to_pages(cutoff)).rows() == feed.rows()}")
}
END
  expect_success "all the calls, with $1 keys and $2 values" \
    release_prints '0 3 0' '4 1 absent' 'true true' '1 1' true true
}

stet new "$scratch/app" tool > /dev/null
cd "$scratch/app"
rm src/* test/*
expect_success 'adding the package' stet add "$package" feeds/patchwork
