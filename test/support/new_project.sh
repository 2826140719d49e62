# For a script that uses the package as a newcomer would. Sourcing this from the package's folder
# makes a new project, adds the package to it, and leaves the script there.
set -eu

package=$PWD
scratch=$(mktemp -d)
trap 'rm -rf "$scratch"' EXIT
trap 'exit 1' HUP INT TERM

# A newcomer's machine has none of the proofs that this one has found.
export STET_CACHE="$scratch/cache"

# A script goes on after a failure, to report them all, and ends with `exit $status`.
status=0

# expect_success NAME COMMAND...
expect_success() {
  name=$1
  shift
  "$@" > "$scratch/log" 2>&1 || {
    echo "FAILED: $name (exit $?)"
    cat "$scratch/log"
    status=1
  }
}

# Forgets what earlier releases proved, so that the next has to find every proof for itself.
forget_proofs() {
  rm -rf "$STET_CACHE" proofs out
}

# Releases src/main.stet, and compares what the released program prints with the given lines.
release_prints() {
  stet release && out/main > "$scratch/output" && printf '%s\n' "$@" | diff - "$scratch/output"
}

# Sets `key_type` to a kind of key, and `key` to an expression that makes one from the number n.
# Besides those here, a kind may be a record with one field, such as list-of-int or array-of-text.
# Those can nest, so each record's name has its kind's length. A kind such as text+int is a pair.
choose_key() {
  case $1 in
    int) key_type='Int' key='n' ;;
    u64) key_type='u64' key='u64(n)' ;;
    text) key_type='Text' key='"{100 + n}"' ;;
    moment) key_type='Moment' key='Moment.from_ms(n)' ;;
    pair) key_type='(Moment, Int)' key='(Moment.from_ms(n), n)' ;;
    record) declare_key Serial 'shard: Int, serial: Int' 'shard: 0, serial: n' ;;
    texts) declare_key Texts 'a: [Text; 2], b: Text' 'a: ["", ""], b: "{100 + n}"' ;;
    mixed)
      declare_key Mixed \
        'a: List<Text>, b: [u64; 2], c: List<Moment>, d: Int, e: Text, f: List<Int>' \
        'a: [], b: [0, 0], c: [], d: n, e: "", f: []' ;;
    *+*)
      choose_key "${1%%+*}"
      set -- "$1" "$key_type" "$key"
      choose_key "${1#*+}"
      key_type="($2, $key_type)" key="($3, $key)" ;;
    list-of-*)
      choose_key "${1#list-of-}"
      declare_key "Path${#1}" "path: List<$key_type>" "path: [$key]" ;;
    array-of-*)
      choose_key "${1#array-of-}"
      declare_key "Path${#1}" "path: [$key_type; 3]" "path: [$key, $key, $key]" ;;
  esac
}

# declare_key NAME FIELDS VALUES
declare_key() {
  printf '\ndata %s { %s }\n%s is Ordered, patchwork.FeedKey\n' "$1" "$2" "$1"
  key_type=$1 key="$1 { $3 }"
}

# Prints the top of a program, for a kind of key and a kind of value. It defines the types Id and
# Post, and `id`, `item` and `page`, which make the feed's values from numbers. Those are `pub` so
# that a program needn't call them all.
preamble() {
  echo 'import feeds/patchwork'
  choose_key "$1"
  case $2 in
    int) post_type='type Post = Int' post='n' ;;
    text) post_type='type Post = Text' post='"post {n}"' ;;
    record) post_type='data Post { likes: Int, text: Text }' post='Post { likes: n, text: "hi" }' ;;
  esac

  printf '\n%s\n' "type Id = $key_type" "$post_type"
  cat <<END

type Feed = patchwork.Feed<Id, Post>
type Item = patchwork.Item<Id, Post>
type Page = patchwork.Page<Id, Post>

pub fn id(n: Int) -> Id { $key }

pub fn item(n: Int) -> Item { Item { key: id(n), value: $post } }

pub fn page(take from: patchwork.Edge<Id>, last: Int, listed: [Int]) -> Page {
  range = patchwork.Range { from, to: :after(id(last)) }
  Page { range, fetched_at: Clock.now(), items: listed.map(n => item(n)) }
}

END
}

stet new "$scratch/app" tool > /dev/null
cd "$scratch/app"
rm src/* test/*
expect_success 'adding the package' stet add "$package" feeds/patchwork
