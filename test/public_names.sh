#!/bin/sh
# Whatever patchwork.stet offers, programs may come to rely on. So it offers just FeedKey and the
# types that the public calls take, return or fail with, and their parts.
set -eu

expected='Direction Edge Feed FeedKey Item NoProgress Page PageError Range Request Row Status'
offered=$(sed -nE '/^pub module/d; s/^pub ([a-z]+ )+([A-Za-z_]+).*/\2/p' patchwork.stet |
  LC_ALL=C sort | xargs)

[ "$offered" = "$expected" ] || {
  printf 'FAILED: the package offers\n  %s\nand not\n  %s\n' "$offered" "$expected"
  exit 1
}
