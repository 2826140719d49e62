#!/bin/sh
# Releases all the calls, each call alone and programs with claims of their own, with each kind of
# key that README.md lists. Run it from the package's folder after any change to a proof, since one
# that holds for Int keys may be lost for Texts.
set -e

test/all_calls.sh int/record u64/record text/record moment/record pair/record record/record
for script in test/each_call.sh test/own_claims.sh; do
  "$script" int u64 text moment pair record
done

test/caught_up.sh int/int int/record u64/text text/text moment/text pair/text record/text \
  list-of-int/text

test/every_claim.sh int/text int/int u64/text text/text moment/text pair/text record/text \
  int+int/record text+int/record moment+text/record
