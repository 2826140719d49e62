#!/bin/sh
# Releases all the calls, and a program that relies on all their claims, with a record that has a
# list or an array of each kind of key that README.md lists, and with some that have more fields.
# Each starts with an empty cache. Run it from the package's folder after any change to a proof.
status=0
for kind in int u64 text moment pair record; do
  test/all_calls.sh "list-of-$kind/text" || status=1
  test/all_calls.sh "array-of-$kind/text" || status=1
  test/every_claim.sh "list-of-$kind/text" "array-of-$kind/text" || status=1
done

for kind in list-of-array-of-int list-of-list-of-text texts mixed; do
  test/all_calls.sh "$kind/text" || status=1
  test/every_claim.sh "$kind/text" || status=1
done

for kind in list-of-int list-of-text array-of-int mixed; do
  test/own_claims.sh "$kind" || status=1
done

exit $status
