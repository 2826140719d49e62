#!/bin/sh
# A release proves just those of the package's claims that the program relies on, and for its own
# types, so a proof that passes in the package may be lost there. This releases a program that
# relies on every claim of the public calls, once for each argument. An argument is a kind of key
# and a kind of value. Without any, it tries int/record.
. test/support/new_project.sh

# Prints FILE:LINE for each claim of a public call. A Coverage is `pub` only to the other modules.
public_claims() {
  (cd "$package" && awk '/^[a-z]/ { is_public = /^pub fn / && !/ Coverage\./ }
    is_public && /^  claim / { print FILENAME ":" FNR }' src/*.stet)
}

# Prints the same for each of the package's claims that the program's own proofs use.
used_claims() {
  stet prove --json --proofs | grep -o '"claim_at":{[^}]*}' |
    sed -n 's|.*feeds.patchwork/\(.*\)","line":\([0-9]*\)}|\1:\2|p'
}

# If this lists a claim, repeat it in support/repeated_claims.txt.
no_claim_is_left_out() {
  public_claims > "$scratch/public" && [ -s "$scratch/public" ] &&
    used_claims > "$scratch/used" && ! grep -vxFf "$scratch/used" "$scratch/public"
}

for kinds in ${*:-int/record}; do
  forget_proofs
  preamble "${kinds%/*}" "${kinds#*/}" > src/main.stet
  cat "$package/test/support/repeated_claims.txt" >> src/main.stet
  expect_success "repeating the package's claims, with $kinds" release_prints done
  if [ -x out/main ]; then
    expect_success "relying on every claim of the public calls, with $kinds" no_claim_is_left_out
  fi
done

exit $status
