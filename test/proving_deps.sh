#!/bin/sh
# Proves the package's claims in a new project. `stet add` doesn't copy proofs/found, so this fails
# for a claim that only `--thorough` can prove. Give such a claim a step or a lemma.
. test/support/new_project.sh

echo 'fn main() {}' > src/main.stet
expect_success "proving the package's claims" stet prove deps

exit $status
