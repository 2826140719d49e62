#!/bin/sh
# Runs the scripts that try one kind of key with each of the kinds that README.md lists. Run it from
# the package's folder.
set -e

for script in test/any_program.sh test/own_claims.sh; do
  "$script" int u64 text moment pair record
done
