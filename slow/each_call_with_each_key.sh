#!/bin/sh
# Releases each call alone with each kind of key. Run it from the package's folder.
exec test/any_program.sh int u64 text moment pair record
