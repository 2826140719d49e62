#!/bin/sh
# A `FeedKey` line has a release prove some of the package's claims again, for the program's own
# key. This releases all the calls with the kinds of key that are its arguments, or else with a
# list of Texts and an array of Ints.
. test/support/new_project.sh

for kind in ${*:-list-of-text array-of-int}; do expect_all_calls "$kind" text; done

exit $status
