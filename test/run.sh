#!/bin/sh
# Takes the sample timetable through each command of the built program.
set -eu
. "$(dirname "$0")/helpers.sh"

expect_exit 0 "$PROGRAM" --help
expect_text out usage

cp -R "$project/sample" drop
expect_exit 0 "$PROGRAM" check drop
expect_text out '10 sailings, 3 boats'

cp -R drop bad
echo 'B9,Storm Petrel,2027-03-02,Castlebay,01:00,Oban,05:45' >> bad/sailings/barra.csv
expect_exit 1 "$PROGRAM" check bad
expect_text err 'Storm Petrel is in two places at once: B1'

# Opening a pipe would hang.
cp -R drop piped
mkfifo piped/sailings/pipe.csv
expect_exit 1 "$PROGRAM" check piped

expect_exit 0 "$PROGRAM" publish store drop
[ "$(readlink store/current)" = generations/000001 ] || fail "the link is wrong"
diff -r drop store/current
expect_exit 1 "$PROGRAM" publish store bad
diff -r drop store/current

# A generation can be published again, from inside the store.
expect_exit 0 "$PROGRAM" publish store store/current
diff -r drop store/current

expect_exit 0 "$PROGRAM" rollback store
[ "$(readlink store/current)" = generations/000001 ] || fail "the rollback didn't move the link"
expect_exit 1 "$PROGRAM" rollback store
