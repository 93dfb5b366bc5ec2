#!/bin/sh
# Takes the sample timetable through each command of the built program.
set -eu
. "$(dirname "$0")/helpers.sh"

expect_exit 0 "$PROGRAM" --help
expect_text out usage

cp -R "$project/sample" drop
expect_exit 0 "$PROGRAM" check drop
expect_text out '10 sailings, 3 boats'

cp -R drop bad
echo 'B9,Storm Petrel,2027-03-02,Castlebay,01:00,Oban,05:45' >> bad/sailings/barra.csv
expect_exit 1 "$PROGRAM" check bad
expect_text err 'Storm Petrel is in two places at once: B1'

# Opening a pipe would hang.
cp -R drop piped
mkfifo piped/sailings/pipe.csv
expect_exit 1 "$PROGRAM" check piped

expect_exit 0 "$PROGRAM" publish store drop
[ "$(readlink store/current)" = generations/000001 ] || fail "the link is wrong"
diff -r drop store/current
expect_exit 1 "$PROGRAM" publish store bad
diff -r drop store/current

# A generation can be published again, from inside the store.
expect_exit 0 "$PROGRAM" publish store store/current
diff -r drop store/current

expect_exit 0 "$PROGRAM" rollback store
[ "$(readlink store/current)" = generations/000001 ] || fail "the rollback didn't move the link"
expect_exit 1 "$PROGRAM" rollback store

# A store that's copied and moved still knows what was published, whatever its files are called.
odd=$(printf 'caf\351\n.txt')
echo 'Closed.' > "drop/$odd"
for _ in 1 2; do expect_exit 0 "$PROGRAM" publish store drop; done
for name in sound damaged; do cp -R store copy && mv copy "$name"; done
expect_exit 0 "$PROGRAM" rollback sound
diff -r drop sound/current

target=damaged/generations/000003-after-000001
sed -i 's/21:30/21:35/' "$target/sailings/barra.csv"
mkfifo "$target/pipe"
expect_exit 1 "$PROGRAM" rollback damaged
printf 'ferry: %s\n' 'sailings/barra.csv has changed' 'pipe was added' 'the timetable was turned away' | diff - err
[ "$(readlink damaged/current)" = generations/000004-after-000003 ] || fail "the link has moved"
