#!/bin/sh
# The live folder is lost and repaired, and then a route is cancelled through links in the store.
set -eu
. "$(dirname "$0")/helpers.sh"

write s/generations/000001/notes.txt mine
write_timetable d
write_timetable e
rm e/sailings/barra.csv

expect_exit 0 "$PROGRAM" publish s d
expect_output 'published 000002: 3 sailings, 2 boats'
expect_exit 0 "$PROGRAM" read s rm -rf '{timetable}'
expect_exit 0 "$PROGRAM" cleanup s
expect_output
expect_exit 0 "$PROGRAM" publish s d
expect_output 'published 000003-after-000002: 3 sailings, 2 boats'
expect_exit 0 "$PROGRAM" cleanup s
expect_output
expect_exit 0 "$PROGRAM" read s cat s/generations/000001/notes.txt
expect_output mine

write ok.txt 'cancelled B1, Oban to Castlebay: 2027-03-01 21:30-02:15+1, Storm Petrel' \
  '1 cancelled, 0 changed, 0 added, 2 unchanged'
ln -s ../e s/inbox
ln -s ../ok.txt s/ok
expect_exit 0 "$PROGRAM" changes s s/inbox
diff ok.txt out
expect_exit 0 "$PROGRAM" publish s s/inbox --approved s/ok
expect_output 'published 000004-after-000003: 2 sailings, 2 boats'
