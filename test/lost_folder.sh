#!/bin/sh
# The live folder is lost and repaired, and then a route is cancelled through links in the store.
set -eu
. "$(dirname "$0")/helpers.sh"

expect_output() { printf '%s\n' "$@" | diff - out; }

header=sailing,boat,date,from,departs,to,arrives
mkdir -p e/sailings s/generations/000001
echo mine > s/generations/000001/notes.txt
printf '%s\n' boat,starts_at Kittiwake,Oban 'Storm Petrel,Oban' > e/fleet.csv
printf '%s\n' "$header" M1,Kittiwake,2027-03-01,Oban,07:30,Craignure,08:20 \
  M4,Kittiwake,2027-03-01,Craignure,17:00,Oban,17:50 > e/sailings/mull.csv
cp -R e d
printf '%s\n' "$header" 'B1,Storm Petrel,2027-03-01,Oban,21:30,Castlebay,02:15+1' > d/sailings/barra.csv

expect_exit 0 "$PROGRAM" publish s d
expect_output 'published 000002: 3 sailings, 2 boats'
expect_exit 0 "$PROGRAM" read s rm -rf '{timetable}'
expect_exit 0 "$PROGRAM" cleanup s
diff /dev/null out
expect_exit 0 "$PROGRAM" publish s d
expect_output 'published 000003-after-000002: 3 sailings, 2 boats'
expect_exit 0 "$PROGRAM" cleanup s
diff /dev/null out
expect_exit 0 "$PROGRAM" read s cat s/generations/000001/notes.txt
expect_output mine

printf '%s\n' 'cancelled B1, Oban to Castlebay: 2027-03-01 21:30-02:15+1, Storm Petrel' \
  '1 cancelled, 0 changed, 0 added, 2 unchanged' > ok.txt
ln -s ../e s/inbox
ln -s ../ok.txt s/ok
expect_exit 0 "$PROGRAM" changes s s/inbox
diff ok.txt out
expect_exit 0 "$PROGRAM" publish s s/inbox --approved s/ok
expect_output 'published 000004-after-000003: 2 sailings, 2 boats'
