#!/bin/sh
# The folder has editors' locks and backups in it, and is kept in git, as the scheduler described it.
set -eu
. "$(dirname "$0")/helpers.sh"

write() {
  file=$1
  shift
  mkdir -p "$(dirname "$file")"
  printf '%s\n' "$@" > "$file"
}

expect_output() {
  printf '%s\n' "$@" | diff - out
  diff /dev/null err
}

write_fleet() { write "$1" boat,starts_at Kittiwake,Oban 'Storm Petrel,Oban'; }
write_barra() { write "$1" "$header" 'B1,Storm Petrel,2027-03-01,Oban,21:30,Castlebay,02:15+1'; }
write_mull() {
  write "$1" "$header" M1,Kittiwake,2027-03-01,Oban,07:30,Craignure,08:20 \
    "M4,Kittiwake,2027-03-01,Craignure,$2,Oban,$3"
}

header=sailing,boat,date,from,departs,to,arrives
lock=',scheduler,office,06.01.2027 09:00,;'

write_fleet d/fleet.csv
write_barra d/sailings/barra.csv
write_mull d/sailings/mull.csv 17:00 17:50
write 'd/sailings/.~lock.mull.csv#' "$lock"
write 'd/sailings/~$mull.csv' scheduler
write d/sailings/.DS_Store Bud1
write_mull d/sailings/mull.csv~ 17:30 18:20
expect_exit 0 "$PROGRAM" check d
expect_output 'the timetable is sound: 3 sailings, 2 boats'

write d/.git/config '[core]'
write d/fleet.csv~ boat
write_mull d/sailings/winter~/mull.csv 17:00 17:50
write 'd/notices/cost~$.txt' 'Fares are as before.'
write d/notices/._cost.txt x
expect_exit 0 "$PROGRAM" publish s d
expect_output 'published 000001: 3 sailings, 2 boats'
expect_exit 0 "$PROGRAM" read s sh -c 'cd "$FERRY_TIMETABLE" && find . | LC_ALL=C sort'
expect_output . ./fleet.csv ./notices './notices/cost~$.txt' ./sailings ./sailings/barra.csv \
  ./sailings/mull.csv

march=.drafts/march
write_fleet $march/fleet.csv
write_barra $march/sailings/barra.csv
write_mull $march/sailings/mull.csv 17:30 18:20
write_mull $march/sailings/mull.csv~ 17:00 17:50
write "$march/sailings/.~lock.mull.csv#" "$lock"
expect_exit 0 "$PROGRAM" changes s $march
expect_output \
  'changed M4, Craignure to Oban: 2027-03-01 17:00-17:50, Kittiwake; now 17:30-18:20, Kittiwake' \
  '0 cancelled, 1 changed, 0 added, 2 unchanged'
cp out ok.txt
expect_exit 0 "$PROGRAM" publish s $march --approved ok.txt
expect_output 'published 000002-after-000001: 3 sailings, 2 boats'

write d/sailings/~mull.csv scheduler
expect_exit 1 "$PROGRAM" check d
expect_text err sailings/~mull.csv
diff /dev/null out
rm d/sailings/~mull.csv

mkdir fresh
cd fresh
write_fleet fleet.csv
write_mull sailings/mull.csv~ 17:00 17:50
write_barra sailings/.old/barra.csv
expect_exit 1 "$PROGRAM" check .
expect_text err 'no sailings'
diff /dev/null out
cd ..

# Clutter may be a pipe or a link, or have a name that isn't UTF-8.
mkfifo d/sailings/.pipe d/.git/pipe
ln -s nowhere 'd/sailings/.#mull.csv'
write "d/sailings/$(printf 'caf\351~')" Closed.

# An editor keeps making and removing its files while the folder is published.
timeout 60 sh -c '
  until [ -e finished ]; do
    mkdir d/sailings/.tmp
    : > d/sailings/.tmp/draft
    echo more >> d/sailings/mull.csv~
    rm -r d/sailings/.tmp
  done' &
trap ': > finished; wait' EXIT
for _ in $(seq 30); do
  expect_exit 0 "$PROGRAM" publish s d --approve-all
  diff -r s/generations/000001 s/current
done
