#!/bin/sh
# The folder has editors' locks and backups in it, and is kept in git, as the scheduler described it.
set -eu
. "$(dirname "$0")/helpers.sh"

later_m4=M4,Kittiwake,2027-03-01,Craignure,17:30,Oban,18:20
lock=',scheduler,office,06.01.2027 09:00,;'

write_timetable d
write 'd/sailings/.~lock.mull.csv#' "$lock"
write 'd/sailings/~$mull.csv' scheduler
write d/sailings/.DS_Store Bud1
write d/sailings/mull.csv~ "$header" "$m1" "$later_m4"
expect_exit 0 "$PROGRAM" check d
expect_output 'the timetable is sound: 3 sailings, 2 boats'

write d/.git/config '[core]'
write d/fleet.csv~ boat
write d/sailings/winter~/mull.csv "$header" "$m1" "$m4"
write 'd/notices/cost~$.txt' 'Fares are as before.'
write d/notices/._cost.txt x
expect_exit 0 "$PROGRAM" publish s d
expect_output 'published 000001: 3 sailings, 2 boats'
expect_exit 0 "$PROGRAM" read s sh -c 'cd "$FERRY_TIMETABLE" && find . | LC_ALL=C sort'
expect_output . ./fleet.csv ./notices './notices/cost~$.txt' ./sailings ./sailings/barra.csv \
  ./sailings/mull.csv

march=.drafts/march
write_timetable $march
mv $march/sailings/mull.csv $march/sailings/mull.csv~
write $march/sailings/mull.csv "$header" "$m1" "$later_m4"
write "$march/sailings/.~lock.mull.csv#" "$lock"
expect_exit 0 "$PROGRAM" changes s $march
expect_output \
  'changed M4, Craignure to Oban: 2027-03-01 17:00-17:50, Kittiwake; now 17:30-18:20, Kittiwake' \
  '0 cancelled, 1 changed, 0 added, 2 unchanged'
cp out ok.txt
expect_exit 0 "$PROGRAM" publish s $march --approved ok.txt
expect_output 'published 000002-after-000001: 3 sailings, 2 boats'

write d/sailings/~mull.csv scheduler
expect_exit 1 "$PROGRAM" check d
expect_text err sailings/~mull.csv
diff /dev/null out
rm d/sailings/~mull.csv

write_timetable fresh
cd fresh
mv sailings/mull.csv sailings/mull.csv~
mkdir sailings/.old
mv sailings/barra.csv sailings/.old
expect_exit 1 "$PROGRAM" check .
expect_text err 'no sailings'
diff /dev/null out
cd ..

# Clutter may be a pipe or a link, or have a name that isn't UTF-8.
mkfifo d/sailings/.pipe d/.git/pipe
ln -s nowhere 'd/sailings/.#mull.csv'
write "d/sailings/$(printf 'caf\351~')" Closed.

# An editor keeps making and removing its files while the folder is published.
timeout 60 sh -c '
  until [ -e finished ]; do
    mkdir d/sailings/.tmp
    : > d/sailings/.tmp/draft
    echo more >> d/sailings/mull.csv~
    rm -r d/sailings/.tmp
  done' &
trap ': > finished; wait' EXIT
for _ in $(seq 30); do
  expect_exit 0 "$PROGRAM" publish s d --approve-all
  diff -r s/generations/000001 s/current
done
