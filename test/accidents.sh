#!/bin/sh
# The scheduler's backup, a deleted route and a spreadsheet's empty rows, as they were reported.
set -eu
. "$(dirname "$0")/helpers.sh"

write_timetable d
write_timetable backup
rm backup/sailings/barra.csv
mkdir -p s/generations
cp -R backup s/generations/20270106

expect_exit 0 "$PROGRAM" publish s d
expect_output 'published 000001: 3 sailings, 2 boats'
expect_exit 0 "$PROGRAM" read s rm -f '{timetable}/sailings/barra.csv'
expect_exit 0 "$PROGRAM" publish s d
expect_output 'published 000002-after-000001: 3 sailings, 2 boats'
expect_exit 1 "$PROGRAM" rollback s
expect_text err 'sailings/barra.csv is missing'
diff /dev/null out
expect_exit 0 "$PROGRAM" cleanup s
expect_output
expect_exit 0 "$PROGRAM" status s
expect_output '000001 spare' '000002-after-000001 live'
diff -r backup s/generations/20270106

write d/fleet.csv boat,starts_at Kittiwake,Oban , 'Storm Petrel,Oban'
write d/sailings/barra.csv "$header" "$b1" ,,,,,, ,,,,,,
write d/sailings/mull.csv "$header" "$m1" ' , , , , , , ' "$m4"
expect_exit 0 "$PROGRAM" check d
expect_output 'the timetable is sound: 3 sailings, 2 boats'
expect_exit 0 "$PROGRAM" publish s d
diff -r d s/current

write d/sailings/mull.csv "$header,note" "$m1," ,,,,,,, ',,,,,,,ask the harbour master' "$m4,"
expect_exit 1 "$PROGRAM" check d
expect_text err 'sailings/mull.csv:4'
