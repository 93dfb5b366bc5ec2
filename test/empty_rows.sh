#!/bin/sh
# The empty rows that a spreadsheet leaves are skipped, and published as they are.
set -eu
. "$(dirname "$0")/helpers.sh"

write_timetable d
expect_exit 0 "$PROGRAM" publish s d

write d/fleet.csv boat,starts_at Kittiwake,Oban , 'Storm Petrel,Oban'
write d/sailings/barra.csv "$header" "$b1" ,,,,,, ,,,,,,
write d/sailings/mull.csv "$header" "$m1" ' , , , , , , ' "$m4"
expect_exit 0 "$PROGRAM" check d
expect_output 'the timetable is sound: 3 sailings, 2 boats'
expect_exit 0 "$PROGRAM" publish s d
diff -r d s/current

write d/sailings/mull.csv "$header,note" "$m1," ,,,,,,, ',,,,,,,ask the harbour master' "$m4,"
expect_exit 1 "$PROGRAM" check d
expect_text err 'sailings/mull.csv:4'
