#!/bin/sh
# Folders that the scheduler keeps among the generations.
set -eu
. "$(dirname "$0")/helpers.sh"

write_timetable d

# A backup that's named by its date is neither counted nor removed.
write_timetable backup
rm backup/sailings/barra.csv
mkdir -p s/generations
cp -R backup s/generations/20270106
expect_exit 0 "$PROGRAM" publish s d
expect_output 'published 000001: 3 sailings, 2 boats'
expect_exit 0 "$PROGRAM" publish s d
expect_output 'published 000002-after-000001: 3 sailings, 2 boats'
expect_exit 0 "$PROGRAM" cleanup s
expect_output
expect_exit 0 "$PROGRAM" status s
expect_output '000001 spare' '000002-after-000001 live'
diff -r backup s/generations/20270106

# One called 000001 is passed over, and outlasts a cleanup while the live folder is missing.
write t/generations/000001/notes.txt mine
expect_exit 0 "$PROGRAM" publish t d
expect_output 'published 000002: 3 sailings, 2 boats'
expect_exit 0 "$PROGRAM" read t rm -rf '{timetable}'
expect_exit 0 "$PROGRAM" cleanup t
expect_output
expect_exit 0 "$PROGRAM" publish t d
expect_output 'published 000003-after-000002: 3 sailings, 2 boats'
expect_exit 0 "$PROGRAM" cleanup t
expect_output
expect_exit 0 "$PROGRAM" read t cat t/generations/000001/notes.txt
expect_output mine
