#!/bin/sh
# A rollback is undone by publishing the generation that it withdrew.
set -eu
. "$(dirname "$0")/helpers.sh"

write_timetable d
write d/sailings/barra.csv "$header" "$b1" 'B2,Storm Petrel,2027-03-02,Castlebay,02:15,Oban,07:00'
expect_exit 0 "$PROGRAM" publish s d
expect_exit 0 "$PROGRAM" publish s d
expect_output 'published 000002-after-000001: 4 sailings, 2 boats'
expect_exit 0 "$PROGRAM" rollback s
expect_output 'rolled back to 000001'
expect_exit 0 "$PROGRAM" status s
expect_output '000001 live' '000002-after-000001 newest'

expect_exit 0 "$PROGRAM" publish s s/generations/000002-after-000001
expect_output 'published 000003-after-000001: 4 sailings, 2 boats'
expect_exit 0 "$PROGRAM" cleanup s
expect_output 'removed 000002-after-000001'
