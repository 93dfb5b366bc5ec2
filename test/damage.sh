#!/bin/sh
# A reader deletes a route from the live timetable. That can be repaired, but not rolled back to.
set -eu
. "$(dirname "$0")/helpers.sh"

write_timetable d
expect_exit 0 "$PROGRAM" publish s d
expect_output 'published 000001: 3 sailings, 2 boats'
expect_exit 0 "$PROGRAM" read s rm -f '{timetable}/sailings/barra.csv'
expect_exit 0 "$PROGRAM" publish s d
expect_output 'published 000002-after-000001: 3 sailings, 2 boats'

expect_exit 1 "$PROGRAM" rollback s
expect_text err 'sailings/barra.csv is missing'
diff /dev/null out

# The damaged generation keeps its role.
expect_exit 0 "$PROGRAM" cleanup s
expect_output
expect_exit 0 "$PROGRAM" status s
expect_output '000001 spare' '000002-after-000001 live'
