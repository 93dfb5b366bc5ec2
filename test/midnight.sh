#!/bin/sh
# A boat that arrives after midnight may leave that port in the same minute, and no sooner.
set -eu
. "$(dirname "$0")/helpers.sh"

write_timetable d
write d/sailings/barra.csv "$header" "$b1" 'B2,Storm Petrel,2027-03-02,Castlebay,02:15,Oban,07:00'
expect_exit 0 "$PROGRAM" publish s d
expect_output 'published 000001: 4 sailings, 2 boats'

crossing='B1 (Oban to Castlebay, 2027-03-01 21:30-02:15+1, at sailings/barra.csv:2)'

write_timetable e
write e/sailings/barra.csv "$header" "$b1" 'B2,Storm Petrel,2027-03-02,Castlebay,02:14,Oban,07:00'
expect_exit 1 "$PROGRAM" publish s e --approve-all
back='B2 (Castlebay to Oban, 2027-03-02 02:14-07:00, at sailings/barra.csv:3)'
expect_text err "Storm Petrel is in two places at once: $crossing and $back"
diff /dev/null out

write e/sailings/barra.csv "$header" "$b1" 'B2,Storm Petrel,2027-03-02,Tiree,06:00,Oban,09:30'
expect_exit 1 "$PROGRAM" check e
back='B2 (Tiree to Oban, 2027-03-02 06:00-09:30, at sailings/barra.csv:3)'
expect_text err "Storm Petrel hasn't reached Tiree for $back: it is at Castlebay after $crossing"
diff /dev/null out
