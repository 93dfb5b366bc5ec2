#!/bin/bash
# A list of changes is made, read and handed back, as the scheduler described it.
set -eu
. "$(dirname "$0")/helpers.sh"

mkdir -p d/sailings e/sailings
cat > d/fleet.csv <<'END'
boat,starts_at
Kittiwake,Oban
Puffin,Fionnphort
Storm Petrel,Oban
END
cat > d/sailings/barra.csv <<'END'
sailing,boat,date,from,departs,to,arrives
B1,Storm Petrel,2027-03-01,Oban,21:30,Castlebay,02:15+1
B2,Storm Petrel,2027-03-02,Castlebay,09:05,Oban,13:50
END
cat > d/sailings/mull.csv <<'END'
sailing,boat,date,from,departs,to,arrives
M1,Kittiwake,2027-03-01,Oban,07:30,Craignure,08:20
M4,Kittiwake,2027-03-01,Craignure,17:00,Oban,17:50
M1,Kittiwake,2027-03-02,Oban,07:30,Craignure,08:20
M4,Kittiwake,2027-03-02,Craignure,17:00,Oban,17:50
C1,Kittiwake,2027-03-02,Oban,19:00,Oban,21:00
END
cat > d/sailings/iona.csv <<'END'
sailing,boat,date,from,departs,to,arrives
Shuttle,Puffin,2027-03-02,Fionnphort,09:00,Iona,09:10
Shuttle,Puffin,2027-03-02,Iona,09:30,Fionnphort,09:40
Shuttle,Puffin,2027-03-02,Fionnphort,10:00,Iona,10:10
Shuttle,Puffin,2027-03-02,Iona,10:30,Fionnphort,10:40
END
expect_exit 0 "$PROGRAM" publish s d
expect_output 'published 000001: 11 sailings, 3 boats'

cp d/fleet.csv e
cat > e/sailings/oban.csv <<'END'
sailing,boat,date,from,departs,to,arrives
M5,Kittiwake,2027-03-01,Oban,23:30+1,Craignure,00:20+2
M1,Kittiwake,2027-03-01,Oban,07:30,Craignure,08:20
M4,Kittiwake,2027-03-01,Craignure,17:30,Oban,18:20
M1,Kittiwake,2027-03-01,Oban,07:30+1,Craignure,08:20+1
M4,Kittiwake,2027-03-02,Craignure,17:00,Oban,17:50
C1,Storm Petrel,2027-03-02,Oban,19:00,Oban,21:00
END
cat > e/sailings/iona.csv <<'END'
sailing,boat,date,from,departs,to,arrives
Shuttle,Puffin,2027-03-02,Fionnphort,09:05,Iona,09:15
Shuttle,Puffin,2027-03-02,Iona,09:30,Fionnphort,09:40
Shuttle,Puffin,2027-03-02,Fionnphort,10:05,Iona,10:15
Shuttle,Puffin,2027-03-02,Iona,10:35,Fionnphort,10:45
END
expect_exit 0 "$PROGRAM" changes s e
expect_output \
  'changed M4, Craignure to Oban: 2027-03-01 17:00-17:50, Kittiwake; now 17:30-18:20, Kittiwake' \
  'cancelled B1, Oban to Castlebay: 2027-03-01 21:30-02:15+1, Storm Petrel' \
  'cancelled Shuttle, Fionnphort to Iona: 2027-03-02 09:00-09:10, Puffin' \
  'added Shuttle, Fionnphort to Iona: 2027-03-02 09:05-09:15, Puffin' \
  'cancelled B2, Castlebay to Oban: 2027-03-02 09:05-13:50, Storm Petrel' \
  'cancelled Shuttle, Fionnphort to Iona: 2027-03-02 10:00-10:10, Puffin' \
  'added Shuttle, Fionnphort to Iona: 2027-03-02 10:05-10:15, Puffin' \
  'changed Shuttle, Iona to Fionnphort: 2027-03-02 10:30-10:40, Puffin; now 10:35-10:45, Puffin' \
  'changed C1, Oban to Oban: 2027-03-02 19:00-21:00, Kittiwake; now 19:00-21:00, Storm Petrel' \
  'added M5, Oban to Craignure: 2027-03-02 23:30-00:20+1, Kittiwake' \
  '4 cancelled, 3 changed, 3 added, 4 unchanged'

expect_exit 1 "$PROGRAM" publish s e
diff /dev/null out
expect_text err 'cancelled B1, Oban to Castlebay: 2027-03-01 21:30-02:15+1, Storm Petrel'

expect_exit 0 "$PROGRAM" changes s e --from 2027-03-02
expect_output \
  'cancelled B1, Oban to Castlebay: 2027-03-01 21:30-02:15+1, Storm Petrel' \
  'cancelled Shuttle, Fionnphort to Iona: 2027-03-02 09:00-09:10, Puffin' \
  'added Shuttle, Fionnphort to Iona: 2027-03-02 09:05-09:15, Puffin' \
  'cancelled B2, Castlebay to Oban: 2027-03-02 09:05-13:50, Storm Petrel' \
  'cancelled Shuttle, Fionnphort to Iona: 2027-03-02 10:00-10:10, Puffin' \
  'added Shuttle, Fionnphort to Iona: 2027-03-02 10:05-10:15, Puffin' \
  'changed Shuttle, Iona to Fionnphort: 2027-03-02 10:30-10:40, Puffin; now 10:35-10:45, Puffin' \
  'changed C1, Oban to Oban: 2027-03-02 19:00-21:00, Kittiwake; now 19:00-21:00, Storm Petrel' \
  'added M5, Oban to Craignure: 2027-03-02 23:30-00:20+1, Kittiwake' \
  '4 cancelled, 2 changed, 3 added, 3 unchanged'

sed 's/$/\r/' > ok.txt <<'END'
4 cancelled, 2 changed, 3 added, 3 unchanged
changed C1, Oban to Oban: 2027-03-02 19:00-21:00, Kittiwake; now 19:00-21:00, Storm Petrel
changed Shuttle, Iona to Fionnphort: 2027-03-02 10:30-10:40, Puffin; now 10:35-10:45, Puffin
cancelled Shuttle, Fionnphort to Iona: 2027-03-02 10:00-10:10, Puffin
cancelled B2, Castlebay to Oban: 2027-03-02 09:05-13:50, Storm Petrel
cancelled Shuttle, Fionnphort to Iona: 2027-03-02 09:00-09:10, Puffin
cancelled B1, Oban to Castlebay: 2027-03-01 21:30-02:15+1, Storm Petrel
Agreed with the ticket office.
END
expect_exit 1 "$PROGRAM" publish s e --approved ok.txt
diff /dev/null out
expect_text err 'changed M4, Craignure to Oban: 2027-03-01 17:00-17:50, Kittiwake; now 17:30-18:20, Kittiwake'

expect_exit 0 "$PROGRAM" publish s e --approved ok.txt --from 2027-03-02
expect_output 'published 000002-after-000001: 10 sailings, 3 boats'

cat > e/sailings/extra.csv <<'END'
sailing,boat,date,from,departs,to,arrives
M6,Kittiwake,2027-03-03,Craignure,06:00,Oban,06:50
END
expect_exit 0 "$PROGRAM" publish s e
expect_output 'published 000003-after-000002: 11 sailings, 3 boats'

expect_exit 0 "$PROGRAM" publish s d --approve-all
expect_output 'published 000004-after-000003: 11 sailings, 3 boats'

# Options may come first, and the list may be anywhere, even behind a link or in a pipe.
"$PROGRAM" changes s e > s/list
ln -s s/list link
mkfifo pipe
timeout 20 cp s/list pipe &
for list in s/list link pipe /dev/stdin; do
  cat s/list | expect_exit 0 "$PROGRAM" publish --from 2027-03-01 --approved "$list" s e
  expect_exit 0 "$PROGRAM" rollback s
done
expect_exit 0 "$PROGRAM" publish s e --approved <("$PROGRAM" changes s e)
