# What the scripts share. Each runs in an empty folder, with the built program in $PROGRAM.
project=$(cd "$(dirname "$0")/.." && pwd)

fail() {
  echo "$*" >&2
  exit 1
}

# Runs a command, saves what it prints in the files out and err, and checks its exit code.
expect_exit() {
  expected_code=$1
  shift
  code=0
  "$@" > out 2> err || code=$?
  [ "$code" = "$expected_code" ] || fail "$*: exit code $code, not $expected_code: $(cat err)"
}

# Checks that the last command printed just these lines, and no errors.
expect_output() {
  for line; do printf '%s\n' "$line"; done | diff - out
  diff /dev/null err
}

expect_text() {
  grep -qF -- "$2" "$1" || fail "expected '$2' in $1, but got: $(cat "$1")"
}

# Waits for up to 20 seconds until a command succeeds.
eventually() {
  tries=0
  until "$@"; do
    tries=$((tries + 1))
    [ "$tries" -lt 400 ] || fail "never succeeded: $*"
    sleep 0.05
  done
}

is_free() { flock --nonblock "$1" true; }

# Writes these lines to a file, and makes its folder if need be.
write() {
  file=$1
  shift
  mkdir -p "$(dirname "$file")"
  printf '%s\n' "$@" > "$file"
}

header=sailing,boat,date,from,departs,to,arrives
b1='B1,Storm Petrel,2027-03-01,Oban,21:30,Castlebay,02:15+1'
m1=M1,Kittiwake,2027-03-01,Oban,07:30,Craignure,08:20
m4=M4,Kittiwake,2027-03-01,Craignure,17:00,Oban,17:50

# Writes a sound timetable of those three sailings in this folder.
write_timetable() {
  write "$1/fleet.csv" boat,starts_at Kittiwake,Oban 'Storm Petrel,Oban'
  write "$1/sailings/barra.csv" "$header" "$b1"
  write "$1/sailings/mull.csv" "$header" "$m1" "$m4"
}
