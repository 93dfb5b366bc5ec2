#!/bin/bash
# The wrapper, with real commands, locks and signals.
set -eu
. "$(dirname "$0")/helpers.sh"

mkdir 'my store'
ln -s 'my store' store
expect_exit 125 "$PROGRAM" read store true
expect_text err 'nothing has been published'

expect_exit 0 "$PROGRAM" publish store "$project/sample"
live="$(pwd -P)/my store/generations/000001"

# The command gets the real path, and its own options, input, descriptors and exit code.
expect_exit 0 "$PROGRAM" read store printf '%s\n' '{timetable}' --help '-f={timetable}/fleet.csv'
expect_output "$live" --help "-f=$live/fleet.csv"
echo ahoy | expect_exit 7 "$PROGRAM" read store sh -c 'cat - "$0"; echo "$FERRY_TIMETABLE"; exit 7' <(echo there)
expect_output ahoy there "$live"
expect_exit 143 "$PROGRAM" read store sh -c 'kill $$'
expect_exit 0 "$PROGRAM" read store -- true
expect_exit 125 "$PROGRAM" read store
expect_exit 127 "$PROGRAM" read store no-such-program
expect_exit 126 "$PROGRAM" read store '{timetable}/fleet.csv'
echo true > bare && chmod +x bare
expect_exit 126 "$PROGRAM" read store ./bare
expect_text err 'no #! line'

# The lock is a shared one, and lasts even if the command closes its own copy.
expect_exit 0 "$PROGRAM" read store "$PROGRAM" read store true
expect_exit 1 "$PROGRAM" read store bash -c 'exec 10<&-; flock --nonblock "$FERRY_TIMETABLE" true'
is_free "$live" || fail "the lock outlived its reader"

# A command can't shut other readers out by making its own lock exclusive.
expect_exit 1 "$PROGRAM" read store flock --exclusive --nonblock 10

# It lasts for a process that the command leaves behind.
expect_exit 0 "$PROGRAM" read store sh -c 'exec 3< /dev/null; sleep 60 & echo $!'
is_free "$live" && fail "the process that was left behind isn't covered"
kill "$(cat out)"
eventually is_free "$live"

# A signal is passed on, and the command is still pinned while it winds down.
cat > patient <<'END'
trap 'flock --nonblock "$FERRY_TIMETABLE" true || exit 9; exit 1' TERM USR1
touch started
for _ in $(seq 400); do sleep 0.05; done
END
for signal in TERM USR1; do
  rm -f started
  "$PROGRAM" read store sh patient &
  eventually test -e started
  kill -s "$signal" $!
  expect_exit 9 wait $!
done

# Ctrl-C at a terminal reaches the command once.
cat > counter.py <<'END'
import signal, time
seen = []
signal.signal(signal.SIGINT, lambda *_: seen.append(1))
print("ready", flush=True)
deadline = time.time() + 20
while not seen and time.time() < deadline:
    time.sleep(0.01)
time.sleep(0.3)
raise SystemExit(10 + len(seen))
END
expect_exit 11 python3 - <<'END'
import os, pty
pid, terminal = pty.fork()
if pid == 0:
    os.execl(os.environ["PROGRAM"], "ferry", "read", "store", "python3", "counter.py")
os.read(terminal, 100)
os.write(terminal, b"\x03")
raise SystemExit(os.waitstatus_to_exitcode(os.waitpid(pid, 0)[1]))
END

# A killed wrapper leaves no stale lock.
rm started
"$PROGRAM" read store sh patient &
eventually test -e started
kill -s KILL $!
eventually is_free "$live"

# A link that leads nowhere is an error, and not a reason to try forever.
rm -rf "$live"
expect_exit 125 "$PROGRAM" read store true
