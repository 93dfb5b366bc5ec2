#!/bin/bash
# Cleanup, with real readers that it has to leave alone and name.
set -eu
. "$(dirname "$0")/helpers.sh"
trap 'kill $(jobs -p) ${stray:-} 2> /dev/null || true' EXIT

publish() { expect_exit 0 "$PROGRAM" publish store "$project/sample"; }
is_sleeping() { [ -s "$1" ] && [ "$(cat "/proc/$(cat "$1")/comm")" = sleep ]; }

# The first generation has a reader, and the second a process that a reader has left behind.
publish
"$PROGRAM" read store sh -c 'echo $$ > sign; exec sleep 60' &
wrapper=$!
eventually is_sleeping sign
publish
"$PROGRAM" read store sh -c 'sleep 60 & echo $! > stray'
stray=$(cat stray)
eventually is_sleeping stray
for _ in 3 4 5 6; do publish; done

expect_exit 0 "$PROGRAM" cleanup store
grep '^kept 000001, held by ' out > first
expect_text first "$wrapper ($(cat "/proc/$wrapper/comm"))"
expect_text first "$(cat sign) (sleep)"
printf '%s\n' "kept 000002-after-000001, held by $stray (sleep)" 'removed 000003-after-000002' > rest
tail -n +2 out | diff rest -
diff -r "$project/sample" store/generations/000001

expect_exit 0 "$PROGRAM" status store
expect_text out "000002-after-000001 old, held by $stray (sleep)"

kill "$wrapper"
expect_exit 143 wait "$wrapper"
expect_exit 0 "$PROGRAM" cleanup store
expect_text out 'removed 000001'
expect_text out 'kept 000002-after-000001'

timeout 20 "$PROGRAM" cleanup store --wait > waiting &
cleaner=$!
eventually grep -q "$stray (sleep)" waiting
kill "$stray"
stray=
expect_exit 0 wait "$cleaner"
expect_text waiting 'removed 000002-after-000001'

# Whatever a command does to the lock that it inherited, it keeps its timetable while it runs.
cat > careless <<'END'
eval "$1"
for _ in 1 2 3; do "$PROGRAM" publish store "$2"; done
"$PROGRAM" cleanup store
diff -r "$2" "$FERRY_TIMETABLE"
END
for slip in \
  'flock --unlock 10' \
  'flock --exclusive --nonblock 10; flock --unlock 10' \
  'for fd in $(ls /proc/$$/fd); do flock --unlock "$fd"; done' \
  'exec 10<&-'; do
  name=$(basename "$(readlink store/current)")
  expect_exit 0 "$PROGRAM" read store bash careless "$slip" "$project/sample"
  expect_text out "kept $name, held by "
done
