#!/bin/sh
# Each command's exit code when its output can't be written.
set -eu
. "$(dirname "$0")/helpers.sh"

to_full_disk() { "$PROGRAM" "$@" > /dev/full; }
expect_live() { [ "$(readlink s/current)" = "generations/$1" ] || fail "$1 isn't live"; }

cp -R "$project/sample" a
expect_exit 0 "$PROGRAM" publish s a

expect_exit 0 to_full_disk publish s a
expect_live 000002-after-000001
expect_text err 'this line of output was lost: published 000002-after-000001: 10 sailings, 3 boats'
expect_exit 0 to_full_disk rollback s
expect_live 000001
expect_text err 'this line of output was lost: rolled back to 000001'

expect_exit 0 "$PROGRAM" publish s a
for command in 'check a' 'changes s a' 'status s' 'cleanup s'; do
  expect_exit 2 to_full_disk $command
done
[ ! -e s/generations/000002-after-000001 ] || fail "the cleanup wasn't done"

# This one has nothing to print.
expect_exit 0 to_full_disk cleanup s

all_to_full_disk() { "$PROGRAM" "$@" > /dev/full 2>&1; }
with_no_output() { "$PROGRAM" "$@" >&-; }

mkfifo pipe
to_closed_pipe() { "$PROGRAM" "$@" 3<> pipe > pipe 3<&-; }

for loss in all_to_full_disk with_no_output to_closed_pipe; do
  expect_exit 0 "$loss" publish s a
  expect_exit 0 "$loss" rollback s
  expect_live 000003-after-000001
  expect_exit 1 "$loss" publish s a/sailings
done
expect_exit 2 all_to_full_disk status s
expect_exit 141 to_closed_pipe status s
diff /dev/null err
