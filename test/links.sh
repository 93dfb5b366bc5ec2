#!/bin/sh
# A folder or a list that's reached through a link in the store's own folder.
set -eu
. "$(dirname "$0")/helpers.sh"

cp -R "$project/sample" a
mkdir s
ln -s ../a s/inbox
expect_exit 0 "$PROGRAM" publish s s/inbox
diff -r a s/current
