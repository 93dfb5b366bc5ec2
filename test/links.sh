#!/bin/sh
# A folder or a list that's reached through a link in the store's own folder.
set -eu
. "$(dirname "$0")/helpers.sh"

cp -R "$project/sample" a
mkdir s
ln -s ../a s/inbox
expect_exit 0 "$PROGRAM" publish s s/inbox
diff -r a s/current

mkdir -p drops/2027
cp -R a drops/2027/b
rm drops/2027/b/sailings/barra.csv
cp -R a drops/2027/linked
ln -s ../../../a/fleet.csv drops/2027/linked/notice.txt
"$PROGRAM" changes s drops/2027/b > drops/2027/ok

mkdir s/links
ln -s ../drops s/drops
ln -s s/drops outside
for name in b linked ok nowhere; do
  ln -s "../drops/2027/$name" "s/$name"
  ln -s "$PWD/drops/2027/$name" "s/links/$name"
done
mv s untouched

# Prints each command's answer, with this path to drops/2027.
answers() {
  for command in \
    "changes s $1/b" "changes s $1/linked" "changes s $1/nowhere" \
    "publish s $1/b" "publish s $1/linked" "publish s $1/nowhere" \
    "publish s $1/b --approved $1/ok" "publish s a --approved $1/nowhere"; do
    rm -rf s
    cp -R untouched s
    { "$PROGRAM" $command 2>&1 || echo "exit code $?"; } | sed "s|$1/||"
    readlink s/current
  done
}

answers drops/2027 > expected
expect_text expected 'published 000002-after-000001: 8 sailings'
expect_text expected 'notice.txt is neither a plain file nor a folder'
for path in s s/links s/drops/2027 outside/2027 s/inbox/../drops/2027 "$PWD/s"; do
  answers "$path" | diff expected -
done

# A route is cancelled, with both the folder and its list behind such links.
write_timetable e
expect_exit 0 "$PROGRAM" publish u e
rm e/sailings/barra.csv
write ok.txt 'cancelled B1, Oban to Castlebay: 2027-03-01 21:30-02:15+1, Storm Petrel' \
  '1 cancelled, 0 changed, 0 added, 2 unchanged'
ln -s ../e u/inbox
ln -s ../ok.txt u/ok
expect_exit 0 "$PROGRAM" changes u u/inbox
diff ok.txt out
expect_exit 0 "$PROGRAM" publish u u/inbox --approved u/ok
expect_output 'published 000002-after-000001: 2 sailings, 2 boats'

# No link in a store leads a write out of it.
mkdir elsewhere t
ln -s ../elsewhere t/generations
expect_exit 2 "$PROGRAM" publish t a
rmdir elsewhere
