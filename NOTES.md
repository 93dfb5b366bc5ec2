# Notes

## Rules that must always hold
1. A reader sees one whole timetable for as long as it runs, whatever is published, rolled back or cleaned up meanwhile.
2. If the publisher is killed, or the power fails, the live timetable is the old one or the new one, and never a part of either.
3. No timetable goes live that has a boat in two places at once, or leaving a port it never reached, before midnight or after it. It's turned away with its offending sailings named, and the live one stays as it was. A sound one is accepted, given the approval that it needs.
4. A folder with clutter gets the same answer, and publishes the same files, as that folder without it.
5. No publish cancels or changes a live sailing that counts without approval, even if another publish or a rollback came after the list was made. A publish that's killed before it goes live never changes what needs approval later, within README.md's limits.
6. A list that `changes` printed accounts exactly once for every sailing that counts, on either side. It always approves that same folder, against the same live timetable and date.
7. A rollback goes to the timetable that was live before this one was published, and never to one that was withdrawn or never went live. If that was published with a record, readers get exactly the files that were published, or the rollback is refused, within README.md's limits.
8. Cleanup never removes the live timetable, a spare, or one that somebody holds, nor changes whether one that it keeps counts as damaged. It removes the old ones that nobody holds, and names the processes that keep the rest.
9. A folder whose name is only a number, and that `ferry` didn't make, is never listed, removed or made live, within README.md's limits. Cleanup never changes which folders count as the scheduler's.
10. A store that was written before there were records, or that's copied whole or moved, publishes, reads, rolls back and cleans up.
11. A publish or a rollback never reports failure just because its output met a full disk.

## Other rules
**Judging a timetable**
- All of a timetable's times are on one clock that never goes back. A fleet that crosses a time zone, or sails in the hour that's repeated each autumn, has to write its times in one offset, such as UTC.
- Each timetable is judged alone, from the starting ports that it gives, wherever the last one left the boats.
- A boat may leave in the minute that it arrives, and a sailing may end where it began.
- A sailing has to arrive after it departs. An earlier time with no `+1` is refused, and isn't taken to mean the next day.
- Names of boats and ports have to match exactly, apart from spaces around them. Sailings' names needn't be unique.
- A timetable that has a link, a pipe or a device in it, or CSV that isn't UTF-8, is turned away, unless that's clutter.
- A tab isn't a space, so a row that has one isn't skipped as empty. Nor is a row with the wrong number of cells, or one above the header.
- Rows that can't be read are reported first, and boats are judged once there are none. An unsound folder is reported before anything about the live timetable.

**Publishing**
- Each publish makes a generation, even if nothing has changed.
- To undo a rollback, publish the withdrawn generation's folder. That fails if a cleanup gets to it first. An `.incoming` or `.old-` folder that a killed run has left can't be published.
- A folder that changes while it's being copied is turned away, even if its files keep their sizes and times. A file that comes and goes again unseen doesn't count, since clutter moves a folder's time in the same way.
- A folder that has nothing in it but clutter is published empty.
- A store can't be inside a generation, such as `STORE/current`, or inside the folder that's published, even under a name that's clutter. That's refused before any folder is made.
- The path to a folder, or to an approving file, may go through links, even ones in the store. For that `ferry` may read anywhere, but it writes only in the store.
- Apart from being read-only, published files follow the publisher's umask.
- A publish or a rollback replaces a file called `.current.new`, since that name is `ferry`'s.
- After a kill, or a message that a generation "may be live", look at `status` before repeating a rollback, since each one goes a step further back.

**Approval**
- Names are compared as they're written, but lines are ordered and approved as they're printed, with U+FFFD for each control character. A line approves every difference that prints as it does.
- An approving line has to match byte for byte, with no space added. The file's other lines may be in any encoding. It's read before the store is touched, even if nothing needs approval.
- With `--approve-all`, `--from` still needs a real date, but has no effect.

**Damage and records**
- A rollback compares its target with its record, and then judges it by the rules again. If the record is damaged or missing, the rollback is refused, except for one that's missing in an older store.
- Clutter is only ignored in the folder that's given, even if that's a generation. The live timetable and a rollback's target are taken whole, since readers see all of them. So clutter that's added to one is damage, and a link or a pipe counts as a changed or an added file.
- A file that can't be read, in a rollback's target or the live timetable, is trouble, with exit code 2. A repair and `--approve-all` don't read the live timetable's files.
- A live generation whose whole folder has gone is damaged, and can be repaired, even after a cleanup.
- `changes` exits with 1 for a damaged live timetable, even if the folder would repair it.
- If an earlier `ferry` took the name of a killed publish, its generation counts as having a record with no checksums. So the store isn't an older one, and the scheduler's `000001` is left alone.
- A store with no `current` link is an older one only if it has an `-after-` name with no record. So a `000001` that's there before the first publish is left alone, even if an earlier `ferry` was killed just after making it.

**Cleanup**
- Cleanup exits with 0 when it has to keep a generation. With no `current` link, it removes nothing.
- It removes what killed runs have left, and nothing that it doesn't recognize by name. It recognizes a link called `.current.new`, and in generations/, `.incoming`, `.record.new`, a generation, and a generation's name after `.old-` or `.record-`. Such a name is a number of six digits or more, which may be followed by `-after-` and a lower one. It prints no line for a record.
- It names the wrapper, its command and any process that has inherited the lock. Of another user's reader, anyone but root sees only the wrapper.

**Readers**
- A reader needs only to read the store. Those who can read it are trusted not to block it, as `flock STORE` does to publishing. A reader or `changes` never waits for a command's turn to end, but does wait while some other program has an exclusive lock on the live generation, as `flock STORE/current` does.
- A reader's command has the lock as descriptor 10, so a process that it leaves running keeps the generation too, unless that descriptor is closed or unlocked. The wrapper has a lock of its own until the command ends, so a command that waits to make descriptor 10 exclusive waits forever. It doesn't inherit descriptors 3 to 10, or variables whose names begin with `STET_`.
- The wrapper passes on TERM, HUP, USR1 and USR2. It passes on INT and QUIT unless its input or its errors are a terminal, which sends those to the command itself. So at a terminal `kill -INT` on the wrapper does nothing, and with input and errors redirected, Ctrl-C reaches the command twice. A signal that's sent to the whole process group may arrive twice. If the wrapper is killed, so is its command.

**Lost output**
- Output that's lost for any reason counts as it does on a full disk, except that a closed pipe ends `check`, `changes`, `status` and `cleanup` quietly, by SIGPIPE.
- A cleanup whose output meets a full disk still does all its work, even with `--wait`, and one with nothing to print exits with 0.
