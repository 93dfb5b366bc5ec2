# Notes

## Open questions
- **Does rule 14 cover a spare whose folder is away during a cleanup?** It's assumed not, since cleanup is also how a deleted generation's name is freed for the scheduler (rule 8). So that spare loses its record. Once it's put back, a plain number counts as the scheduler's, and a rollback to it is refused, unless the store is an older one.

## Rules that must always hold
1. A reader sees one whole timetable for as long as it runs, whatever is published, rolled back or cleaned up meanwhile.
2. If the publisher is killed, or the power fails, the live timetable is the old one or the new one, and never a part of either.
3. No timetable goes live that has a boat in two places at once, or leaving a port it never reached, before midnight or after it.
4. A sound timetable is accepted, given the approval that it needs. One that's turned away has its offending sailings named, and the live one stays as it was.
5. Cleanup never removes the live timetable, a spare, or one that somebody holds. It removes the old ones that nobody holds, and names the processes that keep the rest.
6. A rollback goes to the timetable that was live before this one was published, and never to one that was withdrawn or never went live.
7. A rollback to a generation that was published with a record gives readers exactly the files that were published, or is refused, within the limit that README.md gives.
8. A folder whose name is only a number, and that `ferry` didn't make, is never listed, removed or made live, within the limit that README.md gives.
9. A store that was written before there were records, or that's copied whole or moved, still publishes, reads, rolls back and cleans up.
10. No publish cancels or changes a live sailing that counts without approval, even if another publish or a rollback came after the list was made.
11. Every sailing that counts, on either side of a comparison, is accounted for exactly once.
12. A list that `changes` printed always approves that same folder, against the same live timetable and date.
13. A folder with clutter gets the same answer, and publishes the same files, as that folder without it.
14. Cleanup never changes which folders count as the scheduler's, or whether a generation that it keeps counts as damaged.
15. A publish that's killed before it goes live never changes what needs approval later, within the limit that README.md gives.
16. A publish or a rollback never reports failure just because its output met a full disk.

## Other rules
- All of a timetable's times are on one clock that never goes back. A fleet that crosses a time zone, or sails in the hour that's repeated each autumn, has to write its times in one offset, such as UTC.
- Each timetable is judged alone, from the starting ports that it gives, wherever the last one left the boats.
- A boat may leave in the minute that it arrives, and a sailing may end where it began.
- A sailing has to arrive after it departs. An earlier time with no `+1` is refused, and isn't taken to mean the next day.
- Names of boats and ports have to match exactly, apart from spaces around them. Every boat has to be in fleet.csv, once. Sailings' names needn't be unique.
- A timetable with no sailings is turned away, and so is one that has a link, a pipe or a device in it, or CSV that isn't UTF-8, unless that's clutter.
- A tab isn't a space, so a row that has one isn't skipped as empty. Nor is a row with the wrong number of cells, or one above the header.
- Rows that can't be read are reported first. Boats are judged once there are none.
- A folder that changes while it's being copied is turned away, even if its files keep their sizes and times. Clutter doesn't count, and since it moves the time of the folder that it's in, nor does a file that comes and goes again unseen. One that's half written and standing still can't be told from a finished one, so publish only when the drop is complete.
- A store can't be inside a generation, such as `STORE/current`, or inside the folder that's published, even under a name that's clutter. That's refused before any folder is made.
- A first publish that's turned away leaves an empty store, except in a timetable, which is any folder that has a fleet.csv or is below one. There the folder is judged before the store is made, so only trouble with a file, or a folder that changes meanwhile, can leave one.
- The path to a folder, or to an approving file, may go through links, even ones in the store. For that `ferry` may read anywhere, but it writes only in the store. The path to a store that's to be changed can't go through a link in that same store, as `s/self` does: that's denied, with exit code 2.
- Published files are read-only, and otherwise follow the publisher's umask. A reader needs only to read the store.
- Each publish makes a generation, even if nothing has changed. To undo a rollback, publish the withdrawn generation's folder. That fails if a cleanup gets to it first. An `.incoming` or `.old-` folder that a killed run has left can't be published.
- A rollback compares its target with its record, and then judges it by the rules again. A link or a pipe counts as a changed or an added file. A file that can't be read is trouble, with exit code 2. A record that's damaged or missing gets the rollback refused, and with no record, a plain number that isn't live is no longer a generation.
- A sailing that arrives at exactly 00:00 on the date of `--from` counts. With `--approve-all`, a good date has no effect.
- Names are compared as they're written, but lines are ordered and approved as they're printed, with U+FFFD for each control character. A line approves every difference that prints as it does.
- An approving line has to match byte for byte, in UTF-8, with no space added. The file's other lines may be in any encoding. It's read before the store is touched, even if nothing needs approval.
- Clutter is only ignored in the folder that's given, even if that's a generation. The live timetable and a rollback's target are taken whole, since readers see all of them. So clutter that's added to one is damage, and sailings that an earlier `ferry` published in clutter need approval to be cancelled. No folder can repair such a timetable, so replacing it once it's damaged takes `--approve-all`.
- A folder that has nothing in it but clutter is published empty.
- `changes` exits with 1 for a damaged live timetable, even if the folder would repair it.
- An unsound folder is reported before anything about the live timetable.
- A live generation whose whole folder has gone is damaged, and can be repaired, even after a cleanup. One with a file that can't be read is trouble, with exit code 2, except to a repair or `--approve-all`, which don't read its files.
- An earlier `ferry` may still publish to a store that has records, so any store whose live generation has no record is an older one. If it took the name of a killed publish, its generation counts as having a record with no checksums, so the store isn't an older one and the scheduler's `000001` is still left alone.
- A store with no `current` link has nothing live, so a publish there needs no approval. It's an older one only if it has an `-after-` name with no record. So a `000001` that's there before the first publish is left alone, even if an earlier `ferry` was killed just after making it.
- After a kill, or a message that a generation "may be live", look at `status` before repeating a rollback, since each one goes a step further back.
- Output that's lost for any reason counts as it does on a full disk, except that a closed pipe ends `check`, `changes`, `status` and `cleanup` quietly, by SIGPIPE. A cleanup whose output meets a full disk still does all its work, even with `--wait`, and one with nothing to print exits with 0.
- Publish, rollback, cleanup and status wait their turn. A reader or `changes` never waits for them, but does wait while some other program has an exclusive lock on the live generation.
- Those who can read a store are trusted not to block it, as `flock STORE` does to publishing, and `flock STORE/current` to new readers.
- Cleanup exits with 0 when it has to keep a generation. It removes what killed runs have left, and nothing that it doesn't recognize. With no `current` link, it removes nothing.
- Cleanup recognizes things by name. Those are a link called `.current.new`, and in generations/, `.incoming`, `.record.new`, a generation, and a generation's name after `.old-` or `.record-`. Such a name is a number of six digits or more, which may be followed by `-after-` and a lower one. Cleanup prints no line for a record.
- The name `.current.new` is `ferry`'s, so a publish or a rollback replaces a file of that name.
- Cleanup names the wrapper, its command and any process that has inherited the lock. Of another user's reader, anyone but root sees only the wrapper.
- A reader's command has the lock as descriptor 10, so a process that it leaves running keeps the generation too, unless that descriptor is closed or unlocked. The wrapper has a lock of its own until the command ends, so a command that waits to make descriptor 10 exclusive waits forever. It doesn't inherit descriptors 3 to 10, or variables whose names begin with `STET_`.
- The wrapper passes on TERM, HUP, USR1 and USR2. It passes on INT and QUIT unless its input or its errors are a terminal, which sends those to the command itself. So at a terminal `kill -INT` on the wrapper does nothing, and with input and errors redirected, Ctrl-C reaches the command twice. A signal that's sent to the whole process group may arrive twice. If the wrapper is killed, so is its command.
