# Reviews
Bugs 1 to 5 below have since been fixed, and so has the exit code after lost output. README.md and NOTES.md say what holds today.

## 2027-01-06, of da4a773
### Bugs
All three follow a cleanup that runs, as a scheduled one would, while the live generation's folder is missing. Each starts with no store. Nobody touches a record or runs an earlier `ferry`, so none is within the price that README.md gives for older stores.

**1. Cleanup deletes a folder of the scheduler's.**

    mkdir -p s/generations/000001; echo mine > s/generations/000001/notes.txt
    ferry publish s sample; ferry publish s sample    # 000002, 000003-after-000002
    rm -r s/generations/000003-after-000002           # the live one, by mistake
    ferry cleanup s; ferry cleanup s

`000001` should stay, since `ferry` didn't make it (NOTES.md, rule 8). The second cleanup printed `removed 000001` and exited with 0, and notes.txt was gone.

**2. A damaged timetable goes live again, or a route is cancelled without approval.**

    ferry publish s sample
    mv s/generations/000001 away; ferry cleanup s; mv away s/generations/000001
    ferry publish s sample
    rm -f s/generations/000001/sailings/barra.csv
    ferry rollback s

It should exit with 1 and say `sailings/barra.csv is missing` (rule 7), as it does without that cleanup. It printed `rolled back to 000001`, and the live timetable had no Barra route.

Or, after the first two lines, delete the live barra.csv and publish a folder that lacks it too. That should be refused, as the live timetable is damaged (README.md, and rule 10). `changes` printed `0 cancelled, 0 changed, 0 added, 8 unchanged`, and the publish went through with no approval.

**3. The live timetable can no longer be repaired.**

    ferry publish s sample
    rm -r s/generations/000001; ferry cleanup s
    ferry publish s sample

It should publish, as it does without the cleanup: "A live generation whose whole folder has gone is damaged, and can be repaired" (NOTES.md). It exited with 1 and asked for `--approve-all`.

### For the owner to decide
Each was tried. These follow the rules as written, but could hurt.
- **Clutter in a generation blocks a rollback.** A `.DS_Store` in the target gets it refused. LibreOffice's lock file in the live one makes it damaged, and the message points to `--approve-all`. The file is named in both cases.
- **A repair loses the way back.** A rollback then aims at the damaged generation, and is refused. If that one's whole folder had gone, the next cleanup removes both intact spares as well.
- **With `current` deleted, a publish needs no approval.** One that lacked the Barra route went live, and the next cleanup removed all three earlier generations.
- **`read` and `status` don't notice damage.** A reader got a timetable that had lost barra.csv. With the whole live folder gone, `status` lists only the spares, and exits with 0.
- **A mistyped `--from` approves everything.** `--from 2072-01-06` dropped the Barra route, and nothing said that no sailing had been compared.
- **A reader's background process can lose its timetable.** Python's `subprocess.Popen` closes descriptor 10 by default. Once the parent had ended, cleanup removed the generation from under the child.
- **Cleanup goes by name.** It deleted a backup called `20270106-after-20261201`, and a folder of mine that took the name of a `000001` deleted by hand.
- **A private file is published for all to read.** Mode 600 became 444, under umask 022.
- **A drop that's half written and standing still goes live,** if all that it lacks are new sailings.
- **Ditto marks hide a row.** A lone `"` in a notes column, on two rows running, is one quoted cell in CSV. So a clashing sailing on the second row wasn't judged.
- **Emacs's `#mull.csv#` isn't clutter,** and still puts boats in two places at once.
- **The open question in NOTES.md:** with a `.DS_Store` that the earlier `ferry` published, a repair does take `--approve-all`.

### What else was tried
- 1,500 random timetables, with ties, midnights, a leap day and clutter, against a separate model. Verdicts, clashing sailings, the exact list, `--from` and approval with one line withheld all agreed.
- 40 seconds of readers, `changes` and three writers, with 965 kills and clutter coming and going. Every reader saw one whole timetable, and no publish was turned away.
- Names that aren't UTF-8, have line breaks or look like clutter. Pipes and links as clutter. Years 0 and 9999, repeated columns, and a file cut at every byte.
- Stores and drops that are linked, copied or inside each other, a drop replaced during its publish, `changes` piped into `publish`, and `ferry` under its own `read`. One oddity: a store at `generations/202701/s` is refused as "inside a published timetable", though there's none.
- Size: 365,000 sailings that all differ or all clash (under 2 s), 16,384 columns, a 1 GB file, 600 nested folders, 2,000 generations, and 40,000 folders (8 s to publish).

Not tried: real power cuts, and anything that needs a second user or an unreadable file, since the review ran as root.

## 2027-01-06, second review, of 5cb0de3
The code is the same as above, so those three bugs are still open. This review looked elsewhere.

### Bugs
Both were seen in a release build. Each starts with no store.

**4. After a killed publish and one by an earlier `ferry`, a route is cancelled without approval, and can't be rolled back to.** `oldferry` is built from 94aaa99, before there were records. The kill has to land in the short time between saving the record and naming the generation.

    cp -r sample d; rm d/sailings/barra.csv
    ferry publish s d
    strace -o /dev/null -e inject=renameat2:signal=KILL:when=2 ferry publish s d
    oldferry publish s sample    # 000002-after-000001, with the Barra route
    ferry changes s d
    ferry publish s d
    ferry rollback s

README.md says that an earlier `ferry` may still publish to a store that has records, and nobody touches a generation or a record here. So `changes` should list B1 and B2 as cancelled, and the publish should be refused until they're approved (NOTES.md, rule 10). That's what happens without the kill. Instead:
- `changes` exited with 1 and called the live timetable damaged (`sailings/barra.csv was added`), though it was identical to sample/. Publishing sample/ again was refused likewise.
- The publish of `d` exited with 0, with no approval, and the Barra route was gone.
- The rollback to the intact `000002-after-000001` was refused, with `sailings/barra.csv was added`.

A cleanup after `oldferry`'s publish doesn't help.

**5. A sound timetable can't be published through a link that's kept in the store's folder.**

    mkdir s; ln -s ../sample s/inbox
    ferry check s/inbox        # the timetable is sound
    ferry publish s s/inbox

It should publish (rule 4, and the ticket's "the name of the folder that I give, and the path to it, don't count"). A real folder in the store works, and so does a link anywhere else. It exited with 2 and `s/inbox: access is denied`, after a line that tells the scheduler to edit package.stet. So do `changes s s/inbox`, `publish . inbox` from the store, a link partway along the path (`s/drops/2027/march`), and `--approved s/ok` where that's a link out of the store. Nothing is lost, and giving the real path works.

### For the owner to decide
Each was tried, and none is in the list above.
- **Waiting commands go in no set order.** Of two publishes that were started a second apart on a busy store, the earlier one ended up live in 12 of 20 tries. In 3 of 10, a rollback overtook the publish that it was meant to undo, so it withdrew the good timetable and the other then went live.
- **A rollback or a publish whose output goes to a full disk takes effect, but exits with 101.** It says only that it couldn't write its output, and README.md doesn't give that code. A second try at the rollback went two steps back.
- **A suspended publish blocks an urgent rollback, silently.** `rollback` and `status` both wait, and neither says for what. Readers carry on.
- **A mistyped store is a success.** `publish typo d` made a new store, asked for no approval and printed `published 000001`, while the real store stayed as it was.
- **Sailings in the wrong place are published unjudged.** A clashing sailing in `tiree.csv` beside fleet.csv, or in `Sailings/`, went live with no mention from `changes`.
- **A boat can jump between timetables.** The live one left Storm Petrel at Oban, and the next day's, published with `--from`, started her at Tiree.
- **Losing the hidden records turns off the checks, silently.** With `.record-*` deleted, as by a tidy-up of dot files, a rollback put a timetable live that had lost barra.csv.
- **In an older store, a folder of yours can become a spare later.** My `000002` was left alone at first. After a cleanup and a rollback it was listed as a spare, and three publishes later, cleanup deleted it. README.md does warn against such a name.
- **One publish under umask 077 makes the live generation private** (mode 700), in a store that others could read until then.

### What else was tried
- 4,199 runs of the built program with one real system call failed (EIO, ENOSPC, EMFILE) or killed, at each file call of `publish`, `rollback`, `cleanup`, `changes` and `read`. None left a torn timetable, reported a false success or ignored a failed flush.
- 398 random histories of 30 steps against a separate model, mixing both versions of `ferry`, kills, held locks, damage, the scheduler's own folders and copying the store. That found bug 4.
- Unreadable and read-only files and folders, in the drop, its clutter, generations and records, as root without its right to override permissions. A file under another program's lease. Links in place of a generation or generations/.
- The wrapper: 13 signals, to it and to its group, Ctrl-Z and `fg` at a terminal, nohup, ignored and blocked signals, closed streams, and words and variables that aren't UTF-8. With 300 readers, cleanup named all 600 processes, and `--wait` finished after them.
- CSV with CR line ends, unclosed quotes, NULs, padded headers and cells of several lines, whose line numbers were right.
- Names of 255 bytes, a path of 5,000, and 70,000 files (10 s to publish).

Not tried: real power cuts, and a second user.
