# Reviews

## 2027-01-06, of da4a773
### Bugs
All three follow a cleanup that runs, as a scheduled one would, while the live generation's folder is missing. Each starts with no store. Nobody touches a record or runs an earlier `ferry`, so none is within the price that README.md gives for older stores.

**1. Cleanup deletes a folder of the scheduler's.**

    mkdir -p s/generations/000001; echo mine > s/generations/000001/notes.txt
    ferry publish s sample; ferry publish s sample    # 000002, 000003-after-000002
    rm -r s/generations/000003-after-000002           # the live one, by mistake
    ferry cleanup s; ferry cleanup s

`000001` should stay, since `ferry` didn't make it (NOTES.md, rule 8). The second cleanup printed `removed 000001` and exited with 0, and notes.txt was gone.

**2. A damaged timetable goes live again, or a route is cancelled without approval.**

    ferry publish s sample
    mv s/generations/000001 away; ferry cleanup s; mv away s/generations/000001
    ferry publish s sample
    rm -f s/generations/000001/sailings/barra.csv
    ferry rollback s

It should exit with 1 and say `sailings/barra.csv is missing` (rule 7), as it does without that cleanup. It printed `rolled back to 000001`, and the live timetable had no Barra route.

Or, after the first two lines, delete the live barra.csv and publish a folder that lacks it too. That should be refused, as the live timetable is damaged (README.md, and rule 10). `changes` printed `0 cancelled, 0 changed, 0 added, 8 unchanged`, and the publish went through with no approval.

**3. The live timetable can no longer be repaired.**

    ferry publish s sample
    rm -r s/generations/000001; ferry cleanup s
    ferry publish s sample

It should publish, as it does without the cleanup: "A live generation whose whole folder has gone is damaged, and can be repaired" (NOTES.md). It exited with 1 and asked for `--approve-all`.

### For the owner to decide
Each was tried. These follow the rules as written, but could hurt.
- **Clutter in a generation blocks a rollback.** A `.DS_Store` in the target gets it refused. LibreOffice's lock file in the live one makes it damaged, and the message points to `--approve-all`. The file is named in both cases.
- **A repair loses the way back.** A rollback then aims at the damaged generation, and is refused. If that one's whole folder had gone, the next cleanup removes both intact spares as well.
- **With `current` deleted, a publish needs no approval.** One that lacked the Barra route went live, and the next cleanup removed all three earlier generations.
- **`read` and `status` don't notice damage.** A reader got a timetable that had lost barra.csv. With the whole live folder gone, `status` lists only the spares, and exits with 0.
- **A mistyped `--from` approves everything.** `--from 2072-01-06` dropped the Barra route, and nothing said that no sailing had been compared.
- **A reader's background process can lose its timetable.** Python's `subprocess.Popen` closes descriptor 10 by default. Once the parent had ended, cleanup removed the generation from under the child.
- **Cleanup goes by name.** It deleted a backup called `20270106-after-20261201`, and a folder of mine that took the name of a `000001` deleted by hand.
- **A private file is published for all to read.** Mode 600 became 444, under umask 022.
- **A drop that's half written and standing still goes live,** if all that it lacks are new sailings.
- **Ditto marks hide a row.** A lone `"` in a notes column, on two rows running, is one quoted cell in CSV. So a clashing sailing on the second row wasn't judged.
- **Emacs's `#mull.csv#` isn't clutter,** and still puts boats in two places at once.
- **The open question in NOTES.md:** with a `.DS_Store` that the earlier `ferry` published, a repair does take `--approve-all`.

### What else was tried
- 1,500 random timetables, with ties, midnights, a leap day and clutter, against a separate model. Verdicts, clashing sailings, the exact list, `--from` and approval with one line withheld all agreed.
- 40 seconds of readers, `changes` and three writers, with 965 kills and clutter coming and going. Every reader saw one whole timetable, and no publish was turned away.
- Names that aren't UTF-8, have line breaks or look like clutter. Pipes and links as clutter. Years 0 and 9999, repeated columns, and a file cut at every byte.
- Stores and drops that are linked, copied or inside each other, a drop replaced during its publish, `changes` piped into `publish`, and `ferry` under its own `read`. One oddity: a store at `generations/202701/s` is refused as "inside a published timetable", though there's none.
- Size: 365,000 sailings that all differ or all clash (under 2 s), 16,384 columns, a 1 GB file, 600 nested folders, 2,000 generations, and 40,000 folders (8 s to publish).

Not tried: real power cuts, and anything that needs a second user or an unreadable file, since the review ran as root.
