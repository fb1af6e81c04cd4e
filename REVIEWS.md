# Reviews

## 2027-01-07, at 4b9bfb1

### Bugs
**1. A store that's moved into place while a command is writing gets overwritten, with no report.**

    seq 1000000 | sed 's/.*/bolt\tA-&\t5/' > rows
    picks other init
    seq 10000 | sed 's/.*/nut\tB-&\t7/' | picks other add-all
    picks db init
    picks db add-all < rows &
    until [ -s db/data/1.log ]; do :; done
    mv db db.old; mv other db
    wait
    picks db query 'item = nut'

The right answer is the 10,000 nuts. They were acknowledged, and rule 1 in NOTES.md lets no command but `salvage` give them up. The `add-all` could finish in the store that it opened, or fail. README.md asks that no command be running during a backup, but doesn't ask that of a restore.

The query printed `# 0 matched, scanned everything`. The `add-all` exited with 0 and no warning, and `verify` said `ok: 1,000,000 lines` of both `db` and `db.old`. No file in either folder has the nuts. That happened in 5 runs of 5, and in 5 of 5 where `db` was a symbolic link that `ln -sfn other db` switched.

If the link is switched a little later, once `db/data/3.page` exists, the `add-all` still succeeds. Then `query` and `verify` say that `db/data/2.page` is damaged, and `salvage` says that the log is sound (3 runs of 3). In the runs that swapped by `mv` at that later moment, or swapped in the same store's backup, the command failed or warned, and the store that was swapped in stayed whole.

**2. A store's path can't end in `/.` (minor).** `picks db/. verify` should answer as `picks db verify` does, since it's the same folder, and `.`, `db/` and `db/data/..` all work. It exits with 3 and prints `"(an invalid path, such as one with a name that's empty, . or .., or contains a slash)": the path or the operation is invalid`. `picks new/. init` does the same, and leaves an empty folder.

### Known gaps, for the owner to decide
README.md or NOTES.md names each of these. I tried each, and it can hurt a user.
- **`salvage` trusts an old manifest.** With the manifest from `init` put back in a store of 9 lines, it printed `salvaged: 0 lines kept` and removed the good pages. Should it set aside the files that it doesn't know?
- **An earlier version's `salvage` gives up a sound log.** The version before pickers called a log of an `add`, a `take` and an `add` damaged, and kept 0 lines.
- **Restoring some files drops changes with no report.** An older log with its receipt made a taken line open again. An older manifest, whose files were still there, left 2 of 5 lines. `verify` said ok both times.
- **So does some double damage:** a log that's cut where a change ends, beside a zeroed receipt, or a log from before salts that's emptied and has lost its receipt.
- **One damaged page of the history can stop all changes.** If the log has changed a line in that page and then needs recovery, even `add` exits with 4, and `salvage` says that the log is sound. That leaves only a backup.
- **A stalled query keeps every old file.** While one waited on its pipe, 20 checkpoints took a store from 1.4 MB to 33 MB. The room came back at the first checkpoint after it ended. A forgotten `picks db query | less` could fill the disk.

`salvage` giving up a `take`, so that a second picker gets the line, and `add-all` accepting a cut between rows, both act as README.md says. The ticket settles the first, and no program could notice the second.

### Tried, with no bug found
- 600 random runs of 150 steps, against a model that I wrote from the ticket and README.md. They had leading zeros, numbers over 64 bits, quotes, accents and five sizes of page. Half began on the version before the aisle's order, with its indexes. About 16,000 of the queries used an index.
- Four pickers at once on a store with outdated indexes, with 937 kills. No line was given out twice, and the indexes agreed with a scan. A rebuild that couldn't write its pages warned, answered rightly, and worked later.
- A log of `add`, `take`, `confirm` and `release`, cut and changed at every byte, and then salvaged.
- Odd numbers, labels and conditions, bytes that aren't UTF-8, closed and full streams, a store behind a link or inside another, and piping the program into itself. A `data` folder that's a link to somewhere outside the store is refused with 3.
- Two million lines with 22 indexes, and conditions of 7,000 comparisons or 200 parentheses. The slowest command took about 6 s, as did rebuilding 20 outdated indexes.

I didn't try a real power cut or a really full disk. A limit on the size of files stood in for the second.
