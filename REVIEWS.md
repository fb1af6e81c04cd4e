# Reviews

## 2027-01-07, at 4b9bfb1

### Bugs
**1. A store that's moved into place while a command is writing gets overwritten, with no report.**

    seq 1000000 | sed 's/.*/bolt\tA-&\t5/' > rows
    picks other init
    seq 10000 | sed 's/.*/nut\tB-&\t7/' | picks other add-all
    picks db init
    picks db add-all < rows &
    until [ -s db/data/1.log ]; do :; done
    mv db db.old; mv other db
    wait
    picks db query 'item = nut'

The right answer is the 10,000 nuts. They were acknowledged, and rule 1 in NOTES.md lets no command but `salvage` give them up. The `add-all` could finish in the store that it opened, or fail. README.md asks that no command be running during a backup, but doesn't ask that of a restore.

The query printed `# 0 matched, scanned everything`. The `add-all` exited with 0 and no warning, and `verify` said `ok: 1,000,000 lines` of both `db` and `db.old`. No file in either folder has the nuts. That happened in 5 runs of 5, and in 5 of 5 where `db` was a symbolic link that `ln -sfn other db` switched.

If the link is switched a little later, once `db/data/3.page` exists, the `add-all` still succeeds. Then `query` and `verify` say that `db/data/2.page` is damaged, and `salvage` says that the log is sound (3 runs of 3). In the runs that swapped by `mv` at that later moment, or swapped in the same store's backup, the command failed or warned, and the store that was swapped in stayed whole.

**2. A store's path can't end in `/.` (minor).** `picks db/. verify` should answer as `picks db verify` does, since it's the same folder, and `.`, `db/` and `db/data/..` all work. It exits with 3 and prints `"(an invalid path, such as one with a name that's empty, . or .., or contains a slash)": the path or the operation is invalid`. `picks new/. init` does the same, and leaves an empty folder.

### Known gaps, for the owner to decide
README.md or NOTES.md names each of these. I tried each, and it can hurt a user.
- **`salvage` trusts an old manifest.** With the manifest from `init` put back in a store of 9 lines, it printed `salvaged: 0 lines kept` and removed the good pages. Should it set aside the files that it doesn't know?
- **An earlier version's `salvage` gives up a sound log.** The version before pickers called a log of an `add`, a `take` and an `add` damaged, and kept 0 lines.
- **Restoring some files drops changes with no report.** An older log with its receipt made a taken line open again. An older manifest, whose files were still there, left 2 of 5 lines. `verify` said ok both times.
- **So does some double damage:** a log that's cut where a change ends, beside a zeroed receipt, or a log from before salts that's emptied and has lost its receipt.
- **One damaged page of the history can stop all changes.** If the log has changed a line in that page and then needs recovery, even `add` exits with 4, and `salvage` says that the log is sound. That leaves only a backup.
- **A stalled query keeps every old file.** While one waited on its pipe, 20 checkpoints took a store from 1.4 MB to 33 MB. The room came back at the first checkpoint after it ended. A forgotten `picks db query | less` could fill the disk.

`salvage` giving up a `take`, so that a second picker gets the line, and `add-all` accepting a cut between rows, both act as README.md says. The ticket settles the first, and no program could notice the second.

### Tried, with no bug found
- 600 random runs of 150 steps, against a model that I wrote from the ticket and README.md. They had leading zeros, numbers over 64 bits, quotes, accents and five sizes of page. Half began on the version before the aisle's order, with its indexes. About 16,000 of the queries used an index.
- Four pickers at once on a store with outdated indexes, with 937 kills. No line was given out twice, and the indexes agreed with a scan. A rebuild that couldn't write its pages warned, answered rightly, and worked later.
- A log of `add`, `take`, `confirm` and `release`, cut and changed at every byte, and then salvaged.
- Odd numbers, labels and conditions, bytes that aren't UTF-8, closed and full streams, a store behind a link or inside another, and piping the program into itself. A `data` folder that's a link to somewhere outside the store is refused with 3.
- Two million lines with 22 indexes, and conditions of 7,000 comparisons or 200 parentheses. The slowest command took about 6 s, as did rebuilding 20 outdated indexes.

I didn't try a real power cut or a really full disk. A limit on the size of files stood in for the second.

## 2027-01-07, a second review, at 8dc1d51
The code is as it was for the review above, and both of its bugs still happen.

### Bugs
**3. When exports are joined, `add-all` stores a byte-order mark as part of an item, with no report.** A spreadsheet that saves UTF-8 often begins each file with that invisible mark.

    printf '\357\273\277bolt\tA-1\t5\r\n' > mon.tsv
    printf '\357\273\277bolt\tA-2\t7\r\n' > tue.tsv
    picks db init
    cat mon.tsv tue.tsv | picks db add-all
    picks db query 'item = bolt'

The right answer is both lines, as it is when the two files are sent one at a time. Refusing row 2 with 2, and adding nothing, would do as well. No document mentions the mark, but `add-all` drops it from row 1, so it isn't meant as part of an item.

`add-all` printed `added lines 1 to 2` and exited with 0. The query printed only line 1 and `# 1 matched`, and `take ann 'item = bolt' --count 5` left line 2 open. Its item is U+FEFF and then `bolt`, which looks like `bolt` when it's printed, and no command can change an item. `verify` said ok.

### More known gaps, for the owner to decide
I tried each of these, and it can hurt a user.
- **Nothing says which index a damaged page belongs to, or that it belongs to one.** README.md says to run `verify` to check the indexes. With a byte added to a page of an index on `status = open or status = taken`, `verify`, `indexes`, `take` and `release` all said just `"db/data/5.page" is damaged`, as they do for the history. `drop-index` mended it with no loss, but that needs the index's name, and `indexes` failed before it printed the name or the predicate. An operator could restore a backup, and lose changes, for nothing.
- **Pages from before the manifest had checksums can stay unchecked for good.** NOTES.md says that lasts until a checkpoint replaces them, but a checkpoint leaves a page alone if none of its lines changed. After one by this version, I copied another old store's page over such a page. `query` printed the other store's lines, and `verify` said ok.
- **One query by this version can lock out the previous one.** It rebuilt an index on `shelf < B`, and then the previous version's `take` exited with 4, calling the manifest damaged. So all pickers have to be upgraded before anyone uses this version, even to read.

### Tried, with no bug found
- 6,285 runs of the built program, each with a kill or an error (EIO, ENOSPC, EMFILE or EINTR) injected at a system call by `strace`. They covered ten commands, recovery and `salvage`. Each change was whole or absent, and was there if the command exited with 0. Apart from kills, the only other exit code was 3.
- 1,500 random stores that were handed up through one to five of the earlier versions, from the first, often with a kill just before the upgrade. Their lines and indexes agreed with a plain list.
- 60 pickers at once for a minute, on a million lines. No line was given out twice in 12,795 takes, and the slowest command took 1.7 s.
- 694 odd texts, each as an item, a shelf, a picker and an index's name, and quoted in a saved predicate. They had outer spaces, quotes, backslashes, comment marks and keywords. Also a saved predicate that's 200 parentheses deep.
- Twenty million lines in one `add-all` (9 s), one change of 2.4 GB and its recovery, and the smallest and largest `--page-lines`. The slowest command took 18 s, to write 200,000 pages of one line and their index.
- `add-all` with a signal, a terminal that hangs up, and input that's non-blocking, partly read or a folder. Odd names for the store, stray files in `data`, and a log or a manifest that's a link. A query whose store was swapped under it exited with 4.

I didn't try a real power cut, a really full disk, a read-only store, several users or a network file system.
