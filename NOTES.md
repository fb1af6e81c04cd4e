# Notes

## Open questions
None.

## Rules that must always hold
1. A change that was acknowledged is never lost, whenever the process is killed, even during recovery. No command but `salvage` gives one up, and never one from before the damage.
2. A change that wasn't acknowledged is there in full or not at all.
3. A query uses an index only if every line that could match its filter belongs in that index.
4. A query gives the same answer from an index as from a scan, and says truly which it used.
5. Each index holds exactly the lines that satisfy its predicate, as they are now. An outdated index's pages are never read.
6. Commands that run at the same time act as if they had taken turns. However long a query waits, it gives its whole answer as of its turn.
7. A damaged or missing file is reported, and never turned into a wrong answer. That doesn't cover earlier copies that are restored, even a manifest alone, since a backup that's copied over the folder has to work.
8. Input that's cut inside a row adds nothing.
9. `salvage` gives nothing up unless every page of the history is there and undamaged. After it, the lines are as they stood after some whole change. If it's killed, the store is salvaged or still reported as damaged, and running it again keeps the same lines.
10. A line is never given to a picker while it's taken, however many commands run at once or are killed. Only `take` makes a line taken.
11. A short pick and the line for its rest are stored together or not at all, and the fetched count plus the rest equals the quantity.
12. Of any two different shelves, exactly one comes first. If one comes before a second, and the second before a third, the first comes before the third.
13. No command touches a store that's put in place of the one that it opened.
14. Lists that `add-all` accepts one at a time add the same lines when they're joined.

## Other rules
These are the ones that neither SPEC.md nor README.md gives.

### Lines
- Ids count from 1 with no gaps. The engine gives them, so an `add` that was never acknowledged should be looked for before it's sent again.
- Lines are never removed, and only their status, picker and fetched count change.
- An item, a shelf, a picker or an index's name can't be empty or have control characters. Case matters, there and in conditions.
- A picker, an index's name and a condition may have a byte-order mark. The rest of a short pick keeps any mark in its item.
- `confirm` gives the first reason to refuse that applies: the line is unknown, isn't taken, is another picker's, or has a smaller quantity. A negative count is a mistake in the arguments.

### Conditions and indexes
- Parentheses nest at most 200 deep.
- An index isn't used if the implication isn't found, and the search has three limits. It takes each field by itself, so `status = taken` isn't known to imply `picker != ''`, nor `status = open` to imply `picker = ''`. It doesn't know that two texts can have no other between them, as the shelves A-02 and A-2 do. And it gives up after 5,000 cases.
- Of the indexes that cover a query, it uses the one that was smallest at the last checkpoint or when it was built, and the oldest if they tie.
- An index is declared or dropped by durably replacing the manifest before it's acknowledged, and not through the log.
- A rebuilt index keeps its place among the indexes. While a rebuild fails, `indexes` counts that index's lines from the history, and a change is refused only if the failed rebuild may have replaced the manifest.

### Folders, turns and room
- A command opens its store's folder when it begins, before it waits for its input or its turn. If there's no folder then, it finds no store. If the folder is moved or replaced and the command finds files damaged or gone, it says that the folder was moved or replaced, in place of its last report of damage, and exits with 3.
- A folder with no manifest is "no store" if `init` would accept it, as after an interrupted `init`. Otherwise its manifest is reported as missing.
- The store's path may have links in it, but a link in place of one of the store's own files, or of `data`, is refused with 3.
- Writers wait for each other. A query waits for its turn too, but then holds nobody up.
- A running `indexes` or `verify` keeps its pages as a query does. If the pages that any of them keeps alternate with older files more than 1,000 times, it keeps the older files between them too, and never a later one.
- If a checkpoint fails after a change is logged, the command warns and still succeeds. If recovery fails, as on a full disk, changes are refused, and a query warns and still answers.
- A write that runs out of room gives back what it took, apart from a change that's whole in the log. Files that a crash left behind are removed then too, or at a later checkpoint.

### Damage
- A log that has lost any part of an acknowledged change is damaged. So is a receipt that's missing or of the wrong length, wherever the log ends. Damage to the log's bytes after its last change loses nothing, and is repaired without a report.
- `indexes` reports the first bad page of each damaged index. It stops at a damaged page of the history, which it only reads to rebuild or count an outdated index.
- If the log is sound, `salvage` checks no pages, and leaves any recovery to the next command. Otherwise it checks the history's pages even if only the receipt is bad, and never the indexes' pages.
- A damaged seal, the empty frame after each change, isn't a damaged change, so `salvage` goes on past it.
- If the whole data folder is gone, `salvage` reports that as missing, unless the store had no pages.
