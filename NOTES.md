# Notes

## Open questions
None.

## Rules that must always hold
1. A change that was acknowledged is never lost, whenever the process is killed, even during recovery. No command but `salvage` gives one up, and never one from before the damage.
2. A change that wasn't acknowledged is there in full or not at all.
3. A query uses an index only if every line that could match its filter belongs in that index.
4. A query gives the same answer from an index as from a scan, and says truly which it used.
5. Each index holds exactly the lines that satisfy its predicate, as they are now.
6. Commands that run at the same time act as if they had taken turns.
7. A damaged or missing file is reported, and never turned into a wrong answer.
8. Input that's cut inside a row adds nothing.
9. After `salvage`, the lines are as they stood after some whole change. If it's killed, the store is salvaged or still reported as damaged, and running it again keeps the same lines.
10. A line is never given to a picker while it's taken, however many commands run at once or are killed. Only `take` makes a line taken.
11. A short pick and the line for its rest are stored together or not at all, and the fetched count plus the rest equals the quantity.
12. `salvage` gives nothing up unless every page of the history is there and undamaged.
13. Of any two different shelves, exactly one comes first.
14. If one shelf comes before a second, and the second before a third, the first comes before the third.
15. No command touches a store that's put in place of the one that it opened.
16. Lists that `add-all` accepts one at a time add the same lines when they're joined.
17. However long a query waits, it gives its whole answer as of its turn.

## Other rules
- Ids count from 1 with no gaps. The engine gives them, so an `add` that was never acknowledged should be looked for before it's sent again.
- Lines are never removed, and only their status, picker and fetched count change. `set-status` makes any change but to `taken`. A line that already has the status keeps its picker and fetched count.
- `confirm` gives the first reason to refuse that applies: the line is unknown, isn't taken, is another picker's, or has a smaller quantity. A negative count is a mistake in the arguments.
- Implication takes each field by itself. So `status = taken` isn't known to imply `picker != ''`, nor `status = open` to imply `picker = ''`.
- Implication doesn't know that two texts can have no other between them, as the shelves A-02 and A-2 do. A query that would need that scans.
- An index is outdated if an earlier version built it, and its predicate has `<`, `<=`, `>` or `>=` on `shelf`. For rules 3 to 5, its pages are never read, and any command but `init` and `salvage` first rebuilds it from the history. It keeps its name, its predicate and its place among the indexes.
- If a rebuild fails, as on a full disk, the command warns and goes on without that index: `indexes` counts its lines from the history, and `verify` skips it. A change is refused only if the failed rebuild may have replaced the manifest.
- An index is declared or dropped by durably replacing the manifest before it's acknowledged, and not through the log.
- `indexes` reports the first bad page of each damaged index. It stops at a damaged page of the history, which it only reads to rebuild or count an outdated index.
- A quantity is at least 1. A new line is `open` and `normal` unless it says otherwise.
- An item, a shelf, a picker or an index's name can't be empty or have control characters. Case matters, there and in conditions.
- Only items and shelves are checked for byte-order marks. A picker, an index's name and a condition may have one. The rest of a short pick keeps any mark in its item.
- Of the indexes that cover a query, it uses the one that was smallest at the last checkpoint or when it was built, and the oldest if they tie.
- The search for an implication gives up after 5,000 cases, and that index isn't used. Parentheses nest at most 200 deep.
- A command opens its store's folder when it begins, before it waits for its input or its turn. If there's no folder then, it finds no store.
- A command whose folder is moved or replaced finishes there. If it then finds files damaged or gone, as when the folder was removed, it says that the folder was moved or replaced, and exits with 3.
- The store's path may have links in it, but a link in place of one of the store's own files, or of `data`, is refused with 3.
- Writers wait for each other. A query waits for its turn too, but then holds nobody up, and answers as of that moment.
- If a checkpoint fails after a change is logged, the command warns and still succeeds. If recovery fails, as on a full disk, changes are refused, and a query warns and still answers.
- A write that runs out of room gives back what it took, apart from a change that's whole in the log.
- Files that a crash left behind are removed at a later checkpoint, or when a command runs out of room.
- A running `query`, `indexes` or `verify` keeps just the pages that were in use at its turn. If those alternate with older files more than 1,000 times, it keeps the older files between them too, and never a later one.
- No file is removed while an earlier version's query is running. But an earlier version's checkpoint doesn't see this version's queries, and can make one exit with 4.
- A folder with no manifest is "no store" if `init` would accept it, as after an interrupted `init`. Otherwise its manifest is reported as missing.
- A log that has lost any part of an acknowledged change is damaged. So is a receipt that's missing or of the wrong length, wherever the log ends. Commands name the file, and leave all of the files as they are.
- Damage that looks just like a crash is repaired without a report. That's damage to the log's bytes after its last change, which loses nothing, or a bad receipt of the right length beside a log that's cut exactly where a change ends.
- If the log is sound, `salvage` checks no pages, changes nothing, and leaves any recovery to the next command. An earlier version's log is sound whenever it opens, even with no receipt.
- A damaged seal, the empty frame after each change, isn't a damaged change, so `salvage` goes on past it.
- `salvage` checks the history's pages even if only the receipt is bad. It doesn't check the indexes' pages.
- If the whole data folder is gone, `salvage` reports that as missing, unless the store had no pages.
- Rule 7 doesn't cover earlier copies that are restored, even a manifest alone, since a backup that's copied over the folder has to work.
- Files that an earlier version wrote are checked as that version did, until they're rewritten. It didn't notice another store's files, or a log that was lost along with its receipt.
