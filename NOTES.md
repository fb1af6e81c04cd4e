# Notes

## Open questions
- SPEC.md doesn't list the statuses or the priorities. They are `open`, `picked`, `short` and `canceled`, and `low`, `normal`, `high` and `urgent`.
- It doesn't say which changes of status are allowed. All are, so that a line closed by mistake can be reopened.
- It doesn't say who numbers the lines. The engine does, so an `add` that was never acknowledged should be looked for before it's sent again.

## Rules that must always hold
1. A change that was acknowledged is never lost, whenever the process is killed, even during recovery.
2. A change that wasn't acknowledged is there in full or not at all.
3. A query uses an index only if every line that could match its filter belongs in that index.
4. A query gives the same answer from an index as from a scan, and says truly which it used.
5. Each index holds exactly the lines that satisfy its predicate, as they are now.
6. Commands that run at the same time act as if they had taken turns.
7. A damaged file is reported, and never turned into a wrong answer.
