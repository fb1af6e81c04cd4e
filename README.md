# picks

`picks` keeps a warehouse's pick lines in a folder of files, and hands them out to pickers. A *pick line* is an instruction to fetch some quantity of an item from a shelf. Once a command has printed its answer, its change survives a crash or a power cut.

The history of lines can be huge, while only a few are still open. So you can declare a *partial index*, which holds just the lines that satisfy a condition, called its predicate. A query uses an index only when its filter implies that predicate, and otherwise scans the history. The answer is the same either way.

The rules for queries, indexes and pickers are [proved](#whats-proved). Surviving crashes and noticing damage are [only tested](#whats-only-tested).

## Getting started
`stet build` writes the program to tmp/main. Copy that to your PATH as `picks`. Its first argument is the store's folder, which is `db` here.

This example runs as shown in an empty folder. It adds four lines, indexes the open ones and finds some of them. Ann then takes the two most urgent, and finds only 25 of the 40 nuts, so a new line asks for the rest from another shelf.

    $ picks db init
    created an empty store
    $ picks db add bolt A-1 5
    added line 1
    $ printf 'screw\tA-4\t12\thigh\nclip\tA-10\t3\tlow\nnut\tB-2\t40\turgent\n' | picks db add-all
    added lines 2 to 4
    $ picks db create-index open 'status = open'
    created index open
    $ picks db query 'status = open and quantity > 10'
    2	screw	A-4	12	high	open
    4	nut	B-2	40	urgent	open
    # 2 matched, used index open
    $ picks db take ann --count 2
    4	nut	B-2	40	urgent	taken
    2	screw	A-4	12	high	taken
    # 2 taken, used index open
    $ picks db confirm ann 4 25 --rest D-9
    line 4 short by 15, added line 5
    $ picks db query 'item = nut'
    4	nut	B-2	40	urgent	short
    5	nut	D-9	15	urgent	open
    # 2 matched, scanned everything

The last query had to scan, since a line of nuts needn't be open. Each later example on this page goes on with the same store.

## The commands
`picks --help` lists them all. A change is *acknowledged* when its command prints its message. A command that fails says why, and exits with one of these codes.

| Exit code | Meaning |
|-|-|
| 1 | The request was refused, as for an unknown line. Nothing was changed. |
| 2 | There's a mistake in the arguments, a condition or a row. Nothing was changed. |
| 3 | Reading or writing failed. As after a kill, the change is there in full or not at all, and a query tells which. |
| 4 | A file is damaged or missing. See [Repairing damage](#repairing-damage). |

### Adding and changing lines
- `add ITEM SHELF QUANTITY` adds a line. The quantity is at least 1. The line is `normal` and `open`, unless `--priority` or `--status` says otherwise.
- `add-all` adds a line for each row of standard input, as one change. A row has an item, a shelf and a quantity, and then maybe a priority and a status, with tabs between them.
- `set-status STATUS ID...` changes the status of any number of lines, even taken ones. Where the status changes, it empties the picker and the fetched count.

Only `take` makes a line taken, so these three refuse that status with 2.

Every row for `add-all` has to end in LF or CRLF, even the last, so input that's cut inside a row adds nothing. A cut between rows can't be noticed, so check the ids that it prints against the number of rows that you sent.

`add-all` drops any byte-order marks (U+FEFF) at the start of a row, so spreadsheet exports can be joined with `cat`. A mark anywhere else in an item or a shelf is refused with 2, by `add` and `--rest` too.

### Handing lines to pickers
- `take PICKER [FILTER]` gives a picker up to `--count` open lines that match, or one by default. The highest priority comes first, and then the lowest id. It uses an index as a query for `status = open and (FILTER)` would, unless it's given `--scan`. Finding none isn't an error.
- `confirm PICKER ID COUNT` records how many were fetched. The full quantity makes the line `picked`, and fewer makes it `short`. If it's short, `--rest SHELF` adds an open line for what's missing, in the same change. It's refused unless that picker has the line taken and COUNT is at most its quantity, so it's safe to send twice.
- `release PICKER` makes all of that picker's taken lines open again. It uses an index that covers `status = taken and picker = PICKER`, such as one on `status = taken`, and otherwise scans.

**If a `take` never answered,** it may still have taken the lines, and sending it again would take more. Look first, and then fetch those lines or `release` them.

    $ picks db query 'status = taken and picker = ann'
    2	screw	A-4	12	high	taken
    # 1 matched, scanned everything
    $ picks db release ann
    released 1 line

### Queries and indexes
- `query [FILTER]` prints the lines that match, or every line if there's no filter, in order of id. Each has its id, item, shelf, quantity, priority and status, with tabs between them. `--long` adds the picker and the fetched count, each empty if there's none. `--scan` keeps it from using an index.
- `create-index NAME PREDICATE` declares an index, and `drop-index NAME` removes one.
- `indexes` lists each index's name, size and predicate.
- `verify` checks every file, and compares each index with the history.

Here one of the four open lines is canceled, and so leaves the index.

    $ picks db set-status canceled 1
    set 1 line to canceled
    $ picks db indexes
    open	3	status = open
    $ picks db verify
    ok: 5 lines, 1 index

## Conditions
Filters and predicates are both conditions. A comparison is a field, one of `=`, `!=`, `<`, `<=`, `>` and `>=`, and a value. Join comparisons with `and`, `or` and parentheses. `and` binds more tightly.

| Field | Values |
|-|-|
| `id`, `quantity` | whole numbers |
| `item` | a word such as `A-01/2`, or any text in quotes, compared byte by byte. A doubled quote stands for itself. |
| `shelf` | written as for `item`, and compared in the order below |
| `picker` | as for `item`. A line with no picker has `''`. |
| `priority` | `low` < `normal` < `high` < `urgent` |
| `status` | `open`, `taken`, `picked`, `short` or `canceled`, with `=` and `!=` only |

A filter that only rules out `picked`, `short` and `canceled` matches taken lines too, so an index of open lines doesn't cover it.

### The order of shelves
`<`, `<=`, `>` and `>=` compare shelves as they stand in the aisle, with or without quotes. So a picker's zone is a range:

    $ picks db take bob 'shelf >= A-2 and shelf <= A-20' --count 5
    2	screw	A-4	12	high	taken
    3	clip	A-10	3	low	taken
    # 2 taken, used index open

- Both shelves are read from the left, up to the first difference.
- Where both have a digit, 0 to 9, the two whole runs of digits are compared by their value, however long they are. A `-` or a `.` is never part of a number.
- Anywhere else, one byte of each is compared. A shelf that ends first comes first.
- If only leading zeros differ, the two whole shelves are compared byte by byte.

So A-1, A-02, A-2, A-2/9, A-2/10, A-9, A-10 and B-1 are in order. The zone above leaves out A-02 and A-20/1, which `shelf >= A-02 and shelf < A-21` takes in. `=` and `!=` are exact, so A-02 and A-2 are different shelves.

## The files
- `data/N.log` has the recent changes. Each is synced there before it's acknowledged.
- `data/N.receipt` says where that log's last change ends, and is synced next. It tells a log that has lost its end from one that a crash interrupted.
- `data/N.page` has the lines of one range of 4,096 ids (`init --page-lines`), either all of them or those in one index. A query reads the history's pages or one index's, and applies the log as it goes.
- `manifest` names the log, the pages and the indexes. It has each page's checksum, and a random salt for the log's, so that another store's files don't pass for them.

When the log holds a page's worth of lines, a *checkpoint* writes the changed pages to new files and replaces the manifest in one rename. Recovery is the same checkpoint, run by the next command, so interrupting it does no harm.

A running query keeps the pages that were in use when it began, however long it waits, so a forgotten one costs at most that much room. Later files are removed as usual. Once it ends or is killed, its pages go at the next checkpoint.

### Backing up and moving a store
Back up the whole folder while no command is running, and restore the whole folder. Restoring only some of its files, even the manifest alone, can drop later changes with no report.

The folder can be moved or replaced, or a link to it switched, while commands run. Each keeps to the store that it opened, even if it's still waiting. It finishes there or exits with 3, so a change that was under way isn't in the store that took its place.

### Speed and memory
On ten million lines, of which 10,000 were open, finding the open ones took 0.02 s by index and 0.7 s by scan, each in under 15 MB. `add-all` holds its input in memory, at about 250 MB for a million rows. `take` reads every line that matches but keeps only `--count` of them: out of a million open lines, taking one took 0.14 s and 13 MB, and taking all took 1.3 s and 480 MB.

## Repairing damage
A command that finds a damaged or missing file names it, and exits with 4. The examples here damage the store on purpose, so don't try them on a real one.

Damage that a crash could equally have left may go unreported. If the log is cut exactly where a change ends, before the empty frame that seals it, and the receipt is garbled but keeps its length, the later changes are lost with no report.

### Salvaging a damaged log
While the log or its receipt is damaged or missing, commands change nothing. `salvage` gets the store working again.

    $ rm db/data/1.receipt
    $ picks db query
    picks: "db/data/1.receipt" is missing
    $ picks db salvage
    salvaged: 5 lines kept

It keeps the pages' lines, every index, and the log's whole changes before the first damaged or lost one. It gives up the rest, even whole changes after that one, and removes the old log, so copy the folder first. If only the receipt is bad, nothing is lost.

**The ids of lost lines are given again,** since new ids follow the last line kept. **Lost changes of status must be made again,** and the count of lines doesn't show those. That includes `take`, `confirm` and `release`. A line whose `take` was lost is open again, so check what the pickers have in hand before any more are given out.

If neither file is damaged, as after a mere crash, it prints `the log is sound` and changes nothing. It mends nothing else: before it gives anything up, it checks the manifest and every page of the history, and exits with 4 if one is damaged or missing. Run `verify` afterward to check the indexes. If it's killed, run it again.

**A wrong manifest can still go unnoticed.** If an old one, or another store's, names no pages or only pages that are still there, `salvage` trusts it, and removes the pages that it doesn't name.

### Repairing a damaged index
If a damaged or missing page is an index's, the report says so. `indexes` still lists every index, with `damaged` in place of that one's size, and then exits with 4. Note its predicate, drop it and create it again from the history.

    $ echo x > db/data/3.page
    $ picks db indexes
    open	damaged	status = open
    picks: "db/data/3.page" is damaged. It belongs to the index open, and drop-index loses no lines
    $ picks db drop-index open
    dropped index open
    $ picks db create-index open 'status = open'
    created index open
    $ picks db verify
    ok: 5 lines, 1 index

A page that's reported with no such advice is the history's. **A damaged page of the history can stop all changes until a backup is restored,** since recovery has to read each page that the log changes.

## Earlier versions
A store from any earlier version opens as it is, with its indexes. Each version is named here for the first thing that it lacked, and it lacked all of the later ones too.

| Version | What it lacked |
|-|-|
| Before receipts | Its log had no receipt. |
| Before salts | Its manifest had no salt for the log, and no checksum of each page. |
| Before pickers | It had no `take`, `confirm` or `release`, and no line was taken. |
| Before aisle order | It compared shelves byte by byte. |
| Before pins | Its queries kept every old file, where today's *pin* just their own pages. It also let an item or a shelf have a byte-order mark. |

**Don't go back to an earlier version once this one has written to a store.** A version from before pickers reports the new files as damaged, and its `salvage` would give up their changes. One from before aisle order reports the manifest as damaged once this version has saved an index in it, which even a query does when it rebuilds one.

**A query can fail if an earlier version runs beside it.** This version removes no file while a query from before pins is running. But such a version's checkpoint doesn't see this one's queries, and can make one exit with 4.

**Files from before salts are checked less,** until they're rewritten. They aren't told from another store's, and a log that's lost along with its receipt can go unnoticed. Such a log is sound whenever it opens, even with no receipt. A checkpoint only rewrites a page if one of its lines has changed.

An index from before aisle order is *outdated* if its predicate has `<`, `<=`, `>` or `>=` on `shelf`. Any command but `init` and `salvage` first rebuilds it in the new order, which took under 0.5 s for each index on a million lines. If that fails, as on a full disk, commands warn, do without that index, and try again each time, until it works or the index is dropped.

A line that was stored with a byte-order mark keeps it, and can be queried, taken and confirmed like any other.

## What's proved
`stet prove` proves these rules for every input, within the limits that follow them. To *commit* a change is to append it to the log, which comes before it's acknowledged.

### Conditions and shelves
- Each comparison reads the field that it names, and its operator has the usual meaning. Shelves are compared in the order above, for numbers of any length.
- Of any two different shelves, exactly one comes first. If one comes before a second, and the second before a third, the first comes before the third.
- The check that a filter implies a predicate never says yes wrongly, for any conditions and any line. It says yes if the filter is the predicate.

### Queries
- A query searches an index only if every line that could match belongs in it, and never an outdated one. The index that it hands over for its report is the one that it searched, or none if it scanned.
- A query finds exactly the current lines that match its filter, once each and in order of id, whether it uses an index or scans. A line's current state is its last one in the log, or else the one in its page.

### Changes
- `add` commits the given picks under the ids that follow the last one, and `set-status` commits the named lines with the new status. It empties the picker and the fetched count just where the status changes, and alters nothing else. Neither commits a taken line.
- No item or shelf from `add` or `add-all`, and no shelf from `--rest`, reaches the store with a byte-order mark in it.
- A commit succeeds only after two writes, each followed by its sync. That they hold the change and its receipt is only tested. Any checkpoint that follows includes the change.
- If the log is found to need recovery, no change is made until recovery has succeeded. Telling whether it's needed is only tested.
- Every manifest that's saved leaves each index with exactly the qualifying lines of the history, however many indexes there are. The exception is an index that's still outdated. A new index isn't outdated, and no other becomes so.
- A checkpoint, which is also how it recovers, carries over every line as it is now, adds none, and keeps every index. Creating, rebuilding or dropping an index leaves the lines and the other indexes' names and predicates alone. A rebuilt index keeps its name and predicate, and is no longer outdated.
- New pages are synced before the manifest that names them is saved, and never take the number of a file that's in use.
- Old files are removed only once the manifest that does without them has been saved. No file that it names is removed, and no page unless a check found that no query was keeping it. That the check is right is only tested.
- A command opens the store's folder at most once, and reaches the store's files only through that open folder. The few lines that open it, and that look at the path again to see whether it has moved, are only tested.
- A command locks that folder before it reads the manifest or the log. That it keeps the lock until its change is made is only tested.

### Pickers
- `take` commits only lines that were open and match its filter, once each, as taken by that picker. So it never gives out a line that was taken when it opened the store. That two at once can't get the same line is only tested.
- It returns the lines that it committed, most urgent first, and no more than the count. If it leaves behind an open line that matches, then it took the full count, and none of the lines that it took is less urgent than that one, or as urgent with a higher id. That holds by index and by scan.
- `confirm` commits only for a line that this picker has taken, and a count that's at most its quantity. The line becomes picked if that's all of it and otherwise short, gets the count, and keeps everything else.
- A short pick and its rest are committed as one change, and the count plus the rest equals the quantity. The rest is open, on the given shelf, with the same item and priority and no picker. Otherwise no line is added.
- `release` commits exactly that picker's taken lines, as open and with no picker, and returns how many there were.

### Salvage
- No command but `init` and `salvage` saves a manifest or adds to the log unless reading the log has succeeded, and only `salvage` picks changes out of a damaged one.
- `salvage` runs a checkpoint only if reading the log reported damage, and not if the read just failed. It finds the log sound only if reading it succeeded.
- It runs that checkpoint only after it has read, without error, every page of the history that the manifest lists. That doesn't show that the manifest is the right one: see the warning under "Salvaging a damaged log".
- That checkpoint keeps the pages' lines, with every change that was rescued from the log. Telling damage from a crash, and choosing which changes to rescue, are only tested.

### Where the proofs stop
- Each proof is about one command. Those about lines and indexes assume that the store it found was sound: its pages in order, and its indexes in step with them or outdated. It's proved that `init` makes a sound store, that every later manifest keeps it so, and that `verify` says ok only of one. The counter that numbers new files is carried from `init` in the same way, but `verify` doesn't check it.
- An index from before aisle order is safe only if it's recognized as outdated when it has a range of shelves. Recognizing that is only tested.
- The proofs assume that a page, a manifest or a logged change reads back as it was written. They say nothing of what a crash leaves on the disk, or of which bytes are written to the log and its receipt.
- They start from a parsed condition or a change that's been handed to the store, and end at the function that hands each line over to be printed. The few lines that pass a command its arguments and the loaded store are only tested.

## What's checked at run time
Every read checks its file's checksums, and the log is checked against its receipt. `verify` reads everything, checks that the history's ids have no gaps or repeats, and compares each index with the history. It skips an outdated index that couldn't be rebuilt, with a warning.

## What's only tested
`stet test --thorough --scripts` runs the tests. A *drawn* case is one that a test makes up at random.

- Acknowledged changes survive, and others are whole or absent. The tests simulate kills, power cuts and failing disks at the file operations of each kind of write and of recovery, compare the store with a plain list, and kill the real program at random.
- Input that's cut inside a row adds nothing. Drawn lists are cut at every byte.
- Marks at the start of a row are dropped, and joined lists add the same lines as they do one at a time.
- A write that fills the disk gives its room back.
- A running query keeps its pages and no other file. Drawn runs open and close queries among changes, and a real one waits on its pipe and is killed.
- Commands that run at once take turns. Four real pickers also work at once and are killed at random, and each line must be fetched by just one.
- A command finishes in its own store, or exits with 3, if another is swapped in. The tests move, relink or remove the folder before each file operation of each command.
- `take` and `release` use an index that covers their lines, and `confirm` accepts every valid request and reports it rightly. Drawn runs of the three commands are compared with a plain list.
- Stores from earlier versions open, and their outdated indexes are recognized and sent to be rebuilt. A real one is opened under kills, power cuts and failing or full disks, and by two commands at once.
- Damage is reported. The tests try a changed byte in any kind of file, a missing file, a file from another store, a page, a manifest or a receipt of another length, a log that's cut short or zeroed from any point before its last change ends, and damage to a log and its receipt together. The warnings above say what isn't reported.
- A report names the index that has a damaged page, and names none for a page of the history.
- `salvage` keeps the right changes. Drawn histories have their log and receipt harmed, and must come back as they stood before the first harmed change, by scan and by index. It's also interrupted at each file operation, and run beside other commands.
- The last id is counted rightly, so that none is skipped or given twice.
- True implications are found. On small conditions, that's compared with trying every kind of line.
- Conditions and rows are read rightly, a predicate is saved as it was given, and answers are printed rightly, including the line that says which index was used. Drawn conditions on every field go from their text, through a saved predicate, to a printed answer, which is compared with a plain list's.
- The examples on this page print what they show.

## Finding your way in the code
- src/main.stet is the command line, and src/file_rules.stet limits how the whole program uses files.
- src/store.stet and its parts in src/store/ change a store, and src/snapshot.stet searches one.
- src/layout.stet reads and writes the files, and says which code allows for each earlier version. src/old_files.stet removes the files that are no longer used.
- The tests share src/helpers.tests and src/samples.tests, which has the one list of the kinds of write. The scripts in test/ run the built program.
