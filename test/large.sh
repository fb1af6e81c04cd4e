#!/bin/sh
# Runs each command of the built program on a million lines, of which one in a hundred is open.
set -eu

expect() {
  [ "$1" = "$2" ] || { echo "expected '$2', but got '$1'"; exit 1; }
}

picks() { "$PROGRAM" db "$@"; }

awk 'BEGIN {
  for (id = 1; id <= 1000000; id++)
    printf "SKU-%d\tA-%d\t%d\tnormal\t%s\n", id % 50021, id % 907, id % 41 + 1, id % 100 ? "picked" : "open"
}' > rows

picks init > /dev/null
expect "$(head -c -1 rows | picks add-all 2>&1 | cut -d : -f 2)" ' row 1000000'
expect "$(picks add-all < rows)" 'added lines 1 to 1000000'
picks create-index open 'status = open' > /dev/null

awk '/open$/ { print NR "\t" $0 }' rows > open
picks query 'status = open' > answer
echo '# 10000 matched, used index open' | cat open - | cmp - answer
picks query 'status = open' --scan > answer
echo '# 10000 matched, scanned everything' | cat open - | cmp - answer

# A zone, by scan and by an index of its own.
zone='shelf >= A-9 and shelf <= A-20'
awk '{ bay = substr($2, 3) + 0 } bay >= 9 && bay <= 20 { print NR "\t" $0 }' rows > zone
picks query "$zone" > answer
echo '# 13236 matched, scanned everything' | cat zone - | cmp - answer
picks create-index zone "$zone" > /dev/null
picks query "$zone" > answer
echo '# 13236 matched, used index zone' | cat zone - | cmp - answer
picks drop-index zone > /dev/null

# Conditions nearly as long as an argument can be.
some_ids() { seq 100 100 "$1" | awk '{ printf "%sid=%d", (NR > 1 ? " or " : ""), $1 }'; }
expect "$(picks query "status = open and ($(some_ids 900000))" | tail -n 1)" '# 9000 matched, used index open'
far_shelf="A-1$(printf %0120000d 0)"
expect "$(picks query "status = open and shelf < $far_shelf" | tail -n 1)" '# 10000 matched, used index open'
"$PROGRAM" empty init > /dev/null
"$PROGRAM" empty create-index listed "$(some_ids 900000)" > /dev/null
expect "$("$PROGRAM" empty query "$(some_ids 899900)")" '# 0 matched, scanned everything'

# A query whose answer overfills its pipe doesn't hold up the changes that it feeds.
picks query 'status = open' | while read -r id _; do
  if [ "$id" != '#' ] && [ $((id % 100000)) = 100 ]; then
    timeout 120 "$PROGRAM" db set-status picked $(seq "$id" 100 $((id + 99900))) > /dev/null
  fi
done
expect "$(picks indexes | cut -f 2)" 0
expect "$(picks verify)" 'ok: 1,000,000 lines, 1 index'

# That leaves 245 pages, a log and its receipt.
picks drop-index open > /dev/null
expect "$(ls -A db/data | grep -c .)" 247

# A log of a million lines, with a bad byte in the change that follows them.
"$PROGRAM" logged init --page-lines 2000000 > /dev/null
"$PROGRAM" logged create-index open 'status = open' > /dev/null
"$PROGRAM" logged add-all < rows > /dev/null
size=$(wc -c < logged/data/1.log)
for item in bolt nut; do "$PROGRAM" logged add "$item" A-1 5 > /dev/null; done
printf x | dd of=logged/data/1.log bs=1 seek="$size" conv=notrunc 2> /dev/null
expect "$("$PROGRAM" logged salvage)" 'salvaged: 1,000,000 lines kept'
"$PROGRAM" logged query 'status = open' > answer
echo '# 10000 matched, used index open' | cat open - | cmp - answer

# One picker takes all of a million open lines, and gives back all but one.
"$PROGRAM" busy init > /dev/null
"$PROGRAM" busy create-index open 'status = open' > /dev/null
awk -F '\t' '{ print $1 "\t" $2 "\t" $3 "\t" (NR % 2 ? "low" : "high") }' rows > mixed
"$PROGRAM" busy add-all < mixed > /dev/null
"$PROGRAM" busy take ann --count 1000000 > answer
for priority in high low; do
  awk -v priority="$priority" '$4 == priority { print NR "\t" $0 "\ttaken" }' mixed
done > taken
echo '# 1000000 taken, used index open' | cat taken - | cmp - answer
expect "$("$PROGRAM" busy confirm ann 2 1 --rest D-9)" 'line 2 short by 2, added line 1000001'
expect "$("$PROGRAM" busy release ann)" 'released 999,999 lines'
expect "$("$PROGRAM" busy take bob --scan | cut -f 1 | head -n 1)" 4

# Salvage checks all of its pages.
rm busy/data/*.receipt
expect "$("$PROGRAM" busy salvage)" 'salvaged: 1,000,001 lines kept'
expect "$("$PROGRAM" busy verify)" 'ok: 1,000,001 lines, 1 index'
