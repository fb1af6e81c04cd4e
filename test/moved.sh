#!/bin/sh
# Swaps the built program's store, by a move and by a link, while it adds a million lines.
set -eu

seq 1000000 | sed 's/.*/bolt\tA-&\t5/' > rows
for swap in move link; do
  mkdir "$swap"
  cd "$swap"
  "$PROGRAM" other init > /dev/null
  seq 10000 | sed 's/.*/nut\tB-&\t7/' | "$PROGRAM" other add-all > /dev/null
  cp -R other nuts
  "$PROGRAM" first init > /dev/null
  if [ "$swap" = move ]; then mv first db; else ln -s first db; fi

  "$PROGRAM" db add-all < ../rows > /dev/null &
  until [ -s db/data/1.log ] || [ ! -e db/data/1.log ]; do kill -0 $!; done
  if [ "$swap" = move ]; then mv db first; mv other db; else ln -sfn other db; fi
  wait $!

  diff -r nuts/ db/
  [ "$("$PROGRAM" first verify)" = 'ok: 1,000,000 lines, 0 indexes' ]
  cd ..
done
