#!/bin/sh
# Shelves Hymn 1 to Hymn 2500 ten at a time, rising and falling. No hymn may ever lie more than four
# folders deep.
set -eu

# Takes a folder to work in, and the arguments for seq.
shelve_hymns() (
  mkdir -p "$1/scores"
  cd "$1"
  shift
  seq "$@" | sed 's/.*/&.pdf,Hymn &,Bach,Organ,Baroque,3/' > rows
  cut -d, -f1 rows | (cd scores && xargs touch)
  for count in $(seq 10 10 2500); do
    { echo 'file,title,composer,instruments,period,difficulty'; head -n "$count" rows; } > catalog.csv
    "$PROGRAM" catalog.csv scores shelf --apply > out
    buried=$(find shelf -mindepth 6 -print -quit)
    [ -z "$buried" ] || { echo "with $count hymns: $buried"; exit 1; }
  done

  [ "$(find shelf -type l -xtype f | wc -l)" -eq 2500 ]
)

shelve_hymns rising 1 2500
shelve_hymns falling 2500 -1 1
