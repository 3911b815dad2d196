#!/bin/sh
# Shelves Hymn 1 to Hymn 2500 ten at a time, rising and falling, and then in large deliveries. No
# hymn may ever lie more than four folders deep.
set -eu

# Takes a folder to work in, the size of a delivery, and the arguments for seq.
shelve_hymns() (
  mkdir -p "$1/scores"
  cd "$1"
  size=$2
  shift 2
  seq "$@" | sed 's/.*/&.pdf,Hymn &,Bach,Organ,Baroque,3/' > rows
  cut -d, -f1 rows | (cd scores && xargs touch)
  for count in $(seq "$size" "$size" 2500); do
    { echo 'file,title,composer,instruments,period,difficulty'; head -n "$count" rows; } > catalog.csv
    "$PROGRAM" catalog.csv scores shelf --apply > out
    buried=$(find shelf -mindepth 6 -print -quit)
    [ -z "$buried" ] || { echo "with $count hymns: $buried"; exit 1; }
  done

  [ "$(find shelf -type l -xtype f | wc -l)" -eq 2500 ]
)

shelve_hymns rising 10 1 2500
shelve_hymns falling 10 2500 -1 1
shelve_hymns large 500 1 2500
