#!/bin/sh
# Shelves 20,000 scores on a real disk, adds 2,000 more, lowers the limit, adds every way in, and
# pins two scores.
set -eu
export LC_ALL=C

# Writes a catalog of this many scores. A few composers and instruments have most of them, and a
# longer catalog begins with a shorter one.
write_catalog() {
  awk -v count="$1" 'function skewed(n) { return int(exp(rand() * log(n))) }
  BEGIN {
    srand(1)
    forms = split("Sonata Prelude Minuet Waltz Nocturne Concerto Air Fugue", form)
    print "file,title,composer,instruments,period,difficulty"
    for (i = 1; i <= count; i++) {
      composer = skewed(500)
      printf "%d.pdf,%s No. %d,%c%d,Horn %d;Horn %d,Age %d,%d\n", i, form[1 + i % forms],
        skewed(60), 65 + composer % 26, composer, skewed(40), skewed(40), composer % 6, skewed(9)
    }
  }' > catalog.csv
}

list_links() { find shelf -type l -printf '%p\t%l\n' | sort; }
list_scores() { find scores -type f -printf '%p %i %T@\n' | sort; }

check_shelf() {
  fullest=$(find shelf -mindepth 1 ! -name '.*' -printf '%h\n' | sort | uniq -c | sort -rn | awk 'NR == 1 { print $1 }')
  [ "$fullest" -le "$1" ] || { echo "a folder has $fullest entries"; exit 1; }
  [ -z "$(find shelf -xtype l)" ] || { echo "a link leads nowhere"; exit 1; }
  sed '1d; s/,.*//' catalog.csv | sort > listed
  list_links | sed 's|.*/||' | sort -u | cmp - listed
  list_scores | cmp - scores-at-first
  "$PROGRAM" catalog.csv scores shelf | tail -n 1 | grep -q 'No links need to change'
}

mkdir scores
seq -f 'scores/%g.pdf' 22000 | xargs touch
list_scores > scores-at-first

write_catalog 20000
"$PROGRAM" catalog.csv scores shelf --apply > out
check_shelf 20

# A tenth more stock leaves at least nine links in ten exactly where they were.
list_links > before
write_catalog 22000
"$PROGRAM" catalog.csv scores shelf --apply > out
check_shelf 20
moved=$(list_links | comm -23 before - | wc -l)
echo "$moved of $(wc -l < before) links moved"
[ "$((moved * 10))" -le "$(wc -l < before)" ]

"$PROGRAM" catalog.csv scores shelf --apply -n 7 > out
check_shelf 7

# The tree moves whole when the other ways are added, and each of them has every score.
(cd shelf && find . ! -name '.*' | sort) > before
"$PROGRAM" catalog.csv scores shelf --apply --by mixed,instrument,composer,period,difficulty > out
check_shelf 7
(cd shelf/Mixed && find . ! -name '.*' | sort) | cmp - before
[ "$(ls shelf | wc -l)" -eq 5 ]
for way in shelf/*; do
  find "$way" -type l -printf '%l\n' | sed 's|.*/||' | sort -u | cmp - listed
done

# Each composer has just one folder.
sed 1d catalog.csv | cut -d, -f3 | sort -u | sed 's/^/Composer - /' > composers
find 'shelf/By composer' -name 'Composer - *' -printf '%f\n' | sort | cmp - composers

# Pinning adds links to the top folder while it has room, and touches no other link.
pin_every() {
  awk -v step="$1" '{ print $0 "," (NR == 1 ? "pinned" : (NR - 1) % step ? "" : "yes") }' catalog.csv > pinned.csv
  "$PROGRAM" pinned.csv scores shelf --apply > out 2> err
}

list_links > before
pin_every 10000
if pin_every 1; then echo "every score was pinned"; exit 1; fi
grep -q '5 folders and 22,\?000 pinned scores' err
changed=$(list_links | comm -3 before - | sed 's|^\tshelf/[^/]*\t||' | sort | xargs)
[ "$changed" = '../scores/10000.pdf ../scores/20000.pdf' ]
