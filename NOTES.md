# Notes

## Rules that must always hold
1. I can reach every score in the catalog by opening folders, through each of the ways in.
2. A score fits the label of every folder that I opened to reach it.
3. No folder shows me more entries than the number that I chose.
4. A folder that I know keeps its name, its division and each score whose row and link name haven't
   changed, unless it or a folder above it would have had too many entries, and a `!` line marks
   that one. A value's own divisions only change for a folder of its own. If I change the ways in, a
   `!` line says so, and a way may move whole or be dropped, but that never changes another's
   divisions. The one exception is a run that finishes the job of one that was cut short, which
   doesn't print that one's `!` lines.
5. Nothing in my scores' folder is ever moved, changed or removed. Links aside, the only files that
   are removed from the shelf are a file browser's, from a folder that has to go.
6. A preview changes nothing, and shows the changes that applying it would make.
7. In a way by an attribute, each value in stock has exactly one folder, directly in the way or its
   ranges. That holds all of the value's scores, and no others.
8. Pinning or unpinning a score never moves or renames any other link, including the score's usual
   ones.
9. Namesakes that I correct together keep their numbers, except where two scores want the same name
   and number.
10. What the cells hold never changes how the catalog's columns are found.

## Pinned scores
- When the pinned links don't fit, only a shelf that no run has been applied to is told to apply
  without pins first.
- A pinned link's name is taken if a folder or a browser file beside it has it in any capitals.
- A pinned link is listed and counted in the changes like any other, and isn't counted again in the
  tree's numbers.

## The ways in
- A run with more ways than the limit is refused even if they're only remembered. Their names are in
  lower case, with no spaces around the commas.
- A score's link has the same name in every way.
- The first `!` line says when an existing shelf's ways change. A way that's new has no marks.
- If a folder moves in the run that marks it, a range that's split is named where it was, as in the
  `-` lines. A folder that's divided anew is named where it now is.
- The folders of several ways stay when the catalog is empty. No other folder is ever empty.
- In a way by an attribute, "Unknown" is directly in the way's folder. A value's folder keeps the
  spelling that it first had, even after being out of stock.
- The ranges that hold a way's values follow the rules below for ranges of titles, with each value
  as one score, and "Unknown" as one entry of the way's folder. A way that first needs ranges is
  marked as divided anew. 500 composers at the default limit lie at most three ranges deep.
- A range beside values that sort alike may be nearly empty, if there's no other place to cut.
- A value's folder, or "Unknown", has its own divisions, and takes them along when the ranges above
  it change. The rules below apply inside it, and in the mixed way.

## Other rules
- A folder is divided once it has more scores than the limit. It then holds only folders, and stays
  divided if its stock dwindles or the limit is raised. Its division is remembered while it's empty.
  There's no lower limit on a folder's size.
- A division is useful if no folder keeps over four fifths of the scores, and at most a third are
  under "Other" or "Unknown". The useful one that leaves the least to search is chosen. If there's
  none, ranges of composers are tried, and then ranges of titles.
- A value with fewer scores than a fifth of the limit, or with just one if the limit is over 2, goes
  under "Other composers" or the like, unless it would be alone there. A blank goes under "Unknown".
- A new value may get a folder if no score moves. One that has been under "Other" stays there,
  however much it grows.
- A division with too many entries merges its smallest folders, and is only replaced if that leaves
  it useless. It's marked as divided anew. What was inside a merged folder is divided afresh.
- If new stock or a lower limit puts a range over the limit, and it would be divided into ranges of
  the same kind, those take its place in the folder above. It's marked as split, if it had a folder.
  Any other division goes inside it. So do ranges, on a new shelf or in a folder that's divided
  anew.
- A range that's split into several is marked as split, even if one of them has its old name. One
  that has too few scores to cut, and stays without its division, is marked as divided anew. If a
  folder above has no room and puts a range together again where it was, only that folder is marked.
- If the ranges that replace a full one are over the limit too, they're divided inside themselves.
  But from the fourth range down, it's the innermost ones that take its place.
- A folder with no room for a split merges its ranges into a few wide ones, each about two thirds
  full. If it's a range of the same kind, it's split into those, and otherwise it's marked as
  divided anew. Either way, what was inside it is divided afresh.
- A series of 2,500 at the default limit lies at most four ranges deep, in whatever order it comes.
  A shelf that's already deeper stays so until a folder is over the limit.
- A score has at most one link for each of its instruments. The folder that one leads to isn't
  divided again by the score's other instruments.
- Values that differ only in case or in extra spaces are the same. Accents, punctuation and a missing
  space make them differ, so "J.S. Bach" isn't "J. S. Bach".
- Ranges ignore case and accents, and put No. 2 before No. 10. Punctuation counts as a space, so
  D'Indy comes before Debussy. "A to Sc" takes in all that begins with Sc, and # stands for what
  comes before A. Ranges of titles go by the link's name.
- A link is called "Title - Composer.pdf", and a blank title is taken from the file's name.
  Namesakes keep their numbers while they're in the catalog, but a name isn't kept for a score
  that's out of stock.
- A catalog that's cut short at the end of a row is taken as less stock, and one with only its
  header empties every way.
- Scores are namesakes if their links' names would sort alike with no numbers. No number counts as 1.
- The `file` cell keeps its invisible characters, and so does a title that's taken from it.
- In a name, a slash becomes a look-alike, and the middle of a very long text is left out. A range
  always shows both of its ends.
- Links are relative. If the shelf or the scores move on their own, the next run mends the links.
- A run changes nothing if any row's file is missing, is listed twice, has `..` in its path or leads
  out of SCORES. Nor may it be behind a link, if the shelf is inside SCORES. Files that the catalog
  doesn't list are ignored.
- A run changes nothing if a path inside the shelf would be over 3,800 bytes, as Linux might not open
  it. That allows 255 bytes for the shelf's own path. A Mac stops at 1,023 in all, which isn't checked.
- The shelf's links and folders belong to the command, so any that staff add are removed. Any other
  file there stops the run until it's moved. A hidden one isn't an entry, and only stops the run if
  its folder has to go.
- A browser file is a plain file with one of the three names in README.md, in any capitals. It isn't
  an entry, and isn't in the report. A new link that needs its name is numbered instead, unless it's
  a pinned link. If the shelf is inside SCORES, one that the catalog lists is a score, and stops the
  run if its folder has to go.
- New links are made before old ones go, unless they need the same name. So while a run is under
  way, or after one was cut short, a folder may be over the limit.
- A `.shelves.json` that can't be read stops the run. So does one that was edited so that a folder's
  name would be false, or the same as another's.
- Runs on the same shelf take turns, and one that has to wait uses the catalog as it is when its turn
  comes. On a network disk, runs from different machines may not take turns.
