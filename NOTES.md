# Notes

## Open questions about the spec
- **Is there a lower size limit?** The spec gives only the most entries that a folder may have, so
  that's the only limit that changes a division. Nearly empty folders are avoided when a division is
  chosen, but one whose stock dwindles stays as it is. When 5,000 scores dwindle to 15, they still
  take 45 folders. To start over, build a shelf in a new folder.
- **Is a new folder a change to a division?** Taken as no, provided that no score moves. So a
  composer who is new to a folder that's divided by composer may get a folder beside the others.
  But one who went under "Other composers" with one score is still there with 300. Giving them a
  folder would move their scores.
- **Does a full folder break its parent's division?** Taken as no. It's divided inside itself, and
  its name and its neighbors stay. So stock that always lands in one range makes that branch deeper.
  A series of 500 that comes ten at a time ends up 24 folders deep, and in the end runs are refused.
  The alternative is to split a full range into two neighbors, which renames a familiar folder.
- **Should a link's name be kept for a score that's out of stock?** Taken as no. So a new edition may
  take over "Air - Bach.pdf", and namesakes that come back may swap numbers. A catalog that has only
  its header counts as no stock, and empties the shelf. Keeping names would leave gaps in the numbers.
- **Do hidden files count as entries?** Taken as no, since staff don't see them. The shelf's own
  record is one, in the top folder. But a Mac's `.DS_Store` stops the run if its folder has to go,
  and a `Thumbs.db` from Windows always does. The alternative is to remove such files.

## Rules that must always hold
1. I can reach every score in the catalog by opening folders.
2. A score fits the label of every folder that I opened to reach it.
3. No folder shows me more entries than the number that I chose.
4. A division that I know stays as it is, unless it would have too many entries.
5. My score files are never moved, changed or removed, and nor is a file that I left on the shelf.
6. A preview changes nothing, and shows the changes that applying it would make.

## Other rules
- A folder is divided once it has more scores than the limit. It then holds only folders, and stays
  divided if its stock dwindles or the limit is raised. Its division is remembered while it's empty.
- A division is useful if no folder keeps over four fifths of the scores, and at most a third are
  under "Other" or "Unknown". The useful one that leaves the least to search is chosen. If there's
  none, ranges of composers are tried, and then ranges of titles.
- A value with fewer scores than a fifth of the limit, or with just one if the limit is over 2, goes
  under "Other composers" or the like, unless it would be alone there. A blank goes under "Unknown".
- A value that has been under "Other" stays there, however much it grows.
- A division with too many entries merges its smallest folders, and is only replaced if that leaves
  it useless. The report marks it with `!`. What was inside a merged folder is divided afresh.
- A score has at most one link for each of its instruments. The folder that one leads to isn't
  divided again by the score's other instruments.
- Values that differ only in case or in extra spaces are the same. Accents, punctuation and a missing
  space make them differ, so "J.S. Bach" isn't "J. S. Bach".
- Ranges ignore case and accents, and put No. 2 before No. 10. Punctuation counts as a space, so
  D'Indy comes before Debussy. "A to Sc" takes in all that begins with Sc, and # stands for what
  comes before A. Ranges of titles go by the link's name.
- A link is called "Title - Composer.pdf", and a blank title is taken from the file's name. Namesakes
  get (2), (3) and so on, and keep their numbers while they're in the catalog.
- In a name, a slash becomes a look-alike, and the middle of a very long text is left out. A range
  always shows both of its ends.
- Links are relative. If the shelf or the scores move on their own, the next run mends the links.
- A run changes nothing if any row's file is missing, is listed twice, has `..` in its path or leads
  out of SCORES. Nor may it be behind a link, if the shelf is inside SCORES. Files that the catalog
  doesn't list are ignored.
- A run changes nothing if a path inside the shelf would be over 3,800 bytes, as Linux might not open
  it. That allows 255 bytes for the shelf's own path. A Mac stops at 1,023 in all, which isn't checked.
- The shelf's links and folders belong to the command, so any that staff add are removed. Any other
  file there stops the run until it's moved. A hidden one only does if its folder has to go.
- New links are made before old ones go, unless they need the same name. So while a run is under
  way, or after one was cut short, a folder may be over the limit. The run that finishes the job
  doesn't repeat its `!` marks.
- A `.shelves.json` that can't be read stops the run. So does one that was edited so that a folder's
  name would be false, or the same as another's.
- Runs on the same shelf take turns, and one that has to wait uses the catalog as it is when its turn
  comes. On a network disk, runs from different machines may not take turns.
