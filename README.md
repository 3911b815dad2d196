# shelves

Builds a tree of symbolic links to a sheet music catalog, so that staff can browse thousands of
scores in folders of a comfortable size. Each branch is divided by whichever of instrument, composer,
period and difficulty suits it best, or else into alphabetical ranges. As stock changes, the
divisions stay as they are, and a range that fills up is split into neighbors. You can also
have ways in by one attribute, where staff can look up any composer or instrument by name.

    shelves CATALOG SCORES SHELF [--by LIST] [--max-entries N] [--links] [--apply]

- CATALOG is a UTF-8 CSV file with the columns `file`, `composer`, `instruments`, `period` and
  `difficulty`, and optionally `title` and `pinned`. Only `file` has to be filled in. Put `;` or `,`
  between instruments. Cells are separated by commas, semicolons, tabs or bars, as the header is.
- SCORES is the folder that those files are in. It's only ever read.
- SHELF is the folder for the tree. The first time, it has to be new or empty. The files that
  Windows and macOS leave when you browse (`.DS_Store`, `Thumbs.db` and `desktop.ini`) don't count,
  and are only removed along with their folder.
- `--by LIST` names the ways in, with commas between: `instrument`, `composer`, `period`,
  `difficulty`, and `mixed`, which is the tree described above. The shelf remembers them, and it's
  `mixed` at first. With several, the top folder has a folder for each, so there can't be more ways
  than the limit.
- `--max-entries N`, or `-n N`, is the most entries in any folder. The shelf remembers it, and it's
  20 at first.
- Without `--apply`, the command only previews the tree and the link changes. `--links` draws the
  links in that tree too.

It exits with 0 on success, 1 if it refused or failed, and 2 for a wrong command line. The report
marks with `!` each folder that's split or divided anew. If a run is cut short, run it again. That
finishes the job, but doesn't print the first run's `!` marks. If a branch would be too deep for its
scores to be opened, the run is refused, and you can build a shelf in a new folder.

In a way by an attribute, every value has its own folder, inside alphabetical ranges if there are
too many. Values that sort alike, such as Dvořák and Dvorak, share a range, so a run with more of
them than the limit is refused. A way that stays keeps its divisions. One that you drop is
forgotten, so to redo a poor tree, apply a run without it and then ask for it again.

In the mixed way, rare composers go under "Other composers". When that's full it's divided inside
itself, and over time this can get very deep. A way by composer avoids it.

## Correcting the catalog

Scores with the same title and composer are namesakes, and their links are told apart by (2), (3)
and so on. **Correct namesakes in one run,** so that each number still opens the same edition.

When a title or composer changes, the score keeps its number if its new name sorts like its old one,
as with Dvorak and Dvořák. It also does if one of its namesakes is renamed in the same run, and
they're still namesakes. If two scores want the same name and number, one whose name sorts as before
gets it, or else the earlier row. Every other score, renamed or new, then gets the lowest free
number, in row order. So "Air" (2), retitled "Air (Urtext)", loses its number.

A title, composer, instrument, period or difficulty is read as if it had no soft hyphen (U+00AD),
zero-width space (U+200B), word joiner (U+2060) or U+FEFF, and a cell with nothing else is blank. A
shelf that has such names changes as if you had corrected those rows. Other characters still count,
and capitals aren't matched by Turkish rules. So "Fazıl Say" and "FAZIL SAY" are two composers,
until you spell them alike.

## Pinning scores

Put `yes` in the `pinned` column to give a score one more link, directly in the top folder, with the
same name as its others. `no` or a blank doesn't pin it. Capitals and surrounding spaces don't
matter, and anything else refuses the run. There's just one such link, whatever the ways in, and an
undivided top folder has it already. Pinning or unpinning never moves or renames another link.

Pinned links count toward `--max-entries`, and the top folder's folders don't make room for them. If
they don't fit, even because new stock needs another folder there, the run is refused and changes
nothing. You can pin fewer, or raise the limit, which moves nothing on an existing shelf. A new shelf
may use a higher limit for more folders, so apply it without pins first. With several ways in, the
top folder has just a folder for each, and the rest of its room is always free for pins.

A run is also refused if a pinned link needs the name of a folder beside it, or of a file such as
`Thumbs.db` that's there.

## Try it

Build it with `stet release -o out/shelves`, and put `out` on your PATH. Then, in an empty folder:

    mkdir scores
    touch scores/1.pdf scores/2.pdf scores/3.pdf scores/4.pdf scores/5.pdf
    cat > catalog.csv <<END
    file,title,composer,instruments,period,difficulty
    1.pdf,Air,Bach,Violin,Baroque,2
    2.pdf,Duet,Bach,Violin;Cello,Baroque,2
    3.pdf,Gigue,Bach,Cello,Baroque,2
    4.pdf,Prelude,Bach,Cello,Baroque,2
    END
    shelves catalog.csv scores shelf -n 3 --links

The preview begins with this tree, and goes on to list the links:

    shelf (4)
    ├── Instrument - Cello (3)
    │   ├── Duet - Bach.pdf
    │   ├── Gigue - Bach.pdf
    │   └── Prelude - Bach.pdf
    └── Instrument - Violin (2)
        ├── Air - Bach.pdf
        └── Duet - Bach.pdf

Apply it, and then add a score:

    shelves catalog.csv scores shelf -n 3 --apply
    echo '5.pdf,Romance,Elgar,Violin,Romantic,4' >> catalog.csv
    shelves catalog.csv scores shelf --apply

The second run prints:

    + Instrument - Violin/Romance - Elgar.pdf -> 5.pdf

    Added 1 link and 0 folders, and removed 0 links and 0 folders.

To let staff look up a composer or an instrument, choose those ways in:

    shelves catalog.csv scores shelf --by instrument,composer

That preview begins:

    shelf (5)
    ├── By composer (5)
    │   ├── Composer - Bach (4)
    │   │   ├── Instrument - Cello (3)
    │   │   └── Instrument - Violin (2)
    │   └── Composer - Elgar (1)
    └── By instrument (5)
        ├── Instrument - Cello (3)
        └── Instrument - Violin (3)

    ! the ways in change from mixed to composer,instrument

## What's proved, and what's only tested

A run plans the tree, lists the changes that the shelf needs, and then applies them.

Proved of the plan, for any scores and any earlier divisions, provided that planning finishes and
isn't refused:

- In every way, every score is reached through labels that fit its row's composer, period and
  difficulty, and by each of its instruments.
- Every link is to a score in the catalog, whose row fits each label on the link's path. For a duet,
  one of its instruments fits them all. A range of titles goes by the link's name.
- No folder has more entries than the limit, counting pinned links.
- The planned paths are just the tree's folders and links, and the pinned links. None comes twice.
- Every pinned score has a link directly in the top folder. That's one extra link if the folder is
  divided, and its usual link if not. No other score gets an extra one.
- The plan refuses pinned links when they'd put the top folder over the limit, or one has the name
  of a folder there, and at no other time.
- A way's tree, and what's remembered of it, depend only on the scores, their links' names, the
  limit and its own memory. So adding or dropping another way doesn't change its divisions.
- In a way by an attribute, each value in stock has a folder, directly in the way or its ranges,
  with all of the value's scores and no others. What's inside it depends only on those scores, their
  links' names, the limit and the value's own divisions, whatever happens to the ranges.

Proved of the plan from one run to the next. This holds in the mixed way, inside a value's folder,
and of a way's ranges, where each value counts as one score. Here a range counts as split even if it
comes out whole, because it was too small to cut or its parts were merged again:

- A range is only split if it, or a folder inside it, would have too many entries. The folder above
  keeps its other ranges, unless that folder or one further up is marked with `!` too.
- What's inside a folder that's split, or that had no room for a split, may be divided afresh. Any
  other folder keeps its division unless that would give it too many entries, and is marked just if
  its division changes.
- A division that's kept has the same attribute, and all of its ranges or named values. A value that
  has been under "Other" stays there.
- Each folder's division is remembered for the next run. A folder that's out of stock keeps its
  division too, by the same rules.
- If a score's row and link name haven't changed, it stays in each folder that it was in, unless that
  folder is split or one above it is marked. It may be further down inside that folder.

Proved of the list of changes, provided that reading the shelf gives each path once, and a folder
before what it holds:

- It adds just the paths that are missing, and removes just those that aren't wanted.
- It makes a folder before what goes in it, and empties a folder before it goes.
- It adds before it removes, except for what has the name of something new, or is inside that. It
  never removes a link that it has added.

Proved of the command:

- A preview writes nothing.
- Applying saves no file but the shelf's `.shelves.json`, and renames nothing. It only removes what
  it has just seen to be a link, a folder, or a plain file with a browser's name, such as `Thumbs.db`.
- Applying makes no path that's too long for Linux to open, if the shelf's own is at most 255 bytes.
- Applying saves `.shelves.json` first. Then it only touches the paths in the list of changes, and
  browsers' files in folders that are going. If it succeeds, it has been through the whole list.

Checked as it runs:

- It can't write outside SHELF, except to make the folders above it if they're missing.
- The names in a folder differ, and none is hidden or has a slash. If one did, the run would stop
  before it changed anything on the shelf. The proofs about paths and remembered divisions rest on
  this.
- The divisions in `.shelves.json` have ranges that are in order, and names that match their values.
- In a way by an attribute, all the spellings of a value sort alike, so they fit the same ranges.

Only tested:

- Reading the catalog, with its separator and invisible characters, and finding its files.
- Which spellings count as the same value, and the alphabetical order. The proofs share these with
  the code.
- That a folder's name, as staff would read it, says what its label does, and that no two names
  differ only in case.
- That a link has its score's title, and keeps its name from run to run. Which numbers are kept
  through a correction.
- That a pinned link has the same name as the score's others, that pinning changes no other link and
  nothing that's remembered, and that no shelf is made if the pinned links don't fit. The advice
  that's given then.
- Reading the shelf and its memory back, and using the limit that it remembers.
- Which names are a browser's, that such files only stop a run if they're in a pinned link's way,
  and that a score with such a name is never removed.
- That a full range is split, and how it's cut. That the folder above is only marked if it had no
  room, and that a new shelf has no splits.
- That a value has no second folder and keeps its spelling, and that "Unknown" is directly in its way.
- That a way's ranges are those that titles would get, that it's marked when it first needs them,
  and that 500 composers lie at most three ranges deep.
- That a branch's marks reach the report with the right paths, in a way by an attribute or among
  several ways. That no unchanged score leaves a folder without a printed `!` line for it or one
  above it, and whether a range that keeps its name is called split or divided anew.
- Reading `--by`, refusing ways that can't fit, reporting a change of ways, and forgetting a way
  that's dropped.
- That a series stays shallow. 2,500 hymns, ten at a time, lie at most four folders deep.
- That a link's target leads to its score's file, and that a link which can't be made stops the run.
- That applying follows the list's order. That's what keeps a new link from being removed, and lets
  staff find a score throughout its move.
- That a browser's file is only removed along with its folder. The proofs would also allow removing
  one that has taken the place of a link that's going.
- That a run doesn't undo one that had a newer catalog.
- That planning always finishes, and that its choices are good ones. The proofs would allow nearly
  empty folders, and a tree that's far deeper than it needs to be.
- That the printed tree, changes and marks match the plan and the disk, also with two runs at once,
  and that the next run finishes the job after a power cut or a failing disk.

A catalog of 100,000 scores took 2 to 5 seconds to preview and 4 to 8 to apply, in about 350 MB.
A run that splits a range took about a second more. With all five ways, it took about 8 seconds to
preview and 15 to apply, in about 1 GB.
NOTES.md has the finer rules.
