# shelves

`shelves` lets the staff of a sheet music shop browse thousands of score files in folders of a
comfortable size. It reads your catalog and builds a *shelf*, which is a tree of folders with
symbolic links to the scores. The score files never move.

Each folder is divided by whichever of instrument, composer, period and difficulty suits it best, or
else into alphabetical ranges. Run it again when your stock changes. The divisions that staff know
stay as they are, unless a folder would have too many entries.

## Try it

Build it with `stet release -o out/shelves`, and put `out` on your PATH. Then, in an empty folder:

    mkdir scores
    touch scores/1.pdf scores/2.pdf scores/3.pdf scores/4.pdf scores/5.pdf
    cat > catalog.csv <<END
    file,title,composer,instruments,period,difficulty
    1.pdf,Air,Bach,Violin,Baroque,2
    2.pdf,Duet,Bach,Violin;Cello,Baroque,2
    3.pdf,Gigue,Bach,Cello,Baroque,2
    4.pdf,Prelude,Bach,Cello,Baroque,2
    END
    shelves catalog.csv scores shelf -n 3 --links

The preview begins with this tree, and goes on to list the links:

    shelf (4)
    ├── Instrument - Cello (3)
    │   ├── Duet - Bach.pdf
    │   ├── Gigue - Bach.pdf
    │   └── Prelude - Bach.pdf
    └── Instrument - Violin (2)
        ├── Air - Bach.pdf
        └── Duet - Bach.pdf

Nothing has been written yet. Make the shelf with `--apply`, and then add a score:

    shelves catalog.csv scores shelf -n 3 --apply
    echo '5.pdf,Romance,Elgar,Violin,Romantic,4' >> catalog.csv
    shelves catalog.csv scores shelf --apply

The second run prints:

    + Instrument - Violin/Romance - Elgar.pdf -> 5.pdf

    Added 1 link and 0 folders, and removed 0 links and 0 folders.

To let staff look up a composer or an instrument, ask for a *way in* by each:

    shelves catalog.csv scores shelf --by instrument,composer

That preview begins:

    shelf (5)
    ├── By composer (5)
    │   ├── Composer - Bach (4)
    │   │   ├── Instrument - Cello (3)
    │   │   └── Instrument - Violin (2)
    │   └── Composer - Elgar (1)
    └── By instrument (5)
        ├── Instrument - Cello (3)
        └── Instrument - Violin (3)

    ! the ways in change from mixed to composer,instrument

## The command

    shelves CATALOG SCORES SHELF [--by LIST] [--max-entries N] [--links] [--apply]

- CATALOG is a UTF-8 CSV file with the columns `file`, `composer`, `instruments`, `period` and
  `difficulty`, and optionally `title` and `pinned`. Only `file` has to be filled in. Put `;` or `,`
  between instruments. Cells are separated by commas, semicolons, tabs or bars, as the header is.
- SCORES is the folder that those files are in. It's only ever read.
- SHELF is the folder for the tree. The first time, it has to be new or empty. The files that
  Windows and macOS leave when you browse (`.DS_Store`, `Thumbs.db` and `desktop.ini`) don't count,
  and are only removed along with their folder.
- `--by LIST` names the ways in, with commas between: `instrument`, `composer`, `period`,
  `difficulty`, and `mixed`, which divides each folder as suits it best. The shelf remembers them,
  and it's `mixed` at first. With several, the top folder has a folder for each, so there can't be
  more ways than the limit.
- `--max-entries N`, or `-n N`, sets the limit, which is the most entries in any folder. The shelf
  remembers it, and it's 20 at first.
- Without `--apply`, the command only previews the tree and the link changes. `--links` draws the
  links in that tree too.

It exits with 0 on success, 1 if it refused or failed, and 2 for a wrong command line. The report
has `+` for what's added and `-` for what's removed. A `!` marks each full range that's split into
neighbors, each folder that's divided anew, and a change in the ways in.

In a way by an attribute, such as composer, every value has its own folder, inside alphabetical
ranges if there are too many. A way that stays keeps its divisions. One that you drop is forgotten,
so to redo a poor tree, apply a run without it and then ask for it again.

## Correcting the catalog

Scores with the same title and composer are namesakes, and their links are told apart by (2), (3)
and so on. **Correct namesakes in one run,** so that each number still opens the same edition.

When a title or composer changes, the score keeps its number if its new name sorts like its old one,
as with Dvorak and Dvořák. It also does if one of its namesakes is renamed in the same run, and
they're still namesakes. If two scores want the same name and number, one whose name sorts as before
gets it, or else the earlier row. Every other score, renamed or new, then gets the lowest free
number, in row order. So "Air" (2), retitled "Air (Urtext)", loses its number.

A title, composer, instrument, period or difficulty is read as if it had no soft hyphen (U+00AD),
zero-width space (U+200B), word joiner (U+2060) or U+FEFF, and a cell with nothing else is blank. A
shelf that has such names changes as if you had corrected those rows. Other characters still count,
and capitals aren't matched by Turkish rules. So "Fazıl Say" and "FAZIL SAY" are two composers,
until you spell them alike.

## Pinning scores

Put `yes` in the `pinned` column to give a score one more link, directly in the top folder, with the
same name as its others. `no` or a blank doesn't pin it. Capitals and surrounding spaces don't
matter, and anything else refuses the run. There's just one such link, whatever the ways in, and an
undivided top folder has it already. Pinning or unpinning never moves or renames another link.

Pinned links count toward `--max-entries`, and the top folder's folders don't make room for them. If
they don't fit, even because new stock needs another folder there, the run is refused and changes
nothing. You can pin fewer, or raise the limit, which moves nothing on an existing shelf. A new shelf
may use a higher limit for more folders, so apply it without pins first. With several ways in, the
top folder has just a folder for each, and the rest of its room is always free for pins.

A run is also refused if a pinned link needs the name of a folder beside it, or of a file such as
`Thumbs.db` that's there.

## Limits

- If a run is cut short, run it again. That finishes the job, but doesn't print the first run's `!`
  marks.
- In the mixed way, rare composers go under "Other composers". When that's full it's divided inside
  itself, and over time this can get very deep. A way by composer avoids it.
- If a branch would be too deep for its scores to be opened, the run is refused, and you can build a
  shelf in a new folder.
- In a way by an attribute, values that sort alike, such as Dvořák and Dvorak, share a range. So a
  run with more of them than the limit is refused.
- A catalog of 100,000 scores took 2 to 5 seconds to preview and 4 to 8 to apply, in about 350 MB. A
  run that splits a range took about a second more. With all five ways, it took about 8 seconds to
  preview and 15 to apply, in about 1 GB.

NOTES.md has the finer rules.

## What's proved, and what's only tested

These are proved of the tree that a run works out, for any catalog, provided that the run finishes
and isn't refused:

- Staff can reach every score through each way in, and by each of its instruments.
- Every link is to a score in the catalog, which belongs in each folder on the link's path.
- No folder has more entries than the limit, counting pinned links.
- Every pinned score has a link in the top folder, and no other score gets an extra one.
- In a way by an attribute, each value in stock has a folder with just that value's scores.
- Adding or dropping a way doesn't change the divisions of another.
- A folder keeps its division unless it would have too many entries, or a range is split in it or in
  a folder above it. A range is only split if it, or a folder inside it, would have too many.
- A score whose row and link name haven't changed stays in each folder that it was in, unless that
  folder is split, or one above it is split or divided anew.

The last two are proved separately for the mixed way, for the inside of a value's folder, and for a
way's ranges, where each value counts as one score.

It's also proved that a preview writes nothing. Applying saves no file but the shelf's
`.shelves.json`, and renames nothing. It adds just what it found missing, and only removes unwanted
links and folders, and files with a browser's name, such as `Thumbs.db`. It makes no path that's too
long for Linux to open, if the shelf's own is at most 255 bytes.

A few things are checked on every run instead. A run can't write outside SHELF, except to make
missing folders above it. It stops if the divisions in `.shelves.json` are damaged. The proofs rely
on two more checks: that no name is repeated in its folder, is hidden or has a slash, and that in a
way by an attribute, all the spellings of a value sort alike.

These are only tested:

- The catalog and the shelf are read correctly, and so are the options and what's remembered of
  them.
- The right spellings count as one value, and the alphabetical order is right. The proofs take both
  from the code.
- A folder's name says what's in it, and no value has a second folder in its way.
- A link has its score's title, keeps its number through a correction, and opens the right file.
- A pinned link has the same name as the score's others, and pinning changes no other link. No shelf
  is made if the pinned links don't fit.
- The printed tree, changes and `!` marks match what happens on the disk.
- A browser's file only goes with its folder, and a score with such a name is never removed.
- A score can be found throughout its move, two runs at once don't undo each other, and the next run
  finishes the job after a power cut or a failing disk.
- A run always finishes, chooses good divisions, and splits a full range so that a long series stays
  shallow. The proofs would allow nearly empty folders, and a tree that's far deeper than it needs
  to be.
