# shelves

Builds a tree of symbolic links to a sheet music catalog, so that staff can browse thousands of
scores in folders of a comfortable size. Each branch is divided by whichever of instrument, composer,
period and difficulty suits it best, or else into alphabetical ranges. As stock changes, the
divisions stay as they are.

    shelves CATALOG SCORES SHELF [--max-entries N] [--links] [--apply]

- CATALOG is a UTF-8 CSV file with the columns `file`, `composer`, `instruments`, `period` and
  `difficulty`, and optionally `title`. Only `file` has to be filled in. Put `;` or `,` between
  instruments.
- SCORES is the folder that those files are in. It's only ever read.
- SHELF is the folder for the tree. The first time, it has to be new or empty.
- `--max-entries N`, or `-n N`, is the most entries in any folder. The shelf remembers it, and it's
  20 at first.
- Without `--apply`, the command only previews the tree and the link changes. `--links` draws the
  links in that tree too.

It exits with 0 on success, 1 if it refused or failed, and 2 for a wrong command line. If a run is
cut short, run it again.

## Try it

Build it with `stet release -o out/shelves`, and put `out` on your PATH. Then, in an empty folder:

    mkdir scores
    touch scores/1.pdf scores/2.pdf scores/3.pdf scores/4.pdf scores/5.pdf
    cat > catalog.csv <<END
    file,title,composer,instruments,period,difficulty
    1.pdf,Air,Bach,Violin,Baroque,2
    2.pdf,Duet,Bach,Violin;Cello,Baroque,2
    3.pdf,Gigue,Bach,Cello,Baroque,2
    4.pdf,Prelude,Bach,Cello,Baroque,2
    END
    shelves catalog.csv scores shelf -n 3 --links

The preview begins with this tree, and goes on to list the links:

    shelf (4)
    ├── Instrument - Cello (3)
    │   ├── Duet - Bach.pdf
    │   ├── Gigue - Bach.pdf
    │   └── Prelude - Bach.pdf
    └── Instrument - Violin (2)
        ├── Air - Bach.pdf
        └── Duet - Bach.pdf

Apply it, and then add a score:

    shelves catalog.csv scores shelf -n 3 --apply
    echo '5.pdf,Romance,Elgar,Violin,Romantic,4' >> catalog.csv
    shelves catalog.csv scores shelf --apply

The second run prints:

    + Instrument - Violin/Romance - Elgar.pdf -> 5.pdf

    Added 1 link and 0 folders, and removed 0 links and 0 folders.

## What's proved, and what's only tested

Proved of the tree that's planned, for any scores and any earlier divisions:

- Every score has a link, which is reached through labels that fit it.
- Every link fits each label on its path.
- No folder has more entries than the limit.
- Given a folder's old division, if that still fits the limit, the new one has the same attribute and
  the same ranges or named values. It only adds names for values that weren't on record as "other".

Proved of the command:

- A preview writes nothing.
- Applying saves no file but the shelf's `.shelves.json`, and renames nothing. It only removes what
  it has just seen to be a link or a folder.

Checked as it runs: it can't write outside SHELF.

Only tested:

- Reading the catalog, that a link carries its own score's attributes, and that a duet is under
  both of its instruments.
- That a label's test, which the proofs share with the code, agrees with the folder's name as staff
  would read it, and that no two names clash.
- Saving each folder's division and finding it again, so that links stay put from run to run.
- That planning always finishes, and that its choices are good ones.
- That the preview and the disk match the plan, also with two runs at once, and that the next run
  finishes the job after a power cut or a failing disk.

A catalog of 100,000 scores took about 2 seconds to preview and 4 to apply, in 350 MB of memory.
NOTES.md has the finer rules.
