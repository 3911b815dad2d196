# Reviews

## 2027-01-07, of 5cca115

No bug found.

### What I tried
- 800 random shelves, for ten runs each on a real disk, as stock came and went and the limit, ways
  and pins changed. A separate checker read the names of values' folders and ranges as staff would.
  It also checked the limit, that every score opens, that none leaves an unmarked folder, that the
  preview lists what's applied, and that a pinned shelf is its unpinned twin plus the pinned links.
- Catalogs with a byte-order mark, CR LF, cells of several lines, short rows, repeated columns and
  files, and 5,000 bad `pinned` cells. Very long names, and 30,000 different characters as titles
  and composers. A catalog from a pipe.
- A shelf reached through a link, moved, inside SCORES and inside another shelf. Paths that aren't
  UTF-8, a `.shelves.json` cut short, a file saved over a link, and a pinned `Thumbs.db`. Four runs
  at once, and runs killed part way, after which every score still had a link.
- 2,500 hymns and 500 composers, in six orders and in deliveries of many sizes. They lay at most
  four and two ranges deep.
- 100,000 scores, also as namesakes, each by its own composer, and all pinned, at limits from 2 to
  200,000. No run took over 9 seconds.

### For the owner to decide
1. **One pin can hold up all new stock.** This is the first open question in NOTES.md. Shelve 5,000
   scores by Bach, spread evenly over 19 instruments, and pin one. Add one score for oboe, and the
   whole run is refused: "20 folders and 1 pinned score". With 25 instruments, a new shelf can't have
   even one pin. The message says to raise the limit, but 21 and 25 are refused too, and 26 works.
   Only README.md says to apply it without pins first. Should pins be let off the limit?
2. **Some spellings of one name get two folders, with no warning.** With `--by composer`, "Fazıl Say"
   and "FAZIL SAY" do, though NOTES.md says that case doesn't matter. They differ only in case in
   Turkish, but not in other languages. So do "Tchaikovsky" and the same name with a soft hyphen or
   a zero-width space pasted into it, and those folders look alike. Staff who open one miss the
   other's scores. Should they be one value?

Two other gaps are as earlier tickets settled them:
- "Other composers" gets deep. With three new composers a run, four scores each and all else alike,
  it's 16 folders deep at 1,200 scores, and 63 at 4,800.
- A catalog that's cut short at the end of a row is taken as less stock, and the other links go.

## 2027-01-07, of 792769c

Three bugs found. None loses a score, or puts a folder over the limit.

### Bugs, worst first
The rows below have the columns `file,title,composer,instruments,period,difficulty`.

1. **Familiar folders can go with no `!` mark.** Apply the first four of these rows with `-n 3`, and
   then all six. "Titles G to Z" now holds "Instrument - Cello" and "Instrument - Violin".

       1.pdf,Air,Bach,Violin,,
       2.pdf,Bourree,Bach,Violin,,
       3.pdf,Gigue,Bach,Violin,,
       4.pdf,Minuet,Bach,Violin,,
       5.pdf,Prelude,Bach,Cello,,
       6.pdf,Sarabande,Bach,Cello,,

   Replace the last three with these, and preview or apply:

       7.pdf,Trio,Bach,Cello;Flute;Oboe,,
       8.pdf,Waltz,Bach,,,

   - Right: "Titles G to Z" would have four folders, so its division may change, but the report has
     to mark it. That's rule 4 in NOTES.md, which the owner asked for in a ticket.
   - Seen: both instrument folders go, and the Gigue moves up into "Titles G to Z". There are `-` and
     `+` lines, but no `!` line.
   - At the default limit: apply Study 1 to 21 for piano. Add Symphony 1 to 10, each for the same 19
     other instruments, and apply. Drop Study 14 to 21, and apply. Then add a harp to the symphonies.
     All 20 folders in "Titles Study 11 to Z" go, with no `!` line.
   - A rarer case, in a way by an attribute: apply four scores with the difficulties `?`, `#1`,
     `Easy` and `Hard`, with `-n 3 --by difficulty`. Add two with `-` and `#2`. "Difficulty - ?" moves
     from "Difficulties # to D" to a new "Difficulties # to before #", with no `!` line.
2. **Correcting a spelling can swap the numbers of two editions.** Apply
   `1.pdf,Humoresque,Dvorak,,,`. Put `2.pdf,Humoresque,Dvorak,,,` above it, and apply, so that 2.pdf
   is "Humoresque - Dvorak (2).pdf". Then change both composers to `Dvořák`.
   - Right: 2.pdf is still (2). NOTES.md says that namesakes "keep their numbers while they're in
     the catalog". Staff have only the number to tell the editions apart.
   - Seen: "Humoresque - Dvořák (2).pdf" opens 1.pdf, and "Humoresque - Dvořák.pdf" opens 2.pdf.
   - A change of capitals does it too, with no row out of order. Apply three of "Air" by `BACH`, drop
     the first and apply, and then write `Bach`. The one that was (3) becomes (2).
3. **A small, valid catalog is refused if a cell has several lines with semicolons.**

       file,title,composer,instruments,period,difficulty,contents
       1.pdf,Album,Bach,Piano,,,"Minuet; BWV 114
       March; BWV 122
       Musette; BWV 126"

   - Right: one link, "Album - Bach.pdf", as it gives with colons in that cell. It's valid CSV with
     all of the columns.
   - Seen: it exits with 1, saying "the catalog has no column called file", and the same of the other
     four.
   - Commas in such a cell do the same to a catalog that's separated by semicolons or tabs. One cell
     of 30 lines got catalogs of up to 17 scores refused, but none larger.

### What I tried
- 5,000 random shelves, for up to ten runs each on a real disk. Rows were corrected, shuffled, sold
  out and restocked, and the limit changed. They had up to six instruments, any of four separators,
  and names that sort alike, are only punctuation, are in other scripts or look like a range's. A
  separate checker compared the marks, the tree's numbers and the values' folders with the disk, and
  checked that a repeated run changes nothing. It found bugs 1 and 3, and nothing else.
- Scores that are links into the shelf or out of SCORES. A SHELF that's empty text, a file, a
  dangling link, or the folder above the one that I ran in. The permissions of what's made.
- A memory that can't be saved, a full standard output, the largest limit, a catalog joined to
  itself, and one with only CR between its lines.
- 10,000 scores for 25 instruments each, and 100,000 as the limit fell from 2,000 to 20 and 3. No
  run took over about 8 seconds.
