# Reviews

## 2027-01-07, of 5cca115

No bug found.

### What I tried
- 800 random shelves, for ten runs each on a real disk, as stock came and went and the limit, ways
  and pins changed. A separate checker read the names of values' folders and ranges as staff would.
  It also checked the limit, that every score opens, that none leaves an unmarked folder, that the
  preview lists what's applied, and that a pinned shelf is its unpinned twin plus the pinned links.
- Catalogs with a byte-order mark, CR LF, cells of several lines, short rows, repeated columns and
  files, and 5,000 bad `pinned` cells. Very long names, and 30,000 different characters as titles
  and composers. A catalog from a pipe.
- A shelf reached through a link, moved, inside SCORES and inside another shelf. Paths that aren't
  UTF-8, a `.shelves.json` cut short, a file saved over a link, and a pinned `Thumbs.db`. Four runs
  at once, and runs killed part way, after which every score still had a link.
- 2,500 hymns and 500 composers, in six orders and in deliveries of many sizes. They lay at most
  four and two ranges deep.
- 100,000 scores, also as namesakes, each by its own composer, and all pinned, at limits from 2 to
  200,000. No run took over 9 seconds.

### For the owner to decide
1. **One pin can hold up all new stock.** This is the first open question in NOTES.md. Shelve 5,000
   scores by Bach, spread evenly over 19 instruments, and pin one. Add one score for oboe, and the
   whole run is refused: "20 folders and 1 pinned score". With 25 instruments, a new shelf can't have
   even one pin. The message says to raise the limit, but 21 and 25 are refused too, and 26 works.
   Only README.md says to apply it without pins first. Should pins be let off the limit?
2. **Some spellings of one name get two folders, with no warning.** With `--by composer`, "Fazıl Say"
   and "FAZIL SAY" do, though NOTES.md says that case doesn't matter. They differ only in case in
   Turkish, but not in other languages. So do "Tchaikovsky" and the same name with a soft hyphen or
   a zero-width space pasted into it, and those folders look alike. Staff who open one miss the
   other's scores. Should they be one value?

Two other gaps are as earlier tickets settled them:
- "Other composers" gets deep. With three new composers a run, four scores each and all else alike,
  it's 16 folders deep at 1,200 scores, and 63 at 4,800.
- A catalog that's cut short at the end of a row is taken as less stock, and the other links go.
