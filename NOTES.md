# Notes

## Open questions about the spec
- **Is there a lower size limit?** The spec gives only the most entries that a folder may have, so
  that's the only limit that changes a division. Nearly empty folders are avoided when a division is
  chosen, but one whose stock dwindles stays as it is. To start over, build a shelf in a new folder.
- **Is a new folder a change to a division?** Taken as no, provided that no score moves. So a
  composer who is new to a folder that's divided by composer may get a folder beside the others.
- **Does a full folder break its parent's division?** Taken as no. It's divided inside itself, and
  its name and its neighbors stay. So stock that always lands in one range makes that branch deeper.
- **Do hidden files count as entries?** Taken as no, since staff don't see them. The shelf's own
  record is one, in the top folder.

## Rules that must always hold
1. I can reach every score in the catalog by opening folders.
2. A score fits the label of every folder that I opened to reach it.
3. No folder shows me more entries than the number that I chose.
4. A division that I know stays as it is, unless it would have too many entries.
5. My score files are never moved, changed or removed, and nor is a file that I left on the shelf.
6. A preview changes nothing, and shows the changes that applying it would make.
