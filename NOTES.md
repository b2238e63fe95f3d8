# Notes

## Open questions
- **Does including a branch undo an earlier exclusion?** The spec doesn't say. Here it doesn't, since an excluded structure that comes back unnoticed is the worse mistake. She lifts an exclusion by clearing it, or by including that one structure.
- **May a combined model bring along a structure that she neither included nor excluded?** The spec forbids only excluded ones. Here it may, but only when that covers more of her selection, and the list names what came along.
- **What if a structure has no model at her level of detail?** Here the nearest level stands in, and the list says so. The structure isn't called missing.
- **What does the studio's catalog look like?** The spec gives no format. Here it's two CSV files, which README.md describes.

## Rules that must always hold
1. No structure is in two of my files, however I reached it, and even if it only came along in a combined model.
2. Nothing that I excluded is in any of my files.
3. Everything that I included is either in one of my files or listed as missing, and never both.
4. Nothing is called missing if a file with it could simply be added to my list.
5. Every file on my list has something that I included.
6. The total is the polygons of the listed files, each counted once.
7. Including a branch never brings back something that I excluded.
