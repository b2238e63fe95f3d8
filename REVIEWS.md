# Reviews

## 2027-01-07, at a9595d5
Two bugs, both in the search and both on text beyond the Latin letters and digits. I found none in choosing files, in `use` lines or in saving.

### Bugs
Both use this catalog.

    structures.csv                          models.csv
    name,paired,region,system,synonyms      file,lod,polygons,contains
    Ear,no,Head,Senses,कान                  ear.glb,0,100,Ear
    Nose,no,Head,Senses,नाक                 nose.glb,0,200,Nose
    Facial nerve,no,Head,Nervous,CN Ⅶ       facial.glb,0,300,Facial nerve
    Vagus nerve,no,Head,Nervous,CN Ⅹ        vagus.glb,0,400,Vagus nerve

1. **A search in Hindi finds other words, so "ear" finds the nose.**
   - Input: `/कान` Tab `i` `p`.
   - Right answer: only ear.glb, with 100 polygons. NOTES.md says that a search matches the beginnings of words, and नाक doesn't begin with कान, even if their vowel signs count as accents.
   - What it did: it showed and included both Ear and Nose, and printed "Total: 2 files, 300 polygons".
2. **A Roman numeral that's one character, such as Ⅶ (U+2166), is ignored in a search.**
   - Input: `/CN Ⅶ` Tab `i` `p`.
   - Right answer: only facial.glb, with 300 polygons. NOTES.md says that every word has to match, and that it's punctuation that is ignored.
   - What it did: it included the vagus nerve too, and printed "Total: 2 files, 700 polygons". `/Ⅶ` alone found and included all four structures.

### For the owner to decide
I saw each of these. They follow README.md and NOTES.md, or those don't say, but they could hurt a user.
- **Should p warn that the shot's file has changed?** Open `include femur`, add `use femur_l_lod2.glb` in an editor, and press p. It prints femur_l_lod0.glb and exits with 0, without a word, though `--print` would now follow the new line. An editor is the only way to add a `use` line, so this is easy to do. If the file was deleted instead, p quits without making it again, and the marks are gone.
- **Should an overwrite keep `use` lines that were added meanwhile?** Open a shot, press d, add a `use` line in an editor, and press w twice. The first w warns that the file has changed, and the second drops the line. The ticket says that a save never drops one.
- **Should a `use` line win over the marks?** A shot of only `use femur_l_lod0.glb` prints no files, and lists it as "has nothing included". The ticket says that each line puts its file on the list. This is the first open question in NOTES.md.
- **Should a renamed exclusion do more than add a section?** With `exclude Tibial nerve` and `include Popliteal vein (left)`, rename that nerve in the catalog. The list then has popliteal_bundle_l_lod0.glb, nerve and all. The old name is under "Excluded, but not in the catalog", but `--print` exits with 0, so a script wouldn't notice.
- **Should a save keep an exclusion that has no side?** If the catalog has only `Plantaris (left)`, w rewrites `exclude Plantaris` as `exclude Plantaris (left)`. So the shot no longer excludes a right one that's added later.
- **Should a save keep hard links?** After w, the shot's other name still has the old text. Symbolic links and permissions are kept.

### What I tried
- **Choosing files:** 2,500 random catalogs of up to 14 structures and 40 files, with shuffled shots and `use` lines, against an exact solver of my own. The lists' ranks, totals, missing structures and reasons for unused files all agreed.
- **Size:** chains, hubs, nests, grids and all pairs of combined models, with up to 100,000 structures. The slowest took 3.3 s and about 500 MB. Some lists were cut short, and said so.
- **Shots:** the ticket's cases 2 and 3, a byte-order mark, CRLF, a lone CR, odd spaces, invisible characters, bad levels, clashing `use` lines, a pipe, and the arguments in other orders.
- **Saving:** through a link and a dangling link, into a missing folder and the catalog's folder, with a 250-letter name, after the file was changed or deleted, and from two pickers. I didn't try a folder that can't be written, since this machine's user may write anywhere.
- **Catalogs:** cut short, empty, doubled, with stray quotes, and with links inside and outside the folder.
- **The screen, in a real terminal:** README.md's example, searches in eight scripts, pasting, clicks, the wheel, the question about quitting, and sizes from 1×1 to 300×80.
- **What's called proved:** in a scratch copy, I made four slips at once, and all 118 claims were still proved. Opening a shot dropped its `use` lines, w usually did nothing, every key emptied the steps to undo, and files on the list were also listed as not used. The committed code has none of them. README.md now says that those parts are only tested.
