# Reviews

## 2027-01-07, at a9595d5
Two bugs, both in the search and both on text beyond the Latin letters and digits. I found none in choosing files, in `use` lines or in saving.

### Bugs
Both use this catalog.

    structures.csv                          models.csv
    name,paired,region,system,synonyms      file,lod,polygons,contains
    Ear,no,Head,Senses,कान                  ear.glb,0,100,Ear
    Nose,no,Head,Senses,नाक                 nose.glb,0,200,Nose
    Facial nerve,no,Head,Nervous,CN Ⅶ       facial.glb,0,300,Facial nerve
    Vagus nerve,no,Head,Nervous,CN Ⅹ        vagus.glb,0,400,Vagus nerve

1. **A search in Hindi finds other words, so "ear" finds the nose.**
   - Input: `/कान` Tab `i` `p`.
   - Right answer: only ear.glb, with 100 polygons. NOTES.md says that a search matches the beginnings of words, and नाक doesn't begin with कान, even if their vowel signs count as accents.
   - What it did: it showed and included both Ear and Nose, and printed "Total: 2 files, 300 polygons".
2. **A Roman numeral that's one character, such as Ⅶ (U+2166), is ignored in a search.**
   - Input: `/CN Ⅶ` Tab `i` `p`.
   - Right answer: only facial.glb, with 300 polygons. NOTES.md says that every word has to match, and that it's punctuation that is ignored.
   - What it did: it included the vagus nerve too, and printed "Total: 2 files, 700 polygons". `/Ⅶ` alone found and included all four structures.

### For the owner to decide
I saw each of these. They follow README.md and NOTES.md, or those don't say, but they could hurt a user.
- **Should p warn that the shot's file has changed?** Open `include femur`, add `use femur_l_lod2.glb` in an editor, and press p. It prints femur_l_lod0.glb and exits with 0, without a word, though `--print` would now follow the new line. An editor is the only way to add a `use` line, so this is easy to do. If the file was deleted instead, p quits without making it again, and the marks are gone.
- **Should an overwrite keep `use` lines that were added meanwhile?** Open a shot, press d, add a `use` line in an editor, and press w twice. The first w warns that the file has changed, and the second drops the line. The ticket says that a save never drops one.
- **Should a `use` line win over the marks?** A shot of only `use femur_l_lod0.glb` prints no files, and lists it as "has nothing included". The ticket says that each line puts its file on the list. This is the first open question in NOTES.md.
- **Should a renamed exclusion do more than add a section?** With `exclude Tibial nerve` and `include Popliteal vein (left)`, rename that nerve in the catalog. The list then has popliteal_bundle_l_lod0.glb, nerve and all. The old name is under "Excluded, but not in the catalog", but `--print` exits with 0, so a script wouldn't notice.
- **Should a save keep an exclusion that has no side?** If the catalog has only `Plantaris (left)`, w rewrites `exclude Plantaris` as `exclude Plantaris (left)`. So the shot no longer excludes a right one that's added later.
- **Should a save keep hard links?** After w, the shot's other name still has the old text. Symbolic links and permissions are kept.

### What I tried
- **Choosing files:** 2,500 random catalogs of up to 14 structures and 40 files, with shuffled shots and `use` lines, against an exact solver of my own. The lists' ranks, totals, missing structures and reasons for unused files all agreed.
- **Size:** chains, hubs, nests, grids and all pairs of combined models, with up to 100,000 structures. The slowest took 3.3 s and about 500 MB. Some lists were cut short, and said so.
- **Shots:** the ticket's cases 2 and 3, a byte-order mark, CRLF, a lone CR, odd spaces, invisible characters, bad levels, clashing `use` lines, a pipe, and the arguments in other orders.
- **Saving:** through a link and a dangling link, into a missing folder and the catalog's folder, with a 250-letter name, after the file was changed or deleted, and from two pickers. I didn't try a folder that can't be written, since this machine's user may write anywhere.
- **Catalogs:** cut short, empty, doubled, with stray quotes, and with links inside and outside the folder.
- **The screen, in a real terminal:** README.md's example, searches in eight scripts, pasting, clicks, the wheel, the question about quitting, and sizes from 1×1 to 300×80.
- **What's called proved:** in a scratch copy, I made four slips at once, and all 118 claims were still proved. Opening a shot dropped its `use` lines, w usually did nothing, every key emptied the steps to undo, and files on the list were also listed as not used. The committed code has none of them. README.md now says that those parts are only tested.

## 2027-01-08, at 4f5cb05
Two more bugs, and the first loses saved marks. The code is the same as for the review above, so its bugs still stand, and I looked where it didn't.

### Bugs
1. **Esc and then `/`, typed while the picker is busy, are both lost. The search's letters then act as commands, which can wipe the shot and save it.**
   - Input: this catalog, on which a list takes about 0.4 s to work out, and this shot.

         mkdir pairs
         { echo name,paired,region,system,synonyms
           for a in $(seq 40); do echo "Part $a,no,Trunk,Skeletal,"; done
           echo Scapula,no,Trunk,Skeletal,; } > pairs/structures.csv
         { echo file,lod,polygons,contains
           for a in $(seq 40); do for b in $(seq $((a + 1)) 40); do
             echo "p${a}_$b.glb,0,100,Part $a; Part $b"; done; done; } > pairs/models.csv
         printf 'exclude Part 1\ninclude Part 2\n' > knee.shot

     Open them and type `/part` Tab. Then type `i` Esc `/scap`, with 0.1 s between keys.
   - Right answer: it stays open, with 39 included, 1 excluded and the search "scap", and knee.shot is unchanged. README.md says that Esc clears a search and `/` starts one. With a second's pause after `i`, it does stay open and leave the file alone.
   - What it did: it kept the search "part", and took s, c and p as side, clear and print. It printed "Total: 0 files, 0 polygons", exited with 0, and left only `lod 0` in knee.shot, with no way to undo it.
   - It also happened with 0.2 s between keys, and with 0.15 s on the tangled catalog of test/large.py.
   - On the sample, it happens if the two keys arrive together, as they may over a slow connection. Open a shot of `include Popliteal vein (left)` and `exclude Tibial nerve (left)`, type `/nerve` Tab, and send Esc `/scap` in one write. The saved shot loses its exclusion, and the list has popliteal_bundle_l_lod0.glb, nerve and all.
2. **A hyphen changes what a search finds, so "iliotibial" misses "Ilio-tibial band".**
   - Input: a catalog has "Ilio-tibial band" in band.glb, with 100 polygons, and "Iliotibial bursa" in bursa.glb, with 200. Type `/iliotibial` Tab `i` `p`.
   - Right answer: both files, with 300 polygons. NOTES.md says that a search ignores punctuation. That could mean only that it separates words, but the owner cited this rule in calling it a fault that "gerdys" missed "Gerdy's tubercle".
   - What it did: it listed only bursa.glb, and `/ilio-tibial` listed only band.glb. Likewise, `tmj` doesn't find "T.M.J.", and `gerdy's` doesn't find "Gerdys tubercle".

### For the owner to decide
I saw each of these. They follow README.md and NOTES.md, or those don't say, but they could hurt a user.
- **Should w overwrite before she can have read the warning?** If a colleague has changed the shot, a quick `ww` replaces their work. On 4 rows the warning isn't drawn at all, and a second w still overwrites.
- **Should p warn that the catalog has changed?** If models.csv replaces old.glb with new.glb while the picker is open, p prints old.glb and exits with 0, without a word.
- **Should unsaved work survive a closed terminal?** Today it's lost, as with Ctrl-C.
- **Should a search treat ʼ (U+02BC) as an apostrophe?** It looks like the curly one, but `hunters` doesn't find "Hunterʼs canal".

### What I tried
- **Timing:** keys in bursts, and typed ahead at a person's pace while a list is worked out.
- **The screen:** each way out of a search, clicks behind the question about quitting, and what withdraws an offer to overwrite. I also ran 40 sessions of 300 random keys, clicks and resizes, half of them with wide, invisible or very long names and trees up to 37 deep. None panicked, and each saved shot printed the same list again.
- **The shell:** Ctrl-Z and `fg`, a closed terminal, redirected input, output to a pipe, a full disk or nowhere, and saving a shot that's a pipe.
- **Searches:** 31 pairs of a name and a search, with punctuation, ligatures, decomposed accents and vowel points. Besides those above, only `l5` for "Vertebra L₅" was missed, which is like the earlier review's Roman numeral.
- **Choosing files:** about 50 catalogs of up to 5,000 structures, built around files known to cover everything, with crossing regions and systems or with chains. None listed anything as missing, even when the search was cut short.
- **Catalogs:** lines that end in CR alone, semicolons for commas, thousands separators, a quoted cell over two lines, and totals beyond 32 bits.
- **Not settled:** whether a read-only shot is protected. w replaced one, but this machine's user may write any file, and `stet doc io.save` says that it's refused for a user who may not.
