# Notes

## Rules that must always hold
Comments in src/ cite these by number.

1. No structure is in two of my files, however I reached it, and even if it only came along in a combined model.
2. Nothing that I excluded is in any of my files.
3. Everything that I included is either in one of my files or listed as missing, and never both.
4. Nothing is called missing if a file with it could simply be added to my list.
5. Every file on my list has something that I included.
6. The total is the polygons of the listed files, each counted once.
7. Including a branch never brings back something that I excluded.
8. With one side chosen, i, x and c never change the mark of a structure that's on the other side, whether or not it's one of a pair.
9. With the same catalog, a saved shot reopens with exactly my marks and level, and p and `--print` print the same list as when I saved it.
10. However the catalog changes, nothing that my shot excludes by name is in my files, and everything else that it includes is in one file or listed as missing.
11. A save never drops a mark or a `use` line, apart from repeats, and one that fails or is interrupted never leaves a partly written shot.
12. SHOT is the only file that the picker changes, and only w and p change it.
13. Every file that my shot asks for is either on my list or listed as not used, and never both.
14. My keys do the same thing however fast I type them, apart from those that a terminal can't tell from others, which README.md lists.
15. p never prints if my shot's file had changed before I pressed it, since I last opened or saved it.
16. No letter, numeral or vowel sign that I type is dropped from a search.

## Other rules
These add to SPEC.md and README.md.

### The list
- A combined model brings along structures that she hasn't marked, even of the other side, only when that covers more of her selection, or she asked for that file. The list names them.
- If a structure has no model at her level of detail, the nearest level stands in, and the list says so. The structure isn't called missing.
- A structure whose only models would double something is missing, with that reason, and the picker decides which to leave out.
- Two files that she asks for overlap even if she hasn't marked the structure that they share, and the earlier line wins even if the later file would cover more.
- Branches and structures are in the catalog's order, and the printed files are in order of name.

### Searching
- A search finds a structure if each typed word, in any order, begins one of that structure's words. In both:
  - **Case, accents and punctuation are ignored,** so a search of only punctuation finds everything. So are Hebrew and Arabic vowel points, invisible characters and the stroke that stretches an Arabic word.
  - **A script's other signs belong to their word, and have to match like letters.** Those are its vowel signs, nukta, virama, nasal signs and tone marks, so फेफडा doesn't find फेफड़ा.
  - **Dashes, full stops and apostrophes divide a word into parts.** The catalog's word is found by each part and by its spelling without them, and a typed word matches if all its parts do, or if that spelling does. ʼ and ʻ count as apostrophes. Leaving out just the apostrophes ', ’ and ʼ works too, so "oie", "doie" and "pattedoie" all find "Patte-d'oie". But a dash or a full stop between two digits separates words, so "t12" and "T1-2" don't find each other.
  - **A Roman numeral that's one character, or a raised or lowered digit, counts as its plain spelling.** So "Ⅶ" also finds "Ⅷ", as "vii" does. Any other numeral, such as ① or ½, matches only itself, and a letter or digit after it starts a new word.
- Typing a search moves both trees to their roots, so that it covers the whole catalog.

### The screen and the keys
- A name that's too wide for its row is cut before its last word, so that its side can be seen.
- In the top line, the counts, the level and the side give way in that order to a search, or with no search to "unsaved", which ends the line. On 40 columns or more, a search of up to 20 plain letters and spaces is seen whole, while it's typed and after Enter. "unsaved" is left out only if the search as typed wouldn't fit beside it, and the hint about Esc is shown only if it fits.
- The cursor among the structures goes back to the first whenever the region, the system, the side or the search changes.
- Ctrl-J counts as Enter, since that's how an Enter arrives if it's typed before the screen appears.
- Without SHOT, q asks first if anything is marked, and the selection is lost if the list can't be printed. With it, q asks only if the shot is unsaved, and the question closes if p can't save there. Ctrl-C quits at once, and neither saves nor prints.
- It exits with 0 even if structures are missing, 2 for a bad catalog, shot or command line, 1 if it can't use the terminal or print, and 130 after Ctrl-C.

### The shot's file
- `lod`, `use`, `include` and `exclude` are in lower case, and a level is only digits. A tab or any other kind of space may stand around those words and around a name or a file's name, but a tab inside either is a control character.
- If the catalog has no Plantaris, `exclude Plantaris` and `include Plantaris (left)` are two unknown names, so both are kept and listed. The exclusion wins once the catalog has that structure.
- A shot with no file yet isn't unsaved until its marks or level change, so until then only w makes the file. A save never makes a folder.
- The file has changed if its bytes differ, even by a blank line, or if a pipe has taken its place. Writing the same bytes again isn't a change.
- An overwrite replaces whatever the file has by then, even a mark or a `use` line that was written after the offer. Any key but w withdraws the offer, though with the shot unsaved, p is refused in the same way and so makes it again. A click isn't a key.
- A shot that was opened from a pipe isn't saved again by p if that pipe has gone. A device, such as a terminal, counts as a pipe.
- A save waits up to 5 seconds for another picker that's saving the same shot, and then fails.

### The catalog
- Names are compared without regard to case, invisible characters, or the kind or number of spaces between words, and so is a side at the end of one. Nothing else that a search ignores makes two names the same, so "Gerdy's" and "Gerdys" are two. File names are compared exactly.
- A pair has both sides, whatever its name.
- A catalog is refused if it lists a structure or a file twice (even once with a side, as a pair or in its name, and once without), if a model names an unknown structure, a pair without its side or one structure twice, or if a name has a control character. Links to outside its folder are refused too.
- A file that isn't UTF-8 is refused with the line of its first bad byte, even if that row starts on an earlier line. Its encoding is never guessed.
