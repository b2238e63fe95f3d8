# Notes

## Open questions
- Should the other signs of a script such as Hindi's or Thai's have to match in a search, like its vowel signs? Those are the nukta, the virama, the nasal signs and the tone marks. For now they do, since they're part of the spelling, so फेफडा doesn't find फेफड़ा (lung).

## Rules that must always hold
1. No structure is in two of my files, however I reached it, and even if it only came along in a combined model.
2. Nothing that I excluded is in any of my files.
3. Everything that I included is either in one of my files or listed as missing, and never both.
4. Nothing is called missing if a file with it could simply be added to my list.
5. Every file on my list has something that I included.
6. The total is the polygons of the listed files, each counted once.
7. Including a branch never brings back something that I excluded.
8. With one side chosen, i, x and c never change the mark of a structure that's on the other side, whether or not it's one of a pair.
9. With the same catalog, a saved shot reopens with exactly my marks and level, and p and `--print` print the same list as when I saved it.
10. However the catalog changes, nothing that my shot excludes by name is in my files, and everything else that it includes is in one file or listed as missing.
11. A save never drops a mark, and one that fails or is interrupted never leaves a partly written shot.
12. SHOT is the only file that the picker changes, and only w and p change it.
13. Every file that my shot asks for is either on my list or listed as not used, and never both.
14. A save never drops a `use` line, apart from repeats.
15. A shot with no `use` line prints and saves exactly as it did before there were such lines.
16. My keys do the same thing however fast I type them, apart from those that a terminal can't tell from others, which README.md lists.
17. p never prints if my shot's file had changed before I pressed it, since I last opened or saved it.
18. No letter, numeral or vowel sign that I type is dropped from a search.

## Other rules
- Including a branch leaves its exclusions in place. She lifts one by clearing it, or by including that one structure.
- A combined model may bring along structures that she hasn't marked, even of the other side, but only when that covers more of her selection, or she asked for that file. The list names them.
- If a structure has no model at her level of detail, the nearest level stands in, and the list says so. The structure isn't called missing.
- A structure whose only models would double something is missing, with that reason, and the picker decides which to leave out.
- A file that she asks for gets the first of these reasons that's true, and is on the list if none is: it's not in the catalog, it has something excluded, it has nothing included, or it overlaps a file that she asked for earlier and got. Sharing a structure that she hasn't marked counts as overlapping, and the earlier line wins even if the later file would cover more.
- A file that she asks for stays even if that leaves something missing, whose only models overlap it.
- A structure that isn't paired is on one side if its name ends in a space and "(left)" or "(right)", compared as names are. Any other, even "Left ventricle", is on show, and so is marked with its branch, whichever side is chosen. A pair has both sides, whatever its name.
- A search matches the beginnings of words, in any order, whatever their case and accents. Every word has to match.
- A search ignores punctuation, so one that has nothing else finds everything.
- A catalog's word with hyphens, full stops or apostrophes (straight, curly or ʼ) is found by the beginning of each of its parts, and of its spelling without them. Leaving out just its apostrophes works too: "oie", "doie" and "pattedoie" all find "Patte-d'oie". Any dash counts as a hyphen.
- A typed word with those matches if all its parts do, or if its spelling without them does.
- A hyphen or a full stop between two digits always separates words, so "t12" and "T1-2" don't find each other.
- In a search and in what it searches, a Roman numeral that's one character, or a raised or lowered digit, counts as its plain spelling. So "Ⅶ" also finds "Ⅷ", as "vii" does. Any other numeral, such as ① or ½, matches only itself, and a letter or digit after it starts a new word.
- In a search, a vowel sign belongs to its word, and has to match like a letter. Hebrew and Arabic vowel points are ignored, as accents are. So are invisible characters and the stroke that stretches an Arabic word, and ʻ counts as an apostrophe, though Unicode calls some of those letters.
- What a search takes as the same doesn't make two names the same in a catalog or a shot. "Gerdy's" and "Gerdys" are two names.
- A name that's too wide for its row is cut before its last word, so that its side can be seen.
- On 40 columns or more, a search of up to 20 plain letters and spaces is seen whole, while it's typed and after Enter. Until it's cleared, the counts, the level and the side give way to it in that order if they have to, and the hint about Esc is shown only if it fits.
- Ctrl-J counts as Enter, since that's how an Enter arrives if it's typed before the screen appears.
- Typing a search moves both trees to their roots, so that it covers the whole catalog.
- The cursor among the structures goes back to the first whenever the region, the system, the side or the search changes.
- Branches and structures are in the catalog's order, and the printed files are in order of name.
- It starts at the shot's level of detail, or else the finest that the catalog has. Only d changes the level, and that isn't a step that u undoes.
- Without SHOT, q asks first if anything is marked, and the selection is lost if the list can't be printed. With it, q asks only if the shot is unsaved. Ctrl-C quits at once, and neither saves nor prints.
- In a shot's file, `lod`, `use`, `include` and `exclude` are in lower case, and a level is only digits. A tab or any other kind of space may stand around those words and around a name or a file's name, but a tab inside either is a control character.
- If the catalog has no Plantaris, `exclude Plantaris` and `include Plantaris (left)` are two unknown names, so both are kept and listed. The exclusion wins once the catalog has that structure.
- A shot with no file yet isn't unsaved until its marks or level change, so until then only w makes the file. A save never makes a folder.
- After a save is refused because the file has appeared or changed, w overwrites whatever the file has by then, even a mark or a `use` line that was written there meanwhile. Any other key withdraws that offer, though with the shot unsaved, p is refused in the same way and so makes it again. A click isn't a key.
- A shot's file has changed if its bytes differ, even by a blank line, or if a pipe has taken its place. Writing the same bytes again isn't a change.
- A shot that was opened from a pipe isn't saved again by p if that pipe has gone. A device, such as a terminal, counts as a pipe.
- If p can't save at the question about quitting, the question closes.
- A save waits up to 5 seconds for another picker that's saving the same shot, and then fails.
- "unsaved" is at the end of the top line, and is left out only if the search as typed wouldn't fit beside it. With no search, the counts, the level and the side give way to it if they have to.
- The catalog is two CSV files, which README.md describes. Links to outside its folder are refused.
- Names in the catalog are compared without regard to case, invisible characters, or the kind or number of spaces between words. File names are compared exactly.
- A catalog is refused if it lists a structure or a file twice (even once with a side, as a pair or in its name, and once without), if a model names an unknown structure, a pair without its side or one structure twice, if a name has a control character, or if a structure's name has a semicolon.
- A file that isn't UTF-8 is refused, with the line of its first bad byte, even if that row starts on an earlier line. Its encoding is never guessed.
- It exits with 0 even if structures are missing, 2 for a bad catalog, shot or command line, 1 if it can't use the terminal or print, and 130 after Ctrl-C.
