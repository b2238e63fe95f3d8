# Anatomy Model Picker

Browses a studio's anatomical models by body region and by organ system at once, and prints a shot's asset list with nothing doubled.

    stet build
    tmp/main sample                      # The list is printed when you press p.
    tmp/main sample > list.txt           # The screen still appears, and the list goes to the file.
    tmp/main sample knee.shot            # Opens a saved shot, or starts one.
    tmp/main sample knee.shot --print    # Prints its list at once, and needs no terminal.

The two trees are on the left. The panel at the top right has the structures that are under both the current region and the current system, and the one below it has the list as it will be printed.

| Key | What it does |
|-|-|
| Tab, Shift-Tab | Goes to the next or previous panel |
| ↑ ↓, Page Up, Page Down, Home, End | Moves |
| → or Enter, ← | Opens a branch, or goes back. In the preview, the arrows scroll sideways |
| i, x, c | Includes, excludes or clears. In a tree, that's every structure at the top right. In the structures, it's just the current one |
| / | Searches names, synonyms and branches, as in `left acl` or `knee lig`. You may put in or leave out hyphens, full stops and apostrophes, so `tmj` finds `T.M.J.` and `ilio-tibial` finds `Iliotibial`. `Ⅶ` is the same as `VII`, and `L₅` as `L5`. Accents and Hebrew and Arabic vowel points are ignored, but vowel signs, as in `कान`, have to match. Enter goes to what's found, and Esc clears it |
| s | Shows both sides, the left or the right |
| d | Goes to the next level of detail |
| u | Undoes the last change to the selection |
| w | Saves the shot, if you named a file for it |
| p | Saves the shot if it's unsaved or its file was deleted, prints the list and quits |
| q | Quits without saving or printing |

Keys do the same however fast you type them, within these limits of a terminal:
- Arrows and some other keys are sent as Esc and `[`, or Esc and a capital `O`. A terminal's own replies begin with Esc and `]`, `_` or a capital `P`. So pause between Esc and any of those five, until the screen has caught up, or they and the next few keys may be lost.
- Alt and a letter are sent as Esc and that letter, and count as those two keys.
- Until the screen first appears, the terminal handles Backspace itself, and erases the key before it.

`[+]` is included, `[x]` is excluded and `[~]` is a mix. Including a branch leaves its exclusions in place. To lift one, clear it, or include that one structure.

For a left knee's ligaments and veins without its nerves, type `/left knee lig` Tab `i`, then `/left knee vein` Tab `i`, then `/nervous` Tab `x`, and then `d` and `p`:

    File                             LOD  Polygons  Contains
    great_saphenous_vein_l_lod0.glb    0    14,400  Great saphenous vein (left)
    knee_ligaments_l_lod1.glb          1     5,600  Anterior cruciate ligament (left); Posterior cruciate …
    Total: 2 files, 20,000 polygons

    Missing (2):
      Anterolateral ligament (left): no model
      Popliteal vein (left): only in models with something excluded

    Not at LOD 1 (1):
      great_saphenous_vein_l_lod0.glb

## Saved shots
`picker CATALOG SHOT` keeps your marks and level in the file SHOT. It's UTF-8 text that you can also write by hand, with its lines in any order:

    lod 1
    use popliteal_artery_l_lod0.glb
    include Popliteal artery (left)
    exclude Tibial nerve

- `lod` is from 0 to 255, at most once. Without it, the level is the catalog's finest. A line that's none of these four, and isn't blank, is refused with its number.
- Names are compared as in the catalog. One without a side stands for every structure that has that name with a side, and a save then writes each side on its own line. Where lines disagree, the exclusion wins.
- **Synonyms don't count, and a renaming is never guessed.** If the catalog renames something that you excluded, it isn't excluded under its new name until you mark it again.
- A name that the catalog doesn't have stays in the shot, and applies again if the catalog regains it. Meanwhile the list has it under "Missing", or under "Excluded, but not in the catalog". To drop one, edit the file.

The top line says "unsaved" while your marks or level differ from those last opened or saved. If a save fails, the picker stays open and says why. It also fails if the file has appeared or changed since you opened or saved it, and then w, as the very next key, overwrites it. A save writes a hidden file beside the shot and renames it, so you need to be able to write in that folder, and a crash may leave a hidden file there.

With nothing unsaved, p looks at the file before it prints:

| Since you opened or saved it, the file | What p does |
|-|-|
| has changed or appeared | Prints and writes nothing, and tells you to quit and reopen it |
| has been deleted | Saves it again, and then prints |
| can't be read, or can't be saved again | Stays open, and says why |
| is unchanged, is a pipe, or has never existed | Just prints |

`--print` writes no file, and exits with 2 if SHOT isn't given or doesn't exist.

## Take care
- **A quick `ww` overwrites** someone else's change to the shot before you can read the warning.
- **A save breaks hard links.** The file's other names keep the old text. Symbolic links are followed.
- **An exclusion without a side is saved only for the sides that exist.** If the catalog has only `Plantaris (left)`, `exclude Plantaris` is saved as `exclude Plantaris (left)`, and a right one that's added later isn't excluded.
- **The catalog is read only at the start.** If it changes, p still prints from the old one, so quit and reopen.
- **Closing the terminal loses unsaved work,** as Ctrl-C does.

## Keeping a file that you've animated
A line `use FILE` puts that model file on your list, whatever your level, and the picker chooses the other files around it. FILE is the rest of the line, without the spaces around it, and has to match the catalog's file name exactly. These lines change no mark, and no key adds or removes them. A save writes them after `lod`, each once, in your order.

**A file still has to fit your marks, and double nothing.** If you don't get it, the list has it under "Asked for, but not used", with the first of these reasons that's true. Its line stays in the shot, and applies again as soon as it can.

| Reason | To get the file |
|-|-|
| not in the catalog | Check its spelling and case, or have it added to models.csv |
| has something excluded | Clear that exclusion |
| has nothing included | Include one of its structures |
| overlaps a file asked for earlier | Move its line above the other's, since the earlier line wins |

A file that you ask for stays even if something else is then missing, because its only models overlap that file. The picker takes in a shot's lines only when it starts, so reopen it after you edit these lines. Overwriting the changed file with w would lose your edit.

## How files are chosen
The files that you ask for are taken first, as above. Of the lists that have those, double nothing and have nothing excluded, it picks the one that covers most of what you included. Ties go to the fewest structures that you didn't include, then the nearest level of detail, then the fewest files, and then the fewest polygons. If the combined models overlap in too many ways to try in about a second, it uses the best list that it found, and says so.

## The catalog
A catalog is a folder with two UTF-8 CSV files, as in sample/. Other columns are ignored, and a mistake is reported with its line, as is text that isn't UTF-8.

| structures.csv | |
|-|-|
| name | `Femur`. It can't have a semicolon |
| paired | `yes` makes two structures, `Femur (left)` and `Femur (right)`. Otherwise write `no` |
| region | One path or several: `Lower limb/Thigh; Lower limb/Knee` |
| system | The same: `Skeletal/Bones` |
| synonyms | `thigh bone; os femoris`, or blank |

| models.csv | |
|-|-|
| file | `knee_bones_l_lod0.glb` |
| lod | The level of detail, from 0, which is the finest, to 255 |
| polygons | A whole number, up to 4294967295 |
| contains | Every structure in the file: `Femur (left); Patella (left)` |

To list a structure that's on one side only, set `paired` to `no`, and end its name with a space and `(left)` or `(right)`, as in `Lingula (left)`. It's then shown, counted and marked with that side. Any other unpaired structure, even `Left ventricle`, is on show with either side.

Structures mustn't overlap each other. If one has parts, as the quadriceps does, make it a branch, and list its parts in its combined model. The picker takes the catalog's word for what's in a file, and doesn't open it.

## What's proved
These rules hold for any catalog. Four gaps apply to all of them:
- **The steps around the proved code are only tested.** Those are reading and writing the files' text, passing on what was read, drawing the screen, and turning the chosen files and the reasons into the lines that you read.
- **Which spellings count as the same name is only tested.**
- **That w, u, d, p and typing a search do anything at all is only tested.** The rules say what happens when they do.
- **A panic isn't ruled out.** After one, the screen goes back to how it was before that key.

**The list.** After any keys, its files are worked out from your current marks, level and `use` lines. Even if there were too many combinations to try:
- No structure is in two of the chosen files.
- No chosen file has anything that's excluded, and each has something that's included.
- The missing structures are exactly those that are included and in no chosen file, each once.
- Every model of a missing structure has something excluded, or overlaps a chosen file.
- The total is the sum of the chosen files' polygons.
- The reason that's worked out for a missing structure is true.

It prints the list that you ended with, or with `--print` the one that it opened. It prints at most once, and never after an interruption. That no other list is better is only tested.

**Marking.**
- In a tree, i, x and c mark exactly the structures that are on show: those under both the region and the system, on the chosen side and found by the search. But i leaves exclusions in place, and only c or an undo lifts one there.
- Among the structures, a key marks at most one, which is on show, and changes no other.
- So with one side chosen, i, x and c never change the mark of a structure that's on the other.
- Only i, x, c and u change your marks. Each change by i, x or c adds one step to undo, and u restores the last step's marks exactly.
- It starts with nothing to undo, and with only the shot's marks, at the shot's level or else the catalog's finest. Only d changes the level, and that's not a step to undo.
- A new search moves both trees to their roots.
- q alone never quits with an unsaved shot or, without SHOT, with anything marked. p asks for the list, or else reports a problem with the shot's file. It always asks if it finds that file unchanged.

Which words match a search, which branches a structure is under, which panel gets a key, where the cursor is, and which level comes next are only tested. So is that your steps to undo survive other keys, such as the arrows.

**Saved shots.**
- A structure opens as excluded if any line excludes it, and otherwise as included if any line includes it. So nothing that's excluded by name is in a chosen file.
- Each name that the catalog lacks is kept, as an exclusion if any line excludes it, and no key changes those names.
- What a save sets out to write gives exactly your marks and level again with the same catalog, and has all the names that the catalog lacks.
- A save leaves your marks and your steps to undo alone, and the shot counts as saved only if writing it succeeded.
- Only w and p save, and `--print` writes no file. p saves only a shot that's unsaved or that it found deleted, never asks for an overwrite, and never quits with the shot unsaved.
- With SHOT, p asks for the list only once it has saved the file or found it unchanged. Unless you opened a pipe, "unchanged" means that it has just read the same bytes as before, or that there was no file and still is none.
- With nothing unsaved, p never offers an overwrite.

"Unsaved" means that you've changed your marks or level since you last opened or saved the shot. If you haven't, q quits without a warning, even if the file has been edited or deleted meanwhile.

Noticing at a save that someone else has changed the file, that p never takes an untouched file for a changed one, what it does with a pipe, when w overwrites, and that a failed or interrupted save leaves a whole file are only tested. So are the order and spelling of the names that the catalog lacks, and that a reopened shot prints the same list. Two pickers take turns to save, but another program's change in the instant before the file is replaced can be lost.

**Files that you ask for.**
- Each one that the catalog has is among the chosen files, unless it has something excluded, has nothing included, or shares a structure with a chosen file that you asked for earlier.
- The check for unused files picks out exactly those that aren't on the list that it's given, each with a true reason. That it's given your list is only tested, and so it's only tested that a file is printed either on the list or under "Asked for, but not used", and never both.
- Opening keeps each file that you ask for, once, and adds none. No key changes them, and a save sets out to write them all.

That "earlier" follows the order of the shot's lines, and that the other files are the best that fit, are only tested. So is that a shot with no `use` line prints and saves as it did before there were such lines.

**The catalog.** In one that's accepted:
- No two structures or files have the same name, and no structure's name is another's with `(left)` or `(right)` after it.
- Each model has at least one structure, all of them known and none twice.
- A structure is on the side that its name ends in, and on neither if it ends in neither.

That a good catalog is accepted is only tested. Nothing notices one structure that's listed under two different names.

## What's tested
- src/keys.tests presses generated keys on generated catalogs, in the program and in a plain twin that keeps its own marks, level, history and position. After each key it compares all four panels. It does the same on generated shots, with and without `use` lines, whose file others change or delete meanwhile, and there it also compares the file, and reopens it after each w that saves and each p that prints. Page Up, Page Down and clicks have only a few cases, in src/view.tests, and nothing checks where the mouse wheel goes.
- src/judge.tests checks every line of a list, and that it's the best, by trying every set of files around those that you asked for. That's on catalogs of up to 8 structures and 7 files. The search by itself is also tried on tangles of 18 files.
- src/planner.tests checks that a list whose search was cut short is no worse than one with no search, and that no model would improve it by replacing its structures' own files.
- src/typing.tests sends the whole program the same keys one at a time, in bursts and all at once, and compares the screen, the list and the shot's file. That speed makes no difference isn't proved.
- src/search.tests tries apostrophes at each place in a word, in names, synonyms and branches. It also tries every way to punctuate a short name against every way to punctuate a search for it. It checks that no letter or numeral in Unicode is dropped from a search, and tries every sign of twenty scripts inside a word.
- src/view.tests checks that a search of up to 20 characters is seen whole on 40 to 80 columns, after each letter and after Enter.
- src/main.tests checks the exit codes, that the terminal is put back, and the line that's given for text that isn't UTF-8.
- src/shots.tests runs the whole program on a simulated disk. Before each file operation of a save, it tries a kill, SIGTERM, a power cut, a failing disk and a second picker's save.
- test/pipes.py presses p in the built program on shots that are pipes.
- test/large.py runs the built program on 9,600 structures and over 30,000 files, and checks the rules on what it prints. It also saves and reopens a shot that has all of them, and 50,000 unknown names. It does that with no `use` lines, with some, and with one for every file and for 50,000 that the catalog lacks. Nothing checks how near those lists are to the best.

Indexes and arithmetic that the compiler can't prove safe are checked at run time.
