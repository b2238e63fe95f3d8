# Anatomy Model Picker

The picker helps an animator find the model files that a shot needs, among a studio's thousands. You browse the studio's catalog in a terminal, by body region and by organ system at once, and mark structures as included or excluded. The picker then prints the files that cover your selection, with nothing doubled, and says what's missing.

## Getting a shot's list
Run these commands in this folder. They build the picker, and start a new shot called knee.shot with the catalog in sample/.

    stet build -o tmp/picker
    export PATH="$PWD/tmp:$PATH"
    picker sample knee.shot

To choose a left knee's ligaments and veins without its nerves:
1. Type `/left knee lig` to search, and then press Tab and `i` to include all that's found.
2. Type `/left knee vein`, and then press Tab and `i`.
3. Type `/nervous`, and then press Tab and `x` to exclude the nerves.
4. Press `d` for the next level of detail (LOD), and then `p`.

The picker saves knee.shot, quits and prints this list:

    File                             LOD  Polygons  Contains
    great_saphenous_vein_l_lod0.glb    0    14,400  Great saphenous vein (left)
    knee_ligaments_l_lod1.glb          1     5,600  Anterior cruciate ligament (left); Posterior cruciate ligament (left); Tibial collateral ligament (left); Fibular collateral ligament (left); Patellar ligament (left)
    Total: 2 files, 20,000 polygons

    Missing (2):
      Anterolateral ligament (left): no model
      Popliteal vein (left): only in models with something excluded

    Not at LOD 1 (1):
      great_saphenous_vein_l_lod0.glb

Now that knee.shot exists, this prints the same list at once, and needs no terminal:

    picker sample knee.shot --print

To send the list to a file, add `> list.txt` to either command. The first one still shows its screen. If you leave out the shot, as in `picker sample`, nothing is saved.

## The screen and its keys
The trees of regions and systems are on the left. The panel at the top right has the structures that are under both the current region and the current system, and the one below it has the list as it will be printed.

| Key | What it does |
|-|-|
| Tab, Shift-Tab | Goes to the next or previous panel |
| ↑ ↓, Page Up, Page Down, Home, End | Moves |
| → or Enter, ← | Opens a branch, or goes back. In the preview, the arrows scroll sideways |
| i, x, c | Includes, excludes or clears. In a tree, that's every structure at the top right. In the structures, it's just the current one |
| / | Searches names, synonyms and branches, as in `left acl` or `knee lig`. You may put in or leave out hyphens, full stops and apostrophes, so `tmj` finds `T.M.J.` and `ilio-tibial` finds `Iliotibial`. `Ⅶ` is the same as `VII`, and `L₅` as `L5`. Accents and Hebrew and Arabic vowel points are ignored, but vowel signs, as in `कान`, have to match. Enter goes to what's found, and Esc clears it |
| s | Shows both sides, the left or the right |
| d | Goes to the next level of detail |
| u | Undoes the last change to your marks. It leaves the level alone |
| w | Saves the shot, if you named a file for it |
| p | Saves the shot if it's unsaved or its file was deleted, prints the list and quits |
| q | Quits without saving or printing |

Keys do the same however fast you type them, within these limits of a terminal:
- Arrows and some other keys are sent as Esc and `[`, or Esc and a capital `O`. A terminal's own replies begin with Esc and `]`, `_` or a capital `P`. So pause between Esc and any of those five, until the screen has caught up, or they and the next few keys may be lost.
- Alt and a letter are sent as Esc and that letter, and count as those two keys.
- Until the screen first appears, the terminal handles Backspace itself, and erases the key before it.

`[+]` is included, `[x]` is excluded and `[~]` is a mix. Including a branch leaves its exclusions in place. To lift one, clear it, or include that one structure.

## Saved shots
`picker CATALOG SHOT` keeps your marks and level in the file SHOT. It's UTF-8 text that you can also write by hand, with its lines in any order:

    lod 1
    use popliteal_artery_l_lod0.glb
    include Popliteal artery (left)
    exclude Tibial nerve

- `lod` is from 0 to 255, at most once. Without it, the level is the catalog's finest. A line that's none of these four, and isn't blank, is refused with its number.
- Names are compared as in the catalog. One without a side stands for every structure that has that name with a side, and a save then writes each side on its own line. Where lines disagree, the exclusion wins.
- **Synonyms don't count, and a renaming is never guessed.** If the catalog renames something that you excluded, it isn't excluded under its new name until you mark it again.
- A name that the catalog doesn't have stays in the shot, and applies again if the catalog regains it. Meanwhile the list has it under "Missing", or under "Excluded, but not in the catalog". To drop one, edit the file.

The top line says "unsaved" while your marks or level differ from those last opened or saved. Otherwise q quits without a warning, even if the file has been edited or deleted meanwhile.

If a save fails, the picker stays open and says why. It also fails if the file has appeared or changed since you opened or saved it, and then w, as the very next key, overwrites it. A save writes a hidden file beside the shot and renames it, so you need to be able to write in that folder, and a crash may leave a hidden file there.

With nothing unsaved, p looks at the file before it prints:

| Since you opened or saved it, the file | What p does |
|-|-|
| has changed or appeared | Prints and writes nothing, and tells you to quit and reopen it |
| has been deleted | Saves it again, and then prints |
| can't be read, or can't be saved again | Stays open, and says why |
| is unchanged, is a pipe, or has never existed | Just prints |

`--print` writes no file, and exits with 2 if SHOT isn't given or doesn't exist.

## Take care
- **A quick `ww` overwrites** someone else's change to the shot before you can read the warning.
- **Another program's change can be lost** if it comes in the instant before a save replaces the file. Two pickers take turns to save.
- **A save breaks hard links.** The file's other names keep the old text. Symbolic links are followed.
- **An exclusion without a side is saved only for the sides that exist.** If the catalog has only `Plantaris (left)`, `exclude Plantaris` is saved as `exclude Plantaris (left)`, and a right one that's added later isn't excluded.
- **The catalog is read only at the start.** If it changes, p still prints from the old one, so quit and reopen.
- **Closing the terminal loses unsaved work,** as Ctrl-C does.

## Keeping a file that you've animated
A line `use FILE` puts that model file on your list, whatever your level, and the picker chooses the other files around it. FILE is the rest of the line, without the spaces around it, and has to match the catalog's file name exactly. These lines change no mark, and no key adds or removes them. A save writes them after `lod`, each once, in your order.

**A file still has to fit your marks, and double nothing.** If you don't get it, the list has it under "Asked for, but not used", with the first of these reasons that's true. Its line stays in the shot, and applies again as soon as it can.

| Reason | To get the file |
|-|-|
| not in the catalog | Check its spelling and case, or have it added to models.csv |
| has something excluded | Clear that exclusion |
| has nothing included | Include one of its structures |
| overlaps a file asked for earlier | Move its line above the other's, since the earlier line wins |

A file that you ask for stays even if something else is then missing, because its only models overlap that file. The picker takes in a shot's lines only when it starts, so reopen it after you edit these lines. Overwriting the changed file with w would lose your edit.

## How files are chosen
The files that you ask for are taken first, as above. Of the lists that have those, double nothing and have nothing excluded, it picks the one that covers most of what you included. Ties go to the fewest structures that you didn't include, then the nearest level of detail, then the fewest files, and then the fewest polygons. If the combined models overlap in too many ways to try in about a second, it uses the best list that it found, and says so.

## The catalog
A catalog is a folder with two UTF-8 CSV files, as in sample/. Other columns are ignored, and a mistake is reported with its line, as is text that isn't UTF-8.

| structures.csv | |
|-|-|
| name | `Femur`. It can't have a semicolon |
| paired | `yes` makes two structures, `Femur (left)` and `Femur (right)`. Otherwise write `no` |
| region | One path or several: `Lower limb/Thigh; Lower limb/Knee` |
| system | The same: `Skeletal/Bones` |
| synonyms | `thigh bone; os femoris`, or blank |

| models.csv | |
|-|-|
| file | `knee_bones_l_lod0.glb` |
| lod | The level of detail, from 0, which is the finest, to 255 |
| polygons | A whole number, up to 4294967295 |
| contains | Every structure in the file: `Femur (left); Patella (left)` |

To list a structure that's on one side only, set `paired` to `no`, and end its name with a space and `(left)` or `(right)`, as in `Lingula (left)`. It's then shown, counted and marked with that side. Any other unpaired structure, even `Left ventricle`, is on show with either side.

Structures mustn't overlap each other. If one has parts, as the quadriceps does, make it a branch, and list its parts in its combined model. The picker takes the catalog's word for what's in a file, and doesn't open it.

## What's proved
`stet prove` checks these rules for every catalog, shot and key.

- **The list** is worked out from your current marks, level and `use` lines. No structure is in two of its files, and each file has something included and nothing excluded. The total is the sum of their polygons. What's missing is exactly what's included and in no file, with a true reason, and no model of it could be added. All of that holds even if there were too many combinations to try.
- **A file that you ask for** is chosen unless one of the four reasons above applies. The check for unused files finds exactly those that aren't on the list that it's given, each with a true reason.
- **Marking** in a tree gives the key's mark to exactly the structures on show, except that i leaves exclusions in place. Among the structures, it changes at most one, which is on show. So with one side chosen, nothing on the other gets marked. Only i, x, c and u change your marks, and only d changes the level. Each change by i, x or c adds one step to undo, and u restores the last step exactly. A new search moves both trees to their roots.
- **Opening a shot** gives just its marks and its level, or else the catalog's finest. Nothing that it excludes by name is in a chosen file. Its `use` lines and unknown names are kept, and no key changes them.
- **A save** sets out to write all of those, with lines that give the same marks and level again, and counts only if it succeeds. Only w and p save, and p never asks for an overwrite. q alone never quits with an unsaved shot or, if you named none, with anything marked.
- **Printing** happens at most once and never after an interruption, and gives the list that you ended with. p always asks for that list or reports a problem with the shot's file. It asks only once it has saved that file or found it unchanged, which for anything but a pipe means the same bytes or still no file. `--print` prints the shot that it opened, and writes no file.
- **An accepted catalog** has no name or file twice, even once with a side and once without. Each model has one or more known structures, none twice, and each structure is on the side that its name ends in.

## What's only tested
`stet test --scripts` checks the rest. It compares generated sessions with a plain twin of the picker, interrupts saves on a simulated disk, and runs the built program on 9,600 structures and over 30,000 files. Only those and the other tests cover:

- **Reading and writing.** That's the text of the files, the screen and the printed list, passing the right values to and from the proved code, accepting a good catalog, the exit codes and putting the terminal back. So it's only tested that a reopened shot prints the same list, that unknown names keep their order and spelling, that "earlier" follows the order of your `use` lines, and that each of their files is printed as either used or unused.
- **Matching.** That's which spellings are the same name, what a search finds, and which branches a structure is under.
- **The keys.** That's whether a key reaches its handler, however fast you type, and where the cursor goes. Once they arrive, u and p are proved to act, and d to reach the code for the next level. It's only tested which level that gives, that w, s, q, a search or marking one structure does anything at all, that p closes the screen, and that your steps to undo survive other keys. The page keys, clicks and the wheel have only a few cases.
- **The shot's file.** That's whether a save notices someone else's change, when w overwrites, that p never takes an untouched file for a changed one, what happens with a pipe, and that a failed or interrupted save leaves a whole file.
- **That no other list is better.** Tests try every set of files on small catalogs. Nothing checks how near a large catalog's list is to the best.

Nothing notices one structure that's listed under two different names. Nor is a panic ruled out, since indexes and arithmetic that the compiler can't prove safe are checked at run time. If a key causes one, the screen goes back to how it was before that key.
