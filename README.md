# Anatomy Model Picker

Browses a studio's anatomical models by body region and by organ system at once, and prints a shot's asset list with nothing doubled.

    stet build
    tmp/main sample               # The list is printed when you press p.
    tmp/main sample > shot.txt    # The screen still appears, and the list goes to the file.

The two trees are on the left. The panel at the top right has the structures that are under both the current region and the current system, and the one below it has the list as it will be printed.

| Key | What it does |
|-|-|
| Tab, Shift-Tab | Goes to the next or previous panel |
| ↑ ↓, Page Up, Page Down, Home, End | Moves |
| → or Enter, ← | Opens a branch, or goes back. In the preview, the arrows scroll sideways |
| i, x, c | Includes, excludes or clears. In a tree, that's every structure at the top right. In the structures, it's just the current one |
| / | Searches names, synonyms and branches, as in `left acl` or `knee lig`. You may leave out apostrophes, so `gerdys` finds `Gerdy's tubercle`. Enter goes to what's found, and Esc clears it |
| s | Shows both sides, the left or the right |
| d | Goes to the next level of detail |
| u | Undoes the last change to the selection |
| p | Prints the list and quits |
| q | Quits without printing |

`[+]` is included, `[x]` is excluded and `[~]` is a mix. Including a branch leaves its exclusions in place. To lift one, clear it, or include that one structure.

For a left knee's ligaments and veins without its nerves, type `/left knee lig` Tab `i`, then `/left knee vein` Tab `i`, then `/nervous` Tab `x`, and then `d` and `p`:

    File                             LOD  Polygons  Contains
    great_saphenous_vein_l_lod0.glb    0    14,400  Great saphenous vein (left)
    knee_ligaments_l_lod1.glb          1     5,600  Anterior cruciate ligament (left); Posterior cruciate …
    Total: 2 files, 20,000 polygons

    Missing (2):
      Anterolateral ligament (left): no model
      Popliteal vein (left): only in models with something excluded

    Not at LOD 1 (1):
      great_saphenous_vein_l_lod0.glb

## How files are chosen
Of the lists that double nothing and have nothing excluded, it picks the one that covers most of what you included. Ties go to the fewest structures that you didn't ask for, then the nearest level of detail, then the fewest files, and then the fewest polygons. If the combined models overlap in too many ways to try in about a second, it uses the best list that it found, and says so.

## The catalog
A catalog is a folder with two UTF-8 CSV files, as in sample/. Other columns are ignored, and a mistake is reported with its line, as is text that isn't UTF-8.

| structures.csv | |
|-|-|
| name | `Femur`. It can't have a semicolon |
| paired | `yes` makes two structures, `Femur (left)` and `Femur (right)`. Otherwise write `no` |
| region | One path or several: `Lower limb/Thigh; Lower limb/Knee` |
| system | The same: `Skeletal/Bones` |
| synonyms | `thigh bone; os femoris`, or blank |

| models.csv | |
|-|-|
| file | `knee_bones_l_lod0.glb` |
| lod | The level of detail, from 0, which is the finest, to 255 |
| polygons | A whole number, up to 4294967295 |
| contains | Every structure in the file: `Femur (left); Patella (left)` |

To list a structure that's on one side only, set `paired` to `no`, and end its name with a space and `(left)` or `(right)`, as in `Lingula (left)`. It's then shown, counted and marked with that side. Any other unpaired structure, even `Left ventricle`, is on show with either side.

Structures mustn't overlap each other. If one has parts, as the quadriceps does, make it a branch, and list its parts in its combined model. The picker takes the catalog's word for what's in a file, and doesn't open it.

## What's proved
The proofs are about calls that return. They don't rule out a panic, after which the screen goes back to how it was before that key.

**The list.** After any keys, its files are those worked out from the current selection and level, and its text is made from those files. For any catalog, and even if the search is cut short:
- No structure is in two of the chosen files.
- No chosen file has anything that's excluded, and each has something that's included.
- The missing structures are exactly those that are included and in no chosen file, each once.
- Every model of a missing structure has something excluded, or overlaps a chosen file.
- The total is the sum of the chosen files' polygons.
- The reason that's found for a missing structure is true.

The text that's printed is that of the list that you ended with, at most once, and never after an interruption. That the text describes the files correctly, that the preview draws it, and that no other list is better are only tested.

**Marking.**
- In a tree, i, x and c mark exactly the structures that are under both the region and the system, on the chosen side and found by the search, except that i leaves exclusions in place. No key there but c lifts an exclusion, apart from undoing it.
- Among the structures, a key marks at most one, which is on show, and changes no other.
- So with one side chosen, i, x and c never change the mark of a structure that's on the other.
- Only i, x, c and u change the selection. Each change is one step to undo, and u restores the selection exactly.
- It starts with nothing marked, at the catalog's finest level. Only d changes the level, and that's not a step to undo.
- A new search moves both trees to their roots.
- q alone never quits with anything marked, and p asks for the list.

Which words match a search, which branches a structure is under, which panel gets a key, which branch or row has the cursor, and which level comes next are only tested. So is that u, d, p and typing a search reach the code that's proved for them.

**The catalog.** In one that's accepted, no two structures or files have the same name, no structure's name is another's with `(left)` or `(right)` after it, and each model has at least one structure, all of them known and none twice. A structure is on the side that its name ends in, and on neither if it ends in neither. That it says what the CSV files say, that a good one is accepted, and which spellings count as the same name are only tested. Nothing notices one structure that's listed under two different names.

## What's tested
- src/keys.tests presses generated keys on generated catalogs, in the program and in a plain twin that keeps its own marks, level, history and position. After each key it compares all four panels. Page Up, Page Down and clicks have only a few cases, in src/view.tests, and the mouse wheel has none.
- src/judge.tests checks every line of a list, and that it's the best, by trying every set of files. That's on catalogs of up to 8 structures and 7 files. The search by itself is also tried on tangles of 18 files.
- src/planner.tests checks that a list whose search was cut short is no worse than one with no search, and that no model would improve it by replacing its structures' own files.
- src/search.tests tries apostrophes at each place in a word, in names, synonyms and branches.
- src/view.tests checks that a search of up to 20 characters is seen whole on 40 to 80 columns, after each letter and after Enter.
- src/main.tests checks the exit codes, that the terminal is put back, and the line that's given for text that isn't UTF-8.
- test/large.py runs the built program on 9,600 structures and over 30,000 files, and checks the rules on what it prints. Nothing checks how near those lists are to the best.

Indexes and arithmetic that the compiler can't prove safe are checked at run time.
