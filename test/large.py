#!/usr/bin/env python3
"""Runs the built program, PROGRAM, on large catalogs, and checks the list that it prints to a file."""
import collections
import csv
import itertools
import os
import random
import subprocess
import time

from terminal import DOWN, Picker

CUT_SHORT = "too many ways to try them all"


def prefixes(path):
    return [path[:size] for size in range(len(path) + 1)]


def make_structures():
    """Returns 4,800 pairs, as (name, region, system), in 60 regions and 20 systems."""
    regions = list(itertools.product("ABCDE", "abc", "1234"))
    systems = list(itertools.product("PQRSTUVWXY", "pq"))
    places = itertools.product(regions, systems, range(4))
    return [(f"Part {number}", region, system) for number, (region, system, _) in enumerate(places)]


def branch_models(structures, rng):
    """Returns combined models as a studio makes them: one side of a region, a system or both."""
    branches = collections.defaultdict(list)
    for name, region, system in structures:
        for key in itertools.product(prefixes(region), prefixes(system), ["left", "right"]):
            branches[key].append(f"{name} ({key[2]})")
    return [names for names in branches.values() if len(names) < 2000 and rng.random() < 0.3]


def tangled_models(structures, rng):
    """Returns combined models that overlap at random, which no search could finish."""
    names = [f"{name} (left)" for name, _, _ in structures]
    return [rng.sample(names, rng.randint(2, 12)) for _ in range(3000)]


def hub_models(structures, _rng):
    """Returns combined models that all share one structure, which makes the search deepest."""
    names = [f"{name} (left)" for name, _, _ in structures[-4000:]]
    return [[names[0], name] for name in names[1:]]


def write_catalog(folder, structures, contents, rng):
    """Returns each file's polygons and structures."""
    os.mkdir(folder)
    with open(f"{folder}/structures.csv", "w") as out:
        out.write("name,paired,region,system,synonyms\n")
        for name, region, system in structures:
            out.write(f"{name},yes,{'/'.join(region)},{'/'.join(system)},\n")

    models = {}
    with open(f"{folder}/models.csv", "w") as out:
        rows = csv.writer(out)
        rows.writerow(["file", "lod", "polygons", "contains"])
        for (number, names), lod in itertools.product(enumerate(contents), range(3)):
            file, polygons = f"m{number}_{lod}.glb", len(names) * rng.randint(4000, 8000) >> lod
            models[file] = (polygons, names)
            rows.writerow([file, lod, polygons, "; ".join(names)])
    return models


def run_picker(arguments, keys):
    picker = Picker(*arguments)
    picker.wait_for_screen()
    return picker.finish(keys)


def section(lines, title):
    """Returns the items under a heading, once their number agrees with it."""
    at = next((at for at, line in enumerate(lines) if line.startswith(f"{title} (")), None)
    if at is None:
        return []
    items = [line.strip() for line in itertools.takewhile(bool, lines[at + 1 :])]
    assert lines[at] == f"{title} ({len(items)}):"
    return items


def check(printed, models, included, excluded, asked=()):
    lines = printed.splitlines()
    end = next(at for at, line in enumerate(lines) if line.startswith("Total: "))
    files = [line.split()[0] for line in lines[1:end]]
    covered = [name for file in files for name in models[file][1]]
    missing = [item.split(":")[0] for item in section(lines, "Missing")]

    assert len(covered) == len(set(covered)), "a structure is doubled"
    assert not excluded & set(covered), "an excluded structure is in a file"
    assert sorted(missing) == sorted(included - set(covered)), "the missing structures are wrong"
    assert lines[end].endswith(f" {sum(models[file][0] for file in files):,} polygons")

    wanted, blocked = set(missing), excluded | set(covered)
    for file, (_, names) in models.items():
        assert wanted.isdisjoint(names) or not blocked.isdisjoint(names), f"{file} could be added"
    for file in files:
        assert not included.isdisjoint(models[file][1]), f"{file} has nothing that's included"

    extras = [(name, file) for file in files for name in models[file][1] if name not in included]
    assert sorted(section(lines, "Not selected, but in these files")) == sorted(
        f"{name}: in {file}" for name, file in extras
    )

    unused, unavailable = [], set(excluded)
    for file in asked:
        names = models[file][1] if file in models else []
        if unavailable.isdisjoint(names) and not included.isdisjoint(names):
            unavailable.update(names)
        else:
            unused.append(file)
    assert set(asked) - set(files) == set(unused), "the wrong files that she asked for are used"
    assert [item.split(":")[0] for item in section(lines, "Asked for, but not used")] == unused


def print_shot(folder, shot):
    command = [os.environ["PROGRAM"], folder, shot, "--print"]
    return subprocess.check_output(
        command, stdin=subprocess.DEVNULL, start_new_session=True, text=True
    )


def check_shot(folder, models, names, excluded, asked):
    """Opens, saves and reopens a shot of every structure, and 50,000 names that aren't any."""
    gone = [f"Gone {number}" for number in range(50_000)]
    shot = f"{folder}.shot"
    with open(shot, "w") as out:
        out.writelines(f"include {name}\n" for name in gone + names + gone)
        out.writelines(f"exclude {name.split(' (')[0]}\n" for name in sorted(excluded))
        out.writelines(f"use {file}\n" for file in asked + asked[::-1])

    started = time.monotonic()
    printed = run_picker([folder, shot], "dp")
    assert print_shot(folder, shot) == printed, "it reopens with another list"
    print(f"{shot}: {len(asked)} files asked for, {time.monotonic() - started:.2f} s")
    check(printed, models, set(names + gone) - excluded, excluded, asked)

    lines = [f"use {file}" for file in asked]
    lines += [f"{'exclude' if name in excluded else 'include'} {name}" for name in names + gone]
    with open(shot) as saved:
        assert saved.read().splitlines() == ["lod 1"] + lines, "the saved shot is wrong"


def main():
    rng = random.Random(1)
    structures = make_structures()
    systems = {
        f"{name} ({side})": system for name, _, system in structures for side in ["left", "right"]
    }
    singles = [[name] for name in systems if rng.random() < 0.9]
    first_system = {name for name, system in systems.items() if system[0] == "P"}

    for make_combined in [branch_models, tangled_models, hub_models]:
        folder = make_combined.__name__
        models = write_catalog(folder, structures, singles + make_combined(structures, rng), rng)
        for keys, included, excluded in [
            ("ip", set(systems), set()),
            (f"i\t{DOWN}xp", set(systems) - first_system, first_system),
            (f"i\t{DOWN}cp", set(systems) - first_system, set()),
        ]:
            started = time.monotonic()
            printed = run_picker([folder], keys)
            print(f"{folder}: {len(models)} models, {time.monotonic() - started:.2f} s")
            check(printed, models, included, excluded)
            assert (CUT_SHORT in printed) == (make_combined is tangled_models)

        files = list(models) + [f"gone{number}.glb" for number in range(50_000)]
        random.Random(2).shuffle(files)
        for asked in [[], files[:1000], files]:
            check_shot(folder, models, list(systems), first_system, asked)


main()
