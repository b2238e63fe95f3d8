// Turns a shot's names into marks on a catalog's structures, and back.
import ./catalog { Catalog, Structure }
import ./selection { Mark, Selection }
import ./shot_lines { MarkLine }
import ./spelling

// Where lines disagree, the exclusion wins.
pub spec fn named_mark(structure: Structure, lines: [MarkLine]) -> Mark {
  if any line in lines { line.is_excluded and structure.is_called(line.name) } { return :excluded }
  if any line in lines { structure.is_called(line.name) } { :included } else { :unmarked }
}

pub spec fn is_unknown(name: Str, studio: Catalog) -> Bool {
  every structure in studio.structures { not structure.is_called(name) }
}

// Whether `kept` has this name, and excludes it if `line` does.
pub spec fn is_kept(line: MarkLine, kept: [MarkLine]) -> Bool {
  any other in kept {
    spelling.key(other.name) == spelling.key(line.name)
      and (other.is_excluded or not line.is_excluded)
  }
}

pub fn to_selection(studio: Catalog, lines: [MarkLine]) -> Selection {
  claim result.marks.size == studio.structures.size
  claim every id, structure in studio.structures {
    result.marks[id] == named_mark(structure, lines)
  }

  var chosen = Selection.new(studio.structures.size)
  for line in lines {
    structures = studio.find_all(line.name)
    if line.is_excluded {
      chosen.set(structures, :excluded)
    } else {
      chosen.include_branch(structures)
    }
  }

  chosen
}

// Returns the names that the catalog doesn't have, in order, each once and as first spelled.
pub fn unknown(studio: Catalog, lines: [MarkLine]) -> List<MarkLine> {
  claim every line in result { is_unknown(line.name, studio) }
  claim every line in lines {
    if is_unknown(line.name, studio) { is_kept(line, result) }
  }

  var by_key = Map<Text, MarkLine>()
  for at, line in lines {
    invariant every key, kept in by_key {
      key == spelling.key(kept.name) and is_unknown(kept.name, studio)
    }

    invariant every earlier in lines[..at] {
      if is_unknown(earlier.name, studio) {
        by_key.get(spelling.key(earlier.name)) is some(kept)
          and (kept.is_excluded or not earlier.is_excluded)
      }
    }

    if not studio.find_all(line.name).is_empty() { continue }
    edit first = by_key.get_or_insert(spelling.key(line.name), line)
    if line.is_excluded { first.is_excluded = true }
  }

  by_key.values()
}

// Names each marked structure, in the catalog's order and spelling.
pub fn from_marks(studio: Catalog, marks: [Mark]) -> List<MarkLine> {
  claim every id, mark in marks {
    if id < studio.structures.size { named_mark(studio.structures[id], result) == mark }
  }

  var lines = List<MarkLine>()
  for id, mark in marks {
    invariant every other, structure in studio.structures {
      named_mark(structure, lines) == if other < id { marks[other] } else { :unmarked }
    }

    if mark is :unmarked { continue }
    lines.push(MarkLine { name: studio.structures[id].name, is_excluded: mark is :excluded })
  }

  lines
}
