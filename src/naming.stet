// Turns a shot's names into marks on a catalog's structures, and back.
import ./catalog { Catalog, Structure }
import ./picks { Pick }
import ./selection { Mark, Selection }
import ./spelling

// Where lines disagree, the exclusion wins.
pub spec fn named_mark(structure: Structure, named: [Pick]) -> Mark {
  if any pick in named { pick.is_excluded and structure.is_called(pick.name) } { return :excluded }
  if any pick in named { structure.is_called(pick.name) } { :included } else { :unmarked }
}

pub spec fn is_unknown(name: Str, studio: Catalog) -> Bool {
  every structure in studio.structures { not structure.is_called(name) }
}

// Whether `kept` has this name, and excludes it if `pick` does.
pub spec fn is_kept(pick: Pick, kept: [Pick]) -> Bool {
  any other in kept {
    spelling.key(other.name) == spelling.key(pick.name)
      and (other.is_excluded or not pick.is_excluded)
  }
}

pub fn to_selection(studio: Catalog, named: [Pick]) -> Selection {
  claim result.marks.size == studio.structures.size
  claim every id, structure in studio.structures {
    result.marks[id] == named_mark(structure, named)
  }

  var chosen = Selection.new(studio.structures.size)
  for pick in named {
    structures = studio.find_all(pick.name)
    if pick.is_excluded {
      chosen.set(structures, :excluded)
    } else {
      chosen.include_branch(structures)
    }
  }

  chosen
}

// Returns the names that the catalog doesn't have, in order, each once and as first spelled.
pub fn unknown(studio: Catalog, named: [Pick]) -> List<Pick> {
  claim every pick in result { is_unknown(pick.name, studio) }
  claim every pick in named {
    if is_unknown(pick.name, studio) { is_kept(pick, result) }
  }

  var by_key = Map<Text, Pick>()
  for at, pick in named {
    invariant every key, kept in by_key {
      key == spelling.key(kept.name) and is_unknown(kept.name, studio)
    }

    invariant every earlier in named[..at] {
      if is_unknown(earlier.name, studio) {
        by_key.get(spelling.key(earlier.name)) is some(kept)
          and (kept.is_excluded or not earlier.is_excluded)
      }
    }

    if not studio.find_all(pick.name).is_empty() { continue }
    edit first = by_key.get_or_insert(spelling.key(pick.name), pick)
    if pick.is_excluded { first.is_excluded = true }
  }

  by_key.values()
}

// Names each marked structure, in the catalog's order and spelling.
pub fn from_marks(studio: Catalog, marks: [Mark]) -> List<Pick> {
  claim every id, mark in marks {
    if id < studio.structures.size { named_mark(studio.structures[id], result) == mark }
  }

  var named = List<Pick>()
  for id, mark in marks {
    invariant every other, structure in studio.structures {
      named_mark(structure, named) == if other < id { marks[other] } else { :unmarked }
    }

    if mark is :unmarked { continue }
    named.push(Pick { name: studio.structures[id].name, is_excluded: mark is :excluded })
  }

  named
}
