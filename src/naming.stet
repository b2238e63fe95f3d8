// Turns a shot's names into marks on a catalog's structures, and back.
import ./catalog { Catalog }
import ./picks { Pick }
import ./selection { Mark, Selection }
import ./spelling

// Marks the structures that are named. Where lines disagree, the exclusion wins.
pub fn to_selection(studio: Catalog, named: [Pick]) -> Selection {
  var chosen = Selection.new(studio.structures.size)
  for pick in named {
    structures = studio.find_all(pick.name)
    if pick.is_excluded {
      chosen.set(structures, :excluded)
    } else {
      chosen.include_branch(structures)
    }
  }

  chosen
}

// Returns the names that the catalog doesn't have, in order, each once and as first spelled.
pub fn unknown(studio: Catalog, named: [Pick]) -> List<Pick> {
  var by_key = Map<Text, Pick>()
  for pick in named {
    if not studio.find_all(pick.name).is_empty() { continue }
    edit first = by_key.get_or_insert(spelling.key(pick.name), pick)
    if pick.is_excluded { first.is_excluded = true }
  }

  by_key.values()
}

// Names each marked structure, in the catalog's order and spelling.
pub fn from_marks(studio: Catalog, marks: [Mark]) -> List<Pick> {
  var named = List<Pick>()
  for id, mark in marks {
    if mark is :unmarked { continue }
    named.push(Pick { name: studio.structures[id].name, is_excluded: mark is :excluded })
  }

  named
}
