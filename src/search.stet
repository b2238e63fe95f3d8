// Finds structures by the beginnings of words, in any order, whatever their case and accents.
// Matching only beginnings keeps "ear" from finding the heart, which matters when she includes all
// that's found.
import text_search
import unicode
import ./catalog { Catalog, Structure }
import ./spelling
import ./tree

// The words that a structure is found by, each with a space before it.
pub type Keywords { text: Text }

// The words that were typed, each with a space before it.
pub type Query { words: List<Text> }

// A structure is found by its name, its synonyms and the branches that it's under.
pub fn Keywords.new(structure: Structure, studio: Catalog) -> Keywords {
  var names = structure.synonyms + [structure.name]
  for id in structure.regions {
    if id != tree.root { names.push(studio.regions.branches[id].name) }
  }

  for id in structure.systems {
    if id != tree.root { names.push(studio.systems.branches[id].name) }
  }

  // An apostrophe splits a word, so "d'oie" is found by "oie". This lets "doie" find it too.
  names += names.filter_map(name => without_apostrophes(name))
  Keywords { text: spaced_words(names.join(" ")).join("") }
}

pub fn Query.new(typed: Str) -> Query { Query { words: spaced_words(typed) } }

pub fn Query.matches(self, keywords: Keywords) -> Bool {
  @words.all(word => keywords.text.contains(word))
}

// Returns the name without its straight and curly apostrophes, or none if it has no apostrophe.
fn without_apostrophes(name: Str) -> Text? {
  bare = name.replace("'", "").replace("’", "")
  if bare == name { none } else { bare }
}

fn spaced_words(text: Str) -> List<Text> {
  folded = text_search.fold(spelling.key(text))
  words =
    unicode.split_where(folded, char => not unicode.is_letter(char) and not unicode.is_digit(char))
  words.filter(word => not word.is_empty()).map(word => " {word}")
}
