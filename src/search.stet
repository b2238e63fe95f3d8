// Finds structures by the beginnings of words, in any order, whatever their case and accents.
// Matching only beginnings keeps "ear" from finding the heart, which matters when she includes all
// that's found.
import text_search
import unicode
import ./catalog { Catalog, Structure }
import ./spelling
import ./tree

// The words that a structure is found by, each with a space before it.
pub type Keywords { text: Text }

// The words that were typed.
pub type Query { words: List<Word> }

// "Ilio-tibial" has the parts "ilio" and "tibial", and the bare spelling "iliotibial". Each is kept
// with a space before it.
type Word { parts: List<Text>, bare: Text }

// A structure is found by its name, its synonyms and the branches that it's under.
pub fn Keywords.new(structure: Structure, studio: Catalog) -> Keywords {
  var names = structure.synonyms + [structure.name]
  for id in structure.regions {
    if id != tree.root { names.push(studio.regions.branches[id].name) }
  }

  for id in structure.systems {
    if id != tree.root { names.push(studio.systems.branches[id].name) }
  }

  // Leaving out just the apostrophes lets "doie" find "Patte-d'oie". ʼ goes in a step of its own,
  // so that "arcys" finds "dʼArcy's" too. This text isn't folded yet, so each kind has to be
  // named. The rarer kinds, such as ʻ, only divide a word into parts.
  written = names.join(" ")
  closed_up = written.replace("'", "").replace("’", "")
  var texts: List<Text> = [written, closed_up, closed_up.replace("ʼ", "")]
  texts.dedup()

  var text = ""
  for_each_word(texts.join(" "), word => {
    text.add(word.bare)
    for part in word.parts[1..] { text.add(part) }  // The first part begins the bare spelling.
  })

  // A copy has no spare room, so the keywords lie closer together and are quicker to search.
  Keywords { text: copy text[..] }
}

pub fn Query.new(typed: Str) -> Query {
  var words = List<Word>()
  for_each_word(typed, word => words.push(word))
  Query { words }
}

pub fn Query.matches(self, keywords: Keywords) -> Bool {
  @words.all(word => {
    word.parts.all(part => keywords.text.contains(part))
      or (word.parts.size > 1 and keywords.text.contains(word.bare))
  })
}

// Passes on each word of the text, folded. It refills one Word and makes no list of them, because
// all the names in the catalog go through here before the screen appears.
fn for_each_word(text: Str, visit: fn(Word)) {
  var word = Word { parts: [], bare: " " }, previous: Char? = none, gap = ""
  for char in folded(text).chars {
    if not is_in_word(char) {
      gap.push_char(char)
      continue
    }

    if previous is some(before) and separates(before, gap, char) {
      visit(word)
      word.clear()
    }

    word.add(char, starts_part: not gap.is_empty())
    previous = char
    gap.clear()
  }

  if previous is not none { visit(word) }
}

fn Word.add(edit self, char: Char, starts_part: Bool) {
  if starts_part or @parts.is_empty() { @parts.push(" ") }
  @parts[@parts.size - 1].push_char(char)
  @bare.push_char(char)
}

fn Word.clear(edit self) {
  @parts.clear()
  @bare.truncate(1)
}

// Whether two characters, with `gap` between them, are in different words. The text is folded by
// now, which has made every kind of apostrophe a straight one.
fn separates(before: Char, gap: Str, after: Char) -> Bool {
  // This lets "head" find "①Head".
  if unicode.category(before) is :other_number and unicode.category(after) is not :other_number {
    return true
  }

  if unicode.is_digit(before) and unicode.is_digit(after) {
    return gap.chars.any(char => char != '\'')
  }

  not gap.chars.all(char => char is '\'' | '.' or unicode.category(char) is :dash_punctuation)
}

fn is_in_word(char: Char) -> Bool {
  unicode.is_letter(char)
    or unicode.category(char) is :decimal_number | :letter_number | :other_number
    or is_combining_sign(char)
}

// A combining sign goes on a letter, as a vowel sign or an accent does.
fn is_combining_sign(char: Char) -> Bool {
  unicode.category(char) is :nonspacing_mark | :spacing_mark | :enclosing_mark
}

// Hebrew and Arabic vowel points count as accents. Other scripts' signs are part of the spelling.
fn is_accent(char: Char) -> Bool {
  is_combining_sign(char)
    and unicode.script(char) is :inherited | :common | :cyrillic | :coptic | :hebrew | :arabic
}

// Returns the text in lower case, with plain numerals and no accents.
fn folded(text: Str) -> Text {
  var plain = ""
  for char in text.chars {
    if plain_numeral(char) is some(numeral) { plain.add(numeral) } else { plain.push_char(char) }
  }

  // `fold` drops only the common accents.
  unicode.split_where(text_search.fold(spelling.key(plain)), is_accent).join("")
}

// NFKC is kept to these characters, since it would also turn ™ into letters, and split ½ in two.
fn plain_numeral(char: Char) -> Text? {
  match char {
    'Ⅰ'..='ⅿ' | '⁰' | '¹' | '²' | '³' | '⁴'..='⁹' | '₀'..='₉' => unicode.nfkc("{char}")
    'ↅ' => "VI"
    'ↆ' => "L"
    'ↀ' => "M"
    else => none
  }
}
