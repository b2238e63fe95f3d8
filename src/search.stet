// Finds structures by the beginnings of words, in any order, whatever their case and accents.
// Matching only beginnings keeps "ear" from finding the heart, which matters when she includes all
// that's found.
import text_search
import unicode
import ./catalog { Catalog, Structure }
import ./spelling
import ./tree

// The words that a structure is found by, each with a space before it.
pub type Keywords { text: Text }

// The words that were typed.
pub type Query { words: List<Word> }

// "Ilio-tibial" has the parts "ilio" and "tibial", and the bare spelling "iliotibial". Each is kept
// with a space before it.
type Word { parts: List<Text>, bare: Text }

// A structure is found by its name, its synonyms and the branches that it's under.
pub fn Keywords.new(structure: Structure, studio: Catalog) -> Keywords {
  var names = structure.synonyms + [structure.name]
  for id in structure.regions {
    if id != tree.root { names.push(studio.regions.branches[id].name) }
  }

  for id in structure.systems {
    if id != tree.root { names.push(studio.systems.branches[id].name) }
  }

  // Leaving out just the apostrophes lets "doie" find "Patte-d'oie". ʼ goes in a step of its own,
  // so that "arcys" finds "dʼArcy's" too.
  written = names.join(" ")
  closed_up = written.replace("'", "").replace("’", "")
  var texts: List<Text> = [written, closed_up, closed_up.replace("ʼ", "")]
  texts.dedup()

  words = tidied(texts.join(" "))
  var text = " " + words.replace("-", " ")
  for word in words.words() {
    if word.has('-') { text.add(bare_keyword(word)) }
  }

  Keywords { text }
}

pub fn Query.new(typed: Str) -> Query {
  Query { words: tidied(typed).words().map(word => Word.new(word)) }
}

pub fn Query.matches(self, keywords: Keywords) -> Bool {
  @words.all(word => {
    word.parts.all(part => keywords.text.contains(part))
      or (word.parts.size > 1 and keywords.text.contains(word.bare))
  })
}

fn Word.new(word: Str) -> Word {
  Word { parts: word.split('-').map(part => " {part}"), bare: bare_keyword(word) }
}

fn bare_keyword(word: Str) -> Text { " " + word.replace("-", "") }

// Returns just the folded words, with a space between them, and a hyphen between a word's parts.
// So "T.M.J. (left)" becomes "t-m-j left".
fn tidied(text: Str) -> Text {
  var words = "", previous: Char? = none, gap = ""
  for char in folded(text).chars {
    if not is_in_word(char) {
      gap.push_char(char)
      continue
    }

    if previous is some(before) {
      if separates(before, gap, char) {
        words.push(' ')
      } else if not gap.is_empty() {
        words.push('-')
      }
    }

    words.push_char(char)
    previous = char
    gap.clear()
  }

  words
}

// Whether two characters, with `gap` between them, are in different words.
fn separates(before: Char, gap: Str, after: Char) -> Bool {
  // This lets "head" find "①Head".
  if unicode.category(before) is :other_number and unicode.category(after) is not :other_number {
    return true
  }

  if unicode.is_digit(before) and unicode.is_digit(after) {
    return gap.chars.any(char => char != '\'')
  }

  not gap.chars.all(char => char is '\'' | '.' or unicode.category(char) is :dash_punctuation)
}

fn is_in_word(char: Char) -> Bool {
  unicode.is_letter(char)
    or unicode.category(char) is :decimal_number | :letter_number | :other_number
    or is_mark(char)
}

// A mark goes on a letter, as a vowel sign or an accent does.
fn is_mark(char: Char) -> Bool {
  unicode.category(char) is :nonspacing_mark | :spacing_mark | :enclosing_mark
}

// Hebrew and Arabic vowel points count as accents. Other scripts' marks are part of the spelling.
fn is_accent(char: Char) -> Bool {
  is_mark(char)
    and unicode.script(char) is :inherited | :common | :cyrillic | :coptic | :hebrew | :arabic
}

// Returns the text in lower case, with plain numerals and no accents.
fn folded(text: Str) -> Text {
  var plain = ""
  for char in text.chars {
    if plain_numeral(char) is some(numeral) { plain.add(numeral) } else { plain.push_char(char) }
  }

  // `fold` drops only the common accents.
  unicode.split_where(text_search.fold(spelling.key(plain)), is_accent).join("")
}

// NFKC is kept to these characters, since it would also turn ™ into letters, and split ½ in two.
fn plain_numeral(char: Char) -> Text? {
  match char {
    'Ⅰ'..='ⅿ' | '⁰' | '¹' | '²' | '³' | '⁴'..='⁹' | '₀'..='₉' => unicode.nfkc("{char}")
    'ↅ' => "VI"
    'ↆ' => "L"
    'ↀ' => "M"
    else => none
  }
}
