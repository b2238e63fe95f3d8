import unicode
import ./samples

fn found(typed: Str, studio: Catalog = samples.studio()) -> List<Text> {
  query = Query.new(typed)
  studio.structures.filter(each => query.matches(Keywords.new(each, studio))).map(each => each.name)
}

test "a structure is found by a synonym" {
  expect found("kneecap") == ["Patella (left)", "Patella (right)"]
  expect found("left ACL") == ["Anterior cruciate ligament (left)"]
}

test "words may be partial, in any order, and in any case or accents" {
  expect found("RIGHT fémur") == ["Femur (right)"]
  expect found("cruc post (left)") == ["Posterior cruciate ligament (left)"]
}

test "a structure is found by its region and system, but not by the roots that all share" {
  expect found("knee veins left") == ["Popliteal vein (left)", "Great saphenous vein (left)"]
  expect found("all") == ["Anterolateral ligament (left)", "Anterolateral ligament (right)"]
}

test "the middle of a word isn't a match" { expect found("ear").is_empty() }

test "a blank search finds everything" { expect found(each("", "  ")).size == 77 }

test "a word with an apostrophe is found with it or without it" {
  studio = samples.from_rows(
    "Gerdy's tubercle,no,Knee,Bones,\nPatte d'oie,no,Knee,Tendons,\n"
      + "Adductor canal,no,Thigh,Spaces,Hunter’s canal",
    "",
  )

  expect found(each("gerdys", "gerdy", "gerdy's", "gerdy’s"), studio) == ["Gerdy's tubercle"]
  expect found(each("doie", "oie"), studio) == ["Patte d'oie"]
  expect found("hunters canal", studio) == ["Adductor canal"]
  expect found("erdys", studio).is_empty()
}

test "wherever a word is, it's found by just the beginnings of its parts and of its bare spelling" {
  gaps = List.filled_by(4, _ => Text(each("", "'", "’")))
  word = "{gaps[0]}É{gaps[1]}b{gaps[2]}c{gaps[3]}"
  row = each(
    "Z {word} z,no,Z,Z,",
    "{word},yes,Z,Z,",
    "Z,no,Z,Z,z; {word}",
    "Z,no,{word}/Z,Z,",
    "Z,no,Z,Z; Z/{word},",
  )

  studio = samples.from_rows(row, "")
  parts = word.replace("É", "e").replace("’", "'").split('\'').list()
  for typed in ["e", "eb", "ebc", "b", "bc", "c", "ec", "ebcz", "zebc"] {
    is_beginning = "ebc".starts_with(typed) or parts.any(part => part.starts_with(typed))
    expect found(typed, studio).size == if is_beginning { studio.structures.size } else { 0 }
  }

  expect found(word, studio).size == studio.structures.size
}

fn spellings() -> Catalog {
  rows = [
    ("Ilio-tibial band", ""),
    ("Iliotibial bursa", ""),
    ("Jaw joint", "T.M.J."),
    ("Gerdys tubercle", ""),
    ("Hunterʼs canal", ""),
    ("Rib T12", ""),
    ("Disc T1-2", ""),
    ("Facial nerve", "CN Ⅶ"),
    ("Vagus nerve", "CN Ⅹ"),
    ("Vertebra L₄", ""),
    ("Vertebra L₅", ""),
    ("Ear", "कान"),
    ("Nose", "नाक"),
    ("Knee", "घुटना; رُكْبَة"),
  ]

  samples.from_rows(
    rows.map(((name, synonyms)) => "{name},no,Body,Parts,{synonyms}").join("\n"),
    "",
  )
}

test "a word is found with or without its hyphens, full stops and apostrophes" {
  (typed, names) = each(
    ("iliotibial", "Ilio-tibial band; Iliotibial bursa"),
    ("ilio-tibial", "Ilio-tibial band; Iliotibial bursa"),
    ("tibial", "Ilio-tibial band"),
    ("ilio tibial", "Ilio-tibial band"),
    ("liotibial", ""),
    ("tmj", "Jaw joint"),
    ("t.m.j", "Jaw joint"),
    ("gerdy's", "Gerdys tubercle"),
    ("hunters", "Hunterʼs canal"),
    ("t12", "Rib T12"),
    ("t1-2", "Disc T1-2"),
  )

  expect found(typed, spellings()).join("; ") == names
}

// Returns every way to write these characters with nothing, a space or punctuation between them.
fn punctuated(chars: Str) -> List<Text> {
  if chars.size == 1 { return [chars] }
  punctuated(chars[1..])
    .flat_map(rest => ["", " ", "-", ".", "'", "("].map(gap => "{chars[..1]}{gap}{rest}"))
}

// These two are written from the rules, for text whose only digits are a 1 and then a 2.
fn plain_words(text: Str) -> List<Text> {
  cut_at(text.replace("1-2", "1 2").replace("1.2", "1 2"), "(")
}

fn bare_spelling(word: Str) -> Text { cut_at(word, "-.'").join("") }

fn cut_at(text: Str, separators: Str) -> List<Text> {
  unicode
    .split_where(text, char => char == ' ' or separators.contains("{char}"))
    .map(part => Text(part))
}

fn keywords_of(name: Str) -> Keywords {
  studio = samples.from_rows("{name},no,Z,Z,", "")
  Keywords.new(studio.structures[0], studio)
}

test "however a name and a search are punctuated, they match by parts or by bare spellings" {
  set_time_limit(120s)
  chars = each("ab12", "a12b")
  name = each(punctuated(chars))
  (hyphen, apostrophe) = each(("-", "'"), ("\u{2010}", "’"), ("\u{2011}", "ʼ"))
  keywords = keywords_of(name.replace("-", hyphen).replace("'", apostrophe))
  known = cut_at(name, "-.'(")
    + cut_at(name.replace("'", ""), "-.(")
    + plain_words(name).map(word => bare_spelling(word))

  for typed in [chars, chars[..3], chars[1..], chars[1..3], chars[2..]].flat_map(
    some_chars => punctuated(some_chars)
  ) {
    is_found = plain_words(typed).all(word => {
      known.any(other => other.starts_with(bare_spelling(word)))
        or cut_at(word, "-.'").all(part => known.any(other => other.starts_with(part)))
    })

    query = Query.new(typed.replace("-", hyphen).replace("'", apostrophe))
    expect (typed, query.matches(keywords)) == (typed, is_found)
  }
}

test "punctuation at a word's ends, doubled or by itself changes nothing" {
  expect found(each("-tibial", "tibial.", "'tibial'", "tibial - band"), spellings())
    == ["Ilio-tibial band"]
  expect found(each("t1--2", "t1–2", "t1.-2"), spellings()) == ["Disc T1-2"]
  expect found(each("-", ".'", "ʼ"), spellings()).size == 14
}

test "a Roman numeral, or a raised or lowered digit, counts as its plain spelling" {
  expect found(each("CN Ⅶ", "Ⅶ", "ⅶ", "cn vii"), spellings()) == ["Facial nerve"]
  expect found(each("l5", "L₅", "L⁵"), spellings()) == ["Vertebra L₅"]
}

fn finds(typed: Str, name: Str) -> Bool { Query.new(typed).matches(keywords_of(name)) }

// Returns every visible character that has a Unicode property.
fn chars_with(property: Str) -> List<Char> {
  ranges = unicode.property_ranges(property) else panic("there's no property {property}")
  var chars = List<Char>()
  for range in ranges.chunks(2) {
    for code in range[0]..=range[1] {
      char = Char.of(u32(code)) else panic("it's a surrogate")
      if not unicode.is_default_ignorable(char) { chars.push(char) }
    }
  }

  chars
}

test "no letter or numeral that she types is dropped" {
  set_time_limit(120s)

  // Unicode calls these letters, but they're two apostrophes and a stroke that stretches a word.
  not_letters: List<Char> = ['ʼ', 'ʻ', '\u{640}']
  (blank, only_q) = (Keywords { text: "" }, keywords_of("Q"))
  for char in chars_with(each("Number", "Letter")).filter(char => not not_letters.has(char)) {
    is_dropped = Query.new("{char}").matches(blank) or Query.new("q{char}").matches(only_q)
    expect (char, is_dropped) == (char, false)
  }
}

test "a hyphenated word's part is found without its apostrophes" {
  expect finds("doie", each("Patte-d'oie", "Patte-dʼoie")) and finds("arcys", "dʼArcy's")
}

test "every kind of apostrophe divides a word into parts, as a straight one does" {
  apostrophe = each("’ʼʻ‘′＇".char_list())
  expect folded("{apostrophe}") == "'"
  expect finds(each("oie", "doie"), "d{apostrophe}oie") and finds("t12", "T1{apostrophe}2")
}

test "every numeral finds itself" {
  for char in chars_with("Number") {
    expect finds("{char}", "Q {char}") and finds("q{char}x", "Q{char}x")
  }
}

test "each of these numerals is the same as its plain spelling, in a name and in a search" {
  (numerals, plain) = each(
    ("ⅠⅡⅢⅣⅤⅥⅦⅧⅨⅩⅪⅫⅬⅭⅮⅯ", "i ii iii iv v vi vii viii ix x xi xii l c d m"),
    ("ⅰⅱⅲⅳⅴⅵⅶⅷⅸⅹⅺⅻⅼⅽⅾⅿ", "i ii iii iv v vi vii viii ix x xi xii l c d m"),
    ("ↅↆↀ", "vi l m"),
    ("⁰¹²³⁴⁵⁶⁷⁸⁹", "0 1 2 3 4 5 6 7 8 9"),
    ("₀₁₂₃₄₅₆₇₈₉", "0 1 2 3 4 5 6 7 8 9"),
  )

  forms = ["#", "q#", "#q", "q1-#", "q1#", "q-#", "#.#"]
  (typed, name) = (each(forms), each(forms))
  for at, spelled in plain.words().list() {
    numeral = "{numerals.char_list()[at]}"
    is_found = finds(typed.replace("#", spelled), name.replace("#", spelled))
    expect finds(typed.replace("#", numeral), name.replace("#", spelled)) == is_found
    expect finds(typed.replace("#", spelled), name.replace("#", numeral)) == is_found
  }
}

test "a word is still found after a numeral that has no plain spelling" {
  expect finds("head", "①Head") and finds("inch", "½inch") and not finds("②head", "①Head")
}

test "a vowel sign has to match, but an Arabic vowel point doesn't" {
  expect found(each("कान", "का"), spellings()) == ["Ear"] and found("नाक", spellings()) == ["Nose"]
  expect found(each("घुट", "ركبة", "رُكْبَة"), spellings()) == ["Knee"]
  expect found(each("टना", "घटना"), spellings()).is_empty()
}

test "a Roman numeral finds those that it begins, and a nukta has to match" {
  studio = samples.from_rows(
    "Facial nerve,no,Body,Parts,CN Ⅶ\nAuditory nerve,no,Body,Parts,CN Ⅷ\nLung,no,Body,Parts,फेफड़ा",
    "",
  )

  expect found("Ⅶ", studio) == ["Facial nerve", "Auditory nerve"]
  expect found("Ⅷ", studio) == ["Auditory nerve"]
  expect found("फेफड़ा", studio) == ["Lung"] and found("फेफडा", studio).is_empty()
}

fn signs_of(script: Str) -> List<Char> {
  signs = Set.of(chars_with("Mark"))
  chars_with(script).filter(char => signs.has(char))
}

const scripts_with_vowel_signs = "Devanagari Bengali Gurmukhi Gujarati Oriya Tamil Telugu Kannada"
  + " Malayalam Sinhala Thai Lao Tibetan Myanmar Khmer Thaana Javanese Balinese Tagalog Chakma"

test "every sign of these scripts belongs to its word, and has to match" {
  script = each(scripts_with_vowel_signs.words().map(word => Text(word)))
  letters = chars_with(script).filter(char => unicode.is_letter(char))
  (first, second) = (letters[14], letters[15])
  for sign in signs_of(script) {
    word = "{first}{sign}{second}"
    expect finds(word, word) and finds("{first}{sign}", word)
    expect not finds("{second}", word) and not finds("{first}{second}", word)
    expect not finds(word, "{first}{second}") and not finds(word, "{second}{sign}{first}")
    expect not finds("{sign}", "{first}") and not finds("{first}{sign}", "{first}")
  }
}

test "no accent, or Hebrew or Arabic point, has to match or splits a word" {
  (script, first, second) = each(
    ("Inherited", "e", "b"),
    ("Inherited", "क", "न"),
    ("Cyrillic", "о", "к"),
    ("Hebrew", "ב", "ר"),
    ("Arabic", "ر", "ب"),
  )

  // Greek's lowered iota counts as that letter.
  for accent in signs_of(script).filter(sign => sign != '\u{345}') {
    (word, plain) = ("{first}{accent}{second}", "{first}{second}")
    expect finds(word, plain) and finds(plain, word) and not finds(second, word)
  }
}

test "spellings that a search takes as the same are still different names" {
  (one, other) =
    each(("Ilio-tibial", "Iliotibial"), ("CN Ⅶ", "CN VII"), ("L₅", "L5"), ("رُكبة", "ركبة"))
  studio = samples.from_rows("{one},no,Z,Z,\n{other},no,Z,Z,", "")
  expect studio.find_all(one) == [0] and studio.find_all(other) == [1]
  expect found(one, studio).size == 2
}
