// The lines of a shot's file. They go by name, so that they mean something in any catalog.
import unicode
import ./catalog { Lod }
import ./sheet { Mistake }

// One `include` or `exclude` line.
pub data MarkLine { name: Text, is_excluded: Bool }

// A `use` line is kept as its file's name. Both lists are in the shot's order and may have repeats,
// and `mark_lines` may contradict each other.
pub data ShotLines { lod: Lod? = none, use_lines: List<Text> = [], mark_lines: List<MarkLine> = [] }

table Problem  | message: Str {
  unknown_word | "a line has to be \"lod N\", \"use FILE\", \"include NAME\" or \"exclude NAME\""
  bad_lod      | "\"lod\" needs a whole number from 0 to 255"
  second_lod   | "\"lod\" is given twice"
  no_name      | "the name is blank"
  unprintable  | "the name has a control character"
}

pub fn parse(file: Str, contents: [u8]) -> ShotLines {
  var lines = ShotLines {}
  for at, line in sheet.decode(file, contents).lines() {
    lines.add_line(unicode.trim(line)) catch problem {
      fail Mistake { file, line: at + 1, message: problem.message }
    }
  }

  lines
}

fn ShotLines.add_line(edit self, line: Str) {
  word = unicode.words(line).first() else return
  rest = unicode.trim(line[word.size..])
  match word {
    "lod" => {
      if @lod is not none { fail Problem.second_lod }
      number = rest.parse_digits(10) else fail Problem.bad_lod
      @lod = some(Lod.of(number) else fail Problem.bad_lod)
    }
    "use" => @use_lines.push(read_name(rest))
    "include" | "exclude" =>
      @mark_lines.push(MarkLine { name: read_name(rest), is_excluded: word == "exclude" })
    else => fail Problem.unknown_word
  }
}

fn read_name(text: Str) -> Text {
  if text.is_empty() { fail Problem.no_name }
  if text.chars.any(char => char.is_unsafe_to_print()) { fail Problem.unprintable }
  text
}

// Returns the text of the file.
pub fn ShotLines.text(self) -> Text {
  var text = ""
  if @lod is some(lod) { text.add("lod {lod}\n") }
  for file in @use_lines { text.add("use {file}\n") }
  for line in @mark_lines {
    text.add("{if line.is_excluded { "exclude" } else { "include" }} {line.name}\n")
  }

  text
}
