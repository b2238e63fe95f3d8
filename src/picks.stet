// A shot as its file has it: by name, so that it means something in any catalog.
import unicode
import ./catalog { Lod }
import ./sheet { Mistake }

// One `include` or `exclude` line.
pub data Pick { name: Text, is_excluded: Bool }

// `asked` has the file on each `use` line. Both lists are in the shot's order and may have repeats,
// and `named` may contradict itself.
pub data Picks { lod: Lod? = none, asked: List<Text> = [], named: List<Pick> = [] }

table Problem  | message: Str {
  unknown_word | "a line has to be \"lod N\", \"use FILE\", \"include NAME\" or \"exclude NAME\""
  bad_lod      | "\"lod\" needs a whole number from 0 to 255"
  second_lod   | "\"lod\" is given twice"
  no_name      | "the name is blank"
  unprintable  | "the name has a control character"
}

pub fn parse(file: Str, contents: [u8]) -> Picks {
  var picks = Picks {}
  for at, line in sheet.decode(file, contents).lines() {
    picks.add_line(unicode.trim(line)) catch problem {
      fail Mistake { file, line: at + 1, message: problem.message }
    }
  }

  picks
}

fn Picks.add_line(edit self, line: Str) {
  word = unicode.words(line).first() else return
  rest = unicode.trim(line[word.size..])
  match word {
    "lod" => {
      if @lod is not none { fail Problem.second_lod }
      number = rest.parse_digits(10) else fail Problem.bad_lod
      @lod = some(Lod.of(number) else fail Problem.bad_lod)
    }
    "use" => @asked.push(read_name(rest))
    "include" | "exclude" =>
      @named.push(Pick { name: read_name(rest), is_excluded: word == "exclude" })
    else => fail Problem.unknown_word
  }
}

fn read_name(text: Str) -> Text {
  if text.is_empty() { fail Problem.no_name }
  if text.chars.any(char => char.is_unsafe_to_print()) { fail Problem.unprintable }
  text
}

// Returns the text of the file.
pub fn Picks.text(self) -> Text {
  var text = ""
  if @lod is some(lod) { text.add("lod {lod}\n") }
  for file in @asked { text.add("use {file}\n") }
  for pick in @named {
    text.add("{if pick.is_excluded { "exclude" } else { "include" }} {pick.name}\n")
  }

  text
}
