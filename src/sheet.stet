// Reads a CSV file that people keep in a spreadsheet, and says where its mistakes are.
import csv
import unicode
import ./spelling

pub data Mistake { file: Text, line: Size, message: Text }

// `cells` has the trimmed text under each heading that was asked for.
pub type Row { file: Text, line: Size, cells: Map<Text, Text> }

// Returns a file's text, which has to be UTF-8. As for the CSV reader, only an LF ends a line.
pub fn decode(file: Str, contents: [u8]) -> Str {
  contents.utf8() else {
    at = contents.find_invalid_utf8() else panic("it isn't UTF-8")
    line = contents[..at].count(byte => byte == '\n') + 1
    fail Mistake { file, line, message: "it isn't UTF-8 text, so save the file as UTF-8" }
  }
}

// Returns the rows that aren't blank. The file has to have these headings, and may have others.
pub fn rows(file: Str, text: Str, headings: [Str]) -> List<Row> {
  read_rows(file, text, headings) catch csv.ParseError(e) {
    fail Mistake { file, line: e.line, message: "{e.kind.message()}" }
  }
}

fn read_rows(file: Str, text: Str, headings: [Str]) -> List<Row> {
  // A `named_reader` would refuse a heading that's repeated among the other columns.
  var reader = csv.reader(text, ','), found = List<Row>()
  names = if reader.next() { reader.row.map(name => spelling.key(name)) } else { [] }
  columns = headings.map(heading => {
    if names.count(name => name == heading) > 1 {
      fail Mistake { file, line: reader.line, message: "two columns are called \"{heading}\"" }
    }

    names.find_where(name => name == heading) else fail Mistake {
      file,
      line: reader.line,
      message: "there's no column called \"{heading}\"",
    }
  })

  while reader.next() {
    if reader.row.size != names.size {
      message = "a row has a different number of cells than the header"
      fail Mistake { file, line: reader.line, message }
    }

    var cells = Map<Text, Text>()
    for at, heading in headings { cells[heading] = unicode.trim(reader.row[columns[at]]) }
    if cells.any((_, cell) => not cell.is_empty()) {
      found.push(Row { file, line: reader.line, cells })
    }
  }

  found
}

pub fn Row.mistake(self, message: Str) -> Mistake { Mistake { file: @file, line: @line, message } }

pub fn Row.cell(self, heading: Str) -> Str {
  @cells.get(heading) else panic("the heading wasn't passed to `rows`")
}

// Returns a cell that will be shown as a name, and so can't be blank.
pub fn Row.name(self, heading: Str) -> Text {
  name = @cell(heading)
  if name.is_empty() { fail @mistake("\"{heading}\" is blank") }
  @check_printable(heading, name)
  name
}

pub fn Row.whole_number(self, heading: Str, largest: Int) -> Int {
  if @cell(heading).to_int() is some(number) and 0 <= number <= largest { return number }
  fail @mistake("\"{heading}\" has to be a whole number from 0 to {largest}")
}

// Returns the items of a cell that has semicolons between them. There may be none.
pub fn Row.items(self, heading: Str) -> List<Text> {
  var items = List<Text>()
  for untrimmed in @cell(heading).split(';') {
    item = unicode.trim(untrimmed)
    @check_printable(heading, item)
    if not item.is_empty() { items.push(item) }
  }

  items
}

// A line break or an escape code in a name could forge a line of the printed list.
fn Row.check_printable(self, heading: Str, text: Str) {
  if text.chars.any(char => char.is_unsafe_to_print()) {
    fail @mistake("\"{heading}\" has a line break or another control character")
  }
}
