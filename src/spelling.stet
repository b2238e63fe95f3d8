// Decides when two spellings are the same name.
import unicode

// Names have the same key if they differ only in case, in the kind or number of spaces between
// their words, or in characters that can't be seen. Text that's pasted into a cell often has those.
pub fn key(name: Str) -> Text {
  visible = unicode.split_where(name, char => unicode.is_default_ignorable(char)).join("")
  unicode.name_key(unicode.words(visible).join(" "))
}
