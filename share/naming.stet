// What makes two names the same, both for refusing a duplicate and for choosing by a typed name.
import unicode

// Names that differ only in case, spacing or invisible characters have the same key.
pub fn name_key(name: Str) -> Text {
  var visible = ""
  for char in name.chars {
    if not unicode.is_default_ignorable(char) { visible.push_char(char) }
  }

  unicode.name_key(unicode.words(visible).join(" "))
}
