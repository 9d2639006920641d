// Some characters take up no room on a sheet. They're the ones that Unicode calls default
// ignorable. Some languages need them in names, so they're left out only to judge or compare text.
import unicode

pub fn looks_blank(text: Str) -> Bool {
  text.char_list().all(char => char.is_space() or unicode.is_default_ignorable(char))
}

pub fn without_invisible(text: Str) -> Text {
  var visible = ""
  for char in text.chars {
    if not unicode.is_default_ignorable(char) { visible.push_char(char) }
  }

  visible
}
