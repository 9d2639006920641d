// Judges the text that a sheet repeats as it was written: the names, the title and the seed.
import unicode

pub table Unprintable | complaint: Str {
  blank               | "is blank"
  control_character   | "has a control character"
}

// A control character could make the sheet show something that it doesn't say.
pub fn why_unprintable(text: Str) -> Unprintable? {
  chars = text.char_list()
  if chars.all(char => char.is_space() or unicode.is_default_ignorable(char)) { return :blank }
  if chars.any(char => char.is_unsafe_to_print()) { :control_character } else { none }
}

// Some characters take up no room on a sheet. They're the ones that Unicode calls default
// ignorable. Some languages need them in names, so they're left out only to judge or compare text.
pub fn without_invisible(text: Str) -> Text {
  var visible = ""
  for char in text.chars {
    if not unicode.is_default_ignorable(char) { visible.push_char(char) }
  }

  visible
}
