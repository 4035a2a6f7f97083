// Makes a list's text what it looks like, before it's split into lines.
import unicode

// It's invisible, but text that's copied from a PDF may have it for a minus.
const soft_hyphen: Char = '\u{ad}'

// Pasted text has spaces of many widths, and marks that can't be seen. Old spreadsheets end a line
// with CR alone, and word processors have breaks of their own.
pub fn made_plain(text: Str) -> Text {
  var plain = ""
  for character in text.replace("\r\n", "\n").chars {
    match character {
      '\t' | ' '..='~' => plain.push_char(character)
      '\n' | '\r' | '\u{b}' | '\u{c}' | '\u{85}' | '\u{2028}' | '\u{2029}' => plain.push('\n')
      _ if character.is_space() => plain.push(' ')
      _ if unicode.is_default_ignorable(character) and character != soft_hyphen => {}
      else => plain.push_char(character)
    }
  }

  plain
}
