// Sorts the lines of a list into kinds, each line by itself.
import ./angles { Unit }
import ./cells
import ./headers { Header }
import ./rows
import ./titles { Pair }

pub type Kind =
  | blank
  | comment(Str)  // what follows its #
  | header(Header)
  | unfinished(Header)  // a target with no position yet, whose words would pass for this header
  | row(Str)            // without any comment after it

// All that a blank line, an empty row of a spreadsheet or a rule under a header is made of.
const filler = ascii_set(" \t,;|-=+:")

pub fn of(line: Str) -> Kind {
  if cells.whole_comment(line) is some(comment) { return :comment(comment) }
  text = cells.before_comment(line)
  if text.trim_chars(filler).is_empty() { return :blank }
  header = headers.read(text, is_comment: false) else return :row(text)
  if awaits_position(text, header.pair) { :unfinished(header) } else { :header(header) }
}

// Whether a placeholder follows an angle's title as its own word, as in "Vega RA ? Dec ?".
fn awaits_position(line: Str, pair: Pair) -> Bool {
  texts = cells.texts(line, cells.separator_of(line)).map(cell => without_punctuation(cell))
  if not texts.any(text => text.words().any(word => rows.is_placeholder(word))) { return false }
  pieces = texts.flat_map(text => titles.split_at_spaces(text, pair))
  any at, piece in pieces {
    // A title takes in any marks after it.
    pair.title_of(piece).is_axis()
      and (piece.words().list()[1..].any(word => rows.is_placeholder(word))
        or (pieces.get(at + 1) is some(next) and rows.is_placeholder(next.cut(' ').0)))
  }
}

const around_placeholder = ascii_set(" \t=:()[].")

// A dash before another word only divides a title, as in "RA - J2000".
fn without_punctuation(cell: Str) -> Text {
  var text = cell.split_in(around_placeholder).filter(word => not word.is_empty()).join(" ")
  for dash in angles.minus_signs { text = text.replace(" {dash} ", " ") }
  text
}

// The rest defines the terms of claims about lines.

// Whether a line is anything but a comment, a header, a blank or a rule.
pub spec fn is_row(line: Str) -> Bool {
  text = cells.before_comment(line)
  not line.trim_start().starts_with("#")
    and text.bytes.any(byte => byte is not ' ' | '\t' | ',' | ';' | '|' | '-' | '=' | '+' | ':')
    and if headers.read(text, is_comment: false) is some(header) {
      awaits_position(text, header.pair)
    }
}

pub spec fn is_bare_header(line: Str) -> Bool {
  passing_header(line) is some(header)
    and not awaits_position(cells.before_comment(line), header.pair)
}

pub spec fn is_nameless_header(line: Str) -> Bool {
  passing_header(line) is some(header) and header.needs_rows
}

// The header that a line with no # before it would pass for.
spec fn passing_header(line: Str) -> Header? {
  text = cells.before_comment(line)
  if line.trim_start().starts_with("#") or text.trim_chars(filler).is_empty() { return none }
  headers.read(text, is_comment: false)
}

pub spec fn unit_stated_by(line: Str) -> Unit? {
  if line.trim_start().strip_prefix("#") is some(comment) {
    return (try headers.read(comment, is_comment: true)).unit()
  }

  if is_bare_header(line) { (try passing_header(line)).unit() } else { none }
}
