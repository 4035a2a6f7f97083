// Turns a line's cells into words and angles.
import ./angles { Angle }
import ./cells { Cell }

pub type Kind =
  | angle(Angle)
  | word
  | broken  // begins like a number and has a point or a colon, as a mistyped angle does
  | empty_cell

pub data Token { kind: Kind, text: Text, starts_cell: Bool }

pub fn Token.angle(self) -> Angle? {
  if @kind is :angle(angle) { angle } else { none }
}

pub fn of_cells(line: [Cell]) -> List<Token> {
  var tokens = List<Token>()
  for at, cell in line {
    if cell.text.is_empty() {
      tokens.push(Token { kind: :empty_cell, text: "", starts_cell: true })
    } else if at == 0 and is_quoted_name(cell) {
      tokens.push(Token { kind: :word, text: cell.text, starts_cell: true })
    } else {
      add_cell(edit tokens, cell.text)
    }
  }

  tokens
}

// Some programs quote every cell, and so a first cell in quotes may still be an angle.
fn is_quoted_name(cell: Cell) -> Bool {
  cell.is_quoted and not (angles.parse(cell.text) is some(angle) and not angle.is_whole())
}

const blanks = ascii_set(" \t")

fn add_cell(edit tokens: List<Token>, cell: Str) {
  var rest = cell
  while not rest.is_empty() {
    (kind, after) = scan(rest)
    text = rest[..rest.size - after.size]
    tokens.push(Token { kind, text, starts_cell: rest.size == cell.size })
    rest = after.trim_prefix(",").trim_start()
  }
}

// Reads the token that the text starts with, and returns what follows it.
fn scan(text: Str) -> (Kind, Str) {
  if angles.scan(text) is some((angle, rest)) and can_end_before(angle, rest) {
    return (:angle(angle), rest)
  }

  end = text.find_in(blanks) else text.size
  (if looks_numeric(text[..end]) { :broken } else { :word }, text[end..])
}

// A declination's sign may be all that divides a position, as in 12:30:00-00:30:00. That isn't so
// for plain numbers, since many names look like 1919+21.
fn can_end_before(angle: Angle, rest: Str) -> Bool {
  next = rest.get(0) else return true
  if blanks.has(next) or rest.starts_with(", ") { return true }
  angle.is_sexagesimal() and angles.scan(rest) is some((dec, _)) and dec.sign != :unsigned
}

fn looks_numeric(word: Str) -> Bool {
  (word[0].is_digit() or word[0] is '+' | '-' | '.') and (word.has('.') or word.has(':'))
}
