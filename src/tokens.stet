// Turns a line's cells into words and angles.
import ./angles { Angle }
import ./cells { Cell }

pub type Kind =
  | angle(Angle)
  | word
  | broken  // looks like a mistyped angle, or like two that have run together
  | empty_cell

pub data Token { kind: Kind, text: Text, starts_cell: Bool, is_quoted: Bool = false }

pub fn Token.angle(self) -> Angle? {
  if @kind is :angle(angle) { angle } else { none }
}

// Whether it's negative just if it's written with a dash, or isn't an angle.
pub spec fn keeps_sign(token: Token) -> Bool {
  if token.kind is :angle(angle) {
    (angle.sign == :minus) == angles.starts_with_dash(token.text)
  } else {
    true
  }
}

pub fn of_cells(line: [Cell]) -> List<Token> {
  claim every token in result { keeps_sign(token) }

  var tokens = List<Token>()
  for at, cell in line {
    if cell.text.is_empty() {
      tokens.push(Token { kind: :empty_cell, text: "", starts_cell: true })
    } else if at == 0 and is_quoted_name(cell) {
      tokens.push(Token { kind: :word, text: cell.text, starts_cell: true, is_quoted: true })
    } else {
      add_cell(edit tokens, cell.text)
    }
  }

  tokens
}

// Some programs quote every cell, and so a first cell in quotes may still be an angle.
fn is_quoted_name(cell: Cell) -> Bool {
  cell.is_quoted and not (angles.parse(cell.text) is some(angle) and not angle.is_whole())
}

const blanks = ascii_set(" \t")

fn add_cell(edit tokens: List<Token>, cell: Str) {
  claim if every token in old tokens { keeps_sign(token) } {
    every token in tokens { keeps_sign(token) }
  }

  var rest = cell
  while not rest.is_empty() {
    (kind, after) = scan(rest)
    text = rest[..rest.size - after.size]
    tokens.push(Token { kind, text, starts_cell: rest.size == cell.size })
    rest = after.trim_prefix(",").trim_start()
  }
}

// Reads the token that the text starts with, and returns what follows it.
fn scan(text: Str) -> (Kind, Str) {
  if angles.scan(text) is some((angle, rest)) and can_end_before(angle, rest) {
    return (:angle(angle), rest)
  }

  end = text.find_in(blanks) else text.size
  word = text[..end]
  (if looks_numeric(word) or runs_into_minus(word) { :broken } else { :word }, text[end..])
}

// A declination's sign may be all that divides a position, as in 12:30:00-00:30:00. That isn't so
// for plain numbers, since many names look like 1919+21.
fn can_end_before(angle: Angle, rest: Str) -> Bool {
  next = rest.get(0) else return true
  if blanks.has(next) or rest.starts_with(", ") { return true }
  angle.is_sexagesimal() and angles.scan(rest) is some((dec, _)) and dec.sign != :unsigned
}

fn looks_numeric(word: Str) -> Bool {
  (word[0].is_digit() or word[0] is '+' | '.' or angles.after_minus(word) is not none)
    and (word.has('.') or word.has(':'))
}

// Whether it's a number and then a minus that's alone or before zero degrees, as in "12h-0d30m".
// With other digits it could be a name, such as "G 29-38".
fn runs_into_minus(word: Str) -> Bool {
  (_, rest) = angles.scan(word) else return false
  after = angles.after_minus(rest) else return false
  after.is_empty() or (angles.scan(after) is some((dec, _)) and dec.units == 0)
}
