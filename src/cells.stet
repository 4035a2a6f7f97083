// Splits one line of a list into cells. This isn't CSV: a line may have no separator at all, and a
// quote inside a cell is a mark for arcseconds.

pub data Cell { text: Text, is_quoted: Bool = false }

const separators = ascii_set(",;|\t")

// The first one that's outside a quoted first cell. Only that one splits the line, so the decimal
// comma in "M31;10,68;41,27" doesn't make two numbers.
pub fn separator_of(line: Str) -> Ascii? {
  trimmed = line.trim_start()
  rest = if quoted_cell(trimmed) is some((_, after)) { after } else { trimmed }
  Ascii.of(rest[try rest.find_in(separators)])
}

// The cells come without the spaces and quotes around them. A closing quote also ends a cell.
pub fn split(line: Str, separator: Ascii?) -> List<Cell> {
  var cells = List<Cell>(), rest = line
  loop {
    if quoted_cell(rest.trim_start_chars(" ")) is some((text, after_quote)) {
      cells.push(Cell { text: text.trim(), is_quoted: true })
      (gap, after) = cut(after_quote, separator)
      rest = if gap.is_blank() { after else return cells } else { after_quote }
    } else {
      (text, after) = cut(rest, separator)
      cells.push(Cell { text: text.trim() })
      rest = after else return cells
    }
  }
}

pub fn texts(line: Str, separator: Ascii?) -> List<Text> {
  split(line, separator).map(cell => cell.text)
}

// Whether a cell opens a quote that the line doesn't close, as a note of several lines does.
pub fn has_open_quote(line: Str) -> Bool {
  line.has('"')
    and split(line, separator_of(line))
      .any(cell => not cell.is_quoted and cell.text.starts_with("\""))
}

// How many cells a line has, and how many if its tabs only line things up.
pub type Count { all: Size, lined_up: Size }

pub fn Count.matches(self, other: Count) -> Bool {
  @all == other.all or @lined_up == other.lined_up
}

// Returns none if the line has no separator.
pub fn count(line: Str) -> Count? {
  separator = try separator_of(line)
  cells = split(line, separator)
  Count {
    all: cells.size,
    lined_up: cells.count(cell => separator != '\t' or not cell.text.is_empty()),
  }
}

// The line without any comment that follows its cells.
pub fn before_comment(line: Str) -> Str {
  claim line.starts_with(result)
    and (result == line or line.bytes[result.size..].starts_with(" # "))

  for at in hashes(line) {
    if at > 0 and line.bytes[at - 1..].starts_with(" # ") { return line[..at - 1] }
  }

  line
}

// What follows the # that the line begins with.
pub fn whole_comment(line: Str) -> Str? { line.trim_start().strip_prefix("#") }

// The comment that's the whole line or follows its cells, in any spacing. The # of "Field #3" or
// "Field#A" begins none.
pub fn comment_in(line: Str) -> Str? {
  claim if result is not none { line.has('#') }

  if whole_comment(line) is some(comment) { return comment }
  at = try hashes(line).first_where(hash => {
    (line[hash - 1] == ' ' or separators.has(line[hash - 1]))
      and line.get(hash + 1) is not some('0'..='9')
  })

  line[at + 1..]
}

// The bytes that can't begin a comment, a quote or a cell.
const ordinary = ascii_set_where(byte => byte is not '#' | '"' and not separators.has(byte))

// Where each # is, apart from those in quoted cells.
pub fn hashes(line: Str) -> List<Size> {
  claim every at in result { line.has('#') and line.get(at) == '#' }

  var found = List<Size>(), at = 0, starts_cell = true, has_separator = false
  if not line.has('#') { return found }
  while at < line.size {
    byte = line[at]
    if byte == '"'
        and (starts_cell or (not has_separator and starts_word(line, at)))
        and quoted_cell(line[at..]) is some((_, after)) {
      at = line.size - after.size
      starts_cell = true
      continue
    }

    if byte == '#' { found.push(at) }
    if separators.has(byte) { has_separator = true }
    if byte != ' ' { starts_cell = separators.has(byte) }
    at = if starts_cell { at + 1 } else { line.skip(at + 1, ordinary) }
  }

  found
}

// A mark for arcseconds may follow a space too, but it ends its word.
fn starts_word(line: Str, at: Size) -> Bool {
  line.get(at - 1) == ' '
    and line.get(at + 1) is some(next)
    and next != ' '
    and not separators.has(next)
}

fn cut(text: Str, separator: Ascii?) -> (Str, Str?) {
  if separator is some(character) { text.cut(character) } else { (text, none) }
}

// Returns the quoted cell that the text starts with, and what follows its closing quote.
fn quoted_cell(text: Str) -> (Text, Str)? {
  var rest = try text.strip_prefix("\""), inside = ""
  loop {
    (piece, some(after)) = rest.cut('"') else return none
    inside.add(piece)
    rest = after.strip_prefix("\"") else return (inside, after)
    inside.push('"')
  }
}
