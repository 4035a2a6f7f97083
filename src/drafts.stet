// Reads a list's lines in order, each row under the header above it. What's in a row is left as it
// was written, since its unit depends on the whole list.
import ./cells
import ./comments
import ./convention { Clue }
import ./frames { Frame }
import ./headers { Header }
import ./line_kinds { is_bare_header, is_nameless_header, is_row, unit_stated_by }
import ./remarks { BareHeaders }
import ./rows { Row }
import ./tables

// A line of the list, and why it holds the list.
pub data Refusal { line: Int, reason: Text }

// A row and the line that it was read from. It has no `given` frame if nothing says which its row
// is in.
pub data Reading { line: Int, row: Row, given: Frame? }

pub fn Reading.frame(self) -> Frame { @given else :j2000 }

// What has been made of the lines so far.
pub type Draft {
  chosen: Frame?,
  header: Header? = none,
  possible_headers: Set<Header> = Set(),  // comments below `header` that may have replaced it
  comments: List<(Int, Text)> = [],       // the lines of comment since the last row
  pub readonly bare_headers: BareHeaders = Map(),
  pub readonly stated_units: List<Clue> = [],
  pub readonly readings: List<Reading> = [],
  pub readonly problems: List<Refusal> = [],
}

pub fn of_lines(lines: [Str], chosen: Frame?) -> Draft {
  claim if result.problems.is_empty() {
    has_each_line_once(result.readings.map(reading => reading.line), lines)
  }

  // Each row is a reading of its own line, and the stated units are just those of the headers.
  claim every reading in result.readings { is_read_from(reading, lines) }
  claim are_stated(result.stated_units, lines)
  claim are_noted(result.bare_headers, lines)
  claim every reading in result.readings { has_first_frame(reading, chosen) }

  var draft = Draft { chosen }
  for at, line in lines {
    invariant every reading in draft.readings {
      reading.line <= at and is_read_from(reading, lines)
    }

    invariant draft.chosen == chosen
      and every reading in draft.readings { has_first_frame(reading, chosen) }
    invariant are_stated(draft.stated_units, lines[..at])
    invariant are_noted(draft.bare_headers, lines[..at])
    invariant if draft.problems.is_empty() {
      has_each_line_once(draft.readings.map(reading => reading.line), lines[..at])
    }

    draft.add_line(at + 1, line)
  }

  draft
}

fn Draft.add_line(edit self, line: Int, whole_text: Str) {
  claim @problems.size >= (old @problems).size
  claim if is_row(whole_text) and @problems.size == (old @problems).size {
    @readings.size == (old @readings).size + 1
      and @readings[..@readings.size - 1] == old @readings
      and @readings[@readings.size - 1].line == line
      and has_first_frame(@readings[@readings.size - 1], @chosen)
      and is_read_under(@readings[@readings.size - 1].row, old @header, whole_text)
  } else {
    @readings == old @readings
  }

  claim if unit_stated_by(whole_text) is some(unit) {
    @stated_units == old @stated_units + [Clue { line, unit, source: :header }]
  } else {
    @stated_units == old @stated_units
  }

  claim if is_bare_header(whole_text) { @bare_headers.has(whole_text) }
  claim every header, _ in old @bare_headers { @bare_headers.has(header) }

  match line_kinds.of(whole_text) {
    :blank => {}
    :comment(comment) => {
      if headers.read(comment, is_comment: true) is some(header) { @add_header(line, header) }
      @comments.push((line, comment))
    }
    :header(header) => {
      if not @bare_headers.has(whole_text) { @bare_headers[whole_text] = line }
      @add_header(line, header)
    }
    :unfinished(_) => @refuse(line, rows.Problem.no_position.message)
    :row(text) => {
      @add_row(line, text, whole_text)
      @comments.clear()
    }
  }
}

fn Draft.add_row(edit self, line: Int, text: Str, whole_text: Str) {
  if @flawed_comment(text) is some((above, flaw)) { return @refuse(above, flaw.message) }
  if cells.has_open_quote(whole_text) {
    return @refuse(line, "a quoted cell has to end on its own line")
  }

  var row = (if @header is some(header) {
    tables.read_row(header, text)
  } else {
    rows.read(text)
  }) catch problem {
    return @refuse(line, problem.message)
  }

  differences = @possible_headers.map(header => tables.difference_from(header, row, text, @chosen))
  if differences.has(:position) {
    return @refuse(line, "a comment above it looks like a header, and gives another position")
  }

  if differences.has(:name) { row.name.is_sure = false }
  @readings.push(Reading { line, row, given: row.frame(@chosen) })
}

fn Draft.add_header(edit self, line: Int, take header: Header) {
  if header.flaw is some(flaw) { @refuse(line, flaw.message) }
  if header.unit() is some(unit) { @stated_units.push(Clue { line, unit, source: :header }) }

  // A comment such as "# RA in hours" doesn't replace the columns above it.
  if header.is_certain() or not @has_columns() {
    @header = header
    @possible_headers = Set()
  } else if not header.is_prose {
    @possible_headers.add(header)
  }
}

// A comment that seems to give this row's columns where no header does, and its line.
fn Draft.flawed_comment(self, row: Str) -> (Int, headers.Flaw)? {
  if @comments.is_empty() or @has_columns() { return none }
  row_cells = cells.count(row)
  for (line, comment) in @comments {
    if comments.flaw_above(comment, row_cells) is some(flaw) { return (line, flaw) }
  }

  none
}

fn Draft.has_columns(self) -> Bool { @header is some(header) and not header.gives_no_columns() }

fn Draft.refuse(edit self, line: Int, reason: Str) { @problems.push(Refusal { line, reason }) }

// What passed for a header but has neither rows nor a title for the name, as in
// "GRB RA and Dec to follow".
pub fn Draft.problems_at_end(self, lines: [Str]) -> List<Refusal> {
  claim if result.is_empty() and @problems.is_empty() and @readings.last() is some(reading) {
    every at, line in lines {
      if is_nameless_header(line) { at < reading.line }
    }
  }

  last_reading = @readings.last() else return []
  last_row = max(last_reading.line, @problems.last()?.line else 0)
  var found = List<Refusal>()
  for at in last_row..lines.size {
    if line_kinds.of(lines[at]) is :header(header) | :unfinished(header) and header.needs_rows {
      found.push(Refusal { line: at + 1, reason: rows.Problem.no_position.message })
    }
  }

  found
}

// The rest defines the terms of the claims above.

// Whether no header's words are passed over.
pub spec fn are_noted(bare_headers: BareHeaders, lines: [Str]) -> Bool {
  every line in lines {
    if is_bare_header(line) { bare_headers.has(line) }
  }
}

spec fn row_under(header: Header?, line: Str) -> Row? {
  text = cells.before_comment(line)
  if header is some(above) {
    if tables.read_row(above, text) returns row { row } else { none }
  } else {
    if rows.read(text) returns row { row } else { none }
  }
}

// Whether it's what the header makes of the line, apart from any further doubt about its name.
spec fn is_read_under(row: Row, header: Header?, line: Str) -> Bool {
  row_under(header, line) is some(found)
    and row == Row { ..found, name: row.name }
    and row.name.text == found.name.text
    and (found.name.is_sure or not row.name.is_sure)
}

spec fn is_read_from(reading: Reading, lines: [Str]) -> Bool {
  1 <= reading.line <= lines.size
    and any header: Header? { is_read_under(reading.row, header, lines[reading.line - 1]) }
}

// Whether its frame is the row's own, or else the option's, or else its titles', and its titles
// don't contradict the row.
spec fn has_first_frame(reading: Reading, chosen: Frame?) -> Bool {
  match (reading.row.mention.stated, chosen, reading.row.titled) {
    (some(own), _, titled) => reading.given == own and (titled is none or titled == own)
    (none, some(option), _) => reading.given == option
    (none, none, titled) => reading.given == titled
  }
}

spec fn are_stated(clues: [Clue], lines: [Str]) -> Bool {
  (every clue in clues {
    1 <= clue.line <= lines.size and unit_stated_by(lines[clue.line - 1]) == clue.unit
  })
    and every line in lines {
      if unit_stated_by(line) is some(unit) { clues.any(clue => clue.unit == unit) }
    }
}

// Whether these are the numbers of just the lines that are rows, in order.
pub spec fn has_each_line_once(numbers: [Int], lines: [Str]) -> Bool {
  (every at, line in lines { is_row(line) == numbers.has(at + 1) })
    and (every number in numbers { 1 <= number <= lines.size })
    and every i in 1..numbers.size { numbers[i - 1] < numbers[i] }
}
