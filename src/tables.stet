// Reads a row that's below a header.
import ./angles
import ./cells
import ./frames { Frame }
import ./headers { Header }
import ./mentions
import ./names
import ./rows { Problem, Row }
import ./signs
import ./tabs
import ./titles { Title, dec_column, ra_column }

pub fn read_row(header: Header, line: Str) -> Row {
  // The titles' frame is never lost, and never contradicts the row's own.
  claim if succeeds and not header.is_prose { result.titled == header.frame }
  claim if succeeds and result.mention.stated is some(own) {
    result.titled is none or result.titled == own
  }

  // The angles are those that were found, with their signs.
  claim if succeeds {
    find_row(header, line) returns found and is_same_target(found, result)
  }

  var row = find_row(header, line)
  signs.check_title(row.dec, header.is_southern)
  frame = header.frame else return row
  if header.is_prose and row.words_around is not none {
    // A sentence whose titles don't fit the row may be about something else.
    if frame != :j2000 { row.mention.hint = frame }
  } else {
    if row.mention.stated is some(own) and own != frame { fail Problem.two_frames }
    row.titled = frame
  }

  row
}

fn find_row(header: Header, line: Str) -> Row {
  claim if succeeds { result.titled is none }

  // The sign is that of the cell below the declination's title, counting empty cells or not, unless
  // the row is read as if there were no header.
  claim if succeeds {
    row = result
    all = cells.texts(line, header.separator)
    takes_sign(row, all, header.columns)
      or takes_sign(
        row,
        all.filter(text => not text.is_empty()),
        header.columns.filter(title => title != :blank),
      )
      or (rows.read(line) returns found and is_same_target(found, row))
      or (rows.read(line) returns found
        and header.name_column is some(at)
        and all.get(at) is some(name)
        and is_same_target(Row { ..found, name: names.Name { text: name } }, row))
      or (rows.read(line, header.later) returns found and is_same_target(found, row))
  }

  if not header.has_plain_columns() { return by_search(header, line) }
  texts = cells.texts(line, header.separator)
  match way_to_read(header, texts) {
    :by_columns => by_columns(header, texts, header.columns, header.name_column)
    :with_gaps => with_gaps(header, texts)
    :lined_up => lined_up(header, texts)
    :by_search => by_search(header, line)
  }
}

type Way =
  | by_columns  // each cell is under the title with as many separators before it
  | with_gaps   // the same with tabs, where a column with no title may only be a gap
  | lined_up    // tabs come in any number, and the cells that aren't empty match the titles
  | by_search   // the position is found as if there were no header

fn way_to_read(header: Header, texts: [Text]) -> Way {
  columns = header.columns
  has_tabs = header.separator == '\t'
  if texts.size != columns.size {
    if has_tabs and tabs.fills_every_title(texts, columns) { return :lined_up }

    // A comment may be prose, so it's only followed where it fits.
    if texts.size <= 1 or header.is_comment { return :by_search }

    // A row may leave off the columns after its position.
    last_needed = max(ra_column(columns), dec_column(columns))
    if texts.size > columns.size or texts.size <= last_needed { fail Problem.cell_count }
  }

  if has_tabs { :with_gaps } else { :by_columns }
}

fn by_columns(header: Header, texts: [Text], columns: [Title], name_column: Size?) -> Row {
  claim if succeeds { takes_sign(result, texts, columns) and result.titled is none }

  if header.may_be_split and is_split(texts, columns, at => at + 1) { fail Problem.split_angles }
  row_in(texts, columns, name_column)
}

fn with_gaps(header: Header, texts: [Text]) -> Row {
  claim if succeeds {
    takes_sign(result, texts, header.columns) and result.titled is none
  }

  columns = header.columns
  if header.may_be_split and is_split(texts, columns, at => tabs.next_cell(texts, columns, at)) {
    fail Problem.split_angles
  }

  if tabs.may_shift_position(texts, columns) { fail Problem.column_order }
  var row = row_in(texts, columns, header.name_column)
  signs.check_gaps(row.dec, texts, columns)
  if tabs.frame_in_gap(texts, columns) is some(frame) { row.mention.hint = frame }
  row
}

fn lined_up(header: Header, texts: [Text]) -> Row {
  filled = texts.filter(text => not text.is_empty())
  titled = header.columns.filter(title => title != :blank)
  name_column = header.name_column.map(at => header.columns[..at].count(title => title != :blank))
  by_columns(header, filled, titled, name_column)
}

// Whether both angles are whole numbers that seem to go on in the next cell, as under "RA,,,Dec,,".
fn is_split(texts: [Text], columns: [Title], next_cell: fn(Size) -> Int) -> Bool {
  [ra_column(columns), dec_column(columns)].all(at => {
    next = next_cell(at)
    texts.get(next)?.get(0) is some('0'..='9')
      and not columns[next].is_axis()
      and angles.parse(texts[at]) is some(angle)
      and angle.is_whole()
  })
}

fn row_in(texts: [Text], columns: [Title], name_column: Size?) -> Row {
  claim if succeeds { takes_sign(result, texts, columns) and result.titled is none }

  ra = angles.parse(texts[ra_column(columns)]) else fail Problem.no_position
  dec = angles.parse(texts[dec_column(columns)]) else fail Problem.no_position
  signs.check_cells(dec, texts, columns)

  name = names.in_columns(texts, columns, name_column)
  Row { name, ra, dec, mention: mentions.in_cells(texts, columns) }
}

fn by_search(header: Header, line: Str) -> Row {
  if not header.allows_search() { fail Problem.column_order }
  row = search(header, line)
  if suggests_shift(header, row) { fail Problem.two_readings }
  row
}

// Finds the position as if there were no header, and the rest by the titles as far as they fit.
fn search(header: Header, line: Str) -> Row {
  if header.separator is not none and not header.is_prose {
    texts = cells.texts(line, header.separator)
    if texts.size == header.columns.size {
      var row = rows.read(line)
      row.mention = mentions.in_cells(texts, header.columns)
      row.name = names.in_searched_cells(row.name, header, texts)
      return row
    }
  }

  var row = rows.read(line, header.later)
  if names.search_may_miss(header, line) { row.name.is_sure = false }

  // Under "Equinox RA Dec", the frame is where the name would be.
  if not header.is_prose and header.columns[0].is_about_frame() {
    row.mention.add_cells([row.name.text], header.columns)
  }

  row
}

// A magnitude or the end of a name seldom has this many decimal places.
const fine_places = 3

// Whether the count of its later columns suggests that the position is one number to either side,
// as for "X 150 2.2 18.5" under "Name RA Dec Mag", or "KOI 72.01 28.68 50.24" under "Name RA Dec".
fn suggests_shift(header: Header, row: Row) -> Bool {
  around = row.words_around else return false
  if header.is_prose or (header.is_comment and not names.marks_header(header.columns)) {
    return false
  }

  is_coarse = min(row.ra.places else 0, row.dec.places else 0) < fine_places
  if row.ra.style != :plain or not is_coarse { return false }

  later = header.columns[dec_column(header.columns) + 1..].count(title => title != :blank)
  if around.words_after > later {
    // A note may have any number of words, but seldom begins with a number.
    return around.numbers_after >= max(later, 1) and row.dec.sign == :unsigned
  }

  around.words_after < later and around.has_number_before and row.ra.declination() is not none
}

// How another header's reading of a line differs from a row.
pub type Difference = nothing | name | position

// A position in another frame is another position.
pub fn difference_from(header: Header, row: Row, line: Str, chosen: Frame?) -> Difference {
  own = read_row(header, line) catch _ { return :position }
  frame = own.frame(chosen) else row.mention.stated else own.mention.hint else Frame.j2000
  if own.ra != row.ra or own.dec != row.dec or frame != (row.frame(chosen) else Frame.j2000) {
    return :position
  }

  if names.is_disputed(row.name, header, own.name) { :name } else { :nothing }
}

// The rest defines the terms of the claims above.

spec fn is_same_target(a: Row, b: Row) -> Bool {
  a.name.text == b.name.text and a.ra == b.ra and a.dec == b.dec
}

// Whether the declination is negative just if its cell begins with a dash.
spec fn takes_sign(row: Row, texts: [Text], columns: [Title]) -> Bool {
  columns.find(:dec) is some(at)
    and at < texts.size
    and (row.dec.sign == :minus) == angles.starts_with_dash(texts[at])
}
