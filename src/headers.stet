// Reads a list's header, and the rows below it.
import ./angles { Unit }
import ./cells
import ./comments
import ./frames { Frame }
import ./mentions
import ./rows { Row }
import ./titles { Pair, Title, dec_column, has_both_angles, ra_column }

pub type Header {
  pair: Pair,
  pub readonly frame: Frame?,  // what the titles of the position say
  columns: List<Title>,
  later: List<Title>,  // the titles of the words after a position that's searched for
  name_column: Size?,  // the column with the best title for the name, which may be one such as "ID"
  separator: Ascii?,
  is_comment: Bool,
  may_be_split: Bool,  // whether each angle's next column could have its minutes
  is_southern: Bool,   // whether the declination's title says south
  pub readonly is_prose: Bool,
  pub readonly has_name: Bool,  // whether it has a title for the name
  pub readonly flaw: Flaw?,
}

// Why the rows below a header can't be trusted.
pub table Flaw   | message: Str {
  abreast        | "the header has two targets side by side; give each target its own line"
  sixtieths      | "the right ascension's only unit is minutes or seconds; use hours or degrees"
  unknown_angles | "the comment looks like a header, but has no known titles for both angles"
  two_frames     | "the titles of the two angles don't agree on J2000 or B1950"
}

// Returns none if the line isn't a header. A comment's text comes without its #.
pub fn read(line: Str, is_comment: Bool) -> Header? {
  separator = cells.separator_of(line)
  texts = title_texts(line, separator, :usual)

  // A mistyped row, such as "Vega RA 18hrs36m Dec 38dg47m", mustn't vanish as a header.
  may_be_row = separator is none and not is_comment
  if texts.any(text => is_value(text) or (may_be_row and angles.scan(text) is not none)) {
    return none
  }

  usual = with_pair(:usual, texts, separator, is_comment)
  if usual is some(header) and header.is_paired() and not titles.has_b1950(line) { return usual }
  others = titles.other_pairs_in(texts).filter_map(pair => {
    with_pair(pair, title_texts(line, separator, pair), separator, is_comment)
  })

  // A row such as "A 15.0 1.0,L,B" mustn't vanish as a header either.
  if others.is_empty() or (usual is none and not is_comment and is_readable(line)) { return usual }
  choose(usual, others)
}

fn title_texts(line: Str, separator: Ascii?, pair: Pair) -> List<Text> {
  if separator is none { titles.split_at_spaces(line, pair) } else { cells.texts(line, separator) }
}

fn is_readable(row: Str) -> Bool {
  _ = rows.read(row) catch _ { return false }
  true
}

// The usual pair is read wherever it stands, if its titles pair up. Otherwise the first is.
fn choose(usual: Header?, take others: List<Header>) -> Header? {
  if usual is some(header) and header.columns.has(:dec) {
    if header.is_paired() and not others.any(other => other.completes(header)) { return header }
    others.push(header)
  }

  others.min_by(header => max(ra_column(header.columns), dec_column(header.columns)))
}

fn Header.is_paired(self) -> Bool { @columns.has(:dec) and (@has_one_pair() or @allows_search()) }

// Whether `usual` only has part of this header's pair, as for "RA Dec (B1950)".
fn Header.completes(self, usual: Header) -> Bool {
  shares_ra = ra_column(@columns) == ra_column(usual.columns)
  shares_dec = dec_column(@columns) == dec_column(usual.columns)
  if shares_ra and (shares_dec or @separator is none) { return true }

  // In "RA1950,Dec,RA2000,Dec,RA,Dec", it would take one angle from each of two pairs.
  (shares_ra or shares_dec) and @has_one_pair() and @columns.count(title => title.is_axis()) >= 4
}

// Reads the line's titles with this pair for the position. Returns none if that makes no header.
fn with_pair(pair: Pair, texts: [Text], separator: Ascii?, is_comment: Bool) -> Header? {
  columns = texts.map(text => pair.title_of(text))
  has_both = has_both_angles(columns)
  if not has_both and not (is_comment and comments.gives_only_unit(pair, columns)) { return none }

  position = position_titles(texts, columns)
  if pair == :b1950 and not position.any(text => titles.has_b1950(text)) { return none }

  is_prose = is_comment and comments.is_prose(texts, columns, separator)
  if is_comment and comments.is_in_passing(pair, texts, columns, separator, is_prose) {
    return none
  }

  is_j2000 = position.any(text => titles.has_j2000(text))
  Header {
    frame: frame_of(pair, is_j2000),
    later: if is_prose { List<Title>() } else { later_titles(texts, columns, separator) },
    name_column: titles.name_column(texts, columns),
    separator,
    is_comment,
    may_be_split: has_both and has_room_for_minutes(texts, columns),
    is_southern: has_both and titles.ends_in_south(texts[dec_column(columns)]),
    is_prose,
    has_name: columns.has(:name) and not is_phrase(texts, columns, separator),
    flaw: worst_flaw(pair, texts, columns, separator, is_prose, is_j2000),
    pair,
    columns,
  }
}

// `is_j2000` is whether a title of the position says so.
table frame_of(pair: Pair, is_j2000: Bool) -> Frame? {
  :usual             | true  => :j2000
  :usual             | false => none
  :b1950             | _     => :b1950
  :l_b or :glon_glat | _     => :galactic
}

// A header is only given one reason, which is the first of these that applies.
fn worst_flaw(
  pair: Pair,
  texts: [Text],
  columns: [Title],
  separator: Ascii?,
  is_prose: Bool,
  is_j2000: Bool,
) -> Flaw? {
  if pair == :b1950 and is_j2000 { return :two_frames }

  // "# RA in min, Dec in deg" is prose, but still lists the columns.
  if (not is_prose or separator is not none)
      and titles.is_ra_in_sixtieths(titles.as_j2000(texts[ra_column(columns)])) {
    return :sixtieths
  }

  if not is_prose and is_abreast(pair, texts, columns, separator) { :abreast } else { none }
}

// In "Barnard's Star RA and Dec to follow", "Star" is no title.
fn is_phrase(texts: [Text], columns: [Title], separator: Ascii?) -> Bool {
  separator is none and texts.get(ra_column(columns) + 1) == "and"
}

// Whether each angle is followed by a column that isn't an angle's, in any frame.
fn has_room_for_minutes(texts: [Text], columns: [Title]) -> Bool {
  [ra_column(columns) + 1, dec_column(columns) + 1].all(next => {
    next < texts.size
      and not columns[next].is_axis()
      and titles.axis_in_any_frame(texts[next]) is none
  })
}

// The titles of the first pair of angles, which may each have three columns.
fn position_titles(texts: [Text], columns: [Title]) -> List<Text> {
  ra = ra_column(columns)
  dec = columns.find(:dec) else return [texts[ra]]
  if dec != ra + 3 or not columns[ra..dec].all(title => title is :ra(_)) {
    return [texts[ra], texts[dec]]
  }

  parts = columns[dec..].find_where(title => title != :dec) else columns.size - dec
  copy texts[ra..dec + min(parts, 3)]
}

fn later_titles(texts: [Text], columns: [Title], separator: Ascii?) -> List<Title> {
  var later = List<Title>()
  for at in dec_column(columns)..columns.size {
    (title, text) = (columns[at], texts[at])
    if title == :blank or (title == :dec and later.is_empty()) { continue }

    // With only spaces, the "(V)" of "mag (V)" is no column, and nor is "equinox J2000".
    is_aside = separator is none
      and (text[0] is '(' | '['
        or (text.ends_with(")") and not text.has('('))
        or (title.is_about_frame()
          and texts.get(at + 1) is some(next)
          and frames.named(next) is not none))
    if not is_aside { later.push(title) }
  }

  later
}

// Whether it has two pairs of angles, and the same title for the name twice.
fn is_abreast(pair: Pair, texts: [Text], columns: [Title], separator: Ascii?) -> Bool {
  axes = if pair == :usual {
    columns.filter(title => title.is_axis())
  } else {
    texts.filter_map(text => titles.axis_in_any_frame(text))
  }

  decs = axes.count(title => title == :dec)

  // Columns such as "RAh,RAm,RAs,DEd,DEm,DEs" are the parts of one pair.
  is_one_pair = axes.chunks_by(title => title == :dec).size <= 2
  if is_one_pair or min(decs, axes.size - decs) < 2 { return false }

  var names = List<Text>()
  for at, text in texts {
    if columns[at] != :name { continue }
    name = titles.squash(text)

    // With only spaces, "Target Name" and "Star Name" each come in two pieces.
    if separator is none
        and name == "name"
        and columns.get(at - 1) == :name
        and edit names.last() is some(start)
        and start != name {
      start.add(name)
    } else {
      names.push(name)
    }
  }

  Set.of(names).size < names.size
}

// Whether a placeholder follows an angle's title as its own word, as in "Vega RA ? Dec ?".
pub fn awaits_position(line: Str) -> Bool {
  texts = cells.texts(line, cells.separator_of(line)).map(cell => without_punctuation(cell))
  if not texts.any(text => text.words().any(word => rows.is_placeholder(word))) { return false }
  pair = read(line, is_comment: false)?.pair else Pair.usual
  pieces = texts.flat_map(text => titles.split_at_spaces(text, pair))
  any at, piece in pieces {
    // A title takes in any marks after it.
    pair.title_of(piece).is_axis()
      and (piece.words().list()[1..].any(word => rows.is_placeholder(word))
        or (pieces.get(at + 1) is some(next) and rows.is_placeholder(next.cut(' ').0)))
  }
}

const punctuation = ascii_set(" \t=:()[].")

// A dash before another word only divides a title, as in "RA - J2000".
fn without_punctuation(cell: Str) -> Text {
  var text = cell.split_in(punctuation).filter(word => not word.is_empty()).join(" ")
  for dash in angles.minus_signs { text = text.replace(" {dash} ", " ") }
  text
}

// Whether it starts with a number that isn't part of a title, as those of "2MASS" and "24 um" are.
fn is_value(text: Str) -> Bool {
  (angle, rest) = angles.scan(text) else return false
  not (angle.style == :plain and rest.trim_start().get(0) is some(next) and next.is_letter())
}

// The unit that it gives for right ascensions.
pub fn Header.unit(self) -> Unit? {
  if @columns[ra_column(@columns)] is :ra(unit) { unit } else { none }
}

// The line that it was read from, without the titles of any angles.
pub fn Header.without_angles(self, line: Str) -> Text {
  texts = title_texts(line, @separator, :b1950)
  texts.filter(text => not Pair.b1950.title_of(text).is_axis()).join(" ")
}

// Whether it can only be a header. Any other comment may just be a note on the rows below it.
pub fn Header.is_certain(self) -> Bool {
  not @is_comment or (not @is_prose and @separator is not none and @columns.has(:name))
}

// Whether it's a comment that can't give a row's columns.
pub fn Header.gives_no_columns(self) -> Bool {
  @is_prose and not comments.could_list_columns(@columns, @separator)
}

// How another header's reading of a line differs from a row.
pub type Difference = nothing | name | position

// A position in another frame is another position. A name that it only guesses is no other name.
pub fn Header.difference_from(self, row: Row, line: Str, chosen: Frame?) -> Difference {
  own = @read_row(line) catch _ { return :position }
  frame = own.frame(chosen) else row.mention.stated else own.mention.hint else Frame.j2000
  if own.ra != row.ra or own.dec != row.dec or frame != (row.frame(chosen) else Frame.j2000) {
    return :position
  }

  if @name_column is not none and own.name != row.name { :name } else { :nothing }
}

pub fn Header.read_row(self, line: Str) -> Row {
  // The titles' frame is never lost, and never contradicts the row's own.
  claim if succeeds and not @is_prose { result.titled == @frame }
  claim if succeeds and result.mention.stated is some(own) {
    result.titled is none or result.titled == own
  }

  // The angles are those that were found, with their signs.
  claim if succeeds {
    @find_row(line) returns found and is_same_target(found, result)
  }

  var row = @find_row(line)
  if @is_southern and row.dec.sign == :unsigned { fail rows.Problem.sign_apart }
  frame = @frame else return row
  if @is_prose and row.neighbors is not none {
    // A sentence whose titles don't fit the row may be about something else.
    if frame != :j2000 { row.mention.hint = frame }
  } else {
    if row.mention.stated is some(own) and own != frame { fail rows.Problem.two_frames }
    row.titled = frame
  }

  row
}

fn Header.find_row(self, line: Str) -> Row {
  claim if succeeds { result.titled is none }

  // The sign is that of the cell below the declination's title, counting empty cells or not, unless
  // the row is read as if there were no header.
  claim if succeeds {
    row = result
    all = cells.texts(line, @separator)
    takes_sign(row, all, @columns)
      or takes_sign(
        row,
        all.filter(text => not text.is_empty()),
        @columns.filter(title => title != :blank),
      )
      or (rows.read(line) returns found and is_same_target(found, row))
      or (rows.read(line) returns found
        and @name_column is some(at)
        and all.get(at) is some(name)
        and is_same_target(Row { ..found, name }, row))
      or (rows.read(line, @later) returns found and is_same_target(found, row))
  }

  if @separator is not none and @columns.has(:dec) and @has_one_pair() {
    texts = cells.texts(line, @separator)
    if texts.size == @columns.size { return @row_by_position(texts) }

    // Tabs that line up the columns come in any number.
    filled = texts.filter(text => not text.is_empty())
    titled = @columns.filter(title => title != :blank)
    if @separator == '\t' and filled.size == titled.size {
      if @is_split(filled, titled) { fail rows.Problem.split_angles }
      name = @name_column.map(at => @columns[..at].count(title => title != :blank))
      return row_in(filled, titled, name)
    }

    // A comment may be prose, so it's only followed where it fits.
    if texts.size > 1 and not @is_comment {
      last_needed = max(ra_column(@columns), dec_column(@columns))
      if texts.size > @columns.size or texts.size <= last_needed { fail rows.Problem.cell_count }
      return @row_by_position(texts)
    }
  }

  if not @allows_search() { fail rows.Problem.column_order }
  searched = @search(line)
  if @suggests_shift(searched) { fail rows.Problem.two_readings }
  searched
}

spec fn is_same_target(a: Row, b: Row) -> Bool {
  a.name == b.name and a.ra == b.ra and a.dec == b.dec
}

// Finds the position as if there were no header, and the rest by the titles as far as they fit.
fn Header.search(self, line: Str) -> Row {
  if @separator is not none and not @is_prose {
    texts = cells.texts(line, @separator)
    if texts.size == @columns.size {
      found = Row { ..rows.read(line), mention: mentions.in_cells(texts, @columns) }
      if @name_column is some(at) { return Row { ..found, name: texts[at] } }
      is_name_sure = lone_column(@columns) is some(at) and not texts[at].is_empty()
      return Row { ..found, is_name_sure }
    }
  }

  var row = rows.read(line, @later)
  if @may_miss_name(line) { row.is_name_sure = false }

  // Under "Equinox RA Dec", the frame is where the name would be.
  if not @is_prose and @columns[0].is_about_frame() { row.mention.add_cells([row.name], @columns) }
  row
}

// Whether a search may pass over the column for the name, as under "Priority RA Dec Name". It takes
// all that's before the position, or else the first cell after it.
fn Header.may_miss_name(self, line: Str) -> Bool {
  name = @name_column else return false
  if @is_prose or name < dec_column(@columns) { return false }
  is_next = @columns[dec_column(@columns)..name].all(title => title is :dec | :blank)
  @columns[..ra_column(@columns)].any(title => title != :blank)
    or (not is_next and cells.separator_of(line) is not none)
}

// A magnitude or the end of a name seldom has this many decimal places.
const fine_places = 3

// Whether the count of its later columns suggests that the position is one number to either side,
// as for "X 150 2.2 18.5" under "Name RA Dec Mag", or "KOI 72.01 28.68 50.24" under "Name RA Dec".
fn Header.suggests_shift(self, row: Row) -> Bool {
  neighbors = row.neighbors else return false
  if @is_prose or (@is_comment and not @columns.has(:name)) { return false }
  is_coarse = min(row.ra.places else 0, row.dec.places else 0) < fine_places
  if row.ra.style != :plain or not is_coarse { return false }

  later = @columns[dec_column(@columns) + 1..].count(title => title != :blank)
  if neighbors.words_after > later {
    // A remark may have any number of words, but seldom begins with a number.
    return neighbors.numbers_after >= max(later, 1) and row.dec.sign == :unsigned
  }

  neighbors.words_after < later and neighbors.has_number_before and row.ra.declination() is not none
}

// Reads each cell by the title with as many separators before it.
fn Header.row_by_position(self, texts: [Text]) -> Row {
  claim if succeeds { takes_sign(result, texts, @columns) }

  if @is_split(texts, @columns) { fail rows.Problem.split_angles }

  // A cell in a gap between titles shows that the tabs may only line things up.
  last_needed = max(ra_column(@columns), dec_column(@columns))
  if @separator == '\t'
      and (any at in 1..last_needed { @columns[at] == :blank and not texts[at].is_empty() }) {
    fail rows.Problem.column_order
  }

  var row = row_in(texts, @columns, @name_column)
  if @separator == '\t' {
    if row.dec.sign == :unsigned and has_sign_in_gap(texts, @columns) {
      fail rows.Problem.sign_apart
    }

    row.mention.add_gaps(texts, @columns)
  }

  row
}

// Where tabs line a table up, the sign's cell may fall in a gap after the position.
fn has_sign_in_gap(texts: [Text], columns: [Title]) -> Bool {
  later = dec_column(columns) + 1
  (any at in later..columns.size { columns[at] == :sign and (texts.get(at) else "") == "" })
    and any at in later..texts.size { columns[at] == :blank and not leaves_north(texts[at]) }
}

// Whether both angles are whole numbers that seem to go on in the next cell, as under "RA,,,Dec,,".
fn Header.is_split(self, texts: [Text], columns: [Title]) -> Bool {
  @may_be_split and [ra_column(columns), dec_column(columns)].all(at => {
    // Tabs that line up the columns come in any number.
    var next = at + 1
    while @separator == '\t' and texts.get(next) == "" and columns[next] == :blank { next += 1 }
    texts.get(next)?.get(0) is some('0'..='9')
      and not columns[next].is_axis()
      and angles.parse(texts[at]) is some(angle)
      and angle.is_whole()
  })
}

// Whether the declination is negative just if its cell begins with a dash.
spec fn takes_sign(row: Row, texts: [Text], columns: [Title]) -> Bool {
  columns.find(:dec) is some(at)
    and at < texts.size
    and (row.dec.sign == :minus) == angles.starts_with_dash(texts[at])
}

// Whether its first two angles' columns are plainly the position. They aren't if an angle is split,
// as by "ra_h,ra_m,ra_s", or if another title passes for one, as in "De,ra,dec".
fn Header.has_one_pair(self) -> Bool {
  is_dec = @columns.filter(title => title.is_axis()).map(title => title == :dec)
  is_dec[0] != is_dec[1]
    and is_dec != [true, false, true]
    and @columns.get(ra_column(@columns) + 1) is not some(:ra(_))
    and @columns.get(dec_column(@columns) + 1) != :dec
}

// Whether a row can be read as if there were no header: a name, and then the two angles in order.
fn Header.allows_search(self) -> Bool {
  columns = @columns.filter(title => title != :blank)
  ra = ra_column(columns)
  dec = columns.find(:dec) else return true
  if dec < ra or (columns.has(:sign) and not @is_prose) { return false }

  // Three columns of right ascension are its three parts, but two are likely two forms of it.
  between = columns[ra + 1..dec]
  is_split = between.size == 2 and between.all(title => title is :ra(_))
  has_only_names = ra <= 1 or columns[1..ra].all(title => title == :name)
  @is_prose or (has_only_names and (between.is_empty() or is_split))
}

fn row_in(texts: [Text], columns: [Title], name_column: Size?) -> Row {
  claim if succeeds { takes_sign(result, texts, columns) }

  at = dec_column(columns)
  ra = angles.parse(texts[ra_column(columns)]) else fail rows.Problem.no_position
  dec = angles.parse(texts[at]) else fail rows.Problem.no_position

  if dec.sign == :unsigned and has_sign_apart(texts, columns, at) { fail rows.Problem.sign_apart }

  name = name_column else columns.find_where(title => title is :other | :equinox | :epoch)
  Row {
    name: if name is some(column) and column < texts.size { texts[column] } else { "" },
    is_name_sure: name_column is not none or name == lone_column(columns),
    ra,
    dec,
    mention: mentions.in_cells(texts, columns),
  }
}

// The only column before the position that has a title.
fn lone_column(columns: [Title]) -> Size? {
  before = columns[..min(ra_column(columns), dec_column(columns))]
  if before.count(title => title != :blank) > 1 { return none }
  before.find_where(title => title != :blank)
}

// Whether another cell may make the declination in column `at` south. A dash in just any column may
// only stand for a missing value.
fn has_sign_apart(texts: [Text], columns: [Title], at: Size) -> Bool {
  any column, text in texts {
    if columns[column] == :sign {
      not leaves_north(text)
    } else if column == at - 1 {
      angles.minus_signs.has(text) or rows.is_south(text)
    } else {
      column == at + 1 and rows.is_south(text)
    }
  }
}

// There's no end to the ways of saying south, so any other cell for the sign may be one.
fn leaves_north(sign: Str) -> Bool {
  sign.lower_ascii() is "" | "+" | "n" | "north" | "northern" or sign.to_float() == 1.0
}
