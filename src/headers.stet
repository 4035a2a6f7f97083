// Recognizes a header, and works out what its titles say about the rows below it.
import ./angles { Unit }
import ./cells
import ./comments
import ./frames { Frame }
import ./names
import ./rows
import ./titles { Pair, Title, dec_column, has_both_angles, ra_column }

pub type Header {
  pub readonly pair: Pair,     // which titles were taken for the position's
  pub readonly frame: Frame?,  // what the titles of the position say
  pub readonly columns: List<Title>,
  pub readonly later: List<Title>,  // the titles of the words after a position that's searched for
  pub readonly name_column: Size?,  // see names.best_column
  pub readonly separator: Ascii?,
  pub readonly is_comment: Bool,
  pub readonly is_prose: Bool,  // whether it's a comment whose words aren't all columns
  pub readonly may_be_split: Bool,  // whether each angle's next column could have its minutes
  pub readonly is_southern: Bool,  // whether the declination's title says south
  pub readonly needs_rows: Bool,  // whether it may be a target with no position, if none follows it
  pub readonly flaw: Flaw?,
}

// Why the rows below a header can't be trusted.
pub table Flaw   | message: Str {
  abreast        | "the header has two targets side by side; give each target its own line"
  sixtieths      | "the right ascension's only unit is minutes or seconds; use hours or degrees"
  unknown_angles | "the comment looks like a header, but has no known titles for both angles"
  two_frames     | "the titles of the two angles don't agree on J2000 or B1950"
}

// Returns none if the line isn't a header. A comment's text comes without its #.
pub fn read(line: Str, is_comment: Bool) -> Header? {
  separator = cells.separator_of(line)
  texts = title_texts(line, separator, :usual)

  // A mistyped row, such as "Vega RA 18hrs36m Dec 38dg47m", mustn't vanish as a header.
  may_be_row = separator is none and not is_comment
  if texts.any(text => is_value(text) or (may_be_row and angles.scan(text) is not none)) {
    return none
  }

  usual = with_pair(:usual, texts, separator, is_comment)
  if usual is some(header) and header.is_paired() and not titles.has_b1950(line) { return usual }
  others = titles.other_pairs_in(texts).filter_map(pair => {
    with_pair(pair, title_texts(line, separator, pair), separator, is_comment)
  })

  // A row such as "A 15.0 1.0,L,B" mustn't vanish as a header either.
  if others.is_empty() or (usual is none and not is_comment and is_readable(line)) { return usual }
  choose(usual, others)
}

fn title_texts(line: Str, separator: Ascii?, pair: Pair) -> List<Text> {
  if separator is none { titles.split_at_spaces(line, pair) } else { cells.texts(line, separator) }
}

fn is_readable(row: Str) -> Bool {
  _ = rows.read(row) catch _ { return false }
  true
}

// The usual pair is read wherever it stands, if its titles pair up. Otherwise the first is.
fn choose(usual: Header?, take others: List<Header>) -> Header? {
  if usual is some(header) and header.columns.has(:dec) {
    if header.is_paired() and not others.any(other => other.completes(header)) { return header }
    others.push(header)
  }

  others.min_by(header => max(ra_column(header.columns), dec_column(header.columns)))
}

fn Header.is_paired(self) -> Bool { @columns.has(:dec) and (@has_one_pair() or @allows_search()) }

// Whether `usual` only has part of this header's pair, as for "RA Dec (B1950)".
fn Header.completes(self, usual: Header) -> Bool {
  shares_ra = ra_column(@columns) == ra_column(usual.columns)
  shares_dec = dec_column(@columns) == dec_column(usual.columns)
  if shares_ra and (shares_dec or @separator is none) { return true }

  // In "RA1950,Dec,RA2000,Dec,RA,Dec", it would take one angle from each of two pairs.
  (shares_ra or shares_dec) and @has_one_pair() and @columns.count(title => title.is_axis()) >= 4
}

// Reads the line's titles with this pair for the position. Returns none if that makes no header.
fn with_pair(pair: Pair, texts: [Text], separator: Ascii?, is_comment: Bool) -> Header? {
  columns = texts.map(text => pair.title_of(text))
  has_both = has_both_angles(columns)
  if not has_both and not (is_comment and comments.gives_only_unit(pair, columns)) { return none }

  position = position_titles(texts, columns)
  if pair == :b1950 and not position.any(text => titles.has_b1950(text)) { return none }

  is_prose = is_comment and comments.is_prose(texts, columns, separator)
  if is_comment and comments.is_in_passing(pair, texts, columns, separator, is_prose) {
    return none
  }

  is_j2000 = position.any(text => titles.has_j2000(text))
  Header {
    frame: frame_of(pair, is_j2000),
    later: if is_prose { List<Title>() } else { later_titles(texts, columns, separator) },
    name_column: names.best_column(texts, columns),
    separator,
    is_comment,
    may_be_split: has_both and has_room_for_minutes(texts, columns),
    is_southern: has_both and titles.ends_in_south(texts[dec_column(columns)]),
    is_prose,
    needs_rows: not names.marks_header(columns) or is_phrase(texts, columns, separator),
    flaw: worst_flaw(pair, texts, columns, separator, is_prose, is_j2000),
    pair,
    columns,
  }
}

// `is_j2000` is whether a title of the position says so.
table frame_of(pair: Pair, is_j2000: Bool) -> Frame? {
  :usual             | true  => :j2000
  :usual             | false => none
  :b1950             | _     => :b1950
  :l_b or :glon_glat | _     => :galactic
}

// A header is only given one reason, which is the first of these that applies.
fn worst_flaw(
  pair: Pair,
  texts: [Text],
  columns: [Title],
  separator: Ascii?,
  is_prose: Bool,
  is_j2000: Bool,
) -> Flaw? {
  if pair == :b1950 and is_j2000 { return :two_frames }

  // "# RA in min, Dec in deg" is prose, but still lists the columns.
  if (not is_prose or separator is not none)
      and titles.is_ra_in_sixtieths(titles.as_j2000(texts[ra_column(columns)])) {
    return :sixtieths
  }

  if not is_prose and is_abreast(pair, texts, columns, separator) { :abreast } else { none }
}

// In "Barnard's Star RA and Dec to follow", "Star" is no title.
fn is_phrase(texts: [Text], columns: [Title], separator: Ascii?) -> Bool {
  separator is none and texts.get(ra_column(columns) + 1) == "and"
}

// Whether each angle is followed by a column that isn't an angle's, in any frame.
fn has_room_for_minutes(texts: [Text], columns: [Title]) -> Bool {
  [ra_column(columns) + 1, dec_column(columns) + 1].all(next => {
    next < texts.size
      and not columns[next].is_axis()
      and titles.axis_in_any_frame(texts[next]) is none
  })
}

// The titles of the first pair of angles, which may each have three columns.
fn position_titles(texts: [Text], columns: [Title]) -> List<Text> {
  ra = ra_column(columns)
  dec = columns.find(:dec) else return [texts[ra]]
  if dec != ra + 3 or not columns[ra..dec].all(title => title is :ra(_)) {
    return [texts[ra], texts[dec]]
  }

  parts = columns[dec..].find_where(title => title != :dec) else columns.size - dec
  copy texts[ra..dec + min(parts, 3)]
}

fn later_titles(texts: [Text], columns: [Title], separator: Ascii?) -> List<Title> {
  var later = List<Title>()
  for at in dec_column(columns)..columns.size {
    (title, text) = (columns[at], texts[at])
    if title == :blank or (title == :dec and later.is_empty()) { continue }

    // With only spaces, the "(V)" of "mag (V)" is no column, and nor is "equinox J2000".
    is_aside = separator is none
      and (text[0] is '(' | '['
        or (text.ends_with(")") and not text.has('('))
        or (title.is_about_frame()
          and texts.get(at + 1) is some(next)
          and frames.named(next) is not none))
    if not is_aside { later.push(title) }
  }

  later
}

// Whether it has two pairs of angles, and the same title for the name twice.
fn is_abreast(pair: Pair, texts: [Text], columns: [Title], separator: Ascii?) -> Bool {
  axes = if pair == :usual {
    columns.filter(title => title.is_axis())
  } else {
    texts.filter_map(text => titles.axis_in_any_frame(text))
  }

  decs = axes.count(title => title == :dec)

  // Columns such as "RAh,RAm,RAs,DEd,DEm,DEs" are the parts of one pair.
  is_one_pair = axes.chunks_by(title => title == :dec).size <= 2
  if is_one_pair or min(decs, axes.size - decs) < 2 { return false }

  var name_titles = List<Text>()
  for at, text in texts {
    if columns[at] != :name { continue }
    name = titles.squash(text)

    // With only spaces, "Target Name" and "Star Name" each come in two pieces.
    if separator is none
        and name == "name"
        and columns.get(at - 1) == :name
        and edit name_titles.last() is some(start)
        and start != name {
      start.add(name)
    } else {
      name_titles.push(name)
    }
  }

  Set.of(name_titles).size < name_titles.size
}

// Whether it starts with a number that isn't part of a title, as those of "2MASS" and "24 um" are.
fn is_value(text: Str) -> Bool {
  (angle, rest) = angles.scan(text) else return false
  not (angle.style == :plain and rest.trim_start().get(0) is some(next) and next.is_letter())
}

// The unit that it gives for right ascensions.
pub fn Header.unit(self) -> Unit? {
  if @columns[ra_column(@columns)] is :ra(unit) { unit } else { none }
}

// The line that it was read from, without the titles of any angles.
pub fn Header.without_angles(self, line: Str) -> Text {
  texts = title_texts(line, @separator, :b1950)
  texts.filter(text => not Pair.b1950.title_of(text).is_axis()).join(" ")
}

// Whether it can only be a header. Any other comment may just be a note on the rows below it.
pub fn Header.is_certain(self) -> Bool {
  not @is_comment or (not @is_prose and @separator is not none and names.marks_header(@columns))
}

// Whether it's a comment that can't give a row's columns.
pub fn Header.gives_no_columns(self) -> Bool {
  @is_prose and not comments.could_list_columns(@columns, @separator)
}

// Whether each angle has one column, which a row's separators lead to.
pub fn Header.has_plain_columns(self) -> Bool {
  @separator is not none and @columns.has(:dec) and @has_one_pair()
}

// Whether its first two angles' columns are plainly the position. They aren't if an angle is split,
// as by "ra_h,ra_m,ra_s", or if another title passes for one, as in "De,ra,dec".
fn Header.has_one_pair(self) -> Bool {
  is_dec = @columns.filter(title => title.is_axis()).map(title => title == :dec)
  is_dec[0] != is_dec[1]
    and is_dec != [true, false, true]
    and @columns.get(ra_column(@columns) + 1) is not some(:ra(_))
    and @columns.get(dec_column(@columns) + 1) != :dec
}

// Whether a row can be read as if there were no header: a name, and then the two angles in order.
pub fn Header.allows_search(self) -> Bool {
  columns = @columns.filter(title => title != :blank)
  ra = ra_column(columns)
  dec = columns.find(:dec) else return true
  if dec < ra or (columns.has(:sign) and not @is_prose) { return false }

  // Three columns of right ascension are its three parts, but two are likely two forms of it.
  between = columns[ra + 1..dec]
  is_split = between.size == 2 and between.all(title => title is :ra(_))
  has_only_names = ra <= 1 or columns[1..ra].all(title => title == :name)
  @is_prose or (has_only_names and (between.is_empty() or is_split))
}
