// Finds the name and the two angles in a line, with no header to go by. Names often end in numbers
// and positions are often followed by more, so a line that can't be read with confidence is
// refused.
import unicode
import ./angles { Angle }
import ./cells
import ./frames { Frame }
import ./mentions { Mention }
import ./names { Name }
import ./signs
import ./titles { Title }
import ./tokens { Token }

// It has no `words_around` if a header said where the position is.
pub data Row {
  name: Name,
  ra: Angle,
  dec: Angle,
  words_around: WordsAround? = none,
  mention: Mention = Mention {},
  titled: Frame? = none,  // the frame that its header's titles give
}

// `chosen` is the option's frame. Returns none if nothing gives one.
pub fn Row.frame(self, chosen: Frame?) -> Frame? { @mention.stated else chosen else @titled }

// What's on either side of a decimal position, which is compared with the header and other rows.
pub data WordsAround { has_number_before: Bool, numbers_after: Size, words_after: Size }

pub table Problem | message: Str {
  no_position     | "there's no readable position (begin a comment with #, and quote an odd name)"
  two_readings    | "it's unclear which numbers are the position; add a header with commas or tabs"
  sign_apart      | "a declination's sign has to be a + or a - just before it"
  cell_count      | "it doesn't have the header's columns"
  column_order    | "the header's columns can't be matched; use commas, and one column for each angle"
  split_angles    | "its angles seem split over columns; use titles such as RAh,RAm,RAs,DEd,DEm,DEs"
  unknown_frame   | "its equinox or frame has to be J2000, B1950 or galactic"
  two_frames      | "it's given two different frames"
}

// A position, which takes up the tokens start..end.
data Span { start: Size, end: Size, ra: Angle, dec: Angle }

// These aren't read as marks, since after a position they often belong to a size or an exposure.
// But what follows one may still be part of the declination.
const unit_words: List<Text> = [
  "arcmin", "min", "mins", "minutes", "arcsec", "sec", "secs", "seconds",
]

fn is_unit_word(token: Token) -> Bool { unit_words.has(token.text.lower_ascii()) }

// `later` has the titles that follow the position's, if there's a header.
pub fn read(line: Str, later: [Title] = []) -> Row {
  // The declination is negative just if a word of the position begins with a dash.
  claim if succeeds {
    words = tokens_of(line)
    position = find_position(words)
    result.ra == position.ra
      and result.dec == position.dec
      and (result.dec.sign == :minus) == has_dash(words, position)
  }

  found = tokens_of(line)
  span = find_position(found)
  after = found[span.end..]
  if after.first_where(token => not is_unit_word(token)) is some(next) {
    signs.check_next_word(span.dec, next.text)
    if could_be_seconds(next, span.dec) { fail Problem.two_readings }
  }

  words_around = WordsAround {
    has_number_before: span.start > 0 and found[span.start - 1].kind is :angle(_),
    numbers_after: after.find_where(token => not is_plain(token)) else after.size,
    words_after: after.count(token => token.kind != :empty_cell),
  }

  mention = mentions.after_position(after, later, has_tabs: line.has('\t'))
  Row {
    name: names.around_position(found[..span.start], after),
    ra: span.ra,
    dec: span.dec,
    words_around,
    mention,
  }
}

fn tokens_of(line: Str) -> List<Token> {
  tokens.of_cells(cells.split(line, cells.separator_of(line)))
}

spec fn has_dash(line: [Token], span: Span) -> Bool {
  any at in span.start..min(span.end, line.size) { angles.starts_with_dash(line[at].text) }
}

// Whether the span is all angles, and its declination is negative just if one of them is.
spec fn takes_sign(line: [Token], span: Span) -> Bool {
  span.end <= line.size
    and (every at in span.start..span.end { line[at].kind is :angle(_) })
    and (span.dec.sign == :minus)
      == any at in span.start..span.end { line[at].kind is :angle(angle) and angle.sign == :minus }
}

fn is_plain(token: Token) -> Bool { token.angle() is some(angle) and angle.style == :plain }

fn find_position(line: [Token]) -> Span {
  claim if succeeds { takes_sign(line, result) }

  var spans = List<Span>()
  for start in 0..line.size {
    if sexagesimal_pair(line, start) is some(span) { spans.push(span) }
  }

  span = spans.first() else return decimal_pair(line)
  if spans.size > 1 or has_decimal_pair(line[..span.start]) { fail Problem.two_readings }
  span
}

// Whether the next number may be the declination's seconds, as in "+41° 16' 09", or with a mark
// that we don't know.
fn could_be_seconds(next: Token, dec: Angle) -> Bool {
  stops_at_minutes = dec.is_sexagesimal() and dec.seconds is none and dec.places is none
  has_odd_mark = next.kind is :word | :broken
    and angles.scan(next.text) is some((number, rest))
    and is_only_mark(rest, number)
  stops_at_minutes and not next.starts_cell and (is_plain(next) or has_odd_mark or next.text == ":")
}

// Whether all that follows a number is a mark, which may come before its point, as in 09s.5.
fn is_only_mark(rest: Str, number: Angle) -> Bool {
  mark = if number.is_whole() { rest.cut('.').0 } else { rest }
  not mark.bytes.any(byte => byte.is_digit())
}

// Whether two numbers in a row could be a position, and not just the end of a name.
fn has_decimal_pair(line: [Token]) -> Bool {
  any at in 1..line.size {
    line[at - 1].angle() is some(first)
      and line[at].angle() is some(second)
      and (not first.is_whole() or (first.sign == :unsigned and second.sign != :unsigned))
  }
}

fn sexagesimal_pair(line: [Token], start: Size) -> Span? {
  claim if result is some(span) { takes_sign(line, span) }

  (ra, middle) = try sexagesimal_at(line, start)
  (dec, end) = try sexagesimal_at(line, middle)
  if ra.sign == :unsigned { Span { start, end, ra, dec } } else { none }
}

// Returns the angle and where it ends. Three plain numbers have to be all in one cell, or each in
// its own.
fn sexagesimal_at(line: [Token], at: Size) -> (Angle, Size)? {
  first = try angle_at(line, at)
  if first.is_sexagesimal() { return (first, at + 1) }
  minutes = try angle_at(line, at + 1)
  seconds = try angle_at(line, at + 2)
  if line[at + 1].starts_cell != line[at + 2].starts_cell { return none }
  (try angles.spaced(first, minutes, seconds), at + 3)
}

fn angle_at(line: [Token], at: Size) -> Angle? { (try line.get(at)).angle() }

// Finds a position of which at least one angle is a single number. It has to be the first numbers
// that could be one, or a damaged position would give way to the magnitudes after it.
fn decimal_pair(line: [Token]) -> Span {
  claim if succeeds { takes_sign(line, result) }

  run = first_run(line) else fail Problem.no_position
  start = if starts_with_name(line, run) { run + 1 } else { run }
  ra = angle_at(line, start) else panic("the run has this angle")
  dec = angle_at(line, start + 1) else panic("the run has this angle")
  next = angle_at(line, start + 2)
  if ra.sign != :unsigned or could_be_fragment(ra, dec, line, start + 2) {
    fail Problem.no_position
  }

  if start > run {
    // As in "X 12 34 56.7", whose declination is missing.
    is_after_name_cell = line[start].starts_cell and not line[run].starts_cell
    if ra.is_whole() and dec.sign == :unsigned and not is_after_name_cell {
      fail Problem.two_readings
    }

    // As in "X,150,2.2,18.5", where 150 begins a cell and so isn't the end of the name.
    if run > 0 and line[run].starts_cell { fail Problem.two_readings }
  }

  if next is some(third) and could_be_declination(third, ra, dec) { fail Problem.two_readings }

  // As in "1 47 Tuc 6.02 -72.08", where the first two numbers begin the name.
  if ra.is_whole() and dec.is_whole() and dec.sign == :unsigned and has_pair(line[start + 2..]) {
    fail Problem.two_readings
  }

  Span { start, end: start + 2, ra, dec }
}

fn has_pair(line: [Token]) -> Bool {
  any at in 1..line.size {
    line[at - 1].kind is :angle(_) and line[at].kind is :angle(_)
  }
}

// Where the first two angles in a row start, if all that's before them could be a name.
fn first_run(line: [Token]) -> Size? {
  for at, token in line {
    match token.kind {
      :angle(_) if angle_at(line, at + 1) is not none => return at
      :angle(angle) => if not angle.is_whole() { return none }
      :broken => return none
      // After a name, it may be where the right ascension is missing.
      :empty_cell => if at > 0 { return none }
      :word => if is_stray_minus(line, at) or stands_for_angle(line, at) { return none }
    }
  }

  none
}

const placeholders: List<Text> = ["tbd", "tba", "tbc", "n/a", "nan", "null", "none", "unknown"]

// Whether a word could stand for a missing value.
pub fn is_placeholder(word: Str) -> Bool { says_missing(word) or is_marks(word) }

fn says_missing(word: Str) -> Bool { placeholders.has(word.lower_ascii()) or word == "NA" }

fn is_marks(word: Str) -> Bool {
  word.chars.all(mark => mark == '?' or angles.minus_signs.has("{mark}"))
}

// Whether a word is where an angle was meant to be, and so isn't part of the name.
fn stands_for_angle(line: [Token], at: Size) -> Bool {
  if line[at].is_quoted { return false }
  word = line[at].text
  if wraps_number(word) { return true }
  if at == 0 { return false }

  // A dash may also divide a name, as in "NGC 224 - core".
  says_missing(word)
    or (is_marks(word) and (line[at].starts_cell or angle_at(line, at + 1) is not none))
    or (is_packed(line[at - 1].text) and is_packed(word))
}

// Whether it's a number behind a label, a bracket or an unknown sign, as in "RA=187.5" or "~187.5".
// A whole number needs the sign, since "(433)" and "#3" are names.
fn wraps_number(word: Str) -> Bool {
  after_label = word.cut('=').1 else word.cut(':').1 else word
  [word, after_label].any(part => {
    (marks, number) =
      unicode.split_prefix_where(part, mark => not is_alphanumeric(mark) and mark != '.')
    number.size < word.size
      and angles.scan(number) is some((angle, rest))
      and not rest.chars.any(mark => is_alphanumeric(mark))
      and (not angle.is_whole() or marks.has('-') or not marks.is_ascii())
  })
}

fn is_alphanumeric(mark: Char) -> Bool { mark.is_digit() or unicode.is_letter(mark) }

// Whether it's an angle with nothing between its parts, as in "-003000".
fn is_packed(word: Str) -> Bool {
  digits = angles.after_minus(word) else word.trim_prefix("+")
  digits.size == 6 and digits.parse_digits(10) is not none
}

// Whether the run's first number is the end of the name, as in "NGC 224 10.68 41.27".
fn starts_with_name(line: [Token], run: Size) -> Bool {
  first = angle_at(line, run) else return false
  second = angle_at(line, run + 1) else return false
  third = angle_at(line, run + 2) else return false
  is_marked_pair = first.style != :plain and second.letter == :degrees and third.style == :plain
  first.is_whole() and first.sign == :unsigned and second.sign == :unsigned and not is_marked_pair
}

// Whether these may be what's left of a longer position, as in "12 34.5 +12 34" or "12:30:00 3.4".
// `end` is where the tokens after them start.
fn could_be_fragment(ra: Angle, dec: Angle, line: [Token], end: Size) -> Bool {
  (dec.is_whole() and could_continue_position(line, end))
    or (ra.is_sexagesimal() and dec.style == :plain and dec.sign == :unsigned)
}

// In "12 30 00-05 30 00", the third word is the seconds and the declination's degrees.
fn could_continue_position(line: [Token], at: Size) -> Bool {
  token = line.get(at) else return false
  match token.kind {
    :angle(angle) => angle.style == :plain or (angle.style == :colons and angle.seconds is none)
    :broken => true
    :word => angles.scan(token.text) is not none
      or token.text == ":"
      or is_unit_word(token)
      or is_stray_minus(line, at)
    :empty_cell => false
  }
}

// Whether it's a minus alone between two numbers, as in "12,-,00,30".
fn is_stray_minus(line: [Token], at: Size) -> Bool {
  angles.minus_signs.has(line[at].text)
    and at > 0
    and angle_at(line, at - 1) is not none
    and angle_at(line, at + 1) is not none
}

// Whether the position may start one number later, as in "TOI 270.01 68.4155 -51.9562". A column
// such as a magnitude is usually unsigned, and less precise than the position.
fn could_be_declination(third: Angle, ra: Angle, dec: Angle) -> Bool {
  ra.style == :plain
    and dec.sign == :unsigned
    and (third.sign != :unsigned or (third.places else 0) > (ra.places else 0))
}
