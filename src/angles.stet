// Reads one angle as it was written, before anything is known about its list.
import ./sky

pub table Unit | ticks_per_second: Int {
  hours        | 15
  degrees      | 1
}

pub type Sign = unsigned | plus | minus

// How the angle's numbers are set apart. A lone number with a unit's letter has :letters.
pub type Style = plain | spaces | colons | letters

// A number below 1,000, in trillionths.
type Part = Int where 0 <= it < 1000 * one
const one = sky.arcsecond
const kept_places = 12

pub data Angle {
  sign: Sign = :unsigned,
  style: Style = :plain,
  letter: Unit? = none,  // the unit, if the angle itself gives it
  units: Part,
  minutes: Part? = none,
  seconds: Part? = none,
  places: Size? = none,  // how many digits follow the decimal point, if there is one
}

pub fn Angle.is_sexagesimal(self) -> Bool { @minutes is not none }

// Whether it's a single number with no decimal point, as the end of a name often is.
pub fn Angle.is_whole(self) -> Bool { @minutes is none and @places is none }

pub fn Angle.has_sixty(self) -> Bool {
  (@minutes else 0) >= 60 * one or (@seconds else 0) >= 60 * one
}

// Its size, in trillionths of a second of whichever unit it's in.
pub fn Angle.size(self) -> Int { 3600 * @units + 60 * (@minutes else 0) + (@seconds else 0) }

// Exactly 24 doesn't count, since other programs round 23:59:59.99 up to it.
pub fn Angle.is_past_24(self) -> Bool { @size() > 24 * 3600 * one }

// Returns none if it's negative or more than a full circle. A full circle is zero.
pub fn Angle.right_ascension(self, unit: Unit) -> sky.RightAscension? {
  if @sign == :minus or @size() > sky.full_circle / unit.ticks_per_second { return none }
  @size() * unit.ticks_per_second % sky.full_circle
}

// Returns none if it's in hours or beyond a pole.
pub fn Angle.declination(self) -> sky.Declination? {
  if @letter == :hours { return none }
  sky.Declination { is_south: @sign == :minus, size: try sky.FromEquator.of(@size()) }
}

// Word processors and typeset papers turn a minus sign into any of these.
pub const minus_signs: List<Text> = ["-", "−", "–", "—", "‐", "‑", "‒", "﹣", "－"]

// The same signs, for claims. They're written out again so that dropping one above fails a proof.
pub spec fn starts_with_dash(text: [u8]) -> Bool {
  text.starts_with("-")
    or text.starts_with("\u{2010}")
    or text.starts_with("\u{2011}")
    or text.starts_with("\u{2012}")
    or text.starts_with("\u{2013}")
    or text.starts_with("\u{2014}")
    or text.starts_with("\u{2212}")
    or text.starts_with("\u{fe63}")
    or text.starts_with("\u{ff0d}")
}

// Returns what follows the minus sign that the text starts with.
pub fn after_minus(text: Str) -> Str? {
  claim (result is not none) == starts_with_dash(text)
  claim if result is some(rest) {
    rest.size < text.size and starts_with_dash(text.bytes[..text.size - rest.size])
  }

  for minus in minus_signs {
    if text.strip_prefix(minus) is some(rest) { return rest }
  }

  none
}

// A mark comes before any that it starts with.
const hour_marks: List<Text> = ["hours", "hr", "h", "H", "ʰ"]
const degree_marks: List<Text> = ["degrees", "degree", "degs", "deg", "d", "D", "°", "º", "˚"]
const minute_marks: List<Text> = ["min", "m", "M", "ᵐ", "'", "′", "’"]
const second_marks: List<Text> = ["sec", "s", "ˢ", "\"", "''", "\u{2033}", "′′", "”", "’’"]

const digits = ascii_set("0123456789")

// Reads a text that is one angle and nothing else, in any style.
pub fn parse(text: Str) -> Angle? {
  claim if result is some(angle) { (angle.sign == :minus) == starts_with_dash(text) }

  (first, after_first) = try scan(text)
  if after_first.is_empty() { return first }
  (minutes, after_minutes) = try scan(try after_spaces(after_first))
  if after_minutes.is_empty() { return spaced(first, minutes, none) }
  (seconds, rest) = try scan(try after_spaces(after_minutes))
  if rest.is_empty() { spaced(first, minutes, seconds) } else { none }
}

fn after_spaces(text: Str) -> Str? {
  if text.starts_with(" ") { text.trim_start() } else { none }
}

// Joins plain numbers that had spaces between them, if they have the shape of one angle.
pub fn spaced(first: Angle, minutes: Angle, seconds: Angle?) -> Angle? {
  if first.style != :plain or not first.is_whole() or not could_be_sixtieths(minutes) {
    return none
  }

  angle = Angle { ..first, style: :spaces, minutes: minutes.units, places: minutes.places }
  last = seconds else return angle
  if not minutes.is_whole() or not could_be_sixtieths(last) { return none }
  Angle { ..angle, seconds: last.units, places: last.places }
}

// 60 to 99 have the right shape, so that they're reported as a mistake and not read another way.
fn could_be_sixtieths(number: Angle) -> Bool {
  number.style == :plain and number.sign == :unsigned and number.units < 100 * one
}

// Reads the angle that the text starts with, and returns what follows it. Spaces alone don't join
// numbers here, since only the whole row shows which belong together.
pub fn scan(text: Str) -> (Angle, Str)? {
  claim if result is some((angle, rest)) {
    rest.size <= text.size
      and (angle.sign == :minus) == starts_with_dash(text)
      and (angle.sign == :minus) == starts_with_dash(text.bytes[..text.size - rest.size])
  }

  (sign, unsigned) = scan_sign(text)
  (angle, rest) = try scan_unsigned(unsigned)
  (Angle { ..angle, sign }, rest)
}

// Tables with fixed columns put a space after the sign, as in "- 0 30 00".
fn scan_sign(text: Str) -> (Sign, Str) {
  if after_minus(text) is some(rest) { return (:minus, rest.trim_start()) }
  if text.strip_prefix("+") is some(rest) { (:plus, rest.trim_start()) } else { (:unsigned, text) }
}

fn scan_unsigned(text: Str) -> (Angle, Str)? {
  (first, rest) = try scan_number(text, max_digits: 3)
  angle = Angle { units: first.value, places: first.places }
  if rest.starts_with(":") { return scan_colons(angle, rest) }
  if after_mark(rest, hour_marks) is some(after) { return scan_letters(first, :hours, after) }
  if after_mark(rest, degree_marks) is some(after) { return scan_letters(first, :degrees, after) }
  (angle, rest)
}

// The text starts at the first colon.
fn scan_colons(first: Angle, text: Str) -> (Angle, Str)? {
  if not first.is_whole() { return none }
  (minutes, after_minutes) = try scan_number(text.trim_prefix(":"), max_digits: 2)
  angle = Angle { ..first, style: :colons, minutes: minutes.value, places: minutes.places }
  seconds_text = after_minutes.strip_prefix(":") else return (angle, after_minutes)
  if minutes.places is not none { return none }
  (seconds, rest) = try scan_number(seconds_text, max_digits: 2)
  (Angle { ..angle, seconds: seconds.value, places: seconds.places }, rest)
}

// `first` is the number before the unit's letter.
fn scan_letters(first: Number, letter: Unit, after_letter: Str) -> (Angle, Str) {
  (units, text) = with_fraction(first, after_letter)
  marked = Angle { style: :letters, letter, units: units.value, places: units.places }
  if not marked.is_whole() { return (marked, text) }
  (minutes, after_minutes) = scan_marked(text, minute_marks) else return (marked, text)
  angle = Angle { ..marked, minutes: minutes.value, places: minutes.places }
  if minutes.places is not none { return (angle, after_minutes) }

  // A capital S could also mean south, so it only means seconds after a capital M.
  is_capital = text[..text.size - after_minutes.size].ends_with("M")
  found = if is_capital {
    scan_marked(after_minutes, ["S"])
  } else {
    scan_marked(after_minutes, second_marks)
  }

  (seconds, rest) = found else return (angle, after_minutes)
  (Angle { ..angle, seconds: seconds.value, places: seconds.places }, rest)
}

// Reads minutes or seconds. The mark may be left off, as in 12h30, but not after a space, where
// the number could be the next column.
fn scan_marked(text: Str, marks: [Text]) -> (Number, Str)? {
  (number, rest) = try scan_number(text.trim_start(), max_digits: 2)
  if after_mark(rest, marks) is some(after) { return with_fraction(number, after) }
  if text.starts_with(" ") { none } else { (number, rest) }
}

// A mark may follow a space, unless it's a capital, as in "41.27 H II region".
fn after_mark(text: Str, marks: [Text]) -> Str? {
  for mark in marks {
    is_capital = mark[0] is 'A'..='Z'
    rest = (if is_capital { text } else { text.trim_start() }).strip_prefix(mark) else continue
    if not (rest.get(0) is some(next) and next.is_letter()) { return rest }
  }

  none
}

data Number { value: Part, places: Size? }

// Journals put a number's mark before its point, as in 83°.6331. The text starts after the mark.
fn with_fraction(number: Number, text: Str) -> (Number, Str) {
  if number.places is not none { return (number, text) }
  (fraction, rest) = scan_number(text, max_digits: 0) else return (number, text)
  (Number { value: number.value + fraction.value, places: fraction.places }, rest)
}

// `max_digits` limits the digits before the point.
fn scan_number(text: Str, max_digits: Int) -> (Number, Str)? {
  (whole, after_whole) = split_digits(text)
  if whole.size > max_digits { return none }
  after_point = after_whole.strip_prefix(".")
    else return (Number { value: one * try whole.parse_digits(10), places: none }, after_whole)

  (fraction, rest) = split_digits(after_point)
  if whole.is_empty() and fraction.is_empty() { return none }
  scaled = whole + fraction.first_bytes(kept_places).pad_end(kept_places, '0')
  (Number { value: try scaled.parse_digits(10), places: fraction.size }, rest)
}

fn split_digits(text: Str) -> (Str, Str) {
  end = text.skip(0, digits)
  (text[..end], text[end..])
}

// From the text of a declination to the text that's printed for it.
pub proof fn minus_is_printed(text: Str) {
  claim if parse(text) returns some(angle) and angle.declination() is some(dec) {
    (sky.dec_text(dec)[0] == '-') == starts_with_dash(text)
      and (sky.dec_decimal(dec)[0] == '-') == starts_with_dash(text)
  }
}

// Its size, for claims.
pub spec fn ticks_in(angle: Angle) -> Int {
  60 * (60 * angle.units + (angle.minutes else 0)) + (angle.seconds else 0)
}
