// The parts that tests generate lists from.
import ./angles { Unit }
import ./frames { Frame }
import ./positions { Target }
import ./sky

pub table Marks | units: Str | minutes: Str | seconds: Str {
  spaces        | " "        | " "          | ""
  colons        | ":"        | ":"          | ""
  letters       | "d"        | "m"          | "s"
  symbols       | "° "       | "' "         | "\""
}

pub table Gap | text: Str {
  space       | " "
  wide        | "   "
  comma       | ","
  comma_space | ", "
  semicolon   | ";"
  tab         | "\t"
  bar         | " | "
}

// A gap that divides cells, and not just words.
pub type Separator = Gap where it is not :space | :wide

pub table Name | text: Str {
  word         | "Vega"
  messier      | "M 31"
  number_first | "47 Tuc"
  pulsar       | "PSR J0437-4715"
}

// These are written out, so that a dash that's dropped from the code is missed here.
pub table Sign    | text: Str  | is_south: Bool {
  unsigned        | ""         | false
  plus            | "+"        | false
  hyphen_minus    | "-"        | true
  minus           | "\u{2212}" | true
  hyphen          | "\u{2010}" | true
  no_break_hyphen | "\u{2011}" | true
  figure_dash     | "\u{2012}" | true
  en_dash         | "\u{2013}" | true
  em_dash         | "\u{2014}" | true
  small_minus     | "\u{fe63}" | true
  wide_minus      | "\u{ff0d}" | true
}

pub table Padding | text: Str {
  tight           | ""
  space           | " "
  two_spaces      | "  "
  thin_space      | "\u{2009}"
}

pub type Sixtieths = Int where 0 <= it < 60
pub type Hundredths = Int where 0 <= it < 6000
pub type RaUnits = Int where 0 <= it < 360
pub type DecUnits = Int where 0 <= it < 90

pub data Sample {
  name: Name,
  ra: (RaUnits, Sixtieths, Hundredths),
  sign: Sign,
  after_sign: Padding,
  dec: (DecUnits, Sixtieths, Hundredths),
}

pub fn Sample.signed(self, size: Str) -> Text { "{@sign.text}{@after_sign.text}{size}" }

// An angle as it's written, and what it's worth.
pub data Spelled { text: Text, ticks: Int }

fn sexagesimal(parts: (Int, Int, Int), marks: Marks) -> Spelled {
  seconds = "{(parts.2 / 100).zero_pad(2)}.{(parts.2 % 100).zero_pad(2)}"
  Spelled {
    text: "{parts.0}{marks.units}{parts.1.zero_pad(2)}{marks.minutes}{seconds}{marks.seconds}",
    ticks: (parts.0 * 360_000 + parts.1 * 6000 + parts.2) * 10_000_000_000,
  }
}

pub fn decimal_of(parts: (Int, Int, Int)) -> Spelled {
  Spelled {
    text: "{parts.0}.{parts.2.zero_pad(4)}",
    ticks: (parts.0 * 10_000 + parts.2) * 360_000_000_000,
  }
}

// It's a decimal if there are no marks.
pub fn spelled(parts: (Int, Int, Int), marks: Marks?) -> Spelled {
  if marks is some(chosen) { sexagesimal(parts, chosen) } else { decimal_of(parts) }
}

pub fn Sample.spelled_ra(self, marks: Marks?, unit: Unit) -> Spelled {
  if unit == :degrees { return spelled(@ra, marks) }
  ra = spelled((@ra.0 % 24, @ra.1, @ra.2), marks)
  Spelled { text: ra.text.replace("d", "h").replace("°", "h"), ticks: 15 * ra.ticks }
}

pub fn Sample.target(self, line: Int, ra: Spelled, dec: Spelled) -> Target {
  declination = sky.Declination { is_south: @sign.is_south, size: dec.ticks }
  Target { name: @name.text, line, position: sky.Position { ra: ra.ticks, dec: declination } }
}

pub table Titles | name_title: Str | ra: Str           | ra_hours: Str             | ra_degrees: Str | dec: Str {
  short          | "name"          | "ra"              | "ra_h"                    | "ra_deg"        | "dec"
  long           | "Target Name"   | "Right Ascension" | "Right Ascension (h m s)" | "RA (degrees)"  | "Declination"
  catalog        | "Object"        | "RAJ2000"         | "R.A. [hh:mm:ss]"         | "RA (°)"        | "DEJ2000"
}

// Titles of other columns of numbers, which resemble an angle, its title or a sentence.
pub table Extra | title: Str {
  magnitude     | "mag"
  offset        | "ΔRA"
  increment     | "∆ Dec (deg)"
  small         | "δRA"
  error         | "σ(Dec)"
  motion        | "μ_RA"
  micro         | "µDec"
  ascii         | "pmRA"
  center        | "ra0"
  radius        | "rad"
  sized         | "Rad (deg)"
  survey        | "2MASS"
  band          | "3.6 um"
  phrase        | "time in s"
}

// How a list with a header is laid out. Its name, its angles, a number and a remark are put in
// the order of their ranks.
pub data Layout {
  titles: Titles,
  extra: Extra,
  separator: Separator,
  ranks: [u8; 5],
  is_comment: Bool,
  is_quoted: Bool,
  states_unit: Bool,
}

pub fn Layout.line(self, cells: [Text]) -> Text {
  List
      .filled_by(cells.size, at => at)
      .sorted_by(at => @ranks[at])
      .map(at => if @is_quoted { "\"{cells[at].replace("\"", "\"\"")}\"" } else { cells[at] })
      .join(@separator.text)
    + "\n"
}

pub fn Layout.header(self, unit: Unit) -> Text {
  with_unit = if unit == :hours { @titles.ra_hours } else { @titles.ra_degrees }
  ra = if @states_unit { with_unit } else { @titles.ra }
  line = @line([@titles.name_title, ra, @titles.dec, @extra.title, "remark"])
  if @is_comment { "# {line}" } else { line }
}

// Right ascensions on either side of what could be radians.
pub table Ra | text: Str     | is_plain: Bool | fits_radians: Bool {
  zero       | "0.0"         | true           | true
  full_turn  | "6.2832"      | true           | true
  at_limit   | "6.3"         | true           | true
  past_limit | "6.300000001" | true           | false
  large      | "187.5"       | true           | false
  marked     | "1.5d"        | false          | true
  far_marked | "187.5d"      | false          | false
  colons     | "187:30:00"   | false          | false
}

// What a damaged row may be made of.
pub table Piece | text: Str {
  word          | "X"
  whole         | "12"
  decimal       | "34.5"
  minus         | "-"
  long_minus    | "−"
  zero          | "00"
  colon         | ":"
  hour_mark     | "h"
  degree_mark   | "°"
  minute_mark   | "m"
  quote         | "\""
  space         | " "
  comma         | ","
  tab           | "\t"
}

// The words for a frame are written out, so that one that's dropped from the code is missed here.
pub table Word | text: Str  | frame: Frame {
  j2000        | "J2000"    | :j2000
  j2000_0      | "J2000.0"  | :j2000
  year_2000    | "2000"     | :j2000
  year_2000_0  | "2000.0"   | :j2000
  fk5          | "FK5"      | :j2000
  icrs         | "ICRS"     | :j2000
  b1950        | "B1950"    | :b1950
  b1950_0      | "B1950.0"  | :b1950
  year_1950    | "1950"     | :b1950
  year_1950_0  | "1950.0"   | :b1950
  fk4          | "FK4"      | :b1950
  galactic     | "Galactic" | :galactic
}

pub fn Word.spellings(self) -> List<Text> { [@text, @text.lower_ascii(), @text.upper_ascii()] }
