// Recognizes the title of a column, however it's spelled: "R.A. (J2000)", "ra_deg", "DEJ2000".
import ./angles { Unit }

pub type Title = ra(Unit?) | dec | sign | name | equinox | epoch | blank | other

pub fn Title.is_axis(self) -> Bool { self is :ra(_) | :dec }

pub fn Title.is_about_frame(self) -> Bool { self is :equinox | :epoch }

pub fn has_both_angles(columns: [Title]) -> Bool {
  columns.any(title => title is :ra(_)) and columns.has(:dec)
}

pub fn ra_column(columns: [Title]) -> Size {
  columns.find_where(title => title is :ra(_)) else panic("a header has this column")
}

pub fn dec_column(columns: [Title]) -> Size {
  columns.find(:dec) else panic("the caller has checked")
}

// A stem is matched at the start of what's left of a squashed title, so it comes before any that it
// starts with.
const ra_stems: List<Text> = ["rightascension", "ra"]
const dec_stems: List<Text> = ["declination", "decl", "dec", "de"]

const neutral_stems: List<Text> = [
  "decimal", "sexagesimal", "j20000", "j2000", "20000", "2000", "icrs", "fk5", "in", "min", "m",
  "sec", "s",
]

const hour_stems: List<Text> = ["hour", "hr", "h"]
const degree_stems: List<Text> = ["degree", "deg", "d"]

const name_titles: List<Text> = [
  "name", "target", "targetname", "object", "objectname", "source", "sourcename", "star",
]

const sign_titles: List<Text> = [
  "sign", "decsign", "signdec", "declinationsign", "decsgn", "sgn", "ns", "hemisphere",
]

// Which titles are taken for the position's. The usual ones are J2000, or give no frame.
pub type Pair = usual | b1950 | l_b | glon_glat

// The pairs that are worth trying besides the usual one.
pub fn other_pairs_in(texts: [Text]) -> List<Pair> {
  var pairs = List<Pair>()
  for text in texts {
    if has_b1950(text) { pairs.push_unique(:b1950) }
    if is_galactic(text, "l") { pairs.push_unique(:l_b) }
    if is_galactic(text, "glon") { pairs.push_unique(:glon_glat) }
  }

  pairs
}

pub fn Pair.title_of(self, text: Str) -> Title {
  match self {
    :usual => read(text)
    :b1950 => read(as_j2000(text))
    :l_b => galactic_title(text, "l", "b")
    :glon_glat => galactic_title(text, "glon", "glat")
  }
}

pub fn axis_in_any_frame(text: Str) -> Title? {
  Pair.all.map(pair => pair.title_of(text)).first_where(title => title.is_axis())
}

// The longitude has no unit, since its degrees are no clue to any right ascension's.
fn galactic_title(text: Str, longitude: Str, latitude: Str) -> Title {
  if is_galactic(text, longitude) { return :ra(none) }
  if is_galactic(text, latitude) { return :dec }
  title = read(text)
  if title.is_axis() { :other } else { title }
}

// Whether it's the word, with or without a unit of degrees. "BD" isn't b in degrees.
fn is_galactic(text: Str, word: Str) -> Bool {
  start = text.bytes.find_where(byte => byte.is_letter()) else return false
  if text[start].lower_ascii() != word[0] { return false }
  squashed = squash(text)
  unit = squashed.strip_prefix(word) else return false
  runs_on = text.get(start + word.size) is some(next) and next.is_letter()
  (not runs_on or unit.starts_with("deg"))
    and not has_operator(text)
    and (unit is "" | "in" | "decimal" | "indecimal"
      or (units_in(unit) == [:degrees] and not has_j2000(text)))
}

// A title for B1950 is spelled as one for J2000 is.
pub fn as_j2000(text: Str) -> Text {
  if not has_b1950(text) { return text }
  text
    .replace("B1950", "2000")
    .replace("b1950", "2000")
    .replace("1950", "2000")
    .replace("K4", "K5")
    .replace("k4", "k5")
}

// These two are for an angle's title. "J1950" is neither frame, so it counts as both.
pub fn has_b1950(title: Str) -> Bool {
  title.contains("1950") or title.contains("K4") or title.contains("k4")
}

pub fn has_j2000(title: Str) -> Bool {
  squashed = squash(title)
  ["2000", "fk5", "icrs", "j1950"].any(word => squashed.contains(word))
}

pub fn read(text: Str) -> Title {
  squashed = squash(text)
  if text.is_blank() { return :blank }
  if name_titles.has(squashed) { return :name }
  if sign_titles.has(squashed) { return :sign }
  if squashed is "equinox" | "frame" { return :equinox }
  if squashed == "epoch" { return :epoch }
  if has_operator(text) or is_radius(text) { return :other }
  if after_any(squashed, ra_stems) is some(rest) and units_in(rest) is some(units) {
    return if units.size <= 1 { :ra(units.first()) } else { :other }
  }

  if after_any(squashed, dec_stems) is some(rest) and units_in(rest) is not none {
    :dec
  } else {
    :other
  }
}

// Whether it's a right ascension whose only units are minutes or seconds.
pub fn is_ra_in_sixtieths(text: Str) -> Bool {
  // These marks for degrees are too unusual to settle a list.
  if read(text) != :ra(none) or text.chars.any(mark => mark is 'º' | '˚' | 'ᵒ' | 'ᵈ') {
    return false
  }

  letters = letters_of(text)
  words = singular(text).split_in(not_letters)
  letters.has('m')
    or letters.contains("sec")
    or words.any(word => word.lower_ascii() is "s" | "ss")
    or has_sixtieths_mark(text)
}

// Whether a declination's title ends in the word S. After minutes, that's its seconds.
pub fn ends_in_south(text: Str) -> Bool {
  // A quote before the whole title is no mark for minutes.
  title = singular(text).trim_start_chars(not_letters)
  last = title.bytes.find_last_where(byte => byte.is_letter()) else return false
  title[last] is 's' | 'S'
    and title.get(last - 1)?.is_letter() == false
    and not letters_of(title).has('m')
    and not title[..last].chars.any(mark => mark is 'ᵐ' | '′' | '\'' | '’')
}

// In what this keeps of an angle's title, an m can only be minutes.
fn letters_of(title: Str) -> Text {
  squash(title).replace("decimal", "").replace("sexagesimal", "")
}

// An s may also make a plural, as in "RAs", "RA's" and "R.A.s".
fn singular(title: Str) -> Str { title.trim_suffix("'s").trim_suffix(".s") }

const brackets = ascii_set("()[]")

// A quote is only such a mark if it's alone in brackets.
fn has_sixtieths_mark(text: Str) -> Bool {
  text.chars.any(mark => mark is 'ᵐ' | 'ˢ' | '′' | '\u{2033}')
    or any at, part in text.split_in(brackets) {
      at % 2 == 1
        and not part.is_blank()
        and part.chars.all(mark => mark is ' ' | '\'' | '"' | '’' | '”')
    }
}

// "RA (arcsec)" isn't a known title, since it's usually an offset. This makes it one, and returns
// none if no such unit is spelled out.
pub fn with_short_units(text: Str) -> Text? {
  short = text.lower_ascii().replace("arc", "").replace("minute", "min").replace("second", "sec")
  if short.size < text.size { short } else { none }
}

// Whether a symbol makes it another quantity, as in "ΔRA" or "σ(Dec)". α and δ are the angles' own
// symbols, unless δ comes just before a title.
fn has_operator(text: Str) -> Bool {
  text.chars.any(symbol => symbol is 'Α'..='ω' | 'µ' | '∆' and symbol is not 'α' | 'δ')
    or (text.cut_text("δ").1 is some(after) and after.get(0) is some(next) and next.is_letter())
}

const not_letters = ascii_set_where(byte => not byte.is_letter())

fn is_radius(text: Str) -> Bool { text.split_in(not_letters).any(word => is_rad(word)) }

// Whether it's short for a radius or radians. With just these capitals, "RAd" is a right ascension
// in degrees.
pub fn is_rad(word: Str) -> Bool { word.equals_no_case_ascii("rad") and word != "RAd" }

// Keeps only the letters and digits, in lower case.
pub fn squash(text: Str) -> Text {
  var kept = ""
  for character in text.chars {
    match character {
      'a'..='z' | 'A'..='Z' | '0'..='9' => kept.push_char(character.lower_ascii())
      '°' => kept.push('d')
      'ʰ' => kept.push('h')
      else => {}
    }
  }

  kept
}

// The units that the rest of a title names. Returns none if it has any other word, since "RA error"
// and "RA B1950" aren't the column that we want.
fn units_in(qualifiers: Str) -> List<Unit>? {
  var rest = qualifiers, units = List<Unit>()
  while not rest.is_empty() {
    if after_any(rest, neutral_stems) is some(after) {
      rest = after
    } else if after_any(rest, hour_stems) is some(after) {
      units.push_unique(:hours)
      rest = after
    } else {
      rest = try after_any(rest, degree_stems)
      units.push_unique(:degrees)
    }
  }

  units
}

fn after_any(text: Str, stems: [Text]) -> Str? {
  for stem in stems {
    if text.strip_prefix(stem) is some(rest) { return rest }
  }

  none
}

// No real title is longer. Each added word rereads its title, so a long one would take minutes.
const longest_title = 100

// No angle's title begins with one of these. Every row is split too, and most of its words do.
const other_initials = ascii_set_where(byte => {
  (byte.is_digit() or byte.is_letter()) and byte.lower_ascii() is not 'r' | 'd' | 'l' | 'b' | 'g'
})

// Splits a header that has only spaces, keeping "Right Ascension" and "RA (deg)" in one piece.
pub fn split_at_spaces(line: Str, pair: Pair = :usual) -> List<Text> {
  var pieces = List<Text>()
  for word in line.words() {
    if edit pieces.last() is some(piece)
        and piece.size < longest_title
        and not other_initials.has(piece[0])
        and pair.title_of("{piece} {word}").is_axis() {
      piece.add(" {word}")
    } else {
      pieces.push(word)
    }
  }

  pieces
}
