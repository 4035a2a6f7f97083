// Finds what free text says about hours, radians and frames. Unlike a title or a cell, such text is
// never understood well enough to settle anything, so it only casts doubt.
import unicode
import ./angles
import ./cells
import ./frames { Frame }
import ./headers
import ./titles

const ra_words: List<Text> = ["ra", "ras", "ascension", "ascensions"]
const hour_words: List<Text> = ["hour", "hours", "hourangle", "hr", "hrs", "ʰ"]
const degree_words: List<Text> = ["degree", "degrees", "deg", "degs", "d", "°", "º"]

// Whether it names the right ascension and then hours, in any wording. Hours after a number are a
// length of time, and so are those of a later column if the right ascension has its own unit.
pub fn puts_ra_in_hours(text: Str) -> Bool {
  spaced = spaced_for_ra(text)
  words = spaced.words().list()
  ra = words.find_where(word => ra_words.has(word.lower_ascii())) else return false
  has_hours = any at in ra + 1..words.size {
    is_hours(words[at]) and not words[at - 1][0].is_digit()
  }

  has_hours and not is_header_with_unit(text)
}

// Whether it has hours just before degrees, as "(h) (deg)" does.
pub fn is_line_of_units(text: Str) -> Bool {
  spaced = spaced_for_units(text)
  words = spaced.words().list()
  has_both = any at in 1..words.size {
    degree_words.has(words[at].lower_ascii())
      and (is_hours(words[at - 1]) or (words[at - 1] == "H" and words[at].size > 1))
  }

  has_both and not is_header_with_unit(text)
}

// A capital H is more often a band or an initial.
fn is_hours(word: Str) -> Bool { word == "h" or hour_words.has(word.lower_ascii()) }

fn is_header_with_unit(text: Str) -> Bool {
  headers.read(text, is_comment: true) is some(header)
    and not header.is_prose
    and header.unit() is not none
}

pub fn speaks_of_radians(text: Str) -> Bool {
  spaced_for_units(text).words().any(word => {
    titles.is_rad(word) or word.lower_ascii() is "radian" | "radians"
  })
}

// The frame other than J2000 that it speaks of.
pub fn frame_in(text: Str) -> Frame? {
  lower = text.lower_ascii()
  if not (lower.contains("1950") or lower.contains("fk4") or lower.contains("galactic")) {
    return none
  }

  spaced = spaced_for_frames(lower)
  words = spaced.words().list()
  if words.any(word => is_b1950(word)) { return :b1950 }
  if any at in 1..words.size { words[at - 1] == "galactic" and words[at] == "coordinates" } {
    return :galactic
  }

  none
}

// The same for a whole line that may be a header, whose other columns can have titles such as
// "B1950 name".
pub fn frame_in_possible_header(text: Str) -> Frame? {
  spoken = frame_in(text)
  if spoken is none and not titles.has_b1950(text) { return none }
  header = headers.read(text, is_comment: true) else return spoken

  // Its own rows have a frame, so this is for any that it was written above but doesn't head.
  if header.frame == :b1950 { return :b1950 }
  if header.is_prose { return spoken }
  if header.is_certain() { return frame_in(try cells.comment_in(text)) }

  // "B1950 RA Dec" may only be a note on the rows.
  frame_in(header.without_angles(text))
}

// A bare year in a row could be anything, such as an exposure time.
pub fn has_b1950_word(row: Str) -> Bool {
  lower = row.lower_ascii()
  (lower.contains("b1950") or lower.contains("fk4"))
    and spaced_for_frames(lower).words().any(word => is_b1950(word) and word[0].is_letter())
}

fn is_b1950(word: Str) -> Bool {
  (year, fraction) = word.cut('.')
  frames.named(year) == :b1950 and (fraction else "").bytes.all(digit => digit == '0')
}

// A word is a run of letters and digits, but a point has to mean something else for each subject.
// It's dropped from "R.A.", it ends a word in "ra.rad", and it's part of "12.1950". So there are
// three ways to put spaces between the words.

// "R.A." is one word. Only ASCII's marks end a word here, so "RA—hours" is one too.
fn spaced_for_ra(text: Str) -> Text {
  var spaced = ""
  for character in text.chars {
    match character {
      '.' => {}
      'a'..='z' | 'A'..='Z' | '0'..='9' | '\u{80}'..='\u{10ffff}' => spaced.push_char(character)
      else => spaced.push(' ')
    }
  }

  spaced
}

// Every mark ends a word, and a sign for degrees is a word of its own, as in "h°".
fn spaced_for_units(text: Str) -> Text {
  var spaced = ""
  for character in text.chars {
    match character {
      '°' | '˚' => spaced.add(" ° ")
      'a'..='z' | '0'..='9' => spaced.push_char(character)
      _ if unicode.is_letter(character) => spaced.push_char(character)
      else => spaced.push(' ')
    }
  }

  spaced
}

// A point or a sign between two digits doesn't end a word, so neither "B1950+08" nor "12.1950" has
// one for B1950.
fn spaced_for_frames(text: Str) -> Text {
  marks = text.char_list()
  var spaced = ""
  for at, mark in marks {
    is_in_number = marks.get(at - 1)?.is_digit() == true
      and marks.get(at + 1)?.is_digit() == true
      and (mark is '.' | '+' or angles.minus_signs.has("{mark}"))
    spaced.push_char(
      if mark.is_digit() or unicode.is_letter(mark) or is_in_number { mark } else { ' ' }
    )
  }

  spaced
}
