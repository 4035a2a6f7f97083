// Finds what a list's words say about the frame of its positions.
import unicode
import ./angles
import ./frames { Frame }
import ./rows
import ./titles { Title }
import ./tokens { Token }

// The frame that a word names, in capitals or not.
pub fn named(word: Str) -> Frame? {
  if word.size > "galactic".size { return none }
  match word.lower_ascii() {
    "j2000" | "j2000.0" | "2000" | "2000.0" | "fk5" | "icrs" => :j2000
    "b1950" | "b1950.0" | "1950" | "1950.0" | "fk4" => :b1950
    "galactic" => :galactic
    else => none
  }
}

// What a row says about its own frame. A `hint` only casts doubt on J2000.
pub data Mention { stated: Frame? = none, hint: Frame? = none }

// Cells that have no title are left out.
pub fn Mention.add_cells(edit self, texts: [Text], columns: [Title]) {
  for at, title in columns.first_items(texts.size) {
    if title == :epoch and named(texts[at]) == :b1950 { @hint = :b1950 }
    if title != :equinox or texts[at].is_empty() { continue }
    frame = named(texts[at]) else fail rows.Problem.unknown_frame
    if @stated is some(earlier) and earlier != frame { fail rows.Problem.two_frames }
    @stated = frame
  }
}

// Where tabs line a table up, the frame's cell may fall in a gap between titles.
pub fn Mention.add_gaps(edit self, texts: [Text], columns: [Title]) {
  if not columns.any(title => title.is_about_frame()) { return }
  for at, title in columns.first_items(texts.size) {
    if title == :blank and named(texts[at]) is some(frame) and frame != :j2000 { @hint = frame }
  }
}

pub fn in_cells(texts: [Text], columns: [Title]) -> Mention {
  var mention = Mention {}
  mention.add_cells(texts, columns)
  mention
}

const punctuation = ascii_set("()[].,;\"")

fn word_of(token: Token) -> Str { token.text.trim_chars(punctuation) }

// For a row that isn't read by columns. `later` has the titles that follow the position's, if
// there's a header.
pub fn after_position(after: [Token], later: [Title], has_tabs: Bool) -> Mention {
  // Tabs that line up the columns come in any number.
  if later.any(title => title.is_about_frame()) {
    words = after.filter_map(token => {
      if has_tabs and token.kind == :empty_cell { none } else { copy word_of(token) }
    })

    return in_words(words, later)
  }

  at = after.find_where(token => not has_tabs or token.kind != :empty_cell) else return Mention {}
  word = word_of(after[at])
  frame = named(word) else return Mention {}
  is_titled = not later.is_empty()
  is_sure = match frame {
    :j2000 => word != "2000"
    :b1950 => word[0].is_letter() or (word != "1950" and not is_titled)
    :galactic => not is_titled and not continues_phrase(after[at + 1..])
  }

  if is_sure { return Mention { stated: frame } }
  if frame == :j2000 { Mention {} } else { Mention { hint: frame } }
}

// As "Center" does after "Galactic".
fn continues_phrase(rest: [Token]) -> Bool {
  rest.first() is some(next)
    and not next.starts_cell
    and next.text[0].is_letter()
    and word_of(next).lower_ascii() != "coordinates"
}

// Takes each word for a cell. If there are too many or too few, the frame's cell may be any of
// them, unless it's the first.
fn in_words(words: [Text], later: [Title]) -> Mention {
  if words.size == later.size or not later[1..].any(title => title.is_about_frame()) {
    return in_cells(words, later)
  }

  has_equinox = later.has(:equinox)
  other = words
    .filter_map(word => named(word))
    .first_where(frame => { frame == :b1950 or (frame == :galactic and has_equinox) })

  // In a row that's short of words, a bare year may be another column's.
  is_j2000 =
    words.any(word => named(word) == :j2000 and (word != "2000" or words.size > later.size))
  if has_equinox and is_j2000 and other is none { return Mention { stated: :j2000 } }
  mention = in_cells(words, later)
  Mention { ..mention, hint: mention.hint else other }
}

// A bare year in a row could be anything, such as an exposure time.
pub fn has_b1950_word(row: Str) -> Bool {
  lower = row.lower_ascii()
  (lower.contains("b1950") or lower.contains("fk4"))
    and words_in(lower).any(word => is_b1950(word) and word[0].is_letter())
}

// The frame other than J2000 that a comment speaks of.
pub fn in_comment(comment: Str) -> Frame? {
  lower = comment.lower_ascii()
  if not (lower.contains("1950") or lower.contains("fk4") or lower.contains("galactic")) {
    return none
  }

  words = words_in(lower)
  if words.any(word => is_b1950(word)) { return :b1950 }
  if any at in 1..words.size { words[at - 1] == "galactic" and words[at] == "coordinates" } {
    return :galactic
  }

  none
}

fn is_b1950(word: Str) -> Bool {
  (year, fraction) = word.cut('.')
  named(year) == :b1950 and (fraction else "").bytes.all(digit => digit == '0')
}

// The runs of letters and digits. A point or a sign between two digits doesn't end one, so neither
// "B1950+08" nor "12.1950" has a word for B1950.
fn words_in(text: Str) -> List<Text> {
  marks = text.char_list()
  var spaced = ""
  for at, mark in marks {
    is_in_number = marks.get(at - 1)?.is_digit() == true
      and marks.get(at + 1)?.is_digit() == true
      and (mark is '.' | '+' or angles.minus_signs.has("{mark}"))
    spaced.push_char(
      if mark.is_digit() or unicode.is_letter(mark) or is_in_number { mark } else { ' ' }
    )
  }

  spaced.words().map(word => copy word)
}
