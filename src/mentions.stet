// Finds what a list's words say about the frame of its positions.
import unicode
import ./angles
import ./frames { Frame }
import ./rows
import ./titles { Title }

// The frame that a word names, in capitals or not.
fn named(word: Str) -> Frame? {
  if word.size > "galactic".size { return none }
  match word.lower_ascii() {
    "j2000" | "j2000.0" | "2000" | "2000.0" | "fk5" | "icrs" => :j2000
    "b1950" | "b1950.0" | "1950" | "1950.0" | "fk4" => :b1950
    "galactic" => :galactic
    else => none
  }
}

// What a row says about its own frame. A `hint` only casts doubt on J2000.
pub data Mention { stated: Frame? = none, hint: Frame? = none }

// Cells that have no title are left out.
pub fn Mention.add_cells(edit self, texts: [Text], columns: [Title]) {
  for at, title in columns.first_items(texts.size) {
    if title == :epoch and named(texts[at]) == :b1950 { @hint = :b1950 }
    if title != :equinox or texts[at].is_empty() { continue }
    frame = named(texts[at]) else fail rows.Problem.unknown_frame
    if @stated is some(earlier) and earlier != frame { fail rows.Problem.two_frames }
    @stated = frame
  }
}

pub fn in_cells(texts: [Text], columns: [Title]) -> Mention {
  var mention = Mention {}
  mention.add_cells(texts, columns)
  mention
}

// A bare year in a row could be anything, such as an exposure time.
pub fn has_b1950_word(row: Str) -> Bool {
  lower = row.lower_ascii()
  (lower.contains("b1950") or lower.contains("fk4"))
    and words_in(lower).any(word => is_b1950(word) and word[0].is_letter())
}

// The frame other than J2000 that a comment speaks of.
pub fn in_comment(comment: Str) -> Frame? {
  lower = comment.lower_ascii()
  if not (lower.contains("1950") or lower.contains("fk4") or lower.contains("galactic")) {
    return none
  }

  words = words_in(lower)
  if words.any(word => is_b1950(word)) { return :b1950 }
  if any at in 1..words.size { words[at - 1] == "galactic" and words[at] == "coordinates" } {
    return :galactic
  }

  none
}

fn is_b1950(word: Str) -> Bool {
  (year, fraction) = word.cut('.')
  named(year) == :b1950 and (fraction else "").bytes.all(digit => digit == '0')
}

// The runs of letters and digits. A point or a sign between two digits doesn't end one, so neither
// "B1950+08" nor "12.1950" has a word for B1950.
fn words_in(text: Str) -> List<Text> {
  marks = text.char_list()
  var spaced = ""
  for at, mark in marks {
    is_in_number = marks.get(at - 1)?.is_digit() == true
      and marks.get(at + 1)?.is_digit() == true
      and (mark is '.' | '+' or angles.minus_signs.has("{mark}"))
    spaced.push_char(
      if mark.is_digit() or unicode.is_letter(mark) or is_in_number { mark } else { ' ' }
    )
  }

  spaced.words().map(word => copy word)
}
