// Finds what a row's own cells say about its frame.
import ./frames { Frame }
import ./rows
import ./titles { Title }
import ./tokens { Token }

// What a row says about its own frame. A `hint` only casts doubt on J2000.
pub data Mention { stated: Frame? = none, hint: Frame? = none }

// Cells that have no title are left out.
pub fn Mention.add_cells(edit self, texts: [Text], columns: [Title]) {
  for at, title in columns.first_items(texts.size) {
    if title == :epoch and frames.named(texts[at]) == :b1950 { @hint = :b1950 }
    if title != :equinox or texts[at].is_empty() { continue }
    frame = frames.named(texts[at]) else fail rows.Problem.unknown_frame
    if @stated is some(earlier) and earlier != frame { fail rows.Problem.two_frames }
    @stated = frame
  }
}

pub fn in_cells(texts: [Text], columns: [Title]) -> Mention {
  var mention = Mention {}
  mention.add_cells(texts, columns)
  mention
}

const around_frame = ascii_set("()[].,;\"")

fn word_of(token: Token) -> Str { token.text.trim_chars(around_frame) }

// For a row that isn't read by columns. `later` has the titles that follow the position's, if
// there's a header.
pub fn after_position(after: [Token], later: [Title], has_tabs: Bool) -> Mention {
  // Tabs that line up the columns come in any number.
  if later.any(title => title.is_about_frame()) {
    words = after.filter_map(token => {
      if has_tabs and token.kind == :empty_cell { none } else { copy word_of(token) }
    })

    return in_words_as_cells(words, later)
  }

  at = after.find_where(token => not has_tabs or token.kind != :empty_cell) else return Mention {}
  word = word_of(after[at])
  frame = frames.named(word) else return Mention {}
  is_titled = not later.is_empty()
  is_sure = match frame {
    :j2000 => word != "2000"
    :b1950 => word[0].is_letter() or (word != "1950" and not is_titled)
    :galactic => not is_titled and not continues_phrase(after[at + 1..])
  }

  if is_sure { return Mention { stated: frame } }
  if frame == :j2000 { Mention {} } else { Mention { hint: frame } }
}

// As "Center" does after "Galactic".
fn continues_phrase(rest: [Token]) -> Bool {
  rest.first() is some(next)
    and not next.starts_cell
    and next.text[0].is_letter()
    and word_of(next).lower_ascii() != "coordinates"
}

// Takes each word for a cell. If there are too many or too few, the frame's cell may be any of
// them, unless it's the first.
fn in_words_as_cells(words: [Text], later: [Title]) -> Mention {
  if words.size == later.size or not later[1..].any(title => title.is_about_frame()) {
    return in_cells(words, later)
  }

  has_equinox = later.has(:equinox)
  other = words
    .filter_map(word => frames.named(word))
    .first_where(frame => { frame == :b1950 or (frame == :galactic and has_equinox) })

  // In a row that's short of words, a bare year may be another column's.
  is_j2000 =
    words.any(word => frames.named(word) == :j2000 and (word != "2000" or words.size > later.size))
  if has_equinox and is_j2000 and other is none { return Mention { stated: :j2000 } }
  mention = in_cells(words, later)
  Mention { ..mention, hint: mention.hint else other }
}
