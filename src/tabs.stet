// Tabs may divide a table's cells, or only line them up, and then they come in any number. So a
// column with no title may just be a gap, and a cell in it may belong to a title nearby.
import ./frames { Frame }
import ./titles { Title, dec_column, ra_column }

// Whether the row has one cell for each title, leaving out its empty cells and the gaps.
pub fn fills_every_title(texts: [Text], columns: [Title]) -> Bool {
  texts.count(text => not text.is_empty()) == columns.count(title => title != :blank)
}

// The cell after this one, passing over empty gaps. It may be past the row's end.
pub fn next_cell(texts: [Text], columns: [Title], at: Size) -> Int {
  var next = at + 1
  while texts.get(next) == "" and columns[next] == :blank { next += 1 }
  next
}

// Whether a cell is in a gap before the last angle's title, so that the angles may not be under
// theirs.
pub fn may_shift_position(texts: [Text], columns: [Title]) -> Bool {
  last_needed = max(ra_column(columns), dec_column(columns))
  any at in 1..last_needed { columns[at] == :blank and not texts[at].is_empty() }
}

// The last frame other than J2000 that's in a gap, if the header has a column that it may be for.
pub fn frame_in_gap(texts: [Text], columns: [Title]) -> Frame? {
  if not columns.any(title => title.is_about_frame()) { return none }
  for at, title in reverse columns.first_items(texts.size) {
    if title == :blank and frames.named(texts[at]) is some(frame) and frame != :j2000 {
      return frame
    }
  }

  none
}
