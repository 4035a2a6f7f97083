// Judges a comment that has titles in it. It may be a header behind a #, a sentence about the rows,
// or neither. `texts` are its cells or words, and `columns` are their titles.
import ./cells
import ./headers { Flaw }
import ./names
import ./titles { Pair, Title, dec_column, has_both_angles, ra_column }

// As "# RA in hours" does.
pub fn gives_only_unit(pair: Pair, columns: [Title]) -> Bool {
  pair == :usual and columns.first() is some(:ra(some(_)))
}

// Whether its words aren't all columns.
pub fn is_prose(texts: [Text], columns: [Title], separator: Ascii?) -> Bool {
  not has_both_angles(columns) or is_sentence(texts, columns, separator)
}

const prose_words: List<Text> = ["and", "are", "for", "from", "in", "is", "of", "the", "with"]

// A table's titles may have prose words too, as "RA in deg" and "time in s" do. So if the comment
// begins like a table, only the other words before its last angle count.
fn is_sentence(texts: [Text], columns: [Title], separator: Ascii?) -> Bool {
  if separator is not none and names.marks_header(columns) { return false }
  begins_table = (columns[0] == :name or (separator is not none and not columns[0].is_axis()))
    and not texts.any(text => text.ends_with(":"))
  end = columns.find_last_where(title => title.is_axis()) else panic("a header has an angle")
  any at, text in texts {
    (not begins_table or (at < end and not columns[at].is_axis()))
      and text.words().any(word => prose_words.has(word.lower_ascii()))
  }
}

// Whether prose may give a row's columns all the same, as "# ra,dec,time in s" does.
pub fn could_list_columns(columns: [Title], separator: Ascii?) -> Bool {
  separator is not none and columns.has(:dec) and not columns.all(title => title.is_axis())
}

// Whether its titles for B1950 or galactic angles have nothing to do with the rows.
pub fn is_in_passing(
  pair: Pair,
  texts: [Text],
  columns: [Title],
  separator: Ascii?,
  in_prose: Bool,
) -> Bool {
  if pair == :usual { return false }
  if (ra_column(columns) - dec_column(columns)).abs() == 1 {
    // Side by side, as in "l b size in arcmin", they may well be the rows' angles.
    return false
  }

  if pair == :l_b and separator is none and are_stray_letters(texts, columns) { return true }

  // A sentence is about the rows if it says nothing else, as in "l and b".
  in_prose
    and not could_list_columns(columns, separator)
    and any at, text in texts { not columns[at].is_axis() and text != "and" }
}

// As in "B V R L photometry".
fn are_stray_letters(texts: [Text], columns: [Title]) -> Bool {
  are_small = texts[ra_column(columns)].has('l') and texts[dec_column(columns)].has('b')
  not are_small and not names.marks_header(columns)
}

// What's wrong with a comment that gives us no columns, if it seems to give the next row's.
pub fn flaw_above(comment: Str, row_cells: cells.Count?) -> Flaw? {
  if row_cells is some(below) and cells.count(comment) is some(own) and own.matches(below) {
    // As in "name,z,alpha,delta".
    columns = cells.texts(comment, cells.separator_of(comment)).map(text => titles.read(text))
    if names.marks_header(columns) and not has_both_angles(columns) { return :unknown_angles }
  }

  // As in "name RA(arcmin) Dec(arcmin)".
  shortened = try titles.with_short_units(comment)
  flaw = headers.read(shortened, is_comment: true)?.flaw
  if flaw == :sixtieths and headers.read(comment, is_comment: true) is none { flaw } else { none }
}
