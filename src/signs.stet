// A declination with no sign is north, so its row is refused if south may be said apart from it.
// There's a check for each place where it may be. A row is only given the first reason that's
// found, so each check is made as its place is read.
import ./angles { Angle }
import ./rows
import ./titles { Title, dec_column }

fn refuse_if_unsigned(dec: Angle, may_be_south: fn() -> Bool) {
  if dec.sign == :unsigned and may_be_south() { fail rows.Problem.sign_apart }
}

// For the word after a position that was searched for.
pub fn check_next_word(dec: Angle, word: Str) { refuse_if_unsigned(dec, () => is_south(word)) }

// For a row that's read by columns. A dash in just any column may only stand for a missing value.
pub fn check_cells(dec: Angle, texts: [Text], columns: [Title]) {
  refuse_if_unsigned(dec, () => {
    at = dec_column(columns)
    any column, text in texts {
      if columns[column] == :sign {
        not leaves_north(text)
      } else if column == at - 1 {
        angles.minus_signs.has(text) or is_south(text)
      } else {
        column == at + 1 and is_south(text)
      }
    }
  })
}

// Where tabs line a table up, the sign's cell may fall in a gap after the position.
pub fn check_gaps(dec: Angle, texts: [Text], columns: [Title]) {
  refuse_if_unsigned(dec, () => {
    later = dec_column(columns) + 1
    (any at in later..columns.size { columns[at] == :sign and (texts.get(at) else "") == "" })
      and any at in later..texts.size { columns[at] == :blank and not leaves_north(texts[at]) }
  })
}

// For any row below a header.
pub fn check_title(dec: Angle, is_southern: Bool) { refuse_if_unsigned(dec, () => is_southern) }

const around_south = ascii_set("()[].,")

fn is_south(word: Str) -> Bool { word.trim_chars(around_south).lower_ascii() is "s" | "south" }

// There's no end to the ways of saying south, so any other cell for the sign may be one.
fn leaves_north(sign: Str) -> Bool {
  sign.lower_ascii() is "" | "+" | "n" | "north" | "northern" or sign.to_float() == 1.0
}
