// Chooses a target's name, and says whether it's sure. `--once` takes rows with the same name and
// position for one target, so a name that may have come from the wrong cell mustn't be sure.
import ./cells
import ./headers { Header }
import ./titles { Title, dec_column, ra_column }
import ./tokens { Token }

pub data Name { text: Text, is_sure: Bool = true }

// Whether there's a title such as "Name" or "Target". Use this to tell a header from a sentence or
// a row. To find the name use `best_column`, which also knows titles such as "ID" that are too
// common to mark a header.
pub fn marks_header(columns: [Title]) -> Bool { columns.has(:name) }

// The leftmost column with the best title for the name, if any has one.
pub fn best_column(texts: [Text], columns: [Title]) -> Size? {
  ranks = List.filled_by(texts.size, at => rank_of(texts[at], columns[at]))
  best = try Rank.all.first_where(rank => ranks.has(rank))
  ranks.find(best)
}

// The best comes first.
type Rank =
  | name
  | catalog_id
  | source   // may be the catalog that a row is from
  | bare_id  // may be a running number

const catalog_ids: List<Text> = ["targetid", "objectid", "sourceid", "mainid", "designation"]

fn rank_of(text: Str, title: Title) -> Rank? {
  if title is not :name | :other { return none }
  if title == :name {
    return if titles.squash(text) == "source" { :source } else { :name }
  }

  // Squashed, the inclination "i (°)" would be an ID.
  word = text.lower_ascii().replace(" ", "").replace("_", "")
  if catalog_ids.has(word) { return :catalog_id }
  if word == "id" { :bare_id } else { none }
}

// For a row that's read by columns. With no `best` column, it's a guess at the first that has a
// title and isn't part of the position.
pub fn in_columns(texts: [Text], columns: [Title], best: Size?) -> Name {
  column = best else columns.find_where(title => title is :other | :equinox | :epoch)
  Name {
    text: if column is some(at) and at < texts.size { texts[at] } else { "" },
    is_sure: best is not none or column == lone_column(columns),
  }
}

// The only column before the position that has a title. A guess at that one is trusted.
fn lone_column(columns: [Title]) -> Size? {
  before = columns[..min(ra_column(columns), dec_column(columns))]
  if before.count(title => title != :blank) > 1 { return none }
  before.find_where(title => title != :blank)
}

// For a position that's searched for. It's all that comes before that, or else the cell after it.
pub fn around_position(before: [Token], after: [Token]) -> Name {
  text = words_of(before)
  if not text.is_empty() or after.is_empty() { return Name { text } }
  end = 1 + (after[1..].find_where(token => token.starts_cell) else after.size - 1)
  Name { text: words_of(after[..end]) }
}

fn words_of(part: [Token]) -> Text {
  part.filter(token => token.kind != :empty_cell).map(token => token.text).join(" ")
}

// Corrects the name that a search `found`, in a row that has a cell for each of its header's
// columns.
pub fn in_searched_cells(take found: Name, header: Header, texts: [Text]) -> Name {
  if header.name_column is some(at) { return Name { text: texts[at] } }
  is_sure = lone_column(header.columns) is some(at) and not texts[at].is_empty()
  Name { ..found, is_sure }
}

// Whether a search of any other row may pass over the column for the name, as under
// "Priority RA Dec Name".
pub fn search_may_miss(header: Header, line: Str) -> Bool {
  columns = header.columns
  name = header.name_column else return false
  if header.is_prose or name < dec_column(columns) { return false }
  is_next = columns[dec_column(columns)..name].all(title => title is :dec | :blank)
  columns[..ra_column(columns)].any(title => title != :blank)
    or (not is_next and cells.separator_of(line) is not none)
}

// Whether a comment that may be the row's header puts its name in doubt, by reading it as `other`.
// A name that it only guesses is no other name.
pub fn is_disputed(name: Name, comment: Header, other: Name) -> Bool {
  comment.name_column is not none and other.text != name.text
}
