import ./lists

// The lines of a list that are repeats.
fn repeated_lines(list: Str) -> List<Int> {
  :accepted(targets, _) = lists.read(list) else panic("the list is valid")
  split(targets).1.map(target => target.line)
}

test "the later rows of a target are repeats, wherever they stand" {
  expect repeated_lines("A 30.0 1.0 g\nB 40.0 1.0 g\nA 30.0 1.0 r\nB 40.0 1.0 r\nA 30.0 1.0 i")
    == [3, 4, 5]
}

test "names have to be exactly alike, and a row with none is no repeat" {
  expect repeated_lines("M31 30.0 1.0\n{each("m31", "M 31", "M31a", "M3")} 30.0 1.0") == []
  expect repeated_lines("M31 30.0 1.0\n\"M31\" 30.0 1.0") == [2]
  expect repeated_lines("30.0 1.0\n30.0 1.0") == []
}

test "a name at another position is another target, with repeats of its own" {
  expect repeated_lines("sky 30.0 1.0\nsky 90.0 1.0\nsky 90.0 1.0\nsky 30.0 1.0") == [3, 4]
  expect repeated_lines("30.0 1.0 g\n90.0 1.0 g") == []
  other = each("30.0000001 1.0", "30.0 1.0000001", "30.0 -1.0", "30.0 1.0 B1950")
  expect repeated_lines("A 30.0 1.0 J2000\nA {other} J2000") == []
}

test "a minus sign before zero isn't lost as a repeat" {
  expect repeated_lines("A 2h00m00s +00d00m00s\nA 2h00m00s -00d00m00s") == []
}

test "positions match if both outputs print them alike" {
  expect repeated_lines("Crab 05h34m31.9s +22d00m52s\nCrab 83.6329167 22.0144444") == [2]
  expect repeated_lines("Edge 359.99999999 1.0\nEdge 0.0 1.0") == [2]

  // The CSV has the same digits for each pair, but the report rounds them apart.
  expect repeated_lines("A 2h00m00.000499s +1d\nA 2h00m00.000501s +1d") == []
  expect repeated_lines("A 2h00m +1d00m00.00499s\nA 2h00m +1d00m00.00501s") == []
}

test "a name that may be another column's makes no row a repeat" {
  list = each(
    "Priority RA Dec Name\n1 30.000 1.000 B\n1 30.000 1.000 b",
    "RA Dec Filter Name\n30.000,1.000,g,B\n30.000,1.000,g,b",
    "# Priority,RA,Dec,Name,Note\n1,30.000,1.000,B\n1,30.000,1.000,b",
    "# RA Dec J2000\n# Grade,RA,Dec,main_id\nA,30.000,1.000,B\nA,30.000,1.000,b",
    "Source,RA,Dec,Name\nSIMBAD,30.0,1.0\nSIMBAD,30.0,1.0",
    "ra,dec,filter\n30.0,1.0,g\nname,ra,dec\ng,30.0,1.0\nra,dec,filter\n30.0,1.0,g",
  )

  expect repeated_lines(list) == []
}

test "a name that a search can't miss still makes a repeat" {
  (header, row) = each(
    ("Name RA Dec ID", "A 30.000 1.000 7"),
    ("RA Dec Filter Name", "30.000 1.000 g A"),
    ("RA Dec Name Filter", "30.000,1.000,A,g"),
    ("RA Dec Filter", "30.000 1.000 g"),
    ("# The RA and Dec of each star", "A 30.000 1.000"),
  )

  expect repeated_lines("{header}\n{row}\n{row}") == [3]
}

// Offsets in ticks that fall on either side of where each output rounds.
table Nudge | ticks: Int {
  still     | 0
  unseen    | 1
  in_csv    | 360_000_000
  below_dec | 4_999_999_999
  in_dec    | 5_000_000_000
  below_ra  | 7_499_999_999
  in_ra     | 7_500_000_000
}

type Name = unnamed | upper | lower

data Drawn {
  name: Name,
  is_name_sure: Bool,
  ra: Nudge,
  is_before_zero: Bool,
  dec: Nudge,
  is_south: Bool,
}

fn target_of(drawn: Drawn, line: Int) -> Target {
  name = match drawn.name {
    :unnamed => ""
    :upper => "B"
    :lower => "b"
  }

  ra = (if drawn.is_before_zero { -drawn.ra.ticks } else { drawn.ra.ticks })
  dec = sky.Declination { is_south: drawn.is_south, size: drawn.dec.ticks }
  position = sky.Position { ra: ra.floor_mod(sky.full_circle), dec }
  Target { name, is_name_sure: drawn.is_name_sure, line, position }
}

fn shown(target: Target) -> Text {
  sky.Position { ra, dec } = target.position
  "{target.name} {sky.ra_text(ra)} {sky.dec_text(dec)} {sky.ra_decimal(ra)} {sky.dec_decimal(dec)}"
}

test "matches a model that compares each row's text with all above it" (rows: List<Drawn>) {
  var targets = List<Target>(), firsts = List<Target>(), repeats = List<Target>()
  for at, drawn in rows + rows.reversed() {
    target = target_of(drawn, at + 1)
    if target.name != ""
        and target.is_name_sure
        and targets.any(above => above.is_name_sure and shown(above) == shown(target)) {
      repeats.push(target)
    } else {
      firsts.push(target)
    }

    targets.push(target)
  }

  expect split(targets) == (firsts, repeats)
}

// The ranks are written out from README.md. The lowest gives the name, and 5 is no title for it.
table Column  | title: Str    | rank: Int {
  name        | "NAME"        | 1
  object      | "Object"      | 1
  source_name | "source_name" | 1
  target_id   | "Target ID"   | 2
  object_id   | "ObjectID"    | 2
  source_id   | "source_id"   | 2
  main_id     | "MAIN_ID"     | 2
  designation | "Designation" | 2
  source      | "Source"      | 3
  id          | "ID"          | 4
  priority    | "Priority"    | 5
  inclination | "i (°)"       | 5
  untitled    | ""            | 5
}

type Columns = List<Column> where it.size <= 3

table Style | opening: Str | gap: Str | titles: Str               | position: Str        | has_columns: Bool {
  commas    | ""           | ","      | "RA,Dec"                  | "30.000,1.000"       | true
  comment   | "# "         | ";"      | "Dec;RA"                  | "1.000;30.000"       | true
  tabs      | ""           | "\t"     | "RA\t\t\tDec"             | "30.000\t\t\t1.000"  | true
  galactic  | ""           | ","      | "l,b"                     | "30.000,1.000"       | true
  parts     | ""           | ","      | "RAd,RAm,RAs,DEd,DEm,DEs" | "30,00,00,+01,00,00" | true
  spaces    | ""           | " "      | "RA Dec"                  | "30.000 1.000"       | false
}

test "a row is a repeat just if the column for the name doesn't tell it from the one above" (
  before: Columns,
  after: Columns,
  style: Style,
) {
  // With only spaces, a column can't be without a title.
  columns = before + after
  if not style.has_columns and columns.has(:untitled) { return }
  best = columns.map(column => column.rank).min()
  titled = columns.find_where(column => column.rank == best and column.rank < 5)
  is_lone = before.count(column => column != :untitled) == 1

  // The two rows only differ in one column, or in none.
  for changed in 0..=columns.size {
    first = List.filled_by(columns.size, at => "x{at}")
    second = List.filled_by(columns.size, at => if at == changed { "y{at}" } else { "x{at}" })
    list = style.opening
      + style.line(columns.map(column => copy column.title), before.size, style.titles)
      + style.line(first, before.size, style.position)
      + style.line(second, before.size, style.position)

    // A search needs the position to come early, and tabs allow no cell in a gap before it.
    :accepted(targets, _) = lists.read(list) else {
      expect match style {
        :parts => before.size > 1
        :spaces => not before.is_empty()
        :tabs => before.has(:untitled)
        else => false
      }

      continue
    }

    is_repeat = not split(targets).1.is_empty()
    if changed == titled { expect not is_repeat }
    if not style.has_columns { continue }
    if titled is some(at) {
      expect targets.map(target => target.name) == [first[at], second[at]]
      expect is_repeat == (changed != at)
    } else {
      expect is_repeat == (is_lone and targets[0].name == targets[1].name)
    }
  }
}

// Puts the position after the first `count` cells.
fn Style.line(self, cells: [Text], count: Size, position: Str) -> Text {
  var all = copy cells
  all.insert(count, position)
  all.join(@gap) + "\n"
}
