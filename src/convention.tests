// Each right ascension is on its own line, from line 2.
fn described(list: Str, header: Unit? = none, clarified: Unit? = none) -> Text {
  var column = List<Written>()
  for at, text in list.split_text(",") {
    column.push(Written { line: at + 2, ra: angles.parse(text) else panic("an angle") })
  }

  var headers = List<Clue>()
  if header is some(unit) { headers.push(Clue { line: 1, unit, source: :header }) }
  infer(column, headers, none, clarified).describe() catch e { "held: {e.describe()}" }
}

const either = "held: its right ascensions could equally be in hours or degrees"

test described {
  "0:00:00,23:59:59.9"     => either
  "12:30:00,24:00:00"      => either
  "12:30:00,24:00:00.1"    => "sexagesimal degrees, since line 3 is past 24"
  "12:30:00,1:00:00,1h30m" => "sexagesimal hours, since line 4 is marked as hours"
  "12d30m,12:30:00"        => "sexagesimal degrees, since line 2 is marked as degrees"
  "187 30 00,1h30m"        => "held: line 3 is marked as hours, but line 2 is past 24"
  "187d30m,1h30m,2.5h"     => "units marked on every row"
  "10.68,187.5"            => "decimal degrees, since line 3 is past 24"
  "10.68"                  => "decimal degrees, as decimals are, though none is past 24"
  "10.68,12.5h"            => "held: line 3 is marked as hours, but plain decimals are usually degrees"
  "187.5,12.5h"            => "held: line 3 is marked as hours, but line 2 is past 24"
  "187.5,12:30:00"         => either
}

test "a header is one more clue" {
  expect described("12:30:00", header: :hours)
    == "sexagesimal hours, since the header on line 1 says hours"
  expect described("25:30:00", header: :hours)
    == "held: the header on line 1 says hours, but line 2 is past 24"
  expect described("12.5", header: :hours).starts_with("held")
}

test "a clarification overrides the clues, but not for decimals among sexagesimal rows" {
  expect described("12:30:00", header: :hours, clarified: :degrees)
    == "sexagesimal degrees, as clarified"
  expect described("12.5", clarified: :hours) == "decimal hours, as clarified"
  expect described("12:30:00,187.5", clarified: :hours)
    == "sexagesimal hours, as clarified; decimal degrees, since line 3 is past 24"
}

test "in a list of both notations, a header is followed if the rows leave no doubt" {
  expect described("12:30:00,187.5,12.5", header: :hours)
    == "sexagesimal hours, since the header on line 1 says hours;"
      + " decimal degrees, since line 3 is past 24"
  expect described("12:30:00,12.5d", header: :hours)
    == "sexagesimal hours, since the header on line 1 says hours"
  expect described("12:30:00,12.5", header: :hours, clarified: :hours).starts_with("held")
  expect described("187:30:00,12.5", header: :degrees).starts_with("sexagesimal degrees")
  expect described("12:30:00,12.5", header: :degrees, clarified: :degrees)
    .starts_with("sexagesimal degrees")
}
