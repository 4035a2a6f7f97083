// Each right ascension is on its own line.
fn verdict(column: Str) -> Text {
  var clues = List<Clue>()
  for at, text in column.split_text(",") {
    if clue_in(angles.parse(text) else panic("an angle"), at + 1) is some(clue) { clues.push(clue) }
  }

  match weigh(clues) {
    :settled(clue) => "{clue.unit.name}: {clue.describe()}"
    :no_clue => "no clue"
    :conflict(hours, degrees) => "{hours.describe()}, but {degrees.describe()}"
  }
}

test verdict {
  "0:00:00,23:59:59.9"     => "no clue"
  "12:30:00,24:00:00"      => "no clue"
  "12:30:00,24:00:00.1"    => "degrees: line 2 is past 24"
  "12:30:00,1:00:00,1h30m" => "hours: line 3 is marked as hours"
  "12d30m,12:30:00"        => "degrees: line 1 is marked as degrees"
  "187 30 00,1h30m"        => "line 2 is marked as hours, but line 1 is past 24"
}
