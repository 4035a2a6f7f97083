fn kind_of(line: Str) -> Text {
  match of(line) {
    :blank => "blank"
    :comment(text) => "comment:{text}"
    :header(_) => "header"
    :unfinished(_) => "unfinished"
    :row(text) => "row:{text}"
  }
}

test kind_of {
  ""                          => "blank"
  "|--|--| # a rule"          => "blank"
  "  # name,ra,dec"           => "comment: name,ra,dec"
  "name,ra,dec # J2000"       => "header"
  "Vega RA ? Dec ?"           => "unfinished"
  "Field #3 15.0 1.0 # faint" => "row:Field #3 15.0 1.0"
}
