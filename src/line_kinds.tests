import ./outcomes { shown }

fn kind_of(line: Str) -> Text {
  match of(line) {
    :blank => "blank"
    :comment(text) => "comment:{text}"
    :header(_) => "header"
    :unfinished(_) => "unfinished"
    :row(text) => "row:{text}"
  }
}

test kind_of {
  ""                          => "blank"
  "|--|--| # a rule"          => "blank"
  "  # name,ra,dec"           => "comment: name,ra,dec"
  "name,ra,dec # J2000"       => "header"
  "Vega RA ? Dec ?"           => "unfinished"
  "Field #3 15.0 1.0 # faint" => "row:Field #3 15.0 1.0"
}

test "comments, rules and blank lines are skipped, whatever ends a line" {
  lines = [
    "\u{feff}# Ours",
    "",
    "|--|--|",
    ",,,",
    "Field #3 15.0\u{a0}-1.5 # near 1:00:00 +1:00:00",
  ]
  expect shown(lines.join(each("\n", "\r\n", "\r"))) == "5 Field #3 01:00:00.000 -01:30:00.00"
}

test "a target with a placeholder for an angle is an unreadable row, wherever it is" {
  form = each(
    "RA @ Dec @",
    "RA Dec @",
    "R.A. (deg) = @ Dec: @",
    "RA=@ Dec=@",
    ",RA,@,Dec,@",
    "\tRA @\tDec @",
  )
  placeholder = each("TBD", "tba", "(TBC)", "N/A", "NA", "unknown", "?", "??", "-", "—", "--")
  for name in ["Vega", "Barnard's Star", "Target"] {
    for at in 0..=2 {
      var lines: List<Text> = ["A 15.000 1.000", "B 30.000 2.000"]
      lines.insert(at, "{name} {form.replace("@", placeholder)}")
      expect shown(lines.join("\n")) == "held: line {at + 1}: {rows.Problem.no_position.message}"
    }
  }
}

test "a target after the last row doesn't pass for a header" {
  line = each(
    "GRB RA and Dec to follow",
    "GRB RA Dec later # ask Bo",
    "GRB,RA,Dec,to follow",
    "RA Dec of the nova to follow",
    "Barnard's Star RA and Dec to follow",
  )

  above = each("\nA 15.0 1.0", "name,ra,dec\nA,15.0,1.0")
  below = each("", "\n\n# the end\n---\n", "\nname,ra,dec")
  expect shown("{above}\n{line}{below}") == "held: line 3: {rows.Problem.no_position.message}"
}

test "a header with marks in its titles is still one, and may be repeated at the end" {
  (header, row) = each(
    ("name,ra,dec,observed?", "A,15.0,1.0,no"),
    ("name,RA?,Dec?", "A,15.0,1.0"),
    ("name,ra,dec,mag,?", "A,15.0,1.0,3.4,x"),
    ("name,RA - J2000,Dec - J2000", "A,15.0,1.0"),
    ("Name - RA - Dec - Type", "A 15.0 1.0 star"),
    ("ID Name RA Dec date and time", "A 15.0 1.0"),
  )

  expect shown("{header}\n{row}\n{each("", header, "# ra,dec")}") == "2 A 01:00:00.000 +01:00:00.00"
}

test "a title such as ID doesn't make a line a header" {
  expect shown("# ID,alpha,delta\nA,15.0,1.0") == "2 A 01:00:00.000 +01:00:00.00"
  expect shown("A,15.0,1.0\nmain_id,RA,Dec") == "held: line 2: {rows.Problem.no_position.message}"
}
