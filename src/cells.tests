import ./outcomes { shown }
import ./samples { Gap, Layout, Piece, Separator }

fn cells_of(line: Str) -> Text {
  split(line, separator_of(line)).map(cell => cell.text).join("/")
}

test cells_of {
  "M 31 10.68 41.27"              => "M 31 10.68 41.27"
  "M31, 10.68 ,,41.27,"           => "M31/10.68//41.27/"
  "M31;10,68;41,27"               => "M31/10,68/41,27"
  "M31\t\t10.68\t\"\"\t1"         => "M31//10.68//1"
  `M31,41°16'09",x`               => `M31/41°16'09"/x`
  `M31,"41°16'09""",x`            => `M31/41°16'09"/x`
  `"Sgr A; east" , 266.4,"-29.0"` => "Sgr A; east/266.4/-29.0"
  `"TOI 270.01" 68.4 -51.9`       => "TOI 270.01/68.4 -51.9"
  `"open,1`                       => `"open/1`
}

// The rest reads quotes and comments in whole lists.

test "the second line of a spreadsheet's note isn't a target" {
  expect shown("name,ra,dec,note\nA,15.0,30.0,\"Two visits:\nor 12 20 s each\"")
    .starts_with("held: line 2: a quoted cell has to end on its own line")
  expect shown("name,ra,dec,note\nA,15.0,30.0,\"Seeing\nfrom 0.6 1.2 arcsec\"").starts_with("held")
}

test "a quoted note never adds a target, whatever lines are in it" (
  pieces: List<Piece>,
  separator: Separator,
  has_header: Bool,
) {
  header = if has_header { ["name", "ra", "dec", "note"].join(separator.text) } else { "" }
  note = pieces.map(piece => piece.text).join("") + "\nsee 12.5 34.5 too"
  row = ["A", "30.5", "1.5", "\"{note.replace("\"", "\"\"")}\""].join(separator.text)
  text = shown("{header}\n{row}")
  expect text.starts_with("held") or text == "2 A 02:02:00.000 +01:30:00.00"
}

table Phrase | text: Str {
  field      | "Field"
  hash       | " # "
  numbered   | "#3"
  quote      | "\""
  hours      | " RA in hours "
}

test "whatever is in a quoted name is part of it, and a comment may follow" (
  phrases: List<Phrase>,
  layout: Layout,
  has_comment: Bool,
) {
  name = "X{phrases.map(phrase => phrase.text).join("")}Y"
  quoted = Layout { ..layout, is_quoted: true, is_comment: false }
  row = quoted.line([name, "15.0", "-0°30'00\"", "12.5", "visit # 2"]).trim_end()
  expect shown(quoted.header(:degrees) + row + if has_comment { " # 5\" slit, 2 of 3" } else { "" })
    == "2 {name} 01:00:00.000 -00:30:00.00"
}

test "with no header, a # in quotes is read as any other mark is" {
  name = each(`"Field @ 3"`, `"@ 3"`, `"5"" @ 3"`)
  parts: List<Text> = each([name, "15.0", "-0.5"], ["15.0", "-0.5", name])
  row = parts.join(each(Gap.all).text) + each("", " # 5\" slit")
  expect shown(row.replace("@", "#")) == shown(row).replace("@", "#")
}

test "a mark for arcseconds doesn't keep a comment from beginning" {
  dec = each(`-0°30'00"`, `-0° 30' 00 "`, `-0d30m00"`)
  row = ["1h00m00s", dec, "A"].join(each(Gap.all).text)
  expect shown(row + each(" # 5\" slit", " # \"B\"")) == "1 A 01:00:00.000 -00:30:00.00"
}
