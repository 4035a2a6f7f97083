import ./angles { Unit }
import ./lists
import ./outcomes { expect_doubt, frames_in, shown }
import ./samples { Layout, Sample, decimal_of }

// Comments that may replace a header

test "a header's columns last until the next header, and not just until a remark" {
  expect shown("name,dec,ra\n# RA in degrees\nA,30,15\nname,ra,dec\nB,30,15")
    == "3 A 01:00:00.000 +30:00:00.00 / 5 B 02:00:00.000 +15:00:00.00"
}

test "a comment that names both angles doesn't take the header's place" {
  expect shown("name,dec,ra\n# RA Dec checked by Bo\nA,30.0,15.0")
    == "held: line 3: a comment above it looks like a header, and gives another position"
  expect shown("name,ra,dec,mag\n# RA Dec J2000\nA,15.0,30.0,3.4")
    == "3 A 01:00:00.000 +30:00:00.00"
  expect shown("name,dec,ra\n# name,ra,dec\nA,15.0,30.0") == "3 A 01:00:00.000 +30:00:00.00"
}

test "a commented header with a phrase for a title is still a header" {
  header = each("# name,ra,time in s,dec", "# ra,id,time in s,dec")
  row = if header.contains("name") { "A,15.0,2.5,-0.5" } else { "15.0,A,2.5,-0.5" }
  expect shown("{header}\n# RA and Dec from Gaia\n{row}") == "3 A 01:00:00.000 -00:30:00.00"
  expect shown("name,ra,dec,mag\n# name,ra,time in s,dec\nA,15.0,2.5,-0.5")
    == "3 A 01:00:00.000 -00:30:00.00"
}

test "a commented header takes the place of a remark above it" {
  remark = each("# RA in deg, from Gaia", "# RA in deg, Dec in deg", "# RA and Dec from Gaia")
  expect shown("{remark}\n# dec,ra,time in s\n30.0,15.0,A") == "3 A 01:00:00.000 +30:00:00.00"
}

test "a comment below a header never moves a target" (sample: Sample, layout: Layout) {
  (ra, dec) = (decimal_of(sample.ra), decimal_of(sample.dec))
  row = layout.line([sample.name.text, ra.text, sample.signed(dec.text), "12.5", "bright"])
  for opening in ["", "Updated ", "Updated, "] {
    for angle_names in ["RA Dec", "Dec RA", "RA, Dec", "Dec, RA", "RA\tDec", "RA and Dec"] {
      for ending in ["", " J2000", " checked by Bo", ", from Gaia", ", mag, z"] {
        text = "{layout.header(:degrees)}# {opening}{angle_names}{ending}\n{row}"
        if lists.read(text) is :accepted(targets, _) {
          expect targets == [sample.target(3, ra, dec)]
        }
      }
    }
  }
}

test "a header that begins with the name means the same behind a #" {
  (titles, row) = each(
    ("RA Dec X", "15.0 30.0 2.5"),
    ("Dec RA X", "30.0 15.0 2.5"),
    ("z RA Dec X", "0.5 15.0 30.0 2.5"),
  )

  header = "Name {titles}"
    .replace("RA", each("RA", "RA in deg"))
    .replace("X", each("mag", "time in s", "date of visit"))
  expect shown("# {header}\nA {row}") == shown("{header}\nA {row}")
}

// Comments with unknown titles

// Titles for the two angles, of which the program knows one at most.
table Unknown | ra: Str    | dec: Str {
  greek       | "alpha"    | "delta"
  numbered    | "ra0"      | "dec0"
  ra_known    | "ra"       | "delta"
  unit_known  | "RA (deg)" | "y"
  dec_known   | "x"        | "Dec"
}

table Aside | text: Str {
  blank     | ""
  rule      | "---,---"
  comment   | "# Target, backup"
  unit      | "# RA in degrees"
  sentence  | "# The RA and Dec are from Gaia"
}

test "no row is read below a header whose angles aren't known, with or without a #" (
  sample: Sample,
  layout: Layout,
  unknown: Unknown,
  above: List<Aside>,
  below: List<Aside>,
) {
  header = layout.line([layout.titles.name_title, unknown.ra, unknown.dec, layout.extra.title, "z"])
  (ra, dec) = (decimal_of(sample.ra), decimal_of(sample.dec))
  text = above.map(aside => "{aside.text}\n").join("")
    + (if layout.is_comment { "# {header}" } else { header })
    + below.map(aside => "{aside.text}\n").join("")
    + layout.line([sample.name.text, ra.text, sample.signed(dec.text), "12.5", "0.158"])
  expect lists.read(text, each(none, Unit.degrees)) is :held(reasons)
    and reasons.any(reason => reason.starts_with("line {above.size + 1}: "))
}

test "a header with unknown titles is noticed among rows, and where tabs line it up" {
  list = each(
    "B,15.0,1.0\n# name,dec0,ra0\nA,1.0,15.0 # faint, red",
    "\n#\tname\t\tdec0\tra0\nA\t1.0\t\t15.0",
    "\n# | name | dec0 | ra0 |\n| A | 1.0 | 15.0 |",
  )

  expect shown(list).starts_with("held: line 2: the comment looks like a header")
}

test "any other comment with a title for the name is ignored" {
  list = each(
    "name,ra,dec\n# name,alpha,delta\nA,15.0,1.0",
    "# name,alpha,delta\nname,ra,dec\nA,15.0,1.0",
    "# name,alpha,delta,z\nB,15.0,1.0\nA,15.0,1.0,0.1",
    "# name alpha delta\nA 15.0 1.0",
    "# id,alpha,delta\nA,15.0,1.0",
    "# Target, backup\n\"A\" 15.0 1.0",
    "A,15.0,1.0\n# name,alpha,delta",
  )

  expect shown(list).ends_with(" A 01:00:00.000 +01:00:00.00")
}

// Galactic titles in passing

test "an l and a b in passing aren't a header" {
  comment = each("B V R L photometry", "Planet b has L band excess", "l and b were not measured")
  expect frames_in("# {comment}\nA 15.0 1.0") == "J2000"
  expect frames_in("name,ra,dec,l,b\n# {each("l and b", "l, b")} in degrees\nA,15.0,1.0,2,3")
    == "J2000"
  expect frames_in("A 15.0 1.0,L,B\nB 30.0 2.0") == "J2000 J2000"
  expect frames_in("name,ra,dec,b,?\nA,15.0,1.0,2,3") == "J2000"
  expect shown("GRB l TBD b TBD\nA 15.0 1.0").starts_with("held: line 1: there's no readable")
  expect_doubt("# l and b in degrees\nA 15.0 1.0", 2)
}

test "galactic titles aren't passed over for a phrase in a later title" {
  expect_doubt("# {each("l b", "ID GLON GLAT")} distance in kpc\nA 15.000 1.000 2.5", 2)
}
