import ./outcomes { shown, targets_of }
import ./samples { Gap, Layout, Marks, Padding, Piece, Sample, Sign, decimal_of, spelled }

test "every sign is kept before zero degrees, in every style, with or without a header" {
  (ra, size) = each(
    ("187.5", "0.5"),
    ("187.5", ".5"),
    ("187.5°", "0.5°"),
    ("187:30:00", "00:30:00"),
    ("187 30 0", "0 30 0"),
    ("12h30m", "0d30m"),
    ("12h 30m 00s", "00° 30' 00\""),
  )

  for sign in Sign.all {
    expected = "2 X 12:30:00.000 {if sign.is_south { "-" } else { "+" }}00:30:00.00"
    for padding in Padding.all {
      for gap in Gap.all {
        row = "X{gap.text}{ra}{gap.text}{sign.text}{padding.text}{size}"
        expect shown("\n{row}") == expected
        expect shown("name{gap.text}ra{gap.text}dec\n{row}") == expected
      }
    }
  }
}

// These are written out, so that a spelling that's dropped from the code is missed here.
const northern_cells: List<Text> = [
  "", "+", "1", "+1", "1.0", "N", "n", "North", "NORTH", "Northern", "northern",
]

const other_cells: List<Text> = ["-1", "−1", "0", "2", "neg", "Southern", "Sud", "NaN", "No", "?"]

test "a declination with no sign is only read if each cell for the sign says north" (
  sample: Sample,
  layout: Layout,
  marks: Marks?,
  pieces: List<Piece>,
) {
  (ra, dec) = (decimal_of(sample.ra), spelled(sample.dec, marks))
  drawn = pieces.filter(piece => piece is not :comma | :tab | :quote).map(piece => piece.text)
  header = layout.header(:degrees).replace("remark", "dec_sign").replace(layout.extra.title, "N/S")
  for cell in northern_cells + other_cells + [drawn.join("").trim()] {
    for (first, second) in [(cell, "N"), ("", cell)] {
      row = layout.line([sample.name.text, ra.text, sample.signed(dec.text), first, second])
      if sample.sign != :unsigned or northern_cells.has(cell) {
        expect targets_of(header + row, none, none) == [sample.target(2, ra, dec)]
      } else {
        expect shown(header + row) == "held: line 2: {rows.Problem.sign_apart.message}"
      }
    }
  }
}

test "a title's S refuses a declination with no sign, unless it follows minutes" {
  (title, is_south) = each(
    ("Dec (S)", true),
    ("Dec (°S)", true),
    ("Dec [deg S]", true),
    ("Dec S", true),
    ("dec_deg_s", true),
    ("Declination (decimal degrees S)", true),
    ("Dec (sexagesimal S)", true),
    ("'Dec (S)'", true),
    ("Dec (D M S)", false),
    ("Dec (d:m:s)", false),
    ("Dec (dd:mm:ss.s)", false),
    ("Dec (deg min s)", false),
    ("Dec (° ′ s)", false),
    ("Dec (° ' S)", false),
    ("Dec (DMS)", false),
    ("Dec (degrees)", false),
    ("Dec (ICRS)", false),
    ("Decs", false),
    ("Dec's", false),
    ("Decl.s", false),
  )

  for form in ["name|RA|@\nA|30:00:00|%", "# name|RA|@|mag\nA|30.000|%|3.4"] {
    for gap in [" ", ",", "\t"] {
      list = form.replace("|", gap).replace("@", title)
      dec = if form.contains(":") { "0:30:00" } else { "0.500" }
      expect shown(list.replace("%", "-{dec}")) == "2 A 02:00:00.000 -00:30:00.00"
      expect shown(list.replace("%", dec))
        == if is_south {
          "held: line 2: {rows.Problem.sign_apart.message}"
        } else {
          "2 A 02:00:00.000 +00:30:00.00"
        }
    }
  }
}

test "a sign isn't lost to lined-up tabs, another frame or a comment that may be the header" {
  list = each(
    "\nname\tra\tdec\t\tdec_sign\tmag\nA\t15.0\t0.500000\t-1\t\t3.4",
    "\nname\tra\tdec\t\tdec_sign\nA\t15.0\t0.500000\tneg",
    "\nname,l,b (deg S)\nA,15.0,0.5",
    "\nname,RA1950,Dec B1950 (S)\nA,15.0,0.5",
    "\nname,RAd,RAm,RAs,Dec (deg S),DEm,DEs\nA,35,00,00,00,30,00",
    "name,ra,dec\n# RA Dec (S)\nA,15.0,0.5",
  )

  expect shown(list).starts_with("held: line 3: ")
}

test "an S for seconds, or a remark in a gap, leaves a declination north" {
  list = each(
    "name,RA D,RA M,RA S,Dec D,Dec M,Dec S\nA,30,00,00,00,30,00",
    "name\tra\tdec\tsign\t\nA\t30.0\t0.5\tN\tbright",
    "name\tra\tsign\tdec\t\nA\t30.0\t\t0.5\tbright",
    "name,ra,dec,mag,sign\nA,30.0,0.5",
  )

  expect shown(list) == "2 A 02:00:00.000 +00:30:00.00"
}
