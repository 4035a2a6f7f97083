import ./lists
import ./outcomes { expect_doubt, frames_in }
import ./positions { Target }
import ./samples { Gap, Layout, Marks, Sample, Word, spelled }

// Cells under a title for the frame

test "a row's cell gives its frame, in any layout and whatever the option" (
  layout: Layout,
  word: Word,
  chosen: Frame?,
) {
  for title in ["equinox", "Frame"] {
    header = layout.header(:degrees).replace("remark", title)
    for cell in word.spellings() {
      row = layout.line(["A", "150.0", "-0.5", "1950", cell])
      is_contradicted = layout.titles == :catalog and word.frame != :j2000
      expect frames_in(header + row, chosen)
        == if is_contradicted {
          "held: line 2: it's given two different frames"
        } else {
          word.frame.label
        }
    }
  }
}

test "an empty cell says nothing, and any other makes its row unreadable" {
  chosen = each(none, Frame.j2000, Frame.b1950)
  header = "name,ra,dec,equinox,frame\nA,15.0,1.0"
  expect frames_in(header + each("", ",", ",,", ", ,\"\""), chosen) == (chosen else :j2000).label
  expect frames_in(header + ",1950,FK4", chosen) == "B1950"
  expect frames_in(header + ",1950,FK5", chosen) == "held: line 2: it's given two different frames"
  for cell in ["1975", "J1950", "B2000", "2000.5", "FK4.0", "ecliptic", "-", "B1950 or so"] {
    expect frames_in("{header},{cell}", chosen)
      == "held: line 2: its equinox or frame has to be J2000, B1950 or galactic"
  }
}

test "a row that isn't read by columns still has its cell under equinox" {
  form = each(
    "Name RA Dec Equinox\nA 15.0 1.0 @",
    "# Name RA Dec Mag (V) Frame Notes\nA 15.0 1.0 3.4 @ red giant",
    "Equinox RA Dec\n@ 15d00m +1d00m",
    "Name\tRA\tDec\tEquinox\nA 15.0 1.0 @",
    "# name,ra,dec,z,equinox,mag\nA,15.0,1.0,,@",
    "name,RAd,RAm,RAs,DEd,DEm,DEs,note,equinox\nA,15,00,00,+01,00,00,red giant,@",
    "Name RAd RAm RAs DEd DEm DEs Equinox\nA 15 00 00 +01 00 00 @",
  )

  for word in Word.all {
    expect frames_in(form.replace("@", word.text)) == word.frame.label
  }

  expect frames_in(form.replace("@", "1975"), :j2000).starts_with("held: line 2: its equinox")
}

test "a note on the equinox isn't a column for it" {
  note = each("equinox J2000", "(equinox 2000)", "(ICRS frame)")
  expect frames_in("# Name RA Dec {note}\nA 15.000 1.000 3.4") == "J2000"
}

test "a J2000 row isn't refused for a remark or a gap before its equinox" {
  row = each("3.4 red giant 2000", "3.4 red giant ICRS", "J2000", "3.4 2000.0")
  top = "Name RA Dec Mag Type Equinox\nA 15.000 1.000"
  expect frames_in("{top} {row}", each(none, Frame.b1950)) == "J2000"
  expect frames_in("{top} 3.4 red giant {each("1950", "1975")}").starts_with("held: line 2: ")
}

// Words after the position

test "without a header's columns, the word after the position is its frame, unless it's a bare year" (
  sample: Sample,
  marks: Marks?,
  gap: Gap,
  has_magnitude: Bool,
) {
  (ra, dec) = (spelled(sample.ra, marks), spelled(sample.dec, marks))
  target = sample.target(1, ra, dec)
  for word in Word.all {
    for spelling in word.spellings() {
      row = [sample.name.text, ra.text, sample.signed(dec.text), spelling].join(gap.text)
        + if has_magnitude { "{gap.text}12.5" } else { "" }
      written_in = if word is :year_1950 | :year_2000 { Frame.galactic } else { word.frame }
      expect lists.read(row, :degrees, :galactic) is :accepted(targets, _)
        and targets == [
          Target { ..target, position: frames.to_j2000(target.position, written_in), written_in },
        ]
    }
  }
}

test frames_in {
  "A 15.0 1.0 2000"                            => "J2000"
  "A 15.0 1.0 3.4 1950.0"                      => "J2000"
  "A,15.0,1.0,,1950.0"                         => "J2000"
  "A 15.0 1.0 (B1950) bright"                  => "B1950"
  "A\t15.0\t1.0\t\t1950.0"                     => "B1950"
  "A 15.0 1.0 \"galactic\""                    => "galactic"
  "A,15.0,1.0,galactic,bright"                 => "galactic"
  "A 15.0 1.0 galactic coordinates"            => "galactic"
  "# name ra dec\nA 15.0 1.0 1950.0"           => "B1950"
  "# RA and Dec by equinox\nA 15.0 1.0 1950.0" => "B1950"
  "Name RA Dec Notes\nA 15.0 1.0 FK4"          => "B1950"
}

test "a word after the position that may be something else only casts doubt" {
  expect_doubt(
    each(
      "\nA 15.0 1.0 1950",
      "\n266.4168,-29.0078,Galactic Center",
      "Name RA Dec Exptime\nA 15.0 1.0 1950.0",
      "Name RA Dec Type\nA 15.0 1.0 galactic",
      "Name RA Dec Epoch\nA 15.0 1.0 1950.0",
      "Name RA Dec Epoch\nA 15.0 1.0 B1950",
      "Epoch RA Dec\n1950 15.0 1.0",
      "Name RA Dec Notes Epoch\nA 15.0 1.0 red giant 1950",
      "Name RA Dec V mag Equinox\nA 15.0 1.0 3.4 1950",
      "name\tra\tdec\t\tequinox\nA\t15.0\t1.0\t1950\t",
    ),
    2,
  )
}
