import ./outcomes { either, expect_doubt, frames_in, shown, targets_of }
import ./samples { Gap, Layout, Marks, Piece, Ra, Sample, Word, decimal_of, spelled }
import ./sky

test "the last row decides how the first is read" {
  first = "A 15:00:00 -00:30:00\n"
  expect shown(first) == either
  expect shown(first + "B 1h30m +1d")
    == "1 A 15:00:00.000 -00:30:00.00 / 2 B 01:30:00.000 +01:00:00.00"
  expect shown(first + "B 30:00:00 +1:00:00")
    == "1 A 01:00:00.000 -00:30:00.00 / 2 B 02:00:00.000 +01:00:00.00"
}

test "one bad row holds the list, and every mistake is reported" {
  expect shown(
    "A 1h00m60s +1d\nB 30.5 +90.1\nC TBD\nD 360.1 +1\nE 25h00m +1d\nF 1h00m +1d60m\nG 1h00m +1d"
  )
    == "held: line 1: minutes and seconds have to be below 60"
      + " / line 2: the declination isn't from -90 to +90 degrees"
      + " / line 3: there's no readable position (begin a comment with #, and quote an odd name)"
      + " / line 4: the right ascension isn't from 0 to 360 degrees"
      + " / line 5: the right ascension isn't from 0 to 24 hours"
      + " / line 6: minutes and seconds have to be below 60"
}

test "a list that needs clarifying has its mistakes reported too" {
  expect shown("A 1:00:00 +91:00:00")
    == "{either} / line 1: the declination isn't from -90 to +90 degrees"
}

test "a clarification settles a list, if its rows fit" {
  expect shown("A 15:00:00 +1:00:00", :hours) == "1 A 15:00:00.000 +01:00:00.00"
  expect shown("A 15:00:00 +1:00:00", :degrees) == "1 A 01:00:00.000 +01:00:00.00"
  expect shown("A 25:00:00 +1:00:00", :hours)
    == "held: line 1: the right ascension isn't from 0 to 24 hours"
}

test "a row is compared with the others" {
  expect shown("A 30 00 00 +1 00 00\nB 12 34")
    == "held: line 2: the position is incomplete, or needs a decimal point"
  expect shown("A 149.5 2.1 18.1\nB 150 2.2 18.5").starts_with("held: line 2: it's unclear")
  expect shown("A 15.0 2.0 18.1\nM 1 30.0 2.0 18.5\nC 45.0 2.0").count(" / ") == 2
}

test "an empty or a binary file is held" {
  expect shown(each("", "# later\n")) == "held: it has no targets"
  expect read([0xff, 0xfe]) == :held(["it isn't UTF-8 text"])
}

test "a header or a comment can give the unit" {
  row = "\nA 15:00:00 +1:00:00"
  expect shown(each("Name RA(hms) Dec", "# RA in hours") + row) == "2 A 15:00:00.000 +01:00:00.00"
  expect shown("# name ra_deg dec_deg" + row) == "2 A 01:00:00.000 +01:00:00.00"
  expect shown("Name RA Dec" + row) == either
  expect shown("# RA in hours\n# RA in degrees" + row)
    == "held: the header on line 1 says hours, but the header on line 2 says degrees"
}

test "a header over both notations isn't taken to be about just the sexagesimal rows" {
  expect shown("name,RA (hours),dec\nA,12:30:00,+1:00:00\nB,12.5,1.0")
    == "held: the header on line 1 says hours, but plain decimals are usually degrees;"
      + " end each with h or d"
  expect shown("name,ra_deg,dec\nA,187.5,1.0\n{each("", "name,ra,dec\n")}B,12:30:00,+1:00:00")
    == either
}

test "a comment that speaks of hours isn't passed over" {
  expect shown("# RA is in hours\nA 12.5 1.0")
    == "held: the comment on line 1 speaks of hours, but plain decimals are usually degrees"
  expect shown("# RA is not in hours\nA 187.5 1.0") == "2 A 12:30:00.000 +01:00:00.00"
  expect shown("# RA is not in hours\nA 12:30:00 +1:00:00") == either
  expect shown("# RA in degrees was converted to hours\nA 12:30:00 +1:00:00") == either
}

test "a sexagesimal list is read exactly, or held if nothing shows its unit" (
  samples: List<Sample>,
  marks: Marks,
  gap: Gap,
  unit: Unit,
  has_magnitudes: Bool,
) {
  if samples.is_empty() { return }
  var text = "", expected = List<Target>(), is_clear = marks is :letters | :symbols
  for at, sample in samples {
    ra = sample.spelled_ra(marks, unit)
    dec = spelled(sample.dec, marks)
    if unit == :degrees and ra.ticks > 24 * sky.degree { is_clear = true }
    text.add("{sample.name.text}{gap.text}{ra.text}{gap.text}{sample.signed(dec.text)}")
    text.add(if has_magnitudes { "{gap.text}12.5\n" } else { "\n" })
    expected.push(sample.target(at + 1, ra, dec))
  }

  if not is_clear { expect shown(text) == either }
  clarified: Unit? = if is_clear { none } else { unit }
  expect read(text, clarified) is :accepted(targets, _) and targets == expected
}

test "a decimal list is read exactly" (samples: List<Sample>, gap: Gap, has_magnitudes: Bool) {
  if samples.is_empty() { return }
  var text = "", expected = List<Target>()
  for at, sample in samples {
    (ra, dec) = (decimal_of(sample.ra), decimal_of(sample.dec))
    text.add("{sample.name.text}{gap.text}{ra.text}{gap.text}{sample.signed(dec.text)}")
    text.add(if has_magnitudes { "{gap.text}12.5\n" } else { "\n" })
    expected.push(sample.target(at + 1, ra, dec))
  }

  expect read(text) is :accepted(targets, _) and targets == expected
}

test "a list with a header is read exactly, in any order of columns and by the header's unit" (
  samples: List<Sample>,
  layout: Layout,
  marks: Marks?,
  unit: Unit,
) {
  if samples.is_empty() { return }
  var text = layout.header(unit), expected = List<Target>()
  var is_clear = layout.states_unit or marks is some(:letters | :symbols)
  for at, sample in samples {
    ra = sample.spelled_ra(marks, unit)
    dec = spelled(sample.dec, marks)
    if unit == :degrees and ra.ticks > 24 * sky.degree { is_clear = true }
    text.add(layout.line([sample.name.text, ra.text, sample.signed(dec.text), "12.5", "2 x 30.0"]))
    expected.push(sample.target(at + 2, ra, dec))
  }

  // The title of a radius is also a word for radians.
  largest = expected.map(target => target.position.ra).max() else panic("there's a sample")
  could_be_radians = largest <= 63 * sky.degree / 10 * unit.ticks_per_second
  if marks is none and could_be_radians and layout.extra is :radius | :sized {
    speaker = if layout.is_comment { "comment" } else { "header" }
    expect shown(text).contains("line 1: the {speaker} speaks of radians")
    if unit == :degrees {
      expect read(text, unit) is :accepted(targets, _) and targets == expected
    }

    return
  }

  expect read(text, unit) is :accepted(targets, _) and targets == expected
  if marks is none and unit == :hours {
    // With no header's unit these pass for degrees, as plain decimals do.
    if layout.states_unit {
      expect shown(text)
        == "held: the header on line 1 says hours, but plain decimals are usually degrees"
    }
  } else if marks is none or is_clear {
    expect read(text) is :accepted(targets, _) and targets == expected
  } else {
    expect shown(text) == either
  }
}

test "no wording of hours leaves a list in degrees, unless a row or the committee shows that" {
  opening = each("", "Coordinates: ", "All ", "Units of ", "Note that ")
  subject = each("RA", "RAs", "R.A.", "right ascension", "RA/Dec", "RA (not in degrees)")
  wording = each(" is in hours", ": decimal hrs", " given as hour angle", " [h]", " = Hours/deg")
  comment = "# {opening}{subject}{wording}"
  for above in ["{comment}\n", "Name RA Dec {comment}\n", "# RA in degrees\n{comment}\n"] {
    for row in ["A 12.5 1.0", "A 12:30:00 +1:00:00"] {
      text = shown(above + row)
      expect text.starts_with("held") or text.ends_with("A 12:30:00.000 +01:00:00.00")
      expect shown(above + row, :degrees).ends_with("A 00:50:00.000 +01:00:00.00")
    }
  }
}

test "no line of units leaves a list in degrees, unless a row or the committee shows that" {
  form = each("(@) (%)", "[@]\t[%]", "Units: @, %.", "@/%", "-,@,%,mag", "2000.0 @—%", "@.%")
  above = each("name RA Dec\n# ", "name,ra_deg,dec\n#", "\nname RA Dec # ")
  for hours in ["h", "ʰ", "hr", "Hrs", "hour", "HOURS", "hourangle"] {
    for degrees in ["d", "°", "º", "deg", "Degs", "degree", "DEGREES"] {
      top = above + form.replace("@", hours).replace("%", degrees)
      for row in ["A 12.5 1.0", "A 12:30:00 +1:00:00"] {
        text = shown("{top}\n{row}")
        if row.contains(":") and not above.contains("ra_deg") {
          expect text == either
        } else {
          expect text.starts_with("held") and text.contains("the comment on line 2 speaks of hours")
        }

        expect shown("{top}\n{row}", :hours) == "3 A 12:30:00.000 +01:00:00.00"
        expect shown("{top}\n{row}", :degrees) == "3 A 00:50:00.000 +01:00:00.00"
      }

      expect shown("{top}\nA 187.5 1.0") == "3 A 12:30:00.000 +01:00:00.00"
    }
  }
}

test "other hours and degrees aren't a line of units" {
  comment = each(
    "# (deg) (deg) (h)",
    "# 2 hours at 30 degrees",
    "# H.D. numbers",
    "# name RA Dec H d",
    "# name RA(deg) Dec time(h) deg_polarized",
  )

  expect shown("{comment}\nA 15.000 1.000 7.5 2.5") == "2 A 01:00:00.000 +01:00:00.00"
  expect shown("Field #3,15.0,1.0,h,deg") == "1 Field #3 01:00:00.000 +01:00:00.00"
}

test "a line of units may be in capitals, or follow a row with any spacing" {
  list = each("# (H) (DEG)\nA 12.5 1.0", "A\t12.5\t1.0\t# h, deg", "A 12.5 1.0 #h deg")
  expect shown(list).starts_with("held: the comment on line 1 speaks of hours")
}

test "a comment about radians holds a list just if its plain decimals could be in them" (
  column: List<Ra>,
  clarified: Unit?,
  place: u8,
) {
  if column.is_empty() { return }
  at = Int(place) % (column.size + 1)
  var lines = column.map(ra => "A {ra.text} +0.5")
  lines.insert(at, "# in @")
  (with_comment, without) = (lines.join("\n").replace("@", "radians"), lines.join("\n"))

  plain = column.filter(ra => ra.is_plain)
  if not plain.is_empty() and plain.all(ra => ra.fits_radians) and clarified != :degrees {
    expect shown(with_comment, clarified).contains("line {at + 1}: the comment speaks of radians")
  } else {
    expect read(with_comment, clarified) == read(without, clarified)
  }
}

test "no spelling of radians in a comment is passed over" {
  word = each("rad", "Rad", "RAD", "radian", "radians", "Radians")
  comment = each("@", "RA(@)", "ra_@ dec_@", "Units: @.", "ra.@", "“@”").replace("@", word)
  list = each("# @\nA 1 0", "A 1.5 0.5 # @", "A\t1.5\t0.5\t#@").replace("@", comment)
  expect shown(list).starts_with("held: line 1: the comment speaks of radians")
}

test "other words and names aren't a comment about radians" {
  comment = each("radius", "radio", "gradians", "mrad", "name RAd DEd", "radián")
  expect shown("# {comment}\nA 1.5 0.5") == "2 A 00:06:00.000 +00:30:00.00"
  name = each("rad", "Field #3 rad", "Field#rad", "\"Field # rad\"")
  expect shown("{name} 1.5 0.5").ends_with("00:06:00.000 +00:30:00.00")
}

test "a raised h in a title means what h does" {
  title = each("RA (@)", "RA@", "RA [@ ᵐ ˢ]", "RA (@ or °)", "RA in @")
  for header in ["name,%,dec", "# name % dec", "# %", "name ra dec # %"] {
    for row in ["A,12.5,1.0", "A,12:30:00,+1:00:00", "A,187.5,1.0"] {
      list = "{header.replace("%", title)}\n{row}"
      expect shown(list.replace("@", "ʰ")) == shown(list.replace("@", "h"))
    }
  }
}

test "no line vanishes, whatever is on it" (pieces: List<Piece>, has_header: Bool) {
  header = if has_header { "name,ra,dec" } else { "" }
  line = "Y" + pieces.map(piece => piece.text).join("")
  match read("{header}\nA,30.5,1.5\n{line}") {
    :accepted(targets, _) => expect targets.map(target => target.line) == [2, 3]
    :held(reasons) => expect not reasons.is_empty()
  }
}

test "a row with marks before its points is read or held as it is with them after the digits" {
  // Each angle is in three pieces: all before the point, its last mark, and the rest.
  ra = each(
    ("83", "°", ".6331"),
    ("5", "h", ".5755"),
    ("05h34", "m", ".5"),
    ("05h 34m 31", "s", ".9"),
    ("05:34:31", "s", ".9"),
    ("83.6", "°", ".331"),
  )

  dec = each(
    ("-0", "d", ".2992"),
    ("22", " deg", ".0145"),
    ("+22°00", "′", ".87"),
    ("+22° 00′ 52", "\u{2033}", ".2"),
    ("+22D00M52", "S", ".2"),
    ("+22:00 52", "\u{2033}", ".2"),
    ("+22°00′ 52", "\u{02ee}", ".2"),
    ("+22 00 52", "\u{2033}", ".2"),
  )

  for form in ["A @ %", "A,@,%,3.4", "@\t%\tA", "name,dec,ra\nA,%,@", "A @ % B1950", "l b\n@ %"] {
    typeset = form.replace("@", ra.0 + ra.1 + ra.2).replace("%", dec.0 + dec.1 + dec.2)
    usual = form.replace("@", ra.0 + ra.2 + ra.1).replace("%", dec.0 + dec.2 + dec.1)
    expect shown(typeset) == shown(usual)
  }
}

const from_b1950 = "Crab 05:34:31.944 +22:00:51.67"

test "a B1950 list has its unit inferred as any other does" {
  expect shown("Crab 05h31m31.4s +21d58m54s", chosen: :b1950) == "1 {from_b1950}"
  expect shown("Crab 05:31:31.4 +21:58:54", chosen: :b1950) == either
  expect shown("Crab 05:31:31.4 +21:58:54", :hours, :b1950) == "1 {from_b1950}"
  expect frames_in("Crab 05h31m31.4s +21d58m54s", :b1950) == "B1950"
}

test "a converted declination has its own sign" {
  expect shown("A 23h57m26s -00d10m00s", chosen: :b1950) == "1 A 23:59:59.765 +00:06:42.27"
  expect shown("A 12h00m00s +00d10m00s", chosen: :b1950).contains(" -00:06:42.")
}

test "a galactic row is in degrees, whatever else says hours" {
  above = each("", "# RA in hours", "# RA is in hours", "# (h) (deg)", "name,RA (h),dec")
  row = each("A,15.05,-0.67", "A,15:03:00,-00:40:12", "A,15d03m,-0d40m12s")
  expect shown("{above}\n{row}", each(none, Unit.hours), :galactic)
    == "2 A 18:20:25.063 -16:10:33.81"
}

test "a galactic row is refused if it's marked as hours, or out of range" {
  expect shown("A {each("12h18m14s", "12.3h", "360.5")} -5.78", each(none, Unit.degrees), :galactic)
    == "held: line 1: a galactic longitude has to be in degrees, from 0 to 360"
}

test "a comment about radians holds galactic rows that could be in them" {
  expect frames_in("# radians\nA 3.22 -0.10", :galactic).contains("speaks of radians")
  expect frames_in("# radians\nA 184.56 -5.78", :galactic) == "galactic"
}

test "a row's cell gives its frame, in any layout and whatever the option" (
  layout: Layout,
  word: Word,
  chosen: Frame?,
) {
  for title in ["equinox", "Frame"] {
    header = layout.header(:degrees).replace("remark", title)
    for cell in word.spellings() {
      row = layout.line(["A", "150.0", "-0.5", "1950", cell])
      is_contradicted = layout.titles == :catalog and word.frame != :j2000
      expect frames_in(header + row, chosen)
        == if is_contradicted {
          "held: line 2: it's given two different frames"
        } else {
          word.frame.label
        }
    }
  }
}

test "an empty cell says nothing, and any other makes its row unreadable" {
  chosen = each(none, Frame.j2000, Frame.b1950)
  header = "name,ra,dec,equinox,frame\nA,15.0,1.0"
  expect frames_in(header + each("", ",", ",,", ", ,\"\""), chosen) == (chosen else :j2000).label
  expect frames_in(header + ",1950,FK4", chosen) == "B1950"
  expect frames_in(header + ",1950,FK5", chosen) == "held: line 2: it's given two different frames"
  for cell in ["1975", "J1950", "B2000", "2000.5", "FK4.0", "ecliptic", "-", "B1950 or so"] {
    expect frames_in("{header},{cell}", chosen)
      == "held: line 2: its equinox or frame has to be J2000, B1950 or galactic"
  }
}

test "a galactic row is no clue to the unit of the others" {
  top =
    "name,ra,dec,frame\nG,{each("184:33:27", "184d33m27s", "10:00:00", "184.5")},-5.7,galactic\n"
  expect shown(top + "A,05:34:31.9,+22:00:52,FK5") == either
  expect frames_in(top + "A,05h34m31.9s,+22:00:52,FK5\nB,1:00:00,+1:00:00,FK4")
    == "galactic J2000 B1950"
  expect shown(top + "A,5.5,22.0,FK5", :hours).ends_with("3 A 05:30:00.000 +22:00:00.00")
  expect shown(top + "A,1.46,0.38,FK5 # radians").contains("speaks of radians")
  expect shown(top + "A,5.5,22.0,FK5 # RA is in hours").contains("speaks of hours")
}

test "a row with no frame is held among converted ones, until an option gives it one" (
  column: List<Frame?>,
  chosen: Frame?,
) {
  if column.is_empty() { return }
  text = "name,ra,dec,frame" + column.map(frame => "\nA,15.0,1.0,{frame?.label else ""}").join("")
  if chosen is none
      and column.find(none) is some(bare)
      and column.find_where(frame => frame is some(:b1950 | :galactic)) is some(other) {
    expect shown(text).starts_with("held: line {other + 2}: it's ")
    expect shown(text).ends_with(", but line {bare + 2} gives no frame")
  } else {
    expect frames_in(text, chosen)
      == column.map(frame => (frame else chosen else :j2000).label).join(" ")
  }
}

test "a comment about another frame holds a row that has none, wherever it is" {
  (form, blamed) = each(
    ("# Equinox @\nA 15.0 1.0", 1),
    ("A 15.0 1.0\n#@", 2),
    ("A 15.0 1.0 # @", 1),
    ("A\t15.0\t1.0\t3.4\t# in @", 1),
    ("name,ra,dec # @\nA,15.0,1.0", 1),
    ("# name,ra,dec,mag # @\nA,15.0,1.0,3.4", 1),
    ("name,ra,dec\n# RA and Dec are @\nA,15.0,1.0", 2),
    ("# RA and Dec in @\nA 15.0 1.0", 1),
    ("# RA Dec mag (@)\nA 15.000 1.000 3.4", 1),
  )

  for word in ["B1950", "b1950.0", "1950", "1950.0", "fk4", "Galactic coordinates"] {
    expect_doubt(form.replace("@", word), blamed)
  }
}

test "a comment doesn't hold rows that have a frame, and a header's other titles are no comment" {
  expect frames_in("# from B1950\nname,ra,dec,equinox\nA,15.0,1.0,2000") == "J2000"
  expect frames_in("# name,ra,dec,B1950 name\nA,15.0,1.0,0057+007") == "J2000"
}

test "a row's own word for B1950 holds it, if that isn't its frame" {
  for word in Word.all {
    for cell in word.spellings() {
      (in_epoch, in_note) =
        ("name,ra,dec,Epoch\nA,15.0,1.0,{cell}", "name,ra,dec,note\nA,15.0,1.0,{cell}")
      if word.frame == :b1950 {
        expect_doubt(in_epoch, 2)
      } else {
        expect frames_in(in_epoch) == "J2000"
      }

      if word is :b1950 | :b1950_0 | :fk4 {
        expect_doubt(in_note, 2)
        expect_doubt("A 15.0 1.0 3.4 {cell}", 1)
      } else {
        expect frames_in(in_note) == "J2000"
      }
    }
  }

  expect frames_in("name,ra,dec,epoch,equinox\nB1950,15.0,1.0,1950,2000") == "J2000"
}

test "without a header's columns, the word after the position is its frame, unless it's a bare year" (
  sample: Sample,
  marks: Marks?,
  gap: Gap,
  has_magnitude: Bool,
) {
  (ra, dec) = (spelled(sample.ra, marks), spelled(sample.dec, marks))
  target = sample.target(1, ra, dec)
  for word in Word.all {
    for spelling in word.spellings() {
      row = [sample.name.text, ra.text, sample.signed(dec.text), spelling].join(gap.text)
        + if has_magnitude { "{gap.text}12.5" } else { "" }
      written_in = if word is :year_1950 | :year_2000 { Frame.galactic } else { word.frame }
      expect read(row, :degrees, :galactic) is :accepted(targets, _)
        and targets == [
          Target { ..target, position: frames.to_j2000(target.position, written_in), written_in },
        ]
    }
  }
}

test frames_in {
  "A 15.0 1.0 2000"                            => "J2000"
  "A 15.0 1.0 3.4 1950.0"                      => "J2000"
  "A,15.0,1.0,,1950.0"                         => "J2000"
  "A 15.0 1.0 (B1950) bright"                  => "B1950"
  "A\t15.0\t1.0\t\t1950.0"                     => "B1950"
  "A 15.0 1.0 \"galactic\""                    => "galactic"
  "A,15.0,1.0,galactic,bright"                 => "galactic"
  "A 15.0 1.0 galactic coordinates"            => "galactic"
  "# name ra dec\nA 15.0 1.0 1950.0"           => "B1950"
  "# RA and Dec by equinox\nA 15.0 1.0 1950.0" => "B1950"
  "Name RA Dec Notes\nA 15.0 1.0 FK4"          => "B1950"
}

test "a word after the position that may be something else only casts doubt" {
  expect_doubt(
    each(
      "\nA 15.0 1.0 1950",
      "\n266.4168,-29.0078,Galactic Center",
      "Name RA Dec Exptime\nA 15.0 1.0 1950.0",
      "Name RA Dec Type\nA 15.0 1.0 galactic",
      "Name RA Dec Epoch\nA 15.0 1.0 1950.0",
      "Name RA Dec Epoch\nA 15.0 1.0 B1950",
      "Epoch RA Dec\n1950 15.0 1.0",
      "Name RA Dec Notes Epoch\nA 15.0 1.0 red giant 1950",
      "Name RA Dec V mag Equinox\nA 15.0 1.0 3.4 1950",
      "name\tra\tdec\t\tequinox\nA\t15.0\t1.0\t1950\t",
    ),
    2,
  )
}

test "a row that isn't read by columns still has its cell under equinox" {
  form = each(
    "Name RA Dec Equinox\nA 15.0 1.0 @",
    "# Name RA Dec Mag (V) Frame Notes\nA 15.0 1.0 3.4 @ red giant",
    "Equinox RA Dec\n@ 15d00m +1d00m",
    "Name\tRA\tDec\tEquinox\nA 15.0 1.0 @",
    "# name,ra,dec,z,equinox,mag\nA,15.0,1.0,,@",
    "name,RAd,RAm,RAs,DEd,DEm,DEs,note,equinox\nA,15,00,00,+01,00,00,red giant,@",
    "Name RAd RAm RAs DEd DEm DEs Equinox\nA 15 00 00 +01 00 00 @",
  )

  for word in Word.all {
    expect frames_in(form.replace("@", word.text)) == word.frame.label
  }

  expect frames_in(form.replace("@", "1975"), :j2000).starts_with("held: line 2: its equinox")
}

test "a note on the equinox isn't a column for it" {
  note = each("equinox J2000", "(equinox 2000)", "(ICRS frame)")
  expect frames_in("# Name RA Dec {note}\nA 15.000 1.000 3.4") == "J2000"
}

test "titles for B1950 that aren't surely the row's own cast doubt" {
  (list, blamed) = each(
    ("# RA1950 DE1950\nname,ra,dec\nA,15.0,1.0", 1),
    ("name,ra,dec\n# RA Dec B1950\nA,15.0,1.0", 3),
    ("# RA1950 and DE1950\nA 15.0 1.0", 1),
    ("# RA1950 DE1950 time in s\n# RA in degrees\nA 15.0 1.0 30", 1),
    ("# B1950 RA Dec\nA 15.0 1.0", 1),
  )

  expect_doubt(list, blamed)
}

test "a J2000 row isn't refused for a remark or a gap before its equinox" {
  row = each("3.4 red giant 2000", "3.4 red giant ICRS", "J2000", "3.4 2000.0")
  top = "Name RA Dec Mag Type Equinox\nA 15.000 1.000"
  expect frames_in("{top} {row}", each(none, Frame.b1950)) == "J2000"
  expect frames_in("{top} 3.4 red giant {each("1950", "1975")}").starts_with("held: line 2: ")
}

// What a header may say besides the titles of its position.
table Wording | text: Str {
  nothing     | "mag"
  both_units  | "(hours/degrees)"
  short_units | "[h deg]"
  in_words    | "(decimal hours and degrees)"
  exposure    | "time (h)"
  duration    | "(2 hours each)"
  radians     | "(radians)"
  radius      | "rad"
  equinox     | "(equinox B1950)"
  old_name    | "FK4 name"
  galactic    | "(galactic coordinates)"
  commented   | "# hours"
}

table Heading | text: Str {
  plain       | "Name|RA|Dec|@"
  in_degrees  | "Name|RA (deg)|Dec|@"
  in_j2000    | "Name|RA2000|DE2000|@"
  numbered    | "ID|RA|Dec|@"
  words_first | "@|RA|Dec|z"
}

test "a header's words hold the same lists with or without a #, and the same things release them" (
  heading: Heading,
  gap: Gap,
  first: Ra,
  is_sexagesimal: Bool,
  clarified: Unit?,
  chosen: Frame?,
) {
  second = if is_sexagesimal { "5:30:00|+0:30:00" } else { "5.500|+0.500" }
  for wording in Wording.all {
    // With only spaces, words before the position's titles would be columns.
    if heading == :words_first and (gap is :space | :wide or wording == :commented) { continue }
    header = heading.text.replace("@", wording.text)
    for rows in ["B|{second}|7", "A|{first.text}|+0.500|7\nB|{second}|7"] {
      list = "{header}\n{rows}".replace("|", gap.text)
      expect targets_of(list, clarified, chosen) == targets_of("# {list}", clarified, chosen)
    }
  }
}

test "a header's words are heard from any line, and don't drown out its comment" {
  expect shown("A 5.5 1.0\nname RA Dec [h deg]\nB 6.5 1.0\nname RA Dec [h deg]")
    .starts_with("held: the header on line 2 speaks of hours")
  expect shown("name RA(deg) Dec # RA in hours\nA 5.5 1.0")
    .starts_with("held: the comment on line 1 speaks of hours")
  expect shown("name RA Dec [h deg]\nA 5:30:00 +1:00:00\nname RA(deg) Dec\nB 6:30:00 +1:00:00")
    == "{either}, since the header on line 1 speaks of hours"
}

test "a row's words aren't a header's" {
  expect shown("A 1.5 0.5 {each("RA in hours", "(h) (deg)", "radians", "in galactic coordinates")}")
    == "1 A 00:06:00.000 +00:30:00.00"
}
