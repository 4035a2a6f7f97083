import ./outcomes { either, shown }
import ./samples { Gap, Layout, Marks, Piece, Sample, decimal_of, spelled }
import ./sky

// Hours or degrees

test "the last row decides how the first is read" {
  first = "A 15:00:00 -00:30:00\n"
  expect shown(first) == either
  expect shown(first + "B 1h30m +1d")
    == "1 A 15:00:00.000 -00:30:00.00 / 2 B 01:30:00.000 +01:00:00.00"
  expect shown(first + "B 30:00:00 +1:00:00")
    == "1 A 01:00:00.000 -00:30:00.00 / 2 B 02:00:00.000 +01:00:00.00"
}

test "a clarification settles a list, if its rows fit" {
  expect shown("A 15:00:00 +1:00:00", :hours) == "1 A 15:00:00.000 +01:00:00.00"
  expect shown("A 15:00:00 +1:00:00", :degrees) == "1 A 01:00:00.000 +01:00:00.00"
  expect shown("A 25:00:00 +1:00:00", :hours)
    == "held: line 1: the right ascension isn't from 0 to 24 hours"
}

test "a header or a comment can give the unit" {
  row = "\nA 15:00:00 +1:00:00"
  expect shown(each("Name RA(hms) Dec", "# RA in hours") + row) == "2 A 15:00:00.000 +01:00:00.00"
  expect shown("# name ra_deg dec_deg" + row) == "2 A 01:00:00.000 +01:00:00.00"
  expect shown("Name RA Dec" + row) == either
  expect shown("# RA in hours\n# RA in degrees" + row)
    == "held: the header on line 1 says hours, but the header on line 2 says degrees"
}

test "a header over both notations isn't taken to be about just the sexagesimal rows" {
  expect shown("name,RA (hours),dec\nA,12:30:00,+1:00:00\nB,12.5,1.0")
    == "held: the header on line 1 says hours, but plain decimals are usually degrees;"
      + " end each with h or d"
  expect shown("name,ra_deg,dec\nA,187.5,1.0\n{each("", "name,ra,dec\n")}B,12:30:00,+1:00:00")
    == either
}

test "a raised h in a title means what h does" {
  title = each("RA (@)", "RA@", "RA [@ ᵐ ˢ]", "RA (@ or °)", "RA in @")
  for header in ["name,%,dec", "# name % dec", "# %", "name ra dec # %"] {
    for row in ["A,12.5,1.0", "A,12:30:00,+1:00:00", "A,187.5,1.0"] {
      list = "{header.replace("%", title)}\n{row}"
      expect shown(list.replace("@", "ʰ")) == shown(list.replace("@", "h"))
    }
  }
}

// Lists that are held

test "one bad row holds the list, and every mistake is reported" {
  expect shown(
    "A 1h00m60s +1d\nB 30.5 +90.1\nC TBD\nD 360.1 +1\nE 25h00m +1d\nF 1h00m +1d60m\nG 1h00m +1d"
  )
    == "held: line 1: minutes and seconds have to be below 60"
      + " / line 2: the declination isn't from -90 to +90 degrees"
      + " / line 3: there's no readable position (begin a comment with #, and quote an odd name)"
      + " / line 4: the right ascension isn't from 0 to 360 degrees"
      + " / line 5: the right ascension isn't from 0 to 24 hours"
      + " / line 6: minutes and seconds have to be below 60"
}

test "a list that needs clarifying has its mistakes reported too" {
  expect shown("A 1:00:00 +91:00:00")
    == "{either} / line 1: the declination isn't from -90 to +90 degrees"
}

test "an empty or a binary file is held" {
  expect shown(each("", "# later\n")) == "held: it has no targets"
  expect read([0xff, 0xfe]) == :held(["it isn't UTF-8 text"])
}

test "no line vanishes, whatever is on it" (pieces: List<Piece>, has_header: Bool) {
  header = if has_header { "name,ra,dec" } else { "" }
  line = "Y" + pieces.map(piece => piece.text).join("")
  match read("{header}\nA,30.5,1.5\n{line}") {
    :accepted(targets, _) => expect targets.map(target => target.line) == [2, 3]
    :held(reasons) => expect not reasons.is_empty()
  }
}

// Valid lists read back exactly

test "a sexagesimal list is read exactly, or held if nothing shows its unit" (
  samples: List<Sample>,
  marks: Marks,
  gap: Gap,
  unit: Unit,
  has_magnitudes: Bool,
) {
  if samples.is_empty() { return }
  var text = "", expected = List<Target>(), is_clear = marks is :letters | :symbols
  for at, sample in samples {
    ra = sample.spelled_ra(marks, unit)
    dec = spelled(sample.dec, marks)
    if unit == :degrees and ra.ticks > 24 * sky.degree { is_clear = true }
    text.add("{sample.name.text}{gap.text}{ra.text}{gap.text}{sample.signed(dec.text)}")
    text.add(if has_magnitudes { "{gap.text}12.5\n" } else { "\n" })
    expected.push(sample.target(at + 1, ra, dec))
  }

  if not is_clear { expect shown(text) == either }
  clarified: Unit? = if is_clear { none } else { unit }
  expect read(text, clarified) is :accepted(targets, _) and targets == expected
}

test "a decimal list is read exactly" (samples: List<Sample>, gap: Gap, has_magnitudes: Bool) {
  if samples.is_empty() { return }
  var text = "", expected = List<Target>()
  for at, sample in samples {
    (ra, dec) = (decimal_of(sample.ra), decimal_of(sample.dec))
    text.add("{sample.name.text}{gap.text}{ra.text}{gap.text}{sample.signed(dec.text)}")
    text.add(if has_magnitudes { "{gap.text}12.5\n" } else { "\n" })
    expected.push(sample.target(at + 1, ra, dec))
  }

  expect read(text) is :accepted(targets, _) and targets == expected
}

test "a list with a header is read exactly, in any order of columns and by the header's unit" (
  samples: List<Sample>,
  layout: Layout,
  marks: Marks?,
  unit: Unit,
) {
  if samples.is_empty() { return }
  var text = layout.header(unit), expected = List<Target>()
  var is_clear = layout.states_unit or marks is some(:letters | :symbols)
  for at, sample in samples {
    ra = sample.spelled_ra(marks, unit)
    dec = spelled(sample.dec, marks)
    if unit == :degrees and ra.ticks > 24 * sky.degree { is_clear = true }
    text.add(layout.line([sample.name.text, ra.text, sample.signed(dec.text), "12.5", "2 x 30.0"]))
    expected.push(sample.target(at + 2, ra, dec))
  }

  // The title of a radius is also a word for radians.
  largest = expected.map(target => target.position.ra).max() else panic("there's a sample")
  could_be_radians = largest <= 63 * sky.degree / 10 * unit.ticks_per_second
  if marks is none and could_be_radians and layout.extra is :radius | :sized {
    speaker = if layout.is_comment { "comment" } else { "header" }
    expect shown(text).contains("line 1: the {speaker} speaks of radians")
    if unit == :degrees {
      expect read(text, unit) is :accepted(targets, _) and targets == expected
    }

    return
  }

  expect read(text, unit) is :accepted(targets, _) and targets == expected
  if marks is none and unit == :hours {
    // With no header's unit these pass for degrees, as plain decimals do.
    if layout.states_unit {
      expect shown(text)
        == "held: the header on line 1 says hours, but plain decimals are usually degrees"
    }
  } else if marks is none or is_clear {
    expect read(text) is :accepted(targets, _) and targets == expected
  } else {
    expect shown(text) == either
  }
}

test "a row with marks before its points is read or held as it is with them after the digits" {
  // Each angle is in three pieces: all before the point, its last mark, and the rest.
  ra = each(
    ("83", "°", ".6331"),
    ("5", "h", ".5755"),
    ("05h34", "m", ".5"),
    ("05h 34m 31", "s", ".9"),
    ("05:34:31", "s", ".9"),
    ("83.6", "°", ".331"),
  )

  dec = each(
    ("-0", "d", ".2992"),
    ("22", " deg", ".0145"),
    ("+22°00", "′", ".87"),
    ("+22° 00′ 52", "\u{2033}", ".2"),
    ("+22D00M52", "S", ".2"),
    ("+22:00 52", "\u{2033}", ".2"),
    ("+22°00′ 52", "\u{02ee}", ".2"),
    ("+22 00 52", "\u{2033}", ".2"),
  )

  for form in ["A @ %", "A,@,%,3.4", "@\t%\tA", "name,dec,ra\nA,%,@", "A @ % B1950", "l b\n@ %"] {
    typeset = form.replace("@", ra.0 + ra.1 + ra.2).replace("%", dec.0 + dec.1 + dec.2)
    usual = form.replace("@", ra.0 + ra.2 + ra.1).replace("%", dec.0 + dec.2 + dec.1)
    expect shown(typeset) == shown(usual)
  }
}
