import ./lists
import ./outcomes { either, frames_in, shown }
import ./positions { Target }
import ./samples { Layout, Marks, Sample, Word, spelled }

fn unit(comment: Str) -> Unit? { (try read(comment, is_comment: true)).unit() }

test unit {
  "RA in hours"           => :hours
  "name, ra_deg, dec_deg" => :degrees
  "Name RA Dec (deg)"     => none
}

fn flaw(header: Str) -> Flaw? { read(header, is_comment: false)?.flaw }

test flaw {
  "name,ra,dec"                                 => none
  "name,ra,dec,name,ra,dec"                     => :abreast
  "name,ra (min),dec,name,ra,dec"               => :sixtieths
  "name,RA1950 (min),DE2000,name,RA1950,DE2000" => :two_frames
}

// Which titles are the position's

test "a column of offsets or radii isn't taken for the position" {
  expect shown("name,ΔRA,ΔDec,ra,dec\nA,1.5,2.5,187.5,-0.5") == "2 A 12:30:00.000 -00:30:00.00"
  expect shown("name,rad,mag,ra,dec\nA,1.5,2.5,187.5,-0.5") == "2 A 12:30:00.000 -00:30:00.00"
  expect shown("# rad = search radius\nA 12:30:00 +1:00:00") == either
}

test "a header isn't passed over for the title of another column" {
  expect shown("{each("# ", "")}name,dec,ra,2MASS\nA,30.0,15.0,x")
    == "2 A 01:00:00.000 +30:00:00.00"
  expect shown("# Name z RA in deg Dec in deg\nA 0.123 15.0 0.5")
    .starts_with("held: line 2: the header's columns can't be matched")
}

// Two targets side by side

test "a header that's given twice on a line holds its list, in any layout" (
  left: Layout,
  right_ranks: [u8; 5],
) {
  right = Layout { ..left, ranks: right_ranks, is_comment: false }
  beside = left.separator.text
  header = left.header(:degrees).trim_end() + beside + right.header(:degrees)
  cells: List<Text> = ["A", "15.0", "1.0", "12.5", "bright"]
  row = left.line(cells).trim_end() + beside + right.line(cells)
  expect shown(header + row).starts_with("held: line 1: the header has two targets side by side")
}

test "a table is set abreast just if it repeats both the angles and the name's title" {
  gap = each(" ", ",", "\t")
  opening = each("", "# ")
  row = "\nA_15.000_1.000_B_30.000_2.000"
  for titles in ["Name_RA_Dec_NAME_RA_Dec", "Target Name_RA_Dec_Target Name_RA (deg)_Dec"] {
    expect shown("{opening}{titles}{row}".replace("_", gap))
      .starts_with("held: line 1: the header has two targets side by side")
  }

  for titles in [
    "Target_RA_Dec_Star_RA_Dec",
    "Target Name_RA_Dec_Star Name_RA_Dec",
    "name_ra_dec_name_x_y",
  ] {
    expect shown("{opening}{titles}{row}".replace("_", gap)) == "2 A 01:00:00.000 +01:00:00.00"
  }
}

test "split angles and a sentence aren't two pairs" {
  list = each(
    "name,RAd,RAm,RAs,DEd,DEm,DEs,name\nA,15,00,00,+01,00,00,B",
    "# The star RA and Dec are from Gaia, as are the guide star RA and Dec\nA 15.0 1.0",
    "# Star RA and Dec from Gaia and guide star RA and Dec from Tycho\nA 15.0 1.0",
  )

  expect shown(list) == "2 A 01:00:00.000 +01:00:00.00"
}

// Right ascensions in minutes or seconds

test "no row is read below a right ascension in minutes or seconds" {
  form = each("RA (@)", "RA[@]", "R.A. J2000 (@)", "Right Ascension (@)")
  gap = each(",", "\t", " ")
  for unit in [
    "m",
    "min",
    "MINS",
    "minutes",
    "arcmin",
    "ᵐ",
    "'",
    "′",
    "s",
    "sec",
    "seconds",
    "arcsec",
    "ˢ",
    "\"",
    "\u{2033}",
    "mm:ss",
    "m s",
  ] {
    for opening in ["", "# "] {
      for dec in ["Dec", "Dec({unit})"] {
        header = ["{opening}name", form.replace("@", unit), dec].join(gap)
        row = ["A", "334.53", "22.0145"].join(gap)
        expect shown("{header}\n{row}", :degrees).starts_with("held: line ")
      }
    }
  }
}

test "minutes are noticed however they're joined to the title, and in the first of two forms" {
  header =
    each("ra_min,dec", "ra_s,dec", "RAm,dec", "RAsec,dec", "RA in min,dec", "RA (s),dec,ra,dec")
  expect shown("{each("", "# ")}{header}\n334.53,22.0145")
    .starts_with("held: line 1: the right ascension's only unit is minutes or seconds")
}

test "a plural, quotes or a larger unit don't put a title in minutes or seconds" {
  title = each(
    "RAs",
    "RA's",
    "R.A.s",
    "Right Ascensions",
    "'RA'",
    "\"RA (J2000)\"",
    "RA (ICRS)",
    "RA (sexagesimal)",
    "RA (d m s)",
    "RA (° ′ \u{2033})",
    "RA (º ′ \u{2033})",
  )

  gap = each(",", " ")
  expect shown("name{gap}{title}{gap}dec\nA{gap}30:00:00{gap}+1:00:00")
    == "2 A 02:00:00.000 +01:00:00.00"
}

test "minutes in a later column or a sentence don't hold a list" {
  list = each(
    "name,ra,dec,RA (min),Dec (min)\nA,15.0,1.0,60.0,60.0",
    "name,RA (arcsec),Dec (arcsec),ra,dec\nA,2.5,2.5,15.0,1.0",
    "# The RA min and Dec min are those of the mosaic\nA 15.0 1.0",
  )

  expect shown(list) == "2 A 01:00:00.000 +01:00:00.00"
}

// Titles that give a frame

test "a word in either title gives the frame of both, after the row's cell and the option" (
  layout: Layout,
  in_ra: Word?,
  in_dec: Word?,
  cell: Word?,
  chosen: Frame?,
) {
  if in_ra == :galactic or in_dec == :galactic { return }
  titled = in_ra?.frame else in_dec?.frame
  for form in [" (@)", "@", "_@ [deg]"] {
    ra = "RA" + (in_ra.map(word => form.replace("@", word.text)) else "")
    dec = "Dec" + (in_dec.map(word => form.replace("@", word.text.lower_ascii())) else "")
    header =
      (if layout.is_comment { "# " } else { "" }) + layout.line(["name", ra, dec, "equinox", "z"])
    answer =
      frames_in(header + layout.line(["A", "150.0", "-0.5", cell?.text else "", "1"]), chosen)
    if in_dec is some(word) and word.frame != titled {
      expect answer.starts_with("held: line 1: the titles of the two angles don't agree")
    } else if cell is some(word) and titled is not none and word.frame != titled {
      expect answer == "held: line 2: it's given two different frames"
    } else {
      expect answer == (cell?.frame else chosen else titled else Frame.j2000).label
    }
  }
}

test "a title for B1950 is read as the same one for J2000 is, and then converted" {
  header = each(
    "name RA (@) Dec (@)",
    "name RA(@) Dec",
    "name RA Dec @",
    "name Right Ascension @ (h m s) Declination",
    "name,RA @ (deg),DE@",
    "name,RA (@) (min),Dec",
    "name,RA (@),Dec,name,RA,Dec (@)",
    "name RAd RAm RAs DEd DEm DEs (@)",
    "name,RAd,RAm,RAs,DEd,DEm,DEs@",
  )

  for opening in ["", "# "] {
    for row in ["A 15.0 1.0", "A,15:00:00,+1:00:00", "A,35,00,00,+1,00,00", "A RA@ ? DE@ ?"] {
      list = "{opening}{header}\n{row}"
      expect shown(list.replace("@", "B1950")) == shown(list.replace("@", "J2000"), chosen: :b1950)
    }
  }
}

test "of several pairs, one with no B1950 is read, and otherwise the first" {
  (header, frame) = each(
    ("name,RA,Dec,RA (B1950),Dec (B1950)", "J2000"),
    ("name RA Dec RA (B1950) Dec (B1950)", "J2000"),
    ("name,RA1950,DE1950,RA (FK4),Dec (FK4)", "B1950"),
    ("name,RA (B1950),Dec,RA (J2000),Dec (J2000)", "B1950"),
    ("name RA Dec (B1950) RA Dec (J2000)", "B1950"),
    ("name,RA (B1950),Dec,RA (J2000),Dec,RA (deg),Dec", "B1950"),
  )

  opening = each("", "# ")
  row = "\nA,15.000,1.000,30.000,2.000"
  list = opening + header + row + ",30.000,2.000".repeat(header.count("RA") - 2)
  expect frames_in(list) == frame
  expect shown(list, chosen: :j2000) == "2 A 01:00:00.000 +01:00:00.00"
  expect shown(opening + "name,RA1950,DE1950,RA2000,DE2000" + row)
    == "2 A 02:00:00.000 +02:00:00.00"
}

test "a header's frame lasts until the next header, and a row that may be under either is held" {
  top = "# name RA(B1950) Dec(B1950)\nA 15.0 1.0\n"
  expect frames_in(top + "# RA in degrees\nB 15.0 1.0") == "B1950 B1950"
  expect frames_in(top + "name RA(J2000) Dec\nB 15.0 1.0") == "B1950 J2000"
  expect frames_in(top + "name RA Dec\nB 15.0 1.0").ends_with("but line 4 gives no frame")
  expect frames_in(top + "# name RA{each("", "2000")} Dec\nB 15.0 1.0")
    .starts_with("held: line 4: a comment")
  expect frames_in(top + "B 15.0 1.0 J2000") == "held: line 3: it's given two different frames"
}

test "galactic titles are read in any layout, and always in degrees" (
  sample: Sample,
  layout: Layout,
  marks: Marks?,
  clarified: Unit?,
) {
  (l, b) = (spelled(sample.ra, marks), spelled(sample.dec, marks))
  written = sample.target(2, l, b)
  target = Target {
    ..written,
    position: frames.to_j2000(written.position, :galactic),
    written_in: :galactic,
  }

  row = layout.line([sample.name.text, l.text, sample.signed(b.text), "12.5", "bright"])
  for (l_title, b_title) in [
    ("l", "b"),
    ("L (deg)", "B (°)"),
    ("GLON", "GLAT"),
    ("glon_deg", "glat"),
  ] {
    header = layout.line([layout.titles.name_title, l_title, b_title, "BD", "remark"])
    expect lists.read((if layout.is_comment { "# " } else { "" }) + header + row, clarified)
        is :accepted(targets, _)
      and targets == [target]
  }
}

test "galactic titles are read with only spaces, unless an option gives another frame" {
  header =
    each("name l b", "l b", "ID l (deg) b (deg) mag", "Name GLON GLAT", "Name l in deg b in deg")
  list = "{each("", "# ")}{header}\nCrab 184:33:27 -05:47:04"
  expect shown(list) == "2 Crab 05:34:31.928 +22:00:51.89"
  expect shown(list, chosen: :j2000) == "2 Crab 12:18:13.800 -05:47:04.00"
}

test "galactic titles take their turn among the other pairs" {
  (header, expected) = each(
    ("name,l,b,ra,dec", "J2000"),
    ("name,ra,dec,GLON,GLAT", "J2000"),
    ("name ra dec l b", "J2000"),
    ("name,l,b,RA1950,DE1950", "galactic"),
    ("name l (deg) b (deg) RA1950 DE1950", "galactic"),
    ("name,RA1950,DE1950,l,b", "B1950"),
    ("name,B,GLON,GLAT,L", "galactic"),
    ("name l b ra dec", "held: line 2: the header's columns can't be matched"),
    ("id l err b err", "held: line 2: the header's columns can't be matched"),
    ("name,l,b,name,RA1950,DE1950", "held: line 1: the header has two targets side by side"),
  )

  expect frames_in("{each("", "# ")}{header}\nA,15.000,1.000,30.000,2.000").starts_with(expected)
}

test "galactic titles are no clue to the unit of other rows, and a row can contradict them" {
  top = "name,l (deg),b (deg),frame\nG,15:00:00,+1:00:00,"
  expect shown(top + "\nname,RA2000,Dec\nA,15:00:00,+1:00:00") == either
  expect frames_in(top + "ICRS", each(none, Frame.j2000))
    == "held: line 2: it's given two different frames"
}
