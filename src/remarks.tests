import ./angles { Unit }
import ./outcomes { either, shown, targets_of }
import ./samples { Gap, Ra }

// Comments about hours

test "a comment that speaks of hours isn't passed over" {
  expect shown("# RA is in hours\nA 12.5 1.0")
    == "held: the comment on line 1 speaks of hours, but plain decimals are usually degrees"
  expect shown("# RA is not in hours\nA 187.5 1.0") == "2 A 12:30:00.000 +01:00:00.00"
  expect shown("# RA is not in hours\nA 12:30:00 +1:00:00") == either
  expect shown("# RA in degrees was converted to hours\nA 12:30:00 +1:00:00") == either
}

test "no wording of hours leaves a list in degrees, unless a row or the committee shows that" {
  opening = each("", "Coordinates: ", "All ", "Units of ", "Note that ")
  subject = each("RA", "RAs", "R.A.", "right ascension", "RA/Dec", "RA (not in degrees)")
  wording = each(" is in hours", ": decimal hrs", " given as hour angle", " [h]", " = Hours/deg")
  comment = "# {opening}{subject}{wording}"
  for above in ["{comment}\n", "Name RA Dec {comment}\n", "# RA in degrees\n{comment}\n"] {
    for row in ["A 12.5 1.0", "A 12:30:00 +1:00:00"] {
      text = shown(above + row)
      expect text.starts_with("held") or text.ends_with("A 12:30:00.000 +01:00:00.00")
      expect shown(above + row, :degrees).ends_with("A 00:50:00.000 +01:00:00.00")
    }
  }
}

test "no line of units leaves a list in degrees, unless a row or the committee shows that" {
  form = each("(@) (%)", "[@]\t[%]", "Units: @, %.", "@/%", "-,@,%,mag", "2000.0 @—%", "@.%")
  above = each("name RA Dec\n# ", "name,ra_deg,dec\n#", "\nname RA Dec # ")
  for hours in ["h", "ʰ", "hr", "Hrs", "hour", "HOURS", "hourangle"] {
    for degrees in ["d", "°", "º", "deg", "Degs", "degree", "DEGREES"] {
      top = above + form.replace("@", hours).replace("%", degrees)
      for row in ["A 12.5 1.0", "A 12:30:00 +1:00:00"] {
        text = shown("{top}\n{row}")
        if row.contains(":") and not above.contains("ra_deg") {
          expect text == either
        } else {
          expect text.starts_with("held") and text.contains("the comment on line 2 speaks of hours")
        }

        expect shown("{top}\n{row}", :hours) == "3 A 12:30:00.000 +01:00:00.00"
        expect shown("{top}\n{row}", :degrees) == "3 A 00:50:00.000 +01:00:00.00"
      }

      expect shown("{top}\nA 187.5 1.0") == "3 A 12:30:00.000 +01:00:00.00"
    }
  }
}

test "other hours and degrees aren't a line of units" {
  comment = each(
    "# (deg) (deg) (h)",
    "# 2 hours at 30 degrees",
    "# H.D. numbers",
    "# name RA Dec H d",
    "# name RA(deg) Dec time(h) deg_polarized",
  )

  expect shown("{comment}\nA 15.000 1.000 7.5 2.5") == "2 A 01:00:00.000 +01:00:00.00"
  expect shown("Field #3,15.0,1.0,h,deg") == "1 Field #3 01:00:00.000 +01:00:00.00"
}

test "a line of units may be in capitals, or follow a row with any spacing" {
  list = each("# (H) (DEG)\nA 12.5 1.0", "A\t12.5\t1.0\t# h, deg", "A 12.5 1.0 #h deg")
  expect shown(list).starts_with("held: the comment on line 1 speaks of hours")
}

// The words of a header with no #

// What a header may say besides the titles of its position.
table Wording | text: Str {
  nothing     | "mag"
  both_units  | "(hours/degrees)"
  short_units | "[h deg]"
  in_words    | "(decimal hours and degrees)"
  exposure    | "time (h)"
  duration    | "(2 hours each)"
  radians     | "(radians)"
  radius      | "rad"
  equinox     | "(equinox B1950)"
  old_name    | "FK4 name"
  galactic    | "(galactic coordinates)"
  commented   | "# hours"
}

table Heading | text: Str {
  plain       | "Name|RA|Dec|@"
  in_degrees  | "Name|RA (deg)|Dec|@"
  in_j2000    | "Name|RA2000|DE2000|@"
  numbered    | "ID|RA|Dec|@"
  words_first | "@|RA|Dec|z"
}

test "a header's words hold the same lists with or without a #, and the same things release them" (
  heading: Heading,
  gap: Gap,
  first: Ra,
  is_sexagesimal: Bool,
  clarified: Unit?,
  chosen: Frame?,
) {
  second = if is_sexagesimal { "5:30:00|+0:30:00" } else { "5.500|+0.500" }
  for wording in Wording.all {
    // With only spaces, words before the position's titles would be columns.
    if heading == :words_first and (gap is :space | :wide or wording == :commented) { continue }
    header = heading.text.replace("@", wording.text)
    for rows in ["B|{second}|7", "A|{first.text}|+0.500|7\nB|{second}|7"] {
      list = "{header}\n{rows}".replace("|", gap.text)
      expect targets_of(list, clarified, chosen) == targets_of("# {list}", clarified, chosen)
    }
  }
}

test "a header's words are heard from any line, and don't drown out its comment" {
  expect shown("A 5.5 1.0\nname RA Dec [h deg]\nB 6.5 1.0\nname RA Dec [h deg]")
    .starts_with("held: the header on line 2 speaks of hours")
  expect shown("name RA(deg) Dec # RA in hours\nA 5.5 1.0")
    .starts_with("held: the comment on line 1 speaks of hours")
  expect shown("name RA Dec [h deg]\nA 5:30:00 +1:00:00\nname RA(deg) Dec\nB 6:30:00 +1:00:00")
    == "{either}, since the header on line 1 speaks of hours"
}

test "a row's words aren't a header's" {
  expect shown("A 1.5 0.5 {each("RA in hours", "(h) (deg)", "radians", "in galactic coordinates")}")
    == "1 A 00:06:00.000 +00:30:00.00"
}
