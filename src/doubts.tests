import ./angles { Unit }
import ./lists
import ./outcomes { expect_doubt, frames_in, shown }
import ./samples { Ra, Word }

// Decimal rows

test "a row is compared with the others" {
  expect shown("A 30 00 00 +1 00 00\nB 12 34")
    == "held: line 2: the position is incomplete, or needs a decimal point"
  expect shown("A 149.5 2.1 18.1\nB 150 2.2 18.5").starts_with("held: line 2: it's unclear")
  expect shown("A 15.0 2.0 18.1\nM 1 30.0 2.0 18.5\nC 45.0 2.0").count(" / ") == 2
}

// Radians

test "a comment about radians holds a list just if its plain decimals could be in them" (
  column: List<Ra>,
  clarified: Unit?,
  place: u8,
) {
  if column.is_empty() { return }
  at = Int(place) % (column.size + 1)
  var lines = column.map(ra => "A {ra.text} +0.5")
  lines.insert(at, "# in @")
  (with_comment, without) = (lines.join("\n").replace("@", "radians"), lines.join("\n"))

  plain = column.filter(ra => ra.is_plain)
  if not plain.is_empty() and plain.all(ra => ra.fits_radians) and clarified != :degrees {
    expect shown(with_comment, clarified).contains("line {at + 1}: the comment speaks of radians")
  } else {
    expect lists.read(with_comment, clarified) == lists.read(without, clarified)
  }
}

test "no spelling of radians in a comment is passed over" {
  word = each("rad", "Rad", "RAD", "radian", "radians", "Radians")
  comment = each("@", "RA(@)", "ra_@ dec_@", "Units: @.", "ra.@", "“@”").replace("@", word)
  list = each("# @\nA 1 0", "A 1.5 0.5 # @", "A\t1.5\t0.5\t#@").replace("@", comment)
  expect shown(list).starts_with("held: line 1: the comment speaks of radians")
}

test "other words and names aren't a comment about radians" {
  comment = each("radius", "radio", "gradians", "mrad", "name RAd DEd", "radián")
  expect shown("# {comment}\nA 1.5 0.5") == "2 A 00:06:00.000 +00:30:00.00"
  name = each("rad", "Field #3 rad", "Field#rad", "\"Field # rad\"")
  expect shown("{name} 1.5 0.5").ends_with("00:06:00.000 +00:30:00.00")
}

test "a comment about radians holds galactic rows that could be in them" {
  expect frames_in("# radians\nA 3.22 -0.10", :galactic).contains("speaks of radians")
  expect frames_in("# radians\nA 184.56 -5.78", :galactic) == "galactic"
}

// Frames

test "a row with no frame is held among converted ones, until an option gives it one" (
  column: List<Frame?>,
  chosen: Frame?,
) {
  if column.is_empty() { return }
  text = "name,ra,dec,frame" + column.map(frame => "\nA,15.0,1.0,{frame?.label else ""}").join("")
  if chosen is none
      and column.find(none) is some(bare)
      and column.find_where(frame => frame is some(:b1950 | :galactic)) is some(other) {
    expect shown(text).starts_with("held: line {other + 2}: it's ")
    expect shown(text).ends_with(", but line {bare + 2} gives no frame")
  } else {
    expect frames_in(text, chosen)
      == column.map(frame => (frame else chosen else :j2000).label).join(" ")
  }
}

test "a comment about another frame holds a row that has none, wherever it is" {
  (form, blamed) = each(
    ("# Equinox @\nA 15.0 1.0", 1),
    ("A 15.0 1.0\n#@", 2),
    ("A 15.0 1.0 # @", 1),
    ("A\t15.0\t1.0\t3.4\t# in @", 1),
    ("name,ra,dec # @\nA,15.0,1.0", 1),
    ("# name,ra,dec,mag # @\nA,15.0,1.0,3.4", 1),
    ("name,ra,dec\n# RA and Dec are @\nA,15.0,1.0", 2),
    ("# RA and Dec in @\nA 15.0 1.0", 1),
    ("# RA Dec mag (@)\nA 15.000 1.000 3.4", 1),
  )

  for word in ["B1950", "b1950.0", "1950", "1950.0", "fk4", "Galactic coordinates"] {
    expect_doubt(form.replace("@", word), blamed)
  }
}

test "a comment doesn't hold rows that have a frame, and a header's other titles are no comment" {
  expect frames_in("# from B1950\nname,ra,dec,equinox\nA,15.0,1.0,2000") == "J2000"
  expect frames_in("# name,ra,dec,B1950 name\nA,15.0,1.0,0057+007") == "J2000"
}

test "a row's own word for B1950 holds it, if that isn't its frame" {
  for word in Word.all {
    for cell in word.spellings() {
      (in_epoch, in_note) =
        ("name,ra,dec,Epoch\nA,15.0,1.0,{cell}", "name,ra,dec,note\nA,15.0,1.0,{cell}")
      if word.frame == :b1950 {
        expect_doubt(in_epoch, 2)
      } else {
        expect frames_in(in_epoch) == "J2000"
      }

      if word is :b1950 | :b1950_0 | :fk4 {
        expect_doubt(in_note, 2)
        expect_doubt("A 15.0 1.0 3.4 {cell}", 1)
      } else {
        expect frames_in(in_note) == "J2000"
      }
    }
  }

  expect frames_in("name,ra,dec,epoch,equinox\nB1950,15.0,1.0,1950,2000") == "J2000"
}

test "titles for B1950 that aren't surely the row's own cast doubt" {
  (list, blamed) = each(
    ("# RA1950 DE1950\nname,ra,dec\nA,15.0,1.0", 1),
    ("name,ra,dec\n# RA Dec B1950\nA,15.0,1.0", 3),
    ("# RA1950 and DE1950\nA 15.0 1.0", 1),
    ("# RA1950 DE1950 time in s\n# RA in degrees\nA 15.0 1.0 30", 1),
    ("# B1950 RA Dec\nA 15.0 1.0", 1),
  )

  expect_doubt(list, blamed)
}
