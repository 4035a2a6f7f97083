import ./sky

// Shows the right ascension as degrees unless it has an h.
fn shown(line: Str) -> Text {
  row = read(line) catch problem { return problem.name }
  ra = row.ra.right_ascension(row.ra.letter else :degrees) else return "out of range"
  dec = row.dec.declination() else return "out of range"
  "{row.name.text} = {sky.ra_text(ra)} {sky.dec_text(dec)}"
}

test "a position is found in every style, between any name and any other columns" {
  name = each("Vega", "M 31", "3C 273", "47 Tuc", "PSR 1919+21", "HD 209458 b", "GJ 581 d", "α Cen")
  position = each(
    "187.5 -0.5",
    "187.5, -0.5",
    "187.5d −0.5°",
    "12.5h -.5",
    "187:30:00 -00:30:00",
    "187:30:00-00:30:00",
    "187 30 00 -00 30 00",
    "187 30 0.0 - 0 30 0",
    "187,30,00,-00,30,00",
    "12h30m00s -00d30m00s",
    "12h 30m 00s -0° 30' 00\"",
    "12h30m -00 30 00",
    "187:30:00 -0.5",
  )

  rest = each("", " 12.3", " 2000.0 vmag=3", " 3.4 0.5 bright")
  line = "{name} {position}{rest}"
  expect shown(line) == "{name} = 12:30:00.000 -00:30:00.00"
}

test shown {
  "187.5 2.5"                     => " = 12:30:00.000 +02:30:00.00"
  "187.5,2.5,Virgo A,bright"      => "Virgo A = 12:30:00.000 +02:30:00.00"
  "187.5 2.5 Virgo A"             => "Virgo A = 12:30:00.000 +02:30:00.00"
  "A 15 20"                       => "A = 01:00:00.000 +20:00:00.00"
  "A 15 -20.5 3.4"                => "A = 01:00:00.000 -20:30:00.00"
  "Field 1 15 -20"                => "Field 1 = 01:00:00.000 -20:00:00.00"
  "NGC 224,15,20"                 => "NGC 224 = 01:00:00.000 +20:00:00.00"
  "NGC 224 187.5 2.5 3.4"         => "NGC 224 = 12:30:00.000 +02:30:00.00"
  "7,187.5,2.5"                   => "7 = 12:30:00.000 +02:30:00.00"
  "| A | 187.5 | 2.5 |"           => "A = 12:30:00.000 +02:30:00.00"
  "M 31 15 00 00.0 41 16 09"      => "M 31 = 01:00:00.000 +41:16:09.00"
  "A 15:00:00 +41:16:09 01:00:00" => "A = 01:00:00.000 +41:16:09.00"
  `"Cluster z=0.5" 187.5 2.5`     => "Cluster z=0.5 = 12:30:00.000 +02:30:00.00"
  `"TOI 270.01" 67.5 -51.5`       => "TOI 270.01 = 04:30:00.000 -51:30:00.00"
}

test "a damaged position isn't read from its other numbers" {
  line = each(
    "Vega",
    "Vega TBD",
    "X 10.68",
    "X 12 34 56",
    "X 12 34 56.7",
    "X 12 34 56.7 +12 34",
    "X 12 34.5 +12 34",
    "X 12 34.5 12 34.5",
    "X 12 34 +12 34",
    "X 12 3x 56.7 +12 34 56",
    "X 12h 30 00 +10 00 00",
    "X 12:30:00 3.4",
    "X 12:30:0x +41:16:09 3.4 0.5",
    "X 1O.68 41.27 3.4",
    "X,,41.27,3.4",
    "X,10.68,,3.4,0.5",
    "X;10,68;41,27",
    "X 10,68 -41,27",
    "X 00 42 44,3 +41 16 09",
    "X 10.68 $-$0.5 3.4 0.5",
    "X 10.68 --0.5",
    "X -10.68 41.27",
    "X 12:30:00 00:-30:00",
    "X 12 30 00 00 -30 00",
    "X,12,30,00,-,00,30,00",
    "X 004244.3 +411609",
  )

  expect read(line) fails _
}

test "a line with two readings is refused" {
  line = each(
    "M 31 00 42 44 41 16 09",
    "TOI 270.01 68.4155 51.9562",
    "TOI 270.01 68.41 -51.95",
    "X,150,2.2,18.5",
    "X,187 30.0,-0.5",
    "X 1h30m +41° 16' 09",
    "X 10.68 41.27 01:00 02:30",
    "X 01:00:00 +02:00:00 03:00:00 +04:00:00",
  )

  expect read(line) fails :two_readings
}

test "a minus that runs into the number before it, or stands apart, isn't dropped" {
  line = each(
    "X 187 30 00-00 30 00",
    "X 12 30 00.5-00 30 00 12.5",
    "X 12 30 00-05 30 00",
    "X 187 30-00 30 00",
    "X 12h-0d30m 3.4 2.5",
    "X 187- 0.5 12.5",
    "X,12h,-,00,30",
    "X,187,30,-,00,30",
    "X ? -0:30:0x 3.4 2.5",
  )

  expect read(line.replace("-", each("-", "−", "–"))) fails :no_position
}

test "a dash in a name, or in place of another column, isn't a sign" {
  name = each("G 29-38", "Cyg X-1", "BD-00 1234", "BD -00 1234", "Field-0", "NGC 224 - core")
  expect shown("{name} 187.5 0.5{each("", " -", " 3.4 -0.3", " 2027-01-07")}")
    == "{name} = 12:30:00.000 +00:30:00.00"
  expect shown(each("X,15,20,-", "X,15,20,2027-01-07", "X,15.0,20.0,-,3.4"))
    == "X = 01:00:00.000 +20:00:00.00"
}

test "south isn't dropped" {
  expect read(
    each("X 12:30:00 00:30:00 S", "X,187.5,0.5,south", "X 187.5 0.5 (S)", "X 12 30 00 0 30 0 S")
  ) fails :sign_apart
  expect read(each("X 12:30:00 00:30:00S", "X 12:30:00 S 00:30:00")) fails :no_position
}

test "a position that can't be read doesn't give way to the columns after it" {
  line = each(
    "GRB,TBD,TBD,18.5,0.3",
    "(187.5, 0.5, 3.4)",
    "X,?,20.5,3.4",
    "X (187.5, 0.5, 3.4)",
    "X RA=187.5 Dec=-0.5 3.4 2.5",
    "X 123000 -003000 3.4 2.5",
    "X 187 \u{2015}0.5 3.4 2.5",
    "X | 187 | -,00 30 | 12.5",
  )

  expect read(line) fails :no_position
}

test "whatever is put around an angle or in its place, no other number is read for it" {
  form = each(
    "(@)",
    "[@",
    "~@",
    "$@$",
    "'@",
    "≈@",
    "at=@",
    "at:@",
    "\u{207b}@",
    "\u{2d7}@",
    "$-$@",
    "TBD",
    "tba",
    "NaN",
    "NA",
    "n/a",
    "null",
    "?",
    "??",
    "--",
    "—?",
  )

  for gap in [" ", ",", "\t"] {
    for ra in ["187.5", "187", ".5", "12:30", "12:30:00", "12h30m"] {
      (odd_ra, odd_dec) = (form.replace("@", ra), form.replace("@", "0.5"))
      expect read(["X", odd_ra, odd_dec, "3.4", "2.5"].join(gap)) fails _
      expect read(["X", ra, odd_dec, "3.4", "2.5"].join(gap)) fails _
      if ra != "187" {
        expect read(["X", odd_ra, "0.5", "3.4", "2.5"].join(gap)) fails _
      }
    }
  }
}

test "a name may have numbers and marks of its own" {
  name = each(
    "SDSS J123000.0-003000",
    "G10.6-0.4",
    "KOI-72.01",
    "(433) Eros",
    "Field #3",
    "[HB89] 1226+023",
    "θ1 Ori C",
    "HD 123000",
    "MM1 (1.3mm)",
    "PN Na 1",
    "SN? host",
  )

  expect shown("{name} 187.5 -0.5 3.4") == "{name} = 12:30:00.000 -00:30:00.00"
}

test "whole numbers in or before a name aren't the position, if another pair follows" {
  expect read(each("1 47 Tuc 6.02 -72.08", "Tile 10 20 A,150.1,2.2")) fails :two_readings
  expect read("X 187 -1.5 01h00m 03:00") fails :two_readings
}

test "whatever numbers a row has besides, it's read at its position or refused" {
  number = each("", "1 ", "12,")
  name = each("Vega", "M 31", "47 Tuc", "61 Cyg A", "30 Dor 12", "Tile 10 20 A")
  for position in ["15.0 -30.0", "15 -30", "15d -30d", "15.0 +30.0", "15:00:00 -30:00:00"] {
    for rest in ["", " 3.4", " 01:00 03:00", " from 1h00m 03:00"] {
      row = read("{number}{name} {position}{rest}") catch _ { continue }
      expect row.ra.size() == 15 * sky.degree and row.dec.size() == 30 * sky.degree
    }
  }
}

test "the end of a declination isn't dropped for its spelling" {
  expect read(each("X 12h30m -00d 30m 15S", "X 12h30m -00° 30' 15“")) fails :two_readings
  expect read(each("X 12h30m -10 : 30 : 15", "X 12 hours 30 minutes -10.5")) fails :no_position
  expect read("X 187.5 0.5 degree south") fails :sign_apart
}

test "whatever its marks, a declination is read to its end or refused" {
  after_degrees = each("d", "D ", "° ", " deg ", " degree ", " degs ", ":", " : ", ": ", " ")
  for after_minutes in ["m", "m ", "M ", "' ", "‘ ", " min ", " arcmin ", ":", " : ", " "] {
    for after_seconds in ["", "s", "S", "\"", "“", "´´", "secs", " secs", "arcsec", " arcsec"] {
      size = "10{after_degrees}30{after_minutes}15{after_seconds}"
      for line in ["X 12h30m00s -{size}", "X 187.5 -{size} 3.4", "X 187.5 {size} south"] {
        expect (read(line) catch _ { continue }).dec.declination()?.ticks()
          == -(10 * 3600 + 30 * 60 + 15) * sky.arcsecond
      }
    }
  }
}
