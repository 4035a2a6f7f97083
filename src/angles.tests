fn printed_dec(text: Str) -> Text {
  angle = parse(text) else return "not an angle"
  sky.dec_text(angle.declination() else return "out of range")
}

test printed_dec {
  "41.269"                  => "+41:16:08.40"
  "41.269 deg"              => "+41:16:08.40"
  "-.5"                     => "-00:30:00.00"
  "7."                      => "+07:00:00.00"
  "+41:16:09.5"             => "+41:16:09.50"
  "41:16.5"                 => "+41:16:30.00"
  "41  16 9.5"              => "+41:16:09.50"
  "41 16.5"                 => "+41:16:30.00"
  "41d16m09.5s"             => "+41:16:09.50"
  "41d16m09.5"              => "+41:16:09.50"
  "41d16.5m"                => "+41:16:30.00"
  "41D16M09S"               => "+41:16:09.00"
  "41 d 16 m 09 s"          => "+41:16:09.00"
  "41° 16′ 09\u{2033}"      => "+41:16:09.00"
  "41°16'09''"              => "+41:16:09.00"
  "- 0 30 00"               => "-00:30:00.00"
  "0.99999999999999999999"  => "+01:00:00.00"
  "-0.00000000000000000001" => "-00:00:00.00"
  "-90"                     => "-90:00:00.00"
  "90:00:00.001"            => "out of range"
  "2h30m"                   => "out of range"
}

test "what isn't exactly one angle is refused" {
  text = each(
    "",
    "-",
    ".",
    "--1",
    "1e3",
    "1000",
    "1.5:30",
    "1:30.5:00",
    "1:30:",
    "1:2:3:4",
    "1:300",
    "1 2 3 4",
    "1.5 30",
    "00:-30:00",
    "00 -30 00",
    "1:30 00",
    "1m30d",
    "1.5d30m",
    "1d 30",
    "1.2.3",
    "1.2d.3",
    "1d.",
    "1d.5m",
    "1d.5 30m",
    "1d2m.5s",
    "00d30m00S",
    "00:30:00S",
    "00:30:00s",
  )

  expect parse(text) is none
}

test "every kind of minus sign survives before zero degrees" {
  minus = each(minus_signs)
  angle = each("00:30:00", "0 30 0", " 0 30 0", "0d30m", "00°30′00\u{2033}", "0.5")
  expect printed_dec(minus + angle) == "-00:30:00.00"
}

fn printed_ra(text: Str, unit: Unit) -> Text {
  angle = parse(text) else return "not an angle"
  sky.ra_text(angle.right_ascension(unit) else return "out of range")
}

test printed_ra {
  "12:30:00", :hours      => "12:30:00.000"
  "12:30:00", :degrees    => "00:50:00.000"
  "187.5", :degrees       => "12:30:00.000"
  "23:59:59.9996", :hours => "00:00:00.000"
  "24:00:00", :hours      => "00:00:00.000"
  "360", :degrees         => "00:00:00.000"
  "24:00:00.01", :hours   => "out of range"
  "999:99:99.99", :hours  => "out of range"
  "360.000001", :degrees  => "out of range"
  "-0:00:01", :hours      => "out of range"
}

type Digit = u8 where it <= 9
type Degrees = Int where 0 <= it < 90

test "twelve decimal places of the last number are kept, and the rest are dropped" (
  degrees: Degrees,
  places: List<Digit>,
) {
  var fraction = "", trillionths = 0
  for at, digit in places {
    fraction.add("{digit}")
    if at < 12 { trillionths += Int(digit) * 10.pow(11 - at) }
  }

  whole = degrees * 3_600_000_000_000_000
  expect parse("{degrees}.{fraction}")?.size() == whole + 3600 * trillionths
  expect parse("{degrees}:0.{fraction}")?.size() == whole + 60 * trillionths
  expect parse("{degrees} 0 0.{fraction}")?.size() == whole + trillionths
  expect parse("{degrees}d0m0.{fraction}s")?.size() == whole + trillionths
}

test "every mark means the same before the decimal point as after its digits" (
  whole: Degrees,
  first: Digit,
  places: List<Digit>,
) {
  fraction = ".{first}{places.map(digit => "{digit}").join("")}"
  for (start, marks) in [
    ("", hour_marks + degree_marks),
    ("-", degree_marks),
    ("5h", minute_marks),
    ("-0° ", minute_marks),
    ("5h 34m ", second_marks),
    ("+22°00′", second_marks),
  ] {
    for mark in marks {
      usual = parse("{start}{whole}{fraction}{mark}")
      expect usual is not none and parse("{start}{whole}{mark}{fraction}") == usual
    }
  }
}
