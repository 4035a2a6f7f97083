import ./outcomes { shown }

test "a word processor's line break doesn't hide the next target in a remark" {
  expect shown("A 15.0 1.5 bright{each("\u{b}", "\u{85}", "\u{2028}", "\u{2029}")}B 30.0 2.5")
    == "1 A 01:00:00.000 +01:30:00.00 / 2 B 02:00:00.000 +02:30:00.00"
}

test "an unusual or an invisible space doesn't hide a number or a target" {
  expect shown("A{each("\u{2003}", " \u{2007}", " \u{200b}")}15.0 30.0 3.4")
    == "1 A 01:00:00.000 +30:00:00.00"
  expect shown("A 15.0 30.0 bright\u{c}B 30.0 2.5").count(" / ") == 1
  expect shown("A 15.0 30.0\n\u{feff}# B 30.0 2.5") == "1 A 01:00:00.000 +30:00:00.00"
}

test "a list is read as it looks, with any of Unicode's spaces and invisible marks" {
  expected = "1 A 01:00:00.000 -00:30:00.00"
  for code in 0x20..0x10000 {
    mark = Char.of(u32(code)) else continue
    if unicode.category(mark).label == "Zs" {
      expect shown("A 15.0 -0.5 3.4 2.5".replace(" ", "{mark}")) == expected
    } else if unicode.is_default_ignorable(mark) and mark != '\u{ad}' {
      expect shown("{mark}A {mark}1{mark}5.0 {mark}-{mark}0.5{mark} 3.4 2.5") == expected
    }
  }

  // Text that's copied from a PDF may have a soft hyphen for a minus.
  expect shown("A 15.0 \u{ad}0.5").starts_with("held")
}
