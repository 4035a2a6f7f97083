import ./outcomes { shown }

test "a row isn't read from the wrong columns where tabs line them up" {
  expect shown("name\t\tra\tdec\tmag\tnote\nAndromeda\t10.68\t41.27\t3.4")
    .starts_with("held: line 2: the header's columns can't be matched")
  expect shown("name\t\tra\tdec\nA\t7\t15.0\t30.0").starts_with("held")
}

test "however many tabs follow the name, a target is where its row says or its list is held" {
  title_gap = "\t".repeat(each(1..=3))
  row_gap = "\t".repeat(each(1..=3))
  titles = each("", "\tmag", "\tmag\tz", "\tmag\tz\tnote")
  ending = each("", "\t", "\t3.4", "\t3.4\t", "\t3.4\t0.1", "\t3.4\t\tbright")
  text = shown("name{title_gap}ra\tdec{titles}\nA{row_gap}15.0\t30.0{ending}")
  expect text.starts_with("held") or text == "2 A 01:00:00.000 +30:00:00.00"
}

test "the name's column is found where tabs line a table up" {
  expect shown("Grade\t\tRA\t\tDec\tMag\t\tID\nB\t15.0\t1.0\t3.4\tA")
    == "2 A 01:00:00.000 +01:00:00.00"
}
