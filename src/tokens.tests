fn shown(line: Str) -> Text {
  of_cells(cells.split(line, cells.separator_of(line)))
    .map(token => match token.kind {
      :angle(_) => "<{token.text}>"
      :word => "'{token.text}'"
      :broken => "!{token.text}"
      :empty_cell => "_"
    })
    .join(" ")
}

test shown {
  "M 31 0h 42m 44s - 0d 16m 3.4" => "'M' <31> <0h 42m 44s> <- 0d 16m> <3.4>"
  "12:30:00-00:30:00"            => "<12:30:00> <-00:30:00>"
  "PSR 1919+21 19+21"            => "'PSR' '1919+21' '19+21'"
  "41.27 dwarf 2 H II"           => "<41.27> 'dwarf' <2> 'H' 'II'"
  "X,,1O.68 00:30:00S"           => "'X' _ !1O.68 !00:30:00S"
  "X\t10.68, 41.27"              => "'X' <10.68> <41.27>"
  `"TOI 270.01" 1`               => "'TOI 270.01' <1>"
  `"224","10.68"`                => "'224' <10.68>"
  `"10.68","41.27"`              => "<10.68> <41.27>"
}
