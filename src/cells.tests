fn shown(line: Str) -> Text {
  split(line, separator_of(line)).map(cell => cell.text).join("/")
}

test shown {
  "M 31 10.68 41.27"              => "M 31 10.68 41.27"
  "M31, 10.68 ,,41.27,"           => "M31/10.68//41.27/"
  "M31;10,68;41,27"               => "M31/10,68/41,27"
  "M31\t\t10.68\t\"\"\t1"         => "M31//10.68//1"
  `M31,41°16'09",x`               => `M31/41°16'09"/x`
  `M31,"41°16'09""",x`            => `M31/41°16'09"/x`
  `"Sgr A; east" , 266.4,"-29.0"` => "Sgr A; east/266.4/-29.0"
  `"TOI 270.01" 68.4 -51.9`       => "TOI 270.01/68.4 -51.9"
  `"open,1`                       => `"open/1`
}
