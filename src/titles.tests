test read {
  "RA"                            => :ra(none)
  "R.A. (J2000.0)"                => :ra(none)
  "_RAJ2000"                      => :ra(none)
  "Right Ascension [hh:mm:ss.ss]" => :ra(:hours)
  "RA in hours"                   => :ra(:hours)
  "ra_deg"                        => :ra(:degrees)
  "RA (decimal degrees)"          => :ra(:degrees)
  "RA (°)"                        => :ra(:degrees)
  "RA (h or deg)"                 => :other
  "RA (h/deg)"                    => :other
  "RA (B1950)"                    => :other
  "ra_err"                        => :other
  "Radius"                        => :other
  "RAd"                           => :ra(:degrees)
  "radeg"                         => :ra(:degrees)
  "RA (α)"                        => :ra(none)
  "δ (Dec)"                       => :dec
  "Dec (±dd:mm:ss)"               => :dec
  "DEJ2000"                       => :dec
  "Declination (d:m:s)"           => :dec
  "dec_sign"                      => :sign
  "N/S"                           => :sign
  "Target Name"                   => :name
  "Equinox"                       => :equinox
  "FRAME"                         => :equinox
  "Epoch"                         => :epoch
  "frames"                        => :other
  ""                              => :blank
}

expect split_at_spaces("Name  Right Ascension (h m s)  Dec (deg) Vmag")
  == ["Name", "Right Ascension (h m s)", "Dec (deg)", "Vmag"]

fn as_galactic(text: Str) -> Title {
  short = Pair.l_b.title_of(text)
  if short == :other { Pair.glon_glat.title_of(text) } else { short }
}

test as_galactic {
  "l"                   => :ra(none)
  "L (deg)"             => :ra(none)
  "l°"                  => :ra(none)
  "l_deg"               => :ra(none)
  "_Glon"               => :ra(none)
  "GLONdeg"             => :ra(none)
  "b [d:m:s]"           => :dec
  "b in degrees"        => :dec
  "b (decimal degrees)" => :dec
  "GLAT (°)"            => :dec
  "l (h)"               => :other
  "l (rad)"             => :other
  "l2"                  => :other
  "Δl"                  => :other
  "BD"                  => :other
  "B-V"                 => :other
  "B2000"               => :other
  "b_err"               => :other
  "ra"                  => :other
  "name"                => :name
}
