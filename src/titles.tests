test read {
  "RA"                            => :ra(none)
  "R.A. (J2000.0)"                => :ra(none)
  "_RAJ2000"                      => :ra(none)
  "Right Ascension [hh:mm:ss.ss]" => :ra(:hours)
  "RA in hours"                   => :ra(:hours)
  "ra_deg"                        => :ra(:degrees)
  "RA (decimal degrees)"          => :ra(:degrees)
  "RA (°)"                        => :ra(:degrees)
  "RA (h or deg)"                 => :other
  "RA (h/deg)"                    => :other
  "RA (B1950)"                    => :other
  "ra_err"                        => :other
  "Radius"                        => :other
  "RAd"                           => :ra(:degrees)
  "radeg"                         => :ra(:degrees)
  "RA (α)"                        => :ra(none)
  "δ (Dec)"                       => :dec
  "Dec (±dd:mm:ss)"               => :dec
  "DEJ2000"                       => :dec
  "Declination (d:m:s)"           => :dec
  "dec_sign"                      => :sign
  "N/S"                           => :sign
  "Target Name"                   => :name
  "Equinox"                       => :equinox
  "FRAME"                         => :equinox
  "Epoch"                         => :epoch
  "frames"                        => :other
  ""                              => :blank
}

expect split_at_spaces("Name  Right Ascension (h m s)  Dec (deg) Vmag")
  == ["Name", "Right Ascension (h m s)", "Dec (deg)", "Vmag"]
