test puts_ra_in_hours {
  "RA is in hours"                     => true
  "RA is good for 2.5 hours"           => false
  "Exposures are in hours"             => false
  "Name RA Dec J H K"                  => false
  "Name RA (deg) Dec Exposure (hours)" => false
}

test frame_in {
  "Equinox 1950"               => :b1950
  "equinox=b1950.0."           => :b1950
  "(FK4)"                      => :b1950
  "“B1950.00”"                 => :b1950
  "B1950/J2000"                => :b1950
  "B1950-based"                => :b1950
  "In Galactic  Coordinates:"  => :galactic
  "Galactic plane survey"      => none
  "extragalactic coordinates"  => none
  "J2000"                      => none
  "PSR B1950+08, PSR B1950−08" => none
  "PSR J0437-1950"             => none
  "plates of 1950-01-07"       => none
  "z = 0.1950, 1950.5, 19500"  => none
  "the 1950s"                  => none
  "FK45"                       => none
}

test has_b1950_word {
  "A 15.0 1.0 3.4 b1950"   => true
  "A,15.0,1.0,from FK4,x"  => true
  "A (B1950.0) 15.0 1.0"   => true
  "PSR B1950+08 15.0 1.0"  => false
  "NGC 1950 15.0 1.0 FK5"  => false
  "B1950+08 15.0 1.0 1950" => false
}

test "each subject has its own words" {
  text = "R.A. h° 12.1950 a—b"
  expect spaced_for_ra(text).words().list() == ["RA", "h°", "121950", "a—b"]
  expect spaced_for_units(text).words().list() == ["R", "A", "h", "°", "12", "1950", "a", "b"]
  expect spaced_for_frames(text).words().list() == ["R", "A", "h", "12.1950", "a", "b"]
}
