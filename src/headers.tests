fn unit(comment: Str) -> Unit? { (try read(comment, is_comment: true)).unit() }

test unit {
  "RA in hours"           => :hours
  "name, ra_deg, dec_deg" => :degrees
  "Name RA Dec (deg)"     => none
}

fn flaw(header: Str) -> Flaw? { read(header, is_comment: false)?.flaw }

test flaw {
  "name,ra,dec"                                 => none
  "name,ra,dec,name,ra,dec"                     => :abreast
  "name,ra (min),dec,name,ra,dec"               => :sixtieths
  "name,RA1950 (min),DE2000,name,RA1950,DE2000" => :two_frames
}
