import ./sky

fn shown(header: Str, line: Str) -> Text {
  parsed = headers.read(header.trim_prefix("#"), header.starts_with("#")) else return "not a header"
  row = read_row(parsed, line) catch problem { return problem.name }
  ra = row.ra.right_ascension(:degrees) else panic("it's in range")
  dec = row.dec.declination() else panic("it's in range")
  "{row.name.text} = {sky.ra_text(ra)} {sky.dec_text(dec)}"
}

const found = "X 1 = 01:00:00.000 -00:30:00.00"

test shown {
  "name,ra,dec", "X 1,15,-0.5"                             => found
  "mag,Dec,Target,RA", "3.4,-0 30,X 1,15 00"               => found
  ",id,ra,ra_err,dec", "0,X 1,15,0.1,-0.5"                 => found
  "name;ra;dec;note", "X 1;15;-0.5"                        => found
  "| Name | RA | Dec |", "| X 1 | 15 | -0.5 |"             => found
  "Name\t\tRA\tDec", "X 1\t15\t\t\t-0.5"                   => found
  "Name\tRA\tDec", "X 1 15.0 -0.5"                         => found
  "Target Name RA (deg) Dec Mag", "X 1 15.0 -0.5 3.4"      => found
  "name,RAh,RAm,RAs,DEd,DEm,DEs", "X 1,15,00,00,-00,30,00" => found
  "# name,dec,ra", "X 1,-0.5,15"                           => found
  "# RA in degrees, Dec in degrees", "X 1,15,-0.5"         => found
  "# The RA and Dec are from Gaia", "X 1,15,-0.5"          => found
  "name,ra,dec", "X,1,15,-0.5"                             => "cell_count"
  "name,ra,dec", "X,15"                                    => "cell_count"
  "name,ra,dec,mag", "X,,15,3.4"                           => "no_position"
  "name,ra,dec,mag", "X,15,?,3.4"                          => "no_position"
  "ra,dec", "15,-0.5"                                      => " = 01:00:00.000 -00:30:00.00"
  "name,ra,sign,dec", "X,15,-,0.5"                         => "sign_apart"
  "name,ra,dec,side", "X,15,0.5,S"                         => "sign_apart"
  "name,sign,ra,dec", "X,-,15,0.5"                         => "sign_apart"
  "name,ra,dec,dec_sign", "X,15,0.5,−"                     => "sign_apart"
  "name,ra,dec,mag,N/S", "X,15,0.5,3.4,S"                  => "sign_apart"
  "name,ra,dec,sign", "X 1,15,-0.5,-"                      => found
  "name,ra,dec,sign", "X,15,0.5,+"                         => "X = 01:00:00.000 +00:30:00.00"
  "name,ra,dec,mag", "X,15,0.5,-"                          => "X = 01:00:00.000 +00:30:00.00"
  "name,ra,dec,sign,equinox", "X,15,0.5,-,1975"            => "sign_apart"
  "name,ra,dec (S),equinox", "X,15,0.5,1975"               => "unknown_frame"
  "name,De,ra,dec", "X,2.5,15,-0.5"                        => "column_order"
  "Name RA Dec Sign", "X 15.0 0.5 -"                       => "column_order"
  "Name Dec RA", "X 0.5 15.0"                              => "column_order"
  "# Name Dec RA", "X 0.5 15.0"                            => "column_order"
  "# name ra error dec", "X 15.0 0.1 0.5"                  => "column_order"
  "Name z RA Dec", "X 0.123 15.0 0.5"                      => "column_order"
  "name,ra_hms,ra_deg,dec_dms,dec_deg", "X,1:00:00,15,0:30:00,0.5" => "column_order"
  "M31 RA 00:42:44 Dec +41:16:09", ""                      => "not a header"
  "Vega RA 18hrs36m Dec 38dg47m", ""                       => "not a header"
  "# Target RA and Dec are from Gaia", "X 1,15,-0.5"       => found
  "# Target positions: RA Dec in degrees", "X 1,15,-0.5"   => found
  "# Offsets in RA (deg)", ""                              => "not a header"
}

test "a column whose title passes for an angle's is never read in place of the real one" {
  var titles: List<Text> = ["name", "mag", "ra", "dec", "z"]
  var row: List<Text> = ["X 1", "3.4", "15.0", "-0.5", "0.1"]
  at = each(1..=5)
  titles.insert(at, each("De", "DES", "dem", "RAM", "RAS"))
  row.insert(at, "2.5")
  answer = shown(titles.join(","), row.join(","))
  expect answer == found or answer == "column_order"
}
