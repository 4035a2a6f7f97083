import ./angles { Unit }
import ./lists
import ./outcomes { shown }
import ./samples { Marks, Sample, Separator, spelled }
import ./sky

fn row_under(header: Str, line: Str) -> Text {
  parsed = headers.read(header.trim_prefix("#"), header.starts_with("#")) else return "not a header"
  row = read_row(parsed, line) catch problem { return problem.name }
  ra = row.ra.right_ascension(:degrees) else panic("it's in range")
  dec = row.dec.declination() else panic("it's in range")
  "{row.name.text} = {sky.ra_text(ra)} {sky.dec_text(dec)}"
}

const found = "X 1 = 01:00:00.000 -00:30:00.00"

test row_under {
  "name,ra,dec", "X 1,15,-0.5"                             => found
  "mag,Dec,Target,RA", "3.4,-0 30,X 1,15 00"               => found
  ",id,ra,ra_err,dec", "0,X 1,15,0.1,-0.5"                 => found
  "name;ra;dec;note", "X 1;15;-0.5"                        => found
  "| Name | RA | Dec |", "| X 1 | 15 | -0.5 |"             => found
  "Name\t\tRA\tDec", "X 1\t15\t\t\t-0.5"                   => found
  "Name\tRA\tDec", "X 1 15.0 -0.5"                         => found
  "Target Name RA (deg) Dec Mag", "X 1 15.0 -0.5 3.4"      => found
  "name,RAh,RAm,RAs,DEd,DEm,DEs", "X 1,15,00,00,-00,30,00" => found
  "# name,dec,ra", "X 1,-0.5,15"                           => found
  "# RA in degrees, Dec in degrees", "X 1,15,-0.5"         => found
  "# The RA and Dec are from Gaia", "X 1,15,-0.5"          => found
  "name,ra,dec", "X,1,15,-0.5"                             => "cell_count"
  "name,ra,dec", "X,15"                                    => "cell_count"
  "name,ra,dec,mag", "X,,15,3.4"                           => "no_position"
  "name,ra,dec,mag", "X,15,?,3.4"                          => "no_position"
  "ra,dec", "15,-0.5"                                      => " = 01:00:00.000 -00:30:00.00"
  "name,ra,sign,dec", "X,15,-,0.5"                         => "sign_apart"
  "name,ra,dec,side", "X,15,0.5,S"                         => "sign_apart"
  "name,sign,ra,dec", "X,-,15,0.5"                         => "sign_apart"
  "name,ra,dec,dec_sign", "X,15,0.5,−"                     => "sign_apart"
  "name,ra,dec,mag,N/S", "X,15,0.5,3.4,S"                  => "sign_apart"
  "name,ra,dec,sign", "X 1,15,-0.5,-"                      => found
  "name,ra,dec,sign", "X,15,0.5,+"                         => "X = 01:00:00.000 +00:30:00.00"
  "name,ra,dec,mag", "X,15,0.5,-"                          => "X = 01:00:00.000 +00:30:00.00"
  "name,ra,dec,sign,equinox", "X,15,0.5,-,1975"            => "sign_apart"
  "name,ra,dec (S),equinox", "X,15,0.5,1975"               => "unknown_frame"
  "name,De,ra,dec", "X,2.5,15,-0.5"                        => "column_order"
  "Name RA Dec Sign", "X 15.0 0.5 -"                       => "column_order"
  "Name Dec RA", "X 0.5 15.0"                              => "column_order"
  "# Name Dec RA", "X 0.5 15.0"                            => "column_order"
  "# name ra error dec", "X 15.0 0.1 0.5"                  => "column_order"
  "Name z RA Dec", "X 0.123 15.0 0.5"                      => "column_order"
  "name,ra_hms,ra_deg,dec_dms,dec_deg", "X,1:00:00,15,0:30:00,0.5" => "column_order"
  "M31 RA 00:42:44 Dec +41:16:09", ""                      => "not a header"
  "Vega RA 18hrs36m Dec 38dg47m", ""                       => "not a header"
  "# Target RA and Dec are from Gaia", "X 1,15,-0.5"       => found
  "# Target positions: RA Dec in degrees", "X 1,15,-0.5"   => found
  "# Offsets in RA (deg)", ""                              => "not a header"
}

test "a column whose title passes for an angle's is never read in place of the real one" {
  var titles: List<Text> = ["name", "mag", "ra", "dec", "z"]
  var row: List<Text> = ["X 1", "3.4", "15.0", "-0.5", "0.1"]
  at = each(1..=5)
  titles.insert(at, each("De", "DES", "dem", "RAM", "RAS"))
  row.insert(at, "2.5")
  answer = row_under(titles.join(","), row.join(","))
  expect answer == found or answer == "column_order"
}

// Headers with only spaces

test "a row isn't read against the columns of a header that has only spaces" {
  expect shown(each("Name RA Dec Mag\nCOSMOS 150 2.2 18.5", "Name RA Dec\nKOI 72.01 28.68 50.24"))
    .starts_with("held: line 2: it's unclear")
  expect shown("Name RA Dec Notes\nM 31 10.685 41.269\nM 87 187.7 12.4\nM 33 23.5 30.7 spiral")
      .count(" / ")
    == 2
}

test "under a header with only spaces, a full row is read exactly or held" {
  name = each("Vega", "M 31", "KOI 72.01", "47 Tuc")
  (titles, ending) = each(("", ""), (" Mag", " 8.5"), (" Mag z", " 8.5 0.1"), (" Type", " star"))
  for ra in ["15", "15.0", "15.0000"] {
    for dec in ["30", "30.0", "+30.0", "30.0000"] {
      text = shown("Name RA Dec{titles}\n{name} {ra} {dec}{ending}")
      expect text.starts_with("held") or text == "2 {name} 01:00:00.000 +30:00:00.00"
    }
  }
}

// Angles that are split over columns

// The titles over an angle's minutes and seconds, which aren't known as the angle's.
table Parts | minutes: Str | seconds: Str {
  merged    | ""           | ""
  short     | "m"          | "s"
  long      | "min"        | "sec"
  numbered  | "Column1"    | "Unnamed: 3"
  marks     | "′"          | "\u{2033}"
}

test "a position that's split over columns is where its author put it, or its list is held" (
  sample: Sample,
  parts: Parts,
  separator: Separator,
  marks: Marks,
  unit: Unit,
  chosen: Frame?,
  is_comment: Bool,
  is_dec_first: Bool,
) {
  // A bar stands for the separator, so that it can follow each mark.
  cut = if marks is :spaces | :colons { Marks.spaces } else { Marks.symbols }
  (ra, dec) = (sample.spelled_ra(cut, unit), spelled(sample.dec, cut))
  var cells = [ra.text.replace(" ", "|"), sample.signed(dec.text.replace(" ", "|"))]
  if is_dec_first { cells.reverse() }
  row = "{sample.name.text}|{cells.join("|")}".replace("|", separator.text)
  written = sample.target(2, ra, dec)
  for (ra_title, dec_title, titled) in [("RA", "Dec", Frame.j2000), ("l", "b", Frame.galactic)] {
    var titles = [ra_title, dec_title].map(title => "{title}|{parts.minutes}|{parts.seconds}")
    if is_dec_first { titles.reverse() }
    header = "{if is_comment { "# " } else { "" }}Name|{titles.join("|")}"
    frame = chosen else titled
    if frame == :galactic and unit == :hours { continue }
    for clarified in [none, unit] {
      outcome = lists.read("{header.replace("|", separator.text)}\n{row}", clarified, chosen)
      expect outcome is :held(_)
        or (outcome is :accepted([target], _)
          and target.position == frames.to_j2000(written.position, frame))
    }
  }
}

test "no option releases split angles, however tabs line them up" {
  list = each(
    "Name\tRA\t\t\tDec\t\t\nCrab\t05\t34\t31.9\t+22\t00\t52",
    "Name\tRA\tm\tDec\tm\nCrab\t\t05\t34.5\t+22\t01",
    "Name\tRA\t\tm\tDec\t\tm\nCrab\t05\t\t34.5\t+22\t\t01",
    "Name,RA h,m,s,Dec d,m,s\nCrab,05,34,31.9,+22,00,52",
    "Name,RA1950,,,DE1950,,,note\nCrab,05,31,31.4,+21,58",
  )

  expect shown(list, each(none, Unit.hours, Unit.degrees), each(none, Frame.b1950))
    == "held: line 2: {rows.Problem.split_angles.message}"
}

test "a position isn't taken as split unless both angles are whole and a number follows each" {
  list = each(
    "name,ra,dec,mag\nA,15,1,18.5",
    "name,ra,err,dec,err\nA,15.0,0.1,1,0.1",
    "name,ra,err,dec,err\nA,15,0.1,1d00m,0.1",
    "name,ra,err,dec,err\nA,15,0.1,1,",
    "name,ra,unit,dec,mag\nA,15,deg,1,18.5",
    "name,ra,,z,dec,,mag\nA,15,,2,1,,18.5",
    "name\tra\t\tdec\tmag\nA\t15\t\t1\t18.5",
    "name,RA2000,RA1950,DE2000,DE1950\nA,15,14.358,1,0.731",
  )

  expect shown(list) == "2 A 01:00:00.000 +01:00:00.00"
}
