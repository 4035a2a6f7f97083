import ./outcomes { either, frames_in, shown }

const from_b1950 = "Crab 05:34:31.944 +22:00:51.67"

test "a B1950 list has its unit inferred as any other does" {
  expect shown("Crab 05h31m31.4s +21d58m54s", chosen: :b1950) == "1 {from_b1950}"
  expect shown("Crab 05:31:31.4 +21:58:54", chosen: :b1950) == either
  expect shown("Crab 05:31:31.4 +21:58:54", :hours, :b1950) == "1 {from_b1950}"
  expect frames_in("Crab 05h31m31.4s +21d58m54s", :b1950) == "B1950"
}

test "a converted declination has its own sign" {
  expect shown("A 23h57m26s -00d10m00s", chosen: :b1950) == "1 A 23:59:59.765 +00:06:42.27"
  expect shown("A 12h00m00s +00d10m00s", chosen: :b1950).contains(" -00:06:42.")
}

test "a galactic row is in degrees, whatever else says hours" {
  above = each("", "# RA in hours", "# RA is in hours", "# (h) (deg)", "name,RA (h),dec")
  row = each("A,15.05,-0.67", "A,15:03:00,-00:40:12", "A,15d03m,-0d40m12s")
  expect shown("{above}\n{row}", each(none, Unit.hours), :galactic)
    == "2 A 18:20:25.063 -16:10:33.81"
}

test "a galactic row is refused if it's marked as hours, or out of range" {
  expect shown("A {each("12h18m14s", "12.3h", "360.5")} -5.78", each(none, Unit.degrees), :galactic)
    == "held: line 1: a galactic longitude has to be in degrees, from 0 to 360"
}

test "a galactic row is no clue to the unit of the others" {
  top =
    "name,ra,dec,frame\nG,{each("184:33:27", "184d33m27s", "10:00:00", "184.5")},-5.7,galactic\n"
  expect shown(top + "A,05:34:31.9,+22:00:52,FK5") == either
  expect frames_in(top + "A,05h34m31.9s,+22:00:52,FK5\nB,1:00:00,+1:00:00,FK4")
    == "galactic J2000 B1950"
  expect shown(top + "A,5.5,22.0,FK5", :hours).ends_with("3 A 05:30:00.000 +22:00:00.00")
  expect shown(top + "A,1.46,0.38,FK5 # radians").contains("speaks of radians")
  expect shown(top + "A,5.5,22.0,FK5 # RA is in hours").contains("speaks of hours")
}
