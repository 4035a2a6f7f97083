// These tests run the real main on a simulated machine.
import csv
import server/scenarios { CommandResult, run_command, start_command }

with scenarios

// A file's name and its text.
type File = (Text, Text)

fn on_machine(files: [File], scene: fn()) {
  scenarios.run(main, autostart: false, files: files.map(file => (file.0, file.1.bytes)), scene)
}

// Runs the command on a new machine that has just these files.
fn run(files: [File], arguments: Str) -> CommandResult {
  var result: CommandResult? = none
  on_machine(files, () => { result = run_command(arguments) })
  result else panic("the scene has run")
}

// Names the lists a, b, c and so on.
fn lettered(lists: [Text]) -> List<File> {
  List.filled_by(lists.size, at => (copy "abcdefg"[at..at + 1], lists[at]))
}

const proposals: List<File> = [
  ("ada", "M 31 00h42m44.33s +41d16m07.5s\nEdge 23:59:59.9996 -00:00:10\n"),
  ("bo", "Andromeda,10.6847,41.2690\n0.005,-0.001\n3C 273,187.2779,2.0524\n"),
  ("cy", "Quasar 12 29 06.7 +02 03 09\n"),
  ("formula", "=1+2\t30.0\t+1.0\n"),
  ("escape", "Red\u{1b}[31m 30.0 +1.0\n"),
]

test "lists in different styles make one report, without the one that's held" {
  expected = """
    Held for clarification, and left out
    cy: its right ascensions could equally be in hours or degrees

    Lists
    Proposal  Targets  Right ascensions read as
    ada             2  sexagesimal hours, since line 1 is marked as hours
    bo              3  decimal degrees, since line 3 is past 24

    Groups of targets within 60 arcseconds
    Group  RA (h:m:s)    Dec (d:m:s)   Proposal  Line  Nearest rival  Target
        1  00:00:00.000  -00:00:10.00  ada          2         19.11"  Edge
        1  00:00:01.200  -00:00:03.60  bo           2         19.11"  (unnamed)
        2  00:42:44.328  +41:16:08.40  bo           1          0.90"  Andromeda
        2  00:42:44.330  +41:16:07.50  ada          1          0.90"  M 31

    Catalog
    RA (h:m:s)    Dec (d:m:s)   Proposal  Line  Target
    00:00:00.000  -00:00:10.00  ada          2  Edge
    00:00:01.200  -00:00:03.60  bo           2  (unnamed)
    00:42:44.328  +41:16:08.40  bo           1  Andromeda
    00:42:44.330  +41:16:07.50  ada          1  M 31
    12:29:06.696  +02:03:08.64  bo           3  3C 273

    """

  expect run(proposals, "ada bo cy") == CommandResult {
    exit_code: 1,
    stdout: expected,
    stderr: "targets: lists held for clarification: 1 of 3\n",
  }
}

test "a held list is read once it's clarified" {
  in_hours = run(proposals, each("bo cy --hours ./cy", "bo --hours cy"))
  expect in_hours.exit_code == 0
  expect in_hours.stdout.contains("1  12:29:06.700  +02:03:09.00  cy")
  in_degrees = run(proposals, "bo cy --degrees cy")
  expect in_degrees.stdout.contains("None") and in_degrees.stdout.contains("00:49:56.447")
  expect run(proposals, "--hours cy --degrees ./cy") == CommandResult {
    exit_code: 2,
    stderr: "targets: a list can't be in both hours and degrees\n",
  }
}

test "the radius can be chosen" {
  expect run(proposals, "ada bo --radius 19.1").stdout.count("\"  ") == 2
  expect run(proposals, "ada bo --radius 0.5").stdout.contains("within 0.5 arcseconds\nNone\n")
  expect run(proposals, "ada bo --radius {each("-1", "648001", "wide")}").exit_code == 2
}

test "a list that's named twice counts once" {
  once = run(proposals, "ada")
  expect once.exit_code == 0
  expect run(proposals, "ada ./ada") == once
}

test "the CSV has the catalog and its groups, and held lists go to standard error" {
  // The csv library quotes every cell of a row that has a minus sign.
  stdout = """
    proposal,line,name,ra_deg,dec_deg,group,nearest_rival_arcsec
    "ada","2","Edge","359.9999983","-0.0027778","1","19.11"
    "bo","2","","0.0050000","-0.0010000","1","19.11"
    bo,1,Andromeda,10.6847000,41.2690000,2,0.90
    ada,1,M 31,10.6847083,41.2687500,2,0.90
    bo,3,3C 273,187.2779000,2.0524000,,

    """

  stderr = """
    Held for clarification, and left out
    cy: its right ascensions could equally be in hours or degrees
    targets: lists held for clarification: 1 of 3

    """

  expect run(proposals, "--csv ada bo cy") == CommandResult { exit_code: 1, stdout, stderr }
}

test "a name can't control the terminal, or run in a spreadsheet" {
  expect run(proposals, each("escape", "--csv escape")).stdout.contains("Red\u{fffd}[31m")
  expect run(proposals, "--csv formula").stdout.contains("'=1+2")
}

test "a missing file or a wrong command line prints no report" {
  expect run(proposals, "ada x")
    == CommandResult { exit_code: 2, stderr: "targets: \"x\": no such file or folder\n" }
  expect run(proposals, "").exit_code == 2
  expect run(proposals, "--help").stdout.contains("usage")
}

test "a reader that goes away ends the tool with 141" {
  on_machine(proposals, () => {
    process = start_command("ada")
    process.close_output()
    expect process.wait_for_exit(1m) == 141
  })
}

test "a quoted name keeps its #" {
  lists: List<Text> = [
    "ra,dec,name\n83.6331,22.0145,\"Field # 3\" # second visit\n",
    "\"Field # 4\" 10h00m00s +02°12'00\" # 5\" slit\n",
  ]

  stdout = """
    Lists
    Proposal  Targets  Right ascensions read as
    a               1  decimal degrees, since line 2 is past 24
    b               1  units marked on every row

    Groups of targets within 60 arcseconds
    None

    Catalog
    RA (h:m:s)    Dec (d:m:s)   Proposal  Line  Target
    05:34:31.944  +22:00:52.20  a            2  Field # 3
    10:00:00.000  +02:12:00.00  b            1  Field # 4

    """

  expect run(lettered(lists), "a b") == CommandResult { exit_code: 0, stdout }
}

// Expects the CSV to have just these rows, and the held lists' reasons to begin as given.
fn expect_catalog(lists: [Text], arguments: Str, rows: [Text], held: [Text]) {
  result = run(lettered(lists), "{arguments} --csv")
  expect result.exit_code == if held.is_empty() { 0 } else { 1 }
  expect result.stdout.lines()[1..].join("\n") == rows.join("\n")
  reasons = section(result.stderr, "Held").filter(line => not line.starts_with("targets:"))
  expect reasons.size == held.size
  for at, start in held { expect reasons[at].starts_with(start) }
}

test "a line of units that has hours holds its list" {
  lists: List<Text> = [
    "name RA Dec\n# (h) (deg)\nCrab 5.5755 22.0145\n",
    "# Units: hours, degrees\nCrab 5.5755 22.0145\n",
    "name RA Dec time\n# (deg) (deg) (h)\nM31 10.6847 41.2690 2\n",
  ]

  expect_catalog(
    lists,
    "a b c",
    ["c,3,M31,10.6847000,41.2690000,,"],
    ["a: the comment on line 2 speaks of hours", "b: the comment on line 1 speaks of hours"],
  )
}

test "a list that may be in radians is held" {
  lists: List<Text> = [
    "# name RA(rad) Dec(rad)\nCrab 1.45968 0.38423\n",
    "name,ra,dec\n# RA and Dec in radians\nCrab,1.45968,0.38423\n",
    "# position angles in radians\nField 1.5000 2.2500\nM31 10.6847 41.2690\n",
  ]

  rows: List<Text> = ["c,2,Field,1.5000000,2.2500000,,", "c,3,M31,10.6847000,41.2690000,,"]
  reason = "the comment speaks of radians"
  expect_catalog(lists, "a b c", rows, ["a: line 1: {reason}", "b: line 2: {reason}"])
}

test "the committee can settle a line of units, or a comment about radians" {
  lists: List<Text> = [
    "name RA Dec\n# (h) (deg)\nCrab 5.5755 22.0145\n",
    "# position angles in radians\nField 1.5000 2.2500\n",
  ]

  rows: List<Text> = ["b,2,Field,1.5000000,2.2500000,,", "a,3,Crab,83.6325000,22.0145000,,"]
  expect_catalog(lists, "a b --hours a --degrees b", rows, [])
}

test "a commented header with unknown titles holds its list" {
  lists: List<Text> = [
    "# name,z,alpha,delta\nA,0.158,87.28,2.05\n",
    "# name,dec0,ra0\nCrab,22.0145,83.6331\n",
    "# Target, backup\nM31,10.6847,41.2690\n",
  ]

  held: List<Text> = ["a: line 1: the comment looks like a header", "b: line 1: the comment looks"]
  expect_catalog(lists, "a b c", ["c,2,M31,10.6847000,41.2690000,,"], held)
}

test "a target that awaits its position holds its list" {
  lists: List<Text> = [
    "Crab 83.6331 22.0145\nGRB RA and Dec to follow\n",
    "Vega RA ? Dec ?\nCrab 83.6331 22.0145\n",
    "name,ra,dec,observed?\nM31,10.6847,41.2690,no\nname,ra,dec,observed?\n",
  ]

  held: List<Text> = ["a: line 2: there's no readable position", "b: line 1: there's no readable"]
  expect_catalog(lists, "a b c", ["c,2,M31,10.6847000,41.2690000,,"], held)
}

test "a table that's set two abreast is held, unlike one with guide stars" {
  lists: List<Text> = [
    "name,ra,dec,name,ra,dec\nCrab,83.6331,22.0145,M31,10.6847,41.2690\n",
    "Target,RA,Dec,Star,RA,Dec\nM31,10.6847,41.2690,guide,10.6900,41.2700\n",
  ]

  held: List<Text> = ["a: line 1: the header has two targets side by side"]
  expect_catalog(lists, "a b", ["b,2,M31,10.6847000,41.2690000,,"], held)
}

test "a title's raised h or its minutes aren't dropped" {
  lists: List<Text> = [
    "name,RA (ʰ ᵐ ˢ),Dec (° ′ \u{2033})\nCrab,05 34 31.9,+22 00 52\n",
    "name,RA (ʰ),dec\nCrab,5.5755,22.0145\n",
    "name,RA (min),dec\nCrab,334.53,22.0145\n",
  ]

  held: List<Text> = ["b: the header on line 1 says hours", "c: line 1: the right ascension's only"]
  expect_catalog(lists, "a b c", ["a,2,Crab,83.6329167,22.0144444,,"], held)
}

const new_list = "name,ra,dec\nM1,83.6330,22.0145\nQuasar,187.2780,2.0524\n"

test "an option gives a list's frame, and the list is converted once" {
  arguments = each("--b1950 a", "a --b1950 ./a", "--b1950 a --b1950 ./a", "--hours a --b1950 a")
  expect_catalog(
    ["Crab 05h31m31.4s +21d58m54s\n", "M1 83.6330 22.0145\n", "Crab 184:33:27 -05:47:04\n"],
    "{arguments} --j2000 b --galactic c",
    [
      "b,1,M1,83.6330000,22.0145000,1,0.33",
      "c,1,Crab,83.6330336,22.0144140,1,0.31",
      "a,1,Crab,83.6330993,22.0143525,1,0.31",
    ],
    [],
  )
}

test "each row of a list may have its own frame" {
  mixed = """
    name,Equinox,ra,dec
    3C 273,1950,12h26m33.25s,+02d19m43.3s
    Vega,icrs,18:36:56.3,+38:47:01
    Crab,Galactic,184:33:27,-05:47:04
    """

  rows: List<Text> = [
    "b,2,M1,83.6330000,22.0145000,1,0.33",
    "a,4,Crab,83.6330336,22.0144140,1,0.33",
    "a,2,3C 273,187.2779131,2.0523509,2,0.36",
    "b,3,Quasar,187.2780000,2.0524000,2,0.36",
    "a,3,Vega,279.2345833,38.7836111,,",
  ]

  expect_catalog([mixed, new_list], "a b", rows, [])
  expect section(run(lettered([mixed, new_list]), "a b").stdout, "Converted").join(", ")
    == "a: 1 from B1950, a: 1 from galactic"
}

test "a B1950 target is grouped with its duplicate" {
  old_list = """
    Crab 05h31m31.4s +21d58m54s B1950
    3C 273 12 26 33.25 +02 19 43.3 1950.0
    Vega 18 36 56.3 +38 47 01 2000.0
    """

  stdout = """
    Lists
    Proposal  Targets  Right ascensions read as
    old.txt         3  sexagesimal hours, since line 1 is marked as hours
    new.csv         2  decimal degrees, since line 2 is past 24

    Converted to J2000
    old.txt: 2 from B1950

    Groups of targets within 60 arcseconds
    Group  RA (h:m:s)    Dec (d:m:s)   Proposal  Line  Nearest rival  Target
        1  05:34:31.920  +22:00:52.20  new.csv      2          0.63"  M1
        1  05:34:31.944  +22:00:51.67  old.txt      1          0.63"  Crab
        2  12:29:06.699  +02:03:08.46  old.txt      2          0.36"  3C 273
        2  12:29:06.720  +02:03:08.64  new.csv      3          0.36"  Quasar

    Catalog
    RA (h:m:s)    Dec (d:m:s)   Proposal  Line  Target
    05:34:31.920  +22:00:52.20  new.csv      2  M1
    05:34:31.944  +22:00:51.67  old.txt      1  Crab
    12:29:06.699  +02:03:08.46  old.txt      2  3C 273
    12:29:06.720  +02:03:08.64  new.csv      3  Quasar
    18:36:56.300  +38:47:01.00  old.txt      3  Vega

    """

  files: List<File> = [("old.txt", old_list), ("new.csv", new_list)]
  expect run(files, "old.txt new.csv") == CommandResult { exit_code: 0, stdout }
}

test "B1950 titles are converted at the pole and across the zero-hour line" {
  lists: List<Text> = [
    "# name RA(B1950) Dec(B1950)\nSouth 23h57m26s -00d10m00s\nNorth 23h57m27s +00d10m00s\n"
      + "Pole 00h00m00s +90d00m00s\n",
    "name,DE1950,RA\nEdge,-0.5,359.9\n",
    "name,RAJ2000,DEJ2000\nField,0.001,0.112\n",
  ]

  rows: List<Text> = [
    "c,2,Field,0.0010000,0.1120000,1,7.18",
    "a,3,North,0.0031800,0.4450759,,",
    `"b","2","Edge","0.5406806","-0.2215875","",""`,
    "a,4,Pole,180.3164170,89.7216872,,",
    "a,2,South,359.9990223,0.1117430,1,7.18",
  ]

  expect_catalog(lists, "a b c", rows, [])
}

test "galactic titles are converted, unless the list has right ascensions too" {
  lists: List<Text> = [
    "# name l b\nSgr A* 359.9442 -0.0462\n",
    "name,GLAT (deg),GLON (deg)\nM17,-00:40:12,15:03:00\n",
    "name,l,b,ra,dec\nCenter,0.0,0.0,266.4168,-29.0078\n",
  ]

  rows: List<Text> = [
    `"c","2","Center","266.4168000","-29.0078000","1","0.29"`,
    `"a","2","Sgr A*","266.4168409","-29.0078725","1","0.29"`,
    `"b","2","M17","275.1044286","-16.1760578","",""`,
  ]

  expect_catalog(lists, "a b c", rows, [])
}

test "a frame's option releases no other hold" {
  lists: List<Text> = [
    "name,ra,dec,equinox\nCrab,83.2565,21.9987,1975\n",
    "name,RA (J2000),Dec (J2000),equinox\nCrab,82.8808,21.9817,B1950\n",
    "name,RA (B1950),Dec (J2000)\nCrab,82.8808,22.0145\n",
    "Crab 05:31:31.4 +21:58:54\n",
    "Crab 12h18m14s -05d47m04s\n",
    "name,ra,dec,frame\nM1,05:34:31.9,+22:00:52,FK5\nCrab,184:33:27,-05:47:04,galactic\n",
    new_list,
  ]

  rows: List<Text> = ["g,2,M1,83.6330000,22.0145000,,", "g,3,Quasar,187.2780000,2.0524000,,"]
  held: List<Text> = [
    "b: line 2: it's given two different frames",
    "c: line 1: the titles of the two angles don't agree",
    "f: its right ascensions could equally be in hours or degrees",
    "a: line 2: its equinox or frame has to be",
    "d: its right ascensions could equally be in hours or degrees",
    "e: line 1: a galactic longitude has to be in degrees",
  ]

  expect_catalog(lists, "--j2000 a b c --b1950 d --galactic e f g", rows, held)
}

const doubted_lists: List<Text> = [
  "# Equinox 1950\nCrab 05h31m31.4s +21d58m54s\n",
  "M1 05h34m31.9s +22d00m52s 1950\n",
  "Vega 18h36m56.3s +38d47m01s\n3C 273 12h26m33.25s +02d19m43.3s B1950\n",
  "# In galactic coordinates\nSgr A* 359.9442 -0.0462\n",
  "name,ra,dec,epoch\nOrion,83.2,-5.42,1950.0\n",
  "# Galactic plane survey\nname,ra,dec,epoch,exptime\nPSR B1950+08,148.2888,7.9266,2016.0,1950\n",
]

test "a list whose frame is in doubt is held" {
  held: List<Text> = [
    "a: line 1: the comment speaks of B1950 coordinates, but line 2 gives no frame",
    "b: line 1: it may be B1950; put its frame in a column titled equinox",
    "c: line 2: it's B1950, but line 1 gives no frame",
    "d: line 1: the comment speaks of galactic coordinates, but line 2 gives no frame",
    "e: line 2: it may be B1950",
  ]

  expect_catalog(doubted_lists, "a b c d e f", ["f,3,PSR B1950+08,148.2888000,7.9266000,,"], held)
}

test "the committee can settle a frame" {
  rows: List<Text> = [
    "b,1,M1,83.6329167,22.0144444,1,0.69",
    "a,2,Crab,83.6330993,22.0143525,1,0.69",
    `"e","2","Orion","83.8144092","-5.3885076","",""`,
    "f,3,PSR B1950+08,148.2888000,7.9266000,,",
    "c,2,3C 273,187.2779131,2.0523509,,",
    `"d","2","Sgr A*","266.4168409","-29.0078725","",""`,
    "c,1,Vega,279.2345833,38.7836111,,",
  ]

  expect_catalog(doubted_lists, "--b1950 a --j2000 b --j2000 c --galactic d --b1950 e f", rows, [])
}

test "a list can't be given two frames" {
  arguments = each("--b1950 a --galactic a", "--j2000 a --b1950 ./a", "--galactic a --j2000 a")
  expect run(lettered([new_list]), arguments)
    == CommandResult { exit_code: 2, stderr: "targets: a list can't be in two frames\n" }
}

test "the report counts what was converted, in the lists that aren't held" {
  lists: List<Text> = ["A 15.0 1.0\n", "A 30.0 1.0\nB 45.0 1.0\n", "A 12:30:00 +1:00:00\n"]
  start = """
    Lists
    Proposal  Targets  Right ascensions read as
    a               1  galactic longitudes, in degrees
    b               2  decimal degrees, since line 1 is past 24

    Converted to J2000
    a: 1 from galactic
    b: 2 from B1950

    Groups
    """

  expect run(lettered(lists), "a b c --galactic a --b1950 b --b1950 c").stdout.contains(start)
  expect not run(lettered(lists), "--j2000 a --b1950 c").stdout.contains("Converted")
}

test "a converted list's name can't control the terminal" {
  expect run([("a\u{1b}b", "A 15.0 1.0")], "--b1950 a\u{1b}b").stdout
    .contains("a\u{fffd}b: 1 from B1950")
}

test "--once prints a target once, and counts its repeats" {
  deep_list = """
    name,ra,dec,filter
    M31,10.6847,41.2690,g
    M31,10.6847,41.2690,r
    M31,10.6847,41.2690,i
    M33,23.4621,30.6602,g
    M33,23.4621,30.6602,r
    M33,23.4621,30.6602,i

    """

  stdout = """
    Lists
    Proposal  Targets  Right ascensions read as
    deep.txt        2  decimal degrees, as decimals are, though none is past 24

    Repeats left out
    deep.txt: 4

    Groups of targets within 60 arcseconds
    None

    Catalog
    RA (h:m:s)    Dec (d:m:s)   Proposal  Line  Target
    00:42:44.328  +41:16:08.40  deep.txt     2  M31
    01:33:50.904  +30:39:36.72  deep.txt     5  M33

    """

  expect run([("deep.txt", deep_list)], "deep.txt --once") == CommandResult { exit_code: 0, stdout }
}

test "repeats may be apart, and are never of another list" {
  a_list = """
    Crab 83.6331 22.0145 night1
    Vega 279.2347 38.7837 night1
    Crab 83.6331 22.0145 night2

    """

  c_list = """
    Vega 279.2347 38.7837 g
    Vega 279.2347 38.7837 r
    Vega 279.2347 38.7837 i

    """

  stdout = """
    Lists
    Proposal  Targets  Right ascensions read as
    c.txt           1  decimal degrees, since line 1 is past 24
    b.txt           1  decimal degrees, since line 1 is past 24
    a.txt           2  decimal degrees, since line 1 is past 24

    Repeats left out
    c.txt: 2
    a.txt: 1

    Groups of targets within 60 arcseconds
    Group  RA (h:m:s)    Dec (d:m:s)   Proposal  Line  Nearest rival  Target
        1  05:34:31.944  +22:00:55.80  b.txt        1          3.60"  Crab
        1  05:34:31.944  +22:00:52.20  a.txt        1          3.60"  Crab
        2  18:36:56.328  +38:47:01.32  c.txt        1          0.00"  Vega
        2  18:36:56.328  +38:47:01.32  a.txt        2          0.00"  Vega

    Catalog
    RA (h:m:s)    Dec (d:m:s)   Proposal  Line  Target
    05:34:31.944  +22:00:55.80  b.txt        1  Crab
    05:34:31.944  +22:00:52.20  a.txt        1  Crab
    18:36:56.328  +38:47:01.32  c.txt        1  Vega
    18:36:56.328  +38:47:01.32  a.txt        2  Vega

    """

  files: List<File> = [("a.txt", a_list), ("b.txt", "Crab 83.6331 22.0155\n"), ("c.txt", c_list)]
  expect run(files, "c.txt b.txt a.txt --once") == CommandResult { exit_code: 0, stdout }
}

test "--once leaves repeats out of the CSV, and adds nothing to it" {
  b_list = """
    Mintaka 83.001667 -0.299167 g
    Vega 279.2347 38.7837 g
    Mintaka 83.001667 -0.299167 r

    """

  stdout = """
    proposal,line,name,ra_deg,dec_deg,group,nearest_rival_arcsec
    "a.txt","1","Mintaka","83.0016670","-0.2991670","1","0.00"
    "b.txt","1","Mintaka","83.0016670","-0.2991670","1","0.00"
    b.txt,2,Vega,279.2347000,38.7837000,,

    """

  files: List<File> = [
    ("a.txt", "Mintaka 83.001667 -0.299167 g\nMintaka 83.001667 -0.299167 r\n"),
    ("b.txt", b_list),
  ]
  expect run(files, "a.txt b.txt --csv --once") == CommandResult { exit_code: 0, stdout }
}

test "--once keeps names that differ in case, and rows with no name" {
  a_list = """
    name,ra,dec
    HD 80606 B,140.6566,50.6037
    HD 80606 b,140.6566,50.6037
    ,150.1,2.2
    ,150.1,2.2

    """

  stdout = """
    Lists
    Proposal  Targets  Right ascensions read as
    a.txt           4  decimal degrees, since line 2 is past 24

    Groups of targets within 60 arcseconds
    None

    Catalog
    RA (h:m:s)    Dec (d:m:s)   Proposal  Line  Target
    09:22:37.584  +50:36:13.32  a.txt        2  HD 80606 B
    09:22:37.584  +50:36:13.32  a.txt        3  HD 80606 b
    10:00:24.000  +02:12:00.00  a.txt        4  (unnamed)
    10:00:24.000  +02:12:00.00  a.txt        5  (unnamed)

    """

  expect run([("a.txt", a_list)], "a.txt --once") == CommandResult { exit_code: 0, stdout }
}

test "repeats aren't counted as converted" {
  old_list = """
    Crab 05h31m31.4s +21d58m54s B1950 g
    Crab 05h31m31.4s +21d58m54s B1950 r

    """

  stdout = """
    Lists
    Proposal  Targets  Right ascensions read as
    old.txt         1  units marked on every row

    Converted to J2000
    old.txt: 1 from B1950

    Repeats left out
    old.txt: 1

    Groups of targets within 60 arcseconds
    None

    Catalog
    RA (h:m:s)    Dec (d:m:s)   Proposal  Line  Target
    05:34:31.944  +22:00:51.67  old.txt      1  Crab

    """

  expect run([("old.txt", old_list)], "old.txt --once") == CommandResult { exit_code: 0, stdout }
}

test "an unreadable repeat holds its list, which then has no line of repeats" {
  a_list = """
    Crab 05h34m31.9s +22d00m52s
    Crab 05h34m31.9s +22d00m52s
    Crab 05h34m31.9s

    """

  stdout = """
    Held for clarification, and left out
    a.txt: line 3: there's no readable position (begin a comment with #, and quote an odd name)

    Lists
    Proposal  Targets  Right ascensions read as
    b.txt           1  decimal degrees, since line 1 is past 24

    Repeats left out
    b.txt: 1

    Groups of targets within 60 arcseconds
    None

    Catalog
    RA (h:m:s)    Dec (d:m:s)   Proposal  Line  Target
    18:36:56.328  +38:47:01.32  b.txt        1  Vega

    """

  stderr = "targets: lists held for clarification: 1 of 2\n"
  files: List<File> = [
    ("a.txt", a_list),
    ("b.txt", "Vega 279.2347 38.7837\nVega 279.2347 38.7837\n"),
  ]
  expect run(files, "a.txt b.txt --once") == CommandResult { exit_code: 1, stdout, stderr }
}

test "a repeat can show its list's unit" {
  stdout = """
    Lists
    Proposal  Targets  Right ascensions read as
    a.txt           1  sexagesimal hours, since line 2 is marked as hours

    Repeats left out
    a.txt: 1

    Groups of targets within 60 arcseconds
    None

    Catalog
    RA (h:m:s)    Dec (d:m:s)   Proposal  Line  Target
    05:34:31.900  +22:00:52.00  a.txt        1  Crab

    """

  expect run(
    [("a.txt", "Crab 05:34:31.9 +22:00:52\nCrab 05h34m31.9s +22d00m52s\n")],
    "--once a.txt",
  ) == CommandResult { exit_code: 0, stdout }
}

test "without --once, every row is printed" {
  stdout = """
    Lists
    Proposal  Targets  Right ascensions read as
    a.txt           2  decimal degrees, since line 1 is past 24

    Groups of targets within 60 arcseconds
    None

    Catalog
    RA (h:m:s)    Dec (d:m:s)   Proposal  Line  Target
    18:36:56.328  +38:47:01.32  a.txt        1  Vega
    18:36:56.328  +38:47:01.32  a.txt        2  Vega

    """

  expect run([("a.txt", "Vega 279.2347 38.7837 g\nVega 279.2347 38.7837 r\n")], "a.txt")
    == CommandResult { exit_code: 0, stdout }
}

test "--once keeps a name's other position, and the rival that's near it" {
  lists: List<Text> = ["Tile 30.0 1.0 g\nTile 30.01 1.0 g\nTile 30.01 1.0 r\n", "Rival 30.02 1.0\n"]
  rows: List<Text> = [
    "a,1,Tile,30.0000000,1.0000000,,",
    "a,2,Tile,30.0100000,1.0000000,1,35.99",
    "b,1,Rival,30.0200000,1.0000000,1,35.99",
  ]

  expect_catalog(lists, "a b --once", rows, [])
}

test "a repeat in another frame still counts in how its list was read" {
  list = "name,ra,dec,frame\nPole,0.0,90.0,galactic\nPole,192.85948,27.12825,J2000\n"
  report = run(lettered([list]), "a --once").stdout
  expect section(report, "Lists")[1] == "a 1 decimal degrees, since line 3 is past 24"
  expect report.contains("a: 1 from galactic\n\nRepeats left out\na: 1\n")
}

test "the name of a list with repeats can't control the terminal" {
  expect run([("a\u{1b}b", "A 15.0 1.0\nA 15.0 1.0")], "--once a\u{1b}b").stdout
    .contains("left out\na\u{fffd}b: 1\n")
}

test "angles that are split over columns with no titles of theirs hold the list" {
  lists: List<Text> = [
    "Name,RA,,,Dec,,\nCrab,05,34,31.9,+22,00,52\n",
    "Name,RA,min,sec,Dec,min,sec\nCrab,05,34,31.9,+22,00,52\n",
    "Name,RA,Column1,Dec,Column2\nM31,00h,42.7m,+41d,16m\n",
    "Name,RAh,RAm,RAs,DEd,DEm,DEs\nCrab,05,34,31.9,+22,00,52\n",
    "name,ra,dec,mag\nField A,150,2,18.5\n",
    "name,ra,ra_err,dec,dec_err\nField B,160.0,0.1,3.0,0.1\n",
  ]

  rows: List<Text> = [
    "d,2,Crab,83.6329167,22.0144444,,",
    "e,2,Field A,150.0000000,2.0000000,,",
    "f,2,Field B,160.0000000,3.0000000,,",
  ]

  reason = "line 2: its angles seem split over columns; use titles such as RAh,RAm,RAs"
  held: List<Text> = ["a: {reason}", "c: {reason}", "b: {reason}"]
  expect_catalog(lists, "a --hours b c d e f", rows, held)
}

test "a mark may come before the decimal point" {
  lists: List<Text> = [
    "name,ra,dec\nCrab,83°.6331,+22°.0145\nMintaka,83°.0017,-0°.2992\n",
    "M1 5h.5755 +22d.0145\nM31 00h42m.7 +41°16′.15\nVega 18h36m56s.3 +38°47′01\u{2033}.2\n",
  ]

  rows: List<Text> = [
    "b,2,M31,10.6750000,41.2691667,,",
    `"a","3","Mintaka","83.0017000","-0.2992000","",""`,
    "b,1,M1,83.6325000,22.0145000,1,2.00",
    "a,2,Crab,83.6331000,22.0145000,1,2.00",
    "b,3,Vega,279.2345833,38.7836667,,",
  ]

  expect_catalog(lists, "a b", rows, [])
}

const worded_lists: List<Text> = [
  "Name RA Dec (hours/degrees)\nCrab 5.57554 22.0145\n",
  "Name,RA,Dec [h deg]\nVega,18.61565,38.7837\n",
  "Name RA Dec (radians)\nField 1.45967 0.38423\n",
  "Name RA Dec (equinox B1950)\nOrion 83.2 -5.42\n",
  "name,ra,dec,time (h)\n3C 273,187.2779,2.0524,2\n",
  "name,RA (deg),dec,time (h)\nM31,10.6847,41.2690,2\n",
]

test "the words of a header with no # can hold its list" {
  rows: List<Text> = ["f,2,M31,10.6847000,41.2690000,,", "e,2,3C 273,187.2779000,2.0524000,,"]
  held: List<Text> = [
    "a: the header on line 1 speaks of hours",
    "b: the header on line 1 speaks of hours",
    "c: line 1: the header speaks of radians",
    "d: line 1: the header speaks of B1950 coordinates, but line 2 gives no frame",
  ]

  expect_catalog(worded_lists, "a b c d e f", rows, held)
}

test "the committee can settle a header's words" {
  rows: List<Text> = [
    "c,2,Field,1.4596700,0.3842300,,",
    "a,2,Crab,83.6331000,22.0145000,,",
    `"d","2","Orion","83.8144092","-5.3885076","",""`,
    "b,2,Vega,279.2347500,38.7837000,,",
  ]

  expect_catalog(worded_lists, "--hours a --hours b --degrees c --b1950 d", rows, [])
}

test "a declination that a cell or a title puts in the south isn't read as north" {
  lists: List<Text> = [
    "name,ra,dec_sign,dec\nMintaka,83.0017,-1,0.2992\n",
    "name,ra,dec,hemisphere\nMintaka,83.0017,0.2992,Southern\n",
    "name,ra,Dec (°S)\nMintaka,83.0017,0.2992\n",
    "name ra Dec (S)\nMintaka 83.0017 0.2992\n",
    "name,ra,dec,sign\nM31,10.6847,41.2690,+1\nMintaka,83.0017,-0.2992,-1\n"
      + "3C 273,187.2779,2.0524,north\nVega,279.2347,38.7837,\n",
    "name,RA (H M S),Dec (D M S)\nCrab,05 34 31.9,22 00 52\n",
  ]

  rows: List<Text> = [
    "e,2,M31,10.6847000,41.2690000,,",
    `"e","3","Mintaka","83.0017000","-0.2992000","",""`,
    "f,2,Crab,83.6329167,22.0144444,,",
    "e,4,3C 273,187.2779000,2.0524000,,",
    "e,5,Vega,279.2347000,38.7837000,,",
  ]

  held = ["a", "b", "c", "d"].map(list => "{list}: line 2: a declination's sign has to be")
  expect_catalog(lists, "a b c d e f", rows, held)
}

test "the name comes from the column with the best title for it" {
  lists: List<Text> = [
    "Priority,Target ID,RA,Dec\n1,HD 80606 B,140.6566,50.6037\n1,HD 80606 b,140.6566,50.6037\n",
    "Source,Name,RA,Dec\nSIMBAD,TRAPPIST-1 b,346.6224,-5.0414\n"
      + "SIMBAD,TRAPPIST-1 c,346.6224,-5.0414\n",
    "ra,dec,pmra,pmdec,main_id\n269.4521,4.6934,-801.5,10362.4,Barnard\n",
    "RA,Dec,Mag,ID\n83.6331,22.0145,8.4,Crab\n",
    "ID,Source,RA,Dec\n1,M31,10.6847,41.2690\n2,M31,10.6847,41.2690\n",
  ]

  rows: List<Text> = [
    "e,2,M31,10.6847000,41.2690000,,",
    "d,2,Crab,83.6331000,22.0145000,,",
    "a,2,HD 80606 B,140.6566000,50.6037000,,",
    "a,3,HD 80606 b,140.6566000,50.6037000,,",
    "c,2,Barnard,269.4521000,4.6934000,,",
    `"b","2","TRAPPIST-1 b","346.6224000","-5.0414000","",""`,
    `"b","3","TRAPPIST-1 c","346.6224000","-5.0414000","",""`,
  ]

  expect_catalog(lists, "--once a b c d e", rows, [])
}

test "a guessed name only makes a repeat from the one column before the position" {
  lists: List<Text> = [
    "ra,dec,filter\n150.1,2.2,g\n150.1,2.2,g\n",
    "Field,RA,Dec,Filter\nDeep 1,34.5,5.5,g\nDeep 1,34.5,5.5,r\n",
    "Grade,Planet,RA,Dec\nA,HD 80606 B,140.6566,50.6037\nA,HD 80606 b,140.6566,50.6037\n",
  ]

  rows: List<Text> = [
    "b,2,Deep 1,34.5000000,5.5000000,,",
    "c,2,A,140.6566000,50.6037000,,",
    "c,3,A,140.6566000,50.6037000,,",
    "a,2,g,150.1000000,2.2000000,,",
    "a,3,g,150.1000000,2.2000000,,",
  ]

  expect_catalog(lists, "--once a b c", rows, [])
}

test "a chain of links makes one group, across the zero-hour line and a pole" {
  lists: List<Text> = [
    "West 359.9900 0.0000\nFar 0.0300 0.0000\nPole A 10.0000 89.9960\n",
    "Middle 0.0000 0.0000\nPole B 190.0000 89.9960\n",
    "East 0.0100 0.0000\n",
  ]

  stdout = """
    proposal,line,name,ra_deg,dec_deg,group,nearest_rival_arcsec
    b,1,Middle,0.0000000,0.0000000,1,36.00
    c,1,East,0.0100000,0.0000000,1,36.00
    a,2,Far,0.0300000,0.0000000,,
    a,3,Pole A,10.0000000,89.9960000,2,28.80
    b,2,Pole B,190.0000000,89.9960000,2,28.80
    a,1,West,359.9900000,0.0000000,1,36.00

    """

  expect run(lettered(lists), "--csv --radius 36 a b c") == CommandResult { exit_code: 0, stdout }
}

test "rounding carries into the hours and degrees, and keeps a minus before zero" {
  lists: List<Text> = ["Carry 05h59m59.9996s +29d59m59.996s\nEdge 23h59m59.9996s -00d00m00.004s\n"]

  stdout = """
    Lists
    Proposal  Targets  Right ascensions read as
    a               2  units marked on every row

    Groups of targets within 60 arcseconds
    None

    Catalog
    RA (h:m:s)    Dec (d:m:s)   Proposal  Line  Target
    00:00:00.000  -00:00:00.00  a            2  Edge
    06:00:00.000  +30:00:00.00  a            1  Carry

    """

  expect run(lettered(lists), "a ./a") == CommandResult { exit_code: 0, stdout }
}

test "every reason of every held list is printed" {
  lists: List<Text> = [
    "A 01:00:60 +01:00:00\nB 02:00:00 +90:00:01\nC TBD\n",
    "# to follow\n",
    "A 187 30 00 +01 00 00\nB 1h30m +1d00m\n",
  ]

  stdout = """
    Held for clarification, and left out
    a: its right ascensions could equally be in hours or degrees
    a: line 1: minutes and seconds have to be below 60
    a: line 2: the declination isn't from -90 to +90 degrees
    a: line 3: there's no readable position (begin a comment with #, and quote an odd name)
    b: it has no targets
    c: line 2 is marked as hours, but line 1 is past 24

    """

  stderr = "targets: lists held for clarification: 3 of 3\n"
  expect run(lettered(lists), "a b c") == CommandResult { exit_code: 1, stdout, stderr }
}

test "a comment is blamed before a header, and a sentence before a line of units" {
  lists: List<Text> = [
    "Name RA Dec (radians)\n# in radians\nA 1.5000 0.5000\n",
    "Name RA Dec [h deg]\n# (h) (deg)\n# RA is in hours\nA 5.5000 1.0000\n",
    "Name RA Dec (equinox B1950)\n# from FK4\nA 83.2000 -5.4200\n",
    "Name RA(deg) Dec\n# (h) (deg)\nA 05:30:00 +01:00:00\n",
    "Name RA(deg) Dec\n# RA is in hours\nA 05:30:00 +01:00:00\n",
  ]

  stdout = """
    Held for clarification, and left out
    a: line 2: the comment speaks of radians, which aren't read; give positions in degrees
    b: the comment on line 3 speaks of hours, but plain decimals are usually degrees
    c: line 2: the comment speaks of B1950 coordinates, but line 3 gives no frame
    d: its right ascensions could equally be in hours or degrees, since the comment on line 2 speaks of hours
    e: its right ascensions could equally be in hours or degrees

    """

  stderr = "targets: lists held for clarification: 5 of 5\n"
  expect run(lettered(lists), "a b c d e") == CommandResult { exit_code: 1, stdout, stderr }
}

test "tabs and comments that leave a row's columns unclear hold its list" {
  lists: List<Text> = [
    "Name\t\tRA\t\tDec\nCrab\t83.6331\t22.0145\n",
    "name\t\tra\tdec\tmag\tnote\nAndromeda\t10.68\t41.27\t3.4\n",
    "name\tra\tdec\t\tsign\nMintaka\t83.0017\t0.2992\tneg\n",
    "name,dec,ra\n# RA Dec checked\nCrab,22.0145,83.6331\n",
  ]

  stdout = """
    Held for clarification, and left out
    b: line 2: the header's columns can't be matched; use commas, and one column for each angle
    c: line 2: a declination's sign has to be a + or a - just before it
    d: line 3: a comment above it looks like a header, and gives another position

    Lists
    Proposal  Targets  Right ascensions read as
    a               1  decimal degrees, since line 2 is past 24

    Groups of targets within 60 arcseconds
    None

    Catalog
    RA (h:m:s)    Dec (d:m:s)   Proposal  Line  Target
    05:34:31.944  +22:00:52.20  a            2  Crab

    """

  stderr = "targets: lists held for clarification: 3 of 4\n"
  expect run(lettered(lists), "a b c d") == CommandResult { exit_code: 1, stdout, stderr }
}

test "--once goes by the column for the name, and keeps rows whose name may miss it" {
  lists: List<Text> = [
    "Priority RA Dec Name\n1 30.000 1.000 B\n1 30.000 1.000 b\n",
    "ID,Name,RAh,RAm,RAs,DEd,DEm,DEs\n1,Crab,05,34,31.9,+22,00,52\n2,Crab,05,34,31.9,+22,00,52\n",
    "Name RA Dec ID\nVega 279.2347 38.7837 7\nVega 279.2347 38.7837 8\n",
  ]

  stdout = """
    proposal,line,name,ra_deg,dec_deg,group,nearest_rival_arcsec
    a,2,1,30.0000000,1.0000000,,
    a,3,1,30.0000000,1.0000000,,
    b,2,Crab,83.6329167,22.0144444,,
    c,2,Vega,279.2347000,38.7837000,,

    """

  expect run(lettered(lists), "--csv --once a b c") == CommandResult { exit_code: 0, stdout }
}

test "a Markdown table and a spreadsheet's export are read, with their line endings" {
  lists: List<Text> = [
    "| Name | RA | Dec |\r\n|---|---|---|\r\n| M31 | 10.6847 | 41.2690 |\r\n",
    "\u{feff}name;ra;dec\r=1+2;30.0;1.0\rMintaka;83.0017;−0.2992\r",
  ]

  stdout = """
    proposal,line,name,ra_deg,dec_deg,group,nearest_rival_arcsec
    a,3,M31,10.6847000,41.2690000,,
    "b","2","'=1+2","30.0000000","1.0000000","",""
    "b","3","Mintaka","83.0017000","-0.2992000","",""

    """

  expect run(lettered(lists), "--csv a b") == CommandResult { exit_code: 0, stdout }
}

// The rest sends generated proposals through the whole command, and reads both outputs back.

// Places are in the catalog's order, and those in one patch are within the radius of each other.
table Place   | patch: Int | written: Str          | clock: Str                  | degrees: Str {
  origin      | 0          | "0h00m00s +0d00m00s"  | "00:00:00.000 +00:00:00.00" | "0.0000000 0.0000000"
  north_pole  | 1          | "30.0 89.999"         | "02:00:00.000 +89:59:56.40" | "30.0000000 89.9990000"
  virgo       | 2          | "187d30m00 −00:30:00" | "12:30:00.000 -00:30:00.00" | "187.5000000 -0.5000000"
  past_pole   | 1          | "14h00m +89d59m51s"   | "14:00:00.000 +89:59:51.00" | "210.0000000 89.9975000"
  before_zero | 0          | "359.999 -0.001"      | "23:59:59.760 -00:00:03.60" | "359.9990000 -0.0010000"
}

type Flaw = unclear_unit | bad_row
data Request { place: Place, is_after_comment: Bool }
type Requests = List<Request> where 1 <= it.size <= 5
data Application { requests: Requests, flaw: Flaw? }
type Applications = List<Application> where 1 <= it.size <= 4

data Wanted { proposal: Text, line: Int, place: Place }

// Returns the files p0, p1 and so on, and the targets that belong in the catalog, in order.
fn submit(applications: [Application], once: Bool) -> (List<File>, List<Wanted>) {
  var files = List<File>(), wanted = List<Wanted>()
  for at, application in applications {
    var lines = List<Text>()
    for done, request in application.requests {
      if request.is_after_comment { lines.push("# next") }
      lines.push("{request.place.name} {request.place.written}")
      is_repeat = once and application.requests[..done].any(above => above.place == request.place)
      if application.flaw is none and not is_repeat {
        wanted.push(Wanted { proposal: "p{at}", line: lines.size, place: request.place })
      }
    }

    if application.flaw == :bad_row { lines.push("Later TBD") }
    if application.flaw == :unclear_unit { lines = ["A 187.5 1.5", "B 12:30:00 +01:30:00"] }
    files.push(("p{at}", lines.join("\n")))
  }

  (files, wanted.sorted_by(target => Int(target.place)))
}

// The patches that more than one proposal asks for, in the order of their first targets.
fn shared_patches(wanted: [Wanted]) -> List<Int> {
  var patches = List<Int>()
  for target in wanted {
    patch = target.place.patch
    if wanted.any(other => other.place.patch == patch and other.proposal != target.proposal) {
      patches.push_unique(patch)
    }
  }

  patches
}

// The lines below a section's title, with single spaces between their words.
fn section(report: Str, title: Str) -> List<Text> {
  var lines = List<Text>()
  for part in report.split_text("\n\n") {
    if not part.starts_with(title) { continue }
    for line in part.lines()[1..] { lines.push(line.words().list().join(" ")) }
  }

  lines
}

fn held_names(report: Str) -> List<Text> {
  var names = List<Text>()
  for line in section(report, "Held") {
    if line.starts_with("p") { names.push_unique(line.cut(':').0) }
  }

  names
}

test "each target is in both outputs with its group, or its list is named as held" (
  applications: Applications,
) {
  once = each(false, true)
  (files, wanted) = submit(applications, once)
  patches = shared_patches(wanted)
  names = List.filled_by(applications.size, at => "p{at}")
  held = names.filter(name => not wanted.any(target => target.proposal == name))

  arguments = names.join(" ") + if once { " --once" } else { "" }
  in_text = run(files, arguments)
  expect in_text.exit_code == if held.is_empty() { 0 } else { 1 }
  expect held_names(in_text.stdout) == held
  expect section(in_text.stdout, "Catalog").filter(line => not line.starts_with("RA"))
    == wanted.map(
      target => "{target.place.clock} {target.proposal} {target.line} {target.place.name}"
    )

  var counts = List<Text>(), left_out = List<Text>()
  for at, name in names {
    if held.has(name) { continue }
    kept = wanted.count(target => target.proposal == name)
    counts.push("{name} {kept}")
    repeats = applications[at].requests.size - kept
    if repeats > 0 { left_out.push("{name}: {repeats}") }
  }

  expect section(in_text.stdout, "Repeats left out") == left_out
  expect section(in_text.stdout, "Lists")
      .filter(line => line.starts_with("p"))
      .map(line => line.words().list()[..2].join(" "))
    == counts

  var members = List<Text>()
  for at, patch in patches {
    for target in wanted.filter(target => target.place.patch == patch) {
      members.push("{at + 1} {target.place.clock} {target.proposal} {target.line}")
    }
  }

  expect section(in_text.stdout, "Groups")
      .filter(line => line[0].is_digit())
      .map(line => line.words().list()[..5].join(" "))
    == members

  in_csv = run(files, "--csv {arguments}")
  expect in_csv.exit_code == in_text.exit_code
  expect held_names(in_csv.stderr) == held
  expect csv.rows(in_csv.stdout, ',')[1..].map(row => row[..6].join(" ")) == wanted.map(target => {
    group = if patches.find(target.place.patch) is some(at) { "{at + 1}" } else { "" }
    "{target.proposal} {target.line} {target.place.name} {target.place.degrees} {group}"
  })
}
