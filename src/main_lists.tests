// Runs the whole command on lists of many styles.
import server/scenarios { CommandResult }
import ./main { expect_catalog, lettered, run }

with scenarios

// Cells and angles

test "a quoted name keeps its #" {
  lists: List<Text> = [
    "ra,dec,name\n83.6331,22.0145,\"Field # 3\" # second visit\n",
    "\"Field # 4\" 10h00m00s +02°12'00\" # 5\" slit\n",
  ]

  stdout = """
    Lists
    Proposal  Targets  Right ascensions read as
    a               1  decimal degrees, since line 2 is past 24
    b               1  units marked on every row

    Groups of targets within 60 arcseconds
    None

    Catalog
    RA (h:m:s)    Dec (d:m:s)   Proposal  Line  Target
    05:34:31.944  +22:00:52.20  a            2  Field # 3
    10:00:00.000  +02:12:00.00  b            1  Field # 4

    """

  expect run(lettered(lists), "a b") == CommandResult { exit_code: 0, stdout }
}

test "a Markdown table and a spreadsheet's export are read, with their line endings" {
  lists: List<Text> = [
    "| Name | RA | Dec |\r\n|---|---|---|\r\n| M31 | 10.6847 | 41.2690 |\r\n",
    "\u{feff}name;ra;dec\r=1+2;30.0;1.0\rMintaka;83.0017;−0.2992\r",
  ]

  stdout = """
    proposal,line,name,ra_deg,dec_deg,group,nearest_rival_arcsec
    a,3,M31,10.6847000,41.2690000,,
    "b","2","'=1+2","30.0000000","1.0000000","",""
    "b","3","Mintaka","83.0017000","-0.2992000","",""

    """

  expect run(lettered(lists), "--csv a b") == CommandResult { exit_code: 0, stdout }
}

test "a mark may come before the decimal point" {
  lists: List<Text> = [
    "name,ra,dec\nCrab,83°.6331,+22°.0145\nMintaka,83°.0017,-0°.2992\n",
    "M1 5h.5755 +22d.0145\nM31 00h42m.7 +41°16′.15\nVega 18h36m56s.3 +38°47′01\u{2033}.2\n",
  ]

  rows: List<Text> = [
    "b,2,M31,10.6750000,41.2691667,,",
    `"a","3","Mintaka","83.0017000","-0.2992000","",""`,
    "b,1,M1,83.6325000,22.0145000,1,2.00",
    "a,2,Crab,83.6331000,22.0145000,1,2.00",
    "b,3,Vega,279.2345833,38.7836667,,",
  ]

  expect_catalog(lists, "a b", rows, [])
}

test "angles that are split over columns with no titles of theirs hold the list" {
  lists: List<Text> = [
    "Name,RA,,,Dec,,\nCrab,05,34,31.9,+22,00,52\n",
    "Name,RA,min,sec,Dec,min,sec\nCrab,05,34,31.9,+22,00,52\n",
    "Name,RA,Column1,Dec,Column2\nM31,00h,42.7m,+41d,16m\n",
    "Name,RAh,RAm,RAs,DEd,DEm,DEs\nCrab,05,34,31.9,+22,00,52\n",
    "name,ra,dec,mag\nField A,150,2,18.5\n",
    "name,ra,ra_err,dec,dec_err\nField B,160.0,0.1,3.0,0.1\n",
  ]

  rows: List<Text> = [
    "d,2,Crab,83.6329167,22.0144444,,",
    "e,2,Field A,150.0000000,2.0000000,,",
    "f,2,Field B,160.0000000,3.0000000,,",
  ]

  reason = "line 2: its angles seem split over columns; use titles such as RAh,RAm,RAs"
  held: List<Text> = ["a: {reason}", "c: {reason}", "b: {reason}"]
  expect_catalog(lists, "a --hours b c d e f", rows, held)
}

test "a declination that a cell or a title puts in the south isn't read as north" {
  lists: List<Text> = [
    "name,ra,dec_sign,dec\nMintaka,83.0017,-1,0.2992\n",
    "name,ra,dec,hemisphere\nMintaka,83.0017,0.2992,Southern\n",
    "name,ra,Dec (°S)\nMintaka,83.0017,0.2992\n",
    "name ra Dec (S)\nMintaka 83.0017 0.2992\n",
    "name,ra,dec,sign\nM31,10.6847,41.2690,+1\nMintaka,83.0017,-0.2992,-1\n"
      + "3C 273,187.2779,2.0524,north\nVega,279.2347,38.7837,\n",
    "name,RA (H M S),Dec (D M S)\nCrab,05 34 31.9,22 00 52\n",
  ]

  rows: List<Text> = [
    "e,2,M31,10.6847000,41.2690000,,",
    `"e","3","Mintaka","83.0017000","-0.2992000","",""`,
    "f,2,Crab,83.6329167,22.0144444,,",
    "e,4,3C 273,187.2779000,2.0524000,,",
    "e,5,Vega,279.2347000,38.7837000,,",
  ]

  held = ["a", "b", "c", "d"].map(list => "{list}: line 2: a declination's sign has to be")
  expect_catalog(lists, "a b c d e f", rows, held)
}

// Headers

test "a commented header with unknown titles holds its list" {
  lists: List<Text> = [
    "# name,z,alpha,delta\nA,0.158,87.28,2.05\n",
    "# name,dec0,ra0\nCrab,22.0145,83.6331\n",
    "# Target, backup\nM31,10.6847,41.2690\n",
  ]

  held: List<Text> = ["a: line 1: the comment looks like a header", "b: line 1: the comment looks"]
  expect_catalog(lists, "a b c", ["c,2,M31,10.6847000,41.2690000,,"], held)
}

test "a target that awaits its position holds its list" {
  lists: List<Text> = [
    "Crab 83.6331 22.0145\nGRB RA and Dec to follow\n",
    "Vega RA ? Dec ?\nCrab 83.6331 22.0145\n",
    "name,ra,dec,observed?\nM31,10.6847,41.2690,no\nname,ra,dec,observed?\n",
  ]

  held: List<Text> = ["a: line 2: there's no readable position", "b: line 1: there's no readable"]
  expect_catalog(lists, "a b c", ["c,2,M31,10.6847000,41.2690000,,"], held)
}

test "a table that's set two abreast is held, unlike one with guide stars" {
  lists: List<Text> = [
    "name,ra,dec,name,ra,dec\nCrab,83.6331,22.0145,M31,10.6847,41.2690\n",
    "Target,RA,Dec,Star,RA,Dec\nM31,10.6847,41.2690,guide,10.6900,41.2700\n",
  ]

  held: List<Text> = ["a: line 1: the header has two targets side by side"]
  expect_catalog(lists, "a b", ["b,2,M31,10.6847000,41.2690000,,"], held)
}

test "a title's raised h or its minutes aren't dropped" {
  lists: List<Text> = [
    "name,RA (ʰ ᵐ ˢ),Dec (° ′ \u{2033})\nCrab,05 34 31.9,+22 00 52\n",
    "name,RA (ʰ),dec\nCrab,5.5755,22.0145\n",
    "name,RA (min),dec\nCrab,334.53,22.0145\n",
  ]

  held: List<Text> = ["b: the header on line 1 says hours", "c: line 1: the right ascension's only"]
  expect_catalog(lists, "a b c", ["a,2,Crab,83.6329167,22.0144444,,"], held)
}

test "tabs and comments that leave a row's columns unclear hold its list" {
  lists: List<Text> = [
    "Name\t\tRA\t\tDec\nCrab\t83.6331\t22.0145\n",
    "name\t\tra\tdec\tmag\tnote\nAndromeda\t10.68\t41.27\t3.4\n",
    "name\tra\tdec\t\tsign\nMintaka\t83.0017\t0.2992\tneg\n",
    "name,dec,ra\n# RA Dec checked\nCrab,22.0145,83.6331\n",
  ]

  stdout = """
    Held for clarification, and left out
    b: line 2: the header's columns can't be matched; use commas, and one column for each angle
    c: line 2: a declination's sign has to be a + or a - just before it
    d: line 3: a comment above it looks like a header, and gives another position

    Lists
    Proposal  Targets  Right ascensions read as
    a               1  decimal degrees, since line 2 is past 24

    Groups of targets within 60 arcseconds
    None

    Catalog
    RA (h:m:s)    Dec (d:m:s)   Proposal  Line  Target
    05:34:31.944  +22:00:52.20  a            2  Crab

    """

  stderr = "targets: lists held for clarification: 3 of 4\n"
  expect run(lettered(lists), "a b c d") == CommandResult { exit_code: 1, stdout, stderr }
}

// Doubt from a list's words

test "a line of units that has hours holds its list" {
  lists: List<Text> = [
    "name RA Dec\n# (h) (deg)\nCrab 5.5755 22.0145\n",
    "# Units: hours, degrees\nCrab 5.5755 22.0145\n",
    "name RA Dec time\n# (deg) (deg) (h)\nM31 10.6847 41.2690 2\n",
  ]

  expect_catalog(
    lists,
    "a b c",
    ["c,3,M31,10.6847000,41.2690000,,"],
    ["a: the comment on line 2 speaks of hours", "b: the comment on line 1 speaks of hours"],
  )
}

test "a list that may be in radians is held" {
  lists: List<Text> = [
    "# name RA(rad) Dec(rad)\nCrab 1.45968 0.38423\n",
    "name,ra,dec\n# RA and Dec in radians\nCrab,1.45968,0.38423\n",
    "# position angles in radians\nField 1.5000 2.2500\nM31 10.6847 41.2690\n",
  ]

  rows: List<Text> = ["c,2,Field,1.5000000,2.2500000,,", "c,3,M31,10.6847000,41.2690000,,"]
  reason = "the comment speaks of radians"
  expect_catalog(lists, "a b c", rows, ["a: line 1: {reason}", "b: line 2: {reason}"])
}

test "the committee can settle a line of units, or a comment about radians" {
  lists: List<Text> = [
    "name RA Dec\n# (h) (deg)\nCrab 5.5755 22.0145\n",
    "# position angles in radians\nField 1.5000 2.2500\n",
  ]

  rows: List<Text> = ["b,2,Field,1.5000000,2.2500000,,", "a,3,Crab,83.6325000,22.0145000,,"]
  expect_catalog(lists, "a b --hours a --degrees b", rows, [])
}

const worded_lists: List<Text> = [
  "Name RA Dec (hours/degrees)\nCrab 5.57554 22.0145\n",
  "Name,RA,Dec [h deg]\nVega,18.61565,38.7837\n",
  "Name RA Dec (radians)\nField 1.45967 0.38423\n",
  "Name RA Dec (equinox B1950)\nOrion 83.2 -5.42\n",
  "name,ra,dec,time (h)\n3C 273,187.2779,2.0524,2\n",
  "name,RA (deg),dec,time (h)\nM31,10.6847,41.2690,2\n",
]

test "the words of a header with no # can hold its list" {
  rows: List<Text> = ["f,2,M31,10.6847000,41.2690000,,", "e,2,3C 273,187.2779000,2.0524000,,"]
  held: List<Text> = [
    "a: the header on line 1 speaks of hours",
    "b: the header on line 1 speaks of hours",
    "c: line 1: the header speaks of radians",
    "d: line 1: the header speaks of B1950 coordinates, but line 2 gives no frame",
  ]

  expect_catalog(worded_lists, "a b c d e f", rows, held)
}

test "the committee can settle a header's words" {
  rows: List<Text> = [
    "c,2,Field,1.4596700,0.3842300,,",
    "a,2,Crab,83.6331000,22.0145000,,",
    `"d","2","Orion","83.8144092","-5.3885076","",""`,
    "b,2,Vega,279.2347500,38.7837000,,",
  ]

  expect_catalog(worded_lists, "--hours a --hours b --degrees c --b1950 d", rows, [])
}

test "a comment is blamed before a header, and a sentence before a line of units" {
  lists: List<Text> = [
    "Name RA Dec (radians)\n# in radians\nA 1.5000 0.5000\n",
    "Name RA Dec [h deg]\n# (h) (deg)\n# RA is in hours\nA 5.5000 1.0000\n",
    "Name RA Dec (equinox B1950)\n# from FK4\nA 83.2000 -5.4200\n",
    "Name RA(deg) Dec\n# (h) (deg)\nA 05:30:00 +01:00:00\n",
    "Name RA(deg) Dec\n# RA is in hours\nA 05:30:00 +01:00:00\n",
  ]

  stdout = """
    Held for clarification, and left out
    a: line 2: the comment speaks of radians, which aren't read; give positions in degrees
    b: the comment on line 3 speaks of hours, but plain decimals are usually degrees
    c: line 2: the comment speaks of B1950 coordinates, but line 3 gives no frame
    d: its right ascensions could equally be in hours or degrees, since the comment on line 2 speaks of hours
    e: its right ascensions could equally be in hours or degrees

    """

  stderr = "targets: lists held for clarification: 5 of 5\n"
  expect run(lettered(lists), "a b c d e") == CommandResult { exit_code: 1, stdout, stderr }
}
