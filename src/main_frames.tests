// Runs the whole command on B1950 and galactic lists.
import server/scenarios { CommandResult }
import ./main { File, expect_catalog, lettered, run, section }

with scenarios

const new_list = "name,ra,dec\nM1,83.6330,22.0145\nQuasar,187.2780,2.0524\n"

// Converting

test "an option gives a list's frame, and the list is converted once" {
  arguments = each("--b1950 a", "a --b1950 ./a", "--b1950 a --b1950 ./a", "--hours a --b1950 a")
  expect_catalog(
    ["Crab 05h31m31.4s +21d58m54s\n", "M1 83.6330 22.0145\n", "Crab 184:33:27 -05:47:04\n"],
    "{arguments} --j2000 b --galactic c",
    [
      "b,1,M1,83.6330000,22.0145000,1,0.33",
      "c,1,Crab,83.6330336,22.0144140,1,0.31",
      "a,1,Crab,83.6330993,22.0143525,1,0.31",
    ],
    [],
  )
}

test "each row of a list may have its own frame" {
  mixed = """
    name,Equinox,ra,dec
    3C 273,1950,12h26m33.25s,+02d19m43.3s
    Vega,icrs,18:36:56.3,+38:47:01
    Crab,Galactic,184:33:27,-05:47:04
    """

  rows: List<Text> = [
    "b,2,M1,83.6330000,22.0145000,1,0.33",
    "a,4,Crab,83.6330336,22.0144140,1,0.33",
    "a,2,3C 273,187.2779131,2.0523509,2,0.36",
    "b,3,Quasar,187.2780000,2.0524000,2,0.36",
    "a,3,Vega,279.2345833,38.7836111,,",
  ]

  expect_catalog([mixed, new_list], "a b", rows, [])
  expect section(run(lettered([mixed, new_list]), "a b").stdout, "Converted").join(", ")
    == "a: 1 from B1950, a: 1 from galactic"
}

test "a B1950 target is grouped with its duplicate" {
  old_list = """
    Crab 05h31m31.4s +21d58m54s B1950
    3C 273 12 26 33.25 +02 19 43.3 1950.0
    Vega 18 36 56.3 +38 47 01 2000.0
    """

  stdout = """
    Lists
    Proposal  Targets  Right ascensions read as
    old.txt         3  sexagesimal hours, since line 1 is marked as hours
    new.csv         2  decimal degrees, since line 2 is past 24

    Converted to J2000
    old.txt: 2 from B1950

    Groups of targets within 60 arcseconds
    Group  RA (h:m:s)    Dec (d:m:s)   Proposal  Line  Nearest rival  Target
        1  05:34:31.920  +22:00:52.20  new.csv      2          0.63"  M1
        1  05:34:31.944  +22:00:51.67  old.txt      1          0.63"  Crab
        2  12:29:06.699  +02:03:08.46  old.txt      2          0.36"  3C 273
        2  12:29:06.720  +02:03:08.64  new.csv      3          0.36"  Quasar

    Catalog
    RA (h:m:s)    Dec (d:m:s)   Proposal  Line  Target
    05:34:31.920  +22:00:52.20  new.csv      2  M1
    05:34:31.944  +22:00:51.67  old.txt      1  Crab
    12:29:06.699  +02:03:08.46  old.txt      2  3C 273
    12:29:06.720  +02:03:08.64  new.csv      3  Quasar
    18:36:56.300  +38:47:01.00  old.txt      3  Vega

    """

  files: List<File> = [("old.txt", old_list), ("new.csv", new_list)]
  expect run(files, "old.txt new.csv") == CommandResult { exit_code: 0, stdout }
}

test "B1950 titles are converted at the pole and across the zero-hour line" {
  lists: List<Text> = [
    "# name RA(B1950) Dec(B1950)\nSouth 23h57m26s -00d10m00s\nNorth 23h57m27s +00d10m00s\n"
      + "Pole 00h00m00s +90d00m00s\n",
    "name,DE1950,RA\nEdge,-0.5,359.9\n",
    "name,RAJ2000,DEJ2000\nField,0.001,0.112\n",
  ]

  rows: List<Text> = [
    "c,2,Field,0.0010000,0.1120000,1,7.18",
    "a,3,North,0.0031800,0.4450759,,",
    `"b","2","Edge","0.5406806","-0.2215875","",""`,
    "a,4,Pole,180.3164170,89.7216872,,",
    "a,2,South,359.9990223,0.1117430,1,7.18",
  ]

  expect_catalog(lists, "a b c", rows, [])
}

test "galactic titles are converted, unless the list has right ascensions too" {
  lists: List<Text> = [
    "# name l b\nSgr A* 359.9442 -0.0462\n",
    "name,GLAT (deg),GLON (deg)\nM17,-00:40:12,15:03:00\n",
    "name,l,b,ra,dec\nCenter,0.0,0.0,266.4168,-29.0078\n",
  ]

  rows: List<Text> = [
    `"c","2","Center","266.4168000","-29.0078000","1","0.29"`,
    `"a","2","Sgr A*","266.4168409","-29.0078725","1","0.29"`,
    `"b","2","M17","275.1044286","-16.1760578","",""`,
  ]

  expect_catalog(lists, "a b c", rows, [])
}

test "the report counts what was converted, in the lists that aren't held" {
  lists: List<Text> = ["A 15.0 1.0\n", "A 30.0 1.0\nB 45.0 1.0\n", "A 12:30:00 +1:00:00\n"]
  start = """
    Lists
    Proposal  Targets  Right ascensions read as
    a               1  galactic longitudes, in degrees
    b               2  decimal degrees, since line 1 is past 24

    Converted to J2000
    a: 1 from galactic
    b: 2 from B1950

    Groups
    """

  expect run(lettered(lists), "a b c --galactic a --b1950 b --b1950 c").stdout.contains(start)
  expect not run(lettered(lists), "--j2000 a --b1950 c").stdout.contains("Converted")
}

test "a converted list's name can't control the terminal" {
  expect run([("a\u{1b}b", "A 15.0 1.0")], "--b1950 a\u{1b}b").stdout
    .contains("a\u{fffd}b: 1 from B1950")
}

// Holding and releasing

const doubted_lists: List<Text> = [
  "# Equinox 1950\nCrab 05h31m31.4s +21d58m54s\n",
  "M1 05h34m31.9s +22d00m52s 1950\n",
  "Vega 18h36m56.3s +38d47m01s\n3C 273 12h26m33.25s +02d19m43.3s B1950\n",
  "# In galactic coordinates\nSgr A* 359.9442 -0.0462\n",
  "name,ra,dec,epoch\nOrion,83.2,-5.42,1950.0\n",
  "# Galactic plane survey\nname,ra,dec,epoch,exptime\nPSR B1950+08,148.2888,7.9266,2016.0,1950\n",
]

test "a list whose frame is in doubt is held" {
  held: List<Text> = [
    "a: line 1: the comment speaks of B1950 coordinates, but line 2 gives no frame",
    "b: line 1: it may be B1950; put its frame in a column titled equinox",
    "c: line 2: it's B1950, but line 1 gives no frame",
    "d: line 1: the comment speaks of galactic coordinates, but line 2 gives no frame",
    "e: line 2: it may be B1950",
  ]

  expect_catalog(doubted_lists, "a b c d e f", ["f,3,PSR B1950+08,148.2888000,7.9266000,,"], held)
}

test "the committee can settle a frame" {
  rows: List<Text> = [
    "b,1,M1,83.6329167,22.0144444,1,0.69",
    "a,2,Crab,83.6330993,22.0143525,1,0.69",
    `"e","2","Orion","83.8144092","-5.3885076","",""`,
    "f,3,PSR B1950+08,148.2888000,7.9266000,,",
    "c,2,3C 273,187.2779131,2.0523509,,",
    `"d","2","Sgr A*","266.4168409","-29.0078725","",""`,
    "c,1,Vega,279.2345833,38.7836111,,",
  ]

  expect_catalog(doubted_lists, "--b1950 a --j2000 b --j2000 c --galactic d --b1950 e f", rows, [])
}

test "a frame's option releases no other hold" {
  lists: List<Text> = [
    "name,ra,dec,equinox\nCrab,83.2565,21.9987,1975\n",
    "name,RA (J2000),Dec (J2000),equinox\nCrab,82.8808,21.9817,B1950\n",
    "name,RA (B1950),Dec (J2000)\nCrab,82.8808,22.0145\n",
    "Crab 05:31:31.4 +21:58:54\n",
    "Crab 12h18m14s -05d47m04s\n",
    "name,ra,dec,frame\nM1,05:34:31.9,+22:00:52,FK5\nCrab,184:33:27,-05:47:04,galactic\n",
    new_list,
  ]

  rows: List<Text> = ["g,2,M1,83.6330000,22.0145000,,", "g,3,Quasar,187.2780000,2.0524000,,"]
  held: List<Text> = [
    "b: line 2: it's given two different frames",
    "c: line 1: the titles of the two angles don't agree",
    "f: its right ascensions could equally be in hours or degrees",
    "a: line 2: its equinox or frame has to be",
    "d: its right ascensions could equally be in hours or degrees",
    "e: line 1: a galactic longitude has to be in degrees",
  ]

  expect_catalog(lists, "--j2000 a b c --b1950 d --galactic e f g", rows, held)
}

test "a list can't be given two frames" {
  arguments = each("--b1950 a --galactic a", "--j2000 a --b1950 ./a", "--galactic a --j2000 a")
  expect run(lettered([new_list]), arguments)
    == CommandResult { exit_code: 2, stderr: "targets: a list can't be in two frames\n" }
}
