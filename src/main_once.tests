// Runs the whole command on lists with repeats.
import server/scenarios { CommandResult }
import ./main { File, expect_catalog, lettered, run, section }

with scenarios

// Which rows are repeats

test "--once prints a target once, and counts its repeats" {
  deep_list = """
    name,ra,dec,filter
    M31,10.6847,41.2690,g
    M31,10.6847,41.2690,r
    M31,10.6847,41.2690,i
    M33,23.4621,30.6602,g
    M33,23.4621,30.6602,r
    M33,23.4621,30.6602,i

    """

  stdout = """
    Lists
    Proposal  Targets  Right ascensions read as
    deep.txt        2  decimal degrees, as decimals are, though none is past 24

    Repeats left out
    deep.txt: 4

    Groups of targets within 60 arcseconds
    None

    Catalog
    RA (h:m:s)    Dec (d:m:s)   Proposal  Line  Target
    00:42:44.328  +41:16:08.40  deep.txt     2  M31
    01:33:50.904  +30:39:36.72  deep.txt     5  M33

    """

  expect run([("deep.txt", deep_list)], "deep.txt --once") == CommandResult { exit_code: 0, stdout }
}

test "without --once, every row is printed" {
  stdout = """
    Lists
    Proposal  Targets  Right ascensions read as
    a.txt           2  decimal degrees, since line 1 is past 24

    Groups of targets within 60 arcseconds
    None

    Catalog
    RA (h:m:s)    Dec (d:m:s)   Proposal  Line  Target
    18:36:56.328  +38:47:01.32  a.txt        1  Vega
    18:36:56.328  +38:47:01.32  a.txt        2  Vega

    """

  expect run([("a.txt", "Vega 279.2347 38.7837 g\nVega 279.2347 38.7837 r\n")], "a.txt")
    == CommandResult { exit_code: 0, stdout }
}

test "repeats may be apart, and are never of another list" {
  a_list = """
    Crab 83.6331 22.0145 night1
    Vega 279.2347 38.7837 night1
    Crab 83.6331 22.0145 night2

    """

  c_list = """
    Vega 279.2347 38.7837 g
    Vega 279.2347 38.7837 r
    Vega 279.2347 38.7837 i

    """

  stdout = """
    Lists
    Proposal  Targets  Right ascensions read as
    c.txt           1  decimal degrees, since line 1 is past 24
    b.txt           1  decimal degrees, since line 1 is past 24
    a.txt           2  decimal degrees, since line 1 is past 24

    Repeats left out
    c.txt: 2
    a.txt: 1

    Groups of targets within 60 arcseconds
    Group  RA (h:m:s)    Dec (d:m:s)   Proposal  Line  Nearest rival  Target
        1  05:34:31.944  +22:00:55.80  b.txt        1          3.60"  Crab
        1  05:34:31.944  +22:00:52.20  a.txt        1          3.60"  Crab
        2  18:36:56.328  +38:47:01.32  c.txt        1          0.00"  Vega
        2  18:36:56.328  +38:47:01.32  a.txt        2          0.00"  Vega

    Catalog
    RA (h:m:s)    Dec (d:m:s)   Proposal  Line  Target
    05:34:31.944  +22:00:55.80  b.txt        1  Crab
    05:34:31.944  +22:00:52.20  a.txt        1  Crab
    18:36:56.328  +38:47:01.32  c.txt        1  Vega
    18:36:56.328  +38:47:01.32  a.txt        2  Vega

    """

  files: List<File> = [("a.txt", a_list), ("b.txt", "Crab 83.6331 22.0155\n"), ("c.txt", c_list)]
  expect run(files, "c.txt b.txt a.txt --once") == CommandResult { exit_code: 0, stdout }
}

test "--once keeps a name's other position, and the rival that's near it" {
  lists: List<Text> = ["Tile 30.0 1.0 g\nTile 30.01 1.0 g\nTile 30.01 1.0 r\n", "Rival 30.02 1.0\n"]
  rows: List<Text> = [
    "a,1,Tile,30.0000000,1.0000000,,",
    "a,2,Tile,30.0100000,1.0000000,1,35.99",
    "b,1,Rival,30.0200000,1.0000000,1,35.99",
  ]

  expect_catalog(lists, "a b --once", rows, [])
}

test "--once keeps names that differ in case, and rows with no name" {
  a_list = """
    name,ra,dec
    HD 80606 B,140.6566,50.6037
    HD 80606 b,140.6566,50.6037
    ,150.1,2.2
    ,150.1,2.2

    """

  stdout = """
    Lists
    Proposal  Targets  Right ascensions read as
    a.txt           4  decimal degrees, since line 2 is past 24

    Groups of targets within 60 arcseconds
    None

    Catalog
    RA (h:m:s)    Dec (d:m:s)   Proposal  Line  Target
    09:22:37.584  +50:36:13.32  a.txt        2  HD 80606 B
    09:22:37.584  +50:36:13.32  a.txt        3  HD 80606 b
    10:00:24.000  +02:12:00.00  a.txt        4  (unnamed)
    10:00:24.000  +02:12:00.00  a.txt        5  (unnamed)

    """

  expect run([("a.txt", a_list)], "a.txt --once") == CommandResult { exit_code: 0, stdout }
}

// Which cell is the name

test "the name comes from the column with the best title for it" {
  lists: List<Text> = [
    "Priority,Target ID,RA,Dec\n1,HD 80606 B,140.6566,50.6037\n1,HD 80606 b,140.6566,50.6037\n",
    "Source,Name,RA,Dec\nSIMBAD,TRAPPIST-1 b,346.6224,-5.0414\n"
      + "SIMBAD,TRAPPIST-1 c,346.6224,-5.0414\n",
    "ra,dec,pmra,pmdec,main_id\n269.4521,4.6934,-801.5,10362.4,Barnard\n",
    "RA,Dec,Mag,ID\n83.6331,22.0145,8.4,Crab\n",
    "ID,Source,RA,Dec\n1,M31,10.6847,41.2690\n2,M31,10.6847,41.2690\n",
  ]

  rows: List<Text> = [
    "e,2,M31,10.6847000,41.2690000,,",
    "d,2,Crab,83.6331000,22.0145000,,",
    "a,2,HD 80606 B,140.6566000,50.6037000,,",
    "a,3,HD 80606 b,140.6566000,50.6037000,,",
    "c,2,Barnard,269.4521000,4.6934000,,",
    `"b","2","TRAPPIST-1 b","346.6224000","-5.0414000","",""`,
    `"b","3","TRAPPIST-1 c","346.6224000","-5.0414000","",""`,
  ]

  expect_catalog(lists, "--once a b c d e", rows, [])
}

test "a guessed name only makes a repeat from the one column before the position" {
  lists: List<Text> = [
    "ra,dec,filter\n150.1,2.2,g\n150.1,2.2,g\n",
    "Field,RA,Dec,Filter\nDeep 1,34.5,5.5,g\nDeep 1,34.5,5.5,r\n",
    "Grade,Planet,RA,Dec\nA,HD 80606 B,140.6566,50.6037\nA,HD 80606 b,140.6566,50.6037\n",
  ]

  rows: List<Text> = [
    "b,2,Deep 1,34.5000000,5.5000000,,",
    "c,2,A,140.6566000,50.6037000,,",
    "c,3,A,140.6566000,50.6037000,,",
    "a,2,g,150.1000000,2.2000000,,",
    "a,3,g,150.1000000,2.2000000,,",
  ]

  expect_catalog(lists, "--once a b c", rows, [])
}

test "--once goes by the column for the name, and keeps rows whose name may miss it" {
  lists: List<Text> = [
    "Priority RA Dec Name\n1 30.000 1.000 B\n1 30.000 1.000 b\n",
    "ID,Name,RAh,RAm,RAs,DEd,DEm,DEs\n1,Crab,05,34,31.9,+22,00,52\n2,Crab,05,34,31.9,+22,00,52\n",
    "Name RA Dec ID\nVega 279.2347 38.7837 7\nVega 279.2347 38.7837 8\n",
  ]

  stdout = """
    proposal,line,name,ra_deg,dec_deg,group,nearest_rival_arcsec
    a,2,1,30.0000000,1.0000000,,
    a,3,1,30.0000000,1.0000000,,
    b,2,Crab,83.6329167,22.0144444,,
    c,2,Vega,279.2347000,38.7837000,,

    """

  expect run(lettered(lists), "--csv --once a b c") == CommandResult { exit_code: 0, stdout }
}

// What the outputs say of repeats

test "--once leaves repeats out of the CSV, and adds nothing to it" {
  b_list = """
    Mintaka 83.001667 -0.299167 g
    Vega 279.2347 38.7837 g
    Mintaka 83.001667 -0.299167 r

    """

  stdout = """
    proposal,line,name,ra_deg,dec_deg,group,nearest_rival_arcsec
    "a.txt","1","Mintaka","83.0016670","-0.2991670","1","0.00"
    "b.txt","1","Mintaka","83.0016670","-0.2991670","1","0.00"
    b.txt,2,Vega,279.2347000,38.7837000,,

    """

  files: List<File> = [
    ("a.txt", "Mintaka 83.001667 -0.299167 g\nMintaka 83.001667 -0.299167 r\n"),
    ("b.txt", b_list),
  ]
  expect run(files, "a.txt b.txt --csv --once") == CommandResult { exit_code: 0, stdout }
}

test "repeats aren't counted as converted" {
  old_list = """
    Crab 05h31m31.4s +21d58m54s B1950 g
    Crab 05h31m31.4s +21d58m54s B1950 r

    """

  stdout = """
    Lists
    Proposal  Targets  Right ascensions read as
    old.txt         1  units marked on every row

    Converted to J2000
    old.txt: 1 from B1950

    Repeats left out
    old.txt: 1

    Groups of targets within 60 arcseconds
    None

    Catalog
    RA (h:m:s)    Dec (d:m:s)   Proposal  Line  Target
    05:34:31.944  +22:00:51.67  old.txt      1  Crab

    """

  expect run([("old.txt", old_list)], "old.txt --once") == CommandResult { exit_code: 0, stdout }
}

test "an unreadable repeat holds its list, which then has no line of repeats" {
  a_list = """
    Crab 05h34m31.9s +22d00m52s
    Crab 05h34m31.9s +22d00m52s
    Crab 05h34m31.9s

    """

  stdout = """
    Held for clarification, and left out
    a.txt: line 3: there's no readable position (begin a comment with #, and quote an odd name)

    Lists
    Proposal  Targets  Right ascensions read as
    b.txt           1  decimal degrees, since line 1 is past 24

    Repeats left out
    b.txt: 1

    Groups of targets within 60 arcseconds
    None

    Catalog
    RA (h:m:s)    Dec (d:m:s)   Proposal  Line  Target
    18:36:56.328  +38:47:01.32  b.txt        1  Vega

    """

  stderr = "targets: lists held for clarification: 1 of 2\n"
  files: List<File> = [
    ("a.txt", a_list),
    ("b.txt", "Vega 279.2347 38.7837\nVega 279.2347 38.7837\n"),
  ]
  expect run(files, "a.txt b.txt --once") == CommandResult { exit_code: 1, stdout, stderr }
}

test "a repeat can show its list's unit" {
  stdout = """
    Lists
    Proposal  Targets  Right ascensions read as
    a.txt           1  sexagesimal hours, since line 2 is marked as hours

    Repeats left out
    a.txt: 1

    Groups of targets within 60 arcseconds
    None

    Catalog
    RA (h:m:s)    Dec (d:m:s)   Proposal  Line  Target
    05:34:31.900  +22:00:52.00  a.txt        1  Crab

    """

  expect run(
    [("a.txt", "Crab 05:34:31.9 +22:00:52\nCrab 05h34m31.9s +22d00m52s\n")],
    "--once a.txt",
  ) == CommandResult { exit_code: 0, stdout }
}

test "a repeat in another frame still counts in how its list was read" {
  list = "name,ra,dec,frame\nPole,0.0,90.0,galactic\nPole,192.85948,27.12825,J2000\n"
  report = run(lettered([list]), "a --once").stdout
  expect section(report, "Lists")[1] == "a 1 decimal degrees, since line 3 is past 24"
  expect report.contains("a: 1 from galactic\n\nRepeats left out\na: 1\n")
}

test "the name of a list with repeats can't control the terminal" {
  expect run([("a\u{1b}b", "A 15.0 1.0\nA 15.0 1.0")], "--once a\u{1b}b").stdout
    .contains("left out\na\u{fffd}b: 1\n")
}
