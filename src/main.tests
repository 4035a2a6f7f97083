// These tests run the real main on a simulated machine.
import server/scenarios { CommandResult, run_command, start_command }

fn with_lists(scene: fn()) {
  files = [
    ("ada", "M 31 00h42m44.33s +41d16m07.5s\nEdge 23:59:59.9996 -00:00:10\n"),
    ("bo", "Andromeda,10.6847,41.2690\n0.005,-0.001\n3C 273,187.2779,2.0524\n"),
    ("cy", "Quasar 12 29 06.7 +02 03 09\n"),
    ("formula", "=1+2\t30.0\t+1.0\n"),
    ("escape", "Red\u{1b}[31m 30.0 +1.0\n"),
  ]

  scenarios.run(main, autostart: false, files: files.map(x => (x.0, x.1.bytes)), scene)
}

test "lists in different styles make one report, without the one that's held" with scenarios {
  expected = """
    Held for clarification, and left out
    cy: its right ascensions could equally be in hours or degrees

    Lists
    Proposal  Targets  Right ascensions read as
    ada             2  sexagesimal hours, since line 1 is marked as hours
    bo              3  decimal degrees, since line 3 is past 24

    Groups of targets within 60 arcseconds
    Group  RA (h:m:s)    Dec (d:m:s)   Proposal  Line  Nearest rival  Target
        1  00:00:00.000  -00:00:10.00  ada          2         19.11"  Edge
        1  00:00:01.200  -00:00:03.60  bo           2         19.11"  (unnamed)
        2  00:42:44.328  +41:16:08.40  bo           1          0.90"  Andromeda
        2  00:42:44.330  +41:16:07.50  ada          1          0.90"  M 31

    Catalog
    RA (h:m:s)    Dec (d:m:s)   Proposal  Line  Target
    00:00:00.000  -00:00:10.00  ada          2  Edge
    00:00:01.200  -00:00:03.60  bo           2  (unnamed)
    00:42:44.328  +41:16:08.40  bo           1  Andromeda
    00:42:44.330  +41:16:07.50  ada          1  M 31
    12:29:06.696  +02:03:08.64  bo           3  3C 273

    """

  with_lists(() => {
    expect run_command("ada bo cy") == CommandResult {
      exit_code: 1,
      stdout: expected,
      stderr: "targets: lists held for clarification: 1 of 3\n",
    }
  })
}

test "a held list is read once it's clarified" with scenarios {
  with_lists(() => {
    in_hours = run_command(each("bo cy --hours ./cy", "bo --hours cy"))
    expect in_hours.exit_code == 0
    expect in_hours.stdout.contains("1  12:29:06.700  +02:03:09.00  cy")
    in_degrees = run_command("bo cy --degrees cy")
    expect in_degrees.stdout.contains("None") and in_degrees.stdout.contains("00:49:56.447")
    expect run_command("--hours cy --degrees ./cy") == CommandResult {
      exit_code: 2,
      stderr: "targets: a list can't be in both hours and degrees\n",
    }
  })
}

test "the radius can be chosen" with scenarios {
  with_lists(() => {
    expect run_command("ada bo --radius 19.1").stdout.count("\"  ") == 2
    expect run_command("ada bo --radius 0.5").stdout.contains("within 0.5 arcseconds\nNone\n")
    expect run_command("ada bo --radius {each("-1", "648001", "wide")}").exit_code == 2
  })
}

test "a list that's named twice counts once" with scenarios {
  with_lists(() => {
    once = run_command("ada")
    expect once.exit_code == 0
    expect run_command("ada ./ada") == once
  })
}

test "the CSV has the catalog and its groups, and held lists go to standard error" with scenarios {
  // The csv library quotes every cell of a row that has a minus sign.
  stdout = """
    proposal,line,name,ra_deg,dec_deg,group,nearest_rival_arcsec
    "ada","2","Edge","359.9999983","-0.0027778","1","19.11"
    "bo","2","","0.0050000","-0.0010000","1","19.11"
    bo,1,Andromeda,10.6847000,41.2690000,2,0.90
    ada,1,M 31,10.6847083,41.2687500,2,0.90
    bo,3,3C 273,187.2779000,2.0524000,,

    """

  stderr = """
    Held for clarification, and left out
    cy: its right ascensions could equally be in hours or degrees
    targets: lists held for clarification: 1 of 3

    """

  with_lists(() => {
    expect run_command("--csv ada bo cy") == CommandResult { exit_code: 1, stdout, stderr }
  })
}

test "a name can't control the terminal, or run in a spreadsheet" with scenarios {
  with_lists(() => {
    expect run_command(each("escape", "--csv escape")).stdout.contains("Red\u{fffd}[31m")
    expect run_command("--csv formula").stdout.contains("'=1+2")
  })
}

test "a missing file or a wrong command line prints no report" with scenarios {
  with_lists(() => {
    expect run_command("ada x")
      == CommandResult { exit_code: 2, stderr: "targets: \"x\": no such file or folder\n" }
    expect run_command("").exit_code == 2
    expect run_command("--help").stdout.contains("usage")
  })
}

test "a reader that goes away ends the tool with 141" with scenarios {
  with_lists(() => {
    process = start_command("ada")
    process.close_output()
    expect process.wait_for_exit(1m) == 141
  })
}
