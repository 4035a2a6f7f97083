// These tests run the real main on a simulated machine, as do those in main_*.tests.
import csv
import server/scenarios { CommandResult, run_command, start_command }

with scenarios

// A file's name and its text.
pub type File = (Text, Text)

fn on_machine(files: [File], scene: fn()) {
  scenarios.run(main, autostart: false, files: files.map(file => (file.0, file.1.bytes)), scene)
}

// Runs the command on a new machine that has just these files.
pub fn run(files: [File], arguments: Str) -> CommandResult {
  var result: CommandResult? = none
  on_machine(files, () => { result = run_command(arguments) })
  result else panic("the scene has run")
}

// Names the lists a, b, c and so on.
pub fn lettered(lists: [Text]) -> List<File> {
  List.filled_by(lists.size, at => (copy "abcdefg"[at..at + 1], lists[at]))
}

// Expects the CSV to have just these rows, and the held lists' reasons to begin as given.
pub fn expect_catalog(lists: [Text], arguments: Str, rows: [Text], held: [Text]) {
  result = run(lettered(lists), "{arguments} --csv")
  expect result.exit_code == if held.is_empty() { 0 } else { 1 }
  expect result.stdout.lines()[1..].join("\n") == rows.join("\n")
  reasons = section(result.stderr, "Held").filter(line => not line.starts_with("targets:"))
  expect reasons.size == held.size
  for at, start in held { expect reasons[at].starts_with(start) }
}

// The lines below a section's title, with single spaces between their words.
pub fn section(report: Str, title: Str) -> List<Text> {
  var lines = List<Text>()
  for part in report.split_text("\n\n") {
    if not part.starts_with(title) { continue }
    for line in part.lines()[1..] { lines.push(line.words().list().join(" ")) }
  }

  lines
}

// The report and the CSV

const proposals: List<File> = [
  ("ada", "M 31 00h42m44.33s +41d16m07.5s\nEdge 23:59:59.9996 -00:00:10\n"),
  ("bo", "Andromeda,10.6847,41.2690\n0.005,-0.001\n3C 273,187.2779,2.0524\n"),
  ("cy", "Quasar 12 29 06.7 +02 03 09\n"),
  ("formula", "=1+2\t30.0\t+1.0\n"),
  ("escape", "Red\u{1b}[31m 30.0 +1.0\n"),
]

test "lists in different styles make one report, without the one that's held" {
  expected = """
    Held for clarification, and left out
    cy: its right ascensions could equally be in hours or degrees

    Lists
    Proposal  Targets  Right ascensions read as
    ada             2  sexagesimal hours, since line 1 is marked as hours
    bo              3  decimal degrees, since line 3 is past 24

    Groups of targets within 60 arcseconds
    Group  RA (h:m:s)    Dec (d:m:s)   Proposal  Line  Nearest rival  Target
        1  00:00:00.000  -00:00:10.00  ada          2         19.11"  Edge
        1  00:00:01.200  -00:00:03.60  bo           2         19.11"  (unnamed)
        2  00:42:44.328  +41:16:08.40  bo           1          0.90"  Andromeda
        2  00:42:44.330  +41:16:07.50  ada          1          0.90"  M 31

    Catalog
    RA (h:m:s)    Dec (d:m:s)   Proposal  Line  Target
    00:00:00.000  -00:00:10.00  ada          2  Edge
    00:00:01.200  -00:00:03.60  bo           2  (unnamed)
    00:42:44.328  +41:16:08.40  bo           1  Andromeda
    00:42:44.330  +41:16:07.50  ada          1  M 31
    12:29:06.696  +02:03:08.64  bo           3  3C 273

    """

  expect run(proposals, "ada bo cy") == CommandResult {
    exit_code: 1,
    stdout: expected,
    stderr: "targets: lists held for clarification: 1 of 3\n",
  }
}

test "the CSV has the catalog and its groups, and held lists go to standard error" {
  // The csv library quotes every cell of a row that has a minus sign.
  stdout = """
    proposal,line,name,ra_deg,dec_deg,group,nearest_rival_arcsec
    "ada","2","Edge","359.9999983","-0.0027778","1","19.11"
    "bo","2","","0.0050000","-0.0010000","1","19.11"
    bo,1,Andromeda,10.6847000,41.2690000,2,0.90
    ada,1,M 31,10.6847083,41.2687500,2,0.90
    bo,3,3C 273,187.2779000,2.0524000,,

    """

  stderr = """
    Held for clarification, and left out
    cy: its right ascensions could equally be in hours or degrees
    targets: lists held for clarification: 1 of 3

    """

  expect run(proposals, "--csv ada bo cy") == CommandResult { exit_code: 1, stdout, stderr }
}

test "every reason of every held list is printed" {
  lists: List<Text> = [
    "A 01:00:60 +01:00:00\nB 02:00:00 +90:00:01\nC TBD\n",
    "# to follow\n",
    "A 187 30 00 +01 00 00\nB 1h30m +1d00m\n",
  ]

  stdout = """
    Held for clarification, and left out
    a: its right ascensions could equally be in hours or degrees
    a: line 1: minutes and seconds have to be below 60
    a: line 2: the declination isn't from -90 to +90 degrees
    a: line 3: there's no readable position (begin a comment with #, and quote an odd name)
    b: it has no targets
    c: line 2 is marked as hours, but line 1 is past 24

    """

  stderr = "targets: lists held for clarification: 3 of 3\n"
  expect run(lettered(lists), "a b c") == CommandResult { exit_code: 1, stdout, stderr }
}

test "a chain of links makes one group, across the zero-hour line and a pole" {
  lists: List<Text> = [
    "West 359.9900 0.0000\nFar 0.0300 0.0000\nPole A 10.0000 89.9960\n",
    "Middle 0.0000 0.0000\nPole B 190.0000 89.9960\n",
    "East 0.0100 0.0000\n",
  ]

  stdout = """
    proposal,line,name,ra_deg,dec_deg,group,nearest_rival_arcsec
    b,1,Middle,0.0000000,0.0000000,1,36.00
    c,1,East,0.0100000,0.0000000,1,36.00
    a,2,Far,0.0300000,0.0000000,,
    a,3,Pole A,10.0000000,89.9960000,2,28.80
    b,2,Pole B,190.0000000,89.9960000,2,28.80
    a,1,West,359.9900000,0.0000000,1,36.00

    """

  expect run(lettered(lists), "--csv --radius 36 a b c") == CommandResult { exit_code: 0, stdout }
}

test "rounding carries into the hours and degrees, and keeps a minus before zero" {
  lists: List<Text> = ["Carry 05h59m59.9996s +29d59m59.996s\nEdge 23h59m59.9996s -00d00m00.004s\n"]

  stdout = """
    Lists
    Proposal  Targets  Right ascensions read as
    a               2  units marked on every row

    Groups of targets within 60 arcseconds
    None

    Catalog
    RA (h:m:s)    Dec (d:m:s)   Proposal  Line  Target
    00:00:00.000  -00:00:00.00  a            2  Edge
    06:00:00.000  +30:00:00.00  a            1  Carry

    """

  expect run(lettered(lists), "a ./a") == CommandResult { exit_code: 0, stdout }
}

test "a name can't control the terminal, or run in a spreadsheet" {
  expect run(proposals, each("escape", "--csv escape")).stdout.contains("Red\u{fffd}[31m")
  expect run(proposals, "--csv formula").stdout.contains("'=1+2")
}

// Options and exit codes

test "a held list is read once it's clarified" {
  in_hours = run(proposals, each("bo cy --hours ./cy", "bo --hours cy"))
  expect in_hours.exit_code == 0
  expect in_hours.stdout.contains("1  12:29:06.700  +02:03:09.00  cy")
  in_degrees = run(proposals, "bo cy --degrees cy")
  expect in_degrees.stdout.contains("None") and in_degrees.stdout.contains("00:49:56.447")
  expect run(proposals, "--hours cy --degrees ./cy") == CommandResult {
    exit_code: 2,
    stderr: "targets: a list can't be in both hours and degrees\n",
  }
}

test "the radius can be chosen" {
  expect run(proposals, "ada bo --radius 19.1").stdout.count("\"  ") == 2
  expect run(proposals, "ada bo --radius 0.5").stdout.contains("within 0.5 arcseconds\nNone\n")
  expect run(proposals, "ada bo --radius {each("-1", "648001", "wide")}").exit_code == 2
}

test "a list that's named twice counts once" {
  once = run(proposals, "ada")
  expect once.exit_code == 0
  expect run(proposals, "ada ./ada") == once
}

test "a missing file or a wrong command line prints no report" {
  expect run(proposals, "ada x")
    == CommandResult { exit_code: 2, stderr: "targets: \"x\": no such file or folder\n" }
  expect run(proposals, "").exit_code == 2
  expect run(proposals, "--help").stdout.contains("usage")
}

test "a reader that goes away ends the tool with 141" {
  on_machine(proposals, () => {
    process = start_command("ada")
    process.close_output()
    expect process.wait_for_exit(1m) == 141
  })
}

// Generated proposals go through the whole command, and both outputs are read back.

// Places are in the catalog's order, and those in one patch are within the radius of each other.
table Place   | patch: Int | written: Str          | clock: Str                  | degrees: Str {
  origin      | 0          | "0h00m00s +0d00m00s"  | "00:00:00.000 +00:00:00.00" | "0.0000000 0.0000000"
  north_pole  | 1          | "30.0 89.999"         | "02:00:00.000 +89:59:56.40" | "30.0000000 89.9990000"
  virgo       | 2          | "187d30m00 −00:30:00" | "12:30:00.000 -00:30:00.00" | "187.5000000 -0.5000000"
  past_pole   | 1          | "14h00m +89d59m51s"   | "14:00:00.000 +89:59:51.00" | "210.0000000 89.9975000"
  before_zero | 0          | "359.999 -0.001"      | "23:59:59.760 -00:00:03.60" | "359.9990000 -0.0010000"
}

type Flaw = unclear_unit | bad_row
data Request { place: Place, is_after_comment: Bool }
type Requests = List<Request> where 1 <= it.size <= 5
data Application { requests: Requests, flaw: Flaw? }
type Applications = List<Application> where 1 <= it.size <= 4

data Wanted { proposal: Text, line: Int, place: Place }

// Returns the files p0, p1 and so on, and the targets that belong in the catalog, in order.
fn submit(applications: [Application], once: Bool) -> (List<File>, List<Wanted>) {
  var files = List<File>(), wanted = List<Wanted>()
  for at, application in applications {
    var lines = List<Text>()
    for done, request in application.requests {
      if request.is_after_comment { lines.push("# next") }
      lines.push("{request.place.name} {request.place.written}")
      is_repeat = once and application.requests[..done].any(above => above.place == request.place)
      if application.flaw is none and not is_repeat {
        wanted.push(Wanted { proposal: "p{at}", line: lines.size, place: request.place })
      }
    }

    if application.flaw == :bad_row { lines.push("Later TBD") }
    if application.flaw == :unclear_unit { lines = ["A 187.5 1.5", "B 12:30:00 +01:30:00"] }
    files.push(("p{at}", lines.join("\n")))
  }

  (files, wanted.sorted_by(target => Int(target.place)))
}

// The patches that more than one proposal asks for, in the order of their first targets.
fn shared_patches(wanted: [Wanted]) -> List<Int> {
  var patches = List<Int>()
  for target in wanted {
    patch = target.place.patch
    if wanted.any(other => other.place.patch == patch and other.proposal != target.proposal) {
      patches.push_unique(patch)
    }
  }

  patches
}

fn held_names(report: Str) -> List<Text> {
  var names = List<Text>()
  for line in section(report, "Held") {
    if line.starts_with("p") { names.push_unique(line.cut(':').0) }
  }

  names
}

test "each target is in both outputs with its group, or its list is named as held" (
  applications: Applications,
) {
  once = each(false, true)
  (files, wanted) = submit(applications, once)
  patches = shared_patches(wanted)
  names = List.filled_by(applications.size, at => "p{at}")
  held = names.filter(name => not wanted.any(target => target.proposal == name))

  arguments = names.join(" ") + if once { " --once" } else { "" }
  in_text = run(files, arguments)
  expect in_text.exit_code == if held.is_empty() { 0 } else { 1 }
  expect held_names(in_text.stdout) == held
  expect section(in_text.stdout, "Catalog").filter(line => not line.starts_with("RA"))
    == wanted.map(
      target => "{target.place.clock} {target.proposal} {target.line} {target.place.name}"
    )

  var counts = List<Text>(), left_out = List<Text>()
  for at, name in names {
    if held.has(name) { continue }
    kept = wanted.count(target => target.proposal == name)
    counts.push("{name} {kept}")
    repeats = applications[at].requests.size - kept
    if repeats > 0 { left_out.push("{name}: {repeats}") }
  }

  expect section(in_text.stdout, "Repeats left out") == left_out
  expect section(in_text.stdout, "Lists")
      .filter(line => line.starts_with("p"))
      .map(line => line.words().list()[..2].join(" "))
    == counts

  var members = List<Text>()
  for at, patch in patches {
    for target in wanted.filter(target => target.place.patch == patch) {
      members.push("{at + 1} {target.place.clock} {target.proposal} {target.line}")
    }
  }

  expect section(in_text.stdout, "Groups")
      .filter(line => line[0].is_digit())
      .map(line => line.words().list()[..5].join(" "))
    == members

  in_csv = run(files, "--csv {arguments}")
  expect in_csv.exit_code == in_text.exit_code
  expect held_names(in_csv.stderr) == held
  expect csv.rows(in_csv.stdout, ',')[1..].map(row => row[..6].join(" ")) == wanted.map(target => {
    group = if patches.find(target.place.patch) is some(at) { "{at + 1}" } else { "" }
    "{target.proposal} {target.line} {target.place.name} {target.place.degrees} {group}"
  })
}
