// The command: reads the files that it's given, and prints the report.
import cli
import error
import io
import ./angles { Unit }
import ./catalog { Proposal }
import ./frames { Frame }
import ./lists
import ./report
import ./space

// Combines telescope target lists into one catalog, and groups the nearby targets of different
// proposals. Each LIST is one proposal's.
data Options {
  lists: List<cli.File>,
  hours: List<cli.File>,  // a list whose author has confirmed that it's in hours
  degrees: List<cli.File>,  // the same, for degrees
  j2000: List<cli.File>,  // a list whose rows are J2000, unless they give their own frame
  b1950: List<cli.File>,  // the same, for B1950
  galactic: List<cli.File>,  // the same, for galactic longitude and latitude
  radius: space.Radius = 60,  // how near two targets have to be, to be grouped
  once: Bool,  // print a target once, if its list repeats its name and position
  csv: Bool,  // print only the catalog, as CSV in decimal degrees, with each target's group
}
  where lists.size + hours.size + degrees.size + j2000.size + b1950.size + galactic.size > 0,
    "name at least one list"

Options is cli.Cli {
  lists as "LIST",
  hours as "--hours LIST",
  degrees as "--degrees LIST",
  j2000 as "--j2000 LIST",
  b1950 as "--b1950 LIST",
  galactic as "--galactic LIST",
  radius as "--radius ARCSECONDS"
}

const some_held: u8 = 1
const cannot_start: u8 = 2
const output_lost: u8 = 3

// A file's device and inode, which are the same by whichever path it's named.
type Identity = (Int, Int)

// A file that's named twice is read once, or it would be a second proposal for all its targets.
fn read_proposals(options: Options) -> List<Proposal> {
  in_hours = Set.of(options.hours.map(file => identity_of(file)))
  in_degrees = Set.of(options.degrees.map(file => identity_of(file)))
  if in_hours.has_any(in_degrees) {
    fail error.other("a list can't be in both hours and degrees")
  }

  var chosen = Map<Identity, Frame>()
  choose(edit chosen, options.j2000, :j2000)
  choose(edit chosen, options.b1950, :b1950)
  choose(edit chosen, options.galactic, :galactic)

  with_frames = options.j2000 + options.b1950 + options.galactic
  var proposals = List<Proposal>(), seen = Set<Identity>()
  for file in options.lists + options.hours + options.degrees + with_frames {
    identity = identity_of(file)
    if seen.has(identity) { continue }
    seen.add(identity)
    var clarified: Unit? = none
    if in_hours.has(identity) { clarified = :hours }
    if in_degrees.has(identity) { clarified = :degrees }
    outcome = lists.read(io.read(file.path()), clarified, chosen.get(identity))
    proposals.push(Proposal(file.text(), outcome, options.once))
  }

  proposals
}

fn choose(edit chosen: Map<Identity, Frame>, files: [cli.File], frame: Frame) {
  for file in files {
    if chosen.get_or_insert(identity_of(file), frame) != frame {
      fail error.other("a list can't be in two frames")
    }
  }
}

fn identity_of(file: cli.File) -> Identity {
  stat = io.stat(file.path()) else fail io.error(file.path(), :missing)
  (stat.device, stat.inode)
}

fn main() -> u8 {
  options = cli.read<Options>("targets") catch e { return cli.report(e) }
  proposals = read_proposals(options) catch e { return io.report(cannot_start, "targets: {e}") }
  print_report(proposals, options)
}

// Returns the exit code.
fn print_report(proposals: [Proposal], options: Options) -> u8 {
  // Unless output is lost, all of it is printed, and the exit code says whether a list is held.
  spec is_any_held = proposals.any(proposal => proposal.outcome is :held(_))
  claim result == 3 or result == if is_any_held { 1 } else { 0 }
  claim if result != 3 {
    io.printed()
      == if options.csv {
        report.csv_text(proposals, options.radius)
      } else {
        report.text(proposals, options.radius)
      }
  }

  // The CSV has no place for the held lists, so they go to standard error.
  claim if result == 1 and options.csv {
    any io.print_error(message) returned _ { message == report.held_section(proposals).trim_end() }
  }

  output = if options.csv {
    report.csv_text(proposals, options.radius)
  } else {
    report.text(proposals, options.radius)
  }

  io.with_stdout(add => add(output)) catch e {
    return io.report(output_lost, "targets: the output is incomplete: {e}")
  }

  held = proposals.count(proposal => proposal.is_held())
  if held == 0 { return 0 }
  if options.csv { io.print_error(report.held_section(proposals).trim_end()) }
  io.report(some_held, "targets: lists held for clarification: {held} of {proposals.size}")
}
