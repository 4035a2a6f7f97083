// The command: reads the files that it's given, and prints the report.
import cli
import io
import ./catalog { Proposal }
import ./lists
import ./report
import ./space

// Combines telescope target lists into one catalog, and groups the nearby targets of different
// proposals. Each LIST is one proposal's.
data Options {
  lists: List<cli.File>,
  radius: space.Radius = 60,  // how near two targets have to be, to be grouped
} where not lists.is_empty(), "name at least one list"

Options is cli.Cli { lists as "LIST", radius as "--radius ARCSECONDS" }

const some_held: u8 = 1
const cannot_start: u8 = 2
const output_lost: u8 = 3

// A file that's named twice is read once, or it would be a second proposal for all its targets.
fn read_proposals(options: Options) -> List<Proposal> {
  var proposals = List<Proposal>(), seen = Set<(Int, Int)>()
  for file in options.lists {
    identity = identity_of(file)
    if seen.has(identity) { continue }
    seen.add(identity)
    proposals.push(Proposal { name: file.text(), outcome: lists.read(io.read(file.path())) })
  }

  proposals
}

fn identity_of(file: cli.File) -> (Int, Int) {
  stat = io.stat(file.path()) else fail io.error(file.path(), :missing)
  (stat.device, stat.inode)
}

fn main() -> u8 {
  options = cli.read<Options>("targets") catch e { return cli.report(e) }
  proposals = read_proposals(options) catch e { return io.report(cannot_start, "targets: {e}") }
  io.with_stdout(add => add(report.text(proposals, options.radius))) catch e {
    return io.report(output_lost, "targets: the output is incomplete: {e}")
  }

  held = proposals.count(proposal => proposal.is_held())
  if held == 0 { return 0 }
  io.report(some_held, "targets: lists held for clarification: {held} of {proposals.size}")
}
