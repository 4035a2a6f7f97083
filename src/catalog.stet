// Combines the proposals' lists.
import ./lists { Outcome, Target }
import ./sky

// Each list is one proposal, and is named after its file.
pub data Proposal { name: Text, outcome: Outcome }

pub fn Proposal.is_held(self) -> Bool { @outcome is :held(_) }

// `proposal` is an index into the proposals.
pub data Entry { proposal: Size, target: Target }

// The targets of every list that isn't held, in order of right ascension.
pub fn combine(proposals: [Proposal]) -> List<Entry> {
  var entries = List<Entry>()
  for at, proposal in proposals {
    if proposal.outcome is :accepted(targets, _) {
      for target in targets { entries.push(Entry { proposal: at, target }) }
    }
  }

  entries.sort_by_int(entry => sky.printed_ra(entry.target.position.ra))
  entries
}
