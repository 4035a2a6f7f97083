// Combines the proposals' lists.
import ./lists { Outcome }
import ./positions { Target }
import ./repeats
import ./sky

// Each list is one proposal, and is named after its file. `left_out` has the repeats that were
// taken out of its targets.
pub data Proposal { name: Text, outcome: Outcome, left_out: List<Target> = [] }

pub fn Proposal.new(name: Str, take outcome: Outcome, once: Bool) -> Proposal {
  // Only an accepted list changes, only with `once`, and only by leaving out its repeats.
  claim if once and old outcome is :accepted(targets, convention) {
    result.outcome is :accepted(firsts, same)
      and same == convention
      and repeats.are_split(targets, firsts, result.left_out)
  } else {
    result.outcome == old outcome and result.left_out.is_empty()
  }

  match take outcome {
    :accepted(targets, convention) if once => {
      (firsts, left_out) = repeats.split(targets)
      Proposal { name, outcome: :accepted(firsts, convention), left_out }
    }
    whole => Proposal { name, outcome: whole }
  }
}

pub fn Proposal.is_held(self) -> Bool { @outcome is :held(_) }

// `proposal` is an index into the proposals.
pub data Entry { proposal: Size, target: Target }

// The targets of every list that isn't held, in order of right ascension.
pub fn combine(proposals: [Proposal]) -> List<Entry> {
  // No target is lost, repeated, changed or given to another proposal.
  claim every entry: Entry { result.count_of(entry) == times_asked(entry, proposals) }
  claim every at in 1..result.size {
    sky.printed_ra(result[at - 1].target.position.ra)
      <= sky.printed_ra(result[at].target.position.ra)
  }

  var entries = List<Entry>()
  for at, proposal in proposals {
    invariant every entry: Entry {
      entries.count_of(entry) == times_asked(entry, proposals[..at])
    }

    if proposal.outcome is :accepted(targets, _) {
      for done, target in targets {
        invariant every entry: Entry {
          entries.count_of(entry)
            == times_asked(entry, proposals[..at])
              + if entry.proposal == at { targets[..done].count_of(entry.target) } else { 0 }
        }

        entries.push(Entry { proposal: at, target })
      }
    }
  }

  entries.sort_by_int(entry => sky.printed_ra(entry.target.position.ra))
  entries
}

// How often the entry's proposal lists its target, if that list was accepted.
spec fn times_asked(entry: Entry, proposals: [Proposal]) -> Int {
  if proposals.get(entry.proposal) is some(proposal) and proposal.outcome is :accepted(targets, _) {
    targets.count_of(entry.target)
  } else {
    0
  }
}
