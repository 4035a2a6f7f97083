// Finds the rows of a list that repeat an earlier one. A name isn't enough, since a row that puts
// it somewhere else asks for another patch of sky, which may have rivals of its own.
import ./positions { Target }
import ./sky

// Returns the first row of each target, and then the repeats, both in the list's order.
pub fn split(take targets: List<Target>) -> (List<Target>, List<Target>) {
  claim are_split(old targets, result.0, result.1)

  var firsts = List<Target>(), repeats = List<Target>(), seen = Set<(Text, sky.Printed)>()
  for done, target in take targets {
    invariant are_split((old targets)[..done], firsts, repeats)
    invariant every key: (Text, sky.Printed) {
      seen.has(key) == firsts.any(first => has_key(first, key))
    }

    is_known = target.is_name_sure and not target.name.is_empty()
    is_first = not is_known or seen.put((target.name, target.position.printed()))
    if is_first { firsts.push(target) } else { repeats.push(target) }
  }

  (firsts, repeats)
}

// The rest defines the terms of the claims above.

pub spec fn are_split(targets: [Target], firsts: [Target], repeats: [Target]) -> Bool {
  // Each row is kept or counted.
  (every row: Target {
    firsts.count_of(row) + repeats.count_of(row) == targets.count_of(row)
  })
    // The first row of each target is kept.
    and (every at, row in targets {
      firsts.has(row) or targets[..at].any(above => are_alike(above, row))
    })
    // No target is kept twice.
    and (every j in 0..firsts.size {
      every i in 0..j { not are_alike(firsts[i], firsts[j]) }
    })
    // No target vanishes: a row is only left out if one that's kept stands for it.
    and every repeat in repeats { firsts.any(first => are_alike(first, repeat)) }
}

spec fn are_alike(a: Target, b: Target) -> Bool {
  b.is_name_sure and has_key(a, (b.name, b.position.printed()))
}

spec fn has_key(target: Target, key: (Text, sky.Printed)) -> Bool {
  target.is_name_sure
    and target.name != ""
    and target.name == key.0
    and target.position.printed() == key.1
}
