// Finds the rows of a list that repeat an earlier one. A name isn't enough, since a row that puts
// it somewhere else asks for another patch of sky, which may have rivals of its own.
import ./lists { Target }
import ./sky

// Returns the first row of each target, and then the repeats, both in the list's order.
pub fn split(take targets: List<Target>) -> (List<Target>, List<Target>) {
  var firsts = List<Target>(), repeats = List<Target>(), seen = Set<(Text, sky.Printed)>()
  for target in take targets {
    is_first = target.name.is_empty() or seen.put((target.name, target.position.printed()))
    if is_first { firsts.push(target) } else { repeats.push(target) }
  }

  (firsts, repeats)
}
