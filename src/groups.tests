import ./positions { Target }
import ./sky

// The angles are in arcseconds.
fn entry_at(proposal: Size, ra: Int, dec: Int) -> Entry {
  position = sky.Position {
    ra: (ra * sky.arcsecond).floor_mod(sky.full_circle),
    dec: sky.Declination { is_south: dec < 0, size: dec.abs() * sky.arcsecond },
  }

  Entry { proposal, target: Target { name: "", line: 1, position } }
}

fn indexes(found: [Group]) -> List<List<Size>> {
  found.map(group => group.members.map(member => member.entry))
}

// Each target is a proposal, a right ascension and a declination.
fn grouped(targets: [(Size, Int, Int)], radius: Radius = 60) -> Text {
  "{indexes(find(targets.map(((proposal, ra, dec)) => entry_at(proposal, ra, dec)), radius))}"
}

const pole = 90 * 3600

test "neighbors are found across the zero-hour line, the equator and a pole" {
  expect grouped([(0, -30, 0), (1, 30, 0)]) == "[[0, 1]]"
  expect grouped([(0, -30, 0), (1, 31, 0)]) == "[]"
  expect grouped([(0, 0, -30), (1, 0, 30)]) == "[[0, 1]]"
  expect grouped([(0, 0, pole - 30), (1, 2 * pole, pole - 30)]) == "[[0, 1]]"
}

test "only targets of different proposals are linked, and links chain" {
  expect grouped([(0, 0, 0), (0, 0, 0)]) == "[]"
  expect grouped([(0, 0, 0), (0, 50, 0), (1, 100, 0)]) == "[[1, 2]]"
  expect grouped([(0, 0, 0), (1, 50, 0), (0, 100, 0)]) == "[[0, 1, 2]]"
}

test "the smallest and the largest radius, and no targets" {
  expect grouped([(0, 7, 7), (1, 7, 7), (2, 7, 8)], radius: 0) == "[[0, 1]]"
  expect grouped([(0, 0, 0), (1, 2 * pole, 0)], radius: 648_000) == "[[0, 1]]"
  expect grouped([]) == "[]"
}

// The haversine formula, in arcseconds.
fn model_separation(a: Entry, b: Entry) -> F64 {
  (ra_a, dec_a) = model_radians(a.target.position)
  (ra_b, dec_b) = model_radians(b.target.position)
  across = ((ra_a - ra_b) / 2.0).sin().powi(2) * dec_a.cos() * dec_b.cos()
  2.0 * (((dec_a - dec_b) / 2.0).sin().powi(2) + across).sqrt().asin().to_degrees() * 3600.0
}

fn model_radians(position: sky.Position) -> (F64, F64) {
  dec = (F64(position.dec.size) / 3.6e15).to_radians()
  ((F64(position.ra) / 3.6e15).to_radians(), if position.dec.is_south { -dec } else { dec })
}

// Compares every pair, and relabels one side of each link.
fn model_groups(entries: [Entry], radius: F64) -> List<List<Size>> {
  var labels = List.filled_by(entries.size, at => at)
  for i, a in entries {
    for j, b in entries {
      if a.proposal == b.proposal or model_separation(a, b) > radius { continue }
      (low, high) = (min(labels[i], labels[j]), max(labels[i], labels[j]))
      labels = labels.map(label => if label == high { low } else { label })
    }
  }

  var found = List<List<Size>>()
  for label in 0..entries.size {
    var members = List<Size>()
    for at in 0..entries.size {
      if labels[at] == label { members.push(at) }
    }

    if members.size > 1 { found.push(members) }
  }

  found
}

// Targets are scattered around these, so that they're often close. A step east is longer near a
// pole, so that it goes all the way around.
table Field  | ra: Int | dec: Int | step: Int {
  origin     | 0       | 0        | 1
  zero_hour  | 0       | 200_000  | 2
  ordinary   | 555_555 | -123_456 | 1
  north_pole | 0       | 323_900  | 6480
  south_pole | 0       | -323_900 | 6480
}

type Offset = Int where -100 <= it <= 100
type ProposalIndex = Int where 0 <= it < 3
data Scattered { proposal: ProposalIndex, field: Field, east: Offset, north: Offset }

test "the groups are those of a model that compares every pair" (
  targets: List<Scattered>,
  size: u8,
) {
  entries = targets.map(target => {
    field = target.field
    entry_at(target.proposal, field.ra + target.east * field.step, field.dec + target.north)
  })

  // The extra fraction keeps clear of ties, which the model can't settle.
  found = find(entries, space.Arcseconds.units(1000 * Int(size) + 377))
  expect indexes(found) == model_groups(entries, F64(size) + 0.377)
  for group in found {
    for member in group.members {
      entry = entries[member.entry]
      others = entries.filter(other => other.proposal != entry.proposal)
      gaps = others.map(other => model_separation(entry, other) - member.separation)
      expect gaps.all(gap => gap > -1e-6) and gaps.any(gap => gap < 1e-6)
    }
  }
}

type AnyRa = Int where 0 <= it < 4 * pole
type AnyDec = Int where -pole <= it <= pole

test "two targets anywhere are linked by a radius just over their separation, and not just under" (
  first: (AnyRa, AnyDec),
  second: (AnyRa, AnyDec),
) {
  entries = [entry_at(0, first.0, first.1), entry_at(1, second.0, second.1)]
  exact = model_separation(entries[0], entries[1])
  thousandths = (1000.0 * exact).round().to_int() else panic("it's a number")

  // Beyond this, neither the model nor a straight line through the sphere tells angles apart.
  if thousandths > 179 * 3_600_000 { return }
  expect indexes(find(entries, space.Arcseconds.units(thousandths + 1))) == [[0, 1]]
  if thousandths > 0 {
    expect find(entries, space.Arcseconds.units(thousandths - 1)).is_empty()
  }
}
