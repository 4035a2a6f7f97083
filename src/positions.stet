// Turns rows into targets at J2000 positions, once their list's units are known.
import ./angles { Unit, ticks_in }
import ./convention { Convention }
import ./drafts { Reading, Refusal }
import ./frames { Frame }
import ./rows { Row }
import ./sky

// Its position is J2000, whichever frame it was written in.
pub data Target {
  name: Text,
  is_name_sure: Bool = true,  // false if another cell of its row may be the name
  line: Int,
  position: sky.Position,
  written_in: Frame = :j2000,
}

// Each reading gives a target, or else adds to the problems.
pub fn place(readings: [Reading], units: Convention, edit problems: List<Refusal>) -> List<Target> {
  claim problems.size + result.size == (old problems).size + readings.size
  claim result.size <= readings.size
  claim if result.size == readings.size {
    every at, target in result {
      is_placed(target, readings[at], unit_of(readings[at], units))
    }
  }

  var targets = List<Target>()
  for done, reading in readings {
    invariant if targets.size == done {
      every at, target in targets {
        is_placed(target, readings[at], unit_of(readings[at], units))
      }
    }

    position = position_of(reading, unit_of(reading, units)) catch mistake {
      problems.push(Refusal { line: reading.line, reason: mistake.message })
      continue
    }

    targets.push(Target {
      name: reading.row.name.text,
      is_name_sure: reading.row.name.is_sure,
      line: reading.line,
      position,
      written_in: reading.frame(),
    })
  }

  targets
}

fn unit_of(reading: Reading, units: Convention) -> Unit {
  if reading.frame() == :galactic { :degrees } else { units.unit_of(reading.row.ra) }
}

table Mistake | message: Str {
  sixty       | "minutes and seconds have to be below 60"
  hours       | "the right ascension isn't from 0 to 24 hours"
  degrees     | "the right ascension isn't from 0 to 360 degrees"
  declination | "the declination isn't from -90 to +90 degrees"
  longitude   | "a galactic longitude has to be in degrees, from 0 to 360"
}

fn position_of(reading: Reading, unit: Unit) -> sky.Position {
  row = reading.row
  if row.ra.has_sixty() or row.dec.has_sixty() { fail Mistake.sixty }
  if reading.frame() == :galactic
      and (row.ra.letter == :hours or row.ra.right_ascension(unit) is none) {
    fail Mistake.longitude
  }

  ra = row.ra.right_ascension(unit)
    else fail if unit == :hours { Mistake.hours } else { Mistake.degrees }
  dec = row.dec.declination() else fail Mistake.declination
  frames.to_j2000(sky.Position { ra, dec }, reading.frame())
}

// The rest defines the terms of the claims above.

// Whether the target is what its row's angles give, when they're converted just once.
pub spec fn is_placed(target: Target, reading: Reading, unit: Unit) -> Bool {
  Row { name, ra, dec, .. } = reading.row
  turned = if unit == :hours { 15 * ticks_in(ra) } else { ticks_in(ra) }
  around = if turned == sky.full_circle { 0 } else { turned }
  size = ticks_in(dec)
  if around < 0 or around >= sky.full_circle or size < 0 or size > 90 * sky.degree { return false }
  written = sky.Position { ra: around, dec: sky.Declination { is_south: dec.sign == :minus, size } }
  target.name == name.text
    and target.is_name_sure == name.is_sure
    and target.line == reading.line
    and ra.sign != :minus
    and not (reading.given == :galactic and ra.letter == :hours)
    and target.written_in == (reading.given else :j2000)
    and target.position == frames.to_j2000(written, target.written_in)
}
