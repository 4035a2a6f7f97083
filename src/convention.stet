// Decides whether right ascensions that carry no letter are in hours or in degrees.
import ./angles { Angle, Unit }
import ./remarks { Speaker }

// Something on a line of the list that rules out one of the two units, or speaks against it.
pub data Clue { line: Int, unit: Unit, source: Source }

pub type Source =
  | letter
  | past_24
  | header                                       // the unit in its title for the right ascension
  | remark(speaker: Speaker, is_outright: Bool)  // as "# RA is in hours" is, unlike "# (h) (deg)"

type Verdict = settled(Clue) | no_clue | conflict(hours: Clue, degrees: Clue)

// A right ascension, and the line that it's on.
pub data Written { line: Int, ra: Angle }

// Why the right ascensions with no letter are read as they are.
pub type Basis = inferred(Clue) | clarified(Unit) | decimal_degrees

// The two notations are inferred apart, since a row of decimal degrees that was pasted into a list
// says nothing about its 12:30:00. Each is none if no row needs it.
pub data Convention { sexagesimal: Basis?, decimal: Basis? }

// Why a list is held for clarification.
pub type Unsettled =
  | either_unit(doubt: Clue?)  // with any remark that takes back a title's degrees
  | conflict(hours: Clue, degrees: Clue)
  | decimal_hours(Clue)
  | mixed_hours(Clue)  // the same among sexagesimal rows, where `--hours` isn't about the decimals

// `remark` is a comment or a header that speaks of hours in its own words, and can only cast doubt.
// `clarified` is the committee's answer. It's about the sexagesimal rows if there are any, and
// otherwise about the decimal ones.
pub fn infer(column: [Written], headers: [Clue], remark: Clue?, clarified: Unit?) -> Convention {
  // A list that's as valid in hours as in degrees is held, unless someone has said which it is.
  claim if could_be_either(column) and headers.is_empty() and clarified is none { fails }

  // No row is ever read in a unit that's guessed, or that something in its list speaks against.
  claim if succeeds {
    every row in column {
      is_justified(result.unit_of(row.ra), row.ra, column, headers, remark, clarified)
    }
  }

  // No row is put in degrees by mistake. If a header or a remark says hours, or a header may have
  // been written for the decimals, it takes the committee or a row in the same notation.
  claim if succeeds and clarified != :degrees {
    every row in column {
      is_sexagesimal = row.ra.minutes is not none
      is_doubtful = headers.any(clue => clue.unit == :hours)
        or remark is not none
        or (is_sexagesimal and column.any(other => other.ra.minutes is none))
      if is_doubtful and result.unit_of(row.ra) == :degrees {
        is_shown(:degrees, is_sexagesimal, column, [])
      }
    }
  }

  // A list is only held if there's a row that can't be read in either unit.
  claim if fails {
    any row in column {
      not is_justified(:hours, row.ra, column, headers, remark, clarified)
        and not is_justified(:degrees, row.ra, column, headers, remark, clarified)
    }
  }

  decimals = column.filter(row => not row.ra.is_sexagesimal())
  others = column.filter(row => row.ra.is_sexagesimal())

  // A header's degrees may have been written for the decimals, or be taken back by the remark.
  sexagesimal = infer_sexagesimal(others, headers, clarified)
  if (not decimals.is_empty() or remark is not none) and assumes_degrees(sexagesimal, others) {
    fail Unsettled.either_unit(remark)
  }

  decimal = if others.is_empty() {
    infer_decimal(decimals, headers, clarified)
  } else {
    infer_decimal(decimals, [], none)
  }

  doubt = headers.first_where(clue => clue.unit == :hours) else remark
  if doubt is some(clue) and clarified != :degrees and assumes_degrees(decimal, decimals) {
    fail if others.is_empty() { Unsettled.decimal_hours(clue) } else { Unsettled.mixed_hours(clue) }
  }

  Convention { sexagesimal, decimal }
}

// Whether the rows are read as degrees, though neither they nor the committee have said so.
fn assumes_degrees(basis: Basis?, column: [Written]) -> Bool {
  match basis {
    some(:decimal_degrees) => true
    some(:inferred(clue)) => clue.unit == :degrees and clues_in(column, []).is_empty()
    some(:clarified(_)) | none => false
  }
}

// Whether it has sexagesimal rows, and none of those has a letter or is past 24. Its decimal rows
// can be anything.
pub spec fn could_be_either(column: [Written]) -> Bool {
  column.any(row => row.ra.minutes is not none)
    and column.all(
      row => row.ra.minutes is none or not (shows(row.ra, :hours) or shows(row.ra, :degrees))
    )
}

spec fn shows(ra: Angle, unit: Unit) -> Bool {
  if ra.letter is some(letter) { return letter == unit }
  sixtieths = 60 * (60 * ra.units + (ra.minutes else 0)) + (ra.seconds else 0)
  unit == :degrees and sixtieths > 24 * 60 * 60 * 1_000_000_000_000
}

// Whether a header, or a row in the given notation, shows the unit.
spec fn is_shown(unit: Unit, is_sexagesimal: Bool, column: [Written], headers: [Clue]) -> Bool {
  headers.any(clue => clue.unit == unit)
    or column.any(row => (row.ra.minutes is not none) == is_sexagesimal and shows(row.ra, unit))
}

// Whether the rules of README.md and NOTES.md let `ra`, one of the column, be read in this unit.
pub spec fn is_justified(
  unit: Unit,
  ra: Angle,
  column: [Written],
  headers: [Clue],
  remark: Clue?,
  clarified: Unit?,
) -> Bool {
  if ra.letter is some(letter) { return unit == letter }
  if ra.minutes is none and column.any(row => row.ra.minutes is not none) {
    return unit == :degrees
      and not is_shown(:hours, false, column, [])
      and (clarified == :degrees
        or is_shown(:degrees, false, column, [])
        or (remark is none and not headers.any(clue => clue.unit == :hours)))
  }

  if clarified is some(answer) { return unit == answer }
  if ra.minutes is none {
    return unit == :degrees
      and not is_shown(:hours, false, column, headers)
      and (remark is none or is_shown(:degrees, false, column, []))
  }

  is_shown(:hours, true, column, headers) == (unit == :hours)
    and is_shown(:degrees, true, column, headers) == (unit == :degrees)
    and (unit == :hours
      or is_shown(:degrees, true, column, [])
      or (remark is none and column.all(row => row.ra.minutes is not none)))
}

fn infer_sexagesimal(column: [Written], headers: [Clue], clarified: Unit?) -> Basis? {
  if column.all(row => row.ra.letter is not none) { return none }
  if clarified is some(unit) { return :clarified(unit) }
  match weigh(clues_in(column, headers)) {
    :settled(clue) => :inferred(clue)
    :no_clue => fail Unsettled.either_unit(none)
    :conflict(hours, degrees) => fail Unsettled.conflict(hours, degrees)
  }
}

// Plain decimals are degrees, so a clue to hours only casts doubt on them.
fn infer_decimal(column: [Written], headers: [Clue], clarified: Unit?) -> Basis? {
  if column.all(row => row.ra.letter is not none) { return none }
  if clarified is some(unit) { return :clarified(unit) }
  match weigh(clues_in(column, headers)) {
    :settled(clue) if clue.unit == :hours => fail Unsettled.decimal_hours(clue)
    :settled(clue) => :inferred(clue)
    :no_clue => :decimal_degrees
    :conflict(hours, degrees) => fail Unsettled.conflict(hours, degrees)
  }
}

// `ra` has to be one of those that this was inferred from.
pub fn Convention.unit_of(self, ra: Angle) -> Unit {
  if ra.letter is some(unit) { return unit }
  basis = if ra.is_sexagesimal() { @sexagesimal } else { @decimal }
  (basis else panic("every row with no letter has a basis")).unit()
}

fn Basis.unit(self) -> Unit {
  match self {
    :inferred(clue) => clue.unit
    :clarified(unit) => unit
    :decimal_degrees => :degrees
  }
}

fn clues_in(column: [Written], headers: [Clue]) -> List<Clue> {
  claim every unit: Unit {
    result.any(clue => clue.unit == unit)
      == (headers.any(clue => clue.unit == unit) or column.any(row => shows(row.ra, unit)))
  }

  claim result.is_empty()
    == (headers.is_empty()
      and not column.any(row => shows(row.ra, :hours) or shows(row.ra, :degrees)))

  headers + column.filter_map(row => clue_in(row.ra, row.line))
}

// What a right ascension shows about the unit of its list.
fn clue_in(ra: Angle, line: Int) -> Clue? {
  // An angle that's valid in both units, and doesn't name one, shows nothing.
  claim if ra.letter is none and ra.right_ascension(:hours) is not none { result is none }
  claim if ra.letter is some(unit) { result is some(clue) and clue.unit == unit }
  claim if ra.letter is none and ra.right_ascension(:hours) is none and ra.sign != :minus {
    result is some(clue) and clue.unit == :degrees
  }

  if ra.letter is some(unit) { return Clue { line, unit, source: :letter } }
  if ra.is_past_24() { Clue { line, unit: :degrees, source: :past_24 } } else { none }
}

fn weigh(clues: [Clue]) -> Verdict {
  // A unit is never guessed, and never chosen against any clue, wherever in the list that is.
  claim if result is :settled(chosen) {
    clues.has(chosen) and every clue in clues { clue.unit == chosen.unit }
  }

  // A list is only held for a reason.
  claim (result is :no_clue) == clues.is_empty()
  claim if result is :conflict(hours, degrees) {
    clues.has(hours) and hours.unit == :hours and clues.has(degrees) and degrees.unit == :degrees
  }

  match (
    clues.first_where(clue => clue.unit == :hours),
    clues.first_where(clue => clue.unit == :degrees),
  ) {
    (some(hours), some(degrees)) => :conflict(hours, degrees)
    (some(clue), none) | (none, some(clue)) => :settled(clue)
    (none, none) => :no_clue
  }
}

fn Clue.describe(self) -> Text {
  match @source {
    :letter => "line {@line} is marked as {@unit.name}"
    :past_24 => "line {@line} is past 24"
    :header => "the header on line {@line} says {@unit.name}"
    :remark(speaker, _) => "the {speaker.name} on line {@line} speaks of {@unit.name}"
  }
}

pub fn Convention.describe(self) -> Text {
  var parts = List<Text>()
  if @sexagesimal is some(basis) { parts.push("sexagesimal {basis.describe()}") }
  if @decimal is some(basis) { parts.push("decimal {basis.describe()}") }
  if parts.is_empty() { "units marked on every row" } else { parts.join("; ") }
}

fn Basis.describe(self) -> Text {
  reason = match self {
    :inferred(clue) => "since {clue.describe()}"
    :clarified(_) => "as clarified"
    :decimal_degrees => "as decimals are, though none is past 24"
  }

  "{@unit().name}, {reason}"
}

pub fn Unsettled.describe(self) -> Text {
  either = "its right ascensions could equally be in hours or degrees"
  match self {
    // An author may not know that a line of units or a header's words were taken to be about the
    // right ascensions, so those are pointed out. A comment that says so outright isn't.
    :either_unit(some(clue)) if clue.source is :remark(_, false) =>
      "{either}, since {clue.describe()}"
    :either_unit(_) => either
    :conflict(hours, degrees) => "{hours.describe()}, but {degrees.describe()}"
    :decimal_hours(clue) => "{clue.describe()}, but plain decimals are usually degrees"
    :mixed_hours(clue) =>
      "{clue.describe()}, but plain decimals are usually degrees; end each with h or d"
  }
}
