// Decides whether right ascensions that carry no letter are in hours or in degrees.
import ./angles { Angle, Unit }

// Something on a line of the list that rules out one of the two units.
pub data Clue { line: Int, unit: Unit, source: Source }
pub type Source = letter | past_24 | header

pub type Verdict = settled(Clue) | no_clue | conflict(hours: Clue, degrees: Clue)

// What a right ascension shows about the unit of its list.
pub fn clue_in(ra: Angle, line: Int) -> Clue? {
  // An angle that's valid in both units, and doesn't name one, shows nothing.
  claim if ra.letter is none and ra.right_ascension(:hours) is not none { result is none }
  claim if ra.letter is some(unit) { result is some(clue) and clue.unit == unit }
  claim if ra.letter is none and ra.right_ascension(:hours) is none and ra.sign != :minus {
    result is some(clue) and clue.unit == :degrees
  }

  if ra.letter is some(unit) { return Clue { line, unit, source: :letter } }
  if ra.is_past_24() { Clue { line, unit: :degrees, source: :past_24 } } else { none }
}

pub fn weigh(clues: [Clue]) -> Verdict {
  // A unit is never guessed, and never chosen against any clue, wherever in the list that is.
  claim if result is :settled(chosen) {
    clues.has(chosen) and every clue in clues { clue.unit == chosen.unit }
  }

  // A list is only held for a reason.
  claim (result is :no_clue) == clues.is_empty()
  claim if result is :conflict(hours, degrees) {
    clues.has(hours) and hours.unit == :hours and clues.has(degrees) and degrees.unit == :degrees
  }

  match (
    clues.first_where(clue => clue.unit == :hours),
    clues.first_where(clue => clue.unit == :degrees),
  ) {
    (some(hours), some(degrees)) => :conflict(hours, degrees)
    (some(clue), none) | (none, some(clue)) => :settled(clue)
    (none, none) => :no_clue
  }
}

pub fn Clue.describe(self) -> Text {
  match @source {
    :letter => "line {@line} is marked as {@unit.name}"
    :past_24 => "line {@line} is past 24"
    :header => "the header on line {@line} says {@unit.name}"
  }
}
