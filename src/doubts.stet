// Weighs what speaks against rows that could each be read alone. Each doubt is a line to blame and
// a reason, and holds the list. Doubt about hours is weighed with the other clues, in
// convention.stet.
import ./angles { Angle, ticks_in }
import ./cells
import ./drafts { Reading, Refusal }
import ./frames { Frame }
import ./remarks { Remark, is_heard }
import ./rows { WordsAround }
import ./sky
import ./wording

// The decimal rows that look fine alone, but not beside the others.
pub fn about_decimals(readings: [Reading]) -> List<Refusal> {
  has_sexagesimal = readings.any(reading => reading.row.ra.is_sexagesimal())
  var decimals = List<(Int, Angle, WordsAround)>()
  for reading in readings {
    if reading.row.ra.style == :plain and reading.row.words_around is some(around) {
      decimals.push((reading.line, reading.row.ra, around))
    }
  }

  fewest_after = decimals
    .filter(((_, _, around)) => not around.has_number_before)
    .map(((_, _, around)) => around.numbers_after)
    .min()

  var doubts = List<Refusal>()
  for (line, ra, around) in decimals {
    if has_sexagesimal and ra.is_whole() {
      // As in "X 12 34", which was cut short.
      doubts.push(Refusal { line, reason: "the position is incomplete, or needs a decimal point" })
    } else if around.has_number_before
        and fewest_after is some(count)
        and around.numbers_after < count {
      // As in "X 150 2.2 18.5", among rows that all end in a magnitude.
      doubts.push(Refusal { line, reason: rows.Problem.two_readings.message })
    }
  }

  doubts
}

// A little more than a full circle in radians.
const most_radians = 63 * sky.degree / 10

// Blames the first remark about radians, if the plain decimals could be in them.
pub fn about_radians(readings: [Reading], heard: [Remark]) -> Refusal? {
  claim (result is not none) == (is_heard(:radians, heard) and could_be_radians(readings))

  // A galactic longitude is no clue to the right ascensions.
  has_ra = readings.any(reading => reading.row.ra.style == :plain and reading.frame() != :galactic)
  is_ruled_out = readings.any(reading => {
    reading.row.ra.style == :plain
      and reading.row.ra.size() > most_radians
      and not (has_ra and reading.frame() == :galactic)
  })

  if is_ruled_out or not readings.any(reading => reading.row.ra.style == :plain) { return none }
  remark = try heard.first_where(remark => remark.speaks_of_radians())
  reason = "speaks of radians, which aren't read; give positions in degrees"
  Refusal { line: remark.line, reason: "the {remark.speaker.name} {reason}" }
}

// What speaks against J2000 for the rows that are given no frame, with the lines to blame.
pub fn about_frames(readings: [Reading], heard: [Remark], lines: [Str]) -> List<Refusal> {
  claim result.is_empty()
    == (all_have_frames(readings)
      or (not is_heard(:frame, heard) and all_look_j2000(readings, lines)))

  frameless = readings.first_where(reading => reading.given is none) else return []
  unanswered = "but line {frameless.line} gives no frame"
  var doubts = List<Refusal>()
  if readings.first_where(reading => reading.frame() != :j2000) is some(other) {
    doubts.push(Refusal { line: other.line, reason: "it's {other.frame().label}, {unanswered}" })
  }

  // A header isn't blamed beside a converted row, since its titles may be what converted that row.
  if heard.first_where(remark => remark.frame() is not none) is some(remark)
      and (remark.speaker == :comment or doubts.is_empty()) {
    frame = remark.frame() else panic("it was just found")
    reason = "the {remark.speaker.name} speaks of {frame.label} coordinates, {unanswered}"
    doubts.push(Refusal { line: remark.line, reason })
  }

  doubts + readings.filter_map(reading => own_doubt(reading, lines[reading.line - 1]))
}

fn own_doubt(reading: Reading, line: Str) -> Refusal? {
  if reading.given is not none { return none }
  has_word = wording.has_b1950_word(cells.before_comment(line))
  frame = if has_word { Frame.b1950 } else { try reading.row.mention.hint }
  reason = "it may be {frame.label}; put its frame in a column titled equinox"
  Refusal { line: reading.line, reason }
}

// The rest defines the terms of the claims above.

pub spec fn all_have_frames(readings: [Reading]) -> Bool {
  every reading in readings { reading.given is not none }
}

// Whether no row is in another frame, or has words of its own about one.
pub spec fn all_look_j2000(readings: [Reading], lines: [Str]) -> Bool {
  every reading in readings {
    if reading.given is some(frame) {
      frame == :j2000
    } else {
      reading.row.mention.hint is none
        and lines.get(reading.line - 1) is some(line)
        and not wording.has_b1950_word(cells.before_comment(line))
    }
  }
}

// Whether there are plain decimal right ascensions and none of them is past 6.3, with or without
// the galactic longitudes.
pub spec fn could_be_radians(readings: [Reading]) -> Bool {
  fit_radians(readings, with_galactic: true) or fit_radians(readings, with_galactic: false)
}

spec fn fit_radians(readings: [Reading], with_galactic: Bool) -> Bool {
  readings.any(
    reading => reading.row.ra.style == :plain and (with_galactic or reading.given != :galactic)
  )
    and every reading in readings {
      if reading.row.ra.style == :plain and (with_galactic or reading.given != :galactic) {
        ticks_in(reading.row.ra) <= 3600 * 6_300_000_000_000
      }
    }
}
