// Reads a whole target list. It's taken entirely or held entirely, because a row that can't be read
// might have been the one to show the list's convention.
import ./angles { Unit }
import ./convention { Clue, Convention, Written }
import ./doubts { could_be_radians }
import ./drafts { Draft, Reading, Refusal, has_each_line_once }
import ./frames { Frame }
import ./line_kinds { is_bare_header, is_nameless_header }
import ./positions { Target, is_placed }
import ./remarks { BareHeaders, Remark, Subject, comment_speaks_of, header_speaks_of }
import ./spacing

pub type Outcome = accepted(targets: List<Target>, Convention) | held(reasons: List<Text>)

// `clarified` is the unit that the list's author has confirmed, if any, and `chosen` is the frame
// for rows that don't give their own.
pub fn read(contents: [u8], clarified: Unit? = none, chosen: Frame? = none) -> Outcome {
  // A held list always has a reason to print.
  claim if result is :held(reasons) { not reasons.is_empty() }

  claim if result is :accepted(targets, _) {
    contents.utf8() is some(whole) and {
      lines = spacing.made_plain(whole).lines()
      found = drafts.of_lines(lines, chosen)
      has_each_line_once(targets.map(target => target.line), lines)
        and are_placed(
          targets,
          found,
          remarks.about_hours(remarks.gather(lines, found.bare_headers)),
          clarified,
        )
    }
  }

  // A list that could be in hours or in degrees is held.
  claim if contents.utf8() is some(whole) and clarified is none {
    found = drafts.of_lines(spacing.made_plain(whole).lines(), chosen)
    if convention.could_be_either(column_of(found.readings)) and found.stated_units.is_empty() {
      result is :held(_)
    }
  }

  // So is one that could be in radians, if a comment or a header speaks of them.
  claim if contents.utf8() is some(whole) and clarified != :degrees {
    lines = spacing.made_plain(whole).lines()
    readings = drafts.of_lines(lines, chosen).readings
    if not is_unsaid(:radians, lines) and could_be_radians(readings) { result is :held(_) }
  }

  // A row that's given no frame is only taken for J2000 if nothing casts doubt on that.
  claim if contents.utf8() is some(whole) {
    lines = spacing.made_plain(whole).lines()
    readings = drafts.of_lines(lines, chosen).readings
    if not is_beyond_doubt(readings, lines) { result is :held(_) }
  }

  claim if result is :accepted(targets, _) and contents.utf8() is some(whole) {
    readings = drafts.of_lines(spacing.made_plain(whole).lines(), chosen).readings
    if targets.any(target => target.written_in != :j2000) { doubts.all_have_frames(readings) }
  }

  // A line only passes for a header if it has a title for the name, or a target below it.
  claim if result is :accepted(targets, _) and contents.utf8() is some(whole) {
    every at, line in spacing.made_plain(whole).lines() {
      if is_nameless_header(line) { targets.any(target => target.line > at) }
    }
  }

  text = contents.utf8() else return :held(["it isn't UTF-8 text"])
  plain = spacing.made_plain(text)
  all_lines = plain.lines()
  draft = drafts.of_lines(all_lines, chosen)
  heard = remarks.gather(all_lines, draft.bare_headers)
  problems = problems_in(draft, heard, all_lines, clarified)
  finish(draft, problems, remarks.about_hours(heard), clarified)
}

// All that holds the list whatever its units are.
fn problems_in(draft: Draft, heard: [Remark], lines: [Str], clarified: Unit?) -> List<Refusal> {
  proved require remarks.are_all_of(heard, lines, draft.bare_headers)
    and drafts.are_noted(draft.bare_headers, lines)
  claim if result.is_empty() {
    draft.problems.is_empty() and draft.problems_at_end(lines).is_empty()
  }

  claim if result.is_empty() and clarified != :degrees and could_be_radians(draft.readings) {
    is_unsaid(:radians, lines)
  }

  claim if result.is_empty() { is_beyond_doubt(draft.readings, lines) }

  proof unheard_is_unsaid(:radians, heard, lines, draft.bare_headers)
  proof unheard_is_unsaid(:frame, heard, lines, draft.bare_headers)
  var problems = draft.problems + draft.problems_at_end(lines)
  problems.append(doubts.about_decimals(draft.readings))
  if clarified != :degrees and doubts.about_radians(draft.readings, heard) is some(doubt) {
    problems.push(doubt)
  }

  problems + doubts.about_frames(draft.readings, heard, lines)
}

// Settles the list's units, and accepts it unless there's a problem.
fn finish(draft: Draft, take problems: List<Refusal>, remark: Clue?, clarified: Unit?) -> Outcome {
  claim if result is :accepted(targets, _) {
    (old problems).is_empty()
      and targets.last()?.line == draft.readings.last()?.line
      and not targets.is_empty()
  }

  claim if result is :accepted(targets, _) {
    are_placed(targets, draft, remark, clarified)
      and targets.map(target => target.line) == draft.readings.map(reading => reading.line)
  }

  if draft.readings.is_empty() and problems.is_empty() { return :held(["it has no targets"]) }
  column = column_of(draft.readings)
  inferred = convention.infer(column, draft.stated_units, remark, clarified) catch unsettled {
    // Every mistake is reported now, so that the author is only asked once.
    in_degrees = Convention { sexagesimal: :clarified(:degrees), decimal: :decimal_degrees }
    _ = positions.place(draft.readings, in_degrees, edit problems)
    return :held([unsettled.describe()] + reasons_for(problems))
  }

  targets = positions.place(draft.readings, inferred, edit problems)
  if problems.is_empty() { :accepted(targets, inferred) } else { :held(reasons_for(problems)) }
}

// The right ascensions, which a galactic longitude isn't.
fn column_of(readings: [Reading]) -> List<Written> {
  claim every reading in readings {
    reading.given == :galactic or result.has(Written { line: reading.line, ra: reading.row.ra })
  }

  claim every row in result {
    readings.any(reading => reading.given != :galactic and reading.row.ra == row.ra)
  }

  readings.filter_map(reading => {
    if reading.frame() == :galactic {
      none
    } else {
      Written { line: reading.line, ra: reading.row.ra }
    }
  })
}

fn reasons_for(problems: [Refusal]) -> List<Text> {
  problems
    .sorted_by(problem => problem.line)
    .map(problem => "line {problem.line}: {problem.reason}")
}

// The rest defines the terms of the claims above.

// Whether each target is where its row says, in a unit that the list justifies.
spec fn are_placed(targets: [Target], draft: Draft, remark: Clue?, clarified: Unit?) -> Bool {
  column = column_of(draft.readings)
  targets.size == draft.readings.size and every at, reading in draft.readings {
    if reading.given == :galactic {
      is_placed(targets[at], reading, :degrees)
    } else {
      any unit: Unit {
        convention.is_justified(unit, reading.row.ra, column, draft.stated_units, remark, clarified)
          and is_placed(targets[at], reading, unit)
      }
    }
  }
}

// Whether every row is given a frame, or nothing speaks of any but J2000.
spec fn is_beyond_doubt(readings: [Reading], lines: [Str]) -> Bool {
  doubts.all_have_frames(readings)
    or (is_unsaid(:frame, lines) and doubts.all_look_j2000(readings, lines))
}

// Whether no line speaks of it, in its comment or as a header with no #.
spec fn is_unsaid(subject: Subject, lines: [Str]) -> Bool {
  opaque
  every line in lines {
    not comment_speaks_of(subject, line)
      and not (is_bare_header(line) and header_speaks_of(subject, line))
  }
}

proof fn unheard_is_unsaid(
  subject: Subject,
  heard: [Remark],
  lines: [Str],
  bare_headers: BareHeaders,
) {
  require remarks.are_all_of(heard, lines, bare_headers), drafts.are_noted(bare_headers, lines)
  claim remarks.is_heard(subject, heard) or is_unsaid(subject, lines)

  remarks.all_is_heard(subject, heard, lines, bare_headers)
}
