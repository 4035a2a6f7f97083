// Reads a whole target list. It's taken entirely or held entirely, because a row that can't be read
// might have been the one to show the list's convention.
import ./angles { Unit }
import ./cells
import ./convention { Clue, Convention, Written }
import ./doubts { could_be_radians, is_beyond_doubt }
import ./drafts { Draft, Entry, Refusal, has_each_line_once }
import ./frames { Frame }
import ./line_kinds { is_bare_header, is_nameless_header }
import ./positions { Target, is_placed }
import ./remarks
import ./spacing
import ./wording

pub type Outcome = accepted(targets: List<Target>, Convention) | held(reasons: List<Text>)

// `clarified` is the unit that the list's author has confirmed, if any, and `chosen` is the frame
// for rows that don't give their own.
pub fn read(contents: [u8], clarified: Unit? = none, chosen: Frame? = none) -> Outcome {
  // A held list always has a reason to print.
  claim if result is :held(reasons) { not reasons.is_empty() }

  claim if result is :accepted(targets, _) {
    contents.utf8() is some(whole) and {
      lines = spacing.made_plain(whole).lines()
      found = drafts.of_lines(lines, chosen)
      has_each_line_once(targets.map(target => target.line), lines)
        and are_placed(
          targets,
          found,
          remarks.about_hours(remarks.gather(lines, found.bare_headers)),
          clarified,
        )
    }
  }

  // A list that could be in hours or in degrees is held.
  claim if contents.utf8() is some(whole) and clarified is none {
    found = drafts.of_lines(spacing.made_plain(whole).lines(), chosen)
    if convention.could_be_either(column_of(found.entries)) and found.stated_units.is_empty() {
      result is :held(_)
    }
  }

  // So is one that could be in radians, if a comment or a header speaks of them.
  claim if contents.utf8() is some(whole) and clarified != :degrees {
    lines = spacing.made_plain(whole).lines()
    entries = drafts.of_lines(lines, chosen).entries
    is_spoken = any line in lines { speaks_of_radians(line) }
    if is_spoken and could_be_radians(entries) { result is :held(_) }
  }

  // A row that's given no frame is only taken for J2000 if nothing casts doubt on that.
  claim if result is :accepted(targets, _) and contents.utf8() is some(whole) {
    lines = spacing.made_plain(whole).lines()
    entries = drafts.of_lines(lines, chosen).entries
    is_beyond_doubt(entries, lines, every line in lines { not speaks_of_frame(line) })
      and if targets.any(target => target.written_in != :j2000) {
        every entry in entries { entry.given is not none }
      }
  }

  // A line only passes for a header if it has a title for the name, or a target below it.
  claim if result is :accepted(targets, _) and contents.utf8() is some(whole) {
    every at, line in spacing.made_plain(whole).lines() {
      if is_nameless_header(line) { targets.any(target => target.line > at) }
    }
  }

  text = contents.utf8() else return :held(["it isn't UTF-8 text"])
  plain = spacing.made_plain(text)
  all_lines = plain.lines()
  var draft = drafts.of_lines(all_lines, chosen)
  draft.check_ending(all_lines)

  heard = remarks.gather(all_lines, draft.bare_headers)
  var problems = draft.problems + doubts.about_decimals(draft.entries)
  if clarified != :degrees and doubts.about_radians(draft.entries, heard) is some(doubt) {
    problems.push(doubt)
  }

  problems.append(doubts.about_frames(draft.entries, heard, all_lines))
  finish(draft, problems, remarks.about_hours(heard), clarified)
}

// Settles the list's units, and accepts it unless there's a problem.
fn finish(draft: Draft, take problems: List<Refusal>, remark: Clue?, clarified: Unit?) -> Outcome {
  claim if result is :accepted(targets, _) {
    (old problems).is_empty()
      and targets.last()?.line == draft.entries.last()?.line
      and not targets.is_empty()
  }

  claim if result is :accepted(targets, _) {
    are_placed(targets, draft, remark, clarified)
      and targets.map(target => target.line) == draft.entries.map(entry => entry.line)
  }

  if draft.entries.is_empty() and problems.is_empty() { return :held(["it has no targets"]) }
  column = column_of(draft.entries)
  inferred = convention.infer(column, draft.stated_units, remark, clarified) catch unsettled {
    // Every mistake is reported now, so that the author is only asked once.
    in_degrees = Convention { sexagesimal: :clarified(:degrees), decimal: :decimal_degrees }
    _ = positions.place(draft.entries, in_degrees, edit problems)
    return :held([unsettled.describe()] + reasons_for(problems))
  }

  targets = positions.place(draft.entries, inferred, edit problems)
  if problems.is_empty() { :accepted(targets, inferred) } else { :held(reasons_for(problems)) }
}

// The right ascensions, which a galactic longitude isn't.
fn column_of(entries: [Entry]) -> List<Written> {
  claim every entry in entries {
    entry.given == :galactic or result.has(Written { line: entry.line, ra: entry.row.ra })
  }

  claim every row in result {
    entries.any(entry => entry.given != :galactic and entry.row.ra == row.ra)
  }

  entries.filter_map(entry => {
    if entry.frame() == :galactic { none } else { Written { line: entry.line, ra: entry.row.ra } }
  })
}

fn reasons_for(problems: [Refusal]) -> List<Text> {
  problems
    .sorted_by(problem => problem.line)
    .map(problem => "line {problem.line}: {problem.reason}")
}

// The rest defines the terms of the claims above.

// Whether each target is where its row says, in a unit that the list justifies.
spec fn are_placed(targets: [Target], draft: Draft, remark: Clue?, clarified: Unit?) -> Bool {
  column = column_of(draft.entries)
  targets.size == draft.entries.size and every at, entry in draft.entries {
    if entry.given == :galactic {
      is_placed(targets[at], entry, :degrees)
    } else {
      any unit: Unit {
        convention.is_justified(unit, entry.row.ra, column, draft.stated_units, remark, clarified)
          and is_placed(targets[at], entry, unit)
      }
    }
  }
}

// These two say whether a line does so in its comment, or as a header with no #.
spec fn speaks_of_radians(line: Str) -> Bool {
  (cells.comment_in(line) is some(comment) and wording.speaks_of_radians(comment))
    or (is_bare_header(line) and wording.speaks_of_radians(line))
}

spec fn speaks_of_frame(line: Str) -> Bool {
  if line.trim_start().strip_prefix("#") is some(comment) {
    return wording.frame_in_possible_header(comment) is not none
  }

  (cells.comment_in(line) is some(comment) and wording.frame_in(comment) is not none)
    or (is_bare_header(line) and wording.frame_in_possible_header(line) is not none)
}
