// Reads a whole target list. It's taken entirely or held entirely, because a row that can't be read
// might have been the one to show the list's convention.
import ./angles { Angle, Unit }
import ./cells
import ./comments
import ./convention { Clue, Convention, Written }
import ./frames { Frame }
import ./headers { Header }
import ./line_kinds { is_bare_header, is_nameless_header, is_row, unit_stated_by }
import ./remarks { BareHeaders, Remark }
import ./rows { Neighbors, Row }
import ./sky
import ./spacing
import ./tables
import ./wording

// Its position is J2000, whichever frame it was written in.
pub data Target {
  name: Text,
  is_name_sure: Bool = true,  // false if another cell of its row may be the name
  line: Int,
  position: sky.Position,
  written_in: Frame = :j2000,
}

pub type Outcome = accepted(targets: List<Target>, Convention) | held(reasons: List<Text>)

// It has no `given` frame if nothing says which its row is in.
data Entry { line: Int, row: Row, given: Frame? }

fn Entry.frame(self) -> Frame { @given else :j2000 }

// What has been made of the lines so far.
type Draft {
  chosen: Frame?,
  header: Header? = none,
  possible_headers: Set<Header> = Set(),  // comments below `header` that may have replaced it
  comments: List<(Int, Text)> = [],       // the lines of comment since the last row
  bare_headers: BareHeaders = Map(),
  stated_units: List<Clue> = [],
  entries: List<Entry> = [],
  problems: List<(Int, Text)> = [],
}

// `clarified` is the unit that the list's author has confirmed, if any, and `chosen` is the frame
// for rows that don't give their own.
pub fn read(contents: [u8], clarified: Unit? = none, chosen: Frame? = none) -> Outcome {
  // A held list always has a reason to print.
  claim if result is :held(reasons) { not reasons.is_empty() }

  claim if result is :accepted(targets, _) {
    contents.utf8() is some(whole) and {
      lines = spacing.made_plain(whole).lines()
      found = draft_of(lines, chosen)
      has_each_line_once(targets.map(target => target.line), lines)
        and are_placed(
          targets,
          found,
          remarks.about_hours(remarks.gather(lines, found.bare_headers)),
          clarified,
        )
    }
  }

  // A list that could be in hours or in degrees is held.
  claim if contents.utf8() is some(whole) and clarified is none {
    found = draft_of(spacing.made_plain(whole).lines(), chosen)
    if convention.could_be_either(column_of(found.entries)) and found.stated_units.is_empty() {
      result is :held(_)
    }
  }

  // So is one that could be in radians, if a comment or a header speaks of them.
  claim if contents.utf8() is some(whole) and clarified != :degrees {
    lines = spacing.made_plain(whole).lines()
    entries = draft_of(lines, chosen).entries
    is_spoken = any line in lines { speaks_of_radians(line) }
    if is_spoken and could_be_radians(entries) { result is :held(_) }
  }

  // A row that's given no frame is only taken for J2000 if nothing casts doubt on that.
  claim if result is :accepted(targets, _) and contents.utf8() is some(whole) {
    lines = spacing.made_plain(whole).lines()
    entries = draft_of(lines, chosen).entries
    is_beyond_doubt(entries, lines, every line in lines { not speaks_of_frame(line) })
      and if targets.any(target => target.written_in != :j2000) {
        every entry in entries { entry.given is not none }
      }
  }

  // A line only passes for a header if it has a title for the name, or a target below it.
  claim if result is :accepted(targets, _) and contents.utf8() is some(whole) {
    every at, line in spacing.made_plain(whole).lines() {
      if is_nameless_header(line) { targets.any(target => target.line > at) }
    }
  }

  text = contents.utf8() else return :held(["it isn't UTF-8 text"])
  plain = spacing.made_plain(text)
  all_lines = plain.lines()
  var draft = draft_of(all_lines, chosen)
  draft.check_ending(all_lines)
  draft.check_columns()
  heard = remarks.gather(all_lines, draft.bare_headers)
  if clarified != :degrees and radians_doubt(draft.entries, heard) is some(doubt) {
    draft.problems.push(doubt)
  }

  draft.problems.append(frame_doubts(draft.entries, heard, all_lines))
  remark = remarks.about_hours(heard)
  draft.finish(remark, clarified)
}

fn draft_of(lines: [Str], chosen: Frame?) -> Draft {
  claim if result.problems.is_empty() {
    has_each_line_once(result.entries.map(entry => entry.line), lines)
  }

  // Each row is a reading of its own line, and the stated units are just those of the headers.
  claim every entry in result.entries { is_read_from(entry, lines) }
  claim are_stated(result.stated_units, lines)
  claim are_noted(result.bare_headers, lines)
  claim every entry in result.entries { has_first_frame(entry, chosen) }

  var draft = Draft { chosen }
  for at, line in lines {
    invariant every entry in draft.entries { entry.line <= at and is_read_from(entry, lines) }
    invariant draft.chosen == chosen
      and every entry in draft.entries { has_first_frame(entry, chosen) }
    invariant are_stated(draft.stated_units, lines[..at])
    invariant are_noted(draft.bare_headers, lines[..at])
    invariant if draft.problems.is_empty() {
      has_each_line_once(draft.entries.map(entry => entry.line), lines[..at])
    }

    draft.add_line(at + 1, line)
  }

  draft
}

fn Draft.add_line(edit self, line: Int, whole_text: Str) {
  claim @problems.size >= (old @problems).size
  claim if is_row(whole_text) and @problems.size == (old @problems).size {
    @entries.size == (old @entries).size + 1
      and @entries[..@entries.size - 1] == old @entries
      and @entries[@entries.size - 1].line == line
      and has_first_frame(@entries[@entries.size - 1], @chosen)
      and is_read_under(@entries[@entries.size - 1].row, old @header, whole_text)
  } else {
    @entries == old @entries
  }

  claim if unit_stated_by(whole_text) is some(unit) {
    @stated_units == old @stated_units + [Clue { line, unit, source: :header }]
  } else {
    @stated_units == old @stated_units
  }

  claim if is_bare_header(whole_text) { @bare_headers.has(whole_text) }
  claim every header, _ in old @bare_headers { @bare_headers.has(header) }

  match line_kinds.of(whole_text) {
    :blank => {}
    :comment(comment) => {
      if headers.read(comment, is_comment: true) is some(header) { @add_header(line, header) }
      @comments.push((line, comment))
    }
    :header(header) => {
      if not @bare_headers.has(whole_text) { @bare_headers[whole_text] = line }
      @add_header(line, header)
    }
    :unfinished(_) => @refuse(line, rows.Problem.no_position.message)
    :row(text) => {
      @add_row(line, text, whole_text)
      @comments.clear()
    }
  }
}

fn Draft.add_row(edit self, line: Int, text: Str, whole_text: Str) {
  if @flawed_comment(text) is some((above, flaw)) { return @refuse(above, flaw.message) }
  if cells.has_open_quote(whole_text) {
    return @refuse(line, "a quoted cell has to end on its own line")
  }

  var row = (if @header is some(header) {
    tables.read_row(header, text)
  } else {
    rows.read(text)
  }) catch problem {
    return @refuse(line, problem.message)
  }

  differences = @possible_headers.map(header => tables.difference_from(header, row, text, @chosen))
  if differences.has(:position) {
    return @refuse(line, "a comment above it looks like a header, and gives another position")
  }

  if differences.has(:name) { row.name.is_sure = false }
  @entries.push(Entry { line, row, given: row.frame(@chosen) })
}

fn Draft.add_header(edit self, line: Int, take header: Header) {
  if header.flaw is some(flaw) { @refuse(line, flaw.message) }
  if header.unit() is some(unit) { @stated_units.push(Clue { line, unit, source: :header }) }

  // A remark such as "# RA in hours" doesn't replace the columns above it.
  if header.is_certain() or not @has_columns() {
    @header = header
    @possible_headers = Set()
  } else if not header.is_prose {
    @possible_headers.add(header)
  }
}

// A comment that seems to give this row's columns where no header does, and its line.
fn Draft.flawed_comment(self, row: Str) -> (Int, headers.Flaw)? {
  if @comments.is_empty() or @has_columns() { return none }
  row_cells = cells.count(row)
  for (line, comment) in @comments {
    if comments.flaw_above(comment, row_cells) is some(flaw) { return (line, flaw) }
  }

  none
}

fn Draft.has_columns(self) -> Bool { @header is some(header) and not header.gives_no_columns() }

fn Draft.refuse(edit self, line: Int, reason: Str) { @problems.push((line, reason)) }

// Refuses what passed for a header but has neither rows nor a title for the name, as in
// "GRB RA and Dec to follow".
fn Draft.check_ending(edit self, lines: [Str]) {
  claim @problems.size >= (old @problems).size
  claim if @problems.is_empty() and @entries.last() is some(entry) {
    every at, line in lines {
      if is_nameless_header(line) { at < entry.line }
    }
  }

  last_entry = @entries.last() else return
  last_row = max(last_entry.line, @problems.last()?.0 else 0)
  for at in last_row..lines.size {
    if line_kinds.of(lines[at]) is :header(header) | :unfinished(header) and header.needs_rows {
      @refuse(at + 1, rows.Problem.no_position.message)
    }
  }
}

// Refuses the decimal rows that look fine alone, but not beside the others.
fn Draft.check_columns(edit self) {
  has_sexagesimal = @entries.any(entry => entry.row.ra.is_sexagesimal())
  var decimals = List<(Int, Angle, Neighbors)>()
  for entry in @entries {
    if entry.row.ra.style == :plain and entry.row.neighbors is some(neighbors) {
      decimals.push((entry.line, entry.row.ra, neighbors))
    }
  }

  fewest_after = decimals
    .filter(((_, _, neighbors)) => not neighbors.has_number_before)
    .map(((_, _, neighbors)) => neighbors.numbers_after)
    .min()

  for (line, ra, neighbors) in decimals {
    if has_sexagesimal and ra.is_whole() {
      // As in "X 12 34", which was cut short.
      @refuse(line, "the position is incomplete, or needs a decimal point")
    } else if neighbors.has_number_before
        and fewest_after is some(count)
        and neighbors.numbers_after < count {
      // As in "X 150 2.2 18.5", among rows that all end in a magnitude.
      @refuse(line, rows.Problem.two_readings.message)
    }
  }
}

// A little more than a full circle in radians.
const most_radians = 63 * sky.degree / 10

// Blames the first remark about radians, if the plain decimals could be in them.
fn radians_doubt(entries: [Entry], heard: [Remark]) -> (Int, Text)? {
  claim (result is not none)
    == (heard.any(remark => remark.speaks_of_radians()) and could_be_radians(entries))

  // A galactic longitude is no clue to the right ascensions.
  has_ra = entries.any(entry => entry.row.ra.style == :plain and entry.frame() != :galactic)
  is_ruled_out = entries.any(entry => {
    entry.row.ra.style == :plain
      and entry.row.ra.size() > most_radians
      and not (has_ra and entry.frame() == :galactic)
  })

  if is_ruled_out or not entries.any(entry => entry.row.ra.style == :plain) { return none }
  remark = try heard.first_where(remark => remark.speaks_of_radians())
  reason = "speaks of radians, which aren't read; give positions in degrees"
  (remark.line, "the {remark.speaker.name} {reason}")
}

// What speaks against J2000 for the rows that are given no frame, with the lines to blame.
fn frame_doubts(entries: [Entry], heard: [Remark], lines: [Str]) -> List<(Int, Text)> {
  claim result.is_empty()
    == is_beyond_doubt(entries, lines, heard.all(remark => remark.frame() is none))

  frameless = entries.first_where(entry => entry.given is none) else return []
  unanswered = "but line {frameless.line} gives no frame"
  var doubts = List<(Int, Text)>()
  if entries.first_where(entry => entry.frame() != :j2000) is some(other) {
    doubts.push((other.line, "it's {other.frame().label}, {unanswered}"))
  }

  // A header isn't blamed beside a converted row, since its titles may be what converted that row.
  if heard.first_where(remark => remark.frame() is not none) is some(remark)
      and (remark.speaker == :comment or doubts.is_empty()) {
    frame = remark.frame() else panic("it was just found")
    reason = "the {remark.speaker.name} speaks of {frame.label} coordinates, {unanswered}"
    doubts.push((remark.line, reason))
  }

  doubts + entries.filter_map(entry => own_doubt(entry, lines[entry.line - 1]))
}

fn own_doubt(entry: Entry, line: Str) -> (Int, Text)? {
  if entry.given is not none { return none }
  has_word = wording.has_b1950_word(cells.before_comment(line))
  frame = if has_word { Frame.b1950 } else { try entry.row.mention.hint }
  (entry.line, "it may be {frame.label}; put its frame in a column titled equinox")
}

fn Draft.finish(edit self, remark: Clue?, clarified: Unit?) -> Outcome {
  claim if result is :accepted(targets, _) {
    (old @problems).is_empty()
      and targets.last()?.line == @entries.last()?.line
      and not targets.is_empty()
  }

  claim if result is :accepted(targets, _) {
    are_placed(targets, old self, remark, clarified)
      and targets.map(target => target.line) == (old @entries).map(entry => entry.line)
  }

  if @entries.is_empty() and @problems.is_empty() { return :held(["it has no targets"]) }
  column = column_of(@entries)
  inferred = convention.infer(column, @stated_units, remark, clarified) catch unsettled {
    // Every mistake is reported now, so that the author is only asked once.
    _ = @convert(Convention { sexagesimal: :clarified(:degrees), decimal: :decimal_degrees })
    return :held([unsettled.describe()] + @reasons())
  }

  targets = @convert(inferred)
  if @problems.is_empty() { :accepted(targets, inferred) } else { :held(@reasons()) }
}

// The right ascensions, which a galactic longitude isn't.
fn column_of(entries: [Entry]) -> List<Written> {
  claim every entry in entries {
    entry.given == :galactic or result.has(Written { line: entry.line, ra: entry.row.ra })
  }

  claim every row in result {
    entries.any(entry => entry.given != :galactic and entry.row.ra == row.ra)
  }

  entries.filter_map(entry => {
    if entry.frame() == :galactic { none } else { Written { line: entry.line, ra: entry.row.ra } }
  })
}

fn Entry.unit(self, units: Convention) -> Unit {
  if @frame() == :galactic { :degrees } else { units.unit_of(@row.ra) }
}

fn Draft.convert(edit self, units: Convention) -> List<Target> {
  claim @problems.size + result.size == (old @problems).size + @entries.size
  claim result.size <= @entries.size
  claim if result.size == @entries.size {
    every at, target in result { is_placed(target, @entries[at], @entries[at].unit(units)) }
  }

  var targets = List<Target>()
  for done, entry in @entries {
    invariant if targets.size == done {
      every at, target in targets { is_placed(target, @entries[at], @entries[at].unit(units)) }
    }

    position = position_of(entry, entry.unit(units)) catch mistake {
      @problems.push((entry.line, mistake.message))
      continue
    }

    targets.push(Target {
      name: entry.row.name.text,
      is_name_sure: entry.row.name.is_sure,
      line: entry.line,
      position,
      written_in: entry.frame(),
    })
  }

  targets
}

fn Draft.reasons(self) -> List<Text> {
  @problems.sorted_by(((line, _)) => line).map(((line, reason)) => "line {line}: {reason}")
}

table Mistake | message: Str {
  sixty       | "minutes and seconds have to be below 60"
  hours       | "the right ascension isn't from 0 to 24 hours"
  degrees     | "the right ascension isn't from 0 to 360 degrees"
  declination | "the declination isn't from -90 to +90 degrees"
  longitude   | "a galactic longitude has to be in degrees, from 0 to 360"
}

fn position_of(entry: Entry, unit: Unit) -> sky.Position {
  row = entry.row
  if row.ra.has_sixty() or row.dec.has_sixty() { fail Mistake.sixty }
  if entry.frame() == :galactic
      and (row.ra.letter == :hours or row.ra.right_ascension(unit) is none) {
    fail Mistake.longitude
  }

  ra = row.ra.right_ascension(unit)
    else fail if unit == :hours { Mistake.hours } else { Mistake.degrees }
  dec = row.dec.declination() else fail Mistake.declination
  frames.to_j2000(sky.Position { ra, dec }, entry.frame())
}

// The rest defines the terms of the claims above.

// Whether no header's words are passed over.
spec fn are_noted(bare_headers: BareHeaders, lines: [Str]) -> Bool {
  every line in lines {
    if is_bare_header(line) { bare_headers.has(line) }
  }
}

spec fn row_under(header: Header?, line: Str) -> Row? {
  text = cells.before_comment(line)
  if header is some(above) {
    if tables.read_row(above, text) returns row { row } else { none }
  } else {
    if rows.read(text) returns row { row } else { none }
  }
}

// Whether it's what the header makes of the line, apart from any further doubt about its name.
spec fn is_read_under(row: Row, header: Header?, line: Str) -> Bool {
  row_under(header, line) is some(found)
    and row == Row { ..found, name: row.name }
    and row.name.text == found.name.text
    and (found.name.is_sure or not row.name.is_sure)
}

spec fn is_read_from(entry: Entry, lines: [Str]) -> Bool {
  1 <= entry.line <= lines.size
    and any header: Header? { is_read_under(entry.row, header, lines[entry.line - 1]) }
}

// Whether its frame is the row's own, or else the option's, or else its titles', and its titles
// don't contradict the row.
spec fn has_first_frame(entry: Entry, chosen: Frame?) -> Bool {
  match (entry.row.mention.stated, chosen, entry.row.titled) {
    (some(own), _, titled) => entry.given == own and (titled is none or titled == own)
    (none, some(option), _) => entry.given == option
    (none, none, titled) => entry.given == titled
  }
}

// Whether every row is given a frame, or nothing speaks of any but J2000.
spec fn is_beyond_doubt(entries: [Entry], lines: [Str], is_unspoken: Bool) -> Bool {
  (every entry in entries { entry.given is not none })
    or (is_unspoken and every entry in entries {
      if entry.given is some(frame) {
        frame == :j2000
      } else {
        entry.row.mention.hint is none
          and lines.get(entry.line - 1) is some(line)
          and not wording.has_b1950_word(cells.before_comment(line))
      }
    })
}

spec fn are_stated(clues: [Clue], lines: [Str]) -> Bool {
  (every clue in clues {
    1 <= clue.line <= lines.size and unit_stated_by(lines[clue.line - 1]) == clue.unit
  })
    and every line in lines {
      if unit_stated_by(line) is some(unit) { clues.any(clue => clue.unit == unit) }
    }
}

// Whether these are the numbers of just the lines that are rows, in order.
spec fn has_each_line_once(numbers: [Int], lines: [Str]) -> Bool {
  (every at, line in lines { is_row(line) == numbers.has(at + 1) })
    and (every number in numbers { 1 <= number <= lines.size })
    and every i in 1..numbers.size { numbers[i - 1] < numbers[i] }
}

// Whether each target is where its row says, in a unit that the list justifies.
spec fn are_placed(targets: [Target], draft: Draft, remark: Clue?, clarified: Unit?) -> Bool {
  column = column_of(draft.entries)
  targets.size == draft.entries.size and every at, entry in draft.entries {
    if entry.given == :galactic {
      is_placed(targets[at], entry, :degrees)
    } else {
      any unit: Unit {
        convention.is_justified(unit, entry.row.ra, column, draft.stated_units, remark, clarified)
          and is_placed(targets[at], entry, unit)
      }
    }
  }
}

// Whether the target is what its row's angles give, when they're converted just once.
spec fn is_placed(target: Target, entry: Entry, unit: Unit) -> Bool {
  Row { name, ra, dec, .. } = entry.row
  turned = if unit == :hours { 15 * ticks_in(ra) } else { ticks_in(ra) }
  around = if turned == sky.full_circle { 0 } else { turned }
  size = ticks_in(dec)
  if around < 0 or around >= sky.full_circle or size < 0 or size > 90 * sky.degree { return false }
  written = sky.Position { ra: around, dec: sky.Declination { is_south: dec.sign == :minus, size } }
  target.name == name.text
    and target.is_name_sure == name.is_sure
    and target.line == entry.line
    and ra.sign != :minus
    and not (entry.given == :galactic and ra.letter == :hours)
    and target.written_in == (entry.given else :j2000)
    and target.position == frames.to_j2000(written, target.written_in)
}

// These two say whether a line does so in its comment, or as a header with no #.
spec fn speaks_of_radians(line: Str) -> Bool {
  (cells.comment_in(line) is some(comment) and wording.speaks_of_radians(comment))
    or (is_bare_header(line) and wording.speaks_of_radians(line))
}

spec fn speaks_of_frame(line: Str) -> Bool {
  if line.trim_start().strip_prefix("#") is some(comment) {
    return wording.frame_in_possible_header(comment) is not none
  }

  (cells.comment_in(line) is some(comment) and wording.frame_in(comment) is not none)
    or (is_bare_header(line) and wording.frame_in_possible_header(line) is not none)
}

// Whether there are plain decimal right ascensions and none of them is past 6.3, with or without
// the galactic longitudes.
spec fn could_be_radians(entries: [Entry]) -> Bool {
  fit_radians(entries, with_galactic: true) or fit_radians(entries, with_galactic: false)
}

spec fn fit_radians(entries: [Entry], with_galactic: Bool) -> Bool {
  entries.any(entry => entry.row.ra.style == :plain and (with_galactic or entry.given != :galactic))
    and every entry in entries {
      if entry.row.ra.style == :plain and (with_galactic or entry.given != :galactic) {
        ticks_in(entry.row.ra) <= 3600 * 6_300_000_000_000
      }
    }
}

spec fn ticks_in(angle: Angle) -> Int {
  60 * (60 * angle.units + (angle.minutes else 0)) + (angle.seconds else 0)
}
