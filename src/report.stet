// Writes what the committee reads. Names come from applicants, so none may control the terminal.
import csv
import printf
import unicode
import ./catalog { Entry, Proposal }
import ./frames { Frame }
import ./groups { Group }
import ./sky
import ./space { Radius }

pub fn text(proposals: [Proposal], radius: Radius) -> Text {
  claim if proposals.any(proposal => proposal.outcome is :held(_)) {
    result.starts_with(held_section(proposals))
  }

  claim if proposals.any(proposal => proposal.outcome is :accepted(_, _)) {
    result.ends_with(catalog_section(proposals, catalog.combine(proposals)))
  }

  var sections = List<Text>()
  if proposals.any(proposal => proposal.is_held()) { sections.push(held_section(proposals)) }
  if proposals.any(proposal => not proposal.is_held()) {
    sections.push(read_section(proposals))
    if converted_section(proposals) is some(section) { sections.push(section) }
    if repeats_section(proposals) is some(section) { sections.push(section) }
    entries = catalog.combine(proposals)
    sections.push(groups_section(proposals, entries, groups.find(entries, radius), radius))
    sections.push(catalog_section(proposals, entries))
  }

  sections.join("\n")
}

pub fn held_section(proposals: [Proposal]) -> Text {
  // It has a line for every reason of every held list.
  claim every proposal in proposals {
    if proposal.outcome is :held(reasons) {
      every reason in reasons { result.contains(held_line(proposal, reason)) }
    }
  }

  var section = "Held for clarification, and left out\n"
  for proposal in proposals {
    :held(reasons) = proposal.outcome else continue
    for reason in reasons { section.add(held_line(proposal, reason)) }
  }

  section
}

fn held_line(proposal: Proposal, reason: Str) -> Text {
  claim result.starts_with(printf.replace_control_chars(proposal.name))
  claim result.ends_with(": {reason}\n")

  "{printf.replace_control_chars(proposal.name)}: {reason}\n"
}

fn read_section(proposals: [Proposal]) -> Text {
  var rows: List<List<Text>> = [["Proposal", "Targets", "Right ascensions read as"]]
  for proposal in proposals {
    :accepted(targets, convention) = proposal.outcome else continue
    is_galactic = targets.all(target => target.written_in == :galactic)
      and proposal.left_out.all(repeat => repeat.written_in == :galactic)
    reading = if is_galactic { "galactic longitudes, in degrees" } else { convention.describe() }
    rows.push([proposal.name, "{targets.size}", reading])
  }

  "Lists\n" + unicode.format_table(rows, [:left, :right])
}

// Returns none if no target was converted.
fn converted_section(proposals: [Proposal]) -> Text? {
  var lines = ""
  for proposal in proposals {
    :accepted(targets, _) = proposal.outcome else continue
    for frame in [Frame.b1950, Frame.galactic] {
      count = targets.count(target => target.written_in == frame)
      if count > 0 {
        lines.add("{printf.replace_control_chars(proposal.name)}: {count} from {frame.label}\n")
      }
    }
  }

  if lines.is_empty() { none } else { "Converted to J2000\n{lines}" }
}

// Returns none if no row was left out.
fn repeats_section(proposals: [Proposal]) -> Text? {
  var lines = ""
  for proposal in proposals {
    count = proposal.left_out.size
    if count > 0 {
      lines.add("{printf.replace_control_chars(proposal.name)}: {count}\n")
    }
  }

  if lines.is_empty() { none } else { "Repeats left out\n{lines}" }
}

const entry_titles: List<Text> = ["RA (h:m:s)", "Dec (d:m:s)", "Proposal", "Line"]

fn entry_cells(proposals: [Proposal], entry: Entry) -> List<Text> {
  target = entry.target
  [
    sky.ra_text(target.position.ra),
    sky.dec_text(target.position.dec),
    proposals[entry.proposal].name,
    "{target.line}",
  ]
}

// The name is always the last column, so that a very long one doesn't widen every row.
fn name_cell(entry: Entry) -> Text {
  if entry.target.name.is_empty() { "(unnamed)" } else { entry.target.name }
}

fn groups_section(proposals: [Proposal], entries: [Entry], found: [Group], radius: Radius) -> Text {
  title = "Groups of targets within {radius.text().without_trailing_zeros()} arcseconds"
  if found.is_empty() { return "{title}\nNone\n" }
  var rows: List<List<Text>> = [["Group"] + entry_titles + ["Nearest rival", "Target"]]
  for at, group in found {
    for member in group.members {
      entry = entries[member.entry]
      separation = "{member.separation.to_fixed(2)}\""
      rows.push(["{at + 1}"] + entry_cells(proposals, entry) + [separation, name_cell(entry)])
    }
  }

  "{title}\n" + unicode.format_table(rows, [:right, :left, :left, :left, :right, :right])
}

fn catalog_section(proposals: [Proposal], entries: [Entry]) -> Text {
  claim result.ends_with(unicode.format_table(catalog_rows(proposals, entries), catalog_alignments))

  "Catalog\n" + unicode.format_table(catalog_rows(proposals, entries), catalog_alignments)
}

const catalog_alignments: List<unicode.Align> = [:left, :left, :left, :right]

fn catalog_rows(proposals: [Proposal], entries: [Entry]) -> List<List<Text>> {
  // Below the titles, each entry has its own row.
  claim result.size == entries.size + 1
  claim every at, entry in entries {
    row = result[at + 1]
    target = entry.target
    row.size == 5
      and row[0] == sky.ra_text(target.position.ra)
      and row[1] == sky.dec_text(target.position.dec)
      and row[2] == proposals[entry.proposal].name
      and row[3] == signed_decimal(target.line)
      and (row[4] == target.name or target.name.is_empty())
  }

  var rows: List<List<Text>> = [entry_titles + ["Target"]]
  for entry in entries {
    rows.push(entry_cells(proposals, entry) + [name_cell(entry)])
  }

  rows
}

// It's in decimal degrees because a spreadsheet would take -00:30:00 for a formula or a time.
pub fn csv_text(proposals: [Proposal], radius: Radius) -> Text {
  // Below the titles, each entry has its own row.
  spec all = catalog.combine(proposals)
  claim csv.Writer.write_row.calls.size == all.size + 1
  claim before csv.Writer.write_row(_, row) {
    written = csv.Writer.write_row.calls.size
    written == 0
      or (written <= all.size
        and is_csv_row(row, proposals, all[written - 1])
        and shows_group(row[5], groups.find(all, radius), written - 1))
  }

  claim last csv.Writer.take_text returned taken and taken == result
  claim before csv.Writer.take_text(_) { csv.Writer.write_row.calls.size == all.size + 1 }

  entries = catalog.combine(proposals)
  group_cells = group_cells_of(groups.find(entries, radius), entries.size)
  var writer = csv.Writer.for_people(',', [:words, :general, :words], line_ending: :lf)
  writer.write_row([
    "proposal", "line", "name", "ra_deg", "dec_deg", "group", "nearest_rival_arcsec",
  ])
  for at, entry in entries {
    target = entry.target
    cells: List<Text> = [
      printf.replace_control_chars(proposals[entry.proposal].name),
      "{target.line}",
      printf.replace_control_chars(target.name),
      sky.ra_decimal(target.position.ra),
      sky.dec_decimal(target.position.dec),
    ]

    writer.write_row(cells + group_cells[at])
  }

  writer.take_text()
}

spec fn is_csv_row(row: [Text], proposals: [Proposal], entry: Entry) -> Bool {
  target = entry.target
  row.size == 7
    and entry.proposal < proposals.size
    and row[0] == printf.replace_control_chars(proposals[entry.proposal].name)
    and row[1] == signed_decimal(target.line)
    and row[2] == printf.replace_control_chars(target.name)
    and row[3] == sky.ra_decimal(target.position.ra)
    and row[4] == sky.dec_decimal(target.position.dec)
}

// Whether the cell has the number of a group that the entry is in, or is blank if there's none.
spec fn shows_group(cell: Str, found: [Group], entry: Int) -> Bool {
  (cell.is_empty() and not found.any(group => group.has(entry)))
    or any at, group in found { group.has(entry) and cell == signed_decimal(at + 1) }
}

// Each entry's group and the distance to its nearest rival, which are blank if it's in none.
fn group_cells_of(found: [Group], entry_count: Size) -> List<List<Text>> {
  claim result.size == entry_count
  claim every entry, pair in result { pair.size == 2 and shows_group(pair[0], found, entry) }

  var cells = List<List<Text>>.filled(entry_count, ["", ""])
  for at, group in found {
    for done, member in group.members {
      invariant every entry, pair in cells {
        pair.size == 2
          and if group.members[..done].any(earlier => earlier.entry == entry) {
            pair[0] == signed_decimal(at + 1)
          } else {
            shows_group(pair[0], found[..at], entry)
          }
      }

      cells[member.entry] = ["{at + 1}", member.separation.to_fixed(2)]
    }
  }

  cells
}
