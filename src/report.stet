// Writes what the committee reads. Names come from applicants, so none may control the terminal.
import csv
import printf
import unicode
import ./catalog { Entry, Proposal }
import ./groups { Group }
import ./sky
import ./space { Radius }

pub fn text(proposals: [Proposal], radius: Radius) -> Text {
  var sections = List<Text>()
  if proposals.any(proposal => proposal.is_held()) { sections.push(held_section(proposals)) }
  if proposals.any(proposal => not proposal.is_held()) {
    sections.push(read_section(proposals))
    entries = catalog.combine(proposals)
    sections.push(groups_section(proposals, entries, groups.find(entries, radius), radius))
    sections.push(catalog_section(proposals, entries))
  }

  sections.join("\n")
}

pub fn held_section(proposals: [Proposal]) -> Text {
  var section = "Held for clarification, and left out\n"
  for proposal in proposals {
    :held(reasons) = proposal.outcome else continue
    name = printf.replace_control_chars(proposal.name)
    for reason in reasons { section.add("{name}: {reason}\n") }
  }

  section
}

fn read_section(proposals: [Proposal]) -> Text {
  var rows: List<List<Text>> = [["Proposal", "Targets", "Right ascensions read as"]]
  for proposal in proposals {
    :accepted(targets, convention) = proposal.outcome else continue
    rows.push([proposal.name, "{targets.size}", convention.describe()])
  }

  "Lists\n" + unicode.format_table(rows, [:left, :right])
}

const entry_titles: List<Text> = ["RA (h:m:s)", "Dec (d:m:s)", "Proposal", "Line"]

fn entry_cells(proposals: [Proposal], entry: Entry) -> List<Text> {
  target = entry.target
  [
    sky.ra_text(target.position.ra),
    sky.dec_text(target.position.dec),
    proposals[entry.proposal].name,
    "{target.line}",
  ]
}

// The name is always the last column, so that a very long one doesn't widen every row.
fn name_cell(entry: Entry) -> Text {
  if entry.target.name.is_empty() { "(unnamed)" } else { entry.target.name }
}

fn groups_section(proposals: [Proposal], entries: [Entry], found: [Group], radius: Radius) -> Text {
  title = "Groups of targets within {radius.text().without_trailing_zeros()} arcseconds"
  if found.is_empty() { return "{title}\nNone\n" }
  var rows: List<List<Text>> = [["Group"] + entry_titles + ["Nearest rival", "Target"]]
  for at, group in found {
    for member in group.members {
      entry = entries[member.entry]
      separation = "{member.separation.to_fixed(2)}\""
      rows.push(["{at + 1}"] + entry_cells(proposals, entry) + [separation, name_cell(entry)])
    }
  }

  "{title}\n" + unicode.format_table(rows, [:right, :left, :left, :left, :right, :right])
}

fn catalog_section(proposals: [Proposal], entries: [Entry]) -> Text {
  var rows: List<List<Text>> = [entry_titles + ["Target"]]
  for entry in entries {
    rows.push(entry_cells(proposals, entry) + [name_cell(entry)])
  }

  "Catalog\n" + unicode.format_table(rows, [:left, :left, :left, :right])
}

// It's in decimal degrees because a spreadsheet would take -00:30:00 for a formula or a time.
pub fn csv_text(proposals: [Proposal], radius: Radius) -> Text {
  entries = catalog.combine(proposals)
  var group_cells = List<List<Text>>.filled(entries.size, ["", ""])
  for at, group in groups.find(entries, radius) {
    for member in group.members {
      group_cells[member.entry] = ["{at + 1}", member.separation.to_fixed(2)]
    }
  }

  var writer = csv.Writer.for_people(',', [:words, :general, :words], line_ending: :lf)
  writer.write_row([
    "proposal", "line", "name", "ra_deg", "dec_deg", "group", "nearest_rival_arcsec",
  ])
  for at, entry in entries {
    target = entry.target
    cells: List<Text> = [
      printf.replace_control_chars(proposals[entry.proposal].name),
      "{target.line}",
      printf.replace_control_chars(target.name),
      sky.ra_decimal(target.position.ra),
      sky.dec_decimal(target.position.dec),
    ]

    writer.write_row(cells + group_cells[at])
  }

  writer.take_text()
}
