// A remark is a line whose words can cast doubt on its list. It has a comment, or else it's a
// header with no #, which is heard as if it had one.
import ./cells
import ./convention { Clue, Source }
import ./frames { Frame }
import ./wording

pub type Speaker = comment | header

// `text` is the whole line.
pub data Remark { line: Int, speaker: Speaker, text: Str }

// Each header with no #, and the first line that it's on.
pub type BareHeaders = Map<Text, Int>

// They're in the order that they're blamed in, which is the comments and then the headers.
pub fn gather(lines: [Str], bare_headers: BareHeaders) -> List<Remark> {
  claim are_all_of(result, lines, bare_headers)

  var found = List<Remark>()
  for at, text in lines {
    if text.has('#') { found.push(Remark { line: at + 1, speaker: :comment, text }) }
  }

  for text, line in bare_headers { found.push(Remark { line, speaker: :header, text }) }
  found
}

// The remark to blame, if any speaks of hours. One that says so outright comes first.
pub fn about_hours(remarks: [Remark]) -> Clue? {
  claim (result is not none) == is_heard(:hours, remarks)

  outright = remarks.first_where(remark => remark.says_hours_outright())
  blamed = outright else try remarks.first_where(remark => remark.hints_at_hours())
  source = Source.remark(blamed.speaker, outright is not none)
  Clue { line: blamed.line, unit: :hours, source }
}

// As "# RA is in hours" does. This is so unlike a name that it counts after any #, even "Field #3".
fn Remark.says_hours_outright(self) -> Bool {
  @speaker == :comment
    and cells.hashes(@text).first() is some(hash)
    and wording.puts_ra_in_hours(@text[hash + 1..])
}

// As a line of units does, or a header whose hours may be another column's.
fn Remark.hints_at_hours(self) -> Bool {
  words = @words() else return false
  wording.is_line_of_units(words) or (@speaker == :header and wording.puts_ra_in_hours(words))
}

pub fn Remark.speaks_of_radians(self) -> Bool {
  @words() is some(words) and wording.speaks_of_radians(words)
}

// The frame other than J2000 that it speaks of.
pub fn Remark.frame(self) -> Frame? {
  words = try @words()
  follows_cells = @speaker == :comment and cells.whole_comment(@text) is none
  if follows_cells { wording.frame_in(words) } else { wording.frame_in_possible_header(words) }
}

// Returns none if its # begins no comment after all.
fn Remark.words(self) -> Str? {
  match @speaker {
    :comment => cells.comment_in(@text)
    :header => @text
  }
}

// The rest defines the terms of the claims above.

// Whether these are just the lines that have a #, and the headers.
pub spec fn are_all_of(remarks: [Remark], lines: [Str], bare_headers: BareHeaders) -> Bool {
  (every line in lines {
    if line.has('#') {
      remarks.any(remark => remark.speaker == :comment and remark.text == line)
    }
  })
    and (every header, _ in bare_headers {
      remarks.any(remark => remark.speaker == :header and remark.text == header)
    })
    and every remark in remarks {
      if remark.speaker == :comment {
        lines.has(remark.text)
      } else {
        bare_headers.has(remark.text)
      }
    }
}

// All that the comments and the headers say is heard, and nothing else is.
pub proof fn all_is_heard(
  subject: Subject,
  remarks: [Remark],
  lines: [Str],
  bare_headers: BareHeaders,
) {
  require are_all_of(remarks, lines, bare_headers)
  claim is_heard(subject, remarks)
    == (lines.any(line => comment_speaks_of(subject, line))
      or any header, _ in bare_headers { header_speaks_of(subject, header) })
}

pub type Subject = hours | radians | frame

pub spec fn is_heard(subject: Subject, remarks: [Remark]) -> Bool {
  remarks.any(remark => match remark.speaker {
    :comment => comment_speaks_of(subject, remark.text)
    :header => header_speaks_of(subject, remark.text)
  })
}

pub spec fn comment_speaks_of(subject: Subject, line: Str) -> Bool {
  claim if result { line.has('#') }

  if subject == :hours
      and cells.hashes(line).first() is some(hash)
      and wording.puts_ra_in_hours(line[hash + 1..]) {
    return true
  }

  comment = cells.comment_in(line) else return false
  match subject {
    :hours => wording.is_line_of_units(comment)
    :radians => wording.speaks_of_radians(comment)
    :frame if line.trim_start().starts_with("#") =>
      wording.frame_in_possible_header(comment) is not none
    :frame => wording.frame_in(comment) is not none
  }
}

pub spec fn header_speaks_of(subject: Subject, line: Str) -> Bool {
  match subject {
    :hours => wording.puts_ra_in_hours(line) or wording.is_line_of_units(line)
    :radians => wording.speaks_of_radians(line)
    :frame => wording.frame_in_possible_header(line) is not none
  }
}
