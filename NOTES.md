# Notes

## Rules that must always hold
The known limits in README.md are the exceptions that the owner has accepted.

1. A list whose unit or frame is in doubt, or that any other rule doubts, is held. It's never
   guessed at, and none of its targets is in the catalog.
2. A target is printed where its author put it, in J2000, to the last digit printed. A B1950 or
   galactic position is converted exactly once, and one place in any of the three frames comes out
   the same within 0.01 arcsecond, at the poles and the zero-hour line too.
3. A minus sign before zero degrees is never lost.
4. Rounding never prints sixty seconds, sixty minutes or 24 hours.
5. No target vanishes, as a header or otherwise: it's in the catalog, or its list is reported as
   held. With `--once`, its first row stands for its repeats, and a row that the column for the name
   tells apart is never one of them.
6. Nearby targets of different proposals are always in one group, across the zero-hour line and
   the poles too. A target is only in a group if another proposal has one nearby.
7. `--once` never changes which lists are held, and 100,000 rows take about as long with it as
   without.

## Other rules
These are the ones that neither SPEC.md nor README.md gives.

### Text and angles
- A line also ends at a lone CR, or at a word processor's line, paragraph or page break. Any of
  Unicode's spaces is a space, and its invisible marks are dropped, apart from the soft hyphen.
- A row is refused if a cell opens a quote that its line doesn't close, even as a ditto mark.
- Exactly `24:00:00` or 360 degrees is zero. A negative right ascension, or 60 minutes or seconds,
  is a mistake in its row.
- Digits past the twelfth decimal place are dropped, and a half rounds away from zero.

### Hours, degrees and radians
- A plain `12:30:00` is no clue to hours, and `24:00:00` is no clue to degrees.
- A row with its own letter is read by that letter, whatever the list says.
- Decimal and sexagesimal rows may share a list, but neither is a clue to the other. A header may be
  about either kind, so its degrees don't settle the sexagesimal rows, and its hours hold the plain
  decimals until one of them or `--degrees` shows that they're degrees.
- Decimals are only hours if they have an `h` or the list is given by `--hours`. Any other clue to
  hours that's about them holds the list.
- A comment casts doubt about hours if it names the right ascension and then hours, in words that
  aren't a header's, or has a word for hours just before one for degrees. It casts doubt about
  radians if it has the word `rad`, `radian` or `radians`. The title `RAd` isn't that word.
- What follows a `#` after a row or a header can cast doubt even without the two spaces, as in
  `#hours, degrees`.
- If several lines cast the same doubt, a comment is blamed before a header, and a sentence about
  hours before a line of units.
- In a title, `ʰ` means what `h` does. A list is held if its only column for the right ascension, or
  the first of two forms, has minutes or seconds as its only unit. The `s` of `RAs` is a plural.

### Headers
- Where no header has given columns, a comment line holds its list if it has a cell that's a title
  for the name, no known titles for both angles, and as many cells as the next row. Both have to be
  divided by commas, tabs, semicolons or bars. A remark such as `# RA in degrees` gives no columns.
- A would-be header with no `#` is an unreadable row if a placeholder such as `TBD` or `?` directly
  follows an angle's title as its own word, or if it comes after the last row and has no title for
  the name. A lone dash is a placeholder only at the end of a cell. In a phrase with `RA and`, a
  word such as `Star` isn't a title.
- Below a header, a comment that looks like one only replaces it if it has commas or tabs and a
  column for the name. Otherwise a row is refused unless both give the same position and frame.
- If a header has the position in two forms, the first is read. Its rows are refused if the titles
  don't pair up, as in `De,ra,dec` or `B,l,b`.
- A header has two targets side by side if it has two pairs of angles and the same title for the
  name twice, in capitals or not. `Target,RA,Dec,Star,RA,Dec` is a target and its guide star, and
  only the target is read.

### Rows under a header
- Tabs may line up a table, if each row fills every column. But a row that doesn't, or that has just
  as many tabs as its header, is refused if a cell falls in a gap before the last angle's title.
- In telling whether angles are split, a whole number may have a mark, as `00h` does, and a column
  for an angle in another frame is an angle's. With tabs, an empty cell under no title is skipped.
- Under a header with only spaces, decimals with fewer than three places are refused if the count
  of later columns suggests that the position is one number to either side.
- Under titles such as `RAh,RAm,RAs`, a row that has all the header's cells takes its name by the
  titles too. A row that ends before its column for the name is `(unnamed)`.

### Rows with no header's columns
- The position is the row's one sexagesimal pair, or else its first two numbers after a name that
  may end in one whole number, if that doesn't begin a later cell. The row is refused if another
  reading is about as likely, or if the numbers look like part of a longer position.
- Those two numbers aren't looked for past a placeholder such as `TBD` or `?`, past two numbers of
  six digits, or past a decimal behind a label or a mark, as in `RA=187.5` or `(187.5`. A
  sexagesimal pair is still found there.
- An angle with an exponent or a decimal comma isn't read as one, so its row is refused unless other
  numbers pass for the position. A comma that could begin the next column does so, as in
  `-10:30:15,5`.
- A row with no name before its position takes the text after it, or is shown as `(unnamed)`.

### Signs
- A minus may touch a right ascension that has minutes after a colon or a letter. A row in which it
  runs into any other number, as in `12 30 00-00 30 00`, is refused. So a name such as `Tile 3-0`
  needs quotes.
- A declination with no sign is refused if it has `S` or `South` beside it, or a minus in the column
  before it. Where tabs leave the sign's cell empty, a cell in a gap after the position is taken for
  it.
- The `S` that ends a declination's title may be small, unless it's a plural, as in `Dec's`. If the
  declination has several columns, the first one's title counts.

### Frames
- A row is refused if its `equinox` and `frame` disagree. No option releases that, a cell that isn't
  a frame, or titles that contradict the row or each other.
- In a row, `galactic` casts doubt only just after the position or where it may belong under a title
  for the frame, unlike `B1950` and `FK4`.
- A number that's joined to another isn't a word for B1950, as in `B1950+08` or `1950-01-07`.
- Of several pairs of titles, one that's neither B1950 nor galactic is chosen wherever it stands,
  and otherwise the first. So `name l b ra dec` is held, since with only spaces the position comes
  first.
- A sentence such as `# RA and Dec in B1950` or `# l and b in degrees` gives no frame, and only
  casts doubt. So does a commented header for B1950 that isn't the row's own, and a word for B1950
  outside the angles' titles in a comment that may be no header, such as `# B1950 RA Dec`. With no
  `#`, `RA Dec in B1950` is a header, and gives its rows their frame.
- In a comment with only spaces, `l` and `b` are titles only if they're side by side, both small, or
  with a title for the name. A longer sentence is ignored, unless it has the two side by side.
- Under a header with only spaces, if a row has more or fewer words after its position than there
  are titles, any may belong under a later `equinox`, `frame` or `epoch`. A word for J2000 then
  serves, and one for another frame casts doubt.
- A galactic row is no clue to the unit of the others, even for radians.

### Repeats
- A repeat's notation, frame and other cells may differ from its first row's.
- Names are compared as they were read, so without their quotes or invisible marks. That includes a
  name that's taken from the text after the position.
- A row that isn't read by columns is no repeat if its name may leave out a later column for the
  name, as under `Priority RA Dec Name`. Nor is a row to which a comment that may have replaced the
  header gives another name. No later row is a repeat of such a row, or of one with a doubtful
  guess.
- `-00:00:00` and `+00:00:00` are printed differently, so neither repeats the other.

### Files and output
- A file that's named twice, by any path, is one proposal. A list with no targets is held.
- Lists that only an option names come last, in the order `--hours`, `--degrees`, `--j2000`,
  `--b1950`, `--galactic`.
- The report's `Lists` says how all of a list's rows were read, so it may name a repeat's line. It
  only says "galactic longitudes" if the repeats are galactic too.
- Groups are numbered by their first target.
- In the CSV, a name that a spreadsheet would run or convert gets a `'` before it.
