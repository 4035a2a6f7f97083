# Notes

## Rules that must always hold
1. A list that could be in hours or in degrees is held, and never guessed at.
2. A minus sign before zero degrees is never lost.
3. Rounding never prints sixty seconds, sixty minutes or 24 hours.
4. A target is printed where its author put it, in J2000, to the last digit printed.
5. No target vanishes, as a header or otherwise: it's in the catalog, or its list is reported as
   held. With `--once`, its first row stands for its repeats. README.md gives the limits that the
   owner has accepted.
6. Nearby targets of different proposals are always in one group, across the zero-hour line and
   the poles too.
7. A target is only in a group if another proposal has one nearby.
8. A list that any rule doubts is held, and none of its targets is in the catalog.
9. A position that's given as B1950 or galactic is converted exactly once, or its list is held. One
   place in any of the three frames comes out the same, within 0.01 arcsecond, at the poles and the
   zero-hour line too.
10. A list whose frame is in doubt is held, and never guessed at.
11. `--once` never changes which lists are held, and 100,000 rows take about as long with it as
    without.
12. `--once` never drops a target that its list's column for the name tells apart from the others.

## Other rules
- A plain `12:30:00` is no clue to hours, and plain decimals are degrees even if none is past 24.
- One row is enough to settle a list, even a typo such as `32:10:00`. The report names that line.
- Exactly `24:00:00` or 360 degrees is zero, and `24:00:00` is no clue to degrees. A negative right
  ascension, or 60 minutes or seconds, is a mistake in its row.
- A row with its own letter is read by that letter, whatever the list or an option says.
- Decimal and sexagesimal rows may share a list, but neither is a clue to the other. An option is
  then about the sexagesimal rows. A header may be about either kind, so its degrees don't settle
  the sexagesimal rows, and its hours hold the plain decimals until one of them or `--degrees` shows
  that they're degrees.
- Decimals are only hours if they have an `h` or the list is given by `--hours`. Any other clue to
  hours that's about them holds the list.
- A comment that names the right ascension and then hours, in words that aren't a header's, settles
  nothing. But then only a row or the committee can put the list in degrees. The same goes for a
  comment with a word for hours just before one for degrees, such as `# (h) (deg)`.
- What follows a `#` after a row or a header can cast such doubt even without the two spaces, as in
  `#hours, degrees`. That goes for radians too.
- A comment with the word `rad`, `radian` or `radians` holds a list that has plain decimal right
  ascensions, unless one of those is past 6.3 or `--degrees` is given. Nothing is converted. The
  title `RAd` isn't that word.
- A header with no `#` counts as a comment for doubt about hours, radians and frames. So another
  column's title, such as `time (h)` or `rad`, can hold its list. Its own titles still give its rows
  their frame, even in `RA Dec in B1950`, which behind a `#` is a sentence.
- Where no header has given columns, a comment line holds its list if it has a cell that's a title
  for the name, no known titles for both angles, and as many cells as the next row. Both have to be
  divided by commas, tabs, semicolons or bars. A remark such as `# RA in degrees` gives no columns.
  A row that's commented out, such as `# Vega,279.23,38.78,star`, isn't let off.
- A would-be header with no `#` is an unreadable row if a placeholder such as `TBD` or `?` directly
  follows an angle's title as its own word, or if it comes after the last row and has no title for
  the name. A lone dash is a placeholder only at the end of a cell. In a phrase with `RA and`, a
  word such as `Star` isn't a title.
- Below a header, a comment that looks like one only replaces it if it has commas or tabs and a
  column for the name. Otherwise a row is refused unless both give the same position.
- If a header has the position in two forms, the first is read. Its rows are refused if the titles
  don't pair up, as in `De,ra,dec` or `B,l,b`.
- A header with two pairs of angles and the same title for the name twice, in capitals or not, holds
  its list. `Target,RA,Dec,Star,RA,Dec` is a target and its guide star, and only the target is read.
- In a title, `ʰ` means what `h` does. A list is held if its only column for the right ascension, or
  the first of two forms, has minutes or seconds as its only unit. The `s` of `RAs` is a plural.
- Tabs may line up a table, if each row fills every column. Otherwise a row is refused if a cell
  before its position falls in a gap between two titles.
- In telling whether angles are split, a whole number may have a mark, as `00h` does, and a column
  for an angle in another frame is an angle's. With tabs, an empty cell under no title is skipped.
- Under a header with only spaces, decimals with fewer than three places are refused if the count
  of later columns suggests that the position is one number to either side.
- Without a header's columns, the position is the row's one sexagesimal pair, or else its first two
  numbers after a name that may end in one whole number, if that doesn't begin a later cell. The row
  is refused if another reading is about as likely, or if the numbers look like part of a longer
  position.
- Nor is a position looked for past a placeholder such as `TBD` or `?`, past two numbers of six
  digits, or past a decimal behind a label or a mark, as in `RA=187.5` or `(187.5`.
- A minus may touch a right ascension that has minutes after a colon or a letter. A row in which it
  runs into any other number, as in `12 30 00-00 30 00`, is refused. So a name such as `Tile 3-0`
  needs quotes.
- A declination with no sign is north. It's refused if it has `S` or `South` beside it, or a minus
  in the column before it. So are exponents and decimal commas, apart from one that could begin the
  next column, as in `-10:30:15,5`.
- The `S` that ends a declination's title may be small, unless it's a plural, as in `Dec's`. If the
  declination has several columns, the first one's title counts. Where tabs leave the sign's cell
  empty, a cell in a gap after the position is taken for it.
- A line also ends at a lone CR, or at a word processor's line, paragraph or page break. Any of
  Unicode's spaces is a space, and its invisible marks are dropped, apart from the soft hyphen.
- A row is refused if a cell opens a quote that its line doesn't close, even as a ditto mark.
- Under titles such as `RAh,RAm,RAs`, a row that has all the header's cells takes its name by the
  titles too. A row that ends before its column for the name is `(unnamed)`.
- Otherwise a row with no name before its position takes the text after it, or is shown as
  `(unnamed)`.
- Digits past the twelfth decimal place are dropped, and a half rounds away from zero.
- A file that's named twice, by any path, is one proposal. A list with no targets is held.
- The catalog is in order of right ascension, and groups are numbered by their first target.
- In the CSV, a name that a spreadsheet would run or convert gets a `'` before it.

### Frames
- A row's frame comes from its own cell or word, or else from an option, or else from its titles. A
  row with none of those is J2000, unless something casts doubt on that.
- A row is refused if its cell isn't a frame, if its `equinox` and `frame` disagree, or if its
  titles give another frame. A pair of titles that disagree holds its list. No option releases
  these.
- Doubt is cast by another row that's B1950 or galactic, by a comment with a word for B1950 or
  `galactic coordinates`, by the row's own `B1950` or `FK4` elsewhere, and by its 1950 under `epoch`
  or just after its position. A frame's option releases these.
- `galactic` only casts doubt if it begins a phrase, as in `266.4168 -29.0078 Galactic Center`.
- A number that's joined to another isn't a word for B1950, as in `B1950+08` or `1950-01-07`.
- Of several pairs of titles, one that's neither B1950 nor galactic is chosen wherever it stands,
  and otherwise the first. So `name l b ra dec` is held, since with only spaces the position comes
  first.
- A sentence such as `# RA and Dec in B1950` or `# l and b in degrees` gives no frame, and only
  casts doubt. So does a commented header for B1950 that isn't the row's own, and a word for B1950
  outside the angles' titles in a comment that may be no header, such as `# B1950 RA Dec`.
- In a comment with only spaces, `l` and `b` are titles only if they're side by side, both small, or
  with a title for the name. A longer sentence is ignored, unless it has the two side by side.
- Where a comment may have replaced the header, a row is refused unless both give the same frame.
- Under a header with only spaces, each word after the position is one cell. If the row has more or
  fewer words than that, any may belong under a later `equinox`, `frame` or `epoch`. A word for
  J2000 then serves, and one for another frame casts doubt. So does `1950.0` or `galactic` just
  after the position, under another title such as `Exptime` or `Type`.
- A galactic row is in degrees whatever a header or `--hours` says, and is no clue to the others'
  unit, even for radians. One with an `h` is refused. A comment about radians still holds such rows,
  if no plain decimal longitude or right ascension in the list is past 6.3.
- A converted declination has its own sign, whichever was written.
- Lists that only an option names come last, in the order `--hours`, `--degrees`, `--j2000`,
  `--b1950`, `--galactic`.

### Repeats
- With `--once`, a row is a repeat if an earlier row of its list has the same name, and a J2000
  position that both outputs print the same. Their notations, frames and other cells may differ.
  The same name at another position is another target, however near.
- Names are compared as they were read, so without their quotes or invisible marks. That includes a
  name that's taken from the text after the position.
- A row that isn't read by columns is no repeat if its name may leave out a later column for the
  name, as under `Priority RA Dec Name`. Nor is a row to which a comment that may have replaced the
  header gives another name. No later row is a repeat of such a row, or of one with a doubtful
  guess.
- `-00:00:00` and `+00:00:00` are printed differently, so neither repeats the other.
- Lists says how all of a list's rows were read, so it may name a repeat's line. It only says
  "galactic longitudes" if the repeats are galactic too.
