# Telescope Target List Reader

`targets` reads the target lists of telescope proposals, in whatever style each was written. It
prints one catalog, and the groups of nearby targets that different proposals ask for.

    stet build -o targets
    ./targets examples/*

Each file is one proposal. The report says how each list was read, and why. Here it holds
`examples/chen.txt`, whose `12 29 06.7` could be hours or degrees. Once its author has answered:

    ./targets examples/* --hours examples/chen.txt

| Option | |
|-|-|
| `--hours LIST`, `--degrees LIST` | Reads that list's right ascensions in this unit, apart from any with a letter and any decimals among sexagesimal rows. Both can be repeated |
| `--j2000 LIST`, `--b1950 LIST`, `--galactic LIST` | Gives the frame of that list's rows, apart from any that give their own. Each can be repeated, but a list can only have one |
| `--radius ARCSECONDS` | How near two targets have to be. It's 60 by default |
| `--once` | Prints a target once if its list repeats it, as for each filter or night |
| `--csv` | Prints only the catalog, in decimal degrees, with each target's group |

It exits with 0 if every list was read, 1 if any is held, 2 for a wrong option or a file that can't
be opened, and 3 if output was lost.

## Lists
A list is UTF-8 text with one target on each line: a name, the right ascension, the declination,
and then anything else. Spaces, commas, tabs, semicolons or bars divide them. A `#` begins a
comment at the start of a line, or between two spaces outside a quoted cell. These are all the same
place:

    Mintaka 83.001667 -0.299167
    Mintaka 05h32m00.4s -00d17m57s
    Mintaka 05h 32m 00.4s −0° 17′ 57″
    Mintaka 05:32:00.4 -00:17:57
    Mintaka 05 32 00.4 -00 17 57

A mark may come before the decimal point, as journals print it. So `83°.6331` is `83.6331°`, and
`05h34m31s.9` is `05h34m31.9s`.

Plain decimals are degrees. A right ascension with colons or spaces takes its unit from the rest of
its list: from a row with a letter, a row past 24, a header such as `RA (deg)`, or a comment such as
`# RA in hours`. If nothing shows the unit, or those disagree, the list is held. So is a list with a
row that can't be read, and the report names each such line.

A comment can hold a list too: one that speaks of the right ascension in hours or of radians, a line
of units such as `# (h) (deg)`, or a header with unknown titles such as `# name,z,alpha,delta`.
NOTES.md says just when. Apart from those and the headers, any other comment is ignored. A header
with no `#` casts the same doubt about hours, radians and frames as it would with one, as
`Name RA Dec (hours/degrees)` does, and the same rows and options release it. A list is also held if
its header has two targets side by side, or a right ascension in minutes or seconds.

Below a header with commas or tabs, the columns may be in any order. Without one, put quotes around
a name that could pass for an angle, such as `"TOI 270.01"`.

Under a header's columns, the name comes from the first of these that it has, and from the leftmost
among equals. Capitals, spaces and underscores don't matter.

1. `Name`, `Target`, `Object`, `Star`, `Target Name`, `Object Name` or `Source Name`
2. `Target ID`, `Object ID`, `Source ID`, `main_id` or `designation`
3. `Source`
4. `ID`

With none of these the name is a guess: the first titled column that isn't an angle or its sign.

An angle that's split over columns needs a title on each part, as in `RAh,RAm,RAs,DEd,DEm,DEs`.
Under other titles, such as `RA,,,Dec,,`, a row is unreadable if both angles' cells are whole
numbers and each is followed by a cell that begins with a digit, in a column that isn't an angle's.
No option releases it. If only one angle is split in that way, its minutes and seconds are lost with
no warning.

A declination with no sign is north. But its row is unreadable unless each cell under a title such
as `sign`, `N/S` or `hemisphere` is empty, `+`, the number 1, `N`, `North` or `Northern`, in
capitals or not. It's also unreadable if its title ends in the word `S` with no minutes before that,
as `Dec (deg S)` does and `Dec (D M S)` doesn't. A title that says south in any other way, such as
`Dec (° ′ ″ S)` or `Dec (S) J2000`, isn't noticed.

A list with no header's columns is accepted, but which numbers are the position is then a guess, and
some rows are misread with no warning. `X 150 2.2 18.5` is read as "X 150" at 2.2, 18.5, and
`KOI 72.01 28.68 50.24` as "KOI" at 72.01, 28.68. A second target on a line is taken for a remark,
and is lost. A header with commas avoids all of these.

Two kinds of target with no position pass for a header, and vanish with no warning. One has rows
below it and no placeholder just after a title, as in `GRB RA Dec to follow`. The other has a title
for the name in its own name, as in `Star B RA Dec later`. And a row that's commented out can pass
for a header with unknown titles: `# Vega,279.23,38.78,star` holds a list that has no header.

## Frames
Both outputs are in J2000. B1950 and galactic positions are converted before they're sorted and
grouped, and the report says how many were. A row's frame comes from the first of these:

1. Its cell under `equinox` or `frame`: `J2000`, `2000`, `FK5` or `ICRS`; `B1950`, `1950` or `FK4`;
   or `galactic`. A year may end in `.0`. Without a header's columns, one of those just after the
   position serves, apart from plain `1950` and `2000`. Any other cell that isn't empty, or a frame
   that the titles contradict, makes the row unreadable.
2. `--j2000`, `--b1950` or `--galactic`.
3. The titles, such as `RA (B1950)`, `DE1950`, `l` and `b`, or `GLON` and `GLAT`. Two that disagree
   hold the list.

A row with none of these is J2000. But its list is held, until an option gives the frame, if another
row is B1950 or galactic, if a comment or a header has a word for B1950 or `galactic coordinates`,
or if the row has `B1950` or `FK4` elsewhere, or 1950 under `epoch` or just after its position.
NOTES.md has the smaller cases.

B1950 rows follow the same rules for hours and degrees. Galactic rows are always in degrees.

Three kinds of list are held though their frame may look plain:

- `galactic` isn't a frame if it begins a phrase, so `266.4168 -29.0078 Galactic Center` holds its
  list until an option gives the frame. A lone `Galactic` there is a frame, even if it's meant as a
  name or a type, and the row is converted.
- Under a header with only spaces, `equinox`, `frame` and `epoch` are columns, and each word after
  the position is one cell. So a blank cell, or one of several words, can put another value under
  `equinox` and make the row unreadable. Without those titles the word after the position serves,
  but `1950.0` or `galactic` under another title, such as `Exptime` or `Type`, holds the list until
  an option gives the frame. A header with commas avoids both.
- A comment or a header about radians holds galactic rows too, if they have plain decimal longitudes
  and no plain longitude or right ascension in the list is past 6.3. `--degrees` releases them, and
  `--galactic` doesn't.

Proper motion is ignored. A frame that's stated in any other way, such as `# equinox 1975`,
`# ecliptic` or a column titled `system` that says `galactic`, isn't noticed, and its positions are
taken as J2000.

## Repeats
With `--once`, a row is a repeat if an earlier row of its list has the same name and position. The
first row stands for the target in the groups, the catalog and the CSV, with its line number, and
distances are measured from it. The counts under Lists and `Converted to J2000` leave the repeats
out, and the report's `Repeats left out` says how many each list had. The CSV prints nothing more.

- Names have to be exactly alike, so `HD 80606 B` and `HD 80606 b` both stay. A row with no name is
  never a repeat, and nor is a row of another list.
- Under a header's columns with no title for the name, the guessed name makes no row a repeat unless
  it's in the only titled column before the position. So `Field,RA,Dec` can have repeats, while
  `ra,dec,filter` and `Grade,Planet,RA,Dec` can't. That one column is trusted whatever it holds, so
  `Grade,RA,Dec,Planet` can lose a planet at its neighbor's position. A title for the name avoids
  both.
- Positions have to be the same in J2000, to the last digit of both outputs. So each pointing of a
  mosaic stays, even under one name. So does a row whose position was rounded differently.
- A repeat is still read like any row. It can show its list's unit, and it holds the list if it's
  unreadable.

## Groups
Two targets are linked if they're from different proposals and at most one radius apart. A group is
all the targets that a chain of links joins, so it can be wider than the radius. "Nearest rival" is
the distance to the nearest target of another proposal.

100,000 targets across the sky take under a second. Time grows with the number of links, so a radius
that links all of those to each other takes about four minutes.

## Known limits
- A row with only one angle split over columns loses its minutes and seconds. Under
  `Name,RA,,,Dec`, the row `Crab,05,34,31.9,+22.0145` is read at 5°.
- `Dec (° ′ ″ S)` and `Dec (S) J2000` are read as north.
- `Source,RA,Dec,Star,RA,Dec` names each target after its guide star.

## What's proved, and what's tested
The rules below are proved for every input on which the command finishes. But the proofs begin
after the text has been taken apart, so **a row that's misread can still be printed in the wrong
place, or under the wrong name.** REVIEWS.md has known cases. These jobs are only tested:

- Opening the files, and passing on the options.
- Dropping invisible marks, and splitting the text into lines, comments, cells and words.
- Telling a header from a row, and choosing which header a row is under.
- Recognizing titles, placeholders and a second target on a line, and what a title, a comment or a
  word says about a unit or a frame.
- Choosing which cells are the name and the position, and reading the digits and marks of an angle.
- The report's counts, and the libraries that lay the rows out.

**Hours or degrees.** A list is held if it has sexagesimal right ascensions and nothing shows their
unit: none has a letter or is past 24, and no header or option gives one. Its decimal rows can't
settle that. In an accepted list, each row is read by its own letter, by the option, in the one unit
that the headers and the sexagesimal rows show, or as decimal degrees. It takes `--degrees`, or a
row in the same notation that shows degrees, to read a row as degrees if a header or a comment says
hours, or if it's a sexagesimal row among decimals. Galactic rows are apart from all this: they're
always read as degrees, and never accepted with an `h`.

**Radians.** If a comment or a header speaks of radians, a list is held if it has plain decimal
right ascensions and none of those is past 6.3, unless `--degrees` is given.

**Frames.** A row's frame is its own, or else the option's, or else its titles'. A row whose own
frame contradicts its titles is never accepted, but an option overrides the titles. Each target is
converted from its frame just once, and J2000 angles aren't changed. A row with no frame is never
accepted beside a converted one, or if a comment, a header or a word of its own was found to cast
doubt. The arithmetic of the conversion is only tested.

**The minus sign.** A declination is south just if its cell begins with `-` or one of eight other
dashes. In a row that isn't read by columns, it's south just if a word of its position does. It's
then printed with a `-` in both outputs, even at zero. A converted one is printed with the sign that
it comes out with. Refusing a sign that stands apart from its number, in a cell or a title, is only
tested.

**No target vanishes.** In an accepted list, each line gives one target, unless it's taken for a
comment, a header, a blank or a dividing line. The catalog has just those targets, each once and in
order of right ascension, apart from the repeats that `--once` leaves out. Each gets its own row in
the report's catalog and in the CSV. A line with no `#` only passes for a header if it has a title
for the name or a target below it, and no placeholder just after an angle's title. Every held list
is named with its reasons, and makes the exit code 1 unless output was lost.

**Repeats.** `--once` holds or releases no list, and without it nothing is left out. With it, a row
is only left out if a kept row of its list was read with the same name, the same sign, and angles
that differ by less than the CSV's last digit. The first row of each target is kept, as is every row
that was read with no name or with its name in doubt, and no other target is kept twice in a list.
Which names are in doubt is only tested, as is that two positions match just when both outputs print
them alike.

**Rounding.** The report's form of a position never has 60 seconds, 60 minutes or 24 hours, and the
CSV's right ascension is below 360. Both print the nearest value to the angles that were read, or
that they were converted to.

**Groups.** Targets of different proposals that are within the radius are in one group. A target is
only in a group if it has such a neighbor, it's never in two, and only chains of links join a group.
The CSV gives each target its group's number. The trigonometry behind "within the radius" is only
tested. So are the distance to the nearest rival, the order of the groups, and the report's table of
them.

Also tested:
- Valid lists are accepted. Generated ones read back exactly, in each style, with each kind of sign,
  and under headers with their columns in any order.
- Damaged rows are refused. Without a header's columns that's a matter of judgment, and a damaged
  row that still looks valid, such as `M 31 42 44.3 +41 16 09`, is read as it stands.
- Many forms of comment, of other columns' titles and of unusual spaces don't move a target. But a
  comment that no rule covers, such as `# in hours and degrees`, is ignored.
- A list is held if its header has unknown angles, two targets, or only minutes or seconds, or if
  both angles are split over columns with other titles.
- A mark means the same before the decimal point as after the digits.
- A header's words hold the same lists with or without a `#`.
- The best title gives the name, and `--once` keeps the rows that its column tells apart.
- One place comes out the same from all three frames, within 0.01 arcsecond, at the poles and the
  zero-hour line too.
- Groups match a model that compares every pair, around the zero-hour line and both poles.
- Generated proposals go through the whole command and are read back from both outputs, and the
  built program is checked on 100,000 targets in all three frames, each with and without `--once`.

NOTES.md has the smaller rules.
