# Telescope Target List Reader

Astronomers who apply for telescope time write their target lists in many styles. `targets` reads
those lists for the committee. It prints one catalog of all the targets, and the groups of nearby
targets that different proposals ask for.

A list that it can't read with confidence is *held*: it's left out, and the report says what to ask
its author. Some lists are still misread with no warning, so look through the
[known limits](#known-limits) before you rely on a catalog.

## Running it
Build the program, and give it one file for each proposal.

    $ stet build -o targets
    $ ./targets examples/*
    Held for clarification, and left out
    examples/chen.txt: its right ascensions could equally be in hours or degrees

    Lists
    Proposal              Targets  Right ascensions read as
    examples/adeyemi.txt        3  sexagesimal hours, since line 2 is marked as hours
    examples/berg.csv           3  decimal degrees, since the header on line 1 says degrees

    Groups of targets within 60 arcseconds
    Group  RA (h:m:s)    Dec (d:m:s)   Proposal              Line  Nearest rival  Target
        1  00:00:00.000  -00:00:10.00  examples/adeyemi.txt     3         19.11"  Deep field
        1  00:00:01.200  -00:00:03.60  examples/berg.csv        3         19.11"  Origin survey
        2  00:42:44.328  +41:16:08.40  examples/berg.csv        2          0.90"  Andromeda
        2  00:42:44.330  +41:16:07.50  examples/adeyemi.txt     2          0.90"  M 31

    Catalog
    RA (h:m:s)    Dec (d:m:s)   Proposal              Line  Target
    00:00:00.000  -00:00:10.00  examples/adeyemi.txt     3  Deep field
    00:00:01.200  -00:00:03.60  examples/berg.csv        3  Origin survey
    00:42:44.328  +41:16:08.40  examples/berg.csv        2  Andromeda
    00:42:44.330  +41:16:07.50  examples/adeyemi.txt     2  M 31
    05:32:00.400  -00:17:57.00  examples/adeyemi.txt     4  Mintaka
    12:29:06.696  +02:03:08.64  examples/berg.csv        4  3C 273
    targets: lists held for clarification: 1 of 3
    $ echo $?
    1

The exit code is 1 because `examples/chen.txt` is held. Its `12 29 06.7` could be hours or degrees.
Once its author has said that it's hours, release it with `--hours`:

    $ ./targets examples/* --hours examples/chen.txt
    Lists
    Proposal              Targets  Right ascensions read as
    examples/adeyemi.txt        3  sexagesimal hours, since line 2 is marked as hours
    examples/berg.csv           3  decimal degrees, since the header on line 1 says degrees
    examples/chen.txt           2  sexagesimal hours, as clarified

    Groups of targets within 60 arcseconds
    Group  RA (h:m:s)    Dec (d:m:s)   Proposal              Line  Nearest rival  Target
        1  00:00:00.000  -00:00:10.00  examples/adeyemi.txt     3         19.11"  Deep field
        1  00:00:01.200  -00:00:03.60  examples/berg.csv        3         19.11"  Origin survey
        2  00:42:44.328  +41:16:08.40  examples/berg.csv        2          0.90"  Andromeda
        2  00:42:44.330  +41:16:07.50  examples/adeyemi.txt     2          0.90"  M 31
        3  05:32:00.400  -00:17:57.00  examples/adeyemi.txt     4          0.00"  Mintaka
        3  05:32:00.400  -00:17:57.00  examples/chen.txt        2          0.00"  Delta Ori
        4  12:29:06.696  +02:03:08.64  examples/berg.csv        4          0.36"  3C 273
        4  12:29:06.700  +02:03:09.00  examples/chen.txt        1          0.36"  Quasar

    Catalog
    RA (h:m:s)    Dec (d:m:s)   Proposal              Line  Target
    00:00:00.000  -00:00:10.00  examples/adeyemi.txt     3  Deep field
    00:00:01.200  -00:00:03.60  examples/berg.csv        3  Origin survey
    00:42:44.328  +41:16:08.40  examples/berg.csv        2  Andromeda
    00:42:44.330  +41:16:07.50  examples/adeyemi.txt     2  M 31
    05:32:00.400  -00:17:57.00  examples/adeyemi.txt     4  Mintaka
    05:32:00.400  -00:17:57.00  examples/chen.txt        2  Delta Ori
    12:29:06.696  +02:03:08.64  examples/berg.csv        4  3C 273
    12:29:06.700  +02:03:09.00  examples/chen.txt        1  Quasar
    $ echo $?
    0

An option only releases a list whose unit or frame is in doubt. If the report names a line that
can't be read, correct that line in the file.

| Option | What it does |
|-|-|
| `--hours LIST`, `--degrees LIST` | Reads that list's right ascensions in this unit, apart from any with a letter and any decimals among sexagesimal rows. Both can be repeated |
| `--j2000 LIST`, `--b1950 LIST`, `--galactic LIST` | Gives the frame of that list's rows, apart from any that give their own. Each can be repeated, but a list can only have one |
| `--radius ARCSECONDS` | How near two targets have to be. It's 60 by default |
| `--once` | Prints a target once if its list repeats it, as for each filter or night |
| `--csv` | Prints only the catalog, in decimal degrees, with each target's group |

It exits with 0 if every list was read, 1 if any is held, 2 for a wrong option or a file that can't
be opened, and 3 if output was lost.

## Lists
A list is UTF-8 text with one target on each line: a name, the right ascension, the declination,
and then anything else. Spaces, commas, tabs, semicolons or bars divide them. A `#` begins a
comment at the start of a line, or between two spaces outside a quoted cell. These are all the same
place:

    Mintaka 83.001667 -0.299167
    Mintaka 05h32m00.4s -00d17m57s
    Mintaka 05h 32m 00.4s −0° 17′ 57″
    Mintaka 05:32:00.4 -00:17:57
    Mintaka 05 32 00.4 -00 17 57

A mark may come before the decimal point, as journals print it. So `83°.6331` is `83.6331°`, and
`05h34m31s.9` is `05h34m31.9s`.

A declination with no sign is north. But its row is unreadable unless each cell under a title such
as `sign`, `N/S` or `hemisphere` is empty, `+`, the number 1, `N`, `North` or `Northern`, in
capitals or not. It's also unreadable if its title ends in the word `S` with no minutes before that,
as `Dec (deg S)` does and `Dec (D M S)` doesn't.

One unreadable row holds its whole list, and the report names each such line.

### Headers
The safest list has a header with commas, such as `name,ra_deg,dec_deg`. Below a header with commas
or tabs, the columns may be in any order. A header may be behind a `#`, so a comment that has titles
for both angles can be taken for one. Without a header's columns, the position is searched for, so
put quotes around a name that could pass for an angle, such as `"TOI 270.01"`.

Under a header's columns, the name comes from the first of these that it has, and from the leftmost
among equals. Capitals, spaces and underscores don't matter.

1. `Name`, `Target`, `Object`, `Star`, `Target Name`, `Object Name` or `Source Name`
2. `Target ID`, `Object ID`, `Source ID`, `main_id` or `designation`
3. `Source`
4. `ID`

With none of these the name is a guess: the first titled column that isn't an angle or its sign.

An angle that's split over columns needs a title on each part, as in `RAh,RAm,RAs,DEd,DEm,DEs`.
Under other titles, such as `RA,,,Dec,,`, a row is unreadable if both angles' cells are whole
numbers and each is followed by a cell that begins with a digit, in a column that isn't an angle's.

A list is held if its header has two targets side by side, a right ascension in minutes or seconds,
or unknown titles for the angles, as `# name,z,alpha,delta` has.

### Hours or degrees
Plain decimals are degrees. A right ascension with colons or spaces takes its unit from the rest of
its list: from a row with a letter, a row past 24, a header such as `RA (deg)`, or a comment such as
`# RA in hours`. If nothing shows the unit, or those disagree, the list is held.

Other words settle nothing, but they can cast doubt:

- After a comment such as `# RA is in hours`, or a line of units such as `# (h) (deg)`, it takes a
  row or `--degrees` to put the list in degrees.
- A comment about radians holds a list that has plain decimal right ascensions, unless one of those
  is past 6.3 or `--degrees` is given. Radians are never converted.

A header with no `#` casts the same doubt about hours, radians and frames as it would with one, as
`Name RA Dec (hours/degrees)` does, and the same rows and options release it.

## Frames
Both outputs are in J2000. B1950 and galactic positions are converted before they're sorted and
grouped, and the report says how many were. A row's frame comes from the first of these:

1. Its cell under `equinox` or `frame`: `J2000`, `2000`, `FK5` or `ICRS`; `B1950`, `1950` or `FK4`;
   or `galactic`. A year may end in `.0`. Without a header's columns, one of those just after the
   position serves, apart from plain `1950` and `2000`. Any other cell that isn't empty, or a frame
   that the titles contradict, makes the row unreadable.
2. `--j2000`, `--b1950` or `--galactic`.
3. The titles, such as `RA (B1950)`, `DE1950`, `l` and `b`, or `GLON` and `GLAT`. Two that disagree
   hold the list.

A row with none of these is J2000. But its list is held, until an option gives the frame, if another
row is B1950 or galactic, if a comment or a header has a word for B1950 or `galactic coordinates`,
or if the row has `B1950` or `FK4` elsewhere, or 1950 under `epoch` or just after its position.

B1950 rows follow the same rules for hours and degrees. Galactic rows are always in degrees.
Proper motion is ignored.

## Repeats
With `--once`, a row is a repeat if an earlier row of its list has the same name and position. The
first row stands for the target in the groups, the catalog and the CSV, with its line number, and
distances are measured from it. The counts under Lists and `Converted to J2000` leave the repeats
out, and the report's `Repeats left out` says how many each list had. The CSV prints nothing more.

- Names have to be exactly alike, so `HD 80606 B` and `HD 80606 b` both stay. A row with no name is
  never a repeat, and nor is a row of another list.
- Under a header's columns with no title for the name, the guessed name makes no row a repeat unless
  it's in the only titled column before the position. So `Field,RA,Dec` can have repeats, while
  `ra,dec,filter` and `Grade,Planet,RA,Dec` can't.
- Positions have to be the same in J2000, to the last digit of both outputs. So each pointing of a
  mosaic stays, even under one name.
- A repeat is still read like any row. It can show its list's unit, and it holds the list if it's
  unreadable.

## Groups
Two targets are linked if they're from different proposals and at most one radius apart. A group is
all the targets that a chain of links joins, so it can be wider than the radius. "Nearest rival" is
the distance to the nearest target of another proposal.

## Known limits
The worst come first. Those in the first five groups give a wrong position with no warning and exit
code 0. It helps to read the report's `Lists` and `Converted to J2000`, which say how each list was
taken. In the examples, `→` is a tab.

### A comment is taken for a header, or a header for a comment
- **Initials can pass for titles.** `# PI: L. B. Smith` or `# Filters: L B V` converts its list from
  galactic. A header such as `name,ra,dec` below the comment avoids that. `# R. A. D. Smith` settles
  `05:34:31.9` as degrees, so delete such a comment, or give `--hours`.
- **A sentence can pass for columns.** Under `# RA, Dec, and IDs from SIMBAD`, the row
  `1,83.6331,22.0145` is at 1°, +83.6331°. Put a real header below the sentence.
- **A ` # ` in a cell cuts off the rest of its line.** In `Crab,184.5575,-5.7843,visit # 2,galactic`
  the frame is lost, as a later sign would be, and the name `Field # 3` becomes `Field`. Put such a
  cell in quotes. A Markdown table whose header is `| # | Name | l | b |` loses that header, so call
  the column `No`.
- **Unknown titles aren't always noticed.** The angles are swapped under `# name dec_obj ra_obj`. A
  second table under `# name,z,alpha,delta` is read by the first table's columns. Under
  `name,ra_obj,dec_obj,B,V,K,L`, the magnitudes `L` and `B` become a galactic position. Title the
  angles `ra` and `dec`.

### The wrong numbers are taken for the position
- **Without a header's columns, the position is a guess.** `X 150 2.2 18.5` is read as "X 150" at
  2.2, 18.5, and `KOI 72.01 28.68 50.24` as "KOI" at 72.01, 28.68. Quotes don't protect a name
  that's just a number, such as `"72.01"`. A header with only spaces helps little: under `z RA Dec`
  the redshift can become the right ascension, and under `Name RA Dec Mag`,
  `M 31 00 42.7 +41 16 3.4` is "M" at 31°00′42.7″. A header with commas avoids these.
- **Exponents and decimal commas aren't read, and aren't always refused.**
  `A 5e-05 12.5123 18.5123 17.2` is at 12.5123, 18.5123, and `Crab;83,6331;22,0145;300;3` is at
  300°, +3°. Write plain decimals with a point.
- **Times can stand in for a position that's missing or unreadable.** In a list of hours,
  `GRB TBD TBD 02:00 04:30` is at 2h, +4°30′. The same happens after `053431 +220052` or
  `RA=83.6331 Dec=22.0145`. Comment such a row out, or rewrite its position.
- **A neighboring number can join the position.** The exposure in `Crab 05h34.5m +22d01m 30s`
  becomes the declination's seconds. With its sign on the minutes, `Mintaka 05 32 00 0 -17 57 2.2`
  is "Mintaka 05" at 32°. Write all three parts of each angle, and the sign before the degrees.
- **A row that lacks a separator is read a column late.** Under `Name→RA→Dec→Mag`, the row
  `Crab    83.6331→22.0145→8.4` is at 22.0145, +8.4. The same goes for commas, and for a row that
  leaves out its name. Give each row all its header's separators.
- **If only one angle is split over columns, it loses its minutes and seconds.** Under
  `Name,RA,,,Dec`, the row `Crab,05,34,31.9,+22.0145` is at 5°. Title each part.
- **A damaged row that still looks valid is read as it stands.** That goes for
  `M 31 42 44.3 +41 16 09`, which has lost its hours, and for a file that's cut short at `B,10.5,2`.
  Only a comparison with the author's copy shows it.

### The frame is wrong
A column titled `equinox`, with a frame in every row and no frame in the angles' titles, avoids all
of these.

- **Other words for a frame aren't noticed,** and their positions are taken as J2000. Examples are
  `# frame: galactic`, `# galactic coords`, `# name lII bII`, `# equinox 1975`, `# ecliptic`,
  `B1900` after the position, `galactic` under `system`, 1950 under `Equinox (yr)` or after a
  magnitude, and `1950.00` under `epoch` or after the position.
- **Only a row with no frame is doubted.** Under B1950 or galactic titles, rows are still converted
  below `# RA and Dec (J2000)`, or if they end in `# J2000`. Under J2000 titles,
  `# the rest are B1950` and `B1950` under `epoch` are ignored.
- **An option overrides the titles.** If a table under `name,l,b` has a plain one below it,
  `--j2000` releases the list but leaves the first table unconverted. And `--b1950` converts the
  J2000 pair of a header that has both.
- **A word after the position can pass for a frame.** `266.4168 -29.0078 Galactic` is converted,
  even if that's its name. Under `Name RA Dec Exptime`, an exposure of `2000.0` makes its row J2000
  in spite of `--b1950` or `--galactic`.

### Hours are read as degrees
- **Other words for hours aren't noticed.** Decimals stay degrees after
  `# coordinates in decimal hours and degrees`, or with `hours` under `ra_unit`. Give `--hours`, or
  end each right ascension with `h`.
- **One typo can settle a list.** A row with `32:10:00` puts a whole list of hours in degrees. The
  report names that line under `Lists`. With `--hours` the typo is refused.

### South is read as north
- **A title that says south in an unusual way isn't noticed,** such as `Dec (° ′ ″ S)` or
  `Dec (S) J2000`. Put a minus before each southern declination.

### A target is lost, misnamed or repeated
These give no warning either.

- **A second target on a line is lost,** as `B` is in `A 30.0 1.0 B 40.0 2.0`. Give each its own
  line.
- **A target with no position can pass for a header, and vanish.** `GRB RA Dec to follow` does if it
  has rows below it, and `Star B RA Dec later` does anywhere, since `Star` is a title. Write
  `GRB TBD`, which holds the list.
- **A row whose name begins with `#` is a comment,** as `#1,83.6331,22.0145` is. Quote the name.
- **`--once` trusts the one column before the position.** Under `Grade,RA,Dec,Planet`, it drops a
  planet that has its neighbor's grade and position. Title the name's column `Name`.
- **A guide star can give the name.** `Star` outranks `Source` and `Target ID`, so
  `Source,RA,Dec,Star,RA,Dec` names each target after its guide star. Title the target's column
  `Target`.
- **`--once` keeps some repeats.** `M31,10.6847,41.2690` and `M31,10.68471,41.26901` both stay, so
  write a position the same way each time. Under `RA Dec Name Filter` the filter joins the name, as
  in `Crab g`, which a header with commas avoids.

### A valid list is held
- **An everyday comment can pass for a header.** `# Sorted by RA then Dec` and `# Gaia DR3 RA Dec`
  hold their lists, and so can a row that's commented out, such as `# Vega,279.23,38.78,star`. No
  option releases these. Delete the comment, or put a header below it.
- **Tabs that line up a table can refuse a full row.** That happens if the row has just as many tabs
  as its header, and a cell falls in a gap before the last angle's title, as with
  `Crab→83.6331→→22.0145` under `Name→→RA→Dec`. Use commas, or one tab between cells.
- **Another column's title can cast doubt.** `time (h)` or `rad` can hold a list of small decimals,
  until `--degrees` is given.
- **Under a header with only spaces, each word after the position is one cell.** So a blank cell, or
  one of several words, can put another value under `equinox` and make the row unreadable. `1950.0`
  or `galactic` under a title such as `Exptime` or `Type` holds the list until an option gives the
  frame. A header with commas avoids both.
- **`galactic` at the start of a phrase casts doubt.** `266.4168 -29.0078 Galactic Center` holds its
  list until an option gives the frame.
- **Words about radians hold galactic rows too,** if those have plain decimal longitudes and no
  plain longitude or right ascension in the list is past 6.3. `--degrees` releases them, and
  `--galactic` doesn't.

### A wide radius is slow
100,000 targets across the sky take under a second. But time grows with the number of links, so a
radius that links all of those to each other takes about four minutes. Keep the radius small.

## What's proved, and what's tested
The rules below are proved for every input on which the command finishes. But the proofs begin
after the text has been taken apart, so **a row that's misread can still be printed in the wrong
place, or under the wrong name.** The known limits above are such cases. These jobs are only
tested:

- Opening the files, and passing on the options.
- Dropping invisible marks, and splitting the text into lines, comments, cells and words.
- Telling a header from a row, and choosing which header a row is under.
- Recognizing titles, placeholders and a second target on a line, and what a title, a comment or a
  word says about a unit or a frame.
- Choosing which cells are the name and the position, and reading the digits and marks of an angle.
- The report's counts, and the libraries that lay the rows out.

**Hours or degrees.** A list is held if it has sexagesimal right ascensions and nothing shows their
unit: none has a letter or is past 24, and no header or option gives one. Its decimal rows can't
settle that. In an accepted list, each row is read by its own letter, by the option, in the one unit
that the headers and the sexagesimal rows show, or as decimal degrees. It takes `--degrees`, or a
row in the same notation that shows degrees, to read a row as degrees if a header or a comment says
hours, or if it's a sexagesimal row among decimals. Galactic rows are apart from all this: they're
always read as degrees, and never accepted with an `h`.

**Radians.** If a comment or a header speaks of radians, a list is held if it has plain decimal
right ascensions and none of those is past 6.3, unless `--degrees` is given.

**Frames.** A row's frame is its own, or else the option's, or else its titles'. A row whose own
frame contradicts its titles is never accepted, but an option overrides the titles. Each target is
converted from its frame just once, and J2000 angles aren't changed. A row with no frame is never
accepted beside a converted one, or if a comment, a header or a word of its own was found to cast
doubt. The arithmetic of the conversion is only tested.

**The minus sign.** A declination is south just if its cell begins with `-` or one of eight other
dashes. In a row that isn't read by columns, it's south just if a word of its position does. It's
then printed with a `-` in both outputs, even at zero. A converted one is printed with the sign that
it comes out with. Refusing a sign that stands apart from its number, in a cell or a title, is only
tested.

**No target vanishes.** In an accepted list, each line gives one target, unless it's taken for a
comment, a header, a blank or a dividing line. The catalog has just those targets, each once and in
order of right ascension, apart from the repeats that `--once` leaves out. Each gets its own row in
the report's catalog and in the CSV. A line with no `#` only passes for a header if it has a title
for the name or a target below it, and no placeholder just after an angle's title. Every held list
is named with its reasons, and makes the exit code 1 unless output was lost.

**Repeats.** `--once` holds or releases no list, and without it nothing is left out. With it, a row
is only left out if a kept row of its list was read with the same name, the same sign, and angles
that differ by less than the CSV's last digit. The first row of each target is kept, as is every row
that was read with no name or with its name in doubt, and no other target is kept twice in a list.
Which names are in doubt is only tested, as is that two positions match just when both outputs print
them alike.

**Rounding.** The report's form of a position never has 60 seconds, 60 minutes or 24 hours, and the
CSV's right ascension is below 360. Both print the nearest value to the angles that were read, or
that they were converted to.

**Groups.** Targets of different proposals that are within the radius are in one group. A target is
only in a group if it has such a neighbor, it's never in two, and only chains of links join a group.
The CSV gives each target its group's number. The trigonometry behind "within the radius" is only
tested. So are the distance to the nearest rival, the order of the groups, and the report's table of
them.

These are tested too:
- Valid lists are accepted. Generated ones read back exactly, in each style, with each kind of sign,
  and under headers with their columns in any order.
- Many kinds of damaged row are refused.
- Many forms of comment, of other columns' titles and of unusual spaces don't move a target.
- A list is held if its header has unknown angles, two targets, or only minutes or seconds, or if
  both angles are split over columns with other titles.
- A mark means the same before the decimal point as after the digits.
- A header's words hold the same lists with or without a `#`.
- The best title gives the name, and `--once` keeps the rows that its column tells apart.
- One place comes out the same from all three frames, within 0.01 arcsecond, at the poles and the
  zero-hour line too.
- Groups match a model that compares every pair, around the zero-hour line and both poles.
- Generated proposals go through the whole command and are read back from both outputs, and the
  built program is checked on 100,000 targets in all three frames, each with and without `--once`.

## Working on it
`stet prove --thorough` and `stet test --thorough --scripts` check all of the above. NOTES.md has
the rules that must always hold, and the smaller ones. Each module in src/ begins by saying what
it's for, and its tests are beside it. `lists.read` is the place to start:

| Step | Modules |
|-|-|
| Clean the text, and sort its lines | `spacing`, `line_kinds`, `cells` |
| Recognize the headers | `headers`, `comments`, `titles` |
| Read each row, under a header or not | `drafts`, `tables`, `tabs`, `rows`, `tokens`, `angles` |
| Find a row's name, sign and frame | `names`, `signs`, `mentions` |
| Weigh the list's words, and settle its unit | `remarks`, `wording`, `doubts`, `convention` |
| Place the targets in J2000 | `positions`, `frames`, `sky` |
| Combine the lists, and print them | `repeats`, `catalog`, `groups`, `space`, `report`, `main` |
