# Telescope Target List Reader

`targets` reads the target lists of telescope proposals, in whatever style each was written. It
prints one catalog, and the groups of nearby targets that different proposals ask for.

    stet build -o targets
    ./targets examples/*

Each file is one proposal. The report says how each list was read, and why. Here it holds
`examples/chen.txt`, whose `12 29 06.7` could be hours or degrees. Once its author has answered:

    ./targets examples/* --hours examples/chen.txt

| Option | |
|-|-|
| `--hours LIST`, `--degrees LIST` | Reads that list's right ascensions in this unit. Both can be repeated |
| `--radius ARCSECONDS` | How near two targets have to be. It's 60 by default |
| `--csv` | Prints only the catalog, in decimal degrees, with each target's group |

It exits with 0 if every list was read, 1 if any is held, 2 for a wrong option or a file that can't
be opened, and 3 if output was lost.

## Lists
A list is UTF-8 text with one target on each line: a name, the right ascension, the declination,
and then anything else. Spaces, commas, tabs, semicolons or bars divide them, and `#` begins a
comment. These are all the same place:

    Mintaka 83.001667 -0.299167
    Mintaka 05h32m00.4s -00d17m57s
    Mintaka 05h 32m 00.4s −0° 17′ 57″
    Mintaka 05:32:00.4 -00:17:57
    Mintaka 05 32 00.4 -00 17 57

Plain decimals are degrees. A right ascension with colons or spaces takes its unit from the rest of
its list: from a row with a letter, a row past 24, a header such as `RA (deg)`, or a comment such as
`# RA in hours`. If nothing shows the unit, or those disagree, the list is held. So is a list with a
row that can't be read, and the report names each such line.

Below a header with commas or tabs, the columns may be in any order. Without one, put quotes around
a name that could pass for an angle, such as `"TOI 270.01"`.

## Groups
Two targets are linked if they're from different proposals and at most one radius apart. A group is
all the targets that a chain of links joins, so it can be wider than the radius. "Nearest rival" is
the distance to the nearest target of another proposal.

100,000 targets across the sky take under a second. Time grows with the number of links, so a radius
that links all of those to each other takes about four minutes.

## What's proved, and what's tested
Proved, for every input:
- The report's form of a position never has 60 seconds, 60 minutes or 24 hours, and is the nearest
  one to the exact angle. The CSV's rounding is only tested.
- A declination whose text begins with `-` is printed in that form with a `-`, even at zero. Finding
  that text in a row, and the other kinds of dash, are only tested.
- If a list has sexagesimal right ascensions, all of its right ascensions are valid as hours, and no
  letter, header or option gives a unit, then inferring its unit fails. When clues are weighed, a
  unit is chosen only if there's a clue for it and none against. Collecting the clues, and holding
  the list, are only tested.
- Every point within the radius of a target is in one of the cubes of space that the search looks
  in. The trigonometry and the joining of groups are only tested.

Also tested: generated lists in each style read back exactly, damaged rows are refused, and no line
vanishes. Groups match a model that compares every pair, around the zero-hour line and both poles,
and the built program is checked on 100,000 targets.

NOTES.md has the open questions, and the smaller rules.
