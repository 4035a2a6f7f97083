# Reviews
Bugs 1 and 2 of the first review have since been fixed, and so have 1, 4 and 5 of the second. The
other findings stand, apart from the question about `--once`, which is settled as built.

## 2027-01-07, of f2ba656
I ran about 300 hand-written lists through the built program: typeset notations, signs, headers,
frames, options, repeats, comments that look like rows, and files cut short. I also tried links,
pipes, a full disk and its own output as a list. In 300 random runs around the zero-hour line and
the poles, groups and `--once` matched a separate model. 100,000 rows took 0.2 s, in one file or in
2,000, and no longer with `--once`. Nothing panicked.

### Bugs, worst first
Each of these exits with 0, and holds nothing.

1. **An angle with its mark before the decimal point is put in the wrong place.** That's how journals
   and catalogs print them.

       name,ra,dec
       Crab,83°.6331,+22°.0145

   - Right: 83.6331, +22.0145 (`05:34:31.944 +22:00:52.20`), by rule 4 of NOTES.md. Or the list is
     held, as it is for `44s.3`.
   - Got: `05:32:02.532 +22:00:00.87`, which is 35′ away. It's in no group with another list's
     `M1,83.6331,22.0145`.
   - Likewise `5h.5755` gives 75.1439° for 83.6325°, and `00h42m.7` gives 10.5029° where `00h42.7m`
     gives 10.6750°. It also happens to `+41°16′.15`, to galactic angles, and with no header.

2. **Another column is taken for the name, and `--once` then drops a different target.**

       Priority,Target ID,RA,Dec
       1,HD 80606 B,140.6566,50.6037
       1,HD 80606 b,140.6566,50.6037

   - Right: both stay under their names, as the ticket says of this very pair. README.md lets the
     columns be in any order. Or the list is held.
   - Got, with `--once`: one target called `1`, and one repeat left out. Without it, both are called
     `1`. If the first column is a running number, a real repeat stays.
   - Likewise `RA,Dec,Mag,ID` names each target by its magnitude. `Source,Name,RA,Dec` names it by
     its source, so `SIMBAD,TRAPPIST-1 b,346.6224,-5.0414` hides the same row for `TRAPPIST-1 c`.
   - Under `ra,dec,exptime`, two rows `150.1,2.2,300` become one, though they have no name.

3. **`1950.00` is taken for J2000.**

       name,ra,dec,epoch
       Crab,82.8808,21.9817,1950.00

   - Right: held, as for `1950.0` or the comment `# epoch 1950.00`. README.md holds a row with 1950
     under `epoch` or just after its position, and rule 10 forbids a guess.
   - Got: 82.8808, 21.9817 unconverted, which is 42′ from the Crab and in no group with it.
   - Likewise `Crab 05h31m31.4s +21d58m54s 1950.00` with no header.

4. **Magnitudes in the B and L bands are taken for the position.**

       name,ra_obj,dec_obj,B,V,K,L
       M31,10.6847,41.2690,4.4,3.4,1.0,0.9

   - Right: held for its unknown titles, as it is without the column `L`. Or read at 10.6847, 41.2690.
   - Got: M31 at `17:31:00.882 -25:49:40.19`. The only sign is that the report calls it galactic.

5. **A right ascension with an exponent joins the name.** This is rare, but it's how Python prints
   0.00005.

       name ra dec g r
       A 5e-05 12.5123 18.5123 17.2

   - Right: held, since NOTES.md says that exponents are refused.
   - Got: `A 5e-05` at 12.5123, 18.5123.

### For the owner to decide
These follow README.md or NOTES.md, but can hurt a user. I saw each, and none is held.

- **A ` # ` in an unquoted cell cuts off the later cells, even the frame.** Under
  `name,ra,dec,note,frame`, the row `Crab,184.5575,-5.7843,visit # 2,galactic` is printed as J2000,
  unconverted. A `-` under a later `sign` is lost too. Under `ra,dec,name`, `Field # 3` and
  `Field # 4` are both `Field`, so `--once` drops one if they share a position. Spreadsheets don't
  quote such cells. Should a row be refused if a comment takes some of its header's columns?
- **`--j2000` overrides titles.** A table under `name,RA (B1950),Dec (B1950)` or `name,l,b` with a
  plain table below it is held, as the plain rows give no frame. `--j2000` releases it, but also
  leaves the first table unconverted. And `--b1950` converts the J2000 pair of a header that has both.
- **Only a row with no frame is doubted.** Under B1950 or galactic titles, rows below
  `# RA and Dec (J2000)` are still converted, as is a row that ends in `# J2000`. Under J2000 titles,
  `# the rest are B1950` and `B1950` under `epoch` are ignored.
- **Other words for a frame are taken as J2000:** `# frame: galactic`, `# galactic coords`,
  `# name lII bII`, `# equinox 1975`, `B1900` after the position, `galactic` under `system`, and 1950
  under `Equinox (yr)` or after a magnitude. But `266.4168 -29.0078 Galactic` is converted.
- **Other words for hours leave decimals in degrees:** `# coordinates in decimal hours and degrees`,
  or `hours` under `ra_unit`. And the one typo `32:10:00` puts a whole list of hours in degrees.
- **Without a header's columns, positions are guessed.** README.md's `X 150 2.2 18.5` and
  `KOI 72.01 28.68 50.24` are misread, and a second target on a line is lost. Under
  `# name dec_obj ra_obj`, the two angles are swapped.
- **Some targets vanish:** `GRB RA Dec to follow`, `Star B RA Dec later`, and a row such as
  `#1,83.6331,22.0145`, whose name begins with `#`.
- **`--once` keeps some rows that the ticket would leave out.** `M31,10.6847,41.2690` and
  `M31,10.68471,41.26901` both stay, which is the open question in NOTES.md. So do
  `83.6331 22.0145 Crab g` and `83.6331 22.0145 Crab r` under `RA Dec Name Filter`, since the filter
  joins the name.
- **A file that's cut short in its last declination is read as it stands,** as in `B,10.5,2`.

## 2027-01-07, second review, of 018ff25
The code is the same, so the bugs above still stand. I ran about 120 other lists: exports from
spreadsheets, Markdown and other tools, angles split over columns, mixed tabs and spaces, decimal
commas, columns for signs and times, and everyday comments. I also tried odd radii, file names and
target names in both outputs, and found nothing wrong there. 100,000 rows of 150 columns took 2 s,
and two lists of 50,000 in one small field took 9 s. Nothing panicked.

### Bugs, worst first
All but the last exit with 0, and hold nothing. The Crab is at 83.633, +22.014.

1. **An angle that's split over three columns loses its minutes and seconds.** This is how a
   spreadsheet saves a title that's merged across them.

       Name,RA,,,Dec,,
       Crab,05,34,31.9,+22,00,52

   - Right: held, by rules 1 and 4 of NOTES.md, as it is with tabs. With `--hours` it's the Crab, as
     it is with no header, or else still held.
   - Got: 5°, +22°, in no group with another list's Crab. With `--hours`, 75°, +22°.
   - Likewise under `Name,RA,min,sec,Dec,min,sec`, and under `Name RA m s Dec m s` with tabs.
     `Name,RA h,m,s,Dec d,m,s` is held, but `--hours` then gives 75°, +22°.

2. **A row with spaces in place of one tab is read a column late.** It looks right in an editor.
   Here `→` is a tab.

       Name→RA→Dec→Mag
       Crab    83.6331→22.0145→8.4

   - Right: the Crab, as it is with no header, or held (rule 4).
   - Got: `Crab    83.6331` at 22.0145, +8.4.
   - Likewise `Crab 83.6331,22.0145,8.4` and `83.6331,22.0145,8.4` under `name,ra,dec,mag`.

3. **A position with decimal commas joins the name, and later numbers become the position.**

       Name RA Dec Mag
       Crab 83,6331 22,0145 8,4

   - Right: held, as it is without the magnitude. NOTES.md says that decimal commas are refused.
   - Got: `Crab 83 6331 22 0145` at 8°, +4°.
   - Likewise `Crab;83,6331;22,0145;300;3` with no header, or with tabs, gives 300°, +3°.

4. **A header's words about units are ignored if it has no `#`.**

       Name RA Dec (hours/degrees)
       Crab 5.57554 22.0145

   - Right: held, as it is with a `#` before the header. NOTES.md says that any clue to hours holds
     plain decimals.
   - Got: 5.57554°, +22.0145°.
   - Likewise with `[h deg]` or `(decimal hours and degrees)`. `Crab 1.45967 0.38423` is read as
     degrees under `Name RA Dec (radians)`. And `Crab 82.8808 21.9817` isn't converted under
     `Name RA Dec (equinox B1950)`, though it is under `Name RA Dec (B1950)`. A `#` holds each.

5. **A minus is lost if the sign's column has `-1`.**

       name,ra,dec_sign,dec
       Mintaka,83.0017,-1,0.2992

   - Right: -0.2992, or held as it is for `-`. This breaks SPEC.md's promise, and rule 2.
   - Got: +0.2992.
   - Likewise `0.2992` is north under the title `Dec (°S)` or `Dec (S)`.

6. **A Markdown table loses its header if its first column is `#`.**

       | # | Name | l | b |
       |---|---|---|---|
       | 1 | Crab | 184.5575 | -5.7843 |

   - Right: the Crab, as it is with `No` for `#`, or held (rule 9). The first review has a ` # ` that
     cuts a row short, but here the whole list is wrong.
   - Got: `1 Crab` at 184.5575, -5.7843, unconverted.
   - Likewise the angles are swapped under `| # | Name | Dec | RA |`, and the magnitude can become
     the right ascension under `| # | Name | Mag | RA | Dec |`.

7. **An author's initials convert a whole list.**

       # PI: L. B. Smith
       Crab 83.6331 22.0145

   - Right: the Crab. The comment is no header, so README.md has it ignored. At worst, it's held.
   - Got: `18:48:54.825 +54:02:23.75`. The only sign is that the report calls it galactic.
   - Likewise under `# Filters: L B V`. And `# R. A. D. Smith` settles `Crab 05:34:31.9 +22:00:52`
     as degrees, against rule 1.

8. **An exposure of `2000.0` overrides the frame's option.** With `--b1950`:

       Name RA Dec Exptime
       A 82.8808 21.9817 1800.0
       B 82.8808 21.9817 2000.0

   - Right: both are converted, or the list is held (rule 9). `1950.0` there isn't taken for a frame.
   - Got: A is converted and B isn't, so they're 42′ apart. Likewise with `--galactic`.

9. **Times of night are taken for a missing position.**

       Crab 05h34m31.9s +22d00m52s
       GRB TBD TBD 02:00 04:30

   - Right: held. NOTES.md says that no position is looked for past a placeholder, past two numbers
     of six digits, or past a labeled decimal.
   - Got: `GRB TBD TBD` at 30°, +4.5°.
   - Likewise `Crab 053431 +220052 02:00 04:30` and `Crab RA=83.6331 Dec=22.0145 02:00 04:30`, with
     `--hours`.

10. **An everyday comment holds a valid list, and no option releases it.**

        # Sorted by RA then Dec
        Crab 83.6331 22.0145

    - Right: accepted. README.md lists the comments that hold a list, and ignores the others.
    - Got: exit 1, and `line 2: the header's columns can't be matched`, though there's no header.
    - Likewise under `# Gaia DR3 RA Dec` or `# Targets for Dec sorted by RA`. The first comment also
      holds a list if it's below `name,ra,dec`.

### For the owner to decide
These follow README.md or NOTES.md, or are ambiguous, but can hurt a user. I saw each, and none is held.

- **The usual Messier table is misread.** Under `Name RA Dec Mag`, `M 31 00 42.7 +41 16 3.4` is `M`
  at 31°00′42.7″, and that settles the list as degrees. README.md calls such a row a guess, but this
  reading leaves nothing under `Mag`. Should it be refused, as such decimals are?
- **A header with only spaces doesn't say which numbers are the position.** Under `z RA Dec`,
  `0.0234 15.1234 2.2345` is at 0.0234, +15.1234. Nor do README.md's quotes protect a name that's
  just a number: `"72.01" 28.68 50.24` is at 72.01, +28.68.
- **A second table's unknown titles are ignored.** Below `name,ra,dec,mag`, rows under
  `# name,z,alpha,delta` get their redshift as the right ascension. Alone, that table is held.
- **A sentence can be taken for columns.** Under `# RA, Dec, and IDs from SIMBAD`,
  `1,83.6331,22.0145` is at 1°, +83.6331°.
- **What follows a position can join it.** The exposure in `Crab 05h34.5m +22d01m 30s` becomes the
  declination's seconds.
- **A sign on the minutes shifts the row.** `Mintaka 05 32 00 0 -17 57 2.2` is `Mintaka 05` at
  32°, -17°57′02.2″.
