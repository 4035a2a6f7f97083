# Reviews

## 2027-01-07, of f2ba656
I ran about 300 hand-written lists through the built program: typeset notations, signs, headers,
frames, options, repeats, comments that look like rows, and files cut short. I also tried links,
pipes, a full disk and its own output as a list. In 300 random runs around the zero-hour line and
the poles, groups and `--once` matched a separate model. 100,000 rows took 0.2 s, in one file or in
2,000, and no longer with `--once`. Nothing panicked.

### Bugs, worst first
Each of these exits with 0, and holds nothing.

1. **An angle with its mark before the decimal point is put in the wrong place.** That's how journals
   and catalogs print them.

       name,ra,dec
       Crab,83°.6331,+22°.0145

   - Right: 83.6331, +22.0145 (`05:34:31.944 +22:00:52.20`), by rule 4 of NOTES.md. Or the list is
     held, as it is for `44s.3`.
   - Got: `05:32:02.532 +22:00:00.87`, which is 35′ away. It's in no group with another list's
     `M1,83.6331,22.0145`.
   - Likewise `5h.5755` gives 75.1439° for 83.6325°, and `00h42m.7` gives 10.5029° where `00h42.7m`
     gives 10.6750°. It also happens to `+41°16′.15`, to galactic angles, and with no header.

2. **Another column is taken for the name, and `--once` then drops a different target.**

       Priority,Target ID,RA,Dec
       1,HD 80606 B,140.6566,50.6037
       1,HD 80606 b,140.6566,50.6037

   - Right: both stay under their names, as the ticket says of this very pair. README.md lets the
     columns be in any order. Or the list is held.
   - Got, with `--once`: one target called `1`, and one repeat left out. Without it, both are called
     `1`. If the first column is a running number, a real repeat stays.
   - Likewise `RA,Dec,Mag,ID` names each target by its magnitude. `Source,Name,RA,Dec` names it by
     its source, so `SIMBAD,TRAPPIST-1 b,346.6224,-5.0414` hides the same row for `TRAPPIST-1 c`.
   - Under `ra,dec,exptime`, two rows `150.1,2.2,300` become one, though they have no name.

3. **`1950.00` is taken for J2000.**

       name,ra,dec,epoch
       Crab,82.8808,21.9817,1950.00

   - Right: held, as for `1950.0` or the comment `# epoch 1950.00`. README.md holds a row with 1950
     under `epoch` or just after its position, and rule 10 forbids a guess.
   - Got: 82.8808, 21.9817 unconverted, which is 42′ from the Crab and in no group with it.
   - Likewise `Crab 05h31m31.4s +21d58m54s 1950.00` with no header.

4. **Magnitudes in the B and L bands are taken for the position.**

       name,ra_obj,dec_obj,B,V,K,L
       M31,10.6847,41.2690,4.4,3.4,1.0,0.9

   - Right: held for its unknown titles, as it is without the column `L`. Or read at 10.6847, 41.2690.
   - Got: M31 at `17:31:00.882 -25:49:40.19`. The only sign is that the report calls it galactic.

5. **A right ascension with an exponent joins the name.** This is rare, but it's how Python prints
   0.00005.

       name ra dec g r
       A 5e-05 12.5123 18.5123 17.2

   - Right: held, since NOTES.md says that exponents are refused.
   - Got: `A 5e-05` at 12.5123, 18.5123.

### For the owner to decide
These follow README.md or NOTES.md, but can hurt a user. I saw each, and none is held.

- **A ` # ` in an unquoted cell cuts off the later cells, even the frame.** Under
  `name,ra,dec,note,frame`, the row `Crab,184.5575,-5.7843,visit # 2,galactic` is printed as J2000,
  unconverted. A `-` under a later `sign` is lost too. Under `ra,dec,name`, `Field # 3` and
  `Field # 4` are both `Field`, so `--once` drops one if they share a position. Spreadsheets don't
  quote such cells. Should a row be refused if a comment takes some of its header's columns?
- **`--j2000` overrides titles.** A table under `name,RA (B1950),Dec (B1950)` or `name,l,b` with a
  plain table below it is held, as the plain rows give no frame. `--j2000` releases it, but also
  leaves the first table unconverted. And `--b1950` converts the J2000 pair of a header that has both.
- **Only a row with no frame is doubted.** Under B1950 or galactic titles, rows below
  `# RA and Dec (J2000)` are still converted, as is a row that ends in `# J2000`. Under J2000 titles,
  `# the rest are B1950` and `B1950` under `epoch` are ignored.
- **Other words for a frame are taken as J2000:** `# frame: galactic`, `# galactic coords`,
  `# name lII bII`, `# equinox 1975`, `B1900` after the position, `galactic` under `system`, and 1950
  under `Equinox (yr)` or after a magnitude. But `266.4168 -29.0078 Galactic` is converted.
- **Other words for hours leave decimals in degrees:** `# coordinates in decimal hours and degrees`,
  or `hours` under `ra_unit`. And the one typo `32:10:00` puts a whole list of hours in degrees.
- **Without a header's columns, positions are guessed.** README.md's `X 150 2.2 18.5` and
  `KOI 72.01 28.68 50.24` are misread, and a second target on a line is lost. Under
  `# name dec_obj ra_obj`, the two angles are swapped.
- **Some targets vanish:** `GRB RA Dec to follow`, `Star B RA Dec later`, and a row such as
  `#1,83.6331,22.0145`, whose name begins with `#`.
- **`--once` keeps some rows that the ticket would leave out.** `M31,10.6847,41.2690` and
  `M31,10.68471,41.26901` both stay, which is the open question in NOTES.md. So do
  `83.6331 22.0145 Crab g` and `83.6331 22.0145 Crab r` under `RA Dec Name Filter`, since the filter
  joins the name.
- **A file that's cut short in its last declination is read as it stands,** as in `B,10.5,2`.
