# Reviews

## 2027-01-07, at 7fa3db1
One bug, of speed. No wrong answer or panic was seen.

### Bug: a huge marker in just a few rows makes `suggest_ladder` and `core_radii` take minutes
**Input.** `Scene.clumps.sample(200_000, 128, is_uneven: true)` from bench/scenes.stet, which is the
first table in README.md's times. Put -3.4e38 in the first column of rows 0, 1000, 2000 and so on,
in fewer rows than `min_points`. Then call `suggest_ladder(min_points)` or `core_radii(min_points)`.

**The right answer** is a second or two, as with no marker. README.md says that "a marker in just one
column, or in whole rows, costs little", and NOTES.md only excuses markers that are scattered over
many columns.

**What it did,** on four cores. One more marked row makes the same call fast again.

| `min_points` | Marked rows | `suggest_ladder` | `core_radii` |
|-:|-:|-:|-:|
| 200 | 199 | **156 s** | **180 s** |
| 200 | 200 | 2.3 s | 2.1 s |
| 100 | 0 | 1.5 s | 1.4 s |
| 100 | 99 | **80 s** | **85 s** |
| 100 | 100 | 1.5 s | 1.6 s |
| 10 | 0 | 0.8 s | 0.9 s |
| 10 | 9 | **7.7 s** | **7.3 s** |
| 10 | 9, in every column | **9.6 s** | **9.1 s** |

At 1,000,000 points in 64 dimensions with `min_points` 10, nine marked cells take both calls from 8 s
to 40 s. The markers 1e20 and -1.8e308 do the same, and -999999 at most doubled the time.
`suggest_radius` and `cluster` stay fast. test/blanks.sh passes, and marks 40% of the rows or more.

### For the owner to decide
README.md or NOTES.md names each of these, so they aren't counted as bugs.
- **Rounding up for rule 9 can nearly double the radius, and merge groups with no warning.** For 0,
  1.1, 3, 4.1 with `min_points` 2, the suggestion is 1.1 and gives two groups. To 1 digit it's 2, and
  gives one. The ticket's "nearest" is 1, at which all four are strays. For 0 and 1.74e308, two digits
  give infinity. This is the first open question in NOTES.md.
- **Sparse rows that are scaled to length 1, as word weights often are, hit the slow fractional ties.**
  Take 4,000 rows of 2,000 columns, each with three random readings, and `min_points` 20. Unscaled,
  `suggest_radius` and `cluster` at that radius take 0.1 s each. Scaled, they take 29 s and 15 s. A
  user may not see that README.md's warning about ties covers such a table.
- **Extreme values are slow even in small tables.** 5,000 points in 33 dimensions, which grow steadily
  from 1 to 1e207, take 53 s for `suggest_radius(130)`.
- **One true group can lose most of its points over a ladder.** 5,000 normal points in two dimensions,
  with `min_points` 10, `min_size` 50 and the suggested ladder, gave groups of 2,095 and 88, and 2,817
  strays. README.md warns of pieces, but not of so many strays.

### What was tried
- Every call of the optimized build was compared with a separate exact version, on 1,525 generated
  tables of up to 5,000 points and 300 dimensions. All matched, but for the one that reaches 1e207,
  which didn't finish in nine minutes. They had clumps, lattices, curves, spheres, heavy tails, copies,
  markers, -0, large offsets and scales from 5e-324 to 1e307. Radii were on and just below a core
  radius, `min_points` went from 1 to the table's size, ladders had up to 54 radii, and rounding was to
  1 to 16 digits. Of a suggested ladder, only the ends and the length were compared.
- The largest and smallest Ints as IDs, and extreme `min_points`, `min_size` and digits.
- Times on 26 kinds of table, up to a million points or 140,000 dimensions, such as timestamps, one-hot
  columns, probabilities and near copies. Then `min_points` up to 20,000, and four markers in a column
  or in whole rows, from a few rows to 60% of them. Rounding took about as long as not rounding.
