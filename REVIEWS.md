# Reviews

## 2027-01-07, at 7fa3db1
One bug, of speed. No wrong answer or panic was seen.

### Bug: a huge marker in just a few rows makes `suggest_ladder` and `core_radii` take minutes
**Input.** `Scene.clumps.sample(200_000, 128, is_uneven: true)` from bench/scenes.stet, which is the
first table in README.md's times. Put -3.4e38 in the first column of rows 0, 1000, 2000 and so on,
in fewer rows than `min_points`. Then call `suggest_ladder(min_points)` or `core_radii(min_points)`.

**The right answer** is a second or two, as with no marker. README.md says that "a marker in just one
column, or in whole rows, costs little", and NOTES.md only excuses markers that are scattered over
many columns.

**What it did,** on four cores. One more marked row makes the same call fast again.

| `min_points` | Marked rows | `suggest_ladder` | `core_radii` |
|-:|-:|-:|-:|
| 200 | 199 | **156 s** | **180 s** |
| 200 | 200 | 2.3 s | 2.1 s |
| 100 | 0 | 1.5 s | 1.4 s |
| 100 | 99 | **80 s** | **85 s** |
| 100 | 100 | 1.5 s | 1.6 s |
| 10 | 0 | 0.8 s | 0.9 s |
| 10 | 9 | **7.7 s** | **7.3 s** |
| 10 | 9, in every column | **9.6 s** | **9.1 s** |

At 1,000,000 points in 64 dimensions with `min_points` 10, nine marked cells take both calls from 8 s
to 40 s. The markers 1e20 and -1.8e308 do the same, and -999999 at most doubled the time.
`suggest_radius` and `cluster` stay fast. test/blanks.sh passes, and marks 40% of the rows or more.

### For the owner to decide
README.md or NOTES.md names each of these, so they aren't counted as bugs.
- **Rounding up for rule 9 can nearly double the radius, and merge groups with no warning.** For 0,
  1.1, 3, 4.1 with `min_points` 2, the suggestion is 1.1 and gives two groups. To 1 digit it's 2, and
  gives one. The ticket's "nearest" is 1, at which all four are strays. For 0 and 1.74e308, two digits
  give infinity. This is the first open question in NOTES.md.
- **Sparse rows that are scaled to length 1, as word weights often are, hit the slow fractional ties.**
  Take 4,000 rows of 2,000 columns, each with three random readings, and `min_points` 20. Unscaled,
  `suggest_radius` and `cluster` at that radius take 0.1 s each. Scaled, they take 29 s and 15 s. A
  user may not see that README.md's warning about ties covers such a table.
- **Extreme values are slow even in small tables.** 5,000 points in 33 dimensions, which grow steadily
  from 1 to 1e207, take 53 s for `suggest_radius(130)`.
- **One true group can lose most of its points over a ladder.** 5,000 normal points in two dimensions,
  with `min_points` 10, `min_size` 50 and the suggested ladder, gave groups of 2,095 and 88, and 2,817
  strays. README.md warns of pieces, but not of so many strays.

### What was tried
- Every call of the optimized build was compared with a separate exact version, on 1,525 generated
  tables of up to 5,000 points and 300 dimensions. All matched, but for the one that reaches 1e207,
  which didn't finish in nine minutes. They had clumps, lattices, curves, spheres, heavy tails, copies,
  markers, -0, large offsets and scales from 5e-324 to 1e307. Radii were on and just below a core
  radius, `min_points` went from 1 to the table's size, ladders had up to 54 radii, and rounding was to
  1 to 16 digits. Of a suggested ladder, only the ends and the length were compared.
- The largest and smallest Ints as IDs, and extreme `min_points`, `min_size` and digits.
- Times on 26 kinds of table, up to a million points or 140,000 dimensions, such as timestamps, one-hot
  columns, probabilities and near copies. Then `min_points` up to 20,000, and four markers in a column
  or in whole rows, from a few rows to 60% of them. Rounding took about as long as not rounding.

## 2027-01-07, at 5d22729
Two more bugs, both of speed. No wrong answer or panic was seen. The code is as it was for the review
above, so that one's bug is still open. Below, a table of N × D is
`Scene.clumps.sample(N, D, is_uneven: true)`, rows and columns count from 0, `min_points` is 10, and
`cluster` is at the suggested radius. Times are on four cores.

### Bug: whole rows of a huge marker take minutes, depending on where they fall
**Input.** Take 262,144 × 64 as a picture of 512 × 512 pixels, in which row i is at x = i % 512 and
y = i / 512. Wherever |x - 256| + |y - 256| > 256, fill the row with -3.4e38. That's a tilted scene
with a "no data" border, as satellite pictures have. A marked row at a regular step does it too, as
when recordings of equal length each begin with a blank row.

**The right answer** is a second or two at most, as with a smaller marker or with the marked rows
moved by one. README.md says that "a marker in just one column, or in whole rows, costs little".

**What it did.** This isn't the bug above: far more than `min_points` rows are marked, and it slows
`suggest_radius` and `cluster`. Tables that differ only in the marker got the same answers.

| Table | Marked rows | Marker | `suggest_radius` | `cluster` |
|-|-|-:|-:|-:|
| 262,144 × 64 | The border | -3.4e38 | **233 s** | **62 s** |
| | The border | -9999 | 0.06 s | 0.15 s |
| 1,048,576 × 32 | 0, 1024, 2048 and so on | -3.4e38 | **144 s** | **157 s** |
| | 1, 1025, 2049 and so on | -3.4e38 | 0.8 s | 0.6 s |
| | 0, 1024, 2048 and so on | -999999 | 0.8 s | 0.6 s |
| 64,000 × 128 | 1000, 2000 and so on, 63 in all | -3.4e38 | **61 s** | **19 s** |
| | 1001, 2001 and so on | -3.4e38 | 0.03 s | 0.01 s |

On README.md's first table, 200,000 × 128, with just the 63 rows 3125, 6250 and so on marked,
`suggest_radius` hadn't finished after 400 s. It takes 0.1 s with none marked.

### Bug: a marker in just two columns is hundreds of times slower if they're 32 apart
**Input.** In 200,000 × 128, put -999999 in column 3 of rows 0, 5, 10 and so on, and in column 35 of
rows 0, 7, 14 and so on.

**The right answer** is under a second for each call, as when the second column is 34. The order of
the columns makes no difference to a distance, and README.md and NOTES.md only excuse huge markers that
are scattered over many columns.

**What it did.**

| Marked columns | `suggest_radius` | `cluster` | `core_radii` |
|-|-:|-:|-:|
| 3 and 35 | **43 s** | **5.6 s** | **50 s** |
| 3 and 34 | 0.08 s | 0.05 s | 0.5 s |

With -3.4e38 in a random 0.2% of each of the two columns, `suggest_radius` takes 10 s for columns 3
and 35, and 0.1 s for 3 and 7.

### For the owner to decide
README.md or NOTES.md allows each of these, so they aren't counted as bugs.
- **Far outliers in 2% of the rows can make the suggested ladder merge every group, with no warning.**
  20,000 × 128 gives its 20 clumps over its suggested ladder, with `min_size` 50. Put -3.4e38 in each
  row i with i % 50 = 1, at column i / 50 % 128. The ladder then runs from 43 to 6.8e38, so each radius
  is 90 times the one before, and all 19,600 other points come back as one group. With -999999 there
  are still 20. README.md warns that such markers are slow, but not that they spoil the ladder.
- **Rounding noise in place of zeros is slow.** In 200,000 × 128, make three rows in five zero, but for
  normal noise of size 1e-17 in two columns, as a subtraction can leave. `suggest_radius` takes 125 s
  and `cluster` 12 s. With noise of 1e-12 they take 0.6 s and 0.1 s. A user may not see that the
  warning about "dozens of powers of ten" covers such a table.

### What was tried
- The package was added to a new program by `stet add`, and called from there. The demo runs.
- `suggest_radius`, `core_radii` and `cluster` at two radii were compared with a separate exact version
  on 914 generated tables, of up to 4,480 points and 96 dimensions. Each ran with AVX-512 on four cores,
  and without it on one and on three. All matched. They had sorted rows, markers and odd scales at
  regular steps, markers in two columns, noise near zero, copies that differ by one bit, and whole
  clumps beside fractional ones. Ladders and rounding weren't compared again.
- A JavaScript build gave the native answers on one table of 5,000 points, with a ladder and rounding.
- Times on about 60 tables. Markers in over 90% of the rows at random or in one block, log-normal
  columns, one huge column, lattices and up to five million points in one to three dimensions all took
  seconds at most. `cluster` takes 5 to 10 s on a million rows of flags that are 85% copies of one.
