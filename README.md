# dbscan
This Stet package finds the groups in a table of measurements, where each row is a point. It uses
DBSCAN, which joins crowded points that lie within a radius of one another. So a group can have any
shape, you needn't say how many there are, and a point that fits nowhere is left as a stray. The
package is built for large tables with many columns. It can suggest the radius, or give each group a
radius of its own.

## Getting started
Make a program and add the package to it, where DIR is this folder:

    stet new groups tool empty
    cd groups
    stet add DIR local/dbscan

Put this in src/main.stet, and run it with `stet run`:

```stet
import local/dbscan

fn main() {
  // Each point has an ID, and two coordinates in a row.
  ids: List<Int> = [1, 2, 3, 4, 5, 6, 7]
  coordinates: List<F64> = [0, 0, 0, 1, 1, 0, 9, 9, 9, 8, 8, 9, 40, -40]
  points = dbscan.Points(ids, coordinates, 2)

  radius = points.suggest_radius(3)
  found = points.cluster(radius, 3)
  Console.print("{found.groups} {found.strays}")  // [[1, 2, 3], [4, 5, 6]] [7]
}
```

The 3 is `min_points`, which says how crowded a group has to be. For a large table, use `stet build`
and run tmp/main, since `stet run` doesn't optimize.

This folder also has a demo, which finds two spirals in 32 dimensions and draws them:

    stet build demo/main.stet -o tmp/demo && tmp/demo

## What the answers mean
A point's *neighbors* are the points within the radius, including itself, its copies and any point
that's exactly one radius away. A *core* point has at least `min_points`, and core points that are
neighbors share a group. An *edge* point has fewer, but one of them is core. It joins its nearest core
point's group, and of core points that are equally near, the one with the lowest ID wins. The rest are
*strays*. Distances are Euclidean, so put your measurements on comparable scales first.

Distances are compared exactly, and each coordinate and radius means exactly the F64 that you give. So
(0.3, 0.4) is a hair more than 0.5 from (0, 0), and `3.0.sqrt()`, which is a little less than √3,
doesn't reach across a unit cube.

A point's *core radius* is the least radius at which it's core. That's zero if it shares its place
with enough copies to make `min_points`, as rounded readings, flags and blank rows often do.

| Call | What it does |
|-|-|
| `Points(ids, coordinates, dimensions)` | It prepares the points for any number of the calls below. |
| `cluster(radius, min_points)` | It returns each group's IDs, the strays' IDs, and a label for each point with its role, group and neighbor count. |
| `suggest_radius(min_points)` | It returns the largest core radius that's still typical, leaving out those that are zero. More than half of all the points are core at it. It's zero if no core radius remains, as when `min_points` is 1. |
| `suggest_rounded_radius(min_points, digits)` | It rounds that radius to so many significant digits. |
| `cluster_ladder(ladder, min_points, min_size)` | It clusters as `cluster` does, but gives each group its own radius from the ladder, and lists those in `radii`. |
| `suggest_ladder(min_points)` | It returns up to 20 rising radii that span nearly all of the core radii. |
| `core_radii(min_points)` | It returns each point's core radius, so that you can choose a radius yourself. |
| `neighbor_counts(radius)` | It returns how many neighbors each point has. |

Groups are numbered in the order of their lowest IDs, and each list of IDs is in rising order.
[NOTES.md](NOTES.md) has the finer rules, such as what "typical" means.

A call fails with a `Problem` if its input has no meaning:
- `Points` fails if there are no dimensions, the sizes don't fit, a coordinate isn't finite or an ID
  is repeated.
- Any call fails for a radius that's negative or NaN, or for `min_points` below 1.
- The four calls that work out radii fail if there are fewer than `min_points` points.
- `suggest_ladder` fails if every core radius is zero or infinite, as when `min_points` is 1.
- `cluster_ladder` fails for an empty ladder, a radius that isn't finite and above zero, or `min_size`
  below 1.

If `suggest_rounded_radius` finds no `Problem`, it fails with `BadDigits` for fewer than 1 digit.

## A radius that's short enough to write down
Say how many significant digits you want. The answer is the very number that you'd get by typing that
decimal, so the radius that you write down is the one that you cluster at.

```stet
import local/dbscan

fn main() {
  points = dbscan.Points([1, 2, 3, 4, 5], [0, 1, 3, 6, 10.4375], 1)
  Console.print("{points.suggest_radius(2)}")  // 4.4375

  radius = points.suggest_rounded_radius(2, 3)  // min_points is 2, and there are 3 digits.
  Console.print("{radius} {points.cluster(radius, 2).groups}")  // 4.44 [[1, 2, 3, 4, 5]]
}
```

The suggestion's exact value goes to the nearest such decimal, and a half rounds up. **But if the
nearest would leave no more than half of the points core, it's rounded up instead,** even if that
merges groups or gives infinity. For the points 0 and 2.4 with `min_points` 2, one digit gives 3,
since at 2 both would be strays. Rounding down can change the groups too: above, two digits give 4.4,
at which point 5 is a stray.

Zero and infinity stay as they are, a decimal that's too large for an F64 gives infinity, and 17
digits or more give the unrounded suggestion.

## Tight and loose groups in one table
One radius can't serve groups of different density. A *ladder*, which is a list of radii in any order,
can:

```stet
import local/dbscan

fn main() {
  places: List<F64> = [0, 1, 2, 5, 6, 7, 100, 110, 120, 130, 500]
  points = dbscan.Points([1, 2, 3, 4, 5, 6, 7, 8, 9, 10, 11], places, 1)

  ladder = points.suggest_ladder(2)
  found = points.cluster_ladder(ladder, 2, 3)  // min_points is 2, and min_size is 3.
  Console.print("{found.groups} {found.strays}")  // [[1, 2, 3], [4, 5, 6], [7, 8, 9, 10]] [11]
  Console.print("{found.radii.map(radius => radius.round())}")  // [2, 2, 32]
}
```

Each group with at least `min_size` core points is followed up the ladder. Where groups merge, the
package keeps either them or their union, by a score that favors more core points at smaller radii.
A member's role and neighbor count are those at its group's radius. A point in no chosen group is a
stray, however many neighbors it has, and its count is for the smallest radius.

**Choose `min_size`** somewhat below the size of the smallest group that you care about, since only
its core points count, and well above `min_points`. Five times `min_points` is a fair start. If chance
knots in a clump come back as groups, raise it. If small groups are lost or swallowed, lower it.

A few far outliers don't stretch the suggested ladder, because any very wide jump between the core
radii is *cut* out of it. With 1e38 in place of the 500 above, 16 radii are below 20, and the groups
are the same. The suggested ladder isn't rounded.

## Limits
**These tables may get groups that you didn't want.**
- The suggested radius suits groups of similar density. It assumes that fewer than half of the points
  whose core radii aren't zero are strays. For 0, 0, 0 and 7 with `min_points` 3, only the 7 is such a
  point, so the suggestion is 7 and all four are one group. If your groups are nothing but exact
  copies, cluster at a radius of zero.
- Over a ladder, a table's one true group may come back in pieces, and can lose most of its points as
  strays. That's because a group that's alone at the top gives way to any that merged into it. Of 5,000
  normal points in two dimensions, 2,282 to 4,514 were strays on eight draws, with `min_points` 10 and
  `min_size` 50. Cluster such a table at one radius.
- Outliers of every size leave no jump to cut, so they can spread the suggested ladder too thin, and
  then groups are lost or merged. Leave such rows out, or give a ladder of your own.
- A reading can't be missing. NaN is refused, and a *marker* that stands for a missing reading, such as
  -3.4e38, is taken as a real coordinate. So is rounding noise in place of a zero.

**These tables get exact answers, but more slowly.**
- In a featureless cloud every pair has to be compared, so the time grows with the square of the
  number of points.
- The time for `cluster` also grows with the square of the number of copies of one row. It takes about
  0.6 s for 200,000 copies, and 13 s for a million. Rows that a marker fills are copies, so that goes
  for a marker in nearly all of the rows too.
- A huge marker is slow if it's scattered over many columns. With -3.4e38 in one cell in a thousand,
  the first table under [Speed](#speed) takes twice as long for `suggest_radius`, and four times as
  long for `core_radii`. With 12,000 points in 64 dimensions, it's 6 and 15 times. So fill in such
  cells first.
- On a small table with a large `min_points`, a few marked rows can make the core radii several times
  slower. For 16,000 × 64 with `min_points` 200, 199 such rows take them from 0.05 s to between 0.2
  and 0.4 s.
- Distances beyond about 1e150 or below 1e-150 are slow, and so are those that grow steadily over
  dozens of powers of ten in one table. Near 1e-160, 4,000 points take up to 30 s. The package neither
  rescales nor refuses them, so rescale them first.
- Fractional points are slow if thousands of them tie as a point's nearest, without being copies.
  Sparse rows that are scaled to length 1 are such a case. For 4,000 rows of 2,000 columns, with three
  readings in each and `min_points` 20, the suggestion takes about 28 s, against 0.14 s unscaled.
  Readings that are rounded to tenths tie in a milder way, and take about twice as long for
  `suggest_radius` as the same table in whole numbers.

**There's one limit on size.** Clustering holds fewer than 2^32 points, in fewer than 2^32 - 1
dimensions, and panics beyond that.

## Speed
Near points are gathered into tiles of 64, and strays into tiles of their own. A tile keeps its
points as 16-bit offsets from its center, or as bytes if they're whole and close together. Most
pairs of tiles are ruled out whole, and the rest are compared with vector instructions on every
core. Only a pair that's too close to call is measured again, in F64 and then exactly.

These times are for four shared cores with AVX-512, and varied by up to 40% from run to run. With
only AVX2, comparing tiles takes twice as long. The clumps are of uneven size, one point in twenty
is a stray, and `min_points` is 10. Peak memory includes the coordinates, which `Points` takes and
keeps.

| Scene | Points | Dimensions | `Points` | `suggest_radius` | `cluster` | Peak memory |
|-|-:|-:|-:|-:|-:|-:|
| Winding clumps | 200,000 | 128 | 43 ms | 95 ms | 52 ms | 305 MB |
| The same, in whole numbers | 200,000 | 128 | 45 ms | 74 ms | 35 ms | 280 MB |
| Winding clumps | 50,000 | 768 | 37 ms | 47 ms | 24 ms | 405 MB |
| Winding clumps, with -999999 in 15% of one column | 50,000 | 64 | 7 ms | 8 ms | 4 ms | 49 MB |
| Winding clumps | 1,000,000 | 64 | 0.3 s | 1.4 s | 0.9 s | 900 MB |
| Clumps about as wide as they're long | 100,000 | 128 | 27 ms | 0.25 s | 0.16 s | 165 MB |
| Two clumps, millions of radii apart | 100,000 | 64 | 21 ms | 0.11 s | 63 ms | 98 MB |
| One featureless cloud | 100,000 | 64 | 19 ms | 2 s | 1.6 s | 117 MB |

Time grows with the number of pairs that can't be ruled out. `core_radii` takes longer than
`suggest_radius`, since it has to find the strays' far neighbors too. If a sample shows repeated
rows, `suggest_radius` sets them aside first, and only searches for the points that remain.
`suggest_rounded_radius` takes about as long as `suggest_radius`.

`suggest_ladder` takes about as long as `core_radii`, and `cluster_ladder` about as long as `cluster`
at each radius in turn. Most of that can go to the few radii at which clumps merge: over its
suggested ladder, the first table above takes 20 s. It keeps 8 bytes a point for each of the highest
32 radii, or for as many as there are dimensions if that's more. On a longer ladder it clusters again
at each lower radius that gives a group, which took 1.5 times as long with groups at 180 of 200
radii. Scores that tie take about a microsecond each, which only shows if there's a tie for every few
points.

A marker in one or two columns, or in whole rows, costs little. So does rounding noise in place of
zeros, however small it is. Both have exceptions under [Limits](#limits). With either, `Points` may
take two or three times as long, since it gathers some points into tiles again.

Memory grows with the input. Where points have very many neighbors, `cluster` also keeps up to one
bit for each pair of tiles. At a million points that's 15 MB if the tiles are full, as they nearly
are for most tables, and 250 MB at worst. To time the first four rows, or one scene:

    stet build bench/main.stet -o tmp/bench && tmp/bench
    tmp/bench thick 100000 128

## What's proved, and what's tested
The proofs are about calls that return. That a call doesn't panic is only tested. So are all times,
the total memory, and **the values of core radii, suggested radii and suggested ladders.**

**Proved for every input:**
- `Points` refuses its input exactly when there are no dimensions, the sizes don't fit, a coordinate
  isn't finite or an ID is repeated. The `Problem` is one that the input has, and any ID in it is
  at fault.
- The other calls refuse all that this page says they do, with a reason that's true, and nothing
  else. There's one gap: it's only tested that `suggest_ladder` gives `no_core_radius` exactly when
  every core radius is zero or infinite.
- A suggested ladder has from 1 to 20 radii, which are finite, above zero and rising. None lies
  strictly inside a cut between the core radii that it's made from. Finding those is only tested.
- Over any ladder, each group has a radius, which is one of the ladder's.
- A stray is in no group, and every other point is in exactly one, which its label names. No group
  is empty, and each list of IDs is in rising order and has only IDs that were given. Groups are
  numbered in the order of their lowest IDs. All of that holds over a ladder too.
- The vector instructions' dot products of the stored offsets are exact, even if a sum overflows on
  the way.
- The lists of neighbors that are kept grow only in step with the input. There's at most one tile for
  each 16 points, rounding up, and a tile keeps at most 8 × dimensions + 323 eight-byte words for
  clustering, and 512 points for core radii. That leaves out working memory and the bits for pairs of
  tiles. So it's only tested that the whole distance table is never stored.

**Proved, supposing that distances are judged rightly:**
- At one radius, each neighbor count and role is what exact arithmetic gives, with or without
  fractions. Two core points share a group exactly when a chain of core neighbors joins them. An edge
  point is in its nearest core point's group, and the lower ID wins a tie.
- Over a ladder, each group's core points are exactly those of one ordinary group at its radius. A
  member's count, and whether it's core, are exact at that radius, and a stray's count at the
  smallest. Which groups are chosen, at which radii and with which edge points, is only tested.

The rules are written out in engine/rules.stet, and the supposition is `is_exact` in
engine/probe.stet. It says that comparing two tiles finds exactly their neighbors, that no tile with
a neighbor is ruled out, and that two distances are put in the right order. **It's only tested,** so
a slip in that code could make a count wrong and leave every proof standing. That code has the error
margins for floats, of which only a few single roundings are proved to go the safe way.

**Checked on every call,** with a panic if it fails: each point is in exactly one tile, each tile is
counted once, and a 16-bit offset's squared length fits in 32 bits. Over a ladder, each chosen group
has a core point, and no core point is in two. The proofs above rest on these.
Indexes and ordinary sums that the compiler can't prove safe are checked too.

**Only tested, rule by rule:**
- **Distances are judged rightly,** as the proofs suppose. Comparisons of distances match big integers,
  from the smallest F64s to the largest, and from rows with a huge marker. Comparisons of tiles match
  measuring each pair, with radii that are right on a distance, on inputs that round as badly as they
  can, and on 1,000 tables of wildly mixed scales. No offset overflows as it's rounded to 16 bits.
- **Counts, roles and groups match a plain version,** at one radius (tests/plain.stet) and over a ladder
  (tests/plain_ladder.stet). The generated points have copies, ties, outliers, contested edge points and
  squares too large for an F64. The optimized build is compared on up to 3,000 points, and spot-checked
  on up to 100,000.
- **Shuffling the points or the ladder changes nothing,** in any label, group, core radius or
  suggestion. That's also tried at sizes where the suggestion works from samples.
- **A point becomes core exactly at its core radius.**
- **The suggested radius is the one that the plain rule gives,** and so is a rounded one
  (tests/plain_rounding.stet). More than half of all the points are core at either, and neither is zero
  unless every core radius is. A rounded one prints with no more digits than were asked for, and reads
  back the same.
- **A suggested ladder has the right ends and spacing,** from the smallest F64s to the largest, with and
  without cuts. On five tables of six tight clumps and four loose ones, it finds all ten.
- **A refusal names the first point at fault,** if there are several.
- **The whole distance table is never stored.** For 40,000 points with thousands of neighbors or ties
  each, the peak memory on two cores is under 1,000 bytes a point, where one bit for each pair would
  take 2,500. A ladder of 4,000 radii adds at most 1,500 bytes a point.
- **Markers and noise cost little.** On 144 drawn tables, the calls together take at most four times as
  long as on an ordinary table beside each, and on five large tables so does each call that's timed.
  With about half of its rows marked, a table is at most four times as slow as a featureless cloud.
- **Rounding, ladders and copies add little time.** On the tables that are timed, a rounded suggestion
  takes at most 1.5 times as long as an unrounded one, and a ladder at most 1.5 times as long as each
  of its radii in turn. The suggestion for a table that's mostly copies takes at most 3.5 times as long
  as for one with none.

To check the proofs and run all of the tests:

    stet prove --thorough
    stet test --thorough --scripts
