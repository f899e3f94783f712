# dbscan
Density clustering (DBSCAN) for points with many measurements. It finds groups of any shape, leaves
strays unassigned, and suggests a radius, or gives each group its own. Add it with
`stet add DIR local/dbscan`, where DIR is this folder.

```stet
import local/dbscan

fn main() {
  // Each point has an ID, and two coordinates in a row.
  ids: List<Int> = [1, 2, 3, 4, 5, 6, 7]
  coordinates: List<F64> = [0, 0, 0, 1, 1, 0, 9, 9, 9, 8, 8, 9, 40, -40]
  points = dbscan.Points(ids, coordinates, 2)

  radius = points.suggest_radius(3)
  found = points.cluster(radius, 3)
  Console.print("{found.groups} {found.strays}")  // [[1, 2, 3], [4, 5, 6]] [7]
}
```

| Call | What it returns |
|-|-|
| `Points(ids, coordinates, dimensions)` | The points, ready for any number of the calls below |
| `cluster(radius, min_points)` | The IDs in each group, the strays' IDs, and a label for each point with its role, group and neighbor count |
| `suggest_radius(min_points)` | The largest of the core radii that's still typical, leaving out those that are zero. More than half of all the points are core at it |
| `suggest_rounded_radius(min_points, digits)` | That radius, rounded to so many significant digits. More than half of all the points are still core at it |
| `cluster_ladder(ladder, min_points, min_size)` | The same as `cluster`, but each group has its own radius from the ladder, which is in `radii` |
| `suggest_ladder(min_points)` | Up to 20 rising radii that span nearly all of the core radii, and step over any wide jump between them |
| `core_radii(min_points)` | The least radius at which each point is core, for choosing one yourself |
| `neighbor_counts(radius)` | How many neighbors each point has |

A point's *neighbors* are the points within the radius, including itself, its copies and any point
that's exactly one radius away. A *core* point has at least `min_points`, and core points that are
neighbors share a group. An *edge* point has fewer, but one of them is core. It joins its nearest core
point's group, and of core points that are equally near, the one with the lowest ID wins. The rest are
*strays*. Distances are Euclidean, so put your measurements on comparable scales first.

Each coordinate and radius means exactly the F64 that you give. So (0.3, 0.4) is a hair more than 0.5
from (0, 0), and `3.0.sqrt()`, which is a little less than √3, doesn't reach across a unit cube.

A point's core radius is zero if it shares its place with enough copies to make `min_points`, as
rounded readings, flags and blank rows often do. The suggestion leaves those points out, so it's zero
only if that leaves none, as when `min_points` is 1. It suits groups of similar density, and **assumes
that fewer than half of the points that remain are strays.** For 0, 0, 0 and 7 with `min_points` 3,
only the 7 remains, so the suggestion is 7 and all four are one group. If your groups are nothing but
exact copies, cluster at a radius of zero.

Distances are compared exactly, for any finite F64s. A call fails with a `Problem` for sizes that
don't fit, a repeated ID, a coordinate that isn't finite, a negative or NaN radius, or `min_points`
below 1. The four calls that work out radii also fail if there are fewer than `min_points` points.

The demo finds two spirals in 32 dimensions, and draws them:

    stet build demo/main.stet -o tmp/demo && tmp/demo

## A radius that's short enough to write down
Say how many significant digits you want. The answer is the very number that you'd get by typing that
decimal, so the radius that you write down is the one that you cluster at.

```stet
import local/dbscan

fn main() {
  points = dbscan.Points([1, 2, 3, 4, 5], [0, 1, 3, 6, 10.4375], 1)
  Console.print("{points.suggest_radius(2)}")  // 4.4375

  radius = points.suggest_rounded_radius(2, 3)  // min_points is 2, and there are 3 digits.
  Console.print("{radius} {points.cluster(radius, 2).groups}")  // 4.44 [[1, 2, 3, 4, 5]]
}
```

The suggestion's exact value goes to the nearest such decimal, and a half rounds up. **But if the
nearest would leave no more than half of the points core, it's rounded up instead,** even if that
merges groups or gives infinity. For the points 0 and 2.4 with `min_points` 2, one digit gives 3,
since at 2 both would be strays. Rounding down can change the groups too: above, two digits give 4.4,
at which point 5 is a stray.

Zero and infinity stay as they are, a decimal that's too large for an F64 gives infinity, and 17
digits or more give the unrounded suggestion. The call fails as `suggest_radius` does, and after that
with `BadDigits` for fewer than 1 digit. The suggested ladder isn't rounded.

## Tight and loose groups in one table
One radius can't serve groups of different density. A *ladder* of radii can:

```stet
import local/dbscan

fn main() {
  places: List<F64> = [0, 1, 2, 5, 6, 7, 100, 110, 120, 130, 500]
  points = dbscan.Points([1, 2, 3, 4, 5, 6, 7, 8, 9, 10, 11], places, 1)

  ladder = points.suggest_ladder(2)
  found = points.cluster_ladder(ladder, 2, 3)  // min_points is 2, and min_size is 3.
  Console.print("{found.groups} {found.strays}")  // [[1, 2, 3], [4, 5, 6], [7, 8, 9, 10]] [11]
  Console.print("{found.radii.map(radius => radius.round())}")  // [2, 2, 32]
}
```

Each group with at least `min_size` core points is followed up the ladder, and scores its core points
divided by the radius at each. Where groups merge, their union replaces them unless they score more
in all, or it's the only group left at the top. A group that's chosen is given at the middle one of
its radii, and its members' roles and counts are for that radius. Points in no chosen group are
strays, however many neighbors they have, and their counts are for the smallest radius. NOTES.md has
the exact rules.

**Choose `min_size`** somewhat below the size of the smallest group that you care about, since only
its core points count, and well above `min_points`. Five times `min_points` is a fair start. If chance
knots in a clump come back as groups, raise it. If small groups are lost or swallowed, lower it.

**A few far outliers don't stretch the suggested ladder.** It runs from the lowest core radius to
twice the highest, leaving out a hundredth of them at each end. Wherever one is more than 1,000 times
the one before, the stretch between twice the lower and the higher is *cut* out, and the 20 radii are
spaced by one multiple over what's left. So with 1e38 in place of the 500 above, 16 radii are below 20,
and the groups are the same. **But outliers of every size, which leave no such jump, can still spread
the ladder too thin,** and then groups are lost or merged. Leave such rows out, or give a ladder of
your own.

**A table with just one true group may come back in pieces,** since a group that's alone at the top
gives way to any that merged into it. Such a table is better clustered at one radius.

`cluster_ladder` fails for an empty ladder, a radius that isn't finite and above zero, or
`min_points` or `min_size` below 1. `suggest_ladder` also fails if every core radius is zero or
infinite, as when `min_points` is 1.

## Speed
Near points are gathered into tiles of 64, and strays into tiles of their own. A tile keeps its
points as 16-bit offsets from its center, or as bytes if they're whole and close together. Most
pairs of tiles are ruled out whole, and the rest are compared with vector instructions on every
core. Only a pair that's too close to call is measured again, in F64 and then exactly.

These times are for four shared cores with AVX-512, and varied by up to 40% from run to run. With
only AVX2, comparing tiles takes twice as long. The clumps are of uneven size, one point in twenty
is a stray, and `min_points` is 10. Peak memory includes the coordinates, which `Points` takes and
keeps.

| Scene | Points | Dimensions | `Points` | `suggest_radius` | `cluster` | Peak memory |
|-|-:|-:|-:|-:|-:|-:|
| Winding clumps | 200,000 | 128 | 43 ms | 95 ms | 52 ms | 305 MB |
| The same, in whole numbers | 200,000 | 128 | 45 ms | 74 ms | 35 ms | 280 MB |
| Winding clumps | 50,000 | 768 | 37 ms | 47 ms | 24 ms | 405 MB |
| Winding clumps, with -999999 in 15% of one column | 50,000 | 64 | 7 ms | 8 ms | 4 ms | 49 MB |
| Winding clumps | 1,000,000 | 64 | 0.3 s | 1.4 s | 0.9 s | 900 MB |
| Clumps about as wide as they're long | 100,000 | 128 | 27 ms | 0.25 s | 0.16 s | 165 MB |
| Two clumps, millions of radii apart | 100,000 | 64 | 21 ms | 0.11 s | 63 ms | 98 MB |
| One featureless cloud | 100,000 | 64 | 19 ms | 2 s | 1.6 s | 117 MB |

Time grows with the number of pairs that can't be ruled out. In a featureless cloud that's all of
them, so it grows with the square of the number of points. `core_radii` takes longer than
`suggest_radius`, since it has to find the strays' far neighbors too. If a sample shows repeated
rows, `suggest_radius` sets them aside first, and only searches for the points that remain.
`suggest_rounded_radius` takes about as long as `suggest_radius`.

`suggest_ladder` takes about as long as `core_radii`, and `cluster_ladder` about as long as `cluster`
at each radius in turn. Most of that can go to the few radii at which clumps merge: over its
suggested ladder, the first table above takes 20 s. It keeps 8 bytes a point for each of the highest
32 radii, or for as many as there are dimensions if that's more. On a longer ladder it clusters again
at each lower radius that gives a group, which took 1.5 times as long with groups at 180 of 200
radii. Scores that tie take about a microsecond each, which only shows if there's a tie for every few
points.

**A marker for missing readings in one or two columns, or in whole rows, costs little,** wherever it
falls and however few rows have it. So does rounding noise in place of zeros. With either, `Points`
may take two or three times as long, since it gathers some points into tiles again. But rows that a
marker fills are copies, and `cluster` takes about 0.6 s for 200,000 copies of one row, and 13 s for a
million.

Some tables get exact answers, but more slowly, since many of their pairs are measured one at a time:
- **A huge marker for missing readings, scattered over many columns.** With -3.4e38 in one cell in a
  thousand, the first table above takes twice as long for `suggest_radius`, and four times as long
  for `core_radii`. With 12,000 points in 64 dimensions, it's 6 and 15 times. So fill in such cells
  first.
- **Distances beyond about 1e150, or below 1e-150,** or that grow steadily over dozens of powers of
  ten in one table. Near 1e-160, 4,000 points take up to 30 s. Rescale them first.
- **Thousands of fractional points that tie as a point's nearest,** without being copies. Readings
  that are rounded to tenths tie in a milder way, and take about twice as long for `suggest_radius`
  as the same table in whole numbers.

Clustering holds fewer than 2^32 points, in fewer than 2^32 - 1 dimensions, and panics beyond that.

Memory grows with the input. Where points have very many neighbors, `cluster` also keeps up to one
bit for each pair of tiles. At a million points that's 15 MB if the tiles are full, as they nearly
are for most tables, and 250 MB at worst. To time the first four rows, or one scene:

    stet build bench/main.stet -o tmp/bench && tmp/bench
    tmp/bench thick 100000 128

## What's proved, and what's tested
The proofs are about calls that return. That a call doesn't panic is only tested. So are all times,
the total memory, and **the values of core radii, suggested radii and suggested ladders.**

**Proved for every input:**
- `Points` refuses its input exactly when there are no dimensions, the sizes don't fit, a coordinate
  isn't finite or an ID is repeated. The `Problem` is one that the input has, and any ID in it is
  at fault.
- The other calls refuse all that this page says they do, with a reason that's true, and nothing
  else. There's one gap: it's only tested that `suggest_ladder` gives `no_core_radius` exactly when
  every core radius is zero or infinite.
- A suggested ladder has from 1 to 20 radii, which are finite, above zero and rising. None lies
  strictly inside a cut between the core radii that it's made from. Finding those is only tested.
- Over any ladder, each group has a radius, which is one of the ladder's.
- A stray is in no group, and every other point is in exactly one, which its label names. No group
  is empty, and each list of IDs is in rising order and has only IDs that were given. Groups are
  numbered in the order of their lowest IDs. All of that holds over a ladder too.
- The vector instructions' dot products of the stored offsets are exact, even if a sum overflows on
  the way.
- The lists of neighbors that are kept grow only in step with the input. There's at most one tile for
  each 16 points, rounding up, and a tile keeps at most 8 × dimensions + 323 eight-byte words for
  clustering, and 512 points for core radii. That leaves out working memory and the bits for pairs of
  tiles. So it's only tested that the whole distance table is never stored.

**Proved, supposing that distances are judged rightly:**
- At one radius, each neighbor count and role is what exact arithmetic gives, with or without
  fractions. Two core points share a group exactly when a chain of core neighbors joins them. An edge
  point is in its nearest core point's group, and the lower ID wins a tie.
- Over a ladder, each group's core points are exactly those of one ordinary group at its radius. A
  member's count, and whether it's core, are exact at that radius, and a stray's count at the
  smallest. Which groups are chosen, at which radii and with which edge points, is only tested.

The rules are written out in engine/rules.stet, and the supposition is `is_exact` in
engine/probe.stet. It says that comparing two tiles finds exactly their neighbors, that no tile with
a neighbor is ruled out, and that two distances are put in the right order. **It's only tested,** so
a slip in that code could make a count wrong and leave every proof standing. That code has the error
margins for floats, of which only a few single roundings are proved to go the safe way.

**Checked on every call,** with a panic if it fails: each point is in exactly one tile, each tile is
counted once, and a 16-bit offset's squared length fits in 32 bits. Over a ladder, each chosen group
has a core point, and no core point is in two. The proofs above rest on these.
Indexes and ordinary sums that the compiler can't prove safe are checked too.

**Only tested:**
- The supposition. Comparisons of distances match big integers, from the smallest F64s to the
  largest. Comparisons of tiles match measuring each pair, with radii that are right on a distance,
  on inputs that round as badly as they can, and on 1,000 tables of wildly mixed scales. Distances
  from a row with a huge marker match big integers too.
- No offset overflows as it's rounded to 16 bits.
- The whole package matches a plain integer version (tests/plain.stet), on generated whole-number
  points with copies, ties, outliers and squares too large for an F64. The optimized build is
  compared with it on 3,000 points, with and without fractions, and spot-checked on up to 100,000.
- A point becomes core exactly at its core radius, and the suggestion is what the plain rule makes
  of the radii that aren't zero. It's zero only if they all are, and more than half of all the points
  are core at it.
- A rounded suggestion matches a plain version (tests/plain_rounding.stet), whose rounding is compared
  from the smallest F64s to the largest, and on and beside halves. It prints with no more digits than
  were asked for and reads back the same, more than half of all the points are core at it, and
  shuffling doesn't change it. On six large tables it takes at most 1.5 times as long as the unrounded
  one (test/rounded.sh).
- Clustering over a ladder matches a plain version (tests/plain_ladder.stet), with tied scores and
  contested edge points. Shuffling the points or the ladder changes nothing, not even the suggested
  ladder, whose ends and spacing are tested from the smallest F64s to the largest, with and without
  cuts.
- On five tables of six tight clumps and four loose ones, the suggested ladder finds all ten. On two
  tables, a ladder takes at most 1.5 times as long as each radius in turn (test/densities.sh). A
  ladder of 4,000 radii adds at most 1,500 bytes a point to the peak memory (test/memory.sh).
- If several points are at fault, a refusal names the first.
- Shuffling changes no label, group, core radius or suggestion. test/shuffles.sh tries that on the
  optimized build, at sizes where the suggestion works from samples.
- The peak memory for 40,000 points on two cores is under 1,000 bytes a point, on six tables with
  thousands of neighbors or ties for each (test/memory.sh). One bit for each pair would take 2,500.
- A marker for missing readings in one column, or in whole rows, leaves a table at most four times
  as slow as a featureless cloud, when about half of the rows have it (test/odd_half_marked.sh).
- On 144 drawn tables with markers in one or two columns or in whole rows, from one row to nearly
  all, or with noise in place of zeros, the calls together take at most four times as long as on an
  ordinary table beside each (test/odd_drawn.sh). On five large tables, that holds for each call that's
  timed (test/odd_large.sh).
- On five tables of 100,000 points that are mostly copies, the suggestion takes at most 3.5 times as
  long as with no copies (test/repeats.sh). It usually takes from half as long to 1.5 times.
