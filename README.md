# dbscan
Density clustering (DBSCAN) for points with many measurements. It finds groups of any shape, leaves
strays unassigned, and suggests a radius. Add it with `stet add DIR local/dbscan`, where DIR is this
folder.

```stet
import local/dbscan

fn main() {
  // Each point has an ID, and two coordinates in a row.
  ids: List<Int> = [1, 2, 3, 4, 5, 6, 7]
  coordinates: List<F64> = [0, 0, 0, 1, 1, 0, 9, 9, 9, 8, 8, 9, 40, -40]
  points = dbscan.Points(ids, coordinates, 2)

  radius = points.suggest_radius(3)
  found = points.cluster(radius, 3)
  Console.print("{found.groups} {found.strays}")  // [[1, 2, 3], [4, 5, 6]] [7]
}
```

| Call | What it returns |
|-|-|
| `Points(ids, coordinates, dimensions)` | The points, ready for any number of the calls below |
| `cluster(radius, min_points)` | The IDs in each group, the strays' IDs, and a label for each point with its role, group and neighbor count |
| `suggest_radius(min_points)` | The largest of the core radii that's still typical. More than half of the points are core at it |
| `core_radii(min_points)` | The least radius at which each point is core, for choosing one yourself |
| `neighbor_counts(radius)` | How many neighbors each point has |

A point's *neighbors* are the points within the radius, including itself. A *core* point has at least
`min_points`, and core points that are neighbors share a group. An *edge* point has fewer, but one of
them is core. It joins its nearest core point's group, and the lower ID wins a tie. The rest are
*strays*. Distances are Euclidean, so put your measurements on comparable scales first. The
suggestion suits groups of similar density, with fewer than half of the points strays.

Distances are compared exactly, for any finite F64s. A call fails with a `Problem` for sizes that
don't fit, a repeated ID, a coordinate that isn't finite, a negative or NaN radius, or `min_points`
below 1. The two calls that work out radii also fail if there are fewer than `min_points` points.

The demo finds two spirals in 32 dimensions, and draws them:

    stet build demo/main.stet -o tmp/demo && tmp/demo

## Speed
Near points are gathered into tiles of 64, and strays into tiles of their own. A tile keeps its
points as 16-bit offsets from its center, or as bytes if they're whole and close together. Most
pairs of tiles are ruled out whole, and the rest are compared with vector instructions on every
core. Only a pair that's too close to call is measured again, in F64 and then exactly.

These times are for four shared cores with AVX-512, and varied by up to 40% from run to run. With
only AVX2, comparing tiles takes twice as long. The clumps are of uneven size, one point in twenty
is a stray, and `min_points` is 10. Peak memory includes the coordinates, which `Points` takes and
keeps.

| Scene | Points | Dimensions | `Points` | `suggest_radius` | `cluster` | Peak memory |
|-|-:|-:|-:|-:|-:|-:|
| Winding clumps | 200,000 | 128 | 43 ms | 95 ms | 52 ms | 305 MB |
| The same, in whole numbers | 200,000 | 128 | 45 ms | 74 ms | 35 ms | 280 MB |
| Winding clumps | 50,000 | 768 | 37 ms | 47 ms | 24 ms | 405 MB |
| Winding clumps, with -999999 in 15% of one column | 50,000 | 64 | 7 ms | 8 ms | 4 ms | 49 MB |
| Winding clumps | 1,000,000 | 64 | 0.3 s | 1.4 s | 0.9 s | 900 MB |
| Clumps about as wide as they're long | 100,000 | 128 | 27 ms | 0.25 s | 0.16 s | 165 MB |
| Two clumps, millions of radii apart | 100,000 | 64 | 21 ms | 0.11 s | 63 ms | 98 MB |
| One featureless cloud | 100,000 | 64 | 19 ms | 2 s | 1.6 s | 117 MB |

Time grows with the number of pairs that can't be ruled out. In a featureless cloud that's all of
them, so it grows with the square of the number of points. `core_radii` takes longer than
`suggest_radius`, since it has to find the strays' far neighbors too. Distances beyond about 1e150,
or below 1e-150, are measured one at a time.

Memory grows with the input. Where points have very many neighbors, `cluster` also keeps up to one
bit for each 4,096 pairs, which is 15 MB at a million points. To time the first four rows, or one
scene:

    stet build bench/main.stet -o tmp/bench && tmp/bench
    tmp/bench thick 100000 128

## What's proved, and what's tested
**Proved:** `Points` refuses its input exactly when there are no dimensions, the sizes don't fit, a
coordinate isn't finite or an ID is repeated. The other calls refuse exactly a negative or NaN radius,
`min_points` below 1 and, for the two that work out radii, too few points.

**Only tested:** everything about the clustering itself.
- Counts, roles, groups, ties and core radii match a plain integer version (tests/plain.stet), on
  generated whole-number points with copies, ties, outliers and squares too large for an F64. The
  optimized build is compared with it on 3,000 points, with and without fractions, and spot-checked
  on up to 100,000.
- Shuffling changes no label, no group's number and no suggestion, with or without fractions.
- Comparisons of distances match big integers, from the smallest F64s to the largest.
- No tile or pair is ruled out that's within reach.
- A point becomes core exactly at its core radius, and the suggestion is what the plain rule makes
  of those radii.

Indexes and sums that the compiler can't prove safe are checked at run time, apart from the vector
loops' sums and roundings, which are only tested not to wrap. Memory was measured by hand.
