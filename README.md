# dbscan
Density clustering (DBSCAN) for points with many measurements. It finds groups of any shape, leaves
strays unassigned, and suggests a radius. Add it with `stet add DIR local/dbscan`, where DIR is this
folder.

```stet
import local/dbscan

fn main() {
  // Each point has an ID, and two coordinates in a row.
  ids: List<Int> = [1, 2, 3, 4, 5, 6, 7]
  coordinates: List<F64> = [0, 0, 0, 1, 1, 0, 9, 9, 9, 8, 8, 9, 40, -40]
  points = dbscan.Points(ids, coordinates, 2)

  radius = points.suggest_radius(3)
  found = points.cluster(radius, 3)
  Console.print("{found.groups} {found.strays}")  // [[1, 2, 3], [4, 5, 6]] [7]
}
```

| Call | What it returns |
|-|-|
| `Points(ids, coordinates, dimensions)` | The points, ready for any number of the calls below |
| `cluster(radius, min_points)` | The IDs in each group, the strays' IDs, and a label for each point with its role, group and neighbor count |
| `suggest_radius(min_points)` | The largest of the core radii that's still typical. More than half of the points are core at it |
| `core_radii(min_points)` | The least radius at which each point is core, for choosing one yourself |
| `neighbor_counts(radius)` | How many neighbors each point has |

A point's *neighbors* are the points within the radius, including itself. A *core* point has at least
`min_points`, and core points that are neighbors share a group. An *edge* point has fewer, but one of
them is core. It joins its nearest core point's group, and the lower ID wins a tie. The rest are
*strays*. Distances are Euclidean, so put your measurements on comparable scales first. The
suggestion suits groups of similar density, with fewer than half of the points strays.

Distances are compared exactly, for any finite F64s. A call fails with a `Problem` for sizes that
don't fit, a repeated ID, a coordinate that isn't finite, a negative or NaN radius, or `min_points`
below 1. The two calls that work out radii also fail if there are fewer than `min_points` points.

The demo finds two spirals in 32 dimensions, and draws them:

    stet build demo/main.stet -o tmp/demo && tmp/demo

## Speed
Points are rounded to 16 bits and compared in tiles of 64 by 64, with vector instructions on up to
32 cores. Only a pair that's too close to call is measured again, in F64 and then exactly. Time
grows with the square of the number of points. Memory grows with the input, apart from one bit for
each 4,096 pairs, which is 15 MB at a million points.

These times are for four shared cores with AVX-512, and varied by up to 40% from run to run. With
only AVX2, comparing tiles takes twice as long.

| Scene | Points | Dimensions | `Points` | `suggest_radius` | `cluster` | Peak memory |
|-|-:|-:|-:|-:|-:|-:|
| Winding clumps | 100,000 | 64 | 0.2 s | 1.1 s | 0.4 s | 105 MB |
| Winding clumps | 100,000 | 768 | 1.1 s | 5.7 s | 0.9 s | 915 MB |
| Winding clumps | 1,000,000 | 64 | 4 s | 120 s | 55 s | 980 MB |
| One featureless cloud | 100,000 | 64 | 0.2 s | 2.8 s | 2 s | 105 MB |
| Two clumps, millions of radii apart | 100,000 | 64 | 0.2 s | 40 s | 23 s | |

The last row is the slow case. Once the bulk of the data spans more than a few thousand radii, 16
bits can't see inside a clump, and its pairs are measured one at a time. A few wild points don't
cause that. To time a scene yourself:

    stet build bench/main.stet -o tmp/bench && tmp/bench clumps 100000 64

## What's proved, and what's tested
**Proved:** `Points` refuses its input exactly when there are no dimensions, the sizes don't fit, a
coordinate isn't finite or an ID is repeated.

**Only tested:** everything about the clustering itself.
- Counts, roles, groups and ties match a plain integer version (tests/plain.stet), on generated
  whole-number points with copies, ties, outliers and squares too large for an F64. The optimized
  build is compared with it on 3,000 points, and spot-checked on 100,000.
- Shuffling changes no label, no group's number and no suggestion, with or without fractions.
- Comparisons of distances match big integers, from the smallest F64s to the largest.
- A point becomes core exactly at its core radius.

Indexes and sums that the compiler can't prove safe are checked at run time, apart from the tiles'
inner sums, which are only tested not to wrap. Memory was measured by hand.
