# Notes

## Open questions
SPEC.md leaves these open. Each has the answer that the package gives today.

- **Does a point count as its own neighbor?** Yes, as in the DBSCAN paper and scikit-learn.
- **Is a point exactly one radius away a neighbor?** Yes. Distance is Euclidean, and the radius
  means exactly the F64 that's given. So `3.0.sqrt()`, which is a little less than √3, doesn't
  reach across a unit cube.
- **Whose ID settles a tie?** The core points': the one with the lower ID wins.
- **Which neighbor distance is "typical"?** Each point has a least radius at which it would be
  core. The suggestion is the largest of those that's at most three median absolute deviations
  above their median. It assumes that fewer than half of the points are strays.
- **Should the suggestion ignore copies?** It doesn't. So if most rows are repeated `min_points`
  times, it's zero, and each repeated row is a group of its own.
- **Can a reading be missing?** No. NaN is refused, and a marker such as -3.4e38 is taken as a real
  coordinate. If such markers are scattered over many columns, calls can be thousands of times slower.
- **Do distances beyond 1e150, or below 1e-150, have to be fast?** No. They're exact but slow, and
  the package doesn't rescale or refuse them.

## Rules that must always hold
1. On whole-number coordinates, my neighbor counts and roles are exactly a plain version's.
2. Two core points share a group exactly when a chain of core neighbors joins them.
3. An edge point joins its nearest core point's group, and the lower ID wins a tie.
4. A stray is in no group, and every other point is in exactly one.
5. Shuffling my input never changes who is grouped together, or the suggested radius.
6. The whole distance table is never stored.
7. Input that has no meaning is refused, and never given an answer.

## Other rules
- Groups are numbered in the order of their lowest IDs, and lists of IDs are in rising order.
- Fractions are taken as the F64s that they are. So (0.3, 0.4) is a hair more than 0.5 from (0, 0).
- A radius may be zero, which makes only copies neighbors, or infinite.
- No points make an empty clustering.
- A group can have fewer than `min_points` members, if its edge points are nearer to other groups.
- Clustering holds fewer than 2^32 points, in fewer than 2^32 - 1 dimensions, and panics beyond that.
