# Notes

## Open questions
SPEC.md and the tickets leave these open. Each has the answer that the package gives today.

- **Does a point count as its own neighbor?** Yes, as in the DBSCAN paper and scikit-learn.
- **Is a point exactly one radius away a neighbor?** Yes. Distance is Euclidean, and the radius
  means exactly the F64 that's given. So `3.0.sqrt()`, which is a little less than √3, doesn't
  reach across a unit cube.
- **Whose ID settles a tie?** The core points': the one with the lower ID wins.
- **Which neighbor distance is "typical"?** Each point has a core radius, the least at which it
  would be core. Leaving out those that are zero, the suggestion is the largest that's at most three
  median absolute deviations above their median. Of two middle values, the median is the higher.
- **Is "more than 1,000 times", for a cut in a suggested ladder, exact?** Yes. There's a cut between
  core radii of 0.3 and 300, since that F64 is a hair less than three tenths.
- **Does "costs little" cover a marker in nearly all of the rows?** Only as far as any copies do.
  Clustering takes time that grows with the square of the number of copies of one row.

## Rules that must always hold
1. On whole-number coordinates, my neighbor counts and roles are exactly a plain version's.
2. Two core points share a group exactly when a chain of core neighbors joins them.
3. An edge point joins its nearest core point's group, and the lower ID wins a tie.
4. A stray is in no group, and every other point is in exactly one.
5. Shuffling my points or my ladder never changes who is grouped together, the groups' radii, the
   suggested radius or the suggested ladder.
6. The whole distance table is never stored, however long a ladder is.
7. Input that has no meaning is refused, and never given an answer.
8. The suggestion is zero only when every point's core radius is zero.
9. More than half of all my points are core at the suggested radius, rounded or not.
10. Over a ladder, rules 1 to 3 hold at each radius, and each group's core points are exactly those
    of one group that `cluster` gives at that group's radius.
11. A finite radius that's suggested to N digits can be written with N significant digits, and reads
    back as exactly the same number.
12. No radius of a suggested ladder lies strictly inside a cut.
13. A marker in one or two columns, or in whole rows, costs little wherever it falls and however few
    rows have it.

## Other rules
- Groups are numbered in the order of their lowest IDs, and lists of IDs are in rising order.
- Fractions are taken as the F64s that they are. So (0.3, 0.4) is a hair more than 0.5 from (0, 0).
- A radius may be zero, which makes only copies neighbors, or infinite, but not in a ladder.
- A core radius of exactly zero is left out of the suggestion, however many or few there are. One
  that's tiny remains. If none remains, as when `min_points` is 1, the suggestion is zero.
- Copies count as neighbors everywhere, even of the points whose radii remain.
- The suggestion doesn't guess whether the points that remain are loose members or strays. It
  assumes that fewer than half of them are strays.
- A reading can't be missing. NaN is refused, and a marker such as -3.4e38 is a real coordinate. A
  table with huge markers scattered over many columns may be slow.
- Rounding noise in place of zeros is a real coordinate too, and costs little however small it is,
  down to the limit below.
- Distances beyond 1e150 or below 1e-150, and masses of fractional ties, have to be exact but needn't
  be fast. They're neither rescaled nor refused.
- No points make an empty clustering.
- A group can have fewer than `min_points` members, if its edge points are nearer to other groups.
- Clustering holds fewer than 2^32 points, in fewer than 2^32 - 1 dimensions, and panics beyond that.

### Rounding the suggestion
- The suggestion's exact value, and not its printed form, is rounded to the nearest decimal with that
  many significant digits. An exact half rounds up.
- Where the nearest would leave no more than half of the points core, it's rounded up instead, to the
  same number of digits, even if that merges groups or gives infinity. For 0 and 2.4 with
  `min_points` 2, the suggestion to 1 digit is 3, because at 2 both would be strays.
- The answer is the F64 that the decimal reads as, or infinity if it's too large for one.
- Zero and infinity stay as they are, and so does any suggestion with 17 digits or more.
- A refusal gives the first of these: `min_points` below 1, too few points, fewer than 1 digit.
  The last isn't a `Problem`, so that a program that gives no digits needs no change.
- The suggested ladder isn't rounded.

### Clustering over a ladder
- The ladder's order and repeats don't matter. A group *counts* at a radius if it has at least
  `min_size` core points.
- A *branch* is a counted group followed up the ladder. A counted group that holds the core points of
  exactly one from the radius below continues its branch. Any other begins a branch, and those that
  it holds end at the radius below. They lie *beneath* it, as do all beneath them.
- A branch's *score* is the sum, over its radii, of its core points divided by the radius. Scores
  are compared exactly.
- Working upward, a branch replaces those chosen beneath it, unless their scores total more than its
  own. But if only one group counts at the largest radius, its branch is chosen only if none lies
  beneath it.
- A chosen branch gives its core and edge points at the middle one of its radii, or the higher of
  two. An edge of several joins the one with its nearest core point, and the lower ID wins a tie.
- At each radius, a point is an edge only of the group that `cluster` puts it in. If that group
  doesn't count, or isn't chosen at that radius, then it's no chosen group's edge there.
- A member's role and neighbor count are those at its group's radius. A stray's count is at the
  smallest radius, and may be `min_points` or more.
- A refusal gives the first of these: an empty ladder, a radius that isn't finite and above zero (by
  its place in the ladder), `min_points` below 1, `min_size` below 1. That's so even with no points.

### Suggesting a ladder
- Core radii that are zero or infinite are left out, and then the lowest and the highest hundredth of
  the rest, rounding that count down. If none remains, as when `min_points` is 1, it's refused.
- The ladder has 20 radii, from exactly the lowest that remains to exactly twice the highest, or the
  largest F64 if that overflows.
- Wherever a core radius that remains is more than 1,000 times the one before, the stretch between
  twice the lower and the higher is *cut* out.
- With each cut's ends joined, each radius is the same multiple of the one before, but for rounding.
  One that falls right on a cut may be at either end of it. Repeats are dropped.
