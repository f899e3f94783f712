# Notes

## Rules that must always hold
1. On whole-number coordinates, my neighbor counts and roles are exactly a plain version's.
2. Two core points share a group exactly when a chain of core neighbors joins them.
3. An edge point joins its nearest core point's group, and the lower ID wins a tie.
4. Over a ladder, rules 1 to 3 hold at each radius, and each group's core points are exactly those
   of one group that `cluster` gives at that group's radius.
5. A stray is in no group, and every other point is in exactly one.
6. Shuffling my points or my ladder never changes who is grouped together, the groups' radii, the
   suggested radius or the suggested ladder.
7. The whole distance table is never stored, however long a ladder is.
8. Input that has no meaning is refused, and never given an answer.
9. More than half of all my points are core at the suggested radius, rounded or not, and it's zero
   only when every point's core radius is zero.
10. A finite radius that's suggested to N digits can be written with N significant digits, and reads
    back as exactly the same number.
11. No radius of a suggested ladder lies strictly inside a cut.
12. A marker in one or two columns, or in whole rows, costs little wherever it falls and however few
    rows have it.

## Other rules
These are the ones that neither SPEC.md nor README.md gives.

### Clustering at one radius
- A radius may be zero, which makes only copies neighbors, or infinite.
- No points make an empty clustering, here and over a ladder.
- A group can have fewer than `min_points` members, if its edge points are nearer to other groups.

### Suggesting a radius
- Of the core radii that aren't exactly zero, however tiny, one is *typical* if it's at most three
  median absolute deviations above their median. Of two middle values, the median is the higher.

### Clustering over a ladder
- Repeats in a ladder don't matter. A group *counts* at a radius if it has at least `min_size` core
  points.
- A *branch* is a counted group followed up the ladder. A counted group that holds the core points of
  exactly one from the radius below continues its branch. Any other begins a branch, and those that
  it holds end at the radius below. They lie *beneath* it, as do all beneath them.
- A branch's *score* is the sum, over its radii, of its core points divided by the radius. Scores
  are compared exactly.
- Working upward, a branch replaces those chosen beneath it, unless their scores total more than its
  own. But if only one group counts at the largest radius, its branch is chosen only if none lies
  beneath it.
- A chosen branch gives the core and edge points that `cluster` gives its group at the middle one of
  its radii, or the higher of two. So a point that `cluster` puts in another group there isn't its
  edge, even if that group doesn't count or isn't chosen at that radius.
- An edge point of several chosen branches joins one of them by rule 3.
- A refusal gives the first of these: an empty ladder, a radius that isn't finite and above zero (by
  its place in the ladder), `min_points` below 1, `min_size` below 1. That's so even with no points.

### Suggesting a ladder
- Core radii that are zero or infinite are left out, and then the lowest and the highest hundredth of
  the rest, rounding that count down.
- The ladder runs from exactly the lowest that remains to exactly twice the highest, or the largest
  F64 if that overflows.
- Wherever a core radius that remains is more than 1,000 times the one before, the stretch between
  twice the lower and the higher is *cut* out. That's judged exactly, so there's a cut between 0.3
  and 300, since that F64 is a hair less than three tenths.
- With each cut's ends joined, each of the 20 radii is the same multiple of the one before, but for
  rounding. One that falls right on a cut may be at either end of it. Repeats are dropped.
