// Follows the groups that count up a ladder, and chooses among their branches.
//
// A core point stays core at every larger radius, and groups only grow or merge. So any one of a
// group's core points, its seed, says which group holds it at each rung above.

import ./score { Score }

// A group that counts, and its number of core points.
pub data Group { seed: Size, cores: Size }

// A chosen branch gives the group that has this core point at this rung.
pub data Choice { seed: Size, rung: Size }

// The branches that have reached the latest rung. All that's kept of those that ended is what's
// chosen among them so far, so this doesn't grow with the ladder.
pub type Branches { open: List<Branch>, rungs_done: Size }

type Branch { seed: Size, first_rung: Size, score: Score, beneath: Chosen }

// Some chosen branches, and their total score.
type Chosen { choices: List<Choice>, score: Score }

pub fn Branches.new() -> Branches { Branches { open: [], rungs_done: 0 } }

// Moves up to the next rung, where `groups` count. `holder` returns which of them has a seed from
// below.
pub fn Branches.climb(edit self, ladder: [F64], groups: [Group], holder: fn(Size) -> Size) {
  rung = @rungs_done
  holders = @open.map(branch => holder(branch.seed))
  var held = List<Size>.filled(groups.size, 0)
  for group in holders { held[group] += 1 }

  below = replace(edit @open, groups.map(group => Branch(group.seed, rung)))
  for at, branch in take below {
    group = holders[at]
    if held[group] == 1 {
      @open[group] = branch
    } else {
      @open[group].beneath.add(branch.end(ladder, rung))
    }
  }

  for at, group in groups { @open[at].score.add_rung(group.cores, ladder, rung) }
  @rungs_done += 1
}

// Ends the branches at the top of the ladder, and returns all that are chosen.
pub fn Branches.finish(take self, ladder: [F64]) -> List<Choice> {
  if @open.size == 1 and not @open[0].beneath.choices.is_empty() { return @open[0].beneath.choices }

  var choices = List<Choice>()
  for branch in take @open { choices.append(branch.end(ladder, @rungs_done).choices) }
  choices
}

fn Branch.new(seed: Size, first_rung: Size) -> Branch {
  Branch {
    seed,
    first_rung,
    score: Score.zero(),
    beneath: Chosen { choices: [], score: Score.zero() },
  }
}

// Ends a branch just below a rung, and returns either it or those that are chosen beneath it.
fn Branch.end(take self, ladder: [F64], end_rung: Size) -> Chosen {
  if @beneath.score.is_more_than(@score, ladder) { return @beneath }

  Chosen { choices: [Choice { seed: @seed, rung: (@first_rung + end_rung) / 2 }], score: @score }
}

fn Chosen.add(edit self, take other: Chosen) {
  @choices.append(other.choices)
  @score.add(other.score)
}
