// What follows from the rules alone.

part of rules

proof fn chains_join(question: Question, p: Int, q: Int, r: Int, first: Int, second: Int) {
  require question.reaches(p, q, first), question.reaches(q, r, second), first >= 0, second >= 0
  decreases second
  claim question.reaches(p, r, first + second)

  if second > 0 {
    prove every m in 0..question.cloud.size {
      if question.reaches(q, m, second - 1) { question.reaches(p, m, first + second - 1) }
    } by {
      chains_join(question, p, q, m, first, second - 1)
    }
  }
}

proof fn chains_turn_round(question: Question, p: Int, q: Int, steps: Int) {
  require question.reaches(p, q, steps), steps >= 0
  decreases steps
  claim question.reaches(q, p, steps)

  if steps > 0 {
    prove every m in 0..question.cloud.size {
      if question.reaches(p, m, steps - 1) and question.are_linked(m, q) {
        question.reaches(q, p, steps)
      }
    } by {
      chains_turn_round(question, p, m, steps - 1)
      neighbors_are_mutual(question.cloud, question.radius, m, q)
      chains_join(question, q, m, p, 1, steps - 1)
    }
  }
}

proof fn reached_are_joined(question: Question, p: Int, q: Int, steps: Steps) {
  require steps.count >= 0, question.reaches(p, q, steps.count)
  claim question.are_joined(p, q)
}

proof fn joined_to_the_same(question: Question, p: Int, q: Int, r: Int) {
  require question.are_joined(p, q), question.are_joined(r, q)
  claim question.are_joined(p, r)

  prove every first: Steps {
    every second: Steps {
      if first.count >= 0
          and second.count >= 0
          and question.reaches(p, q, first.count)
          and question.reaches(r, q, second.count) {
        question.are_joined(p, r)
      }
    }
  } by {
    chains_turn_round(question, r, q, second.count)
    chains_join(question, p, q, r, first.count, second.count)
  }
}

// The first point that's joined to p, which stands for all of them.
pub spec fn Question.first_joined(self, p: Int) -> Size {
  opaque

  range_list(0, @cloud.size).find_where(q => @are_joined(p, q)) else 0
}

proof fn first_is_first(question: Question, p: Int) {
  require 0 <= p < question.cloud.size
  claim question.first_joined(p) < question.cloud.size
    and question.are_joined(p, question.first_joined(p))
  claim every q in 0..question.first_joined(p) { not question.are_joined(p, q) }
}

pub proof fn first_tells_joined(question: Question, p: Int, q: Int) {
  require 0 <= p < question.cloud.size, 0 <= q < question.cloud.size
  claim if question.first_joined(p) == question.first_joined(q) { question.are_joined(p, q) }
  claim if question.are_linked(p, q) { question.first_joined(p) == question.first_joined(q) }

  (ours, theirs) = (question.first_joined(p), question.first_joined(q))
  first_is_first(question, p)
  first_is_first(question, q)
  if question.are_linked(p, q) {
    reached_are_joined(question, p, q, Steps { count: 1 })
    chains_turn_round(question, p, q, 1)
    reached_are_joined(question, q, p, Steps { count: 1 })
    reached_are_joined(question, theirs, theirs, Steps { count: 0 })
    joined_to_the_same(question, ours, ours, p)
  }
}

pub spec fn Question.match_across_links(self, chains: [u32]) -> Bool {
  every p in 0..@cloud.size {
    every q in 0..@cloud.size {
      if @are_linked(p, q) { chains.get(p) == chains.get(q) }
    }
  }
}

proof fn reached_match(question: Question, chains: [u32], p: Int, q: Int, steps: Int) {
  require question.match_across_links(chains), question.reaches(p, q, steps)
  decreases steps
  claim chains.get(p) == chains.get(q)

  if steps > 0 {
    prove every m in 0..question.cloud.size {
      if question.reaches(p, m, steps - 1) { chains.get(p) == chains.get(m) }
    } by {
      reached_match(question, chains, p, m, steps - 1)
    }
  }
}

pub proof fn joined_match(question: Question, chains: [u32], p: Int, q: Int) {
  require question.match_across_links(chains)
  claim if question.are_joined(p, q) { chains.get(p) == chains.get(q) }

  prove every steps: Steps {
    if question.reaches(p, q, steps.count) { chains.get(p) == chains.get(q) }
  } by {
    reached_match(question, chains, p, q, steps.count)
  }
}

pub proof fn neighbors_are_mutual(cloud: Cloud, radius: F64, p: Int, q: Int) {
  claim are_neighbors(cloud, radius, p, q) == are_neighbors(cloud, radius, q, p)
}

pub proof fn is_its_own_neighbor(cloud: Cloud, radius: F64, p: Int) {
  claim are_neighbors(cloud, radius, p, p)
}

pub proof fn two_neighbors(cloud: Cloud, radius: F64, p: Int, q: Int) {
  require 0 <= p < cloud.size, 0 <= q < cloud.size, p != q, are_neighbors(cloud, radius, p, q)
  claim neighbor_count(cloud, radius, p) >= 2

  count_differs_at(
    range_list(0, cloud.size),
    p,
    r => are_neighbors(cloud, radius, p, r),
    r => r != p and are_neighbors(cloud, radius, p, r),
  )
  prove range_list(0, cloud.size)[q] == q
}
