// An employee's classes in order of cost, which says where pay goes when nothing supports less.
import ./policy { Code, Policy }

// From the lowest rate to the highest.
pub type Ranking { pub readonly classes: List<Code> }
  claim @classes.size >= 1 and are_distinct(@classes)

pub spec fn are_distinct(classes: [Code]) -> Bool {
  every i in 0..classes.size {
    every j in 0..i { classes[j] != classes[i] }
  }
}

// Ties are settled by the minimum and then the code, so that the order in which the classes were
// listed never matters.
internal fn Ranking.new(codes: Set<Code>, policy: Policy) -> Ranking {
  proved require codes.size >= 1

  Ranking {
    classes: codes.keys()
      .sorted_by(code => (policy.class(code).rate, policy.class(code).minimum, code[..])),
  }
}

pub fn Ranking.highest(self) -> Str {
  claim result == @classes[@classes.size - 1]

  @classes.last() else panic("an employee has a class")
}
