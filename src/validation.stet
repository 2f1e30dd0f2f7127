// Refuses a request that the rules can't be applied to.

import ./promises { has_problem, is_valid }
import ./request { Request }

// The slot at this position has the name of an earlier one.
pub type Problem = repeated_slot(Size)

Problem is Shown {
  fn text(self) -> Text {
    match self {
      :repeated_slot(at) => "slots[{at}] has the name of an earlier slot"
    }
  }
}

pub fn validate(request: Request) fails Problem {
  claim succeeds == is_valid(request)
  claim if fails Problem(problem) { has_problem(request, problem) }

  var names = Set<Str>()
  for at, name in request.slots {
    invariant every text: Text {
      names.has(text) == any i in 0..at { request.slots[i] == text }
    }

    if not names.add(name) { fail :repeated_slot(at) }
  }
}
