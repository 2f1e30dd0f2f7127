// Refuses a request that the rules can't be applied to.

import ./promises { has_problem, is_valid }
import ./request { Request }

pub type Problem =
  // The slot at this position has the name of an earlier one.
  | repeated_slot(Size)
  // There are terms for this name, which no slot has.
  | terms_for_unknown_slot(Text)

Problem is Shown {
  fn text(self) -> Text {
    match self {
      :repeated_slot(at) => "slots[{at}] has the name of an earlier slot"
      :terms_for_unknown_slot(name) => "there are terms for \"{name}\", but no slot has that name"
    }
  }
}

pub fn validate(request: Request) fails Problem {
  claim succeeds == is_valid(request)
  claim if fails Problem(problem) { has_problem(request, problem) }

  var names = Set<Str>()
  for at, name in request.slots {
    invariant every text: Text {
      names.has(text) == any i in 0..at { request.slots[i] == text }
    }

    if not names.add(name) { fail :repeated_slot(at) }
  }

  for name, _ in request.terms {
    if not names.has(name) { fail :terms_for_unknown_slot(name) }
  }
}
