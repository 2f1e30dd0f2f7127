// Fills a news front page from scored articles, and explains what was left off.

import ./src/bars { Bars }
import ./src/fill { fill }
import ./src/page { Page, Placement }
import ./src/request { Request }
import ./src/validation { Problem, validate }

// Returns the page for a request.
export fn select(request: Request) -> Page fails Problem {
  validate(request)

  bars = Bars(request)
  var slots = List<Placement?>.filled(request.slots.size, none)
  omissions = fill(request, bars, edit slots)
  Page { slots, omissions }
}

// Returns a message that says why a request was refused.
export fn describe(problem: Problem) -> Text { "{problem}" }
