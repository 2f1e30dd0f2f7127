// Fills a news front page from scored articles, and explains what was left off.

import ./src/bars { Bars }
import ./src/fill { fill }
import ./src/page { Page }
import ./src/pins { find_conflicts, place_pins }
import ./src/promises
import ./src/request { Request }
import ./src/validation { Problem, validate }

// Returns the page for a request.
export fn select(request: Request) -> Page fails Problem {
  claim succeeds == promises.is_valid(request)
  claim if succeeds { promises.is_page_for(request, result.slots) }
  claim if succeeds { promises.has_no_event_twice(request, result.slots) }
  claim if succeeds { promises.is_within_limits(request, result.slots) }
  claim if succeeds { promises.has_nothing_barred(request, result.slots) }
  claim if succeeds {
    promises.accounts_for_every_article(request, result.slots, result.omissions)
  }

  claim if succeeds {
    promises.explains_omissions(request, result.slots, result.omissions)
  }

  claim if succeeds { promises.wastes_no_slot(request, result.slots) }
  claim if succeeds {
    promises.accounts_for_every_pin(request, promises.pinned_part(result.slots), result.conflicts)
  }

  claim if succeeds {
    promises.explains_conflicts(request, promises.pinned_part(result.slots), result.conflicts)
  }

  validate(request)

  bars = Bars(request)
  var slots = place_pins(request, bars)
  prove identical(promises.pinned_part(slots), slots)
  conflicts = find_conflicts(request, bars, slots)
  omissions = fill(request, bars, edit slots)
  Page { slots, omissions, conflicts }
}

// Returns a message that says why a request was refused.
export fn describe(problem: Problem) -> Text { "{problem}" }
