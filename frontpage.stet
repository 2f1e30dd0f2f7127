// Fills a news front page from scored articles, and explains what was left off.

import ./src/bars { Bars }
import ./src/fill { make_page }
import ./src/layout { Layout }
import ./src/page { Page }
import ./src/pins { place_pins, report_pins, resolve_pins }
import ./src/promises {
  accounts_for_every_article, accounts_for_every_pin, explains_conflicts, explains_lack_of_slots,
  explains_omissions, explains_stops, fills_slots_in_order, forges_no_pin, gives_each_its_slot,
  has_no_event_twice, has_nothing_barred, has_nothing_set_aside, has_problem, has_true_faults,
  is_page_for, is_settled, is_valid, is_within_limits, keeps_pins_to_their_events, keeps_to_terms,
  leaves_out_no_reason, lists_omissions_in_order, lists_the_unmet, never_favors_the_weaker,
  omits_at_true_strength, passes_pins_to_their_stops, pinned_part, places_at_true_strength,
  refuses_blank_pins, reports_conflicts_in_full, sets_aside_the_faulty, strengths_are_numbers,
  wastes_no_slot, yields_only_to_earlier_pins,
}
import ./src/request { Request }
import ./src/screening { screen }
import ./src/validation { Problem, validate }

// Returns the page for a request. Editors' pins are placed first, and the ranking fills the rest.
export fn select(request: Request) -> Page fails Problem {
  claim never panics
  claim terminates
  claim succeeds == is_valid(request)
  claim if fails Problem(problem) { has_problem(request, problem) }

  // The page keeps the variety rules, and has nothing that was withdrawn or excluded.
  claim if succeeds { is_page_for(request, result.slots) }
  claim if succeeds { has_no_event_twice(request, result.slots) }
  claim if succeeds { is_within_limits(request, result.slots) }
  claim if succeeds { has_nothing_barred(request, result.slots) }

  // Just the faulty articles are set aside, each with all of its faults, and none is on the page.
  claim if succeeds { sets_aside_the_faulty(request, result.set_aside) }
  claim if succeeds { has_true_faults(request, result.set_aside) }
  claim if succeeds { has_nothing_set_aside(request, result.slots) }

  // No article is lost or left off without cause.
  claim if succeeds {
    accounts_for_every_article(request, result.slots, result.omissions, result.set_aside)
  }

  claim if succeeds {
    leaves_out_no_reason(request, result.slots, result.omissions)
  }

  claim if succeeds { explains_omissions(request, result.slots, result.omissions) }
  claim if succeeds {
    never_favors_the_weaker(request, result.slots, result.omissions)
  }

  claim if succeeds { wastes_no_slot(request, result.slots) }

  // Each strength that's reported is the article's score, discounted for its age.
  claim if succeeds { places_at_true_strength(request, result.slots) }
  claim if succeeds { omits_at_true_strength(request, result.omissions) }

  // The ranking, with its ties, decides who gets which slot and how the omissions are listed.
  claim if succeeds and request.terms.is_empty() { fills_slots_in_order(request, result.slots) }
  claim if succeeds { lists_omissions_in_order(request, result.omissions) }

  // Only an editor or a flexible slot lets an article past a slot's terms, and that's reported.
  claim if succeeds { keeps_to_terms(request, result.slots) }
  claim if succeeds { lists_the_unmet(request, result.slots, result.unmet) }

  // The answer is from the last making, in which terms and kept places decided each article's turn.
  claim if succeeds { is_settled(request, result.released, result.slots) }
  claim if succeeds and strengths_are_numbers(request) {
    gives_each_its_slot(request, result.released, result.slots)
  }

  claim if succeeds and strengths_are_numbers(request) {
    explains_lack_of_slots(request, result.released, result.slots, result.omissions)
  }

  // No pin is dropped in silence, or gives way to an article that no editor chose.
  claim if succeeds {
    accounts_for_every_pin(request, pinned_part(result.slots), result.passed, result.conflicts)
  }

  claim if succeeds {
    explains_conflicts(request, pinned_part(result.slots), result.conflicts)
  }

  claim if succeeds {
    reports_conflicts_in_full(request, pinned_part(result.slots), result.conflicts)
  }

  claim if succeeds {
    explains_stops(request, pinned_part(result.slots), result.conflicts)
  }

  claim if succeeds {
    yields_only_to_earlier_pins(request, pinned_part(result.slots))
  }

  // A pin passes to the right correction, and never to an article that its editor didn't mean.
  claim if succeeds {
    passes_pins_to_their_stops(request, pinned_part(result.slots), result.passed)
  }

  claim if succeeds { keeps_pins_to_their_events(request, result.passed) }
  claim if succeeds { refuses_blank_pins(request, result.conflicts) }
  claim if succeeds { forges_no_pin(request, pinned_part(result.slots)) }

  validate(request)

  (standing, set_aside) = screen(request)
  bars = Bars(request)
  pins = resolve_pins(request, bars, standing)
  pinned = place_pins(request, bars, pins)
  (passed, conflicts) = report_pins(request, bars, pins, pinned)
  var layout = Layout(request)
  (slots, omissions) = make_page(request, bars, standing.positions, pinned, edit layout)
  unmet = layout.find_unmet(request, slots)
  Page { slots, unmet, released: layout.released, omissions, passed, conflicts, set_aside }
}

// Returns a message that says why a request was refused.
export fn describe(problem: Problem) -> Text { "{problem}" }
