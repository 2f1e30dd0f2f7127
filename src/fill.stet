// Fills the slots that the pins left free. In one *making* of the page, each article has a *turn*,
// strongest first. The proof is in lemmas/fill.stet.

part lemmas/fill

import ./bars { Bars }
import ./layout { Layout }
import ./lemmas/placing { placing_keeps_it_legal, placing_removes_no_obstacle }
import ./obstacles { obstacles, slot_of }
import ./page { Omission, Placement, Reason }
import ./promises {
  accepts, accounts_for_all_that_stand, ahead_of, are_all_that_stand, covers,
  ends_with_any_lack_of_slot, explains_lack_of_slots, explains_omissions, fills_slots_in_order,
  fits, free_reserved, gives_each_its_slot, goes_before, has_no_event_twice, is_first_to_take,
  is_free, is_full, is_legal, is_page_for, is_reserved, is_settled, is_strength_of,
  is_true_of_article, keeps_to_terms, leaves_out_no_reason, limit_for, lists_every_obstacle,
  lists_omissions_in_order, never_favors_the_weaker, omits_at_true_strength, outranks, pinned_part,
  places_at_true_strength, says_free_slots_were_closed, share, stands, strengths_are_numbers,
  tag_of, times_omitted, times_placed, wastes_no_slot,
}
import ./ranking { Candidate, rank }
import ./request { Article, Facet, Request }

// Makes the page, and makes it again for as long as that releases another slot. Returns the slots
// and the omissions of the last making.
pub fn make_page(
  request: Request,
  bars: Bars,
  standing: [Size],
  pinned: [Placement?],
  edit layout: Layout,
) -> (List<Placement?>, List<Omission>) {
  proved require bars.are_for(request), layout.is_for(request)
  proved require are_all_that_stand(request, standing), is_just_pins(request, pinned)
  claim layout.is_for(request) and is_settled(request, layout.released, result.0)
  claim is_making(request, layout.released, pinned, result.0, result.1)
  claim accounts_for_all_that_stand(request, result.0, result.1)
  claim wastes_no_slot(request, result.0)

  queue = line_up(request, standing, pinned)
  var is_draft = false
  loop {
    decreases 2 * layout.unreleased() + Int(is_draft)

    (slots, omissions) = fill(request, bars, layout, pinned, queue, is_draft)
    has_released = layout.release_empty(slots)
    if not has_released and not is_draft {
      proof a_settled_page_wastes_no_slot(request, layout.released, slots)
      return (slots, omissions)
    }

    // Reasons take most of a making's time, and one release may lead to another. So a draft follows
    // each release, and the draft that releases nothing is made again with its reasons.
    is_draft = has_released
  }
}

// Returns the articles that get a turn, which are those that stand and aren't pinned, strongest
// first. So an event is represented by its strongest article that the rules let in.
fn line_up(request: Request, standing: [Size], pinned: [Placement?]) -> List<Candidate> {
  proved require are_all_that_stand(request, standing)
  claim is_queue(request, pinned, result)

  rank(request, standing.filter(at => slot_of(pinned, at) is none))
}

// Makes the page once, starting from the pins. A draft has the same slots, and lists no omissions.
fn fill(
  request: Request,
  bars: Bars,
  layout: Layout,
  pinned: [Placement?],
  queue: [Candidate],
  is_draft: Bool,
) -> (List<Placement?>, List<Omission>) {
  proved require bars.are_for(request), layout.is_for(request)
  proved require is_just_pins(request, pinned), is_queue(request, pinned, queue)
  claim is_page_for(request, result.0)
  claim is_draft or is_making(request, layout.released, pinned, result.0, result.1)
  claim is_draft or accounts_for_all_that_stand(request, result.0, result.1)
  claim is_draft or shuts_out_all(request, layout.released, result.0)

  spec released = layout.released
  proof the_pins_start_it(request, released, pinned, queue)
  var slots = copy pinned, omissions = List<Omission>()
  for turn, candidate in queue {
    // The page is legal after every turn, and what was said of earlier articles stays true of it.
    invariant is_draft or is_under_way(request, released, pinned, queue, turn, slots, omissions)

    Candidate { article, strength } = candidate
    match take_turn(request, bars, layout, slots, article, is_draft) {
      :placed(slot) => {
        proof placing_advances(request, released, pinned, queue, turn, slots, omissions, slot)
        slots[slot] = Placement { article, strength, is_pinned: false }
      }
      :omitted(reasons) => if not is_draft {
        proof omitting_advances(request, released, pinned, queue, turn, slots, omissions, reasons)
        omissions.push(Omission { article, strength, reasons })
      }
    }
  }

  proof the_last_turn_ends_it(request, released, pinned, queue, slots, omissions)
  (slots, omissions)
}

// The slot that an article gets at its turn, or all that stands in its way.
type Outcome = placed(Size) | omitted(List<Reason>)

// The article gets the most prominent slot that's open to it, unless that would break a rule.
fn take_turn(
  request: Request,
  bars: Bars,
  layout: Layout,
  slots: [Placement?],
  article: Size,
  is_draft: Bool,
) -> Outcome {
  proved require bars.are_for(request), layout.is_for(request)
  proved require is_page_for(request, slots), article < request.articles.size
  claim match result {
    :placed(slot) => is_right_slot(request, layout.released, slots, article, slot)
    :omitted(reasons) =>
      is_draft or are_right_reasons(request, layout.released, slots, article, reasons)
  }

  match layout.offer(request, slots, request.articles[article]) {
    :slot(slot) => {
      reasons = obstacles(request, bars, slots, article)
      if reasons.is_empty() { :placed(slot) } else { :omitted(reasons) }
    }
    :refused(_) if is_draft => :omitted([])  // A draft needn't know what else is in the way.
    :refused(reason) => {
      var reasons = obstacles(request, bars, slots, article)
      reasons.push(reason)
      :omitted(reasons)
    }
  }
}

spec fn is_just_pins(request: Request, slots: [Placement?]) -> Bool {
  is_legal(request, slots) and places_at_true_strength(request, slots) and every held in slots {
    if held is some(placed) { placed.is_pinned }
  }
}

// What's true of every making of the page, after each of its turns.
pub spec fn is_making(
  request: Request,
  released: [Bool],
  pinned: [Placement?],
  slots: [Placement?],
  omissions: [Omission],
) -> Bool {
  is_legal(request, slots)
    and keeps_to_terms(request, slots)
    and identical(pinned_part(slots), pinned_part(pinned))
    and explains_omissions(request, slots, omissions)
    and leaves_out_no_reason(request, slots, omissions)
    and never_favors_the_weaker(request, slots, omissions)
    and places_at_true_strength(request, slots)
    and omits_at_true_strength(request, omissions)
    and lists_omissions_in_order(request, omissions)
    and (if request.terms.is_empty() { fills_slots_in_order(request, slots) })
    and (if strengths_are_numbers(request) {
      gives_each_its_slot(request, released, slots)
        and explains_lack_of_slots(request, released, slots, omissions)
    })
}
