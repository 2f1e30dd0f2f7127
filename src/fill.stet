// Fills the page from the ranking.

part lemmas/fill

import ./bars { Bars }
import ./layout { Layout }
import ./lemmas/placing { placing_keeps_it_legal, placing_removes_no_obstacle }
import ./obstacles { obstacles, slot_of }
import ./page { Omission, Placement, Reason }
import ./promises {
  accepts, accounts_for_all_that_stand, ahead_of, are_all_that_stand, covers,
  ends_with_any_lack_of_slot, explains_lack_of_slots, explains_omissions, fills_slots_in_order,
  fits, free_reserved, gives_each_its_slot, goes_before, has_no_event_twice, is_first_to_take,
  is_free, is_full, is_legal, is_page_for, is_reserved, is_settled, keeps_to_terms,
  leaves_out_no_reason, limit_for, lists_every_obstacle, lists_omissions_in_order, may_take,
  never_favors_the_weaker, omits_at_true_strength, outranks, pinned_part, places_at_true_strength,
  says_why_no_slot, share, stands, strengths_are_numbers, tag_of, times_omitted, times_placed,
  wastes_no_slot,
}
import ./ranking { Candidate, is_ranking, rank }
import ./request { Article, Facet, Request }

spec fn is_just_pins(request: Request, slots: [Placement?]) -> Bool {
  is_legal(request, slots) and places_at_true_strength(request, slots) and every held in slots {
    if held is some(placed) { placed.is_pinned }
  }
}

// What's true of every making of the page, whether or not it's the last.
pub spec fn is_making(
  request: Request,
  released: [Bool],
  pinned: [Placement?],
  slots: [Placement?],
  omissions: [Omission],
) -> Bool {
  is_legal(request, slots)
    and keeps_to_terms(request, slots)
    and identical(pinned_part(slots), pinned_part(pinned))
    and accounts_for_all_that_stand(request, slots, omissions)
    and explains_omissions(request, slots, omissions)
    and leaves_out_no_reason(request, slots, omissions)
    and never_favors_the_weaker(request, slots, omissions)
    and places_at_true_strength(request, slots)
    and omits_at_true_strength(request, omissions)
    and lists_omissions_in_order(request, omissions)
    and (if request.terms.is_empty() { fills_slots_in_order(request, slots) })
    and (if strengths_are_numbers(request) {
      gives_each_its_slot(request, released, slots)
        and explains_lack_of_slots(request, released, slots, omissions)
    })
}

// Makes the page from the pins, and makes it again for as long as that releases another slot.
// Returns the slots and the omissions of the last making.
pub fn make_page(
  request: Request,
  bars: Bars,
  standing: [Size],
  pinned: [Placement?],
  edit layout: Layout,
) -> (List<Placement?>, List<Omission>) {
  proved require bars.are_for(request),
    layout.is_for(request),
    are_all_that_stand(request, standing)
  proved require is_just_pins(request, pinned)
  claim layout.is_for(request) and is_settled(request, layout.released, result.0)
  claim is_making(request, layout.released, pinned, result.0, result.1)
  claim wastes_no_slot(request, result.0)

  ranked = rank(request, standing)
  prove is_ranking(request, ranked)
  loop {
    invariant layout.is_for(request)
    decreases layout.unreleased()

    var slots = copy pinned
    omissions = fill(request, bars, layout, ranked, edit slots)
    if not layout.release_empty(slots) {
      proof a_settled_page_wastes_no_slot(request, layout.released, slots)
      return (slots, omissions)
    }

    // Each release may lead to another. Reasons take most of a making's time, and only the last
    // one's are kept, so drafts find the rest of the releases.
    spec unreleased = layout.unreleased()
    loop {
      invariant layout.is_for(request) and layout.unreleased() <= unreleased
      decreases layout.unreleased()

      if not layout.release_empty(draft(request, bars, layout, ranked, pinned)) { break }
    }
  }
}

// Returns the slots as fill would leave them.
fn draft(
  request: Request,
  bars: Bars,
  layout: Layout,
  ranked: [Candidate],
  pinned: [Placement?],
) -> List<Placement?> {
  proved require bars.are_for(request), layout.is_for(request), is_page_for(request, pinned)
  proved require every candidate in ranked { candidate.article < request.articles.size }
  claim result.size == pinned.size

  var slots = copy pinned
  for candidate in ranked {
    invariant is_page_for(request, slots)

    Candidate { article, strength } = candidate
    if layout.offer(request, slots, request.articles[article]) is :slot(slot)
        and obstacles(request, bars, slots, article).is_empty() {
      slots[slot] = Placement { article, strength, is_pinned: false }
    }
  }

  slots
}

// Gives each standing article in turn, strongest first, the most prominent slot that's open to it.
// So an event is represented by its strongest article that the rules let in. Returns the articles
// that got no slot.
fn fill(
  request: Request,
  bars: Bars,
  layout: Layout,
  ranked: [Candidate],
  edit slots: [Placement?],
) -> List<Omission> {
  proved require bars.are_for(request), layout.is_for(request), is_ranking(request, ranked)
  proved require is_just_pins(request, slots)
  claim is_making(request, layout.released, old slots, slots, result)
  claim every at, article in request.articles {
    if stands(request, at) { is_shut_out(request, layout.released, slots, article) }
  }

  spec released = layout.released
  prove every at in 0..request.articles.size { times_placed(slots, at) <= 1 } by {
    is_placed_at_most_once(request, slots, at)
  }

  var omissions = List<Omission>()
  for turn, candidate in ranked {
    // The page is legal after every turn, and what was said of earlier articles stays true of it.
    invariant is_legal(request, slots) and explains_omissions(request, slots, omissions)
    invariant never_favors_the_weaker(request, slots, omissions)
    invariant every held in slots {
      every later in ranked[turn..] {
        if held is some(placed) { outranks(request, placed, later.article, later.strength) }
      }
    }

    invariant leaves_out_no_reason(request, slots, omissions) and keeps_to_terms(request, slots)
    invariant every done in ranked[..turn] {
      is_shut_out(request, released, slots, request.articles[done.article])
    }

    invariant if strengths_are_numbers(request) { gives_each_its_slot(request, released, slots) }
    invariant if strengths_are_numbers(request) {
      explains_lack_of_slots(request, released, slots, omissions)
    }

    // No article that's still waiting goes before one whose turn has come.
    invariant if request.terms.is_empty() { fills_slots_in_order(request, slots) }
    invariant lists_omissions_in_order(request, omissions)
    invariant every later in ranked[turn..] {
      every omission in omissions { not goes_before(request, later.article, omission.article) }
    }

    // Each article whose turn has come is on the page or in the omissions, and never both.
    invariant every at in 0..request.articles.size {
      times_placed(slots, at) + times_omitted(omissions, at) <= 1
    }

    // None is skipped, since one that's passed over was already placed by a pin.
    invariant every done in ranked[..turn] {
      times_placed(slots, done.article) + times_omitted(omissions, done.article) >= 1
    }

    invariant every omission in omissions { stands(request, omission.article) }
    invariant every later in ranked[turn..] { times_omitted(omissions, later.article) == 0 }

    Candidate { article, strength } = candidate
    prove times_omitted(omissions, article) == 0

    if slot_of(slots, article) is not none {  // An editor pinned it.
      proof what_is_placed_is_shut_out(request, released, slots, article)
      continue
    }

    proof all_that_is_placed_is_ahead(request, slots, article, strength)

    var reasons = obstacles(request, bars, slots, article)
    offer = layout.offer(request, slots, request.articles[article])
    if offer is :slot(slot) and reasons.is_empty() {
      placed = Placement { article, strength, is_pinned: false }
      proof placing_keeps_it_legal(request, slots, slot, placed)
      proof placing_removes_no_obstacle(request, slots, slot, placed)

      // This article isn't ahead of any that was left off, so their reasons are still complete.
      prove every omission in omissions {
        identical(
          ahead_of(request, slots.with_item_at(slot, placed), omission.article),
          ahead_of(request, slots, omission.article),
        )
      }

      proof placing_lets_nothing_in(request, released, slots, slot, placed)
      proof placing_changes_no_earlier_turn(request, released, slots, slot, placed)
      proof what_is_placed_is_shut_out(request, released, slots.with_item_at(slot, placed), article)
      slots[slot] = placed
    } else {
      if offer is :refused(reason) {
        proof what_gets_no_slot_is_shut_out(
          request,
          released,
          slots,
          request.articles[article],
          reason,
        )
        reasons.push(reason)
      }

      prove ends_with_any_lack_of_slot(request, released, slots, request.articles[article], reasons)
      prove is_shut_out(request, released, slots, request.articles[article])
      proof fewer_articles_raise_no_obstacle(request, slots, article, reasons)
      prove if is_full(slots) { reasons.has(:page_full) }
      prove if is_full(ahead_of(request, slots, article)) { is_full(slots) }
      omissions.push(Omission { article, strength, reasons })
    }
  }

  // An article that's set aside had no turn, so it's neither on the page nor in the omissions.
  prove every at in 0..request.articles.size {
    stands(request, at) or (times_placed(slots, at) == 0 and times_omitted(omissions, at) == 0)
  }

  omissions
}
