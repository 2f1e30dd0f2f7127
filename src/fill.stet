// Fills the page from the ranking.

import ./bars { Bars }
import ./layout { Layout }
import ./lemmas
import ./obstacles { obstacles, slot_of }
import ./page { Omission, Placement }
import ./promises {
  accounts_for_all_that_stand, ahead_of, are_all_that_stand, explains_omissions,
  fills_slots_in_order, fits, goes_before, is_full, is_legal, leaves_out_no_reason,
  lists_omissions_in_order, never_favors_the_weaker, omits_at_true_strength, outranks, pinned_part,
  places_at_true_strength, stands, times_omitted, times_placed, wastes_no_slot,
}
import ./ranking { Candidate, rank }
import ./request { Request }

// Makes the page from the pins, and makes it again for as long as that releases another slot.
// Returns the slots and the omissions of the last making.
pub fn make_page(
  request: Request,
  bars: Bars,
  standing: [Size],
  pinned: [Placement?],
  edit layout: Layout,
) -> (List<Placement?>, List<Omission>) {
  ranked = rank(request, standing)
  loop {
    var slots = copy pinned
    omissions = fill(request, bars, layout, ranked, edit slots)
    if not layout.release_empty(slots) { return (slots, omissions) }

    // Each release may lead to another. Reasons take most of a making's time, and only the last
    // one's are kept, so drafts find the rest of the releases.
    while layout.release_empty(draft(request, bars, layout, ranked, pinned)) {}
  }
}

// Returns the slots as fill would leave them.
fn draft(
  request: Request,
  bars: Bars,
  layout: Layout,
  ranked: [Candidate],
  pinned: [Placement?],
) -> List<Placement?> {
  var slots = copy pinned
  for candidate in ranked {
    Candidate { article, strength } = candidate
    if layout.offer(request, slots, request.articles[article]) is :slot(slot)
        and obstacles(request, bars, slots, article).is_empty() {
      slots[slot] = Placement { article, strength, is_pinned: false }
    }
  }

  slots
}

// Gives each standing article in turn, strongest first, the most prominent slot that's open to it.
// So an event is represented by its strongest article that the rules let in. Returns the articles
// that got no slot.
fn fill(
  request: Request,
  bars: Bars,
  layout: Layout,
  ranked: [Candidate],
  edit slots: [Placement?],
) -> List<Omission> {
  proved require bars.are_for(request), is_legal(request, slots)
  proved require places_at_true_strength(request, slots)
  proved require every held in slots {
    if held is some(placed) { placed.is_pinned }
  }

  claim never_favors_the_weaker(request, slots, result)
  claim is_legal(request, slots) and wastes_no_slot(request, slots)
  claim accounts_for_all_that_stand(request, slots, result)
  claim explains_omissions(request, slots, result) and leaves_out_no_reason(request, slots, result)
  claim identical(pinned_part(slots), pinned_part(old slots))
  claim places_at_true_strength(request, slots) and omits_at_true_strength(request, result)
  claim fills_slots_in_order(request, slots) and lists_omissions_in_order(request, result)

  prove every at in 0..request.articles.size { times_placed(slots, at) <= 1 } by {
    lemmas.is_placed_at_most_once(request, slots, at)
  }

  var omissions = List<Omission>()
  for turn, candidate in ranked {
    // The page is legal after every turn, and what was said of earlier articles stays true of it.
    invariant is_legal(request, slots) and explains_omissions(request, slots, omissions)
    invariant never_favors_the_weaker(request, slots, omissions)
    invariant every held in slots {
      every later in ranked[turn..] {
        if held is some(placed) { outranks(request, placed, later.article, later.strength) }
      }
    }

    invariant is_full(slots)
      or every done in ranked[..turn] { not fits(request, slots, request.articles[done.article]) }

    // No article that's still waiting goes before one whose turn has come.
    invariant fills_slots_in_order(request, slots) and lists_omissions_in_order(request, omissions)
    invariant every later in ranked[turn..] {
      every omission in omissions { not goes_before(request, later.article, omission.article) }
    }

    // Each article whose turn has come is on the page or in the omissions, and never both.
    invariant every at in 0..request.articles.size {
      times_placed(slots, at) + times_omitted(omissions, at) <= 1
    }

    // None is skipped, since one that's passed over was already placed by a pin.
    invariant every done in ranked[..turn] {
      times_placed(slots, done.article) + times_omitted(omissions, done.article) >= 1
    }

    invariant every omission in omissions { stands(request, omission.article) }
    invariant every later in ranked[turn..] { times_omitted(omissions, later.article) == 0 }

    Candidate { article, strength } = candidate
    prove times_omitted(omissions, article) == 0

    if slot_of(slots, article) is not none { continue }  // An editor pinned it.

    var reasons = obstacles(request, bars, slots, article)
    offer = layout.offer(request, slots, request.articles[article])
    if offer is :slot(slot) and reasons.is_empty() {
      placed = Placement { article, strength, is_pinned: false }
      proof lemmas.placing_keeps_it_legal(request, slots, slot, placed)
      proof lemmas.placing_removes_no_obstacle(request, slots, slot, placed)

      // This article isn't ahead of any that was left off, so their reasons are still complete.
      prove every omission in omissions {
        identical(
          ahead_of(request, slots.with_item_at(slot, placed), omission.article),
          ahead_of(request, slots, omission.article),
        )
      }

      slots[slot] = placed
    } else {
      if offer is :refused(reason) { reasons.push(reason) }
      proof lemmas.fewer_articles_raise_no_obstacle(request, slots, article, reasons)
      omissions.push(Omission { article, strength, reasons })
    }
  }

  // An article that's set aside had no turn, so it's neither on the page nor in the omissions.
  prove every at in 0..request.articles.size {
    stands(request, at) or (times_placed(slots, at) == 0 and times_omitted(omissions, at) == 0)
  }

  omissions
}
