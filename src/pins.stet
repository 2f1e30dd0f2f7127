// Places the editors' pins, and reports those that can't be followed.

import ./bars { Bars }
import ./obstacles { obstacles, slot_of }
import ./page { Conflict, Placement, Reason }
import ./promises { is_legal }
import ./lemmas { placing_keeps_it_legal }
import ./ranking { strength }
import ./request { Pin, Request }

// Returns a page that has only the pins. Of two that conflict, the earlier one stands.
pub fn place_pins(request: Request, bars: Bars) -> List<Placement?> {
  proved require bars.are_for(request)
  claim is_legal(request, result)

  var slots = List<Placement?>.filled(request.slots.size, none)
  for pin in request.pins {
    invariant is_legal(request, slots)

    article = request.find_article(pin.article) else continue
    slot = request.find_slot(pin.slot) else continue
    if slots[slot] is none and obstacles(request, bars, slots, article).is_empty() {
      placed = Placement {
        article,
        strength: strength(request.articles[article], request.half_life),
        is_pinned: true,
      }

      proof placing_keeps_it_legal(request, slots, slot, placed)
      slots[slot] = placed
    }
  }

  slots
}

// Returns the pins that aren't in place. Each is compared with all the pins that stand, even the
// later ones, so that an editor who mends one conflict isn't surprised by another.
pub fn find_conflicts(request: Request, bars: Bars, slots: [Placement?]) -> List<Conflict> {
  proved require bars.are_for(request), is_legal(request, slots)

  var conflicts = List<Conflict>()
  for at, pin in request.pins {
    reasons = objections(request, bars, slots, pin)
    if not reasons.is_empty() { conflicts.push(Conflict { pin: at, reasons }) }
  }

  conflicts
}

// Returns nothing for a pin that's in place, so two editors who make the same choice don't
// conflict.
fn objections(request: Request, bars: Bars, slots: [Placement?], pin: Pin) -> List<Reason> {
  proved require bars.are_for(request), is_legal(request, slots)

  article = request.find_article(pin.article) else return [:unknown_article]
  slot = request.find_slot(pin.slot) else return [:unknown_slot]
  if slots[slot] is some(placed) and placed.article == article { return [] }

  // An article that's on the page would otherwise be reported as its own rival.
  var reasons: List<Reason> = match slot_of(slots, article) {
    some(other) => [:pinned_elsewhere(other)]
    none => obstacles(request, bars, slots, article)
  }

  if slots[slot] is not none { reasons.push(:slot_taken(slot)) }
  reasons
}
