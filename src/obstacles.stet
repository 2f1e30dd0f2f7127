// The rules that keep an article off a page that's partly filled.

import ./page { Placement, Reason }
import ./request { Request }

// Returns each rule that placing the article would break.
pub fn obstacles(request: Request, slots: [Placement?], article: Size) -> List<Reason> {
  var reasons = List<Reason>()
  if representative(request, slots, request.articles[article].event) is some(slot) {
    reasons.push(:same_event(slot))
  }

  reasons
}

// Returns the slot that covers the event.
fn representative(request: Request, slots: [Placement?], event: Str) -> Size? {
  slots.find_where(held => held is some(placed) and request.articles[placed.article].event == event)
}
