// The rules that keep an article off a page that's partly filled.

import ./bars { Bars }
import ./page { Placement, Reason }
import ./promises {
  all_have_tag, fits, is_page_for, is_true_of_article, lists_every_obstacle, share,
}
import ./request { Facet, Request }

// Returns each rule that placing the article would break.
pub fn obstacles(request: Request, bars: Bars, slots: [Placement?], article: Size) -> List<Reason> {
  proved require bars.are_for(request), is_page_for(request, slots), article < request.articles.size
  claim result.is_empty() == fits(request, slots, request.articles[article])
  claim every reason in result {
    is_true_of_article(request, slots, request.articles[article], reason)
  }

  claim lists_every_obstacle(request, slots, request.articles[article], result)
  claim not result.has(:page_full)

  var reasons = bars.against(request.articles[article].id)
  if representative(request, slots, request.articles[article].event) is some(slot) {
    reasons.push(:same_event(slot))
  }

  for facet in Facet.all {
    tag = request.articles[article].tag(facet)
    allowed = request.allowance(facet, tag) else continue
    held = slots_with_tag(request, slots, facet, tag)
    if held.size >= allowed { reasons.push(:limit_reached(facet, held)) }
  }

  reasons
}

// Returns the slot that the article is in.
pub fn slot_of(slots: [Placement?], article: Size) -> Size? {
  slots.find_where(held => held is some(placed) and placed.article == article)
}

// Returns the slot that covers the event.
fn representative(request: Request, slots: [Placement?], event: Str) -> Size? {
  slots.find_where(held => held is some(placed) and request.articles[placed.article].event == event)
}

pub fn slots_with_tag(request: Request, slots: [Placement?], facet: Facet, tag: Str) -> List<Size> {
  proved require is_page_for(request, slots)
  claim result.size == share(request, slots, facet, tag)
  claim all_have_tag(request, slots, result, facet, tag)

  var found = List<Size>()
  for slot, held in slots {
    if held is some(placed) and request.articles[placed.article].tag(facet) == tag {
      found.push(slot)
    }
  }

  found
}
