// Fills the page from the ranking.

import ./bars { Bars }
import ./obstacles { obstacles, slot_of }
import ./page { Omission, Placement }
import ./ranking { Candidate, rank }
import ./request { Request }

// Gives each article in turn, strongest first, the most prominent slot that's free. So an event is
// represented by its strongest article that the rules let in. Returns the articles that got no
// slot.
pub fn fill(request: Request, bars: Bars, edit slots: [Placement?]) -> List<Omission> {
  var omissions = List<Omission>()
  for candidate in rank(request.articles, request.half_life) {
    Candidate { article, strength } = candidate
    if slot_of(slots, article) is not none { continue }  // An editor pinned it.

    var reasons = obstacles(request, bars, slots, article)
    match slots.find_where(held => held is none) {
      some(free) => if reasons.is_empty() {
        slots[free] = Placement { article, strength, is_pinned: false }
      }
      none => reasons.push(:page_full)
    }

    if not reasons.is_empty() { omissions.push(Omission { article, strength, reasons }) }
  }

  omissions
}
