// Fills the page from the ranking.

import ./bars { Bars }
import ./obstacles { obstacles, slot_of }
import ./page { Omission, Placement }
import ./promises { is_legal }
import ./lemmas { placing_keeps_it_legal }
import ./ranking { Candidate, rank }
import ./request { Request }

// Gives each article in turn, strongest first, the most prominent slot that's free. So an event is
// represented by its strongest article that the rules let in. Returns the articles that got no
// slot.
pub fn fill(request: Request, bars: Bars, edit slots: [Placement?]) -> List<Omission> {
  proved require bars.are_for(request), is_legal(request, slots)
  claim is_legal(request, slots)

  var omissions = List<Omission>()
  for candidate in rank(request.articles, request.half_life) {
    invariant is_legal(request, slots)

    Candidate { article, strength } = candidate
    if slot_of(slots, article) is not none { continue }  // An editor pinned it.

    var reasons = obstacles(request, bars, slots, article)
    match slots.find_where(held => held is none) {
      some(free) => if reasons.is_empty() {
        placed = Placement { article, strength, is_pinned: false }
        proof placing_keeps_it_legal(request, slots, free, placed)
        slots[free] = placed
      }
      none => reasons.push(:page_full)
    }

    if not reasons.is_empty() { omissions.push(Omission { article, strength, reasons }) }
  }

  omissions
}
