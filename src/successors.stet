// Finds the correction that a pin passes to.

import ./bars { Bars }
import ./lemmas
import ./promises { are_all_that_stand, is_successor, may_succeed, successor_of }
import ./request { Request }
import ./screening { find_standing }

// Returns the position of the newest correction of the id, and of two that are equally new, the one
// whose id sorts first. An id that's also retracted or excluded has no successor.
pub fn find_successor(request: Request, bars: Bars, standing: [Size], id: Str) -> Size? {
  proved require bars.are_for(request), are_all_that_stand(request, standing)
  claim result == successor_of(request, id)
  claim match result {
    some(at) => is_successor(request, id, at)
    none => every at in 0..request.articles.size { not may_succeed(request, id, at) }
  }

  if not bars.is_only_corrected(id) { return none }

  // If no article stands under the id, its event is unknown, and a correction about any will do.
  event = find_standing(request, id).map(at => request.articles[at].event)

  // A pin mustn't put an article on the page that's set aside, withdrawn or excluded itself.
  corrections = standing.filter(at => {
    request.articles[at].corrects.has(id)
      and bars.against(request.articles[at].id).is_empty()
      and (event is none or event == request.articles[at].event)
  })

  // As in the ranking, a date in the future counts as new, and no more.
  newest =
    try corrections.min_by(at => (max(request.articles[at].age, 0s), request.articles[at].id[..]))
  proof lemmas.there_is_one_successor(request, id, newest)
  newest
}
