// Finds the articles that can't be on the page, whatever else is on it.

import ./page { Reason }
import ./request { Request }

// Each map takes an article's id to the position of the first article that withdraws it.
pub type Bars { corrections: Map<Text, Size>, retractions: Map<Text, Size>, exclusions: Set<Text> }

// These are all of the request's bars, and no others.
pub spec fn Bars.are_for(self, request: Request) -> Bool {
  every id: Text {
    @exclusions.has(id) == request.exclusions.has(id)
      and @corrections.has(id) == request.articles.any(notice => notice.corrects.has(id))
      and @retractions.has(id) == request.articles.any(notice => notice.retracts.has(id))
      and cite_real_notices(request, @corrections, @retractions, id)
  }
}

// The notices that are recorded for the id really do withdraw it, and no earlier ones do.
spec fn cite_real_notices(
  request: Request,
  corrections: Map<Text, Size>,
  retractions: Map<Text, Size>,
  id: Str,
) -> Bool {
  (if corrections.get(id) is some(at) {
    at < request.articles.size
      and request.articles[at].corrects.has(id)
      and every earlier in 0..at { not request.articles[earlier].corrects.has(id) }
  })
    and (if retractions.get(id) is some(at) {
      at < request.articles.size
        and request.articles[at].retracts.has(id)
        and every earlier in 0..at { not request.articles[earlier].retracts.has(id) }
    })
}

// A notice counts even if it's withdrawn or set aside itself, since that doesn't make the original
// right.
pub fn Bars.new(request: Request) -> Bars {
  claim result.are_for(request)

  var corrections = Map<Text, Size>(), retractions = Map<Text, Size>()
  for at, notice in request.articles {
    invariant every id: Text {
      corrections.has(id) == request.articles[..at].any(done => done.corrects.has(id))
        and retractions.has(id) == request.articles[..at].any(done => done.retracts.has(id))
        and cite_real_notices(request, corrections, retractions, id)
    }

    note_withdrawn(edit corrections, notice.corrects, at)
    note_withdrawn(edit retractions, notice.retracts, at)
  }

  Bars { corrections, retractions, exclusions: Set.of(request.exclusions) }
}

fn note_withdrawn(edit notices: Map<Text, Size>, ids: [Text], notice: Size) {
  claim every id: Text {
    notices.get(id) == ((old notices).get(id) else if ids.has(id) { some(notice) } else { none })
  }

  for id in ids {
    if not notices.has(id) { notices[id] = notice }
  }
}

pub fn Bars.against(self, id: Str) -> List<Reason> {
  var reasons = List<Reason>()
  if @retractions.get(id) is some(notice) { reasons.push(:retracted(notice)) }
  if @corrections.get(id) is some(notice) { reasons.push(:corrected(notice)) }
  if @exclusions.has(id) { reasons.push(:excluded) }
  reasons
}

pub fn Bars.is_only_corrected(self, id: Str) -> Bool {
  @corrections.has(id) and not @retractions.has(id) and not @exclusions.has(id)
}
