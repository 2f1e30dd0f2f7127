// Finds the articles that can't be on the page, whatever else is on it.

import ./page { Reason }
import ./request { Request }

// Each map takes an article's id to the position of the first article that withdraws it.
pub type Bars { corrections: Map<Text, Size>, retractions: Map<Text, Size>, exclusions: Set<Text> }

// A notice counts even if it's withdrawn itself, since that doesn't make the original right.
pub fn Bars.new(request: Request) -> Bars {
  var corrections = Map<Text, Size>(), retractions = Map<Text, Size>()
  for at, notice in request.articles {
    note_withdrawn(edit corrections, notice.corrects, at)
    note_withdrawn(edit retractions, notice.retracts, at)
  }

  Bars { corrections, retractions, exclusions: Set.of(request.exclusions) }
}

fn note_withdrawn(edit notices: Map<Text, Size>, ids: [Text], notice: Size) {
  for id in ids {
    if not notices.has(id) { notices[id] = notice }
  }
}

pub fn Bars.against(self, id: Str) -> List<Reason> {
  var reasons = List<Reason>()
  if @retractions.get(id) is some(notice) { reasons.push(:retracted(notice)) }
  if @corrections.get(id) is some(notice) { reasons.push(:corrected(notice)) }
  if @exclusions.has(id) { reasons.push(:excluded) }
  reasons
}
