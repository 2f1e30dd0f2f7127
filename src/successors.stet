// Follows each pin from correction to correction, to the one where it stops.

part lemmas/successors

import ./bars { Bars }
import ./promises {
  Steps, after_steps, are_stops, is_successor, may_succeed, stop_of, stops_at, successor_of,
}
import ./request { Article, Request }
import ./screening { Standing }

// The position of the correction that a pin moves to next, from an id or from an article. Steps go
// by position, since looking up an id at each would make many pins on a long chain slow.
type Successors { by_id: Map<Text, Size>, by_position: List<Size?> }

spec fn Successors.are_for(self, request: Request) -> Bool {
  (every id: Text { @by_id.get(id) == successor_of(request, id) })
    and @by_position.size == request.articles.size
    and every at, article in request.articles {
      @by_position[at] == successor_of(request, article.id)
    }
}

// Returns the position of the correction where each pin stops. That's none for a pin that doesn't
// move, or whose steps lead round in a ring.
pub fn find_stops(request: Request, bars: Bars, standing: Standing) -> List<Size?> {
  proved require bars.are_for(request), standing.is_for(request)
  claim are_stops(request, result)

  // This only saves time.
  if not request.pins.any(pin => may_move(bars, pin.article)) {
    prove every pin in request.pins { successor_of(request, pin.article) is none }
    return List.filled(request.pins.size, none)
  }

  successors = Successors(request, bars, standing)
  request.pins.map(pin => successors.follow(request, pin.article))
}

fn Successors.follow(self, request: Request, id: Str) -> Size? {
  proved require @are_for(request)
  claim result == stop_of(request, id)

  var at = try @by_id.get(id)
  var visited = List.filled(request.articles.size, false)
  spec var count = 1
  while @by_position[at] is some(next) {
    invariant count >= 1 and after_steps(request, id, count) == at

    // So once the pin comes back to an article, it can never leave those that it has visited.
    invariant leads_only_to(request, id, visited, at)
    decreases visited.count(is_visited => not is_visited)

    if visited[at] {
      proof a_ring_has_no_stop(request, id, visited, at)
      return none
    }

    visited[at] = true
    at = next
    spec count += 1
  }

  proof there_is_one_stop(request, id, count, at)
  at
}

// A correction that's barred itself isn't skipped, or a pin would fall back on an outdated one.
fn Successors.new(request: Request, bars: Bars, standing: Standing) -> Successors {
  proved require bars.are_for(request), standing.is_for(request)
  claim result.are_for(request)
  claim every id: Text {
    every at in 0..request.articles.size {
      if may_succeed(request, id, at) { result.by_id.has(id) }
    }
  }

  var by_id = Map<Text, Size>()
  for turn, at in standing.positions {
    invariant every id: Text {
      is_newest_of(request, id, by_id.get(id), standing.positions[..turn])
    }

    spec before = by_id
    correction = request.articles[at]
    for done, id in correction.corrects {
      invariant every other: Text {
        by_id.get(other)
          == if correction.corrects[..done].has(other)
              and may_succeed(request, other, at)
              and not (before.get(other) is some(rival)
                and is_newer(request.articles[rival], correction)) {
                  some(at)
                } else {
                  before.get(other)
                }
      }

      if not may_move(bars, id) { continue }

      // If no article stands under the id, its event is unknown, so any will do.
      if standing.by_id.get(id) is some(original)
          and request.articles[original].event != correction.event {
        continue
      }

      if by_id.get(id) is some(rival) and is_newer(request.articles[rival], correction) { continue }

      by_id[id] = at
    }
  }

  prove every id: Text { by_id.get(id) == successor_of(request, id) } by {
    if by_id.get(id) is some(at) { there_is_one_successor(request, id, at) }
  }

  by_position = request.articles.map(article => by_id.get(article.id))
  Successors { by_id, by_position }
}

// Of these articles, what was found is the newest that may succeed the id, if any may.
spec fn is_newest_of(request: Request, id: Str, found: Size?, positions: [Size]) -> Bool {
  (if found is some(at) { may_succeed(request, id, at) }) and every other in positions {
    if may_succeed(request, id, other) {
      found is some(at) and (at == other or is_newer(request.articles[at], request.articles[other]))
    }
  }
}

// The empty id names no article, though a caller that splits an empty field may "correct" it.
fn may_move(bars: Bars, id: Str) -> Bool { not id.is_empty() and bars.is_only_corrected(id) }

// Unlike the ranking, this tells dates in the future apart. On a tie, the id that sorts first wins.
fn is_newer(a: Article, b: Article) -> Bool { (a.age, a.id[..]) < (b.age, b.id[..]) }
