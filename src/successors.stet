// Follows each pin from correction to correction, to the one where it stops.

import ./bars { Bars }
import ./promises { are_all_that_stand, are_stops, stop_of, successor_of }
import ./request { Article, Request }

// Takes an id to the position of the correction that a pin of it moves to next.
type Successors = Map<Text, Size>

spec fn are_successors(request: Request, successors: Successors) -> Bool {
  every id: Text { successors.get(id) == successor_of(request, id) }
}

// Returns the position of the correction where each pin stops. That's none for a pin that doesn't
// move, or whose steps lead round in a ring.
pub fn find_stops(request: Request, bars: Bars, standing: [Size]) -> List<Size?> {
  proved require bars.are_for(request), are_all_that_stand(request, standing)
  claim are_stops(request, result)

  // This only saves time.
  if not request.pins.any(pin => may_move(bars, pin.article)) {
    return List.filled(request.pins.size, none)
  }

  successors = find_successors(request, bars, standing)
  request.pins.map(pin => follow(request, successors, pin.article))
}

fn follow(request: Request, successors: Successors, id: Str) -> Size? {
  proved require are_successors(request, successors)
  claim result == stop_of(request, id)

  var at = try successors.get(id)
  var visited = List.filled(request.articles.size, false)
  while successors.get(request.articles[at].id) is some(next) {
    decreases visited.count(is_visited => not is_visited)

    if visited[at] { return none }
    visited[at] = true
    at = next
  }

  at
}

// A correction that's barred itself isn't skipped, or a pin would fall back on an outdated one.
fn find_successors(request: Request, bars: Bars, standing: [Size]) -> Successors {
  proved require bars.are_for(request), are_all_that_stand(request, standing)
  claim are_successors(request, result)

  events = Map.of(standing, at => (request.articles[at].id[..], request.articles[at].event[..]))
  var successors = Successors()
  for at in standing {
    correction = request.articles[at]
    for id in correction.corrects {
      if not may_move(bars, id) { continue }

      // If no article stands under the id, its event is unknown, and a correction about any will
      // do.
      if events.get(id) is some(event) and event != correction.event { continue }
      if successors.get(id) is some(rival) and is_newer(request.articles[rival], correction) {
        continue
      }

      successors[id] = at
    }
  }

  successors
}

// The empty id names no article, though a caller that splits an empty field may "correct" it.
fn may_move(bars: Bars, id: Str) -> Bool { not id.is_empty() and bars.is_only_corrected(id) }

// Unlike the ranking, this tells dates in the future apart. On a tie, the id that sorts first wins.
fn is_newer(a: Article, b: Article) -> Bool { (a.age, a.id[..]) < (b.age, b.id[..]) }
