// A pin's steps from correction to correction, and where they stop.

part of promises

// The article at this position may take a pin from the id. It stands and corrects the id, which
// isn't empty, retracted or excluded, and is about the event of any article standing under the id.
pub spec fn may_succeed(request: Request, id: Str, at: Int) -> Bool {
  id != ""
    and not request.exclusions.has(id)
    and not request.articles.any(notice => notice.retracts.has(id))
    and stands(request, at)
    and request.articles[at].corrects.has(id)
    and (if standing_under(request, id) is some(original) {
      original.event == request.articles[at].event
    })
}

// Of the articles that may succeed the id, it has the latest date, and then the id that sorts
// first.
pub spec fn is_successor(request: Request, id: Str, at: Int) -> Bool {
  may_succeed(request, id, at) and every other, rival in request.articles {
    if other != at and may_succeed(request, id, other) {
      request.articles[at].age < rival.age
        or (request.articles[at].age == rival.age and request.articles[at].id < rival.id)
    }
  }
}

pub spec fn successor_of(request: Request, id: Str) -> Int? {
  range_list(0, request.articles.size).find_where(at => is_successor(request, id, at))
}

// Any number of steps, without even an Int's limit.
pub spec data Steps { count: Int }

// Where a pin of the id is after one step or more, or none if it stopped before the last of them.
pub spec fn after_steps(request: Request, id: Str, count: Int) -> Int? {
  claim if result is some(at) {
    stands(request, at) and successor_of(request, id) is not none
  }

  if count <= 1 { return successor_of(request, id) }
  previous = try request.articles.get(try after_steps(request, id, count - 1))
  successor_of(request, previous.id)
}

// A pin of the id gets to the article at this position, and no correction takes it further.
pub spec fn stops_at(request: Request, id: Str, at: Int) -> Bool {
  request.articles.get(at) is some(article)
    and successor_of(request, article.id) is none
    and any steps: Steps { after_steps(request, id, steps.count) == at }
}

// This is none for a pin that doesn't move, or whose steps lead round in a ring.
pub spec fn stop_of(request: Request, id: Str) -> Int? {
  opaque

  claim if result is some(at) { 0 <= at < request.articles.size }

  range_list(0, request.articles.size).find_where(at => stops_at(request, id, at))
}

// These are where the request's pins stop, in their order.
pub spec fn are_stops(request: Request, stops: [Size?]) -> Bool {
  stops.size == request.pins.size
    and every at, pin in request.pins { stops[at] == stop_of(request, pin.article) }
}

// The article corrects the id, or corrects an article that does, and so on.
pub spec fn descends_from(request: Request, article: Article, id: Str) -> Bool {
  any steps: Steps { descends_within(request, article, id, steps.count) }
}

pub spec fn descends_within(request: Request, article: Article, id: Str, count: Int) -> Bool {
  article.corrects.has(id)
    or (count > 1 and any earlier in request.articles {
      article.corrects.has(earlier.id) and descends_within(request, earlier, id, count - 1)
    })
}
