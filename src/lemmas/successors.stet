// Why a pin's steps have one stop, or none if they meet a ring.

part of successors

proof fn there_is_one_successor(request: Request, id: Str, at: Size) {
  require is_successor(request, id, at)
  claim successor_of(request, id) == at
}

// Steps that have stopped go no further.
proof fn nothing_follows_a_stop(request: Request, id: Str, count: Int, at: Int, later: Int) {
  require 1 <= count < later, after_steps(request, id, count) == at
  require successor_of(request, request.articles[at].id) is none
  claim after_steps(request, id, later) is none

  if later > count + 1 { nothing_follows_a_stop(request, id, count, at, later - 1) }
}

proof fn there_is_one_stop(request: Request, id: Str, count: Int, at: Size) {
  require count >= 1, after_steps(request, id, count) == at
  require successor_of(request, request.articles[at].id) is none
  claim stop_of(request, id) == at

  prove stops_at(request, id, at)
  prove every steps: Steps {
    if after_steps(request, id, steps.count) is some(other)
        and successor_of(request, request.articles[other].id) is none {
      other == at
    }
  } by {
    if after_steps(request, id, steps.count) is some(other) {
      if steps.count > count { nothing_follows_a_stop(request, id, count, at, steps.count) }
      if max(steps.count, 1) < count {
        nothing_follows_a_stop(request, id, max(steps.count, 1), other, count)
      }
    }
  }
}

// The step from the id, and from each visited article, leads to a visited one or to this one.
spec fn leads_only_to(request: Request, id: Str, visited: [Bool], at: Int) -> Bool {
  visited.size == request.articles.size
    and successor_of(request, id) is some(first)
    and (first == at or visited[first])
    and every i, article in request.articles {
      if visited[i] {
        successor_of(request, article.id) is some(next) and (next == at or visited[next])
      }
    }
}

proof fn a_ring_is_never_left(request: Request, id: Str, visited: [Bool], at: Size, count: Int) {
  require leads_only_to(request, id, visited, at), at < visited.size, visited[at]
  claim after_steps(request, id, count) is some(reached) and visited[reached]

  if count > 1 { a_ring_is_never_left(request, id, visited, at, count - 1) }
}

proof fn a_ring_has_no_stop(request: Request, id: Str, visited: [Bool], at: Size) {
  require leads_only_to(request, id, visited, at), at < visited.size, visited[at]
  claim stop_of(request, id) is none

  prove every steps: Steps {
    after_steps(request, id, steps.count) is some(reached) and visited[reached]
  } by {
    a_ring_is_never_left(request, id, visited, at, steps.count)
  }
}
