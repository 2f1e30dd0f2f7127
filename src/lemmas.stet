// Facts that the proofs about pins and about filling share.

import ./page { Placement, Reason }
import ./promises {
  Steps, accepts, after_steps, ahead_of, covers, descends_from, descends_within, fits,
  free_reserved, gives_each_its_slot, goes_before, has_no_event_twice, is_first_to_take,
  shows_wanted_article, is_free, shows_named_article, slot_satisfies_pin, is_legal, is_reserved,
  is_settled, is_successor, is_true_of_article, limit_for, lists_every_obstacle, may_take, outranks,
  says_why_no_slot, share, standing_under, stands, stop_of, stops_at, strengths_are_numbers,
  successor_of, tag_of, times_placed, wastes_no_slot,
}
import ./request { Article, Facet, Pin, Request }

pub proof fn placing_keeps_it_legal(
  request: Request,
  slots: [Placement?],
  slot: Size,
  placed: Placement,
) {
  require is_legal(request, slots), slot < slots.size, slots[slot] is none
  require stands(request, placed.article)
  require fits(request, slots, request.articles[placed.article])
  claim is_legal(request, slots.with_item_at(slot, placed))
}

// What didn't fit still doesn't, and every reason that was true still is.
pub proof fn placing_removes_no_obstacle(
  request: Request,
  slots: [Placement?],
  slot: Size,
  placed: Placement,
) {
  require slot < slots.size, slots[slot] is none

  spec after = slots.with_item_at(slot, placed)
  claim every article in request.articles {
    if fits(request, after, article) { fits(request, slots, article) }
  }

  claim every article in request.articles {
    every reason: Reason {
      if is_true_of_article(request, slots, article, reason) {
        is_true_of_article(request, after, article, reason)
      }
    }
  }
}

// Reasons that are complete for a page are complete for the part of it that's ahead of the article.
pub proof fn fewer_articles_raise_no_obstacle(
  request: Request,
  slots: [Placement?],
  article: Size,
  reasons: [Reason],
) {
  require article < request.articles.size
  require lists_every_obstacle(request, slots, request.articles[article], reasons)

  spec ahead = ahead_of(request, slots, article)
  claim lists_every_obstacle(request, ahead, request.articles[article], reasons)

  prove every facet: Facet {
    every tag: Text {
      share(request, ahead, facet, tag) <= share(request, slots, facet, tag)
    }
  }
}

// An article that was on the page twice would put its event there twice.
pub proof fn is_placed_at_most_once(request: Request, slots: [Placement?], at: Size) {
  require has_no_event_twice(request, slots), at < request.articles.size
  claim times_placed(slots, at) <= 1

  spec event = request.articles[at].event
  prove slots.count(held => covers(request, held, event)) <= 1
}

// The tag will be at its limit once its reserved slots are filled.
pub spec fn is_spoken_for(
  request: Request,
  released: [Bool],
  slots: [Placement?],
  facet: Facet,
  tag: Str,
) -> Bool {
  limit_for(request, facet, tag) is some(limit)
    and limit
      <= share(request, slots, facet, tag) + free_reserved(request, released, slots, facet, tag)
}

// This is why an article that gets no slot at its turn can't be added later. Unlike being down to
// kept places, it stays true as the page fills.
pub spec fn is_shut_out(
  request: Request,
  released: [Bool],
  slots: [Placement?],
  article: Article,
) -> Bool {
  not fits(request, slots, article)
    or is_spoken_for(request, released, slots, :region, article.region)
    or is_spoken_for(request, released, slots, :topic, article.topic)
    or every slot in 0..slots.size {
      not (is_free(slots, slot) and accepts(request, released, slot, article))
    }
}

pub proof fn what_is_placed_is_shut_out(
  request: Request,
  released: [Bool],
  slots: [Placement?],
  at: Size,
) {
  require at < request.articles.size
  require slots.any(held => held is some(placed) and placed.article == at)
  claim is_shut_out(request, released, slots, request.articles[at])
}

pub proof fn what_gets_no_slot_is_shut_out(
  request: Request,
  released: [Bool],
  slots: [Placement?],
  article: Article,
  reason: Reason,
) {
  require says_why_no_slot(request, released, slots, article, reason)
  claim is_shut_out(request, released, slots, article)
  claim every slot in 0..slots.size { not may_take(request, released, slots, slot, article) }
}

pub proof fn placing_lets_nothing_in(
  request: Request,
  released: [Bool],
  slots: [Placement?],
  slot: Size,
  placed: Placement,
) {
  require placed.article < request.articles.size, is_free(slots, slot)
  require accepts(request, released, slot, request.articles[placed.article])

  spec after = slots.with_item_at(slot, placed)
  claim every article in request.articles {
    if is_shut_out(request, released, slots, article) {
      is_shut_out(request, released, after, article)
    }
  }

  prove every facet: Facet {
    every tag: Text {
      if is_spoken_for(request, released, slots, facet, tag) {
        is_spoken_for(request, released, after, facet, tag)
      }
    }
  } by {
    placing_keeps_it_spoken_for(request, released, slots, slot, placed, facet, tag)
  }
}

// A reserved slot only accepts its own tag, so filling it moves a place from kept to used.
proof fn placing_keeps_it_spoken_for(
  request: Request,
  released: [Bool],
  slots: [Placement?],
  slot: Size,
  placed: Placement,
  facet: Facet,
  tag: Str,
) {
  require placed.article < request.articles.size, is_free(slots, slot)
  require accepts(request, released, slot, request.articles[placed.article])

  spec after = slots.with_item_at(slot, placed)
  claim if is_spoken_for(request, released, slots, facet, tag) {
    is_spoken_for(request, released, after, facet, tag)
  }

  prove if is_reserved(request, released, slot, facet, tag) {
    tag_of(request.articles[placed.article], facet) == tag
  }

  count_differs_at(
    range_list(0, slots.size),
    slot,
    each => is_free(slots, each) and is_reserved(request, released, each, facet, tag),
    each => is_free(after, each) and is_reserved(request, released, each, facet, tag),
  )
}

// No free slot is still reserved, so a tag that's spoken for is at its limit.
pub proof fn a_settled_page_wastes_no_slot(
  request: Request,
  released: [Bool],
  slots: [Placement?],
) {
  require is_settled(request, released, slots)
  require every at, article in request.articles {
    if stands(request, at) { is_shut_out(request, released, slots, article) }
  }

  claim wastes_no_slot(request, slots)

  prove every facet: Facet {
    every tag: Text { free_reserved(request, released, slots, facet, tag) == 0 }
  }
}

// When an article's turn comes, the page is just the pins and the articles that go before it.
pub proof fn all_that_is_placed_is_ahead(
  request: Request,
  slots: [Placement?],
  article: Size,
  strength: F64,
) {
  require stands(request, article)
  require every held in slots {
    if held is some(placed) {
      stands(request, placed.article)
        and placed.article != article
        and outranks(request, placed, article, strength)
    }
  }

  claim if strengths_are_numbers(request) { identical(ahead_of(request, slots, article), slots) }

  prove every held in slots {
    if held is some(placed) and strengths_are_numbers(request) {
      goes_before(request, placed.article, article) or goes_before(request, article, placed.article)
    }
  }
}

pub proof fn placing_changes_no_earlier_turn(
  request: Request,
  released: [Bool],
  slots: [Placement?],
  slot: Size,
  placed: Placement,
) {
  require placed.article < request.articles.size, not placed.is_pinned
  require is_first_to_take(request, released, slots, slot, request.articles[placed.article])
  require every held in slots {
    if held is some(earlier) { outranks(request, earlier, placed.article, placed.strength) }
  }

  spec after = slots.with_item_at(slot, placed)
  claim if identical(ahead_of(request, slots, placed.article), slots)
      and gives_each_its_slot(request, released, slots) {
    gives_each_its_slot(request, released, after)
  }

  prove identical(
    ahead_of(request, after, placed.article),
    ahead_of(request, slots, placed.article),
  )
  prove every held in slots {
    if held is some(earlier) and not earlier.is_pinned {
      identical(
        ahead_of(request, after, earlier.article),
        ahead_of(request, slots, earlier.article),
      )
    }
  }
}

pub proof fn there_is_one_successor(request: Request, id: Str, at: Size) {
  require is_successor(request, id, at)
  claim successor_of(request, id) == at
}

// Steps that have stopped go no further.
proof fn nothing_follows_a_stop(request: Request, id: Str, count: Int, at: Int, later: Int) {
  require 1 <= count < later, after_steps(request, id, count) == at
  require successor_of(request, request.articles[at].id) is none
  claim after_steps(request, id, later) is none

  if later > count + 1 { nothing_follows_a_stop(request, id, count, at, later - 1) }
}

pub proof fn there_is_one_stop(request: Request, id: Str, count: Int, at: Size) {
  require count >= 1, after_steps(request, id, count) == at
  require successor_of(request, request.articles[at].id) is none
  claim stop_of(request, id) == at

  prove stops_at(request, id, at)
  prove every steps: Steps {
    if after_steps(request, id, steps.count) is some(other)
        and successor_of(request, request.articles[other].id) is none {
      other == at
    }
  } by {
    if after_steps(request, id, steps.count) is some(other) {
      if steps.count > count { nothing_follows_a_stop(request, id, count, at, steps.count) }
      if max(steps.count, 1) < count {
        nothing_follows_a_stop(request, id, max(steps.count, 1), other, count)
      }
    }
  }
}

// The step from the id, and from each visited article, leads to a visited one or to this one.
pub spec fn leads_only_to(request: Request, id: Str, visited: [Bool], at: Int) -> Bool {
  visited.size == request.articles.size
    and successor_of(request, id) is some(first)
    and (first == at or visited[first])
    and every i, article in request.articles {
      if visited[i] {
        successor_of(request, article.id) is some(next) and (next == at or visited[next])
      }
    }
}

proof fn a_ring_is_never_left(request: Request, id: Str, visited: [Bool], at: Size, count: Int) {
  require leads_only_to(request, id, visited, at), at < visited.size, visited[at]
  claim after_steps(request, id, count) is some(reached) and visited[reached]

  if count > 1 { a_ring_is_never_left(request, id, visited, at, count - 1) }
}

pub proof fn a_ring_has_no_stop(request: Request, id: Str, visited: [Bool], at: Size) {
  require leads_only_to(request, id, visited, at), at < visited.size, visited[at]
  claim stop_of(request, id) is none

  prove every steps: Steps {
    after_steps(request, id, steps.count) is some(reached) and visited[reached]
  } by {
    a_ring_is_never_left(request, id, visited, at, steps.count)
  }
}

// Each step leads to a later version of the same story.
proof fn steps_keep_to_the_story(request: Request, id: Str, count: Int) {
  claim if after_steps(request, id, count) is some(at) {
    descends_within(request, request.articles[at], id, count)
      and (if standing_under(request, id) is some(original) {
        request.articles[at].event == original.event
      })
  }

  if count > 1 {
    steps_keep_to_the_story(request, id, count - 1)
    if after_steps(request, id, count - 1) is some(previous) {
      prove identical(
        standing_under(request, request.articles[previous].id),
        request.articles[previous],
      )
    }
  }
}

// A pin that stops at a correction named a corrected id, and has reached its story's last version.
pub proof fn a_stop_is_a_later_version(request: Request, id: Str) {
  claim if stop_of(request, id) is some(at) {
    stands(request, at)
      and stops_at(request, id, at)
      and successor_of(request, id) is not none
      and stop_of(request, request.articles[at].id) is none
      and descends_from(request, request.articles[at], id)
      and (if standing_under(request, id) is some(original) {
        request.articles[at].event == original.event
      })
  }

  prove every steps: Steps {
    if after_steps(request, id, steps.count) is some(at) {
      descends_within(request, request.articles[at], id, steps.count)
        and (if standing_under(request, id) is some(original) {
          request.articles[at].event == original.event
        })
    }
  } by {
    steps_keep_to_the_story(request, id, steps.count)
  }
}

// What's corrected is never on the page, and no other article there has the id of a pin's stop.
pub proof fn only_its_stop_follows_a_pin(request: Request, slots: [Placement?], pin: Pin) {
  require is_legal(request, slots)
  claim match stop_of(request, pin.article) {
    none => shows_wanted_article(request, slots, pin) == shows_named_article(request, slots, pin)
    some(at) => not shows_named_article(request, slots, pin) and every slot, held in slots {
      slot_satisfies_pin(request, slots, pin, slot)
        == (request.slots[slot] == pin.slot and held is some(placed) and placed.article == at)
    }
  }
}
