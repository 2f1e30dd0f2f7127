// Facts that the proofs about pins and about filling share.

import ./page { Placement, Reason }
import ./promises {
  ahead_of, covers, fits, has_no_event_twice, is_legal, is_true, lists_every_obstacle, share,
  stands, times_placed,
}
import ./request { Facet, Request }

pub proof fn placing_keeps_it_legal(
  request: Request,
  slots: [Placement?],
  slot: Size,
  placed: Placement,
) {
  require is_legal(request, slots), slot < slots.size, slots[slot] is none
  require stands(request, placed.article)
  require fits(request, slots, request.articles[placed.article])
  claim is_legal(request, slots.with_item_at(slot, placed))
}

// What didn't fit still doesn't, and every reason that was true still is.
pub proof fn placing_removes_no_obstacle(
  request: Request,
  slots: [Placement?],
  slot: Size,
  placed: Placement,
) {
  require slot < slots.size, slots[slot] is none

  spec after = slots.with_item_at(slot, placed)
  claim every article in request.articles {
    if fits(request, after, article) { fits(request, slots, article) }
  }

  claim every article in request.articles {
    every reason: Reason {
      if is_true(request, slots, article, reason) { is_true(request, after, article, reason) }
    }
  }
}

// Reasons that are complete for a page are complete for the part of it that's ahead of the article.
pub proof fn fewer_articles_raise_no_obstacle(
  request: Request,
  slots: [Placement?],
  article: Size,
  reasons: [Reason],
) {
  require article < request.articles.size
  require lists_every_obstacle(request, slots, request.articles[article], reasons)

  spec ahead = ahead_of(request, slots, article)
  claim lists_every_obstacle(request, ahead, request.articles[article], reasons)

  prove every facet: Facet {
    every tag: Text {
      share(request, ahead, facet, tag) <= share(request, slots, facet, tag)
    }
  }
}

// An article that was on the page twice would put its event there twice.
pub proof fn is_placed_at_most_once(request: Request, slots: [Placement?], at: Size) {
  require has_no_event_twice(request, slots), at < request.articles.size
  claim times_placed(slots, at) <= 1

  spec event = request.articles[at].event
  prove slots.count(held => covers(request, held, event)) <= 1
}
