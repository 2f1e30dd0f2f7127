// The two facts about placing an article that both the pins and the ranking's turns rely on.

import ../page { Placement, Reason }
import ../promises { fits, is_legal, is_true_of_article, stands }
import ../request { Request }

pub proof fn placing_keeps_it_legal(
  request: Request,
  slots: [Placement?],
  slot: Size,
  placed: Placement,
) {
  require is_legal(request, slots), slot < slots.size, slots[slot] is none
  require stands(request, placed.article)
  require fits(request, slots, request.articles[placed.article])
  claim is_legal(request, slots.with_item_at(slot, placed))
}

// What didn't fit still doesn't, and every reason that was true still is.
pub proof fn placing_removes_no_obstacle(
  request: Request,
  slots: [Placement?],
  slot: Size,
  placed: Placement,
) {
  require slot < slots.size, slots[slot] is none

  spec after = slots.with_item_at(slot, placed)
  claim every article in request.articles {
    if fits(request, after, article) { fits(request, slots, article) }
  }

  claim every article in request.articles {
    every reason: Reason {
      if is_true_of_article(request, slots, article, reason) {
        is_true_of_article(request, after, article, reason)
      }
    }
  }
}
