// Why each turn keeps what's promised of a making, and why the last making wastes no slot.

part of fill

// Reasons that are complete for a page are complete for the part of it that's ahead of the article.
proof fn fewer_articles_raise_no_obstacle(
  request: Request,
  slots: [Placement?],
  article: Size,
  reasons: [Reason],
) {
  require article < request.articles.size
  require lists_every_obstacle(request, slots, request.articles[article], reasons)

  spec ahead = ahead_of(request, slots, article)
  claim lists_every_obstacle(request, ahead, request.articles[article], reasons)

  prove every facet: Facet {
    every tag: Text {
      share(request, ahead, facet, tag) <= share(request, slots, facet, tag)
    }
  }
}

// An article that was on the page twice would put its event there twice.
proof fn is_placed_at_most_once(request: Request, slots: [Placement?], at: Size) {
  require has_no_event_twice(request, slots), at < request.articles.size
  claim times_placed(slots, at) <= 1

  spec event = request.articles[at].event
  prove slots.count(held => covers(request, held, event)) <= 1
}

// The tag will be at its limit once its reserved slots are filled.
spec fn is_spoken_for(
  request: Request,
  released: [Bool],
  slots: [Placement?],
  facet: Facet,
  tag: Str,
) -> Bool {
  limit_for(request, facet, tag) is some(limit)
    and limit
      <= share(request, slots, facet, tag) + free_reserved(request, released, slots, facet, tag)
}

// This is why an article that gets no slot at its turn can't be added later. Unlike being down to
// kept places, it stays true as the page fills.
spec fn is_shut_out(
  request: Request,
  released: [Bool],
  slots: [Placement?],
  article: Article,
) -> Bool {
  not fits(request, slots, article)
    or is_spoken_for(request, released, slots, :region, article.region)
    or is_spoken_for(request, released, slots, :topic, article.topic)
    or every slot in 0..slots.size {
      not (is_free(slots, slot) and accepts(request, released, slot, article))
    }
}

proof fn what_is_placed_is_shut_out(
  request: Request,
  released: [Bool],
  slots: [Placement?],
  at: Size,
) {
  require at < request.articles.size
  require slots.any(held => held is some(placed) and placed.article == at)
  claim is_shut_out(request, released, slots, request.articles[at])
}

proof fn what_gets_no_slot_is_shut_out(
  request: Request,
  released: [Bool],
  slots: [Placement?],
  article: Article,
  reason: Reason,
) {
  require says_why_no_slot(request, released, slots, article, reason)
  claim is_shut_out(request, released, slots, article)
  claim every slot in 0..slots.size { not may_take(request, released, slots, slot, article) }
}

proof fn placing_lets_nothing_in(
  request: Request,
  released: [Bool],
  slots: [Placement?],
  slot: Size,
  placed: Placement,
) {
  require placed.article < request.articles.size, is_free(slots, slot)
  require accepts(request, released, slot, request.articles[placed.article])

  spec after = slots.with_item_at(slot, placed)
  claim every article in request.articles {
    if is_shut_out(request, released, slots, article) {
      is_shut_out(request, released, after, article)
    }
  }

  prove every facet: Facet {
    every tag: Text {
      if is_spoken_for(request, released, slots, facet, tag) {
        is_spoken_for(request, released, after, facet, tag)
      }
    }
  } by {
    placing_keeps_it_spoken_for(request, released, slots, slot, placed, facet, tag)
  }
}

// A reserved slot only accepts its own tag, so filling it moves a place from kept to used.
proof fn placing_keeps_it_spoken_for(
  request: Request,
  released: [Bool],
  slots: [Placement?],
  slot: Size,
  placed: Placement,
  facet: Facet,
  tag: Str,
) {
  require placed.article < request.articles.size, is_free(slots, slot)
  require accepts(request, released, slot, request.articles[placed.article])

  spec after = slots.with_item_at(slot, placed)
  claim if is_spoken_for(request, released, slots, facet, tag) {
    is_spoken_for(request, released, after, facet, tag)
  }

  prove if is_reserved(request, released, slot, facet, tag) {
    tag_of(request.articles[placed.article], facet) == tag
  }

  count_differs_at(
    range_list(0, slots.size),
    slot,
    each => is_free(slots, each) and is_reserved(request, released, each, facet, tag),
    each => is_free(after, each) and is_reserved(request, released, each, facet, tag),
  )
}

// No free slot is still reserved, so a tag that's spoken for is at its limit.
proof fn a_settled_page_wastes_no_slot(request: Request, released: [Bool], slots: [Placement?]) {
  require is_settled(request, released, slots)
  require every at, article in request.articles {
    if stands(request, at) { is_shut_out(request, released, slots, article) }
  }

  claim wastes_no_slot(request, slots)

  prove every facet: Facet {
    every tag: Text { free_reserved(request, released, slots, facet, tag) == 0 }
  }
}

// When an article's turn comes, the page is just the pins and the articles that go before it.
proof fn all_that_is_placed_is_ahead(
  request: Request,
  slots: [Placement?],
  article: Size,
  strength: F64,
) {
  require stands(request, article)
  require every held in slots {
    if held is some(placed) {
      stands(request, placed.article)
        and placed.article != article
        and outranks(request, placed, article, strength)
    }
  }

  claim if strengths_are_numbers(request) { identical(ahead_of(request, slots, article), slots) }

  prove every held in slots {
    if held is some(placed) and strengths_are_numbers(request) {
      goes_before(request, placed.article, article) or goes_before(request, article, placed.article)
    }
  }
}

proof fn placing_changes_no_earlier_turn(
  request: Request,
  released: [Bool],
  slots: [Placement?],
  slot: Size,
  placed: Placement,
) {
  require placed.article < request.articles.size, not placed.is_pinned
  require is_first_to_take(request, released, slots, slot, request.articles[placed.article])
  require every held in slots {
    if held is some(earlier) { outranks(request, earlier, placed.article, placed.strength) }
  }

  spec after = slots.with_item_at(slot, placed)
  claim if identical(ahead_of(request, slots, placed.article), slots)
      and gives_each_its_slot(request, released, slots) {
    gives_each_its_slot(request, released, after)
  }

  prove identical(
    ahead_of(request, after, placed.article),
    ahead_of(request, slots, placed.article),
  )
  prove every held in slots {
    if held is some(earlier) and not earlier.is_pinned {
      identical(
        ahead_of(request, after, earlier.article),
        ahead_of(request, slots, earlier.article),
      )
    }
  }
}
