// Why each turn keeps what's promised of a making, and why the last making wastes no slot.

part of fill

// These are the articles that stand and aren't pinned, each once, with its strength, and strongest
// first.
spec fn is_queue(request: Request, pinned: [Placement?], queue: [Candidate]) -> Bool {
  (every candidate in queue {
    stands(request, candidate.article)
      and times_placed(pinned, candidate.article) == 0
      and is_strength_of(request, candidate.article, candidate.strength)
  })
    and (every at in 0..request.articles.size {
      if stands(request, at) and times_placed(pinned, at) == 0 {
        queue.any(candidate => candidate.article == at)
      }
    })
    and every j in 0..queue.size {
      every i in 0..j {
        queue[i].article != queue[j].article
          and not (queue[i].strength < queue[j].strength)
          and not goes_before(request, queue[j].article, queue[i].article)
      }
    }
}

spec fn is_right_slot(
  request: Request,
  released: [Bool],
  slots: [Placement?],
  at: Int,
  slot: Int,
) -> Bool {
  article = request.articles.get(at) else return false
  fits(request, slots, article) and is_first_to_take(request, released, slots, slot, article)
}

// The reasons are true and complete for this page, and the article can't be added to it later.
spec fn are_right_reasons(
  request: Request,
  released: [Bool],
  slots: [Placement?],
  at: Int,
  reasons: [Reason],
) -> Bool {
  article = request.articles.get(at) else return false
  lists_every_obstacle(request, slots, article, reasons)
    and ends_with_any_lack_of_slot(request, released, slots, article, reasons)
    and (if is_full(slots) { reasons.has(:page_full) })
    and is_shut_out(request, released, slots, article)
    and every reason in reasons {
      says_free_slots_were_closed(reason) or is_true_of_article(request, slots, article, reason)
    }
}

// What's true of a making before each turn, and after the last.
spec fn is_under_way(
  request: Request,
  released: [Bool],
  pinned: [Placement?],
  queue: [Candidate],
  turn: Int,
  slots: [Placement?],
  omissions: [Omission],
) -> Bool {
  0 <= turn <= queue.size
    and is_making(request, released, pinned, slots, omissions)
    // No article that's still waiting goes before one that's placed or omitted.
    and (every later in turn..queue.size {
      every held in slots {
        if held is some(placed) {
          placed.article != queue[later].article
            and outranks(request, placed, queue[later].article, queue[later].strength)
        }
      }
    })
    and (every later in turn..queue.size {
      every omission in omissions {
        not goes_before(request, queue[later].article, omission.article)
      }
    })
    // Each article that's pinned or has had its turn is placed or omitted, once, and no other is.
    and (every at in 0..request.articles.size {
      times_placed(slots, at) + times_omitted(omissions, at)
        == times_placed(pinned, at) + Int(any done in 0..turn { queue[done].article == at })
    })
    and every done in 0..turn {
      request.articles.get(queue[done].article) is some(article)
        and is_shut_out(request, released, slots, article)
    }
}

proof fn the_pins_start_it(
  request: Request,
  released: [Bool],
  pinned: [Placement?],
  queue: [Candidate],
) {
  require is_just_pins(request, pinned), is_queue(request, pinned, queue)
  claim is_under_way(request, released, pinned, queue, 0, pinned, [])
}

proof fn placing_advances(
  request: Request,
  released: [Bool],
  pinned: [Placement?],
  queue: [Candidate],
  turn: Int,
  slots: [Placement?],
  omissions: [Omission],
  slot: Size,
) {
  require is_queue(request, pinned, queue), 0 <= turn < queue.size
  require is_right_slot(request, released, slots, queue[turn].article, slot)

  spec placed = Placement {
    article: queue[turn].article,
    strength: queue[turn].strength,
    is_pinned: false,
  }

  spec after = slots.with_item_at(slot, placed)
  claim if is_under_way(request, released, pinned, queue, turn, slots, omissions) {
    is_under_way(request, released, pinned, queue, turn + 1, after, omissions)
  }

  if not is_under_way(request, released, pinned, queue, turn, slots, omissions) { return }

  all_that_is_placed_is_ahead(request, slots, placed.article, placed.strength)
  placing_keeps_it_legal(request, slots, slot, placed)
  placing_removes_no_obstacle(request, slots, slot, placed)

  // This article isn't ahead of any that was left off, so their reasons are still complete.
  prove every omission in omissions {
    identical(
      ahead_of(request, after, omission.article),
      ahead_of(request, slots, omission.article),
    )
  }

  placing_lets_nothing_in(request, released, slots, slot, placed)
  placing_changes_no_earlier_turn(request, released, slots, slot, placed)
  what_is_placed_is_shut_out(request, released, after, placed.article)
}

proof fn omitting_advances(
  request: Request,
  released: [Bool],
  pinned: [Placement?],
  queue: [Candidate],
  turn: Int,
  slots: [Placement?],
  omissions: [Omission],
  reasons: List<Reason>,
) {
  require is_queue(request, pinned, queue), 0 <= turn < queue.size
  require is_under_way(request, released, pinned, queue, turn, slots, omissions)
  require are_right_reasons(request, released, slots, queue[turn].article, reasons)

  spec omission = Omission { article: queue[turn].article, strength: queue[turn].strength, reasons }
  claim is_under_way(request, released, pinned, queue, turn + 1, slots, omissions + [omission])

  all_that_is_placed_is_ahead(request, slots, omission.article, omission.strength)
  fewer_articles_raise_no_obstacle(request, slots, omission.article, reasons)
  prove if is_full(ahead_of(request, slots, omission.article)) { is_full(slots) }
}

spec fn shuts_out_all(request: Request, released: [Bool], slots: [Placement?]) -> Bool {
  every at, article in request.articles {
    if stands(request, at) { is_shut_out(request, released, slots, article) }
  }
}

proof fn the_last_turn_ends_it(
  request: Request,
  released: [Bool],
  pinned: [Placement?],
  queue: [Candidate],
  slots: [Placement?],
  omissions: [Omission],
) {
  require is_just_pins(request, pinned), is_queue(request, pinned, queue)
  claim if is_under_way(request, released, pinned, queue, queue.size, slots, omissions) {
    accounts_for_all_that_stand(request, slots, omissions)
      and shuts_out_all(request, released, slots)
  }

  prove every at in 0..request.articles.size {
    times_placed(pinned, at) <= Int(stands(request, at))
  } by {
    is_placed_at_most_once(request, pinned, at)
  }
}

// Reasons that are complete for a page are complete for the part of it that's ahead of the article.
proof fn fewer_articles_raise_no_obstacle(
  request: Request,
  slots: [Placement?],
  article: Size,
  reasons: [Reason],
) {
  require article < request.articles.size
  require lists_every_obstacle(request, slots, request.articles[article], reasons)

  spec ahead = ahead_of(request, slots, article)
  claim lists_every_obstacle(request, ahead, request.articles[article], reasons)

  prove every facet: Facet {
    every tag: Text {
      share(request, ahead, facet, tag) <= share(request, slots, facet, tag)
    }
  }
}

// An article that was on the page twice would put its event there twice.
proof fn is_placed_at_most_once(request: Request, slots: [Placement?], at: Size) {
  require has_no_event_twice(request, slots), at < request.articles.size
  claim times_placed(slots, at) <= 1

  spec event = request.articles[at].event
  prove slots.count(held => covers(request, held, event)) <= 1
}

// The tag will be at its limit once its reserved slots are filled.
spec fn is_spoken_for(
  request: Request,
  released: [Bool],
  slots: [Placement?],
  facet: Facet,
  tag: Str,
) -> Bool {
  limit_for(request, facet, tag) is some(limit)
    and limit
      <= share(request, slots, facet, tag) + free_reserved(request, released, slots, facet, tag)
}

// This is why an article that gets no slot at its turn can't be added later. Unlike being down to
// kept places, it stays true as the page fills.
spec fn is_shut_out(
  request: Request,
  released: [Bool],
  slots: [Placement?],
  article: Article,
) -> Bool {
  not fits(request, slots, article)
    or is_spoken_for(request, released, slots, :region, article.region)
    or is_spoken_for(request, released, slots, :topic, article.topic)
    or every slot in 0..slots.size {
      not (is_free(slots, slot) and accepts(request, released, slot, article))
    }
}

proof fn what_is_placed_is_shut_out(
  request: Request,
  released: [Bool],
  slots: [Placement?],
  at: Size,
) {
  require at < request.articles.size
  require slots.any(held => held is some(placed) and placed.article == at)
  claim is_shut_out(request, released, slots, request.articles[at])
}

proof fn placing_lets_nothing_in(
  request: Request,
  released: [Bool],
  slots: [Placement?],
  slot: Size,
  placed: Placement,
) {
  require placed.article < request.articles.size, is_free(slots, slot)
  require accepts(request, released, slot, request.articles[placed.article])

  spec after = slots.with_item_at(slot, placed)
  claim every article in request.articles {
    if is_shut_out(request, released, slots, article) {
      is_shut_out(request, released, after, article)
    }
  }

  prove every facet: Facet {
    every tag: Text {
      if is_spoken_for(request, released, slots, facet, tag) {
        is_spoken_for(request, released, after, facet, tag)
      }
    }
  } by {
    placing_keeps_it_spoken_for(request, released, slots, slot, placed, facet, tag)
  }
}

// A reserved slot only accepts its own tag, so filling it moves a place from kept to used.
proof fn placing_keeps_it_spoken_for(
  request: Request,
  released: [Bool],
  slots: [Placement?],
  slot: Size,
  placed: Placement,
  facet: Facet,
  tag: Str,
) {
  require placed.article < request.articles.size, is_free(slots, slot)
  require accepts(request, released, slot, request.articles[placed.article])

  spec after = slots.with_item_at(slot, placed)
  claim if is_spoken_for(request, released, slots, facet, tag) {
    is_spoken_for(request, released, after, facet, tag)
  }

  prove if is_reserved(request, released, slot, facet, tag) {
    tag_of(request.articles[placed.article], facet) == tag
  }

  count_differs_at(
    range_list(0, slots.size),
    slot,
    each => is_free(slots, each) and is_reserved(request, released, each, facet, tag),
    each => is_free(after, each) and is_reserved(request, released, each, facet, tag),
  )
}

// No free slot is still reserved, so a tag that's spoken for is at its limit.
proof fn a_settled_page_wastes_no_slot(request: Request, released: [Bool], slots: [Placement?]) {
  require is_settled(request, released, slots)
  require shuts_out_all(request, released, slots)
  claim wastes_no_slot(request, slots)

  prove every facet: Facet {
    every tag: Text { free_reserved(request, released, slots, facet, tag) == 0 }
  }
}

// When an article's turn comes, the page is just the pins and the articles that go before it.
proof fn all_that_is_placed_is_ahead(
  request: Request,
  slots: [Placement?],
  article: Size,
  strength: F64,
) {
  require stands(request, article)
  require every held in slots {
    if held is some(placed) {
      stands(request, placed.article)
        and placed.article != article
        and outranks(request, placed, article, strength)
    }
  }

  claim if strengths_are_numbers(request) { identical(ahead_of(request, slots, article), slots) }

  prove every held in slots {
    if held is some(placed) and strengths_are_numbers(request) {
      goes_before(request, placed.article, article) or goes_before(request, article, placed.article)
    }
  }
}

proof fn placing_changes_no_earlier_turn(
  request: Request,
  released: [Bool],
  slots: [Placement?],
  slot: Size,
  placed: Placement,
) {
  require placed.article < request.articles.size, not placed.is_pinned
  require is_first_to_take(request, released, slots, slot, request.articles[placed.article])
  require every held in slots {
    if held is some(earlier) { outranks(request, earlier, placed.article, placed.strength) }
  }

  spec after = slots.with_item_at(slot, placed)
  claim if identical(ahead_of(request, slots, placed.article), slots)
      and gives_each_its_slot(request, released, slots) {
    gives_each_its_slot(request, released, after)
  }

  prove identical(
    ahead_of(request, after, placed.article),
    ahead_of(request, slots, placed.article),
  )
  prove every held in slots {
    if held is some(earlier) and not earlier.is_pinned {
      identical(
        ahead_of(request, after, earlier.article),
        ahead_of(request, slots, earlier.article),
      )
    }
  }
}
